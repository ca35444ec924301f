import ./plane { counterclockwise_sides, doubled_area }
import ./shapes { Triangle, box, points }

fn net_of(rings: List<List<Point>>) -> List<NetSide> {
  net_sides(rings.flat_map(ring => counterclockwise_sides(ring)))
}

test "one long side cancels two short ones" {
  net = net_of([points("0,0 6,4 0,4"), points("0,0 3,2 3,0"), points("3,0 6,0 6,4 3,2")])
  expect net.map(side => side.segment.from).sorted() == points("0,0 0,4 3,0 6,0 6,4")
}

test "sides that run the same way add up" {
  expect net_of([box(0, 0, 1, 1), box(0, 0, 1, 1)]).map(side => side.count) == [2, 2, 2, 2]
}

test "canceling keeps the area" (triangles: List<Triangle>) {
  sides = triangles.flat_map(triangle => counterclockwise_sides(triangle.ring()))
  expect net_sides(sides).sum(side => side.count * doubled_area([side.segment]))
    == doubled_area(sides)
  expect net_sides(sides + sides.map(side => side.reversed())).is_empty()
}
