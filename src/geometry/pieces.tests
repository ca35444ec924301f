import ./boundary { net_sides }
import ./plane { counterclockwise_sides }
import ./shapes { Triangle, points }

test "sides that cross between whole meters are cut at the same spot" {
  sides =
    counterclockwise_sides(points("0,0 1,0 1,1")) + counterclockwise_sides(points("0,0 1,0 0,1"))
  middle = Spot { x: 1, y: 1, scale: 2 }
  leaving = cut_and_count(net_sides(sides)).filter(counted => counted.piece.from == middle)
  expect leaving.map(counted => (counted.left, counted.right)).sorted() == [(1, 0), (2, 1)]
}

test "the counts on both sides of a piece are those of the uncanceled rings" (
  triangles: [Triangle; 4],
) {
  sides = triangles.flat_map(triangle => counterclockwise_sides(triangle.ring()))
  for CountedPiece { piece, left, right } in cut_and_count(net_sides(sides)) {
    expect left == sides.sum(side => piece.just_left().winding(side))
    expect right == sides.sum(side => piece.reversed().just_left().winding(side))
    expect 0 <= right < left <= 4
  }
}

test "the furthest coordinates don't overflow" (ring: [Point; 6]) {
  far = points("-10000000,-9999999 10000000,-10000000 9999999,10000000")
  _ = cut_and_count(net_sides(counterclockwise_sides(ring) + counterclockwise_sides(far)))
}
