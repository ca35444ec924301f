import ./coverage { is_complete }
import ./sketches { AnyFan, edge_from, fan_bounds, rim_of, sketch }

fn east_edge(text: Str, from: Int, to: Int) -> Edge {
  edge_of(sketch(text), Border { direction: :north_south, at: 100, span: Span { from, to } })
}

const three_beds =
  "a: 0,0 100,0 100,20 0,20; a: 0,20 100,20 100,30 100,40 0,90; b: 0,90 0,100 100,100 100,40"

test "outlines of one unit make one run" {
  expect east_edge(three_beds, 0, 100).runs
    == [Run { from: 0, to: 40, unit: "a" }, Run { from: 40, to: 100, unit: "b" }]
}

test "a neighbor who shares part of a side sees only that part" {
  expect east_edge("{three_beds}; fault: 0,0 100,39", 40, 70)
    == Edge { runs: [Run { from: 40, to: 70, unit: "b" }], faults: [] }
}

test "a fault counts wherever it reaches the border, and nowhere else" {
  faults = "fault: 100,70 50,50 100,10; fault: 0,0 100,70; fault: 0,0 99,5; fault: 0,0 100,100"
  expect east_edge("{three_beds}; {faults}", 0, 100).faults == [10, 70, 100]
}

test "an east-west border is measured in x" {
  border = Border { direction: :east_west, at: 0, span: Span { from: 0, to: 100 } }
  edge = edge_of(sketch("a: 0,0 30,0 0,100; b: 30,0 100,0 100,100 0,100; fault: 5,0 9,9"), border)
  expect edge.runs.map(run => run.to) == [30, 100] and edge.faults == [5]
}

test "an outline that doubles back along the border has no ground there" {
  drawing = "a: 0,0 100,0 100,60 100,40 0,40; b: 0,40 100,40 100,30 100,100 0,100"
  expect east_edge(drawing, 0, 100) == edge_from("a 40 b")
}

test "a hole that opens onto the border is left to the outline that fills it" {
  notch = "100,40 100,60 90,50"
  drawing = "a: 0,0 100,0 100,40 100,60 100,100 0,100 / {notch}; b: {notch}"
  expect east_edge(drawing, 0, 100) == edge_from("a 40 b 60 a")
}

test "a run doesn't bridge a gap" {
  expect east_edge("a: 0,0 100,0 100,40; a: 0,0 100,41 100,100", 0, 100).runs.size == 2
}

test "each side of a complete drawing reads back as it was drawn" (
  fan: AnyFan,
  column: i8,
  row: i8,
) {
  bounds = fan_bounds(column, row)
  drawing = fan.drawing(bounds)
  expect is_complete(drawing, bounds)
  for side, border in rim_of(bounds) {
    edge = edge_of(drawing, border)
    expect edge == fan.edge(bounds, side) and edge.fills(border.span)
  }
}
