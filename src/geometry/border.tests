fn border_with(west: Int, south: Int) -> Border? {
  shared_border(
    Rectangle { west: 0, south: 0, east: 10, north: 10 },
    Rectangle { west, south, east: west + 10, north: south + 10 },
  )
}

expect border_with(10, 4)
  == Border { direction: :north_south, at: 10, span: Span { from: 4, to: 10 } }

expect border_with(-9, -10)
  == Border { direction: :east_west, at: 0, span: Span { from: 0, to: 1 } }

expect border_with(10, 10) is none
expect border_with(11, 0) is none

test "spans are merged if they touch, overlap or nest" {
  spans = [(9, 9), (4, 6), (0, 4), (1, 2), (7, 8), (5, 6)].map(((from, to)) => Span { from, to })
  expect merged(spans).map(span => (span.from, span.to)) == [(0, 6), (7, 8), (9, 9)]
}
