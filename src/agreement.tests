import ./differences { compare }
import ./sketches { AnyEdge, edge_from }

test "a dispute has to cover the whole disagreement" {
  (first, second) = (edge_from("a 40 b", [70]), edge_from("a 50 b"))
  fault = Span { from: 70, to: 70 }
  expect agree_outside(first, second, [Span { from: 40, to: 50 }, fault])
  expect not agree_outside(first, second, [Span { from: 40, to: 49 }, fault])
  expect not agree_outside(first, second, [Span { from: 40, to: 50 }])
}

test "disputing every difference is enough, and each one is needed" (
  a: AnyEdge,
  b: AnyEdge,
  limit: u8,
) {
  (first, second) = (a.edge(), b.edge())
  spans = compare(first, second, limit).map(difference => difference.span)
  expect agree_outside(first, second, spans)
  for left_out in spans {
    expect not agree_outside(first, second, spans.filter(span => span != left_out))
  }
}
