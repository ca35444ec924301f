import ./differences { compare }
import ./sketches { AnyEdge, edge_from }

const whole = Span { from: 0, to: 100 }

test "a dispute has to cover the whole disagreement" {
  (first, second) = (edge_from("a 40 b", [70]), edge_from("a 50 b"))
  fault = Span { from: 70, to: 70 }
  expect agree_outside(first, second, whole, [Span { from: 40, to: 50 }, fault])
  expect not agree_outside(first, second, whole, [Span { from: 40, to: 49 }, fault])
  expect not agree_outside(first, second, whole, [Span { from: 40, to: 50 }])
}

test "two disputes that touch cover a disagreement together" {
  (first, second, south) = (edge_from("a"), edge_from("b"), Span { from: 0, to: 50 })
  expect agree_outside(first, second, whole, [Span { from: 50, to: 100 }, south])
  expect not agree_outside(first, second, whole, [Span { from: 51, to: 100 }, south])
}

test "disputing every difference is enough, and each one is needed" (
  a: AnyEdge,
  b: AnyEdge,
  limit: u8,
) {
  (first, second) = (a.edge(), b.edge())
  spans = compare(first, second, limit, moved_to: []).map(difference => difference.span)
  expect agree_outside(first, second, whole, spans)
  for left_out in spans {
    expect not agree_outside(first, second, whole, spans.filter(span => span != left_out))
  }
}

test "an edge that has lost a run agrees with nothing, even under a dispute" {
  full = edge_from("a 30 b 60 c")
  var short = copy full
  _ = short.runs.remove(each(0..3))
  (first, second) = each((full, short), (short, full), (short, short))
  expect not agree_outside(first, second, whole, [whole])
}
