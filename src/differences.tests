import ./sketches { AnyEdge, edge_from }

fn described(first: Edge, second: Edge) -> Text {
  compare(first, second, 10, moved_to: [])
    .map(it => "{it.kind.name} {it.span.from}-{it.span.to}")
    .join(", ")
}

fn of_units(first: Str, second: Str) -> Text { described(edge_from(first), edge_from(second)) }

fn of_faults(first: List<Coordinate>, second: List<Coordinate>) -> Text {
  described(edge_from("a", first), edge_from("a", second))
}

test "a contact is slightly displaced up to the limit, and no further" {
  expect of_units("a 40 b", "a 40 b") == ""
  expect of_units("a 40 b", "a 50 b") == "slightly_displaced 40-50"
  expect of_units("a 51 b", "a 40 b") == "far_displaced 40-51"
}

test "another unit is a different identification, however short it is" {
  expect of_units("a", "b") == "different_identification 0-100"
  expect of_units("a 40 b", "a 42 c") == "different_identification 40-100"
  expect of_units("a 40 dike 41 a", "a") == "different_identification 40-41"
  expect of_units("a 40 b 41 c", "a 40 c") == "different_identification 40-41"
  expect of_units("a 1 b", "b") == "different_identification 0-1"
  expect of_units("a 40 b", "b 42 a")
    == "different_identification 0-40, different_identification 42-100"
}

test "a thin bed that's displaced by more than its width is one difference" {
  expect of_units("a 40 b 42 c", "a 45 b 47 c") == "slightly_displaced 40-47"
  expect of_units("a 40 dike 42 a", "a 45 dike 47 a") == "slightly_displaced 40-47"
}

test "as many faults are matched as can be, and then the nearest" {
  expect of_faults([40], [50]) == "slightly_displaced 40-50"
  expect of_faults([40], [51]) == "unmatched_fault 40-40, unmatched_fault 51-51"
  expect of_faults([40, 49], [48]) == "unmatched_fault 40-40, slightly_displaced 48-49"
  expect of_faults([40, 50], [47, 57]) == "slightly_displaced 40-47, slightly_displaced 50-57"
}

test "a faulted contact only matches a faulted contact" {
  expect described(edge_from("a 40 b", [40]), edge_from("a 44 b", [44]))
    == "slightly_displaced 40-44"
  expect described(edge_from("a 40 b", [40]), edge_from("a 44 b")) == "unmatched_fault 40-44"
}

fn unit_at(edge: Edge, meter: Int) -> Text? {
  edge.runs.first_where(run => run.from <= meter < run.to)?.unit
}

test "every meter and fault that differs is in one difference" (a: AnyEdge, b: AnyEdge, limit: u8) {
  (first, second) = (a.edge(), b.edge())
  found = compare(first, second, limit, moved_to: [])
  expect found.is_empty() == (first == second)
  for at in 0..100 {
    if unit_at(first, at) != unit_at(second, at) {
      expect found.count(it => it.span.from <= at < it.span.to) == 1
    }

    if first.faults.has(at) != second.faults.has(at) {
      expect found.count(it => it.span.has(at)) == 1
    }
  }

  expect compare(second, first, limit, moved_to: []).map(it => (it.span, it.kind))
    == found.map(it => (it.span, it.kind))
}
