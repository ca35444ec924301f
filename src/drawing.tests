import ./sketches { sketch, square_at }

fn verdict(text: Str) -> Text {
  sketch(text).validate(square_at(0, 0)) catch e { return e.client_code() }
  "ok"
}

test "a ring may run either way, and be closed or not" {
  expect verdict(each("a: 0,0 9,0 9,9", "a: 9,9 9,0 0,0", "a: 0,0 9,0 9,0 9,9 0,0")) == "ok"
}

test "a hole may touch its boundary at a point of both" {
  expect verdict("a: 0,0 5,0 9,0 9,9 0,9 / 5,0 6,3 4,3") == "ok"
  expect verdict("a: 0,0 9,0 9,9 0,9 / 5,0 6,3 4,3") == "tangled_outline"
}

test "an outline can't cross itself, go round twice, or have a hole in the wrong place" {
  tangled = each(
    "a: 0,0 9,9 9,0 0,9",
    "a: 0,0 9,0 9,9 0,0 9,0 9,9",
    "a: 0,0 9,0 9,9 / 20,20 21,20 21,21",
    "a: 0,0 90,0 90,90 0,90 / 1,1 50,1 50,50 / 30,5 40,5 40,9",
  )
  expect verdict(tangled) == "tangled_outline"
}

expect verdict("a: 0,0 5,5 9,9") == "not_one_area"
expect verdict("a: 0,0 9,0 9,9 / 0,0 9,0 9,9") == "not_one_area"
expect verdict("a: 5,5 9,5 9,9 5,5 1,5 1,1") == "not_one_area"
expect verdict("fault: 5,5 5,5") == "empty_fault"
expect verdict("a: 0,0 101,0 9,9") == "outside_sheet"
expect verdict("fault: 0,0 0,-1") == "outside_sheet"
expect verdict("fault: {"0,0 1,1 ".repeat(2500)}") == "ok"
expect verdict("fault: {"0,0 1,1 ".repeat(2500)} 2,2") == "too_many_points"
