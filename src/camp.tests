fn sheet_at(id: Str, west: plane.Coordinate, south: plane.Coordinate) -> Sheet {
  bounds = Rectangle { west, south, east: west + 10, north: south + 10 }
  Sheet { id, name: "Sheet", bounds, pair: [Student { id: "ann", name: "Ann" }] }
}

test "sheets may touch but not overlap" {
  var camp = Camp("camp", "Poleta", "ida", 5)
  camp.add_sheet(sheet_at("a", 0, 0))
  camp.add_sheet(sheet_at("b", 10, 0))
  camp.add_sheet(sheet_at("c", 5, 10))
  expect camp.add_sheet(sheet_at("d", -9, -9)) fails error.Error { status: 409, .. }
  camp.remove_sheet("a")
  camp.add_sheet(sheet_at("d", -9, -9))
  expect camp.sheets.map(sheet => sheet.id) == ["b", "c", "d"]
}

test "a camp has at most 100 sheets" {
  var camp = Camp("camp", "Poleta", "ida", 5)
  for i in 0..100 { camp.add_sheet(sheet_at("{i}", 10 * i, 0)) }
  expect camp.add_sheet(sheet_at("last", 0, 10)) fails error.Error { status: 409, .. }
}
