import ./plane { counterclockwise_sides }
import ./shapes { box }

// Joins the squares that are marked with #. The first row is the southernmost.
fn regions_of(rows: [Str]) -> List<Region> {
  var squares = List<List<Point>>()
  for y, row in rows {
    for x, mark in row.bytes {
      if mark == '#' { squares.push(box(x, y, x + 1, y + 1)) }
    }
  }

  inside(squares.flat_map(square => counterclockwise_sides(square)))
}

test "a region has only its corners" {
  expect regions_of(["###", "###"]) == [Region { boundary: box(0, 0, 3, 2), holes: [], area: 6.0 }]
}

test "regions that touch at a point stay apart" {
  expect regions_of(["#.#", ".#.", "#.#"]).map(region => region.boundary.size) == [4, 4, 4, 4, 4]
}

test "a hole belongs to the nearest ring around it" {
  rows = ["#######", "#.....#", "#.###.#", "#.#.#.#", "#.###.#", "#.....#", "#######"]
  expect regions_of(rows).map(region => (region.area, region.holes.size)) == [(8.0, 1), (24.0, 1)]
}

fn flood(edit grid: [[Bool; 7]; 7], x: Int, y: Int) -> Int {
  if not (0 <= x < 7 and 0 <= y < 7 and grid[y][x]) { return 0 }
  grid[y][x] = false
  var size = 1
  for (east, north) in [(1, 0), (-1, 0), (0, 1), (0, -1)] {
    size += flood(edit grid, x + east, y + north)
  }

  size
}

test "the regions are those that a flood fill finds" (grid: [[Bool; 7]; 7]) {
  rows = grid.map(row => row.map(is_set => if is_set { "#" } else { "." }).join(""))
  var unfilled = grid, areas = List<F64>()
  for at in 0..49 {
    size = flood(edit unfilled, at % 7, at / 7)
    if size > 0 { areas.push(F64(size)) }
  }

  expect regions_of(rows.map(row => row[..])).map(region => region.area).sorted_by(area => area)
    == areas.sorted_by(area => area)
}
