// Finds room for a label inside each area of a picture. It works on a grid of small cells, so the
// search takes no longer for an area with many sides.

// In pixels from the page's top left corner.
pub type Place = (F64, F64)

// The boundary runs counterclockwise as it's seen on the page, and the holes clockwise.
pub data Shape { rings: List<List<Place>>, characters: Int }

pub data Label { center: Place, font_size: F64 }

const cell_size = 2.0

// A label is wholly inside its shape, and is none if there's no room at any of the font sizes. It
// keeps off the `obstacles`, which are lines, if it can. The shapes mustn't overlap, and they have
// to be on a square page that's `page_size` wide.
pub fn place_labels(
  shapes: [Shape],
  obstacles: [List<Place>],
  page_size: F64,
  font_sizes: [F64],
) -> List<Label?> {
  var owners = Grid(page_size), sides = Grid(page_size)
  for at, shape in shapes {
    for ring in shape.rings {
      for i, from in ring {
        to = ring[(i + 1) % ring.size]
        owners.add_side(from, to, at + 1)
        sides.add_line(from, to)
      }
    }
  }

  var all_lines = copy sides
  for line in obstacles {
    for i in 1..line.size { all_lines.add_line(line[i - 1], line[i]) }
  }

  owners.sum_rows()
  var labels = List<Label?>.filled(shapes.size, none)
  for lines in [Lines(all_lines), Lines(sides)] {
    for font_size in font_sizes { place_rest(edit labels, shapes, owners, lines, font_size) }
  }

  labels
}

// Puts each label that has no place yet where it has the widest margin, if it fits anywhere.
fn place_rest(edit labels: [Label?], shapes: [Shape], owners: Grid, lines: Lines, font_size: F64) {
  is_placed = labels.map(label => label is not none)
  var margins_to_try = List.filled(shapes.size, 0)
  half_height = cells_in(font_size / 2.0)
  for row in 0..owners.size {
    for column in 0..owners.size {
      if not lines.miss(column, row, 1, 1) { continue }
      at = owners.cell(column, row) - 1
      if at < 0 or is_placed[at] { continue }

      // The reader's font isn't known, so each character is given room to be as wide as it's high.
      half_width = cells_in(F64(shapes[at].characters) * font_size / 2.0)
      edit margin = margins_to_try[at]
      while lines.miss(column, row, half_width + margin, half_height + margin) {
        labels[at] = Label { center: (F64(column) * cell_size, F64(row) * cell_size), font_size }
        margin += 1
      }
    }
  }
}

fn cells_in(pixels: F64) -> Int {
  (pixels / cell_size).ceil().to_int() else panic("a length isn't a number")
}

// A number for each cell. Until the rows are summed, each is the change from the cell on its left.
type Grid { size: Int, cells: List<Int> }

fn Grid.new(page_size: F64) -> Grid {
  size = cells_in(page_size) + 2
  Grid { size, cells: List.filled(size * size, 0) }
}

fn Grid.cell(self, column: Int, row: Int) -> Int { @cells[row * @size + column] }

// The row or the column that has this coordinate.
fn index_of(pixels: F64) -> Int {
  (pixels / cell_size).to_int() else panic("a place isn't a number")
}

// Adds `amount` to the cells on the side's left. Over a shape's rings, that leaves it in the cells
// that are inside. The cells that the side crosses mean nothing.
fn Grid.add_side(edit self, from: Place, to: Place, amount: Int) {
  (top, bottom, change) = if from.1 < to.1 { (from, to, amount) } else { (to, from, -amount) }
  for row in cells_in(top.1)..cells_in(bottom.1) {
    @cells[row * @size + index_of(x_at(top, bottom, F64(row) * cell_size))] += change
  }
}

// Adds 1 to each cell that the line crosses.
fn Grid.add_line(edit self, from: Place, to: Place) {
  (top, bottom) = if from.1 < to.1 { (from, to) } else { (to, from) }
  last_row = index_of(bottom.1)
  var enters = index_of(top.0)
  for row in index_of(top.1)..=last_row {
    leaves =
      index_of(if row == last_row { bottom.0 } else { x_at(top, bottom, F64(row + 1) * cell_size) })
    @cells[row * @size + min(enters, leaves)] += 1
    @cells[row * @size + max(enters, leaves) + 1] -= 1
    enters = leaves
  }
}

fn x_at(top: Place, bottom: Place, y: F64) -> F64 {
  top.0 + (bottom.0 - top.0) * (y - top.1) / (bottom.1 - top.1)
}

fn Grid.sum_rows(edit self) {
  for row in 0..@size {
    for at in row * @size + 1..(row + 1) * @size { @cells[at] += @cells[at - 1] }
  }
}

// Each cell has the total of the crossings in it and in all the cells above it and to its left.
type Lines { totals: Grid }

fn Lines.new(take grid: Grid) -> Lines {
  grid.sum_rows()  // Now each cell has its own crossings.
  grid.sum_rows()
  for at in grid.size..grid.cells.size { grid.cells[at] += grid.cells[at - grid.size] }
  Lines { totals: grid }
}

// Whether a box around this cell's top left corner is on the page, and no line crosses it.
fn Lines.miss(self, column: Int, row: Int, half_width: Int, half_height: Int) -> Bool {
  (left, right) = (column - half_width - 1, column + half_width - 1)
  (top, bottom) = (row - half_height - 1, row + half_height - 1)
  if left < 0 or top < 0 or right >= @totals.size or bottom >= @totals.size { return false }
  @totals.cell(right, bottom) - @totals.cell(left, bottom)
    == @totals.cell(right, top) - @totals.cell(left, top)
}
