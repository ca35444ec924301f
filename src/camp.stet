// A field camp: who teaches it, and how its countryside is divided into sheets.
import error
import unicode
import server/store
import ./geometry/border { shared_border }
import ./geometry/plane { Rectangle }

const max_sheets = 100

pub type Name = Text
  where is_name(it), "must be 1 to 80 printable characters, with no space at an end"

fn is_name(text: Str) -> Bool {
  1 <= text.char_count() <= 80
    and unicode.trim(text) == text
    and not text.char_list().any(c => c.is_unsafe_to_print())
}

// How far an adjustment may move a point, in meters. The most is the width of the grid.
pub type Limit = Int where 0 <= it <= 20_000_000

pub data Student { id: Text, name: Text }

pub data Sheet {
  id: Text,
  name: Name,
  bounds: Rectangle,
  pair: List<Student>,
  is_published: Bool = false,
}

pub fn Sheet.is_mapped_by(self, user: Str) -> Bool { @pair.any(student => student.id == user) }

pub fn Sheet.names(self) -> List<Text> { @pair.map(student => student.name) }

// How a message names the sheet. Two sheets may have the same name.
pub fn Sheet.title(self) -> Text { "{@name} ({@id})" }

pub fn Sheet.adjoins(self, other: Sheet) -> Bool {
  shared_border(@bounds, other.bounds) is not none
}

pub fn Sheet.check_unpublished(self) {
  if @is_published {
    fail error.conflict("a published sheet can't change", code: "published")
  }
}

// `instructor` is a member's id.
pub type Camp {
  pub readonly id: Text,
  pub readonly name: Name,
  pub readonly instructor: Text,
  pub limit: Limit,
  pub is_released: Bool = false,
  pub readonly sheets: List<Sheet> = [],
}
  // No ground is on two sheets.
  // allow(slow-guard): a camp has at most 100 sheets
  claim every i in 0..@sheets.size {
    every j in 0..i { not @sheets[j].bounds.overlaps(@sheets[i].bounds) }
  }
  // No two sheets have the same id.
  // allow(slow-guard): a camp has at most 100 sheets
  claim every i in 0..@sheets.size {
    every j in 0..i { @sheets[j].id != @sheets[i].id }
  }

pub Camp is store.Row

pub fn Camp.new(id: Str, name: Name, instructor: Str, limit: Limit) -> Camp {
  Camp { id, name, instructor, limit }
}

pub fn Camp.has_sheet(self, sheet_id: Str) -> Bool { @sheets.any(sheet => sheet.id == sheet_id) }

fn Camp.position_of(self, sheet_id: Str) -> Size {
  error.found(@sheets.find_where(sheet => sheet.id == sheet_id))
}

pub fn Camp.sheet(self, sheet_id: Str) -> Sheet { @sheets[@position_of(sheet_id)] }

pub fn Camp.neighbors(self, sheet: Sheet) -> List<Sheet> {
  @sheets.filter(other => sheet.adjoins(other))
}

pub fn Camp.add_sheet(edit self, take sheet: Sheet) {
  proved require not @has_sheet(sheet.id)

  if @sheets.size >= max_sheets {
    fail error.conflict("a camp has at most {max_sheets} sheets", code: "too_many_sheets")
  }

  if @sheets.any(other => other.bounds.overlaps(sheet.bounds)) {
    fail error.conflict("another sheet has some of that ground", code: "ground_taken")
  }

  @sheets.push(sheet)
}

pub fn Camp.remove_sheet(edit self, sheet_id: Str) {
  @sheet(sheet_id).check_unpublished()
  _ = @sheets.remove(@position_of(sheet_id))
}

pub fn Camp.set_pair(edit self, sheet_id: Str, take pair: List<Student>) {
  @sheet(sheet_id).check_unpublished()
  @sheets[@position_of(sheet_id)].pair = pair
}

pub fn Camp.set_published(edit self, sheet_id: Str, is_published: Bool) {
  @sheets[@position_of(sheet_id)].is_published = is_published
}
