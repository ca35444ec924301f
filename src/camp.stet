// A field camp: who teaches it, and how its countryside is divided into sheets.
import unicode
import server/store

pub type Name = Text
  where is_name(it), "must be 1 to 80 printable characters, with no space at an end"

fn is_name(text: Str) -> Bool {
  1 <= text.char_count() <= 80
    and unicode.trim(text) == text
    and not text.char_list().any(c => c.is_unsafe_to_print())
}

// How far an adjustment may move a point, in meters.
pub type Limit = Int where it >= 0

// `instructor` is a member's id.
pub type Camp { pub readonly name: Name, pub readonly instructor: Text, pub limit: Limit }
pub Camp is store.Row

pub fn Camp.new(name: Name, instructor: Str, limit: Limit) -> Camp {
  Camp { name, instructor, limit }
}
