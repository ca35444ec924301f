// A camp's list of rock units, youngest first, and the words that stand for each.
import error
import server/store
import ./camp { Name }
import ./drawing { Drawing }

pub type Color = Text where is_color(it), "must be # and six hex digits"

fn is_color(text: Str) -> Bool {
  text.size == 7 and text[0] == '#' and text.bytes[1..].all(c => c.to_digit(16) is not none)
}

pub type Aliases = List<Name> where it.size <= 20, "must have at most 20 aliases"
pub data Unit { symbol: Name, name: Name, color: Color, aliases: Aliases = [] }
pub type Units = List<Unit> where it.size <= 100, "must have at most 100 units"

pub fn Unit.is_called(self, word: Str) -> Bool {
  @symbol == word or @name == word or @aliases.any(alias => alias == word)
}

// A legend with no units is no legend. `positions` leads from each word to its unit, since a map
// may have to look up 125,000 outlines among 2,200 words.
pub type Legend { pub readonly units: Units = [], positions: Map<Text, Size> = Map() }
  claim every word, at in @positions { at < @units.size and @units[at].is_called(word) }
  claim every at in 0..@units.size {
    @positions.get(@units[at].symbol) == at
      and @positions.get(@units[at].name) == at
      and every alias in @units[at].aliases { @positions.get(alias) == at }
  }

pub Legend is store.Row

pub fn Legend.empty() -> Legend { Legend {} }

pub fn Legend.new(take units: Units) -> Legend {
  claim if succeeds { result.units == units }

  var positions = Map<Text, Size>()
  for at, unit in units {
    for word in [unit.symbol, unit.name] + unit.aliases {
      if positions.get(word) is some(other) and other != at {
        fail error.new(
          422,
          "one word stands for both units[{other}] and units[{at}]",
          code: "ambiguous_legend",
        )
      }

      positions[word] = at
    }
  }

  Legend { units, positions }
}

// How a word is shown: as its unit's symbol, or as it's written if it stands for none.
pub fn Legend.shown(self, word: Str) -> Text {
  claim every unit in @units {
    if unit.is_called(word) { result == unit.symbol }
  }

  claim result == word or any unit in @units { unit.is_called(word) }

  at = @positions.get(word) else return word
  @units[at].symbol
}

// Whether the two words are the same, or stand for one unit.
pub spec fn Legend.equates(self, one: Str, other: Str) -> Bool {
  one == other or any unit in @units { unit.is_called(one) and unit.is_called(other) }
}

// Whether the word may be published. With no legend, any word may.
pub spec fn Legend.allows(self, word: Str) -> Bool {
  @units.is_empty() or any unit in @units { unit.is_called(word) }
}

pub spec fn Legend.allows_all(self, drawing: Drawing) -> Bool {
  every outline in drawing.outlines { @allows(outline.unit) }
}

// The drawing's distinct words that stand for no unit, sorted. There are none if there's no legend.
pub fn Legend.unlisted(self, drawing: Drawing) -> List<Text> {
  claim result.is_empty() == @allows_all(drawing)

  if @units.is_empty() { return [] }
  var words = List<Text>()
  for outline in drawing.outlines {
    if not @positions.has(outline.unit) { words.push(outline.unit) }
  }

  words.sort()
  words.dedup()
  words
}
