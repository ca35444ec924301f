// A camp's list of rock units, youngest first, and the words that stand for each.
import error
import server/store
import ./camp { Name }
import ./drawing { Drawing }

pub type Color = Text where is_color(it), "must be # and six hex digits"

fn is_color(text: Str) -> Bool {
  text.size == 7 and text[0] == '#' and text.bytes[1..].all(c => c.to_digit(16) is not none)
}

pub type Aliases = List<Name> where it.size <= 20, "must have at most 20 aliases"
pub data Unit { symbol: Name, name: Name, color: Color, aliases: Aliases = [] }
pub type Units = List<Unit> where it.size <= 100, "must have at most 100 units"

pub fn Unit.is_called(self, word: Str) -> Bool {
  @symbol == word or @name == word or @aliases.any(alias => alias == word)
}

fn Unit.words(self) -> List<Name> {
  claim every word: Text {
    (any it in result { it == word }) == @is_called(word)
  }

  [@symbol, @name] + @aliases
}

// A legend with no units is no legend. `positions` leads from each word to its unit, since a map
// may have to look up 125,000 outlines among 2,200 words.
pub type Legend { pub readonly units: Units = [], positions: Map<Text, Size> = Map() }
  claim every word, at in @positions { at < @units.size and @units[at].is_called(word) }
  claim every at in 0..@units.size {
    @positions.get(@units[at].symbol) == at
      and @positions.get(@units[at].name) == at
      and every alias in @units[at].aliases { @positions.get(alias) == at }
  }

pub Legend is store.Row

pub fn Legend.empty() -> Legend { Legend {} }

pub fn Legend.new(take units: Units) -> Legend {
  claim if succeeds { result.units == units }

  // It's refused if one word stands for two units, and only then.
  claim fails == any j in 0..units.size {
    any i in 0..j {
      any word: Text { units[i].is_called(word) and units[j].is_called(word) }
    }
  }

  var positions = Map<Text, Size>()
  for at, unit in units {
    words = unit.words()
    for done, word in words {
      invariant every known, other in positions { other <= at and units[other].is_called(known) }
      invariant every i in 0..at {
        every known: Text {
          if units[i].is_called(known) { positions.get(known) == i }
        }
      }

      invariant every i in 0..done { positions.get(words[i]) == at }

      if positions.get(word) is some(other) and other != at {
        fail error.new(
          422,
          "one word stands for both units[{other}] and units[{at}]",
          code: "ambiguous_legend",
        )
      }

      positions[word] = at
    }
  }

  Legend { units, positions }
}

// Whether the word is shown so: as its unit's symbol, or as it's written if it stands for none.
pub spec fn Legend.shows(self, word: Str, shown: Str) -> Bool {
  (every unit in @units {
    if unit.is_called(word) { shown == unit.symbol }
  }) and (shown == word or any unit in @units { unit.is_called(word) })
}

pub fn Legend.shown(self, word: Str) -> Text {
  claim @shows(word, result)

  at = @positions.get(word) else return word
  @units[at].symbol
}

// Whether the two words are the same, or stand for one unit.
pub spec fn Legend.equates(self, one: Str, other: Str) -> Bool {
  one == other or any unit in @units { unit.is_called(one) and unit.is_called(other) }
}

// Words that are shown alike are never two different units.
pub proof fn shown_alike(legend: Legend, one: Str, other: Str, shown: Str) {
  claim if legend.shows(one, shown) and legend.shows(other, shown) { legend.equates(one, other) }
}

// Whether the word may be published. With no legend, any word may.
pub spec fn Legend.allows(self, word: Str) -> Bool {
  @units.is_empty() or any unit in @units { unit.is_called(word) }
}

pub spec fn Legend.allows_all(self, drawing: Drawing) -> Bool {
  every outline in drawing.outlines { @allows(outline.unit) }
}

// The drawing's distinct words that stand for no unit, sorted. There are none if there's no legend.
pub fn Legend.unlisted(self, drawing: Drawing) -> List<Text> {
  claim result.is_empty() == @allows_all(drawing)

  if @units.is_empty() { return [] }
  var words = List<Text>()
  for outline in drawing.outlines {
    if not @positions.has(outline.unit) { words.push(outline.unit) }
  }

  words.sort()
  words.dedup()
  words
}
