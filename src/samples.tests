// Generated rules and names for the tests, and a slow model of how names sort.
import ./collation
import ./weights { Table }

// There are only a few characters, so that names often tie or share a prefix.
pub table Symbol | text: Str {
  a              | "a"
  c              | "c"
  h              | "h"
  dash           | "-"
  a_ring         | "å"
  snowman        | "☃"
}

// The numbers are on each side of the sizes that a key gives them.
pub table SampleNumber | value: Int {
  zero                 | 0
  one                  | 1
  two                  | 2
  three                | 3
  largest_short        | 239
  smallest_long        | 240
  one_byte             | 255
  two_bytes            | 256
  largest              | 0x7fff_ffff_ffff_ffff
}

pub type SampleName = List<Symbol> where 1 <= it.size <= 4
pub type SampleWeight = (SampleNumber, SampleNumber)
pub data SampleRow { first: Symbol, next: Symbol?, weight: SampleWeight, extra: SampleWeight? }

pub fn spell(name: [Symbol]) -> Text { name.map(symbol => symbol.text).join("") }

pub fn table_of(rows: [SampleRow]) -> Table {
  var letters = Map<Text, List<weights.Weight>>()
  for row in rows {
    var all: List<weights.Weight> = [[row.weight.0.value, row.weight.1.value]]
    if row.extra is some(extra) { all.push([extra.0.value, extra.1.value]) }
    letters["{row.first.text}{row.next?.text else ""}"] = all
  }

  Table { levels: 2, letters }
}

pub fn rules_from(text: Str) -> collation.Rules { collation.Rules(weights.parse(text)) }

// For each level, a (0, number) for a listed letter or a (1, code point) for any other character.
pub type ModelKey = List<List<(Int, Int)>>

pub fn model_key(table: Table, name: Str) -> ModelKey {
  var levels = List.filled(table.levels, List<(Int, Int)>()), rest = name
  while not rest.is_empty() {
    matches = table.letters.keys().filter(letter => rest.starts_with(letter))
    if matches.max_by(letter => letter.size) is some(letter) {
      for weight in table.letters.get(letter) else panic("it's one of the keys") {
        for level, number in weight {
          if number != 0 { levels[level].push((0, number)) }
        }
      }

      rest = rest[letter.size..]
    } else {
      char = rest.char_list()[0]
      levels[0].push((1, Int(char)))
      rest = rest[char.utf8_size()..]
    }
  }

  levels
}
