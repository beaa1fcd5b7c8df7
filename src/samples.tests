// Generated rules and names for the tests, and a slow model of how names sort.
import random
import ./collation
import ./weights { Table }

// There are only a few characters, so that names often tie or share a prefix.
pub table Symbol | text: Str {
  a              | "a"
  c              | "c"
  h              | "h"
  dash           | "-"
  a_ring         | "å"
  snowman        | "☃"
  clef           | "𝄞"
  zero_byte      | "\u{0}"
}

// The numbers are on each side of the sizes that a key gives them.
pub table SampleNumber | value: Int {
  zero                 | 0
  one                  | 1
  two                  | 2
  three                | 3
  largest_short        | 239
  smallest_long        | 240
  one_byte             | 255
  two_bytes            | 256
  largest              | 0x7fff_ffff_ffff_ffff
}

pub type SampleName = List<Symbol> where 1 <= it.size <= 4

const max_levels = 4

pub type SampleLevels = Int where 1 <= it <= max_levels
pub type SampleWeight = [SampleNumber; max_levels]
pub type SampleWeights = List<SampleWeight> where 1 <= it.size <= 4

// The optional parts keep letters of one character, and of one weight, common.
pub data SampleRow { first: Symbol, rest: SampleName?, weight: SampleWeight, extra: SampleWeights? }
pub data SampleTable { levels: SampleLevels, rows: List<SampleRow> }

pub fn spell(name: [Symbol]) -> Text { name.map(symbol => symbol.text).join("") }

pub fn table_of(sample: SampleTable) -> Table {
  var letters = Map<Text, List<weights.Weight>>()
  for row in sample.rows {
    var all: List<SampleWeight> = [row.weight]
    if row.extra is some(extra) { all.extend(extra) }
    letter = "{row.first.text}{row.rest.map(rest => spell(rest)) else ""}"
    letters[letter] =
      all.map(weight => weight[..sample.levels].map(number => weights.Number(number.value)))
  }

  Table { levels: sample.levels, letters }
}

// Half of the pieces are the tables' own letters, or all but their last character, since a long
// letter would seldom come up by chance.
pub fn random_names(count: Size, tables: [Table], seed: u64) -> List<Text> {
  var letters = List<Text>(), rng = random.new(seed)
  for letter in tables.flat_map(table => table.letters.keys()) {
    var start = copy letter
    _ = start.pop()
    letters.push(letter)
    if not start.is_empty() { letters.push(start) }
  }

  List.filled_by(count, _ => {
    var name = ""
    for _ in 0..=rng.below(5) {
      if rng.below(2) == 0 and rng.choice(letters) is some(letter) {
        name.add(letter)
      } else {
        name.add(Symbol.all[rng.below(Symbol.all.size)].text)
      }
    }

    name
  })
}

pub fn rules_from(text: Str) -> collation.Rules { collation.Rules(weights.parse(text)) }

// For each level, a (0, number) for a listed letter or a (1, code point) for any other character.
pub type ModelKey = List<List<(Int, Int)>>

pub fn model_key(table: Table, name: Str) -> ModelKey {
  var levels = List.filled(table.levels, List<(Int, Int)>()), rest = name
  while not rest.is_empty() {
    matches = table.letters.keys().filter(letter => rest.starts_with(letter))
    if matches.max_by(letter => letter.size) is some(letter) {
      for weight in table.letters.get(letter) else panic("it's one of the keys") {
        for level, number in weight {
          if number != 0 { levels[level].push((0, number)) }
        }
      }

      rest = rest[letter.size..]
    } else {
      char = rest.char_list()[0]
      levels[0].push((1, Int(char)))
      rest = rest[char.utf8_size()..]
    }
  }

  levels
}
