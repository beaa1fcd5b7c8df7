// Tables of letter weights, and the text that people write them in:
//
//     a       1.1.1         # A weight has a number for each level.
//     A       1.1.2
//     ch      9.1.1         # Several characters can count as one letter,
//     ß       20.1.3 20.1.3 # and one letter as several.
//     \u{20}  0.0.0         # A 0 is skipped at its level.
import bytes { Bytes }

// A letter's number at each level, starting with the level that counts most.
pub type Weight = List<Number>
pub type Number = Int where it >= 0

pub data Table { levels: Int, letters: Map<Text, List<Weight>> }
  where levels >= 1
    and letters.all(
      (letter, weights) => not letter.is_empty() and weights.all(w => w.size == levels)
    )

pub Table is Bytes { is_saved = true }

pub table Mistake | message: Str {
  not_utf8        | "it isn't UTF-8"
  lone_cr         | "a line has to end with LF or CR LF, and not a lone CR"
  bad_escape      | "a backslash has to start a code point, as in \\u\{20}"
  no_weight       | "expected a letter and then its weight"
  bad_weight      | "a weight is whole numbers below 2^63 with dots between them, as in 12.1.2"
  other_levels    | "every weight needs as many levels as the first"
  repeated        | "this letter already has a weight"
}

pub data BadLine { line_number: Int, mistake: Mistake }

pub fn parse(text: [u8]) -> Table {
  var levels: Int? = none, letters = Map<Text, List<Weight>>()
  for index, line in (text.strip_prefix("\u{feff}") else text).lines() {
    line_number = index + 1
    row = parse_line(line) catch mistake { fail BadLine { line_number, mistake } }
    (letter, weights) = row else continue
    if letters.has(letter) { fail BadLine { line_number, mistake: :repeated } }
    for weight in weights {
      if levels is none { levels = weight.size }
      if levels != weight.size { fail BadLine { line_number, mistake: :other_levels } }
    }

    letters[letter] = weights
  }

  Table { levels: levels else 1, letters }
}

// Returns none for a line that's blank, or only a comment.
fn parse_line(line: [u8]) -> (Text, List<Weight>)? {
  text = line.utf8() else fail Mistake.not_utf8
  if text.trim_end().has('\r') { fail Mistake.lone_cr }
  words = text.cut('#').0.words().list()
  letter = try words.first()
  if words.size == 1 { fail Mistake.no_weight }
  (unescape(letter), words[1..].map(word => parse_weight(word)))
}

fn parse_weight(word: Str) -> Weight {
  word.split('.').map(digits => Number(digits.parse_digits(10) else fail Mistake.bad_weight))
}

fn unescape(word: Str) -> Text {
  parts = word.split('\\').list()
  var letter: Text = parts[0]
  for part in parts[1..] {
    escape = part.strip_prefix("u\{") else fail Mistake.bad_escape
    (digits, some(rest)) = escape.cut('}') else fail Mistake.bad_escape
    letter.push_char(parse_code_point(digits) else fail Mistake.bad_escape)
    letter.add(rest)
  }

  letter
}

fn parse_code_point(digits: Str) -> Char? { Char.of(try u32.of(try digits.parse_digits(16))) }

// Returns text that `parse` reads as the same table.
pub fn Table.to_text(self) -> Text {
  var text = ""
  for letter, weights in @letters {
    for char in letter.chars {
      if needs_escape(char) { text.add("\\u\{{Int(char).hex(1)}}") } else { text.push_char(char) }
    }

    for weight in weights { text.add(" {weight.map(number => "{number}").join(".")}") }
    text.add("\n")
  }

  text
}

fn needs_escape(char: Char) -> Bool {
  char is ' ' | '#' | '\\' | '\u{feff}' or char.is_space() or char.is_unsafe_to_print()
}
