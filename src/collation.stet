// Compares names by a table of letter weights.
//
// A name's key has the first-level numbers of all its letters, then the second-level ones, and so
// on, with a zero byte after each level. Keys compare as bytes just as their names should.
import ./weights { Number, Table, Weight }

pub type Key = List<u8>
pub type Order = before | equal | after

const end_of_level: u8 = 0
const first_long_number = 0xf0  // A smaller number takes one byte.
const unlisted_mark: u8 = 0xff  // This is above the first byte of any number.

// `parts` has what the letter adds to a key at each level.
type Letter { spelling: Text, parts: List<Key> }

// For each level, a shortcut has the one byte that a byte of a name adds to its key, or one of
// these.
type Shortcut = [u8; 256]
const adds_nothing: u8 = 0
const look_up_letter: u8 = 0xff

// The letters are grouped by their first character, with the longest first in each group.
pub type Rules {
  pub readonly table: Table,
  by_ascii: List<List<Letter>>,
  by_char: Map<Char, List<Letter>>,
  shortcuts: List<Shortcut>,
}

pub fn Rules.new(take table: Table) -> Rules {
  var letters = table.letters.map((spelling, weights) => Letter {
    spelling,
    parts: List.filled_by(table.levels, level => key_part(weights, level)),
  })

  letters.sort_by(letter => -letter.spelling.size)
  var by_ascii = List.filled(128, List<Letter>()), by_char = Map<Char, List<Letter>>()
  for letter in take letters {
    char = char_at(letter.spelling, 0)
    if Int(char) < 128 {
      by_ascii[Int(char)].push(letter)
    } else {
      by_char.get_or_insert(char, []).push(letter)
    }
  }

  shortcuts = List.filled_by(table.levels, level => shortcut_for(by_ascii, level))
  Rules { table, by_ascii, by_char, shortcuts }
}

fn shortcut_for(by_ascii: [List<Letter>], level: Int) -> Shortcut {
  var shortcut = [look_up_letter; 256]
  for byte, group in by_ascii {
    if group is [only] and only.spelling.size == 1 {
      match only.parts[level][..] {
        [] => shortcut[byte] = adds_nothing
        [number] => shortcut[byte] = number
        else => {}
      }
    }
  }

  shortcut
}

fn key_part(weights: [Weight], level: Int) -> Key {
  var part = Key()
  for weight in weights {
    if weight[level] != 0 { put_number(edit part, weight[level]) }
  }

  part
}

// A large number starts with its size, so that a longer one sorts later.
fn put_number(edit key: Key, number: Number) {
  if number < first_long_number { return key.push(u8(number)) }
  size = (u64(number).bit_width() + 7) / 8
  key.push(u8(first_long_number + size))
  key.extend(u64(number).be_bytes()[8 - size..])
}

fn char_at(text: Str, at: Int) -> Char {
  (text.bytes.decode_char(at) else panic("a letter is made of whole characters")).0
}

// Returns the longest letter of the table that `name` has at this offset.
fn Rules.letter_at(self, name: Str, at: Int) -> read Letter? {
  from self

  first = name[at]
  group = if first < 128 { @by_ascii[first] } else { try @by_char.get(char_at(name, at)) }
  group.first_where(letter => name.bytes[at..].starts_with(letter.spelling))
}

// Passes on the name's key a byte at a time, until `accept` returns false. Returns whether all of
// it was accepted.
inline fn Rules.each_key_byte(self, name: Str, accept: fn(u8) -> Bool) -> Bool {
  for level, shortcut in @shortcuts {
    var at = 0
    while at < name.size {
      quick = shortcut[name[at]]
      if quick != look_up_letter {
        if quick != adds_nothing and not accept(quick) { return false }
        at += 1
      } else if @letter_at(name, at) is some(letter) {
        if not letter.parts[level].all(byte => accept(byte)) { return false }
        at += letter.spelling.size
      } else {
        // A character that isn't in the table sorts after all that are, by its code point.
        spelling = name.bytes[at..at + char_at(name, at).utf8_size()]
        if level == 0 and not (accept(unlisted_mark) and spelling.all(byte => accept(byte))) {
          return false
        }

        at += spelling.size
      }
    }

    if not accept(end_of_level) { return false }
  }

  true
}

pub fn Rules.key(self, name: Str) -> Key {
  var key = Key()
  key.reserve((name.size + 1) * @table.levels)
  _ = @each_key_byte(name, byte => {
    key.push(byte)
    true
  })

  key
}

// Says where `name` sorts beside the name that these rules gave `key`. It's much quicker than
// making a second key, since it stops at the first difference.
pub fn Rules.compare(self, name: Str, key: [u8]) -> Order {
  var at = 0, order = Order.equal

  // No key is a prefix of another, so `at` can't pass the end of `key`.
  _ = @each_key_byte(name, byte => {
    if byte != key[at] {
      order = if byte < key[at] { :before } else { :after }
    }

    at += 1
    order is :equal
  })

  order
}
