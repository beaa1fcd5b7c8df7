// Compares names by a table of letter weights.
//
// A name's key has the first-level numbers of all its letters, then the second-level ones, and so
// on, with a zero byte after each level. Keys compare as bytes just as their names should.
part collation_spec

import ./weights { Number, Table, Weight }

pub type Key = List<u8>
pub type Order = before | equal | after

const end_of_level: u8 = 0
const first_long_number = 0xf0  // A smaller number takes one byte.
const unlisted_mark: u8 = 0xff  // This is above the first byte of any number.

// `parts` has what the letter adds to a key at each level.
type Letter { spelling: Text, parts: List<Key> }
  claim @spelling.size > 0
  claim every part in @parts { part.first() != adds_nothing }

// For each level, a shortcut has the one byte that a byte of a name adds to its key, or one of
// these.
type Shortcut = [u8; 256]
const adds_nothing: u8 = 0
const look_up_letter: u8 = 0xff

// The letters are grouped by their first character, with the longest first in each group.
pub type Rules {
  pub readonly table: Table,
  by_ascii: List<List<Letter>>,
  by_char: Map<Char, List<Letter>>,
  shortcuts: List<Shortcut>,
}
  claim @by_ascii.size == 128 and @shortcuts.size == @table.levels
  claim every byte, group in @by_ascii {
    is_right_group(group, @table) and every letter in group { letter.spelling[0] == byte }
  }
  claim every _, group in @by_char { is_right_group(group, @table) }
  claim every spelling, _ in @table.letters { is_filed(spelling, @by_ascii, @by_char) }
  claim every level, shortcut in @shortcuts { is_right_shortcut(shortcut, @by_ascii, level) }

pub fn Rules.new(take table: Table) -> Rules {
  var letters = table.letters.map((spelling, weights) => Letter {
    spelling,
    parts: List.filled_by(table.levels, level => key_part(weights, level)),
  })

  letters.sort_by(letter => -letter.spelling.size)
  var by_ascii = List.filled(128, List<Letter>()), by_char = Map<Char, List<Letter>>()
  prove every spelling, _ in table.letters { has_spelling(letters, spelling) }
  prove is_right_group(letters, table)
  for at, letter in letters {
    invariant by_ascii.size == 128
    invariant every byte, group in by_ascii {
      every filed in group { filed.spelling[0] == byte }
    }

    invariant every group in by_ascii {
      every filed in group {
        at == letters.size or filed.spelling.size >= letters[at].spelling.size
      }
    }

    invariant every _, group in by_char {
      every filed in group {
        at == letters.size or filed.spelling.size >= letters[at].spelling.size
      }
    }

    invariant every i in 0..at { is_filed(letters[i].spelling, by_ascii, by_char) }

    char = char_at(letter.spelling, 0)
    if Int(char) < 128 {
      by_ascii[Int(char)].push(letter)
    } else {
      by_char.get_or_insert(char, []).push(letter)
    }
  }

  shortcuts = List.filled_by(table.levels, level => shortcut_for(by_ascii, level))
  Rules { table, by_ascii, by_char, shortcuts }
}

fn shortcut_for(by_ascii: [List<Letter>], level: Int) -> Shortcut {
  claim is_right_shortcut(result, by_ascii, level)

  var shortcut = [look_up_letter; 256]
  for byte, group in by_ascii {
    if group is [only] and only.spelling.size == 1 {
      match only.parts[level][..] {
        [] => shortcut[byte] = adds_nothing
        [number] => shortcut[byte] = number
        else => {}
      }
    }
  }

  shortcut
}

fn key_part(weights: [Weight], level: Int) -> Key {
  claim result == numbers_at(weights, level)
  claim result.first() != adds_nothing

  var part = Key()
  for weight in weights {
    if weight[level] != 0 { put_number(edit part, weight[level]) }
  }

  part
}

// A large number starts with its size, so that a longer one sorts later.
fn put_number(edit key: Key, number: Number) {
  claim if number > 0 { key == old key + number_bytes(number) }

  if number < first_long_number { return key.push(u8(number)) }
  size = (u64(number).bit_width() + 7) / 8
  key.push(u8(first_long_number + size))
  key.extend(u64(number).be_bytes()[8 - size..])
}

fn char_at(text: Str, at: Int) -> Char {
  (text.bytes.decode_char(at) else panic("a letter is made of whole characters")).0
}

// Returns the longest letter of the table that `name` has at this offset.
fn Rules.letter_at(self, name: Str, at: Int) -> read Letter? {
  from self
  require 0 <= at < name.size
  claim if result is some(letter) {
    is_listed(letter, @table) and name.bytes[at..].starts_with(letter.spelling)
  }

  claim every spelling, _ in @table.letters {
    if name.bytes[at..].starts_with(spelling) {
      result is some(letter) and letter.spelling.size >= spelling.size
    }
  }

  prove every spelling, _ in @table.letters {
    if name.bytes[at..].starts_with(spelling) {
      name.bytes.decode_char(at) == spelling.bytes.decode_char(0) and name[at] == spelling[0]
    }
  } by {
    same_first_char(name, at, spelling)
  }

  first = name[at]
  group = if first < 128 {
    @by_ascii[first]
  } else {
    try @by_char.get((try name.bytes.decode_char(at)).0)
  }

  group.first_where(letter => name.bytes[at..].starts_with(letter.spelling))
}

// What `size` bytes of a name add to its key at one level: `first`, unless that's `adds_nothing`,
// and then `rest`.
data Piece { size: Int, first: u8, rest: [u8] }

inline fn Rules.piece_at(self, name: Str, level: Int, at: Int) -> Piece {
  require 0 <= level < @shortcuts.size, 0 <= at < name.size
  claim 0 < result.size <= name.size - at
  claim @level_from(name, level, at) == result.bytes() + @level_from(name, level, at + result.size)

  quick = @shortcuts[level][name[at]]
  if quick != look_up_letter { return Piece { size: 1, first: quick, rest: [] } }
  if @letter_at(name, at) is some(letter) {
    return Piece { size: letter.spelling.size, first: adds_nothing, rest: letter.parts[level] }
  }

  // A character that isn't in the table sorts after all that are, by its code point.
  (_, size) = name.bytes.decode_char(at) else panic("a letter is made of whole characters")
  if level > 0 { return Piece { size, first: adds_nothing, rest: [] } }
  Piece { size, first: unlisted_mark, rest: name.bytes[at..at + size] }
}

pub fn Rules.key(self, name: Str) -> Key {
  claim result == @key_from(name, 0)

  var key = Key()
  key.reserve((name.size + 1) * @table.levels)
  for level in 0..@shortcuts.size {
    spec earlier_levels = key
    var at = 0
    while at < name.size {
      invariant key + @level_from(name, level, at) == earlier_levels + @level_from(name, level, 0)

      piece = @piece_at(name, level, at)
      if piece.first != adds_nothing { key.push(piece.first) }
      for byte in piece.rest { key.push(byte) }
      at += piece.size
    }

    key.push(end_of_level)
  }

  key
}

// Says where `name` sorts beside the name that these rules gave `key`. It's much quicker than
// making a second key, since it stops at the first difference.
pub fn Rules.compare(self, name: Str, key: [u8]) -> Order {
  claim result == order_of_keys(@key_from(name, 0), key)

  spec answer = order_of_keys(@key_from(name, 0), key)
  var matched = 0
  for level in 0..@shortcuts.size {
    invariant order_of_keys(@key_from(name, level), key[matched..]) == answer

    spec later = [end_of_level] + @key_from(name, level + 1)
    var at = 0
    while at < name.size {
      invariant order_of_keys(@level_from(name, level, at) + later, key[matched..]) == answer

      piece = @piece_at(name, level, at)
      at += piece.size
      spec following = @level_from(name, level, at) + later
      if piece.first != adds_nothing {
        proof first_byte_decides(piece.first, piece.rest + following, key, matched)
        if difference(piece.first, key, matched) is some(order) { return order }
        matched += 1
      }

      for done, byte in piece.rest {
        invariant order_of_keys(piece.rest[done..] + following, key[matched..]) == answer

        proof first_byte_decides(byte, piece.rest[done + 1..] + following, key, matched)
        if difference(byte, key, matched) is some(order) { return order }
        matched += 1
      }
    }

    proof first_byte_decides(end_of_level, @key_from(name, level + 1), key, matched)
    if difference(end_of_level, key, matched) is some(order) { return order }
    matched += 1
  }

  if matched == key.size { :equal } else { :before }
}

// Returns none if `key` has this byte at that offset.
inline fn difference(byte: u8, key: [u8], at: Int) -> Order? {
  other = key.get(at) else return :after
  if byte == other { none } else if byte < other { :before } else { :after }
}
