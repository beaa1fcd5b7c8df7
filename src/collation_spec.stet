// What a key is, what makes a Rules true to its table, and the lemmas that prove them.
part of collation

// The name's key, from this level on.
spec fn Rules.key_from(self, name: Str, level: Int) -> [u8] {
  require 0 <= level
  decreases @table.levels - level

  if level >= @table.levels { return [] }
  @level_from(name, level, 0) + [end_of_level] + @key_from(name, level + 1)
}

// What the name adds to its key at one level, from this offset on. It uses no shortcuts.
spec fn Rules.level_from(self, name: Str, level: Int, at: Int) -> [u8] {
  require 0 <= level < @table.levels, 0 <= at
  decreases name.size - at

  if at >= name.size { return [] }
  if @letter_at(name, at) is some(letter) {
    return letter.parts[level] + @level_from(name, level, at + letter.spelling.size)
  }

  (_, size) = name.bytes.decode_char(at) else return []
  rest = @level_from(name, level, at + size)
  if level == 0 { [unlisted_mark] + name.bytes[at..at + size] + rest } else { rest }
}

spec fn numbers_at(weights: [Weight], level: Int) -> [u8] {
  weights.flat_map(weight => number_bytes(weight.get(level) else 0))
}

spec fn number_bytes(number: Number) -> [u8] {
  if number == 0 { return [] }
  if number < first_long_number { return [u8(number)] }
  size = (u64(number).bit_width() + 7) / 8
  [u8(first_long_number + size)] + u64(number).be_bytes()[8 - size..]
}

spec fn order_of_keys(left: [u8], right: [u8]) -> Order {
  if left < right { :before } else if left == right { :equal } else { :after }
}

// A search of a tree and a plan for its repair never disagree about which name comes first.
pub proof fn comparing_agrees_with_keys(rules: Rules, name: Str, key: [u8]) {
  claim if rules.key(name) returns own and rules.compare(name, key) returns order {
    order == order_of_keys(own, key)
  }
}

// Whatever follows in each key, the end of a level sorts before a number, that before a larger
// number, and any number before a character that isn't listed.
pub proof fn numbers_sort_by_value(number: Number, larger: Number, rest: [u8], other_rest: [u8]) {
  require number > 0
  claim [end_of_level] + other_rest < number_bytes(number) + rest
  claim if number < larger {
    number_bytes(number) + rest < number_bytes(larger) + other_rest
  }

  claim number_bytes(number) + rest < [unlisted_mark] + other_rest

  low = number_bytes(number)
  high = number_bytes(larger)
  less_past([end_of_level] + other_rest, low + rest, 0)
  less_past(low + rest, [unlisted_mark] + other_rest, 0)
  if number < larger {
    prove low[0] <= high[0]
    if low[0] < high[0] {
      less_past(low + rest, high + other_rest, 0)
    } else {
      prove low.size == high.size
      digits_sort_by_value(u64(number), u64(larger), low.size - 1)
      less_past(low, high, 1)
      less_before(low + rest, high + other_rest, low.size)
    }
  }
}

spec fn is_listed(letter: Letter, table: Table) -> Bool {
  letter.parts.size == table.levels
    and table.letters.get(letter.spelling) is some(weights)
    and every level, part in letter.parts { part == numbers_at(weights, level) }
}

spec fn is_right_group(group: [Letter], table: Table) -> Bool {
  (every letter in group { is_listed(letter, table) }) and every j in 0..group.size {
    every i in 0..j { group[i].spelling.size >= group[j].spelling.size }
  }
}

spec fn has_spelling(group: [Letter], spelling: Str) -> Bool {
  any letter in group { letter.spelling == spelling }
}

spec fn is_filed(
  spelling: Str,
  by_ascii: [List<Letter>],
  by_char: Map<Char, List<Letter>>,
) -> Bool {
  (char, _) = spelling.bytes.decode_char(0) else return false
  if spelling[0] < 128 {
    by_ascii.get(spelling[0]) is some(group) and has_spelling(group, spelling)
  } else {
    by_char.get(char) is some(group) and has_spelling(group, spelling)
  }
}

// A byte only has a shortcut if it's a letter, and no longer letter starts with it.
spec fn is_right_shortcut(shortcut: Shortcut, by_ascii: [List<Letter>], level: Int) -> Bool {
  every byte in 0..256 {
    shortcut[byte] == look_up_letter
      or (byte < by_ascii.size
        and by_ascii[byte] is [only]
        and only.spelling.size == 1
        and only.parts.get(level) is some(part)
        and if shortcut[byte] == adds_nothing { part.is_empty() } else { part == [shortcut[byte]] })
  }
}

spec fn Piece.bytes(self) -> [u8] {
  if @first == adds_nothing { @rest } else { [@first] + @rest }
}

proof fn digits_sort_by_value(number: u64, larger: u64, size: Int) {
  require number < larger, 1 <= size <= 8, larger.bit_width() <= 8 * size
  claim number.be_bytes()[8 - size..] < larger.be_bytes()[8 - size..]
}

proof fn same_first_char(name: Str, at: Int, spelling: Str) {
  require 0 <= at < name.size, name.bytes[at..].starts_with(spelling)
  require spelling.bytes.decode_char(0) is not none
  claim name.bytes.decode_char(at) == spelling.bytes.decode_char(0)
}

proof fn first_byte_decides(byte: u8, rest: [u8], key: [u8], at: Int) {
  require 0 <= at <= key.size
  claim order_of_keys([byte] + rest, key[at..])
    == if at == key.size or byte > key[at] {
      Order.after
    } else if byte < key[at] {
      Order.before
    } else {
      order_of_keys(rest, key[at + 1..])
    }
}
