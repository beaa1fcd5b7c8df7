fn keys_of(text: Str) -> List<Key> { text.bytes.map(byte => Key.filled(1, byte)) }

test "one entry that sorts elsewhere is the only one lifted" {
  expect fewest_to_lift(keys_of("zabc")) == [0]
  expect fewest_to_lift(keys_of("bcda")) == [3]
  expect fewest_to_lift(keys_of("abcd")) == [] and fewest_to_lift([]) == []
}

test "one entry stays when the order is reversed" {
  expect fewest_to_lift(keys_of("dcba")).size == 3
}

test "equal names are grouped, even if they were far apart" {
  expect equal_groups(keys_of("bacabb")) == [[1, 3], [0, 4, 5]]
  expect equal_groups(keys_of("cab")) == [] and equal_groups([]) == []
}

test "entries that tie keep their old order" { expect new_order(keys_of("baba")) == [1, 3, 0, 2] }
