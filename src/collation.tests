import ./samples { SampleName, SampleTable, model_key, random_names, rules_from, spell, table_of }

fn sorted(table: Str, names: Str) -> Text {
  rules = rules_from(table)
  names.words().list().sorted_by(name => rules.key(name)).join(" ")
}

test "a later level only breaks ties" {
  expect sorted("a 1.1\nA 1.2\nb 2.1", "b Ab ab Aa a") == "a Aa ab Ab b"
}

test "the longest letter is matched" {
  expect sorted("c 1\nd 2\nh 3\nch 4\ni 5", "i ch h d ci") == "ci d h ch i"
}

test "a letter can count as two, or as none" {
  rules = rules_from("s 1\nß 1 1\n- 0")
  expect rules.key("ß") == rules.key("ss") and rules.key("s-s") == rules.key("ss")
  expect rules.key("-") == rules.key("--") and rules.key("-") < rules.key("s")
}

test "characters that aren't listed come last, by code point" {
  expect sorted("z 9223372036854775807", "☃ é b z a") == "z a b é ☃"
}

fn order_of<T: Ordered>(left: T, right: T) -> Order {
  if left < right { :before } else if left == right { :equal } else { :after }
}

test "keys and comparisons agree with the model" (
  sample: SampleTable,
  names: List<SampleName>,
  seed: u64,
) {
  table = table_of(sample)
  rules = Rules(table)
  texts = names.first_items(12).map(name => spell(name)) + random_names(8, [table], seed)
  model_keys = texts.map(text => model_key(table, text))
  for i, left in texts {
    for j, right in texts {
      expected = order_of(model_keys[i], model_keys[j])
      expect order_of(rules.key(left), rules.key(right)) == expected
      expect rules.compare(left, rules.key(right)) == expected
    }
  }
}
