fn longest(text: Str) -> Text {
  keys = text.bytes.map(byte => Key.filled(1, byte))
  longest_in_order(keys).map(at => text[at..at + 1]).join("")
}

test longest {
  ""        => ""
  "abc"     => "abc"
  "cba"     => "a"
  "zabc"    => "abc"
  "bcda"    => "bcd"
  "aab"     => "aab"
  "efabgcd" => "abcd"
}
