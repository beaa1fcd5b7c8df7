import ./samples { SampleTable, table_of }

test "a table has letters, contractions, expansions, escapes and comments" {
  table = parse("\u{feff}# Czech\n\na 1.1\r\nch\t9.1  # one letter\nß 20.2 20.2\nx\\u\{20}y 0.0")
  expect table.levels == 2
  expect table.to_text() == "a 1.1\nch 9.1\nß 20.2 20.2\nx\\u\{20}y 0.0\n"
  expect table.letters.has("x y")
}

test "an empty table has one level" { expect parse("") == Table { levels: 1, letters: Map() } }

fn mistake_in(text: [u8]) -> BadLine? {
  _ = parse(text) catch bad { return bad }
  none
}

test "each mistake is reported with its line" {
  expect mistake_in("a 1\nb") == BadLine { line_number: 2, mistake: :no_weight }
  expect mistake_in("a 1\n\\u\{61} 2") == BadLine { line_number: 2, mistake: :repeated }
  expect mistake_in("a 1\n\nb 2.1") == BadLine { line_number: 3, mistake: :other_levels }
  expect mistake_in("a 1 2.1") == BadLine { line_number: 1, mistake: :other_levels }
  expect mistake_in([0xff, ' ', '1']) == BadLine { line_number: 1, mistake: :not_utf8 }
  expect mistake_in("a {each("-1", "1.", "x", "9223372036854775808")}")
    == BadLine { line_number: 1, mistake: :bad_weight }
}

test "a table whose lines end in a lone CR isn't read as one comment" {
  expect mistake_in("# Backward\rb 1\ra 2\r")?.line_number == 1
}

table LineEnd | text: Str {
  lf          | "\n"
  cr_lf       | "\r\n"
  cr_cr_lf    | "\r\r\n"
  cr          | "\r"
}

// Digits make letters that could also pass for weights.
test "however its lines end, a table is read whole or refused" (rows: List<(Bool, LineEnd)>) {
  var plain = "", text = ""
  for at, (has_comment, end) in rows {
    plain.add("{at} 1\n")
    text.add("{at} 1{if has_comment { " # note" } else { "" }}{end.text}")
  }

  if mistake_in(text) is none {
    expect parse(text).to_text() == plain
  } else {
    expect rows.any(((_, end)) => end is :cr)
  }
}

test "an escape has to be a whole code point" {
  expect mistake_in("{each(`\n`, `\u{20`, `\u{}`, `\u{d800}`, `\u{100000000}`)} 1")
    == BadLine { line_number: 1, mistake: :bad_escape }
}

test "a printed table reads back the same" (rows: List<(Char, Text, Number, Number)>) {
  var letters = Map<Text, List<Weight>>()
  letters["#\\ \u{feff}\u{c}"] = [[1, 2], [3, 0]]
  for (first, rest, primary, secondary) in rows {
    letters["{first}{rest}"] = [[primary, secondary]]
  }

  table = Table { levels: 2, letters }
  expect parse(table.to_text()) == table
}

test "a printed table keeps its levels, and its letters' several weights" (sample: SampleTable) {
  table = table_of(sample)
  levels = if table.letters.is_empty() { 1 } else { table.levels }
  expect parse(table.to_text()) == Table { ..table, levels }
}
