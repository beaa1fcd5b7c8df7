fn read(text: [u8]) -> List<Decision> {
  var sheet = Sheet()
  for line in text.lines() { sheet.add_line(line) }
  sheet.decisions
}

test "a line's group is ignored, and its value is all that follows the fourth tab" {
  expect read("1\tkeep\ta\t\t\n\tdelete\t A\t\t\tx\t\nany thing\trename\tA\t\"b\" \t\\t") == [
    Decision { action: :keep, entry: Entry { name: "a", value: "" } },
    Decision { action: :delete, entry: Entry { name: " A", value: "\tx\t" } },
    Decision { action: :rename(`"b" `), entry: Entry { name: "A", value: `\t` } },
  ]
}

fn complaint(text: [u8]) -> Text? {
  _ = read(text) catch malformed { return malformed.message }
  none
}

const too_few_fields = "expected GROUP, ACTION, NAME, NEW and VALUE, with tabs between them"

test complaint {
  "\n"                                 => too_few_fields
  "1\tkeep\ta\t"                       => too_few_fields
  "1\tKeep\ta\t\t1"                    => "ACTION has to be keep, delete or rename"
  "1\tkeep\ta\tb\t1"                   => "only a rename can have a NEW"
  "1\tdelete\ta\tb\t1"                 => "only a rename can have a NEW"
  "1\trename\ta\t\t1"                  => "a name can't be empty"
  "1\trename\ta\tb\r\t1"               => "a name can't have a tab or a line break"
  "1\tkeep\t\t\t1"                     => "a name can't be empty"
  "1\tkeep\ta\t\t1\r1\tdelete\tb\t\t2" => "a value can't have a line break"
  "1\tkeep\ta\t\t1\n2\tkeep\ta\t\t2"   => "an earlier line has the same NAME"
}

test "a written sheet reads back as keeping each entry" (groups: List<List<Entry>>) {
  // An index only has entries that are valid, and have different names.
  var names = Set<Text>()
  possible = groups.map(group => group.filter(entry => {
    _ = lines.parse_entry(entry.name, entry.value) catch _ { return false }
    names.add(entry.name)
  }))

  expect read(write(possible))
    == possible.flat_map(group => group.map(entry => Decision { action: :keep, entry }))
}
