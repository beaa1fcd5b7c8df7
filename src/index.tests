// Runs whole repairs on generated rules and names, beside a model of what the spec promises.
import system { FakeDisk }
import ./samples { ModelKey, SampleTable, model_key, random_names, table_of }

with Fs, Disk, FileInfo, FileControl = FakeDisk.new()

fn in_order(entries: [Entry], table: Table) -> List<Entry> {
  entries.sorted_by(entry => model_key(table, entry.name))
}

// Keeps the first of any names that count as equal.
fn distinct_names(names: [Text], table: Table) -> List<Text> {
  names.group_by(name => model_key(table, name)).map((_, group) => copy group[0])
}

// For each entry, this tries every earlier one as the one before it in a sequence.
fn fewest_moves(keys: [ModelKey]) -> Int {
  var longest_ending_at = List<Int>()
  for j, key in keys {
    var longest = 1
    for i in 0..j {
      if keys[i] < key { longest = max(longest, longest_ending_at[i] + 1) }
    }

    longest_ending_at.push(longest)
  }

  keys.size - (longest_ending_at.max() else 0)
}

// Returns the entries in their old order.
fn create_with(names: [Text], table: Table) -> List<Entry> {
  entries = names.map(name => Entry { name, value: "{name.size}{name}" })
  var index = create("index", table, 64)
  for entry in entries { index.add(entry) }
  index.commit()
  in_order(entries, table)
}

// A reader has to see just these entries by these rules, whichever spelling it asks for.
fn expect_seen(entries: [Entry], table: Table, spellings: [Text]) {
  var reader = open_to_read("index"), listed = List<Entry>()
  reader.check()
  reader.each_entry(entry => listed.push(entry))
  expect listed == in_order(entries, table) and reader.size() == entries.size
  expect reader.rules().table == table

  by_key = Map.of(entries, entry => (model_key(table, entry.name), copy entry))
  for name in spellings {
    expect reader.find(name) == by_key.get(model_key(table, name))
  }
}

data Story { before: SampleTable, after: SampleTable, seed: u64 }

test "a repair moves just the previewed entries, and they can all be found at every step" (
  story: Story,
  is_interrupted: Bool,
) {
  old_table = table_of(story.before)
  new_table = table_of(story.after)
  expect_repair(
    old_table,
    new_table,
    random_names(40, [old_table, new_table], story.seed),
    is_interrupted,
  )
}

test "a repair can add levels, or take them away" {
  tables = [
    "a 1\nA 1\nb 2\n- 0",
    "a 1.2\nA 1.1\nb 2.1\n- 0.0",
    "a 1.1.1\nA 1.1.2\nb 2.1.1\n- 0.0.3",
  ]
  spellings: List<Text> = ["a", "A", "ab", "Ab", "a-b", "-ab", "ba", "bA", "aA", "Aa", "b-", "-"]
  expect_repair(
    weights.parse(tables[each(0..3)]),
    weights.parse(tables[each(0..3)]),
    spellings,
    each(false, true),
  )
}

fn expect_repair(old_table: Table, new_table: Table, spellings: [Text], is_interrupted: Bool) {
  entries = create_with(distinct_names(distinct_names(spellings, old_table), new_table), old_table)
  fewest = fewest_moves(entries.map(entry => model_key(new_table, entry.name)))

  moves = open_to_read("index").survey(Rules(new_table)).moves()
  expect moves.size == fewest
  repaired = in_order(entries, new_table).map(entry => copy entry.name)
  for move in moves {
    expect entries[move.from - 1].name == move.name and repaired[move.to - 1] == move.name
    expect move.after == repaired.get(move.to - 2)
  }

  var index = open_to_write("index")
  expect index.begin_repair(new_table) == (old_table != new_table)
  index.commit()
  while index.progress() is some(before) {
    expect_seen(
      entries,
      if before.phase is :reinserting { new_table } else { old_table },
      spellings,
    )
    if before.phase is :repairing_keys {
      lifted = (index.repair else panic("a repair is under way")).lifted().names(index.store)
      expect lifted == moves.map(move => copy move.name)
    }

    if is_interrupted {
      _ = take index
      index = open_to_write("index")
    }

    after = index.repair_step(3)
    index.commit()
    if after.phase is :finished { expect after.lifted == fewest }
  }

  expect_seen(entries, new_table, spellings)
}

test "a repair stops just when names become equal, and reports them all" (story: Story) {
  old_table = table_of(story.before)
  new_table = table_of(story.after)
  spellings = random_names(12, [old_table, new_table], story.seed)
  entries = create_with(distinct_names(spellings, old_table), old_table)
  names = in_order(entries, new_table).map(entry => copy entry.name)
  expected =
    names.group_by(name => model_key(new_table, name)).values().filter(group => group.size > 1)

  var index = open_to_write("index"), reported = List<List<Text>>()
  _ = index.begin_repair(new_table) catch repair.EqualNames(stop) { reported = stop.groups }
  expect reported == expected
  if not expected.is_empty() { expect index.progress() is none }
}

test "entries can't be changed while a repair is unfinished" {
  _ = create_with(["a", "b"], weights.parse(""))
  var index = open_to_write("index")
  expect index.begin_repair(weights.parse("b 1"))
  entry = Entry { name: "a", value: "" }
  expect index.add(Entry { name: "c", value: "" }) fails Refusal.repair_unfinished
  expect index.set(entry) fails Refusal.repair_unfinished
  expect index.rename("a", "c") fails Refusal.repair_unfinished
  expect index.delete("a") fails Refusal.repair_unfinished
  expect index.begin_repair(weights.parse("")) fails Refusal.repair_unfinished
  expect not index.begin_repair(weights.parse("b 1"))
}
