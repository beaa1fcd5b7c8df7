// Runs whole repairs on generated rules and names, beside a model of what the spec promises.
import io
import random
import system { FakeDisk }
import ./damage { Damaged }
import ./samples { ModelKey, SampleTable, model_key, random_names, table_of }

with Fs, Disk, FileInfo, FileControl = FakeDisk.new()

fn in_order(entries: [Entry], table: Table) -> List<Entry> {
  entries.sorted_by(entry => model_key(table, entry.name))
}

// Keeps the first of any names that count as equal.
fn distinct_names(names: [Text], table: Table) -> List<Text> {
  names.group_by(name => model_key(table, name)).map((_, group) => copy group[0])
}

// For each entry, this tries every earlier one as the one before it in a sequence.
fn fewest_moves(keys: [ModelKey]) -> Int {
  var longest_ending_at = List<Int>()
  for j, key in keys {
    var longest = 1
    for i in 0..j {
      if keys[i] < key { longest = max(longest, longest_ending_at[i] + 1) }
    }

    longest_ending_at.push(longest)
  }

  keys.size - (longest_ending_at.max() else 0)
}

// Returns the entries in their old order.
fn create_index(names: [Text], table: Table) -> List<Entry> {
  entries = names.map(name => Entry { name, value: "{name.size}{name}" })
  var index = create("index", table, 64)
  for entry in entries { index.add(entry) }
  index.commit()
  in_order(entries, table)
}

// A reader has to see just these entries by these rules, whichever spelling it asks for.
fn expect_seen(entries: [Entry], table: Table, spellings: [Text]) {
  var reader = open_to_read("index"), listed = List<Entry>()
  reader.check_structure()
  reader.each_entry(entry => listed.push(entry))
  expect listed == in_order(entries, table) and reader.size() == entries.size
  expect reader.rules().table == table

  by_key = Map.of(entries, entry => (model_key(table, entry.name), copy entry))
  for name in spellings {
    expect reader.find(name) == by_key.get(model_key(table, name))
  }
}

data Story { before: SampleTable, after: SampleTable, seed: u64 }

test "a repair moves just the previewed entries, and they can all be found at every step" (
  story: Story,
  is_interrupted: Bool,
) {
  old_table = table_of(story.before)
  new_table = table_of(story.after)
  expect_repair(
    old_table,
    new_table,
    random_names(40, [old_table, new_table], story.seed),
    is_interrupted,
  )
}

test "a repair can add levels, or take them away" {
  tables = [
    "a 1\nA 1\nb 2\n- 0",
    "a 1.2\nA 1.1\nb 2.1\n- 0.0",
    "a 1.1.1\nA 1.1.2\nb 2.1.1\n- 0.0.3",
  ]
  spellings: List<Text> = ["a", "A", "ab", "Ab", "a-b", "-ab", "ba", "bA", "aA", "Aa", "b-", "-"]
  expect_repair(
    weights.parse(tables[each(0..3)]),
    weights.parse(tables[each(0..3)]),
    spellings,
    each(false, true),
  )
}

fn expect_repair(old_table: Table, new_table: Table, spellings: [Text], is_interrupted: Bool) {
  entries = create_index(distinct_names(distinct_names(spellings, old_table), new_table), old_table)
  fewest = fewest_moves(entries.map(entry => model_key(new_table, entry.name)))

  moves = open_to_read("index").survey(Rules(new_table)).moves()
  expect moves.size == fewest
  repaired = in_order(entries, new_table).map(entry => copy entry.name)
  for move in moves {
    expect entries[move.from - 1].name == move.name and repaired[move.to - 1] == move.name
    expect move.after == repaired.get(move.to - 2)
  }

  var index = open_to_write("index")
  expect index.begin_repair(new_table) == (old_table != new_table)
  index.commit()
  while index.progress() is some(before) {
    expect_seen(
      entries,
      if before.phase is :reinserting { new_table } else { old_table },
      spellings,
    )
    if before.phase is :repairing_keys {
      lifted = (index.repair else panic("a repair is under way")).lifted().names(index.store)
      expect lifted == moves.map(move => copy move.name)
    }

    if is_interrupted {
      _ = take index
      index = open_to_write("index")
    }

    after = index.repair_step(3)
    index.commit()
    if after.phase is :finished { expect after.lifted == fewest }
  }

  expect_seen(entries, new_table, spellings)
}

test "a repair stops just when names become equal, and reports them all" (story: Story) {
  old_table = table_of(story.before)
  new_table = table_of(story.after)
  spellings = random_names(12, [old_table, new_table], story.seed)
  entries = create_index(distinct_names(spellings, old_table), old_table)
  names = in_order(entries, new_table).map(entry => copy entry.name)
  expected =
    names.group_by(name => model_key(new_table, name)).values().filter(group => group.size > 1)

  var index = open_to_write("index"), reported = List<List<Text>>()
  _ = index.begin_repair(new_table) catch repair.EqualNames(stop) { reported = stop.groups }
  expect reported == expected
  if not expected.is_empty() { expect index.progress() is none }
}

test "entries can't be changed while a repair is unfinished" {
  _ = create_index(["a", "b"], weights.parse(""))
  var index = open_to_write("index")
  expect index.begin_repair(weights.parse("b 1"))
  entry = Entry { name: "a", value: "" }
  expect index.add(Entry { name: "c", value: "" }) fails Refusal.repair_unfinished
  expect index.set(entry) fails Refusal.repair_unfinished
  expect index.rename("a", "c") fails Refusal.repair_unfinished
  expect index.delete("a") fails Refusal.repair_unfinished
  expect index.begin_repair(weights.parse("")) fails Refusal.repair_unfinished
  expect not index.begin_repair(weights.parse("b 1"))
}

// The rules of the next test ignore dashes, so these often count as equal.
table Spelling | text: Str {
  a            | "a"
  dash_a       | "-a"
  b            | "b"
  b_dash       | "b-"
  c            | "c"
}

type Request = add(Spelling) | set(Spelling) | rename(Spelling, Spelling) | delete(Spelling)

// Returns none if the request should be refused.
fn after_request(entries: [Entry], request: Request, value: Str, table: Table) -> List<Entry>? {
  var changed = copy entries
  match request {
    :add(name) => changed.push(Entry { name: name.text, value })
    :set(name) => changed[try position_of(name, entries)].value = value
    :rename(name, new_name) => changed[try position_of(name, entries)].name = new_name.text
    :delete(name) => _ = changed.remove(try position_of(name, entries))
  }

  if distinct_names(changed.map(entry => copy entry.name), table).size < changed.size {
    return none
  }

  changed
}

fn position_of(name: Spelling, entries: [Entry]) -> Int? {
  entries.find_where(entry => entry.name == name.text)
}

test "no change merges or overwrites entries, and one that's refused does nothing" (
  requests: List<Request>,
) {
  table = weights.parse("- 0")
  var entries = create_index(["a", "b"], table), index = open_to_write("index")
  for at, request in requests.first_items(30) {
    value = "{at}".repeat(at)
    expected = after_request(entries, request, value, table)
    var is_refused = false
    {
      match request {
        :add(name) => index.add(Entry { name: name.text, value })
        :set(name) => index.set(Entry { name: name.text, value })
        :rename(name, new_name) => index.rename(name.text, new_name.text)
        :delete(name) => index.delete(name.text)
      }
    } catch Refusal(_) {
      is_refused = true
    }

    index.commit()
    expect is_refused == (expected is none)
    if expected is some(changed) { entries = changed }
    expect_seen(entries, table, Spelling.all.map(name => copy name.text))
  }
}

fn open_and_check() { open_to_read("index").check_structure() }

test "whichever page is damaged during a repair, the index isn't opened" {
  names = "a b c d e f g h".words().map(name => copy name)
  _ = create_index(names, weights.parse(""))
  var index = open_to_write("index")
  expect index.begin_repair(weights.parse("h 1\nd 2"))
  for _ in 0..each(0..5) { _ = index.repair_step(1) }
  index.commit()
  _ = take index

  sound = io.read("index/pages")
  for page in 0..sound.size / 64 {
    var damaged = copy sound
    damaged[page * 64 + 20] ^= 1
    io.save("index/pages", damaged)
    expect open_to_read("index") fails Damaged { .. }
    expect open_to_write("index") fails Damaged { .. }
  }
}

// Returns the file as it was after each commit of some changes, and of a repair.
fn versions_of_pages() -> List<List<u8>> {
  _ = create_index(["a", "b", "c", "d", "e", "f", "g", "h"], weights.parse(""))
  var index = open_to_write("index"), versions: List<List<u8>> = [io.read("index/pages")]
  for step in 0..8 {
    match step {
      0 => index.set(Entry { name: "a", value: "new" })
      1 => index.delete("e")
      2 => _ = index.begin_repair(weights.parse("h 1\nd 2"))
      else => _ = index.repair_step(1)
    }

    index.commit()
    versions.push(io.read("index/pages"))
  }

  versions
}

test "a mix of two commits' pages is only opened if it's just what a commit left" (seed: u64) {
  versions = versions_of_pages()
  var rng = random.new(seed)
  for version in versions {
    other = versions[rng.below(versions.size)]
    var mixed = copy version
    for _ in 0..=rng.below(8) {
      start = rng.below(min(mixed.size, other.size) / 64) * 64
      for at in start..start + 64 { mixed[at] = other[at] }
    }

    io.save("index/pages", mixed)
    if versions.has(mixed) {
      expect open_and_check() succeeds
    } else {
      expect open_to_read("index") fails Damaged { .. }
      expect open_to_write("index") fails Damaged { .. }
    }
  }
}
