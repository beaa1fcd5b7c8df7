// Tries generated sheets on an index, beside a slow model of the rules for a sheet.
import random
import system { FakeDisk }
import ./samples { model_key }
import ./sheet { Action }
import ./weights { Table }

with Fs, Disk, FileInfo, FileControl = FakeDisk.new()

// Each table has names that are only equal under it: "a" and "A", or "a" and "a-".
const old_table = weights.parse("- 1\na 2\nA 2\nb 3")
const new_table = weights.parse("- 0\na 2\nA 3\nb 1")
const spellings: List<Text> = ["a", "A", "a-", "A-", "-a", "b", "-b", "b-", "ab", "Ab", "a-b", "ba"]

fn is_equal(table: Table, left: Str, right: Str) -> Bool {
  model_key(table, left) == model_key(table, right)
}

// Returns none if the entry is deleted.
fn once_decided(entry: Entry, decisions: [Decision]) -> Entry? {
  decision = decisions.first_where(each => each.entry == entry) else return entry
  match decision.action {
    :keep => entry
    :delete => none
    :rename(name) => Entry { name, value: entry.value }
  }
}

// These are in the order of their checks.
type Fault = out_of_date | empties_group | name_taken

fn has_fault(fault: Fault, line: Decision, decisions: [Decision], entries: [Entry]) -> Bool {
  others = entries.filter(entry => entry != line.entry)
  group = others.filter(other => is_equal(new_table, other.name, line.entry.name))
  match fault {
    :out_of_date => not entries.has(line.entry) or group.is_empty()
    :empties_group => {
      line.action is :delete and group.all(other => once_decided(other, decisions) is none)
    }
    :name_taken => {
      left = others.filter_map(other => once_decided(other, decisions))
      line.action is :rename(name) and left.any(other => is_equal(old_table, other.name, name))
    }
  }
}

fn first_fault(decisions: [Decision], entries: [Entry]) -> (Fault, Int)? {
  for fault in Fault.all {
    for at, line in decisions {
      if has_fault(fault, line, decisions, entries) { return (fault, at + 1) }
    }
  }

  none
}

fn fault_of(found: input.Fault) -> Fault {
  match found {
    :refused(:not_found(_) | :spelled_otherwise(_, _)) => :out_of_date
    :conflict(:other_value(_) | :in_no_group(_)) => :out_of_date
    :conflict(:empties_group(_)) => :empties_group
    :refused(:taken(_, _)) | :conflict(:given_twice(_, _)) => :name_taken
    :refused(:repair_unfinished) => panic("no repair was begun")
    :malformed(_) => panic("no line was parsed")
  }
}

fn random_name(edit rng: random.Rng) -> Text { spellings[rng.below(spellings.size)] }

// Few lines are out of date, so that most sheets reach the later checks.
fn random_sheet(edit rng: random.Rng, entries: [Entry]) -> List<Decision> {
  var decisions = List<Decision>()
  for name in spellings {
    action: Action = match rng.below(3) {
      0 => :keep
      1 => :delete
      else => :rename(random_name(edit rng))
    }

    value = if rng.below(8) == 0 { "stale" } else { "was {name}" }
    line = Decision { action, entry: Entry { name, value } }
    percent = if has_fault(:out_of_date, line, [], entries) { 4 } else { 80 }
    if rng.below(100) < percent { decisions.push(line) }
  }

  rng.shuffle(edit decisions)
  decisions
}

test "a sheet is refused at its first fault, or else does just what its lines say" (seed: u64) {
  var rng = random.new(seed)
  for round in 0..8 {
    var opened = index.create("index{round}", old_table, 64), entries = List<Entry>()
    for _ in 0..14 {
      name = random_name(edit rng)
      if entries.any(entry => is_equal(old_table, entry.name, name)) { continue }
      entries.push(Entry { name, value: "was {name}" })
    }

    for entry in entries { opened.add(entry) }
    decisions = random_sheet(edit rng, entries)
    var fault: (Fault, Int)? = none
    make(edit opened, decisions, Rules(new_table)) catch input.BadLine(bad) {
      fault = (fault_of(bad.fault), bad.line_number)
    }

    expect fault == first_fault(decisions, entries)
    if fault is none {
      entries = entries.filter_map(entry => once_decided(entry, decisions))
    }

    opened.commit()
    opened.check_structure()
    var listed = List<Entry>()
    opened.each_entry(entry => listed.push(entry))
    expect listed == entries.sorted_by(entry => model_key(old_table, entry.name))
  }
}
