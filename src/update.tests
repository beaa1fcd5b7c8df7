// Tries generated updates on an index, beside a slow model that takes one line at a time.
import random
import system { FakeDisk }
import ./input { BadLine }
import ./samples { SampleTable, model_key, random_names, table_of }
import ./weights { Table }

with Fs, Disk, FileInfo, FileControl = FakeDisk.new()

fn model_update(take entries: List<Entry>, lines: [Entry], table: Table) -> List<Entry> {
  for at, line in lines {
    key = model_key(table, line.name)
    if edit entries.first_where(entry => model_key(table, entry.name) == key) is some(holder) {
      if holder.name != line.name {
        fail BadLine { line_number: at + 1, fault: :refused(:taken(line.name, holder.name)) }
      }

      holder.value = line.value
    } else {
      entries.push(line)
    }
  }

  entries.sorted_by(entry => model_key(table, entry.name))
}

fn model_counts(before: [Entry], after: [Entry], lines: [Entry]) -> Counts {
  named = after.filter(entry => lines.any(line => line.name == entry.name))
  Counts {
    added: after.size - before.size,
    changed: before.count(entry => not after.has(entry)),
    unchanged: named.count(entry => before.has(entry)),
  }
}

// There are few, so that a value often comes back. They split, join and outgrow pages of 64 bytes.
const values: List<Text> = ["", "1", "x".repeat(20), "y".repeat(100)]

fn random_lines(edit rng: random.Rng, names: [Text]) -> List<Entry> {
  List.filled_by(rng.below(12), _ => {
    Entry { name: names[rng.below(names.size)], value: values[rng.below(values.size)] }
  })
}

test "an update is refused at its first fault, or else leaves nothing for a second run to do" (
  sample: SampleTable,
  seed: u64,
) {
  // Whatever else the rules say, they ignore a dot, so that some names always count as equal.
  var table = table_of(sample)
  table.letters["."] = [List.filled(table.levels, weights.Number(0))]
  stems = random_names(12, [table], seed)
  names = stems + stems[..2].map(stem => "{stem}.")
  var rng = random.new(seed), entries = List<Entry>()
  _ = index.create("index", table, 64)
  for _ in 0..6 {
    lines = random_lines(edit rng, names)
    var opened = index.open_to_write("index")
    expected = model_update(entries, lines, table) catch fault {
      var refused: BadLine? = none
      _ = make(edit opened, lines) catch BadLine(bad) { refused = bad }
      expect refused == fault
      continue
    }

    expect make(edit opened, lines) == model_counts(entries, expected, lines)
    opened.commit()
    expect make(edit opened, lines) is Counts { added: 0, changed: 0, .. }
    opened.check_structure()
    entries.clear()
    opened.each_entry(entry => entries.push(entry))
    expect entries == expected
  }
}
