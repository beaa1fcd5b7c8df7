// Brings an index up to date from lines of new names and changed values.
import ./index { Index, Refusal }
import ./input { bad_line }
import ./nodes { Entry }
import ./tree

pub data Counts { added: Size = 0, changed: Size = 0, unchanged: Size = 0 }

// It's the caller that commits, and it mustn't if a line is refused.
pub fn make(edit opened: Index, lines: [Entry]) -> Counts {
  claim never uses files except [files.read]
  claim never uses tree.Tree.remove except [Index.put]
  claim never uses tree.Tree.insert except [Index.put]

  // All that's put is a name's last line, and no name is left out.
  claim before Index.put(_, entry) { is_last_line(lines, entry.name, entry.value) }
  claim if succeeds {
    every line in lines {
      any Index.put(_, entry) returned _ { entry.name == line.name }
    }
  }

  // Each name is put once, so it's counted by what the index held before the update.
  claim before Index.put(_, entry) {
    every Index.put(_, earlier) returned _ { earlier.name != entry.name }
  }

  claim if succeeds {
    result.added == times_put(:added)
      and result.changed == times_put(:changed)
      and result.unchanged == times_put(:unchanged)
  }

  var counts = Counts {}
  for name, value in final_values(lines) {
    outcome = opened.put(Entry { name, value }) catch Refusal(refusal) {
      at = lines.find_where(line => line.name == name) else panic("each name is from a line")
      fail bad_line(at, :refused(refusal))
    }

    match outcome {
      :added => counts.added += 1
      :changed => counts.changed += 1
      :unchanged => counts.unchanged += 1
    }
  }

  counts
}

spec fn times_put(outcome: index.Outcome) -> Int {
  Index.put.calls.count(call => call.result == outcome)
}

spec fn is_last_line(lines: [Entry], name: Str, value: Str) -> Bool {
  any at in 0..lines.size {
    lines[at].name == name
      and lines[at].value == value
      and every later in at + 1..lines.size { lines[later].name != name }
  }
}

// The names are in the order of their first lines, so the earliest line at fault is met first.
fn final_values(lines: [Entry]) -> Map<Str, Str> {
  claim every line in lines { result.has(line.name) }
  claim every name, value in result { is_last_line(lines, name, value) }

  var values = Map<Str, Str>()
  for line in lines { values[line.name] = line.value }
  values
}
