// Brings an index up to date from lines of new names and changed values.
import ./index { Index, Refusal, RefusedLine }
import ./nodes { Entry }

pub data Counts { added: Int = 0, changed: Int = 0, unchanged: Int = 0 }

// It's the caller that commits, and it mustn't if a line is refused.
pub fn make(edit opened: Index, lines: [Entry]) -> Counts {
  // Each name is put once, so it's compared with what the index held before the update.
  var counts = Counts {}
  for name, value in final_values(lines) {
    outcome = opened.put(Entry { name, value }) catch Refusal(refusal) {
      at = lines.find_where(line => line.name == name) else panic("each name is from a line")
      fail RefusedLine { line_number: at + 1, refusal }
    }

    match outcome {
      :added => counts.added += 1
      :changed => counts.changed += 1
      :unchanged => counts.unchanged += 1
    }
  }

  counts
}

// The names are in the order of their first lines, so the earliest line at fault is met first.
fn final_values(lines: [Entry]) -> Map<Str, Str> {
  var values = Map<Str, Str>()
  for line in lines { values[line.name] = line.value }
  values
}
