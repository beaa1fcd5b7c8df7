// What each command does. They return their output, so that the index is closed before it's
// printed, and a slow reader of that output holds up nobody else.
import io
import ./index { Refusal }
import ./lines
import ./nodes { Entry }
import ./pages { PageSize }
import ./weights

pub fn create(folder: Path, rules_file: Path, page_size: PageSize) -> Text {
  _ = index.create(folder, weights.parse(io.read(rules_file)), page_size)
  ""
}

pub fn add(folder: Path, entry: Entry) -> Text {
  var opened = index.open_to_write(folder)
  opened.add(entry)
  opened.commit()
  ""
}

pub fn get(folder: Path, name: Str) -> Text {
  var opened = index.open_to_read(folder), output = ""
  lines.add_line(edit output, opened.find(name) else fail Refusal.not_found(name))
  output
}

pub fn list(folder: Path) -> Text {
  var output = ""
  index.open_to_read(folder).each_entry(entry => lines.add_line(edit output, entry))
  output
}

pub fn rules(folder: Path) -> Text { index.open_to_read(folder).rules().table.to_text() }
