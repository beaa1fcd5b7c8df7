// Entries as lines of text: a name, a tab and a value.
import ./nodes { Entry }

// Why some text isn't a name, an entry or a line of a sheet.
pub data Malformed { message: Text }

const line_breaks = ascii_set("\r\n")

fn as_text(raw: [u8]) -> Str {
  raw.utf8() else fail Malformed { message: "a name or a value has to be UTF-8" }
}

pub fn parse_name(raw: [u8]) -> Text {
  name = as_text(raw)
  if name.is_empty() { fail Malformed { message: "a name can't be empty" } }
  if name.has('\t') or raw.find_in(line_breaks) is not none {
    fail Malformed { message: "a name can't have a tab or a line break" }
  }

  name
}

pub fn parse_entry(raw_name: [u8], raw_value: [u8]) -> Entry {
  value = as_text(raw_value)
  if raw_value.find_in(line_breaks) is not none {
    fail Malformed { message: "a value can't have a line break" }
  }

  Entry { name: parse_name(raw_name), value }
}

// A line with no tab has an empty value.
pub fn parse_line(line: [u8]) -> Entry {
  (name, value) = line.cut('\t')
  parse_entry(name, value else [])
}

pub fn add_line(edit text: Text, entry: Entry) { text.add("{entry.name}\t{entry.value}\n") }
