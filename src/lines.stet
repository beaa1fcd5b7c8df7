// Entries as lines of text: a name, a tab and a value.
import ./nodes { Entry }

pub table BadEntry | message: Str {
  not_utf8         | "a name or a value has to be UTF-8"
  empty_name       | "a name can't be empty"
  break_in_name    | "a name can't have a tab or a line break"
  break_in_value   | "a value can't have a line break"
}

const line_breaks = ascii_set("\r\n")

pub fn parse_name(raw: [u8]) -> Text {
  name = raw.utf8() else fail BadEntry.not_utf8
  if name.is_empty() { fail BadEntry.empty_name }
  if name.has('\t') or raw.find_in(line_breaks) is not none { fail BadEntry.break_in_name }
  name
}

pub fn parse_entry(raw_name: [u8], raw_value: [u8]) -> Entry {
  value = raw_value.utf8() else fail BadEntry.not_utf8
  if raw_value.find_in(line_breaks) is not none { fail BadEntry.break_in_value }
  Entry { name: parse_name(raw_name), value }
}

// A line with no tab has an empty value.
pub fn parse_line(line: [u8]) -> Entry {
  (name, value) = line.cut('\t')
  parse_entry(name, value else [])
}

pub fn add_line(edit text: Text, entry: Entry) { text.add("{entry.name}\t{entry.value}\n") }
