// The sheet on which a person decides equal names. Each line has five fields, with tabs between:
//
//     GROUP  ACTION  NAME  NEW  VALUE
import ./lines { Malformed }
import ./nodes { Entry }

pub type Action = keep | delete | rename(new_name: Text)

// `entry` is the entry as the person saw it.
pub data Decision { action: Action, entry: Entry }

// Why a line doesn't fit the index, or the rest of its sheet.
pub type Conflict =
  | other_value(name: Text)
  | in_no_group(name: Text)
  | empties_group(name: Text)
  | given_twice(new_name: Text, also_to: Text)

// It has a decision for each line, in order.
pub type Sheet { pub readonly decisions: List<Decision> = [], names: Set<Text> = Set() }

// Returns a sheet that keeps every entry.
pub fn write(groups: [List<Entry>]) -> Text {
  var text = ""
  for at, group in groups {
    for entry in group { text.add("{at + 1}\tkeep\t{entry.name}\t\t{entry.value}\n") }
  }

  text
}

pub fn Sheet.new() -> Sheet { Sheet {} }

pub fn Sheet.add_line(edit self, line: [u8]) {
  decision = parse_line(line)
  if @names.has(decision.entry.name) {
    fail Malformed { message: "an earlier line has the same NAME" }
  }

  @names.add(decision.entry.name)
  @decisions.push(decision)
}

fn parse_line(line: [u8]) -> Decision {
  (_, after_group) = cut_field(line)
  (action, after_action) = cut_field(after_group)
  (name, after_name) = cut_field(after_action)
  (new_name, value) = cut_field(after_name)
  Decision { action: parse_action(action, new_name), entry: lines.parse_entry(name, value) }
}

fn cut_field(text: [u8]) -> ([u8], [u8]) {
  (field, some(rest)) = text.cut('\t') else fail Malformed {
    message: "expected GROUP, ACTION, NAME, NEW and VALUE, with tabs between them",
  }

  (field, rest)
}

fn parse_action(word: [u8], new_name: [u8]) -> Action {
  action: Action = match word.utf8() {
    some("keep") => :keep
    some("delete") => :delete
    some("rename") => return :rename(lines.parse_name(new_name))
    else => fail Malformed { message: "ACTION has to be keep, delete or rename" }
  }

  if not new_name.is_empty() { fail Malformed { message: "only a rename can have a NEW" } }
  action
}
