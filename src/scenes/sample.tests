// A small index and a change of rules, which many scenes start from.
import server/scenarios { write_file }
import ./machine { output_of, with_index }

// Capitals still count as small letters, but "ch" comes after "h", and dashes are ignored.
pub const new_rules = "- 0\na 2\nA 2\nb 3\nB 3\nc 4\nd 5\nh 6\nch 7\n"

// Only "-hb", "cha" and "chb" have to move. Adding them in this order makes "chb" a branch key.
pub const sample_entries = "ca\t4\ncha\t5\nchb\t6\nd\t7\nda\t8\nha\t9\nBa\t3\na\t2\n-hb\t1\n"

pub fn with_sample(scene: fn()) {
  with_index(() => {
    write_file("new", new_rules)
    _ = output_of("ix load", sample_entries)
    scene()
  })
}

pub const repaired_entries = "a\t2\nBa\t3\nca\t4\nd\t7\nda\t8\nha\t9\n-hb\t1\ncha\t5\nchb\t6\n"

pub const finished = "the repair is finished: 3 entries lifted out, 1 branch key replaced\n"

pub const decision_message = "recollate: 2 groups of names would count as equal: "
  + "rename or delete all but one in each, or use other rules\n"

pub fn expect_every_entry_found() {
  for line in sample_entries.lines() {
    expect output_of("ix get -- {line.cut('\t').0}") == "{line}\n"
  }

  expect output_of("ix check") == "the index is sound, and has 9 entries\n"
}

pub fn expect_repaired() {
  expect output_of("ix list") == repaired_entries and output_of("ix rules") == new_rules
  expect output_of("ix status") == "9 entries\nno repair is under way\n"
  expect_every_entry_found()
}
