import system { FakeDisk }

with Fs, Disk, FileInfo, FileControl = FakeDisk.new()

// One sync is for the journal's bytes, and one for its name.
pub const syncs_to_save = 2

// Makes the disk fail as soon as the commit in `work` has saved its journal.
pub fn fail_once_saved<E>(work: fn() fails E) {
  Disk.syncs_before_failure = syncs_to_save
  work() catch e {
    Disk.syncs_before_failure = none
    fail e
  }

  Disk.syncs_before_failure = none
}

fn sample_change() -> Change {
  Change { old_size: 4, writes: Map.of_pairs([(0, copy "AB".bytes), (4, copy "EF".bytes)]) }
}

fn here() -> io.Folder { io.Folder.open_to_edit(".") }

fn commit_to_file(change: Change) { commit(here(), io.open_to_write("file"), change) }

test "a change is written, and leaves no journal" {
  io.save("file", "abcd")
  commit_to_file(sample_change())
  expect io.read_text("file") == "ABcdEF" and unfinished(here()) is none
}

test "after a power cut at any point, the file is old or new, and new if that was promised" {
  io.save("file", "abcd")
  Disk.power_loss_after = each(0..14)
  var is_promised = true
  commit_to_file(sample_change()) catch e { is_promised = e is OnlyJournaled(_) }
  Disk.restart(each(0..10))

  if unfinished(here()) is some(change) { commit_to_file(change) }
  text = io.read_text("file")
  expect text == "ABcdEF" or (text == "abcd" and not is_promised)
}

test "a journal that's changed or cut short is reported" (position: u8, is_cut: Bool) {
  var saved = encode(sample_change())
  at = Int(position) % saved.size
  if is_cut { saved.truncate(at) } else { saved[at] ^= 1 }
  io.save("journal", saved)
  expect unfinished(here()) fails Damaged { .. }
}
