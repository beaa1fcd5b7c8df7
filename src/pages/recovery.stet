// Finds a commit that a crash or a failure left in the journal, and tells whether it's this file's.
import io
import ../damage { Damaged }
import ../journal
import ./fingerprints
import ./headers { Header }

// Salvage takes a file that was cut or extended, so long as there are fingerprints to tell that
// it's the journal's.
pub type FileSize = has_to_fit | may_be_wrong

// Fails with Damaged if there's a journal that mustn't be used with this file.
pub fn unfinished_commit(folder: io.Folder, file: io.File, size: FileSize) -> journal.Change? {
  change = try journal.unfinished(folder)
  if not is_written_for(change, file, size) {
    fail Damaged { problem: "the journal was written for other pages than these" }
  }

  change
}

// True if the file is as it was just before this commit, or has some or all of the commit in it.
fn is_written_for(change: journal.Change, file: io.File, size: FileSize) -> Bool {
  goal = headers.in_journal(change)
  can_ignore_size = size is :may_be_wrong and change.old_size > 0 and goal.fingerprint is not none
  (can_ignore_size or change.old_size <= file.size() <= goal.file_size())
    and has_fingerprint_of(change, goal, file)
}

fn has_fingerprint_of(change: journal.Change, goal: Header, file: io.File) -> Bool {
  found: Header? = headers.in_file(file) catch Damaged(_) { none }
  if found is some(header) {
    is_from_before = change.old_size > 0 and header.fingerprint == goal.previous
    if not is_from_before and header.fingerprint != goal.fingerprint { return false }
    if header.fingerprint is not none { return true }
  }

  // The header was torn by the crash, or has no fingerprint, so the other pages have to tell.
  expected = goal.fingerprint else return true
  fingerprints.of_all_pages(file, change.writes, goal.page_size, goal.page_count) == expected
}

// Only the first commit's journal comes before the file. The file is looked for last, since other
// commands may have made it, and begun a later commit, since the caller found it missing.
pub fn refuse_lone_journal(folder: Path) {
  opened = io.Folder.open_to_read(folder) catch io.Error { reason: :missing, .. } { return }
  change = journal.unfinished(opened) else return
  if change.old_size > 0 and not io.exists("{folder}/pages") {
    fail Damaged { problem: "there's a journal, but its pages are missing" }
  }
}
