// The ways to open the pages: to create, write, read or salvage them.
part of pages

pub type OpenError = no_index | exists

// Nothing is there for others to open until the first commit.
pub fn create(folder: Path, page_size: PageSize) -> Pages {
  io.make_folders(folder)
  writer = become_writer(folder)
  if io.exists("{folder}/pages") {
    _ = recover(writer, io.open_to_write("{folder}/pages", create: false))
    fail OpenError.exists
  }

  recovery.refuse_lone_journal(folder)
  header = Header { page_size, page_count: 1, first_free: no_page }
  Pages { file: none, writer, header }
}

// A writer's pages aren't identical to the ones that were checked, since opening may commit to
// them. But they're in the same open file, and only the fingerprints in the header may differ.
pub spec fn is_same_file(checked: Pages, opened: Pages) -> Bool {
  identical(checked.file, opened.file)
    and checked.header.page_size == opened.header.page_size
    and checked.header.page_count == opened.header.page_count
    and checked.header.first_free == opened.header.first_free
}

pub fn open_to_write(folder: Path) -> Pages {
  claim if succeeds {
    last Pages.verify_checksums(checked) returned _ and is_same_file(checked, result)
  }

  var pages = open_and_recover(folder)

  // This commit writes only the header, so its journal can be matched against all the other pages.
  if pages.header.fingerprint is none {
    pages.commit() catch journal.OnlyJournaled(failed) { fail failed.cause }
  }

  pages
}

fn open_and_recover(folder: Path) -> Pages {
  file = open_file(folder, path => io.open_to_write(path, create: false))
  recover(become_writer(folder), file)
}

// Checks the pages, and then finishes a commit that the last writer left.
fn recover(take writer: Writer, take file: io.File) -> Pages {
  // A journal is only written to a file that it has been found to belong to.
  claim before journal.commit(_, _, written) {
    last recovery.is_written_for(tested, _, size) returned true
      and size is :has_to_fit
      and identical(tested, written)
  }

  claim before journal.commit { has_file_to_itself() and is_still_its_own() }

  // A writer gets the file and the header that passed the check.
  claim if succeeds {
    last Pages.verify_checksums(checked) returned _
      and identical(checked.file, result.file)
      and checked.header == result.header
  }

  writer.lock_to_recover(file)
  unfinished = unfinished_commit(writer.folder, file, :has_to_fit)
  var pages = checked_pages(file, unfinished)

  // The journal's pages were only staged for that check. They go into the file now, and if they
  // stayed staged, they'd also become part of this writer's first commit.
  pages.staged = Map()

  if unfinished is some(change) {
    writer.refuse_if_replaced(pages.file?.stat())  // Checking a large file takes a while.

    // The journaled change is an earlier command's, so don't let a failure suggest otherwise.
    writer.commit(saved_file(pages.file), change) catch journal.OnlyJournaled(failed) {
      fail failed.cause
    }
  }

  saved_file(pages.file).unlock()
  pages.writer = writer
  pages.last_commit = last_commit_in(pages.header)
  pages
}

// The pages stay as they are until the result is dropped. This writes nothing, even after a crash.
pub fn open_to_read(folder: Path) -> Pages {
  file = open_shared(folder)
  unfinished = unfinished_commit(io.Folder.open_to_read(folder), file, :has_to_fit)
  checked_pages(file, unfinished)
}

// Like `open_to_read`, but a page is only checked as it's read. It takes the pages that the file
// has, whatever its header says, and goes without a journal that it can't use.
pub fn open_to_salvage(folder: Path, edit skipped: Skipped) -> Pages {
  file = open_shared(folder)
  unfinished = skipped.attempt(
    () => unfinished_commit(io.Folder.open_to_read(folder), file, :may_be_wrong)
  ) else none

  goal = unfinished.map(change => headers.in_journal(change))
  page_size = goal?.page_size
    else skipped.attempt(() => headers.in_file(file).page_size)
    else guess_page_size(file)

  page_count = max(file.size() / page_size, goal?.page_count else 1)
  as_committed(file, Header { page_size, page_count, first_free: no_page }, unfinished)
}

// Finds the size that makes the page after a lost header sound.
fn guess_page_size(file: io.File) -> PageSize {
  var start = List.filled(2 * max_page_size, u8(0))
  filled = file.read_at(0, edit start)
  for size in min_page_size..=filled / 2 {
    if is_sound(start[size..2 * size], size, 1) { return size }
  }

  fail Damaged { problem: "the header and page 1 are both lost" }
}

fn open_file(folder: Path, open: fn(Path) -> io.File fails io.Error) -> io.File {
  open("{folder}/pages") catch io.Error { reason: :missing, .. } {
    recovery.refuse_lone_journal(folder)
    fail OpenError.no_index
  }
}

fn open_shared(folder: Path) -> io.File {
  file = open_file(folder, path => io.open(path))
  locks.lock_to_read(folder, file)
  file
}

// The pages as they'll be once the unfinished commit, if there is one, is in the file.
fn as_committed(take file: io.File, header: Header, take unfinished: journal.Change?) -> Pages {
  Pages { file, writer: none, header, staged: unfinished?.writes else Map() }
}

// Fails with Damaged unless those pages are all sound.
fn checked_pages(take file: io.File, take unfinished: journal.Change?) -> Pages {
  header = if unfinished is some(change) {
    headers.in_journal(change)
  } else {
    headers.in_file_of_right_size(file)
  }

  pages = as_committed(file, header, unfinished)
  pages.verify_checksums()
  pages
}

// Fails with Damaged if any page is, whether it's used or free. The fingerprint catches one that
// was swapped for another version of itself, which its checksum can't.
fn Pages.verify_checksums(self) {
  claim if succeeds {
    every id in 1..@header.page_count { is_sound(_, @header.page_size, id) returned true }
  }

  var sum: Fingerprint = 0
  each_page(@file, @staged, @header.page_size, @header.page_count, (id, page) => {
    if not is_sound(page, @header.page_size, id) { fail bad_checksum(id) }
    sum = sum +% share_of(page)
  })

  if @header.fingerprint is some(expected) and sum != expected {
    fail Damaged { problem: "the pages aren't all from the same commit" }
  }
}
