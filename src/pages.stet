// A file of numbered pages, each with a checksum, that changes only in whole commits.
//
// It's kept in a folder, as `pages`, beside a `journal` during a commit and a `writer.lock`. One
// writer at a time has it open. Readers are only kept out while that writer commits.
import io
import ./damage { Damaged, Skipped }
import ./journal
import ./pages/fingerprints { Fingerprint, saved_share, share_of }
import ./pages/headers { Header }
import ./pages/locks { LastCommit, Writer, become_writer, has_file_to_itself, is_still_its_own }
import ./pages/page {
  PageId, PageSize, bad_checksum, checksum_size, each_page, is_sound, max_page_size, min_page_size,
  no_page, read_page, verified, with_checksum,
}
import ./pages/recovery { unfinished_commit }

pub type OpenError = no_index | exists

// `staged` has whole pages by their offsets: for a writer its next commit, and for a reader a
// commit that's only in the journal.
pub type Pages {
  file: io.File?,  // The first commit makes it.
  writer: Writer?,
  header: Header,
  last_commit: LastCommit = LastCommit {},  // Only a writer needs this.
  staged: Map<Size, List<u8>> = Map(),
}

// Nothing is there for others to open until the first commit.
pub fn create(folder: Path, page_size: PageSize) -> Pages {
  io.make_folders(folder)
  writer = become_writer(folder)
  if io.exists("{folder}/pages") {
    _ = recover(writer, io.open_to_write("{folder}/pages", create: false))
    fail OpenError.exists
  }

  recovery.refuse_lone_journal(folder)
  header = Header { page_size, page_count: 1, first_free: no_page }
  Pages { file: none, writer, header }
}

pub fn open_to_write(folder: Path) -> Pages {
  var pages = open_and_recover(folder)

  // This commit writes only the header, so its journal can be matched against all the other pages.
  if pages.header.fingerprint is none {
    pages.commit() catch journal.OnlyJournaled(failed) { fail failed.cause }
  }

  pages
}

fn open_and_recover(folder: Path) -> Pages {
  file = open_file(folder, path => io.open_to_write(path, create: false))
  recover(become_writer(folder), file)
}

// The pages stay as they are until the result is dropped. This writes nothing, even after a crash.
pub fn open_to_read(folder: Path) -> Pages {
  file = open_shared(folder)
  unfinished = unfinished_commit(io.Folder.open_to_read(folder), file, :has_to_fit)
  checked_pages(file, unfinished)
}

// Like `open_to_read`, but a page is only checked as it's read. It takes the pages that the file
// has, whatever its header says, and goes without a journal that it can't use.
pub fn open_to_salvage(folder: Path, edit skipped: Skipped) -> Pages {
  file = open_shared(folder)
  unfinished = skipped.attempt(
    () => unfinished_commit(io.Folder.open_to_read(folder), file, :may_be_wrong)
  ) else none

  goal = unfinished.map(change => headers.in_journal(change))
  page_size = goal?.page_size
    else skipped.attempt(() => headers.in_file(file).page_size)
    else guess_page_size(file)

  page_count = max(file.size() / page_size, goal?.page_count else 1)
  as_committed(file, Header { page_size, page_count, first_free: no_page }, unfinished)
}

// Finds the size that makes the page after a lost header sound.
fn guess_page_size(file: io.File) -> PageSize {
  var start = List.filled(2 * max_page_size, u8(0))
  filled = file.read_at(0, edit start)
  for size in min_page_size..=filled / 2 {
    if is_sound(start[size..2 * size], size, 1) { return size }
  }

  fail Damaged { problem: "the header and page 1 are both lost" }
}

fn open_file(folder: Path, open: fn(Path) -> io.File fails io.Error) -> io.File {
  open("{folder}/pages") catch io.Error { reason: :missing, .. } {
    recovery.refuse_lone_journal(folder)
    fail OpenError.no_index
  }
}

fn open_shared(folder: Path) -> io.File {
  file = open_file(folder, path => io.open(path))
  locks.lock_to_read(folder, file)
  file
}

// The pages as they'll be once the unfinished commit, if there is one, is in the file.
fn as_committed(take file: io.File, header: Header, take unfinished: journal.Change?) -> Pages {
  Pages { file, writer: none, header, staged: unfinished?.writes else Map() }
}

// Fails with Damaged unless those pages are all sound.
fn checked_pages(take file: io.File, take unfinished: journal.Change?) -> Pages {
  header = if unfinished is some(change) {
    headers.in_journal(change)
  } else {
    headers.in_file_of_right_size(file)
  }

  pages = as_committed(file, header, unfinished)
  pages.check()
  pages
}

fn last_commit_in(header: Header) -> LastCommit {
  LastCommit { file_size: header.file_size(), fingerprint: header.fingerprint }
}

// Checks the pages, and then finishes a commit that the last writer left.
fn recover(take writer: Writer, take file: io.File) -> Pages {
  // A journal is only written to a file that it has been found to belong to.
  claim before journal.commit(_, _, written) {
    last recovery.is_written_for(tested, _, size) returned true
      and size is :has_to_fit
      and identical(tested, written)
  }

  claim before journal.commit { has_file_to_itself() and is_still_its_own() }

  // A writer gets the file and the header that passed the check.
  claim if succeeds {
    last Pages.check(checked) returned _
      and identical(checked.file, result.file)
      and checked.header == result.header
  }

  writer.lock_to_recover(file)
  unfinished = unfinished_commit(writer.folder, file, :has_to_fit)
  var pages = checked_pages(file, unfinished)

  // The journal's pages were only staged for that check. They go into the file now, and if they
  // stayed staged, they'd also become part of this writer's first commit.
  pages.staged = Map()

  if unfinished is some(change) {
    writer.refuse_if_replaced(pages.file?.stat())  // Checking a large file takes a while.

    // The journaled change is an earlier command's, so don't let a failure suggest otherwise.
    writer.commit(saved_file(pages.file), change) catch journal.OnlyJournaled(failed) {
      fail failed.cause
    }
  }

  saved_file(pages.file).unlock()
  pages.writer = writer
  pages.last_commit = last_commit_in(pages.header)
  pages
}

// Fails with Overtaken unless the index is where this writer found it, and as this writer left it.
pub fn Pages.refuse_if_overtaken(self) {
  writer = writer_of(@writer)
  writer.refuse_if_replaced(@file?.stat())
  if @file is some(file) { writer.refuse_if_changed(file, @last_commit) }
}

fn writer_of(writer: read Writer?) -> read Writer {
  writer else panic("the pages were opened to write")
}

// The journal comes first, so an empty file without one is always damage, and never a crash's
// doing.
fn create_file(folder: io.Folder, first_change: journal.Change) -> io.File {
  claim before io.Folder.open_to_write { journal.save returned _ }

  journal.save(folder, first_change)
  folder.open_to_write("pages")
}

// After a failure, the pages have to be dropped, which unlocks them, and opened again.
pub fn Pages.commit(edit self) {
  require @writer is not none
  claim before journal.commit { has_file_to_itself() }
  claim before journal.save { is_still_its_own() }

  @header.previous = @header.fingerprint
  @header.fingerprint = @next_fingerprint()
  @stage(0, headers.encode(@header))
  change = journal.Change { old_size: @last_commit.file_size, writes: replace(edit @staged, Map()) }
  writer = writer_of(@writer)
  if @file is none {
    @refuse_if_overtaken()
    @file = create_file(writer.folder, change)
  }

  file = saved_file(@file)
  writer.lock_to_commit(file, @last_commit)
  writer.commit(file, change)
  file.unlock() catch cause { fail journal.OnlyJournaled { cause } }
  @last_commit = last_commit_in(@header)
}

// The fingerprint that the file will have once the staged pages are in it.
fn Pages.next_fingerprint(self) -> Fingerprint {
  size = @header.page_size
  var sum = @header.fingerprint
    else return fingerprints.of_all_pages(@file, @staged, size, @header.page_count)

  for offset, page in @staged {
    if offset < @last_commit.file_size { sum = sum -% saved_share(saved_file(@file), size, offset) }
    sum = sum +% share_of(page)
  }

  sum
}

fn saved_file(file: read io.File?) -> read io.File {
  file else panic("a new file's pages are all staged")
}

// Fails with Damaged if any page is, whether it's used or free. The fingerprint catches one that
// was swapped for another version of itself, which its checksum can't.
fn Pages.check(self) {
  claim if succeeds {
    every id in 1..@header.page_count { is_sound(_, @header.page_size, id) returned true }
  }

  var sum: Fingerprint = 0
  each_page(@file, @staged, @header.page_size, @header.page_count, (id, page) => {
    if not is_sound(page, @header.page_size, id) { fail bad_checksum(id) }
    sum = sum +% share_of(page)
  })

  if @header.fingerprint is some(expected) and sum != expected {
    fail Damaged { problem: "the pages aren't all from the same commit" }
  }
}

pub fn Pages.page_size(self) -> PageSize { @header.page_size }
pub fn Pages.count(self) -> Size { @header.page_count }

// How many bytes a page holds.
pub fn Pages.capacity(self) -> Size { @header.page_size - checksum_size }

pub fn Pages.read(self, id: PageId) -> List<u8> {
  if not 0 < id < @count() {
    fail Damaged { problem: "there's a link to page {id}, which isn't there" }
  }

  if @staged.get(id * @header.page_size) is some(page) {
    return verified(page, @header.page_size, id)
  }

  read_page(saved_file(@file), @header.page_size, id)
}

// The rest of the page is filled with zeros.
pub fn Pages.write(edit self, id: PageId, take contents: List<u8>) {
  require 0 < id < @count()

  @stage(id, contents)
}

fn Pages.stage(edit self, id: PageId, take contents: List<u8>) {
  @staged[id * @header.page_size] = with_checksum(contents, @header.page_size, id)
}

// Returns a page that's all zeros.
pub fn Pages.allocate(edit self) -> PageId {
  var id = @header.first_free
  if id == no_page {
    id = @header.page_count
    @header.page_count += 1
  } else {
    @header.first_free = link_in(@read(id))
  }

  @write(id, [])
  id
}

pub fn Pages.release(edit self, id: PageId) {
  @write(id, page_linked_to(@header.first_free))
  @header.first_free = id
}

pub fn Pages.free_pages(self) -> List<PageId> { @chain(@header.first_free) }

// A page in a list of pages starts with the number of the next.
pub const link_size = 8

pub fn page_linked_to(next: PageId) -> List<u8> { copy u64(next).le_bytes()[..] }

pub fn link_in(page: [u8]) -> PageId {
  PageId.of(page.load_le64(0)) else fail Damaged { problem: "a link to a page is out of range" }
}

// Passes on each page of the list that starts at `first`.
pub fn Pages.follow<E>(self, first: PageId, visit: fn(PageId, [u8]) fails E | Damaged) {
  var id = first
  for _ in 0..@count() {
    if id == no_page { return }
    page = @read(id)
    visit(id, page)
    id = link_in(page)
  }

  fail Damaged { problem: "the pages after page {first} are linked in a circle" }
}

pub fn Pages.chain(self, first: PageId) -> List<PageId> {
  var ids = List<PageId>()
  @follow(first, (id, _) => ids.push(id))
  ids
}
