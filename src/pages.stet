// A file of numbered pages, each with a checksum, that changes only in whole commits.
//
// It's kept in a folder, as `pages`, beside a `journal` during a commit and a `writer.lock`. One
// writer at a time has it open. Readers are only kept out while that writer commits.
//
// This file reads, writes and commits pages. The folder pages/ has the rest, with a file for each
// job.
part pages/lists, pages/opening

import io
import ./damage { Damaged, Skipped }
import ./journal
import ./pages/fingerprints { Fingerprint, saved_share, share_of }
import ./pages/headers { Header }
import ./pages/locks { LastCommit, Writer, become_writer, has_file_to_itself, is_still_its_own }
import ./pages/page {
  PageId, PageSize, bad_checksum, checksum_size, each_page, is_sound, max_page_size, min_page_size,
  no_page, read_page, verified, with_checksum,
}
import ./pages/recovery { unfinished_commit }

// `staged` has whole pages by their offsets: for a writer its next commit, and for a reader a
// commit that's only in the journal.
pub type Pages {
  file: io.File?,  // The first commit makes it.
  writer: Writer?,
  header: Header,
  last_commit: LastCommit = LastCommit {},  // Only a writer needs this.
  staged: Map<Size, List<u8>> = Map(),
}

pub fn Pages.page_size(self) -> PageSize { @header.page_size }
pub fn Pages.count(self) -> Size { @header.page_count }

// How many bytes a page holds.
pub fn Pages.capacity(self) -> Size { @header.page_size - checksum_size }

pub fn Pages.read(self, id: PageId) -> List<u8> {
  if not 0 < id < @count() {
    fail Damaged { problem: "there's a link to page {id}, which isn't there" }
  }

  if @staged.get(id * @header.page_size) is some(page) {
    return verified(page, @header.page_size, id)
  }

  read_page(saved_file(@file), @header.page_size, id)
}

// The rest of the page is filled with zeros.
pub fn Pages.write(edit self, id: PageId, take contents: List<u8>) {
  require 0 < id < @count()

  @stage(id, contents)
}

fn Pages.stage(edit self, id: PageId, take contents: List<u8>) {
  @staged[id * @header.page_size] = with_checksum(contents, @header.page_size, id)
}

// After a failure, the pages have to be dropped, which unlocks them, and opened again.
pub fn Pages.commit(edit self) {
  require @writer is not none
  claim before journal.commit { has_file_to_itself() }
  claim before journal.save { is_still_its_own() }

  @header.previous = @header.fingerprint
  @header.fingerprint = @next_fingerprint()
  @stage(0, headers.encode(@header))
  change = journal.Change { old_size: @last_commit.file_size, writes: replace(edit @staged, Map()) }
  writer = writer_of(@writer)
  if @file is none {
    @refuse_if_overtaken()
    @file = create_file(writer.folder, change)
  }

  file = saved_file(@file)
  writer.lock_to_commit(file, @last_commit)
  writer.commit(file, change)
  file.unlock() catch cause { fail journal.OnlyJournaled { cause } }
  @last_commit = last_commit_in(@header)
}

// The journal comes first, so an empty file without one is always damage, and never a crash's
// doing.
fn create_file(folder: io.Folder, first_change: journal.Change) -> io.File {
  claim before io.Folder.open_to_write { journal.save returned _ }

  journal.save(folder, first_change)
  folder.open_to_write("pages")
}

fn last_commit_in(header: Header) -> LastCommit {
  LastCommit { file_size: header.file_size(), fingerprint: header.fingerprint }
}

// The fingerprint that the file will have once the staged pages are in it.
fn Pages.next_fingerprint(self) -> Fingerprint {
  size = @header.page_size
  var sum = @header.fingerprint
    else return fingerprints.of_all_pages(@file, @staged, size, @header.page_count)

  for offset, page in @staged {
    if offset < @last_commit.file_size { sum = sum -% saved_share(saved_file(@file), size, offset) }
    sum = sum +% share_of(page)
  }

  sum
}

// Fails with Overtaken unless the index is where this writer found it, and as this writer left it.
pub fn Pages.refuse_if_overtaken(self) {
  writer = writer_of(@writer)
  writer.refuse_if_replaced(@file?.stat())
  if @file is some(file) { writer.refuse_if_changed(file, @last_commit) }
}

fn writer_of(writer: read Writer?) -> read Writer {
  writer else panic("the pages were opened to write")
}

fn saved_file(file: read io.File?) -> read io.File {
  file else panic("a new file's pages are all staged")
}
