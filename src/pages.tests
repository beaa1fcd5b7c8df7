import system { FakeDisk }

with Fs, Disk, FileInfo, FileControl = FakeDisk.new()

pub fn create_pages(texts: [Str]) {
  var pages = create("index", 64)
  for text in texts {
    id = pages.allocate()
    pages.write(id, copy text.bytes)
  }

  pages.commit()
}

pub fn text_of(id: PageId) -> Text { open_to_read("index").read(id).cut(0).0.utf8_lossy() }

pub fn change_page(id: PageId, text: Str) {
  var pages = open_to_write("index")
  pages.write(id, copy text.bytes)
  pages.commit()
}

fn change_both_pages() {
  var pages = open_to_write("index")
  for id in 1..=2 { pages.write(id, copy "new".bytes) }
  pages.commit()
}

// Commits a change that gets no further than the journal.
pub fn leave_journal(id: PageId, text: Str) {
  saved = io.read("index/pages")
  var pages = open_and_recover("index")
  pages.write(id, copy text.bytes)
  expect journal.fail_once_saved(() => pages.commit()) fails journal.OnlyJournaled { .. }
  io.save("index/pages", saved)
}

const fingerprint_offset = 28

// A header of 64 bytes, as it was written before there were fingerprints.
pub fn early_header(page: [u8]) -> List<u8> {
  with_checksum(copy page[..fingerprint_offset], 64, 0)
}

pub fn remove_fingerprint() {
  saved = io.read("index/pages")
  io.save("index/pages", early_header(saved) + saved[64..])
}

pub fn tear_header() {
  var saved = io.read("index/pages")
  saved[fingerprint_offset + 2] ^= 1
  io.save("index/pages", saved)
}

pub const other_pages = "the journal was written for other pages than these"

// Every way to open the index has to report this, and leave its files as they are.
pub fn expect_refused(problem: Str) {
  files = copy Fs.files
  expect open_to_read("index") fails Damaged { problem }
  expect open_to_write("index") fails Damaged { problem }
  expect create("index", 64) fails Damaged { problem }
  expect Fs.files == files
}

test "only committed pages last" {
  create_pages(["one", "two"])
  var pages = open_to_write("index")
  pages.write(1, copy "changed".bytes)
  expect pages.read(1).starts_with("changed") and text_of(1) == "one"
  pages.commit()
  expect text_of(1) == "changed" and text_of(2) == "two"
}

test "an index is created once, and isn't there until its first commit" {
  expect open_to_read("index") fails OpenError.no_index
  _ = create("index", 64)
  expect open_to_write("index") fails OpenError.no_index
  create_pages(["one"])
  expect create("index", 64) fails OpenError.exists
}

test "released pages are used again, and come back blank" {
  create_pages(["one", "two", "three"])
  var pages = open_to_write("index")
  pages.release(1)
  pages.release(3)
  expect pages.free_pages() == [3, 1]
  expect [pages.allocate(), pages.allocate(), pages.allocate()] == [3, 1, 4]
  expect pages.read(3).all(byte => byte == 0)
}

test "a list of pages that never ends is reported" {
  create_pages(["one"])
  var pages = open_to_write("index")
  pages.write(1, page_linked_to(1))
  expect pages.chain(1) fails Damaged { .. }
}

test "after a power cut, a reader sees what the next writer recovers" {
  create_pages(["old", "old"])
  if each(false, true) { remove_fingerprint() }
  Disk.garbles_torn_writes = each(false, true)
  Disk.power_loss_after = each(0..28)
  change_both_pages() catch _ {}
  Disk.restart(each(0..10))

  seen = [text_of(1), text_of(2)]
  expect seen == ["old", "old"] or seen == ["new", "new"]
  _ = open_to_write("index")
  expect [text_of(1), text_of(2)] == seen and not io.exists("index/journal")
}

test "after a power cut in its first commit, an index is whole, or can be created" {
  Disk.power_loss_after = each(0..24)
  create_pages(["one"]) catch _ {}
  Disk.restart(each(0..10))

  create_pages(["one"]) catch OpenError(:exists) {}
  expect text_of(1) == "one" and not io.exists("index/journal")
}

test "any changed byte, and any cut, is reported" {
  create_pages(["one"])
  var saved = io.read("index/pages")
  at = each(0..128)
  if each(true, false) { saved.truncate(at) } else { saved[at] ^= 0x40 }
  io.save("index/pages", saved)
  expect text_of(1) fails Damaged { .. }
}

test "any changed byte stops a file from being opened, unless a journal will rewrite its page" {
  create_pages(["one", "two"])
  is_early = each(false, true)
  if is_early { remove_fingerprint() }
  has_journal = each(false, true)
  if has_journal { leave_journal(2, "new") }

  var saved = io.read("index/pages")
  at = each(64..192)
  saved[at] ^= 1
  io.save("index/pages", saved)
  if has_journal and at >= 128 {
    expect text_of(2) == "new" and open_to_write("index").read(2).starts_with("new")
    return
  }

  // With no fingerprint in the header, a journal is matched by the checksums that the pages store.
  is_unmatched = is_early and has_journal and at % 64 >= 64 - checksum_size
  expect_refused(if is_unmatched { other_pages } else { "page {at / 64} fails its checksum" })
}

test "a good page in the wrong place is reported" {
  create_pages(["one", "two"])
  saved = io.read("index/pages")
  io.save("index/pages", concat([saved[..128], saved[64..128]]))
  expect text_of(2) fails Damaged { problem: "page 2 fails its checksum" }
}

test "a page that was swapped for its older version is reported, and isn't built on" {
  create_pages(["old", "old"])
  older = io.read("index/pages")
  change_both_pages()
  io.save("index/pages", concat([io.read("index/pages")[..128], older[128..]]))
  expect open_to_read("index") fails Damaged { .. }
  expect change_page(1, "newer") fails Damaged { .. }
  expect open_to_read("index") fails Damaged { .. }
}

test "the fingerprint covers a file that takes several reads" {
  size: PageSize = each(64, 1000, max_page_size)
  var pages = create("index", size)
  for _ in 0..=2 * max_page_size / size { _ = pages.allocate() }
  pages.commit()
  older = io.read("index/pages")
  pages.write(pages.count() - 1, copy "new".bytes)
  pages.commit()
  expect open_to_read("index") succeeds

  io.save("index/pages", concat([io.read("index/pages")[..size], older[size..]]))
  expect open_to_read("index") fails Damaged { .. }
}

test "a file from before there were fingerprints is sound, and a commit gives it one" {
  create_pages(["one", "two"])
  remove_fingerprint()
  expect open_to_read("index") succeeds
  change_page(1, "new")
  reader = open_to_read("index")
  expect reader.header.fingerprint
    == fingerprints.of_all_pages(reader.file, Map(), 64, reader.count())
  expect text_of(1) == "new" and text_of(2) == "two"
}

// Returns the text of page 1, and the first damage that was skipped.
fn salvage_first_page() -> (Text, Text?) {
  var skipped = Skipped()
  text = open_to_salvage("index", edit skipped).read(1).cut(0).0.utf8_lossy()
  (text, skipped.first.map(damage => copy damage.problem))
}

test "salvage uses a file's own journal, whatever the file's size" {
  create_pages(["one", "two"])
  leave_journal(1, "new")
  io.open_to_write("index/pages").resize(each(64, 191, 192, 193, 300))
  expect salvage_first_page() == ("new", none)
}

test "salvage skips a journal that was written for other pages" {
  create_pages(["one", "two"])
  older = io.read("index/pages")
  change_page(2, "new")
  leave_journal(1, "new")
  io.save("index/pages", older)
  if each(false, true) { remove_fingerprint() }
  if each(false, true) { tear_header() }
  expect salvage_first_page() == ("one", other_pages)
}

test "salvage works out the page size if the header is lost" {
  var pages = create("index", each(64, 65, 1000))
  id = pages.allocate()
  pages.write(id, copy "one".bytes)
  pages.commit()
  io.open_to_write("index/pages").write_at(0, [0; 64])
  expect salvage_first_page() == ("one", "the header isn't an index's")
}
