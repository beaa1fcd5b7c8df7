import system { FakeDisk }
import tasks

with Fs, Disk, FileInfo, FileControl = FakeDisk.new()

fn create_pages(texts: [Str]) {
  var pages = create("index", 64)
  for text in texts {
    id = pages.allocate()
    pages.write(id, copy text.bytes)
  }

  pages.commit()
}

fn text_of(id: PageId) -> Text { open_to_read("index").read(id).cut(0).0.utf8_lossy() }

test "only committed pages last" {
  create_pages(["one", "two"])
  var pages = open_to_write("index")
  pages.write(1, copy "changed".bytes)
  expect pages.read(1).starts_with("changed") and text_of(1) == "one"
  pages.commit()
  expect text_of(1) == "changed" and text_of(2) == "two"
}

test "an index is created once, and isn't there until its first commit" {
  expect open_to_read("index") fails OpenError.no_index
  _ = create("index", 64)
  expect open_to_write("index") fails OpenError.no_index
  create_pages(["one"])
  expect create("index", 64) fails OpenError.exists
}

test "released pages are used again, and come back blank" {
  create_pages(["one", "two", "three"])
  var pages = open_to_write("index")
  pages.release(1)
  pages.release(3)
  expect pages.free_pages() == [3, 1]
  expect [pages.allocate(), pages.allocate(), pages.allocate()] == [3, 1, 4]
  expect pages.read(3).all(byte => byte == 0)
}

fn change_both_pages() {
  var pages = open_to_write("index")
  for id in 1..=2 { pages.write(id, copy "new".bytes) }
  pages.commit()
}

test "after a power cut, a reader sees what the next writer recovers" {
  create_pages(["old", "old"])
  if each(false, true) { remove_fingerprint() }
  Disk.garbles_torn_writes = each(false, true)
  Disk.power_loss_after = each(0..28)
  change_both_pages() catch _ {}
  Disk.restart(each(0..10))

  seen = [text_of(1), text_of(2)]
  expect seen == ["old", "old"] or seen == ["new", "new"]
  _ = open_to_write("index")
  expect [text_of(1), text_of(2)] == seen and not io.exists("index/journal")
}

test "a reader gets in while a writer commits again and again" {
  create_pages(["0"])
  seen = tasks.map_index(2, task => {
    if task == 0 {
      var pages = open_to_write("index")
      for round in 1..=50 {
        pages.write(1, copy "{round}".bytes)
        pages.commit()
        _ = tasks.sleep(1ms)
      }
    } else {
      _ = tasks.sleep(10ms)
    }

    text_of(1).to_int()
  })

  expect seen[0] == 50 and seen[1] is some(round) and 0 < round < 50
}

test "any changed byte, and any cut, is reported" {
  create_pages(["one"])
  var saved = io.read("index/pages")
  at = each(0..128)
  if each(true, false) { saved.truncate(at) } else { saved[at] ^= 0x40 }
  io.save("index/pages", saved)
  expect text_of(1) fails Damaged { .. }
}

test "after a power cut in its first commit, an index is whole, or can be created" {
  Disk.power_loss_after = each(0..24)
  create_pages(["one"]) catch _ {}
  Disk.restart(each(0..10))

  create_pages(["one"]) catch OpenError(:exists) {}
  expect text_of(1) == "one" and not io.exists("index/journal")
}

// Commits a change that gets no further than the journal.
fn leave_journal(id: PageId, text: Str) {
  saved = io.read("index/pages")
  var pages = open_and_recover("index")
  pages.write(id, copy text.bytes)
  expect journal.fail_once_saved(() => pages.commit()) fails journal.OnlyJournaled { .. }
  io.save("index/pages", saved)
}

// Every way to open the index has to report this, and leave its files as they are.
fn expect_refused(problem: Str) {
  files = copy Fs.files
  expect open_to_read("index") fails Damaged { problem }
  expect open_to_write("index") fails Damaged { problem }
  expect create("index", 64) fails Damaged { problem }
  expect Fs.files == files
}

test "a journal whose pages are missing is reported" {
  create_pages(["one"])
  leave_journal(1, "two")
  io.remove("index/pages")
  expect_refused("there's a journal, but its pages are missing")
}

test "a good page in the wrong place is reported" {
  create_pages(["one", "two"])
  saved = io.read("index/pages")
  io.save("index/pages", concat([saved[..128], saved[64..128]]))
  expect text_of(2) fails Damaged { problem: "page 2 fails its checksum" }
}

test "a list of pages that never ends is reported" {
  create_pages(["one"])
  var pages = open_to_write("index")
  pages.write(1, page_linked_to(1))
  expect pages.chain(1) fails Damaged { .. }
}

test "a page that was swapped for its older version is reported, and isn't built on" {
  create_pages(["old", "old"])
  older = io.read("index/pages")
  change_both_pages()
  io.save("index/pages", concat([io.read("index/pages")[..128], older[128..]]))
  expect open_to_read("index") fails Damaged { .. }
  expect change_page(1, "newer") fails Damaged { .. }
  expect open_to_read("index") fails Damaged { .. }
}

test "the fingerprint covers a file that takes several reads" {
  size: PageSize = each(64, 1000, max_page_size)
  var pages = create("index", size)
  for _ in 0..=2 * max_page_size / size { _ = pages.allocate() }
  pages.commit()
  older = io.read("index/pages")
  pages.write(pages.count() - 1, copy "new".bytes)
  pages.commit()
  expect open_to_read("index") succeeds

  io.save("index/pages", concat([io.read("index/pages")[..size], older[size..]]))
  expect open_to_read("index") fails Damaged { .. }
}

fn change_page(id: PageId, text: Str) {
  var pages = open_to_write("index")
  pages.write(id, copy text.bytes)
  pages.commit()
}

const fingerprint_offset = 28

// A header of 64 bytes, as it was written before there were fingerprints.
fn early_header(page: [u8]) -> List<u8> { with_checksum(copy page[..fingerprint_offset], 64, 0) }

fn remove_fingerprint() {
  saved = io.read("index/pages")
  io.save("index/pages", early_header(saved) + saved[64..])
}

test "a file from before there were fingerprints is sound, and a commit gives it one" {
  create_pages(["one", "two"])
  remove_fingerprint()
  expect open_to_read("index") succeeds
  change_page(1, "new")
  reader = open_to_read("index")
  expect reader.header.fingerprint
    == fingerprints.of_all_pages(reader.file, Map(), 64, reader.count())
  expect text_of(1) == "new" and text_of(2) == "two"
}

const other_pages = "the journal was written for other pages than these"

fn tear_header() {
  var saved = io.read("index/pages")
  saved[fingerprint_offset + 2] ^= 1
  io.save("index/pages", saved)
}

test "a journal isn't used with an older copy of its pages" {
  create_pages(["one", "two"])
  older = io.read("index/pages")
  change_page(1, "new")
  leave_journal(2, "new")
  io.save("index/pages", older)
  if each(false, true) { remove_fingerprint() }
  if each(false, true) { tear_header() }
  expect_refused(other_pages)
}

test "a journal can't undo a later commit" {
  create_pages(["one"])
  leave_journal(1, "two")
  stale = io.read("index/journal")
  change_page(1, "three")
  io.save("index/journal", stale)
  expect_refused(other_pages)
}

test "a journal isn't used with pages that were cut or extended" {
  create_pages(["one"])
  leave_journal(1, "two")
  io.open_to_write("index/pages").resize(each(0, 64, 127, 129))
  expect_refused(other_pages)
}

test "a journal is used with its own pages, whatever became of their header" {
  create_pages(["one", "two"])
  if each(false, true) { remove_fingerprint() }
  leave_journal(2, "new")
  if each(false, true) { tear_header() }
  expect text_of(1) == "one" and text_of(2) == "new"
  expect open_to_write("index") succeeds
  expect text_of(2) == "new" and not io.exists("index/journal")
}

test "a journal from before there were fingerprints is only used with pages that have none" {
  create_pages(["one"])
  leave_journal(1, "two")
  folder = io.Folder.open_to_edit("index")
  var change = journal.unfinished(folder) else panic("a journal was left")
  change.writes[0] = early_header(change.writes.get(0) else panic("a commit has a header"))
  journal.save(folder, change)
  expect_refused(other_pages)

  remove_fingerprint()
  _ = open_to_write("index")
  expect text_of(1) == "two"
}

test "the first journal of a file with no fingerprint isn't used with another such file" {
  create_pages(["mine"])
  remove_fingerprint()
  mine = io.read("index/pages")
  change_page(1, "other")
  remove_fingerprint()
  leave_first_journal(() => change_page(1, "changed"))
  io.save("index/pages", mine)
  expect_refused(other_pages)
}

test "no kind of commit leaves a journal that's used with a file that differs in any page" {
  create_pages(each("x", "x two", "one x", "x x", "one two x").words().list())
  if each(false, true) { remove_fingerprint() }
  other = io.read("index/pages")
  io.remove("index/pages")

  if each(false, true) {
    leave_first_journal(() => create_pages(["one", "two"]))
  } else {
    create_pages(["one", "two"])
    if each(false, true) { remove_fingerprint() }
    id: PageId = each(1, 2)
    leave_first_journal(() => change_page(id, "new"))
  }

  io.save("index/pages", other)
  expect_refused(other_pages)
}

// Makes the disk fail as soon after the start of `work` as leaves a journal.
fn leave_first_journal<E>(work: fn() fails E) {
  for syncs in 0..10 {
    Disk.syncs_before_failure = syncs
    work() catch _ {}
    Disk.syncs_before_failure = none
    if io.exists("index/journal") { return }
  }

  panic("the work makes a commit")
}

test "a writer whose lock was removed doesn't overwrite the next writer's change" {
  create_pages(["one"])
  var slow = open_to_write("index")
  slow.write(1, copy "slow".bytes)
  io.remove("index/writer.lock")
  change_page(1, "quick")
  expect slow.commit() fails locks.Overtaken {}
  _ = take slow
  expect text_of(1) == "quick"
}

type Turn = open | commit | commit_to_journal

test "however writers overlap, a commit is made just if it has seen every earlier one" (
  turns: List<(Bool, Turn)>,
) {
  create_pages(["0"])
  var writers: List<Pages?> = [none, none], commits_seen = [0, 0], commits = 0
  for (is_first, turn) in [(true, Turn.open), (false, Turn.open)] + turns.first_items(30) {
    who = if is_first { 0 } else { 1 }
    if turn is :open or writers[who] is none {
      io.remove("index/writer.lock")
      writers[who] = open_to_write("index")
      commits_seen[who] = commits
      continue
    }

    var is_made = true
    saved = io.read("index/pages")
    {
      // After a failure it's dropped, which frees its locks.
      var writer = writers[who].take() else panic("it's open")
      writer.write(1, copy "{commits + 1}".bytes)
      if turn is :commit { writer.commit() } else { journal.fail_once_saved(() => writer.commit()) }
      writers[who] = writer
    } catch e {
      is_made = e is journal.OnlyJournaled(_)
      if is_made { io.open_to_write("index/pages").write_at(0, saved) }
    }

    expect is_made == (commits_seen[who] == commits)
    if is_made { commits += 1 }
    commits_seen[who] = commits
    expect text_of(1) == "{commits}"
    expect open_to_read("index") succeeds
  }
}

test "any changed byte stops a file from being opened, unless a journal will rewrite its page" {
  create_pages(["one", "two"])
  is_early = each(false, true)
  if is_early { remove_fingerprint() }
  has_journal = each(false, true)
  if has_journal { leave_journal(2, "new") }

  var saved = io.read("index/pages")
  at = each(64..192)
  saved[at] ^= 1
  io.save("index/pages", saved)
  if has_journal and at >= 128 {
    expect text_of(2) == "new" and open_to_write("index").read(2).starts_with("new")
    return
  }

  // With no fingerprint in the header, a journal is matched by the checksums that the pages store.
  is_unmatched = is_early and has_journal and at % 64 >= 64 - checksum_size
  expect_refused(if is_unmatched { other_pages } else { "page {at / 64} fails its checksum" })
}

// Returns the text of page 1, and the first damage that was skipped.
fn salvage_first_page() -> (Text, Text?) {
  var skipped = Skipped()
  text = open_to_salvage("index", edit skipped).read(1).cut(0).0.utf8_lossy()
  (text, skipped.first.map(damage => copy damage.problem))
}

test "salvage uses a file's own journal, whatever the file's size" {
  create_pages(["one", "two"])
  leave_journal(1, "new")
  io.open_to_write("index/pages").resize(each(64, 191, 192, 193, 300))
  expect salvage_first_page() == ("new", none)
}

test "salvage skips a journal that was written for other pages" {
  create_pages(["one", "two"])
  older = io.read("index/pages")
  change_page(2, "new")
  leave_journal(1, "new")
  io.save("index/pages", older)
  if each(false, true) { remove_fingerprint() }
  if each(false, true) { tear_header() }
  expect salvage_first_page() == ("one", other_pages)
}

test "salvage works out the page size if the header is lost" {
  var pages = create("index", each(64, 65, 1000))
  id = pages.allocate()
  pages.write(id, copy "one".bytes)
  pages.commit()
  io.open_to_write("index/pages").write_at(0, [0; 64])
  expect salvage_first_page() == ("one", "the header isn't an index's")
}
