import system { FakeDisk }
import ../pages {
  change_page, create_pages, early_header, expect_refused, leave_journal, open_to_write,
  other_pages, remove_fingerprint, tear_header, text_of,
}
import ./page { PageId }

with Fs, Disk, FileInfo, FileControl = FakeDisk.new()

test "a journal whose pages are missing is reported" {
  create_pages(["one"])
  leave_journal(1, "two")
  io.remove("index/pages")
  expect_refused("there's a journal, but its pages are missing")
}

test "a journal isn't used with an older copy of its pages" {
  create_pages(["one", "two"])
  older = io.read("index/pages")
  change_page(1, "new")
  leave_journal(2, "new")
  io.save("index/pages", older)
  if each(false, true) { remove_fingerprint() }
  if each(false, true) { tear_header() }
  expect_refused(other_pages)
}

test "a journal can't undo a later commit" {
  create_pages(["one"])
  leave_journal(1, "two")
  stale = io.read("index/journal")
  change_page(1, "three")
  io.save("index/journal", stale)
  expect_refused(other_pages)
}

test "a journal isn't used with pages that were cut or extended" {
  create_pages(["one"])
  leave_journal(1, "two")
  io.open_to_write("index/pages").resize(each(0, 64, 127, 129))
  expect_refused(other_pages)
}

test "a journal is used with its own pages, whatever became of their header" {
  create_pages(["one", "two"])
  if each(false, true) { remove_fingerprint() }
  leave_journal(2, "new")
  if each(false, true) { tear_header() }
  expect text_of(1) == "one" and text_of(2) == "new"
  expect open_to_write("index") succeeds
  expect text_of(2) == "new" and not io.exists("index/journal")
}

test "a journal from before there were fingerprints is only used with pages that have none" {
  create_pages(["one"])
  leave_journal(1, "two")
  folder = io.Folder.open_to_edit("index")
  var change = journal.unfinished(folder) else panic("a journal was left")
  change.writes[0] = early_header(change.writes.get(0) else panic("a commit has a header"))
  journal.save(folder, change)
  expect_refused(other_pages)

  remove_fingerprint()
  _ = open_to_write("index")
  expect text_of(1) == "two"
}

// Makes the disk fail as soon after the start of `work` as leaves a journal.
fn leave_first_journal<E>(work: fn() fails E) {
  for syncs in 0..10 {
    Disk.syncs_before_failure = syncs
    work() catch _ {}
    Disk.syncs_before_failure = none
    if io.exists("index/journal") { return }
  }

  panic("the work makes a commit")
}

test "the first journal of a file with no fingerprint isn't used with another such file" {
  create_pages(["mine"])
  remove_fingerprint()
  mine = io.read("index/pages")
  change_page(1, "other")
  remove_fingerprint()
  leave_first_journal(() => change_page(1, "changed"))
  io.save("index/pages", mine)
  expect_refused(other_pages)
}

test "no kind of commit leaves a journal that's used with a file that differs in any page" {
  create_pages(each("x", "x two", "one x", "x x", "one two x").words().list())
  if each(false, true) { remove_fingerprint() }
  other = io.read("index/pages")
  io.remove("index/pages")

  if each(false, true) {
    leave_first_journal(() => create_pages(["one", "two"]))
  } else {
    create_pages(["one", "two"])
    if each(false, true) { remove_fingerprint() }
    id: PageId = each(1, 2)
    leave_first_journal(() => change_page(id, "new"))
  }

  io.save("index/pages", other)
  expect_refused(other_pages)
}
