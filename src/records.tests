import system { FakeDisk }

with Fs, Disk, FileInfo, FileControl = FakeDisk.new()

test "a record grows and shrinks, and every page is in it or free" (sizes: List<u8>) {
  var file = pages.create("index", 64)
  id = file.allocate()
  for size in sizes {
    text = "x".repeat(size)
    save(edit file, id, text)
    expect load<Text>(file, id) == text
    expect 1 + file.chain(id).size + file.free_pages().size == file.count()
  }

  remove(edit file, id)
  expect 1 + file.free_pages().size == file.count()
}

test "a record of another type is reported" {
  var file = pages.create("index", 64)
  id = file.allocate()
  save(edit file, id, 7)
  expect load<Text>(file, id) fails Damaged { .. }
}
