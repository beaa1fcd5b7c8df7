import system { FakeDisk }
import ./nodes { branch_of, leaf_of }

with Fs, Disk, FileInfo, FileControl = FakeDisk.new()

test "a commit saves the nodes that were added and changed" {
  var store = Store(pages.create("index", 64))
  first = store.add(leaf_of(["a"]))
  second = store.add(leaf_of(["b".repeat(200)]))
  store.commit()
  store.node_to_change(first) = branch_of(["c"])
  expect store.remove(second) == leaf_of(["b".repeat(200)])
  store.commit()

  var reader = Store(pages.open_to_read("index"))
  expect reader.with_node(first, node => node == branch_of(["c"]))
  expect reader.file.free_pages().size == reader.file.count() - 2
}
