import random
import system { FakeDisk }
import ./pages
import ./samples { rules_from }

with Fs, Disk, FileInfo, FileControl = FakeDisk.new()

fn new_store() -> Store { Store(pages.create("index", 64)) }

fn Tree.names(self, store: Store) -> List<Text> {
  var names = List<Text>()
  @each_entry(store, entry => names.push(entry.name))
  names
}

fn shuffled_names(count: Size, seed: u64) -> List<Text> {
  var names =
    List.filled_by(count, n => n.zero_pad(3) + "x".repeat(if n % 17 == 0 { n } else { 0 }))
  var rng = random.new(seed)
  rng.shuffle(edit names)
  names
}

test "a name that counts as equal finds an entry, and can't replace it" {
  var store = new_store(), tree = create(edit store, rules_from("a 1\nA 1"))
  first = Entry { name: "a", value: "first" }
  expect tree.insert(edit store, first) is none
  expect tree.insert(edit store, Entry { name: "A", value: "second" }) == first
  expect tree.find(edit store, "A") == first and tree.find(edit store, "b") is none
}

test "a deep tree is saved with its rules" (seed: u64) {
  var store = new_store(), tree = create(edit store, rules_from("x 1"))
  names = shuffled_names(200, seed)
  for name in names {
    expect tree.insert(edit store, Entry { name, value: name }) is none
  }

  store.commit()

  var reader = Store(pages.open_to_read("index"))
  saved = open(reader, tree.head)
  expect saved.rules.table == tree.rules.table and saved.head.size == 200
  expect saved.names(reader) == names.sorted()
  for name in names {
    expect saved.find(edit reader, name) == Entry { name, value: name }
  }

  saved.walk(reader, leaf => { expect leaf.depth >= 3 })
}

test "a branch that leads to itself is reported" {
  var store = new_store()
  tree = create(edit store, rules_from(""))
  root = tree.head.root
  store.node_to_change(root) = :branch(Branch { keys: ["m"], children: [root, root] })
  expect tree.find(edit store, "a") fails Damaged { .. }
  expect tree.names(store) fails Damaged { .. }
}
