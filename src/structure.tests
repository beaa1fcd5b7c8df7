import system { FakeDisk }
import ./nodes { Branch, Entry, Node }
import ./pages
import ./samples { rules_from }

with Fs, Disk, FileInfo, FileControl = FakeDisk.new()

fn leaf(names: Str) -> Node { :leaf(names.words().map(name => Entry { name, value: "" })) }

// Checks a tree that should have three entries, in two leaves with this key between them.
fn problem_with(left: Str, divider: Str, right: Str) -> Text? {
  var store = Store(pages.create("index", 64)), sample = tree.create(edit store, rules_from(""))
  children: List<PageId> = [store.add(leaf(left)), store.add(leaf(right))]
  store.node_to_change(sample.head.root) = :branch(Branch { keys: [copy divider], children })
  sample = tree.open(store, tree.Head { ..sample.head, size: 3 })
  account_for_pages(store, check_tree(store, sample)) catch Damaged(damage) {
    return damage.problem
  }

  none
}

test problem_with {
  "a b", "c", "d"   => none
  "a b", "d", "d"   => none
  "a b", "b", "d"   => "a branch key doesn't divide its children"
  "a b", "e", "d"   => "a branch key doesn't divide its children"
  "b a", "c", "d"   => "a tree's entries are out of order"
  "a a", "c", "d"   => "a tree's entries are out of order"
  "a b c", "d", ""  => "a leaf is empty"
  "a b", "c", "d e" => "a tree doesn't have as many entries as it should"
}

test "a page that's lost or used twice is reported" {
  var store = Store(pages.create("index", 64))
  id = store.add(leaf(""))
  expect account_for_pages(store, [id]) succeeds
  expect account_for_pages(store, []) fails Damaged { problem: "a page is neither used nor free" }
  expect account_for_pages(store, [id, id]) fails Damaged { problem: "a page has two uses" }
}

test "leaves at different depths are reported" {
  var store = Store(pages.create("index", 64))
  sample = tree.create(edit store, rules_from(""))
  leaves = ["a", "b", "c"].map(name => store.add(leaf(name)))
  right = store.add(:branch(Branch { keys: ["c"], children: leaves[1..] }))
  store.node_to_change(sample.head.root) =
    :branch(Branch { keys: ["b"], children: [leaves[0], right] })
  expect check_tree(store, sample) fails Damaged {
    problem: "a tree's leaves are at different depths",
  }
}
