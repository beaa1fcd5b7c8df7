import system { FakeDisk }
import ./nodes { Entry }
import ./pages
import ./samples { rules_from }

with Fs, Disk, FileInfo, FileControl = FakeDisk.new()

fn tree_of(edit store: Store, names: Str) -> Tree {
  var main = tree.create(edit store, rules_from(""))
  for name in names.words() {
    expect main.insert(edit store, Entry { name, value: "" }) is none
  }

  main
}

test "a repair lifts, repairs keys, switches rules and reinserts" {
  var store = Store(pages.create("index", 64)), main = tree_of(edit store, "a b c d e f g h i j")
  var repair = begin(edit store, main, rules_from("j 1\ni 2")), states = List<Text>()
  while repair.progress.phase is not :finished {
    structure.account_for_pages(
      store,
      structure.check_tree(store, main) + repair.check_structure(store, main),
    )
    in_tree = main.names(store).join("")
    states.push("{repair.progress.phase} {in_tree} {repair.lifted().names(store).join("")}")
    repair.step(edit store, edit main, 1)
  }

  expect states == [
    "lifting abcdefghij ",
    "lifting abcdefghj i",
    "repairing_keys abcdefgh ij",
    "reinserting abcdefgh ji",
    "reinserting jabcdefgh i",
  ]
  expect main.names(store).join("") == "jiabcdefgh" and repair.progress.lifted == 2
  structure.account_for_pages(store, structure.check_tree(store, main))
}

test "equal names stop a repair before it takes a page" {
  var store = Store(pages.create("index", 64))
  main = tree_of(edit store, "a b c")
  page_count = store.file.count()
  expect begin(edit store, main, rules_from("a 1\nc 1")) fails EqualNames { groups: [["a", "c"]] }
  expect store.file.count() == page_count
}

test "an entry that's both lifted and in the tree is reported" {
  var store = Store(pages.create("index", 64)), main = tree_of(edit store, "a b c")
  var repair = begin(edit store, main, rules_from("c 1"))
  repair.step(edit store, edit main, 1)
  expect main.insert(edit store, Entry { name: "c", value: "" }) is none
  expect repair.check_structure(store, main) fails Damaged { problem: `"c" is out of place` }
}

test "a tree isn't switched to new rules while an entry is out of order under them" {
  var store = Store(pages.create("index", 64)), main = tree_of(edit store, "a b c")
  var repair = begin(edit store, main, rules_from("c 1"))
  repair.to_do = []  // This plan forgets to lift "c".
  repair.step(edit store, edit main, 1)
  expect repair.step(edit store, edit main, 1) fails Damaged {
    problem: "a tree's entries are out of order",
  }
}

test "a tree isn't switched to new rules while a branch key is wrong under them" {
  var store = Store(pages.create("index", 64)), main = tree_of(edit store, "a b c d e f g h")
  _ = main.remove(edit store, "d")  // It stays as a branch key.
  var repair = begin(edit store, main, rules_from("d 1"))
  repair.step(edit store, edit main, 1)
  expect repair.work_left(store, main) == ["e"]
  repair.to_do = []
  expect repair.step(edit store, edit main, 1) fails Damaged {
    problem: "a branch key doesn't divide its children",
  }
}

test "rules that were switched in the wrong phase are reported" {
  var store = Store(pages.create("index", 64)), main = tree_of(edit store, "a b c")
  repair = begin(edit store, main, rules_from("c 1"))
  main.switch_rules(edit store, repair.new_rules())
  expect repair.check_structure(store, main) fails Damaged {
    problem: "the lifted entries are sorted by other rules than the rest",
  }
}
