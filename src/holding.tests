import system { FakeDisk }
import ./pages
import ./samples { rules_from }

with Fs, Disk, FileInfo, FileControl = FakeDisk.new()

fn entry(name: Str) -> Entry { Entry { name, value: "the value of {name}" } }

// The old rules ignore case, and the new ones ignore dashes.
fn holding_of(edit store: Store, names: Str) -> Holding {
  var holding = create(edit store, rules_from("a 1\nA 1"), rules_from("- 0"))
  for name in names.words() { holding.add(edit store, entry(name)) }
  holding
}

test "an entry is found by either set of rules until it's removed" {
  var store = Store(pages.create("index", 64)), holding = holding_of(edit store, "a b c d")
  expect holding.by_old.find(edit store, "A") == entry("a")
  expect holding.by_new.find(edit store, "-a") == entry("a")
  structure.account_for_pages(store, holding.check_structure(store))

  for name in "a b c d".words() { expect holding.remove(edit store, name) == entry(name) }
  holding.discard(edit store)
  structure.account_for_pages(store, [])
}

test "equal names are never merged" {
  var store = Store(pages.create("index", 64))
  expect holding_of(edit store, each("a A", "a -a")) fails Damaged { .. }
}

test "copies that differ are reported" {
  var store = Store(pages.create("index", 64)), holding = holding_of(edit store, "a b")
  _ = holding.by_old.remove(edit store, "a")
  expect holding.check_structure(store) fails Damaged {
    problem: "the two copies of the lifted entries differ",
  }
}
