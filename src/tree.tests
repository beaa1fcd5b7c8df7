import io
import random
import system { FakeDisk }
import ./pages
import ./pages/page { PageSize }
import ./samples { rules_from }
import ./structure

with Fs, Disk, FileInfo, FileControl = FakeDisk.new()

fn new_store() -> Store { Store(pages.create("index", 64)) }

fn shuffled_names(count: Size, seed: u64) -> List<Text> {
  var names =
    List.filled_by(count, n => n.zero_pad(3) + "x".repeat(if n % 17 == 0 { n } else { 0 }))
  var rng = random.new(seed)
  rng.shuffle(edit names)
  names
}

test "a name that counts as equal finds an entry, and can't replace it" {
  var store = new_store(), tree = create(edit store, rules_from("a 1\nA 1"))
  first = Entry { name: "a", value: "first" }
  expect tree.insert(edit store, first) is none
  expect tree.insert(edit store, Entry { name: "A", value: "second" }) == first
  expect tree.find(edit store, "A") == first and tree.find(edit store, "b") is none
}

test "a deep tree is saved with its rules" (seed: u64) {
  var store = new_store(), tree = create(edit store, rules_from("x 1"))
  names = shuffled_names(200, seed)
  for name in names {
    expect tree.insert(edit store, Entry { name, value: name }) is none
  }

  store.commit()

  var reader = Store(pages.open_to_read("index"))
  saved = open(reader, tree.head)
  expect saved.rules.table == tree.rules.table and saved.head.size == 200
  expect saved.names(reader) == names.sorted()
  for name in names {
    expect saved.find(edit reader, name) == Entry { name, value: name }
  }

  saved.walk(reader, leaf => { expect leaf.depth >= 3 })
}

test "a branch that leads to itself is reported" {
  var store = new_store()
  tree = create(edit store, rules_from(""))
  root = tree.head.root
  store.node_to_change(root) = :branch(Branch { keys: ["m"], children: [root, root] })
  expect tree.find(edit store, "a") fails Damaged { .. }
  expect tree.names(store) fails Damaged { .. }
}

fn Tree.expect_sound(self, store: Store) {
  structure.account_for_pages(store, structure.check_tree(store, self))
}

test "a tree agrees with a plain map as it grows and shrinks" (seed: u64) {
  var store = new_store(), tree = create(edit store, rules_from("x 1"))
  var model = Map<Text, Entry>(), rng = random.new(seed)
  names = shuffled_names(120, seed)
  for percent_inserts in [90, 50, 10] {
    for _ in 0..150 {
      name = names[rng.below(names.size)]
      if rng.below(100) < percent_inserts {
        entry = Entry { name, value: "v".repeat(rng.below(4) * rng.below(20)) }
        expect tree.insert(edit store, entry) == model.get(name)
        if not model.has(name) { model[name] = entry }
      } else {
        expect tree.remove(edit store, name) == model.swap_remove(name)
      }
    }

    store.commit()
    tree.expect_sound(store)
    expect tree.names(store) == model.keys().sorted()
  }
}

test "removing every entry, in any order, frees every page but the root and the rules" (seed: u64) {
  var store = new_store(), tree = create(edit store, rules_from(""))
  names = shuffled_names(60, seed)
  for name in names {
    expect tree.insert(edit store, Entry { name, value: "" }) is none
  }

  for name in each(names, names.sorted(), names.sorted().reversed()) {
    expect tree.remove(edit store, name) == Entry { name, value: "" }
    tree.expect_sound(store)
  }

  store.commit()
  expect store.file.free_pages().size == store.file.count() - 3
}

test "once its stale keys are repaired, a tree can be searched by the new rules" (seed: u64) {
  var store = new_store(), tree = create(edit store, rules_from("x 2"))
  names = shuffled_names(120, seed)
  for name in names {
    expect tree.insert(edit store, Entry { name, value: "" }) is none
  }

  // These live on only as branch keys, which the new rules will put out of order.
  for name in names.filter(name => name.contains("7")) { _ = tree.remove(edit store, name) }
  new_rules = rules_from("7 1\nx 2")
  stale = tree.stale_keys(store, new_rules)
  for name in stale {
    tree.repair_key(edit store, name)
    tree.expect_sound(store)
  }

  expect tree.stale_keys(store, new_rules) == []
  tree.switch_rules(edit store, new_rules)
  tree.expect_sound(store)
  expect open(store, tree.head).rules.table == new_rules.table
  for name in names {
    expect (tree.find(edit store, name) is none) == name.contains("7")
  }
}

test "only a key that's wrong under the new rules is stale" {
  var store = new_store()
  tree = create(edit store, rules_from(""))
  children = ["a", "c", "e"].map(name => store.add(:leaf([Entry { name, value: "" }])))
  store.node_to_change(tree.head.root) = :branch(Branch { keys: ["b", "d"], children })
  expect tree.stale_keys(store, rules_from("a 1\nb 2\nc 3\nd 4\ne 4")) == []
  expect tree.stale_keys(store, rules_from("a 1\nb 1\nc 3\nd 4\ne 5")) == ["c"]
  expect tree.stale_keys(store, rules_from("a 1\nb 2\nc 3\nd 6\ne 5")) == ["e"]
}

test "a discarded tree leaves every page free" {
  var store = new_store()
  create(edit store, rules_from("a 1")).discard(edit store)
  store.commit()
  structure.account_for_pages(store, [])
}

fn pages_for(entries: [Entry], page_size: PageSize) -> Int {
  var store = Store(pages.create("index", page_size)), tree = create(edit store, rules_from(""))
  for entry in entries { expect tree.insert(edit store, entry) is none }
  store.commit()
  tree.expect_sound(store)
  io.remove_tree("index")
  store.file.count()
}

fn order(number: Int) -> Entry { Entry { name: "order{number.zero_pad(7)}", value: "paid" } }

test "entries that arrive in descending order after a long value still share pages" {
  orders = List.filled_by(2000, n => order(2000 - n))
  long = Entry { name: order(0).name, value: "0".repeat(each(5000, 4000, 3000)) }
  expect pages_for([long] + orders, 4096) <= pages_for(orders, 4096) + 2
}

test "a long value at the end doesn't make the leaves before it emptier" {
  orders = List.filled_by(100, n => order(n))
  long = Entry { name: order(100).name, value: "0".repeat(each(15..100)) }
  expect pages_for([long] + orders, 94) <= pages_for(orders, 94) + 3
}

type Arrival = ascending | descending | inward | outward | scattered

fn Arrival.numbers(self, count: Size) -> List<Int> {
  List.filled_by(count, n => Int(n)).sorted_by(n => match self {
    :ascending => n
    :descending => -n
    :inward => -(n - count / 2).abs()
    :outward => (n - count / 2).abs()
    :scattered => n * n * 7919 % 1009
  })
}

// Two names that differ only at their ends need a third copy, as the branch key between them.
table LongPart | copies: Int {
  value        | 1
  name         | 1
  twin_names   | 3
}

fn LongPart.entries(self, start: Str, size: Size) -> List<Entry> {
  filler = "x".repeat(size)
  match self {
    :value => [Entry { name: start, value: filler }]
    :name => [Entry { name: "{start}{filler}", value: "" }]
    :twin_names => [1, 2].map(twin => Entry { name: "{start}{filler}{twin}", value: "" })
  }
}

type SmallPageSize = Int where 64 <= it <= 512
type LongParts = List<LongPart> where 1 <= it.size <= 3

test "long names and values cost about their own size, in any order" (
  page_size: SmallPageSize,
  arrival: Arrival,
  parts: LongParts,
  seed: u64,
) {
  var rng = random.new(seed), long = List<Entry>(), own_pages = 0
  orders = arrival.numbers(page_size).map(number => order(number))
  room = page_size - 14  // What a page holds of a record. An entry is long from half of a node.
  for at, part in parts {
    size = (room - 20) / 2 + rng.below(room * [1, 3, 60][rng.below(3)])
    long += part.entries("{order(rng.below(orders.size)).name}{at}", size)
    own_pages += part.copies * (size / room + 3)
  }

  expect pages_for(long + orders, page_size) <= pages_for(orders, page_size) * 5 / 4 + own_pages
}

test "a shortened branch key divides its leaves, even where it would cut a letter in two" (
  seed: u64,
) {
  var store = new_store(), tree = create(edit store, rules_from("ch 1\nå 2\nc 3\n- 0"))
  var rng = random.new(seed)
  for _ in 0..20 {
    start = "-".repeat(rng.below(32))
    name = start + List.filled_by(40, _ => ["ch", "å", "c", "-"][rng.below(4)]).join("")
    _ = tree.insert(edit store, Entry { name, value: "" })
  }

  tree.expect_sound(store)
}
