import random
import system { FakeDisk }
import tasks
import ./pages
import ./pages/locks { Overtaken }
import ./pages/page { PageId }
import ./store { Store }
import ./tree

with Fs, Disk, FileInfo, FileControl = FakeDisk.new()

fn create_with(folder: Path, entries: Str, page_size: PageSize = 64) {
  io.save("plain", "")
  io.save("entries", entries)
  _ = create(folder, "plain", page_size)
  _ = load(folder, "entries")
}

// Runs `meanwhile` while the writer waits for a lock, and then lets go of that lock.
fn expect_overtaken<L: Owned, E>(
  take lock: L,
  write: concurrent fn() -> Text fails E | Overtaken,
  meanwhile: fn() fails io.Error,
) {
  var held: L? = lock
  _ = tasks.all(
    () => {
      _ = tasks.sleep(1s)
      expect meanwhile() succeeds
      _ = held.take()
    },
    () => { expect write() fails Overtaken {} },
  )
}

test "an index that's restored during an update is left alone" {
  create_with("ix", "a\t1\n")
  create_with("new", "b\t2\n")
  io.save("export", "a\t3\n")
  expect_overtaken(
    index.open_to_read("ix"),
    () => load_update("ix", "export"),
    () => {
      io.remove_tree("ix")
      io.rename("new", "ix")
    },
  )

  expect list("ix", false) == "b\t2\n"
}

// What someone may do to `ix`, usually to put `new` in its place.
type Swap =
  | folder_removed
  | folder_removed_and_replaced
  | folder_moved
  | folder_moved_and_replaced
  | folder_replaced_around_pages
  | pages_removed
  | pages_replaced
  | pages_overwritten

fn Swap.make(self) {
  match self {
    :folder_removed => io.remove_tree("ix")
    :folder_removed_and_replaced => {
      io.remove_tree("ix")
      io.rename("new", "ix")
    }
    :folder_moved => io.rename("ix", "aside")
    :folder_moved_and_replaced => {
      io.rename("ix", "aside")
      io.rename("new", "ix")
    }
    :folder_replaced_around_pages => {
      Swap.folder_moved_and_replaced.make()
      io.rename("aside/pages", "ix/pages")
    }
    :pages_removed => io.remove("ix/pages")
    :pages_replaced => io.rename("new/pages", "ix/pages")
    :pages_overwritten => {
      file = io.open_to_write("ix/pages")
      file.resize(0)
      file.write_at(0, io.read("new/pages"))
    }
  }
}

test "however its index is replaced, a writer that has begun its work changes no file" {
  create_with("ix", "a\nb\nc\nd\ne\nf\ng\nh\n")
  create_with("new", each("b\t2\n", "s\nt\nu\nv\nw\nx\ny\nz\n"))
  swap = each(Swap.all)
  has_read_its_pages = each(true, false)
  var files = copy Fs.files
  expect change("ix", (edit opened) => {
    if has_read_its_pages { _ = opened.find("h") }
    swap.make()
    files = copy Fs.files
    opened.add(Entry { name: "i", value: "" })
  }) fails Overtaken {}

  expect Fs.files == files
}

test "a writer that was waiting as its index was replaced finishes neither one's journal" {
  folders: List<Path> = ["ix", "new"]
  for at, folder in folders {
    create_with(folder, "a\t{at}\n")
    if each(false, true) {
      Disk.syncs_before_failure = 2  // These save the journal.
      expect change(folder, (edit opened) => opened.delete("a")) fails journal.OnlyJournaled { .. }
      Disk.syncs_before_failure = none
    }
  }

  // New contents of the same file can't be told from the commit of a writer that it waited for.
  swap = each(Swap.all)
  is_behind_writer = swap is not :pages_overwritten and each(false, true)
  var files = copy Fs.files
  lock = if is_behind_writer { io.lock("ix/writer.lock") } else { io.lock("ix/pages") }
  expect_overtaken(
    lock,
    () => run_repair("ix", none, none, 1, none),
    () => {
      swap.make()
      files = copy Fs.files
    },
  )

  expect Fs.files == files
}

test "an index that arrives while another is being created isn't overwritten" {
  create_with("new", "b\t2\n")
  var created = pages.create("ix", 64)
  each(Swap.folder_removed_and_replaced, :folder_moved_and_replaced, :pages_replaced).make()
  expect created.commit() fails Overtaken {}
  expect list("ix", false) == "b\t2\n"
}

// The names are numbers, which the repair reverses. Some leaves and branches take several pages.
fn create_to_salvage(edit rng: random.Rng, page_size: PageSize) {
  entries = List.filled_by(24, n => {
    name = "{n / 4}{"x".repeat(if n < 4 { 60 } else { 0 })}{n % 4}"
    "{name}\t<{n}{"v".repeat([0, 0, 0, 30, 120][rng.below(5)])}>\n"
  })

  create_with("ix", entries.join(""), page_size)
  io.save("down", "5 1\n4 2\n3 3\n2 4\n1 5\n0 6\n")
}

// For each stored copy of an entry, `ways` has its line and the pages that it takes to read it.
data Layout { ways: List<(Text, List<PageId>)> = [], used: List<PageId> }

fn Layout.add_node(edit self, store: Store, id: PageId, way_here: [PageId]) {
  chain = store.file.chain(id)
  @used += chain
  record = chain.flat_map(page => copy store.file.read(page)[10..])
  match store.copy_of(id) {
    :branch(branch) => for child in branch.children { @add_node(store, child, way_here + [id]) }
    :leaf(entries) => for entry in entries {
      end = (record.find_bytes(entry.value) else panic("it's in its leaf")) + entry.value.size
      @ways.push(("{entry.name}\t{entry.value}", way_here + chain[..end.ceil_div(store.room())]))
    }
  }
}

// Returns what's printed, and whether it's said to be complete.
fn salvaged() -> (Text, Bool) {
  output = list("ix", true) catch FailedWithOutput(partly) {
    expect partly.problem is :incomplete(_)
    return (partly.output, false)
  }

  (output, true)
}

type Harm = change_byte | cut | append | spoil_journal
type Harms = List<Harm> where it.size <= 4

test "salvage gives just the entries that sound pages lead to, at any point of a repair" (
  harms: Harms,
  seed: u64,
) {
  var rng = random.new(seed)
  create_to_salvage(edit rng, 64)
  if rng.below(5) > 0 { _ = run_repair("ix", "down", none, 6, Size(rng.below(11))) }
  all = list("ix", false)
  table = rules("ix", false)

  store = Store(pages.open_to_read("ix"))
  catalog = index.load_catalog(store)
  var heads: List<tree.Head> = [catalog.main], layout = Layout { used: store.file.chain(1) }
  if catalog.repair is some(saved) { heads += [saved.held.by_old, saved.held.by_new] }
  for head in heads {
    layout.add_node(store, head.root, store.file.chain(1))
    layout.used += store.file.chain(head.rules)
  }

  sound = io.read("ix/pages")
  var harmed = copy sound
  for harm in harms {
    match harm {
      :change_byte => harmed[rng.below(harmed.size)] ^= 0x10
      :cut => harmed.truncate(harmed.size - 1 - rng.below(150))
      :append => harmed.grow_by(1 + rng.below(150), 0)
      :spoil_journal => io.save("ix/journal", "x")
    }
  }

  io.save("ix/pages", harmed)
  files = copy Fs.files
  is_sound = List.filled_by(
    store.file.count(),
    id => harmed.slice(id * 64, id * 64 + 64) == sound.slice(id * 64, id * 64 + 64),
  )

  reachable = all.lines().filter(
    line => layout.ways.any(((found, way)) => found == line and way.all(id => is_sound[id]))
  )

  has_rules = heads.any(
    head => tree.open(store, head).rules.table.to_text() == table
      and (store.file.chain(1) + store.file.chain(head.rules)).all(id => is_sound[id])
  )

  (output, is_complete) = salvaged()
  expect output.lines().sorted() == reachable.sorted()
  if has_rules or catalog.repair is none { expect output.lines() == reachable }
  expect is_complete
    == (is_sound[0] and layout.used.all(id => is_sound[id]) and not harms.has(:spoil_journal))

  expect (rules("ix", true) catch Damaged(_) { "lost" }) == if has_rules { table } else { "lost" }
  for line in all.lines() {
    answer = get("ix", line.cut('\t').0, true) catch Damaged(_) { "lost" }
    expect answer == if reachable.has(line) { "{line}\n" } else { "lost" }
  }

  expect Fs.files == files
}

test "a half-made commit without its journal is salvaged in order, with no name twice" (seed: u64) {
  var rng = random.new(seed)
  create_to_salvage(edit rng, 90)  // The catalog fits in one such page, so it stays whole.
  _ = run_repair("ix", "down", none, 6, Size(rng.below(9)))
  before = io.read("ix/pages")
  _ = run_repair("ix", none, none, 6, 1)
  var mixed = io.read("ix/pages")
  for start in 0..before.size by 90 {
    if rng.below(2) == 0 { continue }
    for at in start..start + 90 { mixed[at] = before[at] }
  }

  io.save("ix/pages", mixed)
  io.save("ix/journal", "x")
  (output, is_complete) = salvaged()
  expect not is_complete

  in_force = Rules(weights.parse(rules("ix", true)))
  keys = output.lines().map(line => in_force.key(line.cut('\t').0))
  expect keys.is_sorted() and Set.of(keys).size == keys.size
}

test "salvage goes past a part of the disk that can't be read" {
  create_with("ix", "a\t1\n")
  Disk.read_at.answer_next(:failed(:other))
  expect salvaged() == ("a\t1\n", false)
}
