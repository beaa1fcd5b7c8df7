// Damages generated indexes, and compares what's salvaged with the pages that each entry needs.
import io
import random
import system { FakeDisk }
import ./commands { create_and_load }
import ./pages/page { PageSize }
import ./records
import ./weights

with Fs, Disk, FileInfo, FileControl = FakeDisk.new()

// The names are numbers, which the repair reverses. Some leaves and branches take several pages.
fn create_to_salvage(edit rng: random.Rng, page_size: PageSize) {
  entries = List.filled_by(24, n => {
    name = "{n / 4}{"x".repeat(if n < 4 { 60 } else { 0 })}{n % 4}"
    "{name}\t<{n}{"v".repeat([0, 0, 0, 30, 120][rng.below(5)])}>\n"
  })

  create_and_load("ix", entries.join(""), page_size)
  io.save("down", "5 1\n4 2\n3 3\n2 4\n1 5\n0 6\n")
}

// For each stored copy of an entry, `ways` has its line and the pages that it takes to read it.
data Layout { ways: List<(Text, List<PageId>)> = [], used: List<PageId> }

fn Layout.add_node(edit self, store: Store, id: PageId, way_here: [PageId]) {
  chain = store.file.chain(id)
  @used += chain
  var record = List<u8>()
  records.read_into(store.file, id, edit record)
  match store.copy_of(id) {
    :branch(branch) => for child in branch.children { @add_node(store, child, way_here + [id]) }
    :leaf(entries) => for entry in entries {
      end = (record.find_bytes(entry.value) else panic("it's in its leaf")) + entry.value.size
      @ways.push(("{entry.name}\t{entry.value}", way_here + chain[..end.ceil_div(store.room())]))
    }
  }
}

// Returns what's printed, and whether it's said to be complete.
fn salvage_list() -> (Text, Bool) {
  output = commands.list("ix", true) catch commands.FailedWithOutput(partly) {
    expect partly.problem is :incomplete(_)
    return (partly.output, false)
  }

  (output, true)
}

type Harm = change_byte | cut | append | spoil_journal
type Harms = List<Harm> where it.size <= 4

test "salvage gives just the entries that sound pages lead to, at any point of a repair" (
  harms: Harms,
  seed: u64,
) {
  var rng = random.new(seed)
  create_to_salvage(edit rng, 64)
  if rng.below(5) > 0 {
    _ = commands.run_repair("ix", "down", none, 6, Size(rng.below(11)))
  }

  all = commands.list("ix", false)
  table = commands.rules("ix", false)

  store = Store(pages.open_to_read("ix"))
  catalog = index.load_catalog(store)
  catalog_pages = store.file.chain(index.catalog_page)
  var heads: List<tree.Head> = [catalog.main], layout = Layout { used: catalog_pages }
  if catalog.repair is some(saved) { heads += [saved.held.by_old, saved.held.by_new] }
  for head in heads {
    layout.add_node(store, head.root, catalog_pages)
    layout.used += store.file.chain(head.rules)
  }

  sound = io.read("ix/pages")
  var harmed = copy sound
  for harm in harms {
    match harm {
      :change_byte => harmed[rng.below(harmed.size)] ^= 0x10
      :cut => harmed.truncate(harmed.size - 1 - rng.below(150))
      :append => harmed.grow_by(1 + rng.below(150), 0)
      :spoil_journal => io.save("ix/journal", "x")
    }
  }

  io.save("ix/pages", harmed)
  files = copy Fs.files
  is_sound = List.filled_by(
    store.file.count(),
    id => harmed.slice(id * 64, id * 64 + 64) == sound.slice(id * 64, id * 64 + 64),
  )

  reachable = all.lines().filter(
    line => layout.ways.any(((found, way)) => found == line and way.all(id => is_sound[id]))
  )

  has_rules = heads.any(
    head => tree.open(store, head).rules.table.to_text() == table
      and (catalog_pages + store.file.chain(head.rules)).all(id => is_sound[id])
  )

  (output, is_complete) = salvage_list()
  expect output.lines().sorted() == reachable.sorted()
  if has_rules or catalog.repair is none { expect output.lines() == reachable }
  expect is_complete
    == (is_sound[0] and layout.used.all(id => is_sound[id]) and not harms.has(:spoil_journal))

  expect (commands.rules("ix", true) catch Damaged(_) { "lost" })
    == if has_rules { table } else { "lost" }
  for line in all.lines() {
    answer = commands.get("ix", line.cut('\t').0, true) catch Damaged(_) { "lost" }
    expect answer == if reachable.has(line) { "{line}\n" } else { "lost" }
  }

  expect Fs.files == files
}

test "a half-made commit without its journal is salvaged in order, with no name twice" (seed: u64) {
  var rng = random.new(seed)
  create_to_salvage(edit rng, 90)  // The catalog fits in one such page, so it stays whole.
  _ = commands.run_repair("ix", "down", none, 6, Size(rng.below(9)))
  before = io.read("ix/pages")
  _ = commands.run_repair("ix", none, none, 6, 1)
  var mixed = io.read("ix/pages")
  for start in 0..before.size by 90 {
    if rng.below(2) == 0 { continue }
    for at in start..start + 90 { mixed[at] = before[at] }
  }

  io.save("ix/pages", mixed)
  io.save("ix/journal", "x")
  (output, is_complete) = salvage_list()
  expect not is_complete

  in_force = Rules(weights.parse(commands.rules("ix", true)))
  keys = output.lines().map(line => in_force.key(line.cut('\t').0))
  expect keys.is_sorted() and Set.of(keys).size == keys.size
}

test "salvage goes past a part of the disk that can't be read" {
  create_and_load("ix", "a\t1\n")
  Disk.read_at.answer_next(:failed(:other))
  expect salvage_list() == ("a\t1\n", false)
}
