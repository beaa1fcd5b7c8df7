// Reads what's left of a damaged index. Its pages may be from different commits, so nothing here
// relies on the trees being in order, or on an entry being in only one place.
import ./collation { Key, Rules }
import ./damage { Damaged, Skipped }
import ./index { Catalog }
import ./nodes { Entry }
import ./pages
import ./pages/page { PageId }
import ./remains
import ./store { Store }
import ./tree { Head }

// `rules` are those in force, or none if every copy of them is lost. `skipped` has the damage that
// opening went past.
pub type Salvage { store: Store, catalog: Catalog, pub readonly rules: Rules?, skipped: Skipped }

// Fails with Damaged if the catalog is lost, since nothing else leads to the trees.
pub fn open(folder: Path) -> Salvage {
  var skipped = Skipped()
  store = Store(pages.open_to_salvage(folder, edit skipped))
  catalog = index.load_catalog(store)
  var rules: Rules? = none
  for head in all_trees(catalog) {
    opened = skipped.attempt(() => tree.open(store, head)) else continue
    if rules is none and trees_in_force(catalog).has(head) { rules = opened.rules }
  }

  Salvage { store, catalog, rules, skipped }
}

fn all_trees(catalog: Catalog) -> List<Head> {
  saved = catalog.repair else return [catalog.main]
  [catalog.main, saved.held.by_old, saved.held.by_new]
}

// The trees that are sorted by the rules in force.
fn trees_in_force(catalog: Catalog) -> List<Head> {
  saved = catalog.repair else return [catalog.main]
  lifted = if saved.progress.phase.has_old_rules() { saved.held.by_old } else { saved.held.by_new }
  [catalog.main, lifted]
}

// Visits every copy of an entry that sound pages lead to.
fn Salvage.walk(self, edit skipped: Skipped, visit: fn(take Entry)) {
  var pending = all_trees(@catalog).map(head => head.root).reversed(), seen = Set<PageId>()
  while pending.pop() is some(id) {
    if seen.has(id) { continue }
    seen.add(id)
    found = remains.of(@store, id, edit skipped)
    pending.append(found.children.reversed())
    for entry in take found.entries { visit(entry) }
  }
}

// Visits the entries in order, and returns the first damage that was skipped, here or in opening.
// Without the rules, lifted entries can't be put in their places, and come last.
pub fn Salvage.each_entry(self, visit: fn(take Entry)) -> Damaged? {
  var entries = List<Entry>(), names = Set<Text>(), skipped = copy @skipped
  @walk(edit skipped, (take entry) => {
    if names.has(entry.name) { return }
    names.add(entry.name)
    entries.push(entry)
  })

  if @rules is some(rules) { entries.sort_by(entry => rules.key(entry.name)) }
  for entry in take entries { visit(entry) }
  skipped.first
}

// Returns the entry whose name counts as equal to this one. Fails with Damaged if it isn't found,
// and could be behind some damage.
pub fn Salvage.find(edit self, name: Str) -> Entry? {
  var in_the_way = Skipped()
  for head in trees_in_force(@catalog) {
    found = in_the_way.attempt(() => tree.open(@store, head).find(edit @store, name)) else continue
    if found is not none { return found }
  }

  // A walk gets further than a search, which needs the rules, and whole nodes that are in order.
  key = @key_of(name)
  var matching: Entry? = none, elsewhere = Skipped()
  @walk(edit elsewhere, (take entry) => if @key_of(entry.name) == key { matching = entry })
  if matching is none and in_the_way.first is some(damage) { fail damage }
  matching
}

// Without the rules, a name is only known to equal itself.
fn Salvage.key_of(self, name: Str) -> Key { @rules?.key(name) else copy name.bytes }
