// An index of unique names and their values, kept in a folder. Changes last once they're committed.
import bytes { Bytes }
import ./collation { Rules }
import ./nodes { Entry }
import ./pages
import ./pages/page { PageId, PageSize }
import ./records
import ./repair { Progress, Repair, StepSize }
import ./store { Store }
import ./structure
import ./survey { Survey }
import ./tree { Tree }
import ./weights { Table }

// The record that leads to all the others.
pub data Catalog { main: tree.Head, repair: repair.Saved? }

Catalog is Bytes { is_saved = true }

pub const catalog_page: PageId = 1

pub type Index { store: Store, main: Tree, repair: Repair? = none }

// Why a request changed nothing.
pub type Refusal =
  | not_found(name: Text)
  | spelled_otherwise(name: Text, stored: Text)
  | taken(name: Text, by: Text)
  | repair_unfinished

pub fn create(folder: Path, take table: Table, page_size: PageSize) -> Index {
  var store = Store(pages.create(folder, page_size))
  if store.file.allocate() != catalog_page { panic("a new file's first page is the catalog's") }
  main = tree.create(edit store, Rules(table))
  var index = Index { store, main }
  index.commit()
  index
}

pub fn open_to_read(folder: Path) -> Index {
  // Nothing is read from pages that haven't been found to be sound, and from one commit.
  claim if succeeds {
    last pages.Pages.verify_checksums(checked) returned _ and identical(checked, result.store.file)
  }

  read_catalog(Store(pages.open_to_read(folder)))
}

pub fn open_to_write(folder: Path) -> Index {
  // The index is on the file whose pages were found to be sound, and from one commit.
  claim if succeeds {
    last pages.Pages.verify_checksums(checked) returned _
      and pages.is_same_file(checked, result.store.file)
  }

  read_catalog(Store(pages.open_to_write(folder)))
}

pub fn load_catalog(store: Store) -> Catalog { records.load<Catalog>(store.file, catalog_page) }

fn read_catalog(take store: Store) -> Index {
  claim if succeeds { identical(result.store, store) }

  catalog = load_catalog(store)
  main = tree.open(store, catalog.main)
  Index { repair: catalog.repair.map(saved => repair.open(store, saved)), store, main }
}

pub fn Index.commit(edit self) {
  catalog = Catalog { main: @main.head, repair: @repair?.saved() }
  records.save(edit @store.file, catalog_page, catalog)
  @store.commit()
}

pub fn Index.refuse_if_overtaken(self) { @store.file.refuse_if_overtaken() }

// The rules in force.
pub fn Index.rules(self) -> read Rules { @main.rules }

// Returns the entry whose name counts as equal to this one.
pub fn Index.find(edit self, name: Str) -> Entry? {
  @main.find(edit @store, name) else (try @repair).lifted().find(edit @store, name)
}

// Visits the entries in order.
pub fn Index.each_entry(self, visit: fn(take Entry)) {
  var lifted = if @repair is some(under_way) {
    under_way.lifted().entries(@store)
  } else {
    List<Entry>()
  }

  lifted.reverse()
  @main.each_entry(@store, (take entry) => {
    if not lifted.is_empty() {
      key = @rules().key(entry.name)
      while lifted.last() is some(next) and @rules().compare(next.name, key) is :before {
        visit(lifted.remove(lifted.size - 1))
      }
    }

    visit(entry)
  })

  while lifted.pop() is some(entry) { visit(entry) }
}

// A repair's plan only holds for the entries that it began with.
fn Index.refuse_during_repair(self) {
  if @repair is not none { fail Refusal.repair_unfinished }
}

pub fn Index.add(edit self, entry: Entry) {
  @refuse_during_repair()
  if @main.insert(edit @store, entry) is some(holder) {
    fail Refusal.taken(entry.name, holder.name)
  }
}

// A change names its entry exactly. Otherwise deleting one of two names that a repair has made
// equal, and then running that command again, would delete the other too.
pub fn Index.entry_named(edit self, name: Str) -> Entry {
  @refuse_during_repair()
  entry = @find(name) else fail Refusal.not_found(name)
  if entry.name != name { fail Refusal.spelled_otherwise(name, entry.name) }
  entry
}

pub fn Index.delete(edit self, name: Str) {
  _ = @entry_named(name)
  _ = @main.remove(edit @store, name)
}

pub fn Index.set(edit self, entry: Entry) {
  @delete(entry.name)
  @add(entry)
}

pub type Outcome = added | changed | unchanged

// Sets the value of the entry with exactly this name, or else adds one. So a name that only counts
// as equal to an entry's is refused as taken, and never overwrites that entry.
pub fn Index.put(edit self, entry: Entry) -> Outcome {
  // No entry is lost: only one with exactly this name is removed, and then this one is added.
  claim before Tree.remove(_, _, name) {
    name == entry.name and last Index.find(_, name) returned some(found) and found.name == name
  }

  claim before Tree.insert(_, _, inserted) { inserted == entry }
  claim if succeeds {
    after Tree.remove returned _ { Tree.insert returned none }
  }

  claim if succeeds {
    match result {
      :added => Tree.remove never called and Tree.insert returned none
      :changed => Tree.insert returned none
        and any Index.find returned some(found) {
          found.name == entry.name and found.value != entry.value
        }
      :unchanged => Tree.insert never called
        and any Index.find returned some(found) { found == entry }
    }
  }

  claim if old @progress() is not none { fails }

  @refuse_during_repair()
  if @find(entry.name) is some(stored) and stored.name == entry.name {
    if stored.value == entry.value { return :unchanged }
    @set(entry)
    return :changed
  }

  @add(entry)
  :added
}

pub fn Index.rename(edit self, name: Str, new_name: Str) {
  value = @entry_named(name).value
  if @find(new_name) is some(holder) and holder.name != name {
    fail Refusal.taken(new_name, holder.name)
  }

  @delete(name)
  @add(Entry { name: new_name, value })
}

pub fn Index.survey(self, new_rules: Rules) -> Survey {
  @refuse_during_repair()
  survey.of(@store, @main, new_rules)
}

// Returns each group of entries whose names would count as equal.
pub fn Index.equal_entries(edit self, new_rules: Rules) -> List<List<Entry>> {
  groups = @survey(new_rules).equal_names()
  groups.map(names => names.map(name => @find(name) else fail tree.misplaced(name)))
}

// Begins a repair, unless the index has these rules or is on its way to them. Returns whether it
// did.
pub fn Index.begin_repair(edit self, take table: Table) -> Bool {
  claim if succeeds and not result { @progress() == old @progress() }

  goal = if @repair is some(under_way) { under_way.new_rules() } else { @rules() }
  if goal.table == table { return false }
  @refuse_during_repair()
  @repair = repair.begin(edit @store, @main, Rules(table))
  true
}

// Returns none unless a repair is unfinished.
pub fn Index.progress(self) -> Progress? { @repair?.progress }

pub fn Index.repair_step(edit self, size: StepSize) -> Progress {
  claim never uses files except [files.read]  // It's the caller that commits.

  edit under_way = @repair else panic("a step needs a repair")
  under_way.step(edit @store, edit @main, size)
  progress = under_way.progress
  if progress.phase is :finished { @repair = none }
  progress
}

pub fn Index.size(self) -> Size { @main.head.size + (@repair?.lifted().head.size else 0) }

// Fails with Damaged unless the trees are in order, agree with each other, and use just the pages
// that aren't free. Any changes have to be committed first.
pub fn Index.check_structure(self) {
  var in_use = [catalog_page] + structure.check_tree(@store, @main)
  if @repair is some(under_way) { in_use += under_way.check_structure(@store, @main) }
  structure.account_for_pages(@store, in_use)
}
