// An index of unique names and their values, kept in a folder. Changes last once they're committed.
import bytes { Bytes }
import ./check
import ./collation { Rules }
import ./nodes { Entry, Store }
import ./pages { PageId, PageSize }
import ./records
import ./survey { Survey }
import ./tree { Tree }
import ./weights { Table }

// The record that leads to all the others.
data Catalog { main: tree.Head }

Catalog is Bytes { is_saved = true }

const catalog_page: PageId = 1

pub type Index { store: Store, main: Tree }

// Why a request changed nothing.
pub type Refusal =
  | not_found(name: Text)
  | spelled_otherwise(name: Text, stored: Text)
  | taken(name: Text, by: Text)

pub fn create(folder: Path, take table: Table, page_size: PageSize) -> Index {
  var store = Store(pages.create(folder, page_size))
  if store.file.allocate() != catalog_page { panic("a new file's first page is the catalog's") }
  main = tree.create(edit store, Rules(table))
  var index = Index { store, main }
  index.commit()
  index
}

pub fn open_to_read(folder: Path) -> Index { open(Store(pages.open_to_read(folder))) }
pub fn open_to_write(folder: Path) -> Index { open(Store(pages.open_to_write(folder))) }

fn open(take store: Store) -> Index {
  catalog = records.load<Catalog>(store.file, catalog_page)
  Index { main: tree.open(store, catalog.main), store }
}

pub fn Index.commit(edit self) {
  records.save(edit @store.file, catalog_page, Catalog { main: @main.head })
  @store.commit()
}

// The rules in force.
pub fn Index.rules(self) -> read Rules { @main.rules }

// Returns the entry whose name counts as equal to this one.
pub fn Index.find(edit self, name: Str) -> Entry? { @main.find(edit @store, name) }

// Visits the entries in order.
pub fn Index.each_entry(self, visit: fn(take Entry)) { @main.each_entry(@store, visit) }

pub fn Index.add(edit self, entry: Entry) {
  if @main.insert(edit @store, entry) is some(holder) {
    fail Refusal.taken(entry.name, holder.name)
  }
}

// A change names its entry exactly. Otherwise deleting one of two names that a repair has made
// equal, and then running that command again, would delete the other too.
fn Index.entry_named(edit self, name: Str) -> Entry {
  entry = @find(name) else fail Refusal.not_found(name)
  if entry.name != name { fail Refusal.spelled_otherwise(name, entry.name) }
  entry
}

pub fn Index.delete(edit self, name: Str) {
  _ = @entry_named(name)
  _ = @main.remove(edit @store, name)
}

pub fn Index.set(edit self, entry: Entry) {
  @delete(entry.name)
  @add(entry)
}

pub fn Index.rename(edit self, name: Str, new_name: Str) {
  value = @entry_named(name).value
  if @find(new_name) is some(holder) and holder.name != name {
    fail Refusal.taken(new_name, holder.name)
  }

  @delete(name)
  @add(Entry { name: new_name, value })
}

pub fn Index.survey(self, new_rules: Rules) -> Survey { survey.of(@store, @main, new_rules) }

pub fn Index.size(self) -> Size { @main.head.size }

// Fails with Damaged unless every page is sound.
pub fn Index.check(self) {
  check.check_pages(@store, [catalog_page] + check.check_tree(@store, @main))
}
