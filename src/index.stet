// An index of unique names and their values, kept in a folder. Changes last once they're committed.
import bytes { Bytes }
import ./collation { Rules }
import ./nodes { Entry, Store }
import ./pages { PageId, PageSize }
import ./records
import ./tree { Tree }
import ./weights { Table }

// The record that leads to all the others.
data Catalog { main: tree.Head }

Catalog is Bytes { is_saved = true }

const catalog_page: PageId = 1

pub type Index { store: Store, main: Tree }

// Why a request changed nothing.
pub type Refusal = not_found(name: Text) | taken(name: Text, by: Text)

pub fn create(folder: Path, take table: Table, page_size: PageSize) -> Index {
  var store = Store(pages.create(folder, page_size))
  if store.file.allocate() != catalog_page { panic("a new file's first page is the catalog's") }
  main = tree.create(edit store, Rules(table))
  var index = Index { store, main }
  index.commit()
  index
}

pub fn open_to_read(folder: Path) -> Index { open(Store(pages.open_to_read(folder))) }
pub fn open_to_write(folder: Path) -> Index { open(Store(pages.open_to_write(folder))) }

fn open(take store: Store) -> Index {
  catalog = records.load<Catalog>(store.file, catalog_page)
  Index { main: tree.open(store, catalog.main), store }
}

pub fn Index.commit(edit self) {
  records.save(edit @store.file, catalog_page, Catalog { main: @main.head })
  @store.commit()
}

// The rules in force.
pub fn Index.rules(self) -> read Rules { @main.rules }

// Returns the entry whose name counts as equal to this one.
pub fn Index.find(edit self, name: Str) -> Entry? { @main.find(edit @store, name) }

// Visits the entries in order.
pub fn Index.each_entry(self, visit: fn(take Entry)) { @main.each_entry(@store, visit) }

pub fn Index.add(edit self, entry: Entry) {
  if @main.insert(edit @store, entry) is some(holder) {
    fail Refusal.taken(entry.name, holder.name)
  }
}
