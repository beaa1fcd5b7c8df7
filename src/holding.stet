// Where lifted entries wait during a repair. Each is in two trees, one for the old rules and one
// for the new, so that it can be searched for both before and after the index switches between
// them.
import ./collation { Rules }
import ./damage { Damaged }
import ./nodes { Entry }
import ./pages/page { PageId }
import ./store { Store }
import ./structure
import ./tree { Head, Tree }

pub data Heads { by_old: Head, by_new: Head }
pub type Holding { pub readonly by_old: Tree, pub readonly by_new: Tree }

pub fn create(edit store: Store, take old_rules: Rules, take new_rules: Rules) -> Holding {
  by_old = tree.create(edit store, old_rules)
  Holding { by_old, by_new: tree.create(edit store, new_rules) }
}

pub fn open(store: Store, heads: Heads) -> Holding {
  Holding { by_old: tree.open(store, heads.by_old), by_new: tree.open(store, heads.by_new) }
}

pub fn Holding.heads(self) -> Heads { Heads { by_old: @by_old.head, by_new: @by_new.head } }

// No entry that's held already may count as equal to this one, under either set of rules.
pub fn Holding.add(edit self, edit store: Store, entry: Entry) {
  if @by_old.insert(edit store, entry) is not none { fail tree.misplaced(entry.name) }
  if @by_new.insert(edit store, entry) is not none { fail tree.misplaced(entry.name) }
}

pub fn Holding.remove(edit self, edit store: Store, name: Str) -> Entry {
  entry = @by_new.remove(edit store, name) else fail tree.misplaced(name)
  if @by_old.remove(edit store, name) != entry { fail tree.misplaced(name) }
  entry
}

// It has to be empty.
pub fn Holding.discard(self, edit store: Store) {
  @by_old.discard(edit store)
  @by_new.discard(edit store)
}

// Fails with Damaged unless both trees are sound and have the same entries. Returns their records.
pub fn Holding.check_structure(self, store: Store) -> List<PageId> {
  records = structure.check_tree(store, @by_old) + structure.check_tree(store, @by_new)
  if @by_old.entries(store).sorted_by(entry => entry.name[..])
      != @by_new.entries(store).sorted_by(entry => entry.name[..]) {
    fail Damaged { problem: "the two copies of the lifted entries differ" }
  }

  records
}
