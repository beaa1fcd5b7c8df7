// Takes a tree from its own rules to new ones, in steps that each leave every entry findable:
//
// 1. Lifting moves the entries that are out of order to the holding area. Those that stay are in
//    order under both sets of rules.
// 2. Repairing keys replaces the branch keys that are only right under the old rules. Its last step
//    switches the tree to the new rules.
// 3. Reinserting moves the lifted entries back.
import ./collation { Key, Rules }
import ./damage { Damaged }
import ./holding { Holding }
import ./pages/page { PageId }
import ./store { Store }
import ./structure
import ./survey
import ./tree { Tree }

pub type Phase = lifting | repairing_keys | reinserting | finished
pub type StepSize = Int where it >= 1, "has to be at least 1"

pub fn Phase.has_old_rules(self) -> Bool { self is :lifting | :repairing_keys }

// The counts cover the whole repair, however many runs it has taken.
pub data Progress { phase: Phase, lifted: Size = 0, repaired_keys: Size = 0 }

// All that has to be saved to go on with a repair.
pub data Saved { progress: Progress, held: holding.Heads }

// `to_do` has the names that this phase has yet to handle, with the next one last. It isn't saved,
// but worked out again from the trees. That can't lift more in all: what's left of the tree still
// has the sequence that the first plan kept, so a second plan keeps as many.
pub type Repair { pub readonly progress: Progress, held: Holding, to_do: List<Text>? }

// Each group has names that would count as equal.
pub data EqualNames { groups: List<List<Text>> }

pub fn begin(edit store: Store, main: Tree, take new_rules: Rules) -> Repair {
  // Nothing is changed, and there's no repair, unless a search for equal names has found none.
  claim before holding.create {
    last survey.Survey.equal_names returned groups and groups.is_empty()
  }

  claim if succeeds { holding.create returned _ }

  // So no two names that the tree listed are equal under the rules that the repair is given.
  claim before holding.create(_, _, goal) {
    last tree.Tree.names returned names and every j in 0..names.size {
      every i in 0..j { goal.key(names[i]) != goal.key(names[j]) }
    }
  }

  found = survey.of(store, main, new_rules)
  groups = found.equal_names()
  if not groups.is_empty() { fail EqualNames { groups } }

  held = holding.create(edit store, main.rules, new_rules)
  Repair { progress: Progress { phase: :lifting }, held, to_do: last_first(found.names_to_lift()) }
}

pub fn open(store: Store, saved: Saved) -> Repair {
  Repair { progress: saved.progress, held: holding.open(store, saved.held), to_do: none }
}

pub fn Repair.saved(self) -> Saved { Saved { progress: @progress, held: @held.heads() } }
pub fn Repair.new_rules(self) -> read Rules { @held.by_new.rules }

// The entries that are out of the main tree, sorted by the same rules as it is.
pub fn Repair.lifted(self) -> read Tree {
  if @progress.phase.has_old_rules() { @held.by_old } else { @held.by_new }
}

// Handles up to `size` entries or keys. The caller commits each step whole.
pub fn Repair.step(edit self, edit store: Store, edit main: Tree, size: StepSize) {
  require @progress.phase is not :finished

  // A step that switches the rules only succeeds if the tree that it leaves has passed a check.
  claim if succeeds {
    after tree.Tree.switch_rules returned _ {
      last structure.check_tree(checked_store, checked) returned _
        and identical(checked, main)
        and identical(checked_store, store)
    }
  }

  // It switches to the rules that the repair was begun with.
  claim before tree.Tree.switch_rules(_, _, rules) { rules.table == old @held.by_new.rules.table }

  var to_do = @to_do.take() else last_first(@work_left(store, main))
  for _ in 0..size {
    name = to_do.pop() else break
    @handle(edit store, edit main, name)
  }

  if to_do.is_empty() { @end_phase(edit store, edit main) } else { @to_do = to_do }
}

fn last_first(take names: List<Text>) -> List<Text> {
  names.reverse()
  names
}

fn Repair.work_left(self, store: Store, main: Tree) -> List<Text> {
  match @progress.phase {
    :lifting => survey.of(store, main, @new_rules()).names_to_lift()
    :repairing_keys => main.stale_keys(store, @new_rules())
    :reinserting => @held.by_new.names(store)
    :finished => []
  }
}

fn Repair.handle(edit self, edit store: Store, edit main: Tree, name: Str) {
  match @progress.phase {
    :lifting => {
      entry = main.remove(edit store, name) else fail tree.misplaced(name)
      @held.add(edit store, entry)
      @progress.lifted += 1
    }
    :repairing_keys => {
      main.repair_key(edit store, name)
      @progress.repaired_keys += 1
    }
    :reinserting => {
      entry = @held.remove(edit store, name)
      if main.insert(edit store, entry) is not none { fail tree.misplaced(name) }
    }
    :finished => panic("a finished repair has no work")
  }
}

fn Repair.end_phase(edit self, edit store: Store, edit main: Tree) {
  match @progress.phase {
    :lifting => @progress.phase = :repairing_keys
    :repairing_keys => {
      main.switch_rules(edit store, @new_rules())

      // If the new rules couldn't search the tree, this keeps the switch from being committed.
      _ = structure.check_tree(store, main)
      @progress.phase = :reinserting
    }
    :reinserting => {
      @held.discard(edit store)
      @progress.phase = :finished
    }
    :finished => panic("a finished repair has no next phase")
  }
}

// Fails with Damaged unless the lifted entries fit with the main tree. Returns their records.
pub fn Repair.check_structure(self, store: Store, main: Tree) -> List<PageId> {
  if main.rules.table != @lifted().rules.table {
    fail Damaged { problem: "the lifted entries are sorted by other rules than the rest" }
  }

  var keys = Set<Key>()
  @lifted().each_entry(store, entry => keys.add(main.rules.key(entry.name)))
  main.each_entry(store, entry => {
    if keys.has(main.rules.key(entry.name)) { fail tree.misplaced(entry.name) }
  })

  @held.check_structure(store)
}
