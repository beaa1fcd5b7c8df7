// A B+ tree of entries, which keeps its own copy of the rules that it's sorted by.
import json
import ./collation { Key, Rules }
import ./damage { Damaged }
import ./nodes { Branch, Entry, Node }
import ./pages/page { PageId }
import ./records
import ./store { Store }
import ./weights { Table }

// All that has to be saved to open the tree again.
pub data Head { root: PageId, rules: PageId, size: Size }

pub type Tree { pub readonly head: Head, pub readonly rules: Rules }

// Every branch has at least two children, so no file has room for a deeper tree.
const max_levels = 64

fn too_deep() -> Damaged {
  Damaged { problem: "a tree's branches are linked in a circle" }
}

pub fn create(edit store: Store, take rules: Rules) -> Tree {
  head = Head { root: store.add(:leaf([])), rules: store.file.allocate(), size: 0 }
  records.save(edit store.file, head.rules, rules.table)
  Tree { head, rules }
}

pub fn open(store: Store, head: Head) -> Tree {
  Tree { head, rules: Rules(records.load<Table>(store.file, head.rules)) }
}

// A branch on the way to a leaf, and the position of the child that was taken.
data Turn { branch: PageId, child: Int }

// Where a key's entry is, or would go.
data Spot { path: List<Turn>, leaf: PageId, at: Int, is_found: Bool }

fn Tree.seek(self, edit store: Store, key: Key) -> Spot {
  var spot = Spot { path: [], leaf: @head.root, at: 0, is_found: false }
  for _ in 0..max_levels {
    id = spot.leaf
    is_done = store.with_node(id, node => match node {
      :branch(branch) => {
        child = branch.keys.partition_point(name => @rules.compare(name, key) is not :after)
        spot.path.push(Turn { branch: id, child })
        spot.leaf = branch.children[child]
        false
      }
      :leaf(entries) => {
        spot.at = entries.partition_point(entry => @rules.compare(entry.name, key) is :before)
        spot.is_found =
          entries.get(spot.at) is some(entry) and @rules.compare(entry.name, key) is :equal
        true
      }
    })

    if is_done { return spot }
  }

  fail too_deep()
}

fn entry_at(edit store: Store, spot: Spot) -> Entry? {
  if not spot.is_found { return none }
  store.with_node(spot.leaf, node => {
    :leaf(entries) = node else panic("a search ends at a leaf")
    copy entries[spot.at]
  })
}

// Returns the entry whose name counts as equal to this one.
pub fn Tree.find(self, edit store: Store, name: Str) -> Entry? {
  entry_at(edit store, @seek(edit store, @rules.key(name)))
}

// If a name that counts as equal is there already, this changes nothing and returns that entry.
pub fn Tree.insert(edit self, edit store: Store, take entry: Entry) -> Entry? {
  spot = @seek(edit store, @rules.key(entry.name))
  if spot.is_found { return entry_at(edit store, spot) }

  :leaf(entries) = edit store.node_to_change(spot.leaf) else panic("a search ends at a leaf")
  entries.insert(spot.at, entry)
  @head.size += 1
  @rebalance(edit store, spot.path, spot.leaf)
  none
}

// Removes and returns the entry whose name counts as equal to this one.
pub fn Tree.remove(edit self, edit store: Store, name: Str) -> Entry? {
  spot = @seek(edit store, @rules.key(name))
  if not spot.is_found { return none }

  :leaf(entries) = edit store.node_to_change(spot.leaf) else panic("a search ends at a leaf")
  entry = entries.remove(spot.at)
  @head.size = Size.of(@head.size - 1)
    else fail Damaged { problem: "a tree has more entries than it should" }

  @rebalance(edit store, spot.path, spot.leaf, may_join: true)
  entry
}

// Restores the tree's shape after a change to the node at the end of `path`.
fn Tree.rebalance(
  edit self,
  edit store: Store,
  path: [Turn],
  changed: PageId,
  may_join: Bool = false,
) {
  var id = changed
  for turn in reverse path {
    has_changed_parent =
      @split_if_full(edit store, turn, id) or (may_join and @join_if_sparse(edit store, turn, id))

    if not has_changed_parent { return }
    id = turn.branch
  }

  if is_full(edit store, id) {
    @head.root = store.add(:branch(Branch { keys: [], children: [id] }))
    _ = @split_if_full(edit store, Turn { branch: @head.root, child: 0 }, id)
  } else if store.with_node(id, node => only_child(node)) is some(child) {
    _ = store.remove(id)
    @head.root = child
  }
}

fn only_child(node: Node) -> PageId? {
  if node is :branch(branch) and branch.children is [child] { child } else { none }
}

fn is_full(edit store: Store, id: PageId) -> Bool {
  room = store.room()
  store.with_node(id, node => node.should_split(room))
}

// Returns whether the node was split, which changes its parent.
fn Tree.split_if_full(self, edit store: Store, turn: Turn, id: PageId) -> Bool {
  if not is_full(edit store, id) { return false }
  room = store.room()
  (divider, right) = store.node_to_change(id).split(room)

  // A name that fits in a page is copied whole, even if it's long for a node. That costs a page at
  // most, so it isn't worth the search for a shorter key.
  key = if divider.size > room {
    store.with_node(id, left => @shortened(divider, left))
  } else {
    divider
  }

  right_id = store.add(right)
  :branch(parent) = edit store.node_to_change(turn.branch) else panic("a turn is at a branch")
  parent.keys.insert(turn.child, key)
  parent.children.insert(turn.child + 1, right_id)
  true
}

// Any size would work, since a start that's too short is doubled. This one usually tells two names
// apart at the first try, and is small beside even the smallest page.
const first_start_size = 16

// Returns a start of `divider` that would still divide the node on its left from the next, or else
// all of it. This saves a second copy of a name that's larger than a page.
fn Tree.shortened(self, divider: Str, left: Node) -> Text {
  :leaf([.., last]) = left else return divider
  var size = first_start_size
  while size < divider.size {
    start = divider.first_bytes(size)
    key = @rules.key(start)
    if @rules.compare(last.name, key) is :before and @rules.compare(divider, key) is not :before {
      return start
    }

    size *= 2
  }

  divider
}

// Joins a sparse node with a neighbor, and splits them again if they're too large together. Returns
// whether it did, which changes their parent.
fn Tree.join_if_sparse(self, edit store: Store, turn: Turn, id: PageId) -> Bool {
  room = store.room()
  if not store.with_node(id, node => node.should_join(room)) { return false }

  :branch(parent) = edit store.node_to_change(turn.branch) else panic("a turn is at a branch")
  left = max(turn.child - 1, 0)
  left_id = parent.children[left]
  right_id = parent.children.remove(left + 1)
  divider = parent.keys.remove(left)

  right = store.remove(right_id)
  if not store.node_to_change(left_id).join(divider, right) {
    fail Damaged { problem: "a tree's leaves are at different depths" }
  }

  _ = @split_if_full(edit store, Turn { ..turn, child: left }, left_id)
  true
}

// `divider` is the branch key between this leaf and the one before, wherever that key is kept.
pub data Leaf { divider: Text?, depth: Int, entries: List<Entry> }

// Visits the leaves in order, and returns the page of every node.
pub fn Tree.walk<E>(
  self,
  store: Store,
  visit: fn(take Leaf) fails E | Damaged,
) -> ignorable List<PageId> {
  var ids = List<PageId>(), pending: List<(PageId, Text?, Int)> = [(@head.root, none, 0)]
  while pending.pop() is some((id, divider, depth)) {
    if depth == max_levels or ids.size == store.file.count() { fail too_deep() }
    ids.push(id)
    match take store.copy_of(id) {
      :leaf(entries) => visit(Leaf { divider, depth, entries })
      :branch(branch) => {
        for index, key in reverse branch.keys {
          pending.push((branch.children[index + 1], copy key, depth + 1))
        }

        pending.push((branch.children[0], divider, depth + 1))
      }
    }
  }

  ids
}

pub fn Tree.each_entry<E>(self, store: Store, visit: fn(take Entry) fails E | Damaged) {
  @walk(store, (take leaf) => for entry in take leaf.entries { visit(entry) })
}

pub fn Tree.entries(self, store: Store) -> List<Entry> {
  var entries = List<Entry>()
  @each_entry(store, (take entry) => entries.push(entry))
  entries
}

pub fn Tree.names(self, store: Store) -> List<Text> {
  var names = List<Text>()
  @each_entry(store, (take entry) => names.push(take entry.name))
  names
}

// Finds the branch keys that wouldn't divide their children under the new rules, in a tree whose
// entries are in order under those rules too. Returns the name of the entry that follows each.
pub fn Tree.stale_keys(self, store: Store, new_rules: Rules) -> List<Text> {
  var stale = List<Text>(), last_key = Key()
  @walk(store, leaf => {
    if leaf.divider is some(divider) {
      first = leaf.entries.first() else fail Damaged { problem: "a leaf is empty" }
      if not last_key < new_rules.key(divider) <= new_rules.key(first.name) {
        stale.push(first.name)
      }
    }

    if leaf.entries.last() is some(last) { last_key = new_rules.key(last.name) }
  })

  stale
}

// Replaces the branch key before a leaf with the leaf's first name, which divides the entries under
// any rules that have them in order.
pub fn Tree.repair_key(edit self, edit store: Store, first_name: Str) {
  spot = @seek(edit store, @rules.key(first_name))
  level = spot.path.find_last_where(turn => turn.child > 0) else fail misplaced(first_name)
  if not spot.is_found or spot.at != 0 { fail misplaced(first_name) }

  turn = spot.path[level]
  :branch(branch) = edit store.node_to_change(turn.branch) else panic("a turn is at a branch")
  branch.keys[turn.child - 1] = first_name
  @rebalance(edit store, spot.path[..level], turn.branch)
}

// The failure for an entry that a walk has seen, but a search can't find there.
pub fn misplaced(name: Str) -> Damaged { Damaged { problem: "{json.quote(name)} is out of place" } }

// The entries and the branch keys have to be in order under the new rules already.
pub fn Tree.switch_rules(edit self, edit store: Store, take new_rules: Rules) {
  records.save(edit store.file, @head.rules, new_rules.table)
  @rules = new_rules
}

// Frees the pages of a tree that has no entries.
pub fn Tree.discard(self, edit store: Store) {
  if store.remove(@head.root) is not :leaf([]) {
    fail Damaged { problem: "a tree has more entries than it should" }
  }

  records.remove(edit store.file, @head.rules)
}
