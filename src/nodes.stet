// The nodes of a B+ tree, and a cache that keeps them in records.
import bytes { Bytes }
import io
import ./damage { Damaged, Skipped }
import ./pages { Pages }
import ./pages/page { PageId }
import ./records

pub data Entry { name: Text, value: Text }

// `keys[i]` sorts after every name below `children[i]`, and not after any below `children[i + 1]`.
pub data Branch { keys: List<Text>, children: List<PageId> }

pub type Node = leaf(List<Entry>) | branch(Branch)

Node is Bytes { is_saved = true }

// These are estimates, which only decide when to split or join. A node that's larger than a page is
// still saved whole.
const node_overhead = 20
const entry_overhead = 4
const key_overhead = 6

fn entry_size(entry: Entry) -> Int { entry.name.size + entry.value.size + entry_overhead }
fn key_size(key: Str) -> Int { key.size + key_overhead }

fn Node.item_sizes(self) -> List<Int> {
  match self {
    :leaf(entries) => entries.map(entry => entry_size(entry))
    :branch(branch) => branch.keys.map(key => key_size(key))
  }
}

fn Node.content_size(self) -> Int {
  match self {
    :leaf(entries) => entries.sum(entry => entry_size(entry))
    :branch(branch) => branch.keys.sum(key => key_size(key))
  }
}

// Each half has to get an entry or a key, and a branch passes one more key to its parent.
pub fn Node.should_split(self, room: Size) -> Bool {
  can_split = match self {
    :leaf(entries) => entries.size >= 2
    :branch(branch) => branch.keys.size >= 3
  }

  usable = room - node_overhead
  size = @content_size()

  // A long item fills a node alone, so the others wait until they'd fill half of one. If they were
  // cut off as they arrived, each could take a whole page.
  can_split and size > usable and @item_sizes().all(item => size - item > usable / 2)
}

pub fn Node.should_join(self, room: Size) -> Bool { @content_size() < (room - node_overhead) / 4 }

// How many items stay in a node that's split: those before a long one, or else half of the bytes.
fn split_point(sizes: [Int], room: Size) -> Int {
  if sizes.find_last_where(size => size > (room - node_overhead) / 2) is some(long) {
    return max(long, 1)
  }

  half = sizes.sum() / 2
  var at = 1, left_size = sizes[0]
  while left_size + sizes[at] <= half {
    left_size += sizes[at]
    at += 1
  }

  at
}

// Cuts the node in two. Returns the right half, after the key that divides them.
pub fn Node.split(edit self, room: Size) -> (Text, Node) {
  at = split_point(@item_sizes(), room)
  match edit self {
    :leaf(entries) => {
      right = entries.split_off(at)
      (copy right[0].name, :leaf(right))
    }
    :branch(branch) => {
      middle = min(at, branch.keys.size - 2)
      keys = branch.keys.split_off(middle + 1)
      children = branch.children.split_off(middle + 1)
      (branch.keys.remove(middle), :branch(Branch { keys, children }))
    }
  }
}

// Adds the node's right neighbor to it. Returns false if they aren't of one kind.
pub fn Node.join(edit self, take divider: Text, take right: Node) -> Bool {
  match edit self {
    :leaf(entries) => {
      :leaf(more) = take right else return false
      entries.append(more)
    }
    :branch(branch) => {
      :branch(more) = take right else return false
      branch.keys.push(divider)
      branch.keys.extend(more.keys)
      branch.children.extend(more.children)
    }
  }

  true
}

// A commit empties the cache once its pages come to more than this.
const max_cached_bytes = 32 << 20

pub type Store { pub file: Pages, cached: Map<PageId, Node> = Map(), changed: Set<PageId> = Set() }

pub fn Store.new(take file: Pages) -> Store { Store { file } }

pub fn Store.room(self) -> Size { records.room_in_page(@file) }

fn load(file: Pages, id: PageId) -> Node {
  node = records.load<Node>(file, id)
  if node is :branch(branch)
      and (branch.keys.is_empty() or branch.children.size != branch.keys.size + 1) {
    fail Damaged { problem: "the branch at page {id} has the wrong number of children" }
  }

  node
}

fn Store.cache(edit self, id: PageId) {
  if not @cached.has(id) { @cached[id] = load(@file, id) }
}

pub fn Store.with_node<T: Owned, E>(edit self, id: PageId, look: fn(Node) -> T fails E) -> T {
  @cache(id)
  look(@cached.get(id) else panic("the node was just cached"))
}

pub fn Store.node_to_change(edit self, id: PageId) -> edit Node fails Damaged | io.Error {
  @cache(id)
  @changed.add(id)
  @cached.get(id) else panic("the node was just cached")
}

// For a walk over many nodes, which would fill the cache.
pub fn Store.copy_of(self, id: PageId) -> Node {
  if @cached.get(id) is some(node) { return node }
  load(@file, id)
}

// What can be read of a leaf or a branch that may be damaged.
pub data Remains { entries: List<Entry> = [], children: List<PageId> = [] }

pub fn Store.remains_of(self, id: PageId, edit skipped: Skipped) -> Remains {
  match take skipped.attempt(() => load(@file, id)) {
    some(:leaf(entries)) => Remains { entries }
    some(:branch(branch)) => Remains { children: branch.children }
    none => {
      // Sound pages that don't make up a node are from different commits, and would give nonsense.
      var start = List<u8>()
      is_whole = skipped.attempt(() => records.read_into(@file, id, edit start)) is not none
      if is_whole { Remains {} } else { decode_start(start) else Remains {} }
    }
  }
}

// A saved node starts with a byte and its case's name (stet doc BYTES.binary).
const case_size = 3

// Reads the entries that end in these first bytes of a leaf, or a branch's children, which are
// saved before its keys.
fn decode_start(start: [u8]) -> Remains? {
  case = try start.le16(1)
  var reader = try bytes.In.of(start, case_size), at = 0
  if case == bytes.number_of_name("branch") {
    _ = try reader.names()
    reader.moved(edit at)
    return Remains { children: try bytes.try_decode_at<List<PageId>>(start, edit at) }
  }

  if case != bytes.number_of_name("leaf") { return none }
  _ = try reader.records()
  reader.moved(edit at)
  var entries = List<Entry>()
  while bytes.try_decode_at<Text>(start, edit at) is some(name) {
    value = bytes.try_decode_at<Text>(start, edit at) else break
    entries.push(Entry { name, value })
  }

  Remains { entries }
}

pub fn Store.add(edit self, take node: Node) -> PageId {
  id = @file.allocate()
  @cached[id] = node
  @changed.add(id)
  id
}

pub fn Store.remove(edit self, id: PageId) -> Node {
  @cache(id)
  records.remove(edit @file, id)
  _ = @changed.swap_remove(id)
  @cached.swap_remove(id) else panic("the node was just cached")
}

pub fn Store.commit(edit self) {
  for id in replace(edit @changed, Set()) {
    records.save(edit @file, id, @cached.get(id) else panic("a changed node stays cached"))
  }

  if @cached.size * @file.page_size() > max_cached_bytes { @cached = Map() }
  @file.commit()
}
