// The nodes of a B+ tree, and when and where they're split and joined.
import bytes { Bytes }
import ./pages/page { PageId }

pub data Entry { name: Text, value: Text }

// `keys[i]` sorts after every name below `children[i]`, and not after any below `children[i + 1]`.
pub data Branch { keys: List<Text>, children: List<PageId> }

pub type Node = leaf(List<Entry>) | branch(Branch)

Node is Bytes { is_saved = true }

// These are estimates, which only decide when to split or join. A node that's larger than a page is
// still saved whole.
const node_overhead = 20
const entry_overhead = 4
const key_overhead = 6

// How many bytes of entries or keys fill a node, if a page has this much room for a record.
fn capacity(room: Size) -> Int { room - node_overhead }

fn entry_size(entry: Entry) -> Int { entry.name.size + entry.value.size + entry_overhead }
fn key_size(key: Str) -> Int { key.size + key_overhead }

fn Node.item_sizes(self) -> List<Int> {
  match self {
    :leaf(entries) => entries.map(entry => entry_size(entry))
    :branch(branch) => branch.keys.map(key => key_size(key))
  }
}

fn Node.content_size(self) -> Int {
  match self {
    :leaf(entries) => entries.sum(entry => entry_size(entry))
    :branch(branch) => branch.keys.sum(key => key_size(key))
  }
}

// Each half has to get an entry or a key, and a branch passes one more key to its parent.
pub fn Node.should_split(self, room: Size) -> Bool {
  can_split = match self {
    :leaf(entries) => entries.size >= 2
    :branch(branch) => branch.keys.size >= 3
  }

  full = capacity(room)
  size = @content_size()

  // A long item fills a node alone, so the others wait until they'd fill half of one. If they were
  // cut off as they arrived, each could take a whole page.
  can_split and size > full and @item_sizes().all(item => size - item > full / 2)
}

pub fn Node.should_join(self, room: Size) -> Bool { @content_size() < capacity(room) / 4 }

// An item is long if two like it can't share a node. It would pull the middle of the bytes away
// from the middle of the short items, and leave their nodes emptier than a cut beside it does.
fn is_long(item_size: Int, room: Size) -> Bool { item_size > capacity(room) / 2 }

// How many items stay in a node that's split: those before a long one, or else half of the bytes.
fn split_point(sizes: [Int], room: Size) -> Int {
  if sizes.find_last_where(size => is_long(size, room)) is some(long) { return max(long, 1) }

  half = sizes.sum() / 2
  var at = 1, left_size = sizes[0]
  while left_size + sizes[at] <= half {
    left_size += sizes[at]
    at += 1
  }

  at
}

// Cuts the node in two. Returns the right half, after the key that divides them.
pub fn Node.split(edit self, room: Size) -> (Text, Node) {
  at = split_point(@item_sizes(), room)
  match edit self {
    :leaf(entries) => {
      right = entries.split_off(at)
      (copy right[0].name, :leaf(right))
    }
    :branch(branch) => {
      middle = min(at, branch.keys.size - 2)
      keys = branch.keys.split_off(middle + 1)
      children = branch.children.split_off(middle + 1)
      (branch.keys.remove(middle), :branch(Branch { keys, children }))
    }
  }
}

// Adds the node's right neighbor to it. Returns false if they aren't of one kind.
pub fn Node.join(edit self, take divider: Text, take right: Node) -> Bool {
  match edit self {
    :leaf(entries) => {
      :leaf(more) = take right else return false
      entries.append(more)
    }
    :branch(branch) => {
      :branch(more) = take right else return false
      branch.keys.push(divider)
      branch.keys.extend(more.keys)
      branch.children.extend(more.children)
    }
  }

  true
}
