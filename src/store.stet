// Keeps the nodes of trees in records, behind a cache that saves them at each commit.
import io
import ./damage { Damaged }
import ./nodes { Node }
import ./pages { Pages }
import ./pages/page { PageId }
import ./records

// A commit empties the cache once its pages come to more than this.
const max_cached_bytes = 32 << 20

pub type Store { pub file: Pages, cached: Map<PageId, Node> = Map(), changed: Set<PageId> = Set() }

pub fn Store.new(take file: Pages) -> Store { Store { file } }

pub fn Store.room(self) -> Size { records.room_in_page(@file) }

fn load(file: Pages, id: PageId) -> Node {
  node = records.load<Node>(file, id)
  if node is :branch(branch)
      and (branch.keys.is_empty() or branch.children.size != branch.keys.size + 1) {
    fail Damaged { problem: "the branch at page {id} has the wrong number of children" }
  }

  node
}

fn Store.cache(edit self, id: PageId) {
  if not @cached.has(id) { @cached[id] = load(@file, id) }
}

pub fn Store.with_node<T: Owned, E>(edit self, id: PageId, look: fn(Node) -> T fails E) -> T {
  @cache(id)
  look(@cached.get(id) else panic("the node was just cached"))
}

pub fn Store.node_to_change(edit self, id: PageId) -> edit Node fails Damaged | io.Error {
  @cache(id)
  @changed.add(id)
  @cached.get(id) else panic("the node was just cached")
}

// For a walk over many nodes, which would fill the cache.
pub fn Store.copy_of(self, id: PageId) -> Node {
  if @cached.get(id) is some(node) { return node }
  load(@file, id)
}

pub fn Store.add(edit self, take node: Node) -> PageId {
  id = @file.allocate()
  @cached[id] = node
  @changed.add(id)
  id
}

pub fn Store.remove(edit self, id: PageId) -> Node {
  @cache(id)
  records.remove(edit @file, id)
  _ = @changed.swap_remove(id)
  @cached.swap_remove(id) else panic("the node was just cached")
}

pub fn Store.commit(edit self) {
  for id in replace(edit @changed, Set()) {
    records.save(edit @file, id, @cached.get(id) else panic("a changed node stays cached"))
  }

  if @cached.size * @file.page_size() > max_cached_bytes { @cached = Map() }
  @file.commit()
}
