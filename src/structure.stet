// Fails with Damaged unless what the pages hold fits together, which their checksums can't show. It
// compares whole keys, so it doesn't depend on the quick comparison that searches use.
import ./collation { Key }
import ./damage { Damaged }
import ./pages/page { PageId }
import ./store { Store }
import ./tree { Tree }

fn verify(is_sound: Bool, problem: Str) {
  if not is_sound { fail Damaged { problem } }
}

// Returns the tree's records.
pub fn check_tree(store: Store, tree: Tree) -> List<PageId> {
  var last: Key? = none, depth: Int? = none, count = 0
  nodes = tree.walk(store, leaf => {
    verify(depth is none or depth == leaf.depth, "a tree's leaves are at different depths")
    verify(leaf.depth == 0 or not leaf.entries.is_empty(), "a leaf is empty")
    depth = leaf.depth
    if leaf.divider is some(divider) {
      key = tree.rules.key(divider)
      verify(
        last is some(before) and before < key <= tree.rules.key(leaf.entries[0].name),
        "a branch key doesn't divide its children",
      )
    }

    for entry in leaf.entries {
      key = tree.rules.key(entry.name)
      if last is some(before) { verify(before < key, "a tree's entries are out of order") }
      last = key
    }

    count += leaf.entries.size
  })

  verify(count == tree.head.size, "a tree doesn't have as many entries as it should")
  nodes + [tree.head.rules]
}

// Every page but the header has to be in just one of these records, or else be free.
pub fn account_for_pages(store: Store, records: [PageId]) {
  ids = records.flat_map(id => store.file.chain(id)) + store.file.free_pages()
  verify(Set.of(ids).size == ids.size, "a page has two uses")
  verify(ids.size == store.file.count() - 1, "a page is neither used nor free")
}
