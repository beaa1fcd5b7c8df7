// Reads what's left of a leaf or a branch that may be damaged, for salvage.
import bytes
import ./damage { Skipped }
import ./nodes { Entry }
import ./pages/page { PageId }
import ./records
import ./store { Store }

pub data Remains { entries: List<Entry> = [], children: List<PageId> = [] }

pub fn of(store: Store, id: PageId, edit skipped: Skipped) -> Remains {
  match take skipped.attempt(() => store.copy_of(id)) {
    some(:leaf(entries)) => Remains { entries }
    some(:branch(branch)) => Remains { children: branch.children }
    none => {
      // Sound pages that don't make up a node are from different commits, and would give nonsense.
      var start = List<u8>()
      is_whole = skipped.attempt(() => records.read_into(store.file, id, edit start)) is not none
      if is_whole { Remains {} } else { decode_start(start) else Remains {} }
    }
  }
}

// A saved node starts with a byte and its case's name (stet doc BYTES.binary).
const case_size = 3

// Reads the entries that end in these first bytes of a leaf, or a branch's children, which are
// saved before its keys.
fn decode_start(start: [u8]) -> Remains? {
  case = try start.le16(1)
  var reader = try bytes.In.of(start, case_size), at = 0
  if case == bytes.number_of_name("branch") {
    _ = try reader.names()
    reader.moved(edit at)
    return Remains { children: try bytes.try_decode_at<List<PageId>>(start, edit at) }
  }

  if case != bytes.number_of_name("leaf") { return none }
  _ = try reader.records()
  reader.moved(edit at)
  var entries = List<Entry>()
  while bytes.try_decode_at<Text>(start, edit at) is some(name) {
    value = bytes.try_decode_at<Text>(start, edit at) else break
    entries.push(Entry { name, value })
  }

  Remains { entries }
}
