// What `get`, `list` and `rules` read: a sound index, or with --salvage, what's left of one.
import ./collation { Rules }
import ./damage { Damaged }
import ./index { Index }
import ./nodes { Entry }
import ./salvage { Salvage }

// An index is lost if even salvage can't open it.
pub type Reader = sound(Index) | salvaged(Salvage) | lost(Damaged)

pub fn open(folder: Path, is_salvage: Bool) -> Reader {
  if not is_salvage { return :sound(index.open_to_read(folder)) }
  :salvaged(salvage.open(folder) catch Damaged(damage) { return :lost(damage) })
}

// Returns the entry whose name counts as equal to this one.
pub fn Reader.find(edit self, name: Str) -> Entry? {
  match edit self {
    :sound(opened) => opened.find(name)
    :salvaged(opened) => opened.find(name)
    :lost(damage) => fail damage
  }
}

// Visits the entries in order. If salvage may have missed some, it returns the damage to blame.
pub fn Reader.each_entry(self, visit: fn(take Entry)) -> Damaged? {
  match self {
    :sound(opened) => {
      opened.each_entry(visit)
      none
    }
    :salvaged(opened) => opened.each_entry(visit)
    :lost(damage) => damage
  }
}

// The rules in force.
pub fn Reader.rules(self) -> read Rules {
  match self {
    :sound(opened) => opened.rules()
    :salvaged(opened) => opened.rules else fail Damaged { problem: "the rules in force are lost" }
    :lost(damage) => fail damage
  }
}
