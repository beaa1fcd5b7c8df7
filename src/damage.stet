// The failure for an index whose files don't hold what this program wrote.
import io

pub data Damaged { problem: Text }

pub Damaged is Shown {
  fn text(self) -> Text { "the index is damaged: {@problem}" }
}

// Remembers the first damage that a salvage went past.
pub type Skipped { pub readonly first: Damaged? }

pub fn Skipped.new() -> Skipped { Skipped { first: none } }

// Returns none if `read` meets damage, or a part of the disk that can't be read.
pub fn Skipped.attempt<T: Owned>(edit self, read: fn() -> T fails Damaged | io.Error) -> T? {
  some(read() catch e {
    damage = match take e {
      Damaged(found) => found
      io.Error(cause) if cause.reason is :other => Damaged { problem: "{cause}" }
      io.Error(cause) => fail cause
    }

    if @first is none { @first = damage }
    return none
  })
}
