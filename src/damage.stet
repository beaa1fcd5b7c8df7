// The failure for an index whose files don't hold what this program wrote.

pub data Damaged { problem: Text }

pub Damaged is Shown {
  fn text(self) -> Text { "the index is damaged: {@problem}" }
}
