# Notes

## Open questions about the spec
- **May entries change during a repair?** The spec only asks that they can be found. "The smallest
  possible" has a clear meaning only for a fixed set of entries, so a change waits for a running
  repair, and is refused while one is paused or was killed.
- **What is the "decision" about names that become equal?** Here the repair stops before it changes
  anything. A person renames or deletes entries, or chooses other rules, and runs it again.
- **Are there indexes whose names needn't be unique?** The spec only speaks of unique names, so
  every index is unique.

## Rules that must always hold
1. I can find every entry, with its value, at any point of a repair.
2. A kill, a power cut or a failing disk loses nothing that was reported done, and leaves no change
   half made.
3. A repair lifts out as few entries as possible, however often it's interrupted.
4. Names that would count as equal stop the repair, and I'm told all of them. No entry is ever
   merged with another, or overwritten by one.
5. When a repair ends, the index has the same entries, in the order of the new rules.
6. A preview changes nothing, and shows the moves that the repair then makes.
7. A damaged file is reported, and never gives me a wrong answer.
