# Notes

## Open questions about the spec
- **May entries change during a repair?** The spec only asks that they can be found. "The smallest
  possible" has a clear meaning only for a fixed set of entries, so a change waits for a running
  repair, and is refused while one is paused or was killed.
- **What is the "decision" about names that become equal?** Here the repair stops before it changes
  anything. A person renames or deletes entries, or chooses other rules, and runs it again.
- **Are there indexes whose names needn't be unique?** The spec only speaks of unique names, so
  every index is unique.
- **Is it worth reading the whole file for each command?** Rule 7 needs it, to notice a page that's
  sound but out of date. So even a `get` takes longer as the index grows. The alternative is a new
  format, with a tree of checksums.
- **Should a repair be cancelable?** It isn't, so one that fills the disk keeps the index read-only
  until there's more room.
- **Do journals from earlier versions still matter?** One from before fingerprints is used with any
  pages of a fitting size that show none. One that gave an index its fingerprint along with a change
  is only matched by the pages that it doesn't write. Either can overwrite another early index that's
  put in its folder. Refusing them would instead strand an index that such a version left half made.

## Rules that must always hold
1. I can find every entry, with its value, at any point of a repair.
2. A kill, a power cut or a failing disk loses nothing that was reported done, and leaves no change
   half made.
3. A repair lifts out as few entries as possible, however often it's interrupted.
4. Names that would count as equal stop the repair, and I'm told all of them. No entry is ever
   merged with another, or overwritten by one.
5. When a repair ends, the index has the same entries, in the order of the new rules.
6. A preview changes nothing, and shows the moves that the repair then makes.
7. A damaged file is reported, and never gives me a wrong answer unless I ask for `--salvage`.

## Other rules that a user would notice
- A name is UTF-8, isn't empty, and has no tab or line break. A value is UTF-8 with no line break.
  Neither has a limit on its size, and `get` and `list` print them without escapes.
- Names aren't normalized. If `å` may be spelled as `a` and a combining ring, list both spellings.
- `load` reads a line with no tab as a name with an empty value. It drops a byte-order mark at the
  start of its input, and refuses a blank line.
- A line of rules ends with LF or CR LF. A CR with more text after it is refused.
- During a repair, `get`, `list` and `rules` go by the old rules until reinserting starts, and then
  by the new ones. An entry's own spelling always finds it.
- An unfinished repair can't be canceled, given other rules or previewed. Finish it, and then repair
  back. For that, save what `rules` prints before you begin.
- A repair to the rules that are already in force does nothing, and succeeds.
- While names are equal, a preview counts them as in order with each other. The moves may differ
  once they've been renamed or deleted.
- If a command fails but says that "the change is safe in the journal", the change is made. Readers
  see it, and the next command that writes finishes it. After any other failure of the disk, the
  change, or a repair's step, is made whole or not at all, so look before you repeat it.
- A command waits for another without a limit, and says so on standard error after 10 seconds.
- `writer.lock` stays in the folder, and is never stale. If it's removed while a command runs, two
  writers can get in. The one that's overtaken commits nothing more. It exits with 1, or with 4 if
  the pages changed as it read them, though the index is sound.
- A repair needs room for two copies of the lifted entries. Freed pages are used again, but the file
  never shrinks.
- A `journal` that was written for other pages is damage: every command exits with 4, and leaves both
  files as they are. So when you put back a copy of `pages`, move the `journal` away. A copy from
  just before the journal's own commit does fit it, and gets that commit.
- A `pages` file with no bytes is damage, and so is a missing one whose `journal` is there, unless
  that's the journal of an interrupted `create`. `create` doesn't replace a damaged index, so remove
  its folder first.
- An index from before headers had fingerprints still works, and gets one from the next command
  that may change it, even one that's then refused. Until then, a stale page in it isn't noticed.
