# Notes

## Open questions about the spec
None.

## Rules that must always hold
1. I can find every entry, with its value, at any point of a repair.
2. Every change is made whole or not at all, whatever stops it, and a kill, a power cut or a failing
   disk loses nothing that was reported done. An update is one change. So are a sheet's decisions
   together with the start of their repair.
3. A repair lifts out as few entries as possible, however often it's interrupted.
4. No two names in an index count as equal. Names that would become equal stop the repair, and I'm
   told all of them. No entry is ever merged with another, or overwritten by one.
5. When a repair ends, the index has the same entries, in the order of the new rules. It only deletes
   or renames one if a line of its sheet says so, with that entry's exact name and its value at that
   moment.
6. A preview changes nothing, and shows the moves that the repair then makes, with the same sheet or
   with none.
7. If any page is damaged, even a free one, every command reports it, gives no answer and changes
   nothing. The only exception is `--salvage`, which lists every entry that sound pages lead to.
8. Running a successful update again adds nothing and changes nothing.
9. A writer never commits to an index that replaced its own before that commit began.

## Other rules that a user would notice
### Names, values and lines
- A name is UTF-8, isn't empty, and has no tab or line break. A value is UTF-8 with no line break.
  Neither has a limit on its size, and `get` and `list` print them without escapes.
- Names aren't normalized. If `å` may be spelled as `a` and a combining ring, list both spellings.
- `load` reads a line with no tab as a name with an empty value, and refuses a blank line.
- An update refuses another spelling of an entry's name, or of an earlier line's, even if their values
  are the same.
- An update with nothing to add or change makes no commit. An empty one has no line to refuse, so it
  succeeds even during an unfinished repair.
- A line of rules ends with LF or CR LF. A CR with more text after it is refused.

### Repairs and sheets
- A change waits for a running repair, and is only refused while one is paused or was killed.
- During a repair, `get`, `list` and `rules` go by the old rules until reinserting starts, and then
  by the new ones. An entry's own spelling always finds it.
- An unfinished repair can't be canceled, given other rules or previewed. Finish it, and then repair
  back. For that, save what `rules` prints before you begin.
- A repair to the rules that are already in force does nothing, and succeeds.
- While names are equal, a preview counts them as in order with each other. The moves may differ
  once they've been renamed or deleted.
- A sheet's line needs all four tabs, even if GROUP or VALUE is empty. A NAME or a VALUE that no entry
  could have makes it malformed.
- An empty sheet decides nothing, and is the only one that fits the rules that are already in force.
  Like any other, it's refused during an unfinished repair.
- A `rename` whose NEW is its own NAME is allowed, and is counted as renamed.
- If a whole group is deleted, or two NEWs are equal, all of those lines are at fault, so the
  earliest is reported.
- Decisions are made in the order of their lines, as `delete` and `rename` would make them. A NEW
  that's still taken waits until the end. That order can only affect the count of branch keys.

### Room on the disk
- A long name or value takes its own size, plus at most a few pages, in any order. It may share a leaf
  with up to about a page of short entries, and is then read and rewritten with them. A long name is
  copied into a branch key as far as it starts like its neighbor, or whole if a repair replaces that key.
- A repair needs room for two copies of the lifted entries, and one that fills the disk keeps the index
  read-only until there's more. Freed pages are used again, but the file never shrinks.

### Failures, and commands at the same time
- If a command fails but says that "the change is safe in the journal", the change is made. Readers
  see it, and the next command that writes finishes it. After any other failure of the disk, the
  change, or a repair's step, may have been made too, so look before you repeat it.
- A command waits for another without a limit, and says so on standard error after 10 seconds.
- `writer.lock` stays in the folder, and is never stale. If it's removed while a command runs, two
  writers can get in. The one that's overtaken commits nothing more, and exits with 1.
- A writer takes a `pages` that was overwritten in place, as by `cp`, for its own if it was still
  waiting for another writer, or if the new bytes are the same as the old.

### What counts as damage
- Rule 7 also covers a `pages` with no bytes, a `journal` that was written for other pages, and one
  whose `pages` is missing, unless it's from an interrupted `create`. It doesn't cover a half-written
  page that a leftover journal will rewrite.
- When you put back a copy of `pages`, move the `journal` away. Only a copy from just before the
  journal's own commit fits it, and then gets that commit.
- `create` doesn't replace a damaged index, so remove its folder first.
- Salvage doesn't read free pages, so a bad or missing one doesn't make its list "incomplete". Any
  other bad page does, even if no entry was lost.
- `get --salvage` exits with 1 if the name isn't where sound pages say it would be, even if there's
  damage elsewhere or a journal was skipped.
- An index from before headers had fingerprints gets one from the next command that may change it,
  even one that's then refused. Until then, a stale page in it isn't noticed.
- A journal from before fingerprints fits any pages of a fitting size that show none. An earlier
  version's journal that gave an index its fingerprint along with a change is only matched by the
  pages that it doesn't write. Either can overwrite another early index that's put in its folder.
