# recollate

A storage engine for an index of unique names, which it repairs in place when the alphabetical rules
change. It lifts out as few entries as possible, keeps every entry findable meanwhile, and stops for
a decision if two names would count as equal.

Build it with `stet build -o tmp/recollate`, and put that program on your PATH.

    $ recollate tmp/people create examples/old.rules
    $ recollate tmp/people load examples/names.tsv
    added 9 entries
    $ recollate tmp/people preview examples/new.rules
    move "Åberg" from 1 to 9, after "Zeman"
    move "Chalupa" from 4 to 7, after "Horak"
    2 of 9 entries would move
    equal "co-op" "coop"
    recollate: 1 group of names would count as equal: rename or delete all but one in each, or use other rules
    $ recollate tmp/people rename coop coop-farm
    $ recollate tmp/people repair examples/new.rules --step-size 1 --steps 1
    the repair is lifting entries out, and the old rules are in force: 1 entry lifted out, 0 branch keys replaced
    $ recollate tmp/people get Åberg
    Åberg	2
    $ recollate tmp/people repair
    the repair is finished: 2 entries lifted out, 0 branch keys replaced

## Commands
Each is `recollate INDEX COMMAND`, where INDEX is a folder. Put `--` before a name that starts with
a dash. If a NAME has a zero byte or is too long for a command line, write `-` in its place, add
`--stdin`, and give it on standard input. With any other NAME, `--stdin` is refused. A VALUE or a NEW
of `-` is always a plain dash, so use `load --update` for a value that's too long.

| Command | What it does |
|-|-|
| `create RULES [--page-size N]` | Makes an empty index, which keeps its own copy of the rules |
| `add NAME VALUE`, `load [FILE]` | Adds an entry, or all or none of the lines `NAME<tab>VALUE` |
| `load [FILE] --update` | Reads the same lines, adds the new names and changes the values of the others |
| `set NAME VALUE`, `rename NAME NEW`, `delete NAME` | Changes the entry with exactly that name |
| `get NAME`, `list` | Prints the entry whose name counts as equal to NAME, or all of them in order |
| `equals RULES` | Prints a sheet of the entries whose names would be equal |
| `preview RULES [--decisions FILE]` | Prints the moves that a repair would make, and the names that would be equal |
| `repair [RULES] [--decisions FILE] [--step-size N] [--steps N]` | Changes the rules, or with none, finishes a repair that was paused or killed. `--steps` pauses it |
| `status`, `rules`, `check` | Prints how far a repair has come, prints the rules in force, or looks for damage |

It exits with 1 if a name isn't found or a request is refused, 2 for bad input or a file that can't
be used, 3 if equal names need a decision, and 4 if the index is damaged.

## Updating from a fresh export
`load --update` takes all of its lines or none. If a name is on several lines, the last one wins, and
an entry with no line stays. Each name is counted once, by comparing its final value with the one
that it had before.

    $ printf 'Horak\t40\nZeman\t90\nHorak\t41\n' | recollate tmp/people load --update
    0 added, 2 changed, 0 unchanged

Like `set`, it only changes an entry by its exact name. Another spelling that counts as equal is
refused, and so is any line during an unfinished repair. Changing all of half a million values took
3 s, or 9 s with the smallest or largest pages, and running that again took 1 to 3 s.

## Deciding equal names on a sheet
`equals` prints a line for each entry whose name would equal another's, and exits with 3 if there
are any. Its fields are GROUP, ACTION, NAME, NEW and VALUE, with tabs between them and no escapes.
Change an ACTION from `keep` to `delete`, or to `rename` and fill in NEW. In place of the `rename`
above, you could do this:

    $ recollate tmp/people equals examples/new.rules > tmp/sheet.tsv
    $ $EDITOR tmp/sheet.tsv; cat tmp/sheet.tsv
    1	keep	co-op		5
    1	rename	coop	coop-farm	6
    $ recollate tmp/people repair examples/new.rules --decisions tmp/sheet.tsv
    decisions: 0 deleted, 1 renamed
    the repair is finished: 2 entries lifted out, 0 branch keys replaced

`preview` tries a sheet, and writes nothing. `repair` makes all the decisions as it begins, so if
it's paused or killed after that, finish it with `repair` alone. GROUP is ignored, lines may come in
any order, and an entry with no line is kept. These checks run in order, and name the first line at
fault. If one fails, or names would still be equal (exit 3), no decision is made.

| Exit | A line is at fault if |
|-|-|
| 2 | It's malformed or blank, or repeats an earlier line's NAME |
| 1 | No entry has exactly its NAME and VALUE, or that entry is in no group |
| 1 | It deletes from a group whose other entries are all deleted too |
| 1 | By the rules in force, its NEW would equal another entry's name once all decisions are made. So entries may swap names, or take a deleted one's |

## Replacing an index
To restore a backup, replace the whole folder, as in `mv ix ix.old; mv new ix`. If a writer's folder
or its `pages` is replaced or removed before a commit begins, the writer commits nothing more, and
exits with 1. A commit that has already begun stays with the old folder, wherever that's moved, so the
command may succeed though the new index doesn't have its change.

Replacing only `pages`, or copying files into the folder, isn't safe during a commit. The commit may
write over a copy, or leave its `journal` beside the new pages, to be moved away by hand.

## Salvaging a damaged index
If any page is damaged, every command exits with 4, except `get`, `list` and `rules` with `--salvage`.
Those write nothing. They accept a file of the wrong size, and skip bad or missing pages, and a journal
that's damaged or was written for other pages.

`list --salvage` prints every entry that it can reach, once each and in order, including those lifted
by an unfinished repair. If it skipped anything, it says "incomplete" and exits with 4. `get` and
`rules` exit with 0 if they reach their answer, and with 4 if damage blocks the way. To rebuild:

    recollate ix rules --salvage > saved.rules  # If this fails, use your own file of rules.
    recollate ix list --salvage > saved.tsv     # It's worth going on after exit 4.
    recollate new create saved.rules
    recollate new load saved.tsv
    mv ix ix.damaged; mv new ix

If a repair was unfinished, run it again on the new index. These can't be salvaged:
- An entry on a bad page, or below a bad branch. Where a long name or value makes a leaf take several
  pages, the entries after a bad one are lost too. A lifted entry has two copies, and either will do.
- Anything at all if the catalog is bad. That's page 1, and with very small pages, maybe one more. If
  the root is bad, only lifted entries are left. A bad header loses nothing.
- The rules, if every copy is bad. Any lifted entries are then listed last, and `get` needs the
  exact spelling.
- The change in a journal that was skipped. If it was half made, or a page has gone back to an older
  version, entries may be missing or have old values, and deleted ones may be back. Salvage can't tell
  that a page is old, so that alone doesn't make it exit with 4.

## Rules
Each line has a letter and its weight, which is a number for each level. Names are compared by the
first numbers of all their letters, then by the second, and so on. They're equal if all levels tie.

    a       10.1.1
    A       10.1.2           # It differs from a only at the third level.
    ch      85.1.1           # Several characters can be one letter. The longest match wins.
    ß       190.1.3 190.1.3  # One letter can count as several.
    \u{20}  0.0.0            # A 0 is skipped at its level, so spaces are ignored.

Every weight in a table has the same number of levels. Write a space, `#` or `\` by its code point.
A character that isn't listed sorts after all that are, by code point.

## How a repair works
The entries are in a B+ tree of checksummed pages. Each step is saved in a journal before any page
is overwritten, and readers take their turns between steps.

1. It finds the longest sequence of entries that's still in order, and any names that become equal.
2. It lifts the other entries into a holding area, which can be searched by either set of rules.
3. It replaces the branch keys that the new rules would misread, and then switches to those rules.
4. It reinserts the lifted entries.

On a million short names, a repair that moves 7,000 took 0.5 s, one that reverses the alphabet 7 s,
and one that scatters nearly all of them 23 s. A repair or a preview keeps all the names in memory,
which took up to 280 MB. Every command first reads through the file for damage, so a `get` took 4 ms.
On half a million names, a repair that moves 8,000 took 0.8 s with a sheet of 20,000 lines. A sheet
that renames all of a million took 8 s and 550 MB.

## What's proved, and what's tested
The proofs about plans, sheets and updates rely on two things that are only tested:
- The tree lists all its entries, finds, adds and removes the right one, and never overwrites an entry
  with one whose name counts as equal.
- A command reads every line of its sheet or update correctly, and passes them all to the proved code.

**Proved** about sorting, for any table and name:
- A name is read by the longest letters that the table lists, and its key has their numbers, level
  by level. In a key, a smaller number sorts first, whatever follows it, and an unlisted character
  sorts after any number.
- The quick comparison that searches use gives the same answer as comparing whole keys.

**Proved** about a repair's plan:
- It's made from each name's key under the new rules.
- The entries that it keeps are in order, and no other choice would lift out fewer.
- Its groups of equal names include every pair with equal keys, and only such names, each once.
- The moves for a preview are the entries that it lifts, with their old and new positions and the
  name that each will follow. A preview only succeeds if it found no equal names.
- A repair doesn't begin if two of the names have the same key under the new rules.

**Proved** about a sheet:
- An entry is only deleted or renamed if a line says so, and it was found with exactly that line's
  name and value. All that's added is a renamed entry, with that value.
- If a sheet is accepted, none of its deletes or renames is skipped. Nothing is deleted unless each
  group that was found has an entry that no line deletes.
- Decisions are only committed once they've all been made and the repair has begun.

**Proved** about an update:
- Each name is handled once, with its last line's value. If the update succeeds, none is skipped.
- An entry is only replaced if it was found with exactly that name.
- A name is counted as unchanged if it was found with that value, as changed if it was found with
  another, and as added if it was inserted with nothing removed.
- No line is accepted during an unfinished repair.
- There's one commit, after every line has been accepted, or none if nothing was added or changed.

**Proved** about files:
- Only a commit, or finishing one after a crash, changes what a file holds. It saves its journal
  before it touches the pages, and removes it only after it has synced them. It writes only bytes
  that the journal has for that place, and takes an exclusive lock before it does. That it writes
  all of them is only tested.
- `equals`, a preview, and `get`, `list` and `rules`, with or without `--salvage`, write to no file.

**Checked as it runs:**
- The checksum of the journal, and of every page, used or free, as the index is opened. A page that the
  journal will rewrite is taken from there.
- That a leftover journal was written for these pages, by a fingerprint of them in the header. It's
  proved that such a journal is only written to the pages after that check has passed.
- That INDEX still leads to the writer's own folder and `pages`. It's proved that each commit, and
  finishing one after a crash, passes that check after its last wait for a lock and before it writes.
- The whole tree's order under the new rules, at the switch to them. It's proved that a step only
  switches to the repair's new rules, that it then fails unless the tree that it leaves has passed
  that check, and that a failed step isn't committed.
- That the checksums stored in the pages add up to the fingerprint. This catches a page that was
  swapped for its own older version, or a journal that was removed with its commit half made. It's
  proved that this check tests a checksum for every page after the header, and that an index is only
  opened or written to after it has passed, except to create or salvage it. Nothing can tell that the
  whole index went back to an earlier commit.

**Only tested:**
- That those checks catch what they should, and pass a sound index.
- That only `--salvage` asks to salvage an index, and that it gives just the entries that sound pages
  lead to. Generated damage, at any point of a repair, is compared with the pages that each entry needs.
- That long names and values cost about their own size, in generated orders and page sizes.
- That a writer notices if another has changed the index meanwhile, or if its pages were overwritten,
  and that a commit stays with a folder that's moved.
- Reading rules, printing results, and that whole names sort as a slow model says.
- The tree, adding, changing and deleting entries, and that a repair carries out its plan, even when
  it's resumed. On generated rules, each entry is looked up after every step, and the moves are
  compared with the preview and a slow count. Those rules have one to four levels, and letters of up
  to five characters and five weights.
- Writing and reading a sheet, that a good one is accepted, and which line of a bad one is reported.
  Generated sheets are compared with a slow model, and their moves and counts with those of an index
  where single commands made the same decisions.
- That a good update is accepted, which line of a bad one is reported, and that running one again
  changes nothing. Generated updates are compared with a slow model.
- That nothing is lost or half made after a kill, a power cut or a disk failure, and that commands
  can run at once, on a simulated machine.
- The built program on a million entries, on a sheet of 20,000 lines, on an update of half a million
  names, and with real kills and readers during a repair.
