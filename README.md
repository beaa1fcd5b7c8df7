# recollate

An index of names only works while its entries are in the order of its sorting rules. When those
rules are updated, as when "ch" becomes a letter of its own, a stored index can quietly stop finding
some names, and two names that used to differ can count as equal.

recollate keeps such an index of unique names and their values in a folder, along with its rules,
and repairs it in place when the rules change. It moves as few entries as possible, and every entry
can be found during the repair, even if the repair is killed. If two names would count as equal, it
stops and asks you to decide.

## A repair from start to end
Build the program at the top of this checkout, and put it on your PATH:

    stet build -o tmp/recollate
    export PATH="$PWD/tmp:$PATH"

All the examples on this page then run as shown, in order. First make an index in the folder
tmp/people, and load nine entries. Each line of names.tsv has a name, a tab and a value.

    $ recollate tmp/people create examples/old.rules
    $ recollate tmp/people load examples/names.tsv
    added 9 entries

The new rules ignore dashes, and put "ch" after "h" and "å" after "z". A preview shows what a repair
would do, and changes nothing.

    $ recollate tmp/people preview examples/new.rules
    move "Åberg" from 1 to 9, after "Zeman"
    move "Chalupa" from 4 to 7, after "Horak"
    2 of 9 entries would move
    equal "co-op" "coop"
    recollate: 1 group of names would count as equal: rename or delete all but one in each, or use other rules

Two names would be equal, so rename one of them and then start the repair. It would normally run to
its end, but these options pause it after one entry.

    $ recollate tmp/people rename coop coop-farm
    $ recollate tmp/people repair examples/new.rules --step-size 1 --steps 1
    the repair is lifting entries out, and the old rules are in force: 1 entry lifted out, 0 branch keys replaced

While a repair is unfinished, you can look entries up and list them, but you can't change them. With
no rules, `repair` finishes one that was paused or killed.

    $ recollate tmp/people get Åberg
    Åberg	2
    $ recollate tmp/people repair
    the repair is finished: 2 entries lifted out, 0 branch keys replaced
    $ recollate tmp/people list
    Adams	1
    Baker	3
    co-op	5
    coop-farm	6
    Dvorak	7
    Horak	8
    Chalupa	4
    Zeman	9
    Åberg	2

The entries are in a B+ tree of checksummed pages, whose branch keys guide a search to the right
page. A repair has four stages. It saves each step in a journal before it overwrites any page, and
readers take their turns between steps.

1. It finds the longest sequence of entries that's still in order, and any names that become equal.
2. It lifts the other entries into a holding area, which can be searched by either set of rules.
3. It replaces the branch keys that the new rules would misread, and then switches to those rules.
4. It reinserts the lifted entries.

## Writing rules
The rules are a table in a text file. Each line has a letter and its weight, which is a number for
each level. Names are compared by the first numbers of all their letters, then by the second, and so
on. They count as equal if all levels tie.

    a       10.1.1
    A       10.1.2           # It differs from a only at the third level.
    ch      85.1.1           # Several characters can be one letter. The longest match wins.
    ß       190.1.3 190.1.3  # One letter can count as several.
    \u{20}  0.0.0            # A 0 is skipped at its level, so spaces are ignored.

Every weight in a table has the same number of levels. Write a space, `#` or `\` by its code point.
A character that isn't listed sorts after all that are, by code point.

## Commands
Each command is `recollate INDEX COMMAND`, where INDEX is a folder.

| Command | What it does |
|-|-|
| `create RULES [--page-size N]` | Makes an empty index, which keeps its own copy of the rules |
| `add NAME VALUE`, `load [FILE]` | Adds an entry, or all or none of the lines `NAME<tab>VALUE` |
| `load [FILE] --update` | Reads the same lines, adds the new names and changes the values of the others |
| `set NAME VALUE`, `rename NAME NEW`, `delete NAME` | Changes the entry with exactly that name |
| `get NAME`, `list` | Prints the entry whose name counts as equal to NAME, or all of them in order |
| `equals RULES` | Prints a sheet of the entries whose names would be equal |
| `preview RULES [--decisions FILE]` | Prints the moves that a repair would make, and the names that would be equal |
| `repair [RULES] [--decisions FILE] [--step-size N] [--steps N]` | Changes the rules, or with none, finishes a repair. `--steps` pauses it |
| `status`, `rules` | Prints how far a repair has come, or the rules in force |
| `check` | Looks for damage in the tree's order and structure, as well as in its checksums |

A command exits with 1 if a name isn't found or a request is refused, 2 for bad input or a file that
can't be used, 3 if equal names need a decision, and 4 if the index is damaged.

Put `--` before a name that starts with a dash. If a NAME has a zero byte or is too long for a command
line, write `-` in its place, add `--stdin`, and give it on standard input. With any other NAME,
`--stdin` is refused. A VALUE or a NEW of `-` is always a plain dash, so use `load --update` for a
value that's too long.

## Deciding many equal names on a sheet
`equals` prints a sheet, with a line for each entry whose name would equal another's, and exits with 3
if there are any. The fields are GROUP, ACTION, NAME, NEW and VALUE, with tabs between them and no
escapes. This example starts again with a second index.

    $ recollate tmp/club create examples/old.rules
    $ recollate tmp/club load examples/names.tsv
    added 9 entries
    $ recollate tmp/club equals examples/new.rules
    1	keep	co-op		5
    1	keep	coop		6
    recollate: 1 group of names would count as equal: rename or delete all but one in each, or use other rules

Save the sheet, and change an ACTION from `keep` to `delete`, or to `rename` and fill in NEW. GROUP is
ignored, lines may come in any order, and an entry with no line is kept, so one line is enough here.

    $ printf '1\trename\tcoop\tcoop-farm\t6\n' > tmp/sheet.tsv
    $ recollate tmp/club repair examples/new.rules --decisions tmp/sheet.tsv
    decisions: 0 deleted, 1 renamed
    the repair is finished: 2 entries lifted out, 0 branch keys replaced

`preview` can try a sheet first. `repair` makes all the decisions as it begins, so if it's paused or
killed after that, finish it with `repair` alone. These checks run in order, and name the first line
at fault. If one fails, or names would still be equal (exit 3), no decision is made.

| Exit | A line is at fault if |
|-|-|
| 2 | It's malformed or blank, or repeats an earlier line's NAME |
| 1 | No entry has exactly its NAME and VALUE, or that entry is in no group |
| 1 | It deletes from a group whose other entries are all deleted too |
| 1 | By the rules in force, its NEW would equal another entry's name once all decisions are made. So entries may swap names, or take a deleted one's |

## Updating from a fresh export
`load --update` takes all of its lines or none. If a name is on several lines, the last one wins, and
an entry with no line stays. Each name is counted once, by comparing its final value with the one
that it had before.

    $ printf 'Horak\t40\nZeman\t90\nHorak\t41\n' | recollate tmp/people load --update
    0 added, 2 changed, 0 unchanged

Like `set`, it only changes an entry by its exact name. Another spelling that counts as equal is
refused, and so is any line during an unfinished repair.

## Restoring a backup
To restore a backup, replace the whole folder, as in `mv ix ix.old; mv backup ix`. If a writer's
folder or the file `pages` in it is replaced or removed before a commit begins, the writer commits
nothing more, and exits with 1. A commit that has already begun stays with the old folder, wherever
that's moved, so the command may succeed though the new index doesn't have its change.

Replacing only `pages`, or copying files into the folder, isn't safe during a commit. The commit may
write over a copy, or leave its `journal` beside the new pages, to be moved away by hand.

## Salvaging a damaged index
If any page is damaged, every command exits with 4, except `get`, `list` and `rules` with `--salvage`.
Those write nothing. They accept a file of the wrong size, and skip bad or missing pages, and a journal
that's damaged or was written for other pages. This example damages an index, and then rebuilds it.

    $ printf x >> tmp/club/pages
    $ recollate tmp/club list
    recollate: the index is damaged: the file isn't the size that its header gives
    $ recollate tmp/club rules --salvage > tmp/saved.rules
    $ recollate tmp/club list --salvage > tmp/saved.tsv
    $ recollate tmp/rebuilt create tmp/saved.rules
    $ recollate tmp/rebuilt load tmp/saved.tsv
    added 9 entries
    $ mv tmp/club tmp/club.damaged; mv tmp/rebuilt tmp/club

`list --salvage` prints every entry that it can reach, once each and in order, including those lifted
by an unfinished repair. If it skipped anything, it says "incomplete" and exits with 4, but what it
printed is still worth loading. `get` and `rules` exit with 0 if they reach their answer, and with 4
if damage blocks the way. If a repair was unfinished, run it again on the new index.

- An entry is lost if it's on a bad page, or below a bad branch. Where a long name or value makes a
  leaf take several pages, the entries after a bad one are lost too. A lifted entry has two copies,
  and either will do.
- Everything is lost if the catalog is bad. That's page 1, and with very small pages, maybe one more.
  If the root is bad, only lifted entries are left. A bad header loses nothing.
- The rules are lost if every copy is bad, so use your own file of them. Any lifted entries are then
  listed last, and `get` needs the exact spelling.
- The change in a journal that was skipped is lost. If it was half made, or a page has gone back to an
  older version, entries may be missing or have old values, and deleted ones may be back. Salvage
  can't tell that a page is old, so that alone doesn't make it exit with 4.

## Limits
- A table with many letters that start with the same character is slow, as with decomposed Korean.
- A last line needs no line end, so an export that's cut short can overwrite a value.
- Only a byte-order mark at the very start is dropped. If you join two exports, the second one's mark
  becomes part of a name.
- An empty file is a valid table of rules, and sorts every name by code point.
- The journal doesn't get the mode of `pages`, so it's the folder's mode that keeps an index private.
- A copy made of hard links isn't a backup, since pages are changed in place.

## Timings
Every command first reads through the whole file for damage, so even a `get` takes longer as the index
grows. A repair or a preview keeps all the names in memory, which took up to 280 MB for a million.
These times are for short names.

| Entries | Job | Time |
|-|-|-|
| 1,000,000 | A `get` | 5 ms, or 30 ms with the smallest pages |
| 1,000,000 | A repair that moves 7,000 | 0.5 s |
| 1,000,000 | A repair that reverses the alphabet | 7 s |
| 1,000,000 | A repair that scatters nearly all of them | 9 to 23 s |
| 1,000,000 | A sheet that renames them all | 8 s, and 550 MB of memory |
| 500,000 | A repair that moves 8,000, with a sheet of 20,000 lines | 0.8 s |
| 500,000 | A repair of Korean names | 15 s, or 120 s if they're decomposed |
| 500,000 | An update that changes every value | 3 s, or 9 s with the smallest or largest pages |
| 500,000 | The same update again | 1 to 3 s |

## What's proved, and what's only tested
**These are proved.** The ones about entries rely on two things that are only tested: that the tree
lists, finds, adds and removes the right entries, and that each command reads its input correctly,
passes all of it to the proved code and prints the result.
- A name is read by the longest letters in the table, and gets a sort key of their numbers, level by
  level. The quick comparison that searches use gives the same answer as comparing those keys.
- A repair's plan keeps entries that are in order under the new rules, and no other choice would lift
  out fewer. A preview's moves are the entries that this plan lifts.
- The names that are found to be equal are just those with the same key under the new rules, and a
  repair doesn't begin while there are any.
- A sheet only deletes or renames an entry if a line says so, and has that entry's exact name and
  value. It never deletes a whole group. Its decisions are only committed once they've all been made
  and the repair has begun.
- An update that succeeds handles each name once, with its last line's value, and counts it by what
  was found. It only replaces an entry with exactly that name. Its changes go in one commit, after
  every line has been accepted.
- Only a commit, or finishing one after a crash, changes what a file holds. A commit saves its journal
  before it touches the pages, and removes it only after it has synced them. `equals`, `preview`,
  `get`, `list` and `rules` write to no file.

**These are checked as the program runs.** It's proved that each check comes where this list says, but
that it catches what it should, and passes a sound index, is only tested.
- Before an existing index is used, except by salvage, every page after the header has to pass its
  checksum. The same check looks for a page that has gone back to an older version. Nothing can tell
  that a whole index has.
- Before a leftover journal is written to the pages, it has to match them.
- Before each commit, INDEX has to lead to the writer's own folder and `pages`.
- Before the switch to the new rules is committed, the whole tree has to be in order under them.

**These are only tested:**
- Rules are read correctly, and adding, changing and deleting entries never overwrites another one.
- A repair carries out its plan, even when it's resumed, and every entry can be found after each step.
  Generated rules and names are compared with a slow model of how they sort and how many must move.
- Nothing is lost or half made after a kill, a power cut or a disk failure, and commands can run at
  once. These tests use a simulated machine, and some also kill the built program.
- A good sheet or update is accepted, and a bad one is refused at the right line. Generated ones are
  compared with slow models.
- Salvage gives just the entries that sound pages lead to, after generated damage.
- A writer notices if another has changed the index meanwhile, or if its pages were overwritten.
- Long names and values cost about their own size, and the built program handles a million entries.

## Working on it
`stet test --scripts` runs the tests, `stet prove` proves the claims, and `stet prove --list-claims`
prints their exact words. NOTES.md has the rules that must always hold.

The code in src/ goes from main.stet and commands.stet down through the index, its trees and their
store to pages.stet and the journal. A module's tests are beside it. Those in src/scenes/ run whole
commands on a simulated machine, and the scripts in test/ run the built program.
