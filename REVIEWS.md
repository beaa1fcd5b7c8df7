# Reviews

## 2027-01-08, of a47ae13
Three bugs, all with files that are damaged or replaced. None was found on a sound index that stays
where it is.

### What was tried, and held
- About 9,800 generated updates and 3,300 repairs with sheets, against a model written for this
  review. They had odd names, ties, swapped names, pages of 64 to 65,536 bytes and 9,000 real kills.
- Line ends, byte-order marks, names that look like options, a linked folder, and piping `list`,
  `rules` and `equals` back into the same index.
- 22 writers at once, a removed `writer.lock`, kills during a large update's commit, and a repair
  whose file couldn't grow.
- Half a million names: changing every value took 3 s, 12 s with a long shared prefix, and 14 s with
  the largest pages. Scattering them took 16 s, or 42 s with the largest pages, and reversing them
  beside a 50 MB value and a 2 MB name took 57 s. Also a table of 63,000 letters, and a sheet of half
  a million lines.

Power cuts, and indexes and journals from earlier versions, weren't tried.

### Bugs
Bugs 1 and 3 start each case from this index:

    recollate ix create examples/old.rules
    seq -f 'name%05g' 10000 | sed 's/$/\tvalue/' | recollate ix load

#### 1. `--salvage` gets nothing from a file that's cut short, and lists nothing if one leaf is bad
**Input:** either of these, and then `recollate ix list --salvage`.

    truncate -s -1 ix/pages                          # a
    LC_ALL=C sed -i s/name10000/Name10000/ ix/pages  # b

**Right answer:** the entries on the sound pages, which are 91 of the 92. README.md says that with
`--salvage`, "`get`, `list` and `rules` read what they can of a damaged index".

**What it did:** printed none of the 10,000 entries, and exited with 4.
- After a, it says "the file isn't the size that its header gives". So do `get name00001 --salvage`
  and `rules --salvage`, so no command gets anything out. It's the same if a byte is appended, though
  every page is then whole.
- After b, it says "page 91 fails its checksum". `get name00001 --salvage` works, but that only helps
  someone who still knows the names.

#### 2. A writer whose index is replaced puts its journal in the new index, which then can't be opened
**Input:** put another index in place, as when restoring a backup, while an update runs.

    recollate ix create examples/old.rules;  seq 1000000 | recollate ix load
    recollate new create examples/old.rules; recollate new load examples/names.tsv
    seq 1000000 | sed 's/$/\t2/' > fresh.tsv
    recollate ix load fresh.tsv --update &
    sleep 1; rm -r ix; mv new ix; recollate ix check; wait; recollate ix check

**Right answer:** the update fails without saying that it was made, and leaves the other index alone.
NOTES.md says that "safe in the journal" means that the change is made, and that readers see it.

**What it did:** the first `check` found the new index sound. Then the update exited with 2 and "the
change is safe in the journal", though it's in no index. From then on `check`, `add` and even
`list --salvage` exit with 4, "the journal was written for other pages than these", until the journal
is removed by hand. The advice to move the journal away while restoring doesn't help, since there
was none yet. `mv new/pages ix/pages` does the same. Each did so in 5 tries of 5.

If the old index is kept, by `mv ix ix.old; mv new ix`, it can be harmed too:
- Killing the update just after `ix/journal` appeared left both indexes damaged, in 10 tries of 10.
  `ix.old list --salvage` had a mix of old and new values, against rules 2 and 10. Moving `ix/journal`
  into `ix.old` by hand mended both.
- With a long repair in place of the update, and no kill, it printed "the repair is finished" and
  exited with 0, but `ix.old check` exited with 4, in 3 tries of 12.

#### 3. Commands accept a damaged index, and a repair begins on one that it can never finish
**Input:** case b above, and then `status` or `add aaa 1`. Or damage a free page:

    for i in 0 1 2 3 4 5 6 7 8 9; do echo "$i $((10 - i))"; done > down.rules
    recollate ix repair down.rules
    printf x | dd of=ix/pages bs=1 seek=$((112 * 4096 + 100)) conv=notrunc
    recollate ix preview examples/old.rules; recollate ix repair examples/old.rules

**Right answer:** exit 4, before anything is changed. README.md says that "every command first reads
through the file for damage", and NOTES.md that "each command checks the whole file".

**What it did:** `status`, `add` and `preview` exited with 0, with no warning. The repair began, lifted
1,000 entries, and exited with 4, "page 112 fails its checksum", as it does when it's run again. It
can't be canceled, so every change is now refused. `list` still has all the entries.

### For the owner to decide
These follow the rules as they're written, but could hurt a user.
- **An export that's cut short overwrites a value.** On the README's index,
  `printf 'Adams\t1\nBaker\t3\nChalupa' | recollate ix load --update` empties Chalupa's value, and
  exits with 0. Should an update refuse a last line that has no line end?
- **An empty file is a table of rules,** and so is examples/names.tsv. `repair` sorts the whole index
  by either, with no warning, and the index's copy of the old rules is gone.
- **The journal doesn't get the mode of `pages`.** After `chmod 600 ix/pages`, a commit wrote its
  entries to a journal of mode 644, which a kill left behind. Only the folder's mode or the umask
  keeps them private.
- **Two exports that are joined by `cat` keep the second one's byte-order mark,** as part of a name.
  An update then adds a name that looks just like the one that it was meant to change.

## 2027-01-08, a second review, of 1ae37c1
Two more bugs, both in what a sound index costs. No lost entry, wrong answer or panic was found. The
code is the same as in the first review, so its bugs 1 to 3 stand, and the numbers go on from there.

### What was tried, and held
- 17,600 imitated power cuts during `create`, `load`, updates and repairs: a real kill at each sync,
  after which a random part of the unsynced 512-byte sectors of `pages` was dropped. About half began
  from an index that a build of 876a4d1 or 5970a04 had made, and 4,200 had that build's journal too.
  Losing a change to the folder itself, such as a rename, wasn't imitated.
- A disk error at each of 407 system calls of an update, a `rename` and a repair with a sheet. Each
  left the change whole or unmade, and it was made whenever the message called it safe.
- 2,400 files with a flipped bit, a zeroed page or two swapped pages, from each phase of a repair.
  Every reading command gave the right answer or exited with 4, and `check` noticed each change.
- Closed and full standard streams, rules from a pipe or a link, folders that are named like commands
  or aren't UTF-8, a folder with a `journal` or `pages` of its own, and an index inside another.
  A `pages` that links out of its folder is refused.

### Bugs
#### 4. After one long value, each entry can take a whole page: 9 MB of lines make a 2 GB index
**Input:** an entry with a 5 KB value, and then an export that lists the newest name first.

    recollate ix create examples/old.rules
    recollate ix add order0000000 "$(printf %05000d 0)"
    seq -f 'order%07g' 500000 -1 1 | sed 's/$/\tpaid/' | recollate ix load --update

**Right answer:** about what the same lines cost in ascending order, which is 1.3 s, 150 MB of memory
and a file of 20 MB. NOTES.md says that a value has no limit on its size, and no order is asked for.

**What it did:** took 15 s and 4 GB of memory, and left a `pages` of 2,066,305,024 bytes. A `get` then
takes 0.44 s in place of 0.01 s, and the file never shrinks. Plain `load` does the same. With a value
of 3,000 bytes, the file is 39 MB. With `--page-size 65536` and a value of 70,000 bytes, just 30,000
lines took 3.8 GB of memory and made a 2 GB file. Half a million would need about 60 GB of memory at
that rate, so that wasn't run.

A repair can do it too, to an index that was loaded in ascending order:

    for i in 0 1 2 3 4 5 6 7 8 9; do echo "$i $((10 - i))"; done > down.rules
    recollate iy create examples/old.rules
    (printf 'a1\t%05000d\na2\n' 0; seq -f 'order%07g' 500000 | sed 's/$/\tpaid/') | recollate iy load
    recollate iy repair down.rules

The file grew from 20 MB to 2,087 MB, or to 59 MB with a value of 3,000 bytes. NOTES.md says that "a
repair needs room for two copies of the lifted entries", and that one that fills the disk keeps the
index read-only.

#### 5. A repair takes two minutes if many of the table's letters start with the same character
**Input:** Korean names in decomposed form (NFD), with a table that lists both spellings of each
syllable, as NOTES.md advises. This script writes the files:

    import random, unicodedata as u
    random.seed(1)
    S = [chr(c) for c in range(0xac00, 0xd7a4)]
    names = dict.fromkeys("".join(random.choices(S, k=3)) for _ in range(500000))
    for f in "NFC", "NFD":
        open(f + ".tsv", "w").writelines(u.normalize(f, n) + "\t1\n" for n in names)
    for f, order in ("a", S), ("b", sorted(S, key=lambda s: ord(s) % 588)):
        open(f + ".rules", "w").writelines(
            f"{t} {i + 1}.1.1\n" for i, s in enumerate(order) for t in (s, u.normalize("NFD", s)))

Then run `recollate ix create a.rules; recollate ix load NFD.tsv; recollate ix repair b.rules`.

**Right answer:** seconds. With NFC.tsv, which has the same names and needs the same moves, the repair
takes 15 s. README.md gives 23 s for scattering twice as many names.

**What it did:** took 120 s, during which changes have to wait. The result was reported as usual. On
a similar list, changing to the North Korean order of letters took 124 s, against 14 s. An update
that changes nothing took 22 s, against 4 s.

### For the owner to decide
- **`--stdin` is ignored for a VALUE or a NEW, and the dash is stored.**
  `echo long value | recollate ix set Adams - --stdin` overwrites Adams's value with `-`, and exits
  with 0. `rename Adams - --stdin` names the entry `-`. README.md only offers `--stdin` for NAME.
  Should it be refused when NAME isn't `-`?
- **`--salvage` gets nothing if the journal is damaged, or the header page's padding is,** though
  every entry's page is sound. `printf x > ix/journal` shows the first. A byte changed at offset 2,000
  of `pages` shows the second. Should the cure for bug 1 cover these too?
- **A copy that's made of hard links isn't a backup.** After `cp -al ix ix.bak`, a `delete` in `ix`
  deletes from `ix.bak` too, since pages are changed in place. Should README.md say how to back up?
