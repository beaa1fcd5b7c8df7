# Reviews

## 2027-01-08, of a47ae13
Three bugs, all with files that are damaged or replaced. None was found on a sound index that stays
where it is.

### What was tried, and held
- About 9,800 generated updates and 3,300 repairs with sheets, against a model written for this
  review. They had odd names, ties, swapped names, pages of 64 to 65,536 bytes and 9,000 real kills.
- Line ends, byte-order marks, names that look like options, a linked folder, and piping `list`,
  `rules` and `equals` back into the same index.
- 22 writers at once, a removed `writer.lock`, kills during a large update's commit, and a repair
  whose file couldn't grow.
- Half a million names: changing every value took 3 s, 12 s with a long shared prefix, and 14 s with
  the largest pages. Scattering them took 16 s, or 42 s with the largest pages, and reversing them
  beside a 50 MB value and a 2 MB name took 57 s. Also a table of 63,000 letters, and a sheet of half
  a million lines.

Power cuts, and indexes and journals from earlier versions, weren't tried.

### Bugs
Bugs 1 and 3 start each case from this index:

    recollate ix create examples/old.rules
    seq -f 'name%05g' 10000 | sed 's/$/\tvalue/' | recollate ix load

#### 1. `--salvage` gets nothing from a file that's cut short, and lists nothing if one leaf is bad
**Input:** either of these, and then `recollate ix list --salvage`.

    truncate -s -1 ix/pages                          # a
    LC_ALL=C sed -i s/name10000/Name10000/ ix/pages  # b

**Right answer:** the entries on the sound pages, which are 91 of the 92. README.md says that with
`--salvage`, "`get`, `list` and `rules` read what they can of a damaged index".

**What it did:** printed none of the 10,000 entries, and exited with 4.
- After a, it says "the file isn't the size that its header gives". So do `get name00001 --salvage`
  and `rules --salvage`, so no command gets anything out. It's the same if a byte is appended, though
  every page is then whole.
- After b, it says "page 91 fails its checksum". `get name00001 --salvage` works, but that only helps
  someone who still knows the names.

#### 2. A writer whose index is replaced puts its journal in the new index, which then can't be opened
**Input:** put another index in place, as when restoring a backup, while an update runs.

    recollate ix create examples/old.rules;  seq 1000000 | recollate ix load
    recollate new create examples/old.rules; recollate new load examples/names.tsv
    seq 1000000 | sed 's/$/\t2/' > fresh.tsv
    recollate ix load fresh.tsv --update &
    sleep 1; rm -r ix; mv new ix; recollate ix check; wait; recollate ix check

**Right answer:** the update fails without saying that it was made, and leaves the other index alone.
NOTES.md says that "safe in the journal" means that the change is made, and that readers see it.

**What it did:** the first `check` found the new index sound. Then the update exited with 2 and "the
change is safe in the journal", though it's in no index. From then on `check`, `add` and even
`list --salvage` exit with 4, "the journal was written for other pages than these", until the journal
is removed by hand. The advice to move the journal away while restoring doesn't help, since there
was none yet. `mv new/pages ix/pages` does the same. Each did so in 5 tries of 5.

If the old index is kept, by `mv ix ix.old; mv new ix`, it can be harmed too:
- Killing the update just after `ix/journal` appeared left both indexes damaged, in 10 tries of 10.
  `ix.old list --salvage` had a mix of old and new values, against rules 2 and 10. Moving `ix/journal`
  into `ix.old` by hand mended both.
- With a long repair in place of the update, and no kill, it printed "the repair is finished" and
  exited with 0, but `ix.old check` exited with 4, in 3 tries of 12.

#### 3. Commands accept a damaged index, and a repair begins on one that it can never finish
**Input:** case b above, and then `status` or `add aaa 1`. Or damage a free page:

    for i in 0 1 2 3 4 5 6 7 8 9; do echo "$i $((10 - i))"; done > down.rules
    recollate ix repair down.rules
    printf x | dd of=ix/pages bs=1 seek=$((112 * 4096 + 100)) conv=notrunc
    recollate ix preview examples/old.rules; recollate ix repair examples/old.rules

**Right answer:** exit 4, before anything is changed. README.md says that "every command first reads
through the file for damage", and NOTES.md that "each command checks the whole file".

**What it did:** `status`, `add` and `preview` exited with 0, with no warning. The repair began, lifted
1,000 entries, and exited with 4, "page 112 fails its checksum", as it does when it's run again. It
can't be canceled, so every change is now refused. `list` still has all the entries.

### For the owner to decide
These follow the rules as they're written, but could hurt a user.
- **An export that's cut short overwrites a value.** On the README's index,
  `printf 'Adams\t1\nBaker\t3\nChalupa' | recollate ix load --update` empties Chalupa's value, and
  exits with 0. Should an update refuse a last line that has no line end?
- **An empty file is a table of rules,** and so is examples/names.tsv. `repair` sorts the whole index
  by either, with no warning, and the index's copy of the old rules is gone.
- **The journal doesn't get the mode of `pages`.** After `chmod 600 ix/pages`, a commit wrote its
  entries to a journal of mode 644, which a kill left behind. Only the folder's mode or the umask
  keeps them private.
- **Two exports that are joined by `cat` keep the second one's byte-order mark,** as part of a name.
  An update then adds a name that looks just like the one that it was meant to change.
