#!/usr/bin/env python3
"""Repairs and updates large indexes with the built program, and compares them with Python's own sorting."""
import bisect
import os
import random
import signal
import string
import subprocess
import time

from program import PROGRAM, load, run

ALPHABET = string.ascii_lowercase
rng = random.Random(1)
SHUFFLED = "".join(rng.sample(ALPHABET, len(ALPHABET)))


def write_rules(path, letters):
    with open(path, "w") as file:
        file.writelines(f"{letter} {at + 1}\n" for at, letter in enumerate(letters))


def as_lines(names):
    return "".join(f"{name}\t{name.upper()}\n" for name in names)


def random_names(count):
    names = {}
    while len(names) < count:
        names["".join(rng.choices(ALPHABET, k=rng.randint(3, 12)))] = None
    return list(names)


def fewest_moves(names, new_key):
    tops = []
    for key in map(new_key, sorted(names)):
        at = bisect.bisect_left(tops, key)
        tops[at : at + 1] = [key]
    return len(names) - len(tops)


def expect_repaired(index, names, new_key):
    assert run(index, "list") == as_lines(sorted(names, key=new_key))
    assert run(index, "check") == f"the index is sound, and has {len(names):,} entries\n"


def ch_last(name):
    return name.replace("ch", "~")


def shuffled(name):
    return name.translate(str.maketrans(SHUFFLED, ALPHABET))


def a_million_entries():
    names = random_names(1_000_000)
    fewest = fewest_moves(names, ch_last)
    load("million", as_lines(names))
    assert run("million", "preview", "ch").endswith(f"\n{fewest:,} of 1,000,000 entries would move\n")
    assert f"finished: {fewest:,} entries lifted out" in run("million", "repair", "ch")
    expect_repaired("million", names, ch_last)


def a_sheet_of_20_000_lines():
    plain = random_names(490_000)
    doubled = sorted(plain[:10_000], key=ch_last)
    load("sheet", as_lines(plain + [name + "-" for name in doubled]))
    with open("ch") as rules, open("no_dashes", "w") as file:
        file.write(rules.read() + "- 0\n")

    rows = [line.split("\t") for line in run("sheet", "equals", "no_dashes", exit_code=3).splitlines()]
    assert rows == [
        [str(at + 1), "keep", name, "", name.upper()]
        for at, stem in enumerate(doubled)
        for name in (stem, stem + "-")
    ]

    # In each group, the second entry takes the first one's name.
    values = {name: name.upper() for name in plain}
    for at, name in enumerate(doubled):
        if at % 2:
            rows[2 * at][1] = "delete"
        else:
            rows[2 * at][1:4] = ["rename", name, "z" * 12 + name]
            values["z" * 12 + name] = name.upper()
        rows[2 * at + 1][1:4] = ["rename", name + "-", name]
        values[name] += "-"

    rng.shuffle(rows)
    with open("sheet.tsv", "w") as file:
        file.writelines("\t".join(row) + "\n" for row in rows)

    fewest = fewest_moves(values, ch_last)
    counts = "decisions: 5,000 deleted, 15,000 renamed\n"
    preview = run("sheet", "preview", "no_dashes", "--decisions", "sheet.tsv")
    assert preview.startswith(counts) and preview.endswith(f"\n{fewest:,} of 495,000 entries would move\n")
    repair = run("sheet", "repair", "no_dashes", "--decisions", "sheet.tsv")
    assert repair.startswith(f"{counts}the repair is finished: {fewest:,} entries lifted out")
    assert run("sheet", "list") == "".join(f"{name}\t{values[name]}\n" for name in sorted(values, key=ch_last))
    run("sheet", "check")


def a_fresh_export():
    names = random_names(510_000)
    load("export", as_lines(names[:470_000]))
    values = {name: name.upper() for name in names}
    values.update((name, name * rng.randrange(4)) for name in names[10_000:410_000])
    export = "".join(f"{name}\t{values[name]}\n" for name in rng.sample(names[10_000:], 500_000))

    for counts in ["40,000 added, 400,000 changed, 60,000 unchanged", "0 added, 0 changed, 500,000 unchanged"]:
        assert run("export", "load", "--update", input=export) == counts + "\n"
    assert run("export", "list") == "".join(f"{name}\t{values[name]}\n" for name in sorted(values))
    run("export", "check")


def names_larger_than_a_page():
    names = [name * rng.choice([1, 500, 20_000]) for name in random_names(200)]
    load("long", as_lines(names))
    run("long", "repair", "ch", "--step-size", "7")
    expect_repaired("long", names, ch_last)
    longest = max(names, key=len)
    assert run("long", "get", "-", "--stdin", input=longest) == as_lines([longest])


def one_long_entry():
    orders = [f"order{number:07}\tpaid\n" for number in range(1, 100_001)]
    write_rules("down", "9876543210")

    def sizes(index, lines):
        load(index, "".join(lines))
        loaded = os.path.getsize(f"{index}/pages")
        run(index, "repair", "down", "--step-size", "20000")
        run(index, "check")
        return loaded, os.path.getsize(f"{index}/pages")

    long = "0" * 5_000
    usual = sizes("usual", orders)
    for at, lines in enumerate([
        [f"order0000000\t{long}\n"] + orders[::-1],
        [f"order{long}\n"] + orders[::-1],
        [f"a1\t{long}\n", "a2\n"] + orders,
    ]):
        found = sizes(f"one_long_{at}", lines)
        assert all(size < 1.05 * limit for size, limit in zip(found, usual)), (at, found, usual)


def more_pages_than_the_cache_keeps():
    names = [name + "x" * 9_000 for name in random_names(1_500)]
    load("wide", as_lines(names), page_size=65_536)
    run("wide", "repair", "shuffled", "--step-size", "200")
    expect_repaired("wide", names, shuffled)


def kills_and_readers():
    names = random_names(30_000)
    fewest = fewest_moves(names, shuffled)
    load("killed", as_lines(names))

    # Steps of one entry are slow enough for the readers and the kill to meet a running repair.
    # Between kills, larger steps take the repair on through its phases.
    run("killed", "repair", "shuffled", "--steps", "0")
    phases = set()
    while True:
        command = [PROGRAM, "killed", "repair", "--step-size", "1", "--steps", "5000"]
        repair = subprocess.Popen(command, stdout=subprocess.DEVNULL)
        try:
            for name in rng.sample(names, 8):
                assert run("killed", "get", name) == as_lines([name])
            time.sleep(rng.random() / 50)
        finally:
            repair.kill()
        assert repair.wait() in (-signal.SIGKILL, 0)

        run("killed", "check")
        assert sorted(run("killed", "list").splitlines(True)) == sorted(as_lines(names).splitlines(True))
        status = run("killed", "status")
        if "no repair" in status:
            break
        phases.add(status.split()[5])
        if "reinserting" in status:
            assert f": {fewest:,} entries lifted out" in status
        run("killed", "repair", "--steps", "2")

    assert {"lifting", "reinserting"} <= phases, phases
    expect_repaired("killed", names, shuffled)


write_rules("plain", ALPHABET)
write_rules("ch", [*ALPHABET, "ch"])
write_rules("shuffled", SHUFFLED)
a_million_entries()
names_larger_than_a_page()
one_long_entry()
more_pages_than_the_cache_keeps()
kills_and_readers()
a_sheet_of_20_000_lines()
a_fresh_export()
