#!/usr/bin/env python3
"""Damages and replaces real indexes, under the built program."""
import fcntl
import os
import subprocess
import time
from pathlib import Path

from program import PROGRAM, load, run

LINES = [f"name{number:05}\tvalue\n" for number in range(1, 10_001)]


def salvage_and_rebuild():
    load("ix", "".join(LINES))
    pages = Path("ix/pages")
    sound = pages.read_bytes()
    outside_last_page = [line for line in LINES if line[:9].encode() not in sound[-4096:]]
    assert 9_700 < len(outside_last_page) < 10_000

    pages.write_bytes(sound + b"x")
    assert run("ix", "list", "--salvage") == "".join(LINES)
    for damaged in [sound[:-1], sound.replace(b"name10000", b"Name10000")]:
        pages.write_bytes(damaged)
        assert run("ix", "status", exit_code=4) == run("ix", "add", "a", "1", exit_code=4) == ""
        load("new", run("ix", "list", "--salvage", exit_code=4, complaint="incomplete"))
        assert run("new", "list") == "".join(outside_last_page)
        assert pages.read_bytes() == damaged


def a_lost_header():
    load("ix", "".join(LINES), page_size=65_536)
    with open("ix/pages", "r+b") as pages:
        pages.write(bytes(65_536))
    assert run("ix", "list", "--salvage", exit_code=4, complaint="incomplete") == "".join(LINES)


def replaced_during_a_repair(swap):
    load("ix", "".join(LINES))
    load("new", "".join(LINES[:5]))
    repair = subprocess.Popen([PROGRAM, "ix", "repair", "down", "--step-size", "1"], stderr=subprocess.PIPE)
    try:
        while "no repair" in run("ix", "status"):
            assert repair.poll() is None
            time.sleep(0.01)

        # A reader's lock holds the repair between two of its commits.
        with open("ix/pages", "rb") as pages:
            fcntl.flock(pages, fcntl.LOCK_SH)
            subprocess.run(swap, shell=True, check=True)
        assert repair.wait() == 1 and b"replaced" in repair.stderr.read(), swap
    finally:
        repair.kill()

    if os.path.exists("ix"):
        assert run("ix", "list") == "".join(LINES[:5])


Path("plain").write_text("")
Path("down").write_text("".join(f"{digit} {10 - digit}\n" for digit in range(10)))
salvage_and_rebuild()
a_lost_header()
for swap in [
    "rm -r ix",
    "rm -r ix; mv new ix",
    "mv new/pages ix/pages",
    "cp new/pages ix/pages",
    "mv ix aside; mv new ix",
]:
    replaced_during_a_repair(swap)
run("aside", "check")
