#!/usr/bin/env python3
"""Damages and replaces real indexes, under the built program."""
import fcntl
import os
import shutil
import subprocess
import time
from pathlib import Path

PROGRAM = os.environ["PROGRAM"]
LINES = [f"name{number:05}\tvalue\n" for number in range(1, 10_001)]


def run(*arguments, input=None, exit_code=0, complaint=""):
    done = subprocess.run([PROGRAM, *arguments], input=input, capture_output=True, text=True)
    assert done.returncode == exit_code and complaint in done.stderr, (arguments, done.returncode, done.stderr)
    return done.stdout


def load(index, lines, page_size=4096):
    shutil.rmtree(index, ignore_errors=True)
    run(index, "create", "plain", "--page-size", str(page_size))
    run(index, "load", input="".join(lines))


def salvage_and_rebuild():
    load("ix", LINES)
    pages = Path("ix/pages")
    sound = pages.read_bytes()
    outside_last_page = [line for line in LINES if line[:9].encode() not in sound[-4096:]]
    assert 9_700 < len(outside_last_page) < 10_000

    pages.write_bytes(sound + b"x")
    assert run("ix", "list", "--salvage") == "".join(LINES)
    for damaged in [sound[:-1], sound.replace(b"name10000", b"Name10000")]:
        pages.write_bytes(damaged)
        assert run("ix", "status", exit_code=4) == run("ix", "add", "a", "1", exit_code=4) == ""
        load("new", run("ix", "list", "--salvage", exit_code=4, complaint="incomplete"))
        assert run("new", "list") == "".join(outside_last_page)
        assert pages.read_bytes() == damaged


def a_lost_header():
    load("ix", LINES, page_size=65_536)
    with open("ix/pages", "r+b") as pages:
        pages.write(bytes(65_536))
    assert run("ix", "list", "--salvage", exit_code=4, complaint="incomplete") == "".join(LINES)


def replaced_during_a_repair(swap):
    load("ix", LINES)
    load("new", LINES[:5])
    repair = subprocess.Popen([PROGRAM, "ix", "repair", "down", "--step-size", "1"], stderr=subprocess.PIPE)
    try:
        while "no repair" in run("ix", "status"):
            assert repair.poll() is None
            time.sleep(0.01)

        # A reader's lock holds the repair between two of its commits.
        with open("ix/pages", "rb") as pages:
            fcntl.flock(pages, fcntl.LOCK_SH)
            subprocess.run(swap, shell=True, check=True)
        assert repair.wait() == 1 and b"replaced" in repair.stderr.read(), swap
    finally:
        repair.kill()

    if os.path.exists("ix"):
        assert run("ix", "list") == "".join(LINES[:5])


Path("plain").write_text("")
Path("down").write_text("".join(f"{digit} {10 - digit}\n" for digit in range(10)))
salvage_and_rebuild()
a_lost_header()
for swap in [
    "rm -r ix",
    "rm -r ix; mv new ix",
    "mv new/pages ix/pages",
    "cp new/pages ix/pages",
    "mv ix aside; mv new ix",
]:
    replaced_during_a_repair(swap)
run("aside", "check")
