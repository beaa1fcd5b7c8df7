#!/usr/bin/env python3
"""Runs the examples in README.md in order, with the built program, and compares what they print."""
import os
import re
import shutil
import subprocess
from pathlib import Path

from program import PROGRAM

PROJECT = Path(__file__).resolve().parent.parent

shutil.copytree(PROJECT / "examples", "examples")
os.mkdir("tmp")
os.symlink(PROGRAM, "tmp/recollate")
os.environ["PATH"] = f"{os.path.abspath('tmp')}:{os.environ['PATH']}"

# An example is an indented line that starts with $, and its output is the indented lines after it.
examples = re.findall(r"^    \$ (.*)\n((?:    [^$].*\n)*)", (PROJECT / "README.md").read_text("utf-8"), re.M)
assert examples
for command, shown in examples:
    done = subprocess.run(command, shell=True, stdout=subprocess.PIPE, stderr=subprocess.STDOUT, encoding="utf-8")
    assert done.stdout == re.sub(r"^    ", "", shown, flags=re.M), (command, done.stdout)
