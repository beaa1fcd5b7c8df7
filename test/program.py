"""Runs the built program, for the scripts in this folder."""
import os
import shutil
import subprocess

PROGRAM = os.environ["PROGRAM"]


def run(*arguments, input=None, exit_code=0, complaint=""):
    done = subprocess.run([PROGRAM, *arguments], input=input, capture_output=True, text=True)
    assert done.returncode == exit_code and complaint in done.stderr, (arguments, done.returncode, done.stderr)
    return done.stdout


def load(index, lines, page_size=4096):
    """Makes a new index from the text of some lines, with the rules in the file `plain`."""
    shutil.rmtree(index, ignore_errors=True)
    run(index, "create", "plain", "--page-size", str(page_size))
    run(index, "load", input=lines)
