#!/usr/bin/env python3
"""Checks that the built program saves just what it would print, and touches no other file.

The limits in package.stet read the command line for themselves, and main.tests runs without them.
So this tries every way that an equation can begin, with each spelling and order of the options.
"""
import itertools
import os
import subprocess
import tempfile
from pathlib import Path

SIGNS = ["", "+", "-", "--", "- ", "−", " -"]
FIRST_TERMS = ["x", "h", "t/2", "Q", "2x", ".5x", "(x + 1)", "[x + 1]"]
SPELLINGS = [["--out", "lesson"], ["-o", "lesson"], ["--out=lesson"]]
OTHER_OPTIONS = [[], ["--text"], ["--seconds", "8"], ["--decimal"]]


def run(arguments, files=None):
    """Runs in a folder with just these files. Returns the outcome, and the files afterward."""
    with tempfile.TemporaryDirectory(dir=".") as folder:
        for name, content in (files or {}).items():
            Path(folder, name).write_bytes(content)
        done = subprocess.run([os.environ["PROGRAM"], *arguments], cwd=folder, capture_output=True)
        after = {path.name: path.read_bytes() for path in Path(folder).iterdir()}
        return done, after


def expect_saved(arguments, lesson, files=None):
    done, after = run(arguments, files)
    assert (done.returncode, done.stdout, done.stderr) == (0, b"", b""), (arguments, done.stderr)
    assert after == {**(files or {}), "lesson": lesson}, (arguments, list(after))


def printed(*arguments):
    done, after = run(arguments)
    assert done.returncode == 0 and done.stdout and not after, arguments
    return done.stdout


endings = itertools.cycle([" + 2 = 4", "<4", "=4"])
for (sign, term), ending in zip(itertools.product(SIGNS, FIRST_TERMS), endings):
    equation = sign + term + ending
    for others in OTHER_OPTIONS:
        lesson = printed(*others, equation)
        for out in SPELLINGS:
            for order in set(itertools.permutations([(equation,), tuple(out), tuple(others)])):
                expect_saved([word for part in order for word in part], lesson)

for out in SPELLINGS:
    expect_saved([*out, "--", "-o = 4"], printed("--", "-o = 4"))

    # An argument that happens to name a file leaves it alone.
    bystanders = {"-x=4": b"kept", "8": b"kept", "lesson": b"old"}
    arguments = ["-x=4", "--seconds", "8"]
    expect_saved(arguments + out, printed(*arguments), bystanders)

    for refused, code in [("-x/0 = 4", 1), ("-(x = 4", 1), ("--x^2 = 4", 1), ("-o = 4", 2)]:
        for files in [{}, bystanders]:
            done, after = run([refused, *out], files)
            assert (done.returncode, done.stdout, after) == (code, b"", files), (refused, out)

done, after = run(["-[x + 1] = 4", "--out", "missing/lesson.svg"])
assert (done.returncode, done.stdout, after) == (3, b"", {}) and b"folder" in done.stderr, done
