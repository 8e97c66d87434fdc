#!/usr/bin/env python3
"""Checks the time and memory that a folder of forks takes: many copies of a module, each with its own edit.

They're compared with as many unedited copies. This builds the program, unless PROGRAM names one.
"""
import argparse
import inspect
import os
import random
import re
import subprocess
import tempfile
import time
from pathlib import Path

PROJECT = Path(__file__).resolve().parent.parent
COPY_COUNT = 400
MAX_MEGABYTES = 1000
SIMPLE_STATEMENT = re.compile(r" +(return |[\w.]+ = ).*\n")

if "PROGRAM" not in os.environ:
    subprocess.run(["stet", "build"], cwd=PROJECT, check=True)
program = os.environ.get("PROGRAM", PROJECT / "tmp/main")
rng = random.Random(1)


def search(sources):
    """Gives the seconds and the megabytes that it takes."""
    with tempfile.TemporaryDirectory() as folder:
        for number, source in enumerate(sources):
            Path(folder, f"{number}.py").write_text(source)

        started = time.monotonic()
        run = subprocess.Popen([program, folder], stdout=subprocess.DEVNULL)
        _, status, usage = os.wait4(run.pid, 0)
        assert status == 0, status
        return time.monotonic() - started, usage.ru_maxrss // 1024


def edited(lines, edits):
    """Puts one of `edits` in place of a random statement, for which `{}` stands."""
    at = rng.choice([at for at, line in enumerate(lines) if SIMPLE_STATEMENT.fullmatch(line)])
    edit = [re.match(" +", lines[at])[0] + line.format(lines[at].strip()) + "\n" for line in rng.choice(edits)]
    return "".join(lines[:at] + edit + lines[at + 1 :])


def added_line(lines):
    return edited(lines, [["print(1)", "{}"]])


def any_edit(lines):
    """Adds, rewrites or wraps a line, and renames a variable."""
    source = edited(lines, [["print(1)", "{}"], ["pass; {}"], ["if x:", "  {}"]])
    return re.sub(r"\bname\b", f"name{rng.randrange(9)}", source)


# argparse is made of a few classes, and inspect of many functions.
failures = 0
for module, forks in [(argparse, [added_line, any_edit]), (inspect, [any_edit])]:
    lines = Path(module.__file__).read_text().splitlines(keepends=True)
    usual_seconds, _ = search(["".join(lines)] * COPY_COUNT)
    for fork in forks:
        seconds, megabytes = search(fork(lines) for _ in range(COPY_COUNT))
        print(f"{module.__name__}, {fork.__name__}: {seconds:.0f} s and {megabytes} MB, against {usual_seconds:.0f} s unedited")
        failures += seconds > 2 * usual_seconds or megabytes >= MAX_MEGABYTES

if failures:
    raise SystemExit("The forks took too much time or memory.")
