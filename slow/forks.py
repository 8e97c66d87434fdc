#!/usr/bin/env python3
"""Checks the time and memory that a folder of forks takes: many copies of a module, each with its own edit.

They're compared with as many unedited copies. This builds the program, unless PROGRAM names one.
"""
import argparse
import inspect
import os
import random
import re
import subprocess
import sys
from pathlib import Path

PROJECT = Path(__file__).resolve().parent.parent
sys.path.insert(0, str(PROJECT / "test"))
from program import search

COPY_COUNT = 400
MAX_MEGABYTES = 1000
HUGE_REPORT_MEGABYTES = 500
SIMPLE_STATEMENT = re.compile(r" +(return |[\w.]+ = ).*\n")

if "PROGRAM" not in os.environ:
    subprocess.run(["stet", "build"], cwd=PROJECT, check=True)
    os.environ["PROGRAM"] = str(PROJECT / "tmp/main")
rng = random.Random(1)


def edited(lines, edits):
    """Puts one of `edits` in place of a random statement, for which `{}` stands."""
    at = rng.choice([at for at, line in enumerate(lines) if SIMPLE_STATEMENT.fullmatch(line)])
    edit = [re.match(" +", lines[at])[0] + line.format(lines[at].strip()) + "\n" for line in rng.choice(edits)]
    return "".join(lines[:at] + edit + lines[at + 1 :])


def added_line(lines):
    return edited(lines, [["print(1)", "{}"]])


def any_edit(lines):
    """Adds, rewrites or wraps a line, and renames a variable."""
    source = edited(lines, [["print(1)", "{}"], ["pass; {}"], ["if x:", "  {}"]])
    return re.sub(r"\bname\b", f"name{rng.randrange(9)}", source)


def check(module, forks):
    lines = Path(module.__file__).read_text().splitlines(keepends=True)
    usual_seconds = search(["".join(lines)] * COPY_COUNT, keeps_report=False).seconds
    print(f"{module.__name__}, unedited: {usual_seconds:.0f} s")
    for fork in forks:
        run = search((fork(lines) for _ in range(COPY_COUNT)), keeps_report=False)
        seconds, megabytes, printed = run.seconds, run.megabytes, run.report_megabytes
        print(f"{module.__name__}, {fork.__name__}: {seconds:.0f} s and {megabytes} MB, for a report of {printed} MB")
        if printed < HUGE_REPORT_MEGABYTES:
            yield seconds <= 2 * usual_seconds and megabytes < MAX_MEGABYTES
        else:
            # Such a report takes its own time to lay out, and is held in memory with room to grow.
            yield seconds <= 4 * usual_seconds and megabytes < MAX_MEGABYTES + 2 * printed


# argparse is made of a few classes, and inspect of many functions.
if not all([*check(argparse, [added_line, any_edit]), *check(inspect, [added_line, any_edit])]):
    raise SystemExit("The forks took too much time or memory.")
