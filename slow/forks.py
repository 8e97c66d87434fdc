#!/usr/bin/env python3
"""Checks the time and memory that a folder of forks takes: many copies of a module, each with its own edit.

They're compared with as many unedited copies. This builds the program, unless PROGRAM names one.
"""
import argparse
import os
import random
import re
import subprocess
import tempfile
import time
from pathlib import Path

PROJECT = Path(__file__).resolve().parent.parent
COPY_COUNT = 400
MAX_MEGABYTES = 1000

if "PROGRAM" not in os.environ:
    subprocess.run(["stet", "build"], cwd=PROJECT, check=True)
program = os.environ.get("PROGRAM", PROJECT / "tmp/main")
rng = random.Random(1)


def search(sources):
    """Gives the seconds and the megabytes that it takes."""
    with tempfile.TemporaryDirectory() as folder:
        for number, source in enumerate(sources):
            Path(folder, f"{number}.py").write_text(source)

        started = time.monotonic()
        run = subprocess.Popen([program, folder], stdout=subprocess.DEVNULL)
        _, status, usage = os.wait4(run.pid, 0)
        assert status == 0, status
        return time.monotonic() - started, usage.ru_maxrss // 1024


def with_added_line(lines):
    at = rng.choice([at for at, line in enumerate(lines) if re.match(r" +(return |[\w.]+ = )", line)])
    return "".join([*lines[:at], re.match(" +", lines[at])[0] + "print(1)\n", *lines[at:]])


lines = Path(argparse.__file__).read_text().splitlines(keepends=True)
usual_seconds, _ = search(["".join(lines)] * COPY_COUNT)
seconds, megabytes = search(with_added_line(lines) for _ in range(COPY_COUNT))
print(f"{seconds:.0f} s and {megabytes} MB, against {usual_seconds:.0f} s unedited")
if seconds > 2 * usual_seconds or megabytes >= MAX_MEGABYTES:
    raise SystemExit("The forks took too much time or memory.")
