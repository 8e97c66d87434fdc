#!/usr/bin/env python3
"""Checks that one long line takes about as long as the same code on many lines.

It's Python's tokenize that can be slow at this, so slow/newer_pythons.py runs it with other versions.
"""
import os
import subprocess
import tempfile
import time


def search(source, timeout=None):
    with tempfile.TemporaryDirectory(dir=".") as folder:
        with open(f"{folder}/data.py", "w", encoding="utf-8") as file:
            file.write(source)

        started = time.monotonic()
        run = subprocess.run([os.environ["PROGRAM"], folder], capture_output=True, text=True, timeout=timeout)
        assert run.returncode == 0 and run.stdout == "0 families of copies in 1 file.\n", run
        return time.monotonic() - started


def check(shape, items):
    limit = 5 * search("DATA = [" + "\n".join(items) + "]\n")
    try:
        search("DATA = [" + "".join(items) + "]\n", limit)
    except subprocess.TimeoutExpired:
        raise SystemExit(f"{shape}: took over five times as long on one line")


check("numbers", [f"{n}, " for n in range(100_000, 350_000)])
