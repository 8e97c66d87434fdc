#!/usr/bin/env python3
"""Checks that one long line takes about as long as the same code on many lines.

It's Python's tokenize that can be slow at this, so slow/newer_pythons.py runs it with other versions.
"""
import random

from program import search

rng = random.Random(1)


def seconds_for(source, timeout=None):
    run = search([source], timeout=timeout)
    assert run.report == "0 families of copies in 1 file.\n", run
    return run.seconds


def check(shape, items):
    limit = 5 * seconds_for("DATA = [" + "\n".join(items) + "]\n")
    try:
        seconds_for("DATA = [" + "".join(items) + "]\n", limit)
    except TimeoutError:
        raise SystemExit(f"{shape}: took over five times as long on one line")


check("numbers", [f"{n}, " for n in range(100_000, 350_000)])

# Each kind of item by itself, and then a mix. Some have no blanks, some no commas and some no letters.
ITEMS = ["1.5e-7,", "a+", "1e+5*", "a.b.", "e-", "[],", "()", "'','',", "'a, #b' ", "'a'", "f'{a}',", "{'é':名},", "not "]
for item in ITEMS:
    check(item, [item] * (150_000 // len(item)))
check("a mix", rng.choices(ITEMS, k=30_000))
