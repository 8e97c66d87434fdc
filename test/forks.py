#!/usr/bin/env python3
"""Times forks of a script, with edits of every kind, against as many unedited copies.

slow/forks.py does so for real modules at full size, and checks their memory too.
"""
import random

from program import search

rng = random.Random(1)
COPY_COUNT = 160


def statement():
    return "v0 = " + "".join(f"v{rng.randrange(30)} {rng.choice('+-*/%&|^<>')} " for _ in range(15)) + "1\n"


def fork_of(lines):
    """Adds, removes or rewrites a line, and perhaps renames a variable."""
    at = rng.randrange(len(lines))
    edit = rng.choice([[statement(), lines[at]], [], [statement()]])
    return "".join(lines[:at] + edit + lines[at + 1 :]).replace("v7 ", rng.choice(["v7 ", "w "]))


lines = [statement() for _ in range(200)]
usual = search(["".join(lines)] * COPY_COUNT).seconds
forked = search([fork_of(lines) for _ in range(COPY_COUNT)]).seconds
assert forked < 2.5 * usual, f"the forks took {forked:.0f} s, and unedited copies {usual:.0f} s"
