#!/usr/bin/env python3
"""Runs the built program on inputs that would take a pairwise search far too long."""
import os
import random

from program import search_folder, write_folder

rng = random.Random(1)


def passage(line_count):
    """Lines that don't repeat by chance. Every name starts with `v`."""
    operators = "+ - * / % & | ^ < >".split()
    return "".join(
        f"v{rng.randrange(50)} = v{rng.randrange(50)} {rng.choice(operators)} 1 {rng.choice(operators)} {n}\n"
        for n in range(line_count)
    )


def check(folder, sources, expected):
    write_folder(folder, sources)
    output = search_folder(folder).report
    headings = [line for line in output.splitlines() if line.startswith("Family")]
    assert headings == [f"Family 1: {expected}"], (folder, headings[:5])
    return [line.split() for line in output.splitlines()]


def check_places(folder, at, count, ending):
    """Every place's heading has to have this ending."""
    output = search_folder(folder, ["--at", at]).report
    headings = [line for line in output.splitlines() if line.startswith("Place")]
    assert len(headings) == count and all(line.endswith(ending) for line in headings), (at, len(headings), headings[:5])


def check_longest(folder, line_count):
    """The folder's one family has to be kept at this --min-lines, and left out at the next."""
    for min_lines, beginning in [(line_count, "Family 1: "), (line_count + 1, "0 families ")]:
        output = search_folder(folder, ["--min-lines", str(min_lines)]).report
        assert output.startswith(beginning), (folder, min_lines, output[:99])


long, short = passage(30_000), passage(20)
rows = check("long", [long, long.replace("v", "w")], "2 copies of 210,000 tokens")
names = dict.fromkeys(word for word in long.split() if word.startswith("v"))
assert [row[2:] for row in rows if row[1:2] == ["name"]] == [[name, name.replace("v", "w")] for name in names]

rows = check("many", [short.replace("v", f"v{n}_") for n in range(2000)], "2000 copies of 140 tokens")
assert [row[1] for row in rows[1:2001]] == sorted(f"{n}.py:1-20" for n in range(2000))

check("back_to_back", [short * 1000], "1000 copies of 140 tokens")
check("table", ["".join(f"T[{n}] = {n}\n" for n in range(9000))], "1000 copies of 54 tokens")
check("short_table", ["".join(f"T[{n}] = {n}\n" for n in range(26))], "2 copies of 54 tokens")

check_longest("long", 30_000)
check_longest("many", 20)

check_places("long", "0.py:1-99999", 1, "1.py:1, same, 210,000 tokens")
check_places("many", "7.py:10", 1999, ".py:10, same, 140 tokens")
check_places("back_to_back", "0.py:10010", 999, "0 tokens")

# Nine lines make a passage, so the eight on each side are too near to be places.
check_places("table", "0.py:4500", 9000 - 17, " tokens")

# Reading a named pipe would wait forever.
os.mkdir("pipe")
os.mkfifo("pipe/waiting.py")
check("pipe", [short, short], "2 copies of 140 tokens")
