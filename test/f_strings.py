#!/usr/bin/env python3
"""Checks that the unrenamed rows of random f-strings have just the names that Python's parser finds."""
import ast
import random
import warnings

from program import search

rng = random.Random(1)
warnings.simplefilter("ignore")

# Most of these can also be a prefix, a conversion, a format, or part of a number or an escape.
NAMES = "a b f r s u N j e1 x1 _1 dagger é".split()
MARKS = [*"{{}}}()[]''::!.,=+#\\ \n0", "1.", "{{", "}}", "!r", "!=", "f'{", "}'", ":{", "\\N{dagger}", " or ", "lambda "]


def names_by_parser(literal):
    nodes = ast.walk(ast.parse(literal))
    return {getattr(node, field) for node in nodes for field in ("id", "attr", "arg") if hasattr(node, field)}


expected, lines, row = set(), [], 1
while len(lines) < 5000:
    jumble = "".join(rng.choices(NAMES + MARKS, k=rng.randint(4, 12)))
    literal = rng.choice(["f", "rf"]) + '"""{' + jumble + '}"""'
    try:
        expected |= {(row, name) for name in names_by_parser(literal) if name in NAMES}
    except SyntaxError:
        continue

    # Each line has its own operators, so its only copy is in the other file.
    lines.append((rng.choices("+-*/%&|^<>", k=len(NAMES)), literal))
    row += 1 + literal.count("\n")


def source_of(lines, suffix):
    return "".join(
        "".join(f"{name}{suffix} {operator} " for name, operator in zip(NAMES, operators)) + literal + "\n"
        for operators, literal in lines
    )


# The reversal keeps each line a family of its own.
sources = [source_of(lines, ""), source_of(reversed(lines), "_new")]
run = search(sources, ["-m", "20"])
assert not run.errors, run.errors
rows = [line.split() for line in run.report.splitlines()]
found = {(int(row[0]), row[2]) for row in rows if row[1:2] == ["unrenamed"]}
source = sources[0].splitlines()
assert found == expected, [(name, source[row - 1]) for row, name in sorted(found ^ expected)[:5]]
