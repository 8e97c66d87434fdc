#!/usr/bin/env python3
"""Checks that the unrenamed rows of random f-strings have just the names that Python's parser finds."""
import ast
import os
import random
import subprocess
import warnings
from pathlib import Path

rng = random.Random(1)
warnings.simplefilter("ignore")

# Most of these can also be a prefix, a conversion, a format, or part of a number or an escape.
NAMES = "a b f r s u N j e1 x1 _1 dagger é".split()
MARKS = [*"{{}}}()[]''::!.,=+#\\ \n0", "1.", "{{", "}}", "!r", "!=", "f'{", "}'", ":{", "\\N{dagger}", " or ", "lambda "]


def names_by_parser(literal):
    nodes = ast.walk(ast.parse(literal))
    return {getattr(node, field) for node in nodes for field in ("id", "attr", "arg") if hasattr(node, field)}


expected, lines, row = set(), [], 1
while len(lines) < 5000:
    jumble = "".join(rng.choices(NAMES + MARKS, k=rng.randint(4, 12)))
    literal = rng.choice(["f", "rf"]) + '"""{' + jumble + '}"""'
    try:
        expected |= {(row, name) for name in names_by_parser(literal) if name in NAMES}
    except SyntaxError:
        continue

    # Each line has its own operators, so its only copy is in the other file.
    lines.append((rng.choices("+-*/%&|^<>", k=len(NAMES)), literal))
    row += 1 + literal.count("\n")

os.mkdir("code")
for file, suffix in [("a.py", ""), ("b.py", "_new")]:
    with open(f"code/{file}", "w", encoding="utf-8") as source:
        for operators, literal in lines:
            print(*(f"{name}{suffix} {operator}" for name, operator in zip(NAMES, operators)), literal, file=source)

    lines.reverse()  # This keeps each line a family of its own.

run = subprocess.run([os.environ["PROGRAM"], "-m", "20", "code"], capture_output=True, encoding="utf-8")
assert run.returncode == 0 and not run.stderr, run.stderr
rows = [line.split() for line in run.stdout.splitlines()]
found = {(int(row[0]), row[2]) for row in rows if row[1:2] == ["unrenamed"]}
source = Path("code/a.py").read_text("utf-8").splitlines()
assert found == expected, [(name, source[row - 1]) for row, name in sorted(found ^ expected)[:5]]
