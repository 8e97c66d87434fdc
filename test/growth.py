#!/usr/bin/env python3
"""Checks that the time of a search depends on how much code there is, and not on its shape.

Each shape is timed against ordinary code of the same size, so a slow machine makes no difference.
"""
import random
import time

from program import search

rng = random.Random(1)
LINE_COUNT = 60_000


def statement():
    return f"v{rng.randrange(3)} {rng.choice('= + - * / % & | ^ < >'.split())} 1\n"


started = time.monotonic()
search(["".join(statement() for _ in range(LINE_COUNT))])
limit = 5 * (time.monotonic() - started)


def check(shape, sources, status, ending, options=()):
    try:
        run = search(sources, options, status=status, timeout=limit)
    except TimeoutError:
        raise SystemExit(f"{shape}: took over five times as long as ordinary code")

    assert run.report.endswith(ending), (shape, run.report[-99:], run.errors)


check("an unclosed string", ['x = "' + '\\"a\\", ' * LINE_COUNT], 1, "0 families of copies in 0 files.\n")
check("a table", ["".join(f"C{n} = {n}\n" for n in range(LINE_COUNT))], 0, "1 family of copies in 1 file.\n")
check("one line", ["x = [" + "-a, 1, " * (LINE_COUNT // 2) + "]\n"], 0, "0 families of copies in 1 file.\n")
check("one name", ["का" * LINE_COUNT + " = 1\n"], 0, "0 families of copies in 1 file.\n")


def run_of(repeat, line_count):
    """Repeats some lines, and starts and stops partway through them."""
    skipped = rng.randrange(len(repeat))
    return "".join(repeat[(skipped + at) % len(repeat)] for at in range(line_count - rng.randrange(9)))


for period, file_count in [(1, 2), (2, 1), (3, 3), (7, 2)]:
    repeat = [statement() for _ in range(period)]
    sources = [f"import a\n{run_of(repeat, LINE_COUNT // file_count)}del a\n" for _ in range(file_count)]
    check(f"runs of {repeat}", sources, 0, f" of copies in {file_count} file{'s' * (file_count > 1)}.\n")

functions = "".join(f"def f{n}(a):\n    return {n}\n" for n in range(LINE_COUNT // 2))
check("a run of functions", [functions], 0, "1 family of copies in 1 file.\n")

links = "".join(f"C = '{n % 2}.example.org/the/same/long/path/{n:05}'\n" for n in range(LINE_COUNT))
check("values that look alike once they're cut", [links], 0, "1 family of copies in 1 file.\n", ["-m", "3"])

messages = [f'{name} = f"{"{b:{c}} " * LINE_COUNT}{{a}}"\n' for name in "ax"]
check("one f-string", messages, 0, "unrenamed  a   a\n\n1 family of copies in 2 files.\n", ["-m", "3"])

count = LINE_COUNT // 4
renames = ["".join(f"{name}{n}, f'{{v{n}}}', " for n in range(count)) for name in "vw"]
check("many unrenamed names", renames, 0, f"v{count - 1}  v{count - 1}\n\n1 family of copies in 2 files.\n")

before, after = ("".join(statement() for _ in range(LINE_COUNT // 8)) for _ in range(2))
copies = [before + middle + after for middle in ["del v0\n", "del v0\n", "pass\n", ""]]
check("long places of each kind", copies, 0, "3 places in 4 files.\n", ["--at", f"0.py:{LINE_COUNT // 8 + 1}"])
check("a long range", copies, 0, "3 places in 4 files.\n", ["--at", f"0.py:1-{LINE_COUNT // 8}"])

# Each line that's dropped from the start lets the passages take one more at their end.
uses = [statement()[2:] for _ in range(count)]
halves = ["".join(f"{name}{n}{use}" for n, use in enumerate(uses)) for name in "vw"]
clashing = [f"{halves[0]}pass\n{half}" for half in halves]
check("names that clash across a place", clashing, 0, "1 place in 2 files.\n", ["--at", f"0.py:{count + 1}"])
