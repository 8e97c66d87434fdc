#!/usr/bin/env python3
"""Runs `stet test --scripts` with each Python from 3.12 on that's on the PATH, or that pyenv has installed.

Those versions tokenize an f-string in parts, so they reach code in src/lexer/ that 3.11 never
does. This fails if the tests fail with any of them, or if there's none.
"""
import os
import re
import shutil
import subprocess
from pathlib import Path

PROJECT = Path(__file__).resolve().parent.parent
PROBE = "import sys; assert sys.version_info >= (3, 12); print(sys.version.split()[0], sys.executable)"


def candidates():
    folders = [Path(folder) for folder in os.get_exec_path()]
    if shutil.which("pyenv"):
        root = subprocess.check_output(["pyenv", "root"], text=True).strip()
        folders += sorted(Path(root).glob("versions/*/bin"))

    for folder in folders:
        for path in sorted(folder.glob("python3*")):
            if re.fullmatch(r"python3(\.\d+)?", path.name) and os.access(path, os.X_OK):
                yield path.absolute()


def newer_pythons():
    """Gives each one's version, by its real path. A shim for a version that isn't in use just fails."""
    found = {}
    for candidate in candidates():
        probe = subprocess.run([candidate, "-E", "-c", PROBE], capture_output=True, text=True)
        if probe.returncode == 0:
            version, path = probe.stdout.strip().split(" ", 1)
            found[os.path.realpath(path)] = version

    return found


pythons = newer_pythons()
if not pythons:
    raise SystemExit("Found no Python newer than 3.11, on the PATH or in pyenv.")

failed = []
for path, version in pythons.items():
    print(f"Trying Python {version} ({path})", flush=True)
    if subprocess.run(["stet", "test", "--scripts"], cwd=PROJECT, env=os.environ | {"PYTHON": path}).returncode != 0:
        failed.append(version)

print(f"Tried Python {', '.join(pythons.values())}.", flush=True)
if failed:
    raise SystemExit(f"The tests failed with {', '.join(failed)}.")
