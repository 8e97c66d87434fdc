#!/usr/bin/env python3
"""Runs the built program with a real pipe that nobody is reading."""
import os
import subprocess

reader, writer = os.pipe()
os.close(reader)
run = subprocess.run([os.environ["PROGRAM"], "."], stdout=writer, stderr=subprocess.PIPE, text=True)
assert run.returncode == 2 and "the report is incomplete" in run.stderr, run
