"""Writes sources and runs the built program on them, for the scripts here and in slow/."""
import os
import subprocess
import tempfile
import threading
import time
from dataclasses import dataclass
from pathlib import Path


@dataclass
class Run:
    report: str | None  # None if it wasn't kept
    errors: str
    seconds: float
    megabytes: int  # the most memory that it held
    report_megabytes: int


def write_folder(folder, sources):
    """Names the sources 0.py, 1.py and so on."""
    os.makedirs(folder, exist_ok=True)
    for number, source in enumerate(sources):
        Path(folder, f"{number}.py").write_text(source, "utf-8")


def search_folder(folder, options=(), *, status=0, timeout=None, keeps_report=True):
    """Runs the program that PROGRAM names, which has to exit with `status`.

    After `timeout` seconds, this stops it and raises TimeoutError.
    """
    with tempfile.TemporaryFile() as report, tempfile.TemporaryFile() as errors:
        started = time.monotonic()
        process = subprocess.Popen([os.environ["PROGRAM"], *options, folder], stdout=report, stderr=errors)
        timer = threading.Timer(timeout, process.kill)
        timer.daemon = True
        timer.start()
        _, ending, usage = os.wait4(process.pid, 0)  # Popen's own wait doesn't give the memory.
        timer.cancel()
        seconds = time.monotonic() - started
        process.returncode = os.waitstatus_to_exitcode(ending)
        if timeout is not None and seconds >= timeout:
            raise TimeoutError

        run = Run(
            report=text_of(report) if keeps_report else None,
            errors=text_of(errors),
            seconds=seconds,
            megabytes=usage.ru_maxrss // 1024,
            report_megabytes=os.fstat(report.fileno()).st_size // 2**20,
        )

    assert process.returncode == status, (options, process.returncode, run.errors)
    return run


def search(sources, options=(), **how):
    """Does what search_folder does, in a temporary folder that has just these sources."""
    with tempfile.TemporaryDirectory() as folder:
        write_folder(folder, sources)
        return search_folder(folder, options, **how)


def text_of(file):
    file.seek(0)
    return file.read().decode()
