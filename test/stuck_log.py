#!/usr/bin/env python3
"""Tries the built program, $PROGRAM, with a standard error that isn't read, in an empty folder."""
import os
import re
import subprocess
from contextlib import contextmanager
from datetime import datetime


@contextmanager
def running(arguments, stderr, stdout=subprocess.PIPE, **options):
    command = [os.environ["PROGRAM"], *arguments.split()]
    with subprocess.Popen(
        command, stdin=subprocess.DEVNULL, stdout=stdout, stderr=stderr, text=True, **options
    ) as process:
        try:
            yield process
        finally:
            process.kill()


def names(count):
    return " ".join(f"eth{number}" for number in range(count))


def spans(report):
    """Returns how many seconds lie between each interface's `from` and `until`."""
    rows = re.findall(r"^\S+ +(\S+Z) +(\S+Z) +\d+ +\d+ +\d+$", report, re.MULTILINE)
    times = [[datetime.fromisoformat(stamp[:-1]) for stamp in row] for row in rows]
    return [(until - start).total_seconds() for start, until in times]


def restarts_go_on_once_an_unread_pipe_has_filled():
    _, writer = os.pipe()
    with running(f"run {names(50)} --crash-every 500ms --for 15s", writer) as supervisor:
        report, _ = supervisor.communicate(timeout=25)
    assert supervisor.returncode == 0

    # The pipe is full after about 7 s, and has room for the lines of about 450 gaps.
    assert len(spans(report)) == 50 and sorted(spans(report))[25] > 12, report
    assert report.count("exited with code 70") > 600


restarts_go_on_once_an_unread_pipe_has_filled()
