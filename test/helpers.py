"""What the scripts in this folder share."""
import os
import subprocess
import time
from contextlib import contextmanager

PROGRAM = os.environ["PROGRAM"]
KEY = "000102030405060708090a0b0c0d0e0f"

# The time limit only ends a run that a killed script has left behind.
RUN = "run eth0 eth1 --for 50s"


@contextmanager
def running(arguments, stdout=subprocess.PIPE, **options):
    """Starts the program, and kills it at the end of the block. The options are Popen's."""
    command = [PROGRAM, *arguments.split()]
    with subprocess.Popen(
        command, stdin=subprocess.DEVNULL, stdout=stdout, text=True, **options
    ) as process:
        try:
            yield process
        finally:
            process.kill()


def wait_until(condition):
    """Returns the condition's first true result."""
    deadline = time.monotonic() + 20
    while not (result := condition()):
        assert time.monotonic() < deadline, "timed out"
        time.sleep(0.02)
    return result


def names(start, end):
    return " ".join(f"eth{number}" for number in range(start, end))


def rows(report, title):
    """Returns the words of each row of a report's table, without its headings."""
    table = report.split(f"\n{title}\n")[1].split("\n\n")[0]
    return [line.split() for line in table.splitlines()[1:]]
