#!/usr/bin/env python3
"""Tries the histories of the built program, $PROGRAM, with real files, in an empty folder."""
import os
import random
import resource
import subprocess
import time
from collections import Counter
from datetime import datetime, timedelta
from pathlib import Path

from helpers import KEY, PROGRAM, RUN, rows, running, wait_until

os.environ["FLOWSUP_KEY"] = KEY


def output(arguments):
    return subprocess.check_output([PROGRAM, *arguments.split()], text=True)


def refusal(arguments):
    result = subprocess.run([PROGRAM, *arguments.split()], capture_output=True, text=True)
    assert result.returncode == 2 and result.stdout == "", result
    return result.stderr


def wait_for_slices(path, count):
    wait_until(lambda: path.exists() and path.read_text().count("\nend\n") >= count)


def totals(report):
    figures = Counter()
    for *flow, packets, size in rows(report, "Flows"):
        figures.update({(*flow, "packets"): int(packets), (*flow, "bytes"): int(size)})
    return figures


def a_killed_run_frees_its_history_and_loses_nothing_that_was_saved():
    history, saved, before = Path("killed"), "", Counter()
    for _ in range(5):
        with running(f"{RUN} --history killed --save-every 10ms --crash-every 500ms --flows 2000"):
            wait_for_slices(history, saved.count("\nend\n") + 2)
            second = subprocess.run([PROGRAM, "run", "eth2", "--for", "1s", "--history", "killed"])
            assert second.returncode == 2
            assert totals(output("report killed")) > before
            time.sleep(random.random() / 5)

        text = history.read_text()
        assert text.startswith(saved) and KEY not in text
        saved = text[: text.rindex("\nend\n") + 5]
        before = totals(output("report killed"))

    last = output("run eth0 --history killed --for 300ms")
    assert totals(output("report killed")) == before + totals(last)


def a_save_that_stops_partway_is_made_up_for(recovers):
    history = Path(f"limited-{recovers}")
    arguments = f"{RUN} --history {history} --save-every 100ms --rate 1"
    with running(arguments, stderr=subprocess.PIPE) as run:
        wait_for_slices(history, 2)
        _, hard = resource.prlimit(run.pid, resource.RLIMIT_FSIZE)
        resource.prlimit(run.pid, resource.RLIMIT_FSIZE, (history.stat().st_size + 5000, hard))
        for _ in range(3):
            while "the history wasn't saved" not in (line := run.stderr.readline()):
                assert line, "the run has ended"

        saved = totals(output(f"report {history}"))
        if recovers:
            resource.prlimit(run.pid, resource.RLIMIT_FSIZE, (hard, hard))
        run.terminate()
        final, _ = run.communicate(timeout=20)

    assert run.returncode == (0 if recovers else 1)
    assert totals(output(f"report {history}")) == (totals(final) if recovers else saved)


def a_report_never_replaces_a_live_history_under_any_name():
    with running(f"{RUN} --history live --save-every 50ms") as run:
        wait_for_slices(Path("live"), 2)
        os.symlink("live", "live-symbolic")
        os.link("live", "live-hard")
        for name in ["live", "live-symbolic", "live-hard"]:
            assert "is a history" in refusal(f"run eth2 --for 1ms --report {name}")
        run.terminate()
        final, _ = run.communicate(timeout=20)

    assert run.returncode == 0 and totals(output("report live")) == totals(final)

    # A report file that's a pipe mustn't be read.
    assert output("run eth0 --for 1ms --report /dev/stdout").startswith("Interim report")


def a_large_history_slows_no_run_and_fills_no_memory():
    output("run eth0 --history large --for 1ms")
    first_line = Path("large").read_text().splitlines()[0]
    start = datetime(2020, 1, 1)
    stamps = [f"{start + timedelta(seconds=5 * n):%Y-%m-%dT%H:%M:%S}.000Z" for n in range(20_001)]
    with open("large", "w") as file:
        print(first_line, file=file)
        for n in range(20_000):
            print("slice eth0", stamps[n], stamps[n + 1], file=file)
            file.writelines(f"tcp 10.0.0.1:{n} 192.0.2.1:{port} 1 60\n" for port in range(150))
            print("end", file=file)

    assert Path("large").stat().st_size > 100_000_000
    command = [PROGRAM, "report", "large", "--from", stamps[9000], "--to", stamps[9002]]
    with subprocess.Popen(command, stdout=subprocess.PIPE, text=True) as process:
        assert sum(totals(process.stdout.read()).values()) == 2 * 150 * 61
        _, status, usage = os.wait4(process.pid, 0)
    assert status == 0 and usage.ru_maxrss < 50_000, f"{usage.ru_maxrss} KB"

    # The copy has just the last slice, so it's only found at the end of the original.
    Path("trimmed").write_text(f"{first_line}\nslice eth0 {stamps[-2]} {stamps[-1]}\nend\n")
    message = refusal(f"report trimmed large --to {stamps[1]}")
    assert "trimmed" in message and "large" in message

    size = Path("large").stat().st_size
    with running(f"{RUN} --history large --save-every 100ms") as run:
        wait_until(lambda: Path("large").stat().st_size > size)
        bytes_read = int(Path(f"/proc/{run.pid}/io").read_text().split()[1])
    assert bytes_read < 3_000_000, bytes_read


def a_year_of_files_needs_little_memory_and_few_descriptors():
    output("run eth0 --history today --for 1ms")
    first_line = Path("today").read_text().splitlines()[0]
    Path("archive").mkdir()
    days = [f"{datetime(2020, 1, 1) + timedelta(days=n):%Y-%m-%d}" for n in range(366)]
    for n, day in enumerate(days):
        with open(f"archive/{day}", "w") as file:
            print(first_line, file=file)
            print(f"slice eth0 {day}T00:00:02.000Z {day}T23:59:59.000Z", file=file)
            file.writelines(f"tcp 10.0.0.1:{n} 192.0.2.1:{port} 1 60\n" for port in range(8000))
            print("end", file=file)

    os.symlink(days[100], "archive/symbolic")
    os.link(f"archive/{days[101]}", "archive/hard")
    Path("archive/empty").touch()
    files = sorted(Path("archive").iterdir(), reverse=True)
    assert sum(file.stat().st_size for file in files) > 100_000_000
    window = ["--from", f"{days[100]}T00:00:02Z", "--to", f"{days[101]}T23:59:59Z"]
    with running(f"{RUN} --history today --save-every 10ms"):
        wait_for_slices(Path("today"), 4)
        with subprocess.Popen(
            [PROGRAM, "report", *files, "today", *window, "--interface", "eth0"],
            stdout=subprocess.PIPE,
            text=True,
            preexec_fn=lambda: resource.setrlimit(resource.RLIMIT_NOFILE, (64, 64)),
        ) as process:
            report = process.stdout.read()
            _, status, usage = os.wait4(process.pid, 0)

    assert status == 0 and usage.ru_maxrss < 50_000, f"{usage.ru_maxrss} KB"
    assert sum(totals(report).values()) == 2 * 8000 * 61
    gaps = report.split("\nGaps on eth0\n")[1].splitlines()[1:]
    assert gaps == [f"eth0       {days[100]}T23:59:59.000Z  {days[101]}T00:00:02.000Z  not recorded"]


a_killed_run_frees_its_history_and_loses_nothing_that_was_saved()
a_save_that_stops_partway_is_made_up_for(recovers=True)
a_save_that_stops_partway_is_made_up_for(recovers=False)
a_report_never_replaces_a_live_history_under_any_name()
a_large_history_slows_no_run_and_fills_no_memory()
a_year_of_files_needs_little_memory_and_few_descriptors()
