#!/usr/bin/env python3
"""Tries the built program, $PROGRAM, with real processes and signals, in an empty folder."""
import os
import signal
import subprocess
import time
from pathlib import Path

KEY = "000102030405060708090a0b0c0d0e0f"


def start(*options):
    # The time limit only ends a run that a failed test has left behind.
    return subprocess.Popen(
        [os.environ["PROGRAM"], "run", "eth0", "eth1", "--for", "50s", *options],
        env={**os.environ, "FLOWSUP_KEY": KEY},
        stdout=subprocess.PIPE,
        text=True,
        start_new_session=True,
        preexec_fn=lambda: signal.signal(signal.SIGINT, signal.SIG_DFL),
    )


def wait_until(condition):
    deadline = time.monotonic() + 20
    while not (result := condition()):
        assert time.monotonic() < deadline, "timed out"
        time.sleep(0.02)
    return result


def proc_file(pid, name):
    try:
        return Path(f"/proc/{pid}/{name}").read_text()
    except (FileNotFoundError, ProcessLookupError):
        return ""


def child_on(supervisor, interface):
    for pid in filter(str.isdigit, os.listdir("/proc")):
        if f"\nPPid:\t{supervisor.pid}\n" in proc_file(pid, "status"):
            if proc_file(pid, "cmdline").endswith(f"--\0{interface}\0"):
                return int(pid)


def rows(report, title):
    table = report.split(f"\n{title}\n")[1].split("\n\n")[0]
    return [line.split() for line in table.splitlines()[1:]]


def saved_rows(title):
    return rows(Path("report").read_text(), title)


def a_killed_child_leaves_one_gap_and_ctrl_c_leaves_none():
    supervisor = start("--report", "report", "--save-every", "100ms")
    child = wait_until(lambda: child_on(supervisor, "eth0"))
    wait_until(lambda: all(int(row[3]) > 0 for row in saved_rows("Interfaces")))
    assert KEY not in proc_file(child, "cmdline") + proc_file(child, "environ")

    os.kill(child, signal.SIGKILL)
    wait_until(lambda: any(gap[-1] == "9" for gap in saved_rows("Gaps on eth0")))
    os.killpg(supervisor.pid, signal.SIGINT)  # A terminal signals the whole group.
    report, _ = supervisor.communicate(timeout=20)

    assert supervisor.returncode == 0 and report == Path("report").read_text()
    [[_, gap_start, gap_end, *cause]] = rows(report, "Gaps on eth0")
    assert gap_start < gap_end and " ".join(cause) == "killed by signal 9", report
    assert rows(report, "Gaps on eth1") == [], report


def a_suspended_supervisor_blames_no_child():
    # One wait only reads from 64 children, so it takes several to hear from all of the second lot.
    supervisors = [start(), start(*(f"eth{number}" for number in range(2, 250)))]
    wait_until(lambda: child_on(supervisors[0], "eth1") and child_on(supervisors[1], "eth249"))
    time.sleep(0.5)

    # The suspension is longer than a child may be silent.
    for sent, pause in [(signal.SIGSTOP, 11), (signal.SIGCONT, 0.5), (signal.SIGTERM, 0)]:
        for supervisor in supervisors:
            supervisor.send_signal(sent)
        time.sleep(pause)

    for supervisor, interfaces in zip(supervisors, [2, 250]):
        report, _ = supervisor.communicate(timeout=20)
        gaps = [int(row[5]) for row in rows(report, "Interfaces")]
        assert gaps == [0] * interfaces, f"{sum(gaps)} gaps on {len(gaps)} interfaces"


def a_suspended_child_is_no_jump_of_the_clock():
    supervisor = start("--report", "report", "--save-every", "100ms")
    child = wait_until(lambda: child_on(supervisor, "eth0"))
    wait_until(lambda: all(int(row[3]) > 0 for row in saved_rows("Interfaces")))
    os.kill(child, signal.SIGSTOP)
    time.sleep(2)
    os.kill(child, signal.SIGCONT)
    supervisor.terminate()
    report, _ = supervisor.communicate(timeout=20)
    assert supervisor.returncode == 0 and rows(report, "Gaps on eth0") == [], report


def a_busy_supervisor_still_hears_a_signal():
    supervisor = start("--packets", "100000", "--flows", "100000", "--rate", "1")
    wait_until(lambda: child_on(supervisor, "eth1"))
    time.sleep(2)
    supervisor.terminate()
    report, _ = supervisor.communicate(timeout=20)
    assert supervisor.returncode == 0 and len(rows(report, "Flows")) > 10_000


def a_killed_supervisor_leaves_no_child():
    supervisor = start()
    child = wait_until(lambda: child_on(supervisor, "eth1"))
    supervisor.kill()
    supervisor.wait()
    wait_until(lambda: proc_file(child, "cmdline") == "")


a_killed_child_leaves_one_gap_and_ctrl_c_leaves_none()
a_suspended_supervisor_blames_no_child()
a_suspended_child_is_no_jump_of_the_clock()
a_busy_supervisor_still_hears_a_signal()
a_killed_supervisor_leaves_no_child()
