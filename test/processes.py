#!/usr/bin/env python3
"""Tries the built program, $PROGRAM, with real processes and signals, in an empty folder."""
import os
import signal
import time
from pathlib import Path

from helpers import KEY, RUN, names, rows, running, wait_until

os.environ["FLOWSUP_KEY"] = KEY


def proc_file(pid, name):
    try:
        return Path(f"/proc/{pid}/{name}").read_text()
    except (FileNotFoundError, ProcessLookupError):
        return ""


def child_on(supervisor, interface):
    for pid in filter(str.isdigit, os.listdir("/proc")):
        if f"\nPPid:\t{supervisor.pid}\n" in proc_file(pid, "status"):
            if proc_file(pid, "cmdline").endswith(f"--\0{interface}\0"):
                return int(pid)


def saved_rows(title):
    return rows(Path("report").read_text(), title)


def a_killed_child_leaves_one_gap_and_ctrl_c_leaves_none():
    # As at a terminal, the run has a process group of its own, and doesn't ignore Ctrl-C.
    with running(
        f"{RUN} --report report --save-every 100ms",
        start_new_session=True,
        preexec_fn=lambda: signal.signal(signal.SIGINT, signal.SIG_DFL),
    ) as supervisor:
        child = wait_until(lambda: child_on(supervisor, "eth0"))
        wait_until(lambda: all(int(row[3]) > 0 for row in saved_rows("Interfaces")))
        assert KEY not in proc_file(child, "cmdline") + proc_file(child, "environ")

        os.kill(child, signal.SIGKILL)
        wait_until(lambda: any(gap[-1] == "9" for gap in saved_rows("Gaps on eth0")))
        os.killpg(supervisor.pid, signal.SIGINT)  # A terminal signals the whole group.
        report, _ = supervisor.communicate(timeout=20)

    assert supervisor.returncode == 0 and report == Path("report").read_text()
    [[_, gap_start, gap_end, *cause]] = rows(report, "Gaps on eth0")
    assert gap_start < gap_end and " ".join(cause) == "killed by signal 9", report
    assert rows(report, "Gaps on eth1") == [], report


def a_suspended_supervisor_blames_no_child():
    # One wait only reads from 64 children, so it takes several to hear from all of the second lot.
    with running(RUN) as small, running(f"{RUN} {names(2, 250)}") as large:
        wait_until(lambda: child_on(small, "eth1") and child_on(large, "eth249"))
        time.sleep(0.5)

        # The suspension is longer than a child may be silent.
        for sent, pause in [(signal.SIGSTOP, 11), (signal.SIGCONT, 0.5), (signal.SIGTERM, 0)]:
            for supervisor in [small, large]:
                supervisor.send_signal(sent)
            time.sleep(pause)

        for supervisor, interfaces in [(small, 2), (large, 250)]:
            report, _ = supervisor.communicate(timeout=20)
            gaps = [int(row[5]) for row in rows(report, "Interfaces")]
            assert gaps == [0] * interfaces, f"{sum(gaps)} gaps on {len(gaps)} interfaces"


def a_suspended_child_is_no_jump_of_the_clock():
    with running(f"{RUN} --report report --save-every 100ms") as supervisor:
        child = wait_until(lambda: child_on(supervisor, "eth0"))
        wait_until(lambda: all(int(row[3]) > 0 for row in saved_rows("Interfaces")))
        os.kill(child, signal.SIGSTOP)
        time.sleep(2)
        os.kill(child, signal.SIGCONT)
        supervisor.terminate()
        report, _ = supervisor.communicate(timeout=20)
    assert supervisor.returncode == 0 and rows(report, "Gaps on eth0") == [], report


def a_busy_supervisor_still_hears_a_signal():
    with running(f"{RUN} --packets 100000 --flows 100000 --rate 1") as supervisor:
        wait_until(lambda: child_on(supervisor, "eth1"))
        time.sleep(2)
        supervisor.terminate()
        report, _ = supervisor.communicate(timeout=20)
    assert supervisor.returncode == 0 and len(rows(report, "Flows")) > 10_000


def a_killed_supervisor_leaves_no_child():
    with running(RUN) as supervisor:
        child = wait_until(lambda: child_on(supervisor, "eth1"))
        supervisor.kill()
        supervisor.wait()
        wait_until(lambda: proc_file(child, "cmdline") == "")


a_killed_child_leaves_one_gap_and_ctrl_c_leaves_none()
a_suspended_supervisor_blames_no_child()
a_suspended_child_is_no_jump_of_the_clock()
a_busy_supervisor_still_hears_a_signal()
a_killed_supervisor_leaves_no_child()
