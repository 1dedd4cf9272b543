#!/usr/bin/env python3
"""Tries the built program, $PROGRAM, with a standard error that isn't read, in an empty folder."""
import os
import re
import socket
import time
from concurrent.futures import ThreadPoolExecutor
from contextlib import suppress
from datetime import datetime
from pathlib import Path

from helpers import names, running, wait_until


def spans(report):
    """Returns how many seconds lie between each interface's `from` and `until`."""
    rows = re.findall(r"^\S+ +(\S+Z) +(\S+Z) +\d+ +\d+ +\d+$", report, re.MULTILINE)
    times = [[datetime.fromisoformat(stamp[:-1]) for stamp in row] for row in rows]
    return [(until - start).total_seconds() for start, until in times]


def socket_pair():
    return [end.detach() for end in socket.socketpair()]


def filled(make_stream):
    """Returns the two ends of a pipe or a socket that has no room for another byte."""
    reader, writer = make_stream()
    os.set_blocking(writer, False)
    with suppress(BlockingIOError):
        while True:
            os.write(writer, b"\n")
    os.set_blocking(writer, True)
    return reader, writer


def assert_logs_each_gap(log, report):
    """Each gap has a line for its start and then one for its end, in the report's order."""
    expected = []
    gaps = re.findall(r"^(eth\d+) +(\S+Z) +(\S+Z) +(exited .*)$", report, re.MULTILINE)
    for interface, start, end, cause in gaps:
        expected.append(f"{interface}: gap from {start}: exited with code 70")
        if not cause.endswith("(still down)"):
            expected.append(f"{interface}: gap from {start} ended at {end}")

    by_interface = sorted(log.strip().splitlines(), key=lambda line: int(line.split(":")[0][3:]))
    assert len(gaps) > 10 and by_interface == expected, log + report


def every_way_of_ending_keeps_its_exit_code_and_its_message(make_stream):
    for arguments, key, output, code, message in [
        ("run eth0 --report missing/flows.txt --for 1s", "", os.devnull, 2, "saved"),
        ("run eth0 --report logs --for 1s", "", os.devnull, 2, "folder"),
        ("run eth0 eth1 eth0 --for 1s", "", os.devnull, 2, "twice"),
        ("run eth0", "secret", os.devnull, 2, "FLOWSUP_KEY"),
        ("run eth0 --for 1ms", "", "/dev/full", 1, "printed"),
        ("capture eth0", "", os.devnull, 1, "setup"),
    ]:
        options = dict(env={**os.environ, "FLOWSUP_KEY": key}, stdout=os.open(output, os.O_WRONLY))
        with running(arguments, stderr=filled(make_stream)[1], **options) as process:
            assert process.wait(timeout=5) == code, arguments

        reader, writer = make_stream()
        with running(arguments, stderr=writer, **options) as process:
            assert process.wait(timeout=5) == code, arguments
        os.close(writer)
        assert message in open(reader).read(), arguments


def restarts_saves_and_signals_go_on_while_the_log_is_full(make_stream):
    file = Path(make_stream.__name__)
    arguments = f"run {names(0, 5)} --crash-every 200ms --report {file} --save-every 100ms"
    with running(arguments, stderr=filled(make_stream)[1]) as supervisor:
        wait_until(lambda: file.exists() and file.read_text().count("code 70\n") > 20)
        supervisor.terminate()
        report, _ = supervisor.communicate(timeout=5)
    assert supervisor.returncode == 0 and report == file.read_text()
    assert report.startswith("Final report") and re.search("^tcp ", report, re.MULTILINE)


def a_log_that_is_read_again_gets_what_it_missed(make_stream):
    reader, writer = filled(make_stream)
    arguments = f"run {names(0, 10)} --crash-every 200ms --for 3s"
    with ThreadPoolExecutor() as pool, running(arguments, stderr=writer) as supervisor:
        os.close(writer)
        time.sleep(1.5)
        log = pool.submit(open(reader).read)
        report, _ = supervisor.communicate(timeout=20)
    assert_logs_each_gap(log.result(), report)


def a_long_stall_drops_whole_lines_and_says_how_many(make_stream):
    # Long names make megabytes of lines, each of them more than a pipe has to take at once.
    interfaces = " ".join(name * 20_000 for name in "abcdefghijklmnopqrst")
    file = Path(f"long_{make_stream.__name__}")
    reader, writer = make_stream()
    arguments = f"run {interfaces} --crash-every 1ms --report {file} --save-every 500ms"
    with ThreadPoolExecutor() as pool, running(arguments, stderr=writer) as supervisor:
        os.close(writer)
        wait_until(lambda: file.exists() and file.read_text().count("code 70") >= 60)
        log = pool.submit(open(reader).read)
        time.sleep(1)
        supervisor.terminate()
        report, _ = supervisor.communicate(timeout=20)

    text = log.result()
    [dropped] = re.findall(r"(?m)^flowsup: the log was full, and dropped (\d+) lines$", text)
    whole = re.findall(r"(?m)^[a-t]{20000}: gap from \S+Z(?:: exited .* 70| ended at \S+Z)$", text)
    assert len(whole) + 1 == text.count("\n")
    assert len(whole) + int(dropped) == 2 * report.count("code 70") - report.count("(still down)")


def a_file_that_is_shared_with_the_report_gets_all_of_both():
    arguments = f"run {names(0, 10)} --crash-every 200ms --for 2s"
    with open("both", "w") as file, running(arguments, stdout=file, stderr=file) as supervisor:
        assert supervisor.wait(timeout=20) == 0
    log, report = Path("both").read_text().split("Final report")
    assert_logs_each_gap(log, report)


def restarts_go_on_once_an_unread_pipe_has_filled():
    _, writer = os.pipe()
    with running(f"run {names(0, 50)} --crash-every 500ms --for 15s", stderr=writer) as supervisor:
        report, _ = supervisor.communicate(timeout=25)
    assert supervisor.returncode == 0

    # The pipe is full after about 7 s, and has room for the lines of about 450 gaps.
    assert len(spans(report)) == 50 and sorted(spans(report))[25] > 12, report
    assert report.count("exited with code 70") > 600


os.mkdir("logs")
for kind in [os.pipe, socket_pair]:
    every_way_of_ending_keeps_its_exit_code_and_its_message(kind)
    restarts_saves_and_signals_go_on_while_the_log_is_full(kind)
    a_log_that_is_read_again_gets_what_it_missed(kind)
    a_long_stall_drops_whole_lines_and_says_how_many(kind)
a_file_that_is_shared_with_the_report_gets_all_of_both()
restarts_go_on_once_an_unread_pipe_has_filled()
