#!/usr/bin/env python3
"""Runs a real worker whose output goes wrong, in ways that the simulated machine can't show."""
import contextlib
import fcntl
import json
import os
import resource
import signal
import socket
import subprocess
import time

FILE_LIMIT = 1 << 20


def eventually(attempt):
    for _ in range(300):
        if result := attempt():
            return result
        time.sleep(0.1)
    raise AssertionError("gave up waiting")


def connect(folder):
    sender = socket.socket(socket.AF_UNIX)
    sender.settimeout(30)
    if sender.connect_ex(f"{folder}/socket") == 0:
        return sender
    sender.close()


def send(folder, **event):
    with eventually(lambda: connect(folder)) as sender:
        sender.sendall(json.dumps(event).encode() + b"\n")
        return sender.makefile().readline()


@contextlib.contextmanager
def running(folder, *arguments, **options):
    worker = subprocess.Popen([os.environ["PROGRAM"], "run", folder, *arguments], **options)
    try:
        yield worker
    finally:
        worker.kill()
        worker.wait()


def numbers_in(lines):
    numbers = []
    for line in lines:
        with contextlib.suppress(ValueError):
            numbers.append(json.loads(line)["number"])
    return numbers


def limit_files():
    signal.signal(signal.SIGXFSZ, signal.SIG_IGN)
    resource.setrlimit(resource.RLIMIT_FSIZE, (FILE_LIMIT, FILE_LIMIT))


def a_notice_survives_a_log_that_fills_up_in_the_middle_of_it():
    with open("notices.log", "ab", buffering=0) as log:
        log.write(b"." * (FILE_LIMIT - 41) + b"\n")
        with running("full", stdout=log, stderr=subprocess.DEVNULL, preexec_fn=limit_files) as first:
            send("full", type="van_departing", van="V", liters=0, stops=[])
            assert first.wait(30) == 2 and os.path.getsize("notices.log") == FILE_LIMIT

        with running("full", stdout=log):
            send("full", type="van_departing", van="W", liters=0, stops=[])
            eventually(lambda: 2 in numbers_in(open("notices.log")))

    assert numbers_in(open("notices.log")) == [1, 2]


def so_does_one_that_the_worker_logs_itself():
    with open("own.log", "wb") as log:
        log.write(b"." * (FILE_LIMIT - 40))
    with running("own", "--log", "own.log", stderr=subprocess.DEVNULL, preexec_fn=limit_files) as first:
        send("own", type="van_departing", van="V", liters=0, stops=[])
        assert first.wait(30) == 2

    with running("own", "--log", "own.log", stdout=subprocess.PIPE) as second:
        send("own", type="van_departing", van="W", liters=0, stops=[])
        eventually(lambda: 2 in numbers_in(open("own.log")))
        second.terminate()
        assert second.wait(30) == 0 and second.stdout.read() == b""

    assert numbers_in(open("own.log")) == [1, 2]


def senders_are_served_while_nobody_reads_and_no_notice_is_dropped():
    with running("stalled", stdout=subprocess.PIPE, stderr=subprocess.PIPE) as worker:
        # Each of these notices fills the output, and each sender that dies mid-line is logged.
        for van in "UVW":
            send("stalled", type="van_departing", van=van * 100_000, liters=0, stops=[])
        for _ in range(3000):
            with eventually(lambda: connect("stalled")) as dying:
                dying.sendall(b'{"ty')

        assert "accepted" in send("stalled", type="time_passed")
        time.sleep(6)  # The runtime would have given up on an ordinary print by now.
        assert numbers_in(worker.stdout.readline() for _ in range(3)) == [1, 2, 3]


def senders_are_served_while_another_program_has_locked_the_log():
    with open("locked.log", "w") as log:
        fcntl.flock(log, fcntl.LOCK_EX)
        with running("locked", "--log", "locked.log"):
            assert "accepted" in send("locked", type="van_departing", van="V", liters=0, stops=[])
            assert os.path.getsize("locked.log") == 0
            fcntl.flock(log, fcntl.LOCK_UN)
            eventually(lambda: numbers_in(open("locked.log")) == [1])


a_notice_survives_a_log_that_fills_up_in_the_middle_of_it()
so_does_one_that_the_worker_logs_itself()
senders_are_served_while_nobody_reads_and_no_notice_is_dropped()
senders_are_served_while_another_program_has_locked_the_log()
