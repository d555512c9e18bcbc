#!/usr/bin/env python3
# Suspends the built program and then kills it, as Ctrl-Z and `kill %1` do.
import contextlib
import os
import signal
import threading
import time
from concurrent.futures import ThreadPoolExecutor

from scripted import Gateway


def suspend(process):
    process.send_signal(signal.SIGSTOP)
    os.waitid(os.P_PID, process.pid, os.WSTOPPED)


def drain(pipe):
    os.set_blocking(pipe.fileno(), False)
    with contextlib.suppress(BlockingIOError):
        os.read(pipe.fileno(), 1 << 16)
    os.set_blocking(pipe.fileno(), True)


# The program has to end by the signal, and send and log nothing more. Returns what it prints.
def kill_after(seconds, gateway, process):
    time.sleep(seconds)
    heard = gateway.heard()
    drain(process.stdout)
    drain(process.stderr)
    process.send_signal(signal.SIGTERM)
    process.send_signal(signal.SIGCONT)
    assert process.wait(60) == -signal.SIGTERM
    time.sleep(0.2)
    assert gateway.heard() == heard, (process.args, heard, gateway.heard()[len(heard) :])
    logged = process.stderr.read()
    assert logged == "", (process.args, heard, logged)
    return process.stdout.read().splitlines()


def start(gateway, lines, *options):
    process = gateway.start(*options, "-")
    process.stdin.write(lines)
    process.stdin.close()
    return process


def between_rounds():
    with Gateway(lambda request: request.reply()) as gateway:
        process = start(gateway, "A\nB\n", "--rounds", "2", "--pause", "2s")
        report = [process.stdout.readline() for _ in range(4)]
        assert report[-1] == "2 weighed (2 paired, 0 reused), 0 failed\n", report
        time.sleep(0.1)
        suspend(process)
        printed = kill_after(3, gateway, process)
        assert printed == [], printed


def between_polls(lines, *options):
    is_pending = threading.Event()

    def script(request):
        request.reply(202 if request.route == "confirmation" else 200)
        if request.route == "confirmation":
            is_pending.set()

    with Gateway(script) as gateway:
        process = start(gateway, lines, *options)
        assert is_pending.wait(60)
        time.sleep(0.1)
        suspend(process)
        assert "FAILED: the run was interrupted" in kill_after(1, gateway, process)[0]


# Each is tried several times, since a program may notice the signal in time by luck.
with ThreadPoolExecutor(16) as pool:
    checks = []
    for _ in range(4):
        checks.append(pool.submit(between_rounds))
        checks.append(pool.submit(between_polls, "A\n"))
        checks.append(pool.submit(between_polls, "A\tS-1\n", "--samples"))
    for check in checks:
        check.result()
