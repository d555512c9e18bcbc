#!/usr/bin/env python3
# Suspends the built program as Ctrl-Z does, and then kills it as `kill %1` does, or resumes it.
import contextlib
import os
import signal
import threading
import time
from concurrent.futures import ThreadPoolExecutor

from scripted import Gateway, steps_of

INTERRUPTED = "FAILED: the run was interrupted"


def suspend(process):
    process.send_signal(signal.SIGSTOP)
    os.waitid(os.P_PID, process.pid, os.WSTOPPED)


def drain(pipe):
    os.set_blocking(pipe.fileno(), False)
    with contextlib.suppress(BlockingIOError):
        os.read(pipe.fileno(), 1 << 16)
    os.set_blocking(pipe.fileno(), True)


# The program has to end by the signal, and send and log nothing more. Returns what it prints.
def kill_after(seconds, gateway, process):
    time.sleep(seconds)
    heard = gateway.heard()
    drain(process.stdout)
    drain(process.stderr)
    process.send_signal(signal.SIGTERM)
    process.send_signal(signal.SIGCONT)
    assert process.wait(60) == -signal.SIGTERM
    time.sleep(0.2)
    assert gateway.heard() == heard, (process.args, heard, gateway.heard()[len(heard) :])
    logged = process.stderr.read()
    assert logged == "", (process.args, heard, logged)
    return process.stdout.read().splitlines()


def start(gateway, lines, *options):
    process = gateway.start(*options, "-")
    process.stdin.write(lines)
    process.stdin.close()
    return process


def between_rounds():
    with Gateway() as gateway:
        process = start(gateway, "A\nB\n", "--rounds", "2", "--pause", "2s")
        report = [process.stdout.readline() for _ in range(4)]
        assert report[-1] == "2 weighed (2 paired, 0 reused), 0 failed\n", report
        time.sleep(0.1)
        suspend(process)
        printed = kill_after(3, gateway, process)
        assert printed == [], printed


def between_polls(lines, *options):
    is_pending = threading.Event()

    def script(request):
        request.reply(202 if request.route == "confirmation" else 200)
        if request.route == "confirmation":
            is_pending.set()

    with Gateway(script) as gateway:
        process = start(gateway, lines, *options)
        assert is_pending.wait(60)
        time.sleep(0.1)
        suspend(process)
        assert INTERRUPTED in kill_after(1, gateway, process)[0]


BUSY = {"status": 503, "headers": "Retry-After: 1\r\n"}
UNSTABLE = {"stable": False}

# A run with every kind of request and reply: each request, its reply, and whether a pause follows.
STORY = [
    ("A challenge", BUSY, True),
    ("A challenge", {}, False),
    ("A confirmation", {"status": 410}, False),
    ("A challenge", {}, False),
    ("A confirmation", {"status": 202}, True),
    ("A confirmation", {}, False),
    ("A code", {}, False),
    ("A token", {}, False),
    ("A weighing", {}, False),
    ("B challenge", {"status": 404}, False),
    ("A weighing", BUSY, True),
    ("A weighing", {"status": 401}, False),
    ("A challenge", {}, False),
]
SETTLING = STORY[:8] + [("A weighing", BUSY, True), ("A weighing", UNSTABLE, True)] + STORY[8:]
DEADLINE = 4


# Suspends the program at the story's request `at`. It wakes to a "reply", to a missed "deadline", or
# to the end of the "pause" that followed the reply.
def at_request(story, at, wakes_to, lines, *options):
    is_suspended = threading.Event()

    def script(request):
        position = len(request.server.arrivals) - 1
        reply = story[position][1] if position <= at else {}
        if position != at:
            return request.reply(**reply)
        if wakes_to == "pause":
            request.reply(**reply)
            time.sleep(0.1)
        suspend(request.server.processes[0])
        if wakes_to == "reply":
            request.reply(**reply)
        is_suspended.set()

    with Gateway(script) as gateway:
        deadline = [f"--{story[at][0].split()[1]}-deadline", f"{DEADLINE}s"]
        process = start(gateway, lines, *options, *deadline)
        assert is_suspended.wait(60)
        assert gateway.heard() == [name for name, _, _ in story[: at + 1]], gateway.heard()
        seconds = {"reply": 0.1, "deadline": DEADLINE + 0.1, "pause": 1.1}[wakes_to]
        return kill_after(seconds, gateway, process)


# A reply that the program wakes to may or may not count, since it races with the signal.
def in_round(at, wakes_to):
    printed = at_request(STORY, at, wakes_to, "A\nB\n", "--rounds", "3", "--pause", "0s")
    heading = "Round 1 of 3" if at <= 9 else "Round 2 of 3"
    assert len(printed) == 4 and printed[0] == heading, (at, wakes_to, printed)
    if wakes_to != "reply":
        result, weighed = ("paired, 12.3450 g", 1) if at == 9 else (INTERRUPTED, 0)
        totals = f"{weighed} weighed ({weighed} paired, 0 reused), {2 - weighed} failed"
        assert printed[1:] == [f"A: {result}", f"B: {INTERRUPTED}", totals], (at, wakes_to, printed)


def in_sample(at, wakes_to):
    printed = at_request(SETTLING, at, wakes_to, "A\tS-1\nB\tS-2\nbad\nA\tS-3\nbad\n", "--samples")
    sample = "A,S-1" if at <= 10 else "B,S-2" if at == 11 else "A,S-3"
    assert len(printed) == 1 and f",{sample}," in printed[0], (at, wakes_to, printed)
    if wakes_to != "reply":
        assert printed == [f",{sample},,{INTERRUPTED}"], (at, wakes_to, printed)


def awaiting_line(line):
    with Gateway() as gateway:
        process = gateway.start("--samples", "-")
        process.stdout.readline()
        time.sleep(0.1)
        suspend(process)
        print(line, file=process.stdin, flush=True)
        printed = kill_after(0.1, gateway, process)
        assert printed == [], printed


# After `fg`, a retry that the settle deadline has overtaken isn't sent.
def resumed_after_settle_deadline():
    def script(request):
        request.reply(**(BUSY if request.route == "weighing" else {}))

    with Gateway(script) as gateway:
        process = gateway.start("--samples", "--settle-deadline", "2s", "-")
        process.stdout.readline()
        print("A\tS-1", file=process.stdin, flush=True)
        assert "A: the gateway is busy, so waiting 1s\n" in process.stderr  # This reads up to it.
        suspend(process)
        time.sleep(2.5)
        process.send_signal(signal.SIGCONT)
        record = process.stdout.readline()
        reason = "the gateway responded with status 503"
        assert record == f",A,S-1,,FAILED to weigh (paired): {reason}\n", record
        assert gateway.heard() == steps_of("A") + ["A weighing"], gateway.heard()
        process.send_signal(signal.SIGINT)
        assert process.wait(2) == -signal.SIGINT and process.stdout.read() == ""


# Some are tried several times, since a program may notice the signal in time by luck.
with ThreadPoolExecutor(32) as pool:
    checks = [pool.submit(resumed_after_settle_deadline)]
    for _ in range(4):
        checks.append(pool.submit(between_rounds))
        checks.append(pool.submit(between_polls, "A\n"))
        checks.append(pool.submit(between_polls, "A\tS-1\n", "--samples"))
        checks.append(pool.submit(awaiting_line, "A\tS-1"))
        checks.append(pool.submit(awaiting_line, "bad"))
    for story, in_story in [(STORY, in_round), (SETTLING, in_sample)]:
        for at, (_, _, has_pause) in enumerate(story):
            for wakes_to in ["reply", "deadline"] + ["pause"] * has_pause:
                checks.append(pool.submit(in_story, at, wakes_to))
    for check in checks:
        check.result()
