#!/usr/bin/env python3
# Gives the built program requests for samples as they arrive, from pipes and from a terminal.
import calendar
import os
import pty
import select
import signal
import subprocess
import time

from scripted import Gateway


# Returns once the header has come, which is before any input is sent. The time zone isn't UTC.
def start(gateway, *arguments, stderr=subprocess.DEVNULL, **options):
    process = gateway.start("--samples", *arguments, stderr=stderr, env={"TZ": "EST5"}, **options)
    assert next_record(process) == "time,balance,sample,grams,result\n"
    return process


def next_record(process):
    assert select.select([process.stdout], [], [], 60)[0]
    return process.stdout.readline()


def ask(process, line):
    print(line, file=process.stdin, flush=True)
    return next_record(process)


def check_stops_at_once(process, stop):
    process.send_signal(stop)
    assert process.wait(2) == -stop and process.stdout.read() == ""


def from_pipe():
    def script(request):
        if request.name == "B weighing":
            request.reply(stable=False)
        else:
            request.reply()

    with Gateway(script) as gateway:
        # Samples are answered as they arrive, on the real clock.
        process = start(gateway, "--settle-deadline", "1400ms", "-")
        asked = int(time.time())
        arrived, rest = ask(process, "A\tS-1").split(",", 1)
        assert asked <= calendar.timegm(time.strptime(arrived, "%Y-%m-%dT%H:%M:%SZ")) <= time.time()
        assert rest == "A,S-1,12.3450,paired\n", rest
        record = ask(process, "B\tS-2")
        assert record == ",B,S-2,,FAILED to weigh (paired): the weight didn't settle\n", record

        # A long line isn't cut.
        label = "x" * 10_000_000
        assert ask(process, f"A\t{label}").endswith(f"Z,A,{label},12.3450,token reused\n")

        # A long run goes on answering, with more balances than the cache holds.
        for n in range(1000):
            assert ask(process, f"C-{n}\tS").endswith(f"Z,C-{n},S,12.3450,paired\n")
            assert ask(process, f"C-{n}") == f",,,,FAILED: line {5 + 2 * n} isn't a request\n"
        check_stops_at_once(process, signal.SIGTERM)


# A keyboard or a scanner is a terminal, which may be standard input or named as LIST.
def from_terminal():
    keyboard, terminal = pty.openpty()
    with Gateway() as gateway:
        for source in ["-", os.ttyname(terminal)]:
            process = start(gateway, source, stdin=terminal)
            os.write(keyboard, b"A\tS-1\r")
            assert next_record(process).endswith("Z,A,S-1,12.3450,paired\n")
            check_stops_at_once(process, signal.SIGINT)


# A LIST that can't be read any further keeps its records, and exits with 2.
def from_terminal_that_hangs_up():
    keyboard, terminal = pty.openpty()
    with Gateway() as gateway:
        process = start(gateway, "-", stdin=terminal, stderr=subprocess.PIPE)
        os.write(keyboard, b"A\tS-1\rA\tS")
        assert next_record(process).endswith("Z,A,S-1,12.3450,paired\n")
        os.close(keyboard)
        assert process.wait(60) == 2 and process.stdout.read() == ""
        assert "pair-balances: " in process.stderr.read()


# A named pipe needn't have its writer yet.
def from_named_pipe():
    os.mkfifo("requests")
    with Gateway() as gateway:
        process = start(gateway, "requests")
        with open("requests", "w") as pipe:
            print("A\tS-1", file=pipe, flush=True)
            assert next_record(process).endswith("Z,A,S-1,12.3450,paired\n")
        assert process.wait(60) == 0


from_pipe()
from_terminal()
from_terminal_that_hangs_up()
from_named_pipe()
