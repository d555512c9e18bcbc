#!/usr/bin/env python3
# Runs the built program against a gateway on a real socket, with real deadlines and a large lab.
import calendar
import collections
import contextlib
import http.server
import json
import os
import pty
import select
import signal
import subprocess
import threading
import time

STEPS = ["challenge", "confirmation", "code", "token"]
TOO_LARGE = 17 << 20
heard = collections.defaultdict(list)
connections = []
codes = []
busy_times = []
is_stuck = threading.Event()


class Gateway(http.server.BaseHTTPRequestHandler):
    protocol_version = "HTTP/1.1"
    disable_nagle_algorithm = True

    def setup(self):
        super().setup()
        connections.append(self.client_address)

    def do_POST(self):
        body = json.loads(self.rfile.read(int(self.headers["Content-Length"])))
        _, _, balance, step = self.path.split("/")
        heard[balance].append(step)
        if step == "code":
            codes.append(body["code"])
        is_first = heard[balance].count(step) == 1
        if (balance, step) == ("slow", "code") and is_first:
            with contextlib.suppress(ConnectionResetError):
                self.rfile.read()  # Say nothing until the client hangs up.
        elif (balance, step) == ("stuck", "code"):
            is_stuck.set()
            with contextlib.suppress(ConnectionResetError):
                self.rfile.read()
        elif (balance, step) == ("waiting", "confirmation") and is_first:
            self.reply(202, {})
        elif (balance, step) == ("wrong", "code"):
            self.reply(403, {})
        elif (balance, step) == ("verbose", "confirmation"):
            self.reply(200, {}, padding=TOO_LARGE)
        elif (balance, step) == ("busy", "code") and is_first:
            self.reply(429, {}, retry_after=1)
        elif step == "token":
            self.reply(200, {"token": f"s3cret-{balance}", "lifetime_seconds": 900})
        else:
            self.reply(200, {step: "1234"})

    def do_GET(self):
        _, _, balance, route = self.path.split("/")
        heard[balance].append(route)
        if balance == "dropped":
            self.close_connection = True
        elif balance == "silent":
            with contextlib.suppress(ConnectionResetError):
                self.rfile.read()
        elif balance == "busy":
            busy_times.append(time.monotonic())
            self.reply(503, {}, retry_after=1)
        elif balance == "padded":
            self.reply(200, {"grams": "1", "stable": True}, padding=TOO_LARGE)
        elif balance == "swamped" and heard[balance].count(route) == 1:
            self.reply(503, {}, padding=TOO_LARGE, retry_after=0)
        elif self.headers["Authorization"] == f"Bearer s3cret-{balance}":
            self.reply(200, {"grams": "12.3450", "stable": balance != "waiting"})
        else:
            self.reply(401, {})

    def reply(self, status, value, padding=0, retry_after=None):
        body = json.dumps(value).encode() + b" " * padding
        self.send_response(status)
        if retry_after is not None:
            self.send_header("Retry-After", str(retry_after))
        self.send_header("Content-Length", str(len(body)))
        self.end_headers()
        with contextlib.suppress(ConnectionError):  # The client needn't read a body that's too large.
            self.wfile.write(body)

    def log_message(self, *_):
        pass


# Returns once the program is waiting for the balance "stuck".
def start_until_stuck(balances, *options):
    heard.clear()
    is_stuck.clear()
    with open("list.txt", "w") as file:
        file.write("\n".join(balances))
    process = subprocess.Popen(
        [os.environ["PROGRAM"], *options, "list.txt"],
        env={**os.environ, "GATEWAY_URL": f"http://127.0.0.1:{server.server_port}"},
        stdout=subprocess.PIPE,
        stderr=subprocess.PIPE,
        text=True,
    )
    assert is_stuck.wait(60)
    return process


# The program has to end by the signal, and neither send nor start anything more.
def check_interrupted(process, stop, others=()):
    stdout, stderr = process.communicate(timeout=60)
    assert process.returncode == -stop, process
    assert stdout.splitlines() == [
        "B-1: paired, 12.3450 g",
        *(f"{name}: FAILED: the run was interrupted" for name in ["stuck", *others]),
        f"1 weighed (1 paired, 0 reused), {len(others) + 1} failed",
    ], stdout[-500:]
    assert "starts again" not in stderr, stderr
    assert heard == {"B-1": STEPS + ["weighing"], "stuck": STEPS[:3]}, heard


# Returns once the header has come, which is before any input is sent.
def start_samples(*arguments, stdin=subprocess.PIPE, stderr=subprocess.DEVNULL):
    heard.clear()
    process = subprocess.Popen(
        [os.environ["PROGRAM"], "--samples", *arguments],
        env={**os.environ, "GATEWAY_URL": f"http://127.0.0.1:{server.server_port}", "TZ": "EST5"},
        stdin=stdin,
        stdout=subprocess.PIPE,
        stderr=stderr,
        text=True,
    )
    assert next_record(process) == "time,balance,sample,grams,result\n"
    return process


def next_record(process):
    assert select.select([process.stdout], [], [], 60)[0]
    return process.stdout.readline()


def ask(process, line):
    print(line, file=process.stdin, flush=True)
    return next_record(process)


def suspend_after_weighing(process, balance):
    give_up = time.time() + 60
    while "weighing" not in heard[balance]:
        assert time.time() < give_up
        time.sleep(0.01)
    time.sleep(0.1)
    process.send_signal(signal.SIGSTOP)
    time.sleep(2.5)


def check_stops_at_once(process, stop):
    process.send_signal(stop)
    assert process.wait(2) == -stop and process.stdout.read() == ""


# A child would inherit an ignored SIGINT, as it is in a shell's background job.
signal.signal(signal.SIGINT, signal.default_int_handler)

server = http.server.ThreadingHTTPServer(("127.0.0.1", int(os.environ["PORT"])), Gateway)
threading.Thread(target=server.serve_forever, daemon=True).start()

# A long list is reported within two seconds of a signal.
others = [f"C-{n}" for n in range(100_000)]
for stop in [signal.SIGINT, signal.SIGTERM]:
    process = start_until_stuck(["B-1", "stuck", *others])
    process.send_signal(stop)
    assert select.select([process.stdout], [], [], 2)[0]
    check_interrupted(process, stop, others)

# A signal doesn't cut off a report that's waiting for a slow reader.
process = start_until_stuck(["B-1", "stuck", *others])
process.send_signal(signal.SIGINT)
time.sleep(3)
check_interrupted(process, signal.SIGINT, others)

# As with Ctrl-Z and then `kill %1`. The signal comes with a deadline that passed meanwhile.
process = start_until_stuck(["B-1", "stuck"], "--code-deadline", "2s")
process.send_signal(signal.SIGSTOP)
time.sleep(2.5)
process.send_signal(signal.SIGTERM)
process.send_signal(signal.SIGCONT)
check_interrupted(process, signal.SIGTERM)

# It can't write the report, as when Ctrl-C has ended `tee` too, and still ends by the signal.
process = start_until_stuck(["B-1", "stuck"])
process.stdout.close()
process.send_signal(signal.SIGINT)
assert process.wait(60) == -signal.SIGINT

# Samples are answered as they arrive, on the real clock.
process = start_samples("--settle-deadline", "1400ms", "-")
start = int(time.time())
arrived, rest = ask(process, "B-1\tS-1").split(",", 1)
assert start <= calendar.timegm(time.strptime(arrived, "%Y-%m-%dT%H:%M:%SZ")) <= time.time()
assert rest == "B-1,S-1,12.3450,paired\n", rest
record = ask(process, "waiting\tS-2")
assert record == ",waiting,S-2,,FAILED to weigh (paired): the weight didn't settle\n", record

# A long line isn't cut, and a long run goes on answering, with more balances than the cache holds.
label = "x" * 10_000_000
assert ask(process, f"B-1\t{label}").endswith(f"Z,B-1,{label},12.3450,token reused\n")
for n in range(1000):
    assert ask(process, f"C-{n}\tS").endswith(f"Z,C-{n},S,12.3450,paired\n")
    assert ask(process, f"C-{n}") == f",,,,FAILED: line {5 + 2 * n} isn't a request\n"
check_stops_at_once(process, signal.SIGTERM)

# A keyboard or a scanner is a terminal, which may be standard input or named as LIST.
keyboard, terminal = pty.openpty()
for source in ["-", os.ttyname(terminal)]:
    process = start_samples(source, stdin=terminal)
    os.write(keyboard, b"B-1\tS-1\r")
    assert next_record(process).endswith("Z,B-1,S-1,12.3450,paired\n")
    check_stops_at_once(process, signal.SIGINT)

# A LIST that can't be read any further keeps its records, and exits with 2.
process = start_samples("-", stdin=terminal, stderr=subprocess.PIPE)
os.write(keyboard, b"B-1\tS-1\rB-1\tS")
assert next_record(process).endswith("Z,B-1,S-1,12.3450,paired\n")
os.close(keyboard)
assert process.wait(60) == 2 and process.stdout.read() == ""
assert "pair-balances: " in process.stderr.read()

# Ctrl-Z and then `kill %1`, with a timer that fired meanwhile, starts no further ask or request.
for balance in ["waiting", "silent", "busy"]:
    process = start_samples("--weighing-deadline", "2s", "-")
    print(f"{balance}\tS-1\nB-1\tS-2", file=process.stdin, flush=True)
    suspend_after_weighing(process, balance)
    asked = list(heard[balance])
    process.send_signal(signal.SIGTERM)
    process.send_signal(signal.SIGCONT)
    assert process.wait(60) == -signal.SIGTERM
    [record] = process.stdout.readlines()
    assert record.startswith(f",{balance},S-1,,FAILED"), record
    time.sleep(0.2)
    assert heard == {balance: asked}, heard

# After Ctrl-Z and `fg`, a retry that the settle deadline has overtaken isn't sent.
process = start_samples("--settle-deadline", "2s", "-")
print("busy\tS-1", file=process.stdin, flush=True)
suspend_after_weighing(process, "busy")
asked = list(heard["busy"])
process.send_signal(signal.SIGCONT)
record = next_record(process)
assert record == ",busy,S-1,,FAILED to weigh (paired): the gateway responded with status 503\n", record
assert heard == {"busy": asked}, heard
check_stops_at_once(process, signal.SIGINT)

# A named pipe needn't have its writer yet.
os.mkfifo("requests")
process = start_samples("requests")
with open("requests", "w") as pipe:
    print("B-1\tS-1", file=pipe, flush=True)
    assert next_record(process).endswith("Z,B-1,S-1,12.3450,paired\n")
assert process.wait(60) == 0
