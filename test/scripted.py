# A gateway on a real socket, for scripts that choose what it does at each request.
import collections
import contextlib
import json
import os
import socketserver
import subprocess
import threading
import time

STEPS = ["challenge", "confirmation", "code", "token"]
GOOD_REPLIES = {
    "challenge": {"challenge": "c1"},
    "confirmation": {},
    "code": {"code": "1234"},
    "token": {"token": "s3cret", "lifetime_seconds": 900},
    "weighing": {"grams": "12.3450", "stable": True},
}

Arrival = collections.namedtuple("Arrival", "name time")


# Hands each request on a connection to the gateway's `script`. A request's `name` is like "A code",
# and its `count` says how many with that name have come, including itself.
class Request(socketserver.StreamRequestHandler):
    disable_nagle_algorithm = True

    def handle(self):
        with contextlib.suppress(ConnectionError):
            while first_line := self.rfile.readline():
                length = 0
                while header := self.rfile.readline().strip().lower():
                    if header.startswith(b"content-length:"):
                        length = int(header.split(b":")[1])
                self.rfile.read(length)

                _, _, self.balance, self.route = first_line.split()[1].decode().split("/")
                self.name = f"{self.balance} {self.route}"
                self.server.arrivals.append(Arrival(self.name, time.monotonic()))
                self.count = len(self.server.times_of(self.name))
                self.server.script(self)

    def reply(self, status=200, value=None, headers=""):
        body = json.dumps(value or GOOD_REPLIES[self.route])
        head = f"HTTP/1.1 {status} Status\r\n{headers}Content-Length: {len(body)}\r\n\r\n"
        self.wfile.write((head + body).encode())


class Gateway(socketserver.ThreadingTCPServer):
    daemon_threads = True

    def __init__(self, script):
        super().__init__(("127.0.0.1", 0), Request)
        self.script, self.arrivals, self.processes = script, [], []
        threading.Thread(target=self.serve_forever, args=[0.05], daemon=True).start()

    def __exit__(self, *_):
        for process in self.processes:
            process.kill()
        self.shutdown()
        self.server_close()

    def heard(self):
        return [arrival.name for arrival in self.arrivals]

    def times_of(self, name):
        return [arrival.time for arrival in self.arrivals if arrival.name == name]

    def start(self, *arguments, stdin=subprocess.PIPE):
        process = subprocess.Popen(
            [os.environ["PROGRAM"], *arguments],
            env={**os.environ, "GATEWAY_URL": f"http://127.0.0.1:{self.server_address[1]}"},
            stdin=stdin,
            stdout=subprocess.PIPE,
            stderr=subprocess.PIPE,
            text=True,
        )
        self.processes.append(process)
        return process

    # Returns the exit code and the lines that were printed.
    def run(self, *arguments, stdin=subprocess.PIPE, input=None):
        process = self.start(*arguments, stdin=stdin)
        stdout, _ = process.communicate(input, timeout=120)
        return process.returncode, stdout.splitlines()
