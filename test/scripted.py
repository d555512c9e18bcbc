# The scripts' one gateway, on a real socket, and the way to run the built program against it.
import collections
import contextlib
import json
import os
import signal
import socket
import socketserver
import ssl
import subprocess
import threading
import time

STEPS = ["challenge", "confirmation", "code", "token"]

# `name` is like "A code", and `body` is the request's JSON, if it has any.
Arrival = collections.namedtuple("Arrival", "name time body")

# The program would inherit an ignored SIGINT, as it is in a shell's background job.
signal.signal(signal.SIGINT, signal.default_int_handler)


# Hands each request on a connection to the gateway's `script`. A request has a `balance`, a `route`
# and a `name`, and its `count` says how many with that name have come, including itself.
class Request(socketserver.StreamRequestHandler):
    disable_nagle_algorithm = True

    def handle(self):
        while first_line := self.rfile.readline():
            self.headers = {}
            while header := self.rfile.readline().decode().strip():
                name, value = header.split(":", 1)
                self.headers[name.lower()] = value.strip()
            body = self.rfile.read(int(self.headers.get("content-length", 0)))

            _, _, self.balance, self.route = first_line.split()[1].decode().split("/")
            self.name = f"{self.balance} {self.route}"
            arrival = Arrival(self.name, time.monotonic(), json.loads(body or "null"))
            self.server.arrivals.append(arrival)
            self.server.counts[self.name] += 1
            self.count = self.server.counts[self.name]
            self.server.script(self)

    # With no arguments, this is a good gateway's reply. `fields` replace those in its body, and
    # blanks pad that to `size` bytes. A weighing that lacks its balance's token always gets a 401.
    def reply(self, status=200, headers="", size=0, **fields):
        token = f"s3cret-{self.balance}"
        if self.route == "weighing" and self.headers.get("authorization") != f"Bearer {token}":
            status = 401
        good_fields = {
            "challenge": {"challenge": "c1"},
            "confirmation": {},
            "code": {"code": "1234"},
            "token": {"token": token, "lifetime_seconds": 900},
            "weighing": {"grams": "12.3450", "stable": True},
        }
        body = json.dumps({**good_fields[self.route], **fields}).ljust(size)
        head = f"HTTP/1.1 {status} Status\r\n{headers}Content-Length: {len(body)}\r\n\r\n"
        self.wfile.write((head + body).encode())

    # Says nothing until the program hangs up.
    def stall(self):
        self.rfile.read()

    def hang_up(self):
        self.connection.shutdown(socket.SHUT_RDWR)


# `script` answers each request. For https, `handshake` takes the gateway and a new connection, and
# returns the secured one. Leaving a `with` block waits until every connection has been dealt with.
class Gateway(socketserver.ThreadingTCPServer):
    def __init__(self, script=Request.reply, handshake=None):
        super().__init__(("127.0.0.1", 0), Request)
        self.script, self.handshake = script, handshake
        self.url = f"{'https' if handshake else 'http'}://127.0.0.1:{self.server_address[1]}"
        self.arrivals, self.counts = [], collections.Counter()
        self.clients, self.processes = [], []  # `clients` has an address for each connection
        threading.Thread(target=self.serve_forever, args=[0.05], daemon=True).start()

    def __exit__(self, *_):
        for process in self.processes:
            process.kill()
        self.shutdown()
        self.server_close()

    # The program breaks off a reply or a handshake that it has given up on, or doesn't trust.
    def finish_request(self, connection, address):
        self.clients.append(address)
        with contextlib.suppress(ConnectionError, ssl.SSLError):
            if self.handshake:
                with self.handshake(self, connection) as secured:
                    Request(secured, address, self)
            else:
                Request(connection, address, self)

    def heard(self):
        return [arrival.name for arrival in self.arrivals]

    def times_of(self, name):
        return [arrival.time for arrival in self.arrivals if arrival.name == name]

    def codes(self):
        return [arrival.body["code"] for arrival in self.arrivals if arrival.name.endswith(" code")]

    def start(self, *arguments, stdin=subprocess.PIPE, stderr=subprocess.PIPE, env={}):
        process = subprocess.Popen(
            [os.environ["PROGRAM"], *arguments],
            env={**os.environ, "GATEWAY_URL": self.url, **env},
            stdin=stdin,
            stdout=subprocess.PIPE,
            stderr=stderr,
            text=True,
        )
        self.processes.append(process)
        return process

    # Returns the exit code and the lines that were printed, and keeps standard error's in `logged`.
    def run(self, *arguments, input=None, **options):
        process = self.start(*arguments, **options)
        stdout, stderr = process.communicate(input, timeout=120)
        assert "s3cret" not in stdout + stderr
        self.logged = stderr.splitlines()
        return process.returncode, stdout.splitlines()


# The requests of a pairing that gets as far as this many steps.
def steps_of(balance, count=4):
    return [f"{balance} {step}" for step in STEPS[:count]]
