#!/usr/bin/env python3
# Runs the built program against a gateway on a real socket, with real deadlines and a large lab.
import collections
import contextlib
import http.server
import json
import os
import subprocess
import threading

STEPS = ["challenge", "confirmation", "code", "token"]
heard = collections.defaultdict(list)
connections = []
codes = []


class Gateway(http.server.BaseHTTPRequestHandler):
    protocol_version = "HTTP/1.1"
    disable_nagle_algorithm = True

    def setup(self):
        super().setup()
        connections.append(self.client_address)

    def do_POST(self):
        body = json.loads(self.rfile.read(int(self.headers["Content-Length"])))
        _, _, balance, step = self.path.split("/")
        heard[balance].append(step)
        if step == "code":
            codes.append(body["code"])
        is_first = heard[balance].count(step) == 1
        if (balance, step) == ("slow", "code") and is_first:
            with contextlib.suppress(ConnectionResetError):
                self.rfile.read()  # Say nothing until the client hangs up.
        elif (balance, step) == ("waiting", "confirmation") and is_first:
            self.reply(202, {})
        elif (balance, step) == ("wrong", "code"):
            self.reply(403, {})
        elif step == "token":
            self.reply(200, {"token": f"s3cret-{balance}", "lifetime_seconds": 900})
        else:
            self.reply(200, {step: "1234"})

    def do_GET(self):
        _, _, balance, route = self.path.split("/")
        heard[balance].append(route)
        if balance == "dropped":
            self.close_connection = True
        elif self.headers["Authorization"] == f"Bearer s3cret-{balance}":
            self.reply(200, {"grams": "12.3450", "stable": balance != "waiting"})
        else:
            self.reply(401, {})

    def reply(self, status, value):
        body = json.dumps(value).encode()
        self.send_response(status)
        self.send_header("Content-Length", str(len(body)))
        self.end_headers()
        self.wfile.write(body)

    def log_message(self, *_):
        pass


def run(balances, *options):
    result = subprocess.run(
        [os.environ["PROGRAM"], *options, "-"],
        input="\n".join(balances),
        env={**os.environ, "GATEWAY_URL": f"http://127.0.0.1:{server.server_port}"},
        capture_output=True,
        text=True,
        timeout=120,
    )
    assert "s3cret" not in result.stdout + result.stderr
    return result


server = http.server.ThreadingHTTPServer(("127.0.0.1", int(os.environ["PORT"])), Gateway)
threading.Thread(target=server.serve_forever, daemon=True).start()

result = run(["slow", "waiting", "wrong", "slow"], "--code-deadline", "2s")
assert result.returncode == 1, result
assert result.stdout.splitlines() == [
    "slow: paired, 12.3450 g",
    "waiting: paired, 12.3450 g (unstable)",
    "wrong: FAILED to pair at the code step: the code was rejected",
    "slow: token reused, 12.3450 g",
    "3 weighed (2 paired, 1 reused), 1 failed",
], result
assert heard["slow"] == STEPS[:3] + STEPS + ["weighing", "weighing"], heard
assert heard["wrong"] == STEPS[:3], heard

# A weighing isn't repeated when its connection drops.
result = run(["dropped"])
assert result.returncode == 1, result
assert result.stdout.startswith(
    "dropped: FAILED to weigh (paired): the connection to the gateway was lost\n"
), result
assert heard["dropped"] == STEPS + ["weighing"], heard

# The default cache holds 256 tokens.
connections.clear()
result = run([f"B-{n}" for n in range(2000)], "--rounds", "2", "--pause", "0s")
assert result.returncode == 0, result.stdout[-500:]
assert result.stdout.endswith("2000 weighed (1744 paired, 256 reused), 0 failed\n")

# Each of those 4000 weighings had a connection of its own, and pairing kept its connections alive.
assert 4000 < len(connections) < 4100, len(connections)

# No code came twice, even from different runs of the program.
assert len(set(codes)) == len(codes) > 2000

server.shutdown()
server.server_close()
result = run(["B-1"])
assert result.returncode == 1, result
assert "at the challenge step: the gateway couldn't be reached" in result.stdout, result
