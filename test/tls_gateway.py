#!/usr/bin/env python3
# Runs the built program over https, as a lab does. A token isn't sent to a gateway that isn't
# trusted, or after a handshake that took longer than the token had left.
import contextlib
import http.server
import json
import os
import shutil
import ssl
import subprocess
import sys
import threading
import time

if not shutil.which("openssl"):
    with open(os.environ["SKIP_FILE"], "w") as file:
        file.write("openssl is needed to make a certificate")
    sys.exit(0)

STEPS = ["challenge", "confirmation", "code", "token"]
heard = []


def new_identity(name):
    subprocess.run(
        f"openssl req -x509 -newkey rsa:2048 -nodes -days 1 -keyout {name}.key -out {name}.pem"
        f" -subj /CN={name} -addext subjectAltName=IP:127.0.0.1".split(),
        check=True,
        capture_output=True,
    )
    context = ssl.SSLContext(ssl.PROTOCOL_TLS_SERVER)
    context.load_cert_chain(f"{name}.pem", f"{name}.key")
    return context


trusted, impostor = new_identity("trusted"), new_identity("impostor")


# It speaks HTTP/1.0, so each request has a handshake of its own.
class Gateway(http.server.BaseHTTPRequestHandler):
    def do_POST(self):
        self.rfile.read(int(self.headers["Content-Length"]))
        step = self.path.split("/")[-1]
        grant = {"token": "s3cret", "lifetime_seconds": self.server.lifetime}
        self.reply(step, grant if step == "token" else {step: "1234"})

    def do_GET(self):
        self.reply(self.headers["Authorization"], {"grams": "1.50", "stable": True})

    def reply(self, request, value):
        heard.append(request)
        body = json.dumps(value).encode()
        self.send_response(200)
        self.send_header("Content-Length", str(len(body)))
        self.end_headers()
        self.wfile.write(body)

    def log_message(self, *_):
        pass


class Server(http.server.HTTPServer):
    def finish_request(self, connection, address):
        is_weighing = heard == STEPS
        time.sleep(self.delay if is_weighing else 0)
        identity = self.identity if is_weighing else trusted
        # The client breaks off a handshake that it has given up on, or doesn't trust.
        with contextlib.suppress(ssl.SSLError, ConnectionError):
            with identity.wrap_socket(connection, server_side=True) as secured:
                Gateway(secured, address, self)


# `delay` and `identity` are for the weighing's handshake. Returns the balance's line.
def run(lifetime=900, delay=0, identity=trusted):
    heard.clear()
    with Server(("127.0.0.1", int(os.environ["PORT"])), Gateway) as server:
        server.lifetime, server.delay, server.identity = lifetime, delay, identity
        threading.Thread(target=server.serve_forever, daemon=True).start()
        result = subprocess.run(
            [os.environ["PROGRAM"], "-"],
            input="B-1",
            env={
                **os.environ,
                "GATEWAY_URL": f"https://127.0.0.1:{server.server_port}",
                "SSL_CERT_FILE": os.path.abspath("trusted.pem"),
            },
            capture_output=True,
            text=True,
            timeout=60,
        )
        server.shutdown()  # This waits for a handshake that's still delayed.
    assert "s3cret" not in result.stdout + result.stderr
    return result.stdout.splitlines()[0]


line = run()
assert line == "B-1: paired, 1.50 g", line
assert heard == STEPS + ["Bearer s3cret"], heard

# After the margin of 10s, this token has 2s left. The weighing's own deadline is 10s.
line = run(lifetime=12, delay=3)
assert line.endswith("the token came within the safety margin of its expiry"), line
assert heard == STEPS, heard

line = run(identity=impostor)
assert line.startswith("B-1: FAILED to weigh (paired): the gateway couldn't be reached"), line
assert heard == STEPS, heard
