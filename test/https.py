#!/usr/bin/env python3
# Runs the built program over https, as a lab does. A token isn't sent to a gateway that isn't
# trusted, or after a handshake that took longer than the token had left.
import os
import shutil
import ssl
import subprocess
import sys
import time

from scripted import Gateway, steps_of

if not shutil.which("openssl"):
    with open(os.environ["SKIP_FILE"], "w") as file:
        file.write("openssl is needed to make a certificate")
    sys.exit(0)


def new_identity(name):
    subprocess.run(
        f"openssl req -x509 -newkey rsa:2048 -nodes -days 1 -keyout {name}.key -out {name}.pem"
        f" -subj /CN={name} -addext subjectAltName=IP:127.0.0.1".split(),
        check=True,
        capture_output=True,
    )
    context = ssl.SSLContext(ssl.PROTOCOL_TLS_SERVER)
    context.load_cert_chain(f"{name}.pem", f"{name}.key")
    return context


trusted, impostor = new_identity("trusted"), new_identity("impostor")


# `delay` and `identity` are for the weighing's handshake. Returns the balance's line, and the
# requests that the gateway heard.
def run(lifetime=900, delay=0, identity=trusted):
    def script(request):
        if request.route == "token":
            request.reply(lifetime_seconds=lifetime)
        else:
            request.reply()

    def handshake(gateway, connection):
        is_weighing = gateway.heard() == steps_of("B-1")
        time.sleep(delay if is_weighing else 0)
        return (identity if is_weighing else trusted).wrap_socket(connection, server_side=True)

    with Gateway(script, handshake) as gateway:
        env = {"SSL_CERT_FILE": os.path.abspath("trusted.pem")}
        _, lines = gateway.run("-", input="B-1", env=env)
    return lines[0], gateway.heard()


line, heard = run()
assert line == "B-1: paired, 12.3450 g", line
assert heard == steps_of("B-1") + ["B-1 weighing"], heard

# After the margin of 10s, this token has 2s left. The weighing's own deadline is 10s.
line, heard = run(lifetime=12, delay=3)
assert line.endswith("the token came within the safety margin of its expiry"), line
assert heard == steps_of("B-1"), heard

line, heard = run(identity=impostor)
assert line.startswith("B-1: FAILED to weigh (paired): the gateway couldn't be reached"), line
assert heard == steps_of("B-1"), heard
