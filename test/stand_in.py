# python3 test/stand_in.py COMMAND...
#
# Runs a command with GATEWAY_URL set to a stand-in gateway, which stops when the command ends.
# Every balance there confirms its pairing at once, and gives a stable 12.3450 g.
import os
import signal
import subprocess
import sys

from scripted import Gateway

if len(sys.argv) < 2:
    sys.exit("usage: python3 test/stand_in.py COMMAND...")

# Ctrl-C is for the command, which would inherit the setting if it were ignored outright.
signal.signal(signal.SIGINT, lambda *_: None)

with Gateway() as gateway:
    status = subprocess.call(sys.argv[1:], env={**os.environ, "GATEWAY_URL": gateway.url})
sys.exit(status if status >= 0 else 128 - status)
