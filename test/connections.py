#!/usr/bin/env python3
# Runs the built program against gateways that refuse a connection, drop it, or go on using it.
import os
import select
import time

from scripted import STEPS, Gateway, steps_of


def paired(*balances):
    count = len(balances)
    lines = [f"{balance}: paired, 12.3450 g" for balance in balances]
    return 0, lines + [f"{count} weighed ({count} paired, 0 reused), 0 failed"]


def closes_or_repeats(request):
    if request.name == "B confirmation":
        time.sleep(0.1)
        request.reply(202 if request.count <= 2 else 200)
    else:
        request.reply()

    if request.balance == "A":
        time.sleep(0.02)
        request.hang_up()
    elif request.name == "B challenge":
        time.sleep(0.05)
        request.reply()


with Gateway(closes_or_repeats) as gateway:
    result = gateway.run("-", input="A\nB\n")
    assert result == paired("A", "B"), result
    routes = STEPS + ["weighing"]
    polled = routes[:1] + ["confirmation"] * 2 + routes[1:]
    expected = [f"A {route}" for route in routes] + [f"B {route}" for route in polled]
    assert gateway.heard() == expected, gateway.heard()


# Its limit is the pause between polls, so a close may cross with the next one.
def closes_when_idle(request):
    is_pending = time.monotonic() < request.server.times_of("A challenge")[0] + 4
    request.reply(202 if request.route == "confirmation" and is_pending else 200)
    if not select.select([request.connection], [], [], 0.499)[0]:
        time.sleep(0.005)
        request.hang_up()


with Gateway(closes_when_idle) as gateway:
    result = gateway.run("-", input="A\n")
    assert result == paired("A"), result


def drops_weighing(request):
    if request.route == "weighing":
        request.hang_up()
    else:
        request.reply()


# A weighing isn't repeated when its connection drops.
with Gateway(drops_weighing) as gateway:
    exit_code, lines = gateway.run("-", input="A\n")
    line = "A: FAILED to weigh (paired): the connection to the gateway was lost"
    assert (exit_code, lines[0]) == (1, line), (exit_code, lines)
    assert gateway.heard() == steps_of("A") + ["A weighing"], gateway.heard()

# Nothing listens at URL.
with Gateway() as gateway:
    exit_code, lines = gateway.run("-", input="A\n", env={"GATEWAY_URL": os.environ["URL"]})
    assert exit_code == 1, exit_code
    assert "at the challenge step: the gateway couldn't be reached" in lines[0], lines
