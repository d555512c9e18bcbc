#!/usr/bin/env python3
# Runs the built program against gateways that close, or go on using, a connection after its reply.
import select
import socket
import time

from scripted import STEPS, Gateway


def paired(*balances):
    count = len(balances)
    lines = [f"{balance}: paired, 12.3450 g" for balance in balances]
    return 0, lines + [f"{count} weighed ({count} paired, 0 reused), 0 failed"]


def hang_up(request):
    request.connection.shutdown(socket.SHUT_RDWR)


def closes_or_repeats(request):
    if request.name == "B confirmation":
        time.sleep(0.1)
        request.reply(202 if request.count <= 2 else 200)
    else:
        request.reply()

    if request.balance == "A":
        time.sleep(0.02)
        hang_up(request)
    elif request.name == "B challenge":
        time.sleep(0.05)
        request.reply()


with Gateway(closes_or_repeats) as gateway:
    result = gateway.run("-", input="A\nB\n")
    assert result == paired("A", "B"), result
    routes = STEPS + ["weighing"]
    polled = routes[:1] + ["confirmation"] * 2 + routes[1:]
    expected = [f"A {route}" for route in routes] + [f"B {route}" for route in polled]
    assert gateway.heard() == expected, gateway.heard()


# Its limit is the pause between polls, so a close may cross with the next one.
def closes_when_idle(request):
    is_pending = time.monotonic() < request.server.times_of("A challenge")[0] + 4
    request.reply(202 if request.route == "confirmation" and is_pending else 200)
    if not select.select([request.connection], [], [], 0.499)[0]:
        time.sleep(0.005)
        hang_up(request)


with Gateway(closes_when_idle) as gateway:
    result = gateway.run("-", input="A\n")
    assert result == paired("A"), result
