#!/usr/bin/env python3
# Runs the built program against a gateway whose bodies are too large, or slow.
import time

from scripted import Gateway

MAX_BODY = 64 << 10


def pads_replies(request):
    if request.name in ["A confirmation", "B weighing"]:
        request.reply(size=MAX_BODY + 1)
    elif (request.name, request.count) == ("C weighing", 1):
        request.reply(503, "Retry-After: 0\r\n", size=MAX_BODY + 1)
    else:
        request.reply()


# A body that's too large spoils a good reply, even if its start could be read, but not a busy one.
with Gateway(pads_replies) as gateway:
    _, lines = gateway.run("-", input="A\nB\nC\n")
    assert lines[:3] == [
        "A: FAILED to pair at the confirmation step: the gateway's reply couldn't be read",
        "B: FAILED to weigh (paired): the gateway's reply couldn't be read",
        "C: paired, 12.3450 g",
    ], lines


# The body has 20 MiB, and arrives at 1 MiB a second.
def reply_slowly(request, status, headers=""):
    head = f"HTTP/1.1 {status} Error\r\n{headers}Content-Length: {20 << 20}\r\n\r\n"
    request.wfile.write(head.encode())
    for _ in range(20 * 16):
        request.wfile.write(b" " * (64 << 10))
        time.sleep(1 / 16)


def broken_at_token(request):
    if request.route == "token":
        reply_slowly(request, 500)
    else:
        request.reply()


with Gateway(broken_at_token) as gateway:
    result = gateway.run("-", input="A\n")
    line = "A: FAILED to pair at the token step: the gateway responded with status 500"
    assert result == (1, [line, "0 weighed (0 paired, 0 reused), 1 failed"]), result
    assert len(gateway.times_of("A challenge")) == 1


def refuses_and_is_busy(request):
    if (request.name, request.count) == ("A weighing", 2):
        reply_slowly(request, 401)
    elif (request.name, request.count) == ("B code", 1):
        reply_slowly(request, 503, "Retry-After: 1\r\n")
    else:
        request.reply()


with Gateway(refuses_and_is_busy) as gateway:
    start = time.monotonic()
    result = gateway.run("-", input="A\nA\nB\n")
    assert time.monotonic() - start < 5
    lines = [f"{balance}: paired, 12.3450 g" for balance in "AAB"]
    assert result == (0, lines + ["3 weighed (3 paired, 0 reused), 0 failed"]), result
    assert [len(gateway.times_of(f"{balance} challenge")) for balance in "AB"] == [2, 1]
    first, second = gateway.times_of("B code")
    assert second - first >= 1


# The first request with this name gets a 500 that announces 20 MiB, and stalls after `size` bytes.
def stalls_after(size, name):
    def script(request):
        if (request.name, request.count) == (name, 1):
            head = f"HTTP/1.1 500 Error\r\nContent-Length: {20 << 20}\r\n\r\n"
            request.wfile.write(head.encode() + b" " * size)
        else:
            request.reply()

    return script


with Gateway(stalls_after(MAX_BODY, "A challenge")) as gateway:
    _, lines = gateway.run("--challenge-deadline", "1s", "--attempts", "1", "-", input="A\n")
    assert lines[0].endswith("the deadline was missed, and no attempts are left"), lines

with Gateway(stalls_after(100, "A token")) as gateway:
    result = gateway.run("--token-deadline", "1s", "-", input="A\n")
    assert result == (0, ["A: paired, 12.3450 g", "1 weighed (1 paired, 0 reused), 0 failed"]), result
    assert "A: the token step missed its deadline, so pairing starts again" in gateway.logged
    assert len(gateway.times_of("A challenge")) == 2
