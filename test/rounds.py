#!/usr/bin/env python3
# Weighs lists with the built program, on the real clock and in a large lab.
from scripted import Gateway, steps_of


def deadline_is_missed():
    def script(request):
        if (request.name, request.count) == ("A code", 1):
            request.stall()
        elif (request.name, request.count) == ("B confirmation", 1):
            request.reply(202)
        elif request.name == "B weighing":
            request.reply(stable=False)
        else:
            request.reply(403 if request.name == "C code" else 200)

    with Gateway(script) as gateway:
        exit_code, lines = gateway.run("--code-deadline", "2s", "-", input="A\nB\nC\nA")
    assert exit_code == 1, exit_code
    assert lines == [
        "A: paired, 12.3450 g",
        "B: paired, 12.3450 g (unstable)",
        "C: FAILED to pair at the code step: the code was rejected",
        "A: token reused, 12.3450 g",
        "3 weighed (2 paired, 1 reused), 1 failed",
    ], lines
    assert gateway.heard() == [
        *steps_of("A", 3), *steps_of("A"), "A weighing",
        *steps_of("B", 2), *steps_of("B")[1:], "B weighing",
        *steps_of("C", 3),
        "A weighing",
    ], gateway.heard()
    assert len(set(gateway.codes())) == 4, gateway.codes()


# A busy request comes back after its wait, and a code is sent again as it was.
def gateway_is_busy():
    def script(request):
        if (request.name, request.count) == ("A code", 1):
            request.reply(429, "Retry-After: 1\r\n")
        elif request.route == "weighing":
            request.reply(503, "Retry-After: 1\r\n")
        else:
            request.reply()

    with Gateway(script) as gateway:
        _, lines = gateway.run("--busy-retries", "1", "--attempts", "1", "-", input="A")
    assert lines[0] == "A: FAILED to weigh (paired): the gateway responded with status 503", lines
    assert gateway.logged.count("A: the gateway is busy, so waiting 1s") == 2, gateway.logged
    heard = gateway.heard()
    assert heard == steps_of("A", 3) + steps_of("A")[2:] + ["A weighing"] * 2, heard
    first, second = gateway.times_of("A weighing")
    assert second - first >= 1, (first, second)
    assert len(set(gateway.codes())) == 1, gateway.codes()


def lab_is_larger_than_cache():
    # The program waits 2ms for the close that it asked for, which would add up here.
    def script(request):
        request.reply()
        if request.headers.get("connection") == "close":
            request.hang_up()

    with Gateway(script) as gateway:
        # The default cache holds 256 tokens.
        balances = "\n".join(f"B-{n}" for n in range(2000))
        exit_code, lines = gateway.run("--rounds", "2", "--pause", "0s", "-", input=balances)
        assert exit_code == 0, lines[-9:]
        assert lines[-1] == "2000 weighed (1744 paired, 256 reused), 0 failed", lines[-1]

        # Those 4000 weighings, and the steps of those 3744 pairings, had a connection each.
        assert len(gateway.clients) == 4000 + 4 * 3744, len(gateway.clients)

        # No code comes twice, even from different runs of the program.
        gateway.run("-", input="B-0")
        assert len(set(gateway.codes())) == len(gateway.codes()) == 3745


deadline_is_missed()
gateway_is_busy()
lab_is_larger_than_cache()
