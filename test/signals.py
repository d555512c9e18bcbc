#!/usr/bin/env python3
# Interrupts the built program in the middle of a list.
import contextlib
import select
import signal
import threading
import time

from scripted import Gateway, steps_of

BALANCES = ["A", "B", *(f"C-{n}" for n in range(100_000))]


# Gives the program once it has weighed A, and is waiting for B's code. It may send nothing more.
@contextlib.contextmanager
def waiting_for_code(balances):
    is_waiting = threading.Event()

    def script(request):
        if request.name == "B code":
            is_waiting.set()
            request.stall()
        else:
            request.reply()

    with open("list.txt", "w") as file:
        file.write("\n".join(balances))
    with Gateway(script) as gateway:
        process = gateway.start("list.txt")
        assert is_waiting.wait(60)
        yield process
    assert gateway.heard() == steps_of("A") + ["A weighing"] + steps_of("B", 3), gateway.heard()


def check_report(process, stop):
    stdout, stderr = process.communicate(timeout=60)
    assert process.returncode == -stop, process
    assert stdout.splitlines() == [
        "A: paired, 12.3450 g",
        *(f"{name}: FAILED: the run was interrupted" for name in BALANCES[1:]),
        f"1 weighed (1 paired, 0 reused), {len(BALANCES) - 1} failed",
    ], stdout[-500:]
    assert "starts again" not in stderr, stderr


# A long list is reported within two seconds of a signal.
for stop in [signal.SIGINT, signal.SIGTERM]:
    with waiting_for_code(BALANCES) as process:
        process.send_signal(stop)
        assert select.select([process.stdout], [], [], 2)[0]
        check_report(process, stop)

# A signal doesn't cut off a report that's waiting for a slow reader.
with waiting_for_code(BALANCES) as process:
    process.send_signal(signal.SIGINT)
    time.sleep(3)
    check_report(process, signal.SIGINT)

# It can't write the report, as when Ctrl-C has ended `tee` too, and still ends by the signal.
with waiting_for_code(["A", "B"]) as process:
    process.stdout.close()
    process.send_signal(signal.SIGINT)
    assert process.wait(60) == -signal.SIGINT


def interrupts_after_poll(request):
    request.reply(202 if request.name == "B confirmation" and request.count <= 2 else 200)
    if (request.name, request.count) == ("B confirmation", 1):
        request.server.processes[0].send_signal(signal.SIGINT)


# A SIGINT that was ignored at start-up, as it is in a script's background job, stays ignored.
signal.signal(signal.SIGINT, signal.SIG_IGN)
with Gateway(interrupts_after_poll) as gateway:
    result = gateway.run("-", input="A\nB\n")
    lines = ["A: paired, 12.3450 g", "B: paired, 12.3450 g"]
    assert result == (0, lines + ["2 weighed (2 paired, 0 reused), 0 failed"]), result
    assert len(gateway.times_of("B confirmation")) == 3
