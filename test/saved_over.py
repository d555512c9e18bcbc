#!/usr/bin/env python3
# However a plain file of samples reaches the built program, changing it doesn't change the records.
import pathlib

from scripted import Gateway

file = pathlib.Path("q")
labels = [f"S-{n}" for n in range(1001, 1601)]
listed = "# Tuesday\n" + "".join(f"A\t{label}\n" for label in labels)
expected = [f"A,{label},12.3450,token reused" for label in labels]
expected[0] = "A,S-1001,12.3450,paired"

REWRITES = {
    "edited": listed.replace("S-1551", "S-1551-b"),
    "replaced": listed.replace("A\tS-1", "B\tS-2"),
    "emptied": "",
    "added to": listed + "A\tS-1601\n",
}

# LIST, the mode that standard input is opened in, and how much of it was read before the run.
SOURCES = [("q", "rb", 0), ("-", "rb", 0), ("/dev/stdin", "rb", 0), ("-", "r+b", 0), ("-", "rb", 10)]


def check(source, mode, offset, change):
    def script(request):
        if (request.name, request.count) == ("A weighing", 1):
            file.write_text(REWRITES[change])
        request.reply()

    file.write_text(listed)
    with Gateway(script) as gateway, file.open(mode, buffering=0) as stdin:
        stdin.read(offset)
        exit_code, lines = gateway.run("--samples", source, stdin=stdin)
    records = [line.split(",", 1)[1] for line in lines[1:]]
    assert (exit_code, records) == (0, expected), (source, mode, offset, change, exit_code, lines[-1:])


for source in SOURCES:
    for change in REWRITES:
        check(*source, change)
