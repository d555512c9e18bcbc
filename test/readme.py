#!/usr/bin/env python3
# Runs the commands in README.md that follow a "$ ", and expects them to print what it shows.
import os
import pathlib
import re
import subprocess

test_folder = pathlib.Path(__file__).resolve().parent
os.symlink(test_folder, "test")
os.mkdir("out")
os.symlink(os.environ["PROGRAM"], "out/pair-balances")


def without_times(text):
    return re.sub(r"\d{4}-\d\d-\d\dT\d\d:\d\d:\d\dZ", "TIME", text)


readme = (test_folder.parent / "README.md").read_text()
examples = re.findall(r"^    \$ (.*)\n((?:    [^$].*\n)*)", readme, re.MULTILINE)
assert examples
for command, shown in examples:
    result = subprocess.run(
        command, shell=True, stdout=subprocess.PIPE, stderr=subprocess.STDOUT, text=True, timeout=60
    )
    expected = re.sub(r"^    ", "", shown, flags=re.MULTILINE)
    assert (result.returncode, without_times(result.stdout)) == (0, without_times(expected)), result
