#!/usr/bin/env python3
"""Runs the built program, $PROGRAM, on a pseudo-terminal: a short tasting, and the longest one."""
import fcntl
import json
import os
import pty
import re
import select
import struct
import subprocess
import termios
import time

PROGRAM = os.environ["PROGRAM"]

# The numbers in these could be mistaken for a cup's code.
ESCAPE_SEQUENCE = re.compile(rb"\x1b\[[0-?]*[ -/]*[@-~]?")


def run(*arguments):
    return subprocess.run([PROGRAM, *arguments], check=True, capture_output=True, text=True).stdout


def read_sheet(file):
    """Returns each tray's codes and its order, such as AAB."""
    rows = re.findall(r"^ *\d+ +(\d+) ([AB]) +(\d+) ([AB]) +(\d+) ([AB])$", run("sheet", file), re.M)
    return [(row[0::2], "".join(row[1::2])) for row in rows]


def odd_cup(order):
    return next(cup for cup in range(3) if order.count(order[cup]) == 1)


def taste(file, trays):
    """Keys the odd cup of each tray, and expects that to end the comparison."""
    keyboard, terminal = pty.openpty()
    settings = termios.tcgetattr(keyboard)
    fcntl.ioctl(terminal, termios.TIOCSWINSZ, struct.pack("4H", 24, 80, 0, 0))
    program = subprocess.Popen([PROGRAM, "taste", file], stdin=terminal, stdout=terminal)

    def wait_for(text):
        shown, deadline = b"", time.monotonic() + 30
        while text.encode() not in ESCAPE_SEQUENCE.sub(b" ", shown):
            assert time.monotonic() < deadline, (text, shown)
            if select.select([keyboard], [], [], 1)[0]:
                shown += os.read(keyboard, 4096)
        assert b"drying" not in shown, shown

    try:
        for codes, order in trays:
            wait_for(codes[2])
            os.write(keyboard, "lmr"[odd_cup(order)].encode())
        wait_for("over.")
        os.write(keyboard, b"q")
        assert program.wait(30) == 0
        assert termios.tcgetattr(keyboard) == settings, "the terminal wasn't put back"
    finally:
        program.kill()


run("new", "short.json")
taste("short.json", read_sheet("short.json")[:7])
assert run("report", "short.json").startswith("A difference was found.")

# So faint a difference can't be settled, and every tray is served.
run("new", "long.json", "--trays", "3000", "--noticing", "0.1")
trays = read_sheet("long.json")
assert len(trays) == 3000 and len({code for codes, _ in trays for code in codes}) == 9000
assert all(len({order for _, order in trays[at:at + 6]}) == 6 for at in range(0, 3000, 6))

with open("long.json") as file:
    saved = json.load(file)
saved["answers"] = ["left"] * 2998
with open("long.json", "w") as file:
    json.dump(saved, file)

taste("long.json", trays[2998:])
report = run("report", "long.json")
right = sum(odd_cup(order) == 0 for _, order in trays[:2998]) + 2
assert report.startswith("More tasting is needed.\n") and f"{right} of 3000" in report
