#!/usr/bin/env python3
"""Runs the built program, $PROGRAM, on pseudo-terminals: short, paused, long and panel tastings."""
import atexit
import csv
import fcntl
import json
import os
import pty
import re
import select
import struct
import subprocess
import termios
import time

PROGRAM = os.environ["PROGRAM"]

# The numbers in these could be mistaken for a cup's code.
ESCAPE_SEQUENCE = re.compile(rb"\x1b\[[0-?]*[ -/]*[@-~]?")

UP, DOWN = "\x1b[A", "\x1b[B"


def run(*arguments):
    return subprocess.run([PROGRAM, *arguments], check=True, capture_output=True, text=True).stdout


def read_sheet(file):
    """Returns each tray's codes and its order, such as AAB."""
    rows = re.findall(r"^ *\d+ +(\d+) ([AB]) +(\d+) ([AB]) +(\d+) ([AB])$", run("sheet", file), re.M)
    return [(row[0::2], "".join(row[1::2])) for row in rows]


def load(file):
    with open(file) as saved:
        return json.load(saved)


def save(file, comparison):
    with open(file, "w") as saved:
        json.dump(comparison, saved)


def odd_cup(order):
    return next(cup for cup in range(3) if order.count(order[cup]) == 1)


def right_key(order):
    return "lmr"[odd_cup(order)]


def right_if_keyed_left(trays):
    return sum(odd_cup(order) == 0 for _, order in trays)


def check_csv(file, tasters):
    """Expects a row for each of `tasters`, as the sheet and the final report give it."""
    with open(file, "rb") as saved:
        before = saved.read()
    rows = list(csv.reader(run("report", file, "--csv").splitlines()))[1:]
    with open(file, "rb") as saved:
        assert saved.read() == before

    log = re.findall(r"^ *(\d+) +[AB]{3} +\d+ +(\d+) +(\w+) +([\d.]+)", run("report", file), re.M)
    trays = read_sheet(file)
    assert len(rows) == len(log) == len(tasters)
    for row, taster, (codes, order), (number, *score) in zip(rows, tasters, trays, log):
        tea = {"A": "Usual drying", "B": "New drying"}[order[odd_cup(order)]]
        assert row == [number, taster, order, tea, codes[odd_cup(order)], *score], row


class Screen:
    """A tasting screen on a terminal of its own, which is killed if it's left open."""

    def __init__(self, file):
        self.keyboard, self.terminal = pty.openpty()
        self.settings = termios.tcgetattr(self.keyboard)
        fcntl.ioctl(self.terminal, termios.TIOCSWINSZ, struct.pack("4H", 24, 80, 0, 0))
        self.program = subprocess.Popen([PROGRAM, "taste", file], stdin=self.terminal,
                                        stdout=self.terminal)
        atexit.register(self.program.kill)

    def press(self, keys):
        os.write(self.keyboard, keys.encode())

    def wait_for(self, text):
        shown, deadline = b"", time.monotonic() + 30
        while text.encode() not in ESCAPE_SEQUENCE.sub(b" ", shown):
            assert time.monotonic() < deadline, (text, shown)
            if select.select([self.keyboard], [], [], 1)[0]:
                shown += os.read(self.keyboard, 4096)
        assert b"drying" not in shown, shown

    def pause_output(self):
        termios.tcflow(self.terminal, termios.TCOOFF)

    def resume_output(self):
        termios.tcflow(self.terminal, termios.TCOON)

    def close(self):
        self.press("q")
        assert self.program.wait(30) == 0
        assert termios.tcgetattr(self.keyboard) == self.settings, "the terminal wasn't put back"


def taste(file, trays):
    """Keys the odd cup of each tray, and expects that to end the comparison."""
    screen = Screen(file)
    for codes, order in trays:
        screen.wait_for(codes[2])
        screen.press(right_key(order))
    screen.wait_for("over.")
    screen.close()


def check_short_tasting(file):
    """Seven right answers find a difference."""
    run("new", file)
    taste(file, read_sheet(file)[:7])
    assert run("report", file).startswith("A difference was found.")


def check_paused_output(file):
    """Output is paused before the first key, and then after the thanks for the second."""
    run("new", file)
    trays = read_sheet(file)
    screen = Screen(file)
    screen.wait_for(trays[0][0][2])
    screen.pause_output()
    screen.press("l")
    for (codes, _), key in zip(trays[1:], "mr"):
        time.sleep(2)
        screen.press("l")
        time.sleep(2)
        screen.resume_output()
        screen.wait_for(codes[2])
        screen.press(key)
        screen.wait_for("Thank")
        screen.pause_output()
    screen.resume_output()
    screen.close()
    assert load(file)["answers"] == ["left", "middle", "right"]


def prepare_longest(file, *options):
    """Returns the sheet's trays. So faint a difference can't be settled, and all are served."""
    run("new", file, "--trays", "3000", "--noticing", "0.1", *options)
    return read_sheet(file)


def check_longest_tasting(file):
    """The last two of 3,000 trays are tasted."""
    trays = prepare_longest(file)
    assert len(trays) == 3000 and len({code for codes, _ in trays for code in codes}) == 9000
    assert all(len({order for _, order in trays[at:at + 6]}) == 6 for at in range(0, 3000, 6))

    save(file, {**load(file), "answers": ["left"] * 2998})
    taste(file, trays[2998:])
    report = run("report", file)
    right = right_if_keyed_left(trays[:2998]) + 2
    assert report.startswith("More tasting is needed.\n") and f"{right} of 3000" in report
    check_csv(file, [""] * 3000)


def take_trays(file, names):
    """Returns a screen for each name, on which it has been chosen, in the panel's order."""
    screens = [Screen(file) for _ in names]
    for screen in screens:
        screen.wait_for("tasting")
    for place, screen in enumerate(screens):
        screen.press(UP + DOWN * place + "\r")
        screen.wait_for("coming")
    return screens


def check_largest_panel(file):
    """The largest panel takes the last 40 of 3,000 trays, on 40 screens."""
    names = [f"Taster number {number:06}" for number in range(40)]
    trays = prepare_longest(file, "--panel", ",".join(names), "--each", "75")
    comparison = load(file)
    comparison["answers"] = ["left"] * 2960
    comparison["turns"][:2960] = [{"answered": [names[tray % 40], "left"]} for tray in range(2960)]
    save(file, comparison)

    screens = take_trays(file, names)
    assert f"{names[39]} has answered 74 trays, and holds tray 3000." in run("report", file)
    assert run("report", file, "--csv").count(",,,\n") == 2960

    # The last taster's tray is released, so their key doesn't count until they take it again.
    assert run("release", file, names[39].upper()).startswith("Tray 3000 is free.")
    for screen, (codes, _) in zip(screens, trays[2960:]):
        screen.wait_for(codes[2])
    screens[39].press("l")
    screens[39].wait_for("counted")
    screens[39].press(DOWN + "\r")
    screens[39].wait_for(trays[2999][0][2])

    # The answers come in backward, so all 40 are weighed at the last key.
    for screen, (_, order) in reversed(list(zip(screens, trays[2960:]))):
        screen.press(right_key(order))
        screen.wait_for("Thank")
    for screen in screens:
        screen.close()

    report = run("report", file)
    assert report.startswith("More tasting is needed.\n")
    for place, name in enumerate(names):
        right = right_if_keyed_left(trays[place:2960:40]) + 1
        assert f"\n{name}: {right} of 75\n" in report
    check_csv(file, names * 75)


if __name__ == "__main__":
    check_short_tasting("short.json")
    check_paused_output("paused.json")
    check_longest_tasting("long.json")
    check_largest_panel("panel.json")
