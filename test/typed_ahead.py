#!/usr/bin/env python3
"""Presses y too early in the built program, when a preview is slow to work out or to draw."""
import datetime
import fcntl
import json
import os
import pty
import random
import signal
import struct
import subprocess
import termios
import time

PUPILS = 3_000
ATTENDING = 100
GAMES = 100_000
GAMES_PER_REGRADE = 20


def make_book():
    rng = random.Random(1)
    pupils = [
        {"profile": {"name": f"학생{i}", "starting_rank": i % 20, "is_attending": i < ATTENDING}}
        for i in range(PUPILS)
    ]
    slips, decisions = [], []
    for i in range(GAMES):
        played = datetime.datetime(2010, 1, 1) + datetime.timedelta(minutes=50 * i)
        black, white = rng.sample(range(PUPILS), 2)
        slips.append({
            "played": f"{played:%Y-%m-%d %H:%M}",
            "black": black,
            "white": white,
            "head_start": {"stones": 0, "komi_halves": 13},
            "ending": {"resigned": "white"},
        })
        if i % GAMES_PER_REGRADE == 0:
            terms = {"regrade": {"pupil": black, "rank": rng.randrange(20)}}
            decisions.append({"from": slips[-1]["played"], "terms": terms, "reason": ""})
    return {"rules": {}, "pupils": pupils, "history": slips, "decisions": decisions}


def wait_for(*texts):
    screen = b""
    while not any(text.encode() in screen for text in texts):
        screen += os.read(keyboard, 65536)


def saved_slips():
    with open("academy/book.json", encoding="utf-8") as file:
        return len(json.load(file)["history"])


def expect_only_a_later_y_deletes(slips):
    wait_for("y \x1b[0;2msave", "Saved")
    time.sleep(1)
    assert saved_slips() == slips, "a y that was typed ahead deleted a slip"
    os.write(keyboard, b"y")
    wait_for("Saved")
    assert saved_slips() == slips - 1


os.mkdir("academy")
with open("academy/book.json", "w") as file:
    json.dump(make_book(), file)

signal.alarm(120)
keyboard, terminal = pty.openpty()
fcntl.ioctl(terminal, termios.TIOCSWINSZ, struct.pack("4H", 24, 80, 0, 0))
program = subprocess.Popen([os.environ["PROGRAM"], "academy"], stdin=terminal, stdout=terminal)
try:
    wait_for("Played")

    os.write(keyboard, b"d")
    time.sleep(0.1)
    os.write(keyboard, b"y")
    expect_only_a_later_y_deletes(GAMES)

    # The preview is ready long before this y, but the terminal hasn't taken it.
    termios.tcflow(terminal, termios.TCOOFF)
    os.write(keyboard, b"d")
    time.sleep(4)
    os.write(keyboard, b"y")
    termios.tcflow(terminal, termios.TCOON)
    expect_only_a_later_y_deletes(GAMES - 1)
finally:
    program.kill()
    program.wait()
