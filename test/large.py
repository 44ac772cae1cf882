#!/usr/bin/env python3
"""Enters slips and a regrade into a book of 100,000 games, using the built program."""
import datetime
import fcntl
import json
import os
import pty
import random
import signal
import struct
import subprocess
import termios
import time

PUPILS = 200
GAMES = 100_000
GAMES_PER_DECISION = 20


def make_book():
    rng = random.Random(1)
    pupils = [{"profile": {"name": f"학생{i}", "starting_rank": i % 20}} for i in range(PUPILS)]
    slips, decisions = [], []
    for i in range(GAMES):
        played = datetime.datetime(2010, 1, 1) + datetime.timedelta(minutes=50 * i)
        black, white = rng.sample(range(PUPILS), 2)
        slips.append({
            "played": f"{played:%Y-%m-%d %H:%M}",
            "black": black,
            "white": white,
            "head_start": {"stones": rng.choice([0, 2, 5]), "komi_halves": 1},
            "ending": {"resigned": rng.choice(["black", "white"])},
        })
        if i % GAMES_PER_DECISION == 0:
            terms = rng.choice([
                {"regrade": {"pupil": black, "rank": rng.randrange(20)}},
                {"handicap": {"taker": black, "giver": white, "step": rng.randrange(10)}},
            ])
            decisions.append({"from": slips[-1]["played"], "terms": terms, "reason": "겨울 캠프"})
    terms = {"handicap": {"taker": 1, "giver": 2, "step": 7}}
    decisions.append({"from": "2020-01-01 16:00", "terms": terms, "reason": ""})
    return {"rules": {}, "pupils": pupils, "history": slips, "decisions": decisions}


def press(keys, expected):
    started = time.monotonic()
    os.write(keyboard, keys.encode())
    screen = b""
    while expected.encode() not in screen:
        screen += os.read(keyboard, 65536)
    seconds = time.monotonic() - started
    print(f"{expected}: {seconds:.2f} s")
    return seconds


book = make_book()
os.mkdir("academy")
with open("academy/book.json", "w") as file:
    json.dump(book, file)

signal.alarm(120)
keyboard, terminal = pty.openpty()
fcntl.ioctl(terminal, termios.TIOCSWINSZ, struct.pack("4H", 24, 80, 0, 0))
program = subprocess.Popen([os.environ["PROGRAM"], "academy"], stdin=terminal, stdout=terminal)
os.close(terminal)

opening = press("", "Played")

# The book's last decision sets this pair's handicap.
press("n\x152020-01-01\r1600\r학생1\r학생2", "Ladder: 학생1 takes 7 stones")

# If each of these keys replayed the book, they would take many times as long as opening it.
typing = press("\r\r\r\r" + "1\x7f" * 150 + "40\r2\r38\r3", "B+0.5")
assert typing < 5 * opening + 2
press("\x1b", "Played")

press("n\x152009-12-31\r1600\r학생0\r학생20\r0\r6.5\rw\rb\r", "100,000 later games")
press("", "save")
press("y", "Saved")
press("5r\x152009-12-30\r\x151600\r학생0\r5k\r\r", "no longer earns 29k")
press("", "save")
press("y", "Saved")
os.write(keyboard, b"q")
try:
    while os.read(keyboard, 65536):
        pass
except OSError:
    pass  # Linux reports a closed terminal as an error.

assert program.wait() == 0
with open("academy/book.json", encoding="utf-8") as file:
    saved = json.load(file)
history, decisions = saved["history"], saved["decisions"]
assert history[0]["played"] == "2009-12-31 16:00"
assert history[1:] == book["history"]
assert decisions[0]["terms"] == {"regrade": {"pupil": 0, "rank": 25}}
assert decisions[1:] == book["decisions"]
