#!/usr/bin/env python3
"""Enters slips and a regrade into a book of 100,000 games, using the built program."""
import time

from harness import Window, large_book, saved_book


def timed_press(window, keys, expected):
    started = time.monotonic()
    window.press(keys)
    window.wait_for(expected)
    seconds = time.monotonic() - started
    print(f"{expected}: {seconds:.2f} s")
    return seconds


def save(window, keys, previewed):
    timed_press(window, keys, previewed)
    timed_press(window, "", "save")
    timed_press(window, "y", "Saved")


book = large_book(enrolled=200, attending=200, is_varied=True)
terms = {"handicap": {"taker": 1, "giver": 2, "step": 7}}
book["decisions"].append({"from": "2020-01-01 16:00", "terms": terms, "reason": ""})

with Window(book) as window:
    opening = timed_press(window, "", "Played")

    # The book's last decision sets this pair's handicap.
    timed_press(window, "n\x152020-01-01\r1600\r학생1\r학생2", "Ladder: 학생1 takes 7 stones")

    # If each of these keys replayed the book, they would take many times as long as opening it.
    typing = timed_press(window, "\r\r\r\r" + "1\x7f" * 150 + "40\r2\r38\r3", "B+0.5")
    assert typing < 5 * opening + 2
    timed_press(window, "\x1b", "Played")

    save(window, "n\x152009-12-31\r1600\r학생0\r학생20\r0\r6.5\rw\rb\r", "100,000 later games")
    save(window, "5r\x152009-12-30\r\x151600\r학생0\r5k\r\r", "no longer earns 29k")
    assert window.quit() == 0

saved = saved_book()
history, decisions = saved["history"], saved["decisions"]
assert history[0]["played"] == "2009-12-31 16:00"
assert history[1:] == book["history"]
assert decisions[0]["terms"] == {"regrade": {"pupil": 0, "rank": 25}}
assert decisions[1:] == book["decisions"]
