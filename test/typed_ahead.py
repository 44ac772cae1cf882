#!/usr/bin/env python3
"""Presses y too early in the built program, when a preview is slow to work out or to draw."""
import termios
import time

from harness import GAMES, Window, large_book, saved_book


def expect_only_a_later_y_deletes(window, slips):
    window.wait_for("y \x1b[0;2msave", "Saved")
    time.sleep(1)
    assert len(saved_book()["history"]) == slips, "a y that was typed ahead deleted a slip"
    window.press("y")
    window.wait_for("Saved")
    assert len(saved_book()["history"]) == slips - 1


with Window(large_book(enrolled=3_000, attending=100, is_varied=False)) as window:
    window.wait_for("Played")

    window.press("d")
    time.sleep(0.1)
    window.press("y")
    expect_only_a_later_y_deletes(window, GAMES)

    # The preview is ready long before this y, but the terminal hasn't taken it.
    termios.tcflow(window.terminal, termios.TCOOFF)
    window.press("d")
    time.sleep(4)
    window.press("y")
    termios.tcflow(window.terminal, termios.TCOON)
    expect_only_a_later_y_deletes(window, GAMES - 1)
