"""What the scripts share: a large book, and the built program on a terminal of its own."""
import datetime
import fcntl
import json
import os
import pty
import random
import signal
import struct
import subprocess
import termios

GAMES = 100_000
GAMES_PER_DECISION = 20
FOLDER = "academy"
BOOK = f"{FOLDER}/book.json"


def large_book(enrolled, attending, is_varied):
    """Returns a book of GAMES games, with decisions among them.

    A varied one has several head starts, wins for both colors and both kinds of decision.
    Otherwise Black wins even games, and every decision is a regrade.
    """
    rng = random.Random(1)
    pupils = [{"profile": {"name": f"학생{i}", "starting_rank": i % 20}} for i in range(enrolled)]
    for pupil in pupils[attending:]:
        pupil["profile"]["is_attending"] = False

    slips, decisions = [], []
    for i in range(GAMES):
        played = datetime.datetime(2010, 1, 1) + datetime.timedelta(minutes=50 * i)
        black, white = rng.sample(range(enrolled), 2)
        stones, komi_halves, loser = 0, 13, "white"
        if is_varied:
            stones, komi_halves, loser = rng.choice([0, 2, 5]), 1, rng.choice(["black", "white"])
        slips.append({
            "played": f"{played:%Y-%m-%d %H:%M}",
            "black": black,
            "white": white,
            "head_start": {"stones": stones, "komi_halves": komi_halves},
            "ending": {"resigned": loser},
        })
        if i % GAMES_PER_DECISION == 0:
            terms = {"regrade": {"pupil": black, "rank": rng.randrange(20)}}
            if is_varied:
                handicap = {"handicap": {"taker": black, "giver": white, "step": rng.randrange(10)}}
                terms = rng.choice([terms, handicap])
            decisions.append({"from": slips[-1]["played"], "terms": terms, "reason": "겨울 캠프"})
    return {"rules": {}, "pupils": pupils, "history": slips, "decisions": decisions}


def saved_book():
    with open(BOOK, encoding="utf-8") as file:
        return json.load(file)


class Window:
    """Runs the program on a new folder that has this book, until the end of a `with` block."""

    def __init__(self, book):
        os.mkdir(FOLDER)
        with open(BOOK, "w") as file:
            json.dump(book, file)

        signal.alarm(120)
        self.keyboard, self.terminal = pty.openpty()
        fcntl.ioctl(self.terminal, termios.TIOCSWINSZ, struct.pack("4H", 24, 80, 0, 0))
        self.program = subprocess.Popen(
            [os.environ["PROGRAM"], FOLDER], stdin=self.terminal, stdout=self.terminal
        )

    def __enter__(self):
        return self

    def __exit__(self, *_):
        self.program.kill()
        self.program.wait()

    def press(self, keys):
        os.write(self.keyboard, keys.encode())

    def wait_for(self, *texts):
        """Reads what's drawn from now on, until it has any of these texts."""
        drawn = b""
        while not any(text.encode() in drawn for text in texts):
            drawn += os.read(self.keyboard, 65536)

    def quit(self):
        """Presses q, and returns the exit code."""
        os.close(self.terminal)
        self.press("q")
        try:
            while os.read(self.keyboard, 65536):
                pass
        except OSError:
            pass  # Linux reports a closed terminal as an error.
        return self.program.wait()
