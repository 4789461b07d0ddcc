#!/usr/bin/env python3
"""Runs the built program, $PROGRAM, on a rack of 8,000 bobbins with a log of a million rows.

It's tried with an attendant who keeps up and with one who can't, since the search for rounds works
hardest then. The leftover that it records is compared with a plain sum.
"""
import contextlib
import fcntl
import json
import os
import pty
import random
import select
import struct
import subprocess
import termios
import time

LETTERS, COLUMNS, HEIGHT, WOVEN = "ABCDEFGH", 1000, 2000, 1_000_000
SHOWN, HIDDEN = 12, 3

random.seed(1)
pattern = ["".join(random.choices(LETTERS, k=COLUMNS)) for _ in range(HEIGHT)]


def used(letter, column, rows):
    uses = [SHOWN if row[column] == letter else HIDDEN for row in pattern]
    return rows // HEIGHT * sum(uses) + sum(uses[: rows % HEIGHT])


def wait_for(keyboard, text, what):
    started, output = time.monotonic(), b""
    os.write(keyboard, b"\x0c")  # Ctrl-L redraws it all, where a frame has only what has changed.
    while text.encode() not in output:
        assert time.monotonic() - started < 60, f"it didn't show {text}"
        if select.select([keyboard], [], [], 0.3)[0]:
            output += os.read(keyboard, 65536)
        else:
            os.write(keyboard, b"\x0c")
    print(f"  {what}: {time.monotonic() - started:.2f} s")


@contextlib.contextmanager
def display(folder):
    keyboard, terminal = pty.openpty()
    fcntl.ioctl(terminal, termios.TIOCSWINSZ, struct.pack("4H", 50, 200, 0, 0))
    program = subprocess.Popen([os.environ["PROGRAM"], folder], stdin=terminal, stdout=terminal)
    os.close(terminal)
    try:
        yield keyboard
        os.write(keyboard, b"q")
        try:
            while os.read(keyboard, 65536):
                pass
        except OSError:
            pass  # On Linux, this is how a read says that the program has closed the terminal.
        assert program.wait() == 0
    finally:
        program.kill()


def run(folder, most_left):
    print(folder)
    colors = [
        {"letter": letter, "name": "yarn", "rgb": [9, 9, 9], "full": 10**9, "lengths": [
            used(letter, column, WOVEN) + random.randrange(1000, most_left)
            for column in range(COLUMNS)
        ]}
        for letter in LETTERS
    ]
    os.mkdir(folder)
    with open(f"{folder}/job.json", "w") as file:
        json.dump({
            "loom": {"row_ms": 1000, "shown_use": SHOWN, "hidden_use": HIDDEN},
            "attendant": {"step_ms": 20, "change_ms": 10000, "carries": 8},
            "colors": colors,
            "pattern": pattern,
        }, file)
    with open(f"{folder}/woven.log", "w") as file:
        file.writelines(f"row {row}\n" for row in range(1, WOVEN + 1))

    with display(folder) as keyboard:
        wait_for(keyboard, "1,000,000 rows", "starting")
        with open(f"{folder}/woven.log", "a") as file:
            file.write(f"row {WOVEN + 7}\n")
        wait_for(keyboard, "1,000,007 rows", "a new row")
        os.write(keyboard, b"\ry")
        wait_for(keyboard, "1 changed", "a change")
        os.write(keyboard, b" ")
        wait_for(keyboard, "Under way", "setting off")

    with display(folder) as keyboard:
        wait_for(keyboard, "Under way", "starting on a walk")
        os.write(keyboard, b"\r\x1b[6~")
        wait_for(keyboard, "At row 999,907", "moving a row")
        os.write(keyboard, b"y")
        wait_for(keyboard, "2 changed", "a change that's dated back")
        os.write(keyboard, b"uy")
        wait_for(keyboard, "1 changed", "taking it back")

    with open(f"{folder}/changes.csv") as file:
        row, name, leftover = file.read().splitlines()[1].split(",")
    letter, column = name[0], int(name[1:]) - 1
    length = colors[LETTERS.index(letter)]["lengths"][column]
    assert (int(row), int(leftover)) == (WOVEN + 7, length - used(letter, column, WOVEN + 7))


run("keeping-up", most_left=2_000_000)
run("overloaded", most_left=200_000)
