#!/usr/bin/env python3
"""Runs the built program, $PROGRAM, on a rack of 8,000 bobbins with a log of a million rows.

It's tried with an attendant who keeps up and with one who can't, since the search for rounds works
hardest then. The leftover that it records is compared with a plain sum. Then it's tried with a queue
of 50 carpets, on the demo's size of rack and on the large one, which a restart won't take
in another order.
"""
import contextlib
import fcntl
import json
import os
import pty
import random
import select
import struct
import subprocess
import termios
import time

LETTERS, COLUMNS, HEIGHT, WOVEN = "ABCDEFGH", 1000, 2000, 1_000_000
SHOWN, HIDDEN = 12, 3

random.seed(1)
pattern = ["".join(random.choices(LETTERS, k=COLUMNS)) for _ in range(HEIGHT)]


def used(letter, column, rows):
    uses = [SHOWN if row[column] == letter else HIDDEN for row in pattern]
    return rows // HEIGHT * sum(uses) + sum(uses[: rows % HEIGHT])


def wait_for(keyboard, text, what):
    started, output = time.monotonic(), b""
    os.write(keyboard, b"\x0c")  # Ctrl-L redraws it all, where a frame has only what has changed.
    while text.encode() not in output:
        assert time.monotonic() - started < 60, f"it didn't show {text}"
        if select.select([keyboard], [], [], 0.3)[0]:
            output += os.read(keyboard, 65536)
        else:
            os.write(keyboard, b"\x0c")
    print(f"  {what}: {time.monotonic() - started:.2f} s")
    return time.monotonic() - started


@contextlib.contextmanager
def display(folder, size=(50, 200)):
    keyboard, terminal = pty.openpty()
    fcntl.ioctl(terminal, termios.TIOCSWINSZ, struct.pack("4H", *size, 0, 0))
    program = subprocess.Popen([os.environ["PROGRAM"], folder], stdin=terminal, stdout=terminal)
    os.close(terminal)
    try:
        yield keyboard
        os.write(keyboard, b"q")
        try:
            while os.read(keyboard, 65536):
                pass
        except OSError:
            pass  # On Linux, this is how a read says that the program has closed the terminal.
        assert program.wait() == 0
    finally:
        program.kill()


def run(folder, most_left):
    print(folder)
    colors = [
        {"letter": letter, "name": "yarn", "rgb": [9, 9, 9], "full": 10**9, "lengths": [
            used(letter, column, WOVEN) + random.randrange(1000, most_left)
            for column in range(COLUMNS)
        ]}
        for letter in LETTERS
    ]
    os.mkdir(folder)
    with open(f"{folder}/job.json", "w") as file:
        json.dump({
            "loom": {"row_ms": 1000, "shown_use": SHOWN, "hidden_use": HIDDEN},
            "attendant": {"step_ms": 20, "change_ms": 10000, "carries": 8},
            "colors": colors,
            "pattern": pattern,
        }, file)
    with open(f"{folder}/woven.log", "w") as file:
        file.writelines(f"row {row}\n" for row in range(1, WOVEN + 1))

    with display(folder) as keyboard:
        wait_for(keyboard, "1,000,000 rows", "starting")
        with open(f"{folder}/woven.log", "a") as file:
            file.write(f"row {WOVEN + 7}\n")
        wait_for(keyboard, "1,000,007 rows", "a new row")
        os.write(keyboard, b"\ry")
        wait_for(keyboard, "1 changed", "a change")
        os.write(keyboard, b" ")
        wait_for(keyboard, "Under way", "setting off")

    with display(folder) as keyboard:
        wait_for(keyboard, "Under way", "starting on a walk")
        os.write(keyboard, b"r")
        wait_for(keyboard, "taken at row 1,000,007", "reading the job again")
        os.write(keyboard, b"\r\x1b[6~")
        wait_for(keyboard, "At row 999,907", "moving a row")
        os.write(keyboard, b"y")
        wait_for(keyboard, "2 changed", "a change that's dated back")
        os.write(keyboard, b"uy")
        wait_for(keyboard, "1 changed", "taking it back")

    with open(f"{folder}/changes.csv") as file:
        row, name, leftover = file.read().splitlines()[1].split(",")
    letter, column = name[0], int(name[1:]) - 1
    length = colors[LETTERS.index(letter)]["lengths"][column]
    assert (int(row), int(leftover)) == (WOVEN + 7, length - used(letter, column, WOVEN + 7))


def run_queue(folder, letters, columns, height, size):
    print(folder)
    carpets = [
        {"repeats": 10, "pattern": ["".join(random.choices(letters, k=columns)) for _ in range(height)]}
        for _ in range(50)
    ]
    colors = [
        {"letter": letter, "name": f"yarn{letter}", "rgb": [9, 9, 9], "full": 60_000,
         "lengths": [random.randrange(1000, 60_000) for _ in range(columns)]}
        for letter in letters
    ]

    def write_job():
        with open(f"{folder}/job.json", "w") as file:
            json.dump({
                "loom": {"row_ms": 1000, "shown_use": SHOWN, "hidden_use": HIDDEN},
                "attendant": {"step_ms": 250, "change_ms": 10000, "carries": 6},
                "colors": colors,
                **carpets[0],
                "queue": carpets[1:],
            }, file)

    # The first color's bobbins for the whole queue, by a plain sum.
    to_fetch = 0
    for column, length in enumerate(colors[0]["lengths"]):
        use = 10 * sum(
            SHOWN if row[column] == letters[0] else HIDDEN
            for carpet in carpets for row in carpet["pattern"]
        )
        to_fetch += -(-max(use - length, 0) // 60_000)

    os.mkdir(folder)
    write_job()
    with open(f"{folder}/woven.log", "w") as log, display(folder, size) as keyboard:
        wait_for(keyboard, "(1 of 50)", "starting")
        os.write(keyboard, b"c")
        wait_for(keyboard, "To fetch", "the list")
        os.write(keyboard, b"\x1b[6~" * 50)
        wait_for(keyboard, f"Carpet 50 · {to_fetch:,} yarnA", "the last carpet")

        seconds = 0
        for row in range(1, 6):
            print(f"row {row}", file=log, flush=True)
            seconds += wait_for(keyboard, f" {row} of {500 * height:,} rows", "a new row")
        assert seconds < 5 or columns > 64, "the demo's rack didn't keep up with a row a second"

        carpets.pop()
        write_job()
        os.write(keyboard, b"r")
        wait_for(keyboard, "(1 of 49)", "reading the job again")

        os.write(keyboard, b" ")
        wait_for(keyboard, "Under way", "setting off")
        carpets.pop()
        write_job()
        os.write(keyboard, b"r")
        wait_for(keyboard, "(1 of 48)", "reading it during a walk")
        wait_for(keyboard, "Under way", "the walk")

    carpets.reverse()
    write_job()
    restart = subprocess.run([os.environ["PROGRAM"], folder], capture_output=True, text=True)
    assert restart.returncode == 1 and "carpet 1 has woven rows" in restart.stderr


run("keeping-up", most_left=2_000_000)
run("overloaded", most_left=200_000)
run_queue("queue", "ABCDE", columns=64, height=200, size=(24, 80))
run_queue("wide-queue", LETTERS, COLUMNS, height=40, size=(50, 200))
