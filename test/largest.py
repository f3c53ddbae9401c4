#!/usr/bin/env python3
"""Fills and repairs the longest match in the built program, $PROGRAM, and follows its card."""
import fcntl
import json
import os
import pty
import re
import struct
import subprocess
import termios
import time

MINUTES = 24 * 60
positions = ["GK"] + [f"P{number}" for number in range(10)]
# The card has first names, except for the two children who share one.
full_names = {f"Child{number}": f"Child{number} van der Berg" for number in range(23)}
full_names |= {name: name for name in ["Ava Lindqvist", "Ava Petrov"]}
names = list(full_names.values())

os.mkdir("team")
with open("team/sheet.json", "w") as file:
    json.dump(
        {
            "periods": MINUTES,
            "period_minutes": 1,
            "positions": positions,
            "squad": [{"name": name, "keeps_goal": True, "carried_seconds": 0} for name in names],
            "played": 0,
            "columns": [{"until": MINUTES, "places": [None] * len(positions), "away": []}],
        },
        file,
    )


def press(keys, replacement=None):
    """Opens the team, types the keys and quits. Returns each minute's places, as they were saved.

    A replacement is written over sheet.json once the team is open.
    """
    started = time.monotonic()
    keyboard, terminal = pty.openpty()
    fcntl.ioctl(terminal, termios.TIOCSWINSZ, struct.pack("4H", 24, 80, 0, 0))
    program = subprocess.Popen([os.environ["PROGRAM"], "team"], stdin=terminal, stdout=terminal)
    os.close(terminal)

    screen = b""
    while b"quit" not in screen:
        screen += os.read(keyboard, 4096)
    if replacement is not None:
        with open("team/sheet.json", "wb") as file:
            file.write(replacement)
    os.write(keyboard, keys + b"q")
    try:
        while os.read(keyboard, 4096):
            pass
    except OSError:
        pass  # This is how Linux says that the program has closed the terminal.

    assert program.wait() == 0
    print(f"{keys} took {time.monotonic() - started:.1f} s")
    with open("team/sheet.json") as file:
        return [column["places"] for column in json.load(file)["columns"]]


def follow_card():
    field, grid = {}, []
    with open("team/card.txt") as file:
        for line in file:
            words = line.replace(",", "").split()
            if line.startswith("Minute"):
                grid += [[field[position] for position in positions]] * (int(words[1]) - len(grid))
            elif line.startswith(" "):
                incoming = re.split(r" on for | \(from ", " ".join(words[1:]))[0]
                field[words[0]] = full_names[incoming]
    return grid + [[field[position] for position in positions]] * (MINUTES - len(grid))


planned = press(b"f")
minutes = [sum(name in places for places in planned) for name in names]
assert sum(minutes) == MINUTES * len(positions) and max(minutes) - min(minutes) <= 1, minutes
assert follow_card() == planned

# The first keeper leaves after 100 minutes.
repaired = press(b"l100\r\r")
assert repaired[:100] == planned[:100]
assert all(planned[0][0] not in places and len(set(places)) == len(positions) for places in repaired[100:])
assert follow_card() == repaired

# A child who isn't in the match is added, after a large file has replaced the sheet.
backup = bytes(range(256)) * 40_000
assert press(b"saKai\rn\r", backup) == repaired
with open("team/sheet.json") as file:
    assert all("Kai" in column["away"] for column in json.load(file)["columns"])
with open("team/sheet-found-1.json", "rb") as file:
    assert file.read() == backup
assert not os.path.exists("team/sheet-found-2.json")
full_names["Kai"] = "Kai"

# On an empty grid, the last child of the old squad is to leave after one minute, and so starts.
early = press(b"t0\rXl" + b"\x1b[B" * 24 + b"1\r\rf")
assert names[-1] in early[0] and all(None not in places for places in early)

# Next week, the match has two halves with a turn for each minute, and each half has one keeper.
HALF = MINUTES // 2
turns = press(f"n\rm\x152\t\x15{HALF}\t\t\x15{HALF}\rf".encode())
assert len(turns) == MINUTES and follow_card() == turns
assert all(len({places[0] for places in half}) == 1 for half in (turns[:HALF], turns[HALF:]))

# The first keeper leaves, and whoever takes over is moved into goal in each turn until the break.
repaired = press(b"l100\r\r")
assert repaired[:100] == turns[:100] and follow_card() == repaired
assert len({places[0] for places in repaired[100:HALF]}) == 1
assert all(turns[0][0] not in places and None not in places for places in repaired[100:])

# Nobody keeps goal any more, so a new plan after another departure leaves the goal as it was.
DOWN = b"\x1b[B"
press(b"s" + (b"g" + DOWN) * len(full_names))
afresh = press(DOWN + b"l200\rr\r")
gone = repaired[0][1]
assert afresh[:200] == repaired[:200] and afresh != repaired
assert [now[0] for now in afresh[200:]] == [None if was[0] == gone else was[0] for was in repaired[200:]]

# A match of 100 minutes ends before both departures, so it's only applied after y.
shorten = b"t0\rm\x151\t\x15100\t\t\x15100\r"
assert press(shorten + b"n\x1b") == afresh
assert len(press(shorten + b"y")) == 100
