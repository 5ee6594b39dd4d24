#!/usr/bin/env python3
"""Types into the built program, $PROGRAM, with a recipe far larger than a bakery's, and checks the
cards that it prints, with every stage in as many loads as are allowed.

With 40 ingredients in 6 stages and 44 locks, a change takes about 0.05 s, a refusal 1.6 s, and a
change that can't keep the dough's wetness 1 s. The cards for the 300 loads take 0.01 s. Under other
locks it's slower: 7 s with every early stage's water and share locked, and 2 to 6 s with a cell
locked in each of a dozen ingredients."""
import fcntl
import json
import os
import pty
import re
import select
import struct
import subprocess
import sys
import termios
import time

INGREDIENTS, STAGES = map(int, sys.argv[1:] or (40, 6))
CONTENTS = [(1000, 0), (0, 1000), (500, 500), (0, 870), (1000, 0), (0, 0)]
DOUGH = STAGES - 1


def amount(tenths):
    return {"tenths": tenths, "nanograms": tenths * 10**8}


ingredients = [
    {"id": i, "name": f"Item {i}", "flour": CONTENTS[i % 6][0], "water": CONTENTS[i % 6][1]}
    for i in range(INGREDIENTS)
]
stages = [{"id": s, "name": f"Stage {s}", "into": min(s + 2, DOUGH)} for s in range(DOUGH)]
stages.append({"id": DOUGH, "name": "Dough"})
amounts = [
    [{"cell": [i, s]}, amount((100 + (i * 37 + s * 91) % 400) * (20 if s == DOUGH else 1))]
    for i in range(INGREDIENTS)
    for s in range(STAGES)
] + [[{"kept": s}, amount(1000)] for s in range(DOUGH)]

# Every percentage is locked but those of the first flour and the first water.
locks = ["loaf_weight"] + [{"percent": i} for i in range(2, INGREDIENTS)]
locks += [{"amount": {"kept": s}} for s in range(DOUGH)]
recipe = {"title": "Large", "ingredients": ingredients, "stages": stages, "amounts": amounts, "loaf": 900 * 10**9}
with open("large.json", "w") as file:
    json.dump({"recipe": recipe, "locks": locks}, file)

keyboard, terminal = pty.openpty()
fcntl.ioctl(terminal, termios.TIOCSWINSZ, struct.pack("4H", 40, 200, 0, 0))
program = subprocess.Popen([os.environ["PROGRAM"], "large.json"], stdin=terminal, stdout=terminal)
os.close(terminal)


def press(keys, expected):
    started, output = time.monotonic(), b""
    os.write(keyboard, keys)
    while expected not in output:
        assert time.monotonic() - started < 120, f"no {expected} after {keys}"
        if select.select([keyboard], [], [], 0.5)[0]:
            output += os.read(keyboard, 65536)
        else:
            os.write(keyboard, b"\x0c")  # Ctrl-L has the whole screen sent, not just what changed.
    print(f"{keys}: {time.monotonic() - started:.2f} s")


def printed_cards():
    """Each card as often as it's mixed, with what's done after combining left for its last load."""
    printed = subprocess.check_output([os.environ["PROGRAM"], "large.json", "--cards"], text=True)
    loads = []
    for card in printed.replace("Divide each load into", "Divide into").split("\n\n"):
        repeats = re.search(r"^Mix this (\d+) times\.$", card, re.MULTILINE)
        loads += [card.split("Combine all")[0]] * (int(repeats[1]) - 1 if repeats else 0) + [card]
    return "\n\n".join(loads)


def weights(label, cards):
    """The tenths of a gram after each match of the label."""
    return [int(grams.replace(".", "")) for grams in re.findall(label + r" +([\d.]+) g", cards)]


try:
    press(b"", b"quit")
    press(b"n9000\r", b"Set")
    press(b"w1\r", b"Conflicting")
    # With the dough's flour locked, no search can keep the wetness, which is the slowest way to size.
    press(b"wkk ", b"Locked")
    press(b"n9500\r", b"went")
    press(b"u", b"Undone")
    # Nor can it when the dough's water is typed.
    press(b"wk3500000\r", b"went")
    press(b"u", b"Undone")

    cards = printed_cards()
    assert "Divide into 9,000 loaves of 900.0 g." in cards, cards[-300:]
    assert sum(weights(r"\[ \] Item \d+", cards)) == 9000 * 9000 + DOUGH * 1000

    # Give each stage the smallest mixer that takes it in 50 loads, starting from the dough.
    mixers = [-(-weight // 50) for weight in weights("Mixes to", cards)]
    press(b"njj", b"limit")
    for tenths in reversed(mixers):
        press(b"%d.%d\r" % divmod(tenths, 10), b"went")
        press(b"h", b"")
    press(b"n9001\r", b"past")
    press(b"f", b"Set")
    press(b"c", b"reads")
    press(b"q", b"\x1b[?1049l")
    assert program.wait(30) == 0
finally:
    program.kill()

cards = printed_cards()
assert cards.count("Divide into 180 loaves of 900.0 g.") == 50, cards[-300:]
assert sum(weights(r"\[ \] Item \d+", cards)) == 9000 * 9000 + DOUGH * 1000
assert weights("Keep back", cards) == [1000] * DOUGH
loads = weights("Mixes to", cards)
assert len(loads) == 50 * STAGES and all(load <= mixers[at // 50] for at, load in enumerate(loads))
