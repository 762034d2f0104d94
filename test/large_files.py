#!/usr/bin/env python3
"""Stretches a file of one roll in each way that adds no swatches, and runs $PROGRAM on it.

Each takes well under a second, and would take minutes if the time grew with the square of the size.
"""
import os
import subprocess

COUNT = 300_000
HEADER, ROW = "roll,yards,X,Y,Z", "A,60,17,18,19"


def with_columns(names):
    return f"{HEADER},{','.join(names)}\n{ROW}{',' * len(names)}\n"


FILES = {
    "blank columns": with_columns([""] * COUNT),
    "named columns": with_columns([f"note {number}" for number in range(COUNT)]),
    "repeated columns": with_columns([f"note {number // 2}" for number in range(COUNT)]),
    "empty rows": ",,,,\n" * COUNT + f"{HEADER}\n" + "\n" * COUNT + ROW,
    "quotes in a cell": f'{HEADER},note\n{ROW},"' + '60"" wide, ' * COUNT + '"',
    "words in a name": f"{HEADER}\n" + "a " * COUNT + ROW,
    "numbers in a name": f"{HEADER}\n" + "0" * COUNT + "1 \u2013 0" * COUNT + ROW,
    "spaced accents in a name": f"{HEADER}\na" + " \u0301 \u0323" * COUNT + ROW,
    "accents in a name": f"{HEADER}\na" + "\u0301\u0323" * COUNT + ROW,
}


def sort(kind, text):
    print(kind, flush=True)
    command = [os.environ["PROGRAM"], "-", "-t", "1", "-m", "50"]
    return subprocess.run(command, input=text, capture_output=True, encoding="utf-8", timeout=20)


for kind, text in FILES.items():
    run = sort(kind, text)
    assert run.returncode == 0 and "Lot 1: 1 roll, 60.00 yd" in run.stdout, run.stderr

run = sort("lines in a cell", f'{HEADER},note\n{ROW},"' + "torn\n" * COUNT + '"')
assert run.returncode == 1 and run.stdout == "" and "on line 2 " in run.stderr, run.stderr
