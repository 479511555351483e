#!/usr/bin/env python3
"""Checks that what a loop leaves in a variable gets to whichever line reads it next."""
import sys

sys.dont_write_bytecode = True
from compared import expect_refusal, expect_same, filled, report
from harness import write_log

write_log(40)

expect_same("""
    previous = None
    for path in ['log.csv', 'log.csv']:
        rows = list(csv.DictReader(open(path)))
        restarts = 0
        for r in rows:
            if previous is not None and int(r['id']) < previous: restarts += 1
            previous = int(r['id'])
        print(restarts)
    """)

# Each of these runs its body twice, and keeps `last` in between.
ROUNDS = [
    "last = -1\nfor day in 'ab':\n    BODY",
    "last, days = -1, 2\nwhile days:\n    days -= 1\n    BODY",
    "last = -1\ndef day():\n    global last\n    BODY\nday()\nday()",
    "def main():\n    last = -1\n    def day():\n        nonlocal last\n        BODY\n    day()\n    day()\nmain()",
]
for rounds in ROUNDS:
    for body in [
        "LOAD\nn = 0\nfor r in rows:\n    n += last\n    last = r['temp']\nprint(n)",
        "LOAD\nn = 0\nfor r in rows:\n    last += 1\n    n = last\nprint(n)",
        "print(last)\nLOAD\nfor r in rows: last = r['temp']",
        "LOAD\nprint(last)\nfor r in rows: last = r['temp']",
        "LOAD\nrises = []\nfor r in rows:\n    rises.append(r['temp'] - last)\n    last = r['temp']\nprint(rises[0])",
    ]:
        expect_same(filled(rounds, BODY=body))
    loading = "rows = []\nfor line in open('log.csv'):\n    last += 1\n    rows.append((last, line))\nprint(rows[-1])"
    expect_refusal(filled(rounds, BODY=loading), "`last` is left over from loading")

# A line that might have set the variable again doesn't hide the loop's value.
for later in [
    "try: int('x')\nexcept KeyError: last = 0\nexcept ValueError: print(last)",
    "try: last = int('x')\nexcept ValueError: pass\nprint(last)",
    "try: last = int('1')\nfinally: print(last)",
    "with contextlib.suppress(ValueError): last = int('x')\nprint(last)",
    "for last in []: pass\nprint(last)",
    "while not rows: last = 0\nprint(last)",
    "if not rows: last = 0\nelse: print(last)",
    "match 1:\n    case 0: last = 0\n    case 1: print(last)",
]:
    expect_same(f"LOAD\nlast = -1\nfor r in rows: last = r['temp']\n{later}")

# Nor does a line above the loop, in a statement that they're both in.
LOOP = "last = -1\nfor r in rows: last = r['temp']"
for around in [
    "with open('out', 'a') as out:\n    LOOP\n    if not sys.argv: last = 0",
    "if sys.argv:\n    LOAD\n    LOOP\nelse: last = 0",
    "if not sys.argv: last = 0\nelse:\n    LOAD\n    LOOP\n    if not sys.argv: last = 0",
]:
    expect_same("LOAD\n" * ("LOAD" not in around) + filled(around, LOOP=LOOP) + "\nprint(last)")

# A loop that an error stops leaves what it had got to, wherever the error is caught.
FAILING = "LOAD\nfor r in rows: total += 1 / (total < 3)"
for catching in ["try:\n    BODY\nexcept ZeroDivisionError: pass", "with contextlib.suppress(ZeroDivisionError):\n    BODY"]:
    caught = filled(catching, BODY=FAILING)
    expect_same(f"total = 0\n{caught}\nprint(total)")
    expect_same(f"total = 0\ndef show(): print(total)\n{caught}\nshow()")
    expect_same(filled("total = 0\nfor day in 'ab':\n    print(total)\n    BODY", BODY=caught))
    adding = filled("def add():\n    global total\n    BODY", BODY=FAILING)
    expect_same(f"total = 0\n{adding}\n{filled(catching, BODY='add()')}\nprint(total)")

report()
