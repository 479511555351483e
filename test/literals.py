#!/usr/bin/env python3
"""Checks that moving and indenting a script's lines changes none of its literals."""
import sys

sys.dont_write_bytecode = True
from compared import expect_same, report
from harness import write_log

write_log(40)

expect_same('LOAD\nprint(len(rows), b"""site\ntemp""")')

# Each has a line that isn't indented, one that is, and one that looks like a comment.
LINES = "a\nb\n    c\n# d"
LITERALS = [f'{prefix}"""{LINES}"""' for prefix in ["", "r", "f", "b", "rb"]] + [
    f"{prefix}'a\\\n  b'" for prefix in ["", "f", "b"]] + [f"(b'a'\n  b'''{LINES}''')"]
for literal in LITERALS:
    for place in [
        "LOAD\nx = TEXT\nprint(len(rows), x)",
        "LOAD\nprint(max(TEXT for r in rows))",
        "LOAD\nprint(len(rows))\nx = TEXT\nprint(max(x for r in rows))",
        "LOAD\nx = TEXT\nfor r in rows: x += TEXT\nprint(x)",
        "LOAD\nxs = [TEXT for r in rows]\nfor x in xs: print(x)",
        "LOAD\nfor r in rows: r['x'] = TEXT\nprint(rows[0])",
        "def load(): return [TEXT for line in open('log.csv')]\nrows = load()\nprint(rows[0])",
    ]:
        expect_same(place.replace("TEXT", literal))

report()
