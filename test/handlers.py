#!/usr/bin/env python3
"""Checks that a script's handlers don't catch what the rewrite adds, or what they didn't catch before."""
import os
import sys

sys.dont_write_bytecode = True
from compared import expect_same, expect_stop, filled, report
from harness import write_log

write_log(1100)
BAD_SITE = "a record couldn't be read or filtered: ValueError(\"invalid literal for int() with base 10: 'A'\")"

expect_stop("""
    LOAD
    sites = [int(r['site']) for r in rows]
    try: print(max(sites))
    except: print('no readings')
    """, BAD_SITE)

expect_same("""
    temps = []
    for r in csv.DictReader(open('log.csv')):
        try: temps.append(float(r['temp']))
        except: continue
    print(len(temps))
    """)

CATCHERS = [
    "try:\n    BODY\nexcept: print('hidden')",
    "try:\n    BODY\nexcept BaseException: print('hidden')",
    "try:\n    BODY\nexcept (ValueError, SystemExit): print('hidden')",
    "try:\n    BODY\nfinally: sys.exit()",
    "with contextlib.suppress(BaseException):\n    BODY",
]

# No handler can hide a bad record that the original would have stopped at, or a failed check.
EDIT = "subprocess.run([sys.executable, '-c', 'print(1, file=open(\"log.csv\", \"r+\"))'])"
for catcher in CATCHERS:
    for scan in ["print(max(ns))", "for n in ns: print(n)", "show(ns)", "show(ns, **{})", "print(sum(n > max(ns) for n in range(3)))"]:
        expect_stop(f"def show(xs): print(max(xs))\nLOAD\nns = [int(r['site']) for r in rows]\n{filled(catcher, BODY=scan)}",
                    BAD_SITE)
    for body, complaint in [
        ("LOAD\nfor r in rows: operator.setitem(r, 'temp', 0)", "a record was changed, and later passes wouldn't see that"),
        ("rows = list(open(os.devnull))\nprint(len(rows))", f"{os.devnull} has to be a regular file, since it's read more than once"),
        (f"LOAD\n{EDIT}\nprint(len(rows))", "the log changed while this script was reading it: KeyError('fuel')"),
    ]:
        expect_stop(f"import operator, os, subprocess\n{filled(catcher, BODY=body)}", complaint)
        write_log(1100)

# A bad record in a filter that's never reached stops nothing.
expect_same("LOAD\nif len(rows): sys.exit()\nns = [int(r['site']) for r in rows]\ntry: print(max(ns))\nexcept: pass")

# A scan that stops early makes no noise, whatever is around the line that hands a record on.
for catcher in ["try:\n    BODY\nexcept: pass", "try:\n    BODY\nexcept BaseException: raise ValueError('bad line')"]:
    for making in [
        "xs = []\nfor x in open('log.csv'):\n    APPEND",
        "LOAD\nxs = []\nfor x in rows:\n    APPEND",
        "def load():\n    xs = []\n    for x in open('log.csv'):\n        APPEND\n    return xs\nxs = load()",
        "def read():\n    for x in open('log.csv'):\n        YIELD\nxs = list(read())",
    ]:
        made = filled(making, APPEND=filled(catcher, BODY="xs.append(x)"), YIELD=filled(catcher, BODY="yield x"))
        expect_same(f"{made}\nprint(xs[0])\nfor x in xs:\n    print(x)\n    break")

report()
