#!/usr/bin/env python3
"""Checks that each rewritten script does what the original does, in the number of passes expected."""
import sys
from pathlib import Path
from textwrap import dedent

sys.dont_write_bytecode = True
from harness import rewrite, run, times_opened, write_log

IMPORTS = "import csv, heapq, math, statistics, sys\nfrom collections import Counter, defaultdict\nimport alerts\n"
LOAD = "rows = [dict(r, fuel=float(r['fuel']), temp=int(r['temp'])) for r in csv.DictReader(open(sys.argv[1]))]\n"
SCANS = "print(rows[0])\n"

Path("alerts.py").write_text(dedent("""
    limits = {'temp': 70}
    def send(x): print('sent', x)
    def lower(): limits['temp'] -= 5
    """))
cases = []


def whole(source, opens):
    cases.append((dedent(source), opens))


def case(body, passes):
    """The log is opened once more than there are passes, to check its start."""
    whole(IMPORTS + LOAD + dedent(body), passes + 1)


# Ways to load and to lay out a script. A `with` stays in the script, and opens the log once more.
whole("rows = open('log.csv').readlines()\n" + SCANS, 2)
whole("import sys; rows = list(open('log.csv')); " + SCANS, 2)
whole("with open('log.csv') as f: rows = f.read().splitlines()\r\n" + SCANS, 3)
whole('''
    """A docstring."""
    from __future__ import division
    import csv, dataclasses, pathlib

    @dataclasses.dataclass
    class Reading:
        site: str
        fuel: float

    def main():
    \tpath = pathlib.Path('log.csv')
    \trows: list[Reading] = []
    \twith path.open(newline='') as f:
    \t\treader = csv.reader(f)
    \t\theader = next(reader)
    \t\tfor fields in reader:
    \t\t\tif not fields: continue
    \t\t\trows.append(
    \t\t\t\tReading(fields[1], float(fields[3])),
    \t\t\t)
    \tpath = 'report.txt'
    \tprint(header, path, max(rows, key=lambda r: r.fuel))

    if __name__ == '__main__':
    \tmain()
    ''', 3)
whole("list = len = iter = next = hash = 0\nrows = [x for x in open('log.csv').readlines()[1:]]\nprint(rows[-2:])", 2)

# Loops with unrecognized effects read the log by themselves.
case("""
    for r in rows:
        if r['temp'] > 89: alerts.send(r)
    for i, r in enumerate(rows[1:]):
        print(i, r)
        if i > 2: break
    """, 2)

for size in [2500, 1000, 1, 0]:
    write_log(size)
    for source, opens in cases:
        rewritten = rewrite(source)
        assert rewritten.returncode == 0, source + rewritten.stderr
        old, new = run("old.py"), run("new.py")
        assert old == new, f"{source}\nwith {size} records gave\n{old}\nand then\n{new}"
        if size == 2500:
            assert old[0] == 0, f"{source}\n{old}"
            assert times_opened() == opens, f"{source}\nopened the log {times_opened()} times\n{rewritten.stdout}"
