#!/usr/bin/env python3
"""Checks that however a list is searched, a longer log is read no more often than a short one."""
import sys

sys.dont_write_bytecode = True
from harness import rewrite, run, times_opened, write_log

START = """\
import csv
def has(xs, x): return x in xs
def has_too(x, xs): return has(xs, x)
def matches(xs, ys): return sum(x['id'] in ys for x in xs)
rows = list(csv.DictReader(open('log.csv')))
"""
FILTER = "off = [r['id'] for r in rows if r['state'] == 'off']\n"
FILTERS = [
    FILTER,
    "off = []\nfor r in rows:\n    if r['state'] == 'off': off.append(r['id'])\n",
    "stopped = list(filter(lambda r: r['state'] == 'off', rows))\noff = [r['id'] for r in stopped]\n",
]
SEARCHES = [
    "{} in off", "{} not in off[1:]", "{} in set(off)", "int({}) in map(int, off)", "has(off, {})", "has_too({}, off)",
    "any(x == {} for x in off)", "{} in [x['id'] for x in rows if x['state'] == 'off']",
]
# Each of these has a test to make once for each record, or for each of something that's as many.
REPEATS = [
    ("print(sum(1 for r in rows if {}))", "r['id']"),
    ("n = 0\nfor r in rows:\n    if {}: n += 1\nprint(n)", "r['id']"),
    ("for n, r in enumerate(rows): print(n, {})", "r['id']"),
    ("rest = [r for r in rows if {}]\nprint(len(rest))", "r['id']"),
    ("print(max(rows, key=lambda r: {}))", "r['id']"),
    ("for r in rows:\n    for end in ['', '0']: print({})", "r['id'] + end"),
]
INDIRECT_REPEATS = [
    ("for r in sorted(rows, key=lambda r: r['temp']): print({})", "r['id']"),
    ("ids = set()\nfor r in rows: ids.add(r['id'])\nprint([{} for i in sorted(ids)])", "i"),
    ("n = len(rows)\nwhile n:\n    n -= 1\n    print({})", "str(n)"),
    ("for line in open('log.csv'): print({})", "line.split(',')[0]"),
]


def check(body):
    """Returns the explanation."""
    source = f"{START}{body}\n"
    rewritten = rewrite(source)
    assert rewritten.returncode == 0, source + rewritten.stderr
    opens = []
    for size in 10, 30:
        write_log(size)
        old, new = run("old.py"), run("new.py")
        assert old == new and old[0] == 0, f"{source}gave\n{old}\nand then\n{new}"
        opens.append(times_opened())
    assert opens[0] == opens[1], f"{source}opened the log {opens} times"
    return rewritten.stdout


for search in SEARCHES:
    for repeat, item in REPEATS:
        check(FILTER + repeat.format(search.format(item)))
for made in FILTERS:
    for repeat, item in REPEATS + INDIRECT_REPEATS:
        assert "needs `off` as a real list" in check(made + repeat.format(f"{item} in off")), made + repeat
check(FILTER + "print(matches(rows, off))")
check(FILTER + "print(matches(rows, off, **{}))")
check(FILTER + "ids = sorted(r['id'] for r in rows)\nfor i in ids: print(any(x == i for x in off))")

# A list's length and its ends took no time to look up, so they mustn't cost a reading for each record.
check("def report(xs):\n    for x in xs: print(int(x['temp']) / len(xs))\nreport(rows)")
for lookup in ["len(xs)", "bool(xs)", "xs[0]", "xs[-1]", "xs[:2]", "xs[-2:]"]:
    for listed in "rows", "off":
        here = lookup.replace("xs", listed)
        for body in [
            f"def report(xs):\n    for x in xs: print({lookup})\nreport({listed})",
            f"def report(xs, *_):\n    for x in xs: print({lookup})\nreport({listed})",
            f"def look(xs): return {lookup}\nfor r in rows: print(look({listed}))",
            f"for r in rows: print({here})",
            f"for r in rows:\n    try: print({here})\n    except IndexError: pass",
            f"import decimal\nfor r in rows: print({here}, decimal.getcontext().prec)",
        ]:
            check(FILTER + body)
check("for r in rows:\n    last = rows[-2:]\n    last.pop()\n    print(len(last))")

# A search that isn't repeated with the log's size needs no list.
for body in [
    "print('5' in off, has(off, '6'))",
    "for i in ['5', '6']: print(i in off)",
    "wanted = '5 6'.split()\nprint([has(off, i) for i in wanted])",
    "for site in sorted({r['site'] for r in rows}): print(any(r['site'] == site for r in rows))",
    "print(sum(any(x == '5' for x in off) for r in rows))",
]:
    assert "held in memory:\n  line 6" not in check(FILTER + body), body

# The log's own list can't be built, so a script that needs that is told where.
for body in [
    "print(sum(dict(r, id='5') in rows for r in rows))",
    "for r in rows: print(has(rows, r))",
    "for r in rows: print(r['id'] in [x['id'] for x in rows if x['site'] != r['site']])",
    "rows = [r['id'] for r in rows]; print([i + '0' in rows for i in rows])",
]:
    refusal = rewrite(START + body)
    assert refusal.returncode == 1 and "line 6: " in refusal.stderr and "for each record" in refusal.stderr, (body, refusal)
