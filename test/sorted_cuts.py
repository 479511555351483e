#!/usr/bin/env python3
"""Checks that a sort that's cut on the spot gives what it did, and how often it reads the log."""
import sys

sys.dont_write_bytecode = True
from compared import report
from cuts import check

CUTS = "[:5]", "[-5:]", "[0]", "[-1]"


def each_way(arguments):
    """Returns eight sorts: one for each cut, in each direction."""
    return "\n".join(f"print(sorted({arguments}{order}){cut})" for cut in CUTS for order in ("", ", reverse=True"))


# Ties keep their order across batches, even between keys that print differently.
for arguments in [
    "rows, key=temp", "rows[1:], key=operator.itemgetter('site', 'temp')", "rows, key=lambda r: 0",
    "[r['temp'] if int(r['id']) % 2 else float(r['temp']) for r in rows], key=None", "map(temp, rows)",
    "((r['temp'], n, r) for n, r in enumerate(rows))", "(Pair(r['site'], r['fuel']) for r in rows)",
    "(Reading(r['fuel']) for r in rows)", "rows, key=lambda r: datetime.date(2000 + temp(r), 1, 1)",
    "(decimal.Decimal(r['id']) % 7 for r in rows)", "rows, key=lambda r: (r['state'] == 'on', [r['site']], None)",
]:
    check(each_way(arguments), 1, sizes=(0, 3, 1000, 2100))
check("on = [r for r in rows if r['state'] == 'on']\n" + each_way("on, key=temp"), 1)
check("print(f'{sorted(rows, key=temp)[:2]!r:>9}', 1 in(sorted(map(temp, rows)))[:2], sorted(\n  rows, key=temp\n)[ # ]\n-2:])", 1)
check("def sorted(xs): return [len(xs)]\nprint(sorted(rows)[0])", 1)

# N may turn out to be anything.
for n in "0", "1", "1500", "3000", "-2", "None", "True", "10 ** 30", "'5'", "2.0":
    for cut in "[:n]", "[-n:]":
        check(f"n, m = {n}, 0\ntry: print(sorted(rows, key=temp){cut})\nexcept TypeError as e: print(e, len(rows))", 1)
check("print(sorted(rows, key=temp, reverse='no')[:2])", 1, fails=True)

# It waits for whatever it reads.
check("n = len(rows) // 500\nprint(sorted(rows, key=temp)[:n])", 2)
check("print(len(rows))\nn = 2\nn += 1\nprint(sorted(rows, key=temp)[:n])\nn = 1", 1)
check("print(sorted(rows, key=lambda r: abs(temp(r) - sum(map(temp, rows)) // len(rows)))[:3])", 2, sizes=(0, 3, 1100))
check("""
    import argparse
    print(len(rows))
    parser = argparse.ArgumentParser()
    parser.add_argument('--top', type=int, default=3)
    args = parser.parse_args([])
    print(sorted(rows, key=temp)[-args.top:])
    """, 2)
check("for n in 1, 2, 3: print(sorted(rows, key=temp)[-n:])", 3)
check("print(sorted(zip(rows, rows[1:]), key=lambda p: temp(p[0]) - temp(p[1]))[:3])", 2)
check("def on(xs): return [x for x in xs if x['state'] == 'on']\n"
      "def top(xs, n=5, by=temp): return sorted(on(xs), key=by)[:n]\nprint(top(rows), top(rows, 1 + 1, by=len))", 1)

# One that's asked for many times shares a pass where `max` would, and each request gets a list of its own.
check("for n in 1, 2, 3: print(sorted(rows, key=temp)[:3], sorted(rows, key=temp)[-1], len(rows))", 1)
check("for n in 1, 2, 3:\n    top = sorted(map(temp, rows))[-3:]\n    top.pop()\n    print(top)", 1)
check("a = sorted(map(temp, rows))[:3]\nb = sorted(map(temp, rows))[:3]\na.clear()\nprint(a, b)", 1)
check("print(sum(r in sorted(rows, key=temp)[:3] for r in rows))", 2, sizes=(0, 1100))
check("for n in 1, 2:\n    top = sorted([temp(r)] for r in rows)[:3]\n    top[0].append(n)\n    print(top)", 2)

# Keys that aren't in one order are left to `sorted`. It only reads the log again if it has dropped items.
for key in "odd(r, AT, nan)", "(0, odd(r, AT, nan))", "Pair('A', [odd(r, AT, nan)])", "Reading(odd(r, AT, nan))":
    for at, readings in (1, 1), (999, 1), (1000, 9), (2099, 9):
        check(each_way(f"rows, key=lambda r: {key}".replace("AT", str(at))), readings, sizes=(3, 2100))
check(each_way("rows, key=lambda r: {r['site'], r['temp'] % 3} - {'A', 0}"), 1)
check("on = [r for r in rows if r['state'] == 'on']\nprint(sorted(odd(r, 1501, nan) for r in on)[-3:], len(on))", 2)
check("for at in 5, 1500: print(sorted(rows, key=lambda r: odd(r, at, nan), reverse=True)[:3])", 3)

# It fails as `sorted` would, and only when its line is reached.
for at, readings in (1, 1), (1000, 2), (2099, 2):
    for value in "None", "'hot'", "decimal.Decimal('nan')":
        check(f"print(len(rows))\nprint(sorted(rows, key=lambda r: odd(r, {at}, {value}))[:0])", readings, fails=True)
check("print(sorted((temp(r), r) for r in rows)[-3:])", 1, fails=True)
check("print(sorted((1 // (int(r['id']) - 2050) for r in rows), key=lambda x: x[0])[:3])", 1, fails=True)
check("print(sorted(rows, key=lambda r: next(c for c in r['id'] if c != '7'))[:3])", 1, fails=True)
check("if len(rows) < 0: print(sorted(rows)[0])", 1)
check("print(sorted(map(lambda r: next(iter(range(r['id'] != '1500'))) + temp(r) * int(r['id']), rows))[-3:])", 1)

report()
