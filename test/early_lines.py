#!/usr/bin/env python3
"""Checks that nothing can tell that a line was run early, or that a result was worked out just once."""
import sys

sys.dont_write_bytecode = True
from compared import expect_same, report
from harness import write_log

write_log(40)

expect_same("""
    LOAD
    print(len(rows))
    from typing import Dict
    def is_hot(r: Dict) -> bool: return r['temp'] > 70
    print(sum(is_hot(r) for r in rows))
    """)

expect_same("""
    LOAD
    print(len(rows))
    sites = {'A': {'litres': 1}, 'B': {'litres': 2}, 'C': {'litres': 3}}
    largest = max((sites[r['site']] for r in rows), key=lambda site: site['litres'])
    largest['is_flagged'] = True
    print(sites)
    """)

expect_same("""
    LOAD
    for name in 'ab':
        ids = sum(([r['id']] for r in rows if r['temp'] > 89), [])
        ids.append(name)
        print(ids)
    """)

# Whatever a line may need, it's prepared below the first scan. Hints cost no pass.
for preparing, saying in [
    ("Row = dict\ndef limit(r: Row, *more: Row, n: Row = 70, **named: Row): return n", "in 1 pass."),
    ("class Limit: pass\ndef limit(r) -> (\n    Limit\n): return 70", "in 1 pass."),
    ("from typing import Any\nn: Any = 70\nlimit = lambda r, n=n: n", ""),
    ("def make(r):\n    def inner(x: dict): return 70\n    return inner(r)\ndef limit(r): return make(r)", ""),
]:
    expect_same(f"LOAD\nprint(len(rows))\n{preparing}\nprint(sum(r['temp'] > limit(r) for r in rows))", saying)

# A variable that has no value yet isn't asked for one.
for unset in ["if not sys.argv: x = 1", "x = 1\ndel x", "x = 1\ntry: 1 / 0\nexcept ArithmeticError as x: pass", "for x in []: pass"]:
    for scan in [
        "y = 0 if sys.argv else x\nx = 70\nprint(sum(r['temp'] > x + y for r in rows))",
        "for r in rows: x = r['id']\nprint(x)",
        "if sys.argv: x = 70\nprint(sum(r['temp'] > x for r in rows))",
    ]:
        expect_same(f"{unset}\nLOAD\nprint(len(rows))\n{scan}")

# A result holds the script's own table, and not a copy.
for making in ["table = {'A': [], 'B': [], 'C': []}", "table = {site: made() for site in 'ABC'}", "one = []\ntable = dict(A=one, B=one, C=one)"]:
    for scan in [
        "found = [max(table[r['site']] for r in rows)]",
        "found = {r['site']: table[r['site']] for r in rows}.values()",
        "found = []\nfor r in rows: found = [table[r['site']]]",
    ]:
        for change in ["for each in found: each.append(1)", "table['A'].append(1)"]:
            expect_same(f"def made(): return []\nLOAD\nprint(len(rows))\n{making}\n{scan}\n{change}\nprint(table, *found)")
        expect_same(f"def made(): return []\nLOAD\nprint(len(rows))\n{making}\n{scan}\nprint(table, *found)", "in 1 pass.")

# A collection that a scan makes is new each time.
for scan in [
    "sum(([r['id']] for r in rows), [])", "max([r['temp']] for r in rows)", "min(cells(r) for r in rows)",
    "next(r['id'].split() for r in rows)", "max((len(r) for r in rows if not r), default=[])", "sorted(r['id'] for r in rows)",
]:
    for repeating in [f"for n in 1, 2:\n    xs = {scan}\n    xs.append(n)\n    print(xs)", f"xs = {scan}\nys = {scan}\nxs.append(1)\nprint(ys)"]:
        expect_same(f"def cells(r): return [r['id']]\nLOAD\n{repeating}")
expect_same("LOAD\nfor n in 1, 2: print(rows[0], max(rows, key=lambda r: [r['temp']]), max(r['id'] for r in rows))", "in 1 pass.")

# A list that's skipped raises what it would have.
for item in ["next(site for site in 'A' if site == r['site'])", "known(r)"]:
    expect_same(f"""
        def known(r): return next(site for site in 'A' if site == r['site'])
        LOAD
        try: print(len([{item} for r in rows]))
        except StopIteration: print('unknown site')
        """)

# A record that's taken from a list isn't a copy of the list.
expect_same("""
    LOAD
    hot = [r for r in rows if r['temp'] > 70]
    top = max(hot, key=lambda r: r['temp'])
    print(max(rows, key=lambda r: r['fuel'], default=top))
    hot.reverse()
    """, "uses `top`, which needs the final result")

# Nor is a total that has the name of an earlier one.
expect_same("""
    LOAD
    print(len(rows))
    seen = set()
    seen_before = len(seen)
    seen = set()
    for r in rows: seen.add(r['temp'] + seen_before)
    seen.clear()
    """, "in 1 pass.")

report()
