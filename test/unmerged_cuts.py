#!/usr/bin/env python3
"""Checks the cut sorts that can't be merged, as they have effects or are in a call that's left as it is."""
import sys

sys.dont_write_bytecode = True
from compared import report
from cuts import check

# One that has effects stays a list, and they happen once each, in their old order.
for arguments in [
    "rows, key=lambda r: said(r['temp'])", "rows[1:], key=lambda r: getattr(r, 'get')('temp'), reverse=said(True)",
    "enumerate(rows, 1), key=lambda p: said(-p[0])", "said(r['temp']) for r in rows",
    "(said(r) for r in rows), key=temp", "(t for r in rows if (t := temp(r)) > 70), key=abs",
    "rows, key=lambda r: said(odd(r, 999, nan))",
]:
    check(f"print(len(rows), sorted({arguments})[-3:])", 2, is_held=True)
check("seen = []\ndef count(r):\n    seen[:] = [r['id']]\n    return temp(r)\nprint(sorted(rows, key=count)[0], seen)", 1, is_held=True)
check("fuel = collections.defaultdict(int, A=3)\nprint(sorted(fuel[r['site']] + temp(r) for r in rows)[-3:], fuel)", 1, is_held=True)
check("seen = set()\ndef note(r):\n    seen.add(r['temp'] % 2)\n    return int(r['id'])\nprint(sorted(map(note, rows))[:3], seen)", 1, is_held=True)

# So no key can stop it, whatever its effects are or may be, and wherever it is.
RANKER = "class Ranker:\n    def rank(self, value): return value\n"
for key in "sys.stdout.flush() or KEY", "getattr(KEY, 'real', None)", "Ranker().rank(KEY)", "(t := KEY)":
    for value in "nan", "None":
        sort = f"sorted({key} for r in rows)[:3]".replace("KEY", f"odd(r, 1000, {value})")
        check(f"{RANKER}print({sort})", 1, is_held=True, sizes=[2100], fails=value == "None")
    sort = f"sorted(xs, key=lambda r: {key}, reverse=True)[0]".replace("KEY", "odd(r, 1500, nan)")
    for parameters, readings in [("xs", 1), ("xs, *_", 2)] * (":=" not in key):  # `sorted` asks a stand-in for its length.
        check(f"{RANKER}def top({parameters}): return {sort}\nprint(top(rows))", readings, is_held=True, sizes=[2100])

# One NaN, after the first thousand records, doesn't stop a top five whose key logs.
check("""
    import logging
    def logged(r):
        logging.debug('reading %s', r['id'])
        return odd(r, 1500, nan)
    print(sorted(rows, key=logged, reverse=True)[:5])
    """, 1, is_held=True, sizes=[2500])

# Nor can it show that items and keys are made in another order, or compared in another way.
for body in [
    "print(sorted((said(r) for r in rows), key=lambda r: said(r['temp']))[:3])",
    "print(sorted([r for r in rows], key=lambda r: said(r['temp']))[:3])",
    "try: print(sorted((1 // (temp(r) - 70) for r in rows), key=said)[:3])\nexcept ZeroDivisionError: pass",
    "n = 1\ndef widen(r):\n    global n\n    n = int(r['id']) % 7\n    return temp(r)\nprint(sorted(rows, key=widen)[:n])",
    "last = 0\nprint(sorted(((last := temp(r)) for r in rows), key=lambda t: abs(t - last))[:3])",
    "groups = {}\ndef group(r):\n    groups.setdefault(r['id'] > '1999', []).append(1)\n    return groups[r['id'] > '1999']\n"
    "print(len(sorted(map(group, rows), key=len)[-1]))",
    "sizes = [0]\nprint(sorted((sizes.insert(0, -temp(r)) or sizes if r['id'] > '998' else [-70] for r in rows))[0])",
    "fuel = collections.defaultdict(int)\nprint(sorted((r for r in rows if not fuel[r['id']]), key=lambda r: int(r['id']) - len(fuel))[-3:])",
    "class Options:\n    @property\n    def top(self): return said(3)\nargs = Options()\n"
    "print(sorted(rows, key=lambda r: said(r['temp']))[:args.top])",
    "print(sorted(rows, key=functools.cmp_to_key(lambda a, b: 1 if temp(a) > temp(b) else -1))[:3])",
    "order = functools.cmp_to_key(lambda a, b: temp(a) - temp(b))\nprint(sorted(rows, key=order)[:3])",
    "class Rough:\n    def __init__(self, r): self.t = temp(r)\n    def __lt__(self, other): return self.t < other.t - 3\n"
    "print(sorted(rows, key=Rough)[:3])",
]:
    check(body, 1, is_held=True)

# A call that's left as it is reads the log for each sort, and the function's other calls are as they were.
TOP = "def top(xs, n): return sorted(xs, key=str)[:n]\n"
LOW = "def low(xs, at): return sorted([odd(x, at, nan) for x in xs])[-3:]\n"
check(TOP + "for n in 1, 2: print(top(rows, n), top('cab', n))", 2)
check("def top(xs, n, key=temp): return sorted(xs, key=key)[:n]\n"  # A key that's passed in may have effects.
      "for n in 1, 2: print(top(rows, n), top(rows, n, len), top('cab', n, str))", 5, is_held=True)
check(TOP + "def both(xs): return top(xs, 1), sorted(map(temp, xs))[0]\nfor _ in 1, 2: print(both(rows))", 4)
check(TOP + "print(top(rows, 1), len(rows), [top(rows, n) for n in (2, None)])", 3)
check(LOW + "for at in 5, 1500: print(low(rows, at))", 3)
check(LOW + "for _ in 'a': print(low(rows, 5))\nprint([low][0](({'id': str(n), 'temp': n % 9} for n in range(2100)), 1500))", 1)
check("def rises(xs, *_): return sorted(zip(xs, xs), key=lambda p: temp(p[0]))[-2:]\nprint(rises(rows))", 2)
check("def show(xs, *_): print(f'{sorted(xs, key=temp)[:2]=}')\nshow(rows)", 2, is_held=True)
check("def save(xs, *_): open('log.csv', 'a').write(str(sorted(xs, key=temp)[:2]) * 0)\nsave(rows)", 2)

# The log is still there when a sort starts again, and can be changed as soon as that's done.
SAVE = "with open('log.csv') as f: text = f.read()\ndef save(top): open('log.csv', 'w').write(text); print(top)\n"
for body in [
    "save(sorted(odd(r, 1500, nan) for r in rows)[-3:])",
    "def low(xs, *_): save(sorted(odd(x, 1500, nan) for x in xs)[-3:])\nlow(rows)",
]:
    check(SAVE + body, 4)  # Two of those are the script's own.

report()
