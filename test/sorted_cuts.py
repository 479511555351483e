#!/usr/bin/env python3
"""Checks that a sort that's cut on the spot gives what it did, and how often it reads the log."""
import sys

sys.dont_write_bytecode = True
from compared import IMPORTS, expect_stop, filled, note, report
from harness import rewrite, run, times_opened, write_log

START = """
import dataclasses, datetime, decimal, functools, operator
def temp(r): return r['temp']
def odd(r, at, value): return value if r['id'] == str(at) else r['temp']
Pair = collections.namedtuple('Pair', 'site value')
@dataclasses.dataclass(order=True)
class Reading:
    value: float
def said(value):
    print('at', value)
    return value
nan = float('nan')
"""
CUTS = "[:5]", "[-5:]", "[0]", "[-1]"


def check(body, readings, is_held=False, sizes=(0, 3, 2100), fails=False):
    """With no records, some of the scripts fail, and have to fail in the same way."""
    source = f"{IMPORTS}{START}{filled('LOAD')}\n{filled(body)}\n"
    rewritten = rewrite(source)
    if rewritten.returncode != 0:
        return note(source, False, rewritten.stderr)
    for size in sizes:
        write_log(size)
        old, new = run("old.py"), run("new.py")
        note(source, old == new, f"gave\n{str(old)[-900:]}\nand then\n{str(new)[-900:]}")
    assert old[0] == fails, f"{source}gave {old}"
    found = times_opened() - 1, "Still held" in rewritten.stdout  # The load opens the log too.
    note(source, found == (readings, is_held), f"took {found[0]} readings\n{rewritten.stdout}")


def each_way(arguments):
    """Returns eight sorts: one for each cut, in each direction."""
    return "\n".join(f"print(sorted({arguments}{order}){cut})" for cut in CUTS for order in ("", ", reverse=True"))


# Ties keep their order across batches, even between keys that print differently.
for arguments in [
    "rows, key=temp", "rows[1:], key=operator.itemgetter('site', 'temp')", "rows, key=lambda r: 0",
    "[r['temp'] if int(r['id']) % 2 else float(r['temp']) for r in rows], key=None", "map(temp, rows)",
    "((r['temp'], n, r) for n, r in enumerate(rows))", "(Pair(r['site'], r['fuel']) for r in rows)",
    "(Reading(r['fuel']) for r in rows)", "rows, key=lambda r: datetime.date(2000 + temp(r), 1, 1)",
    "(decimal.Decimal(r['id']) % 7 for r in rows)", "rows, key=lambda r: (r['state'] == 'on', [r['site']], None)",
]:
    check(each_way(arguments), 1, sizes=(0, 3, 1000, 2100))
check("on = [r for r in rows if r['state'] == 'on']\n" + each_way("on, key=temp"), 1)
check("print(f'{sorted(rows, key=temp)[:2]!r:>9}', 1 in(sorted(map(temp, rows)))[:2], sorted(\n  rows, key=temp\n)[ # ]\n-2:])", 1)
check("def sorted(xs): return [len(xs)]\nprint(sorted(rows)[0])", 1)

# N may turn out to be anything.
for n in "0", "1", "1500", "3000", "-2", "None", "True", "10 ** 30", "'5'", "2.0":
    for cut in "[:n]", "[-n:]":
        check(f"n, m = {n}, 0\ntry: print(sorted(rows, key=temp){cut})\nexcept TypeError as e: print(e, len(rows))", 1)
check("print(sorted(rows, key=temp, reverse='no')[:2])", 1, fails=True)

# It waits for whatever it reads.
check("n = len(rows) // 500\nprint(sorted(rows, key=temp)[:n])", 2)
check("print(len(rows))\nn = 2\nn += 1\nprint(sorted(rows, key=temp)[:n])\nn = 1", 1)
check("print(sorted(rows, key=lambda r: abs(temp(r) - sum(map(temp, rows)) // len(rows)))[:3])", 2, sizes=(0, 3, 1100))
check("""
    import argparse
    print(len(rows))
    parser = argparse.ArgumentParser()
    parser.add_argument('--top', type=int, default=3)
    args = parser.parse_args([])
    print(sorted(rows, key=temp)[-args.top:])
    """, 2)
check("for n in 1, 2, 3: print(sorted(rows, key=temp)[-n:])", 3)
check("print(sorted(zip(rows, rows[1:]), key=lambda p: temp(p[0]) - temp(p[1]))[:3])", 2)
check("def on(xs): return [x for x in xs if x['state'] == 'on']\n"
      "def top(xs, n=5, by=temp): return sorted(on(xs), key=by)[:n]\nprint(top(rows), top(rows, 1 + 1, by=len))", 1)

# One that's asked for many times shares a pass where `max` would, and each request gets a list of its own.
check("for n in 1, 2, 3: print(sorted(rows, key=temp)[:3], sorted(rows, key=temp)[-1], len(rows))", 1)
check("for n in 1, 2, 3:\n    top = sorted(map(temp, rows))[-3:]\n    top.pop()\n    print(top)", 1)
check("a = sorted(map(temp, rows))[:3]\nb = sorted(map(temp, rows))[:3]\na.clear()\nprint(a, b)", 1)
check("print(sum(r in sorted(rows, key=temp)[:3] for r in rows))", 2, sizes=(0, 1100))
check("for n in 1, 2:\n    top = sorted([temp(r)] for r in rows)[:3]\n    top[0].append(n)\n    print(top)", 2)

# Keys that aren't in one order are left to `sorted`. It only reads the log again if it has dropped items.
for key in "odd(r, AT, nan)", "(0, odd(r, AT, nan))", "Pair('A', [odd(r, AT, nan)])", "Reading(odd(r, AT, nan))":
    for at, readings in (1, 1), (999, 1), (1000, 9), (2099, 9):
        check(each_way(f"rows, key=lambda r: {key}".replace("AT", str(at))), readings, sizes=(3, 2100))
check(each_way("rows, key=lambda r: {r['site'], r['temp'] % 3} - {'A', 0}"), 1)
check("on = [r for r in rows if r['state'] == 'on']\nprint(sorted(odd(r, 1501, nan) for r in on)[-3:], len(on))", 2)
check("for at in 5, 1500: print(sorted(rows, key=lambda r: odd(r, at, nan), reverse=True)[:3])", 3)

# It fails as `sorted` would, and only when its line is reached.
for at, readings in (1, 1), (1000, 2), (2099, 2):
    for value in "None", "'hot'", "decimal.Decimal('nan')":
        check(f"print(len(rows))\nprint(sorted(rows, key=lambda r: odd(r, {at}, {value}))[:0])", readings, fails=True)
check("print(sorted((temp(r), r) for r in rows)[-3:])", 1, fails=True)
check("print(sorted((1 // (int(r['id']) - 2050) for r in rows), key=lambda x: x[0])[:3])", 1, fails=True)
check("print(sorted(rows, key=lambda r: next(c for c in r['id'] if c != '7'))[:3])", 1, fails=True)
check("if len(rows) < 0: print(sorted(rows)[0])", 1)
check("print(sorted(map(lambda r: next(iter(range(r['id'] != '1500'))) + temp(r) * int(r['id']), rows))[-3:])", 1)

# One that has effects keeps a pass to itself, and they happen once each, in their old order.
for arguments in [
    "rows, key=lambda r: said(r['temp'])", "rows[1:], key=lambda r: getattr(r, 'get')('temp'), reverse=said(True)",
    "enumerate(rows, 1), key=lambda p: said(-p[0])", "said(r['temp']) for r in rows",
    "(said(r) for r in rows), key=temp", "(t for r in rows if (t := temp(r)) > 70), key=abs",
    "rows, key=lambda r: said(odd(r, 999, nan))",
]:
    check(f"print(len(rows), sorted({arguments})[-3:])", 2)
check("seen = []\ndef count(r):\n    seen[:] = [r['id']]\n    return temp(r)\nprint(sorted(rows, key=count)[0], seen)", 1)
check("fuel = collections.defaultdict(int, A=3)\nprint(sorted(fuel[r['site']] + temp(r) for r in rows)[-3:], fuel)", 1)
check("seen = set()\ndef note(r):\n    seen.add(r['temp'] % 2)\n    return int(r['id'])\nprint(sorted(map(note, rows))[:3], seen)", 1)
for value in "nan", "None":
    expect_stop(f"{START}LOAD\nprint(sorted(rows, key=lambda r: sys.stdout.flush() or odd(r, 1000, {value}))[:3])",
                "a sort met a key that's NaN")

# It stays a list if taking one item at a time would show.
for body in [
    "print(sorted((said(r) for r in rows), key=lambda r: said(r['temp']))[:3])",
    "print(sorted([r for r in rows], key=lambda r: said(r['temp']))[:3])",
    "try: print(sorted((1 // (temp(r) - 70) for r in rows), key=said)[:3])\nexcept ZeroDivisionError: pass",
    "n = 1\ndef widen(r):\n    global n\n    n = int(r['id']) % 7\n    return temp(r)\nprint(sorted(rows, key=widen)[:n])",
    "last = 0\nprint(sorted(((last := temp(r)) for r in rows), key=lambda t: abs(t - last))[:3])",
    "groups = {}\ndef group(r):\n    groups.setdefault(r['id'] > '1999', []).append(1)\n    return groups[r['id'] > '1999']\n"
    "print(len(sorted(map(group, rows), key=len)[-1]))",
    "sizes = [0]\nprint(sorted((sizes.insert(0, -temp(r)) or sizes if r['id'] > '998' else [-70] for r in rows))[0])",
    "fuel = collections.defaultdict(int)\nprint(sorted((r for r in rows if not fuel[r['id']]), key=lambda r: int(r['id']) - len(fuel))[-3:])",
    "class Options:\n    @property\n    def top(self): return said(3)\nargs = Options()\n"
    "print(sorted(rows, key=lambda r: said(r['temp']))[:args.top])",
    "print(sorted(rows, key=functools.cmp_to_key(lambda a, b: 1 if temp(a) > temp(b) else -1))[:3])",
    "order = functools.cmp_to_key(lambda a, b: temp(a) - temp(b))\nprint(sorted(rows, key=order)[:3])",
    "class Rough:\n    def __init__(self, r): self.t = temp(r)\n    def __lt__(self, other): return self.t < other.t - 3\n"
    "print(sorted(rows, key=Rough)[:3])",
]:
    check(body, 1, is_held=True)

# A call that's left as it is reads the log for each sort, and the function's other calls are as they were.
TOP = "def top(xs, n, key=temp): return sorted(xs, key=key)[:n]\n"
LOW = "def low(xs, at): return sorted([odd(x, at, nan) for x in xs])[-3:]\n"
check(TOP + "for n in 1, 2: print(top(rows, n), top(rows, n, len), top('cab', n, str))", 4)
check(TOP + "def both(xs): return top(xs, 1), sorted(map(temp, xs))[0]\nfor _ in 1, 2: print(both(rows))", 4)
check(TOP + "print(top(rows, 1), len(rows), [top(rows, n) for n in (2, None)])", 3)
check(LOW + "for at in 5, 1500: print(low(rows, at))", 3)
check(LOW + "for _ in 'a': print(low(rows, 5))\nprint([low][0](({'id': str(n), 'temp': n % 9} for n in range(2100)), 1500))", 1)
check("def rises(xs, *_): return sorted(zip(xs, xs), key=lambda p: temp(p[0]))[-2:]\nprint(rises(rows))", 2)
check("def show(xs, *_): print(f'{sorted(xs, key=temp)[:2]=}')\nshow(rows)", 2, is_held=True)
check("def save(xs, *_): open('log.csv', 'a').write(str(sorted(xs, key=temp)[:2]) * 0)\nsave(rows)", 2)

report()
