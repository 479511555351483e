#!/usr/bin/env python3
"""Checks that each call that scans the log does what it did, in the passes that its code would take without it."""
import sys

sys.dont_write_bytecode = True
from compared import IMPORTS, expect_readings, expect_refusal, expect_same, filled, note, report
from harness import rewrite, write_log

FUNCTIONS = """
def average(xs, column='temp'):
    return sum(x[column] for x in xs) / len(xs)
def above(xs, limit):
    return len([x for x in xs if x['temp'] > limit])
def said(word, value=None):
    print(word)
    return value
def loud(xs, word):
    print(word, len(xs))
    return len(xs)
"""


def check(body, passes, is_held=False):
    expect_readings(FUNCTIONS + filled(body), passes, is_held, sizes=(0, 1100))


# Calls share passes with each other and with their callers, to any depth.
check("LOAD\nprint(average(rows), len(rows), average(column='fuel', xs=rows))", 1)
check("LOAD\nprint(above(rows, average(rows)), above(rows, average(rows, 'fuel')), above(rows, 70))", 2)
check("def f0(xs): return len(xs)\n" + "".join(f"def f{n + 1}(xs): return f{n}(xs) + max(x['temp'] for x in xs)\n" for n in range(30))
      + "LOAD\nprint(f30(rows))", 1)
check("size = lambda xs, k=2: k * len(xs)\ndef twice(f, xs): return f(xs) + f(xs)\nLOAD\nprint(twice(size, rows), twice(average, rows))", 1)
check("""
    def summary(xs, test, totals):
        on = [x for x in xs if test(x)]
        for x in on: totals[x['site']] = totals.get(x['site'], 0) + x['fuel']
        print(len(on), totals, average(on))
    def is_on(x): return x['state'] == 'on'
    LOAD
    mine = {}
    summary(rows, is_on, mine)
    summary(rows, bool, {})
    """, 1)
check("""
    def convert(xs, column):
        for x in xs: x[column] *= 2
    LOAD
    convert(rows, 'temp')
    print(average(rows))
    """, 2)  # A conversion looks at the log's start.

# A pass can run inside a call, once that has its inputs.
check("""
    def ask(xs):
        limit = said('limit?', 70)
        print(above(xs, limit), above(xs, limit + 9))
    LOAD
    ask(rows)
    print(len(rows))
    """, 1)

# A function can name the log or a filter, wherever they were made.
NAMING = "def count(site): return sum(r['site'] == site for r in hot) / len(rows)\ndef unused(): return rows.sort()"
USING = "LOAD\nhot = [r for r in rows if r['temp'] > 70]\nprint(count('A'), count('B'))"
for body in ["NAMING\nUSING", "def main():\n    NAMING\n    USING\nmain()", "NAMING\ndef main():\n    global rows, hot\n    USING\nmain()"]:
    check(filled(body, NAMING=NAMING, USING=USING), 1)

check("LOAD\ndef count(xs=rows): return len(xs)\nprint(count(), count([1]), count())", 1)

# A filter is streamed, however it's handed in or out.
FILTERS = """
def only(xs, site='A'): return [x for x in xs if x['site'] == site]
def later(xs):
    xs = xs[1:]
    xs = only(xs, 'B')
    return xs
def split(xs, limit):
    hot = []
    for x in xs:
        if x['temp'] > limit: hot.append(x)
    return hot, [x for x in xs if x['temp'] <= limit], len(hot)
def same(xs): return xs
LOAD
"""
for body, passes in [
    ("print(average([r for r in rows if r['temp'] > 70]), average(xs=rows[1:]), average(list(filter(None, rows))))", 1),
    ("print(average(only(rows)), len(only(only(rows, 'B'))), only(rows)[:2], average(later(later(rows))))", 1),
    ("site = 'A'\na = only(rows, site)\nsite = 'B'\nb = only(rows, site)\nprint(average(a), average(b))", 1),
    ("rows = only(rows)\nrows = same(rows)\nprint(average(rows))", 1),
    ("n = 0\nfor r in only(rows): n += r['temp']\nprint(n, len(rows))", 1),
    ("for r in later(rows): print(r)", 1),
    ("hot, cold, n = split(rows, average(rows))\nprint(n, average(hot), average(cold))", 2),
    ("def both(xs):\n    usual = average(xs)\n    return usual, above(xs, usual)\nusual, n = both(rows)\nprint(n, above(rows, usual + 1))", 2),
]:
    check(FILTERS + body, passes)
HOT = "[x for x in xs if x['temp'] > 70]"
for rest in [
    f"return {HOT}", f"found = {HOT}\n    return found", f"found: list = {HOT}\n    return found", f"xs = {HOT}\n    return xs",
    "found = []\n    for x in xs: found.append(x)\n    return found",
]:
    careful = f"def some(xs):\n    if not xs:\n        print('none')\n        return []\n    {rest}\n{FILTERS}"
    check(careful + "a = some(some(only(rows, 'Z')))\nrows = some(rows)\nprint(len(a), average(some(rows)))", 1)
    check(careful + "a = only(rows)\na = None\nprint(some(a), len(rows))", 1, is_held=True)

# The early return does make a difference if another value is returned, or the filter's name is the script's.
for start, rest in [
    ("pass", f"found = {HOT}\n    return other"), ("global other", f"other = {HOT}\n    return other"),
    ("global other", "other = []\n    for x in xs: other.append(x)\n    return other"),
]:
    write_log(0)
    expect_same(f"def some(xs):\n    {start}\n    if not xs: return []\n    {rest}\nother = [1]\nLOAD\nprint(len(some(rows)), len(other))")
check("""
    def running(rows):
        if not rows:
            return []
        on = [r for r in rows if r['state'] == 'on']
        return on
    LOAD
    print(len(running(rows)))
    """, 1)
check(FILTERS + "a = only(rows)\nb = same(a)\nb.reverse()\nprint(a[:1], len(rows))", 1, is_held=True)
check("def top(xs):\n    n = len(xs)\n    xs = sorted(xs, key=repr)\n    return xs[n // 2]\nLOAD\nprint(top(rows), top(rows[1:]))", 1, is_held=True)
write_log(40)
expect_same(FILTERS + "a = only(rows)\na.reverse()", "in `only(rows)` on line 14 keeps every item that it's given.\n"
            "    It can't be streamed because of line 15: `a.reverse()` needs `a` as a real list.")
expect_refusal(FILTERS + "a = same(rows)\na.reverse()", "line 15: `a.reverse()` needs `a` as a real list")
expect_refusal("def f(xs, n):\n    if n: xs = xs[1:]\n    return len(xs)\nLOAD\nf(rows, 1)", "line 3: `xs` is also given a value")

# The log is the list that's scanned most, counting each call's scans.
check("lines = list(open(sys.argv[0]))\nLOAD\nprint(bool(lines), lines[0], average(rows), above(rows, 70))", 1)

# Everything happens as often as it did, and in the same order.
for statement in [
    "print(said('a', 1), loud(rows, said('b')), said('c'), loud(word=said('d'), xs=rows), sep=said('e', '-'))",
    "print(*said('a', [1]), loud(rows, 'b'), **said('c', {}), end=str(loud(rows, 'd')))",
    "print({said('a'): loud(rows, 'b'), **said('c', {}), loud(rows, 'd'): said('e')})",
    "d = {0: 1, 1100: 2}\nd[loud(rows, 'a')] = said('b', 1)\nd[said('c', 0)] += loud(rows, 'd')\ndel d[loud(rows, 'e')]\nprint(d)",
    "print('abc'[said('a', 0):loud(rows, 'b')], (n := 1) + loud(rows, n) + (n := 5), n)",
    "print(said('a', 0) < loud(rows, 'b') < said('c', 9))",
    "print([said(n) for n in range(loud(rows, 'a') % 7)])",
    "for n in range(loud(rows, 'a') % 7): print(n)",
    "with contextlib.nullcontext(loud(rows, 'a')) as n: print(n)",
    "match loud(rows, 'a'):\n    case 0: print('none')\n    case n: print(n)",
    "if loud(rows, 'a'): print(1); print(2)\nelse: raise ValueError(said('b'))",
    "xs = []\ndef grow(ys):\n    xs.append(len(ys))\n    return xs\nprint(f'{xs} {xs!r:>{3}} {grow(rows) = } {1, 2}', f\"{loud(rows, 'a'):5}\")",
    "n = 1\ndef bump(xs):\n    global n\n    n += len(xs)\n    return n\nprint(n, bump(rows), n)\nn += bump(rows)\nprint(n)",
    "def late(xs, k):\n    global n\n    n = len(xs)\n    return k\nn = 1\nprint(late(rows, n), n)",
    "def echo(xs):\n    n = len(xs)\n    print(f'{n=} {n = :>5} {len(xs)=}')\necho(rows)\necho(rows)",
]:
    check(f"LOAD\n{statement}", 1)

# A call that may be skipped, or whose error may be caught, still shares a pass.
for statement, passes in [
    ("if rows: print(average(rows), above(rows, 70))", 1),
    ("if not sys.argv: print(average(rows, 'missing'))\nelif loud(rows, 'a'): print(average(rows[1:]))\nelse: print(above(rows, 1))", 1),
    ("print(said('a', 1) and average(rows, 'fuel') < 0 and loud(rows, 'b') or loud(rows, 'c'))", 1),
    ("if rows and average(rows) or not loud(rows, 'a'): print(loud(rows, 'b') if said('c') else average(rows))", 1),
    ("assert loud(rows, 'a'), loud(rows, 'b')\nassert len(rows) > 1, average(rows, 'missing')", 1),
    ("try: print(average(rows, 'missing'))\nexcept KeyError as e: print(e, average(rows))\nelse: loud(rows, 'a')\nfinally: loud(rows, 'b')", 1),
    ("with contextlib.suppress(KeyError): print(loud(rows, 'a'), average(rows, 'missing'))", 1),
    ("match said('a', 1):\n    case 0: loud(rows, 'b')\n    case _: print(average(rows))", 1),
    ("if rows: print(above(rows, average(rows)), above(rows, average(rows, 'fuel')))", 2),
    ("try: usual = average(rows)\nexcept ZeroDivisionError: usual = 0\nprint(above(rows, usual))", 2),
    ("print(above(rows, len(rows) / 15))\nif rows:\n    print('some')\n    usual = average(rows[1:])\nelse: usual = 0\nprint(above(rows, usual))", 2),
    # As with any scan, no pass can come in the middle of the statement.
    ("if rows: print(above(rows, said('a', 70)))", 2),
    ("match 70:\n    case n: print(above(rows, n))", 2),
    ("n = 70\ntry:\n    n = 80\n    average(rows, 'missing')\n    n = 90\nexcept KeyError: print(above(rows, n))", 2),
]:
    check(f"LOAD\nprint(len(rows))\n{statement}\nprint(rows[-1:])", passes)
check("LOAD\nhot = rows[1:]\nif len(rows) > 9999:\n    hot = rows[2:]\n    print(average(hot))\nprint(len(hot))", 1, is_held=True)
check("LOAD\ntry: print(average([r for r in rows if int(r['site'])]))\nexcept ValueError: print('bad')", 1, is_held=True)

# A function that a call defines or is given doesn't make its scan wait.
check("""
    def count(xs, test): return sum(1 for x in xs if test(x))
    def best(xs, column):
        def value(x): return x[column]
        rank = lambda x: -value(x)
        return min(xs, key=rank)
    LOAD
    print(len(rows))
    limit = 80
    print(count(rows, lambda r: r['temp'] > limit), best(rows, 'temp'), best(rows, 'fuel'))
    """, 1)

# A `return` skips just what it did, wherever it is, and costs no pass.
for body in [
    "if not xs: return None\nreturn average(xs)",
    "if len(xs) > k: return\nprint(average(xs))",
    "if not xs:\n    print('none')\n    return 0\nif k: return 1\nn = 0\nfor x in xs: n += x['temp']\nreturn n",
    "if k: return len(xs)\nelif xs: return average(xs)\nprint('none')",
    "if k: n = 1\nelse: return 2\nreturn above(xs, n + 70)",
    "if not xs: return 0\nfor x in xs:\n    if x['temp'] > 89 + k: return x\nreturn len(xs)",
    "for x in xs:\n    for n in 1, 2:\n        if x['temp'] > 88 + n + k: return x, n\n        if n: break\nelse: return 'none'",
    "for n in 1, 2:\n    while True:\n        if n == k: return n\n        break\n    print(n)\nreturn len(xs)",
    "try: n = 70 / k\nexcept ZeroDivisionError: return 'zero'\nreturn above(xs, n)",
    "try:\n    if k: return len(xs)\nexcept KeyError: pass\nelse: print('else')\nfinally: print('finally')\nprint(xs[:1])",
    "try:\n    try: return len(xs)\n    finally: 1 / k\nexcept ZeroDivisionError: print('undone')\nprint('on')",
    "try:\n    try: return len(xs)\n    finally: 1 / k\nexcept ZeroDivisionError: print('undone')",
    "with contextlib.suppress(ZeroDivisionError):\n    try: return len(xs)\n    finally: 1 / k\nprint('on')",
    "with contextlib.suppress(ZeroDivisionError):\n    try: return len(xs)\n    finally: 1 / k",
    "with open('out', 'a') as out:\n    if k: return 0\n    print(len(xs), file=out)\nreturn average(xs)",
    "match k:\n    case 0: return len(xs)\n    case _: print('other')\nreturn average(xs)\nprint('never')",
    "if not k: return 0\nhot = [x for x in xs if x['temp'] / k > 70]\nreturn len(hot), average(hot)",
    "def show(ys):\n    if k: return\n    print(len(ys))\nshow(xs)\nif not xs: return\nshow(xs[1:])",
]:
    check(filled("def f(xs, k):\n    BODY\nLOAD\nprint(f(rows, 0))\nprint(f(rows, 1), f(rows, 0), len(rows))", BODY=body), 1)
expect_same("def f(xs, k):\n    try: 1 / k\n    finally: return len(xs)\nLOAD\nprint(f(rows, 0), f(rows, 1))", "may undo an error")

# A pass that's inside a call still runs for the later scans, if the call returns before it.
EARLY = """
def usual(xs, k):
    if k or not xs:
        print('skipped')
        return 70
    mean = average(xs)
    print(above(xs, mean))
    return mean
def ask(xs, k):
    if k == 1: return 75
    limit = said('limit?', 80)
    return inner(xs, k, limit) + 1
def inner(xs, k, limit):
    if k == 2: return limit
    print(above(xs, said('again?', limit)))
    limit += 1
    return limit
LOAD
"""
for k in 0, 1, 2:
    check(EARLY + f"print(above(rows, usual(rows, {k})), above(rows, usual(rows, 0)), above(rows, usual(rows, 1)))", 2)
    check(EARLY + f"n = 1\nn += ask(rows, {k})\nn += 1\nprint(above(rows, n))", 1)

# A default is worked out once, when its function is defined.
check("""
    limit = 70
    def count(xs, limit=limit, seen=said('made', []), key=abs):
        seen.append(sum(key(x['temp']) > limit for x in xs))
        return seen
    limit = 80
    LOAD
    print(count(rows), count([]), count(rows, limit))
    """, 1)

# Each call has its own variables, and sees the same outer ones as it did.
check("""
    limit, total = 70, 0
    def tester(xs, limit):
        n = len(xs)
        def test(): return limit, n
        return test, lambda: limit
    def add(xs):
        global total
        total += sum(x['temp'] > limit for x in xs)
    def main(limit):
        '''The docstring.'''
        sum = total = n = 1
        LOAD
        tests = tester(rows, limit)
        limit += 1
        tests += tester(rows, limit)
        add(rows)
        print([test() for test in tests], sum, total, n, limit)
    main(limit=80)
    print(total)
    """, 1)

# A call's variables end with it.
check("""
    def save(xs, name):
        out = open(name, 'x')
        out.write(f'{len(xs)} readings')
    import os
    LOAD
    name = f'saved{os.getpid()}'
    save(rows, name)
    open(name + 'b', 'x').write(str(above(rows, 70)))
    print(open(name).read(), open(name + 'b').read())
    """, 1)
check("""
    import operator
    def size(xs): return operator.abs(len(xs))
    LOAD
    n = size(rows)
    for r in rows: n = r['temp'] + n
    print(n)
    """, 2)
for reading in "return found", "found += 1", "del found", "print(f'{found}')":
    check(filled("""
        def last(xs, k):
            if len(xs) > k: found = k
            READING
        for k in 0, 9999:
            LOAD
            try: print(last(rows, k))
            except NameError as error: print(repr(error))
        """, READING=reading), 3)  # It's loaded twice.

# A call that's left as it is doesn't affect the function's other calls.
check("LOAD\nprint(average(rows), len(rows))\nfor column in ['fuel']: print(average(rows, column))", 3)
check("LOAD\nprint(average(rows), average([{'temp': 1}]), len(rows))", 1)
check("def show(xs):\n    class Size(int): pass\n    print(Size, len(xs))\nLOAD\nshow(rows)\nprint(average(rows))", 2)
write_log(40)
expect_same("""
    def tester(xs, n):
        size = len(xs)
        return lambda: (size, n)
    tests = []
    for n in 1, 2:
        LOAD
        tests += [tester(rows, n)]
    print([test() for test in tests])
    """, "keeps its variables for later")
expect_refusal("def middle(xs):\n    print(len(xs))\n    return xs[len(xs) // 2]\nLOAD\nmiddle(xs=rows)",
               "line 4: `xs[len(xs) // 2]` needs `xs` as a real list")
expect_refusal("def count(): return len(rows)\nLOAD\nfor n in 1, 2: count()", "line 2: `rows` is used in the function `count`")

# Calls are left as they are, if writing them out would nest the code too deeply for Python.
for depth in range(15, 22):
    nested = "def f{1}(xs):\n    try: return f{0}(xs) + 1\n    except ValueError: return 0\n"
    check("def f0(xs): return len(xs)\n" + "".join(nested.format(n, n + 1) for n in range(depth)) + f"LOAD\nprint(f{depth}(rows))", 1)
for depth in 70, 96, 97, 98, 99:
    leaving = "".join(f"    if k == {n}: return {n}\n    print({n})\n" for n in range(depth))
    check(f"def size(xs, k):\n{leaving}    return len(xs)\nLOAD\nprint(size(rows, -1))", 1)

# The new script can still be read.
rewrite(IMPORTS + filled("def size(xs):\n    '''How many.'''\n    return len(xs)  # All.\nLOAD\nprint(size(rows))  # Said."))
with open("new.py") as new:
    text = new.read()
note(text, all(part in text for part in ["def size(xs):", "'''How many.'''", "# All.", "# Said."]), "lost a comment")

report()
