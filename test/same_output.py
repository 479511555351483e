#!/usr/bin/env python3
"""Checks that each rewritten script does what the original does, in the number of passes expected."""
import sys
from pathlib import Path
from textwrap import dedent

sys.dont_write_bytecode = True
from harness import rewrite, run, times_opened, write_log

IMPORTS = "import csv, heapq, math, statistics, sys\nfrom collections import Counter, defaultdict\nimport alerts\n"
LOAD = "rows = [dict(r, fuel=float(r['fuel']), temp=int(r['temp'])) for r in csv.DictReader(open(sys.argv[1]))]\n"
SCANS = "print(rows[0])\n"

Path("alerts.py").write_text(dedent("""
    limits = {'temp': 70}
    def send(x): print('sent', x)
    def lower(): limits['temp'] -= 5
    """))
cases = []


def whole(source, opens):
    cases.append((dedent(source), opens))


def case(body, passes):
    """The log is opened once more than there are passes, to check its start."""
    whole(IMPORTS + LOAD + dedent(body), passes + 1)


# Ways to load and to lay out a script. A `with` stays in the script, and opens the log once more.
whole("rows = open('log.csv').readlines()\n" + SCANS, 2)
whole("import sys; rows = list(open('log.csv')); " + SCANS, 2)
whole("with open('log.csv') as f: rows = f.read().splitlines()\r\n" + SCANS, 3)
whole('''
    """A docstring."""
    from __future__ import division
    import csv, dataclasses, pathlib

    @dataclasses.dataclass
    class Reading:
        site: str
        fuel: float

    def main():
    \tpath = pathlib.Path('log.csv')
    \trows: list[Reading] = []
    \twith path.open(newline='') as f:
    \t\treader = csv.reader(f)
    \t\theader = next(reader)
    \t\tfor fields in reader:
    \t\t\tif not fields: continue
    \t\t\trows.append(
    \t\t\t\tReading(fields[1], float(fields[3])),
    \t\t\t)
    \tpath = 'report.txt'
    \tprint(header, path, max(rows, key=lambda r: r.fuel))

    if __name__ == '__main__':
    \tmain()
    ''', 3)
whole("list = len = iter = next = hash = 0\nrows = [x for x in open('log.csv').readlines()[1:]]\nprint(rows[-2:])", 2)
for body in [
    "return [parse(line) for line in f.readlines()[1:]]",
    "next(f); found = list(map(parse, f))\n        return found",
    "found = []\n        for line in f:\n            try: found.append(parse(line))\n"
    "            except ValueError: pass\n    return found",
]:
    whole(f"""
def parse(line): return int(line.split(',')[4])
def load(path):
    with open(path) as f:
        {body}
def main(path):
    rows = load(path)
    print(sum(rows), len(rows))
main('log.csv')
""", 2)
whole("def read(path):\n    with open(path) as f: yield from f\nrows = list(read('log.csv'))\n" + SCANS, 2)
whole("""
    import csv
    rows = list(csv.DictReader(open('log.csv')))
    for r in rows:
        for column in ('fuel', 'temp'):
            if not r[column]: continue
            r[column] = float(r[column])  # A comment.
    for r in rows: r['temp'] *= 2; del r['state']
    print(sum(r['temp'] for r in rows), max(rows, key=lambda r: r['temp']))
    """, 4)

# Loops with unrecognized effects read the log by themselves.
case("""
    for r in rows:
        if r['temp'] > 89: alerts.send(r)
    for i, r in enumerate(rows[1:]):
        print(i, r)
        if i > 2: break
    """, 2)

# Calculations that don't depend on each other share a pass.
case('''
    print(len(rows), sum(r['fuel'] for r in rows), math.fsum(r['fuel'] for r in rows))
    print(max(rows, key=lambda r: r['temp']), min(rows, key=lambda r: r['temp']))  # These have ties.
    print(Counter(r['site'] for r in rows).most_common(), heapq.nlargest(3, rows, key=lambda r: r['temp']))
    alerts.send(sorted({r['state'] for r in rows}))
    LIMIT = 80
    print(f"""é {len([r for r in rows
      if r['temp'] > LIMIT]):>{len(rows) % 7}}
    # {any(r['temp'] > LIMIT for r in rows)}""")
    LIMIT += 5
    print(rows[0], rows[-1], rows[:2], statistics.mean(r['temp'] for r in rows if r['temp'] > LIMIT))
    for site in 'AB': print(site, 100 / len(rows), not[r for r in rows if r['temp'] > 99])
    ''', 1)

# A calculation waits for the results that it needs, and for no others.
case("""
    average = sum(r['temp'] for r in rows) / len(rows)
    print(sum(1 for r in rows if r['temp'] > average))
    if rows: average = statistics.mean(r['fuel'] for r in rows)
    else: average = 0
    average = round(average, 2)
    print(sum(1 for r in rows if r['fuel'] > average))
    """, 2)
case("""
    top = max(r['temp'] for r in rows)
    second = max(r['temp'] for r in rows if r['temp'] < top)
    print(max(r['temp'] for r in rows if r['temp'] < second), len(rows))
    """, 3)
case("print(sum(r['temp'] / len(rows) for r in rows))", 2)
case("""
    limit = 70
    print(len(rows))
    if len(sys.argv) > 5: limit = 80
    limit = limit + 1
    print(sum(r['temp'] > limit for r in rows))
    """, 1)

# It also waits for whatever may change its inputs.
for change in ["alerts.lower()", "alerts.limits['temp'] = 80"]:
    case(f"print(len(rows))\n{change}\nprint(sum(r['temp'] > alerts.limits['temp'] for r in rows))", 2)
case("""
    sites = {'A'}
    same = sites
    print(sum(r['site'] in sites for r in rows))
    same.add('B')
    print(sum(r['site'] in sites for r in rows))
    """, 2)
case("""
    def is_hot(r): return r['temp'] > limit
    limit = 70
    print(sum(map(is_hot, rows)))
    limit = 80
    print(sum(map(is_hot, rows)))
    """, 2)
case("""
    import decimal
    print(sum(decimal.Decimal(r['temp']) / 7 for r in rows))
    decimal.getcontext().prec = 5
    print(sum(decimal.Decimal(r['temp']) / 7 for r in rows))
    """, 2)
case("for site in 'ABC': print(sum(r['fuel'] for r in rows if r['site'] == site))", 3)

# Loops that only build their own totals are merged too.
case("""
    total, count = 0.0, 0
    by_site = defaultdict(float)
    stats = {}
    worst = best = None
    print(len(rows))
    for r in rows:
        if r['state'] == 'off': continue
        total += r['fuel']
        count += 1
    for r in rows:
        site = r['site']
        by_site[site] += r['fuel']
    for r in rows:
        entry = stats.setdefault(r['site'], {'name': r['site'], 'temps': set(), 'top': r})
        entry['temps'].add(r['temp'])
        if r['temp'] >= entry['top']['temp']: entry['top'] = r
    for r in rows:
        if worst is None or r['temp'] > worst['temp']: worst = r
    for n, r in enumerate(rows):
        best = r
        if n == 1200: break
    print(total, count, by_site, stats, worst, best)
    """, 1)
case("""
    totals, counts = {}, Counter()
    print(sum(r['temp'] > len(rows) / 30 for r in rows))
    for r in rows:
        totals[r['site']] = totals.get(r['site'], 0) + r['temp']
        counts[r['site']] += 1
    averages = {site: totals[site] / counts[site] for site in totals}
    above = 0
    for r in rows:
        if r['temp'] > averages[r['site']]: above += 1
    print(averages, above)
    """, 2)
case("""
    seen = {'A'}
    print(len(rows))
    before = len(seen)
    seen = set()
    for r in rows: seen.add(r['temp'] // 9 + before)
    print(seen)
    """, 1)

# A loop isn't moved if another line could tell.
for middle, last in [
    ("same = seen", "print(same)"),
    ("print(seen)", "print(seen)"),
    ("", "print(r)"),
    ("seen = {'all': others}", "print(others)"),
]:
    case(f"""
        seen = {{'all': set()}}
        others = set()
        print(len(rows), others)
        {middle}
        for r in rows: seen['all'].add(r['site'])
        {last}
        """, 2)
case("""
    known = defaultdict(int)
    print(len(rows), known)
    print(sum(known[r['site']] for r in rows))
    print(known)
    """, 2)
whole("""
    try:
        rows = list(open('log.csv'))
        n = len(rows)
        total = 0
        for r in rows: total += 1 / (total < 3)
    except ZeroDivisionError:
        print(total)
    """, 3)

# Filters take no pass of their own.
case("""
    rows = [r for r in rows if r['state'] == 'on']
    print(len(rows))
    limit = 80
    hot = list(filter(lambda r: r['temp'] > limit, rows[1:]))
    fuel = [r['fuel'] for r in hot]
    print(sum(fuel), max(hot, key=lambda r: r['temp']), fuel[-1])
    limit = 85
    hot = []
    for r in rows:
        margin = r['temp'] - limit
        if margin > 0: hot.append((r['id'], margin))
    print(len(hot), hot[:3])
    """, 1)
case("""
    temps = [r['temp'] for r in rows]
    average = sum(temps) / len(temps)
    above = [r for r in rows if r['temp'] > average]
    print(len(above))
    for r in above[1100:]: print(r)
    """, 3)

# A filter's list is built if its inputs change before it's used.
case("""
    limit = 88
    hot = [r for r in rows if r['temp'] > limit]
    limit = 0
    print(len(hot), len(rows))
    warm = [r for r in rows if r['temp'] > limit]
    for r in warm: limit += 1
    print(limit)
    """, 1)

# Two scans that move together each read the log.
case("print(sum([b['temp'] - a['temp'] for a, b in zip(rows, rows[1:])][1:]))", 2)

# A report inside an `if` is planned like any other.
case("""
    if not rows:
        print('nothing')
    else:
        hot = [r for r in rows if r['temp'] > 70]
        average = sum(r['temp'] for r in hot) / len(hot)
        if average: above = sum(r['temp'] > average for r in rows); print(above, sum(r['temp'] < average for r in hot))
    print('done')
    """, 2)

# Each scan inside a function that's left as it is reads the log, but it's only counted once.
SHOWING = """
    def mean(title, xs): return title, bool(xs) and sum(x['temp'] for x in xs) / len(xs)
    def show(xs, *_): print(mean('hot', xs), xs[-1], xs[:2], xs[2400:])
    hot = [r for r in rows if r['temp'] > 60]
    try: show(hot)
    except IndexError: print("none")
    """
case(SHOWING, 5)
case(SHOWING.replace(", *_", ""), 1)

# An error comes where it did before, and only if that line is reached.
case("""
    print(len(rows))
    if len(rows) < 5: print(max(r['missing'] for r in rows))
    try: print(sum(1 / (r['temp'] - 75) for r in rows))
    except ZeroDivisionError as error: print(error)
    """, 1)

for size in [2500, 1000, 1, 0]:
    write_log(size)
    for source, opens in cases:
        rewritten = rewrite(source)
        assert rewritten.returncode == 0, source + rewritten.stderr
        old, new = run("old.py"), run("new.py")
        assert old == new, f"{source}\nwith {size} records gave\n{old}\nand then\n{new}"
        if size == 2500:
            assert old[0] == 0, f"{source}\n{old}"
            assert times_opened() == opens, f"{source}\nopened the log {times_opened()} times\n{rewritten.stdout}"
