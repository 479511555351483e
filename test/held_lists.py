#!/usr/bin/env python3
"""Checks that a rewritten script's memory grows with its log just when the explanation says so."""
import sys

sys.dont_write_bytecode = True
from harness import accepted, write_log
from memory import peak_bytes

IMPORTS = "import collections, csv, heapq, json, math, statistics, sys\n"
LOAD = "rows = [dict(r, fuel=float(r['fuel'])) for r in csv.DictReader(open('log.csv'))]\n"
FUEL = "r['fuel'] for r in rows"


def peak(size):
    write_log(size)
    return peak_bytes(batch_size=50)


def check(source, is_held):
    explanation = accepted(IMPORTS + source)
    growth = (peak(6000) - peak(1000)) / 5000
    found = growth > 6, "Still held in memory" in explanation  # A list takes 8 bytes an item.
    assert found == (is_held, is_held), f"{source}\ntook {growth:.0f} bytes a record\n{explanation}"


for load in [
    LOAD,
    "rows = open('log.csv').readlines()[1:]\n",
    "with open('log.csv') as f: rows = f.read().splitlines()\n",
    "rows = list(csv.DictReader(open('log.csv').readlines()))\n",
    "rows = []\nfor line in open('log.csv').readlines(): rows.append(line)\n",
    "def load():\n    with open('log.csv') as f: return [x for x in list(f)]\nrows = load()\n",
    LOAD + "for r in rows: r['temp'] = int(r['temp'])\n",
]:
    check(load + "print(len(rows))", is_held=False)

for body in [
    f"print(sum([{FUEL}]), math.fsum({FUEL}), len([{FUEL}]), max([{FUEL}]), bool([{FUEL}]))",
    f"print(statistics.mean({FUEL}), statistics.fmean({FUEL}), statistics.stdev({FUEL}))",
    f"print(heapq.nlargest(3, ({FUEL})), rows[0], rows[-1], rows[:5], rows[-5:], all({FUEL}))",
    "print(collections.Counter([r['site'] for r in rows]), {r['site'] for r in rows}, {r['site']: r['id'] for r in rows})",
    f"fuel = [{FUEL}]\nfull = list(filter(None, fuel[1:]))\nprint(sum(full), full[-1])",
    "on = []\nfor r in rows:\n    if r['fuel']: on.append(r)\nprint(len(on))\nfor r in on: print(r)",
    "for n, r in enumerate(rows[1:]): print(n, r)",
    "for a, b in zip(rows, rows[1:]): print(a, b)",
    "def show(xs): print(len(xs), xs[0], xs[-1], sum(x['fuel'] for x in xs))\nshow(rows)",
    "def show(xs, *_): print(len(xs), xs[0], xs[-1], sum(x['fuel'] for x in xs))\nshow(rows)",
    "def show(xs): print(len([x for x in xs]))\nshow(rows)",
    "def show(xs):\n    for x in xs[1:]: print(x)\nshow(rows)",
    "def on(xs): return [x for x in xs if x['fuel']]\nkept = on(on(rows))\nprint(len(kept))",
    "sys.stdout.writelines(r['id'] + '\\n' for r in rows)",
    "print({} in rows)",
    f"print(sorted({FUEL})[0], sorted([{FUEL}])[-1], sorted(rows[1:], key=len, reverse=True)[-5:])",
    "def show(xs): print(sorted(xs, key=len)[0])\nshow(rows)",
    "def show(xs, *_): print(sorted(xs, key=len)[0])\nshow(rows)",
    "def show(xs, n): print(sorted([x['fuel'] for x in xs])[-n:])\nfor n in 1, 3: show(rows, n)",
    "for n in 0, 3: print(sorted((r['fuel'], i, r) for i, r in enumerate(rows))[:n])",
    "for r in rows: print(['id'] + [r['id']])",
    "def cells(r):\n    found = []\n    found.append(r['id'])\n    return found\nfor r in rows: print(cells(r))",
]:
    check(LOAD + body, is_held=False)

for body in [
    f"print(sorted({FUEL})[1])",
    "print(sorted(rows, key=lambda r: print(r) or r['fuel'])[:5])",
    "print(sorted(hash(r['id']) for r in rows)[-1])",
    f"print(sorted({FUEL})[-0:][0])",
    "def top(xs, n=None): return sorted(xs, key=len)[:n]\nprint(len(top(rows)))",
    f"print(statistics.median({FUEL}))",
    f"fuel = [{FUEL}]\nfuel.sort()",
    f"print(any([{FUEL}]))",
    f"for fuel in [{FUEL}]: print(fuel)",
    "print(len(','.join(r['id'] for r in rows)))",
    "print(*rows)",
    "first, *rest = rows",
    "kept = []\nkept.extend(rows)",
    "sites = {}\nfor r in rows: sites.setdefault(r['site'], []).append(r)\nprint(len(sites))",
    "sites = collections.defaultdict(list)\nfor r in rows: sites[r['site']] += [r]\nprint(len(sites))",
    "kept = []\nfor r in rows: kept = kept + [r['fuel']]\nprint(len(kept))",
    "kept = []\ndef keep(r): kept.append(r)\nfor r in rows: keep(r)",
    "kept = []\ndef keep(r): kept.append(r)\nprint(any(map(keep, rows)))",
    f"fuel = [{FUEL}]\nprint(sum(r['fuel'] in fuel for r in rows))",
    "def show(xs, *_): print(len([x for x in xs]))\nshow(rows)",
    "def show(xs, *_):\n    for x in xs[1:]: print(x)\nshow(rows)",
    "def show(xs, *_): print(sorted(xs, key=len)[1])\nshow(rows)",
    "def show(xs, *_): print(sorted(xs[1:], key=len)[0])\nshow(rows)",
    "def show(xs): print(sorted(xs, key=len)[1])\nshow(rows)",
    "print(len(rows[1:][1:]), json.dumps(rows[1:])[0])",
]:
    check(LOAD + body, is_held=True)

# A load can build a list on the way to the one that's streamed.
READ = "def read(path):\n    with open(path) as f: return [line.split(',') for line in f]\n"
check(f"{READ}rows = [r for r in read('log.csv') if r[2] == 'on']\nprint(len(rows))", is_held=True)
for source in ["f", "csv.reader(f)", "enumerate(f)", "(line for line in f)"]:
    for loading in [
        "f = open('log.csv')\nreader = iter([x for x in SOURCE])\nrows = list(reader)",
        "def read(f): return [x for x in SOURCE]\nrows = [x for x in read(open('log.csv'))]",
        "def read(f):\n    found = []\n    for x in SOURCE: found.append(x)\n    return found\nrows = list(read(open('log.csv')))",
        "def read(f): return list(SOURCE)\nrows = [x for x in read(open('log.csv'))]",
        "rows = []\nfor path in ['log.csv']:\n    f = open(path)\n    for x in sorted(SOURCE): rows.append(x)",
    ]:
        check(loading.replace("SOURCE", source) + "\nprint(len(rows))", is_held=True)
for record in ["dict(zip('abc', line))", "[c for c in map(str, line)]", "list(next(csv.reader([line])))"]:
    check(f"rows = [{record} for line in open('log.csv')]\nprint(len(rows))", is_held=False)

# So can a scan that adds lists up, or adds to a text.
for body in [
    "print(len(sum(([r['fuel']] for r in rows), [])))",
    "text = ''\nfor r in rows: text += f'{r}'\nprint(len(text))",
    "text = ''\nfor r in rows: text = text + r['id'] * 9\nprint(len(text))",
    "texts = collections.defaultdict(str)\nfor r in rows: texts[r['site']] += r['id'] + ' is listed'\nprint(len(texts))",
]:
    check(LOAD + body, is_held=True)
check(LOAD + "for r in rows:\n    line = ''\n    line += f'{r}'\n    print(line)", is_held=False)

# Watching for a joined list holds no records, whether they're the log's or a filter's.
ADDING = """totals = {'own': []}
for r in rows:
    if r['site'] in totals: totals[r['site']] += r['fuel']
    else: totals[r['site']] = r['fuel']
print(totals)"""
PARSING = "rows = [json.loads(json.dumps(dict(site='A', fuel=2, cells=[line.split(',')]))) for line in lines]\n"
for source in "open('log.csv')", "list(open('log.csv'))":
    check(f"lines = {source}\n{PARSING}{ADDING}", is_held=False)
