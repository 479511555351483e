#!/usr/bin/env python3
"""Checks that the explanation tells of whole records that are kept by key, and of nothing else as that.

What a script really keeps is seen by running it. Each record has a long field that no total uses.
"""
import re
import sys
from pathlib import Path

sys.dont_write_bytecode = True
from compared import IMPORTS, filled, note, report
from harness import accepted
from memory import peak_bytes

SIZE, PADDING = 600, 2000
Path("log.csv").write_text("id,site,fuel,notes\n" + "".join(f"{n},{'ABC'[n % 3]},{n / 4},{'x' * PADDING}\n" for n in range(SIZE)))
DICTS = "rows = list(csv.DictReader(open('log.csv')))"
LINES = "rows = open('log.csv').readlines()"


def check(body, calls=""):
    """The part of the script between « and » is what has to be quoted."""
    marked = f"{IMPORTS}{filled(body)}\n"
    expected = [(str(marked.count("\n", 0, found.start()) + 1), found[1]) for found in re.finditer("«(.*?)»", marked)]
    source = re.sub("[«»]", "", marked)
    explanation = accepted(source)
    peak = peak_bytes(batch_size=10)
    assert (peak > SIZE * PADDING) == bool(expected), f"{source}took {peak} bytes"
    listed = re.findall(r"^  line (\d+): `(.*)`" + re.escape(calls) + r" keeps a record for each distinct key\.$", explanation, re.M)
    note(source, listed == expected and ("Still held" in explanation) == bool(expected), explanation)


# Each way to keep a value by key is tried with each value.
HELPERS = """
import copy, dataclasses
def same(x): return x
def fuel(x): return float(x['fuel'])
@dataclasses.dataclass
class Entry:
    top: object = None
class Index:
    def __init__(self): self.found = {}
"""
for keeping in [
    "d = «{r['id']: VALUE for r in rows}»",
    "d = «dict((r['id'], VALUE) for r in rows)»",
    "d = {}\n«d.update((r['id'], VALUE) for r in rows)»",
    "d = {}\nfor r in rows: «d[r['id']] = VALUE»",
    "d = {}\nfor n, r in enumerate(rows):\n    value = VALUE\n    «d.setdefault(n, value)»",
]:
    for value in ["r", "dict(r)", "{**r, 'n': 1}", "(1, r)", "{'top': r}", "same(r)", "Entry(r)", "tuple(r.values())",
                  "r if r else None", "json.dumps(r)"]:
        check(f"{HELPERS}{DICTS}\n{keeping.replace('VALUE', value)}")
    for value in ["r['fuel']", "fuel(r)", "len(r)", "(r['site'], 1)", "r.get('site')", "{'site': r['site']}"]:
        check(f"{HELPERS}{DICTS}\n{re.sub('[«»]', '', keeping).replace('VALUE', value)}")

for body in [
    "d = «dict(enumerate(rows))»",
    "d = «collections.OrderedDict(zip(range(999), rows))»",
    "d = «{r['id']: r for site in 'ABC' for r in rows}»",
    "d = «{r['id']: copy.copy(r) for r in rows}»",
    "d = «{r['id']: {k: v for k, v in r.items()} for r in rows}»",
    "d = {n: n for n, r in enumerate(rows)}",
    "s = «{tuple(r.items()) for r in rows}»",
    "s = {r['id'] for r in rows}",
    "d = {}\nfor r in rows: «d |= {r['id']: r}»",
    "d = {}\nfor r in rows: «d = {**d, r['id']: r}»",
    "d = {}\nfor r in rows: «d.update({r['id']: r})»",
    "d = {}\nfor r in rows: «d.setdefault(r['id'], {}).update(r)»",
    "d = collections.defaultdict(dict)\nfor r in rows: «d[r['id']] |= r»",
    "d = {}\nfor r in rows: d.update(r)",
    "d = {}\nfor r in rows: d.update(site=r['site'])",
    "d, e = {}, {}\nfor r in rows:\n    «d[r['id']] = r»\n    «e[r['site']] = r»\n    print(r['id'])",
    "d = collections.defaultdict(dict)\nfor r in rows: «d[r['site']][r['id']] = r»",
    "d = {}\nfor r in rows: «d[r['id']] = max(d.get(r['id'], r), r, key=fuel)»",
    "d = {}\nfor r in rows:\n    entry = d.setdefault(r['id'], {'top': None})\n    «entry['top'] = r»",
    "d = collections.defaultdict(Entry)\nfor r in rows: «d[r['id']].top = r»",
    "d = {}\nfor r in rows:\n    entry = {}\n    entry['top'] = r\n    «d[r['id']] = entry»",
    "for r in rows:\n    message = {}\n    message['record'] = r\n    print(len(message))",
    "last, index = [None], Index()\nfor r in rows: last[0] = index.last = r",
    "d = {}\nfor r in rows: d[r['id']] = d.get(r['id'], 0) + fuel(r)",
    "d = {}\ndef keep(x): «d[x['id']] = x»\nfor r in rows: keep(r)",
    "d = {}\ndef keep(x): «d[x['id']] = x»\nprint(any(map(keep, rows)))",
    "class Kept(Index):\n    def put(self, x): «self.found[x['id']] = x»\nkept = Kept()\nfor r in rows: kept.put(r)",
    "def index(xs, *_): return «{x['id']: x for x in xs}»\nd = index(rows)",
    "def index(xs, *_):\n    d = {}\n    for x in xs: «d[x['id']] = x»\n    return d\nd = index(rows)",
    "on = [r for r in rows if r['site']]\nd = «{r['id']: r for r in on}»",
    "on = []\nfor r in rows: on.append({'id': r['id'], 'notes': r['notes']})\nd = «{r['id']: r for r in on}»",
    "pairs = [(r['id'], r) for r in rows]\nd = «dict(pairs)»",
    "pairs = [(r['id'], r['site']) for r in rows]\nd = dict(pairs)",
    "ids = [r['id'] for r in rows]\ns = set(ids)",
    "rows = [r['id'] for r in rows]\ns = set(rows)",
    "d = {}\nfor r in rows: print(r['id'])\nids = [r['id'] for r in rows]\nfor r in ids: d[r] = r",
]:
    check(f"{HELPERS}{DICTS}\n{body}")

for body in ["\n\n    return «{x['id']: x for x in xs}»", "    d = {}\n    for x in xs: «d[x['id']] = x»\n    return d"]:
    check(f"{DICTS}\ndef index(xs):\n{body}\nd = index(rows)", " in `index(rows)` on line 7")

for body in [
    "s = «set(rows)»",
    "s = «frozenset(line.strip() for line in rows[1:])»",
    "s = «{*rows}»",
    "s = «set().union(rows)»",
    "s = set()\n«s.update(rows)»",
    "s = set()\nfor line in rows: «s.add(line[:-1])»",
    "s = set()\nfor line in rows: «s |= {line}»",
    "d = {}\nfor line in rows:\n    cells = line.split(',')\n    «d[cells[0]] = cells»",
    "def parse(line):\n    n, rest = line.split(',', 1)\n    return {'id': n, 'rest': rest}\nd = «dict(enumerate(map(parse, rows)))»",
    "parsed = list(csv.DictReader(rows))\nd = «{r['id']: r for r in parsed}»",
    "s = {line.split(',')[0] for line in rows}",
    "s = {line[:4] for line in rows}",
    "s = set()\nfor line in rows: s.update(line.split(',')[:2])",
]:
    check(f"{LINES}\n{body}")

# A load can keep its records by key too, and may be of just one field.
for body in [
    "f = open('log.csv')\nrows = list(«{r['id']: r for r in csv.DictReader(f)}».values())\nprint(len(rows))",
    "def read():\n    seen = set()\n    for line in open('log.csv'):\n        if line not in seen: yield line\n        «seen.add(line)»\n"
    "rows = list(read())\nprint(len(rows))",
    "rows = []\nfor line in open('log.csv'):\n    r = line.split(',')\n    r[0] = line\n    rows.append(r)\nprint(len(rows))",
    "ids = [int(r['id']) for r in csv.DictReader(open('log.csv'))]\ns = set(ids)",
    "rows = [(r['id'], r['notes']) for r in csv.DictReader(open('log.csv'))]\ns = «set(rows)»",
]:
    check(body)

report()
