#!/usr/bin/env python3
"""Checks that a list that's changed inside a record by `+=` or the like never gives a wrong report."""
import json
import sys
from pathlib import Path

sys.dont_write_bytecode = True
from compared import expect_no_wrong_report, expect_same, filled, report

JSON = "rows = [json.loads(line) for line in open('log.csv')]"


def write_log(records):
    Path("log.csv").write_text("".join(json.dumps(record) + "\n" for record in records))


write_log({"site": "A", "alarms": ["hot"]} for _ in range(1500))
expect_no_wrong_report("""
    with open(sys.argv[1]) as f:
        rows = [json.loads(line) for line in f]
    alarms = {}
    for r in rows:
        if r["site"] not in alarms:
            alarms[r["site"]] = r["alarms"]
        else:
            alarms[r["site"]] += r["alarms"]
    print(alarms)
    print(max(len(r["alarms"]) for r in rows))
    """, may_refuse=False)

# The sites' second records are in the same batch as their first, or only in a later one.
def readings(sites):
    return ({"site": n % sites, "fuel": n / 7, "alarms": [n], "none": [], "seen": {str(n): 1}, "unit": {"alarms": [n]}}
            for n in range(1300))


def joining(first, update, made="{}"):
    return f"joined = {made}\nfor r in rows:\n    site = r['site']\n    if site not in joined: joined[site] = {first}\n    else: {update}"


CLASSES = """
import copy, dataclasses, functools
@dataclasses.dataclass
class Summary:
    alarms: list
class Site:
    def __init__(self, r): self.__alarms = r['alarms']
    def join(self, r): self.__alarms += r['alarms']
def join(a, b):
    a += b
    return a
"""
LOADER = """
def load():
    rows = []
    first = None
    for line in open('log.csv'):
        r = json.loads(line)
        rows.append(r)
        if first: first += r['alarms']
        else: first = r['alarms']
    return rows
rows = load()
"""
SIZES = "print(sum(len(repr(r)) for r in rows))"
for sites in 3, 1100:
    write_log(readings(sites))

    # However the list is reached, and whatever the operator is.
    for first, update in [
        ("r['alarms']", "joined[site] += r['alarms']"),
        ("r['alarms']", "joined[r.get('site')]+=*r['alarms'],"),
        ("r['alarms']", "joined[site] += r['alarms']; print(site)"),
        ("r['alarms']", "alarms = joined.get(site); alarms += r['alarms']"),
        ("r['alarms']", "join(joined[site], r['alarms'])"),
        ("r['alarms']", "functools.reduce(join, [joined[site], r['alarms']])"),
        ("r['alarms']", "joined[site] *= 1 + (len(joined[site]) < 2)"),
        ("r['unit']['alarms']", "joined[site] += r['alarms']"),
        ("r['seen']", "joined[site] |= r['seen']"),
        ("{'alarms': r['alarms'], 'own': []}", "joined[site]['alarms'] += r['alarms']"),
        ("Summary(r['alarms'])", "joined[site].alarms += r['alarms']"),
        ("Site(r)", "joined[site].join(r)"),
        ("r['alarms']", "\n        try: joined[site] += r['alarms']\n        except: pass"),
    ]:
        expect_no_wrong_report(f"{CLASSES}JSON\n{joining(first, update)}\n{SIZES}", may_refuse=False, JSON=JSON)

    # Whatever made the record, and wherever the update is.
    JOIN = joining("r['alarms']", "joined[site] += r['alarms']")
    for body in [
        f"JSON\nfor r in rows: r['alarms'] = list(r['alarms'])\n{JOIN}",
        f"JSON\nrows = [r for r in rows if r['fuel'] > 1]\n{JOIN}",
        f"lines = list(open('log.csv'))\nrows = [json.loads(line) for line in lines]\n{JOIN}",
        f"rows = [dict(json.loads(line), alarms=line.split()) for line in open('log.csv')]\n{JOIN}",
        f"rows = [dict(r, site=n % {sites}) for n, r in enumerate(csv.DictReader(open('log.csv'), ['a'], 'alarms'))]\n{JOIN}",
        filled("def show(rows):\n    JOIN\nJSON\nshow(rows)", JOIN=JOIN, JSON=JSON),
        "JSON\nfirst = rows[0]['alarms']\nfirst += rows[-1]['alarms']",
        "JSON\nfirst = rows[0]\nfirst |= rows[-1]['seen']",
        LOADER,
        LOADER.replace("if first:", "if first and r['fuel'] < 9:") + "for r in rows: r['count'] = len(r['alarms'])",
    ]:
        expect_no_wrong_report(f"{body}\n{SIZES}", may_refuse=False, JSON=JSON)

    # Numbers, texts and the script's own lists are added to as before, in one pass.
    for first, update in [
        ("r['fuel']", "joined[site] += r['fuel']"),
        ("r['fuel']", "joined[site] *= -1; joined[site] -= r['fuel']"),
        ("r['alarms'][:]", "joined[site] += r['alarms']"),
        ("r['alarms'] + r['none'] if site else r['none']", "joined[site] += r['alarms' if site else 'none']"),
        ("json.loads('[]') if site else r['fuel']", "joined[site] += r['alarms' if site else 'fuel']"),
        ("r['none']", "joined[site] += r['none']"),
        ("{'name': site, 'alarms': [], 'fuel': 0}", "joined[site]['alarms'] += r['alarms']; joined[site]['fuel'] += r['fuel']"),
    ]:
        expect_same(f"{JSON}\n{joining(first, update)}\nprint(joined)\n{SIZES}", "in 1 pass.")

# A record can still be finished off while it's loaded or filtered.
FINISH = "r['alarms'] += r['unit']['alarms']"
for making in [
    f"{JSON}\nfor r in rows: {FINISH}",
    f"def finish(r): {FINISH}\n{JSON}\nfor r in rows: finish(r)",
    f"rows = []\nfor line in open('log.csv'):\n    r = json.loads(line)\n    {FINISH}\n    rows.append(r)",
    f"lines = list(open('log.csv'))\nrows = []\nfor line in lines:\n    r = json.loads(line)\n    {FINISH}\n    rows.append(r)",
]:
    expect_same(f"{making}\n{SIZES}")

# An update that's never reached stops nothing, and each part of one is worked out once, in its old order.
expect_same(f"{JSON}\nif len(rows): sys.exit()\n{JOIN}")
expect_same(f"""{JSON}
class Noisy:
    def __getitem__(self, key): return print('get', key) or 1
    def __setitem__(self, key, value): print('set', key, value)
def said(word, value): return print(word) or value
import copy
print(copy.copy(rows[0]))
(said('whole', Noisy())  # = a comment
    )[said('key', 1), 2] += said('value', 2)
said('whole', Noisy())[1:] += said('value', 3)
""")

report()
