#!/usr/bin/env python3
"""Checks that a change to a record never gives a wrong report, whatever collection or library it came through."""
import sys
from pathlib import Path

sys.dont_write_bytecode = True
from compared import expect_no_wrong_report, expect_same, note, report
from harness import write_log
from routes import ROUTES, START

write_log(40)

expect_no_wrong_report("""
    LOAD
    by_id = collections.OrderedDict((r['id'], r) for r in rows)
    by_id['1']['state'] = 'off'
    print(sum(r['state'] == 'on' for r in rows))
    """)

for route in ROUTES:
    expect_no_wrong_report(f"{START}LOAD\ntable = {{r['id']: r for r in rows if r['id'] == '1'}}\n{route}\nfound['state'] = 'off'\n"
                           "print(sum(r['state'] == 'on' for r in rows))")

# Each way to change a record, or a list in one, is noticed.
TAGGED = "rows = [dict(r, tags=r['site'].split()) for r in csv.DictReader(open('log.csv'))]"
for reaching in "found = rows[1]", "found = random.choice(rows[:1])", "heap = []\nheapq.heappush(heap, rows[1])\nfound = heap[0]":
    for change in [
        "del found['id']", "found['id'] += '!'", "found.update(id='')", "found |= {'id': ''}", "found.__setitem__('id', '')",
        "dict.pop(found, 'id')", "operator.setitem(found, 'id', '')", "list(map(found.pop, ['id']))", "found['tags'].append('')",
        "summary = {'tags': found['tags'], 'own': []}\nsummary['tags'].clear()",
        "class Marker:\n    def mark(self, x): x['id'] = ''\nMarker().mark(found)",
        "class Marker:\n    def __add__(self, x): x['id'] = ''\nMarker() + found",
        "summary = {'top': found, 'own': []}\nsummary.update(own=found)\nsummary['own'].clear()",
        "class Marker:\n    def __init__(self): self.x = {}\n    def mark(self): self.x.clear()\nm = Marker()\nm.x = found\nm.mark()",
        "try: found.clear()\nexcept BaseException: pass",
    ]:
        expect_no_wrong_report(f"{START}{TAGGED}\n{reaching}\n{change}\nprint(sum(len(str(r)) for r in rows))")
OBJECTS = "@dataclasses.dataclass(eq=False)\nclass Reading: line: str\nrows = [Reading(line) for line in open('log.csv')]"
for change in "random.choice(rows[:1]).line = ''", "for r in {r: 1 for r in rows}: r.line = ''", "vars(rows[0])['line'] = ''":
    expect_no_wrong_report(f"{START}{OBJECTS}\n{change}\nprint(sum(len(r.line) for r in rows))")
expect_no_wrong_report("""
    with open('log.csv') as f:
        header = next(f).split(',')
        rows = [(header, line) for line in f]
    header[0] = 'ID'
    print(rows[0])
    """)

# The script's own collections can still be changed, even where they hold records or came through a library.
GROUPS = "groups = collections.defaultdict(list)\nfor r in rows: groups[r['site']].append(r)\n"
for body in [
    GROUPS + "groups = dict(groups)\nfor group in groups.values(): group.pop()\nprint(groups)",
    GROUPS + "def plain(d): return dict(d)\nfor group in plain(groups).values(): group.pop()\nprint(groups)",
    GROUPS + "other = {}\nfor each in [groups]: other.update(each)\nother['A'].reverse()\nprint(groups)",
    GROUPS + "random.choice([groups['A']]).pop()\nprint(groups)",
    "mine = copy.copy(rows[1])\nmine['state'] = 'off'\nother = copy.deepcopy(mine)\nother.clear()\nprint(mine, other)",
    "class Sites:\n    def __init__(self): self.n, self.all = 0, []\n    def note(self, r):\n        self.n += 1\n        self.all.append(r)\n"
    "sites = Sites()\nfor r in rows: sites.note(r)\nprint(sites.n, f'{sites.all.pop()=}')",
]:
    expect_same(f"{START}LOAD\nfor r in rows: r['temp'] += 1\n{body}\nprint(sum(r['state'] == 'on' for r in rows))")

# Looking at objects takes time, so these usual ways to keep totals aren't looked at.
for body in [
    GROUPS + "groups = dict(groups)\ngroups['A'].pop()",
    "summary = {'top': rows[0], 'all': []}\nfor r in rows: summary['all'].append(dict(r).pop('id'))",
    "class Sites:\n    def __init__(self): self.n, self.last = 0, None; self.all = {}\n"
    "    def note(self, r):\n        self.n += 1\n        self.all[r['site']] = r\nsites = Sites()\nfor r in rows: sites.note(r)",
]:
    expect_same(f"LOAD\n{body}")
    note(body, "tracks_owners=True" not in Path("new.py").read_text(), "\nis checked")

report()
