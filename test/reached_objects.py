#!/usr/bin/env python3
"""Checks that a change to a table or a record counts, whatever collection or library that was reached through."""
import sys

sys.dont_write_bytecode = True
from compared import expect_no_wrong_report, expect_same, filled, report
from harness import write_log

write_log(40)

expect_same("""
    LOAD
    limits = {'A': {'max': 0}, 'B': {'max': 0}, 'C': {'max': 0}}
    average = sum(r['temp'] for r in rows) / len(rows)
    pairs = sorted(limits.items())
    ordered = dict(pairs)
    for s in ordered.values():
        s['max'] = average
    print(sum(1 for r in rows if r['temp'] > limits[r['site']]['max']))
    """, "in 2 passes.")

expect_no_wrong_report("""
    LOAD
    by_id = collections.OrderedDict((r['id'], r) for r in rows)
    by_id['1']['state'] = 'off'
    print(sum(r['state'] == 'on' for r in rows))
    """)

# Each route sets `found` to `table['1']`.
ROUTES = [
    "found = dict(table)['1']",
    "pairs = list(table.items())\nfound = dict(pairs)['1']",
    "found = dict([('1', table['1'])])['1']",
    "found = dict(**table)['1']",
    "found = [v for v in dict({k: v for k, v in table.items()}).values()][0]",
    "def same(d): return d\nfound = [v for v in dict(same(table)).values()][0]",
    "def made(pairs): return dict(pairs)\nfound = made(zip(table, table.values()))['1']",
    "found = collections.OrderedDict(sorted(table.items()))['1']",
    "found = collections.defaultdict(dict, table)['1']",
    "found = collections.defaultdict(dict, table.items())['1']",
    "other = {}\nother.update(table.items())\nfound = other['1']",
    "other = {}\nother.update(**table)\nfound = other['1']",
    "other = {}\nother |= table.items()\nfound = other['1']",
    "other = []\nother[:] = table.values()\nfound = other[0]",
    "found = next(map(dict, [table.items()]))['1']",
    "found = [v for v in next(map(enumerate, [table.values()]))][0][1]",
    "found = [table.copy().popitem()[1]][0]",
    "found = [operator.itemgetter('1', '1')(table)[0]][0]",
    "found = [max(*table.values(), *table.values(), key=len)][0]",
    "found = [max(*[table['1']] * 2, key=len)][0]",
    "found = dict.get(table, '1')",
    "found = statistics.median_low(enumerate(table.values()))[1]",
    "mixed = [table['1'], [table['1']]]\nfound = [mixed[1][0]][0]",
    "def first(*all): return all[0]\nfound = first(*table.values())",
    "found = collections.ChainMap(table)['1']",
    "found = copy.copy(table)['1']",
    "found = types.SimpleNamespace(inner=table).inner['1']",
    "found = random.choice(list(table.values()))",
    "found = functools.reduce(lambda a, b: a, table.values())",
    "for _, group in itertools.groupby(table.values(), len): found = next(group)",
    "heap = []\nheapq.heappush(heap, (1, table['1']))\nfound = heap[0][1]",
    "waiting = queue.Queue()\nwaiting.put(table)\nfound = waiting.get()['1']",
    "other = []\nput = other.append\nput(table)\nfound = other[0]['1']",
    "kept = []\ndef keep(x): kept.append(x)\nfor step in [keep]: step(table)\nfound = kept[0]['1']",
    "kept = []\nlist(table.values()).sort(key=lambda x: kept.append(x))\nfound = kept[0]",
    "getters = [lambda: table]\nfound = getters[0]()['1']",
    "class Box: inner = table\nfound = Box.inner['1']",
    "class Box:\n    def __init__(self): self.inner = table\nfound = Box().inner['1']",
    "class Box:\n    def find(self, key): return table[key]\nfound = Box().find('1')",
    "@dataclasses.dataclass\nclass Box: inner: dict\nfound = dataclasses.replace(Box(table)).inner['1']",
    "class Found(Exception): pass\ntry: raise Found(table)\nexcept Found as error: found = error.args[0]['1']",
    "async def fetch(): return table\nasync def keep(): kept.append(await fetch())\n"
    "kept = []\nfor _ in keep().__await__(): pass\nfound = kept[0]['1']",
]
START = "import copy, dataclasses, functools, heapq, itertools, operator, queue, random, statistics, types\n"
AVERAGE = "average = sum(r['temp'] for r in rows) / len(rows)"
for route in ROUTES:
    # Only the change itself comes between the average and the count.
    expect_same(f"{START}table = {{'1': {{'max': 0}}}}\n{route}\nLOAD\n{AVERAGE}\nfound['max'] = average\n"
                "print(sum(r['temp'] > table['1']['max'] for r in rows))", "in 2 passes.")
    expect_no_wrong_report(f"{START}LOAD\ntable = {{r['id']: r for r in rows if r['id'] == '1'}}\n{route}\nfound['state'] = 'off'\n"
                           "print(sum(r['state'] == 'on' for r in rows))")

# The count may read the table by the far route too, and the table may be an object.
for making in [
    "table = {'1': {'max': 0}}\nheap = []\nheapq.heappush(heap, table['1'])\nread, changed = heap[0], table['1']",
    "table = {'1': {'max': 0}}\nread, changed = collections.ChainMap(table)['1'], table['1']",
    "class Box: inner = {'max': 0}\nchanged = Box().inner\nread = Box.inner",
]:
    expect_same(f"{START}{making}\nLOAD\n{AVERAGE}\nchanged['max'] = average\nprint(sum(r['temp'] > read['max'] for r in rows))")
BOX = "class Box:\n    inner = {'max': 0}\n    def find(self): return self.inner\n    def set(self, n): self.inner['max'] = n\nbox = Box()"
for reading in "Box.inner", "box.find()":
    expect_same(f"{BOX}\nread = {reading}\nLOAD\n{AVERAGE}\nbox.set(average)\nprint(sum(r['temp'] > read['max'] for r in rows))")
expect_same(f"{START}@dataclasses.dataclass\nclass Limit: top: int\nlimit = Limit(0)\nsame = random.choice([limit])\n"
            f"LOAD\n{AVERAGE}\nsame.top = average\nprint(sum(r['temp'] > limit.top for r in rows))")

# Each way to change a record, or a list in one, is noticed.
TAGGED = "rows = [dict(r, tags=r['site'].split()) for r in csv.DictReader(open('log.csv'))]"
for reaching in "found = rows[1]", "found = random.choice(rows[:1])", "heap = []\nheapq.heappush(heap, rows[1])\nfound = heap[0]":
    for change in [
        "del found['id']", "found['id'] += '!'", "found.update(id='')", "found |= {'id': ''}", "found.__setitem__('id', '')",
        "dict.pop(found, 'id')", "operator.setitem(found, 'id', '')", "list(map(found.pop, ['id']))", "found['tags'].append('')",
        "summary = {'tags': found['tags'], 'own': []}\nsummary['tags'].clear()",
        "class Marker:\n    def mark(self, x): x['id'] = ''\nMarker().mark(found)",
        "try: found.clear()\nexcept BaseException: pass",
    ]:
        expect_no_wrong_report(f"{START}{TAGGED}\n{reaching}\n{change}\nprint(sum(len(str(r)) for r in rows))")
OBJECTS = "@dataclasses.dataclass(eq=False)\nclass Reading: line: str\nrows = [Reading(line) for line in open('log.csv')]"
for change in "random.choice(rows[:1]).line = ''", "for r in {r: 1 for r in rows}: r.line = ''":
    expect_no_wrong_report(f"{START}{OBJECTS}\n{change}\nprint(sum(len(r.line) for r in rows))")
expect_no_wrong_report("""
    with open('log.csv') as f:
        header = next(f).split(',')
        rows = [(header, line) for line in f]
    header[0] = 'ID'
    print(rows[0])
    """)

# The script's own collections can still be changed, even where they hold records or came through a library.
GROUPS = "groups = collections.defaultdict(list)\nfor r in rows: groups[r['site']].append(r)\n"
for body in [
    GROUPS + "groups = dict(groups)\nfor group in groups.values(): group.pop()\nprint(groups)",
    GROUPS + "def plain(d): return dict(d)\nfor group in plain(groups).values(): group.pop()\nprint(groups)",
    GROUPS + "other = {}\nfor each in [groups]: other.update(each)\nother['A'].reverse()\nprint(groups)",
    GROUPS + "random.choice([groups['A']]).pop()\nprint(groups)",
    "mine = copy.copy(rows[1])\nmine['state'] = 'off'\nother = copy.deepcopy(mine)\nother.clear()\nprint(mine, other)",
    "class Sites:\n    def __init__(self): self.n, self.all = 0, []\n    def note(self, r):\n        self.n += 1\n        self.all.append(r)\n"
    "sites = Sites()\nfor r in rows: sites.note(r)\nprint(sites.n, f'{sites.all.pop()=}')",
]:
    expect_same(f"{START}LOAD\nfor r in rows: r['temp'] += 1\n{body}\nprint(sum(r['state'] == 'on' for r in rows))")

report()
