#!/usr/bin/env python3
"""Checks that a count waits for a change to its table, whatever collection or library that was reached through."""
import sys

sys.dont_write_bytecode = True
from compared import expect_same, report
from harness import write_log
from routes import ROUTES, START

write_log(40)

expect_same("""
    LOAD
    limits = {'A': {'max': 0}, 'B': {'max': 0}, 'C': {'max': 0}}
    average = sum(r['temp'] for r in rows) / len(rows)
    pairs = sorted(limits.items())
    ordered = dict(pairs)
    for s in ordered.values():
        s['max'] = average
    print(sum(1 for r in rows if r['temp'] > limits[r['site']]['max']))
    """, "in 2 passes.")

AVERAGE = "average = sum(r['temp'] for r in rows) / len(rows)"
for route in ROUTES:
    # Only the change itself comes between the average and the count.
    expect_same(f"{START}table = {{'1': {{'max': 0}}}}\n{route}\nLOAD\n{AVERAGE}\nfound['max'] = average\n"
                "print(sum(r['temp'] > table['1']['max'] for r in rows))", "in 2 passes.")

# The count may read the table by the far route too, and the table may be an object.
for making in [
    "table = {'1': {'max': 0}}\nheap = []\nheapq.heappush(heap, table['1'])\nread, changed = heap[0], table['1']",
    "table = {'1': {'max': 0}}\nread, changed = collections.ChainMap(table)['1'], table['1']",
    "class Box: inner = {'max': 0}\nchanged = Box().inner\nread = Box.inner",
]:
    expect_same(f"{START}{making}\nLOAD\n{AVERAGE}\nchanged['max'] = average\nprint(sum(r['temp'] > read['max'] for r in rows))")
BOX = "class Box:\n    inner = {'max': 0}\n    def find(self): return self.inner\n    def set(self, n): self.inner['max'] = n\nbox = Box()"
for reading in "Box.inner", "box.find()":
    expect_same(f"{BOX}\nread = {reading}\nLOAD\n{AVERAGE}\nbox.set(average)\nprint(sum(r['temp'] > read['max'] for r in rows))")
for decorator, same in [
    ("@dataclasses.dataclass", "random.choice([limit])"), ("@dataclasses.dataclass(eq=False)", "max({limit: 1})"),
    ("", "max({limit: 1})"), ("", "Limit"),
]:
    expect_same(f"{START}{decorator}\nclass Limit: top: int = 0\nlimit = Limit()\nsame = {same}\n"
                f"LOAD\n{AVERAGE}\nsame.top = average\nprint(sum(r['temp'] > limit.top for r in rows))")

report()
