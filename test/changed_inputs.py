#!/usr/bin/env python3
"""Checks that each scan sees its inputs as they were on its own line, however they get changed."""
import sys

sys.dont_write_bytecode = True
from compared import expect_refusal, expect_same, filled, report
from harness import write_log

write_log(1100)

# The function that changes it is defined below the scan.
expect_same("""
    def main():
        LOAD
        sites = {'A'}
        if sys.argv[1:]:
            widen(sites)
            print(sum(r['site'] in sites for r in rows))
        print(len(rows))
    def widen(sites):
        sites.add('B')
    main()
    """)

# A property reads it.
expect_same("""
    class Settings:
        @property
        def limit(self): return base + 1
    settings, base = Settings(), 70
    LOAD
    print(len(rows))
    base = 80
    print(sum(r['temp'] > settings.limit for r in rows))
    """)

# A function sets what the load had used.
expect_same("""
    first = 0
    def skip():
        global first
        first = 1050
    rows = [r for r in csv.DictReader(open('log.csv')) if not 1000 < int(r['id']) < first]
    skip()
    print(len(rows))
    """)

# The precision changes after a filter has used it.
expect_same("""
    import decimal
    LOAD
    costs = [decimal.Decimal(r['temp']) / 7 for r in rows]
    decimal.getcontext().prec = 3
    print(max(costs))
    """)

write_log(40)

# Each of these has what it needs beforehand, and a line that adds B to the sites.
CHANGES = [
    ("", "sites.append('B')"),
    ("", "above()"),
    ("", "below()"),
    ("def steps():\n    sites.append('B')\n    yield\nwork = steps()", "next(work)"),
    ("work = map(lambda site: sites.append(site), 'B')", "list(work)"),
    ("work = (sites.append(site) for site in 'B')", "for done in work: pass"),
    ("box = {'in': [sites]}\nmatch box:\n    case {'in': [same]}: pass", "same.append('B')"),
    ("class Adder:\n    def add(self): sites.append('B')\nadder = Adder()", "adder.add()"),
    ("class Adder:\n    @property\n    def more(self): sites.append('B')\nadder = Adder()", "adder.more"),
    ("class Adder:\n    def __getitem__(self, site): sites.append(site)\nadder = Adder()", "adder['B']"),
]
COUNT = "sum(r['site'] in sites for r in rows)"
for setting_up, change in CHANGES:
    for scans in [
        f"CHANGE\nprint({COUNT})",
        f"if sites:\n    CHANGE\n    print({COUNT})\nprint(len(rows))",
        "chosen = [r for r in rows if r['site'] in sites]\nCHANGE\nprint(len(chosen))",
    ]:
        expect_same(filled("""
            sites = ['A']
            def above(): sites.append('B')
            def main():
                SETUP
                LOAD
                print(len(rows))
                SCANS
            def below(): sites.append('B')
            main()
            """, SETUP=setting_up or "pass", SCANS=filled(scans, CHANGE=change)))

# Each of these reads the limit from some other place than the scan's own line.
for setting_up, limit in [
    ("def get(): return limit", "get()"),
    ("class Box:\n    def get(self): return limit\nbox = Box()", "box.get()"),
    ("class Box:\n    @property\n    def value(self): return limit\nbox = Box()", "box.value"),
    ("class Box:\n    def __getitem__(self, key): return limit\nboxes = [Box()]", "boxes[0][r['site']]"),
    ("class Box:\n    def __radd__(self, other): return limit\nbox = Box()", "0 + box"),
]:
    start = f"{setting_up}\nlimit = 70\nLOAD\nprint(len(rows))\n"
    expect_same(f"{start}limit = 80\nprint(sum(r['temp'] > {limit} for r in rows))")
    expect_same(f"{start}hot = [r for r in rows if r['temp'] > {limit}]\nlimit = 80\nprint(len(hot))")
for scan in ["found = {r['site']: lambda: limit for r in rows}", "found = {}\nfor r in rows: found[r['site']] = lambda: limit"]:
    expect_same(f"LOAD\nprint(len(rows))\nlimit = 70\n{scan}\nlimit = 80\nprint(found['A']())")

# A method that Python calls by itself may have effects too.
expect_same("""
    class Noisy:
        def __contains__(self, site): print(site)
    watched = Noisy()
    LOAD
    print(len(rows))
    print(sum(r['site'] in watched for r in rows))
    """)

# The load keeps the values that it had, or else the script is refused, or the explanation warns of it.
CHOOSING = "rows = [r for r in csv.DictReader(open('log.csv')) if r['site'] in sites]"
for change in ["sites = 'B'", "del sites", "reset()", "for sites in 'B': pass"]:
    expect_same(f"sites = 'A'\ndef reset():\n    global sites\n    sites = 'B'\n{CHOOSING}\n{change}\nprint(len(rows))")
expect_refusal(f"sites = ['A']\n{CHOOSING}\nsites.append('B')\nprint(len(rows))", "which loading needs again")
for loading in CHOOSING, "LOAD\nfor r in rows: r['is_chosen'] = r['site'] in sites":
    expect_same(f"import random\nsites = ['A']\n{loading}\nrandom.shuffle(sites)\nprint(len(rows))",
                "`random.shuffle(sites)` doesn't change `sites`, which loading needs again")

# Decimal's precision is an input that no line names.
SEVENTH = "decimal.Decimal(r['temp']) / 7"
for change in ["decimal.getcontext().prec = 3", "context.prec = 3", "decimal.setcontext(decimal.Context(3))", "shorten()"]:
    start = "import decimal\ncontext = decimal.getcontext()\ndef shorten(): context.prec = 3\n"
    expect_same(f"{start}LOAD\nprint(len(rows))\n{change}\nprint(sum({SEVENTH} for r in rows))")
    expect_same(f"{start}LOAD\nif context:\n    {change}\n    print(sum({SEVENTH} for r in rows))\nprint(len(rows))")
    expect_same(f"{start}LOAD\ncosts = [{SEVENTH} for r in rows]\n{change}\nprint(max(costs))")
    expect_same(f"{start}LOAD\non = [r for r in rows if r['state'] == 'on']\n{change}\nprint(len(on))", "no pass of its own")
    expect_same(f"{start}rows = list(open('log' + '.csv'))\n{change}\nprint(len(rows))")
    for loading in [f"rows = [{SEVENTH} for r in csv.DictReader(open('log.csv'))]", f"LOAD\nfor r in rows: r['cost'] = {SEVENTH}"]:
        expect_same(f"{start}{change}\n{loading}\nprint(rows[0])")
        expect_refusal(f"{start}{loading}\n{change}\nprint(rows[0])", "how numbers are worked out")

report()
