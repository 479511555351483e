#!/usr/bin/env python3
"""Checks that a change to a collection is noticed, however that was made and however it's changed."""
import sys

sys.dont_write_bytecode = True
from compared import expect_refusal, expect_same, filled, report
from harness import write_log

write_log(40)

# Short rows are padded.
expect_refusal("""
    rows = list(csv.reader(open('log.csv')))
    for r in rows: r += [''] * (7 - len(r))
    for r in rows: print(r[6])
    """, "may change a record")

expect_same("""
    LOAD
    sites = 'A,B'.split(',')
    print(len(rows))
    sites += 'C,D'.split(',')
    print(sum(r['site'] in sites for r in rows), sites)
    """)

# The first record's list becomes the site's.
expect_refusal("""
    rows = [json.loads('{"site": "A", "alarms": [1]}') for line in open('log.csv')]
    alarms = {}
    for r in rows:
        if r['site'] in alarms: alarms[r['site']].extend(r['alarms'])
        else: alarms[r['site']] = r['alarms']
    for r in rows: print(len(r['alarms']))
    """, "may change a record")

# A record is handed on before it's finished.
expect_refusal("""
    def convert(r): r['temp'] = int(r['temp'])
    rows = []
    for r in csv.DictReader(open('log.csv')):
        rows.append(r)
        convert(r)
    print(max(r['temp'] for r in rows))
    """, "may change a record after it's appended")

TABLES = """
import argparse, re
def made(): return 'A B'.split()
regions = {'north': ['A', 'B']}
settings = json.loads('{"sites": ["A", "B"], "limit": 70}')
parser = argparse.ArgumentParser()
parser.add_argument('logs', nargs='+')
args = parser.parse_args()
"""
LISTS = [
    "['A', 'B']", "'A,B'.split(',')", "['A'] * 2", "made() + made()", "made()[1:]", "made().copy()", "sorted('AB')",
    "re.findall('.', 'AB')", "sum([['A'], ['B']], [])", "collections.Counter('AB').most_common()", "next(csv.reader(['A,B']))",
    "regions['north']", "regions.get('north')", "settings['sites']", "args.logs", "sys.argv[1:]",
]

# A change is made just once, and no sooner than it was.
for made in LISTS:
    for change in [f"xs += {made}", "xs += ('C',)", "xs *= 2"]:
        expect_same(f"{TABLES}xs = {made}\nLOAD\nprint(len(rows))\n{change}\nprint(sum(len(xs) for r in rows), xs)")
    expect_same(f"{TABLES}xs = {made}\nLOAD\nprint(len(rows), xs)\nfor r in rows: xs += (r['site'],)\nprint(xs)")
for copied in ["known.copy()", "known | known", "[known][0]", "{'a': {'b': known}}['a']['b']"]:
    expect_same(f"known = collections.defaultdict(int)\nd = {copied}\nLOAD\n"
                "print(len(rows), d)\nprint(sum(d[r['site']] for r in rows), d)")

# No record can be changed once it's loaded, and no list in one.
PRINTING = "\nfor r in rows: print(r)"
for records in ["list(csv.reader(f))", "[line.split(',') for line in f]"]:
    for change in ["r += ['']", "r += ('',) * 2", "r *= 2", "r += rows[0]"]:
        expect_refusal(f"f = open('log.csv')\nrows = {records}\nfor r in rows: {change}{PRINTING}", "may change a record")
JSON = """rows = [json.loads('{"site": "A", "fuel": 2, "tags": [1]}') for line in open('log.csv')]"""
for load in [JSON, "rows = [{'site': 'A', 'tags': line.split(',')} for line in open('log.csv')]"]:
    for change in [
        "for r in rows: r |= {'new': 1}",
        "tags = rows[0]['tags']\ntags += ['new']",
        "kept = [rows[0]['tags']]\nkept[0].clear()",
        "kept = {r['site']: r['tags'] for r in rows}\nfor tags in kept.values(): tags.reverse()",
        "kept = {}\nfor r in rows: kept.setdefault(r['site'], r['tags']).append(2)",
    ]:
        expect_refusal(f"{load}\n{change}{PRINTING}", "may change a record")

# Totals of a JSON record's fields still share a pass.
expect_same(JSON + """
total, by_site, summaries = 0, {}, {}
print(len(rows))
for r in rows:
    fuel = r['fuel']
    fuel *= 2
    total += fuel
for r in rows:
    if r['site'] in by_site: by_site[r['site']] += r['fuel']
    else: by_site[r['site']] = r['fuel']
for r in rows:
    summary = summaries.setdefault(r['site'], {'name': r['site'], 'fuel': 0, 'tags': set()})
    summary['fuel'] += r['fuel']
    summary['tags'].update(r['tags'])
print(total, by_site, summaries)
""", "in 1 pass.")

# A number or a text isn't taken for the collection beside it.
TAGGED = "rows = [dict(r, temp=int(r['temp']), tags=r['state'].split()) for r in csv.DictReader(open('log.csv'))]\nstep = 2"
for updating in [
    "for n, r in enumerate(rows):\n    n += step\n    print(n)",
    "for r in rows:\n    temp = r['temp']\n    temp *= step\n    print(temp)",
    "for site, r in {r['site']: r for r in rows}.items():\n    site += ':'\n    print(site, r)",
]:
    expect_same(f"{TAGGED}\n{updating}")

# A summary can keep a field beside lists of its own.
for summing in [
    "report = {'most': rows[0]['fuel'], 'sites': {}}\nfor r in rows: report['sites'].setdefault(r['site'], []).append(1)",
    "report = {}\nfor r in rows:\n    entry = report.setdefault(r['site'], [r['fuel'], []])\n    entry[1].append(1)",
]:
    expect_same(f"{JSON}\n{summing}\nprint(report)")

# A record is finished before it's handed on, whether that's by a load or a filter.
FINISHING = """
def finish(d): d['n'] += 1
def finish_too(d): finish(d)
def finished(d):
    finish(d)
    return d
"""
for filling, is_late in [
    ("d = {'n': 0}\nxs.append(d)\nd['n'] += 1", True),
    ("d = {'n': 0}\nxs.append(d)\nfinish(d)", True),
    ("d = {'n': 0}\nif x: xs.append(d)\nfinish_too(d)", True),
    ("d = {'n': 0}\ntry: xs.append(d)\nfinally: done = finished(d)", True),
    ("d = {'n': 0}\ntry: xs.append(d)\nexcept KeyError: pass\nelse: finish(d)", True),
    ("d = {'n': 0}\nfor i in 'ab':\n    finish(d)\n    xs.append(d)", True),
    ("d = {'n': 0}\nfinish(d)\nxs.append(d)", False),
    ("d = {'n': 0}\nif not x: xs.append(d)\nelse: xs.append(finished(d))", False),
    ("d = {'n': 0}\nif not x:\n    xs.append(d)\n    continue\nxs.append(finished(d))", False),
]:
    script = filled(FINISHING + "xs = []\nfor x in SOURCE:\n    BODY\nprint(sum(each['n'] for each in xs))", BODY=filling)
    expect_same("LOAD\n" + script.replace("SOURCE", "rows"))
    loading = script.replace("SOURCE", "open('log.csv')")
    if is_late:
        expect_refusal(loading, "after it's appended")
    else:
        expect_same(loading)
expect_refusal("""
    def load():
        found = []
        for r in csv.DictReader(open('log.csv')):
            found.append(r)
        r['is_last'] = True
        return found
    rows = load()
    print(rows[-1])
    """, "after it's appended")

# A record that has just been read can be converted, whether or not its reader has a name.
for reader in ["csv.DictReader(f)", "csv.reader(f)", "(line.split(',') for line in f)"]:
    for converting in ["r[0] = 1\nrows.append(r)", "convert(r)\nrows.append(r)", "rows.append(convert(r))"]:
        for source in "reader", reader:
            expect_same(filled(f"""
                def convert(r):
                    r[0] = 1
                    return r
                rows = []
                with open('log.csv') as f:
                    reader = {reader}
                    for r in {source}:
                        BODY
                print(rows[-1])
                """, BODY=converting))


# A generator's record is handed on when it's yielded.
def generating(body):
    return filled(FINISHING + """
def read():
    d = {'n': 0}
    for line in open('log.csv'):
        BODY
rows = list(read())
print(rows[0], rows[-1])
""", BODY=body)


expect_refusal(generating("d = {'n': 0}\nyield d\nd['n'] += 1"), "after it's yielded")
for late in ["d = {'n': 0}\nyield line, d\nfinish(d)", "finish(d)\nyield d", "if 'A' in line:\n    d = {'n': 0}\n    yield d\nelse: finish(d)"]:
    expect_refusal(generating(late), "after it's yielded")
for in_time in [
    "d = {'n': 0}\nfinish(d)\nyield d",
    "finish(d)\nyield dict(d)",
    "finish(d)\nyield d['n']",
    "if 'A' in line:\n    if d: yield d\n    d = {'n': 0}\nfinish(d)",
]:
    expect_same(generating(in_time))

for change in ["setattr(rows[0], 'is_first', True)", "delattr(max(rows), 'site')"]:
    expect_refusal(f"LOAD\n{change}", "may change a record")

report()
