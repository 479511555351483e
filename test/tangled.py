"""Makes random scripts whose scans and other statements get in each other's way."""
import re
from pathlib import Path
from textwrap import indent

START = """\
import csv, os, alerts
from collections import Counter, defaultdict
"""
LOAD = "rows = [dict(r, fuel=float(r['fuel']), temp=int(r['temp'])) for r in csv.DictReader(open('log.csv'))]\n"
TRIED_LOAD = f"try:\n    {LOAD}except OSError:\n    raise SystemExit('no log')\n"
VARIABLES = """\
a, b, c = 65, 75, 85
s, t = {'A'}, {'B'}
d = defaultdict(int)
e = {}
top = {'temp': 70}
def is_hot(r): return r['temp'] > a
def grow(sites): sites.add('C')
hot = [r for r in rows if r['temp'] > 62]
"""

# A word in angle brackets is replaced by one of its choices. There are few variables, so that
# statements often get in each other's way. A word that ends in 1 is the same throughout its statement.
GRAMMAR = {
    "n": ["a", "b", "c"],
    "set": ["s", "t"],
    "dict": ["d", "e"],
    "list": ["rows", "rows", "hot", "hot[1:]"],
    "test": ["r['temp'] > <n>", "r['temp'] > <n>", "r['site'] in <set>", "is_hot(r)", "r['state'] == 'on'",
             "r['temp'] < top['temp']", "r['temp'] > alerts.limits['temp']", "r['temp'] > <dict>.get(r['site'], 0) % 90",
             "d[r['site']] < <n>", "r['temp'] > len(<list>) % 90"],
    "scan": ["len(<list>)", "sum(r['fuel'] for r in <list> if <test>)", "len([r for r in <list> if <test>])",
             "max((r['temp'] for r in <list> if <test>), default=<n>)", "<list>[-1]['temp']",
             "sum(r['fuel'] for r in <list> if <test>) / len(<list>)", "any(<test> for r in <list>)"],
    "number": ["<scan>", "<scan>", "<n> + 1", "len(<set>)", "len(<dict>)", "3", "<scan> + <n>"],
    "update": ["<n> += r['temp'] % 2", "<n> = r['temp']", "<set>.add(r['site'])", "d[r['site']] += r['fuel']", "top = r",
               "e[r['site']] = r['temp']", "break", "print(r['id'])", "grow(<set>)", "<n> = alerts.lower() or 70"],
    "simple": ["<n> = 60 + (<number>) % 30", "<n> = 60 + (<number>) % 30", "print(<number>, <number>)", "<n> += 1",
               "<n>, <n> = <n>, 60 + <scan> % 30", "<set> = <set>", "<set> = set(<set>)", "<set>.discard('A')",
               "grow(<set>)", "<set> |= {'B'}", "<set> = {r['site'] for r in <list> if <test>}", "alerts.lower()",
               "alerts.keep(<set>)", "e = <dict>", "e = dict(Counter(r['site'] for r in <list>))", "print(a, b, c, d, e)",
               "top = max(<list>, key=lambda r: r['temp'], default=top)", "print(sorted(<set>), top)"],
    "statement": ["<simple>"] * 9 + [
        "hot = [r for r in <list> if <test>]", "rows = [r for r in rows if r['temp'] != 70]",
        "hot = []\nfor r in rows:\n    if <test>: hot.append(r)", "<simple>; <simple>",
        "for r in <list>:\n    if <test>: <update>", "for r in <list>:\n    if <test>: <update>\n    <update>",
        "<n1> = 0\n<simple>\nfor r in <list>:\n    if <test>: <n1> += 1",
        "d = defaultdict(int)\n<simple>\nfor r in <list>:\n    d[r['site']] += <n>",
        "<set1> = set()\n<simple>\nfor r in <list>:\n    if <test>: <set1>.add(r['site'])",
        "if <number> > <n>: <simple>", "if <list>:\n    <simple>\n    <simple>\nelse:\n    <simple>",
        "for <n> in (70, 80):\n    <simple>", "try:\n    <n> = 80 + 1 / (<scan> % 2)\nexcept ZeroDivisionError:\n    <simple>",
        "with open('out.txt', 'w') as out:\n    <simple>\n    <simple>"],
}

Path("alerts.py").write_text("""
limits, kept = {'temp': 70}, []
def keep(sites): kept.append(sites)
def lower():
    limits['temp'] = 60 + (limits['temp'] + 7) % 30
    for sites in kept: sites ^= {'B'}
""")


def expand(rng, grammar, word):
    fixed = {}

    def choose(match):
        if match[2]:
            return fixed.setdefault(match[1], expand(rng, grammar, match[1]))
        return expand(rng, grammar, match[1])

    return re.sub(r"<([a-z]+)(1?)>", choose, rng.choice(grammar[word]))


def tangled_script(rng, load=LOAD, grammar=GRAMMAR):
    statements = [expand(rng, grammar, "statement") for _ in range(rng.randint(3, 12))]
    if rng.random() < 0.3:
        at = rng.randrange(len(statements))
        statements[at:] = [f"if {expand(rng, grammar, 'number')} != 1:", indent("\n".join(statements[at:]), "    ")]
    body = load + VARIABLES + "\n".join(statements) + "\nprint(a, b, c, sorted(s), sorted(t), d, e, top)\n"
    return START + rng.choice([body, f"def main():\n{indent(body, '  ')}main()\n"])
