#!/usr/bin/env python3
"""Checks that a load can set its variables in any way, whatever values they have above it."""
import sys

sys.dont_write_bytecode = True
from compared import expect_refusal, expect_same, filled, report
from harness import write_log

write_log(40)

expect_same(r"""
    import re
    rows = []
    with open(sys.argv[1]) as f:
        for line in f:
            if m := re.match(r"(\d+),(\w+)", line):
                rows.append(m.groups())
    print(len(rows))
    """)

LOOP = "rows = []\nfor n, line in enumerate(f):\n    BODY"
SETTING = ["rows = [v.split(',') for line in f if (v := line.strip())]"] + [filled(LOOP, BODY=body) for body in [
    "if v := line.partition(',on,')[2]: rows.append(v)",
    "if ',on,' in line: v = 1\nelif line: v = 0\nrows.append((v, line))",
    "if n == 0: v = line.split(',')\nelse: rows.append(dict(zip(v, line.split(','))))",
    "try: v = int(line[0])\nexcept ValueError: continue\nrows.append(v)",
    "for v in line.split(','): pass\nrows.append(v)",
    "if n: rows.append(v + line)\nv = line",
]]

# These use the value from above, and so they show whether each reading starts from it.
KEEPING = [filled(LOOP, BODY=body) for body in ["if ',off,' in line: v = line\nrows.append(v)", "v += line[0]\nrows.append(v)"]]
AROUND = """
ABOVE
with open('log.csv') as f:
    INSIDE
    FILLING
BELOW
print(len(rows), rows[0], rows[-1])
for r in rows: print(r)
"""
UNSET = [{}, {"ABOVE": "if not sys.argv: v = 'a'"}, {"ABOVE": "v = 'a'\ndel v"}, {"INSIDE": "for v in '': pass"}, {"BELOW": "v = 'b'"}]
SET = [{"ABOVE": "v = 'a'"}, {"ABOVE": "if sys.argv: v = 'a'"}, {"INSIDE": "v = print('once') or 'a'"},
       {"ABOVE": "v = 'a'", "INSIDE": "if sys.argv: v = 'b'", "BELOW": "v = 'c'"}]
for fillings, settings in (SETTING, UNSET + SET), (KEEPING, SET):
    for filling in fillings:
        for lines in settings:
            body = filled(AROUND, FILLING=filling, **{"ABOVE": "pass", "INSIDE": "pass", "BELOW": "pass", **lines})
            expect_same(body)
            expect_same(filled("def main():\n    BODY\nmain()", BODY=body))

# An input that's only read on some lines needn't have a value yet.
expect_same("rows = [line or later for line in open('log.csv')]\nlater = 1\nprint(len(rows))")

# A header is kept apart from the reader that it came from. A record isn't, as it may be converted before its next use.
CARRYING = "rows = []\nreader = csv.reader(open('log.csv'))\nfor n, r in enumerate(reader):\n    BODY\nfor r in rows: r[0] += '!'\nprint(rows[-1])"
for above in "", "v = None\n":
    expect_same(above + filled(CARRYING, BODY="if n == 0: v = r\nelse: rows.append(r + v)"))
    expect_refusal(above + filled(CARRYING, BODY="if n: r[1] = v[0]\nrows.append(r)\nv = r"), "this changes `v`")

# The file can be chosen in a branch too.
for opening in [
    "f = open('log.csv')\nif not sys.argv: f = open('other.csv')",
    "f = open('log.csv')\nfor path in []: f = open(path)",
    "f = open(sys.argv[0])\nprint(f.read(6))\nif sys.argv: f = open('log.csv')\nelse: f = open('other.csv')",
    "f = open(sys.argv[0])\nprint(f.read(6))\ntry: f = open('log.csv')\nexcept OSError: sys.exit()",
    "with open(sys.argv[0]) as f: print(f.read(6))\nif not sys.argv: f = open('other.csv')\nelif sys.argv: f = open('log.csv')",
]:
    expect_same(f"{opening}\nrows = list(f)\nprint(len(rows))")

# A variable that `:=` has just set isn't left over from the load, but one that it may not have set is.
MATCHING = "rows = [v for line in open('log.csv') if (v := line.strip())]"
expect_same(f"for day in 'ab':\n    {MATCHING}\n    print(len(rows))")
expect_same(f"{MATCHING}\nfor r in rows:\n    if r and (v := r.count('1')) > 1: print(v)")
for later in "print(v)", "if rows or (v := 1): print(v)", "if not rows and (v := 1): pass\nelse: print(v)", "if v and (v := 1): pass":
    expect_refusal(f"{MATCHING}\n{later}", "`v` is left over from loading")

report()
