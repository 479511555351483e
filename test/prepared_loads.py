#!/usr/bin/env python3
"""Checks that each reading gives the records that the original loaded, whatever comes between the opening and the load.

To try other random scripts, pass the first and the last seed.
"""
import random
import sys

sys.dont_write_bytecode = True
from compared import IMPORTS, expect_refusal, expect_same, filled, note, report
from harness import rewrite, run, write_log

write_log(40)

# The header is tidied, and the log is saved back.
expect_same("""
    import os, shutil
    shutil.copy('log.csv', 'saved.csv')
    with open('saved.csv') as f:
        reader = csv.reader(f)
        header = next(reader)
        header = [h.upper() for h in header]
        rows = [dict(zip(header, r)) for r in reader]
    keep = [r for r in rows if r.get('STATE') == 'on']
    print(len(rows), len(keep))
    with open('kept.csv', 'w') as out:
        writer = csv.DictWriter(out, header)
        writer.writeheader()
        for r in keep:
            writer.writerow(r)
    os.replace('kept.csv', 'saved.csv')
    print(open('saved.csv').read())
    """)

# A line is skipped after the reader is made.
expect_same("""
    with open(sys.argv[1]) as f:
        reader = csv.reader(f)
        next(f)
        rows = list(reader)
    print(len(rows))
    """)

START = """
import bisect, difflib, itertools, logging, os
def skip(file): next(file)
def skip_by_name(): next(f)
def rename(names): names[0] = 'ID'
def rename_by_name(): header[1] = 'SITE'
class Tidier:
    def rename(self, names): names[2] = 'STATE'
    def rename_by_name(self): header[3] = 'FUEL'
    def skip(self): next(f)
"""
PLAIN = "reader = csv.reader(f)\nheader = next(reader)", "rows = [dict(zip(header, r)) for r in reader]"
SPLIT = "header = f.readline().strip().split(',')\nreader = csv.reader(f)", PLAIN[1]
GIVEN = "header = f.readline().strip().split(',')\nreader = csv.DictReader(f, header)", "rows = list(reader)"
TAKEN = "reader = csv.DictReader(f)\nheader = reader.fieldnames", "rows = list(reader)"
UNUSED = PLAIN[0], "rows = []\nfor r in reader: rows.append(r)"
LOADS = PLAIN, SPLIT, GIVEN, TAKEN, UNUSED


def script(load, lines, start=""):
    """The two scans each read the log, so a line whose work piled up would show."""
    return filled("""
        START
        with open('log.csv') as f:
            OPENING
            LINES
            FILLING
        print(rows[0], len(rows), header)
        for r in rows: print(r)
        """, START=start or "pass", OPENING=load[0], LINES=lines, FILLING=load[1])


# These can be repeated, or make no difference to the records.
REPEATABLE = [
    "next(f)", "f.readline()", "second = csv.reader(f)\nnext(second)", "box = [f]\nnext(box[0])", "for line in f: break",
    "header[0] = 'ID'", "header.reverse()", "names = header\nnames[1] += '!'", "header = list(map(str.upper, header))",
    "if 'id' in header: header = header[1:]", "for n, name in enumerate(header): header[n] = name.title()",
    "at = {name: n for n, name in enumerate(header)}\nheader[at.get('site', 0)] = 'place'",
]
HARMLESS = [
    "print(header)", "print(f.name, f.encoding, os.fstat(f.fileno()).st_size)", "assert header",
    "if not header: sys.exit('empty')", "logging.info('%s', header)", "width = len(header); print(width)",
]
for load in PLAIN, GIVEN, TAKEN:
    for lines in REPEATABLE + ["import logging, os\n" + "\n".join(HARMLESS)]:
        expect_same(script(load, lines))
for lines in "skip(f)", "rename(header)":
    expect_same(script(PLAIN, lines, "def skip(file): next(file)\ndef rename(names): names[0] = 'ID'"))
expect_same(script(UNUSED, "print(header.pop())"))
for opening, filling in [
    ("reader = csv.reader(f)\nheader = next(reader)\nat = header.index('temp')\nat -= 1", "rows = [r[at] for r in reader]"),
    (f"{PLAIN[0]}\nat = {{name: n for n, name in enumerate(header)}}", "rows = [r[at['temp']] for r in reader]"),
    ("header = f.readline()\nheader = header.strip().split(',')", "rows = [dict(zip(header, r)) for r in csv.reader(f)]"),
    ("header = f.name", "rows = [(header, line) for line in f]"),
]:
    expect_same(script((opening, filling), "pass"))

# Unrecognized code may do anything to a header that it can reach.
UNRECOGNIZED = [
    "bisect.insort(header, 'a')", "Tidier().rename(header)", "Tidier().rename_by_name()",
    "print(difflib.get_close_matches('tmp', header))", "for names in itertools.repeat(header, 1): names.pop()",
    "list.reverse(header)", "turn = header.reverse\nturn()",
]
for lines in UNRECOGNIZED:
    start = "import bisect, difflib, itertools\n" + START[START.index("class"):].replace("next(f)", "pass")
    for load in PLAIN, SPLIT, UNUSED:
        expect_same(script(load, lines, start) + "\nheader.clear()\nprint(rows[1])")

# A line that can't be repeated is named.
for start, load, lines in [
    ("pass", PLAIN, "print(next(f))"),
    ("pass", PLAIN, "if header: print(header.pop())"),
    ("def skip(): next(f)", PLAIN, "skip()"),
    ("def rename(): header[0] = 'ID'", PLAIN, "rename()"),
    ("import random", TAKEN, "random.shuffle(header)"),
    ("pass", TAKEN, "turn = header.reverse; turn()"),
    ("import random", GIVEN, "random.shuffle(header)"),
    ("import copy", PLAIN, "header = copy.copy(header[1:])"),
    ("skipped = []", PLAIN, "skipped.append(next(f))"),
]:
    expect_refusal(script(load, lines, start), "line 6")

# The function is written below the line that changes its input, and is called above it.
expect_refusal("""
    def main():
        global count
        with open('log.csv') as f:
            skip(f)
            count = 5
            rows = list(f)
        print(len(rows))
    def skip(file):
        for _ in range(count): next(file)
    count = 1
    main()
    """, "line 6")

# Any mix of lines gives the original's records, or is refused at a line.
OTHERS = [
    "skip(f)", "skip_by_name()", "rename(header)", "rename_by_name()", "Tidier().skip()", "read = f.readline\nread()",
    "def again(): next(f)\nagain()", "again = lambda: next(reader)\nagain()", "csv.DictReader(f).fieldnames", "f.seek(0)",
    "same = reader\nnext(same)", "header = header + ['extra']", "header += ['extra']", "del header[-1]", "print(next(f))",
    "names = [header]\nnames[0].sort()", "reader = itertools.islice(reader, 1, None)", "lines = (x for x in f)\nnext(lines)",
]
first, last = map(int, sys.argv[1:] or [0, 70])
for seed in range(first, last):
    rng = random.Random(seed)
    lines = "\n".join(rng.choice(rng.choice([REPEATABLE, REPEATABLE, HARMLESS, UNRECOGNIZED, OTHERS])) for _ in range(rng.randint(1, 3)))
    source = f"{IMPORTS}{script(rng.choice(LOADS), lines, START)}\n"
    rewritten, old = rewrite(source), run("old.py")
    if rewritten.returncode == 0:
        note(source, old[0] != 0 or run("new.py") == old, f"seed {seed} gave other records")
    else:
        note(source, rewritten.returncode == 1 and ": line " in rewritten.stderr, f"seed {seed} gave {rewritten.stderr}")

report()
