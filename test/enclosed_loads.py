#!/usr/bin/env python3
"""Puts each way to load a log inside each kind of statement, with the scans below it.

A `try` that's only there for a missing log makes no difference to the plan. Any other statement is
named in the refusal, and it's the real cause, as the script is streamed once it's taken away.
"""
import os
import shutil
import sys
from textwrap import indent

sys.dont_write_bytecode = True
from harness import rewrite, run, write_log

START = """\
import argparse, contextlib, csv, sys
parser = argparse.ArgumentParser()
def die(why): print(why); sys.exit(4)
def load(path):
    with open(path) as f: return list(csv.DictReader(f))
"""
# Each has a line that comes before the statement, and the lines inside it.
LOADS = [
    ("", "with open('log.csv') as f:\n    rows = list(csv.DictReader(f))"),
    ("", "rows = load('log.csv')"),
    ("rows = []", "with open('log.csv') as f:\n    for r in csv.DictReader(f): rows.append(r)"),
    ("", "rows = []\nfor path in ['first.csv', 'log.csv']:\n    for r in csv.DictReader(open(path)): rows.append(r)"),
    ("", "rows = list(csv.DictReader(open('log.csv')))\nrows = [r for r in rows if r['state'] == 'on']"),
]
SCANS = """\
hot = [r for r in rows if int(r['temp']) > 70]
average = sum(int(r['temp']) for r in hot) / len(hot)
above = 0
for r in rows:
    if int(r['temp']) > average: above += 1
print(above, len(rows))
"""
GUARDS = [
    "except FileNotFoundError:\n    sys.exit('no log')",
    "except (FileNotFoundError, PermissionError) as e:\n    print(e)\n    return\nexcept IsADirectoryError: die('a folder')",
    "except OSError as e: raise RuntimeError(e.filename)\nelse: print('loaded')\nfinally: print('tried')",
    "except IOError as e:\n    if e.errno == 2: parser.error('no log')\n    else: raise",
]
OTHERS = [
    ("try", "try:", "except ValueError: sys.exit(3)"),
    ("try", "try:", "except FileNotFoundError: sys.exit(3)\nexcept: raise"),
    ("try", "try:", "except (OSError, csv.Error): return"),
    ("try", "try:", "except FileNotFoundError: print('no log')"),
    ("try", "try:", "except FileNotFoundError: rows = []"),
    ("try", "try:", "except FileNotFoundError:\n    if sys.argv: return"),
    ("if", "if sys.argv:", ""),
    ("if", "if not sys.argv: return\nelif sys.argv:", "else: return"),
    ("for", "for attempt in range(1):", ""),
    ("while", "while True:", "    break"),
    ("with", "with contextlib.suppress(OSError):", ""),
]


def in_main(body):
    return f"{START}def main():\n{indent(body, '    ')}\nmain()\n"


def enclosed(load, head, tail, rest):
    """Returns a script, and the same without the statement, whose other lines keep their numbers."""
    before, inside = load
    blank = ["\n" * lines.count("\n") for lines in (head, tail)]
    return (in_main(f"{before}\n{head}\n{indent(inside, '    ')}\n{tail}\n{rest}"),
            in_main(f"{before}\n{blank[0]}\n{inside}\n{blank[1]}\n{rest}"))


def explanation(source):
    rewritten = rewrite(source)
    assert rewritten.returncode == 0, source + rewritten.stderr
    return rewritten.stdout


def expect_same_runs(source):
    """The log is there, then it's missing, and then it's a folder."""
    explanation(source)
    for change in [lambda: write_log(1100), lambda: os.remove("log.csv"), lambda: os.mkdir("log.csv")]:
        change()
        old, new = run("old.py"), run("new.py")
        assert old == (new[0], new[1], [line.replace("new.py", "old.py") for line in new[2]]), f"{source}gave\n{old}\nand then\n{new}"
    os.rmdir("log.csv")


def expect_refusal(source, line, keyword):
    refusal = rewrite(source)
    is_named = f"streamed: line {line}: " in refusal.stderr and f"inside this `{keyword}`" in refusal.stderr
    assert refusal.returncode == 1 and is_named, source + refusal.stderr


write_log(1100)
shutil.move("log.csv", "first.csv")
for load in LOADS:
    for guard in GUARDS:
        source, plain = enclosed(load, "try:", guard, SCANS)
        assert explanation(source) == explanation(plain), source
        expect_same_runs(source)
    for keyword, head, tail in OTHERS:
        if load[0] and keyword == "for":
            continue  # That loop is part of the load.
        expect_refusal(enclosed(load, head, tail, SCANS)[0], 8, keyword)

# The `try` can also hold some of the scans, be inside another, or be in a function that loads.
LOAD = "rows = list(csv.DictReader(open('log.csv')))"
for body in [
    f"try:\n    {LOAD}\n    print(len(rows))\nexcept OSError: die(1)\nelse: print(rows[0])\n{SCANS}",
    f"try:\n    try: {LOAD}\n    except FileNotFoundError: return\nexcept OSError: die(1)\n{SCANS}",
    f"f = open('log.csv')\ntry: rows = list(csv.DictReader(f))\nfinally: f.close()\n{SCANS}",
    "rows = []\nfor path in ['first.csv', 'log.csv']:\n    try:\n        for r in open(path): rows.append(r)\n"
    "    except OSError as e: die(e)\nprint('loaded')\nprint(len(rows))",
    f"limit = 70\ntry:\n    {LOAD}\n    print(len(rows))\nexcept OSError: return\nfinally: limit = 80\n"
    "print(sum(int(r['temp']) > limit for r in rows))",
]:
    expect_same_runs(in_main(body))
for read in [
    f"try:\n    {LOAD}\nexcept {{}}\nreturn rows",
    "try:\n    with open('log.csv') as f: return list(csv.DictReader(f))\nexcept {}",
    "rows = []\ntry:\n    for r in csv.DictReader(open('log.csv')): rows.append(r)\nexcept {}\nreturn rows",
]:
    source = f"{START}def read():\n{indent(read, '    ')}\nrows = read()\n{SCANS}"
    expect_same_runs(source.format("OSError as e: die(e)"))
    for handler in ["ValueError: die(1)", "OSError: return None"]:
        expect_refusal(source.format(handler), 7 + read.startswith("rows"), "try")

# A scan can't be where the load may have failed, or outside the function that loads.
expect_refusal(in_main(f"try: {LOAD}\nexcept OSError: return\nfinally: print(len(rows))"), 7, "try")
expect_refusal(in_main(f"global rows\n{LOAD}") + SCANS, 6, "def")
expect_refusal(in_main(f"global rows\nif sys.argv: {LOAD}\n{SCANS}"), 8, "if")
early = rewrite(f"{START}for n in range(2):\n    if n: print(len(rows))\n    {LOAD}\n")
assert "line 7: `rows` is scanned here, above the line where it's loaded" in early.stderr, early

# A filter that's scanned below such a statement is held for the same cause.
source = in_main(f"if sys.argv:\n    {LOAD}\n    ids = [r['id'] for r in rows]\nprint(len(ids))")
assert "because of line 7: `ids` is made inside this `if`" in explanation(source), explanation(source)
