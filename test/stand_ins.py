#!/usr/bin/env python3
"""Checks that a script is refused if the stand-in for its list wouldn't do, and not broken."""
import sys
import zipfile

sys.dont_write_bytecode = True
from compared import expect_refusal, expect_same, expect_stop, report
from harness import write_log

write_log(40)

expect_refusal("""
    import argparse
    parser = argparse.ArgumentParser()
    parser.add_argument('log', type=argparse.FileType())
    args = parser.parse_args()
    rows = args.log.readlines()
    print(len(rows))
    """, "may use up an iterator")

expect_refusal("""
    class Summary:
        def update(self, readings): self.is_empty = not readings
    LOAD
    Summary().update(rows)
    """, "needs `rows` as a real list")

# A load is only accepted if it can open its file again.
with zipfile.ZipFile("logs.zip", "w") as archive:
    archive.write("log.csv")
START = """
import argparse, codecs, io, pathlib, zipfile
parser = argparse.ArgumentParser()
parser.add_argument('log', type=argparse.FileType())
args = parser.parse_args()
def load(f): return f.readlines()
"""
for loading in ["rows = FILE.readlines()", "rows = FILE.read().splitlines()[1:]", "rows = [x for x in FILE.readlines()]", "rows = load(FILE)"]:
    script = f"{START}{loading}\nprint(len(rows))"
    for file in ["open('log.csv')", "pathlib.Path('log.csv').open(mode='r')", "codecs.open('log.csv', mode='r', encoding='utf-8')"]:
        expect_same(script.replace("FILE", file))
    expect_refusal(script.replace("FILE", "args.log"), "may use up an iterator")
    expect_refusal(script.replace("FILE", "zipfile.ZipFile('logs.zip').open('log.csv', mode='r')"), "loading is repeated")
    expect_refusal(script.replace("FILE", "io.StringIO('a')"), "no code that loads a file")
expect_stop(f"{START}path = zipfile.Path('logs.zip', 'log.csv')\nwith path.open() as f: rows = list(f)\nprint(len(rows))",
            "logs.zip/log.csv has to be a regular file, since it's read more than once")

# A record that's an iterator can only be read once, and no two readings would agree on it.
for record in ["map(str, line)", "(c for c in line)", "{'cells': zip('ab', line)}"]:
    expect_refusal(f"rows = [{record} for line in open('log.csv')]\nprint(len(rows))", "has an iterator in it")

# Code that may do more than loop over the list never gets the stand-in.
for method in "update", "extend", "union", "join", "writerows", "writelines":
    for records in "rows", "enumerate(rows)":
        expect_refusal(f"class Keeper:\n    def {method}(self, xs): self.xs = xs\nLOAD\nKeeper().{method}({records})", "as a real list")
for use in ["import queue\nqueue.Queue().queue.extend(rows)", "first, *rest = same = rows", "same = first, *rest = rows", "print({} in rows == [])"]:
    expect_refusal(f"LOAD\n{use}", "as a real list")
expect_same("import os, tempfile\nrows = list(open('log.csv'))\ntempfile.TemporaryFile('w').writelines(rows)\nprint(os.linesep.join(rows))")

# A field that ends in = prints its own code, so that can't be edited, though its scan needs no list.
expect_refusal("LOAD\nprint(f'{len(rows)=}')", "line 3: `len(rows)` is printed as code by the `=` after it")
for scan in "len(rows)", "rows[0]", "1 + max(r['temp'] for r in rows)", "not rows", "size(rows, 1)", "rows":
    start = "def size(xs, *_): return len(xs)\nLOAD\n"
    for field in f"{scan}=", f" ({scan}) = !s:>9":
        expect_refusal(f'{start}print(f"{{{field}}}")', "as a real list" if scan == "rows" else f"line 4: `{scan}` is printed as code")
    if scan != "rows":
        expect_same(f'{start}print(f"the value={{{scan}}}")')  # The advice works.
expect_same("LOAD\nhot = [r for r in rows if r['temp'] > 70]\nprint(f'{len(hot)=}')", "line 4: `len(hot)` is printed as code")

# A load can append to something that has no name.
expect_same("rows = [[].append(1) or line for line in open('log.csv')]\nprint(len(rows))")

# A line of text isn't a list of records.
for line in ["open('log.csv').readline()", "next(open('log.csv'))", "open('log.csv').read(30)"]:
    for sliced in "[1:]", "[1:][1:]":
        expect_same(f"header = {line}{sliced}\nLOAD\nprint('temp' in header, len(rows))")

report()
