#!/usr/bin/env python3
"""Checks that a rewritten script stops, instead of giving a wrong report, when it can't be exact."""
import subprocess
import sys
from pathlib import Path

sys.dont_write_bytecode = True
from compared import expect_stop, report
from harness import accepted, rewrite, run, write_log

START = "import csv, other\nrows = list(csv.DictReader(open('log.csv')))\n"
TWO_PASSES = "n = len(rows)\nother.{}()\nprint(n, sum(1 for r in rows if n))\n"

Path("other.py").write_text("""
import subprocess, sys
def append(): open('log.csv', 'a').write('9999,A,on,1,1\\n')
def edit():
    code = "t = open('log.csv').read(); open('log.csv', 'w').write(t.replace('2400,', '2401,'))"
    subprocess.run([sys.executable, '-c', code], check=True)
def mark(r): r['seen'] = True
""")
write_log(2500)

# A log that's still being written is cut off at the same place in each pass.
accepted(START + TWO_PASSES.format("append"))
assert run("new.py") == (0, "2500 2500\n", [])
write_log(2500)

# A change that another program makes can only be noticed afterwards.
expect_stop(START + TWO_PASSES.format("edit"), "the log changed while this script was reading it")
write_log(2500)

for loop in [
    "for r in rows: other.mark(r)",
    "for r in rows:\n    other.mark(r)\n    break",
    "copies = [dict(r) for r in rows]\nfor r in copies: other.mark(r)",
]:
    expect_stop(f"{START}{loop}\nprint(max(len(r) for r in rows))", "a record was changed, and later passes wouldn't see that")

# The original would have stopped at the filter, so a later handler mustn't hide the error.
expect_stop(
    START + "sites = [int(r['site']) for r in rows]\ntry: print(max(sites))\nexcept ValueError: print('empty')",
    "a record couldn't be read or filtered: ValueError(\"invalid literal for int() with base 10: 'A'\")",
)

rewrite("import sys\nrows = list(open(sys.argv[1]))\nprint(len(rows))")
piped = subprocess.run([sys.executable, "new.py", "/dev/stdin"], input="a\n", capture_output=True, text=True)
assert piped.returncode == 1 and "has to be a regular file" in piped.stderr, piped

report()
