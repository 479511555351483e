#!/usr/bin/env python3
"""Checks that calls are merged however the script is laid out, and whatever it starts with."""
import sys

sys.dont_write_bytecode = True
from compared import note, report
from harness import rewrite, run, write_log

BODY = """def size(xs, k=1):
    if k < 0: return 0
    else: pass
    return len(xs) * k
def first(xs): café = xs[0]; return café['id']
import csv
with open('log.csv') as f: rows = list(csv.DictReader(f))
print(size(rows), first(rows)); print(size(
    rows, \\
  k=2))"""

write_log(40)
for start in "", "\n\n", "\ufeff", "#!/usr/bin/env python3\n", "# A note.\n\n", '"A report."\n', "class Empty: pass\n", "pass\n":
    for source in BODY, BODY.replace("    ", "\t") + "\n", BODY.replace("\n", "\r\n") + "  # The end.":
        rewritten = rewrite(start + source)
        note(start + source, "in 1 pass." in rewritten.stdout and run("old.py") == run("new.py"), rewritten.stderr)

report()
