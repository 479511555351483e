#!/usr/bin/env python3
"""Checks the memory that twenty scans or a top five of a large log take, and the time to rewrite a long script.

The scans are tried flat, and split into functions.
To try a larger log, pass its number of records.
"""
import sys
import time

sys.dont_write_bytecode = True
from harness import rewrite, write_log
from memory import output_and_megabytes

START = "import csv\nwith open('log.csv') as f:\n    rows = list(csv.DictReader(f))\n"
SECTION = """
running{n} = [r for r in rows if r['state'] == 'on' and int(r['temp']) > 60 + {n} % 9]
average{n} = sum(float(r['temp']) for r in running{n}) / len(running{n})
print(sum(1 for r in rows if float(r['temp']) > average{n}))
fuel{n} = {{}}
for r in running{n}:
    fuel{n}[r['site']] = fuel{n}.get(r['site'], 0) + float(r['fuel'])
print(fuel{n})
"""
FUNCTIONS = """
def average(records, column):
    return sum(float(r[column]) for r in records) / len(records)
def running(records, limit):
    return [r for r in records if r['state'] == 'on' and int(r['temp']) > limit]
def print_section(records, n):
    on = running(records, 60 + n % 9)
    usual = average(on, 'temp')
    print(sum(1 for r in records if float(r['temp']) > usual))
    fuel = {}
    for r in on:
        fuel[r['site']] = fuel.get(r['site'], 0) + float(r['fuel'])
    print(fuel)
"""
TOP_FIVE = "print(len(rows), sorted(rows, key=lambda r: float(r['temp']), reverse=True)[:5])\n"


def report(sections):
    return START + "".join(SECTION.format(n=n) for n in range(sections))


def report_in_functions(sections):
    return FUNCTIONS + START + "".join(f"print_section(rows, {n})\n" for n in range(sections))


def measure(name):
    """Returns a script's output, and its peak memory in megabytes."""
    start = time.monotonic()
    output, megabytes = output_and_megabytes(name)
    print(f"{name}: {time.monotonic() - start:.1f} s, {megabytes} MB")
    return output, megabytes


write_log(int(sys.argv[1]) if sys.argv[1:] else 400_000)
assert "has 20 scans of it. The rewrite streams it in 2 passes." in rewrite(report(4)).stdout
(old_output, old_memory), (new_output, new_memory) = measure("old.py"), measure("new.py")
assert old_output == new_output
assert new_memory < 40 < old_memory / 3

assert "has 20 scans of it. The rewrite streams it in 2 passes." in rewrite(report_in_functions(4)).stdout
output, memory = measure("new.py")
assert output == old_output
assert memory < 40

assert "streams it in 1 pass." in rewrite(START + TOP_FIVE).stdout
(old_output, old_memory), (new_output, new_memory) = measure("old.py"), measure("new.py")
assert old_output == new_output
assert new_memory < 40 < old_memory / 3

for source in report(200), report_in_functions(200):
    start = time.monotonic()
    assert "has 1,000 scans of it. The rewrite streams it in 2 passes." in rewrite(source).stdout
    print(f"rewriting {len(source.splitlines())} lines: {time.monotonic() - start:.1f} s")
