#!/usr/bin/env python3
"""Checks that a change to a table or a record counts, whatever collection or library that was reached through."""
import sys

sys.dont_write_bytecode = True
from compared import IMPORTS, expect_same, filled, note, report
from harness import rewrite, run, write_log

write_log(40)


def expect_no_wrong_report(body):
    """The script is refused, stops with a line of its own, or prints what the original does."""
    source = f"{IMPORTS}{filled(body)}\n"
    rewritten, old = rewrite(source), run("old.py")
    assert old[0] == 0, f"{source}gave {old}"
    if rewritten.returncode != 0:
        return note(source, rewritten.returncode == 1 and ": line " in rewritten.stderr, rewritten.stderr)
    code, output, complaint = new = run("new.py")
    has_stopped = code == 1 and old[1].startswith(output) and "".join(complaint).startswith("single-pass: ")
    note(source, new == old or has_stopped, f"gave\n{old}\nand then\n{new}")


expect_same("""
    LOAD
    limits = {'A': {'max': 0}, 'B': {'max': 0}, 'C': {'max': 0}}
    average = sum(r['temp'] for r in rows) / len(rows)
    pairs = sorted(limits.items())
    ordered = dict(pairs)
    for s in ordered.values():
        s['max'] = average
    print(sum(1 for r in rows if r['temp'] > limits[r['site']]['max']))
    """, "in 2 passes.")

expect_no_wrong_report("""
    LOAD
    by_id = collections.OrderedDict((r['id'], r) for r in rows)
    by_id['1']['state'] = 'off'
    print(sum(r['state'] == 'on' for r in rows))
    """)

report()
