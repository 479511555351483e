#!/usr/bin/env python3
"""Checks that what a loop leaves in a variable gets to whichever line reads it next."""
import sys

sys.dont_write_bytecode = True
from compared import expect_refusal, expect_same, filled, report
from harness import write_log

write_log(40)

expect_same("""
    previous = None
    for path in ['log.csv', 'log.csv']:
        rows = list(csv.DictReader(open(path)))
        restarts = 0
        for r in rows:
            if previous is not None and int(r['id']) < previous: restarts += 1
            previous = int(r['id'])
        print(restarts)
    """)

report()
