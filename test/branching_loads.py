#!/usr/bin/env python3
"""Checks that a load can set its variables in any way, whatever values they have above it."""
import sys

sys.dont_write_bytecode = True
from compared import expect_same, report
from harness import write_log

write_log(40)

expect_same(r"""
    import re
    rows = []
    with open(sys.argv[1]) as f:
        for line in f:
            if m := re.match(r"(\d+),(\w+)", line):
                rows.append(m.groups())
    print(len(rows))
    """)

report()
