#!/usr/bin/env python3
"""Checks that a script is refused if the stand-in for its list wouldn't do, and not broken."""
import sys

sys.dont_write_bytecode = True
from compared import expect_refusal, report
from harness import write_log

write_log(40)

expect_refusal("""
    import argparse
    parser = argparse.ArgumentParser()
    parser.add_argument('log', type=argparse.FileType())
    args = parser.parse_args()
    rows = args.log.readlines()
    print(len(rows))
    """, "may use up an iterator")

expect_refusal("""
    class Summary:
        def update(self, readings): self.is_empty = not readings
    LOAD
    Summary().update(rows)
    """, "needs `rows` as a real list")

report()
