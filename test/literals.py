#!/usr/bin/env python3
"""Checks that moving and indenting a script's lines changes none of its literals."""
import sys

sys.dont_write_bytecode = True
from compared import expect_same, report
from harness import write_log

write_log(40)

expect_same('LOAD\nprint(len(rows), b"""site\ntemp""")')

report()
