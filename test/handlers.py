#!/usr/bin/env python3
"""Checks that a script's handlers don't catch what the rewrite adds, or what they didn't catch before."""
import sys

sys.dont_write_bytecode = True
from compared import expect_same, expect_stop, report
from harness import write_log

write_log(1100)

expect_stop("""
    LOAD
    sites = [int(r['site']) for r in rows]
    try: print(max(sites))
    except: print('no readings')
    """, "a record couldn't be read or filtered")

expect_same("""
    temps = []
    for r in csv.DictReader(open('log.csv')):
        try: temps.append(float(r['temp']))
        except: continue
    print(len(temps))
    """)

report()
