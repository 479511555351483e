#!/usr/bin/env python3
"""Checks that a change to a collection is noticed, however that was made and however it's changed."""
import sys

sys.dont_write_bytecode = True
from compared import expect_refusal, expect_same, report
from harness import write_log

write_log(40)

# Short rows are padded.
expect_refusal("""
    rows = list(csv.reader(open('log.csv')))
    for r in rows: r += [''] * (7 - len(r))
    for r in rows: print(r[6])
    """, "may change a record")

expect_same("""
    LOAD
    sites = 'A,B'.split(',')
    print(len(rows))
    sites += 'C,D'.split(',')
    print(sum(r['site'] in sites for r in rows), sites)
    """)

# The first record's list becomes the site's.
expect_refusal("""
    rows = [json.loads('{"site": "A", "alarms": [1]}') for line in open('log.csv')]
    alarms = {}
    for r in rows:
        if r['site'] in alarms: alarms[r['site']].extend(r['alarms'])
        else: alarms[r['site']] = r['alarms']
    for r in rows: print(len(r['alarms']))
    """, "may change a record")

report()
