#!/usr/bin/env python3
"""Checks that nothing can tell that a line was run early, or that a result was worked out just once."""
import sys

sys.dont_write_bytecode = True
from compared import expect_same, filled, report
from harness import write_log

write_log(40)

expect_same("""
    LOAD
    print(len(rows))
    from typing import Dict
    def is_hot(r: Dict) -> bool: return r['temp'] > 70
    print(sum(is_hot(r) for r in rows))
    """)

expect_same("""
    LOAD
    print(len(rows))
    sites = {'A': {'litres': 1}, 'B': {'litres': 2}, 'C': {'litres': 3}}
    largest = max((sites[r['site']] for r in rows), key=lambda site: site['litres'])
    largest['is_flagged'] = True
    print(sites)
    """)

expect_same("""
    LOAD
    for name in 'ab':
        ids = sum(([r['id']] for r in rows if r['temp'] > 89), [])
        ids.append(name)
        print(ids)
    """)

report()
