#!/usr/bin/env python3
"""Checks that each scan sees its inputs as they were on its own line, however they get changed."""
import sys

sys.dont_write_bytecode = True
from compared import expect_refusal, expect_same, filled, report
from harness import write_log

write_log(1100)

# The function that changes it is defined below the scan.
expect_same("""
    def main():
        LOAD
        sites = {'A'}
        if sys.argv[1:]:
            widen(sites)
            print(sum(r['site'] in sites for r in rows))
        print(len(rows))
    def widen(sites):
        sites.add('B')
    main()
    """)

# A property reads it.
expect_same("""
    class Settings:
        @property
        def limit(self): return base + 1
    settings, base = Settings(), 70
    LOAD
    print(len(rows))
    base = 80
    print(sum(r['temp'] > settings.limit for r in rows))
    """)

# A function sets what the load had used.
expect_same("""
    first = 0
    def skip():
        global first
        first = 1050
    rows = [r for r in csv.DictReader(open('log.csv')) if not 1000 < int(r['id']) < first]
    skip()
    print(len(rows))
    """)

# The precision changes after a filter has used it.
expect_same("""
    import decimal
    LOAD
    costs = [decimal.Decimal(r['temp']) / 7 for r in rows]
    decimal.getcontext().prec = 3
    print(max(costs))
    """)

report()
