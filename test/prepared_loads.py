#!/usr/bin/env python3
"""Checks that each reading gives the records that the original loaded, whatever comes between the opening and the load."""
import sys

sys.dont_write_bytecode = True
from compared import expect_same, report
from harness import write_log

write_log(40)

# The header is tidied, and the log is saved back.
expect_same("""
    import os, shutil
    shutil.copy('log.csv', 'saved.csv')
    with open('saved.csv') as f:
        reader = csv.reader(f)
        header = next(reader)
        header = [h.upper() for h in header]
        rows = [dict(zip(header, r)) for r in reader]
    keep = [r for r in rows if r.get('STATE') == 'on']
    print(len(rows), len(keep))
    with open('kept.csv', 'w') as out:
        writer = csv.DictWriter(out, header)
        writer.writeheader()
        for r in keep:
            writer.writerow(r)
    os.replace('kept.csv', 'saved.csv')
    print(open('saved.csv').read())
    """)

# A line is skipped after the reader is made.
expect_same("""
    with open(sys.argv[1]) as f:
        reader = csv.reader(f)
        next(f)
        rows = list(reader)
    print(len(rows))
    """)

report()
