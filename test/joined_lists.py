#!/usr/bin/env python3
"""Checks that a list that's changed inside a record by `+=` or the like never gives a wrong report."""
import json
import sys
from pathlib import Path

sys.dont_write_bytecode = True
from compared import IMPORTS, filled, note, report
from harness import rewrite, run

JSON = "rows = [json.loads(line) for line in open('log.csv')]"


def write_log(records):
    Path("log.csv").write_text("".join(json.dumps(record) + "\n" for record in records))


def expect_no_wrong_report(body):
    """The new script prints what the original does, or stops with a line of its own."""
    source = f"{IMPORTS}{filled(body, JSON=JSON)}\n"
    rewritten, old = rewrite(source), run("old.py")
    assert old[0] == 0 and rewritten.returncode == 0, f"{source}gave {old[2]} and {rewritten.stderr}"
    code, output, complaint = new = run("new.py")
    has_stopped = code == 1 and old[1].startswith(output) and "".join(complaint).startswith("single-pass: ")
    note(source, new == old or has_stopped, f"gave {old[1][-60:]!r}, and then {code}, {output[-60:]!r} and {complaint}")


write_log({"site": "A", "alarms": ["hot"]} for _ in range(1500))
expect_no_wrong_report("""
    with open(sys.argv[1]) as f:
        rows = [json.loads(line) for line in f]
    alarms = {}
    for r in rows:
        if r["site"] not in alarms:
            alarms[r["site"]] = r["alarms"]
        else:
            alarms[r["site"]] += r["alarms"]
    print(alarms)
    print(max(len(r["alarms"]) for r in rows))
    """)

report()
