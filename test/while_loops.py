#!/usr/bin/env python3
"""Checks that a `while` loop is never run early, ahead of a line that would have ended the script."""
import subprocess
import sys

sys.dont_write_bytecode = True
from compared import IMPORTS, filled, note, report
from harness import rewrite, write_log

write_log(40)


def outcome(name, step):
    """A loop that never ends runs out of processor time, however busy the machine is."""
    limited = f"import resource; resource.setrlimit(resource.RLIMIT_CPU, (1, 1)); exec(open('{name}').read())"
    done = subprocess.run([sys.executable, "-S", "-c", limited, "log.csv", step], capture_output=True, text=True)
    return done.returncode, done.stdout, done.stderr.splitlines()[-1:]


def expect_ending(body, passes, **parts):
    """With a step of 0, the script's `while` loop would never end."""
    source = f"{IMPORTS}{filled(body, **parts)}\n"
    rewritten = rewrite(source)
    assert rewritten.returncode == 0, source + rewritten.stderr
    old, new = ([outcome(name, step) for step in "03"] for name in ("old.py", "new.py"))
    assert old[0][0] >= 0 and old[1][0] == 0, f"{source}gave {old}"
    note(source, old == new and f"streams it in {passes} pass" in rewritten.stdout, f"gave {new}\n{rewritten.stdout}")


expect_ending("""
    with open(sys.argv[1]) as f:
        rows = list(csv.DictReader(f))
    step = int(sys.argv[2])
    print(len(rows))
    if step <= 0:
        sys.exit("the step must be positive")
    n = 0
    for r in rows:
        t = int(r["temp"])
        while t > 70:
            t -= step
            n += 1
    print(n)
    """, 2)

report()
