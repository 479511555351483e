#!/usr/bin/env python3
"""Checks that a `while` loop is never run early, ahead of a line that would have ended the script or skipped it."""
import subprocess
import sys

sys.dont_write_bytecode = True
from compared import IMPORTS, filled, note, report
from harness import rewrite, write_log

write_log(40)


def outcome(name, step):
    """A loop that never ends runs out of processor time, however busy the machine is."""
    limited = f"import resource; resource.setrlimit(resource.RLIMIT_CPU, (1, 1)); exec(open('{name}').read())"
    done = subprocess.run([sys.executable, "-S", "-c", limited, "log.csv", step], capture_output=True, text=True)
    return done.returncode, done.stdout, done.stderr.splitlines()[-1:]


def expect_ending(body, passes, **parts):
    """With a step of 0, the script's `while` loop would never end."""
    source = f"{IMPORTS}{filled(body, **parts)}\n"
    rewritten = rewrite(source)
    assert rewritten.returncode == 0, source + rewritten.stderr
    old, new = ([outcome(name, step) for step in "03"] for name in ("old.py", "new.py"))
    assert old[0][0] >= 0 and old[1][0] == 0, f"{source}gave {old}"
    note(source, old == new and f"streams it in {passes} pass" in rewritten.stdout, f"gave {new}\n{rewritten.stdout}")


expect_ending("""
    with open(sys.argv[1]) as f:
        rows = list(csv.DictReader(f))
    step = int(sys.argv[2])
    print(len(rows))
    if step <= 0:
        sys.exit("the step must be positive")
    n = 0
    for r in rows:
        t = int(r["temp"])
        while t > 70:
            t -= step
            n += 1
    print(n)
    """, 2)

START = """
import argparse
step = int(sys.argv[2])
parser = argparse.ArgumentParser()
def cool(t):
    while t > 70: t -= step
    return t
def cooled(r): return cool(r['temp'])
def check(n):
    if n <= 0: raise ValueError('bad step')
    return n
def check_too(): check(step)
class Options:
    def __init__(self, n=1): assert n > 0
    def verify(self): check(step)
"""
MAIN = "START\ndef main():\n    BODY\nmain()"
SUM = "print(sum(cool(r['temp']) for r in rows))"
EXIT = "if step <= 0: sys.exit('bad step')"

# However the script ends, it costs a pass below the first scan, and none above it.
for ending in [
    EXIT,
    "if step <= 0: return",
    "if step <= 0: raise SystemExit(2)",
    "assert step > 0",
    "step or sys.exit(3)",
    "if step <= 0: parser.error('bad step')",
    "for each in [parser]: step or each.error('bad step')",
    "check_too()",
    "Options(step)",
    "Options().verify()",
    "print(list(map(lambda n: check(n), [step])))",
    "try: 1 / step\nexcept ZeroDivisionError: return",
]:
    expect_ending(MAIN, 2, START=START, BODY=f"LOAD\nprint(len(rows))\n{ending}\n{SUM}")
    expect_ending(MAIN, 1, START=START, BODY=f"LOAD\n{ending}\nprint(len(rows))\n{SUM}")

# Wherever the loop is, if the calculation would run it.
for looping in [
    "print(max(rows, key=cooled))",
    "n = 0\nfor r in rows: n += cooled(r)\nprint(n)",
    "n = cool(80)\nfor r in rows: n += 1\nprint(n)",
    "cold = [cooled(r) for r in rows]\nsome = cold[1:]\nprint(some[0])",
    "cold = []\nfor r in rows:\n    t = r['temp']\n    while t > 70: t -= step\n    cold.append(t)\nprint(len(cold))",
    "limit = 80\nwhile limit > 70: limit -= step\nprint(sum(r['temp'] > limit for r in rows))",
    "limit = cool(80) + 1\nprint(sum(r['temp'] > limit for r in rows))",
    "def low(t):\n    while t > 70: t -= step\n    return t\nprint(sum(low(r['temp']) for r in rows))",
]:
    expect_ending(f"START\nLOAD\nprint(len(rows))\n{EXIT}\n{looping}", 2, START=START)

# Wherever the line is, if it's on the way to the calculation.
for body, passes in [
    (f"LOAD\nprint(len(rows))\n{EXIT}\nelse: {SUM}", 2),
    (f"LOAD\nprint(len(rows))\nif step > 0: {SUM}\nelse: sys.exit()", 2),
    (f"LOAD\n{EXIT}\nelse: {SUM}\nprint(len(rows))", 2),
    (f"LOAD\nif step > 0: {SUM}\nelse: sys.exit()\nprint(len(rows))", 2),
    ("LOAD\nprint(check(step), sum(map(cooled, rows)))", 1),
    (f"LOAD\nprint(sum(check(step) for r in rows))\n{SUM}", 2),
    (f"for n in 1, 2:\n    LOAD\n    print(len(rows))\n    if step <= 0: continue\n    {SUM}", 2),
    (f"try:\n    LOAD\n    print(len(rows))\n    open('log.csv' if step else 'none')\nexcept OSError: sys.exit()\n{SUM}", 2),
]:
    expect_ending(f"START\n{body}", passes, START=START)

# An `if` around it has to let it through, though nothing ends the script.
VALUE = "sum(map(cooled, rows))"
for body, passes in [
    (f"if step > 0: {SUM}", 1),
    (f"if step > 0:\n    print(len(rows))\n    {SUM}", 1),
    (f"print(len(rows))\nif step > 0: {SUM}", 2),
    (f"print(len(rows))\nif step <= 0: print('no step')\nelse: {SUM}", 2),
    (f"if rows:\n    if step > 0: {SUM}", 2),
    (f"if step > 0: {SUM}\nprint(len(rows))", 2),
    (f"if step < 0: pass\nelif step: {SUM}\nprint(len(rows))", 2),
    ("print(len(rows))\nif step > 0:\n    cold = [cooled(r) for r in rows]\n    print(len(cold))", 2),
    ("print(len(rows))\nif step > 0:\n    limit = cool(80)\n    print(sum(r['temp'] > limit for r in rows))", 2),
    (f"print(len(rows), {VALUE} if step else 0)", 2),
    (f"print(len(rows), step and {VALUE})", 2),
    (f"print(len(rows), [{VALUE} for n in [step] if n])", 2),
    (f"match step:\n    case 3: {SUM}\nprint(len(rows))", 2),
]:
    expect_ending(f"START\nLOAD\n{body}", passes, START=START)

# A function's loop waits for its own early return, and for no other function's.
SAFE = f"def safe(rows):\n    if step <= 0: return\n    {SUM}\nLOAD"
for body, passes in [
    ("print(len(rows))\nsafe(rows)", 2),
    ("safe(rows)\nprint(len(rows))", 1),
    ("print(len(rows))\ntry: safe(rows)\nexcept KeyError: pass", 2),
    (f"def plain(rows): {SUM}\nif step > 0: plain(rows)\nprint(len(rows))", 2),
    (f"def plain(rows): {SUM}\nprint(len(rows))\n{EXIT}\nplain(rows)", 2),
    (f"def size(rows):\n    if not rows: return\n    print(len(rows))\n{EXIT}\nsize(rows)\n{SUM}", 1),
]:
    expect_ending(f"START\n{SAFE}\n{body}", passes, START=START)

# Nothing else waits.
for body in [
    f"print(len(rows))\n{EXIT}\nprint(sum(r['temp'] for r in rows))",
    f"{EXIT}\nprint(len(rows))\n{SUM}\nif len(rows) < 2: sys.exit()",
    f"{EXIT}\nprint(len(rows))\ndef unused(): sys.exit()\nfor n in 1, 2: break\nprint(cool(9))\n{SUM}",
    f"{EXIT}\nprint(len(rows))\nprint(check(sum(map(cooled, rows))))",
    f"{EXIT}\nprint(len(rows))\nimport logging\nlog = logging.getLogger()\nlog.error('a')\nlogging.error('b')\n{SUM}",
    f"{EXIT}\nprint(len(rows))\nif {VALUE} and step: print('warm')",
    f"{EXIT}\nif len(rows) > 2: print(max(r['id'] for r in rows))\n{SUM}",
    f"{EXIT}\nprint(len(rows))\nassert sum(map(cooled, rows))",
    f"{EXIT}\nprint(len(rows))\nprint(sum(check(cooled(r)) for r in rows))",
    f"{EXIT}\nprint(len(rows))\ncold = [cooled(r) for r in rows]\nassert step < 9\nprint(len(cold))",
]:
    expect_ending(f"START\nLOAD\n{body}", 1, START=START)

report()
