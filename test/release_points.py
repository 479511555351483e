#!/usr/bin/env python3
"""Checks that the log's guard is released neither too early nor too late, in any nest of statements.

Each random script is run every way that it can go, and asks at many places whether it could change
its log. To try other scripts, pass the first and the last seed.
"""
import itertools
import json
import os
import random
import re
import subprocess
import sys
from pathlib import Path
from textwrap import indent

sys.dont_write_bytecode = True
from harness import rewrite

# AT becomes a place's name, which starts with the names of the calls that led to it.
SCAN = "max(rows, key=ways.look)"
SIMPLE = ["ways.probe(AT)"] * 8 + [
    f"ways.act({SCAN})", f"ways.act({SCAN})", f"ways.probe(AT, {SCAN})", f"ways.probe(AT, {SCAN} + {SCAN})",
    f"ways.probe(AT, [{SCAN} for n in 'ab'])", "ways.act(len(rows))", "ways.act(sum(len(r) for r in rows if len(rows)))"]
JUMPS = ["return", "raise KeyError", "sys.exit()", f"return {SCAN}", f"return ways.probe(AT, {SCAN})"]
COMPOUND = [
    "if ways.flip():\n{}", "if ways.flip():\n{}\nelif ways.flip():\n{}\nelse:\n{}", f"if ways.flip():\n{{}}\nelif ways.flip({SCAN}):\n{{}}",
    f"if ways.flip(ways.probe(AT, {SCAN})):\n{{}}", "match ways.act(results=3):\n case 0:\n{}\n case 1:\n{}",
    "try:\n{}\nexcept ways.caught():\n{}", "try:\n{}\nexcept ways.caught():\n{}\nelse:\n{}", "try:\n{}\nfinally:\n{}",
    "try:\n{}\nexcept ways.caught():\n{}\nfinally:\n{}", "with ways.managed(AT):\n{}", "with ways.managed(AT):\n{}"]
LOOPS = [
    "for n in ways.times():\n{}", "for n in ways.times():\n{}\nelse:\n{}", f"for n in ways.times({SCAN}):\n{{}}",
    "for r in filter(ways.keeper(), rows):\n{}", "for r in filter(ways.keeper(), rows):\n{}\nelse:\n{}",
    "ROUNDS = ways.times()\nwhile ways.again(ROUNDS):\n{}", f"ROUNDS = ways.times()\nwhile {SCAN} and ways.again(ROUNDS):\n{{}}"]


def random_block(rng, depth, simple, jumps):
    statements = []
    for _ in range(rng.randint(1, 2 + (depth == 2))):
        form = rng.choice(COMPOUND + LOOPS) if depth and rng.random() < 0.45 else rng.choice(simple)
        jumps_inside = [jumps + ["break", "continue"] * 2 * (form in LOOPS), jumps, jumps]
        blocks = [random_block(rng, depth - 1, simple, inner) for inner in jumps_inside[:form.count("{}")]]
        statements.append(form.replace("ROUNDS", f"rounds{depth}").format(*blocks))
    return indent("\n".join(statements + [rng.choice(jumps)] * (rng.random() < 0.3)), "  ")


def random_script(rng):
    source, simple = "import sys, ways\n", SIMPLE
    for name in "inner", "outer":
        body = random_block(rng, 1, [each for each in simple if "len(rows)" not in each], JUMPS)
        source += f"def {name}(rows, at):\n  if {SCAN} and ways.leave(at): return\n{body}\n"
        simple = simple + [f"{name}(rows, AT)", f"if ways.flip({name}(rows, AT)): ways.probe(AT)"]
    source += f"def main():\n  at = ''\n  rows = list(open('log'))\n{random_block(rng, 2, simple, JUMPS)}\n"
    numbers = itertools.count(1)
    return re.sub("AT", lambda _: f"at + '/{next(numbers)}'", source)


def check(source):
    """Returns the number of places that were found to be guarded, and released, for good reason."""
    rewritten = rewrite(source)
    assert rewritten.returncode == 0, rewritten.stderr
    ways, is_every_way = json.loads(subprocess.check_output(
        [sys.executable, "-B", "-S", "-c", "import ways; ways.explore()"], timeout=100,
        env={**os.environ, "PYTHONPATH": str(Path(__file__).parent)}))

    needed, guarded, released = set(), set(), set()
    for events in ways:
        for index, (kind, *at) in enumerate(events):
            if ["read"] in events[index:]:
                assert kind != "released", f"too early at {at}: {events}"
                needed.update(at)
            {"guarded": guarded, "released": released}.get(kind, set()).update(at)

    # A function only releases the guard if no scan can follow the call, however that ends.
    late = [at for at in guarded if not any(f"{at}/".startswith(f"{outer}/") for outer in needed)]
    assert not (late and is_every_way), f"too late at {late}"
    return len(guarded) * is_every_way, len(released)


Path("log").write_text("a\nb\nc\n")
first, last = map(int, sys.argv[1:] or [0, 200])
counts = []
for seed in range(first, last):
    source = random_script(random.Random(seed))
    try:
        counts.append(check(source))
        if seed % 3 == 0:
            check(source := source.replace("(rows, at):", "(rows, at, *_):"))  # These are left as they are.
    except AssertionError as failure:
        failure.add_note(f"seed {seed}\n{source}")
        raise

totals = [sum(column) for column in zip(*counts)]
assert min(totals) > (last - first) / 4, f"few places were guarded or released: {totals}"
