#!/usr/bin/env python3
"""Compares random scripts with their rewrites. To try others, pass the first and the last seed."""
import random
import sys

sys.dont_write_bytecode = True
from harness import rewrite, run, times_opened, write_log
from tangled import LOAD, START, TRIED_LOAD, tangled_script


def layered_script(rng):
    """Returns a script whose results use earlier ones, and the length of its longest such chain."""
    lines, depths = [], []
    for n in range(rng.randint(1, 20)):
        used = rng.sample(range(n), min(n, rng.choice([0, 0, 1, 2])))
        depths.append(1 + max((depths[other] for other in used), default=0))
        test = f"r['temp'] > limit{n}"
        lines.append(f"limit{n} = 60 + ({' + '.join(f'v{other}' for other in used) or n}) % 30")
        lines.append(rng.choice([
            f"v{n} = sum(r['fuel'] for r in rows if {test})",
            f"v{n} = 0\nfor r in rows:\n    if {test}: v{n} += 1",
            f"hot = [r for r in rows if {test}]\nv{n} = len(hot)",
        ]))
        lines.append(rng.choice([f"print(v{n})", "alerts.lower()"]))
    return START + LOAD + "\n".join(lines) + "\n", max(depths)


def check(seed, source):
    rewritten = rewrite(source)
    assert rewritten.returncode == 0, f"seed {seed}\n{source}{rewritten.stderr}"
    old, new = run("old.py"), run("new.py")
    assert old == new, f"seed {seed}\n{source}gave\n{str(old)[-900:]}\nand then\n{str(new)[-900:]}"
    return rewritten.stdout


first, last = map(int, sys.argv[1:] or [0, 80])
for seed in range(first, last):
    rng = random.Random(seed)
    write_log(rng.choice([40, 40, 1100]))
    check(seed, tangled_script(rng))
    if seed % 4 == 0:
        source, depth = layered_script(rng)
        explanation = check(seed, source)
        assert times_opened() == depth + 1 and f"in {depth} pass" in explanation, f"seed {seed}\n{source}{explanation}"
    if seed % 4 == 1:
        check(seed, tangled_script(rng, TRIED_LOAD))
