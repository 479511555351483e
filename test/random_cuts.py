#!/usr/bin/env python3
"""Puts cut sorts in tangled scripts, which have to print what they did, in the passes that `max` would take.

To try other scripts, pass the first and the last seed.
"""
import random
import re
import sys

sys.dont_write_bytecode = True
from harness import rewrite, run, write_log
from tangled import GRAMMAR, LOAD, tangled_script

# `RANKED(…)CUT` is written both as a cut sort and as a maximum. Each key is a pair, whose second part may be NaN.
CUTS = {
    **GRAMMAR,
    "order": ["", ", reverse=True"],
    "ranked": ["RANKED(<list>, key=lambda r: (<test>, r['fuel'] // 3)<order>)",
               "RANKED((r for r in <list> if <test>), key=lambda r: (0, r['fuel'])<order>)",
               "RANKED([r for r in <list>], key=lambda r: (r['temp'] > <n>, r['fuel'] // 5)<order>)"],
    "cut": ["CUT[0]", "CUT[-1]", "CUT[:3][-1]", "CUT[-3:][0]"],
    "scan": GRAMMAR["scan"] + ["int(<ranked><cut>['id'])"] * 7,
}
LOAD_WITH_NAN = LOAD.replace("float(r['fuel'])", "float(r['fuel'] if r['id'] != '1077' else 'nan')")


def plan(source):
    """Returns the lines and the labels of each pass, with any mention of what's held, and then the whole explanation."""
    rewritten = rewrite(source)
    assert rewritten.returncode == 0, source + rewritten.stderr
    return re.findall(r"^Pass \d+|^  line \d+ +\w+|^Still held", rewritten.stdout, re.M), rewritten.stdout


def counterpart(sort):
    """Looking in the defaultdict is an effect, so such a sort is planned like one that isn't cut."""
    return f"sorted{sort[1]}[0:]{sort[2]}" if "d[r[" in sort[1] else "max" + sort[1].replace(", reverse=True", "")


first, last = map(int, sys.argv[1:] or [0, 50])
for seed in range(first, last):
    rng = random.Random(seed)
    write_log(rng.choice([40, 1100, 1100]))
    form = tangled_script(rng, LOAD, CUTS)
    if rng.random() < 0.6:
        form = form.replace(LOAD, LOAD_WITH_NAN)
    source = form.replace("RANKED", "sorted").replace("CUT", "")
    with_max = plan(re.sub(r"RANKED(.*?)CUT(\[-?\d\]|\[.*?\]\[.*?\])", counterpart, form))
    with_cuts = plan(source)
    old, new = run("old.py"), run("new.py")
    assert old == new, f"seed {seed}\n{source}gave\n{str(old)[-900:]}\nand then\n{str(new)[-900:]}"
    assert with_cuts[0] == with_max[0], f"seed {seed}\n{source}{with_cuts[1]}\n{with_max[1]}"
