#!/usr/bin/env python3
"""Checks what the explanation says of tangled scripts. To try others, pass the first and the last seed."""
import ast
import random
import sys
from collections import Counter
from pathlib import Path

sys.dont_write_bytecode = True
from explained import Explained, failure_note, list_names, position, with_distinct_scans
from harness import rewrite, run, times_opened, write_log
from reasons import Judge
from tangled import LOAD, TRIED_LOAD, tangled_script

# Notes in the file `scanned` each time that the original reads one of its lists.
NOTING = """\
notes = open('scanned', 'w', buffering=1)
def noted(place, records):
    print(place, file=notes)
    return records
"""


class Noting(ast.NodeTransformer):
    def visit_Name(self, name):
        return ast.parse(f"noted('{position(name)}', {name.id})", mode="eval").body if list_names(name) else name


def check_readings(explained):
    """Compares how often the log was opened with how often the original made each pass's scans.

    Returns whether that was once for each pass.
    """
    opened = times_opened() - 1  # The load opens it too.
    Path("noting.py").write_text(NOTING + ast.unparse(Noting().visit(ast.parse(explained.source))))
    run("noting.py")
    made = Counter(Path("scanned").read_text().splitlines())

    assert [each.number for each in explained.passes] == list(range(1, explained.count + 1))
    assert explained.has_repeats == any("perhaps many times" in each.reason for each in explained.passes)
    readings, unused = [], 0
    for each in explained.passes:
        times = sum(made[str(position(list_names(scan)[0]))] for scan in each.scans)
        if each.is_shared:
            readings.append(min(times, 1))
            unused += times == 0  # It runs above a statement, which may then fail or skip its scans.
        else:
            assert len(each.scans) == 1 and (times <= 1 or "perhaps many times" in each.reason), f"pass {each.number} repeats"
            readings.append(times)
    assert sum(readings) <= opened <= sum(readings) + unused, f"{opened} readings, for {readings}"
    return set(readings) == {1}


first, last = map(int, sys.argv[1:] or [1000, 1120])
plain_runs = 0
for seed in range(first, last):
    rng = random.Random(seed)
    write_log(rng.choice([40, 40, 40, 1100]))
    source = with_distinct_scans(tangled_script(rng, rng.choice([LOAD, TRIED_LOAD])))
    rewritten = rewrite(source)
    try:
        assert rewritten.returncode == 0 and run("old.py") == run("new.py")
        explained = Explained(source, rewritten.stdout)
        plain_runs += check_readings(explained)
        Judge(explained).check()
    except AssertionError as failure:
        failure.add_note(failure_note(seed, source, rewritten))
        raise

assert plain_runs > (last - first) / 2, f"only {plain_runs} scripts made each pass once"
