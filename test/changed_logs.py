#!/usr/bin/env python3
"""Checks tangled scripts that change their log. To try others, pass the first and the last seed.

One has to stop at its first harmful line if the explanation shows a pass still to come, with the log
and the output as they were at that line. Otherwise it has to do all that the original does, unless it
makes a filter between two changes, which NOTES.md says can't be checked.
"""
import ast
import random
import sys
from collections import Counter
from pathlib import Path

sys.dont_write_bytecode = True
from explained import Explained, failure_note, is_inside, position, with_distinct_scans
from harness import rewrite, run, write_log
from tangled import GRAMMAR, LOAD, TRIED_LOAD, tangled_script

HARMS = ["open('log.csv', 'w').close()", "os.rename('log.csv', 'done.csv')", "os.replace('other.csv', 'log.csv')",
         "os.truncate('log.csv', 90)"]
APPEND = "print('9999,A,on,1.5,99', file=open('log.csv', 'a'), flush=True)"
CHANGING = {
    **GRAMMAR,
    "harm": HARMS,
    "simple": GRAMMAR["simple"] + ["<harm>"] * 3 + [APPEND],
    "update": GRAMMAR["update"] + ["<harm>"],
    "statement": GRAMMAR["statement"] + ["<harm>", "if <list>:\n    <harm>\nelse:\n    <simple>",
                                         "for r in <list>:\n    if <test>: <harm>\n    break"],
}


def outcome(name, size):
    """Returns a script's exit code, its output, its last complaint and the logs that it leaves."""
    write_log(size)
    Path("other.csv").write_text("id\n")
    Path("done.csv").unlink(missing_ok=True)
    return *run(name), {path.name: path.read_bytes() for path in Path().glob("*.csv")}


def run_until(harms, explained, size):
    """Runs the original until it reaches one of some lines. Returns that line, if any, and the outcome."""
    lines = explained.source.split("\n")
    for number, harm in sorted(enumerate(harms), key=lambda each: position(each[1]), reverse=True):
        line = lines[harm.lineno - 1]
        lines[harm.lineno - 1] = f"{line[:harm.col_offset]}raise SystemExit({100 + number}){line[harm.end_col_offset:]}"
    Path("until.py").write_text("\n".join(lines))
    found = outcome("until.py", size)
    return harms[found[0] - 100] if found[0] >= 100 else None, found


def is_to_come(explained, harm, this):
    """Says whether a pass may start or go on after a line, or returns None if the explanation doesn't show."""
    scan = this.scans[0]
    around = [node for node in ast.walk(explained.tree) if is_inside(harm, node) and is_inside(scan, node)]
    is_below = position(scan) > position(harm) and not any(
        isinstance(node, ast.If) and any(is_inside(scan, other) for other in node.orelse)
        and any(is_inside(harm, other) for other in node.body) for node in around)
    if not this.is_shared:
        return is_below or any(isinstance(node, ast.For) and not isinstance(node.body[-1], ast.Break) for node in around)
    # A shared pass runs above the whole statement, though that may be one inside the last `if`.
    if not is_below or any(isinstance(node, (ast.For, ast.Try)) for node in around):
        return False
    return None if any(isinstance(node, ast.If) for node in around) else True


def has_stopped_at(new, until):
    return until[0] >= 100 and (new[0], new[1], new[3]) == (1, until[1], until[3])


def check(explained, size):
    """Returns what became of the new script."""
    harms = [node for node in ast.walk(explained.tree) if isinstance(node, ast.Expr) and ast.unparse(node) in HARMS]
    harm, until = run_until(harms, explained, size)
    to_come = {is_to_come(explained, harm, each) for each in explained.passes} if harm else set()
    new = outcome("new.py", size)
    complaint = "".join(new[2])
    if complaint.endswith("since a scan of it may still be to come"):
        assert to_come - {False}, "it stopped, with no pass to come"
        assert has_stopped_at(new, until), f"it didn't stop at line {harm.lineno}"
        return "stopped"
    assert True not in to_come, f"it went past line {harm.lineno}"
    if complaint.endswith("a filter made after the first change can't be checked"):
        later = [other for other in harms if any(harm.lineno < line < other.lineno for line in explained.filter_lines)]
        assert any(has_stopped_at(new, run_until([other], explained, size)[1]) for other in later), "it had no such filter"
        return "changed its log"
    assert new == outcome("old.py", size), f"it gave {new[0]} and {new[2]}"
    return "changed its log" if harm else "left its log"


first, last = map(int, sys.argv[1:] or [0, 120])
endings = Counter()
for seed in range(first, last):
    rng = random.Random(seed)
    source = with_distinct_scans(tangled_script(rng, rng.choice([LOAD, TRIED_LOAD]), CHANGING))
    rewritten = rewrite(source)
    try:
        assert rewritten.returncode == 0
        endings[check(Explained(source, rewritten.stdout), rng.choice([40, 40, 1100]))] += 1
    except AssertionError as failure:
        failure.add_note(failure_note(seed, source, rewritten))
        raise

assert min(endings["stopped"], endings["changed its log"]) > (last - first) / 8, endings
