#!/usr/bin/env python3
"""Compares random scripts whose functions call each other, return early and fail, with their rewrites.

To try other scripts, pass the first and the last seed.
"""
import random
import re
import sys
from textwrap import indent

sys.dont_write_bytecode = True
from harness import rewrite, run, times_opened, write_log
from tangled import LOAD, expand

START = """\
import contextlib, csv
g = 70
seen = {'A'}
def said(n):
    print('said', n)
    return n
def only(xs, k=72): return [r for r in xs if r['temp'] != k]
def f0(xs, k=65): return sum(r['temp'] > k for r in xs)
"""
# Every function has the same few names, and so has the script.
GRAMMAR = {
    "n": ["k", "m", "m", "g"],
    "list": ["xs", "xs", "xs", "rows", "ys"],
    "given": ["<list>", "<list>", "<list>", "only(<list>, <n>)", "<list>[1:]", "[r for r in <list> if <test>]", "[]"],
    "test": ["r['temp'] > <n>", "r['temp'] > <n>", "r['site'] in seen"],
    "call": ["<f>(<given>, <small>)", "<f>(k=<small>, xs=<given>)", "<f>(<given>)"],
    "scan": ["len(<list>)", "sum(r['temp'] for r in <list> if <test>)", "max(r['temp'] for r in <list> if <test>)"],
    "small": ["<n>", "<n> + 1", "said(<n>)", "60 + <scan> % 30", "67", "60 + f0(<given>) % 30"],
    "number": ["<small>", "<small>", "60 + (<call> or 0) % 30", "60 + (<call> or 0) % 30", "(<small> if <if> else <call> or 61)"],
    "if": ["<n> % 2", "<n> % 3", "not <list>", "<number> % 2", "<n> % 2 and <call>"],
    "simple": ["<n> = <number>", "<n> = <number>", "<n> += (<call> or 0) % 2", "print(<number>, <number>)", 'print(f"{m} {<number>}")',
               "<call>", "seen.add('B')", "seen.discard('A')", "m = 70 + 1 // (<number> % 4)"],
    "exit": ["return <number>", "return <number>", "return", "print('leaving')\nreturn <n>"],
    "line": ["<simple>"] * 4 + ["m = 60\nfor r in <list>:\n    if <test>: m += 1"],
}
COMPOUND = ["if <if>:\n{}", "if <if>:\n{}", "if <if>:\n{}\nelif <if>:\n{}\nelse:\n{}", "try:\n{}\nexcept (ValueError, ZeroDivisionError):\n{}",
            "try:\n{}\nexcept ValueError:\n{}\nelse:\n{}", "try:\n{}\nfinally:\n    <simple>", "with open('out', 'a') as out:\n{}",
            "with contextlib.suppress(ZeroDivisionError):\n{}"]
RETURNING = ["if <if>: return <number>", "if <if>: return <small>", "for r in <list>:\n    if <test>: return r['temp']"]


def block(rng, grammar, depth, may_return):
    lines = []
    for _ in range(rng.randint(1, 1 + 2 * depth)):
        form = rng.choice(COMPOUND + RETURNING * 2 * may_return) if depth and rng.random() < 0.4 else "<line>"
        parts = [expand(rng, {**grammar, "form": [part]}, "form") for part in form.split("{}")]
        lines.append("".join(part + indent(block(rng, grammar, depth - 1, may_return), "    ") for part in parts[:-1]) + parts[-1])
    return "\n".join(lines + [expand(rng, grammar, "exit")] * (may_return and rng.random() < 0.4))


def random_script(rng):
    functions, grammar = START, {**GRAMMAR, "f": ["f0"]}
    for name in "f1", "f2":
        body = "global g\nm = 75\nys = only(xs, k)\n" + block(rng, grammar, 2 if name == "f1" else 1, True)
        functions += f"def {name}(xs, k=68):\n{indent(body, '    ')}\n"
        grammar["f"] = grammar["f"] + [name] * 2
    main = f"{LOAD}k, m = 71, 80\nxs = rows[2:]\nys = only(xs)\n" + block(rng, grammar, 2, False) + "\nprint(k, m, g, f0(rows, m))\n"
    return functions + rng.choice([main, f"def main():\n  global rows, g\n{indent(main, '  ')}main()\n"])


first, last = map(int, sys.argv[1:] or [0, 100])
for seed in range(first, last):
    rng = random.Random(seed)
    source = random_script(rng)
    rewritten = rewrite(source)
    assert rewritten.returncode == 0, f"seed {seed}\n{source}{rewritten.stderr}"
    for size in 40, rng.choice([0, 3, 1100]):
        write_log(size)
        old, new = run("old.py"), run("new.py")
        assert old == new, f"seed {seed}\n{source}gave\n{str(old)[-900:]}\nand then\n{str(new)[-900:]}"
        if found := re.search(r"streams it in (\d+) passe?s?\.", rewritten.stdout):
            assert times_opened() <= int(found[1]) + 1, f"seed {seed}\n{source}{rewritten.stdout}"  # The load opens it too.
