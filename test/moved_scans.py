#!/usr/bin/env python3
"""Moves parts of random scripts into functions, which mustn't cost a pass or a list, or change what's printed.

To try other scripts, pass the first and the last seed.
"""
import ast
import random
import re
import sys

sys.dont_write_bytecode = True
from explained import list_names
from harness import rewrite, run, write_log
from tangled import LOAD, START, VARIABLES, GRAMMAR, expand

SHARED = ["rows", "hot", "a", "b", "c", "s", "t", "d", "e", "top"]


def names(nodes, context):
    found = {each.id for node in nodes for each in ast.walk(node) if isinstance(each, ast.Name) and isinstance(each.ctx, context)}
    return [name for name in SHARED if name in found]


class Mover:
    def __init__(self, rng):
        self.rng, self.functions = rng, []

    def call(self, parameters, lines):
        """Defines a function, and returns a call of it."""
        name = f"moved{len(self.functions)}"
        body = "\n".join(lines).replace("\n", "\n    ")
        self.functions.append(f"def {name}({', '.join(parameters)}):\n    {body}\n")
        count = self.rng.randint(0, len(parameters))
        return f"{name}({', '.join(parameters[:count] + [f'{each}={each}' for each in reversed(parameters[count:])])})"

    def early_return(self, value):
        return [f"if 1 > 2: return {value}"] * (self.rng.random() < 0.3)

    def move_values(self, node):
        """Moves calculations, apart from those that are repeated."""
        for field, value in ast.iter_fields(node):
            if isinstance(node, (ast.For, ast.GeneratorExp, ast.ListComp, ast.SetComp, ast.Lambda)):
                return
            parts = value if isinstance(value, list) else [value]
            for index, part in enumerate(parts):
                if isinstance(part, ast.AST):
                    self.move_values(part)
                is_filter = isinstance(part, ast.ListComp) and isinstance(node, ast.Assign)
                is_value = isinstance(part, (ast.Call, ast.BinOp, ast.SetComp)) and not isinstance(node, ast.Expr)
                if (is_filter or is_value) and list_names(part) and self.rng.random() < 0.5:
                    passed = [name for name in names([part], ast.Load) if self.rng.random() < 0.8]
                    lines = self.early_return("None") * is_value + [f"return {ast.unparse(part)}"]
                    parts[index] = ast.parse(self.call(passed, lines), mode="eval").body
            setattr(node, field, parts if isinstance(value, list) else parts[0])

    def move_statements(self, statements):
        """Moves a run of statements that has a scan. They set the script's variables, and are passed some of the others."""
        start = self.rng.randrange(len(statements))
        moved = statements[start:start + self.rng.randint(1, 4)]
        if not any(map(list_names, moved)):
            return
        changed = names(moved, ast.Store)
        is_set_afar = "global" in "".join(self.functions)
        passed = [name for name in names(moved, ast.Load) if name not in changed and not is_set_afar and self.rng.random() < 0.7]
        lines = [f"global {', '.join(changed)}"] * bool(changed) + self.early_return("") * (not changed and "append" not in ast.unparse(moved))
        statements[start:start + len(moved)] = ast.parse(self.call(passed, lines + list(map(ast.unparse, moved)))).body


def measured(source):
    """Returns a script's explanation, its number of passes and the number of lists that are held."""
    rewritten = rewrite(source)
    assert rewritten.returncode == 0, source + rewritten.stderr
    old, new = run("old.py"), run("new.py")
    assert old == new, f"{source}gave\n{str(old)[-900:]}\nand then\n{str(new)[-900:]}"
    passes = int(re.search(r"streams it in (\d+)", rewritten.stdout)[1])
    return rewritten.stdout, passes, rewritten.stdout.count(" keeps ")


first, last = map(int, sys.argv[1:] or [0, 60])
for seed in range(first, last):
    rng = random.Random(seed)
    write_log(rng.choice([40, 40, 40, 1100]))
    tree = ast.parse("\n".join(expand(rng, GRAMMAR, "statement") for _ in range(rng.randint(3, 10))))
    ending = "\nprint(a, b, c, sorted(s), sorted(t), d, e, top)\n"
    flat = START + LOAD + VARIABLES + ast.unparse(tree) + ending
    mover = Mover(rng)
    mover.move_values(tree)
    for _ in range(rng.randint(0, 3)):
        mover.move_statements(tree.body)
    moved = START + "".join(mover.functions) + LOAD + VARIABLES + ast.unparse(tree) + ending
    before, after = measured(flat), measured(moved)

    # A filter keeps its call's own copies of its inputs, so it may be streamed where it had to be held.
    # Its scans then read the log, as a held list's didn't.
    assert after[2] < before[2] or (after[2] == before[2] and after[1] <= before[1]), f"seed {seed}\n{flat}{before[0]}\n{moved}{after[0]}"
