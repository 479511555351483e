"""Tries many scripts, and reports all those whose rewrites are at fault."""
import sys
from textwrap import dedent, indent

from harness import rewrite, run

IMPORTS = "import collections, contextlib, csv, json, sys\n"
LOAD = "rows = [dict(r, fuel=float(r['fuel']), temp=int(r['temp'])) for r in csv.DictReader(open('log.csv'))]"
faults = []


def filled(form, **parts):
    """Replaces each line of a form that's just a name in capitals with that part, indented to match."""
    parts = {"LOAD": LOAD, **parts}
    return "\n".join(
        indent(filled(parts[line.strip()]), line[:-len(line.lstrip())]) if line.strip() in parts else line
        for line in dedent(form).strip("\n").split("\n"))


def note(source, is_right, found):
    faults.append(None if is_right else f"{source}{found}\n")


def expect_same(body, saying=""):
    """The original has to work, so that a slip in a test's script can't pass for agreement."""
    source = f"{IMPORTS}{filled(body)}\n"
    rewritten, old = rewrite(source), run("old.py")
    assert old[0] == 0, f"{source}gave {old}"
    new = run("new.py") if rewritten.returncode == 0 else rewritten.stderr
    note(source, old == new and saying in rewritten.stdout, f"gave\n{old}\nand then\n{new}\n{rewritten.stdout}")


def expect_refusal(body, saying):
    source = f"{IMPORTS}{filled(body)}\n"
    rewritten = rewrite(source)
    note(source, rewritten.returncode == 1 and saying in rewritten.stderr,
         f"wasn't refused with {saying!r}\n{rewritten.stderr}")


def expect_stop(body, saying):
    """The new script has to stop with one of its own complaints, before it prints anything."""
    source = f"{IMPORTS}{filled(body)}\n"
    rewritten = rewrite(source)
    assert rewritten.returncode == 0, source + rewritten.stderr
    code, output, complaint = found = run("new.py")
    note(source, (code, output) == (1, "") and "".join(complaint).startswith(f"single-pass: {saying}"), f"gave {found}")


def expect_no_wrong_report(body):
    """The script is refused, stops with a line of its own, or prints what the original does."""
    source = f"{IMPORTS}{filled(body)}\n"
    rewritten, old = rewrite(source), run("old.py")
    assert old[0] == 0, f"{source}gave {old}"
    if rewritten.returncode != 0:
        return note(source, rewritten.returncode == 1 and ": line " in rewritten.stderr, rewritten.stderr)
    code, output, complaint = new = run("new.py")
    has_stopped = code == 1 and old[1].startswith(output) and "".join(complaint).startswith("single-pass: ")
    note(source, new == old or has_stopped, f"gave\n{old}\nand then\n{new}")


def report():
    if found := [fault for fault in faults if fault]:
        sys.exit("\n".join(found) + f"\n{len(found)} of {len(faults)} rewrites are at fault")
