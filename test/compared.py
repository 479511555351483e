"""Tries many scripts, and reports all those whose rewrites are at fault."""
import sys
from textwrap import dedent, indent

from harness import accepted, rewrite, run, times_opened, write_log

IMPORTS = "import collections, contextlib, csv, json, sys\n"
LOAD = "rows = [dict(r, fuel=float(r['fuel']), temp=int(r['temp'])) for r in csv.DictReader(open('log.csv'))]"
faults = []


def filled(form, **parts):
    """Replaces each line of a form that's just a name in capitals with that part, indented to match."""
    parts = {"LOAD": LOAD, **parts}
    return "\n".join(
        indent(filled(parts[line.strip()]), line[:-len(line.lstrip())]) if line.strip() in parts else line
        for line in dedent(form).strip("\n").split("\n"))


def note(source, is_right, found):
    faults.append(None if is_right else f"{source}{found}\n")


def difference(old, new):
    return f"gave\n{str(old)[-900:]}\nand then\n{str(new)[-900:]}"


def expect_same(body, saying=""):
    """The original has to work, so that a slip in a test's script can't pass for agreement."""
    source = f"{IMPORTS}{filled(body)}\n"
    rewritten, old = rewrite(source), run("old.py")
    assert old[0] == 0, f"{source}gave {old}"
    new = run("new.py") if rewritten.returncode == 0 else rewritten.stderr
    note(source, old == new and saying in rewritten.stdout, f"{difference(old, new)}\n{rewritten.stdout}")


def expect_refusal(body, saying):
    source = f"{IMPORTS}{filled(body)}\n"
    rewritten = rewrite(source)
    note(source, rewritten.returncode == 1 and saying in rewritten.stderr,
         f"wasn't refused with {saying!r}\n{rewritten.stderr}")


def expect_stop(body, saying):
    """The new script has to stop with just this complaint, before it prints anything."""
    source = f"{IMPORTS}{filled(body)}\n"
    accepted(source)
    found = run("new.py")
    note(source, found == (1, "", [f"single-pass: {saying}"]), f"gave {found}")


def expect_no_wrong_report(body, may_refuse=True, **parts):
    """The script is refused, stops with a line of its own, or prints what the original does."""
    source = f"{IMPORTS}{filled(body, **parts)}\n"
    rewritten, old = rewrite(source), run("old.py")
    assert old[0] == 0, f"{source}gave {old}"
    if rewritten.returncode != 0:
        return note(source, may_refuse and rewritten.returncode == 1 and ": line " in rewritten.stderr, rewritten.stderr)
    code, output, complaint = new = run("new.py")
    has_stopped = code == 1 and old[1].startswith(output) and "".join(complaint).startswith("single-pass: ")
    note(source, new == old or has_stopped, difference(old, new))


def expect_readings(body, readings, is_held, sizes, fails=False):
    """Both versions do the same on a log of each size, even where they fail, as many do with no records.

    On the last log, the new script takes that many readings, and the original only fails if it's meant to.
    """
    source = f"{IMPORTS}{body}\n"
    rewritten = rewrite(source)
    if rewritten.returncode != 0:
        return note(source, False, rewritten.stderr)
    for size in sizes:
        write_log(size)
        old, new = run("old.py"), run("new.py")
        note(source, old == new, difference(old, new))
    assert old[0] == fails, f"{source}gave {old}"
    found = times_opened() - 1, "Still held" in rewritten.stdout  # The load opens the log too.
    note(source, found == (readings, is_held), f"took {found[0]} readings\n{rewritten.stdout}")


def report():
    if found := [fault for fault in faults if fault]:
        sys.exit("\n".join(found) + f"\n{len(found)} of {len(faults)} rewrites are at fault")
