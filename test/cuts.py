"""Runs a script that cuts a sorted list before and after its rewrite, and counts its readings."""
from compared import IMPORTS, filled, note
from harness import rewrite, run, times_opened, write_log

START = """
import dataclasses, datetime, decimal, functools, operator
def temp(r): return r['temp']
def odd(r, at, value): return value if r['id'] == str(at) else r['temp']
Pair = collections.namedtuple('Pair', 'site value')
@dataclasses.dataclass(order=True)
class Reading:
    value: float
def said(value):
    print('at', value)
    return value
nan = float('nan')
"""


def check(body, readings, is_held=False, sizes=(0, 3, 2100), fails=False):
    """With no records, some of the scripts fail, and have to fail in the same way."""
    source = f"{IMPORTS}{START}{filled('LOAD')}\n{filled(body)}\n"
    rewritten = rewrite(source)
    if rewritten.returncode != 0:
        return note(source, False, rewritten.stderr)
    for size in sizes:
        write_log(size)
        old, new = run("old.py"), run("new.py")
        note(source, old == new, f"gave\n{str(old)[-900:]}\nand then\n{str(new)[-900:]}")
    assert old[0] == fails, f"{source}gave {old}"
    found = times_opened() - 1, "Still held" in rewritten.stdout  # The load opens the log too.
    note(source, found == (readings, is_held), f"took {found[0]} readings\n{rewritten.stdout}")
