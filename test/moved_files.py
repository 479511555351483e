#!/usr/bin/env python3
"""Checks that no file is moved earlier, or more often, than in the original."""
import re
import sys
from pathlib import Path

sys.dont_write_bytecode = True
from compared import IMPORTS, expect_refusal, expect_same, filled, note, report
from folders import Folder
from harness import accepted, write_log

FOLDER = Folder({"log.csv": b"id,site,state,fuel,temp\n1,A,on,5,70\n2,A,off,3,90\n3,B,on,4,80\n", "2": b"new", "done/2": b"old"})


def expect_same_files(body, answers="y"):
    """Returns the explanation."""
    source = f"{IMPORTS}from pathlib import Path\n{filled(body)}\n"
    explanation = accepted(source)
    for answer in answers:
        old, new = FOLDER.run("old.py", answer), FOLDER.run("new.py", answer)
        assert old.code == 0, f"{source}gave {old}"
        note(source, new.is_like(old), f"gave\n{old}\nand then\n{new}")
    return explanation


expect_same_files("""
    LOAD
    print(len(rows), 'readings')
    if input('Archive? ') != 'y':
        sys.exit()
    for r in rows:
        if r['state'] == 'off':
            Path(r['id']).replace('done/' + r['id'])
    """, "yn")
expect_same_files("LOAD\nn = len(rows)\nmoved = Path('2').replace('done/2')\nprint(sum(r['id'] == moved.name for r in rows))")
expect_same_files("LOAD\nprint(len(rows))\nPath('log.csv').replace('old.csv')")

# Each way to move a file is tried in each kind of place. It's planned just as it is with `rename`.
START = """
import os, pathlib
def path(name): return Path('.') / name
def move(source, target): return source.replace(target)
"""
MOVES = [
    "Path(NAME).replace('done/2')", "path(NAME).replace(target=Path('done', NAME))", "move(Path(NAME), 'done/2')",
    "(Path.cwd() / NAME).replace(*['done/2'])", "[Path(NAME)][0].replace(**{'target': 'done/2'})",
    "pathlib.Path.replace(Path(NAME), 'done/2')", "max(map(Path(NAME).replace, ['done/2']))",
    "max(map(Path.replace, [Path(NAME)], ['done/2']))", "os.replace(NAME, 'done/2')",
]
ASKING = "LOAD\nprint(len(rows))\nif input() != 'y': sys.exit()\n"
PLACES = [
    (ASKING + "for r in rows:\n    if r['state'] == 'off': MOVE", "r['id']"),
    (ASKING + "print(sum(bool(MOVE) for r in rows if r['state'] == 'off'))", "r['id']"),
    (ASKING + "moved = [str(MOVE) for r in rows if r['state'] == 'off']\nprint(len(moved))\nfor m in moved: print(m)", "r['id']"),
    ("LOAD\nn = len(rows)\nmoved = str(MOVE)\nprint(sum(r['id'] in moved for r in rows))", "'2'"),
    ("LOAD\nprint(len(rows))\nMOVE", "'log.csv'"),
]
for move in MOVES:
    for place, name in PLACES:
        body = START + place.replace("MOVE", move).replace("NAME", name)
        explanations = expect_same_files(body, "yn"), accepted(Path("old.py").read_text().replace("replace", "rename"))
        by_replace, by_rename = (re.sub("`.*?`", "", each) for each in explanations)
        note(body, by_replace == by_rename, "\n".join(explanations))
    expect_refusal(f"from pathlib import Path\n{START}rows = [(line, {move.replace('NAME', 'line')}) for line in open('log.csv')]",
                   "has effects that aren't recognized")

# Replacing part of a text or a date is merged, even in a script that has paths.
write_log(40)
DATES = """
from datetime import date, datetime
from pathlib import Path
day = date(2027, 1, 9)
pair, parts = 'AB', {'day': 1}
swap = 'A', 'B'
"""
for replacing in [
    "r['site'].replace('A', 'B')", "r['site'].replace('A', 'B', 1)", "str.replace(r['site'], 'A', 'B')", "str(r).replace(*pair)",
    "day.replace(day=r['temp'] % 9 + 1)", "day.replace(1900 + r['temp'])", "day.replace(r['temp'])", "day.replace(**parts)",
    "datetime.fromisoformat('2027-01-09').replace(r['temp'])", "[day][0].replace(2000)", "[day][0].replace(2000, 2)",
    "[day][0].replace()", "r['site'].replace(*swap)", "max(map('AB'.replace, r['site'], 'C'))",
]:
    expect_same(f"{DATES}LOAD\nprint(len(rows), max({replacing} for r in rows))", "in 1 pass.")
expect_same("pair = 'AB'\nLOAD\nprint(len(rows), max(r['site'].replace(*pair) for r in rows))", "in 1 pass.")

report()
