#!/usr/bin/env python3
"""Checks that no file is moved earlier, or more often, than in the original."""
import shutil
import subprocess
import sys
from pathlib import Path

sys.dont_write_bytecode = True
from compared import IMPORTS, filled, note, report
from harness import rewrite

WORK = Path("work")
LOG = "id,site,state,fuel,temp\n1,A,on,5,70\n2,A,off,3,90\n3,B,on,4,80\n"


def outcome(name, answer):
    """Returns a script's exit code, its output and the files that it leaves."""
    shutil.rmtree(WORK, ignore_errors=True)
    (WORK / "done").mkdir(parents=True)
    for file, text in {"log.csv": LOG, "2": "new", "done/2": "old"}.items():
        (WORK / file).write_text(text)
    done = subprocess.run([sys.executable, "-S", f"../{name}"], cwd=WORK, input=answer, capture_output=True, text=True)
    return done.returncode, done.stdout, {str(path): path.read_text() for path in WORK.rglob("*") if path.is_file()}


def expect_same_files(body, answers="y"):
    """Returns the explanation."""
    source = f"{IMPORTS}from pathlib import Path\n{filled(body)}\n"
    rewritten = rewrite(source)
    assert rewritten.returncode == 0, source + rewritten.stderr
    for answer in answers:
        old, new = outcome("old.py", answer), outcome("new.py", answer)
        assert old[0] == 0, f"{source}gave {old}"
        note(source, old == new, f"gave\n{old}\nand then\n{new}")
    return rewritten.stdout


expect_same_files("""
    LOAD
    print(len(rows), 'readings')
    if input('Archive? ') != 'y':
        sys.exit()
    for r in rows:
        if r['state'] == 'off':
            Path(r['id']).replace('done/' + r['id'])
    """, "yn")
expect_same_files("LOAD\nn = len(rows)\nmoved = Path('2').replace('done/2')\nprint(sum(r['id'] == moved.name for r in rows))")
expect_same_files("LOAD\nprint(len(rows))\nPath('log.csv').replace('old.csv')")

report()
