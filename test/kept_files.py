#!/usr/bin/env python3
"""Checks that a bad record never costs a file that the original would have kept."""
import os
import shutil
import subprocess
import sys
from pathlib import Path

sys.dont_write_bytecode = True
from compared import filled, note, report
from harness import rewrite, write_log

WORK = Path("work")
IMPORTS = "import atexit, contextlib, csv, io, mmap, os, shutil, sys\nfrom pathlib import Path\n"
write_log(2500)
GOOD = Path("log.csv").read_text()
BAD = GOOD.replace(GOOD.splitlines()[2001], "2000,A,on,1.5,n/a")


def contents():
    return {str(path.relative_to(WORK)): path.read_bytes() for path in WORK.rglob("*")
            if path.is_file() and path.parent.name != "__pycache__"}


def outcome(name, log):
    """Returns a script's exit code, its output, its last complaint and the files that it leaves."""
    shutil.rmtree(WORK, ignore_errors=True)
    (WORK / "old").mkdir(parents=True)
    for file, text in {"log.csv": log, "first.csv": GOOD, "report.txt": "Yesterday's report\n", "old/report.txt": "Older\n",
                       "draft.txt": "A draft\n", "empty.txt": ""}.items():
        (WORK / file).write_text(text)
    os.symlink("report.txt", WORK / "link.txt")
    done = subprocess.run([sys.executable, "-S", "-W", "ignore", f"../{name}", "log.csv"], cwd=WORK,
                          capture_output=True, text=True, timeout=60)
    return done.returncode, done.stdout, done.stderr.splitlines()[-1:], contents()


def rewritten(body):
    source = f"{IMPORTS}{filled(body)}\n"
    made = rewrite(source)
    assert made.returncode == 0, source + made.stderr
    return source


def expect_kept(body):
    """A good log gives what it did. A bad one stops the script, and leaves each file as the original does."""
    source = rewritten(body)
    old, new = outcome("old.py", GOOD), outcome("new.py", GOOD)
    assert old[0] == 0, f"{source}gave {old[:3]}"
    old_files, (code, _, complaint, files) = outcome("old.py", BAD)[3], outcome("new.py", BAD)
    lost = [name for name in old_files if files.get(name) != old_files[name]]
    note(source, old == new and code == 1 and not lost, f"gave {new[0]} and {new[2]}, then {code} and {complaint}, and lost {lost}")


expect_kept("""
    with open(sys.argv[1]) as f:
        temps = [float(r["temp"]) for r in csv.DictReader(f)]
    with open("report.txt", "w") as out:
        out.write("Generator report\\n")
        out.write(f"{len(temps)} readings, hottest {max(temps)}\\n")
    """)
expect_kept("""
    with open(sys.argv[1]) as f:
        rows = list(csv.DictReader(f))
    hot = [r for r in rows if float(r["temp"]) > 80]
    print(len(rows))
    with open("report.txt", "w") as out:
        for r in hot:
            out.write(r["id"] + "\\n")
    """)

report()
