#!/usr/bin/env python3
"""Checks what a rewritten script does when it changes its own log, or the folder that it's in."""
import bz2
import gzip
import os
import shutil
import subprocess
import sys
from pathlib import Path

sys.dont_write_bytecode = True
from harness import rewrite, write_log

WORK = Path("work")
write_log(1500)
LOG = Path("log.csv").read_bytes()


def prepare(log):
    """Makes a folder with a log in several forms, and with several names for logs/a.csv."""
    shutil.rmtree(WORK, ignore_errors=True)
    for folder in "logs", "reports/logs":
        (WORK / folder).mkdir(parents=True)
    files = {"logs/a.csv": log, "logs/b.csv": log, "logs/a.gz": gzip.compress(log, 1, mtime=0),
             "logs/a.bz2": bz2.compress(log, 1), "other.txt": b"other\n", "reports/logs/a.csv": b"not the log\n"}
    for name, contents in files.items():
        (WORK / name).write_bytes(contents)
    os.link(WORK / "logs/a.csv", WORK / "hard.csv")
    os.symlink("logs/a.csv", WORK / "link.csv")
    os.symlink("logs", WORK / "linked")


def contents():
    return {str(path.relative_to(WORK)): path.read_bytes() for path in WORK.rglob("*") if path.is_file()}


def outcome(name, log):
    """Returns a script's exit code, its output, its complaints and the files that it leaves."""
    prepare(log)
    done = subprocess.run([sys.executable, "-S", "-W", "ignore", f"../{name}", "logs/a.csv"], cwd=WORK,
                          capture_output=True, text=True, timeout=30)
    return done.returncode, done.stdout, done.stderr.splitlines(), contents()


def rewritten_outcome(source, log):
    rewritten = rewrite(source)
    assert rewritten.returncode == 0, source + rewritten.stderr
    return outcome("new.py", log)


def has_stopped(found, log):
    """Says whether a script stopped with one line of its own, and left the log under all its names."""
    code, _, complaints, files = found
    prepare(log)
    return (code == 1 and len(complaints) == 1 and complaints[0].startswith("single-pass: ")
            and all(files.get(name) == before for name, before in contents().items() if name != "other.txt"))


def is_original(found, log):
    code, output, complaints, files = outcome("old.py", log)
    return (found[0], found[1], found[2][-1:], found[3]) == (code, output, complaints[-1:], files)


def expect_stop(source, log=LOG):
    found = rewritten_outcome(source, log)
    assert has_stopped(found, log), f"{source}\nshould have stopped, but gave {found[0]} and {found[2]}"


def expect_original(source, log=LOG, code=0):
    found = rewritten_outcome(source, log)
    assert is_original(found, log) and found[0] == code, f"{source}\ngave {found[0]}, {found[1][-99:]!r} and {found[2]}"


# A script that saves its log back, archives it or leaves its folder, and scans it afterwards.
expect_stop("""import sys
with open(sys.argv[1]) as f:
    lines = f.readlines()
print(len(lines))
with open(sys.argv[1], "w") as f:
    for line in lines:
        if ",off," not in line:
            f.write(line)
""")
CSV = "import csv, os, sys\nwith open(sys.argv[1]) as f:\n    rows = list(csv.DictReader(f))\n"
expect_stop(CSV + 'os.rename(sys.argv[1], "done.csv")\nprint(len(rows))\n')
expect_original(CSV + 'os.chdir("reports")\nprint(len(rows))\n')
