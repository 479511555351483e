"""Runs a script in a folder that's made afresh each time, and collects the files that it leaves."""
import os
import shutil
import subprocess
import sys
from pathlib import Path
from typing import NamedTuple

WORK = Path("work")


class Outcome(NamedTuple):
    code: int
    output: str
    complaints: list
    files: dict

    def is_like(self, other):
        """Only the last line of a traceback has to be the same."""
        return self._replace(complaints=self.complaints[-1:]) == other._replace(complaints=other.complaints[-1:])


class Folder:
    """`files` has the bytes of each, and both kinds of link have their targets. A script is given the name `log`."""

    def __init__(self, files, log="log.csv", links=None, hard_links=None):
        self.files, self.log, self.links, self.hard_links = files, log, links or {}, hard_links or {}

    def prepare(self):
        """Makes the folder, and returns its contents."""
        shutil.rmtree(WORK, ignore_errors=True)
        for name, data in self.files.items():
            (WORK / name).parent.mkdir(parents=True, exist_ok=True)
            (WORK / name).write_bytes(data)
        for name, target in self.hard_links.items():
            os.link(WORK / target, WORK / name)
        for name, target in self.links.items():
            os.symlink(target, WORK / name)
        return contents()

    def run(self, script, answer=None):
        self.prepare()
        done = subprocess.run([sys.executable, "-S", "-W", "ignore", f"../{script}", self.log], cwd=WORK,
                              input=answer, capture_output=True, text=True, timeout=60)
        return Outcome(done.returncode, done.stdout, done.stderr.splitlines(), contents())


def contents():
    return {str(path.relative_to(WORK)): path.read_bytes() for path in WORK.rglob("*")
            if path.is_file() and path.parent.name != "__pycache__"}
