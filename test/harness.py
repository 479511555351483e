"""Rewrites scripts with the built program, and runs both versions in the current folder."""
import os
import subprocess
import sys
from pathlib import Path

# Runs a script, and notes how often it opened the log.
COUNTING = """
import atexit, runpy, sys
opened = []
sys.addaudithook(lambda event, args: event == "open" and str(args[0]).endswith("log.csv") and opened.append(1))
atexit.register(lambda: open("opened", "w").write(str(len(opened))))
sys.argv = [sys.argv[1], "log.csv"]
runpy.run_path(sys.argv[0], run_name="__main__")
"""


def write_log(size):
    """The temperatures tie often, and the fuel's total depends on the order that it's added in."""
    with open("log.csv", "w") as log:
        log.write("id,site,state,fuel,temp\n")
        for n in range(size):
            fuel = 1e15 * (-1) ** (n % 701) if n % 701 in (5, 6) else n * 37 % 101 / 10
            log.write(f"{n},{'ABC'[n * n % 7 % 3]},{'off' if n % 5 == 0 else 'on'},{fuel},{60 + n * 7 % 31}\n")


def rewrite(source):
    Path("old.py").write_bytes(source.encode())
    return subprocess.run([os.environ["PROGRAM"], "old.py", "-o", "new.py"], capture_output=True, text=True)


def accepted(source):
    """Rewrites a script that mustn't be refused, and returns the explanation."""
    rewritten = rewrite(source)
    assert rewritten.returncode == 0, source + rewritten.stderr
    return rewritten.stdout


def run(name):
    """Returns a script's exit code, its output and its last complaint."""
    done = subprocess.run([sys.executable, "-S", "-W", "ignore", "-c", COUNTING, name], capture_output=True,
                          text=True, timeout=100, env={**os.environ, "PYTHONHASHSEED": "0"})
    return done.returncode, done.stdout, done.stderr.splitlines()[-1:]


def times_opened():
    return int(Path("opened").read_text())
