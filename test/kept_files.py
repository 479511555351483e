#!/usr/bin/env python3
"""Checks that a bad record never costs a file that the original would have kept."""
import contextlib
import os
import sys
from pathlib import Path

sys.dont_write_bytecode = True
from compared import filled, note, report
from folders import WORK, Folder
from harness import accepted, run, times_opened, write_log

os.environ["PYTHONPATH"] = "."
IMPORTS = "import atexit, contextlib, csv, io, mmap, os, shutil, sys\nfrom pathlib import Path\n"
write_log(2500)
GOOD_LOG = Path("log.csv").read_bytes()
BAD_LOG = GOOD_LOG.replace(GOOD_LOG.splitlines()[2001], b"2000,A,on,1.5,n/a")
OTHERS = {"first.csv": GOOD_LOG, "report.txt": b"Yesterday's report\n", "old/report.txt": b"Older\n",
          "draft.txt": b"A draft\n", "empty.txt": b"", "other.py": b"columns = ['temp']\n"}
GOOD, BAD = (Folder({"log.csv": log, **OTHERS}, links={"link.txt": "report.txt"}) for log in (GOOD_LOG, BAD_LOG))


def rewritten(body):
    source = f"{IMPORTS}{filled(body)}\n"
    accepted(source)
    return source


def expect_kept(body):
    """A good log gives what it did. A bad one stops the script, and leaves each file as the original does."""
    source = rewritten(body)
    old, new = GOOD.run("old.py"), GOOD.run("new.py")
    assert old.code == 0, f"{source}gave {old[:3]}"
    failed, stopped = BAD.run("old.py"), BAD.run("new.py")
    lost = [name for name in failed.files if stopped.files.get(name) != failed.files[name]]
    note(source, new.is_like(old) and stopped.code == 1 and not lost,
         f"gave {new.code} and {new.complaints}, then {stopped.code} and {stopped.complaints}, and lost {lost}")


def readings(body):
    source = rewritten(body)
    GOOD.prepare()
    with contextlib.chdir(WORK):
        assert run("../new.py")[0] == 0, source
        return times_opened()


def expect_more_readings(start, change, count):
    """Checks how many more times the log is read for a change to a file."""
    found = readings(f"{start}\n{change}") - readings(start)
    note(f"{start}\n{change}\n", found == count, f"took {found} more readings")


def expect_no_wait(body):
    """The script's answers never reach the bad record, and nothing else looks for it."""
    source = rewritten(body)
    (code, output, _, files), expected = BAD.run("new.py"), GOOD.run("old.py")
    files = {name: GOOD_LOG if data == BAD_LOG else data for name, data in files.items()}
    note(source, (code, output, files) == (0, expected.output, expected.files), f"gave {code}")


expect_kept("""
    with open(sys.argv[1]) as f:
        temps = [float(r["temp"]) for r in csv.DictReader(f)]
    with open("report.txt", "w") as out:
        out.write("Generator report\\n")
        out.write(f"{len(temps)} readings, hottest {max(temps)}\\n")
    """)
expect_kept("""
    with open(sys.argv[1]) as f:
        rows = list(csv.DictReader(f))
    hot = [r for r in rows if float(r["temp"]) > 80]
    print(len(rows))
    with open("report.txt", "w") as out:
        for r in hot:
            out.write(r["id"] + "\\n")
    """)

ROWS = "rows = list(csv.DictReader(open('log.csv')))"
HOT = "hot = [r for r in rows if int(r['temp']) > 70]"
SEVERAL = "hot = []\nfor path in ['first.csv', 'log.csv']:\n    for r in csv.DictReader(open(path)): hot.append(int(r['temp']))"
FIRST = "for r in hot:\n    print(r)\n    break"
WRITE = "Path('report.txt').write_text('new')"

# Every way to lose a file's contents waits, whether or not a scan is still to come.
for harm in [
    WRITE,
    "open('link.txt', 'w+').close()",
    "os.close(os.open('report.txt', os.O_WRONLY | os.O_TRUNC))",
    "os.write(os.open('report.txt', os.O_RDWR), b'new')",
    "io.FileIO('report.txt', 'r+').write(b'new')",
    "with open('report.txt', 'r+') as out: out.write('new')",
    "out = open('report.txt', 'r+'); out.write('never closed')",
    "out = open('report.txt', 'r+b'); out.read(); out.seek(0); out.write(b'never closed')",
    "with open('report.txt', 'a') as out: out.truncate(3)",
    "with open('report.txt', 'r+b') as out: mmap.mmap(out.fileno(), 0)[:3] = b'new'",
    "os.truncate('report.txt', 0)",
    "shutil.copy('draft.txt', 'report.txt')",
    "os.replace('empty.txt', 'report.txt')",
    "Path('report.txt').replace('moved.txt')",
    "os.rename('old', 'older')",
    "os.chdir('old'); os.remove('report.txt')",
    "shutil.rmtree('old')",
    "try: os.remove('report.txt')\nexcept BaseException: print('hidden')",
    "atexit.register(os.remove, 'report.txt')",
    "from concurrent.futures import ThreadPoolExecutor\n"
    "def change(name):\n    with open(name, 'r+') as out: out.write('new')\n"
    "list(ThreadPoolExecutor(3).map(change, ['report.txt', 'draft.txt', 'old/report.txt']))",
]:
    expect_kept(f"LOAD\n{harm}\nprint(len(rows))")
    expect_kept(f"{ROWS}\n{HOT}\n{FIRST}\n{harm}")

# It waits for each kind of load and filter, however much of that has been scanned.
for making in [
    SEVERAL,
    "hot = list(csv.DictReader(open('log.csv')))\nfor r in hot: r['temp'] = int(r['temp'])",
    "def load():\n    with open('log.csv') as f: return [int(r['temp']) for r in csv.DictReader(f)]\nhot = load()",
    f"{ROWS}\nprint(len(rows))\n{HOT}",
    f"{ROWS}\nhot = []\nfor r in rows:\n    if int(r['temp']) > 70: hot.append(r)",
    f"{ROWS}\ntemps = [r['temp'] for r in rows[1:]]\nhot = list(map(int, temps))",
    f"{ROWS}\nunused = [int(r['temp']) for r in rows]\nhot = rows[1:]",
    f"def temp(r):\n    if r['temp'] == 'n/a': raise SystemExit(3)\n{ROWS}\nhot = [temp(r) for r in rows]",
]:
    for rest in [f"{WRITE}\nprint(len(hot))", f"{FIRST}\n{WRITE}", f"print(hot[0])\n{WRITE}"]:
        expect_kept(f"{making}\n{rest}")

# It waits wherever the change is, and whatever has become of the error or of the log.
for body in [
    f"def main():\n    LOAD\n    print(rows[0] and 1 / len(rows))\ntry: main()\nfinally: {WRITE}",
    f"is_loaded = False\ntry:\n    LOAD\n    is_loaded = True\n    print(len(rows))\nexcept ValueError: pass\nif is_loaded: {WRITE}",
    "is_loaded = False\ntry:\n    LOAD\n    is_loaded = True\n    print(len(rows))\nfinally:\n    if is_loaded: os.remove('log.csv')",
    f"def main():\n    {ROWS}\n    {HOT}\n    return any(hot)\nmain()\n{WRITE}",
    f"{ROWS}\n{HOT}\nout = open('report.txt', 'r+')\nout.write('new')\ntry: print(len(hot))\nexcept ValueError: pass",
    "out = open('report.txt', 'w')\nLOAD\nos.remove('draft.txt')\nprint(len(rows), file=out)",
    f"{ROWS}\nprint(len(rows))\nos.remove('log.csv')\n{HOT}\n{WRITE}\nprint(len(hot))",
    f"{ROWS}\nprint(len(rows))\nos.remove('log.csv')\n{HOT}\nprint(hot[0])\n{WRITE}",
]:
    expect_kept(body)

# A script that has had the error itself is just where the original was, unless it had done more than print.
for scan in ["print('start')\nhottest = max(r['temp'] for r in rows)", "n = 0\nfor r in rows: print(r['id'][:n], end='')"]:
    source = rewritten(filled(f"try:\n    LOAD\n    SCAN\nexcept ValueError: {WRITE}\nelse: print(hottest)", SCAN=scan))
    old, new = BAD.run("old.py"), BAD.run("new.py")
    note(source, (old.code, old.files) == (new.code, new.files), f"gave {new.code} and {new.complaints}")
for trace, seeing in [
    ("done.append(1)", f"if done: {WRITE}"),
    ("start()", f"if done: {WRITE}"),
    ("Path('new.txt').write_text('new')", "if os.path.exists('new.txt'): os.replace('new.txt', 'report.txt')"),
    ("print('new', file=out)", "out.close()"),
]:
    expect_kept(f"done, out = [], open('report.txt', 'r+')\ndef start():\n    global done\n    done = 1\n"
                f"try:\n    LOAD\n    {trace}\n    print(len(rows))\nexcept ValueError: pass\n{seeing}")

# Some other error of the same type isn't the bad record's.
expect_kept(f"done = []\ntry:\n    {ROWS}\n    {HOT}\n    print(any(hot))\n    done.append(1)\n    int('x')\n"
            f"except ValueError:\n    if done: {WRITE}")

# The check goes by the values that a filter or a load had, whatever they've become since.
for setting, column, change in [
    ("column = 'temp'", "column", "column = NEW"),
    ("column = 'temp'", "column", "del column"),
    ("columns = ['temp']", "columns[0]", "columns[0] = NEW"),
    ("names = {'used': ['temp']}\nsame = names['used']", "names['used'][-1]", "same.append(NEW)"),
    ("column = 'temp'\ndef used(n=1): return used(0) if n else column", "used()", "column = NEW"),
    ("columns = ['temp']\ndef used(a=columns, *, b=columns): return max(a + b, key=len) and a[0]", "used()", "columns[0] = NEW"),
    ("import other", "other.columns[0]", "other.columns.insert(0, NEW)"),
]:
    for new in "'site'", "'id'":  # One fails on every record, and the other on none.
        making = f"{ROWS}\nhot = [r for r in rows if int(r[{column}]) > 70]\n{FIRST}"
        parts = {"SETTING": setting, "MAKING": making, "CHANGE": change.replace("NEW", new)}
        expect_kept(filled(f"SETTING\nMAKING\nCHANGE\n{WRITE}", **parts))
        expect_kept(filled(f"def main():\n    SETTING\n    MAKING\n    CHANGE\n    {WRITE}\nmain()", **parts))
        expect_kept(filled(f"SETTING\ndef main():\n    MAKING\nmain()\nCHANGE\n{WRITE}", **parts))
        parts["MAKING"] = f"hot = [int(r[{column}]) for r in csv.DictReader(open('log.csv'))]\n{FIRST}"
        expect_kept(filled(f"SETTING\nif sys.argv:\n    MAKING\nCHANGE\n{WRITE}", **parts))
expect_kept(filled(f"""
    for path in ['log.csv', 'first.csv']:
        hot = [int(r['temp']) for r in csv.DictReader(open(path))]
        FIRST
    {WRITE}
    """, FIRST=FIRST))
expect_kept(f"""
    class Site: pass
    sites = dict(A=Site(), B=Site(), C=Site())
    if sys.argv:
        rows = [(sites[r['site']], int(r['temp'])) for r in csv.DictReader(open('log.csv'))]
        for r in rows: print(r[1]); break
    sites.clear()
    {WRITE}
    """)

# It takes one reading for any number of filters and changes, and none if they've all been through.
FILTERS = f"{ROWS}\n{HOT}\nids = [r['id'] for r in hot]\noff = [r for r in rows if r['state'] == 'off']"
THREADS = "import concurrent.futures as c\nlist(c.ThreadPoolExecutor(3).map(os.remove, ['report.txt', 'draft.txt', 'old/report.txt']))"
for start, count in [
    (f"{FILTERS}\n{FIRST}", 1),
    (f"{FILTERS}\nprint(len(rows), len(off))", 1),
    (f"{SEVERAL}\nsome = hot[1:]\n{FIRST}", 1),
    (f"{FILTERS}\nprint(len(ids), len(off))", 0),
    (f"{FILTERS}\nprint(len(off))\nfor i in ids: print(i)", 0),
]:
    for change in f"{WRITE}\nos.remove('draft.txt')\nos.remove('log.csv')", THREADS:
        expect_more_readings(start, change, count)

# Nothing else waits.
for harmless in [
    "Path('new.txt').write_text('new')",
    "with open('new.txt', 'w') as out: out.write('new' * 9000)",
    "with open('report.txt', 'a') as out: out.write('more')",
    "out = open('report.txt', 'r+'); out.seek(0, 2); out.write('never closed')",
    "shutil.copy('report.txt', 'copy.txt'); os.mkdir('new')",
    "open(os.devnull, 'w').write('new')",
    "import other",
]:
    for making in f"{ROWS}\n{HOT}", SEVERAL:
        expect_no_wait(f"{making}\n{harmless}\n{FIRST}")
        expect_more_readings(f"{making}\n{FIRST}", f"{harmless}\n{FIRST}", making != SEVERAL)
expect_no_wait(f"{ROWS}\n{HOT}\nPath('empty.txt').write_text('new')\n{FIRST}")

# A filter that's never scanned can't be checked once the log has gone, and the report is still written.
expect_no_wait(f"{ROWS}\nprint(len(rows))\nos.rename('log.csv', 'done')\n{HOT}\n{WRITE}")

report()
