#!/usr/bin/env python3
"""Checks what a rewritten script does when it changes its own log, or the folder that it's in.

It either does all that the original does, files included, or stops and leaves the log alone. To try
other random scripts, pass the first and the last seed.
"""
import bz2
import gzip
import random
import sys
from pathlib import Path
from textwrap import indent

sys.dont_write_bytecode = True
from folders import Folder
from harness import accepted, rewrite, write_log

write_log(1500)
LOG = Path("log.csv").read_bytes()


def folder_with(log):
    """Has a log in several forms, and several names for logs/a.csv."""
    files = {"logs/a.csv": log, "logs/b.csv": log, "logs/a.gz": gzip.compress(log, 1, mtime=0),
             "logs/a.bz2": bz2.compress(log, 1), "other.txt": b"other\n", "reports/logs/a.csv": b"not the log\n"}
    return Folder(files, "logs/a.csv", links={"link.csv": "logs/a.csv", "linked": "logs"}, hard_links={"hard.csv": "logs/a.csv"})


def run_rewritten(source, log):
    accepted(source)
    return folder_with(log).run("new.py")


def has_saved_log(found, log):
    """Says whether a script stopped with one line of its own, and left the log under all its names."""
    return (found.code == 1 and len(found.complaints) == 1 and found.complaints[0].startswith("single-pass: ")
            and all(found.files.get(name) == before for name, before in folder_with(log).prepare().items() if name != "other.txt"))


def is_original(found, log):
    return found.is_like(folder_with(log).run("old.py"))


def expect_log_saved(source, log=LOG):
    found = run_rewritten(source, log)
    assert has_saved_log(found, log), f"{source}\nshould have stopped, but gave {found.code} and {found.complaints}"


def expect_original(source, log=LOG, code=0):
    found = run_rewritten(source, log)
    assert is_original(found, log) and found.code == code, f"{source}\ngave {found.code}, {found.output[-99:]!r} and {found.complaints}"


# A script that saves its log back, archives it or leaves its folder, and scans it afterwards.
expect_log_saved("""import sys
with open(sys.argv[1]) as f:
    lines = f.readlines()
print(len(lines))
with open(sys.argv[1], "w") as f:
    for line in lines:
        if ",off," not in line:
            f.write(line)
""")
CSV = "import csv, os, sys\nwith open(sys.argv[1]) as f:\n    rows = list(csv.DictReader(f))\n"
expect_log_saved(CSV + 'os.rename(sys.argv[1], "done.csv")\nprint(len(rows))\n')
expect_original(CSV + 'os.chdir("reports")\nprint(len(rows))\n')

START = """\
import bz2, contextlib, fileinput, gzip, io, mmap, os, shutil, sys
from pathlib import Path
log = sys.argv[1]
"""
LOAD = "with open(log) as f:\n    rows = f.readlines()\n"
SCAN = "for r in rows: print(r)\n"
SEVERAL = "rows = []\nfor path in ['logs/b.csv', log]:\n    with open(path) as f:\n        for r in f: rows.append(r)\n"

# Each of these stops the script before the last scan, and works after it.
for harm in [
    "open(log, 'w').close()",
    "Path(log).write_text('new')",
    "open('hard.csv', 'wb')",
    "open('link.csv', 'w+')",
    "os.close(os.open('linked/a.csv', os.O_WRONLY | os.O_TRUNC))",
    "os.write(os.open(log, os.O_RDWR), b'new')",
    "io.FileIO(log, 'r+').write(b'new')",
    "with open(log, 'r+') as out: out.write('new')",
    "with open(log, 'a+') as out: out.truncate(9)",
    "with open(log, 'r+b') as out: mmap.mmap(out.fileno(), 0)[:3] = b'new'",
    "os.truncate(log, 0)",
    "shutil.copy('other.txt', log)",
    "os.replace('other.txt', log)",
    "shutil.move(log, 'reports')",
    "os.rename('logs', 'old')",
    "Path('reports/../logs/a.csv').unlink()",
    "os.remove(b'a.csv', dir_fd=os.open('logs', os.O_RDONLY))",
    "os.chdir('logs'); os.remove('a.csv')",
    "shutil.rmtree('logs')",
    "for line in fileinput.input(log, inplace=True): print(line.upper())",
    "try: os.remove(log)\nexcept BaseException: print('hidden')",
]:
    expect_log_saved(f"{START}{LOAD}{harm}\n{SCAN}")
    expect_original(f"{START}{LOAD}{SCAN}{harm}\n")

# These work at any time.
for harmless in [
    "with open(log, 'r+') as out: out.seek(0, 2); out.write('more')",
    "with open(log, 'a') as out:\n    for r in rows: out.write(r)",
    "open('other.txt', 'w').write('new'); os.rename('other.txt', 'logs/c.csv'); shutil.rmtree('reports')",
    "shutil.copy(log, 'copy.csv'); os.remove('link.csv')",
    "os.chdir('reports'); os.remove(log)",
    "os.mkdir('gone'); os.chdir('gone'); os.rmdir('../gone')",
    "with contextlib.suppress(FileExistsError): open(log, 'x')",
    "plain = open('c.txt', 'w'); plain.write('open'); packed = bz2.open('c.bz2', 'wt'); packed.write('open')",
]:
    expect_original(f"{START}{LOAD}{harmless}\n{SCAN}")

# A log is saved back through a temporary file beside it.
expect_original(f"""{START}import tempfile\n{LOAD}
with tempfile.NamedTemporaryFile('w', dir='logs', delete=False) as out:
    for r in rows[1:]: out.write(r)
os.replace(out.name, log)
""")

# Nothing that's made, or that fails to be, in a folder on the way to the log is a change to it.
for folder in "logs", "linked", ".":
    for making in [
        "with tempfile.TemporaryFile(dir={!r}) as out: out.write(b'new')",
        "with tempfile.NamedTemporaryFile('w', dir={!r}) as out: out.write('new')",
        "with tempfile.TemporaryDirectory(dir={!r}) as made: Path(made, 'a.csv').write_text('new')",
        "os.remove(tempfile.mkstemp(dir={!r})[1])",
        "with contextlib.suppress(IsADirectoryError): open({!r}, 'w')",
    ]:
        expect_original(f"{START}import tempfile\n{LOAD}{making.format(folder)}\n{SCAN}")

# However the log is loaded, and whichever of its files is changed. Its last line has no line end.
for load, name in [
    ("rows = list(Path(log).open())\n", "logs/a.csv"),
    ("rows = list(open('link.csv'))\n", "logs/a.csv"),
    ("rows = list(open('link.csv'))\n", "link.csv"),
    ("rows = list(gzip.open('logs/a.gz'))\n", "logs/a.gz"),
    ("rows = list(bz2.open('logs/a.bz2'))\n", "logs/a.bz2"),
    ("def load():\n    with open(log) as f: return [(f.name, r) for r in f]\nrows = load()\n", "logs/a.csv"),
    ("def read(p): yield from open(p)\nrows = [r for p in ['logs/b.csv', log] for r in read(p)]\n", "logs/a.csv"),
    (SEVERAL, "logs/a.csv"),
    (SEVERAL, "logs/b.csv"),
]:
    expect_log_saved(f"{START}{load}os.remove('{name}')\n{SCAN}")
    expect_original(f"{START}{load}os.chdir('reports')\n{SCAN}os.remove('../{name}')\n")
    expect_original(f"{START}{load}open('{name}', 'a').write('more\\n')\n{SCAN}{SCAN}", LOG.rstrip())

# The log counts from when it's opened, and so does a file that was already open for writing.
expect_log_saved(f"{START}with open(log) as f:\n    os.remove(log)\n    rows = list(f)\n{SCAN}")
expect_original(f"{START}f = open(log)\nos.chdir('reports')\nrows = list(f)\n{SCAN}")
expect_log_saved(f"{START}out = open(log, 'a')\n{LOAD}out.truncate(0)\n{SCAN}")

# The last scan can be anywhere.
SAVE = "def save(xs):\n    with open('new', 'w') as out: out.writelines(xs)\n    os.replace('new', log)\n"
for body in [
    "print(len(rows))\nos.remove(log)\nprint(max(rows))",
    "Path(log).write_text(''.join(r for r in rows if 'on' in r))",
    "Path(log).write_text(''.join([os.fspath(r) for r in rows]))",
    "try:\n    with open('new', 'w') as out: out.writelines(rows)\n    os.replace('new', log)\nexcept OSError: pass",
    "if len(log) > 99: print(*rows)\nelif log: os.remove(log)",
    f"if log: os.remove(log); sys.exit()\n{SCAN}",
    "for r in rows:\n    if 'off' in r:\n        os.remove(log)\n        break",
    "@contextlib.contextmanager\ndef saving():\n    with open('new', 'w') as out: yield out\n    os.replace('new', log)\n"
    "with saving() as out:\n    for r in rows: print(r, file=out)",
    f"{SAVE}save(rows)",
    f"{SAVE}def report(xs):\n    print(len(xs))\n    save(xs)\nreport(rows)",
    "Path(log).write_text(max(rows, key=os.fspath) + min(rows, key=os.fspath))",
    "Path(log).write_text(''.join(max(r for r in rows if site in r) for site in 'AB'))",
    "for r in sorted(rows, key=os.fspath)[:3]: Path(log).write_text(r)",
    "with open(log, 'r+') as out:\n    for r in rows:\n        if r.startswith('7,'): out.write(r)",
    "match log:\n    case str():\n        print(*rows)\n        os.remove(log)",
    f"{SAVE}if save(rows): print('saved')",
    "def size(xs): return len(xs)\ndef archive(xs):\n    size(xs)\n    os.remove(log)\narchive(rows)",
    "def render(xs): return ''.join(xs)\nPath(log).write_text(render(rows))",
]:
    expect_original(f"{START}{LOAD}{body}\n")
    if "(xs):" in body:
        expect_original(f"{START}{LOAD}{body.replace('(xs):', '(xs, *_):')}\n")  # These are left as they are.
for ending in ["return sum(1 for r in rows if os.fspath(r))", f"if log: return\n{SCAN}", f"1 / 0\n{SCAN}"]:
    main = f"def main():\n{indent(LOAD + ending, '    ')}\n"
    expect_original(f"{START}{main}try: main()\nexcept ZeroDivisionError: pass\nos.remove(log)\n")
expect_original(f"{START}for log in ['logs/a.csv', 'logs/b.csv']:\n{indent(LOAD + SCAN, '  ')}  os.remove(log)\n")
for body in [
    f"for n in range(2):\n    {SCAN}    open(log, 'w')",
    f"{SAVE}save(rows)\nsave(rows)",
    "for r in (r for n in 'ab' for r in rows): open(log, 'w')",
    "for r in map(str, rows): open(log, 'w')",
    "print([(max(rows, key=os.fspath), open(log, 'w').close()) for n in 'ab'])",
    "match 1 if log else 2:\n    case 1: os.remove(log)\nprint(*rows)",
    f"{SAVE}def report(xs):\n    save(xs)\n    print(len(xs))\nreport(rows)",
    f"try:\n    os.remove(log)\n    sys.exit()\nfinally:\n    {SCAN}",
]:
    expect_log_saved(f"{START}{LOAD}{body}\n")
    if "(xs):" in body:
        expect_log_saved(f"{START}{LOAD}{body.replace('(xs):', '(xs, *_):')}\n")

# A scan that's kept for later would come after the last one in the text. Only a filter can be built for it.
EACH = "(sum(n < r for r in xs) for n in '12')"
for kept, use in [(f"dict(count=lambda: [*{EACH}])", "kept['count']()"), (f"max([], default=lambda: [*{EACH}])", "kept()")] + [
    (lazy.format(EACH), "*kept") for lazy in ["{}", "enumerate({})", "map(str, filter(None, {}))", "zip('ab', {})", "(n for n in {})"]
]:
    later = f"kept = {kept}\nos.remove(log)\nprint({use})"
    for body in later.replace("xs", "rows"), f"def show(xs):\n{indent(later, '  ')}\nshow(rows)":
        assert rewrite(f"{START}{LOAD}{body}\n").returncode == 1, body
    expect_original(f"{START}{LOAD}xs = rows[1:]\n{later}\n")
expect_original(f"{START}{LOAD}print(*enumerate({EACH.replace('xs', 'rows')}))\nos.remove(log)\n")
expect_original(f"{START}{LOAD}kept = enumerate(r for r in sorted(rows))\nos.remove(log)\nprint(*kept)\n")

# Threads that harm the log at once give one line, and each thread's own load is guarded by itself.
POOL = "from concurrent.futures import ThreadPoolExecutor\npool = ThreadPoolExecutor(4)\n"
expect_log_saved(f"{START}{POOL}{LOAD}list(pool.map(os.remove, [log, 'hard.csv'] * 4))\n{SCAN}")
job = indent(LOAD + "n = len(rows)\nn += sum(len(r) > n for r in rows)\nos.remove(log)\nreturn n", "    ")
expect_original(f"{START}{POOL}def job(log):\n{job}\nprint(*pool.map(job, [log, 'logs/b.csv', 'other.txt']))\n")

# The original fails at a bad record, and so keeps its log, even if no scan gets that far.
BAD = b"1\n" * 1200 + b"bad\n"
NUMBERS = "rows = [int(r) for r in open(log)]\n"
for body in [
    f"{NUMBERS}for r in rows: print(r); break\nos.remove(log)",
    f"{NUMBERS}try:\n    {SCAN}finally: os.remove(log)",
    f"{LOAD}ns = [int(r) for r in rows]\nprint(len(rows))\nos.remove(log)\nprint(max(ns))",
    f"{LOAD}ns = [int(r) for r in rows]\nprint(any(ns))\nos.remove(log)",
]:
    expect_log_saved(f"{START}{body}\n", BAD)
    expect_original(f"{START}{body}\n", BAD[:-4])
expect_original(f"{START}try:\n    {NUMBERS}    print(max(rows))\nexcept ValueError: os.rename(log, 'bad')\n", BAD)
expect_original(f"{START}{LOAD}n = 0\nids = [r[n] for r in rows]\nprint(max(ids))\nn = 999\nos.remove(log)\n")

# A filter that's made after the log has changed can't be tried, and might have saved what's left.
for first_change in "os.rename(log, 'done')", "os.link(log, 'done'); os.truncate(log, 2)":
    found = run_rewritten(f"{START}{LOAD}print(len(rows))\n{first_change}\nns = [int(r) for r in rows]\n"
                          "try: os.remove('done')\nfinally: os.remove('done')\n", BAD)
    assert found.code == 1 and found.files["done"].startswith(b"1\n") and "can't be checked" in found.complaints[0], found[:3]


def random_block(rng, depth, jumps):
    """Scans, and emptyings of the log, in any nest of statements."""
    simple = ["print(len(rows))", "print(max(rows, key=os.fspath))", "for r in rows: print(r)", "show(rows)",
              "both(rows)", "open(log, 'w').close()", "Path(log).write_text(max(rows, key=os.fspath))"]
    compound = ["if flip():\n{}", "if flip():\n{}\nelif flip():\n{}\nelse:\n{}", "try:\n{}\nexcept KeyError:\n{}",
                "try:\n{}\nexcept KeyError:\n{}\nelse:\n{}", "try:\n{}\nfinally:\n{}",
                "with contextlib.suppress(KeyError):\n{}", "for n in range(2):\n{}\nelse:\n{}", "for r in rows:\n{}"]
    statements = []
    for _ in range(rng.randint(1, 3)):
        form = rng.choice(compound) if depth and rng.random() < 0.5 else rng.choice(simple)
        jumps_inside = [jumps + ["break", "continue"] * form.startswith("for"), jumps, jumps]
        statements.append(form.format(*(indent(random_block(rng, depth - 1, inner), "  ")
                                        for inner in jumps_inside[:form.count("{}")])))
    return "\n".join(statements + [rng.choice(jumps)] * (rng.random() < 0.3))


first, last = map(int, sys.argv[1:] or [0, 60])
for seed in range(first, last):
    rng = random.Random(seed)
    jumps = ["return", "raise KeyError", "sys.exit()"]
    show, both, main = (indent(random_block(rng, depth, jumps), "  ") for depth in (1, 1, 2))
    source = (f"{START}import random\ncoin = random.Random({seed})\ndef flip(): return coin.random() < 0.5\n"
              f"def show(rows):\n{show.replace('show(rows)', 'pass').replace('both(rows)', 'pass')}\n"
              f"def both(rows):\n{both.replace('both(rows)', 'show(rows)')}\n"
              f"def main():\n{indent(LOAD, '  ')}{main}\nmain()\n")
    found = run_rewritten(source, b"a\nb\n")
    assert has_saved_log(found, b"a\nb\n") or is_original(found, b"a\nb\n"), f"seed {seed}\n{source}\ngave {found[:3]}"
