# Reviews

## 2027-01-09, of commit 91a0834

I rewrote about 170 hand-written scripts, ran each before and after, and compared the output, the exit code and the files left. They covered ways to load, cut sorts, calls, shared and changed values, and saving the log back. I also measured memory on 500,000 records, and tried scripts of up to 1,000 lines, a script cut short, an empty one, and an output that's a link to the script or is on a full disk.

The cut sorts from the last ticket gave no wrong answer beyond their known gaps, and took under 20 MB, with one exception that's listed for the owner. The command was quick and never panicked.

### Bugs, worst first
Each script below is rewritten with exit 0. Imports are left out. Unless it says otherwise, log.csv is:

    id,site,state,fuel,temp
    1,A,on,5,70
    2,A,off,nan,90
    3,B,on,4,80

and a script that shows no load begins with:

    with open("log.csv") as f:
        rows = list(csv.DictReader(f))

**1. A line that's skipped after the reader is made is no longer skipped. The report is wrong, and the log can be lost.** Put the line `Generator log` at the top of log.csv.

    with open("log.csv") as f:
        reader = csv.DictReader(f)
        next(f)
        rows = list(reader)
    print(len(rows), sum(1 for r in rows if r.get("state") == "on"))
    with open("kept.csv", "w") as out:
        for r in rows:
            if r.get("state") == "on":
                print(*r.values(), sep=",", file=out)
    os.replace("kept.csv", "log.csv")

- Right: it prints `3 2` and leaves two records in log.csv, as the original does (rules 1 and 8).
- Seen: it prints `4 0`, **leaves log.csv empty**, and exits with 0 and no warning.
- `reader = csv.reader(f)`, `next(f)`, `rows = list(reader)` on the plain log counts the header too: 4, not 3. The same goes for `f.readline()` in place of `next(f)`, and for a line that's skipped by a function or through a second reader. With `names = reader.fieldnames` and `names[0] = "ID"` there instead, the records keep the key `id`.

**2. A loop that moves files with `Path.replace` is merged, so it runs before the user is asked.** Have the files 2.txt and done/2.txt, with different contents, and answer `n`.

    print(len(rows), "readings")
    if input("Archive? ") != "y":
        sys.exit()
    for r in rows:
        if r["state"] == "off":
            Path(r["id"] + ".txt").replace("done/" + r["id"] + ".txt")

- Right: no file changes (rule 4).
- Seen: the loop shares pass 1 with `len(rows)`. 2.txt is moved, and **the old done/2.txt is lost**. The output is the same as the original's, so nothing shows it.
- Such a move can also be done twice. After `n = len(rows)` and `dest = Path("a.tmp").replace("a.txt")`, a count that uses `dest.name` makes the new script fail with FileNotFoundError.

**3. A load that sets a variable in a branch, or by `:=`, gives a script that can't run at all.**

    rows = []
    with open("log.csv") as f:
        for i, fields in enumerate(csv.reader(f)):
            if i == 0:
                header = fields
            else:
                rows.append(dict(zip(header, fields)))
    print(len(rows))

- Right: `3` (rule 1). README.md lists a loop that appends as a load.
- Seen: `NameError: name 'header' is not defined`, with exit 1.
- So it is with `rows = [s.split(",") for line in f if (s := line.strip())]`, with `if m := re.match(…): rows.append(m.groups())`, and with a value that's set by an `if` and an `elif`.

**4. The script's own change to a record is dropped, if the record came through a library.**

    by_site = sorted(rows, key=lambda r: r["site"])
    for site, group in itertools.groupby(by_site, key=lambda r: r["site"]):
        for r in group:
            if float(r["temp"]) > 75:
                r["state"] = "hot"
    print(sum(1 for r in rows if r["state"] == "hot"))

- Right: `2`, or a refusal, which README.md promises for a script that changes records after loading. The assumption that's printed is true here: `groupby` changes nothing.
- Seen: `0`, with exit 0.
- So it is for the five hottest records kept by `heapq.heappush` and then marked, and for records from `random.sample` or `functools.reduce`. It also happens with no library, in `def f(*rs): rs[0]["temp"] = 0` called as `f(*rows[:2])`.

**5. A record that has a NaN in any field is no longer equal to itself.**

    for r in rows:
        r["fuel"], r["temp"] = float(r["fuel"]), float(r["temp"])
    hottest = max(rows, key=lambda r: r["temp"])
    print(max(r["temp"] for r in rows if r != hottest))

- Right: `80.0`, the second hottest (rule 1). No key here is NaN, only a missing fuel reading.
- Seen: `90.0`, with exit 0.
- `r not in top`, for a top five, miscounts in the same way. It does so with no NaN if the records are of a `@dataclass(eq=False)`. And `r is not best` is accepted, and miscounts, if `best` came from `heapq.heappop`.

**6. A heap that holds the whole log isn't listed as held.** Use a log of 500,000 records.

    h = []
    for r in rows:
        heapq.heappush(h, (-float(r["temp"]), r["id"], r))
    print(h[0])

- Right: the explanation says that `h` is still held in memory (rule 6).
- Seen: it says "streams it in 1 pass", and lists nothing as held. The new script took 349 MB, and the original 351 MB.

**7. Moving the log with `Path.replace` is stopped after the last scan.**

    print(len(rows))
    Path("log.csv").replace("old.csv")

- Right: the log is moved. README.md says that this works after the last scan, and it isn't one of the exceptions in NOTES.md.
- Seen: exit 1, with "stopped before moving the log 'log.csv', since a scan of it may still be to come". None is.

**8. Rarer breaches of rule 1.**
- With `crews = {s: itertools.cycle("xyz") for s in "ABC"}`, two `Counter`s that each call `next(crews[r["site"]])` share a pass. On 2,500 records both gave other counts than in the original, with no warning.
- After `temps = [map(float, (r["temp"],)) for r in rows]`, printing `sum(sum(t) for t in temps)` twice gives 240.0 both times, and not 240.0 and 0. A filter of `lambda: r["id"]` also gives another total than the original's.
- If the records are of a `@dataclass(repr=False)`, even `len(rows)` on 2,500 of them stops with "the log changed while this script was reading it". It hadn't.

### Known gaps, for the owner to decide
README.md or NOTES.md names each of these. I tried them, and each could hurt a user.
- **A wrong report, with exit 0.** `operator.setitem(best, "temp", 0)` on a record is lost to later scans. So is an `append` to a record's list through a summary that has lists of its own.
- **A lost log.** A script that empties its log through `subprocess`, and then writes the records back, stops after the log is gone. The original kept every record.
- **A stop where the original worked.** A cut sort whose key calls an unlisted library, even a harmless one such as `cmath.sqrt`, exits with 1 at a NaN after the first thousand records. This is the open question in NOTES.md.
- **An answer where the original failed.** `sorted(…)[:1]` of `(number, record)` pairs, whose only tie is far apart, prints a result and not the TypeError.
- **A hang.** With `step = 0`, a `while t > 0: t -= step` in a loop below `print(1 / step)` was still running after a minute. The original fails at once.
- **A top five that still grows with the log.** `for s in "AB": print(top([r for r in rows if r["site"] == s]))`, where `top` returns a cut sort, took 122 MB on 500,000 records. Without the function it took 19 MB. The explanation does list the filter as held.
- **The log as the output.** `-o log.csv` writes over the log without asking, since only the script is protected. No document names this one.
