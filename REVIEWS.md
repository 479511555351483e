# Reviews

Since these were written, bugs 1 to 4 and 7 of the first review have been mended, and so have bugs 1 and 2 of the second, and the false refusal for `col` in its bug 8. So have the gaps about a cut sort that stops, `operator.setitem`, an `append` through a summary, and a method that changes `rows[0]`. The rest are open.

## 2027-01-09, of commit 91a0834

I rewrote about 170 hand-written scripts, ran each before and after, and compared the output, the exit code and the files left. They covered ways to load, cut sorts, calls, shared and changed values, and saving the log back. I also measured memory on 500,000 records, and tried scripts of up to 1,000 lines, a script cut short, an empty one, and an output that's a link to the script or is on a full disk.

The cut sorts from the last ticket gave no wrong answer beyond their known gaps, and took under 20 MB, with one exception that's listed for the owner. The command was quick and never panicked.

### Bugs, worst first
Each script below is rewritten with exit 0. Imports are left out. Unless it says otherwise, log.csv is:

    id,site,state,fuel,temp
    1,A,on,5,70
    2,A,off,nan,90
    3,B,on,4,80

and a script that shows no load begins with:

    with open("log.csv") as f:
        rows = list(csv.DictReader(f))

**1. A line that's skipped after the reader is made is no longer skipped. The report is wrong, and the log can be lost.** Put the line `Generator log` at the top of log.csv.

    with open("log.csv") as f:
        reader = csv.DictReader(f)
        next(f)
        rows = list(reader)
    print(len(rows), sum(1 for r in rows if r.get("state") == "on"))
    with open("kept.csv", "w") as out:
        for r in rows:
            if r.get("state") == "on":
                print(*r.values(), sep=",", file=out)
    os.replace("kept.csv", "log.csv")

- Right: it prints `3 2` and leaves two records in log.csv, as the original does (rules 1 and 8).
- Seen: it prints `4 0`, **leaves log.csv empty**, and exits with 0 and no warning.
- `reader = csv.reader(f)`, `next(f)`, `rows = list(reader)` on the plain log counts the header too: 4, not 3. The same goes for `f.readline()` in place of `next(f)`, and for a line that's skipped by a function or through a second reader. With `names = reader.fieldnames` and `names[0] = "ID"` there instead, the records keep the key `id`.

**2. A loop that moves files with `Path.replace` is merged, so it runs before the user is asked.** Have the files 2.txt and done/2.txt, with different contents, and answer `n`.

    print(len(rows), "readings")
    if input("Archive? ") != "y":
        sys.exit()
    for r in rows:
        if r["state"] == "off":
            Path(r["id"] + ".txt").replace("done/" + r["id"] + ".txt")

- Right: no file changes (rule 4).
- Seen: the loop shares pass 1 with `len(rows)`. 2.txt is moved, and **the old done/2.txt is lost**. The output is the same as the original's, so nothing shows it.
- Such a move can also be done twice. After `n = len(rows)` and `dest = Path("a.tmp").replace("a.txt")`, a count that uses `dest.name` makes the new script fail with FileNotFoundError.

**3. A load that sets a variable in a branch, or by `:=`, gives a script that can't run at all.**

    rows = []
    with open("log.csv") as f:
        for i, fields in enumerate(csv.reader(f)):
            if i == 0:
                header = fields
            else:
                rows.append(dict(zip(header, fields)))
    print(len(rows))

- Right: `3` (rule 1). README.md lists a loop that appends as a load.
- Seen: `NameError: name 'header' is not defined`, with exit 1.
- So it is with `rows = [s.split(",") for line in f if (s := line.strip())]`, with `if m := re.match(…): rows.append(m.groups())`, and with a value that's set by an `if` and an `elif`.

**4. The script's own change to a record is dropped, if the record came through a library.**

    by_site = sorted(rows, key=lambda r: r["site"])
    for site, group in itertools.groupby(by_site, key=lambda r: r["site"]):
        for r in group:
            if float(r["temp"]) > 75:
                r["state"] = "hot"
    print(sum(1 for r in rows if r["state"] == "hot"))

- Right: `2`, or a refusal, which README.md promises for a script that changes records after loading. The assumption that's printed is true here: `groupby` changes nothing.
- Seen: `0`, with exit 0.
- So it is for the five hottest records kept by `heapq.heappush` and then marked, and for records from `random.sample` or `functools.reduce`. It also happens with no library, in `def f(*rs): rs[0]["temp"] = 0` called as `f(*rows[:2])`.

**5. A record that has a NaN in any field is no longer equal to itself.**

    for r in rows:
        r["fuel"], r["temp"] = float(r["fuel"]), float(r["temp"])
    hottest = max(rows, key=lambda r: r["temp"])
    print(max(r["temp"] for r in rows if r != hottest))

- Right: `80.0`, the second hottest (rule 1). No key here is NaN, only a missing fuel reading.
- Seen: `90.0`, with exit 0.
- `r not in top`, for a top five, miscounts in the same way. It does so with no NaN if the records are of a `@dataclass(eq=False)`. And `r is not best` is accepted, and miscounts, if `best` came from `heapq.heappop`.

**6. A heap that holds the whole log isn't listed as held.** Use a log of 500,000 records.

    h = []
    for r in rows:
        heapq.heappush(h, (-float(r["temp"]), r["id"], r))
    print(h[0])

- Right: the explanation says that `h` is still held in memory (rule 6).
- Seen: it says "streams it in 1 pass", and lists nothing as held. The new script took 349 MB, and the original 351 MB.

**7. Moving the log with `Path.replace` is stopped after the last scan.**

    print(len(rows))
    Path("log.csv").replace("old.csv")

- Right: the log is moved. README.md says that this works after the last scan, and it isn't one of the exceptions in NOTES.md.
- Seen: exit 1, with "stopped before moving the log 'log.csv', since a scan of it may still be to come". None is.

**8. Rarer breaches of rule 1.**
- With `crews = {s: itertools.cycle("xyz") for s in "ABC"}`, two `Counter`s that each call `next(crews[r["site"]])` share a pass. On 2,500 records both gave other counts than in the original, with no warning.
- After `temps = [map(float, (r["temp"],)) for r in rows]`, printing `sum(sum(t) for t in temps)` twice gives 240.0 both times, and not 240.0 and 0. A filter of `lambda: r["id"]` also gives another total than the original's.
- If the records are of a `@dataclass(repr=False)`, even `len(rows)` on 2,500 of them stops with "the log changed while this script was reading it". It hadn't.

### Known gaps, for the owner to decide
README.md or NOTES.md names each of these. I tried them, and each could hurt a user.
- **A wrong report, with exit 0.** `operator.setitem(best, "temp", 0)` on a record is lost to later scans. So is an `append` to a record's list through a summary that has lists of its own.
- **A lost log.** A script that empties its log through `subprocess`, and then writes the records back, stops after the log is gone. The original kept every record.
- **A stop where the original worked.** A cut sort whose key calls an unlisted library, even a harmless one such as `cmath.sqrt`, exits with 1 at a NaN after the first thousand records. This is the open question in NOTES.md.
- **An answer where the original failed.** `sorted(…)[:1]` of `(number, record)` pairs, whose only tie is far apart, prints a result and not the TypeError.
- **A hang.** With `step = 0`, a `while t > 0: t -= step` in a loop below `print(1 / step)` was still running after a minute. The original fails at once.
- **A top five that still grows with the log.** `for s in "AB": print(top([r for r in rows if r["site"] == s]))`, where `top` returns a cut sort, took 122 MB on 500,000 records. Without the function it took 19 MB. The explanation does list the filter as held.
- **The log as the output.** `-o log.csv` writes over the log without asking, since only the script is protected. No document names this one.

## 2027-01-09, a second review, of commit a5f6ef9

The code is the same as in the review above, so I looked elsewhere. I rewrote about 290 more scripts, and compared the output, the exit code and the files left. They covered work on a header, ways to reach a dict of totals, lines that a calculation repeats, comments and f-strings, loads in methods, generators and loops over files, and library calls that are given the list. I compared time and memory with the original's on 500,000 records. I also tried a script with 1,801 scans, one with a table of 5,000 lines, CRLF and form feeds, and rewriting a rewrite. Those last ones gave no trouble.

### Bugs, worst first
Imports are left out, and a script that shows no load begins as in the review above. Each is rewritten with exit 0, unless it says otherwise. log.csv is:

    id,site,state,fuel,temp
    1,A,on,5,70
    2,A,off,3,90
    3,B,on,4,80

**1. Tidying the header before the load is ignored. The report is wrong, and the log can be lost.**

    with open("log.csv") as f:
        reader = csv.reader(f)
        header = next(reader)
        header = [h.upper() for h in header]
        rows = [dict(zip(header, r)) for r in reader]
    keep = [r for r in rows if r.get("STATE") == "on"]
    print(len(rows), len(keep))
    with open("kept.csv", "w") as out:
        writer = csv.DictWriter(out, header)
        writer.writeheader()
        writer.writerows(keep)
    os.replace("kept.csv", "log.csv")

- Right: it prints `3 2` and leaves two records in log.csv, as the original does (rules 1 and 8).
- Seen: it prints `3 0`, **leaves only the header in log.csv**, and exits with 0 and no warning.
- Unlike in bug 1 above, the ignored line doesn't touch the file or the reader. So it is with `header[0] = "ID"`, and with `header = f.readline()` and then `header = header.strip().split(",")`, which makes single letters the keys. After `i = next(reader).index("temp")` and `i -= 1`, the wrong column is added up: 240.0, not 12.0.

**2. A count shares a pass with the average that it needs.**

    limits = {"A": {"max": 0}, "B": {"max": 0}}
    average = sum(float(r["temp"]) for r in rows) / len(rows)
    pairs = sorted(limits.items())
    ordered = dict(pairs)
    for s in ordered.values():
        s["max"] = average
    print(sum(1 for r in rows if float(r["temp"]) > limits[r["site"]]["max"]))

- Right: `1`, in two passes. SPEC.md says that a calculation never shares a pass with one whose final result it needs (rule 3).
- Seen: `3`, in one pass, with exit 0 and no warning.
- So it is if `ordered` is `OrderedDict(sorted(limits.items()))` or `defaultdict(dict, limits)`, or is filled by `ordered.update(limits.items())`. With `dict(sorted(limits.items()))` the answer is right.
- A change to a record is lost in the same way. After `by_id = OrderedDict((r["id"], r) for r in rows)` and `by_id["1"]["state"] = "off"`, a count of the records that are on gives 2, not 1.

**3. A "nothing found" value isn't recognized afterwards, so the report raises a false alarm.**

    print(len(rows))
    start = {"id": "none", "temp": "120"}
    best = start
    for r in rows:
        if float(r["temp"]) > float(best["temp"]):
            best = r
    print("OK" if best is start else "ALARM")

- Right: `OK` (rule 1), or a refusal. No record is hotter than 120.
- Seen: `ALARM`, with exit 0.
- So it is inside a function, and for `max(…, default=NONE) is NONE`, if `NONE` is a dict or a dataclass that's made after the first scan. With `Top = namedtuple("Top", "t")` there, `isinstance(max(Top(r["temp"]) for r in rows), Top)` is False, and `case Top(t)` doesn't match.

**4. A slow check that's turned off is run anyway.** Use 500,000 records with different ids, and give no option.

    print(len(rows), "readings")
    if "--check" in sys.argv:
        ids = []
        for r in rows:
            if r["id"] not in ids:
                ids.append(r["id"])
        print(len(ids), "distinct")

- Right: one line, in seconds. The original took 1.9 s. README.md only warns of this for a `while` loop.
- Seen: it was still running when I stopped it after **five minutes**.
- An option that's off costs memory too. With `for r in sorted(rows, key=…): print(r)` under the `if`, the new script took 241 MB just to print the count.

**5. Records that refer to other data make the new script very slow, or crash it.**

    curves = {s: [i * 1.01 for i in range(1000)] for s in "ABC"}
    with open("log.csv") as f:
        rows = [(r, curves[r["site"]]) for r in csv.DictReader(f)]
    print(sum(curve[int(r["temp"])] for r, curve in rows))

- Right: one pass over 500,000 records takes seconds. The original took 3.9 s.
- Seen: the same total, after **248 s**.
- If the loop that loads does `r["prev"] = prev`, `rows.append(r)` and `prev = r`, a count over 2,500 records fails with RecursionError. The original works (rule 1).

**6. A comment can make the command panic, or give a script that can't run.**

    print("Log report\n"
          # f"Count: {len(rows)}\n"
          f"Readings: {len(rows)}")

- Right: a script that prints two lines.
- Seen: exit 101, with `Panic at src/rewrite.stet:31 "the rewrite doesn't have the passes that were planned"`. So it is if a plain string before the f-string has `{len(rows)}` in it.
- In a function that's given `rows`, with `n = len(rows)` and `{n}` in both places, the command exits with 0, and the new script fails with NameError.
- These panic with "the rewrite isn't valid Python": `rows = (  # all of them` with `list(csv.DictReader(f)))` on the next line, a loader's `return (` with a comment above its list, and a comment that has a `[` inside the brackets of `rows[0]` or `rows[1:]`.

**7. The new script can need four times the memory of the original.** Use 500,000 records.

    by = {}
    for col in ["id", "site", "state", "fuel", "temp"]:
        by[col] = sorted(rows, key=lambda r: r[col])

- Right: no more than the original's 260 MB, or a refusal or a warning. The user came here because memory ran out.
- Seen: **1,118 MB**. The explanation lists the sort as "still held", but doesn't say that it's now worse than before. Two named sorts in different passes took 417 MB, against 294 MB.

**8. Rarer faults.**
- These stop with "the log changed while this script was reading it", though the original works and no file that it loaded has changed: a script that loads `sys.argv[1]` and then does `del sys.argv[1]`; one whose load skips a missing first file, which it then makes; and 2,500 records that are each a `defaultdict(lambda: "", r)`.
- `operator.itemgetter(0, -1)` is accepted on the log or a filter, and so is a filter as the field names of a `csv.DictReader`. The new scripts fail with TypeError.
- A function that's written out fails with NameError if a variable has a letter that Python normalizes, as in `ﬁrst`.
- Two refusals give a false cause (rule 10). `col = {h: i for i, h in enumerate(header)}`, between `header = next(reader)` and a load that uses `col`, gets "this changes `col`, which loading needs again", though `col` is only set once. `max = max(float(r["temp"]) for r in rows)` gets "needs `rows` as a real list".

### Known gaps, for the owner to decide
README.md or NOTES.md names each of these, and the review above doesn't. I tried them, and each could hurt a user.
- **The wrong file is streamed.** A script scanned a table of 7 lines three times, and a log of 500,000 records twice. The table was streamed, with exit 0, and the log still took 236 MB. The explanation doesn't mention the log at all.
- **Lines are added twice.** A script loads its log as UTF-8, appends a line to a file for each record, and tries again as Latin-1 on UnicodeDecodeError. With a bad byte in record 2,501, the new script appended the first 2,000 twice, and exited with 0.
- **A wrong report, with exit 0.** If a method of the script's own class changes `rows[0]`, a later sum doesn't see the change.
- **Success where the original failed.** If a filter divides by zero, and nothing scans it, the new script prints its report and exits with 0.
- **Much slower.** A count inside a loop over 50 values took 7 s on 500,000 records. The new script was still running after a minute.
- **More memory, and not listed.** Sets of a field or two that share a pass are all held at once. A median and six lines like `print(len({(r["id"], r["site"]) for r in rows}))` took 397 MB, against the original's 294 MB. Only the median is listed as held.
