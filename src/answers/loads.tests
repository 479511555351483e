// What the command says of each way to load a log.
import server/scenarios
import /src/main { expect_answer, expect_refusal }

test "a load whose header is tidied first is streamed" with scenarios {
  expect_answer(
    """
      import csv, os, sys
      with open(sys.argv[1]) as f:
          reader = csv.reader(f)
          header = next(reader)
          header = [h.upper() for h in header]
          rows = [dict(zip(header, r)) for r in reader]
      keep = [r for r in rows if r.get("STATE") == "on"]
      print(len(rows), len(keep))
      with open("kept.csv", "w") as out:
          writer = csv.DictWriter(out, header)
          writer.writeheader()
          for r in keep:
              writer.writerow(r)
      os.replace("kept.csv", sys.argv[1])

      """,
    """
      The script loads `rows` on line 6, and has 4 scans of it. The rewrite streams it in 2 passes.

      Pass 1 is needed for the calculations that don't have to wait for others.
        line 8    count           `len(rows)`
        line 8    count           `len(keep)`

      Pass 2 is needed by itself, because `writer.writerow(r)` on line 13 has effects that aren't recognized.
        line 12   loop            `for r in keep: ...`

      Done to each record on its way, with no pass of its own:
        line 7: `keep`

      """,
  )
}

test "a load that skips a line after making its reader is streamed" with scenarios {
  expect_answer(
    """
      import csv, sys
      with open(sys.argv[1]) as f:
          reader = csv.reader(f)
          next(f)
          rows = list(reader)
      print(len(rows))

      """,
    """
      The script loads `rows` on line 5, and has 1 scan of it. The rewrite streams it in 1 pass.

      Pass 1 is needed for the calculations that don't have to wait for others.
        line 6    count           `len(rows)`

      """,
  )
}

test "a load that sets a variable by := is streamed" with scenarios {
  expect_answer(
    """
      import re, sys
      rows = []
      with open(sys.argv[1]) as f:
          for line in f:
              if m := re.match(r"(\\d+),(\\w+)", line):
                  rows.append(m.groups())
      print(len(rows))

      """,
    """
      The script loads `rows` on line 2, and has 1 scan of it. The rewrite streams it in 1 pass.

      Pass 1 is needed for the calculations that don't have to wait for others.
        line 7    count           `len(rows)`

      """,
  )
}

test "a load inside a try is streamed, if its handlers are for a missing log" with scenarios {
  expect_answer(
    """
      import csv, sys
      try:
          with open(sys.argv[1]) as f:
              rows = list(csv.DictReader(f))
      except FileNotFoundError:
          sys.exit("no log")
      print(len(rows), max(float(r["temp"]) for r in rows))

      """,
    """
      The script loads `rows` on line 4, and has 2 scans of it. The rewrite streams it in 1 pass.

      Pass 1 is needed for the calculations that don't have to wait for others.
        line 7    count           `len(rows)`
        line 7    extreme         `max(float(r["temp"]) for r in rows)`

      """,
  )
}

test "a load inside a try that catches a bad record is refused for that" with scenarios {
  expect_refusal(
    """
      import csv, sys
      try:
          with open(sys.argv[1]) as f:
              temps = [float(r["temp"]) for r in csv.DictReader(f)]
      except ValueError:
          print("bad log")
          sys.exit(3)
      print(len(temps), max(temps))

      """,
    "line 2: `temps` is loaded inside this `try`",
  )
}

test "a load from standard input is refused" with scenarios {
  expect_refusal(
    """
      import csv, sys
      rows = list(csv.DictReader(sys.stdin))
      print(len(rows))

      """,
    "line 2: standard input can't be read a second time",
  )
}

test "a line that prints the log's first line above the load is refused" with scenarios {
  expect_refusal(
    """
      import csv, sys
      with open(sys.argv[1]) as f:
          print(next(f))
          rows = list(csv.DictReader(f))
      print(len(rows))

      """,
    "loading is repeated for each pass, but `print(next(f))` on line 3",
  )
}
