// Which scans the command lets share a pass, and which it makes wait.
import server/scenarios
import /src/main { expect_answer, expect_refusal }

test "a count waits for an average that's stored through a dict of pairs" with scenarios {
  expect_answer(
    """
      import csv, sys
      with open(sys.argv[1]) as f:
          rows = list(csv.DictReader(f))
      limits = \{"A": \{"max": 0}, "B": \{"max": 0}}
      average = sum(float(r["temp"]) for r in rows) / len(rows)
      pairs = sorted(limits.items())
      ordered = dict(pairs)
      for s in ordered.values():
          s["max"] = average
      print(sum(1 for r in rows if float(r["temp"]) > limits[r["site"]]["max"]))

      """,
    """
      The script loads `rows` on line 3, and has 3 scans of it. The rewrite streams it in 2 passes.

      Pass 1 is needed for the calculations that don't have to wait for others.
        line 5    sum             `sum(float(r["temp"]) for r in rows)`
        line 5    count           `len(rows)`

      Pass 2 is needed because the count on line 10 depends on `limits`, which line 9 sets or may change. That line can't be run early, and pass 1 can't wait, since the sum on line 5 comes first.
        line 10   count           `sum(1 for r in rows if float(r["temp"]) > limits[r["site"]][ ...`

      """,
  )
}

test "a while loop waits for a line that may end the script" with scenarios {
  expect_answer(
    """
      import csv, sys
      with open(sys.argv[1]) as f:
          rows = list(csv.DictReader(f))
      step = int(sys.argv[2])
      print(len(rows))
      if step <= 0:
          sys.exit("the step must be positive")
      n = 0
      for r in rows:
          t = int(r["temp"])
          while t > 70:
              t -= step
              n += 1
      print(n)

      """,
    """
      The script loads `rows` on line 3, and has 2 scans of it. The rewrite streams it in 2 passes.

      Pass 1 is needed for the calculations that don't have to wait for others.
        line 5    count           `len(rows)`

      Pass 2 is needed because the count on line 9 has a `while` loop, which has to wait in case line 7 ends the script. That line can't be run early, and pass 1 can't wait, since the count on line 5 comes first.
        line 9    count           `for r in rows: ...`

      """,
  )
}

test "a while loop costs no pass if the script can only end above its first scan" with scenarios {
  expect_answer(
    """
      import csv, sys
      with open(sys.argv[1]) as f:
          rows = list(csv.DictReader(f))
      step = int(sys.argv[2])
      if step <= 0:
          sys.exit("the step must be positive")
      print(len(rows))
      n = 0
      for r in rows:
          t = int(r["temp"])
          while t > 70:
              t -= step
              n += 1
      print(n)

      """,
    """
      The script loads `rows` on line 3, and has 2 scans of it. The rewrite streams it in 1 pass.

      Pass 1 is needed for the calculations that don't have to wait for others.
        line 7    count           `len(rows)`
        line 9    count           `for r in rows: ...`

      """,
  )
}

test "joining lists is planned like a sum" with scenarios {
  expect_answer(
    """
      import json, sys
      with open(sys.argv[1]) as f:
          rows = [json.loads(line) for line in f]
      alarms = \{}
      for r in rows:
          if r["site"] not in alarms:
              alarms[r["site"]] = r["alarms"]
          else:
              alarms[r["site"]] += r["alarms"]
      print(alarms)
      print(max(len(r["alarms"]) for r in rows))

      """,
    """
      The script loads `rows` on line 3, and has 2 scans of it. The rewrite streams it in 1 pass.

      Pass 1 is needed for the calculations that don't have to wait for others.
        line 5    grouped total   `for r in rows: ...`
        line 11   extreme         `max(len(r["alarms"]) for r in rows)`

      """,
  )
}

test "replacing part of a text or a date is merged" with scenarios {
  expect_answer(
    """
      import csv, sys
      from datetime import datetime
      with open(sys.argv[1]) as f:
          rows = list(csv.DictReader(f))
      def hour(r):
          return datetime.fromisoformat(r["time"]).replace(minute=0)
      print(max(hour(r) for r in rows))
      print(sum(float(r["temp"].replace(",", ".")) for r in rows))

      """,
    """
      The script loads `rows` on line 4, and has 2 scans of it. The rewrite streams it in 1 pass.

      Pass 1 is needed for the calculations that don't have to wait for others.
        line 7    extreme         `max(hour(r) for r in rows)`
        line 8    sum             `sum(float(r["temp"].replace(",", ".")) for r in rows)`

      """,
  )
}

test "a loop that moves files by replace has a pass to itself" with scenarios {
  expect_answer(
    """
      import csv, sys
      from pathlib import Path
      with open(sys.argv[1]) as f:
          rows = list(csv.DictReader(f))
      print(len(rows), "readings")
      if input("Archive? ") != "y":
          sys.exit()
      for r in rows:
          if r["state"] == "off":
              Path(r["id"]).replace("done/" + r["id"])

      """,
    """
      The script loads `rows` on line 4, and has 2 scans of it. The rewrite streams it in 2 passes.

      Pass 1 is needed for the calculations that don't have to wait for others.
        line 5    count           `len(rows)`

      Pass 2 is needed by itself, because `Path(r["id"]).replace("done/" + r["id"])` on line 10 has effects that aren't recognized.
        line 8    loop            `for r in rows: ...`

      """,
  )
}

test "a scan whose code an f-string prints is refused" with scenarios {
  expect_refusal(
    """
      import csv, sys
      with open(sys.argv[1]) as f:
          rows = list(csv.DictReader(f))
      print(f"\{len(rows)=}")

      """,
    "line 4: `len(rows)` is printed as code",
  )
}

test "a loop that hands records to a library has a pass to itself, and an assumption"
    with scenarios {
  expect_answer(
    """
      import csv, sys
      import alerts
      with open(sys.argv[1]) as f:
          rows = list(csv.DictReader(f))
      for r in rows:
          r["temp"] = float(r["temp"])
      print(max(r["temp"] for r in rows))
      for r in rows:
          alerts.send(r)

      """,
    """
      The script loads `rows` on line 4, and has 3 scans of it. The rewrite streams it in 2 passes.

      Pass 1 is needed for the calculations that don't have to wait for others.
        line 7    extreme         `max(r["temp"] for r in rows)`

      Pass 2 is needed by itself, because `alerts.send(r)` on line 9 has effects that aren't recognized.
        line 8    loop            `for r in rows: ...`

      Done to each record on its way, with no pass of its own:
        line 5: `for r in rows: ...`

      Assumed:
        line 9: `alerts.send(r)` doesn't change the records that it's given.

      """,
  )
}

test "a count that looks up a key in a defaultdict has a pass to itself" with scenarios {
  expect_answer(
    """
      import csv, sys
      from collections import defaultdict
      with open(sys.argv[1]) as f:
          rows = list(csv.DictReader(f))
      limits = defaultdict(int, A=80)
      print(len(rows))
      print(sum(1 for r in rows if int(r["temp"]) > limits[r["site"]]))

      """,
    """
      The script loads `rows` on line 4, and has 2 scans of it. The rewrite streams it in 2 passes.

      Pass 1 is needed for the calculations that don't have to wait for others.
        line 6    count           `len(rows)`

      Pass 2 is needed by itself, because `limits[r["site"]]` on line 7 may add a key to a defaultdict.
        line 7    count           `sum(1 for r in rows if int(r["temp"]) > limits[r["site"]])`

      """,
  )
}
