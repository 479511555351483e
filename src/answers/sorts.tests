// What the command says of a sort that's cut, such as a top five.
import server/scenarios
import /src/main { expect_answer }

test "the top five of a sorted log share a pass" with scenarios {
  expect_answer(
    """
      import csv, sys
      def temp(r):
          return float(r["temp"])
      with open(sys.argv[1]) as f:
          rows = list(csv.DictReader(f))
      print(len(rows), "readings")
      for r in sorted(rows, key=temp, reverse=True)[:5]:
          print(r["id"], r["temp"])

      """,
    """
      The script loads `rows` on line 5, and has 2 scans of it. The rewrite streams it in 1 pass.

      Pass 1 is needed for the calculations that don't have to wait for others.
        line 6    count           `len(rows)`
        line 7    extreme         `sorted(rows, key=temp, reverse=True)[:5]`

      """,
  )
}

test "the last few of a sorted filter and the first few of a sorted generator share a pass"
    with scenarios {
  expect_answer(
    """
      import csv, sys
      def temp(r):
          return float(r["temp"])
      with open(sys.argv[1]) as f:
          rows = list(csv.DictReader(f))
      running = [r for r in rows if r["state"] == "on"]
      print(sorted(running, key=temp)[-3:])
      print(sorted(float(r["volts"]) for r in rows)[:3])

      """,
    """
      The script loads `rows` on line 5, and has 3 scans of it. The rewrite streams it in 1 pass.

      Pass 1 is needed for the calculations that don't have to wait for others.
        line 7    extreme         `sorted(running, key=temp)[-3:]`
        line 8    extreme         `sorted(float(r["volts"]) for r in rows)[:3]`

      Done to each record on its way, with no pass of its own:
        line 6: `running`

      """,
  )
}

test "a sort's last item is waited for as a maximum is" with scenarios {
  expect_answer(
    """
      import csv, sys
      def temp(r):
          return float(r["temp"])
      with open(sys.argv[1]) as f:
          rows = list(csv.DictReader(f))
      coolest = sorted(rows, key=temp)[0]
      peak = sorted([temp(r) for r in rows])[-1]
      print(coolest["id"], sum(1 for r in rows if temp(r) > peak - 5))

      """,
    """
      The script loads `rows` on line 5, and has 3 scans of it. The rewrite streams it in 2 passes.

      Pass 1 is needed for the calculations that don't have to wait for others.
        line 6    extreme         `sorted(rows, key=temp)[0]`
        line 7    extreme         `sorted([temp(r) for r in rows])[-1]`

      Pass 2 is needed because the count on line 8 uses `peak`, which needs the final result of the extreme on line 7, from pass 1.
        line 8    count           `sum(1 for r in rows if temp(r) > peak - 5)`

      """,
  )
}

test "a function's sort is cut by each call's own number" with scenarios {
  expect_answer(
    """
      import csv, sys
      def temp(r):
          return float(r["temp"])
      with open(sys.argv[1]) as f:
          rows = list(csv.DictReader(f))
      def hottest(rows, n=5):
          return sorted(rows, key=temp, reverse=True)[:n]
      print(hottest(rows))
      print(hottest(rows, 10))

      """,
    """
      The script loads `rows` on line 5, and has 2 scans of it. The rewrite streams it in 1 pass.

      Pass 1 is needed for the calculations that don't have to wait for others.
        line 7    extreme         `sorted(rows, key=temp, reverse=True)[:n]` in `hottest(rows)` on line 8
        line 7    extreme         `sorted(rows, key=temp, reverse=True)[:n]` in `hottest(rows, 10)` on line 9

      """,
  )
}

test "a sorted list that's given a name is still held" with scenarios {
  expect_answer(
    """
      import csv, sys
      def temp(r):
          return float(r["temp"])
      with open(sys.argv[1]) as f:
          rows = list(csv.DictReader(f))
      ranked = sorted(rows, key=temp)
      print(ranked[:3], ranked[len(ranked) // 2])

      """,
    """
      The script loads `rows` on line 5, and has 1 scan of it. The rewrite streams it in 1 pass.

      Pass 1 is needed for the calculations that don't have to wait for others.
        line 6    list            `sorted(rows, key=temp)`

      Still held in memory:
        line 6: `sorted(rows, key=temp)` keeps every item that it's given.

      """,
  )
}

test "a sorted list that's cut by [10:] is still held" with scenarios {
  expect_answer(
    """
      import csv, sys
      def temp(r):
          return float(r["temp"])
      with open(sys.argv[1]) as f:
          rows = list(csv.DictReader(f))
      print(sorted(rows, key=temp)[10:])

      """,
    """
      The script loads `rows` on line 5, and has 1 scan of it. The rewrite streams it in 1 pass.

      Pass 1 is needed for the calculations that don't have to wait for others.
        line 6    list            `sorted(rows, key=temp)`

      Still held in memory:
        line 6: `sorted(rows, key=temp)` keeps every item that it's given.

      """,
  )
}

test "a cut sort whose key has effects is held" with scenarios {
  expect_answer(
    """
      import csv, logging, sys
      def temp(r):
          logging.debug("reading %s", r["id"])
          return float(r["temp"])
      with open(sys.argv[1]) as f:
          rows = list(csv.DictReader(f))
      print(sorted(rows, key=temp, reverse=True)[:5])

      """,
    """
      The script loads `rows` on line 6, and has 1 scan of it. The rewrite streams it in 1 pass.

      Pass 1 is needed by itself, because `logging.debug("reading %s", r["id"])` on line 3 has effects that aren't recognized.
        line 7    list            `sorted(rows, key=temp, reverse=True)`

      Still held in memory:
        line 7: `sorted(rows, key=temp, reverse=True)` keeps every item that it's given.

      """,
  )
}
