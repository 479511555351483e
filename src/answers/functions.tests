// What the command says of scans in the script's own functions.
import server/scenarios
import /src/main { expect_answer, expect_refusal }

test "the scans in a function share passes with other calls'" with scenarios {
  expect_answer(
    """
      import csv, sys
      def average(rows, column):
          return sum(float(r[column]) for r in rows) / len(rows)
      def above(rows, column, limit):
          return len([r for r in rows if float(r[column]) > limit])
      with open(sys.argv[1]) as f:
          rows = list(csv.DictReader(f))
      usual = average(rows, "temp")
      print(above(rows, "temp", usual))
      print(average(rows, "volts"))

      """,
    """
      The script loads `rows` on line 7, and has 5 scans of it. The rewrite streams it in 2 passes.

      Pass 1 is needed for the calculations that don't have to wait for others.
        line 3    sum             `sum(float(r[column]) for r in rows)` in `average(rows, "temp")` on line 8
        line 3    count           `len(rows)` in `average(rows, "temp")` on line 8
        line 3    sum             `sum(float(r[column]) for r in rows)` in `average(rows, "volts")` on line 10
        line 3    count           `len(rows)` in `average(rows, "volts")` on line 10

      Pass 2 is needed because the count on line 5 uses `limit`, which needs the final result of the sum on line 3, from pass 1.
        line 5    count           `len([r for r in rows if float(r[column]) > limit])` in `above(rows, "temp", usual)` on line 9

      """,
  )
}

test "the scans in nested calls share passes, and their filters are streamed" with scenarios {
  expect_answer(
    """
      import csv, sys
      def hottest(readings):
          return max(float(r["temp"]) for r in readings)
      def report(log):
          on = [r for r in log if r["state"] == "on"]
          print(len(on), hottest(on))
          for r in log:
              if r["state"] == "fault":
                  print("Fault at", r["id"])
      with open(sys.argv[1]) as f:
          rows = list(csv.DictReader(f))
      report(rows)
      print(hottest(rows))

      """,
    """
      The script loads `rows` on line 11, and has 5 scans of it. The rewrite streams it in 2 passes.

      Pass 1 is needed for the calculations that don't have to wait for others.
        line 6    count           `len(on)` in `report(rows)` on line 12
        line 3    extreme         `max(float(r["temp"]) for r in readings)` in `hottest(on)` on line 6 in `report(rows)` on line 12
        line 3    extreme         `max(float(r["temp"]) for r in readings)` in `hottest(rows)` on line 13

      Pass 2 is needed by itself, because `print("Fault at", r["id"])` on line 9 has effects that aren't recognized.
        line 7    loop            `for r in log: ...` in `report(rows)` on line 12

      Done to each record on its way, with no pass of its own:
        line 5: `on` in `report(rows)` on line 12

      """,
  )
}

test "a function can use the log by name" with scenarios {
  expect_answer(
    """
      import csv, sys
      with open(sys.argv[1]) as f:
          rows = list(csv.DictReader(f))
      def count(state):
          return sum(1 for r in rows if r["state"] == state)
      print(count("on"))
      print(count("fault") / len(rows))

      """,
    """
      The script loads `rows` on line 3, and has 3 scans of it. The rewrite streams it in 1 pass.

      Pass 1 is needed for the calculations that don't have to wait for others.
        line 5    count           `sum(1 for r in rows if r["state"] == state)` in `count("on")` on line 6
        line 5    count           `sum(1 for r in rows if r["state"] == state)` in `count("fault")` on line 7
        line 7    count           `len(rows)`

      """,
  )
}

test "a call with another list isn't a scan" with scenarios {
  expect_answer(
    """
      import csv, sys
      def fuel(records):
          return sum(float(r["fuel"]) for r in records)
      rated = [\{"fuel": "2.5"}, \{"fuel": "4"}]
      with open(sys.argv[1]) as f:
          rows = list(csv.DictReader(f))
      limit = fuel(rated)
      print(fuel(rows))
      print(sum(1 for r in rows if float(r["fuel"]) > limit))

      """,
    """
      The script loads `rows` on line 6, and has 2 scans of it. The rewrite streams it in 1 pass.

      Pass 1 is needed for the calculations that don't have to wait for others.
        line 3    sum             `sum(float(r["fuel"]) for r in records)` in `fuel(rows)` on line 8
        line 9    count           `sum(1 for r in rows if float(r["fuel"]) > limit)`

      """,
  )
}

test "a call in a loop reads the log by itself, and says why" with scenarios {
  expect_answer(
    """
      import csv, sys
      def total(rows, column):
          return sum(float(r[column]) for r in rows)
      with open(sys.argv[1]) as f:
          rows = list(csv.DictReader(f))
      print(total(rows, "fuel"), len(rows))
      for column in sys.argv[2:]:
          print(column, total(rows, column))

      """,
    """
      The script loads `rows` on line 5, and has 3 scans of it. The rewrite streams it in 2 passes, not counting repeats.

      Pass 1 is needed for the calculations that don't have to wait for others.
        line 3    sum             `sum(float(r[column]) for r in rows)` in `total(rows, "fuel")` on line 6
        line 6    count           `len(rows)`

      Pass 2 is needed by itself, perhaps many times, because it's called each time around line 7, and each of its scans reads the log.
        line 8    function call   `total(rows, column)`

      """,
  )
}

test "a function that needs a real list is refused at its own line" with scenarios {
  expect_refusal(
    """
      import csv, sys
      def middle(rows):
          rows.sort(key=lambda r: float(r["temp"]))
          return rows[len(rows) // 2]
      with open(sys.argv[1]) as f:
          rows = list(csv.DictReader(f))
      print(middle(rows))

      """,
    "line 3: `rows.sort(",
  )
}

test "a function that returns a filter makes one" with scenarios {
  expect_answer(
    """
      import csv, sys
      def only(readings, state="on"):
          return [r for r in readings if r["state"] == state]
      with open(sys.argv[1]) as f:
          rows = list(csv.DictReader(f))
      running = only(rows)
      faults = only(state="fault", readings=rows)
      print(len(running), len(faults))
      print(sum(float(r["fuel"]) for r in running))

      """,
    """
      The script loads `rows` on line 5, and has 5 scans of it. The rewrite streams it in 1 pass.

      Pass 1 is needed for the calculations that don't have to wait for others.
        line 8    count           `len(running)`
        line 8    count           `len(faults)`
        line 9    sum             `sum(float(r["fuel"]) for r in running)`

      Done to each record on its way, with no pass of its own:
        line 6: `running`
        line 7: `faults`

      """,
  )
}

test "a filter that's returned by name is streamed" with scenarios {
  expect_answer(
    """
      import csv, sys
      with open(sys.argv[1]) as f:
          rows = list(csv.DictReader(f))
      def running(rows):
          if not rows:
              return []
          on = [r for r in rows if r["state"] == "on"]
          return on
      on = running(rows)
      print(len(on))

      """,
    """
      The script loads `rows` on line 3, and has 3 scans of it. The rewrite streams it in 1 pass.

      Pass 1 is needed for the calculations that don't have to wait for others.
        line 5    count           `rows` in `running(rows)` on line 9
        line 10   count           `len(on)`

      Done to each record on its way, with no pass of its own:
        line 9: `on`

      """,
  )
}

test "an early return costs no pass" with scenarios {
  expect_answer(
    """
      import csv, sys
      def fuel_by_site(rows):
          if not rows:
              return None
          totals = \{}
          for r in rows:
              totals[r["site"]] = totals.get(r["site"], 0) + float(r["fuel"])
          return totals
      with open(sys.argv[1]) as f:
          rows = list(csv.DictReader(f))
      print(fuel_by_site(rows))
      print(min(float(r["volts"]) for r in rows))

      """,
    """
      The script loads `rows` on line 10, and has 3 scans of it. The rewrite streams it in 1 pass.

      Pass 1 is needed for the calculations that don't have to wait for others.
        line 3    count           `rows` in `fuel_by_site(rows)` on line 11
        line 6    grouped total   `for r in rows: ...` in `fuel_by_site(rows)` on line 11
        line 12   extreme         `min(float(r["volts"]) for r in rows)`

      """,
  )
}
