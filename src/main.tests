// These tests run the real main on a simulated machine. The scripts in test/ run what it writes.
import server/scenarios { CommandResult, check_all_or_nothing, read_file, run_command, write_file }

const report = "rows = [float(line) for line in open('log')]\nprint(sum(rows) / len(rows))\n"

fn with_tool(scene: fn()) {
  scenarios.run(main, autostart: false, files: [("report.py", report)], scene)
}

fn failure(exit_code: u8, message: Str) -> CommandResult {
  CommandResult { exit_code, stderr: "single-pass: {message}\n" }
}

test "the new script is printed or saved" with scenarios {
  with_tool(() => {
    printed = run_command("report.py")
    expect printed.stderr.contains("has 2 scans of it. The rewrite streams it in 1 pass.")
    expect printed.stdout.contains("rows = _log = _Log(_read_rows, _guard)\n")
    expect run_command("report.py -o new.py") == CommandResult { stdout: printed.stderr }
    expect read_file("new.py") == printed.stdout
  })
}

test "the original is never overwritten" with scenarios {
  with_tool(() => {
    expect run_command("report.py -o ./report.py")
      == failure(2, "./report.py is the script itself, so choose another name")
    expect read_file("report.py") == report
  })
}

test "nothing is written for a script that can't be read or streamed" with scenarios {
  with_tool(() => {
    write_file("broken.py", "x = (")
    write_file("plain.py", "print(1)")
    write_file("sorts.py", "{report}rows.sort()")
    expect run_command("x.py -o new.py") == failure(2, "\"x.py\": no such file or folder")
    expect run_command("broken.py -o new.py")
      == failure(2, "broken.py isn't valid Python: line 1: '(' was never closed")
    expect run_command("plain.py -o new.py") == failure(
      1,
      "plain.py can't be streamed: no code that loads a file into a list was recognized",
    )
    expect run_command("sorts.py -o new.py")
      == failure(1, "sorts.py can't be streamed: line 3: `rows.sort()` needs `rows` as a real list")
    expect read_file("new.py") is none
    expect run_command("report.py -o no/new.py").exit_code == 3
  })
}

test "whatever fails, the output is whole or absent" with scenarios {
  set_time_limit(120s)
  with_tool(() => check_all_or_nothing("report.py -o new.py"))
}

fn expect_answer(script: Str, explanation: Str) {
  with_tool(() => {
    write_file("report.py", script)
    expect run_command("report.py -o new.py") == CommandResult { stdout: explanation }
  })
}

test "a script that saves its log back is planned as usual" with scenarios {
  expect_answer(
    """
      import sys
      with open(sys.argv[1]) as f:
          lines = f.readlines()
      print(len(lines))
      with open(sys.argv[1], "w") as f:
          for line in lines:
              if ",off," not in line:
                  f.write(line)

      """,
    """
      The script loads `lines` on line 3, and has 2 scans of it. The rewrite streams it in 2 passes.

      Pass 1 is needed for the calculations that don't have to wait for others.
        line 4    count           `len(lines)`

      Pass 2 is needed by itself, because `f.write(line)` on line 8 has effects that aren't recognized.
        line 6    loop            `for line in lines: ...`

      """,
  )
}

test "so is one that moves its log" with scenarios {
  expect_answer(
    """
      import csv, os, sys
      with open(sys.argv[1]) as f:
          rows = list(csv.DictReader(f))
      os.rename(sys.argv[1], "done.csv")
      print(len(rows))

      """,
    """
      The script loads `rows` on line 3, and has 1 scan of it. The rewrite streams it in 1 pass.

      Pass 1 is needed for the calculations that don't have to wait for others.
        line 5    count           `len(rows)`

      """,
  )
}

test "so is one that changes folder" with scenarios {
  expect_answer(
    """
      import csv, os, sys
      with open(sys.argv[1]) as f:
          rows = list(csv.DictReader(f))
      os.chdir("reports")
      print(len(rows))

      """,
    """
      The script loads `rows` on line 3, and has 1 scan of it. The rewrite streams it in 1 pass.

      Pass 1 is needed for the calculations that don't have to wait for others.
        line 5    count           `len(rows)`

      """,
  )
}

test "a filter that's searched for each record is built as a list" with scenarios {
  expect_answer(
    """
      import csv, sys
      with open(sys.argv[1]) as f:
          rows = list(csv.DictReader(f))
      faulty = [r["id"] for r in rows if r["state"] == "fault"]
      print(sum(1 for r in rows if r["id"] not in faulty))

      """,
    """
      The script loads `rows` on line 3, and has 2 scans of it. The rewrite streams it in 2 passes.

      Pass 1 is needed for the calculations that don't have to wait for others.
        line 4    list            `[r["id"] for r in rows if r["state"] == "fault"]`

      Pass 2 is needed because the count on line 5 uses `faulty`, which needs the final result of the list on line 4, from pass 1.
        line 5    count           `sum(1 for r in rows if r["id"] not in faulty)`

      Still held in memory:
        line 4: `[r["id"] for r in rows if r["state"] == "fault"]` keeps every item that it's given.
          It can't be streamed because of line 5: `r["id"] not in faulty` needs `faulty` as a real list.

      """,
  )
}

test "so is one that a loop searches" with scenarios {
  expect_answer(
    """
      import csv, sys
      with open(sys.argv[1]) as f:
          rows = list(csv.DictReader(f))
      faulty = [r["site"] for r in rows if r["state"] == "fault"]
      fuel = 0
      for r in rows:
          if r["site"] in faulty:
              fuel += float(r["fuel"])
      print(fuel, len(rows))

      """,
    """
      The script loads `rows` on line 3, and has 3 scans of it. The rewrite streams it in 2 passes.

      Pass 1 is needed for the calculations that don't have to wait for others.
        line 4    list            `[r["site"] for r in rows if r["state"] == "fault"]`
        line 9    count           `len(rows)`

      Pass 2 is needed because the sum on line 6 uses `faulty`, which needs the final result of the list on line 4, from pass 1.
        line 6    sum             `for r in rows: ...`

      Still held in memory:
        line 4: `[r["site"] for r in rows if r["state"] == "fault"]` keeps every item that it's given.
          It can't be streamed because of line 7: `r["site"] in faulty` needs `faulty` as a real list.

      """,
  )
}

test "a filter that's searched once is streamed" with scenarios {
  expect_answer(
    """
      import csv, sys
      with open(sys.argv[1]) as f:
          rows = list(csv.DictReader(f))
      states = [r["state"] for r in rows]
      print("fault" in states, len(rows))

      """,
    """
      The script loads `rows` on line 3, and has 3 scans of it. The rewrite streams it in 2 passes.

      Pass 1 is needed for the calculations that don't have to wait for others.
        line 5    count           `len(rows)`

      Pass 2 is needed by itself, because it isn't a recognized calculation.
        line 5    scan            `states`

      Done to each record on its way, with no pass of its own:
        line 4: `states`

      """,
  )
}

test "a load inside a try is streamed, if its handlers are for a missing log" with scenarios {
  expect_answer(
    """
      import csv, sys
      try:
          with open(sys.argv[1]) as f:
              rows = list(csv.DictReader(f))
      except FileNotFoundError:
          sys.exit("no log")
      print(len(rows), max(float(r["temp"]) for r in rows))

      """,
    """
      The script loads `rows` on line 4, and has 2 scans of it. The rewrite streams it in 1 pass.

      Pass 1 is needed for the calculations that don't have to wait for others.
        line 7    count           `len(rows)`
        line 7    extreme         `max(float(r["temp"]) for r in rows)`

      """,
  )
}

test "a load inside any other try is refused for that" with scenarios {
  with_tool(() => {
    write_file(
      "report.py",
      """
        import csv, sys
        try:
            with open(sys.argv[1]) as f:
                temps = [float(r["temp"]) for r in csv.DictReader(f)]
        except ValueError:
            print("bad log")
            sys.exit(3)
        print(len(temps), max(temps))

        """,
    )
    refused = run_command("report.py -o new.py")
    expect refused.exit_code == 1 and refused.stdout == ""
    expect refused.stderr.contains("line 2: `temps` is loaded inside this `try`")
  })
}

test "checking the load before a report is emptied isn't a pass" with scenarios {
  expect_answer(
    """
      import csv, sys
      with open(sys.argv[1]) as f:
          temps = [float(r["temp"]) for r in csv.DictReader(f)]
      with open("report.txt", "w") as out:
          out.write("Generator report\\n")
          out.write(f"\{len(temps)} readings, hottest \{max(temps)}\\n")

      """,
    """
      The script loads `temps` on line 3, and has 2 scans of it. The rewrite streams it in 1 pass.

      Pass 1 is needed for the calculations that don't have to wait for others.
        line 6    count           `len(temps)`
        line 6    extreme         `max(temps)`

      """,
  )
}

test "nor is checking a filter" with scenarios {
  expect_answer(
    """
      import csv, sys
      with open(sys.argv[1]) as f:
          rows = list(csv.DictReader(f))
      hot = [r for r in rows if float(r["temp"]) > 90]
      print(len(rows))
      with open("report.txt", "w") as out:
          for r in hot:
              out.write(r["id"] + "\\n")

      """,
    """
      The script loads `rows` on line 3, and has 3 scans of it. The rewrite streams it in 2 passes.

      Pass 1 is needed for the calculations that don't have to wait for others.
        line 5    count           `len(rows)`

      Pass 2 is needed by itself, because `out.write(r["id"] + "\\n")` on line 8 has effects that aren't recognized.
        line 7    loop            `for r in hot: ...`

      Done to each record on its way, with no pass of its own:
        line 4: `hot`

      """,
  )
}

test "joining lists is planned like a sum" with scenarios {
  expect_answer(
    """
      import json, sys
      with open(sys.argv[1]) as f:
          rows = [json.loads(line) for line in f]
      alarms = \{}
      for r in rows:
          if r["site"] not in alarms:
              alarms[r["site"]] = r["alarms"]
          else:
              alarms[r["site"]] += r["alarms"]
      print(alarms)
      print(max(len(r["alarms"]) for r in rows))

      """,
    """
      The script loads `rows` on line 3, and has 2 scans of it. The rewrite streams it in 1 pass.

      Pass 1 is needed for the calculations that don't have to wait for others.
        line 5    grouped total   `for r in rows: ...`
        line 11   extreme         `max(len(r["alarms"]) for r in rows)`

      """,
  )
}

test "a dict of whole records is listed as held" with scenarios {
  expect_answer(
    """
      import csv, sys
      with open(sys.argv[1]) as f:
          rows = list(csv.DictReader(f))
      by_id = \{r["id"]: r for r in rows}
      print(by_id["7"], len(rows))

      """,
    """
      The script loads `rows` on line 3, and has 2 scans of it. The rewrite streams it in 1 pass.

      Pass 1 is needed for the calculations that don't have to wait for others.
        line 4    grouped total   `\{r["id"]: r for r in rows}`
        line 5    count           `len(rows)`

      Still held in memory:
        line 4: `\{r["id"]: r for r in rows}` keeps a record for each distinct key.

      """,
  )
}

test "so is one that a loop fills, but not a dict of totals" with scenarios {
  expect_answer(
    """
      import csv, sys
      with open(sys.argv[1]) as f:
          rows = list(csv.DictReader(f))
      latest = \{}
      for r in rows:
          latest[r["site"]] = r
      fuel = \{}
      for r in rows:
          fuel[r["site"]] = fuel.get(r["site"], 0) + float(r["fuel"])
      print(latest, fuel)

      """,
    """
      The script loads `rows` on line 3, and has 2 scans of it. The rewrite streams it in 1 pass.

      Pass 1 is needed for the calculations that don't have to wait for others.
        line 5    grouped total   `for r in rows: ...`
        line 8    grouped total   `for r in rows: ...`

      Still held in memory:
        line 6: `latest[r["site"]] = r` keeps a record for each distinct key.

      """,
  )
}

test "a while loop waits for a line that may end the script" with scenarios {
  expect_answer(
    """
      import csv, sys
      with open(sys.argv[1]) as f:
          rows = list(csv.DictReader(f))
      step = int(sys.argv[2])
      print(len(rows))
      if step <= 0:
          sys.exit("the step must be positive")
      n = 0
      for r in rows:
          t = int(r["temp"])
          while t > 70:
              t -= step
              n += 1
      print(n)

      """,
    """
      The script loads `rows` on line 3, and has 2 scans of it. The rewrite streams it in 2 passes.

      Pass 1 is needed for the calculations that don't have to wait for others.
        line 5    count           `len(rows)`

      Pass 2 is needed because the count on line 9 has a `while` loop, which has to wait in case line 7 ends the script. That line can't be run early, and pass 1 can't wait, since the count on line 5 comes first.
        line 9    count           `for r in rows: ...`

      """,
  )
}

test "that costs no pass if the line is above the first scan" with scenarios {
  expect_answer(
    """
      import csv, sys
      with open(sys.argv[1]) as f:
          rows = list(csv.DictReader(f))
      step = int(sys.argv[2])
      if step <= 0:
          sys.exit("the step must be positive")
      print(len(rows))
      n = 0
      for r in rows:
          t = int(r["temp"])
          while t > 70:
              t -= step
              n += 1
      print(n)

      """,
    """
      The script loads `rows` on line 3, and has 2 scans of it. The rewrite streams it in 1 pass.

      Pass 1 is needed for the calculations that don't have to wait for others.
        line 7    count           `len(rows)`
        line 9    count           `for r in rows: ...`

      """,
  )
}

test "the scans in a function share passes with other calls'" with scenarios {
  expect_answer(
    """
      import csv, sys
      def average(rows, column):
          return sum(float(r[column]) for r in rows) / len(rows)
      def above(rows, column, limit):
          return len([r for r in rows if float(r[column]) > limit])
      with open(sys.argv[1]) as f:
          rows = list(csv.DictReader(f))
      usual = average(rows, "temp")
      print(above(rows, "temp", usual))
      print(average(rows, "volts"))

      """,
    """
      The script loads `rows` on line 7, and has 5 scans of it. The rewrite streams it in 2 passes.

      Pass 1 is needed for the calculations that don't have to wait for others.
        line 3    sum             `sum(float(r[column]) for r in rows)` in `average(rows, "temp")` on line 8
        line 3    count           `len(rows)` in `average(rows, "temp")` on line 8
        line 3    sum             `sum(float(r[column]) for r in rows)` in `average(rows, "volts")` on line 10
        line 3    count           `len(rows)` in `average(rows, "volts")` on line 10

      Pass 2 is needed because the count on line 5 uses `limit`, which needs the final result of the sum on line 3, from pass 1.
        line 5    count           `len([r for r in rows if float(r[column]) > limit])` in `above(rows, "temp", usual)` on line 9

      """,
  )
}

test "so do those in the functions that it calls, and its filters are streamed" with scenarios {
  expect_answer(
    """
      import csv, sys
      def hottest(readings):
          return max(float(r["temp"]) for r in readings)
      def report(log):
          on = [r for r in log if r["state"] == "on"]
          print(len(on), hottest(on))
          for r in log:
              if r["state"] == "fault":
                  print("Fault at", r["id"])
      with open(sys.argv[1]) as f:
          rows = list(csv.DictReader(f))
      report(rows)
      print(hottest(rows))

      """,
    """
      The script loads `rows` on line 11, and has 5 scans of it. The rewrite streams it in 2 passes.

      Pass 1 is needed for the calculations that don't have to wait for others.
        line 6    count           `len(on)` in `report(rows)` on line 12
        line 3    extreme         `max(float(r["temp"]) for r in readings)` in `hottest(on)` on line 6 in `report(rows)` on line 12
        line 3    extreme         `max(float(r["temp"]) for r in readings)` in `hottest(rows)` on line 13

      Pass 2 is needed by itself, because `print("Fault at", r["id"])` on line 9 has effects that aren't recognized.
        line 7    loop            `for r in log: ...` in `report(rows)` on line 12

      Done to each record on its way, with no pass of its own:
        line 5: `on` in `report(rows)` on line 12

      """,
  )
}

test "a function can use the log by name" with scenarios {
  expect_answer(
    """
      import csv, sys
      with open(sys.argv[1]) as f:
          rows = list(csv.DictReader(f))
      def count(state):
          return sum(1 for r in rows if r["state"] == state)
      print(count("on"))
      print(count("fault") / len(rows))

      """,
    """
      The script loads `rows` on line 3, and has 3 scans of it. The rewrite streams it in 1 pass.

      Pass 1 is needed for the calculations that don't have to wait for others.
        line 5    count           `sum(1 for r in rows if r["state"] == state)` in `count("on")` on line 6
        line 5    count           `sum(1 for r in rows if r["state"] == state)` in `count("fault")` on line 7
        line 7    count           `len(rows)`

      """,
  )
}

test "a call with another list isn't a scan" with scenarios {
  expect_answer(
    """
      import csv, sys
      def fuel(records):
          return sum(float(r["fuel"]) for r in records)
      rated = [\{"fuel": "2.5"}, \{"fuel": "4"}]
      with open(sys.argv[1]) as f:
          rows = list(csv.DictReader(f))
      limit = fuel(rated)
      print(fuel(rows))
      print(sum(1 for r in rows if float(r["fuel"]) > limit))

      """,
    """
      The script loads `rows` on line 6, and has 2 scans of it. The rewrite streams it in 1 pass.

      Pass 1 is needed for the calculations that don't have to wait for others.
        line 3    sum             `sum(float(r["fuel"]) for r in records)` in `fuel(rows)` on line 8
        line 9    count           `sum(1 for r in rows if float(r["fuel"]) > limit)`

      """,
  )
}

test "a call in a loop reads the log by itself, and says why" with scenarios {
  expect_answer(
    """
      import csv, sys
      def total(rows, column):
          return sum(float(r[column]) for r in rows)
      with open(sys.argv[1]) as f:
          rows = list(csv.DictReader(f))
      print(total(rows, "fuel"), len(rows))
      for column in sys.argv[2:]:
          print(column, total(rows, column))

      """,
    """
      The script loads `rows` on line 5, and has 3 scans of it. The rewrite streams it in 2 passes, not counting repeats.

      Pass 1 is needed for the calculations that don't have to wait for others.
        line 3    sum             `sum(float(r[column]) for r in rows)` in `total(rows, "fuel")` on line 6
        line 6    count           `len(rows)`

      Pass 2 is needed by itself, perhaps many times, because it's called each time around line 7, and each of its scans reads the log.
        line 8    function call   `total(rows, column)`

      """,
  )
}

test "a function that needs a real list is refused at its own line" with scenarios {
  with_tool(() => {
    write_file(
      "report.py",
      """
        import csv, sys
        def middle(rows):
            rows.sort(key=lambda r: float(r["temp"]))
            return rows[len(rows) // 2]
        with open(sys.argv[1]) as f:
            rows = list(csv.DictReader(f))
        print(middle(rows))

        """,
    )
    refused = run_command("report.py -o new.py")
    expect refused.exit_code == 1 and refused.stdout == ""
    expect refused.stderr.contains("line 3: `rows.sort(")
  })
}

test "a function that returns a filter makes one" with scenarios {
  expect_answer(
    """
      import csv, sys
      def only(readings, state="on"):
          return [r for r in readings if r["state"] == state]
      with open(sys.argv[1]) as f:
          rows = list(csv.DictReader(f))
      running = only(rows)
      faults = only(state="fault", readings=rows)
      print(len(running), len(faults))
      print(sum(float(r["fuel"]) for r in running))

      """,
    """
      The script loads `rows` on line 5, and has 5 scans of it. The rewrite streams it in 1 pass.

      Pass 1 is needed for the calculations that don't have to wait for others.
        line 8    count           `len(running)`
        line 8    count           `len(faults)`
        line 9    sum             `sum(float(r["fuel"]) for r in running)`

      Done to each record on its way, with no pass of its own:
        line 6: `running`
        line 7: `faults`

      """,
  )
}

test "an early return costs no pass" with scenarios {
  expect_answer(
    """
      import csv, sys
      def fuel_by_site(rows):
          if not rows:
              return None
          totals = \{}
          for r in rows:
              totals[r["site"]] = totals.get(r["site"], 0) + float(r["fuel"])
          return totals
      with open(sys.argv[1]) as f:
          rows = list(csv.DictReader(f))
      print(fuel_by_site(rows))
      print(min(float(r["volts"]) for r in rows))

      """,
    """
      The script loads `rows` on line 10, and has 3 scans of it. The rewrite streams it in 1 pass.

      Pass 1 is needed for the calculations that don't have to wait for others.
        line 3    count           `rows` in `fuel_by_site(rows)` on line 11
        line 6    grouped total   `for r in rows: ...` in `fuel_by_site(rows)` on line 11
        line 12   extreme         `min(float(r["volts"]) for r in rows)`

      """,
  )
}

test "the top five of a sorted log share a pass" with scenarios {
  expect_answer(
    """
      import csv, sys
      def temp(r):
          return float(r["temp"])
      with open(sys.argv[1]) as f:
          rows = list(csv.DictReader(f))
      print(len(rows), "readings")
      for r in sorted(rows, key=temp, reverse=True)[:5]:
          print(r["id"], r["temp"])

      """,
    """
      The script loads `rows` on line 5, and has 2 scans of it. The rewrite streams it in 1 pass.

      Pass 1 is needed for the calculations that don't have to wait for others.
        line 6    count           `len(rows)`
        line 7    extreme         `sorted(rows, key=temp, reverse=True)[:5]`

      """,
  )
}

test "so do the last few of a filter and the first few of a generator" with scenarios {
  expect_answer(
    """
      import csv, sys
      def temp(r):
          return float(r["temp"])
      with open(sys.argv[1]) as f:
          rows = list(csv.DictReader(f))
      running = [r for r in rows if r["state"] == "on"]
      print(sorted(running, key=temp)[-3:])
      print(sorted(float(r["volts"]) for r in rows)[:3])

      """,
    """
      The script loads `rows` on line 5, and has 3 scans of it. The rewrite streams it in 1 pass.

      Pass 1 is needed for the calculations that don't have to wait for others.
        line 7    extreme         `sorted(running, key=temp)[-3:]`
        line 8    extreme         `sorted(float(r["volts"]) for r in rows)[:3]`

      Done to each record on its way, with no pass of its own:
        line 6: `running`

      """,
  )
}

test "a sort's last item is waited for as a maximum is" with scenarios {
  expect_answer(
    """
      import csv, sys
      def temp(r):
          return float(r["temp"])
      with open(sys.argv[1]) as f:
          rows = list(csv.DictReader(f))
      coolest = sorted(rows, key=temp)[0]
      peak = sorted([temp(r) for r in rows])[-1]
      print(coolest["id"], sum(1 for r in rows if temp(r) > peak - 5))

      """,
    """
      The script loads `rows` on line 5, and has 3 scans of it. The rewrite streams it in 2 passes.

      Pass 1 is needed for the calculations that don't have to wait for others.
        line 6    extreme         `sorted(rows, key=temp)[0]`
        line 7    extreme         `sorted([temp(r) for r in rows])[-1]`

      Pass 2 is needed because the count on line 8 uses `peak`, which needs the final result of the extreme on line 7, from pass 1.
        line 8    count           `sum(1 for r in rows if temp(r) > peak - 5)`

      """,
  )
}

test "a function's sort is cut by each call's own number" with scenarios {
  expect_answer(
    """
      import csv, sys
      def temp(r):
          return float(r["temp"])
      with open(sys.argv[1]) as f:
          rows = list(csv.DictReader(f))
      def hottest(rows, n=5):
          return sorted(rows, key=temp, reverse=True)[:n]
      print(hottest(rows))
      print(hottest(rows, 10))

      """,
    """
      The script loads `rows` on line 5, and has 2 scans of it. The rewrite streams it in 1 pass.

      Pass 1 is needed for the calculations that don't have to wait for others.
        line 7    extreme         `sorted(rows, key=temp, reverse=True)[:n]` in `hottest(rows)` on line 8
        line 7    extreme         `sorted(rows, key=temp, reverse=True)[:n]` in `hottest(rows, 10)` on line 9

      """,
  )
}

test "a sorted list that's given a name is still held" with scenarios {
  expect_answer(
    """
      import csv, sys
      def temp(r):
          return float(r["temp"])
      with open(sys.argv[1]) as f:
          rows = list(csv.DictReader(f))
      ranked = sorted(rows, key=temp)
      print(ranked[:3], ranked[len(ranked) // 2])

      """,
    """
      The script loads `rows` on line 5, and has 1 scan of it. The rewrite streams it in 1 pass.

      Pass 1 is needed for the calculations that don't have to wait for others.
        line 6    list            `sorted(rows, key=temp)`

      Still held in memory:
        line 6: `sorted(rows, key=temp)` keeps every item that it's given.

      """,
  )
}

test "so is one that's cut in another way" with scenarios {
  expect_answer(
    """
      import csv, sys
      def temp(r):
          return float(r["temp"])
      with open(sys.argv[1]) as f:
          rows = list(csv.DictReader(f))
      print(sorted(rows, key=temp)[10:])

      """,
    """
      The script loads `rows` on line 5, and has 1 scan of it. The rewrite streams it in 1 pass.

      Pass 1 is needed for the calculations that don't have to wait for others.
        line 6    list            `sorted(rows, key=temp)`

      Still held in memory:
        line 6: `sorted(rows, key=temp)` keeps every item that it's given.

      """,
  )
}

test "a load whose header is tidied first is streamed" with scenarios {
  expect_answer(
    """
      import csv, os, sys
      with open(sys.argv[1]) as f:
          reader = csv.reader(f)
          header = next(reader)
          header = [h.upper() for h in header]
          rows = [dict(zip(header, r)) for r in reader]
      keep = [r for r in rows if r.get("STATE") == "on"]
      print(len(rows), len(keep))
      with open("kept.csv", "w") as out:
          writer = csv.DictWriter(out, header)
          writer.writeheader()
          for r in keep:
              writer.writerow(r)
      os.replace("kept.csv", sys.argv[1])

      """,
    """
      The script loads `rows` on line 6, and has 4 scans of it. The rewrite streams it in 2 passes.

      Pass 1 is needed for the calculations that don't have to wait for others.
        line 8    count           `len(rows)`
        line 8    count           `len(keep)`

      Pass 2 is needed by itself, because `writer.writerow(r)` on line 13 has effects that aren't recognized.
        line 12   loop            `for r in keep: ...`

      Done to each record on its way, with no pass of its own:
        line 7: `keep`

      """,
  )
}

test "so is one that skips a line after making its reader" with scenarios {
  expect_answer(
    """
      import csv, sys
      with open(sys.argv[1]) as f:
          reader = csv.reader(f)
          next(f)
          rows = list(reader)
      print(len(rows))

      """,
    """
      The script loads `rows` on line 5, and has 1 scan of it. The rewrite streams it in 1 pass.

      Pass 1 is needed for the calculations that don't have to wait for others.
        line 6    count           `len(rows)`

      """,
  )
}

test "and one that sets a variable by :=" with scenarios {
  expect_answer(
    """
      import re, sys
      rows = []
      with open(sys.argv[1]) as f:
          for line in f:
              if m := re.match(r"(\\d+),(\\w+)", line):
                  rows.append(m.groups())
      print(len(rows))

      """,
    """
      The script loads `rows` on line 2, and has 1 scan of it. The rewrite streams it in 1 pass.

      Pass 1 is needed for the calculations that don't have to wait for others.
        line 7    count           `len(rows)`

      """,
  )
}

test "a loop that moves files by replace has a pass to itself" with scenarios {
  expect_answer(
    """
      import csv, sys
      from pathlib import Path
      with open(sys.argv[1]) as f:
          rows = list(csv.DictReader(f))
      print(len(rows), "readings")
      if input("Archive? ") != "y":
          sys.exit()
      for r in rows:
          if r["state"] == "off":
              Path(r["id"]).replace("done/" + r["id"])

      """,
    """
      The script loads `rows` on line 4, and has 2 scans of it. The rewrite streams it in 2 passes.

      Pass 1 is needed for the calculations that don't have to wait for others.
        line 5    count           `len(rows)`

      Pass 2 is needed by itself, because `Path(r["id"]).replace("done/" + r["id"])` on line 10 has effects that aren't recognized.
        line 8    loop            `for r in rows: ...`

      """,
  )
}

test "replacing part of a text or a date is merged" with scenarios {
  expect_answer(
    """
      import csv, sys
      from datetime import datetime
      with open(sys.argv[1]) as f:
          rows = list(csv.DictReader(f))
      def hour(r):
          return datetime.fromisoformat(r["time"]).replace(minute=0)
      print(max(hour(r) for r in rows))
      print(sum(float(r["temp"].replace(",", ".")) for r in rows))

      """,
    """
      The script loads `rows` on line 4, and has 2 scans of it. The rewrite streams it in 1 pass.

      Pass 1 is needed for the calculations that don't have to wait for others.
        line 7    extreme         `max(hour(r) for r in rows)`
        line 8    sum             `sum(float(r["temp"].replace(",", ".")) for r in rows)`

      """,
  )
}

test "a count waits for an average that's stored through a dict of pairs" with scenarios {
  expect_answer(
    """
      import csv, sys
      with open(sys.argv[1]) as f:
          rows = list(csv.DictReader(f))
      limits = \{"A": \{"max": 0}, "B": \{"max": 0}}
      average = sum(float(r["temp"]) for r in rows) / len(rows)
      pairs = sorted(limits.items())
      ordered = dict(pairs)
      for s in ordered.values():
          s["max"] = average
      print(sum(1 for r in rows if float(r["temp"]) > limits[r["site"]]["max"]))

      """,
    """
      The script loads `rows` on line 3, and has 3 scans of it. The rewrite streams it in 2 passes.

      Pass 1 is needed for the calculations that don't have to wait for others.
        line 5    sum             `sum(float(r["temp"]) for r in rows)`
        line 5    count           `len(rows)`

      Pass 2 is needed because the count on line 10 depends on `limits`, which line 9 sets or may change. That line can't be run early, and pass 1 can't wait, since the sum on line 5 comes first.
        line 10   count           `sum(1 for r in rows if float(r["temp"]) > limits[r["site"]][ ...`

      """,
  )
}

test "a cut sort whose key has effects is held" with scenarios {
  expect_answer(
    """
      import csv, logging, sys
      def temp(r):
          logging.debug("reading %s", r["id"])
          return float(r["temp"])
      with open(sys.argv[1]) as f:
          rows = list(csv.DictReader(f))
      print(sorted(rows, key=temp, reverse=True)[:5])

      """,
    """
      The script loads `rows` on line 6, and has 1 scan of it. The rewrite streams it in 1 pass.

      Pass 1 is needed by itself, because `logging.debug("reading %s", r["id"])` on line 3 has effects that aren't recognized.
        line 7    list            `sorted(rows, key=temp, reverse=True)`

      Still held in memory:
        line 7: `sorted(rows, key=temp, reverse=True)` keeps every item that it's given.

      """,
  )
}

test "a filter that's returned by name is streamed" with scenarios {
  expect_answer(
    """
      import csv, sys
      with open(sys.argv[1]) as f:
          rows = list(csv.DictReader(f))
      def running(rows):
          if not rows:
              return []
          on = [r for r in rows if r["state"] == "on"]
          return on
      on = running(rows)
      print(len(on))

      """,
    """
      The script loads `rows` on line 3, and has 3 scans of it. The rewrite streams it in 1 pass.

      Pass 1 is needed for the calculations that don't have to wait for others.
        line 5    count           `rows` in `running(rows)` on line 9
        line 10   count           `len(on)`

      Done to each record on its way, with no pass of its own:
        line 9: `on`

      """,
  )
}
