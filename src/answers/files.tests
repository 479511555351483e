// What the command says of scripts that change their log or other files.
import server/scenarios
import /src/main { expect_answer }

test "a script that saves its log back is planned as usual" with scenarios {
  expect_answer(
    """
      import sys
      with open(sys.argv[1]) as f:
          lines = f.readlines()
      print(len(lines))
      with open(sys.argv[1], "w") as f:
          for line in lines:
              if ",off," not in line:
                  f.write(line)

      """,
    """
      The script loads `lines` on line 3, and has 2 scans of it. The rewrite streams it in 2 passes.

      Pass 1 is needed for the calculations that don't have to wait for others.
        line 4    count           `len(lines)`

      Pass 2 is needed by itself, because `f.write(line)` on line 8 has effects that aren't recognized.
        line 6    loop            `for line in lines: ...`

      """,
  )
}

test "a script that moves its log is planned as usual" with scenarios {
  expect_answer(
    """
      import csv, os, sys
      with open(sys.argv[1]) as f:
          rows = list(csv.DictReader(f))
      os.rename(sys.argv[1], "done.csv")
      print(len(rows))

      """,
    """
      The script loads `rows` on line 3, and has 1 scan of it. The rewrite streams it in 1 pass.

      Pass 1 is needed for the calculations that don't have to wait for others.
        line 5    count           `len(rows)`

      """,
  )
}

test "a script that changes folder is planned as usual" with scenarios {
  expect_answer(
    """
      import csv, os, sys
      with open(sys.argv[1]) as f:
          rows = list(csv.DictReader(f))
      os.chdir("reports")
      print(len(rows))

      """,
    """
      The script loads `rows` on line 3, and has 1 scan of it. The rewrite streams it in 1 pass.

      Pass 1 is needed for the calculations that don't have to wait for others.
        line 5    count           `len(rows)`

      """,
  )
}

test "checking the load before a report is emptied isn't a pass" with scenarios {
  expect_answer(
    """
      import csv, sys
      with open(sys.argv[1]) as f:
          temps = [float(r["temp"]) for r in csv.DictReader(f)]
      with open("report.txt", "w") as out:
          out.write("Generator report\\n")
          out.write(f"\{len(temps)} readings, hottest \{max(temps)}\\n")

      """,
    """
      The script loads `temps` on line 3, and has 2 scans of it. The rewrite streams it in 1 pass.

      Pass 1 is needed for the calculations that don't have to wait for others.
        line 6    count           `len(temps)`
        line 6    extreme         `max(temps)`

      """,
  )
}

test "checking a filter before a report is emptied isn't a pass" with scenarios {
  expect_answer(
    """
      import csv, sys
      with open(sys.argv[1]) as f:
          rows = list(csv.DictReader(f))
      hot = [r for r in rows if float(r["temp"]) > 90]
      print(len(rows))
      with open("report.txt", "w") as out:
          for r in hot:
              out.write(r["id"] + "\\n")

      """,
    """
      The script loads `rows` on line 3, and has 3 scans of it. The rewrite streams it in 2 passes.

      Pass 1 is needed for the calculations that don't have to wait for others.
        line 5    count           `len(rows)`

      Pass 2 is needed by itself, because `out.write(r["id"] + "\\n")` on line 8 has effects that aren't recognized.
        line 7    loop            `for r in hot: ...`

      Done to each record on its way, with no pass of its own:
        line 4: `hot`

      """,
  )
}
