// Which lists and dicts the command streams, and which it says are still held.
import server/scenarios
import /src/main { expect_answer }

test "a filter that's searched once is streamed" with scenarios {
  expect_answer(
    """
      import csv, sys
      with open(sys.argv[1]) as f:
          rows = list(csv.DictReader(f))
      states = [r["state"] for r in rows]
      print("fault" in states, len(rows))

      """,
    """
      The script loads `rows` on line 3, and has 3 scans of it. The rewrite streams it in 2 passes.

      Pass 1 is needed for the calculations that don't have to wait for others.
        line 5    count           `len(rows)`

      Pass 2 is needed by itself, because it isn't a recognized calculation.
        line 5    scan            `states`

      Done to each record on its way, with no pass of its own:
        line 4: `states`

      """,
  )
}

test "a filter that's searched for each record is built as a list" with scenarios {
  expect_answer(
    """
      import csv, sys
      with open(sys.argv[1]) as f:
          rows = list(csv.DictReader(f))
      faulty = [r["id"] for r in rows if r["state"] == "fault"]
      print(sum(1 for r in rows if r["id"] not in faulty))

      """,
    """
      The script loads `rows` on line 3, and has 2 scans of it. The rewrite streams it in 2 passes.

      Pass 1 is needed for the calculations that don't have to wait for others.
        line 4    list            `[r["id"] for r in rows if r["state"] == "fault"]`

      Pass 2 is needed because the count on line 5 uses `faulty`, which needs the final result of the list on line 4, from pass 1.
        line 5    count           `sum(1 for r in rows if r["id"] not in faulty)`

      Still held in memory:
        line 4: `[r["id"] for r in rows if r["state"] == "fault"]` keeps every item that it's given.
          It can't be streamed because of line 5: `r["id"] not in faulty` needs `faulty` as a real list.

      """,
  )
}

test "a filter that a loop searches is built as a list" with scenarios {
  expect_answer(
    """
      import csv, sys
      with open(sys.argv[1]) as f:
          rows = list(csv.DictReader(f))
      faulty = [r["site"] for r in rows if r["state"] == "fault"]
      fuel = 0
      for r in rows:
          if r["site"] in faulty:
              fuel += float(r["fuel"])
      print(fuel, len(rows))

      """,
    """
      The script loads `rows` on line 3, and has 3 scans of it. The rewrite streams it in 2 passes.

      Pass 1 is needed for the calculations that don't have to wait for others.
        line 4    list            `[r["site"] for r in rows if r["state"] == "fault"]`
        line 9    count           `len(rows)`

      Pass 2 is needed because the sum on line 6 uses `faulty`, which needs the final result of the list on line 4, from pass 1.
        line 6    sum             `for r in rows: ...`

      Still held in memory:
        line 4: `[r["site"] for r in rows if r["state"] == "fault"]` keeps every item that it's given.
          It can't be streamed because of line 7: `r["site"] in faulty` needs `faulty` as a real list.

      """,
  )
}

test "a dict of whole records is listed as held" with scenarios {
  expect_answer(
    """
      import csv, sys
      with open(sys.argv[1]) as f:
          rows = list(csv.DictReader(f))
      by_id = \{r["id"]: r for r in rows}
      print(by_id["7"], len(rows))

      """,
    """
      The script loads `rows` on line 3, and has 2 scans of it. The rewrite streams it in 1 pass.

      Pass 1 is needed for the calculations that don't have to wait for others.
        line 4    grouped total   `\{r["id"]: r for r in rows}`
        line 5    count           `len(rows)`

      Still held in memory:
        line 4: `\{r["id"]: r for r in rows}` keeps a record for each distinct key.

      """,
  )
}

test "a dict that a loop fills with records is listed as held, but not a dict of totals"
    with scenarios {
  expect_answer(
    """
      import csv, sys
      with open(sys.argv[1]) as f:
          rows = list(csv.DictReader(f))
      latest = \{}
      for r in rows:
          latest[r["site"]] = r
      fuel = \{}
      for r in rows:
          fuel[r["site"]] = fuel.get(r["site"], 0) + float(r["fuel"])
      print(latest, fuel)

      """,
    """
      The script loads `rows` on line 3, and has 2 scans of it. The rewrite streams it in 1 pass.

      Pass 1 is needed for the calculations that don't have to wait for others.
        line 5    grouped total   `for r in rows: ...`
        line 8    grouped total   `for r in rows: ...`

      Still held in memory:
        line 6: `latest[r["site"]] = r` keeps a record for each distinct key.

      """,
  )
}
