import ./planning

fn explained(body: Str) -> Text {
  script = Script.new(Tree.parse("import alerts\nrows = [float(x) for x in open('log')]\n{body}"))
  survey = Survey.of(script)
  explanation(script, survey, Schedule.of(script, survey))
}

test "each pass has its reason" {
  expect explained("""
    average = sum(rows) / len(rows)
    above = 0
    for r in rows:
      if r > average: above += 1
    for r in rows: alerts.send(r)
    print(max(rows), sorted(rows)[:3], sorted(rows)[3:])
    """)
    == """
      The script loads `rows` on line 2, and has 7 scans of it. The rewrite streams it in 3 passes.

      Pass 1 is needed for the calculations that don't have to wait for others.
        line 3    sum             `sum(rows)`
        line 3    count           `len(rows)`
        line 8    extreme         `max(rows)`
        line 8    extreme         `sorted(rows)[:3]`
        line 8    list            `sorted(rows)`

      Pass 2 is needed because the count on line 5 uses `average`, which needs the final result of the sum on line 3, from pass 1.
        line 5    count           `for r in rows: ...`

      Pass 3 is needed by itself, because `alerts.send(r)` on line 7 has effects that aren't recognized.
        line 7    loop            `for r in rows: alerts.send(r)`

      Still held in memory:
        line 8: `sorted(rows)` keeps every item that it's given.

      Assumed:
        line 7: `alerts.send(r)` doesn't change the records that it's given.

      """
}

test "a pass that waits for an input names the line that sets it" {
  expect explained("print(len(rows))\nlimit = float(input())\nprint(sum(r > limit for r in rows))")
    .contains(
      "Pass 2 is needed because the sum on line 5 depends on `limit`, which line 4 sets or may change. That line can't be run early, and pass 1 can't wait, since the count on line 3 comes first."
    )
}

test "a scan that's repeated says so" {
  expect explained("for n in range(3): print(sum(r > n for r in rows))").contains(
    "in 1 pass, not counting repeats.\n\nPass 1 is needed by itself, perhaps many times, because it runs again each time around line 3, where `n` may differ."
  )
}

test "a filter is either streamed, or named as a list that's kept" {
  text = explained("hot = [r for r in rows if r > 9]\ntop = [r for r in hot if r > 99]\ntop.sort()")
  expect text.ends_with("""
    Done to each record on its way, with no pass of its own:
      line 3: `hot`

    Still held in memory:
      line 4: `[r for r in hot if r > 99]` keeps every item that it's given.
        It can't be streamed because of line 5: `top.sort()` needs `top` as a real list.

    """)
}

test "a function's own lists are named" {
  expect explained("def f(xs): return len([x for x in xs if x])\nf(rows)")
    .contains("line 3: `[x for x in xs if x]` keeps every item")
}

test "a pass that waits for an unmerged scan doesn't say that it waits for none" {
  script = "top = max(alerts.rate(r) for r in rows)\nprint(sum(r > top for r in rows))"
  reason = "Pass 2 is needed for the calculations that don't have to wait for"
  expect explained(script).contains("{reason} other merged ones.")
  expect explained("{script}\nprint(len(rows))").contains("{reason} others.")
}

test "naming a builtin error is no reason for another pass" {
  expect explained("""
    n = len(rows)
    alerts.send(1)
    try: limit = 1 / 3
    except ZeroDivisionError: limit = 0
    print(sum(r > limit for r in rows))
    """)
    .contains("streams it in 1 pass.")
}

test "a loop is only called an extreme if it compares with what it has found" {
  (body, label) = each(
    ("if best is None or r > best: best = r", "extreme"),
    ("best = max(best, r)", "extreme"),
    ("if r > 9: best = r", "loop"),
    ("if r > 9: break", "loop"),
  )
  expect explained("best = 0\nfor r in rows:\n  {body}\nprint(best)").contains("line 4    {label} ")
}

test "a list is named however a loop adds to it" {
  adding = each("kept += [r]", "kept = kept + [r]", "keep(r)")
  expect explained("kept = []\ndef keep(r): kept.append(r)\nfor r in rows: {adding}\nprint(kept)")
    .contains("keeps every item")
}

test "a total of records that are numbers isn't a record" {
  expect not explained("d = \{}\nfor r in rows: d[int(r)] = d.get(int(r), 0) + r").contains("held")
}

test "a list for each key is only named once" {
  expect explained("d = \{}\nfor r in rows:\n  if r in d: d[r].append(r)\n  else: d[r] = [r]")
    .ends_with("memory:\n  line 5: `d[r].append(r)` keeps every item that it's given.\n")
}

test "a call that's left as it is says why" {
  (script, cause) = each(
    ("def f(xs): return len(xs)\nfor n in 1, 2: f(rows)", "it's called each time around line 4"),
    ("def f(xs): return len(xs)\n[f(rows) for n in 'ab']", "it's called each time around line 4"),
    ("async def f(xs): return len(xs)\nalerts.run(f(rows))", "`f` is async"),
    ("def f(xs): return len(xs) and g()\ndef g(): f([])\nf(rows)", "`f` is recursive"),
    ("def f(xs, *more): return len(xs)\nf(rows)", "`f` takes `*` or `**` arguments"),
    ("def f(xs, n): return len(xs)\nf(rows, **alerts.n)", "`f` takes `*` or `**` arguments"),
  )
  expect explained(script).contains("because {cause}, and each of its scans reads the log.")
}

test "a filter is listed once, by the last name that it's returned to" {
  script = Script.new(Tree.parse("""
    def high(xs):
      found = []
      for x in xs: found.append(x)
      return found
    def again(xs): return high(xs)
    def same(xs): return xs
    def show(xs):
      top = again(xs)
      print(len(top), len(same(top)), len(high(xs)))
    rows = [float(x) for x in open('log')]
    show([r for r in rows if r])
    """))
  planning.Planned { script: flat, survey, schedule } = planning.planned(script)
  expect explanation(flat, survey, schedule).ends_with("""
    Done to each record on its way, with no pass of its own:
      line 11: `xs` in `show([r for r in rows if r])` on line 11
      line 8: `top` in `show([r for r in rows if r])` on line 11
      line 9: `high(xs)` in `show([r for r in rows if r])` on line 11

    """)
}
