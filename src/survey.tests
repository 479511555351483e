fn surveyed(source: Str) -> Text {
  script =
    Script.new(Tree.parse("import json\nrows = [json.loads(x) for x in open('log')]\n{source}"))
  survey = Survey.of(script) catch Obstacle(found) { return "{found.line}: {found.reason}" }
  survey.uses.map(use => "{use.purpose.label}").join(", ")
}

expect surveyed("print(sum(r / len(rows) for r in rows))\nfor r in rows: print(r)\ndel rows")
  == "count, sum, loop"

test "the log is the list that's scanned most" {
  expect surveyed("sites = list(open('sites'))\nprint(sites[0], max(rows), min(rows))")
    == "extreme, extreme"
}

expect Survey.of(Script.new(Tree.parse("print(1)"))) fails NoLog {}

test "a script that can't do without its list is refused" {
  expect surveyed("rows.sort()") == "3: `rows.sort()` needs `rows` as a real list"
  expect surveyed("rows = []") == "3: `rows` is also given a value here that can't be streamed"
  expect surveyed("def f(): return len(rows)")
    == "3: `rows` is used in the function `f`, so pass it in as an argument"
  expect surveyed("f = lambda: len(rows)") == "3: `len(rows)` needs `rows` as a real list"
  expect surveyed("print(f'\{len(rows) = }')")
    == "3: `len(rows)` is printed as code by the `=` after it, and the rewrite has to edit that code, so write the label out"
  expect surveyed("eval('rows')") == "3: `eval('rows')` can use or set any variable"
  expect surveyed("_log = 1") == "3: the rewrite needs the name `_log` for itself"
}

test "a scan can't be kept for later, however it's handed on" {
  expect surveyed(
    each("kept = enumerate(len(rows) for n in 'ab')", "kept = dict(f=lambda: len(rows))")
  ) == "3: `len(rows)` needs `rows` as a real list"
  expect surveyed(
    each("list(enumerate(len(rows) for n in 'ab'))", "max('ab', key=lambda n: len(rows))")
  ) == "count"
}

test "a script that changes records, or compares their identities, is refused" {
  expect surveyed(
    each(
      "top = max(rows)\ntop['a'] = 1",
      "def mark(top):\n  top['a'] = 1\nfor r in rows: mark(r)\nmark(max(rows))",
    )
  ) == "4: `top['a']` may change a record, which is only possible while it's being loaded"
  expect surveyed("top = max(rows)\nmax(r for r in rows if r is not top)")
    .starts_with("4: `r is not top` tells")
  expect surveyed("top = max(rows, default=None)\nprint(top is None)") == "extreme"
}

test "a summary's own fields can be changed, but not a record that it holds" {
  summary = "s = \{'top': rows[0], 'all': []}\n"
  expect surveyed("{summary}s['all'].append(1)") == "lookup"
  expect surveyed("{summary}s['top'].clear()")
    .starts_with("4: `s['top'].clear()` may change a record")
}

test "records can be converted in place, but only before anything else sees them" {
  expect surveyed("for r in rows: r['a'] = 1\nlen(rows)") == "count"
  expect surveyed(
    each(
      "len(rows)\nfor r in rows: r['a'] = 1",
      "def mark(r):\n  r['a'] = 1\nlen(rows)\nfor r in rows: mark(r)",
      "for r in rows:\n  r['a'] = 1\n  break",
      "for r in rows:\n  r['a'] = 1\n  print(r)",
      "n = 0\nfor r in rows: r['a'] = n\nn = 1",
    )
  ).starts_with("4: `r['a']` may change a record")
}

test "the list can be passed to a function that only scans it" {
  expect surveyed("def f(xs): return sum(xs) / len(xs)\nf(rows)") == "function call"
  (function, refusal) = each(
    ("def f(xs): xs.sort()", "3: `xs.sort()` needs `xs` as a real list"),
    ("def f(xs): return xs", "3: `return xs` needs `xs` as a real list"),
    ("def f(xs): f(xs)", "3: `f(xs)` does more with `xs` than scan it"),
    ("def f(xs): yield from xs", "4: `f(rows)` does more with `rows` than scan it"),
  )
  expect surveyed("{function}\nf(rows)") == refusal
}
