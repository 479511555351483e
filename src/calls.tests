import ./survey

// Returns the calls that are written out, in order.
fn found(body: Str) -> Text {
  script =
    Script.new(Tree.parse("rows = list(open('log'))\ndef n(xs, k=1): return len(xs)\n{body}"))
  (steps, load, _) = survey.loads(script)[0]
  Calls.of(script, steps, load, Set()).all[1..]
    .map(call => "{script.tree.text(call.at.id)}")
    .join("; ")
}

test "a call is written out if it's given a list, or its function names one" {
  expect found("n(rows)\nn(k=2, xs=rows[1:])\nn([1])") == "n(rows); n(k=2, xs=rows[1:])"
  expect found("hot = []\nfor r in rows: hot.append(r)\nn(hot)") == "n(hot)"
  expect found("def f(): return n(rows)\ndef g(): return f()\ng()") == "g(); f(); n(rows)"
  expect found("def f(xs=rows): return xs[1:]\nn(f())") == "f(); n(f())"
  expect found("f = lambda g, xs: g(xs)\nf(n, rows)") == "f(n, rows); g(xs)"
}

test "each call has its own lists" {
  expect found("def f(xs, ys): return n(xs), n(ys)\nf(rows, [])\nf([], rows)")
    == "f(rows, []); n(xs); f([], rows); n(ys)"
}

test "a call that would fail, or is repeated, is left as it is" {
  expect found(
    each(
      "n(rows, 1, 2)",
      "n(rows, xs=1)",
      "n(k=rows)",
      "f(rows)\ndef f(xs): pass",
      "def f(xs, /): pass\nf(xs=rows)",
    )
  ) == ""
  expect found(each("while n(rows): pass", "for k in 1, 2: n(rows)", "print(1 < 0 < n(rows))"))
    == ""
  expect found("for k in [x for x in range(n(rows))]: pass") == "n(rows)"
}
