// Describes the use of `rows` in a statement, and gives its streaming form.
fn described(statement: Str) -> Text? {
  script = Script.new(Tree.parse("import collections; rows = 0\n{statement}"))
  tree = script.tree
  name = tree.all(tree.region(0), :load).first_where(id => tree.name(id) == "rows")
    else panic("it's there")
  found = try use_of(script, name)
  "{found.purpose.label}: {edits.statement_text(tree, found.node, found.edits, "")}"
}

test "counts, sums, extremes and grouped totals are recognized" {
  expect described("print(len(rows))") == "count: _count(rows)"
  expect described("if not rows: pass") == "count: _count(rows)"
  expect described("n = sum(1 for r in rows if r)") == "count: sum(1 for r in rows if r)"
  expect described("t = sum(map(float, rows)) / 2") == "sum: sum(map(float, rows))"
  expect described("m = max(rows, key=len)[0]") == "extreme: max(rows, key=len)"
  expect described("c = collections.Counter(r[0] for r in rows)")
    == "grouped total: collections.Counter(r[0] for r in rows)"
  expect described("last = rows[-1]") == "lookup: _item(rows, -1)"
  expect described("few = rows[:5]") == "lookup: _item(rows, _py.slice(5))"
}

test "a sort that's cut on the spot is an extreme" {
  cut = each("[:5]", "[-5:]", "[0]", "[-1]", "[:0]", "[:n]", "[-args.top:]", "[ : (n) ]")
  expect described("n = 3; print(sorted(rows, reverse=True, key=len){cut})")
    == "extreme: _py_sorted(rows, reverse=True, key=len){cut}"
  expect described("n = 3; sorted([r for r in rows]){cut}")
    == "extreme: _py_sorted((r for r in rows)){cut}"
}

test "a sort that's cut in any other way is a list" {
  cut = each(
    "[1]",
    "[-2]",
    "[n]",
    "[5:]",
    "[n:]",
    "[0:5]",
    "[:-5]",
    "[:-n]",
    "[::n]",
    "[:5:2]",
    "[-5:-1]",
    "[:]",
    "[:n + 1]",
    "[:d['n']]",
    "[:f().n]",
    "[:2.0]",
    "[-0:]",
    "[-zero:]",
    "[:minus]",
    "[:nothing]",
  )
  expect described("zero = 0; minus = -1; unset = None; nothing = unset; sorted(rows){cut}")
    == "list: sorted(rows)"
}

test "so is one with other arguments, or that's itself a key" {
  call = each("sorted(rows, len)", "sorted(rows, **options)", "sorted(rows, cmp=f)")
  expect described("{call}[:5]") == "list: {call}"
  expect described("d[sorted(rows)]") == "list: sorted(rows)"
}

test "a list that's only built to be counted or added up is skipped" {
  expect described("len([r for r in rows[1:] if r])")
    == "count: _count((r for r in _itertools.islice(rows, 1, None) if r))"
  expect described("len(list(filter(None, rows)))") == "count: _count(_py.iter(filter(None, rows)))"
}

test "a list is still built if its reader may stop early or has effects" {
  statement = each(
    "any([r for r in rows])",
    "sum(print(x) for x in [r for r in rows])",
    "for x in [r for r in rows]: pass",
  )
  expect described(statement) == "list: [r for r in rows]"
}

expect described("print(rows[1:])") == "list: [*_itertools.islice(rows, 1, None)]"

test "some uses need a real list" {
  expect described(
    each(
      "rows.sort()",
      "print(rows)",
      "rows[n]",
      "rows[2:5]",
      "max(rows, [1])",
      "x = rows or []",
      "g = (r for r in rows)",
      "for r in reversed(rows): pass",
    )
  ) is none
}
