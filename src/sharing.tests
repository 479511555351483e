// Says whether a script's last expression may be one of the records in `rows`.
fn may_be_a_record(script: Str) -> Bool {
  tree = Tree.parse("rows = 0\n{script}")
  records =
    Reach.of(all_transfers(tree), [:variable(0)], :until_stored, depth: 1, follows_guesses: false)
  statement = tree.all(tree.region(0), :expression_statement).last() else panic("it ends with one")
  records.may_be(shares(tree, tree.part(statement, :value)))
}

test "a record is followed through collections and calls" {
  expect may_be_a_record(
    each(
      "top = max(rows, key=len)\ntop",
      "top = min((r for r in rows if r), default=None)\ntop",
      "for i, r in enumerate(sorted(rows)[:3]): r",
      "for r in rows: pass\nr",
      "def keep(d, r): d['a'] = r\nbox = \{}\nkeep(box, rows[0])\nbox['a']",
      "by = \{}\nfor r in rows: by.setdefault(1, []).append(r)\nfor k, v in by.items(): v[0]",
      "def second(a, b): return b\nsecond(1, b=rows[0])",
      "def each(xs):\n  yield from xs\nnext(each(rows))",
      "next(map(lambda r: (1, r), rows))[1]",
      "import collections\ncollections.OrderedDict((1, r) for r in rows)[1]",
      "def first(*all): return all[0]\nfirst(*rows)",
      "tags = rows[0]['tags']\ntags",
    )
  )
}

test "a copy of a record, or a collection of them, isn't one" {
  expect not may_be_a_record(
    each(
      "dict(rows[0])",
      "[r for r in rows]",
      "by = \{}\nfor r in rows: by[r['site']] = \{'name': r['site'], 'all': []}\nby['a']['all']",
      "for r in rows: pass\nfor r in others: r",
      "for r in rows: pass\nr = []\nr",
      "sum(r['fuel'] for r in rows)",
    )
  )
}
