import ./plan { Scan }

// The sum needs the count that's inside it, and the extreme needs nothing.
const planned = """
  limit = input()
  _pass = _Pass(_log)
  @_pass.add
  def _n(rows): return _count(rows)
  @_pass.add
  def _top(rows): return max(rows)
  _pass.run()
  _pass = _Pass(_log)
  @_pass.add
  def _total(rows): return sum(r / _n() for r in rows)
  _pass.run()
  _guard.release()
  print(_total())
  print(_top())
  """

fn is_accepted(script: Str) -> Bool {
  scans = [
    Scan { step: 1, ready: 0, needs: [], is_mergeable: true },
    Scan { step: 1, ready: 0, needs: [0], is_mergeable: true },
    Scan { step: 2, ready: 1, needs: [], is_mergeable: true },
  ]
  merged: List<Merged?> = [
    Merged { function: "_n", caller: "_total" },
    Merged { function: "_total" },
    Merged { function: "_top" },
  ]
  Outline.of(Tree.parse(script)).follows(Plan.of(copy scans), merged)
}

expect is_accepted(planned)

test "a script that strays from the plan is rejected" {
  (right, wrong) = each(
    ("_pass.run()\n_pass = _Pass(_log)\n", ""),
    ("@_pass.add\ndef _top", "_pass.run()\n_pass = _Pass(_log)\n@_pass.add\ndef _top"),
    ("_pass.run()\n_pass = _Pass(_log)\n", "_pass.run()\n"),
    ("_pass.run()\n_guard", "_guard"),
    ("@_pass.add\ndef _top", "def _top"),
    ("def _top", "def _extra(rows): pass\n@_pass.add\ndef _top"),
    ("max(rows)", "max(rows) / _n()"),
    ("/ _n()", "/ len(rows)"),
    ("print(_top())", "print(max(rows))"),
    ("print(_total())\nprint(_top())", "print(_top())\nprint(_total())"),
    ("limit = input()", "print(_total())"),
    ("_guard.release()", "limit = input()"),
  )
  expect planned.contains(right)
  expect not is_accepted(planned.replace(right, wrong))
}
