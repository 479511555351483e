fn last_statement(tree: Tree) -> Id {
  tree.children(0).last() else panic("the script has a statement")
}

// Describes the first effect of a script's last statement.
fn effect(source: Str) -> Text? {
  // A name that's never set would count as an unknown builtin.
  script = Script.new(Tree.parse("rows, xs, y, c, seen = 1, 2, 3, 4, 5\n{source}"))
  script.first_effect(script.effects([script.tree.region(last_statement(script.tree))]))
}

test "working out a value has no effects" {
  expect effect(
    each(
      "x = sum(float(r.get('a', 0)) for r in rows)",
      "def parse(line):\n  row = \{}\n  row['a'] = line.split()\n  return row\nx = parse(y)",
      "def fact(n): return n and n * fact(n - 1)\nx = max(rows, key=fact)",
      "for x in xs:\n  if x: break",
      "import statistics",
    )
  ) is none
}

test "effects are found, however they're reached" {
  expect effect(
    each(
      "print(1)",
      "import alerts\nalerts.send(1)",
      "import db\nsession = db.connect()\nx = session.get(1)",
      "import alerts\nx = max(rows, key=alerts.rank)",
      "x = list(map(seen.add, rows))",
      "def a(): b()\ndef b(): print()\nx = a()",
      "def count():\n  global n\n  n += 1\nx = count()",
      "def once(r, seen=[]): seen.append(r)\nx = once(1)",
      "def mark(r): r['seen'] = 1\nx = mark(y)",
      "x = [ys.pop() for ys in [xs]]",
      "x = open('a').read()",
    )
  ) is not none
}

test "some reads are changes" {
  expect effect("from collections import defaultdict\nd = defaultdict(int)\nx = d[1]")
    == "`d[1]` on line 4 may add a key to a defaultdict"
  expect effect("g = (x for x in xs)\ny = sum(g)") == "`g` on line 3 may use up an iterator"
  expect effect("a = []\nb = a\nb += c")
    == "`b += c` on line 4 changes an object that other code can see"
}

// Says whether a script's last statement may change `limit`.
fn may_change_limit(source: Str) -> Bool {
  script = Script.new(Tree.parse("{source}\nlimit"))
  statements = script.tree.children(0)
  effects = script.effects([script.tree.region(statements[statements.size - 2])])
  not script.watch(script.tree.part(last_statement(script.tree), :value))
    .possible_changes(script.tree, effects)
    .is_empty()
}

test "a value can be changed through another name, a function or a library" {
  expect may_change_limit(
    each(
      "limit = 1\nlimit = 2",
      "limit = []\nadd = limit.append\nadd(1)",
      "limit = []\nbox = \{}\nsame = box\nsame['a'] = limit\nbox['a'].clear()",
      "limit = [1]\nother = limit\nother.append(2)",
      "settings = \{'a': [1]}\nlimit = settings['a']\nsettings['a'].clear()",
      "limit = 1\ndef lower():\n  global limit\n  limit = 0\nlower()",
      "import lib\nlimit = [1]\nlib.keep(limit)\nlib.refresh()",
      "import lib\nlimit = lib.limits\nlib.refresh()",
    )
  )
}

test "a value that nothing else can reach is left alone" {
  expect not may_change_limit(
    each(
      "import lib\nlimit = [1]\nlib.refresh()",
      "limit = [1]\nprint(limit)",
      "def limit(): return 1\nprint(limit())",
      "limit = [1]\nother = list(limit)\nprint(other)",
    )
  )
}
