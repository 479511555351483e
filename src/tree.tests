import ./python { InvalidScript }

fn texts(script: Str, kind: Kind) -> List<Text> {
  tree = Tree.parse(script)
  tree.all(tree.region(0), kind).map(id => "{tree.text(id)}")
}

test "a node knows its parts" {
  tree = Tree.parse("x = 1\ntop = max(rows, key=len)\n")
  call = tree.part(tree.children(0)[1], :value)
  expect tree.line(call) == 2 and tree.name(tree.part(call, :callee)) == "max"
  expect tree.keyword(call, "key").map(id => "{tree.text(id)}") == "len"
}

test "positions allow for accents, a byte-order mark and Windows line ends" {
  expect texts("\u{feff}a = 'é'\r\nb = ('°', f(a))\r\n", :call) == ["f(a)"]
}

test "positions are right inside f-strings" {
  script = "s = (f'''é \{\{f(1)}}\n  \{f(1):\{g(2)}} \{f(1)!r}\n\{h(f\"\{k(3)}\")}''' f'\{m(4)}')"
  expect texts(script, :call) == ["f(1)", "g(2)", "f(1)", "h(f\"\{k(3)}\")", "k(3)", "m(4)"]
}

expect texts("@cache\ndef f(): pass", :function) == ["@cache\ndef f(): pass"]

test "a call knows its last word and its receiver" {
  tree = Tree.parse("a.b.add(len(c))")
  calls = tree.all(tree.region(0), :call)
  expect calls.map(id => "{tree.called_word(id)}") == ["add", "len"]
  expect calls.filter_map(id => tree.receiver(id)).map(id => "{tree.text(id)}") == ["a.b"]
}

test "a statement's head is what's worked out first" {
  tree = Tree.parse("if a: pass\nwith b, c: pass\ntry: d\nfinally: pass")
  expect tree.children(0).filter_map(id => tree.head(id)).map(id => "{tree.text(id)}") == ["a", "b"]
}

test "forms that share a kind are told apart" {
  tree = Tree.parse("@a\nasync def f(): assert await g\ndef asynchronous(): raise awaited")
  expect tree.all(tree.region(0), :function).map(id => tree.is_async(id)) == [true, false]
  expect tree.all(tree.region(0), :raise).map(id => tree.is_assert(id)) == [true, false]
  expect tree.all(tree.region(0), :other).map(id => tree.is_await(id)) == [true]
}

test "a match has a subject and cases, and a try has handlers" {
  tree = Tree.parse("match a:\n  case 1 if b: pass\n  case c: pass\ntry: d\nexcept E: pass")
  [matching, trying] = tree.children(0) else panic("there are two statements")
  expect tree.text(tree.part(matching, :value)) == "a"
  expect tree.cases(matching).map(id => "{tree.text(tree.part(id, :pattern))}") == ["1", "c"]
  expect tree.cases(trying).map(id => tree.kind(id)) == [:handler]
}

test "what Python wouldn't run is refused" {
  expect Tree.parse("x = 1\nreturn x") fails InvalidScript {
    message: "line 2: 'return' outside function",
  }

  expect Tree.parse(each("x = (", "\0", "x = " + "-".repeat(100_000) + "1")) fails InvalidScript {
    ..,
  }

  expect Tree.parse([0x23, 0x0a, 0x0a, 0xff]) fails InvalidScript { message: "it isn't UTF-8" }
}

// Returns the inputs of a script's last statement.
fn last_inputs(script: Str) -> Text {
  tree = Tree.parse(script)
  last = tree.children(0).last() else panic("the script has a statement")
  tree.inputs(tree.region(last)).map(id => "{tree.name(id)}").join(" ")
}

test "a comprehension's and a function's own variables aren't inputs" {
  expect last_inputs("[r + a for r in r]") == "a r"
  expect last_inputs("def f(a, b=a):\n  global d\n  c = d = 1\n  return a + c + e") == "a e"
}

test "a variable is an input unless every way to it sets it" {
  expect last_inputs("for r in rows:\n  v = r\n  total += v") == "rows total"
  expect last_inputs("for r in rows:\n  if r: v = r\n  w = v") == "rows v"
  expect last_inputs("for r in rows:\n  try: v = r\n  except: continue\n  w = v") == "rows"
  expect last_inputs("for r in rows:\n  if r: v = r\n  else: assert r\n  w = v") == "rows v"
  expect last_inputs("if a: v = 1\nelse: w = v") == "a v"
}

// Says whether the `r` of a script's loop over `rows` is read afterwards.
fn is_left_for_later(script: Str) -> Bool {
  tree = Tree.parse(script)
  loops =
    tree.all(tree.region(0), :for_loop).filter(id => tree.text(id).starts_with("for r in rows"))
  tree.later_read(tree.variable(tree.part(loops[0], :target)), loops[0]) is not none
}

test "a loop's variable may be read after it" {
  expect is_left_for_later("for r in rows: pass\nprint(r)")
  expect is_left_for_later("def f(): return r\nfor r in rows: pass")
  expect is_left_for_later("while a:\n  print(r)\n  for r in rows: pass")
  expect not is_left_for_later("for r in rows: pass\nfor r in b: print(r)\n[r for r in c]")
}

test "a library's name is known through its import, unless the script takes it over" {
  tree = Tree.parse(
    "import math as m\nfrom os import path\nsum = 0\nm.sqrt(); path.join(); len(); sum()"
  )
  expect tree.all(tree.region(0), :call).map(id => tree.called_name(id))
    == ["math.sqrt", "os.path.join", "len", ""]
}

// The body of `f` has been written out below it, with its parameter renamed.
fn inlined() -> Tree {
  original = "def f(n):\n  print(n + rows)\nf(1)\n"
  Tree.parse_inlined("def f(n):\n  print(n + rows)\nprint(n_1 + rows)\n", Origins {
    original,
    pieces: [
      Piece { at: 0, start: 0, end: 28, call: 0 },
      Piece { at: 28, start: 12, end: 18, call: 1 },
      Piece { at: 34, start: 18, end: 19, call: 1, line: 2 },
      Piece { at: 37, start: 19, end: 28, call: 1 },
    ],
    sites: [Site {}, Site { quote: "`f(1)`", line: 3 }],
  })
}

test "code that has been written out is quoted as it was in its function" {
  tree = inlined()
  [call] = tree.all(tree.region(0), :call) else panic("the unused function's call is ignored")
  expect tree.text(call) == "print(n_1 + rows)" and tree.quote(call) == "`print(n + rows)`"
  expect tree.line(call) == 2 and tree.sites(call).map(site => site.line) == [3]
  expect tree.all(tree.region(0), :load).map(id => tree.quote_name(id))
    == ["`print`", "`n`", "`rows`"]
}
