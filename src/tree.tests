import ./python { InvalidScript }

fn texts(script: Str, kind: Kind) -> List<Text> {
  tree = Tree.parse(script)
  tree.all(tree.region(0), kind).map(id => "{tree.text(id)}")
}

test "a node knows its parts" {
  tree = Tree.parse("x = 1\ntop = max(rows, key=len)\n")
  call = tree.part(tree.children(0)[1], :value)
  expect tree.line(call) == 2 and tree.name(tree.part(call, :callee)) == "max"
  expect tree.keyword(call, "key").map(id => "{tree.text(id)}") == "len"
}

test "positions allow for accents, a byte-order mark and Windows line ends" {
  expect texts("\u{feff}a = 'é'\r\nb = ('°', f(a))\r\n", :call) == ["f(a)"]
}

test "positions are right inside f-strings" {
  script = "s = (f'''é \{\{f(1)}}\n  \{f(1):\{g(2)}} \{f(1)!r}\n\{h(f\"\{k(3)}\")}''' f'\{m(4)}')"
  expect texts(script, :call) == ["f(1)", "g(2)", "f(1)", "h(f\"\{k(3)}\")", "k(3)", "m(4)"]
}

expect texts("@cache\ndef f(): pass", :function) == ["@cache\ndef f(): pass"]

test "what Python wouldn't run is refused" {
  expect Tree.parse("x = 1\nreturn x") fails InvalidScript {
    message: "line 2: 'return' outside function",
  }

  expect Tree.parse(each("x = (", "\0", "x = " + "-".repeat(100_000) + "1")) fails InvalidScript {
    ..,
  }

  expect Tree.parse([0x23, 0x0a, 0x0a, 0xff]) fails InvalidScript { message: "it isn't UTF-8" }
}
