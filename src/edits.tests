test "the outer of two edits wins, and an insertion goes before it" {
  changes = [
    Edit { start: 2, end: 3, text: "inner" },
    Edit { start: 1, end: 4, text: "X" },
    Edit { start: 1, end: 1, text: "+" },
  ]
  expect apply("abcde", 0, 5, changes) == "a+Xe"
  expect apply("abcde", 2, 4, changes) == "innerd"
}

test "a statement is indented anew, but not the inside of its strings" {
  tree = Tree.parse("if a:\n\tfor x in y:\n\t\tz = '''1\n\t2'''\n\n\t\tw = 3\n")
  statement = tree.all(tree.region(0), :for_loop)[0]
  expect statement_text(tree, statement, [], "  ")
    == "for x in y:\n  \tz = '''1\n\t2'''\n\n  \tw = 3"
}

test "statements that share a line are moved apart" {
  tree = Tree.parse("if a:\n  with b: c = 1; d = 2\n  e = 3 ; f = 4\n")
  moves = tree.all(tree.region(0), :assign).filter_map(id => own_line(tree, id))
  expect apply(tree.source, 0, tree.source.size, moves)
    == "if a:\n  with b:\n      c = 1\n      d = 2\n  e = 3\n  f = 4\n"
}
