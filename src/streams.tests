fn streamed(expression: Str) -> Text {
  tree = Tree.parse(expression)
  edits.apply(tree.source, 0, tree.source.size, streaming(tree, 2))
}

expect streamed("[f(x) for x in list(xs) if x in [y for y in ys]]")
  == "(f(x) for x in _py.iter(xs) if x in [y for y in ys])"

expect streamed("map(f, open(p).readlines()[1:])")
  == "map(f, _itertools.islice(_py.iter(open(p)), 1, None))"

expect streamed("f.read().splitlines()") == "_split_lines(f)"

test "what needs the whole list is left alone" {
  expression = each(
    "reversed([x for x in xs])",
    "xs[1:-1]",
    "xs[n:]",
    "xs[1::2]",
    "f.readlines(10)",
    "list(*xs)",
  )
  expect streamed(expression) == expression
}
