// Returns a script's tree, and its last call.
fn last_call(script: Str) -> (Tree, Id) {
  tree = Tree.parse(script)
  call: Id = tree.all(tree.region(0), :call).last() else panic("the script has a call")
  (tree, call)
}

fn last_callee(script: Str) -> Callee {
  (tree, call) = last_call(script)
  called(tree, call)
}

expect last_callee("from math import sqrt as root\nroot(2)") == :function(:computes)
expect last_callee("from alerts import sqrt\nsqrt(2)") == :unknown
expect last_callee("max = pick\nmax(rows)") == :unknown
expect last_callee("rows.append(1)") is :method(:stores, _)

expect last_callee(each("list.append(xs, 1)", "lambda p: p.replace(q)", "lambda p: p.copy(q)"))
  == :unknown

expect last_callee("lambda x: " + each("x.replace(a, b)", "x.replace(day=1)", "x.copy()"))
  is :method(_, _)

expect last_callee("f = lambda r: r\nf(1)") is :own(_)
expect last_callee("@retry\ndef f(): pass\nf()") == :unknown

expect last_callee("import dataclasses\n@dataclasses.dataclass\nclass R:\n  x: int\nR(1)")
  == :record_class

expect last_callee("class R:\n  def __init__(self): send()\nR()") == :unknown

test "a file is only known to be read if its mode says so" {
  (tree, call) = last_call(each("open(p)", "open(p, 'rt')", "p.open(newline='')"))
  expect opens_to_read(tree, call)
  (other_tree, other_call) = last_call(each("open(p, 'w')", "open(p, mode=m)", "p.open('r+')"))
  expect not opens_to_read(other_tree, other_call)
}

test "max loops over one argument, but not over one of two" {
  tree = Tree.parse("max(a); max(b, c); len(d); [x for x in e]; x in f; next(g, h)")
  looped = tree.all(tree.region(0), :load).filter(id => is_iterated(tree, id))
  expect looped.map(id => "{tree.name(id)}").join(" ") == "a e f g"
}
