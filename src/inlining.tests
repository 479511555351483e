import ./survey

const load = "rows = list(open('log'))"

// Returns what follows the load, once the calls have been written out.
fn written(functions: Str, body: Str) -> Text {
  script = Script.new(Tree.parse("{functions}\n{load}\n{body}"))
  (steps, found, _) = survey.loads(script)[0]
  text = inlined(script, Calls.of(script, steps, found, Set())).text
  body_text = Tree.parse(text).source.cut_text("{load}\n").1 else panic("the load is copied")
  without_ends(body_text)
}

// Leaves out the lines that end a call's variables.
fn without_ends(text: Str) -> Text {
  text.lines().filter(line => line.trim() != "pass").join("\n")
}

test "each call has its own variables, and keeps its function's comments" {
  functions = """
    def share(xs, k=2):
      "A docstring."
      # The count.
      n = len(xs)  # All of them.
      return n / k
    """
  expect written(functions, "print(share(rows), share(k=input(), xs=rows))") == """
    k_1 = 2
    # From `share(rows)` on line 7:
    # The count.
    n_1 = len(rows)  # All of them.
    _share_1 = n_1 / k_1
    k_2 = input()
    # From `share(k=input(), xs=rows)` on line 7:
    # The count.
    n_2 = len(rows)  # All of them.
    _share_2 = n_2 / k_2
    print(_share_1, _share_2)
    """
}

test "a call in an elif only runs if that's reached" {
  expect written("def n(xs): return len(xs)", "if a: b; c\nelif n(rows): d\nelif e: f") == """
    if a:
        b
        c
    else:
        # From `n(rows)` on line 4:
        _n_1 = len(rows)
        if _n_1:
            d
        elif e:
            f
    """
}

test "a parameter has a variable of its own if its argument's name won't do" {
  (function, call) = each(
    ("def f(xs, k): k += len(xs)", "f(rows, a)"),
    ("def f(xs, k): return [k for a in xs]", "f(rows, a)"),
    ("def f(xs, k): return len(xs), lambda: k", "f(rows, a)\na = 2"),
    ("def f(xs, k): return [x for x in xs if x > k]", "f(rows, a)\na = 2"),
    ("def f(xs, k): g(len(xs), k)\ndef g(*_):\n  global a\n  a = 2", "f(rows, a)"),
  )
  expect written(function, "a = 1\n{call}").starts_with("a = 1\nk_1 = a\n")
}

// Returns the lines for a statement that calls `n`, without their comments.
fn hoisted(statement: Str) -> Text {
  written("def n(xs): return len(xs)", statement)
    .lines()
    .filter(line => not line.contains("#"))
    .join("|")
}

test "what comes before a call in its statement is worked out first" {
  expect hoisted("out.write(a, b(), *c, n(rows), d())")
    == "_b_1 = b()|_value_1 = [*(c)]|_n_1 = len(rows)|out.write(a, _b_1, *_value_1, _n_1, d())"
  expect hoisted("a[n(rows)] = b()") == "_b_1 = b()|_n_1 = len(rows)|a[_n_1] = _b_1"
  expect hoisted("a[0] += n(rows)")
    == "_value_1 = a[0]|_n_1 = len(rows)|_value_1 += _n_1|a[0] = _value_1"
  expect hoisted("f'\{a:\{b}} \{n(rows) = }'")
    == "_value_1 = f'''\{a:\{b}}'''|_n_1 = len(rows)|f'\{_value_1} n(rows) = \{_n_1!r}'"
}

test "a call that may be skipped is put under an if" {
  expect hoisted("print(a or n(rows))")
    == "_value_1 = a|if not _value_1:|    _n_1 = len(rows)|    _value_1 = _n_1|print(_value_1)"
  expect hoisted("print(0 if a else n(rows))")
    == "if a:|    _value_1 = 0|else:|    _n_1 = len(rows)|    _value_1 = _n_1|print(_value_1)"
}

test "a variable is renamed however it's set" {
  functions = """
    def f(xs):
      import os.path, json as j; from a.b import c
      n: Count = len(xs)
      def g():
        nonlocal n
      try: pass
      except (E) as e: pass
      match n:
        case [a, *b, \{1: 2 as d, **m}]: pass
    """
  expect written(functions, "f(rows)").lines()[1..] == [
    "import os.path as _os_1; import os as os_1; import json as j_1",
    "from a.b import c as c_1",
    "n_1 = len(rows)",
    "def g_1():",
    "  global n_1",
    "try: pass",
    "except (E) as e_1: pass",
    "match n_1:",
    "  case [a_1, *b_1, \{1: 2 as d_1, **m_1}]: pass",
  ]
}

test "the variables of the function that loads don't hide the script's" {
  functions = """
    def f(xs):
      global total
      total = len(xs) + limit
    def main(limit):
    """
  script = Script.new(Tree.parse("{functions}\n  {load}\n  f(rows)\n  print(limit)"))
  (steps, found, _) = survey.loads(script)[0]
  expect without_ends(inlined(script, Calls.of(script, steps, found, Set())).text).ends_with("""
    def main(limit_1):
      global total
      {load}
      # From `f(rows)` on line 6:
      total = len(rows) + limit
      print(limit_1)
    """)
}
