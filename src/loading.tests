// Returns the lines of a script's first load, once it's checked.
fn load_lines(source: Str) -> List<Size>? {
  script = Script.new(Tree.parse("import csv, json, sys\n{source}"))
  steps = Block.around(script, 1)
  for step in 0..steps.steps.size {
    load = load_at(script, steps, step) else continue
    load.check(script, steps)
    return load.steps.map(at => Size(script.tree.line(steps.steps[at].statement) - 1))
  }

  none
}

fn refusal(source: Str) -> Text {
  _ = load_lines(source) catch Obstacle(found) { return found.reason }
  "none"
}

test "the usual ways to load a log are recognized" {
  expect load_lines("rows = [json.loads(line) for line in open('a')]") == [1]
  expect load_lines("with open('a') as f:\n  rows = f.read().splitlines()") == [1, 2]
  expect load_lines("f = open('b')\nf = open('a')\nprint()\nrows = list(csv.reader(f))\nf.close()")
    == [2, 4]
  expect load_lines("""
    rows = []
    with open(sys.argv[1]) as f:
      reader = csv.reader(f)
      header = next(reader)
      for fields in reader:
        row = dict(zip(header, fields))
        row['fuel'] = float(row['fuel'])
        rows.append(row)
    print(header)
    """)
    == [2, 3, 4, 5]
}

expect load_lines("rows = [n for n in range(9)]") is none

test "a load that can't be repeated is refused" {
  expect refusal("rows = list(sys.stdin)") == "standard input can't be read a second time"
  expect refusal("rows = []\nfor line in open('a'):\n  print(line)\n  rows.append(line)")
    == "loading is repeated for each pass, but `print(line)` on line 4 has effects that aren't recognized"
  expect refusal("rows = []\nfor n, line in enumerate(open('a')): rows.append(line)\nprint(n)")
    == "`n` is left over from loading, which no longer happens first"
  expect refusal("skip = ['x']\nrows = [x for x in open('a') if x not in skip]\nskip.clear()")
    == "this changes `skip`, which loading needs again for each pass"
  expect refusal(
    "rows = []\nfor line in open('a'):\n  row = \{}\n  rows.append(row)\n  row['a'] = 1"
  ) == "`row['a']` may change a record after it's appended"
}

test "a load that wouldn't save memory is refused" {
  expect refusal("rows = [x for x in open('a').read().split(';')]")
    == "`open('a').read()` takes in the whole log at once"
  expect refusal("rows = [x for x in sorted(open('a'))]")
    == "`sorted(open('a'))` takes in the whole log at once"
}

test "a function's list is a load, unless the function does more with it" {
  start = "def load(path):\n  rows = []\n  for x in open(path): rows.append(x)\n"
  expect load_lines("{start}  return rows\nlog = load('a')") == [5]
  expect load_lines("{start}  rows.sort()\n  return rows\nlog = load('a')") is none
  expect refusal("def load():\n  return [x for x in sorted(open('a'))]\nlog = load()")
    == "`sorted(open('a'))` takes in the whole log at once"
}

test "records from several files can be converted, but one record can't be reused" {
  files =
    "rows = []\nfor path in sys.argv[1:]:\n  same = \{}\n  for row in csv.DictReader(open(path)):\n"
  expect load_lines("{files}    row['a'] = 1\n    rows.append(row)") == [2]
  expect refusal("{files}    same['a'] = row\n    rows.append(same)")
    == "`same['a']` may change a record after it's appended"
}
