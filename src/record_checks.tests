import ./planning
import ./rewrite

// Returns the last line of the new script.
fn last_line(lines: Str) -> Text {
  source = "import json, queue\nrows = [json.loads(x) for x in open('log')]\n{lines}"
  planned = planning.planned(Script.new(Tree.parse(source)))
  text = rewrite.streaming_version(planned.script, planned.survey, planned.schedule)
  (text.lines().last() else panic("the script has lines")).trim()
}

const through_library = "box = queue.Queue()\nbox.put(rows[0])\nfound = box.get()\n"

test "a line that can't reach a record has no check" {
  expect last_line("print(len(rows))\nown = []\nown += ['a']") == "own += ['a']"
}

test "a change to what came back from a library is checked" {
  expect last_line("{through_library}found.a = 1") == "_Owned.check_object(found).a = 1"
}

test "a script's attribute is checked even if it's named like a helper" {
  expect last_line("{through_library}found._log.clear()")
    == "_Owned.check_receiver(found._log).clear()"
}

test "an update keeps the checks that are inside it" {
  expect last_line("{through_library}found.a *= found.b.pop()")
    == "_py_whole = _Owned.check_object(found); _py_part = _py_whole.a; _py_part *= _Owned.check_by_identity(_py_part, _Owned.check_receiver(found.b).pop()); _py_whole.a = _py_part"
}
