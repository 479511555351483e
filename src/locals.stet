// Makes the variables of a call that's written out behave as a function's did: they let go of their
// objects when it ends, and raise a function's error if they're read before they're set.
import ./edits { Edit }
import ./effects { Script }
import ./inlining
import ./schedule { Schedule }
import ./sharing { Share }
import ./survey { Survey }
import ./tree { Id, Tree, Var }

// Fills in or removes the lines that were only written in case they'd be needed. `others` are the
// rest of the rewrite's edits.
pub fn tidying(script: Script, survey: Survey, schedule: Schedule, others: [Edit]) -> List<Edit> {
  tree = script.tree
  inputs = survey.names_read_again(tree)
    + survey.lists.filters.flat_map(filter => filter.inputs + filter.called_inputs)
  needed = Set.of(inputs.map(name => tree.variable(name)) + survey.lists.variables())
  var numbers = Map<Text, Var>()
  for variable, known in tree.variables { numbers[known.name] = variable }
  var changes = List<Edit>()
  for id in tree.all(tree.region(0), :pass) {
    node = tree.nodes[id]
    var first = node.start
    if tree.duty(id) is some(:ends(names)) {
      // A merged loop works out its totals' first values again, which may be after the call.
      step = survey.block.step_at(id) else survey.block.steps.size
      later =
        schedule.calculations.flat_map(each => each.readings.filter(reading => reading.step > step))
      freed = names.filter(
        name => numbers.get(name) is some(variable)
          and not needed.has(variable)
          and not later.any(reading => reading.variable == variable)
          and should_free(script, variable)
      )
      if not freed.is_empty() {
        changes.push(
          edits.replacing(tree, id, "{freed.join(" = ")} = None; del {freed.join(", ")}")
        )
        continue
      }

      if tree.child(node.parent, node.role) == id { continue }
    } else if node.role == :orelse and tree.is_gate(node.parent) {
      first = line_end_before(tree, first)
    } else {
      continue
    }

    start = line_end_before(tree, first)
    if not others.any(other => start < other.start < node.end) {
      changes.push(Edit { start, end: node.end, text: "" })
    }
  }

  changes
}

// Returns the position of the line end before some text.
fn line_end_before(tree: Tree, at: Size) -> Size {
  tree.source[..at].find_last('\n') else panic("a call isn't on the first line")
}

// A file is closed once nothing has it, and the load's next round mustn't find an old value.
fn should_free(script: Script, variable: Var) -> Bool {
  tree = script.tree
  value = [Share { holder: :variable(variable) }]
  local = tree.local(variable) else return false
  matters = local.may_be_unset
    or script.objects.iterators.may_hold(value)
    or tree.variables[variable].bindings.any(id => script.may_be_unrecognized(id))
    or (local.call is not none and script.objects.may_be_collection(value))
  matters and not tree.variables[variable].reads.any(name => inlining.is_captured(tree, name))
}

// Returns the names of the calls' variables that may be read before they're set.
pub fn unsure(tree: Tree) -> Set<Text> {
  var names = Set<Text>()
  for variable, known in tree.variables {
    if tree.local(variable)?.may_be_unset == true { names.add(known.name) }
  }

  names
}

// Adds a check to each such reading in the rewritten script.
pub fn checked(written: Tree, names: Set<Text>) -> Text {
  var changes = List<Edit>()
  for known in written.variables.filter(each => names.has(each.name)) {
    for id in known.reads.filter(name => not written.is_set_since(0, name)) {
      check = "_py_local(lambda: {known.name})"
      changes.push(
        if written.kind(id) == :load {
          edits.replacing(written, id, check)
        } else {
          edits.before(written, written.parent(id), "{check}; ")
        }
      )
    }
  }

  edits.apply(written.source, 0, written.source.size, changes)
}
