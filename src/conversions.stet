// Recognizes loops that finish off the records right after they're loaded, such as
// `for r in rows: r["fuel"] = float(r["fuel"])`. They become part of reading the log.
import ./block { Block }
import ./effects { Script }
import ./loading { Load }
import ./tree { Id, Region }

// Returns the steps of those loops.
pub fn conversions(script: Script, block: Block, load: Load) -> List<Size> {
  tree = script.tree
  list = tree.variables[load.filling.list]
  var steps = List<Size>()
  for name in list.reads.filter(id => id >= block.steps[load.filling.step].region.after) {
    step = block.step_at(name) else break
    if list.bindings.any(id => load.filling.binding < id < name)
        or not is_conversion(script, block, step, name) {
      break
    }

    steps.push(step)
  }

  steps
}

// The loop has to change each record by itself, reach its own end each time, and do nothing else.
fn is_conversion(script: Script, block: Block, position: Size, list: Id) -> Bool {
  tree = script.tree
  step = block.steps[position]
  for_loop = step.statement
  if tree.kind(for_loop) != :for_loop or tree.part(for_loop, :iterable) != list { return false }
  if not step.branches.is_empty() { return false }
  record = tree.part(for_loop, :target)
  if tree.kind(record) != :store or tree.child(for_loop, :orelse) is not none { return false }
  if tree.variables[tree.variable(record)].bindings.count(id => step.region.has(id)) > 1 {
    return false
  }

  body = Region { first: tree.part(for_loop, :body), after: step.region.after }
  if tree.all(body, :jump).any(jump => script.leaves(jump, body)) { return false }

  done = script.effects([step.region], [tree.variable(list)])
  inputs = tree.inputs(step.region).filter(id => id != list) + done.called_inputs
  not step.effects.changes.is_empty()
    and script.first_effect(done) is none
    and tree.bound_in(step.region).all(variable => tree.later_read(variable, for_loop) is none)
    and inputs.all(
      id => tree.variable(id) != tree.variable(list) and stays_from(script, block, position, id)
    )
}

fn stays_from(script: Script, block: Block, position: Size, name: Id) -> Bool {
  watch = script.watch(name)
  block.steps[position..].all(step => watch.visible_changes(script.tree, step.effects).is_empty())
}
