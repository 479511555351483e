// Recognizes the variables that a loop over the records works out.
//
// A merged loop runs early, so it mustn't change anything that the script can see. It starts its
// own totals afresh, and hands them over where the loop used to be.
import ./block
import ./effects { Effects, Script }
import ./survey { Survey }
import ./tree { Id, Tree, Var, Variable }

// The `total = 0` before a loop.
pub data Start { variable: Var, statement: Id, value: Id }

pub data Totals { starts: List<Start> = [], outputs: List<Var> = [] }

pub fn Totals.of(script: Script, survey: Survey, step: Size) -> Totals {
  tree = script.tree
  for_loop = survey.block.steps[step]
  var totals = Totals {}
  for name in tree.inputs(for_loop.region) {
    variable = tree.variable(name)
    if totals.outputs.has(variable)
        or survey.lists.variables().has(variable)
        or script.watch(name).visible_changes(tree, for_loop.effects).is_empty() {
      continue
    }

    if start_of(script, survey, step, variable) is some(start) {
      totals.starts.push(start)
      totals.outputs.push(variable)
    }
  }

  for variable in tree.bound_in(for_loop.region) {
    if tree.later_read(variable, for_loop.statement) is not none {
      totals.outputs.push_unique(variable)
    }
  }

  totals
}

pub fn Totals.owns(self, variable: Var) -> Bool { @starts.any(start => start.variable == variable) }

// Returns a variable's first value, if nothing can have seen the variable between there and the
// loop.
fn start_of(script: Script, survey: Survey, loop_step: Size, variable: Var) -> Start? {
  tree = script.tree
  steps = survey.block.steps
  known = tree.variables[variable]
  mentions = known.bindings + known.reads
  is_in_function = mentions.any(id => {
    around = tree.function_around(id)
    around != known.scope and tree.kind(around) == :function
  })

  position = try steps[..loop_step].find_last_where(
    step => mentions.any(id => step.effects.covers(id))
      or (is_in_function and not step.effects.unknown_code().is_empty())
  )

  step = steps[position]
  value = try first_value(tree, step.statement, variable)
  if script.first_effect(step.effects) is not none
      or not step.branches_without(steps[loop_step].statement).is_empty()
      or survey.uses.any(use => step.region.has(use.name)) {
    return none
  }

  for name in tree.inputs(step.region) + step.effects.called_inputs {
    if survey.block.last_change(tree, script.watch(name), position, loop_step) is not none {
      return none
    }
  }

  Start { variable, statement: step.statement, value }
}

// Finds the value in `x = value`, `x, y = value, other` or `x = y = 0`.
pub fn first_value(tree: Tree, statement: Id, variable: Var) -> Id? {
  if tree.kind(statement) != :assign { return none }
  value = tree.part(statement, :value)
  targets = tree.children_as(statement, :target)
  if targets.size > 1 and tree.kind(value) != :constant { return none }
  if targets.any(id => is_name_of(tree, id, variable)) { return value }

  if tree.kind(targets[0]) != :tuple or tree.kind(value) != :tuple { return none }
  names = tree.children(targets[0])
  values = tree.children(value)
  if names.size != values.size or (names + values).any(id => tree.kind(id) == :starred) {
    return none
  }

  values[try names.find_last_where(id => is_name_of(tree, id, variable))]
}

fn is_name_of(tree: Tree, id: Id, variable: Var) -> Bool {
  tree.kind(id) == :store and tree.variable(id) == variable
}

// Returns what a loop does, apart from building its own totals.
// The survey has made sure that it leaves the records alone.
pub fn Totals.effects(self, script: Script, for_loop: Id, records: Var) -> Effects {
  regions =
    @starts.map(start => script.tree.region(start.statement)) + [script.tree.region(for_loop)]
  script.effects(regions, @starts.map(start => start.variable) + [records])
}

// Returns the names whose values a loop needs. An output keeps its old value if the loop doesn't
// set it.
pub fn Totals.inputs(self, tree: Tree, for_loop: Id) -> List<Id> {
  var names = tree.inputs(tree.region(for_loop))
  for output in @outputs {
    names.append(tree.variables[output].bindings.filter(id => tree.contains(for_loop, id)))
  }

  names.filter(name => not @owns(tree.variable(name)))
    + @starts.flat_map(start => tree.inputs(tree.region(start.value)))
}

// Says why a loop's variables can't be moved into a function of their own.
pub fn Totals.objection(self, script: Script, for_loop: Id, done: Effects) -> Text? {
  tree = script.tree
  if tree.unset_input(for_loop, tree.after(for_loop)) is some(variable) {
    return "it may read {tree.quote_variable(variable)} before that has a value"
  }

  for output in @outputs {
    if not tree.is_set_between(output, 0, for_loop) {
      return "it leaves {tree.quote_variable(output)} set for later lines"
    }

    if is_read_after_error(script, output, for_loop) {
      return "{tree.quote_variable(output)} may be read after an error stops it halfway"
    }
  }

  own = tree.bound_in(tree.region(for_loop)) + @outputs
  name = try done.called_inputs.first_where(id => own.has(tree.variable(id)))
  "it shares {tree.quote_name(name)} with a function, on line {tree.line(name)}"
}

fn is_read_after_error(script: Script, variable: Var, for_loop: Id) -> Bool {
  tree = script.tree
  Variable { scope, reads, .. } = tree.variables[variable]
  is_outside = scope != tree.function_around(for_loop)
  for catcher in scope..tree.after(scope) {
    if not block.may_catch(tree, catcher) { continue }
    catches = tree.contains(catcher, for_loop) or (is_outside and script.may_run(catcher, for_loop))
    body = tree.children_as(catcher, :body)
    end = tree.after(body[body.size - 1])
    if catches and reads.any(id => id >= end or tree.may_read_from(id, catcher)) { return true }
  }

  false
}
