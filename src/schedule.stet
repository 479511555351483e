// Works out what each use of the records depends on, and has the planner put them in passes.
//
// A calculation that joins an earlier pass runs before the lines that prepare its inputs. If those
// lines only work out values, it repeats them for itself. Otherwise it has to wait for them.
import ./block { Block, repeater }
import ./calls
import ./effects { Effects, Script, Watch }
import ./endings
import ./plan { Pass, Plan, Scan }
import ./sharing { Holder, Share }
import ./streams
import ./survey { Survey }
import ./totals { Totals }
import ./tree { Id, Tree, Var }
import ./uses { Use }

// A variable that's read at one step, and the step that last changed it since the load.
pub data Reading { variable: Var, step: Size, source: Size? }

// A place that a calculation can't be moved above, and what may happen there.
pub data Barrier { step: Size, at: Id, cause: Cause }

pub type Cause = changes_input(Id) | changes_setting | ends_script | may_skip

pub fn Barrier.describe(self, tree: Tree) -> Text {
  line = "line {tree.line(@at)}"
  match @cause {
    :changes_input(name) => "depends on {tree.quote_name(name)}, which {line} sets or may change"
    :changes_setting => "depends on how numbers are worked out, which {line} sets or may change"
    :ends_script => "has a `while` loop, which has to wait in case {line} ends the script"
    :may_skip => "has a `while` loop, which has to wait in case the condition on {line} skips it"
  }
}

pub data Calculation {
  use: Use,
  step: Size,
  anchor: Size,  // Its pass can't come after this step, as it may be inside that one's statement.
  totals: Totals? = none,  // A loop that's a step of its own has these.
  why_unmerged: Text? = none,
  needs: Map<Size, Id> = Map(),  // Each calculation that it needs, and the name that brings it in.
  barrier: Barrier? = none,  // The last one.
  preparation: Set<Size> = Set(),  // The steps that it can repeat.
  readings: List<Reading> = [],
}

pub type Schedule { pub readonly calculations: List<Calculation>, pub readonly plan: Plan }
  // The planner is told all that was found.
  claim @plan.scans.size == @calculations.size
    and every i in 0..@calculations.size { describes(@plan.scans[i], @calculations[i]) }

spec fn describes(scan: Scan, calculation: Calculation) -> Bool {
  scan.step == calculation.anchor
    and scan.is_mergeable == (calculation.why_unmerged is none)
    and every other: Size { scan.needs.has(other) == calculation.needs.has(other) }
    and if calculation.barrier is some(barrier) {
      scan.ready == barrier.step + 1
    } else {
      scan.ready == 0
    }
}

// A pass that's under a gate is run in the gate's `else` too, for the scans that come after it.
pub data Spare { gate: Id, members: List<Size> }

pub fn Schedule.spares(self, tree: Tree, steps: Block, pass: Pass) -> List<Spare> {
  steps.steps[pass.step].branches
    .map(gate => Spare {
      gate: gate.owner,
      members: pass.members.filter(
        member => not tree.contains(gate.owner, @calculations[member].use.node)
      ),
    })
    .filter(spare => not spare.members.is_empty())
}

pub fn Schedule.of(script: Script, survey: Survey) -> Schedule {
  var tracer = Tracer { script, survey }
  for use in survey.uses {
    calculation = tracer.trace(use)
    tracer.done.push(calculation)
  }

  scans = tracer.done.map(calculation => Scan {
    step: calculation.anchor,
    ready: if calculation.barrier is some(barrier) { barrier.step + 1 } else { 0 },
    needs: calculation.needs.keys(),
    is_mergeable: calculation.why_unmerged is none,
  })

  Schedule { calculations: tracer.done, plan: Plan.of(scans) }
}

type Tracer {
  script: read Script,
  survey: read Survey,
  done: List<Calculation> = [],
  watches: Map<(Holder, Bool), Watch> = Map(),
}

// A name whose value is needed at a step, for the statement `reader`. `cause` is the calculation's
// own name that led to it.
data Need { name: Id, step: Size, reader: Id, cause: Id, can_repeat: Bool }

fn Tracer.trace(edit self, use: Use) -> Calculation {
  script = @script
  tree = script.tree
  step = @survey.block.step_at(use.name) else panic("the survey only has uses in the block")
  reader = @survey.block.steps[step].statement
  var calculation = Calculation { use, step, anchor: @survey.block.anchor(step) }
  if use.purpose == :for_loop and use.node == reader {
    calculation.totals = Totals.of(script, @survey, step)
  }

  (done, inputs) = match calculation.totals {
    some(totals) =>
      (totals.effects(script, use.node, tree.variable(use.name)), totals.inputs(tree, use.node))
    none => (script.effects([tree.region(use.node)]), tree.inputs(tree.region(use.node)))
  }

  filters = @survey.lists.chain(tree, @survey.block, use.name)
  names = @outside_calculations(inputs, use.node).filter(id => id != use.name)
    + filters.flat_map(filter => copy filter.inputs)
  called_inputs = done.called_inputs + filters.flat_map(filter => copy filter.called_inputs)
  calculation.why_unmerged =
    @objection(calculation, done) else @objection_to_inputs(use, step, names + called_inputs)
  if calculation.why_unmerged is not none { return calculation }

  for inner in @calculations_in(use.node) { calculation.needs[inner] = @done[inner].use.node }
  var pending = names.map(name => Need { name, step, reader, cause: name, can_repeat: true })
  pending.append(called_inputs.map(name => Need {
    name,
    step,
    reader,
    cause: name,
    can_repeat: false,
  }))

  while pending.pop() is some(need) { pending.append(@follow(edit calculation, need)) }
  @wait_for_settings(edit calculation)
  @wait_for_endings(edit calculation, done, filters.map(filter => filter.filling.step))
  Calculation { anchor, totals, barrier, .. } = calculation
  if barrier is some(late) and late.step >= anchor {
    why = if late.cause is :changes_input(name) {
      changed_in_statement(tree, name, @survey.block.steps[anchor].statement)
    } else {
      "it {late.describe(tree)}"
    }

    return Calculation { use, step, anchor, totals, why_unmerged: why }
  }

  calculation
}

fn changed_in_statement(tree: Tree, name: Id, statement: Id) -> Text {
  "it uses {tree.quote_name(name)}, which may change inside the same statement, from line {tree.line(statement)}"
}

fn Tracer.calculations_in(self, id: Id) -> List<Size> {
  var found = List<Size>()
  for position, calculation in @done {
    if @script.tree.contains(id, calculation.use.node) { found.push(position) }
  }

  found
}

// Leaves out the names that belong to the calculations inside a node.
fn Tracer.outside_calculations(self, names: [Id], id: Id) -> List<Id> {
  inner = @calculations_in(id)
  names.filter(
    name => not inner.any(position => @script.tree.contains(@done[position].use.node, name))
  )
}

fn Tracer.watch(edit self, name: Id) -> Watch {
  script = @script
  @watches.get_or_insert_by(script.watch_key(name), () => script.watch(name))
}

// Says why a use can't run at another time, whatever its inputs are.
fn Tracer.objection(self, calculation: Calculation, done: Effects) -> Text? {
  tree = @script.tree
  Calculation { use, step, .. } = calculation
  statement = @survey.block.steps[step].statement
  if use.purpose == :passed {
    function = tree.parent(uses.parameter_for(tree, use.name) else panic("it's passed to one"))
    is_run_again = calls.is_in_loop(tree, @survey.block.steps[0].statement)
    cause = calls.objection(@script, use.node, function, statement, is_run_again)
      else "the function can't be planned as if it were written here"
    return "{cause}, and each of its scans reads the log"
  }

  if @script.first_effect(done) is some(effect) { return effect }
  if calculation.totals is some(totals) {
    if totals.objection(@script, use.node, done) is some(reason) { return reason }
  } else if use.purpose == :for_loop {
    return "it's inside the statement on line {tree.line(statement)}"
  } else if use.purpose == :walk {
    return "it isn't a recognized calculation"
  } else if tree.bound_in(tree.region(use.node)) is [variable, ..] {
    return "it also sets {tree.quote_variable(variable)}"
  }

  inner = @calculations_in(use.node).filter(position => @done[position].why_unmerged is none)
  for other in @survey.uses {
    is_known =
      other.name == use.name or inner.any(position => @done[position].use.name == other.name)
    if tree.contains(use.node, other.name) and not is_known {
      return "it has another scan inside it, on line {tree.line(other.name)}"
    }
  }

  can_share = use.is_reusable(@script) or uses.is_searched(tree, use.node)
  if not can_share and repeater(tree, use.node, statement) is some(outer) {
    return "it makes a new collection each time around line {tree.line(outer)}"
  }

  if @script.settings.possible_change(@survey.block.steps[step].effects) is some(at) {
    return "{tree.quote(at)} on line {tree.line(at)} may change how numbers are worked out"
  }

  if not endings.has_while(tree, done) { return none }
  if endings.in_same_statement(@script, statement, use.node) is some(at) {
    return "it {Barrier { step, at, cause: :ends_script }.describe(tree)}"
  }

  at = try endings.condition_in(tree, statement, use.node)
  "it {Barrier { step, at, cause: :may_skip }.describe(tree)}"
}

// A pass runs between steps, so it can't see what its own step does first.
fn Tracer.objection_to_inputs(edit self, use: Use, step: Size, names: [Id]) -> Text? {
  tree = @script.tree
  around = @survey.block.steps[step]
  outer = repeater(tree, use.node, around.statement)
  for name in names {
    is_local = tree.is_local_to(tree.variable(name), around.region)
    changes = @watch(name)
      .possible_changes(tree, around.effects)
      .filter(
        at => not tree.contains(use.node, at)
          and (outer is not none or not around.region.has(at) or not runs_after(tree, at, use.node))
      )
    if not is_local and changes.is_empty() { continue }
    if outer is some(repeating) {
      return "it runs again each time around line {tree.line(repeating)}, where {tree.quote_name(name)} may differ"
    }

    return changed_in_statement(tree, name, around.statement)
  }

  none
}

// Says whether a change in a step's own text is sure to come after one of its expressions.
fn runs_after(tree: Tree, change: Id, expression: Id) -> Bool {
  tree.contains(change, expression) or tree.path_up(change).any(outer => {
    is_its_target = tree.role(outer) == :target
      and tree.kind(tree.parent(outer)) is :assign | :update
      and tree.contains(tree.parent(outer), expression)
      and not tree.contains(outer, expression)
    is_its_target
      or (outer > expression and tree.kind(outer) is :assign | :update | :expression_statement)
  })
}

// Returns the last step that may have changed a value, and the place where it does.
fn Tracer.last_change(edit self, need: Need) -> (Size, Id)? {
  tree = @script.tree
  watch = @watch(need.name)
  var until = need.step
  loop {
    (source, at) = try @survey.block.last_change(tree, watch, @survey.load.filling.step + 1, until)

    // A merged loop is known to change nothing but its outputs, and a statement that has ended has
    // already been looked at as a whole.
    is_unchanged =
      @merged_loop(source) is some(totals) and not totals.outputs.has(tree.variable(need.name))
    has_ended = @survey.block.steps[source].branches.any(
      branch => not branch.is_gate and not tree.contains(branch.owner, need.reader)
    )
    if not is_unchanged and not has_ended { return (source, at) }
    until = source
  }
}

// Records where a value comes from, and returns what's needed to work it out.
fn Tracer.follow(edit self, edit calculation: Calculation, need: Need) -> List<Need> {
  tree = @script.tree
  variable = tree.variable(need.name)
  last = @last_change(need)
  calculation.readings.push(Reading {
    variable,
    step: need.step,
    source: last.map(change => change.0),
  })

  (source, at) = last else return []
  step = @survey.block.steps[source]
  merged_loop = @merged_loop(source)
  missed = step.branches_without(need.reader)
  is_always_set =
    missed.is_empty() and (tree.always_sets(step.statement, variable) or merged_loop is not none)
  has_value = is_always_set or tree.is_set_between(variable, 0, step.statement)
  sees_copy = (need.can_repeat and not streams.is_kept_for_later(tree, need.name))
    or @is_repeated_with_its_input(need, source, calculation)
  can_copy = sees_copy and has_value and missed.all(branch => branch.is_gate)
  if not can_copy or (merged_loop is none and not @can_repeat(source, calculation)) {
    calculation.wait_for(Barrier { step: source, at, cause: :changes_input(need.name) })
    return []
  }

  start = @survey.block.start(source)
  var more = if is_always_set { List<Need>() } else { [Need { ..need, step: start }] }
  if not calculation.preparation.add(source) { return more }
  Repetition { effects, inputs, calculations } = @repetition(source)
  for inner in calculations { _ = calculation.needs.get_or_insert(inner, need.cause) }
  own = Need { ..need, step: start, reader: step.statement }
  gates = step.branches_without(@survey.block.steps[calculation.step].statement)
  flags = gates
    .filter_map(gate => tree.head(gate.owner))
    .flat_map(test => tree.all(tree.region(test), :load))
  more.append((inputs + flags).map(name => Need { ..own, name, can_repeat: true }))

  // A function reads the script's own variables, and wouldn't see a calculation's copies.
  more + effects.called_inputs.map(name => Need { ..own, name, can_repeat: false })
}

// A function that a call defines, or is given, comes after the line that sets its input. So it's
// repeated if that line is, and does see the calculation's copy.
fn Tracer.is_repeated_with_its_input(
  edit self,
  need: Need,
  source: Size,
  calculation: Calculation,
) -> Bool {
  tree = @script.tree
  defining = @survey.block.step_at(need.name) else return false
  watch = @watch(need.name)
  source < defining <= calculation.step
    and not tree.sites(@survey.block.steps[defining].statement).is_empty()
    and @survey.block.last_change(tree, watch, defining, calculation.step) is none
}

// What a calculation would run, if it repeated a step.
data Repetition { effects: Effects, inputs: List<Id>, calculations: List<Size> }

fn Tracer.repetition(self, position: Size) -> Repetition {
  tree = @script.tree
  step = @survey.block.steps[position]
  idle = @survey.idle_parts(@script, position).map(id => tree.region(id))
  Repetition {
    effects: if idle.is_empty() {
      step.effects
    } else {
      @script.effects([step.region], skipped: idle)
    },
    inputs: @outside_calculations(tree.inputs(step.region), step.statement)
      .filter(name => not idle.any(part => part.has(name))),
    calculations: @calculations_in(step.statement)
      .filter(inner => not idle.any(part => part.has(@done[inner].use.node))),
  }
}

fn Tracer.merged_loop(self, step: Size) -> Totals? {
  for calculation in @done {
    if calculation.step == step
        and calculation.totals is not none
        and calculation.why_unmerged is none {
      return calculation.totals
    }
  }

  none
}

fn Tracer.can_repeat(self, position: Size, calculation: Calculation) -> Bool {
  tree = @script.tree
  step = @survey.block.steps[position]
  Repetition { effects, calculations, .. } = @repetition(position)
  step.region == tree.region(step.statement)
    and tree.kind(step.statement) is not :with_statement | :class | :delete
    and @script.first_effect(effects) is none
    and calculations.all(inner => @done[inner].why_unmerged is none)
    and tree.unset_input(step.statement, @survey.block.steps[calculation.step].region.after) is none
    and not calculation.would_show_copy(@script, effects)
}

fn Calculation.would_show_copy(self, script: Script, code: Effects) -> Bool {
  totals = @totals
    else return script.would_show_copy(code, @use.node, sharing.shares(script.tree, @use.node), [])
  script.would_show_copy(
    code,
    @use.node,
    totals.outputs.map(variable => Share { holder: :variable(variable) }),
    totals.starts.map(start => Holder.variable(start.variable)),
  )
}

fn Calculation.wait_for(edit self, barrier: Barrier) {
  if @barrier is some(known) and known.step >= barrier.step { return }
  @barrier = barrier
}

fn Tracer.wait_for_settings(self, edit calculation: Calculation) {
  for step in @survey.load.filling.step + 1..calculation.step {
    if @script.settings.possible_change(@survey.block.steps[step].effects) is some(at) {
      calculation.wait_for(Barrier { step, at, cause: :changes_setting })
    }
  }
}

// A loop in a filter or in a repeated line only waits for what's above that line.
fn Tracer.wait_for_endings(self, edit calculation: Calculation, done: Effects, filters: [Size]) {
  tree = @script.tree
  var looping = (calculation.preparation.keys() + filters).filter(
    step => endings.has_while(tree, @survey.block.steps[step].effects)
  )
  if endings.has_while(tree, done) { looping.push(calculation.step) }
  last = looping.max() else return
  if endings.last_above(@script, @survey.block, last) is some((step, at)) {
    calculation.wait_for(Barrier { step, at, cause: :ends_script })
  }

  if endings.condition_above(tree, @survey.block, last) is some(step) {
    at = @survey.block.steps[step].statement
    calculation.wait_for(Barrier {
      step,
      at,
      cause: if tree.is_gate(at) { :ends_script } else { :may_skip },
    })
  }
}
