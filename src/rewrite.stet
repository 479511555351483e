// Writes the streaming version of a script.
import ./edits { Edit }
import ./effects { Effects, Script }
import ./fillers { Loader }
import ./guarding
import ./lists { Filter }
import ./locals
import ./outline { Merged, Outline }
import ./plan { Pass }
import ./ranking
import ./record_checks { RecordChecks }
import ./schedule { Calculation, Schedule, Spare }
import ./streams
import ./survey { Survey, reserved }
import ./tree { Id, Tree, Var }
import ./uses { Use }

const helpers: [u8] = embed "helpers.py"

pub fn streaming_version(script: Script, survey: Survey, schedule: Schedule) -> Text {
  // All that's left to do by then is to indent the script under its guard.
  claim before guarding.enclosed(written) {
    any draft(_, _, _) returned made { Outline.of(written).follows(schedule.plan, made.merged) }
  }

  claim if succeeds { last guarding.enclosed returned text and text == result }

  Draft { text, merged } = draft(script, survey, schedule)
  written = parsed(text)
  if not Outline.of(written).follows(schedule.plan, merged) {
    panic("the rewrite doesn't have the passes that were planned")
  }

  guarding.enclosed(written)
}

data Draft { text: Text, merged: List<Merged?> }

fn draft(script: Script, survey: Survey, schedule: Schedule) -> Draft {
  tree = script.tree
  var writer = Writer {
    script,
    tree,
    survey,
    schedule,
    whole: script.effects([tree.region(0)]),
    taken: Set.of(tree.variables.map(variable => "{variable.name}")),
  }

  writer.taken.extend(reserved.words().map(name => "{name}"))

  var changes = survey.block.steps.filter_map(step => edits.own_line(tree, step.statement))
  changes.append(helper_edits(tree))
  checks = RecordChecks.of(script, survey)
  changes.append(guarding.opening(script, survey, schedule, checks.need_owners()))
  changes.append(writer.load_edits())
  for step in survey.lists.conversions { changes.push(writer.conversion_edit(step)) }
  for filter in survey.lists.selections() { changes.push(writer.filter_edit(filter)) }
  for pass in schedule.plan.passes { changes.append(writer.pass_edits(pass)) }
  releases = guarding.Releases.of(script, survey, schedule)
  changes.append(copy releases.starts)
  changes.append(writer.results)
  for calculation in schedule.calculations {
    if calculation.why_unmerged is none { continue }

    // Two scans in one expression, as in `zip(xs, xs[1:])`, ask for the same edits around them.
    for own in edits_in_place(script, calculation.use) {
      fresh = own.filter(change => not changes.has(change))
      changes.append(fresh)
    }
  }

  changes.append(copy releases.ends)
  changes.append(locals.tidying(script, survey, schedule, changes))
  var text = edits.apply(tree.source, 0, tree.source.size, changes)
  if checks.are_needed() { text = checks.applied(parsed(text)) }
  unsure = locals.unsure(tree)
  if not unsure.is_empty() { text = locals.checked(parsed(text), unsure) }
  Draft { text, merged: writer.merged() }
}

// Returns the edits for a scan that isn't merged, and for each sort in the functions that it calls.
fn edits_in_place(script: Script, use: Use) -> List<List<Edit>> {
  inner = lists.with_inner_scans(script, use)[1..]
    .filter_map(scan => ranking.in_function(script.tree, scan))
  [ranking.retrying(script.tree, use) + use.edits] + inner
}

fn parsed(text: Str) -> Tree {
  Tree.parse(text) catch e { panic("the rewrite isn't valid Python: {e.message}") }
}

// The helpers go after the script's docstring and its first imports.
fn helper_edits(tree: Tree) -> List<Edit> {
  text = helpers.utf8() else panic("helpers.py is UTF-8")
  statements = tree.children(0)
  position = statements.find_where(
    id => tree.kind(id) != :import_statement and not tree.is_lone_string(id)
  ) else panic("the script loads a log")
  next = statements[position]
  if edits.own_line(tree, next) is some(move) {
    return [move, edits.before(tree, next, "{text}\n\n")]
  }

  if position == 0 { return [edits.before(tree, next, "{text}\n\n")] }
  end = tree.nodes[statements[position - 1]].end
  line_end = end + tree.source[end..].find_or_end('\n')
  [Edit { start: line_end, end: line_end, text: "\n\n\n{text}" }]
}

type Writer {
  script: read Script,
  tree: read Tree,
  survey: read Survey,
  schedule: read Schedule,
  whole: Effects,
  taken: Set<Text>,
  selectors: Map<Size, Text> = Map(),  // The function that each step's filtering loop has become.
  functions: Map<Size, Text> = Map(),  // The function that each merged calculation has become.
  results: List<Edit> = [],            // These replace each calculation with a call for its result.
}

// Returns a name that nothing else in the script has.
fn Writer.new_name(edit self, base: Str) -> Text {
  var name = "_{base.trim_chars("_")}", number = 1
  while not @taken.add(name) {
    number += 1
    name = "_{base.trim_chars("_")}_{number}"
  }

  name
}

// Returns parameters such as `limit=limit`, which give a function its own copies of variables.
fn kept_values(tree: Tree, variables: [Var]) -> List<Text> {
  names =
    variables.map(variable => "{tree.variables[variable].name}={tree.variables[variable].name}")
  Set.of(names).keys()
}

// The guard may have to check a load or a filter after its last scan. This returns the argument
// that has it copy the step's inputs, if their objects may have been changed by then.
fn Writer.copying(self, step: Size, inputs: [Id]) -> Text {
  later = @script.effects_after(@whole, @survey.block.steps[step].region)
  may_change = inputs.any(name => not @script.watch(name).possible_changes(@tree, later).is_empty())
  if may_change { ", inputs_change=True" } else { "" }
}

// Replaces the step that fills the list with a generator that does all the steps of the load.
fn Writer.load_edits(edit self) -> List<Edit> {
  tree = @tree
  load = @survey.load
  steps = @survey.block.steps
  statement = steps[load.filling.step].statement
  list = tree.variables[load.filling.list].name
  reader = @new_name("read_{list}")
  var yielding = copy load.filling.edits, made = List<Edit>()
  if load.loader is some(loader) {
    generator = @new_name("stream_{tree.name(loader.function)}")
    yielding.push(
      edits.replacing(tree, tree.part(tree.part(statement, :value), :callee), generator)
    )
    made.push(generator_copy(tree, loader, generator))
  }

  indent = edits.indentation(tree, statement)
  Handover { parameters, first_lines, last_lines } = @handover_to_load(statement)
  var text = "def {reader}({parameters.join(", ")}):\n", inner = "{indent}    "
  for line in first_lines { text.add("{inner}{line}\n") }
  for at in load.steps {
    step = steps[at]
    if at == load.filling.step {
      for line in last_lines { text.add("{inner}{line}\n") }
    }

    if step.region == tree.region(step.statement) {
      text.add("{inner}{edits.statement_text(tree, step.statement, yielding, inner)}\n")
    } else {
      text.add("{inner}{with_header(tree, step.statement, yielding, inner)}\n")
      inner.add("    ")
    }
  }

  // A handler has to hear of any file that's missing, and not only of the first.
  reads_all =
    load.is_tried(@script, @survey.block) and load.has_several_files(@script, @survey.block)
  copying = @copying(load.filling.step, @survey.names_read_again(tree))
  log = "_Log({reader}, _guard{if reads_all { ", reads_all=True" } else { "" }}{copying})"
  made + [edits.replacing(tree, statement, "{text}{indent}{list} = _log = {log}")]
}

// How the load's generator gets the script's values. Its last lines come just before the filling.
data Handover {
  parameters: List<Text> = [],
  first_lines: List<Text> = [],
  last_lines: List<Text> = [],
}

fn Writer.handover_to_load(edit self, statement: Id) -> Handover {
  tree = @tree
  var handover = Handover {}
  for variable in @survey.load.reassigned_inputs(tree, @survey.block) {
    name = tree.variables[variable].name
    if tree.is_set_between(variable, 0, statement) {
      handover.parameters.push("{name}={name}")
    } else {
      handover.parameters.push("{name}=_py_value(lambda: {name})")
      handover.first_lines.push("if {name} is _py.NameError: del {name}")
    }
  }

  for variable in @survey.load.values_to_copy(@script, @survey.block) {
    name = tree.variables[variable].name
    saved = @new_name(name)
    handover.parameters.push("{saved}=_Frozen(True).copy({name})")
    handover.last_lines.push("{name} = {saved}  # The lines above the load may have changed it.")
  }

  handover
}

// The function itself stays, since other code may call it.
fn generator_copy(tree: Tree, loader: Loader, name: Str) -> Edit {
  function = loader.function
  indent = edits.indentation(tree, function)
  text = edits.statement_text(tree, function, loader.edits, indent)
  edits.above(tree, function, "def {name}{text[text.find_or_end('(')..]}\n\n\n{indent}")
}

fn with_header(tree: Tree, statement: Id, changes: [Edit], indent: Str) -> Text {
  items = tree.children_as(statement, :other).map(item => {
    opened = edits.expression_text(tree, tree.part(item, :value), changes, indent)
    if tree.child(item, :target) is some(target) {
      "{opened} as {tree.text(target)}"
    } else {
      opened
    }
  })

  "with {items.join(", ")}:"
}

// Replaces a loop that finishes off the records with a generator that the log is read through.
fn Writer.conversion_edit(edit self, step: Size) -> Edit {
  tree = @tree
  for_loop = @survey.block.steps[step].statement
  list = tree.name(@survey.load.filling.binding)
  name = @new_name("convert_{list}")
  indent = edits.indentation(tree, for_loop)
  inner = "{indent}        "
  record = tree.name(tree.part(for_loop, :target))
  body = tree.children_as(for_loop, :body)
    .map(id => "{inner}{edits.statement_text(tree, id, [], inner)}\n")
    .join("")
  definition =
    "def {name}({list}):\n{indent}    for {record} in {list}:\n{body}{inner}yield {record}\n"
  copying = @copying(step, @survey.names_read_again(tree))
  edits.replacing(
    tree,
    for_loop,
    "{definition}{indent}{list} = _log = _log.through({name}{copying})",
  )
}

// Replaces the step that fills a filter's list with a stand-in for the list.
fn Writer.filter_edit(edit self, filter: Filter) -> Edit {
  tree = @tree
  statement = @survey.block.steps[filter.filling.step].statement
  indent = edits.indentation(tree, statement)
  list = tree.name(filter.filling.binding)
  source = tree.name(filter.source.name)
  copying = @copying(filter.filling.step, filter.inputs + filter.called_inputs)
  if filter.source.node != statement {
    return edits.replacing(
      tree,
      filter.source.node,
      "_Filter({source}, {filter.filling.step}, lambda {source}: {selection(tree, filter, indent)}{copying})",
    )
  }

  selector = @new_name("select_{list}")
  @selectors[filter.filling.step] = selector
  definition = selector_definition(tree, filter, selector, indent)
  edits.replacing(
    tree,
    statement,
    "{definition}\n{indent}{list} = _Filter({source}, {filter.filling.step}, {selector}{copying})",
  )
}

fn selection(tree: Tree, filter: Filter, indent: Str) -> Text {
  edits.expression_text(
    tree,
    filter.source.node,
    streams.streaming(tree, filter.source.node),
    indent,
  )
}

fn selector_definition(tree: Tree, filter: Filter, name: Str, indent: Str) -> Text {
  body = edits.statement_text(tree, filter.source.node, filter.filling.edits, "{indent}    ")
  "def {name}({tree.name(filter.source.name)}):\n{indent}    {body}"
}

// Returns the lines with which a calculation applies a filter for itself.
fn Writer.filter_lines(self, filter: Filter, indent: Str) -> List<Text> {
  tree = @tree
  list = tree.name(filter.filling.binding)
  if filter.is_alias() { return ["{list} = {tree.name(filter.source.name)}"] }
  start = "{list} = _guard.record_check.filtering({filter.filling.step}, "
  selector =
    @selectors.get(filter.filling.step) else return ["{start}{selection(tree, filter, indent)})"]
  [
    selector_definition(tree, filter, selector, indent),
    "{start}{selector}({tree.name(filter.source.name)}))",
  ]
}

// Inserts a pass above the step of its first calculation.
fn Writer.pass_edits(edit self, pass: Pass) -> List<Edit> {
  tree = @tree
  statement = @survey.block.steps[pass.step].statement
  indent = edits.indentation(tree, statement)
  definitions = @definitions(pass.members, pass.step, indent)
  var named = Map<Text, Text>()
  for position, member in pass.members {
    calculation = @schedule.calculations[member]
    definition = definitions[position]
    if not calculation.use.is_reusable(@script) or not named.has(definition) {
      named[definition] = @new_name(suggested_name(tree, calculation))
    }

    @functions[member] = named.get(definition) else panic("it was just named")
  }

  // A pass's own functions can't ask for its results, so those edits come last.
  spares = @schedule.spares(tree, @survey.block, pass).map(spare => @spare_edit(spare))
  @results.append(pass.members.map(member => @result_edit(member)))
  opening = "_pass = _Pass(_log)  # These calculations share one reading of the log."
  text = @pass_text(opening, pass.members, definitions, indent)
  spares + [edits.above(tree, statement, "{text}\n{indent}")]
}

// Inserts a pass in a gate's `else`. Its calculations start from the line after the gate.
fn Writer.spare_edit(self, spare: Spare) -> Edit {
  tree = @tree
  statement = tree.part(spare.gate, :orelse)
  indent = edits.indentation(tree, statement)
  definitions = @definitions(spare.members, @survey.block.step_after(tree, spare.gate), indent)
  opening = "_pass = _Pass(_log, is_spare=True)  # The call returned before it got to this pass."
  text = @pass_text(opening, spare.members, definitions, indent)
  edits.above(tree, statement, "{text}{indent}")
}

fn Writer.definitions(self, members: [Size], first: Size, indent: Str) -> List<Text> {
  members.map(member => @definition(@schedule.calculations[member], first, "{indent}    "))
}

// Returns the lines that make a pass and run it. Calculations may share a function.
fn Writer.pass_text(self, opening: Str, members: [Size], definitions: [Text], indent: Str) -> Text {
  var text = "{opening}\n\n", written = Set<Text>()
  for position, member in members {
    name = @function_of(member)
    if written.add(name) {
      text.add("{indent}@_pass.add\n{indent}def {name}{definitions[position]}\n")
    }
  }

  "{text}{indent}_pass.run()\n"
}

fn Writer.function_of(self, member: Size) -> Text {
  @functions.get(member) else panic("its pass has named it")
}

// Replaces a calculation with a call for its result.
fn Writer.result_edit(self, member: Size) -> Edit {
  calculation = @schedule.calculations[member]
  outputs = output_names(@tree, calculation)
  assignment = if outputs.is_empty() { "" } else { "{outputs.join(", ")} = " }
  copying = if calculation.use.purpose == :ranking { ".copy()" } else { "" }
  edits.replacing(@tree, calculation.use.node, "{assignment}{@function_of(member)}(){copying}")
}

fn Writer.merged(self) -> List<Merged?> {
  calculations = @schedule.calculations
  var merged = List<Merged?>()
  for position, calculation in calculations {
    // A calculation comes after those inside it.
    outer = calculations[position + 1..].find_where(
      other => other.why_unmerged is none and @tree.contains(other.use.node, calculation.use.node)
    )
    caller = if outer is some(offset) { @functions.get(position + 1 + offset) } else { none }
    merged.push(@functions.get(position).map(function => Merged { function, caller }))
  }

  merged
}

fn output_names(tree: Tree, calculation: Calculation) -> List<Text> {
  totals = calculation.totals else return []
  totals.outputs.map(variable => "{tree.variables[variable].name}")
}

fn suggested_name(tree: Tree, calculation: Calculation) -> Text {
  use = calculation.use
  if output_names(tree, calculation) is [first, ..] { return first }
  if tree.assigned(tree.parent(use.node)) is some(variable) { return tree.variables[variable].name }
  "{use.purpose.name}_{tree.line(use.node)}"
}

// Returns the parameters and the body of a calculation's function, for a pass before the step
// `first`.
fn Writer.definition(self, calculation: Calculation, first: Size, indent: Str) -> Text {
  tree = @tree
  use = calculation.use
  positions = calculation.preparation.keys().filter(step => step >= first).sorted()
  repeated = positions.map(step => @survey.block.steps[step])

  // A hint may name what doesn't exist yet.
  hints = tree.all(tree.region(0), :hint).map(id => edits.replacing(tree, id, "..."))
  idle = positions.flat_map(step => @survey.idle_parts(@script, step))
  changes = idle.map(id => edits.replacing(tree, id, "pass")) + hints + @results
  var lines = repeated.map(step => {
    gates = step.branches_without(use.node)
      .filter_map(gate => tree.head(gate.owner))
      .map(test => "{tree.text(test)}")
    if gates.is_empty() {
      return edits.statement_text(tree, step.statement, changes, indent)
    }

    inner = "{indent}    "
    "if {Set.of(gates).keys().join(" and ")}:\n{inner}{edits.statement_text(tree, step.statement, changes, inner)}"
  })

  for filter in @survey.lists.chain(tree, @survey.block, use.name) {
    lines.append(@filter_lines(filter, indent))
  }

  var own = repeated.flat_map(step => tree.bound_in(step.region))
  for other in @schedule.calculations {
    if other.totals is some(totals)
        and calculation.preparation.has(other.step)
        and other.step >= first {
      own.append(copy totals.outputs)
    }
  }

  if calculation.totals is some(totals) {
    for start in totals.starts {
      lines.push(
        "{tree.variables[start.variable].name} = {edits.expression_text(tree, start.value, [], indent)}"
      )
    }

    lines.push(edits.statement_text(tree, use.node, use.edits + changes, indent))
    if not totals.outputs.is_empty() {
      lines.push("return {output_names(tree, calculation).join(", ")}")
    }

    own.append(tree.bound_in(tree.region(use.node)) + totals.outputs)
  } else {
    lines.push("return {edits.expression_text(tree, use.node, use.edits + changes, indent)}")
  }

  // A variable that the function sets is its own, so the script's value has to be passed in.
  live = calculation.readings.filter(
    reading => reading.step >= first and (reading.source else -1) < first
  )
  parameters = ["{tree.name(@survey.load.filling.binding)}"]
    + kept_values(tree, live.map(reading => reading.variable).filter(variable => own.has(variable)))
  "({parameters.join(", ")}):\n{lines.map(line => "{indent}{line}\n").join("")}"
}
