// Finds the lists that needn't be built: the log's own, and the filters that are made from it.
import ./block { Block }
import ./conversions { conversions }
import ./edits
import ./effects { Script }
import ./enclosing
import ./fillers { Filling }
import ./library
import ./loading { Load }
import ./obstacles { Obstacle, obstacle }
import ./settings
import ./streams
import ./tree { Id, Tree, Var }
import ./uses { Use }

// A list that's made by selecting or converting records. Each scan of it runs the filter again.
pub data Filter { filling: Filling, source: Use, inputs: List<Id>, called_inputs: List<Id> }

// A call that's written out hands a list on with a line such as `xs = rows`, which selects nothing.
pub fn Filter.is_alias(self) -> Bool { @source.node == @source.name }

pub data Lists {
  load: Filling,
  conversions: List<Size>,  // The steps that finish off the records.
  filters: List<Filter> = [],
  held: Map<Size, Obstacle> = Map(),  // The steps whose filters have to build their lists, and why.
}

// Finds every filter, whether or not the rest of the script can do without its list.
pub fn Lists.find(
  script: Script,
  block: Block,
  load: Load,
  take held: Map<Size, Obstacle> = Map(),
) -> Lists {
  var fillings = List<Filling>()
  var lists = Lists { load: load.filling, conversions: conversions(script, block, load), held }
  for step in 0..block.steps.size {
    if (fillers.filling(script, block, step) else handing_on(script.tree, block, step))
        is some(found) {
      fillings.push(found)
    }
  }

  for filling in fillings.sorted_by(found => found.step) {
    if filling.step <= load.filling.step or lists.held.has(filling.step) { continue }
    if lists.filter_at(script, block, filling) is some(filter) { lists.filters.push(filter) }
  }

  lists
}

fn handing_on(tree: Tree, block: Block, step: Size) -> Filling? {
  statement = block.steps[step].statement
  list = try tree.assigned(statement)
  if tree.duty(statement) is none or tree.kind(tree.part(statement, :value)) != :load {
    return none
  }

  Filling { list, binding: tree.part(statement, :target), step, edits: [] }
}

// Returns the filters that select or convert records.
pub fn Lists.selections(self) -> List<Filter> { @filters.filter(filter => not filter.is_alias()) }

// Gives up on one filter at a time, until all that are left can be streamed.
pub fn Lists.streamable(
  script: Script,
  block: Block,
  load: Load,
  known: Map<Size, Obstacle>,
) -> Lists {
  var lists = Lists.find(script, block, load, known)
  while lists.first_problem(script, block) is some((list, problem)) {
    if list == load.filling.list { fail problem }
    var held = lists.held
    for filter in lists.filters {
      if filter.filling.list == list { held[filter.filling.step] = problem }
    }

    lists = Lists.find(script, block, load, held)
  }

  lists
}

pub fn Lists.variables(self) -> List<Var> {
  Set.of(@fillings().map(filling => filling.list)).keys()
}

fn Lists.fillings(self) -> List<Filling> { [@load] + @filters.map(filter => filter.filling) }

fn Lists.filter_at(self, script: Script, block: Block, filling: Filling) -> Filter? {
  tree = script.tree
  step = block.steps[filling.step]
  is_loop = tree.kind(step.statement) == :for_loop
  lists = @variables()
  [name] = tree.all(step.region, :load).filter(
    id => lists.has(tree.variable(id)) and not (is_loop and tree.variable(id) == filling.list)
  ) else return none
  if not is_made_for_all_scans(tree, block, filling) { return none }
  if tree.parent(name) == step.statement and not is_loop {
    source = Use { name, node: name, purpose: :list, edits: [] }
    return Filter { filling, source, inputs: [], called_inputs: [] }
  }

  if step.may_be_caught(tree) { return none }  // Its errors have to come at its own line.
  source = try uses.use_of(script, name)
  if source.node != if is_loop { step.statement } else { tree.part(step.statement, :value) } {
    return none
  }

  done = script.effects([step.region], [filling.list, tree.variable(name)])
  if script.first_effect(done) is not none { return none }
  if tree.bound_in(step.region)
      .any(set => set != filling.list and tree.later_read(set, step.statement) is not none) {
    return none
  }

  fillers.check_items_are_final(script, step.statement, filling.list) catch _ { return none }
  inputs = tree.inputs(step.region).filter(id => id != name and tree.variable(id) != filling.list)
  Filter { filling, source, inputs, called_inputs: done.called_inputs }
}

// Says whether a filter that's in a branch is only used in that branch.
fn is_made_for_all_scans(tree: Tree, block: Block, filling: Filling) -> Bool {
  step = block.steps[filling.step]
  start = block.steps[block.step_at(filling.binding) else panic("a filling starts at a step")]
  if not start.branches_without(step.statement).is_empty() { return false }
  end = (step.branches.last() else return true).region.after
  tree.variables[filling.list].reads.all(name => name < end or tree.is_set_since(end, name))
}

// Returns every place where one of the lists is read or set.
pub fn Lists.names(self, tree: Tree) -> List<Id> {
  @variables().flat_map(list => copy tree.variables[list].reads + tree.variables[list].bindings)
}

// Returns the names that read a list, apart from those that fill one.
pub fn Lists.reads(self, tree: Tree, block: Block) -> List<Id> {
  filling =
    (@fillings().map(each => each.step) + @conversions).map(step => block.steps[step].region)
  @variables()
    .flat_map(list => copy tree.variables[list].reads)
    .filter(name => not is_deleted(tree, name) and not filling.any(region => region.has(name)))
}

fn is_deleted(tree: Tree, name: Id) -> Bool { tree.kind(tree.parent(name)) == :delete }

// Returns the filters between the log and the list that a name reads, starting at the log.
pub fn Lists.chain(self, tree: Tree, block: Block, name: Id) -> List<Filter> {
  var chain = List<Filter>(), at = name
  loop {
    step = block.step_at(at) else panic("a streamed list is only used in its block")
    filter = @filters.last_where(
      each => each.filling.list == tree.variable(at) and each.filling.step < step
    ) else return chain.reversed()
    chain.push(filter)
    at = filter.source.name
  }
}

// Returns a list that can't be streamed, and the reason. Filters come first, as they may be the
// cause.
fn Lists.first_problem(self, script: Script, block: Block) -> (Var, Obstacle)? {
  tree = script.tree
  fillings = @fillings()
  reads = @reads(tree, block)
  for list in @variables().reversed() {
    first = fillings.first_where(filling => filling.list == list) else panic("each list is filled")
    own_reads = reads.filter(id => tree.variable(id) == list)

    // A statement that cuts the list off from its scans is also why it's given other values.
    is_cut_off = own_reads.any(name => @cut_off(script, block, first, name) is not none)
    for id in tree.variables[list].bindings {
      if not is_cut_off
          and not is_deleted(tree, id)
          and not fillings.any(filling => filling.binding == id) {
        return (
          list,
          obstacle(
            tree,
            id,
            "{tree.quote_name(id)} is also given a value here that can't be streamed",
          ),
        )
      }
    }

    for name in own_reads {
      if use_in_block(script, block, first.step, name) is none {
        // A list that's handed on is needed for whatever its next name is.
        if tree.kind(tree.parent(name)) == :assign
            and @held.get(block.step_at(name) else 0) is some(cause) {
          return (list, cause)
        }

        return (list, @cut_off(script, block, first, name) else needs_list(script, name))
      }
    }
  }

  for name in reads {
    if @changed_input(script, block, name) is some(problem) { return problem }
  }

  none
}

// Says why a scan can't be streamed, if that's because of where it is and not of what it does.
fn Lists.cut_off(self, script: Script, block: Block, filling: Filling, name: Id) -> Obstacle? {
  tree = script.tree
  step = block.steps[filling.step]
  around = tree.function_around(name)
  is_in_function =
    around != tree.variables[filling.list].scope and not tree.contains(around, step.statement)
  if is_in_function or (block.step_at(name) else -1) > filling.step { return none }
  _ = try uses.use_of(script, name)
  verb = if filling.list == @load.list { "loaded" } else { "made" }
  if name < step.statement {
    return obstacle(
      tree,
      name,
      "{tree.quote_name(name)} is scanned here, above the line where it's {verb}",
    )
  }

  (statement, why) = try enclosing.enclosure(tree, step.statement, name)
  obstacle(tree, statement, "{tree.quote_name(name)} is {verb} {why}")
}

// A filter runs when it's scanned, so its inputs have to stay the same until then.
fn Lists.changed_input(self, script: Script, block: Block, name: Id) -> (Var, Obstacle)? {
  tree = script.tree
  step = block.step_at(name) else panic("the use was checked")
  for filter in @chain(tree, block, name) {
    for input in filter.inputs + filter.called_inputs {
      (_, at) =
        block.last_change(tree, script.watch(input), filter.filling.step, step + 1) else continue
      reason = "this may change {tree.quote_name(input)}, which the filter for {tree.quote_name(filter.filling.binding)} needs again"
      return (filter.filling.list, obstacle(tree, at, reason))
    }

    steps = block.steps[filter.filling.step..step + 1]
    if settings.changed_setting(script, steps[0].effects, steps[1..]) is some(problem) {
      return (filter.filling.list, problem)
    }
  }

  none
}

// Returns the scans of the lists. Each comes after those inside it, and otherwise they're in order.
pub fn Lists.scans(self, script: Script, block: Block) -> List<Use> {
  @reads(script.tree, block)
    .map(
      name => guarded(
        script.tree,
        block,
        uses.use_of(script, name) else panic("the use was checked"),
      )
    )
    .sorted_by(use => (script.tree.after(use.node), -use.node))
}

// A `try` or a `with` around a scan wasn't around the load or the filters, so it mustn't catch
// their errors.
fn guarded(tree: Tree, steps: Block, take use: Use) -> Use {
  if use.purpose == :passed { return use }  // _Listlike sees to this.
  step = steps.steps[steps.step_at(use.name) else panic("the use was checked")]
  if step.may_be_caught(tree)
      or tree.path_up(use.name).any(id => step.region.has(id) and block.may_catch(tree, id)) {
    use.edits.append([edits.before(tree, use.name, "_Uncaught("), edits.after(tree, use.name, ")")])
  }

  use
}

// Returns a use of a list that's filled at a step, if it's one that can be streamed.
fn use_in_block(script: Script, block: Block, filled_at: Size, name: Id) -> Use? {
  tree = script.tree
  step = try block.step_at(name)
  if step <= filled_at { return none }
  use = try uses.use_of(script, name)
  for outer in tree.path_up(use.node) {
    if not block.steps[step].region.has(outer) { break }
    if is_put_off(tree, outer, use) or is_echoed(tree, outer) { return none }
  }

  if use.purpose == :passed { _ = try scans_in_function(script, name) }
  use
}

// Returns what a function does with a list that it's given, if it's done with it when it returns.
// `callers` are the parameters that the list has already been passed through.
pub fn scans_in_function(script: Script, argument: Id, callers: [Id] = []) -> List<Use>? {
  tree = script.tree
  parameter = try uses.parameter_for(tree, argument)
  function = tree.parent(parameter)
  variable = tree.variables[tree.variable(parameter)]
  is_generator = not tree.all(tree.region(function), :yield_value).is_empty()
  if callers.has(parameter) or variable.bindings.size > 1 or is_generator { return none }

  var found = List<Use>()
  for name in variable.reads {
    use = try uses.use_of(script, name)
    if tree.path_up(use.node).any(outer => outer > function and is_put_off(tree, outer, use)) {
      return none
    }

    if use.purpose == :passed {
      found.append(try scans_in_function(script, name, callers + [parameter]))
    }

    found.push(use)
  }

  found
}

// Returns a scan, and those in the functions that it passes the list to.
pub fn with_inner_scans(script: Script, use: Use) -> List<Use> {
  if use.purpose != :passed { return [use] }
  [use] + (scans_in_function(script, use.name) else panic("the use was checked"))
}

// Says whether code around a scan may run it at some later time, instead of where it stands.
fn is_put_off(tree: Tree, id: Id, use: Use) -> Bool {
  call = if tree.kind(tree.parent(id)) == :keyword {
    tree.parent(tree.parent(id))
  } else {
    tree.parent(id)
  }

  match tree.kind(id) {
    :function | :class => true
    :lambda => tree.kind(call) != :call
      or library.called(tree, call) is not :function(:picks | :copies)
      or not library.callbacks(tree, call).has(id)
    :generator =>
      not tree.contains(tree.first_iterable(id), use.node) and not streams.is_consumed(tree, id)
    else => false
  }
}

// `f"{x=}"` prints its own code, so that can't be edited.
pub fn is_echoed(tree: Tree, id: Id) -> Bool {
  tree.kind(tree.parent(id)) == :format_field
    and tree.role(id) == :value
    and tree.source[tree.nodes[id].end..].trim_chars(ascii_set(" )")).starts_with("=")
}

// `callers` are the parameters that the list has already been passed through.
fn needs_list(script: Script, name: Id, callers: [Id] = []) -> Obstacle {
  tree = script.tree
  scope = tree.variables[tree.variable(name)].scope
  function = tree.function_around(name)
  if function != scope and tree.kind(function) == :function {
    return obstacle(
      tree,
      name,
      "{tree.quote_name(name)} is used in the function {tree.quote_name(function)}, so pass it in as an argument",
    )
  }

  if uses.use_of(script, name) is not none
      and tree.path_up(name).first_where(id => is_echoed(tree, id)) is some(field) {
    return obstacle(
      tree,
      name,
      "{tree.quote(field)} is printed as code by the `=` after it, and the rewrite has to edit that code, so write the label out",
    )
  }

  if uses.parameter_for(tree, name) is some(parameter) {
    for inner in tree.variables[tree.variable(parameter)].reads {
      is_scan = uses.use_of(script, inner) is some(use)
        and (use.purpose != :passed or scans_in_function(script, inner) is not none)
      if not is_scan and not callers.has(parameter) {
        return needs_list(script, inner, callers + [parameter])
      }
    }

    return obstacle(
      tree,
      name,
      "{tree.quote(tree.parent(name))} does more with {tree.quote_name(name)} than scan it",
    )
  }

  var shown = tree.parent(name)
  if tree.role(shown) == :callee or tree.kind(shown) == :keyword { shown = tree.parent(shown) }
  obstacle(tree, name, "{tree.quote(shown)} needs {tree.quote_name(name)} as a real list")
}
