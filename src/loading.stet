// Recognizes the code that loads the log, and checks that it can be run again for each pass.
part preparing

import ./block { Block, Step }
import ./edits { Edit }
import ./effects { Effects, Script }
import ./enclosing
import ./inlining
import ./library
import ./sharing { Holder, Reach, Share, Whereabouts }
import ./streams
import ./tree { Id, Region, Tree, Var }
import ./uses

// Why a script can't be streamed.
pub data Obstacle { line: Size, reason: Text }

pub fn obstacle(tree: Tree, id: Id, reason: Str) -> Obstacle {
  Obstacle { line: tree.line(id), reason }
}

// A step that fills a list: `xs = [… for …]`, or a loop that appends to an empty list.
pub data Filling {
  list: Var,
  binding: Id,  // The xs of `xs = …`.
  step: Size,
  edits: List<Edit>,  // These make the step yield the items.
}

pub fn filling(script: Script, block: Block, assignment: Size) -> Filling? {
  tree = script.tree
  statement = block.steps[assignment].statement
  list = try tree.assigned(statement)
  binding = tree.part(statement, :target)
  value = tree.part(statement, :value)
  if streams.listing(tree, value) is not none {
    return Filling { list, binding, step: assignment, edits: yielding_from(tree, statement) }
  }

  if tree.text(value) is not "[]" | "list()" { return none }
  first_use = try tree.variables[list].reads.first_where(id => id > statement)
  step = try block.step_at(first_use)
  for_loop = block.steps[step].statement
  if tree.kind(for_loop) != :for_loop { return none }
  if tree.variables[list].bindings.any(id => binding < id < tree.after(for_loop)) { return none }

  var yields = streams.streaming(tree, tree.part(for_loop, :iterable))
  for id in tree.variables[list].reads.filter(id => tree.contains(for_loop, id)) {
    method = tree.parent(id)
    call = tree.parent(method)
    is_append = tree.name(method) == "append"
      and tree.role(method) == :callee
      and tree.kind(tree.parent(call)) == :expression_statement
    [_, item] = tree.children(call) else return none
    if not is_append or tree.kind(item) == :starred { return none }
    yields.push(edits.replacing(tree, method, "yield "))

    // A comma after the item would make it a tuple.
    end = tree.nodes[item].end
    if tree.source[end..tree.nodes[call].end].find(',') is some(comma) {
      yields.push(Edit { start: end + comma, end: end + comma + 1, text: "" })
    }
  }

  Filling { list, binding, step, edits: yields }
}

// Returns the statement that would fill an assignment's list, however deep that is.
pub fn filler(tree: Tree, assignment: Id) -> Id? {
  list = try tree.assigned(assignment)
  value = tree.part(assignment, :value)
  if streams.listing(tree, value) is not none or own_function_called_by(tree, value) is not none {
    return assignment
  }

  if tree.text(value) is not "[]" | "list()" { return none }
  first_use = try tree.variables[list].reads.first_where(id => id > assignment)
  around = tree.path_up(first_use)
  Id(try around.last_where(id => id > assignment and tree.kind(id) == :for_loop))
}

fn own_function_called_by(tree: Tree, call: Id) -> Id? {
  if tree.kind(call) == :call and library.called(tree, call) is :own(function) {
    function
  } else {
    none
  }
}

// Returns the statement that fills the list that a `return` gives.
fn filler_of_result(tree: Tree, returning: Id) -> Id? {
  value = try tree.child(returning, :value)
  if streams.listing(tree, value) is not none { return returning }
  if tree.kind(value) != :load { return none }
  bindings = tree.variables[tree.variable(value)].bindings
  fillers = bindings.filter_map(binding => filler(tree, tree.parent(binding)))
  Id(try fillers.first())
}

// Turns `xs = […]` or `return […]` into `yield from (…)`.
fn yielding_from(tree: Tree, statement: Id) -> List<Edit> {
  value = tree.part(statement, :value)
  start = tree.nodes[statement].start
  var end = tree.nodes[value].start
  for at in reverse start..end {
    if tree.source[at] == '(' { end = at } else if not tree.source[at].is_space() { break }
  }

  [Edit { start, end, text: "yield from " }] + streams.streaming(tree, value)
}

// A function that loads a list and returns it, and the edits that make a generator of it.
pub data Loader { function: Id, list: Var? = none, edits: List<Edit> }

fn loader_called_by(script: Script, call: Id) -> Loader? {
  tree = script.tree
  function = try own_function_called_by(tree, call)
  [returning] = tree.all(tree.region(function), :return_statement) else return none
  body = Block.around(script, tree.part(function, :body))
    .entering(script, try filler_of_result(tree, returning))
  if body.steps.last_where(step => step.region.has(step.statement))?.statement != returning
      or not tree.all(tree.region(function), :yield_value).is_empty() {
    return none
  }

  value = try tree.child(returning, :value)
  if streams.listing(tree, value) is not none {
    return Loader { function, edits: yielding_from(tree, returning) }
  }

  if tree.kind(value) != :load { return none }
  list = tree.variables[tree.variable(value)]
  [binding] = list.bindings else return none
  filled = try filling(script, body, try body.step_at(binding))
  step = body.steps[filled.step]
  if list.reads.any(id => id != value and not step.region.has(id)) { return none }
  Loader {
    function,
    list: filled.list,
    edits: filled.edits + [edits.replacing(tree, returning, "return")],
  }
}

pub data Load {
  loader: Loader?,  // The script's function, if the list is what that returns.
  filling: Filling,
  steps: List<Size>,   // The steps that open the file, prepare its reader and fill the list.
  readers: List<Var>,  // The file and the iterators over it.
}

// Returns the load that begins with an assignment, if the assignment's list comes from a file.
pub fn load_at(script: Script, block: Block, assignment: Size) -> Load? {
  tree = script.tree
  statement = block.steps[assignment].statement
  list = try tree.assigned(statement)
  loader = loader_called_by(script, tree.part(statement, :value))
  filled = if loader is none {
    try filling(script, block, assignment)
  } else {
    Filling {
      list,
      binding: tree.part(statement, :target),
      step: assignment,
      edits: yielding_from(tree, statement),
    }
  }

  // A reader that's only opened in a branch is still `wanted`, as it may have been opened above.
  var steps = List<Size>(), readers = List<Var>(), unopened = List<Var>(), wanted = List<Var>()
  for step in reverse 0..=filled.step {
    region = block.steps[step].region
    names = tree.all(region, :load) + tree.all(region, :store)
    reopens = tree.assigned(region.first) is some(reader) and wanted.has(reader)
    if step != filled.step
        and not reopens
        and not names.any(id => unopened.has(tree.variable(id))) {
      continue
    }

    steps.insert(0, step)
    unopened.retain(reader => not tree.bound_in(region).has(reader))
    wanted.retain(reader => not opens(tree, region.first, reader))
    for id in tree.inputs(region) {
      if script.may_be_iterator(id) and tree.library_name(id) is none {
        unopened.push_unique(tree.variable(id))
        wanted.push_unique(tree.variable(id))
        readers.push_unique(tree.variable(id))
      }
    }
  }

  reads_input = steps.any(
    step => block.steps[step].effects.others.any(
      ((id, effect)) => effect == :reads_file or tree.library_name(id) == "sys.stdin"
    )
  )
  if not reads_input or not unopened.is_empty() { return none }
  var load = Load { loader, filling: filled, steps, readers }
  load.complete(script, block)
  load
}

// Says whether a statement gives a reader a new value, unless it ends the script.
fn opens(tree: Tree, statement: Id, reader: Var) -> Bool {
  match tree.kind(statement) {
    :if_statement if tree.child(statement, :orelse) is none => false
    :if_statement | :try_statement => block.blocks_of(tree, statement)
      .all(inner => inner.any(id => opens(tree, id, reader) or block.is_ending(tree, id)))
    :with_statement =>
      tree.children_as(statement, :other).any(item => tree.bound_in(tree.region(item)).has(reader))
    else => tree.always_sets(statement, reader)
  }
}

// Returns the load that begins with an assignment, and the block in which its lines are steps.
pub fn load_from(
  script: Script,
  block: Block,
  assignment: Id,
  enters_any: Bool = false,
) -> (Block, Load)? {
  entered = block.entering(script, try filler(script.tree, assignment), enters_any)
  load = try load_at(script, entered, try entered.step_at(assignment))
  (entered, load)
}

// Says why a load wasn't recognized, if it's because of a statement that it's inside.
pub fn hidden_load(script: Script, assignment: Id) -> Obstacle? {
  tree = script.tree
  own = try filler(tree, assignment)
  list = tree.variables[try tree.assigned(assignment)]
  scan =
    try list.reads.last_where(id => id >= tree.after(own) and uses.use_of(script, id) is not none)
  if own_function_called_by(tree, tree.part(assignment, :value)) is some(function)
      and script.effects([tree.region(function)]).others.any(other => other.1 == :reads_file) {
    for returning in tree.all(tree.region(function), :return_statement) {
      inner = filler_of_result(tree, returning) else continue
      (statement, why) = enclosing.enclosure(tree, inner, scan) else continue
      if statement != function {
        return obstacle(tree, statement, "`{list.name}` is loaded {why}")
      }
    }
  }

  (statement, why) = try enclosing.enclosure(tree, own, scan)
  whole = Block.around(script, tree.part(tree.function_around(assignment), :body))
  _ = try load_from(script, whole, assignment, enters_any: true)
  obstacle(tree, statement, "`{list.name}` is loaded {why}")
}

pub fn Load.regions(self, block: Block) -> List<Region> {
  @steps.map(step => block.steps[step].region)
}

// Says whether the load may open more files than its first records come from.
pub fn Load.has_several_files(self, script: Script, block: Block) -> Bool {
  tree = script.tree
  regions = script.effects(@regions(block)).regions
  opens = regions
    .flat_map(region => tree.all(region, :call))
    .filter(call => library.is_opening(tree, call))
  [only] = opens else return true
  not runs_once(tree, regions, only)
}

// Returns the handlers for a missing file that are part of the load. They end it for good, so what
// they do isn't repeated.
fn Load.final_handlers(self, script: Script, steps: Block) -> List<Region> {
  tree = script.tree
  regions = script.effects(@regions(steps)).regions
  trying = regions.flat_map(region => tree.all(region, :try_statement))
  withs = regions.flat_map(region => tree.all(region, :with_statement))
  catchers = trying.filter(id => not enclosing.is_harmless_try(tree, id, may_return: false))
    + withs.filter(id => not block.is_with_open(tree, id))
  trying
    .filter(id => not catchers.any(outer => script.may_run(outer, id)))
    .flat_map(id => enclosing.handlers(tree, id).map(handler => tree.region(handler)))
    .filter(handler => (tree.all(handler, :jump) + tree.all(handler, :yield_value)).is_empty())
}

// Says whether the script has a handler for a missing log.
pub fn Load.is_tried(self, script: Script, block: Block) -> Bool {
  tree = script.tree
  not @final_handlers(script, block).is_empty()
    or tree.path_up(block.steps[@filling.step].statement).any(
      id => enclosing.is_harmless_try(tree, id) and not enclosing.handlers(tree, id).is_empty()
    )
}

// `regions` are some steps, and the functions that they call.
fn runs_once(tree: Tree, regions: [Region], id: Id) -> Bool {
  outer = (regions.first_where(region => region.has(id)) else panic("it's in a region")).first
  if block.repeater(tree, id, outer) is not none { return false }
  function = tree.function_around(id)
  if function < outer or function == 0 { return true }
  [name] = regions
      .flat_map(region => tree.all(region, :load))
      .filter(name => library.callee(tree, name) == :own(function))
    else return false
  tree.role(name) == :callee and runs_once(tree, regions, name)
}

// Returns the names that loading takes from the rest of the script.
fn Load.inputs(self, tree: Tree, block: Block) -> List<Id> {
  first = block.steps[@steps[0]].statement
  prepared = @prepared(tree, block)
  @values_read(tree, @regions(block))
    .filter(id => not (prepared.has(tree.variable(id)) and tree.is_set_since(first, id)))
}

// Returns the inputs that are set again, so that the load has to keep any values that they have.
pub fn Load.kept(self, tree: Tree, block: Block) -> List<Var> {
  later = block.steps[@steps[0]..]
  Set.of(@inputs(tree, block).map(id => tree.variable(id)))
    .keys()
    .filter(
      variable => tree.variables[variable].bindings.any(
        id => later.any(step => step.effects.covers(id))
      ) and not is_first_set_in(tree, variable, block.steps[@filling.step].statement)
    )
}

// Says whether a statement sets a variable that can have no value from any other line.
fn is_first_set_in(tree: Tree, variable: Var, statement: Id) -> Bool {
  known = tree.variables[variable]
  tree.contains(statement, known.bindings[0])
    and known.bindings.all(id => tree.function_around(id) == known.scope)
    and block.repeater(tree, statement, known.scope) is none
}

// Fails unless running the load again gives the same records and does nothing else.
pub fn Load.check(self, script: Script, block: Block) {
  tree = script.tree
  statement = block.steps[@filling.step].statement
  done = @repeated_effects(script, block)
  for (id, _) in done.others {
    if tree.library_name(id) == "sys.stdin" {
      fail obstacle(tree, id, "standard input can't be read a second time")
    }
  }

  if script.first_effect(done, may_read_files: true) is some(effect) {
    fail obstacle(tree, statement, "loading is repeated for each pass, but {effect}")
  }

  check_items_are_final(script, statement, @filling.list)
  if @loader is some(loader) and loader.list is some(list) {
    check_items_are_final(script, loader.function, list)
  }

  for id in done.regions.flat_map(region => tree.all(region, :yield_value)) {
    check_yield_is_final(script, id)
  }

  @check_calls(tree, block, done.called_inputs)
  @check_nothing_is_left_behind(tree, block)
  @check_inputs_stay(script, block, done.called_inputs)
  @check_shared_values(script, block)
  @check_memory(script, done.regions)
}

// A record is handed on as soon as it's appended, so it can't be filled in afterwards.
pub fn check_items_are_final(script: Script, statement: Id, list: Var) {
  tree = script.tree
  appends = tree.variables[list].reads.filter(id => tree.contains(statement, id))
  first = appends.first() else return

  // Each time around the loop that appends, it may only change what it has just read or made.
  each_time = tree.region(block.repeater(tree, first, statement) else statement)
  readers = tree.inputs(each_time).filter(id => script.may_be_iterator(id))
  later = appends.flat_map(append => statements_after(tree, append, statement))
  changes = script.changes.filter(each => tree.contains(statement, each.at) and each.at > first)
    + script.effects([each_time], readers.map(id => tree.variable(id)) + [list]).changes
    + later.flat_map(id => script.effects([tree.region(id)], [list]).changes)
  for change in changes {
    if change.manner == :writes and not appends.has(change.subject) {
      fail obstacle(
        tree,
        change.at,
        "{tree.quote(change.at)} may change a record after it's appended",
      )
    }
  }
}

// Nor can one that's yielded, until its variable is given another.
fn check_yield_is_final(script: Script, yielding: Id) {
  tree = script.tree
  function = tree.function_around(yielding)
  held =
    sharing.shares(tree, tree.child(yielding, :value) else return).filter(share => share.down == 0)
  for name in tree.all(tree.region(yielding), :load) {
    holder = sharing.holder_of(tree, name)
    if not held.any(share => share.holder == holder) { continue }
    var later = statements_after(tree, yielding, function)
    if later.find_where(id => tree.always_sets(id, tree.variable(name))) is some(renewal) {
      later.truncate(renewal)
    } else if block.repeater(tree, yielding, function) is some(outer)
        and tree.inputs(tree.region(outer)).any(id => tree.variable(id) == tree.variable(name)) {
      later.push(outer)
    }

    record = Reach.of(script.transfers, [holder], :until_stored, follows_guesses: false)
    for change in later.flat_map(id => script.effects([tree.region(id)]).changes) {
      if change.manner == :writes and record.may_be(change.object) {
        fail obstacle(
          tree,
          change.at,
          "{tree.quote(change.at)} may change a record after it's yielded",
        )
      }
    }
  }
}

// Returns the statements inside `outer` that may follow a node, before any loop goes around again.
fn statements_after(tree: Tree, id: Id, outer: Id) -> List<Id> {
  var found = List<Id>(), has_continued = false
  for inner in tree.path_up(id).filter(each => each > outer) {
    around = tree.parent(inner)
    is_try = tree.kind(around) == :try_statement
    for next in tree.children(around).filter(each => each > inner) {
      is_in_block = tree.role(next) == tree.role(inner) and tree.role(next) is :body | :orelse
      follows = is_in_block or (is_try and tree.role(next) == :orelse)
      if tree.role(next) == :finally or (follows and not has_continued) { found.push(next) }
      if is_in_block and tree.text(next) == "continue" { has_continued = true }
    }

    if tree.kind(around) is :for_loop | :while_loop { has_continued = false }
  }

  found
}

// The filling step no longer runs in its place, so it sets no variables and leaves the file unread.
fn Load.check_nothing_is_left_behind(self, tree: Tree, block: Block) {
  step = block.steps[@filling.step]
  for variable in tree.bound_in(step.region) + @readers {
    if variable == @filling.list { continue }
    for id in tree.variables[variable].reads {
      is_loading = @readers.has(variable) and @regions(block).any(region => region.has(id))
      if is_loading or tree.name(tree.parent(id)) == "close" { continue }
      if tree.may_read_from(id, step.statement) and not is_set_by_condition(tree, id) {
        fail obstacle(
          tree,
          id,
          "{tree.quote_name(id)} is left over from loading, which no longer happens first",
        )
      }
    }
  }
}

// Recognizes the second x of `if x := …: f(x)` or `[f(x) for … if (x := …)]`.
fn is_set_by_condition(tree: Tree, name: Id) -> Bool {
  tree.path_up(name).any(inner => {
    outer = tree.parent(inner)
    tests = if tree.role(inner) == :body {
      [outer]
    } else if tree.is_comprehension(outer) and tree.kind(inner) != :clause {
      tree.all_clauses(outer)
    } else {
      List<Id>()
    }

    tests
      .flat_map(test => tree.children_as(test, :condition))
      .any(condition => sets_if_true(tree, condition, tree.variable(name)))
  })
}

fn sets_if_true(tree: Tree, condition: Id, variable: Var) -> Bool {
  match tree.kind(condition) {
    :named_value => tree.variable(tree.part(condition, :target)) == variable
    :compare => {
      left = tree.part(condition, :value)
      tree.kind(left) == :named_value and sets_if_true(tree, left, variable)
    }
    :logic => tree.name(condition) == "And"
      and tree.children(condition).any(part => sets_if_true(tree, part, variable))
    else => false
  }
}

// The load keeps the values that its own names had, but not those of the functions that it calls.
fn Load.check_inputs_stay(self, script: Script, block: Block, called_inputs: [Id]) {
  tree = script.tree
  for id in @inputs(tree, block) + called_inputs {
    // Each reading starts from the first value, and may carry others from one record to the next.
    first_value = script.watch(id, skipped: block.steps[@filling.step].region)
    any_value = script.watch(id)
    first_use = @steps.first_where(step => block.steps[step].effects.covers(id))
      else panic("the load reads it")
    for step in @steps[0]..block.steps.size {
      watch = if step <= @filling.step { first_value } else { any_value }
      for at in watch.visible_changes(tree, block.steps[step].effects) {
        is_kept = step >= @filling.step and tree.kind(at) == :store and not called_inputs.has(id)
        is_unused = step < first_use and not @steps.has(step)
        if not is_kept and not is_unused {
          fail obstacle(
            tree,
            at,
            "this changes {tree.quote_name(id)}, which loading needs again for each pass",
          )
        }
      }
    }
  }
}

// Finds a later step that changes a setting which some code would need when it's run again.
pub fn changed_setting(script: Script, code: Effects, later: [Step]) -> Obstacle? {
  for step in later {
    at = script.settings.change_for(script.tree, code, step.effects) else continue
    line = script.tree.line(code.regions[0].first)
    reason = "this changes how numbers are worked out, and line {line} is run again for each pass"
    return obstacle(script.tree, at, reason)
  }

  none
}

fn Load.check_memory(self, script: Script, regions: [Region]) {
  tree = script.tree
  for region in regions {
    calls = tree.all(region, :call)
    is_for_one_record = tree.kind(region.first) is :function | :lambda
      and not calls.any(call => library.is_opening(tree, call))
    for call in calls {
      callee = tree.part(call, :callee)
      is_whole = match library.called(tree, call) {
        :method(:reads, _) =>
          tree.name(callee) != "readline" and tree.child(call, :argument) is none
        :function(:copies) => not is_for_one_record
          and block.repeater(tree, call, region.first) is none
          and tree.children_as(call, :argument).any(id => is_from_file(script, id))
        else => false
      }

      if is_whole and not @rewrites_end_of(tree, callee) {
        fail obstacle(tree, call, "{tree.quote(call)} takes in the whole log at once")
      }
    }
  }
}

// A list's closing bracket, or the name of the function that builds it, is replaced to stream it.
fn Load.rewrites_end_of(self, tree: Tree, id: Id) -> Bool {
  changes = @filling.edits + (@loader.map(loader => copy loader.edits) else [])
  changes.any(change => change.start < tree.nodes[id].end <= change.end)
}

// Returns the parts of the load that still collect what a file has in it.
pub fn Load.kept_lists(self, script: Script, block: Block) -> List<Id> {
  tree = script.tree
  var kept = List<Id>()
  for region in script.effects(@regions(block)).regions {
    for id in region.first..region.after {
      if sources_of(tree, id, region).any(source => is_from_file(script, source))
          and not @rewrites_end_of(tree, tree.child(id, :callee) else id) {
        kept.push(id)
      }
    }
  }

  kept
}

// Returns what's looped over to fill a list, if a node builds or lengthens one.
fn sources_of(tree: Tree, id: Id, region: Region) -> List<Id> {
  if tree.kind(id) == :list_comprehension {
    return tree.all_clauses(id).map(clause => tree.part(clause, :iterable))
  }

  if tree.kind(id) != :call { return [] }
  if library.called(tree, id) is :function(:copies) { return tree.children_as(id, :argument) }
  if not library.is_appending(tree, id) { return [] }
  [list, ..] = tree.all(tree.region(id), :load) else return []
  tree.path_up(id)
    .filter(outer => region.has(outer) and tree.kind(outer) == :for_loop)
    .filter(for_loop => not tree.is_set_since(for_loop, list))
    .map(for_loop => tree.part(for_loop, :iterable))
}

// An iterator that's made on the spot, from text or lists, is only over one record.
fn is_from_file(script: Script, id: Id) -> Bool {
  tree = script.tree
  if not script.may_be_iterator(id) { return false }
  if tree.kind(id) == :generator {
    return tree.all_clauses(id).any(clause => is_from_file(script, tree.part(clause, :iterable)))
  }

  is_wrapper = tree.kind(id) == :call
    and library.called(tree, id) is :function(:streams | :zips | :maps | :parses)
  not is_wrapper or tree.children_as(id, :argument).any(inner => is_from_file(script, inner))
}
