// Recognizes the code that loads the log, and checks that it can be run again for each pass.
part preparing

import ./block { Block, Step }
import ./effects { Effects, Script }
import ./enclosing
import ./fillers { Filling, Loader }
import ./holding
import ./inlining
import ./library
import ./obstacles { Obstacle, obstacle }
import ./sharing { Holder, Reach, Share, Whereabouts }
import ./tree { Id, Region, Tree, Var }
import ./uses

pub data Load {
  loader: Loader?,  // The script's function, if the list is what that returns.
  filling: Filling,
  steps: List<Size>,   // The steps that open the file, prepare its reader and fill the list.
  readers: List<Var>,  // The file and the iterators over it.
}

// Returns the load that begins with an assignment, if the assignment's list comes from a file.
pub fn load_at(script: Script, block: Block, assignment: Size) -> Load? {
  tree = script.tree
  statement = block.steps[assignment].statement
  list = try tree.assigned(statement)
  loader = fillers.loader_called_by(script, tree.part(statement, :value))
  filled = if loader is none {
    try fillers.filling(script, block, assignment)
  } else {
    Filling {
      list,
      binding: tree.part(statement, :target),
      step: assignment,
      edits: fillers.yielding_from(tree, statement),
    }
  }

  // A reader that's only opened in a branch is still `wanted`, as it may have been opened above.
  var steps = List<Size>(), readers = List<Var>(), unopened = List<Var>(), wanted = List<Var>()
  for step in reverse 0..=filled.step {
    region = block.steps[step].region
    names = tree.all(region, :load) + tree.all(region, :store)
    reopens = tree.assigned(region.first) is some(reader) and wanted.has(reader)
    if step != filled.step
        and not reopens
        and not names.any(id => unopened.has(tree.variable(id))) {
      continue
    }

    steps.insert(0, step)
    unopened.retain(reader => not tree.bound_in(region).has(reader))
    wanted.retain(reader => not opens(tree, region.first, reader))
    for id in tree.inputs(region) {
      if script.may_be_iterator(id) and tree.library_name(id) is none {
        unopened.push_unique(tree.variable(id))
        wanted.push_unique(tree.variable(id))
        readers.push_unique(tree.variable(id))
      }
    }
  }

  reads_input = steps.any(
    step => block.steps[step].effects.others.any(
      ((id, effect)) => effect == :reads_file or tree.library_name(id) == "sys.stdin"
    )
  )
  if not reads_input or not unopened.is_empty() { return none }
  var load = Load { loader, filling: filled, steps, readers }
  load.complete(script, block)
  load
}

// Says whether a statement gives a reader a new value, unless it ends the script.
fn opens(tree: Tree, statement: Id, reader: Var) -> Bool {
  match tree.kind(statement) {
    :if_statement if tree.child(statement, :orelse) is none => false
    :if_statement | :try_statement => block.blocks_of(tree, statement)
      .all(inner => inner.any(id => opens(tree, id, reader) or block.is_ending(tree, id)))
    :with_statement =>
      tree.children_as(statement, :other).any(item => tree.bound_in(tree.region(item)).has(reader))
    else => tree.always_sets(statement, reader)
  }
}

// Returns the load that begins with an assignment, and the block in which its lines are steps.
pub fn load_from(
  script: Script,
  block: Block,
  assignment: Id,
  enters_any: Bool = false,
) -> (Block, Load)? {
  entered = block.entering(script, try fillers.filler(script.tree, assignment), enters_any)
  load = try load_at(script, entered, try entered.step_at(assignment))
  (entered, load)
}

// Says why a load wasn't recognized, if it's because of a statement that it's inside.
pub fn hidden_load(script: Script, assignment: Id) -> Obstacle? {
  tree = script.tree
  own = try fillers.filler(tree, assignment)
  list = tree.variables[try tree.assigned(assignment)]
  scan =
    try list.reads.last_where(id => id >= tree.after(own) and uses.use_of(script, id) is not none)
  if fillers.own_function_called_by(tree, tree.part(assignment, :value)) is some(function)
      and script.effects([tree.region(function)]).others.any(other => other.1 == :reads_file) {
    for returning in tree.all(tree.region(function), :return_statement) {
      inner = fillers.filler_of_result(tree, returning) else continue
      (statement, why) = enclosing.enclosure(tree, inner, scan) else continue
      if statement != function {
        return obstacle(tree, statement, "`{list.name}` is loaded {why}")
      }
    }
  }

  (statement, why) = try enclosing.enclosure(tree, own, scan)
  whole = Block.around(script, tree.part(tree.function_around(assignment), :body))
  _ = try load_from(script, whole, assignment, enters_any: true)
  obstacle(tree, statement, "`{list.name}` is loaded {why}")
}

pub fn Load.regions(self, block: Block) -> List<Region> {
  @steps.map(step => block.steps[step].region)
}

// Says whether the load may open more files than its first records come from.
pub fn Load.has_several_files(self, script: Script, block: Block) -> Bool {
  tree = script.tree
  regions = script.effects(@regions(block)).regions
  opens = regions
    .flat_map(region => tree.all(region, :call))
    .filter(call => library.is_opening(tree, call))
  [only] = opens else return true
  not runs_once(tree, regions, only)
}

// Returns the handlers for a missing file that are part of the load. They end it for good, so what
// they do isn't repeated.
fn Load.final_handlers(self, script: Script, steps: Block) -> List<Region> {
  tree = script.tree
  regions = script.effects(@regions(steps)).regions
  trying = regions.flat_map(region => tree.all(region, :try_statement))
  withs = regions.flat_map(region => tree.all(region, :with_statement))
  catchers = trying.filter(id => not enclosing.is_harmless_try(tree, id, may_return: false))
    + withs.filter(id => not block.is_with_open(tree, id))
  trying
    .filter(id => not catchers.any(outer => script.may_run(outer, id)))
    .flat_map(id => enclosing.handlers(tree, id).map(handler => tree.region(handler)))
    .filter(handler => (tree.all(handler, :jump) + tree.all(handler, :yield_value)).is_empty())
}

// Says whether the script has a handler for a missing log.
pub fn Load.is_tried(self, script: Script, block: Block) -> Bool {
  tree = script.tree
  not @final_handlers(script, block).is_empty()
    or tree.path_up(block.steps[@filling.step].statement).any(
      id => enclosing.is_harmless_try(tree, id) and not enclosing.handlers(tree, id).is_empty()
    )
}

// `regions` are some steps, and the functions that they call.
fn runs_once(tree: Tree, regions: [Region], id: Id) -> Bool {
  outer = (regions.first_where(region => region.has(id)) else panic("it's in a region")).first
  if block.repeater(tree, id, outer) is not none { return false }
  function = tree.function_around(id)
  if function < outer or function == 0 { return true }
  [name] = regions
      .flat_map(region => tree.all(region, :load))
      .filter(name => library.callee(tree, name) == :own(function))
    else return false
  tree.role(name) == :callee and runs_once(tree, regions, name)
}

// Returns the names that loading takes from the rest of the script.
fn Load.inputs(self, tree: Tree, block: Block) -> List<Id> {
  first = block.steps[@steps[0]].statement
  prepared = @prepared(tree, block)
  @values_read(tree, @regions(block))
    .filter(id => not (prepared.has(tree.variable(id)) and tree.is_set_since(first, id)))
}

// Returns the inputs that are set again, so that the load has to keep any values that they have.
pub fn Load.kept(self, tree: Tree, block: Block) -> List<Var> {
  later = block.steps[@steps[0]..]
  Set.of(@inputs(tree, block).map(id => tree.variable(id)))
    .keys()
    .filter(
      variable => tree.variables[variable].bindings.any(
        id => later.any(step => step.effects.covers(id))
      ) and not is_first_set_in(tree, variable, block.steps[@filling.step].statement)
    )
}

// Says whether a statement sets a variable that can have no value from any other line.
fn is_first_set_in(tree: Tree, variable: Var, statement: Id) -> Bool {
  known = tree.variables[variable]
  tree.contains(statement, known.bindings[0])
    and known.bindings.all(id => tree.function_around(id) == known.scope)
    and block.repeater(tree, statement, known.scope) is none
}

// Fails unless running the load again gives the same records and does nothing else.
pub fn Load.check(self, script: Script, block: Block) {
  tree = script.tree
  statement = block.steps[@filling.step].statement
  done = @repeated_effects(script, block)
  for (id, _) in done.others {
    if tree.library_name(id) == "sys.stdin" {
      fail obstacle(tree, id, "standard input can't be read a second time")
    }
  }

  if script.first_effect(done, may_read_files: true) is some(effect) {
    fail obstacle(tree, statement, "loading is repeated for each pass, but {effect}")
  }

  fillers.check_items_are_final(script, statement, @filling.list)
  if @loader is some(loader) and loader.list is some(list) {
    fillers.check_items_are_final(script, loader.function, list)
  }

  for id in done.regions.flat_map(region => tree.all(region, :yield_value)) {
    fillers.check_yield_is_final(script, id)
  }

  @check_calls(tree, block, done.called_inputs)
  @check_nothing_is_left_behind(tree, block)
  @check_inputs_stay(script, block, done.called_inputs)
  @check_shared_values(script, block)
  holding.check_streams(script, self, done.regions)
}

// The filling step no longer runs in its place, so it sets no variables and leaves the file unread.
fn Load.check_nothing_is_left_behind(self, tree: Tree, block: Block) {
  step = block.steps[@filling.step]
  for variable in tree.bound_in(step.region) + @readers {
    if variable == @filling.list { continue }
    for id in tree.variables[variable].reads {
      is_loading = @readers.has(variable) and @regions(block).any(region => region.has(id))
      if is_loading or tree.name(tree.parent(id)) == "close" { continue }
      if tree.may_read_from(id, step.statement) and not is_set_by_condition(tree, id) {
        fail obstacle(
          tree,
          id,
          "{tree.quote_name(id)} is left over from loading, which no longer happens first",
        )
      }
    }
  }
}

// Recognizes the second x of `if x := …: f(x)` or `[f(x) for … if (x := …)]`.
fn is_set_by_condition(tree: Tree, name: Id) -> Bool {
  tree.path_up(name).any(inner => {
    outer = tree.parent(inner)
    tests = if tree.role(inner) == :body {
      [outer]
    } else if tree.is_comprehension(outer) and tree.kind(inner) != :clause {
      tree.all_clauses(outer)
    } else {
      List<Id>()
    }

    tests
      .flat_map(test => tree.children_as(test, :condition))
      .any(condition => sets_if_true(tree, condition, tree.variable(name)))
  })
}

fn sets_if_true(tree: Tree, condition: Id, variable: Var) -> Bool {
  match tree.kind(condition) {
    :named_value => tree.variable(tree.part(condition, :target)) == variable
    :compare => {
      left = tree.part(condition, :value)
      tree.kind(left) == :named_value and sets_if_true(tree, left, variable)
    }
    :logic => tree.name(condition) == "And"
      and tree.children(condition).any(part => sets_if_true(tree, part, variable))
    else => false
  }
}

// The load keeps the values that its own names had, but not those of the functions that it calls.
fn Load.check_inputs_stay(self, script: Script, block: Block, called_inputs: [Id]) {
  tree = script.tree
  for id in @inputs(tree, block) + called_inputs {
    // Each reading starts from the first value, and may carry others from one record to the next.
    first_value = script.watch(id, skipped: block.steps[@filling.step].region)
    any_value = script.watch(id)
    first_use = @steps.first_where(step => block.steps[step].effects.covers(id))
      else panic("the load reads it")
    for step in @steps[0]..block.steps.size {
      watch = if step <= @filling.step { first_value } else { any_value }
      for at in watch.visible_changes(tree, block.steps[step].effects) {
        is_kept = step >= @filling.step and tree.kind(at) == :store and not called_inputs.has(id)
        is_unused = step < first_use and not @steps.has(step)
        if not is_kept and not is_unused {
          fail obstacle(
            tree,
            at,
            "this changes {tree.quote_name(id)}, which loading needs again for each pass",
          )
        }
      }
    }
  }
}
