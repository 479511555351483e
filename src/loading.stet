// Recognizes the code that loads the log, and says what that needs from the rest of the script.
part load_checks, load_steps

import ./block { Block, Step }
import ./effects { Effects, Script }
import ./enclosing
import ./fillers { Filling, Loader }
import ./holding
import ./inlining
import ./library
import ./obstacles { Obstacle, obstacle }
import ./sharing { Holder, Reach, Share, Whereabouts }
import ./tree { Id, Region, Tree, Var }
import ./uses

pub data Load {
  loader: Loader?,  // The script's function, if the list is what that returns.
  filling: Filling,
  steps: List<Size>,   // The steps that open the file, prepare its reader and fill the list.
  readers: List<Var>,  // The file and the iterators over it.
}

// Returns the load that begins with an assignment, if the assignment's list comes from a file.
pub fn load_at(script: Script, block: Block, assignment: Size) -> Load? {
  tree = script.tree
  statement = block.steps[assignment].statement
  list = try tree.assigned(statement)
  loader = fillers.loader_called_by(script, tree.part(statement, :value))
  filled = if loader is none {
    try fillers.filling(script, block, assignment)
  } else {
    Filling {
      list,
      binding: tree.part(statement, :target),
      step: assignment,
      edits: fillers.yielding_from(tree, statement),
    }
  }

  with_its_steps(script, block, loader, filled)
}

// Returns the load that begins with an assignment, and the block in which its lines are steps.
pub fn load_from(
  script: Script,
  block: Block,
  assignment: Id,
  enters_any: Bool = false,
) -> (Block, Load)? {
  entered = block.entering(script, try fillers.filler(script.tree, assignment), enters_any)
  load = try load_at(script, entered, try entered.step_at(assignment))
  (entered, load)
}

// Says why a load wasn't recognized, if it's because of a statement that it's inside.
pub fn hidden_load(script: Script, assignment: Id) -> Obstacle? {
  tree = script.tree
  own = try fillers.filler(tree, assignment)
  list = tree.variables[try tree.assigned(assignment)]
  scan =
    try list.reads.last_where(id => id >= tree.after(own) and uses.use_of(script, id) is not none)
  if fillers.own_function_called_by(tree, tree.part(assignment, :value)) is some(function)
      and script.effects([tree.region(function)]).others.any(other => other.1 == :reads_file) {
    for returning in tree.all(tree.region(function), :return_statement) {
      inner = fillers.filler_of_result(tree, returning) else continue
      (statement, why) = enclosing.enclosure(tree, inner, scan) else continue
      if statement != function {
        return obstacle(tree, statement, "`{list.name}` is loaded {why}")
      }
    }
  }

  (statement, why) = try enclosing.enclosure(tree, own, scan)
  whole = Block.around(script, tree.part(tree.function_around(assignment), :body))
  _ = try load_from(script, whole, assignment, enters_any: true)
  obstacle(tree, statement, "`{list.name}` is loaded {why}")
}

pub fn Load.regions(self, block: Block) -> List<Region> {
  @steps.map(step => block.steps[step].region)
}

// Says whether the load may open more files than its first records come from.
pub fn Load.has_several_files(self, script: Script, block: Block) -> Bool {
  tree = script.tree
  regions = script.effects(@regions(block)).regions
  opens = regions
    .flat_map(region => tree.all(region, :call))
    .filter(call => library.is_opening(tree, call))
  [only] = opens else return true
  not runs_once(tree, regions, only)
}

// Returns the handlers for a missing file that are part of the load. They end it for good, so what
// they do isn't repeated.
fn Load.final_handlers(self, script: Script, steps: Block) -> List<Region> {
  tree = script.tree
  regions = script.effects(@regions(steps)).regions
  trying = regions.flat_map(region => tree.all(region, :try_statement))
  withs = regions.flat_map(region => tree.all(region, :with_statement))
  catchers = trying.filter(id => not enclosing.is_harmless_try(tree, id, may_return: false))
    + withs.filter(id => not block.is_with_open(tree, id))
  trying
    .filter(id => not catchers.any(outer => script.may_run(outer, id)))
    .flat_map(id => enclosing.handlers(tree, id).map(handler => tree.region(handler)))
    .filter(handler => (tree.all(handler, :jump) + tree.all(handler, :yield_value)).is_empty())
}

// Says whether the script has a handler for a missing log.
pub fn Load.is_tried(self, script: Script, block: Block) -> Bool {
  tree = script.tree
  not @final_handlers(script, block).is_empty()
    or tree.path_up(block.steps[@filling.step].statement).any(
      id => enclosing.is_harmless_try(tree, id) and not enclosing.handlers(tree, id).is_empty()
    )
}

// `regions` are some steps, and the functions that they call.
fn runs_once(tree: Tree, regions: [Region], id: Id) -> Bool {
  outer = (regions.first_where(region => region.has(id)) else panic("it's in a region")).first
  if block.repeater(tree, id, outer) is not none { return false }
  function = tree.function_around(id)
  if function < outer or function == 0 { return true }
  [name] = regions
      .flat_map(region => tree.all(region, :load))
      .filter(name => library.callee(tree, name) == :own(function))
    else return false
  tree.role(name) == :callee and runs_once(tree, regions, name)
}

// Returns the regions of the steps that come before the list is filled.
fn Load.preparation(self, block: Block) -> List<Region> {
  @regions(block).first_items(@steps.size - 1)
}

// Returns the variables that those steps set.
fn Load.prepared(self, tree: Tree, block: Block) -> List<Var> {
  @preparation(block).flat_map(region => tree.bound_in(region))
}

// Returns the other steps that come between the load's own.
fn Load.gaps(self) -> List<Size> {
  var gaps = List<Size>()
  for step in @steps[0]..@filling.step {
    if not @steps.has(step) { gaps.push(step) }
  }

  gaps
}

// Says whether a name is of a plain value, and not of a reader, the list or a library.
fn Load.is_value(self, tree: Tree, name: Id) -> Bool {
  tree.variable(name) != @filling.list
    and not @readers.has(tree.variable(name))
    and tree.library_name(name) is none
}

// Returns the values that the load takes from the rest of the script.
fn Load.inputs(self, tree: Tree, block: Block) -> List<Id> {
  first = block.steps[@steps[0]].statement
  prepared = @prepared(tree, block)
  @regions(block)
    .flat_map(region => tree.inputs(region))
    .filter(id => @is_value(tree, id))
    .filter(id => not (prepared.has(tree.variable(id)) and tree.is_set_since(first, id)))
}

// Returns the inputs that are set again, so that each reading needs the values that they had.
pub fn Load.reassigned_inputs(self, tree: Tree, block: Block) -> List<Var> {
  later = block.steps[@steps[0]..]
  Set.of(@inputs(tree, block).map(id => tree.variable(id)))
    .keys()
    .filter(
      variable => tree.variables[variable].bindings.any(
        id => later.any(step => step.effects.covers(id))
      ) and not is_first_set_in(tree, variable, block.steps[@filling.step].statement)
    )
}

// Says whether a statement sets a variable that can have no value from any other line.
fn is_first_set_in(tree: Tree, variable: Var, statement: Id) -> Bool {
  known = tree.variables[variable]
  tree.contains(statement, known.bindings[0])
    and known.bindings.all(id => tree.function_around(id) == known.scope)
    and block.repeater(tree, statement, known.scope) is none
}

// Unrecognized code can't be repeated. But if only the last step needs what it may have changed,
// that step can be given a copy of the script's own value. This returns those variables.
pub fn Load.values_to_copy(self, script: Script, block: Block) -> List<Var> {
  tree = script.tree
  prepared = @prepared(tree, block)
  names = tree.inputs(block.steps[@filling.step].region).filter(
    name => @is_value(tree, name)
      and prepared.has(tree.variable(name))
      and script.objects.may_hold_changeable(sharing.shares(tree, name))
      and @gaps().any(
        gap => not script.watch(name).possible_changes(tree, block.steps[gap].effects).is_empty()
          or may_use_unseen(tree, block.steps[gap].effects, tree.variable(name))
      )
  )
  Set.of(names.map(name => tree.variable(name))).keys()
}
