// Recognizes the code that fills a list, for the load and for filters, and the edits that make it
// yield the items instead.
import ./block { Block }
import ./edits { Edit }
import ./effects { Script }
import ./library
import ./obstacles { obstacle }
import ./sharing { Reach }
import ./streams
import ./tree { Id, Tree, Var }

// A step that fills a list: `xs = [… for …]`, or a loop that appends to an empty list.
pub data Filling {
  list: Var,
  binding: Id,  // The xs of `xs = …`.
  step: Size,
  edits: List<Edit>,  // These make the step yield the items.
}

pub fn filling(script: Script, block: Block, assignment: Size) -> Filling? {
  tree = script.tree
  statement = block.steps[assignment].statement
  list = try tree.assigned(statement)
  binding = tree.part(statement, :target)
  value = tree.part(statement, :value)
  if streams.listing(tree, value) is not none {
    return Filling { list, binding, step: assignment, edits: yielding_from(tree, statement) }
  }

  if tree.text(value) is not "[]" | "list()" { return none }
  first_use = try tree.variables[list].reads.first_where(id => id > statement)
  step = try block.step_at(first_use)
  for_loop = block.steps[step].statement
  if tree.kind(for_loop) != :for_loop { return none }
  if tree.variables[list].bindings.any(id => binding < id < tree.after(for_loop)) { return none }

  var yields = streams.streaming(tree, tree.part(for_loop, :iterable))
  for id in tree.variables[list].reads.filter(id => tree.contains(for_loop, id)) {
    method = tree.parent(id)
    call = tree.parent(method)
    is_append = tree.name(method) == "append"
      and tree.role(method) == :callee
      and tree.kind(tree.parent(call)) == :expression_statement
    [_, item] = tree.children(call) else return none
    if not is_append or tree.kind(item) == :starred { return none }
    yields.push(edits.replacing(tree, method, "yield "))

    // A comma after the item would make it a tuple.
    end = tree.nodes[item].end
    if tree.source[end..tree.nodes[call].end].find(',') is some(comma) {
      yields.push(Edit { start: end + comma, end: end + comma + 1, text: "" })
    }
  }

  Filling { list, binding, step, edits: yields }
}

// Returns the statement that would fill an assignment's list, however deep that is.
pub fn filler(tree: Tree, assignment: Id) -> Id? {
  list = try tree.assigned(assignment)
  value = tree.part(assignment, :value)
  if streams.listing(tree, value) is not none or own_function_called_by(tree, value) is not none {
    return assignment
  }

  if tree.text(value) is not "[]" | "list()" { return none }
  first_use = try tree.variables[list].reads.first_where(id => id > assignment)
  around = tree.path_up(first_use)
  Id(try around.last_where(id => id > assignment and tree.kind(id) == :for_loop))
}

pub fn own_function_called_by(tree: Tree, call: Id) -> Id? {
  if tree.kind(call) == :call and library.called(tree, call) is :own(function) {
    function
  } else {
    none
  }
}

// Returns the statement that fills the list that a `return` gives.
pub fn filler_of_result(tree: Tree, returning: Id) -> Id? {
  value = try tree.child(returning, :value)
  if streams.listing(tree, value) is not none { return returning }
  if tree.kind(value) != :load { return none }
  bindings = tree.variables[tree.variable(value)].bindings
  fillers = bindings.filter_map(binding => filler(tree, tree.parent(binding)))
  Id(try fillers.first())
}

// Turns `xs = […]` or `return […]` into `yield from (…)`.
pub fn yielding_from(tree: Tree, statement: Id) -> List<Edit> {
  value = tree.part(statement, :value)
  start = tree.nodes[statement].start
  var end = tree.nodes[value].start
  for at in reverse start..end {
    if tree.source[at] == '(' { end = at } else if not tree.source[at].is_space() { break }
  }

  [Edit { start, end, text: "yield from " }] + streams.streaming(tree, value)
}

// A function that loads a list and returns it, and the edits that make a generator of it.
pub data Loader { function: Id, list: Var? = none, edits: List<Edit> }

pub fn loader_called_by(script: Script, call: Id) -> Loader? {
  tree = script.tree
  function = try own_function_called_by(tree, call)
  [returning] = tree.all(tree.region(function), :return_statement) else return none
  body = Block.around(script, tree.part(function, :body))
    .entering(script, try filler_of_result(tree, returning))
  if body.steps.last_where(step => step.region.has(step.statement))?.statement != returning
      or not tree.all(tree.region(function), :yield_value).is_empty() {
    return none
  }

  value = try tree.child(returning, :value)
  if streams.listing(tree, value) is not none {
    return Loader { function, edits: yielding_from(tree, returning) }
  }

  if tree.kind(value) != :load { return none }
  list = tree.variables[tree.variable(value)]
  [binding] = list.bindings else return none
  filled = try filling(script, body, try body.step_at(binding))
  step = body.steps[filled.step]
  if list.reads.any(id => id != value and not step.region.has(id)) { return none }
  Loader {
    function,
    list: filled.list,
    edits: filled.edits + [edits.replacing(tree, returning, "return")],
  }
}

// A record is handed on as soon as it's appended, so it can't be filled in afterwards.
pub fn check_items_are_final(script: Script, statement: Id, list: Var) {
  tree = script.tree
  appends = tree.variables[list].reads.filter(id => tree.contains(statement, id))
  first = appends.first() else return

  // Each time around the loop that appends, it may only change what it has just read or made.
  each_time = tree.region(block.repeater(tree, first, statement) else statement)
  readers = tree.inputs(each_time).filter(id => script.may_be_iterator(id))
  later = appends.flat_map(append => statements_after(tree, append, statement))
  changes = script.changes.filter(each => tree.contains(statement, each.at) and each.at > first)
    + script.effects([each_time], readers.map(id => tree.variable(id)) + [list]).changes
    + later.flat_map(id => script.effects([tree.region(id)], [list]).changes)
  for change in changes {
    if change.manner == :writes and not appends.has(change.subject) {
      fail obstacle(
        tree,
        change.at,
        "{tree.quote(change.at)} may change a record after it's appended",
      )
    }
  }
}

// Nor can one that's yielded, until its variable is given another.
pub fn check_yield_is_final(script: Script, yielding: Id) {
  tree = script.tree
  function = tree.function_around(yielding)
  held =
    sharing.shares(tree, tree.child(yielding, :value) else return).filter(share => share.down == 0)
  for name in tree.all(tree.region(yielding), :load) {
    holder = sharing.holder_of(tree, name)
    if not held.any(share => share.holder == holder) { continue }
    var later = statements_after(tree, yielding, function)
    if later.find_where(id => tree.always_sets(id, tree.variable(name))) is some(renewal) {
      later.truncate(renewal)
    } else if block.repeater(tree, yielding, function) is some(outer)
        and tree.inputs(tree.region(outer)).any(id => tree.variable(id) == tree.variable(name)) {
      later.push(outer)
    }

    record = Reach.of(script.transfers, [holder], :until_stored, follows_guesses: false)
    for change in later.flat_map(id => script.effects([tree.region(id)]).changes) {
      if change.manner == :writes and record.may_be(change.object) {
        fail obstacle(
          tree,
          change.at,
          "{tree.quote(change.at)} may change a record after it's yielded",
        )
      }
    }
  }
}

// Returns the statements inside `outer` that may follow a node, before any loop goes around again.
fn statements_after(tree: Tree, id: Id, outer: Id) -> List<Id> {
  var found = List<Id>(), has_continued = false
  for inner in tree.path_up(id).filter(each => each > outer) {
    around = tree.parent(inner)
    is_try = tree.kind(around) == :try_statement
    for next in tree.children(around).filter(each => each > inner) {
      is_in_block = tree.role(next) == tree.role(inner) and tree.role(next) is :body | :orelse
      follows = is_in_block or (is_try and tree.role(next) == :orelse)
      if tree.role(next) == :finally or (follows and not has_continued) { found.push(next) }
      if is_in_block and tree.text(next) == "continue" { has_continued = true }
    }

    if tree.kind(around) is :for_loop | :while_loop { has_continued = false }
  }

  found
}
