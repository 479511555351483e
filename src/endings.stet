// Finds the lines that may end the script by its own words before it gets to a calculation, and the
// conditions that may skip one.
//
// A calculation that's run early keeps its errors for later. But a `while` loop may never finish,
// on just the values that such a line is there to reject.
import ./block { Block }
import ./effects { Effects, Script }
import ./tree { Id, Region, Tree }

pub fn has_while(tree: Tree, code: Effects) -> Bool {
  code.regions.any(region => not tree.all(region, :while_loop).is_empty())
}

// Returns the last step before `until` that may end the script, and the place where it does.
pub fn last_above(script: Script, steps: Block, until: Size) -> (Size, Id)? {
  tree = script.tree
  earlier = steps.steps[..until]
  var found = List<(Size, Id)>()
  for position, step in earlier {
    if ending_in(script, step.region, step.region) is some(at) { found.push((position, at)) }

    // An `if`'s other branch and a `try`'s handlers are in no step.
    for part in tree.children(step.statement) {
      if step.region.has(part) or steps.steps.any(each => each.statement == part) { continue }
      at = ending_in(script, tree.region(part), tree.region(part)) else continue
      if tree.kind(step.statement) == :if_statement {
        found.push((position, at))
      } else if part < steps.steps[until].statement {
        last = earlier.find_last_where(each => each.statement < part) else panic("the `try` is one")
        found.push((last, at))
      }
    }
  }

  try found.max_by(ending => ending.0)
}

// Returns a place in a statement that may end the script before a scan in it is reached.
pub fn in_same_statement(script: Script, statement: Id, scan: Id) -> Id? {
  tree = script.tree
  for inner in tree.path_up(scan).filter(id => id > statement) {
    outer = tree.parent(inner)
    for part in tree.children(outer).filter(id => id != inner) {
      is_other_branch = tree.kind(outer) is :if_statement | :choice
        and (tree.role(inner), tree.role(part)) == (:body, :orelse)
      comes_first = (part < inner and tree.role(part) != :callee) or tree.kind(part) == :clause
      if not is_other_branch and not comes_first { continue }
      if ending_in(script, tree.region(part), tree.region(statement)) is some(at) { return at }
    }
  }

  none
}

// Returns the step of the innermost `if` that has to let another step through.
pub fn condition_above(tree: Tree, steps: Block, position: Size) -> Size? {
  statement = steps.steps[position].statement
  Size(
    try steps.steps[..position].find_last_where(
      step => tree.kind(step.statement) is :if_statement | :match_statement | :case
        and tree.contains(step.statement, statement)
    )
  )
}

// Returns the `if`, or the like, that decides whether a statement gets to one of its scans.
pub fn condition_in(tree: Tree, statement: Id, scan: Id) -> Id? {
  for inner in tree.path_up(scan).filter(id => id > statement) {
    outer = tree.parent(inner)
    is_decided = match tree.kind(outer) {
      :if_statement | :choice | :while_loop | :logic | :match_statement | :case =>
        inner != tree.head(outer)
      else => tree.is_comprehension(outer)
        and tree.all_clauses(outer)
          .flat_map(clause => tree.children_as(clause, :condition))
          .any(test => tree.kind(inner) != :clause or tree.after(test) <= scan)
    }

    if is_decided { return outer }
  }

  none
}

// Returns what may exit, raise or jump out of `step` in some code, or exit or raise in its
// functions.
fn ending_in(script: Script, code: Region, step: Region) -> Id? {
  tree = script.tree
  var pending: List<Region> = [code], seen = Set<Id>()
  while pending.pop() is some(region) {
    var id = region.first
    while id < region.after {
      is_leaving = region == code and script.leaves(id, step)
      if is_leaving or tree.kind(id) == :raise or may_exit(tree, id) { return id }
      for function in functions_named(tree, id) {
        if seen.add(function) { pending.push(tree.inside(function)) }
      }

      is_definition = tree.kind(id) == :function
        or (tree.kind(id) == :lambda and tree.kind(tree.parent(id)) == :assign)
      id = if is_definition { tree.after(id) } else { tree.inside(id).first }
    }
  }

  none
}

// A parser may have come from a function or a parameter, so any `error` but a logger's counts.
fn may_exit(tree: Tree, call: Id) -> Bool {
  if block.is_exit(tree, call) { return true }
  tree.called_word(call) is "error" | "exit"
    and tree.receiver(call) is some(receiver)
    and tree.called_name(call) == ""
    and tree.called_name(tree.definition(receiver) else receiver) != "logging.getLogger"
}

// Returns the script's functions that a name or an attribute may stand for. Naming a class stands
// for its special methods, such as `__init__`.
fn functions_named(tree: Tree, id: Id) -> List<Id> {
  if tree.kind(id) == :attribute and tree.library_name(id) is none {
    return tree.methods_named(tree.name(id))
  }

  if tree.kind(id) != :load { return [] }
  tree.variables[tree.variable(id)].bindings.flat_map(binding => match tree.kind(binding) {
    :function => [binding]
    :class => tree.children(binding)
      .filter(part => tree.kind(part) == :function and tree.name(part).starts_with("__"))
    else => tree.children(tree.parent(binding)).filter(part => tree.kind(part) == :lambda)
  })
}
