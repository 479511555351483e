// Finds the calls of the script's own functions that scan the log, and says which of them have to
// be left as they are. The others are planned as if the function's body were written in their
// place.
part empties

import ./block { Block }
import ./effects { Script }
import ./library
import ./loading { Load }
import ./python { Kind }
import ./streams
import ./tree { Id, Tree, Var, Variable }

// A function's code runs once for each call, which is known by its position in Calls.all.
pub data NodeInCall { call: Size, id: Id }

// A default belongs to the call that ran its `def`.
pub data Argument { parameter: Id, value: NodeInCall }

pub data Call {
  at: NodeInCall,
  function: Id,
  arguments: List<Argument> = [],  // In the order that they're worked out.
  gives_list: Bool = false,
}

pub type Calls {
  script: read Script,
  left: read Set<Id>,  // The functions whose calls are left as they are, whatever they're like.
  start: Id,  // The first node after the load.
  pub readonly is_run_again: Bool,  // Whether the load is in a loop.
  pub readonly all: List<Call>,  // The first stands for the script itself.
  log: Id,  // Where the log's variable is set.
  numbers: Map<NodeInCall, Size> = Map(),
  // The variables that may hold the log or a filter. One too many only writes out another call.
  lists: Set<(Size, Var)>,
  outer_names: Map<Id, List<Id>> = Map(),
}

pub fn Calls.of(script: Script, steps: Block, load: Load, left: Set<Id>) -> Calls {
  tree = script.tree
  first = steps.steps[0].statement
  var calls = Calls {
    script,
    left,
    start: steps.steps[load.filling.step].region.after,
    log: load.filling.binding,
    is_run_again: is_in_loop(tree, first),
    all: [Call { at: NodeInCall { call: 0, id: 0 }, function: tree.function_around(first) }],
    lists: Set.of([(Size(0), load.filling.list)]),
  }

  for statement in tree.children_as(tree.parent(first), tree.role(first)) {
    calls.visit(0, statement, statement)
  }

  calls
}

pub fn is_in_loop(tree: Tree, statement: Id) -> Bool {
  block.repeater(tree, statement, tree.function_around(statement)) is not none
}

pub fn Calls.number(self, call: Size, id: Id) -> Size? {
  Size(try @numbers.get(NodeInCall { call, id }))
}

// Returns the call whose variables are those of a scope, as seen from another call.
pub fn Calls.owner(self, call: Size, scope: Id) -> Size {
  var at = call
  while at != 0 and @all[at].function != scope { at = @all[at].at.call }
  at
}

fn Calls.key(self, call: Size, name: Id) -> (Size, Var) {
  variable = @script.tree.variable(name)
  (@owner(call, @script.tree.variables[variable].scope), variable)
}

// Says whether there's anything to write out, or a function that names a list and may be unused.
pub fn Calls.matter(self) -> Bool {
  tree = @script.tree
  @all.size > 1
    or @lists.any(
      ((_, list)) => tree.variables[list].reads.any(
        name => tree.function_around(name) != @all[0].function
      )
    )
}

pub fn Calls.is_list(self, call: Size, id: Id) -> Bool {
  tree = @script.tree
  if @number(call, id) is some(inner) { return @all[inner].gives_list }
  if tree.kind(id) == :load { return @lists.has(@key(call, id)) }
  may_be_made_of_one = tree.kind(id) == :tuple
    or streams.listing(tree, id) is not none
    or (tree.kind(id) == :subscript and streams.slice_bounds(tree, id) is not none)
  may_be_made_of_one and @has_list(call, id)
}

fn Calls.has_list(self, call: Size, id: Id) -> Bool {
  tree = @script.tree
  region = tree.region(id)
  (tree.all(region, :load) + tree.all(region, :call)).any(
    inner => (tree.kind(inner) == :load or @number(call, inner) is not none)
      and @is_list(call, inner)
  )
}

// `statement` is the one in the load's block, or in the function's body, that a node is a part of.
fn Calls.visit(edit self, call: Size, id: Id, statement: Id) {
  tree = @script.tree
  if tree.kind(id) is :function | :class | :lambda { return }
  for child in tree.children(id) { @visit(call, child, statement) }
  if call == 0 and id < @start { return }
  match tree.kind(id) {
    :call => @visit_call(call, id, statement)
    :assign if @is_list(call, tree.part(id, :value)) => for name in tree.all(
      tree.region(id),
      :store,
    ) {
      @lists.add(@key(call, name))
    }
    :for_loop if @has_list(call, tree.part(id, :iterable)) => for method in tree.all(
      tree.region(id),
      :attribute,
    ) {
      if tree.name(method) == "append" and tree.kind(tree.part(method, :value)) == :load {
        @lists.add(@key(call, tree.part(method, :value)))
      }
    }
    :return_statement if tree.child(id, :value) is some(value) and @is_list(call, value) =>
      @all[call].gives_list = true
    else => {}
  }
}

fn Calls.visit_call(edit self, call: Size, id: Id, statement: Id) {
  script = @script
  tree = script.tree
  function = @function_named(call, tree.part(id, :callee)) else return
  given = matched(tree, id, function) else return
  definer = @owner(call, tree.function_around(function))
  arguments = given.map(((parameter, value)) => Argument {
    parameter,
    value: NodeInCall { call: if tree.contains(id, value) { call } else { definer }, id: value },
  })

  functions = [function] + given.filter_map(((_, value)) => @function_named(call, value))
  var uses_list = arguments.any(argument => @is_list(argument.value.call, argument.value.id))
  for each in functions {
    names = copy @outer_names.get_or_insert_by(each, () => outer_names(script, each))
    if names.any(name => @is_list(call, name)) { uses_list = true }
  }

  if not uses_list
      or @left.has(function)
      or not can_reach_its_variables(tree, function, @all[0].function)
      or @owner(call, function) != 0
      or not @is_defined(NodeInCall { call, id }, function)
      or objection(script, id, function, statement, @is_run_again) is not none {
    return
  }

  number = @all.size
  @numbers[NodeInCall { call, id }] = number
  for Argument { parameter, value } in arguments {
    if @is_list(value.call, value.id) { @lists.add((number, tree.variable(parameter))) }
  }

  @all.push(Call { at: NodeInCall { call, id }, function, arguments })
  body = tree.children_as(function, :body)
  for inner in body { @visit(number, inner, inner) }
  if tree.kind(function) == :lambda { @all[number].gives_list = @is_list(number, body[0]) }
}

// Returns the def or the lambda that an expression stands for, even if it was passed as an
// argument.
fn Calls.function_named(self, call: Size, id: Id) -> Id? {
  tree = @script.tree
  if library.callee(tree, id) is :own(function) { return function }
  if tree.kind(id) != :load { return none }
  (owner, variable) = @key(call, id)
  [binding] = tree.variables[variable].bindings else return none
  argument = try @all[owner].arguments.first_where(each => each.parameter == binding)
  @function_named(argument.value.call, argument.value.id)
}

// A call that comes before its function's `def` has to fail as it did.
fn Calls.is_defined(self, node: NodeInCall, function: Id) -> Bool {
  tree = @script.tree
  var at = node
  while tree.function_around(at.id) != tree.function_around(function) {
    if at.call == 0 { return true }
    at = @all[at.call].at
  }

  function < tree.after(at.id)
}

// Returns the variables that a function shares with the code around `host`, the function that
// loads.
pub fn outer_variables(tree: Tree, function: Id, host: Id) -> List<Var> {
  region = tree.region(function)
  used = (tree.all(region, :load) + tree.all(region, :store)).map(id => tree.variable(id))
  Set.of(used).keys().filter(variable => tree.contains(tree.variables[variable].scope, host))
}

// Returns the variables of the same name that would hide another from code in `host`.
pub fn hiding(tree: Tree, variable: Var, host: Id) -> List<Var> {
  var found = List<Var>()
  for other, known in tree.variables {
    if known.name == tree.variables[variable].name
        and known.scope > tree.variables[variable].scope
        and tree.kind(known.scope) == :function
        and tree.contains(known.scope, host) {
      found.push(other)
    }
  }

  found
}

// A parameter that's in the way can only be renamed if all of its function's calls can be seen.
fn can_reach_its_variables(tree: Tree, function: Id, host: Id) -> Bool {
  outer_variables(tree, function, host).flat_map(used => hiding(tree, used, host)).all(other => {
    Variable { scope, bindings, .. } = tree.variables[other]
    tree.kind(bindings[0]) != :parameter
      or (tree.kind(tree.parent(scope)) != :class
        and tree.variables[tree.variable(scope)].reads.all(
          name => tree.role(name) == :callee
            and library.callee(tree, name) == :own(scope)
            and tree.keyword(tree.parent(name), "") is none
        ))
  })
}

// Pairs each parameter with its argument or its default, unless the call would fail.
fn matched(tree: Tree, call: Id, function: Id) -> List<(Id, Id)>? {
  all = parameters(tree, function)
  var pairs = List<(Id, Id)>()
  for position, value in tree.children_as(call, :argument) {
    pairs.push((Id(try tree.children_as(function, :argument).get(position)), value))
  }

  for keyword in tree.children_as(call, :other) {
    parameter: Id =
      try all.first_where(id => tree.name(id) == tree.name(keyword) and tree.nodes[id].detail == "")
    if pairs.any(pair => pair.0 == parameter) { return none }
    pairs.push((parameter, tree.part(keyword, :value)))
  }

  for parameter in all {
    if not pairs.any(pair => pair.0 == parameter) {
      pairs.push((parameter, try tree.child(parameter, :value)))
    }
  }

  pairs
}

// Says why a call in a statement can't be planned as if its function's body were written there.
pub fn objection(
  script: Script,
  call: Id,
  function: Id,
  statement: Id,
  is_run_again: Bool,
) -> Text? {
  tree = script.tree
  if block.repeater(tree, call, statement) is some(outer) {
    return "it's called each time around line {tree.line(outer)}"
  }

  name = tree.quote(tree.part(call, :callee))
  if tree.is_async(function) { return "{name} is async" }
  if not own_nodes(tree, function, :yield_value).is_empty() { return "{name} is a generator" }
  if outer_names(script, function).any(id => tree.definition(id) == function) {
    return "{name} is recursive"
  }

  is_spread = parameters(tree, function).any(id => tree.nodes[id].detail == "*")
    or tree.children(call).any(id => tree.kind(id) == :starred)
    or tree.keyword(call, "") is not none
  if is_spread { return "{name} takes `*` or `**` arguments" }
  if tree.path_up(call).any(id => id > statement and not can_come_first(tree, id)) {
    return "it's called from a part of line {tree.line(call)} that can't be given a line of its own"
  }

  if shows_own_names(tree, function) {
    return "{name} defines a class or a function whose name may be shown"
  }

  if is_run_again and makes_closure(tree, function) {
    return "{name} keeps its variables for later, and the load is in a loop"
  }

  undone = try own_nodes(tree, function, :return_statement)
    .first_where(id => may_be_undone(tree, id, function))
  "the `return` on line {tree.line(undone)} may be undone, or may undo an error"
}

// Says whether a `with` or a `finally` inside `outer` runs after a `return`.
pub fn has_cleanup(tree: Tree, returning: Id, outer: Id) -> Bool {
  tree.path_up(returning).any(
    id => id > outer and (tree.kind(id) == :with_statement or tree.child(id, :finally) is not none)
  )
}

// A flag can stand for a `return`, unless Python may drop that, or an error for it, with no
// handler.
fn may_be_undone(tree: Tree, returning: Id, function: Id) -> Bool {
  tree.path_up(returning).filter(id => id > function).any(id => match tree.kind(id) {
    _ if tree.role(id) == :finally => true
    :try_statement =>
      tree.children_as(id, :finally).any(last => not tree.all(tree.region(last), :jump).is_empty())
    :other => true
    else => false
  })
}

// Says whether a part of a statement can be worked out on an earlier line, along with all that's
// worked out before it.
fn can_come_first(tree: Tree, id: Id) -> Bool {
  outer = tree.parent(id)
  if tree.role(id) == :target {
    return tree.kind(id) == :store_part
      and tree.kind(outer) is :assign | :update | :delete
      and tree.children_as(outer, :target).size == 1
  }

  match tree.kind(outer) {
    :compare => tree.children(outer)[..2].has(id)
    :with_statement => id == tree.head(outer) or tree.role(id) == :body
    :handler | :case => tree.role(id) == :body
    :other => false
    else => true
  }
}

// What a function defines is given a new name for each call.
fn shows_own_names(tree: Tree, function: Id) -> Bool {
  region = tree.region(function)
  inner = tree.all(region, :function).filter(id => id != function)
  asks_for_names =
    tree.nodes.any(node => node.name is "__name__" | "__qualname__" and node.kind == :attribute)
  not tree.all(region, :class).is_empty() or (asks_for_names and not inner.is_empty())
}

// Says whether code that reads a function's variables may outlast the call. Each round of a loop
// would share the variables of a call that's written out.
fn makes_closure(tree: Tree, function: Id) -> Bool {
  tree.all(tree.region(function), :load).any(name => {
    if tree.variables[tree.variable(name)].scope != function { return false }
    maker: Id = tree.path_up(name)
        .last_where(id => id > function and tree.kind(id) is :function | :lambda)
      else name
    holder = if tree.kind(maker) == :function {
      tree.variable(maker)
    } else {
      tree.assigned(tree.parent(maker))
    }

    if maker == name or holder is none { return streams.is_kept_for_later(tree, name) }
    holder is some(variable)
      and not tree.variables[variable].reads.all(id => is_only_called(tree, id))
  })
}

fn is_only_called(tree: Tree, name: Id) -> Bool {
  call: Id = tree.path_up(name).first_where(id => tree.kind(id) == :call) else return false
  is_lazy = library.called(tree, call) is :function(:streams | :maps | :fills)
  tree.role(name) == :callee
    or (library.callbacks(tree, call).has(name)
      and (not is_lazy or streams.is_consumed(tree, call)))
}

fn parameters(tree: Tree, function: Id) -> List<Id> {
  tree.children(function).filter(id => tree.kind(id) == :parameter)
}

// Returns a function's nodes of some kind, apart from those of the functions inside it.
pub fn own_nodes(tree: Tree, function: Id, kind: Kind) -> List<Id> {
  tree.all(tree.region(function), kind).filter(id => tree.function_around(id) == function)
}

// Returns the names that a function reads from outside, itself or in the functions that it calls.
fn outer_names(script: Script, function: Id) -> List<Id> {
  region = script.tree.region(function)
  script.tree.inputs(region) + script.effects([region]).called_inputs
}
