// Recognizes an `if not rows: return []` that makes no difference, since the filter below it would
// be empty anyway. A call can then still make a filter, which one with two results can't.
part of calls

// Returns the `return` statements that a call has to act on.
pub fn Calls.returns(self, number: Size) -> List<Id> {
  all = own_nodes(@script.tree, @all[number].function, :return_statement)
  is_needless = all is [early, _]
    and tested_list(@script.tree, early) is some(list)
    and @is_surely_list(NodeInCall { call: number, id: list })
  if is_needless { all[1..] } else { all }
}

// Returns the list that a `return []` is there for, if all that follows is a filter of that list.
fn tested_list(tree: Tree, returning: Id) -> Id? {
  test = tree.parent(returning)
  function = tree.parent(test)
  is_for_empty = tree.kind(test) == :if_statement
    and tree.kind(function) == :function
    and tree.child(test, :orelse) is none
    and tree.next_sibling(returning) is none
    and tree.text(try tree.child(returning, :value)) == "[]"
  if not is_for_empty { return none }
  list = try negated_variable(tree, tree.part(test, :condition))

  source = match tree.children_as(function, :body).filter(id => id > test) {
    [last] if tree.kind(last) == :return_statement => try filtered_by(tree, last)
    [making, last] if returns_list_of(tree, last, making) => try filtered_by(tree, making)
    [start, filling, last]
      if returns_list_of(tree, last, start)
        and tree.text(tree.part(start, :value)) == "[]"
        and tree.kind(filling) == :for_loop
        and tree.child(filling, :orelse) is none
        and tree.assigned(start) != list => tree.part(filling, :iterable)
    else => return none
  }

  if tree.kind(source) == :load and tree.variable(source) == list { source } else { none }
}

// Returns the xs of `not xs`.
fn negated_variable(tree: Tree, condition: Id) -> Var? {
  if tree.kind(condition) != :operation or tree.name(condition) != "Not" { return none }
  operand = tree.part(condition, :value)
  if tree.kind(operand) == :load { tree.variable(operand) } else { none }
}

// Returns the xs of `return [… for x in xs]` or `found = [… for x in xs]`.
fn filtered_by(tree: Tree, statement: Id) -> Id? {
  value = try tree.child(statement, :value)
  if tree.kind(value) != :list_comprehension { return none }
  tree.first_iterable(value)
}

// Says whether a statement returns the variable that another sets, and that's the function's own.
fn returns_list_of(tree: Tree, statement: Id, assignment: Id) -> Bool {
  list = tree.variables[tree.assigned(assignment) else return false]
  tree.kind(statement) == :return_statement
    and tree.child(statement, :value) is some(value)
    and list.reads.has(value)
    and list.scope == tree.parent(statement)
}

// Says whether a value can be looped over, as None can't. `users` are the values that it's a part
// of.
fn Calls.is_surely_list(self, node: NodeInCall, users: [NodeInCall] = []) -> Bool {
  tree = @script.tree
  NodeInCall { call, id } = node
  if users.has(node) or tree.kind(id) == :list or streams.listing(tree, id) is not none {
    return true
  }

  if @number(call, id) is some(inner) {
    function = @all[inner].function
    return block.ends_by_leaving(tree, function, :body)
      and own_nodes(tree, function, :return_statement).all(
        each => tree.child(each, :value) is some(value)
          and @is_surely_list(NodeInCall { call: inner, id: value }, users + [node])
      )
  }

  if tree.kind(id) != :load or not @is_list(call, id) { return false }
  (owner, variable) = @key(call, id)
  tree.variables[variable].bindings.all(binding => {
    if binding == @log { return true }
    statement = tree.parent(binding)
    given = if tree.assigned(statement) is none {
      @all[owner].arguments.first_where(each => each.parameter == binding)?.value
    } else {
      NodeInCall { call: owner, id: tree.part(statement, :value) }
    }

    given is some(value) and @is_surely_list(value, users + [node])
  })
}
