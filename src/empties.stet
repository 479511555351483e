// Recognizes an `if not rows: return []` that makes no difference, since the filter below it would
// be empty anyway. A call can then still make a filter, which one with two results can't.
part of calls

// Returns the `return` statements that a call has to act on.
pub fn Calls.returns(self, number: Size) -> List<Id> {
  all = own_nodes(@script.tree, @all[number].function, :return_statement)
  is_needless = all is [early, _]
    and tested_list(@script.tree, early) is some(list)
    and @is_surely_list(Place { call: number, id: list })
  if is_needless { all[1..] } else { all }
}

// Returns the list that a `return []` is there for, if all that follows is a filter of that list.
fn tested_list(tree: Tree, returning: Id) -> Id? {
  test = tree.parent(returning)
  function = tree.parent(test)
  is_for_empty = tree.kind(test) == :if_statement
    and tree.kind(function) == :function
    and tree.name(test + 1) == "Not"
    and tree.kind(test + 2) == :load
    and tree.child(test, :orelse) is none
    and tree.after(returning) == tree.after(test)
    and tree.text(try tree.child(returning, :value)) == "[]"
  if not is_for_empty { return none }

  source = match tree.children_as(function, :body).filter(id => id > test) {
    [last]
      if tree.kind(last) == :return_statement
        and tree.kind(try tree.child(last, :value)) == :list_comprehension =>
          tree.part(tree.all_clauses(last + 1)[0], :iterable)
    [start, filling, last]
      if tree.assigned(start) is some(list)
        and tree.text(tree.part(start, :value)) == "[]"
        and tree.kind(filling) == :for_loop
        and tree.child(filling, :orelse) is none
        and tree.variables[list].reads.any(name => name == last + 1)
        and tree.kind(last) == :return_statement
        and tree.variable(test + 2) != list => tree.part(filling, :iterable)
    else => return none
  }

  if tree.kind(source) == :load and tree.variable(source) == tree.variable(test + 2) {
    source
  } else {
    none
  }
}

// Says whether a value can be looped over, as None can't. `users` are the values that it's a part
// of.
fn Calls.is_surely_list(self, place: Place, users: [Place] = []) -> Bool {
  tree = @script.tree
  Place { call, id } = place
  if users.has(place) or tree.kind(id) == :list or streams.listing(tree, id) is not none {
    return true
  }

  if @number(call, id) is some(inner) {
    function = @all[inner].function
    return block.ends_by_leaving(tree, function, :body)
      and own_nodes(tree, function, :return_statement).all(
        each => tree.child(each, :value) is some(value)
          and @is_surely_list(Place { call: inner, id: value }, users + [place])
      )
  }

  if tree.kind(id) != :load or not @is_list(call, id) { return false }
  (owner, variable) = @key(call, id)
  tree.variables[variable].bindings.all(binding => {
    if binding == @log { return true }
    statement = tree.parent(binding)
    given = if tree.assigned(statement) is none {
      @all[owner].arguments.first_where(each => each.parameter == binding)?.value
    } else {
      Place { call: owner, id: tree.part(statement, :value) }
    }

    given is some(value) and @is_surely_list(value, users + [place])
  })
}
