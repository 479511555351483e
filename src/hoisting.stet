// Moves each call out of its statement, to lines of its own above it.
part of inlining

fn Inliner.hoist_statement(edit self, spot: Spot, statement: Id) {
  tree = @tree
  if blocks_of(tree, statement).is_empty() {
    @hoist(spot, statement)
    is_just_a_call = tree.kind(statement) == :expression_statement
      and @calls.number(spot.call, statement + 1) is not none
    if not is_just_a_call { @copy_statement(spot, statement) }
    return
  }

  match tree.kind(statement) {
    :function => @hoist(spot, statement)
    :for_loop => @hoist(spot, tree.part(statement, :iterable))
    :try_statement => {}
    else => @hoist(spot, statement + 1)
  }

  @write_compound(spot, statement)
}

// Writes the lines that have to come before an expression's own text.
fn Inliner.hoist(edit self, spot: Spot, id: Id) {
  tree = @tree
  if not @is_busy(spot, id) { return }
  if @calls.number(spot.call, id) is some(number) { return @write_call(spot, number) }
  if tree.kind(id) is :function | :lambda { return @keep_defaults(spot, id) }
  for part in tree.children(id) { @hoist(spot, part) }
}

// A default is worked out just once, for all of the function's calls.
fn Inliner.keep_defaults(edit self, spot: Spot, function: Id) {
  tree = @tree
  defaults = tree.children(function)
    .filter(id => tree.kind(id) == :parameter)
    .filter_map(id => tree.child(id, :value))
  if not defaults.any(id => @is_busy(spot, id)) { return }
  for id in defaults {
    if not is_constant(tree, id) { @keep(spot, id) }
  }
}

// Puts an expression's value in a new variable.
fn Inliner.keep(edit self, spot: Spot, id: Id, before: Str = "", after: Str = "") {
  name = @temporary(id)
  @line(spot, id, "{name} = {before}")
  @copy_value(spot, id)
  @add(spot.call, id, after)
  @values[Place { call: spot.call, id }] = name
}
