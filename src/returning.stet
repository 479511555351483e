// Writes what stands for the `return` statements of a call that's written out.
part of inlining

// A tuple that the caller takes apart at once is returned a part at a time. Each of the caller's
// names then only needs what its own part does, and can be a filter.
fn Inliner.name_results(edit self, number: Size) {
  tree = @tree
  call = @calls.all[number]
  returns = calls.own_nodes(tree, call.function, :return_statement)
  var count = 1
  if tree.kind(call.function) != :lambda and returns.all(id => tree.child(id, :value) is none) {
    count = 0
  } else if unpacked_into(tree, call.at.id) is some(names)
      and ends_by_leaving(tree, call.function)
      and returns.all(
        id => tree.child(id, :value) is some(value) and has_parts(tree, value, names.size)
      ) {
    count = names.size
  }

  var results = List<Text>()
  for _ in 0..count { results.push(@temporary(call.at.id)) }
  @values[call.at] = results.first() else "None"
  @results[number] = results
}

fn Inliner.results_of(self, number: Size) -> List<Text> {
  @results.get(number) else panic("the call has been started")
}

// Returns the a and b of `a, b = call`.
fn unpacked_into(tree: Tree, call: Id) -> List<Id>? {
  statement = tree.parent(call)
  if tree.kind(statement) != :assign { return none }
  [target] = tree.children_as(statement, :target) else return none
  names = tree.children(target)
  is_plain =
    tree.kind(target) == :tuple and names.size > 1 and names.all(id => tree.kind(id) == :store)
  if is_plain { names } else { none }
}

fn has_parts(tree: Tree, value: Id, count: Int) -> Bool {
  parts = tree.children(value)
  tree.kind(value) == :tuple and parts.size == count and parts.all(id => tree.kind(id) != :starred)
}

// Says whether a function never gets to its end.
fn ends_by_leaving(tree: Tree, outer: Id) -> Bool {
  last: Id = tree.children_as(outer, :body).last() else return false
  if block.is_with_open(tree, last) {
    ends_by_leaving(tree, last)
  } else {
    block.is_ending(tree, last)
  }
}

fn Inliner.write_return(edit self, spot: Spot, statement: Id, value: Id?) {
  given = value else return @line(spot, statement, "pass")
  results = @results_of(spot.call)
  parts = if results.size > 1 { @tree.children(given) } else { [given] }
  for position, part in parts {
    @hoist(spot, part)
    @start_line(spot, statement)
    @mark(:returns)
    @add(spot.call, statement, "{results[position]} = ")
    @copy_value(spot, part)
  }
}

// Writes a statement whose whole value is a call's.
fn Inliner.write_receipt(edit self, spot: Spot, statement: Id, number: Size) {
  tree = @tree
  call = @calls.all[number].at.id
  results = @results_of(number)
  if results.size < 2 {
    @start_line(spot, statement)
    @mark(:receives)
    return @copy_part(spot, statement, tree.nodes[statement].start, tree.nodes[statement].end)
  }

  for position, name in tree.children(statement + 1) {
    @start_line(spot, statement)
    @mark(:receives)
    @copy_value(spot, name)
    @add(spot.call, call, " = {results[position]}")
  }
}
