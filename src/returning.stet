// Writes what stands for the `return` statements of a call that's written out.
part of inlining

// A tuple that the caller takes apart at once is returned a part at a time. Each of the caller's
// names then only needs what its own part does, and can be a filter.
fn Inliner.name_results(edit self, spot: Spot) {
  tree = @tree
  number = spot.call
  call = @calls.all[number]
  returns = @calls.returns(number)
  var count = 1
  if tree.kind(call.function) != :lambda and returns.all(id => tree.child(id, :value) is none) {
    count = 0
  } else if unpacked_into(tree, call.at.id) is some(names)
      and block.never_runs_off_end(tree, call.function)
      and returns.all(
        id => tree.child(id, :value) is some(value) and has_parts(tree, value, names.size)
      ) {
    count = names.size
  }

  var results = List<Text>()
  for _ in 0..count { results.push(@temporary(call.at.id)) }
  @values[call.at] = results.first() else "None"
  @results[number] = results
  first = returns.first() else return
  if not returns.all(id => is_last_step(tree, id, call.function)) {
    base = "_{tree.name(call.function).trim_chars("_")}_returned"
    @flags[number] = @new_name(base, Local { quote: tree.quote(call.at.id) })
  }

  if @flags.has(number) or not block.never_runs_off_end(tree, call.function) {
    @clear_results(spot, first)
  }
}

fn Inliner.clear_results(edit self, spot: Spot, id: Id) {
  for result in @results_of(spot.call) { @line(spot, id, "{result} = None") }
  if @flags.has(spot.call) { @line(spot, id, "{@flag(spot)} = False") }
}

fn Inliner.flag(self, spot: Spot) -> Text {
  @flags.get(spot.call) else panic("the call may return early")
}

fn Inliner.returns_in(self, spot: Spot, id: Id) -> List<Id> {
  if spot.call == 0 or not @is_busy(spot, id) { return [] }
  @calls.returns(spot.call).filter(each => @tree.contains(id, each))
}

// Says whether a `return` skips nothing inside `outer`.
fn is_last_step(tree: Tree, returning: Id, outer: Id) -> Bool {
  tree.path_up(returning).filter(id => id > outer and tree.role(id) != :other).all(id => {
    around = tree.parent(id)
    skips_more = tree.role(id) == :body and match tree.kind(around) {
      :for_loop | :while_loop => true
      :try_statement => tree.child(around, :orelse) is not none
      else => false
    }

    not skips_more and tree.children_as(around, tree.role(id)).last() == id
  })
}

// Writes the first of some statements, which may return. Returns true if it dealt with the rest
// too.
fn Inliner.write_returning(edit self, spot: Spot, statements: [Id]) -> Bool {
  tree = @tree
  (statement, rest) = (statements[0], statements[1..])
  if tree.kind(statement) == :return_statement {
    @write_return(spot, statement, tree.child(statement, :value))
    return true
  }

  returns = @returns_in(spot, statement)
  if spot.is_last and rest.is_empty() and returns.all(id => is_last_step(tree, id, statement)) {
    @write_statement(spot, statement)
    return true
  }

  // A loop that starts its own result needn't wait for the lines above that might have returned.
  is_loop = tree.kind(statement) is :for_loop | :while_loop
  if is_loop and not spot.is_in_loop { @clear_results(spot, returns[0]) }
  @write_statement(Spot { ..spot, is_last: false }, statement)
  if spot.is_in_loop {
    if is_loop {
      @write_duty(spot, statement, :leaves_loop, "if {@flag(spot)}: break")
    }

    return false
  }

  // The plan may put a pass in the gate's `else`.
  if spot.is_last or not rest.is_empty() {
    @write_duty(spot, returns[0], :gate(spot.is_last), "if not {@flag(spot)}:")
    if rest.is_empty() { @line(spot.deeper(), statement, "pass") }
    for next in rest.first_items(1) {
      @copy_comments(spot.deeper(), tree.nodes[statement].end, tree.nodes[next].start)
    }

    @write_block(spot.deeper(), rest)
    @line(spot, statement, "else:")
    @line(spot.deeper(), statement, "pass")
  }

  true
}

// A `return` skips its `try`'s `else`, and is undone if a `with` or a `finally` then raises.
fn Inliner.write_branch(edit self, spot: Spot, statements: [Id]) {
  tree = @tree
  first = statements[0]
  around = tree.parent(first)
  if tree.kind(around) == :with_statement
      and block.may_catch(tree, around)
      and @returns_in(spot, around).any(id => calls.has_cleanup(tree, id, around)) {
    @write_duty(spot, around, :encloses, "try:")
    @write_block(spot.deeper(), statements)
    @line(spot, around, "except:")
    @clear_results(spot.deeper(), around)
    return @line(spot.deeper(), around, "raise")
  }

  is_handler = tree.kind(around) == :handler
  owner = if is_handler { tree.parent(around) } else { around }
  tried = if tree.kind(owner) == :try_statement { tree.children_as(owner, :body) } else { [] }
  returns = tried.flat_map(id => @returns_in(spot, id))
  if is_handler and returns.any(id => calls.has_cleanup(tree, id, owner)) {
    @clear_results(spot, first)
  }

  if returns.is_empty() or tree.role(first) != :orelse or spot.is_in_loop {
    return @write_block(spot, statements)
  }

  @write_duty(spot, returns[0], :gate(false), "if not {@flag(spot)}:")
  @write_block(spot.deeper(), statements)
}

fn Inliner.results_of(self, number: Size) -> List<Text> {
  @results.get(number) else panic("the call has been started")
}

// Returns the a and b of `a, b = call`.
fn unpacked_into(tree: Tree, call: Id) -> List<Id>? {
  statement = tree.parent(call)
  if tree.kind(statement) != :assign { return none }
  [target] = tree.children_as(statement, :target) else return none
  names = tree.children(target)
  is_plain =
    tree.kind(target) == :tuple and names.size > 1 and names.all(id => tree.kind(id) == :store)
  if is_plain { names } else { none }
}

fn has_parts(tree: Tree, value: Id, count: Int) -> Bool {
  parts = tree.children(value)
  tree.kind(value) == :tuple and parts.size == count and parts.all(id => tree.kind(id) != :starred)
}

fn Inliner.write_return(edit self, spot: Spot, statement: Id, value: Id?) {
  results = @results_of(spot.call)
  if value is none and results is [result] {
    @line(spot, statement, "{result} = None")
  } else if value is none and spot.is_last {
    @line(spot, statement, "pass")
  }

  parts = value.map(given => if results.size > 1 { @tree.children(given) } else { [given] }) else []
  for position, part in parts {
    @hoist(spot, part)
    @write_duty(spot, statement, :returns, "{results[position]} = ")
    @copy_value(spot, part)
  }

  if not spot.is_last {
    @write_duty(spot, statement, :leaves(spot.call), "{@flag(spot)} = True")
  }

  if spot.is_in_loop { @line(spot, statement, "break") }
}

// Writes a statement whose whole value is a call's.
fn Inliner.write_receipt(edit self, spot: Spot, statement: Id, number: Size) {
  tree = @tree
  call = @calls.all[number].at.id
  results = @results_of(number)
  if results.size < 2 {
    @start_line(spot, statement)
    @mark(:receives)
    return @copy_part(spot, statement, tree.nodes[statement].start, tree.nodes[statement].end)
  }

  for position, name in tree.children(tree.part(statement, :target)) {
    @start_line(spot, statement)
    @mark(:receives)
    @copy_value(spot, name)
    @add(spot.call, call, " = {results[position]}")
  }
}
