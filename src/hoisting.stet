// Moves each call out of its statement, to lines of its own above it. All that the statement works
// out before the call moves too, and a call that may be skipped is put under an `if`.
part of inlining

fn Inliner.hoist_statement(edit self, spot: Spot, statement: Id) {
  tree = @tree
  if tree.is_assert(statement) { return @write_assert(spot, statement) }

  if tree.kind(statement) == :update
      and @is_busy(spot, tree.part(statement, :value))
      and not @is_stable_variable(tree.part(statement, :target)) {
    return @write_update(spot, statement)
  }

  if block.blocks_of(tree, statement).is_empty() {
    @hoist(spot, statement)
    whole = tree.child(statement, :value) else statement
    number = @calls.number(spot.call, whole) else return @copy_statement(spot, statement)
    return match tree.kind(statement) {
      :expression_statement => {}
      :assign => @write_receipt(spot, statement, number)
      else => @copy_statement(spot, statement)
    }
  }

  match tree.kind(statement) {
    :function => @hoist(spot, statement)
    :for_loop => @hoist(spot, tree.part(statement, :iterable))
    else => if tree.head(statement) is some(head) { @hoist(spot, head) }
  }

  @write_compound(spot, statement)
}

// Writes the lines that have to come before an expression's own text.
fn Inliner.hoist(edit self, spot: Spot, id: Id) {
  tree = @tree
  if not @is_busy(spot, id) { return }
  if @calls.number(spot.call, id) is some(number) { return @write_call(spot, number) }
  parts = tree.children(id)
  may_skip_call = parts[1..].any(part => @is_busy(spot, part))
  match tree.kind(id) {
    :function | :lambda => @keep_defaults(spot, id)
    :logic if may_skip_call => @write_logic(spot, id)
    :choice if may_skip_call => @write_choice(spot, id)
    :assign => @hoist_in_order(spot, tree.children_as(id, :value) + tree.children_as(id, :target))
    _ if tree.is_comprehension(id) => @hoist(spot, tree.first_iterable(id))
    else => @hoist_in_order(spot, parts)
  }
}

fn Inliner.hoist_in_order(edit self, spot: Spot, parts: [Id]) {
  last = parts.find_last_where(part => @is_busy(spot, part)) else return
  for part in parts[..last] { @work_out(spot, part) }
  @hoist(spot, parts[last])
}

// Works an expression out now, unless it makes no difference when that's done.
fn Inliner.work_out(edit self, spot: Spot, id: Id) {
  tree = @tree
  is_unpacked = tree.role(id) == :iterable and tree.kind(tree.parent(id)) == :dict
    or (tree.kind(tree.parent(id)) == :keyword and tree.name(tree.parent(id)) == "")
  if is_unpacked or tree.kind(id) == :starred {
    value = if is_unpacked { id } else { tree.part(id, :value) }
    @hoist(spot, value)
    return if is_unpacked {
      @keep(spot, value, "\{**(", ")}")
    } else {
      @keep(spot, value, "[*(", ")]")
    }
  }

  // Only the parts of these can tell when they're worked out. A method or an iterator also has to
  // stay where it is, for the plan to recognize it.
  is_frame = tree.kind(id) is :keyword | :slice | :tuple | :store_part
    or (tree.kind(id) == :attribute
      and (tree.role(id) == :callee or tree.library_name(id) is not none))
    or (tree.kind(id) == :call and library.called(tree, id) is :function(:streams | :zips | :maps))
  if tree.kind(id) == :generator { return @work_out(spot, tree.first_iterable(id)) }
  if is_frame {
    for part in tree.children(id) { @work_out(spot, part) }
    return
  }

  @hoist(spot, id)
  is_settled = @values.has(NodeInCall { call: spot.call, id })
    or tree.kind(id) is :constant | :string | :lambda
    or @is_stable_variable(id)
  if is_settled { return }
  if tree.kind(id) == :format_field { @keep_field(spot, id) } else { @keep(spot, id) }
}

fn Inliner.is_stable_variable(self, id: Id) -> Bool {
  @tree.kind(id) is :load | :store and @is_stable(id)
}

// A field of an f-string is turned into text before the next one is worked out.
fn Inliner.keep_field(edit self, spot: Spot, field: Id) {
  tree = @tree
  (start, end) = field_bounds(tree, field)
  quotes = if tree.source[start..end].contains("'''") { "\"\"\"" } else { "'''" }
  value = tree.part(field, :value)
  name = @temporary(value)
  @line(spot, value, "{name} = f{quotes}")
  @copy(spot.call, start, end, @replacements(spot.call, field))
  @add(spot.call, value, quotes)
  @values[NodeInCall { call: spot.call, id: field }] = name
}

fn Inliner.write_choice(edit self, spot: Spot, choice: Id) {
  tree = @tree
  name = @temporary(choice)
  condition = tree.part(choice, :condition)
  @hoist(spot, condition)
  @write_duty(spot, choice, :encloses, "if ")
  @copy_value(spot, condition)
  @add(spot.call, choice, ":")
  @assign(spot.deeper(), name, tree.part(choice, :body), uses.is_tested(tree, choice))
  @line(spot, choice, "else:")
  @assign(spot.deeper(), name, tree.part(choice, :orelse), uses.is_tested(tree, choice))
  @values[NodeInCall { call: spot.call, id: choice }] = name
}

fn Inliner.write_logic(edit self, spot: Spot, logic: Id) {
  tree = @tree
  name = @temporary(logic)
  is_tested = uses.is_tested(tree, logic)
  operands = tree.children_as(logic, :value)
  @assign(spot, name, operands[0], is_tested)
  for operand in operands[1..] {
    @write_duty(
      spot,
      logic,
      :encloses,
      if tree.name(logic) == "And" { "if {name}:" } else { "if not {name}:" },
    )
    @assign(spot.deeper(), name, operand, is_tested)
  }

  @values[NodeInCall { call: spot.call, id: logic }] = name
}

// A list that's only tested isn't needed as a real one.
fn Inliner.assign(edit self, spot: Spot, name: Str, value: Id, is_tested: Bool = false) {
  @hoist(spot, value)
  @line(spot, value, if is_tested { "{name} = not not (" } else { "{name} = " })
  @copy_value(spot, value)
  if is_tested { @add(spot.call, value, ")") }
}

// The message is only worked out if the test fails, and neither is under `python -O`.
fn Inliner.write_assert(edit self, spot: Spot, statement: Id) {
  tree = @tree
  @write_duty(spot, statement, :encloses, "if __debug__:")
  var inner = spot.deeper()
  condition = tree.part(statement, :condition)
  @hoist(inner, condition)
  if tree.child(statement, :other) is some(message) and @is_busy(spot, message) {
    @write_duty(inner, statement, :encloses, "if not (")
    @copy_value(inner, condition)
    @add(spot.call, statement, "):")
    @values[NodeInCall { call: spot.call, id: condition }] = "False"
    inner = inner.deeper()
    @hoist(inner, message)
  }

  @copy_statement(inner, statement)
}

// The target's old value is read before the call, which may change it.
fn Inliner.write_update(edit self, spot: Spot, update: Id) {
  tree = @tree
  (target, value) = (tree.part(update, :target), tree.part(update, :value))
  if tree.kind(target) == :store_part { @work_out(spot, target) }
  name = @temporary(target)
  @line(spot, target, "{name} = ")
  @copy_value(spot, target)
  @hoist(spot, value)
  node = NodeInCall { call: spot.call, id: target }
  @values[node] = name
  @copy_statement(spot, update)
  _ = @values.swap_remove(node)
  @start_line(spot, target)
  @copy_value(spot, target)
  @add(spot.call, target, " = {name}")
}

// A default is worked out just once, for all of the function's calls.
fn Inliner.keep_defaults(edit self, spot: Spot, function: Id) {
  tree = @tree
  defaults = tree.children(function)
    .filter(id => tree.kind(id) == :parameter)
    .filter_map(id => tree.child(id, :value))
  if not defaults.any(id => @is_busy(spot, id)) { return }
  for id in defaults {
    if is_constant(tree, id) { continue }
    @keep(spot, id)
    _ = @in_use.pop()
  }
}

// Puts an expression's value in a new variable.
fn Inliner.keep(edit self, spot: Spot, id: Id, before: Str = "", after: Str = "") {
  name = @temporary(id)
  @write_duty(spot, id, :passes, "{name} = {before}")
  @copy_value(spot, id)
  @add(spot.call, id, after)
  @values[NodeInCall { call: spot.call, id }] = name
}
