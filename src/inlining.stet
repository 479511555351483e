// Writes each call's body out in its place, with its own variables, so that the rest of the program
// can plan it like any other code. The functions themselves stay, for their other calls and for the
// reader.
part copying, hoisting, renaming, returning

import ./block
import ./calls { Argument, Calls, NodeInCall }
import ./edits { Edit }
import ./effects { Script }
import ./library
import ./python { Node }
import ./streams
import ./tree { Duty, Id, Local, Origins, Piece, Site, Region, Tree, Var, Variable }
import ./uses

pub data Inlined { text: Text, origins: Origins }

type Inliner {
  script: read Script,
  tree: read Tree,
  calls: read Calls,
  text: Text = "",
  origins: Origins,
  taken: Set<Text>,
  // The nodes that can't just be copied, as they lead to a call or a return.
  busy: Set<NodeInCall> = Set(),
  names: Map<(Size, Var), Name> = Map(),  // Each call's variables, by its number.
  // The variable that an expression's value has been put in.
  values: Map<NodeInCall, Text> = Map(),
  first_names: Map<(Size, Var), (Id, Name)> = Map(),  // A parameter's name until some node.
  results: Map<Size, List<Text>> = Map(),  // The variables that each call puts its value in.
  flags: Map<Size, Text> = Map(),  // The variable that says whether a call has returned early.
  in_use: List<Text> = [],  // The new variables that haven't been ended yet.
  declared: Set<Var> = Set(),  // The function that loads has to declare these.
}

// What a call's variable is written as, and whether that keeps its value after the call.
data Name { text: Text, is_fixed: Bool }

// Whose code is being written, and how far in.
data Spot {
  call: Size,
  indent: Text,
  is_last: Bool = true,  // Whether the function has nothing left to do after this block.
  is_in_loop: Bool = false,
}

fn Spot.deeper(self) -> Spot { Spot { ..self, indent: "{@indent}    " } }

pub fn inlined(script: Script, found: Calls) -> Inlined {
  tree = script.tree
  var inliner = Inliner {
    script,
    tree,
    calls: found,
    origins: Origins { original: tree.source },
    taken: Set.of(tree.nodes.map(node => "{node.name}")),
  }

  for number in 1..found.all.size {
    inliner.prepare(number)
    inliner.make_room(number)
  }

  // The function that loads is marked, as it may only be called by code that imports the script.
  host = found.all[0].function
  for id in if host == 0 { [] } else { tree.path_up(tree.part(host, :body)) } {
    inliner.busy.add(NodeInCall { call: 0, id })
  }

  statements = tree.children(0)
  inliner.copy(0, 0, tree.source[..tree.nodes[statements[0]].start].trim_end().size, [])
  inliner.write_block(Spot { call: 0, indent: "" }, statements)
  inliner.copy(0, tree.nodes[statements[statements.size - 1]].end, tree.source.size, [])
  Inlined { text: inliner.text, origins: inliner.origins }
}

fn Inliner.prepare(edit self, number: Size) {
  tree = @tree
  call = @calls.all[number]
  NodeInCall { call: caller, id } = call.at
  @origins.sites.push(Site { quote: tree.quote(id), line: tree.line(id), caller })
  defaults = call.arguments
    .map(argument => argument.value)
    .filter(value => is_default(tree, value.id) and not is_constant(tree, value.id))
  returns = @calls.returns(number)
  for node in [call.at] + defaults + returns.map(each => NodeInCall { call: number, id: each }) {
    for outer in tree.path_up(node.id) { @busy.add(NodeInCall { ..node, id: outer }) }
  }
}

fn is_default(tree: Tree, id: Id) -> Bool { tree.kind(tree.parent(id)) == :parameter }

// Says whether an expression has the same value whenever it's worked out.
fn is_constant(tree: Tree, id: Id) -> Bool {
  tree.kind(id) is :constant | :string or names_function(tree, id)
}

fn names_function(tree: Tree, id: Id) -> Bool {
  (tree.library_name(id) is not none and library.callee(tree, id) is :function(_))
    or (tree.definition(id) is some(definition) and tree.kind(definition) == :function)
}

fn Inliner.is_busy(self, spot: Spot, id: Id) -> Bool {
  @busy.has(NodeInCall { call: spot.call, id })
}

// Returns a name that nothing else in the script has.
fn Inliner.new_name(edit self, base: Str, take local: Local) -> Text {
  var number = 1
  while not @taken.add("{base}_{number}") { number += 1 }
  @origins.locals["{base}_{number}"] = local
  @in_use.push("{base}_{number}")
  "{base}_{number}"
}

// Ends the variables that have been made since there were `count`, apart from some.
fn Inliner.end_variables(edit self, spot: Spot, id: Id, count: Size, kept: [Text] = []) {
  ended = @in_use.split_off(count).filter(name => not kept.has(name))
  @in_use.extend(kept)
  if not ended.is_empty() { @write_duty(spot, id, :ends(ended), "pass") }
}

// Returns a new variable for the value of an expression.
fn Inliner.temporary(edit self, id: Id) -> Text {
  tree = @tree
  base = if tree.child(id, :callee) is some(callee) and tree.kind(callee) == :load {
    tree.name(callee)
  } else {
    "value"
  }

  @new_name("_{base.trim_chars("_")}", Local { quote: tree.quote(id) })
}

fn Inliner.write_block(edit self, spot: Spot, statements: [Id]) {
  tree = @tree
  for position, statement in statements {
    if position > 0 {
      @copy_comments(spot, tree.nodes[statements[position - 1]].end, tree.nodes[statement].start)
    }

    is_first = position == if has_docstring(tree, statements) { 1 } else { 0 }
    if is_first and spot.call == 0 and tree.parent(statement) == @calls.all[0].function {
      for variable in copy @declared { @line(spot, statement, @declaration(0, variable)) }
    }

    if @returns_in(spot, statement).is_empty() {
      count = @in_use.size
      @write_statement(spot, statement)
      if not block.is_ending(tree, statement) and tree.kind(statement) != :function {
        @end_variables(spot, statement, count)
      }

      if spot.call == 0 { @in_use.truncate(count) }
    } else if @write_returning(spot, statements[position..]) {
      return
    }
  }
}

fn Inliner.write_statement(edit self, spot: Spot, statement: Id) {
  if not @is_busy(spot, statement) { return @copy_statement(spot, statement) }
  @hoist_statement(spot, statement)
}

// Copies the first line of each of a statement's blocks, and writes the blocks themselves.
fn Inliner.write_compound(edit self, spot: Spot, statement: Id, is_elif: Bool = false) {
  tree = @tree
  own = edits.indentation_of_line(tree, statement)
  var from: Size = tree.nodes[statement].start
  @start_line(spot, statement)
  if block.blocks_of(tree, statement).any(inner => inner.any(id => @is_busy(spot, id))) {
    @mark(:encloses)
  }

  if tree.is_elif(statement) and not is_elif { from += "el".size }
  for statements in block.blocks_of(tree, statement) {
    first = statements[0]
    to = from + tree.source[from..tree.nodes[first].start].trim_end_chars(ascii_set(" \t\n\\")).size
    @copy_part(spot, statement, from, to)
    if not tree.is_elif(first) {
      indent = spot.indent + edits.indentation(tree, first).trim_prefix(own)
      is_loop = tree.kind(statement) is :for_loop | :while_loop and tree.role(first) == :body
      @write_branch(Spot { ..spot, indent, is_in_loop: spot.is_in_loop or is_loop }, statements)
    } else if @is_busy(spot, tree.part(first, :condition)) {
      @line(spot, first, "else:")
      @write_statement(spot.deeper(), first)
    } else {
      @write_compound(spot, first, is_elif: true)
    }

    from = tree.nodes[statements[statements.size - 1]].end
    if tree.source[from..].trim_start().starts_with(";") {
      from += tree.source[from..].find_or_end(';') + 1
    }
  }
}

// Writes the lines that stand for a call. Its value is then in a variable.
fn Inliner.write_call(edit self, spot: Spot, number: Size) {
  tree = @tree
  call = @calls.all[number]
  function = call.function
  count = @in_use.size
  for variable, known in tree.variables {
    if known.scope == function and not known.bindings.any(id => tree.kind(id) == :parameter) {
      _ = @rename(number, variable)
    }
  }

  for argument in call.arguments { @pass(spot, number, argument) }
  @line(spot, call.at.id, "# From {tree.quote(call.at.id)} on line {tree.line(call.at.id)}:")
  inner = Spot { call: number, indent: spot.indent }
  @name_results(inner)
  body = tree.children_as(function, :body)
  if tree.kind(function) == :lambda {
    @write_return(inner, body[0], body[0])
  } else {
    @write_body(inner, function)
  }

  @end_variables(spot, call.at.id, count, @results_of(number))
}

// The docstring stays with the function itself.
fn Inliner.write_body(edit self, inner: Spot, function: Id) {
  tree = @tree
  body = tree.children_as(function, :body)
  end = tree.nodes[function].end
  rest = if has_docstring(tree, body) { body[1..] } else { body[..] }
  from = if has_docstring(tree, body) {
    tree.nodes[body[0]].end
  } else {
    tree.nodes[function].start
  }

  @copy_comments(inner, from, tree.nodes[rest[0]].start)
  @write_block(inner, rest)
  @copy_comments(inner, end, end + tree.source[end..].find_or_end('\n'))
}

fn has_docstring(tree: Tree, body: [Id]) -> Bool { body.size > 1 and tree.is_lone_string(body[0]) }

fn is_set_once(tree: Tree, variable: Var) -> Bool {
  known = tree.variables[variable]
  [binding] = known.bindings else return known.bindings.is_empty()
  tree.function_around(binding) == known.scope
    and not tree.path_up(binding)
      .any(id => id > known.scope and tree.kind(id) is :for_loop | :while_loop | :handler)
}

// Works out an argument, and gives it to its parameter.
fn Inliner.pass(edit self, spot: Spot, number: Size, argument: Argument) {
  tree = @tree
  Argument { parameter, value } = argument
  variable = tree.variable(parameter)
  source = Spot { ..spot, call: value.call }
  if not is_default(tree, value.id) { @hoist(source, value.id) }
  renewal = renewal_of(tree, parameter)
  borrowed = if tree.variables[variable].bindings.size == 1 or renewal is not none {
    @name_for(number, argument)
  } else {
    none
  }

  name = borrowed
    else Name { text: @rename(number, variable), is_fixed: is_set_once(tree, variable) }
  @names[(number, variable)] = name
  if renewal is some(statement) {
    @first_names[(number, variable)] = (tree.after(statement), name)
    _ = @rename(number, variable)
  }

  if borrowed is not none { return }
  at = if is_default(tree, value.id) { @calls.all[number].at.id } else { value.id }
  @start_line(spot, at)
  @mark(:passes)
  @add(number, parameter, "{name.text} = ", tree.line(at))
  @copy_value(source, value.id)
}

// Returns a line such as `rows = sorted(rows)`, from which on a parameter is just another variable.
fn renewal_of(tree: Tree, parameter: Id) -> Id? {
  variable = tree.variable(parameter)
  statement = tree.parent(try tree.variables[variable].bindings.get(1))
  is_plain =
    tree.assigned(statement) == variable and tree.parent(statement) == tree.parent(parameter)
  is_later = tree.variables[variable].bindings[2..].all(id => id >= tree.after(statement))
  if is_plain and is_later and not tree.variables[variable].reads.any(id => is_captured(tree, id)) {
    statement
  } else {
    none
  }
}

// A parameter can go by its argument's name, if neither changes while it's needed. The plan then
// sees just what it would if there were no function.
fn Inliner.name_for(self, number: Size, argument: Argument) -> Name? {
  tree = @tree
  Argument { parameter, value } = argument
  call = @calls.all[number]
  own = tree.variables[tree.variable(parameter)]
  if @values.get(value) is some(text) {
    return if text == "None" { none } else { Name { text, is_fixed: true } }
  }

  if tree.kind(value.id) != :load and not names_function(tree, value.id) { return none }
  text = @text_of(value.call, value.id)
  is_hidden = tree.variables.any(
    other => other.name == text.cut('.').0
      and other.scope > call.function
      and tree.contains(call.function, other.scope)
  )
  if is_hidden { return none }
  if tree.kind(value.id) != :load { return Name { text, is_fixed: true } }

  variable = tree.variable(value.id)
  may_be_unset = tree.variables[variable].scope == tree.function_around(value.id)
    and not tree.variables[variable].bindings.is_empty()
    and not tree.is_set_since(0, value.id)
  is_fixed = @name_at(value.call, value.id)?.is_fixed else is_set_once(tree, variable)
  is_needed_later = own.reads.any(name => is_captured(tree, name))
    or (call.gives_list and not @calls.is_list(value.call, value.id))
  if may_be_unset or not @is_stable(value.id) or (is_needed_later and not is_fixed) { return none }
  Name { text, is_fixed }
}

// Says whether a name may be read after the code around it has ended.
pub fn is_captured(tree: Tree, name: Id) -> Bool {
  scope = tree.variables[tree.variable(name)].scope
  (tree.kind(scope) != :lambda and streams.is_kept_for_later(tree, name))
    or tree.path_up(name).any(
      id => id > scope
        and (tree.kind(id) == :function
          or tree.kind(scope) == :lambda and tree.kind(id) is :lambda | :generator)
    )
}

// Says whether a name is sure to have the same value after a call from its own statement.
fn Inliner.is_stable(self, name: Id) -> Bool {
  tree = @tree
  known = tree.variables[tree.variable(name)]
  running = [known.scope, tree.function_around(name), @calls.all[0].function]
  statement: Id = tree.path_up(name).first_where(
    id => tree.role(id) is :body | :orelse | :finally and tree.kind(tree.parent(id)) != :choice
  ) else 0
  known.bindings.all(id => {
    setter = tree.function_around(id)
    tree.kind(tree.parent(id)) != :named_value
      and (running.has(setter)
        or not (may_run_unseen(tree, setter) or @script.may_run(statement, id)))
  })
}

// Says whether a function may run with no call of it in sight. `callees` are those that it calls.
pub fn may_run_unseen(tree: Tree, function: Id, callees: [Id] = []) -> Bool {
  if function == 0 or callees.has(function) { return false }
  tree.kind(function) == :lambda
    or tree.kind(tree.parent(function)) == :class
    or tree.is_async(function)
    or not tree.all(tree.region(function), :yield_value).is_empty()
    or tree.variables[tree.variable(function)].reads.any(
      name => tree.role(name) != :callee
        or streams.is_kept_for_later(tree, name)
        or may_run_unseen(tree, tree.function_around(name), callees + [function])
    )
    or tree.child(function, :decorator) is not none
    or tree.variables[tree.variable(function)].bindings.size > 1
}
