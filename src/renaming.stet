// Gives the variables of a call that's written out their new names, wherever Python spells one, and
// lets its code reach the same outer variables as it did from inside its function.
part of inlining

fn Inliner.rename(edit self, call: Size, variable: Var) -> Text {
  tree = @tree
  Variable { name, scope, reads, .. } = tree.variables[variable]
  may_be_unset =
    reads.any(id => tree.function_around(id) == scope and not tree.is_set_since(scope, id))
  text = @new_name(name, Local { quote: tree.quote_variable(variable), call, may_be_unset })
  @names[(call, variable)] = Name { text, is_fixed: is_set_once(tree, variable) }
  text
}

fn Inliner.name_of(self, call: Size, variable: Var) -> Name? {
  try @names.get((@calls.owner(call, @tree.variables[variable].scope), variable))
}

fn Inliner.name_at(self, call: Size, id: Id) -> Name? {
  variable = @tree.variable(id)
  if @first_names.get((call, variable)) is some((end, name))
      and id < end
      and @tree.kind(id) == :load {
    return name
  }

  @name_of(call, variable)
}

// If the load is in a function, that function's variables mustn't hide those that a call uses, and
// it has to declare the ones that a call sets.
fn Inliner.make_room(edit self, number: Size) {
  tree = @tree
  host = @calls.all[0].function
  if host == 0 { return }
  function = @calls.all[number].function
  for used in calls.outer_variables(tree, function, host) {
    for hiding in calls.hiding(tree, used, host) {
      if not @names.has((0, hiding)) { _ = @rename(0, hiding) }
    }

    known = tree.variables[used]
    is_declared = calls.own_nodes(tree, host, :shared_name).any(id => tree.name(id) == known.name)
    is_set = known.bindings.any(id => id != function and tree.contains(function, id))
    if is_set and known.scope != host and not is_declared { @declared.add(used) }
  }
}

fn Inliner.declaration(self, call: Size, variable: Var) -> Text {
  known = @tree.variables[variable]
  scope = if @calls.owner(call, known.scope) == 0 { known.scope } else { @calls.all[0].function }
  "{if scope == 0 { "global" } else { "nonlocal" }} {@name_of(call, variable)?.text else known.name}"
}

// Returns the change that one node needs in a call's copy of it.
fn Inliner.renaming(self, call: Size, id: Id) -> Edit? {
  tree = @tree
  is_written_out = call != 0 and tree.function_around(id) == @calls.all[call].function
  match tree.kind(id) {
    :load | :store | :parameter | :function | :class => {
      name = try @name_at(call, id)
      start = start_of_name(tree, id)
      end = if tree.kind(id) == :load { tree.nodes[id].end } else { start + tree.name(id).size }
      Edit { start, end, text: name.text }
    }
    :keyword => {
      :own(function) = library.called(tree, tree.parent(id)) else return none
      parameter = try tree.children(function)
        .first_where(each => tree.kind(each) == :parameter and tree.name(each) == tree.name(id))
      name = try @names.get((0, tree.variable(parameter)))
      Edit {
        start: tree.nodes[id].start,
        end: tree.nodes[id].start + tree.name(id).size,
        text: name.text,
      }
    }
    :return_statement if is_written_out and not @calls.returns(call).has(id) =>
      edits.replacing(tree, id, "pass")
    :import_statement => @importing(call, id)
    :other if tree.children(id).any(part => tree.kind(part) == :shared_name) => if is_written_out {
      edits.replacing(tree, id, "pass")
    } else {
      @redeclaring(call, id)
    }

    // A hint's names aren't renamed, and one for a function's variable was never worked out.
    :hint if call != 0 => edits.replacing(tree, id, "...")
    :pass if is_written_out => edits.replacing(tree, id, "pass")
    :assign if is_written_out and tree.kind(tree.part(id, :target)) == :store => {
      start = tree.nodes[tree.part(id, :target)].end
      between = tree.source[start..tree.nodes[tree.part(id, :value)].start]
      if not between.trim_start().starts_with(":") { return none }
      Edit { start, end: start + (try between.find_last('=')), text: " " }
    }
    else => none
  }
}

// A handler's or a pattern's name has the position of all of that handler or pattern.
fn start_of_name(tree: Tree, id: Id) -> Size {
  Node { start, end, name, .. } = tree.nodes[id]
  if tree.kind(id) is :function | :class {
    from = tree.nodes[tree.children_as(id, :decorator).last() else id]
    at = if from.start == start { start } else { from.end }
    keyword = if tree.kind(id) == :class { "class" } else { "def" }
    after = at + (tree.source[at..].find_bytes(keyword) else panic("it has one")) + keyword.size
    return tree.source.bytes.skip(after, ascii_set(" \t\\\n"))
  }

  parent = tree.parent(id)
  if tree.kind(parent) == :handler {
    caught = tree.part(parent, :other)
    from = tree.nodes[caught].end
    after = from + (tree.source[from..].find_bytes("as") else panic("it has a name")) + "as".size
    return tree.source.bytes.skip(after, ascii_set(" \t\\\n"))
  }

  is_pattern =
    tree.kind(id) == :store and tree.kind(parent) == :other and tree.nodes[parent].end == end
  if is_pattern {
    tree.source[..end].trim_end_chars(ascii_set(" \t\n,}")).size - name.size
  } else {
    start
  }
}

// `import a.b` can't be given another name, so that imports `a` as well.
fn Inliner.importing(self, call: Size, statement: Id) -> Edit? {
  tree = @tree
  names = tree.children(statement)
  if names.all(id => @name_of(call, tree.variable(id)) is none) { return none }
  var lines = List<Text>()
  for id in names {
    name = @name_of(call, tree.variable(id))?.text else tree.name(id)
    origin = tree.nodes[id].detail
    if tree.text(statement).starts_with("from") and origin.cut_last('.') is (module, some(member)) {
      lines.push(
        "from {if module.trim_chars(".").is_empty() { "{module}." } else { module }} import {member} as {name}"
      )
      continue
    }

    for word in tree.text(statement).split_in(ascii_set(" \t\n\\,")) {
      if word.starts_with("{origin}.") { lines.push("import {word} as _{name}") }
    }

    lines.push("import {origin} as {name}")
  }

  edits.replacing(tree, statement, lines.join("; "))
}

// A `nonlocal` may name a variable that has been renamed, or has become one of the script's.
fn Inliner.redeclaring(self, call: Size, statement: Id) -> Edit? {
  tree = @tree
  if tree.children(statement).any(name => tree.nodes[name].detail != "nonlocal") { return none }
  var lines = List<Text>()
  for id in tree.children(statement) {
    for scope in tree.path_up(statement).filter(outer => tree.kind(outer) == :function) {
      variable = tree.variables.find_where(
        each => each.scope == scope and each.name == tree.name(id)
      ) else continue
      lines.push(@declaration(call, variable))
      break
    }
  }

  edits.replacing(tree, statement, lines.join("; "))
}
