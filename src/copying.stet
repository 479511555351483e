// Copies the original's text for one call, with that call's names, and notes where each piece of
// the new text came from.
part of inlining

// New text that stands for a node, or for a part of it.
data Replacement { change: Edit, node: Id }

// Adds text that stands for a node.
fn Inliner.add(edit self, call: Size, id: Id, text: Str, line: Size? = none) {
  if text.is_empty() { return }
  node = @tree.nodes[id]
  @origins.pieces.push(Piece {
    at: @text.size,
    start: node.start,
    end: node.end,
    call,
    line: line else node.line,
  })

  @text.add(text)
}

fn Inliner.start_line(edit self, spot: Spot, id: Id) {
  if not @text.is_empty() { @add(spot.call, id, "\n{spot.indent}") }
}

// Says what the statement that's about to be written is for.
fn Inliner.mark(edit self, duty: Duty) { @origins.duties[@text.size] = duty }

fn Inliner.write_duty(edit self, spot: Spot, id: Id, duty: Duty, text: Str) {
  @start_line(spot, id)
  @mark(duty)
  @add(spot.call, id, text)
}

fn Inliner.line(edit self, spot: Spot, id: Id, text: Str) {
  @start_line(spot, id)
  @add(spot.call, id, text)
}

fn Inliner.copy(edit self, call: Size, from: Size, to: Size, replacements: [Replacement]) {
  var at = from
  for position in edits.in_effect(from, to, replacements.map(each => each.change)) {
    Replacement { change, node } = replacements[position]
    @copy_plainly(call, at, change.start)
    @add(call, node, change.text)
    at = change.end
  }

  @copy_plainly(call, at, to)
}

fn Inliner.copy_plainly(edit self, call: Size, start: Size, end: Size) {
  if start == end { return }
  @origins.pieces.push(Piece { at: @text.size, start, end, call })
  @text.add(@tree.source[start..end])
}

// Copies some of a node's text, for a place whose lines begin as the spot's do.
fn Inliner.copy_part(edit self, spot: Spot, id: Id, from: Size, to: Size) {
  if from == to { return }
  indents = edits.reindenting(@tree, id, from, to, spot.indent)
    .filter(change => @tree.source[change.start..change.end] != change.text)
    .map(change => Replacement { change, node: id })
  @copy(spot.call, from, to, @replacements(spot.call, id) + indents)
}

fn Inliner.copy_statement(edit self, spot: Spot, statement: Id) {
  @start_line(spot, statement)
  @copy_part(spot, statement, @tree.nodes[statement].start, @tree.nodes[statement].end)
}

// The brackets that let an expression span lines, or set a name, may be outside its own text.
fn Inliner.copy_value(edit self, spot: Spot, id: Id) {
  tree = @tree
  is_open = not @values.has(NodeInCall { call: spot.call, id })
    and (tree.kind(id) is :named_value | :yield_value
      or (tree.text(id).has('\n') and not tree.is_comprehension(id)))
  if is_open { @add(spot.call, id, "(") }
  @copy_part(spot, id, tree.nodes[id].start, tree.nodes[id].end)
  if is_open { @add(spot.call, id, ")") }
}

// Copies the comments and the blank lines that lie between two statements.
fn Inliner.copy_comments(edit self, spot: Spot, from: Size, to: Size) {
  lines = @tree.source[from..to].split('\n').list()
  for position, line in lines {
    comment = line.trim_start().trim_prefix(";").trim_start()
    if comment.starts_with("#") {
      @add(spot.call, 0, if position == 0 { "  {comment}" } else { "\n{spot.indent}{comment}" })
    } else if comment.is_empty() and 0 < position < lines.size - 1 {
      @add(spot.call, 0, "\n")
    }
  }
}

fn Inliner.text_of(self, call: Size, id: Id) -> Text {
  node = @tree.nodes[id]
  edits.apply(@tree.source, node.start, node.end, @replacements(call, id).map(each => each.change))
}

fn Inliner.replacements(self, call: Size, code: Id) -> List<Replacement> {
  tree = @tree
  var found = List<Replacement>(), node = code
  while node < tree.after(code) {
    if @values.get(NodeInCall { call, id: node }) is some(value) {
      found.push(Replacement { change: replacing_value(tree, node, value), node })
      node = tree.after(node)
      continue
    }

    if @renaming(call, node) is some(change) { found.push(Replacement { change, node }) }
    node += 1
  }

  for field in tree.all(tree.region(code), :format_field) {
    value = tree.part(field, :value)
    if found.any(each => tree.contains(value, each.node)) {
      found.append(echoing(tree, field).map(change => Replacement { change, node: value }))
    }
  }

  found
}

fn replacing_value(tree: Tree, id: Id, name: Str) -> Edit {
  if tree.kind(id) != :format_field { return edits.replacing(tree, id, name) }
  (start, end) = field_bounds(tree, id)
  Edit { start, end, text: "\{{name}}" }
}

// Returns where a field of an f-string starts and ends, with its braces.
fn field_bounds(tree: Tree, field: Id) -> (Size, Size) {
  before = tree.source[..value_bounds(tree, field).0]
  inner = tree.children_as(field, :other)
    .flat_map(spec => tree.children(spec))
    .filter(id => tree.kind(id) == :format_field)
  from = if inner.last() is some(last) {
    field_bounds(tree, last).1
  } else {
    value_bounds(tree, field).1
  }

  (
    before.find_last('\{') else panic("a field has braces"),
    from + tree.source[from..].find_or_end('}') + 1,
  )
}

// A tuple or a generator with no brackets is said to include the characters on either side.
fn value_bounds(tree: Tree, field: Id) -> (Size, Size) {
  node = tree.nodes[tree.part(field, :value)]
  is_bare = node.kind is :tuple | :generator and tree.source[node.start] == '\{'
  if is_bare { (node.start + 1, node.end - 1) } else { (node.start, node.end) }
}

// `f"{x=}"` prints its own code, so the old code is written out before the field.
fn echoing(tree: Tree, field: Id) -> List<Edit> {
  from = value_bounds(tree, field).1
  sign = tree.source.bytes.skip(from, ascii_set(" \t\n)"))
  gap = tree.source[..sign].trim_end().size
  if tree.source[sign] != '=' { return [] }
  start = field_bounds(tree, field).0
  end = tree.source.bytes.skip(sign + 1, ascii_set(" \t\n"))
  code = tree.source[start + 1..end].replace("\{", "\{\{").replace("}", "}}")
  [
    Edit { start, end: start, text: code },
    Edit { start: gap, end, text: if tree.source[end] == '}' { "!r" } else { "" } },
  ]
}
