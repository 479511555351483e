// Changes to a script's text. All that isn't edited, comments included, stays as it was written.
import ./tree { Id, Region, Tree }

pub data Edit { start: Size, end: Size, text: Text }

pub fn replacing(tree: Tree, id: Id, text: Str) -> Edit {
  Edit { start: tree.nodes[id].start, end: tree.nodes[id].end, text }
}

pub fn before(tree: Tree, id: Id, text: Str) -> Edit {
  Edit { start: tree.nodes[id].start, end: tree.nodes[id].start, text }
}

pub fn after(tree: Tree, id: Id, text: Str) -> Edit {
  Edit { start: tree.nodes[id].end, end: tree.nodes[id].end, text }
}

// Returns the positions of the edits that take effect in a part of the source, in the order of the
// text. An edit inside another is dropped, and of two that replace the same text, the first wins.
pub fn in_effect(start: Size, end: Size, edits: [Edit]) -> List<Size> {
  var order = List<Size>(), at = start
  for position, change in edits {
    if start <= change.start and change.end <= end { order.push(position) }
  }

  order.sort_by(position => edits[position].precedence())
  var kept = List<Size>()
  for position in order {
    if edits[position].start < at { continue }
    kept.push(position)
    at = edits[position].end
  }

  kept
}

// An insertion comes before a replacement at the same place, and a longer one before a shorter.
fn Edit.precedence(self) -> (Size, Bool, Int) { (@start, @end > @start, -@end) }

// Returns a part of the source with the edits that take effect in it.
pub fn apply(source: Str, start: Size, end: Size, edits: [Edit]) -> Text {
  var text = "", at = start
  for position in in_effect(start, end, edits) {
    change = edits[position]
    text.add(source[at..change.start])

    // A name can't follow a keyword as closely as the bracket in `not[…]` can.
    if text.bytes.last() is some(last) and last.is_letter() and change.text.starts_with("_") {
      text.push(' ')
    }

    text.add(change.text)
    at = change.end
  }

  text + source[at..end]
}

// Returns what comes before a node on its line.
fn text_before(tree: Tree, id: Id) -> Str {
  earlier = tree.source[..tree.nodes[id].start]
  earlier.cut_last('\n').1 else earlier
}

pub fn starts_line(tree: Tree, id: Id) -> Bool { text_before(tree, id).is_blank() }

fn leading_space(line: Str) -> Str { line[..line.size - line.trim_start().size] }

// Returns a statement's indentation, or what it would be on a line of its own.
pub fn indentation(tree: Tree, statement: Id) -> Text {
  first = tree.children_as(tree.parent(statement), tree.role(statement))[0]
  line = text_before(tree, first)
  if line.is_blank() { line } else { leading_space(line) + "    " }
}

// Moves a statement that follows a colon or a semicolon to a line of its own.
pub fn own_line(tree: Tree, statement: Id) -> Edit? {
  line = text_before(tree, statement)
  if line.is_blank() { return none }
  end = tree.nodes[statement].start
  var start = end
  while tree.source[start - 1] is ' ' | '\t' | ';' { start -= 1 }
  Edit { start, end, text: "\n{indentation(tree, statement)}" }
}

// Inserts lines before a statement and the comment above it. They end with its indentation.
pub fn above(tree: Tree, statement: Id, lines: Str) -> Edit {
  var at = tree.nodes[statement].start
  own = text_before(tree, statement)
  while own.is_blank() and at > own.size {
    earlier = tree.source[..at - own.size - 1]
    line = earlier.cut_last('\n').1 else earlier
    start = earlier.size - line.size + own.size
    if not line.starts_with("{own}#") or is_in_string(tree, tree.region(0), start) { break }
    at = start
  }

  Edit { start: at, end: at, text: lines }
}

fn is_in_string(tree: Tree, region: Region, at: Int) -> Bool {
  tree.nodes[region.first..region.after].any(
    node => node.kind is :string | :format_string and node.start < at < node.end
  )
}

// Indents the lines from a statement's end to the end of its block, apart from those in strings.
pub fn indenting_after(tree: Tree, statement: Id) -> List<Edit> {
  own = indentation(tree, statement)
  siblings = tree.children_as(tree.parent(statement), tree.role(statement))
  strings = tree.nodes.filter(
    node => node.kind is :string | :format_string and tree.source[node.start..node.end].has('\n')
  )

  var indents = List<Edit>()
  for at in tree.nodes[statement].end + 1..tree.nodes[siblings[siblings.size - 1]].end {
    if tree.source[at - 1] != '\n' or tree.source[at] == '\n' { continue }
    if strings.any(node => node.start < at < node.end) { continue }

    // Spaces that came before a tab wouldn't count.
    start = if tree.source[at..].starts_with(own) { at + own.size } else { at }
    indents.push(Edit { start, end: start, text: "    " })
  }

  indents
}

// Returns a statement's edited text, for a place whose lines begin with `indent`.
pub fn statement_text(tree: Tree, id: Id, edits: [Edit], indent: Str) -> Text {
  node = tree.nodes[id]
  apply(
    tree.source,
    node.start,
    node.end,
    edits + reindenting(tree, id, node.start, node.end, indent),
  )
}

pub fn indentation_of_line(tree: Tree, id: Id) -> Str { leading_space(text_before(tree, id)) }

// Moves some of a node's later lines to a place whose lines begin with `indent`.
pub fn reindenting(tree: Tree, id: Id, from: Size, to: Size, indent: Str) -> List<Edit> {
  own = indentation_of_line(tree, id)
  var all = List<Edit>()
  for at in from + 1..to {
    if tree.source[at - 1] != '\n' or tree.source[at] == '\n' { continue }
    if is_in_string(tree, tree.region(id), at) { continue }
    end = if tree.source[at..].starts_with(own) { at + own.size } else { at }
    all.push(Edit { start: at, end, text: indent })
  }

  all
}

// The brackets that let an expression span lines, or make it a tuple, may be outside its own text.
pub fn expression_text(tree: Tree, id: Id, edits: [Edit], indent: Str) -> Text {
  text = statement_text(tree, id, edits, indent)
  is_closed = tree.is_comprehension(id) or tree.kind(id) is :call | :list | :dict | :set
  starts_open = tree.kind(id) == :call and tree.text(tree.part(id, :callee)).has('\n')
  if text.has('\n') and (starts_open or not is_closed) { "({text})" } else { text }
}
