// A parsed script, and the ways to move around it.
part origins, syntax, variables

import ./block
import ./python { Kind, Node, Python, Role }

// A node's position in the tree. The whole script is 0.
pub type Id = Size

// A run of nodes, such as a statement with all that's inside it.
pub data Region { first: Id, after: Id }

pub fn Region.has(self, id: Id) -> Bool { @first <= id < @after }

pub type Tree {
  pub readonly source: Text,
  pub readonly nodes: List<Node>,
  pub readonly variables: List<Variable> = [],
  variable_at: Map<Id, Var> = Map(),
  origins: Origins = Origins {},
}

pub fn Tree.parse(script: [u8]) -> Tree {
  parsed = Python.parse(script)
  var tree = Tree { source: parsed.source, nodes: parsed.nodes }
  tree.resolve_names()
  tree
}

pub fn Tree.kind(self, id: Id) -> Kind { @nodes[id].kind }
pub fn Tree.role(self, id: Id) -> Role { @nodes[id].role }
pub fn Tree.name(self, id: Id) -> Str { @nodes[id].name }
pub fn Tree.parent(self, id: Id) -> Id { @nodes[id].parent }
pub fn Tree.after(self, id: Id) -> Id { @nodes[id].after }
pub fn Tree.line(self, id: Id) -> Size { @nodes[id].line }
pub fn Tree.text(self, id: Id) -> Str { @source[@nodes[id].start..@nodes[id].end] }
pub fn Tree.region(self, id: Id) -> Region { Region { first: id, after: @after(id) } }
pub fn Tree.contains(self, outer: Id, inner: Id) -> Bool { @region(outer).has(inner) }

// Returns a node's descendants.
pub fn Tree.inside(self, id: Id) -> Region { Region { first: id + 1, after: @after(id) } }

pub fn Tree.children(self, id: Id) -> List<Id> {
  var children = List<Id>(), child = @inside(id).first
  while child < @after(id) {
    children.push(child)
    child = @after(child)
  }

  children
}

pub fn Tree.children_as(self, id: Id, role: Role) -> List<Id> {
  @children(id).filter(child => @role(child) == role)
}

pub fn Tree.child(self, id: Id, role: Role) -> Id? {
  var child = @inside(id).first
  while child < @after(id) {
    if @role(child) == role { return child }
    child = @after(child)
  }

  none
}

pub fn Tree.next_sibling(self, id: Id) -> Id? {
  if @after(id) < @after(@parent(id)) { @after(id) } else { none }
}

// Returns a child that Python's grammar guarantees.
pub fn Tree.part(self, id: Id, role: Role) -> Id {
  @child(id, role) else panic("the grammar gives this node such a child")
}

// Returns the value of a call's keyword argument.
pub fn Tree.keyword(self, call: Id, name: Str) -> Id? {
  for child in @children(call) {
    if @kind(child) == :keyword and @name(child) == name { return @part(child, :value) }
  }

  none
}

// Returns the node and those around it, from the inside out, without the whole script.
pub fn Tree.path_up(self, id: Id) -> List<Id> {
  var path = List<Id>(), at = id
  while at != 0 {
    path.push(at)
    at = @parent(at)
  }

  path
}

// Returns the nodes of one kind in a region.
pub fn Tree.all(self, region: Region, kind: Kind) -> List<Id> {
  var found = List<Id>()
  for id in region.first..region.after {
    if @kind(id) == kind { found.push(id) }
  }

  found
}

// Returns the methods that have some name, in any of the script's classes.
pub fn Tree.methods_named(self, name: Str) -> List<Id> {
  @all(@region(0), :function).filter(id => @kind(@parent(id)) == :class and @name(id) == name)
}

// Returns the start of a node's text, to quote in a message.
pub fn Tree.quote(self, id: Id) -> Text {
  text = @original_text(id)
  shown = text.cut('\n').0.first_bytes(60)
  if shown.size < text.size { "`{shown} ...`" } else { "`{text}`" }
}
