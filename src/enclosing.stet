// Says which statements a load can be inside, when its scans are below them.
//
// A `try` is harmless if it's only there for a missing log. Its handlers then run at the first
// reading or never, and the lines below it only run if the load did.
import ./block
import ./python
import ./tree { Id, Tree }

const failures_to_open = [
  "FileNotFoundError", "PermissionError", "IsADirectoryError", "NotADirectoryError", "OSError",
  "IOError", "EnvironmentError",
]

pub fn handlers(tree: Tree, statement: Id) -> List<Id> { tree.children_as(statement, :other) }

// A handler can't return from a function whose result is the log.
fn objection_to_try(tree: Tree, statement: Id, may_return: Bool) -> Text? {
  for handler in handlers(tree, statement) {
    caught = tree.children_as(handler, :other)
      .flat_map(id => if tree.kind(id) == :tuple { tree.children(id) } else { [id] })
    if caught.is_empty()
        or not caught.all(id => failures_to_open.has(tree.library_name(id) else "")) {
      return "{tree.quote(handler)} catches more than failures to open a file"
    }

    if not block.ends_by_leaving(tree, handler, :body) {
      return "{tree.quote(handler)} doesn't end by exiting, raising or returning"
    }

    if not may_return and tree.all(tree.region(handler), :return_statement) is [returning, ..] {
      return "{tree.quote(returning)} gives the list another value"
    }
  }

  none
}

pub fn is_harmless_try(tree: Tree, statement: Id, may_return: Bool = true) -> Bool {
  tree.kind(statement) == :try_statement and objection_to_try(tree, statement, may_return) is none
}

// Says whether a statement is in the body or the `else` of a harmless `try`.
pub fn is_in_harmless_try(tree: Tree, statement: Id) -> Bool {
  tree.role(statement) is :body | :orelse and is_harmless_try(tree, tree.parent(statement))
}

// Returns the outermost harmless `try` around a statement that no other kind of block is inside.
pub fn outermost_try(tree: Tree, statement: Id) -> Id? {
  var found: Id? = none
  for inner in tree.path_up(statement) {
    if is_in_harmless_try(tree, inner) {
      found = tree.parent(inner)
    } else if not block.is_with_open(tree, tree.parent(inner)) {
      break
    }
  }

  found
}

// Returns the statement that keeps a scan from following on from the one that fills its list, and
// what to say of it.
pub fn enclosure(tree: Tree, filler: Id, scan: Id) -> (Id, Text)? {
  for inner in tree.path_up(filler) {
    outer = tree.parent(inner)
    if outer == 0 or is_in_branch(tree, outer, tree.role(inner), scan) { break }
    if block.is_with_open(tree, outer) { continue }
    if tree.kind(outer) == :try_statement and tree.role(inner) is :body | :orelse {
      may_return = tree.contains(tree.function_around(outer), scan)
      if objection_to_try(tree, outer, may_return) is some(objection) {
        return (outer, "inside this `try` but scanned outside that block, and {objection}")
      }

      if not tree.contains(outer, scan) or is_in_branch(tree, outer, :orelse, scan) { continue }
    }

    var statement = outer
    while tree.kind(statement) == :handler or tree.is_elif(statement) {
      statement = tree.parent(statement)
    }

    return (
      statement,
      "inside this `{keyword(tree, statement)}` but scanned outside that block, so put both in one block",
    )
  }

  none
}

fn is_in_branch(tree: Tree, statement: Id, role: python.Role, id: Id) -> Bool {
  tree.children_as(statement, role).any(child => tree.contains(child, id))
}

fn keyword(tree: Tree, statement: Id) -> Text {
  if tree.kind(statement) == :function { return "def" }
  if tree.kind(statement) == :class { return "class" }
  text = tree.text(statement)
  text[..text.bytes.find_where(byte => not byte.is_letter()) else text.size]
}
