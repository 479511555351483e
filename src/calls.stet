// Says which calls of the script's own functions have to be left as they are.
import ./block
import ./effects { Script }
import ./python
import ./sharing
import ./tree { Id, Tree }

// Says why a call in a statement can't be planned as if its function's body were written there.
pub fn objection(script: Script, call: Id, function: Id, statement: Id) -> Text? {
  tree = script.tree
  if block.repeater(tree, call, statement) is some(outer) {
    return "it's called each time around line {tree.line(outer)}"
  }

  name = tree.quote(tree.part(call, :callee))
  if tree.text(function).starts_with("async") { return "{name} is async" }
  if not own_nodes(tree, function, :yield_value).is_empty() { return "{name} is a generator" }
  if is_recursive(script, function) { return "{name} is recursive" }
  is_spread = parameters(tree, function).any(id => tree.nodes[id].origin == "*")
    or tree.children(call).any(id => tree.kind(id) == :starred)
    or tree.keyword(call, "") is not none
  if is_spread { "{name} takes `*` or `**` arguments" } else { none }
}

fn parameters(tree: Tree, function: Id) -> List<Id> {
  tree.children(function).filter(id => tree.kind(id) == :parameter)
}

// Returns a function's nodes of some kind, apart from those of the functions inside it.
fn own_nodes(tree: Tree, function: Id, kind: python.Kind) -> List<Id> {
  tree.all(tree.region(function), kind).filter(id => sharing.function_around(tree, id) == function)
}

// Returns the names that a function reads from outside, itself or in the functions that it calls.
fn outer_names(script: Script, function: Id) -> List<Id> {
  region = script.tree.region(function)
  script.tree.inputs(region) + script.effects([region]).called_inputs
}

fn is_recursive(script: Script, function: Id) -> Bool {
  outer_names(script, function).any(name => script.tree.definition(name) == function)
}
