// Follows objects back from unrecognized code. Whatever that has been given, it may hand back by
// any route, and the script's own lines may then change it under a name that seems unrelated.
part of sharing

// Of the methods that are listed as making a new value, these are what a library might call a
// lookup.
const lookups = "copy find group index keys match read replace search values"

// Returns the holders that may reach what unrecognized code has handed back. `exposed` are the
// objects that it can put things in.
pub fn handed_back(tree: Tree, transfers: [Transfer], exposed: [Share]) -> Reach {
  var finder = Finder { tree, transfers: copy transfers }
  own_methods = Set.of(
    tree.all(tree.region(0), :function)
      .filter(id => tree.kind(tree.parent(id)) == :class)
      .map(id => "{tree.name(id)}")
  )

  for id, node in tree.nodes {
    match node.kind {
      :function | :lambda if escapes(tree, id) => for parameter in tree.children(id) {
        if tree.kind(parameter) == :parameter { finder.assign(parameter, only(:outside)) }
      }
      :class if variables_of(tree, id).any(share => exposed.has(share)) =>
        finder.add(id, :variable(tree.variable(id)), wrapped(only(:outside)))
      :yield_value => finder.add(id, :returned_by(id), only(:outside))
      :handler if tree.child(id, :target) is some(error) => finder.assign(error, only(:outside))
      :call
        if library.called(tree, id) is :method(_, receiver)
          and (lookups.words().has(tree.called_word(id))
            or own_methods.has(tree.called_word(id))) =>
              finder.add(id, :returned_by(id), shares(tree, receiver))
      else => {}
    }
  }

  for place in Set.of(exposed) {
    finder.stores.push(Store { at: 0, places: [place], value: only(:outside) })
  }

  finder.add_stores()
  Reach.of(finder.transfers, [:outside], :included)
}

// These can be reached through any of a class's objects.
pub fn class_variables(tree: Tree) -> List<Share> {
  tree.all(tree.region(0), :class).flat_map(class => variables_of(tree, class))
}

fn variables_of(tree: Tree, class: Id) -> List<Share> {
  tree.children_as(class, :body)
    .filter_map(line => tree.assigned(line))
    .map(variable => Share { holder: :variable(variable) })
}

// Says whether a def or a lambda may be called in a way that its arguments aren't followed through.
pub fn escapes(tree: Tree, function: Id) -> Bool {
  if tree.kind(tree.parent(function)) == :class { return true }
  variable = if tree.kind(function) == :function {
    tree.variable(function)
  } else {
    tree.assigned(tree.parent(function)) else return not is_followed(tree, function)
  }

  tree.variables[variable].reads.any(
    name => library.callee(tree, name) != :own(function) or not is_followed(tree, name)
  )
}

// Recognizes a function where it's called, or is the callback of one of Python's own.
fn is_followed(tree: Tree, id: Id) -> Bool {
  if tree.role(id) == :callee { return true }
  parent = tree.parent(id)
  call = if tree.kind(parent) == :keyword { tree.parent(parent) } else { parent }
  tree.kind(call) == :call
    and library.called(tree, call) is :function(_) | :method(:rearranges, _)
    and library.callbacks(tree, call).has(id)
}
