// Follows the script's own objects to unrecognized code and back. Whatever that has been given, it
// may hand back by any route, and the script's own lines may then change it under a name that seems
// unrelated.
//
// So to ask whose object a line changes, use `may_be_handed_back`. That takes in all of
// Objects.unrecognized, which is only for asking whether a value's own methods can be trusted.
part of sharing

pub type Exposure {
  pub readonly given_away: List<Share>,  // What's passed to unrecognized code.
  pub readonly handed_back: Reach,
  pub readonly has_dataclass_keys: Bool,  // Whether a dataclass can be both hashed and changed.
}

pub fn Exposure.of(tree: Tree, transfers: [Transfer], objects: Objects) -> Exposure {
  var given_away = List<Share>()
  for id in 1..tree.nodes.size { given_away.append(given_away_at(tree, objects, id)) }
  exposed = (given_away + class_variables(tree))
    .map(share => Share { holder: share.holder, down: share.down })
    .filter(place => objects.may_hold_changeable([place]))
  Exposure {
    given_away,
    handed_back: handed_back(tree, transfers, exposed),
    has_dataclass_keys: tree.nodes.any(
      node => node.kind == :keyword and node.name is "eq" | "unsafe_hash"
    ),
  }
}

// Says whether an object that's about to be changed may have come back from unrecognized code.
pub fn Exposure.may_be_handed_back(self, tree: Tree, objects: Objects, id: Id) -> Bool {
  if @handed_back.may_be(shares(tree, id)) { return true }

  // A class isn't followed to its objects, nor a dict to its keys.
  owner = if tree.kind(id) == :attribute { tree.part(id, :value) } else { id }
  around = tree.parent(owner)
  if tree.kind(around) is not :attribute | :store_part
      or tree.child(around, :key) is not none
      or library.changes_receiver(tree.name(around)) {
    return false
  }

  object = shares(tree, owner)
  @has_dataclass_keys or not (objects.with_fields.may_be(object) or objects.parsed.may_be(object))
}

pub fn Exposure.may_hold_handed_back(self, objects: Objects, holder: Holder) -> Bool {
  @handed_back.may_hold(only(holder))
    or (@has_dataclass_keys and objects.with_fields.may_hold(only(holder)))
}

// Returns what a node passes to unrecognized code, or leaves where that can reach it.
pub fn given_away_at(tree: Tree, objects: Objects, id: Id) -> List<Share> {
  if tree.kind(id) == :call and effect_of_call(tree, objects, id) == :unknown {
    return given_to(tree, id)
  }

  // A method that's handed on can be called from anywhere.
  if library.is_handed_on(tree, id) { return shares_of(tree, id, :value) }

  left = match tree.kind(id) {
    :function | :lambda if escapes(tree, id) => only(:returned_by(id))
    :assign if stores_in_unrecognized(tree, objects, id) => shares_of(tree, id, :value)
    :call if tree.kind(tree.parent(id)) == :raise => shares_of_arguments(tree, id)
    else => List<Share>()
  }

  left.filter(share => objects.may_hold_changeable([share]))
}

fn stores_in_unrecognized(tree: Tree, objects: Objects, assignment: Id) -> Bool {
  tree.children_as(assignment, :target)
    .flat_map(target => tree.all(tree.region(target), :store_part))
    .any(part => objects.unrecognized.may_be(shares_of(tree, part, :value)))
}

// Returns a call's arguments, and its receiver if it has one.
pub fn given_to(tree: Tree, call: Id) -> List<Share> {
  shares_of_arguments(tree, call)
    + if tree.receiver(call) is some(receiver) { shares(tree, receiver) } else { [] }
}

// Of the methods that are listed as making a new value, these are what a library might call a
// lookup.
const lookups = "copy find group index keys match read replace search values"

// Returns the holders that may reach what unrecognized code has handed back. `exposed` are the
// objects that it can put things in.
fn handed_back(tree: Tree, transfers: [Transfer], exposed: [Share]) -> Reach {
  var finder = Finder { tree, transfers: copy transfers }
  own_methods = Set.of(
    tree.all(tree.region(0), :function)
      .filter(id => tree.kind(tree.parent(id)) == :class)
      .map(id => "{tree.name(id)}")
  )

  for id, node in tree.nodes {
    match node.kind {
      :function | :lambda if escapes(tree, id) => for parameter in tree.children(id) {
        if tree.kind(parameter) == :parameter { finder.assign(parameter, only(:unrecognized)) }
      }
      :class if variables_of(tree, id).any(share => exposed.has(share)) =>
        finder.add(id, :variable(tree.variable(id)), wrapped(only(:unrecognized)))
      :yield_value => finder.add(id, :returned_by(id), only(:unrecognized))
      :handler if tree.child(id, :target) is some(error) =>
        finder.assign(error, only(:unrecognized))
      :call
        if library.called(tree, id) is :method(_, receiver)
          and (lookups.words().has(tree.called_word(id))
            or own_methods.has(tree.called_word(id))) =>
              finder.add(id, :returned_by(id), shares(tree, receiver))
      else => {}
    }
  }

  for place in Set.of(exposed) {
    finder.stores.push(Store { at: 0, places: [place], value: only(:unrecognized) })
  }

  finder.add_stores()
  Reach.of(finder.transfers, [:unrecognized], :included)
}

// These can be reached through any of a class's objects.
pub fn class_variables(tree: Tree) -> List<Share> {
  tree.all(tree.region(0), :class).flat_map(class => variables_of(tree, class))
}

fn variables_of(tree: Tree, class: Id) -> List<Share> {
  tree.children_as(class, :body)
    .filter_map(line => tree.assigned(line))
    .map(variable => Share { holder: :variable(variable) })
}

// Says whether a def or a lambda may be called in a way that its arguments aren't followed through.
fn escapes(tree: Tree, function: Id) -> Bool {
  if tree.kind(tree.parent(function)) == :class { return true }
  variable = if tree.kind(function) == :function {
    tree.variable(function)
  } else {
    tree.assigned(tree.parent(function)) else return not is_followed(tree, function)
  }

  tree.variables[variable].reads.any(
    name => library.callee(tree, name) != :own(function) or not is_followed(tree, name)
  )
}

// Recognizes a function where it's called, or is the callback of one of Python's own.
fn is_followed(tree: Tree, id: Id) -> Bool {
  if tree.role(id) == :callee { return true }
  parent = tree.parent(id)
  call = if tree.kind(parent) == :keyword { tree.parent(parent) } else { parent }
  tree.kind(call) == :call
    and library.called(tree, call) is :function(_) | :method(:rearranges, _)
    and library.callbacks(tree, call).has(id)
}
