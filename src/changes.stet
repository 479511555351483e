// Finds the places where a script may change an object.
import ./library
import ./objects { Objects }
import ./sharing { Exposure, Share }
import ./tree { Id, Tree }

pub type Manner =
  | writes
  | extends  // An update such as `+=`, of a value that's more likely a number than a collection.
  | looks_up
  | consumes

// `subject` is the expression that gives the object.
pub data Change {
  at: Id,
  manner: Manner,
  subject: Id,
  object: List<Share>,
  may_be_handed_back: Bool,
}

pub fn all_changes(tree: Tree, objects: Objects, exposure: Exposure) -> List<Change> {
  var found = List<(Id, Manner, Id)>()
  for id in 1..tree.nodes.size {
    if change_at(tree, objects, id) is some((manner, subject)) { found.push((id, manner, subject)) }
    if is_consumed(tree, objects, id) { found.push((id, :consumes, id)) }
  }

  found.map(((at, manner, subject)) => Change {
    at,
    manner,
    subject,
    object: sharing.shares(tree, subject),
    may_be_handed_back: exposure.may_be_handed_back(tree, objects, subject),
  })
}

// Looping over an iterator uses it up, and unrecognized code may have returned one.
fn is_consumed(tree: Tree, objects: Objects, id: Id) -> Bool {
  if not library.is_iterated(tree, id) { return false }
  value = sharing.shares(tree, id)
  objects.iterators.may_be(value) or (tree.kind(id) == :load and objects.unrecognized.may_be(value))
}

// Returns how a node may change an object, and the expression that gives the object.
fn change_at(tree: Tree, objects: Objects, id: Id) -> (Manner, Id)? {
  match tree.kind(id) {
    :store_part => (:writes, tree.part(id, :value))
    :update => (try manner_of_update(tree, objects, id), tree.part(id, :target))
    :subscript if objects.defaultdicts.may_be(sharing.shares(tree, tree.part(id, :value))) =>
      (:looks_up, tree.part(id, :value))
    :call if tree.called_name(id) is "setattr" | "delattr" =>
      (:writes, try tree.child(id, :argument))
    :call => match library.called(tree, id) {
      :method(:stores | :stores_items | :rearranges, receiver) => (:writes, receiver)
      :method(:reads, receiver) if tree.called_word(id) != "read_text" => (:consumes, receiver)
      else => none
    }
    else => none
  }
}

// Returns none if an update such as `+=` can only make a new value.
fn manner_of_update(tree: Tree, objects: Objects, update: Id) -> Manner? {
  (target, value) = (tree.part(update, :target), tree.part(update, :value))
  object = sharing.shares(tree, target)
  if objects.unrecognized.may_be(object) { return :writes }
  may_repeat_items = tree.name(update) == "Mult" and tree.name(value).to_int() is not none
  if tree.kind(value) == :constant and not may_repeat_items { return none }

  // A field may only seem to be a collection because the one beside it is.
  whole = sharing.shares(tree, value).filter(share => share.down <= share.up)
  if objects.collections.may_be(if may_be_field(tree, target) { whole } else { object + whole }) {
    return :writes
  }

  if objects.may_be_collection(object) { :extends } else { none }
}

// Recognizes `x['a']`, and a name that's set by unpacking or from a named field.
fn may_be_field(tree: Tree, target: Id) -> Bool {
  tree.kind(target) != :store or tree.variables[tree.variable(target)].bindings.any(binding => {
    around = tree.parent(binding)
    is_named = tree.kind(around) == :assign
      and tree.nodes[around..tree.after(around)].any(node => node.kind is :string | :attribute)
    is_named or tree.kind(around) == :tuple
  })
}
