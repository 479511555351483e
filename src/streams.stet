// Turns an expression that builds a list into one that gives the same items one at a time.
import ./edits { Edit }
import ./library
import ./tree { Id, Tree }

// A list that's built from the items of `source`, and the edits that make it an iterator.
pub data Listing { source: Id, edits: List<Edit> }

pub fn listing(tree: Tree, id: Id) -> Listing? {
  node = tree.nodes[id]
  if node.kind == :list_comprehension {
    opening = Edit { start: node.start, end: node.start + 1, text: "(" }
    closing = Edit { start: node.end - 1, end: node.end, text: ")" }
    return Listing { source: tree.first_iterable(id), edits: [opening, closing] }
  }

  if node.kind == :subscript {
    (skipped, stop) = try slice_bounds(tree, id)
    if skipped.parse_digits(10) is none or not stop.is_empty() { return none }

    // It may be text.
    source = tree.part(id, :value)
    if tree.kind(source) != :load and listing(tree, source) is none { return none }
    return Listing { source, edits: as_call(tree, id, "_itertools.islice", "{skipped}, None") }
  }

  if tree.called_name(id) == "list" and tree.children(id) is [callee, source] {
    if tree.role(source) != :argument or tree.kind(source) == :starred { return none }
    return Listing { source, edits: [edits.replacing(tree, callee, "_py.iter")] }
  }

  if receiver_of(tree, id, "readlines") is some(file) {
    return Listing { source: file, edits: wrapping_receiver(tree, id, id, "_py.iter") }
  }

  whole = try receiver_of(tree, id, "splitlines")
  file = try receiver_of(tree, whole, "read")
  Listing { source: file, edits: wrapping_receiver(tree, id, whole, "_split_lines") }
}

// Returns the x of `x.method()`.
fn receiver_of(tree: Tree, call: Id, method: Str) -> Id? {
  if tree.kind(call) != :call { return none }
  [callee] = tree.children(call) else return none
  if tree.kind(callee) == :attribute and tree.name(callee) == method {
    tree.part(callee, :value)
  } else {
    none
  }
}

// Turns `x.first().rest()` into `function(x)`.
fn wrapping_receiver(tree: Tree, whole: Id, first_call: Id, function: Str) -> List<Edit> {
  callee = tree.part(first_call, :callee)
  dot = tree.nodes[callee].start + (tree.text(callee).find_last('.') else panic("it's a method"))
  [
    edits.before(tree, whole, "{function}("),
    Edit { start: dot, end: tree.nodes[whole].end, text: ")" },
  ]
}

// Turns `x[…]` into `function(x, arguments)`.
pub fn as_call(tree: Tree, subscript: Id, function: Str, arguments: Str) -> List<Edit> {
  node = tree.nodes[subscript]
  bracket = node.start + (tree.text(subscript).find_last('[') else panic("it's a subscript"))
  [
    edits.before(tree, subscript, "{function}("),
    Edit { start: bracket, end: node.end, text: ", {arguments})" },
  ]
}

// Returns the texts on both sides of the colon in `x[a:b]`.
pub fn slice_bounds(tree: Tree, subscript: Id) -> (Str, Str)? {
  key = tree.part(subscript, :key)
  if tree.kind(key) != :slice { return none }
  (from, to) = tree.text(key).cut(':')
  (from.trim(), (try to).trim())
}

// Returns the expression that takes this one's items as it's asked for its own, such as a `map`.
pub fn lazy_reader(tree: Tree, id: Id) -> Id? {
  parent = tree.parent(id)
  if tree.is_first_iterable(id) and tree.kind(tree.parent(parent)) == :generator {
    return tree.parent(parent)
  }

  if tree.kind(parent) != :call
      or tree.role(id) != :argument
      or tree.called_name(parent) == "reversed" {
    return none
  }

  if library.called(tree, parent) is :function(:streams | :zips | :maps | :parses) {
    parent
  } else {
    none
  }
}

// An `enumerate` or a `map` only hands an iterator on.
pub fn is_consumed(tree: Tree, iterator: Id) -> Bool {
  reader = lazy_reader(tree, iterator) else return library.is_iterated(tree, iterator)
  is_consumed(tree, reader)
}

// Says whether a node is in a generator or a lambda that outlasts the expression around it.
pub fn is_kept_for_later(tree: Tree, id: Id) -> Bool {
  tree.path_up(id).any(outer => match tree.kind(outer) {
    :generator => not is_consumed(tree, outer)
    :lambda => {
      call = tree.path_up(outer).first_where(each => tree.kind(each) == :call) else return true
      is_lazy = library.called(tree, call) is :function(:streams | :maps | :fills)
      not library.callbacks(tree, call).has(outer) or (is_lazy and not is_consumed(tree, call))
    }
    else => false
  })
}

// Returns the edits that stream an expression, along with each list that feeds it.
pub fn streaming(tree: Tree, id: Id) -> List<Edit> {
  if listing(tree, id) is some(list) { return list.edits + streaming(tree, list.source) }
  var found = List<Edit>()
  for inner in tree.inside(id).first..tree.after(id) {
    if lazy_reader(tree, inner) == id { found.append(streaming(tree, inner)) }
  }

  found
}
