// Recognizes what a script does with the records each time that it names their list.
import ./edits { Edit }
import ./effects { Effects, Script }
import ./library
import ./ranking
import ./sharing
import ./streams
import ./tree { Id, Tree }

pub table Purpose | label: Str        | is_collection: Bool {
  count           | "count"           | false
  sum             | "sum"             | false
  average         | "average"         | false
  extreme         | "extreme"         | false
  ranking         | "extreme"         | true
  search          | "search"          | false
  item            | "lookup"          | false
  few             | "lookup"          | true
  top             | "extremes"        | true
  grouped         | "grouped total"   | true
  distinct        | "distinct values" | true
  list            | "list"            | true
  for_loop        | "loop"            | true
  walk            | "scan"            | true
  passed          | "function call"   | true
}

pub data Use {
  name: Id,
  node: Id,  // The whole calculation, or the loop.
  purpose: Purpose,
  edits: List<Edit>,  // These let it take the records one at a time.
}

// Says whether a result can be handed out many times, since it has no new collection in it.
// A ranking's own list doesn't count, as each request for it makes a copy.
pub fn Use.is_reusable(self, script: Script) -> Bool {
  if @purpose == :count { return true }  // Its node may be the list that's counted.
  result = sharing.shares(script.tree, @node)
  if @purpose == :ranking {
    return not script.objects.makes_collection(sharing.items(result))
  }

  not @purpose.is_collection and not script.objects.makes_collection(result)
}

// Returns none if the use needs a real list.
pub fn use_of(script: Script, name: Id) -> Use? {
  tree = script.tree
  var at = name, changes = List<Edit>(), is_list = true
  var built: Use? = none  // The last list on the way whose items take any work.
  var sliced: Use? = none
  loop {
    if streams.lazy_reader(tree, at) is some(reader) {
      at = reader
      is_list = false
      continue
    }

    maker = if tree.is_first_iterable(at) { tree.parent(tree.parent(at)) } else { tree.parent(at) }

    listing = streams.listing(tree, maker) else break
    if listing.source != at { break }
    if built is not none and minds_generator(script, maker) { return built }
    if tree.kind(maker) == :subscript {
      whole = [edits.before(tree, maker, "[*")]
        + listing.edits
        + changes
        + [edits.after(tree, maker, "]")]
      sliced = Use { name, node: maker, purpose: :list, edits: whole }
    } else {
      built = Use { name, node: maker, purpose: :list, edits: changes }
    }

    changes = listing.edits + changes
    at = maker
    is_list = true
  }

  if may_do_more_than_loop(script, at, is_list) { return built else sliced }
  (node, purpose, own) =
    ranking.consumer(script, at) else consumer(tree, at, is_list) else return built else sliced

  // Skipping a list on the way is only safe if all of it is read at once, by code that just reads.
  may_stop = purpose is :search | :item | :few | :for_loop | :walk
  if built is not none and (may_stop or minds_generator(script, node)) { return built }
  Use { name, node, purpose, edits: own + changes }
}

// Says whether a value only seems to be looped over, as when a method's name is all that's known.
fn may_do_more_than_loop(script: Script, id: Id, is_list: Bool) -> Bool {
  tree = script.tree
  parent = tree.parent(id)
  if is_searched(tree, id) { return tree.next_sibling(id) is not none }  // It's compared again.
  if tree.kind(parent) != :call { return false }
  :method(behavior, receiver) = library.called(tree, parent) else return false
  if not script.may_be_unrecognized(receiver) { return false }
  name = tree.called_word(parent)
  (is_list and behavior is :copies | :stores_items)
    or tree.all(tree.region(0), :function).any(function => tree.name(function) == name)
}

// Says whether code could tell if it were given a generator in place of a list. That turns a
// StopIteration from inside it into a RuntimeError, which the script's handler doesn't expect.
fn minds_generator(script: Script, id: Id) -> Bool {
  script.has_effects(id) or may_catch_stop_iteration(script, id)
}

fn may_catch_stop_iteration(script: Script, id: Id) -> Bool {
  tree = script.tree
  tree.variables.any(variable => variable.name == "StopIteration")
    and script.effects([tree.region(id)]).regions
      .any(region => tree.all(region, :call).any(call => tree.called_name(call) == "next"))
}

fn consumer(tree: Tree, id: Id, is_list: Bool) -> (Id, Purpose, List<Edit>)? {
  parent = tree.parent(id)
  if is_list {
    if is_tested(tree, id) {
      return (id, :count, [edits.before(tree, id, "_count("), edits.after(tree, id, ")")])
    }

    if tree.called_name(parent) == "len" and tree.role(id) == :argument {
      return (parent, :count, [edits.replacing(tree, tree.part(parent, :callee), "_count")])
    }

    if tree.kind(parent) == :subscript and tree.role(id) == :value {
      return item_at_an_end(tree, parent)
    }
  }

  if tree.kind(id) == :load and parameter_for(tree, id) is not none {
    return (parent, :passed, [edits.before(tree, id, "_Listlike("), edits.after(tree, id, ")")])
  }

  if not library.is_iterated(tree, id) { return none }
  if tree.kind(parent) == :for_loop { return (parent, :for_loop, []) }
  if tree.kind(parent) == :call { return (parent, try purpose_of_call(tree, parent, id), []) }
  if not tree.is_first_iterable(id) { return (id, :walk, []) }
  comprehension = tree.parent(parent)
  (
    comprehension,
    if tree.kind(comprehension) == :set_comprehension { :distinct } else { :grouped },
    [],
  )
}

// Returns the parameter that an argument of one of the script's own functions becomes.
pub fn parameter_for(tree: Tree, argument: Id) -> Id? {
  call = tree.parent(argument)
  if tree.kind(call) != :call or tree.role(argument) != :argument { return none }
  :own(function) = library.called(tree, call) else return none
  arguments = tree.children_as(call, :argument)
  if arguments.any(id => tree.kind(id) == :starred) { return none }
  parameters = tree.children_as(function, :argument)
  Id(try parameters.get(try arguments.find(argument)))
}

// Says whether a value is what an `in` or a `not in` looks through.
pub fn is_searched(tree: Tree, id: Id) -> Bool {
  tree.role(id) == :iterable and tree.kind(tree.parent(id)) == :compare
}

// Returns the `in` or `not in` that looks through a value, or through something that's made of it.
pub fn comparison_around(tree: Tree, id: Id) -> Id? {
  tree.parent(try tree.path_up(id).first_where(outer => is_searched(tree, outer)))
}

// Says whether all that matters about a value is whether it's true, which for a list means not
// empty.
pub fn is_tested(tree: Tree, id: Id) -> Bool {
  parent = tree.parent(id)
  tree.role(id) == :condition
    or (tree.kind(parent) == :operation and tree.name(parent) == "Not")
    or (tree.called_name(parent) == "bool" and tree.role(id) == :argument)
    or (tree.kind(parent) == :logic and is_tested(tree, parent))
}

// Recognizes the likes of `xs[0]`, `xs[-1]`, `xs[:5]` and `xs[-5:]`.
fn item_at_an_end(tree: Tree, subscript: Id) -> (Id, Purpose, List<Edit>)? {
  (from, to) = streams.slice_bounds(tree, subscript) else {
    index = tree.text(tree.part(subscript, :key))
    _ = try index.to_int()
    return (subscript, :item, streams.as_call(tree, subscript, "_item", index))
  }

  bounds = if from is "" | "0" and to.parse_digits(10) is not none {
    to
  } else if to.is_empty() and from.to_int() is some(start) and start < 0 {
    "{from}, None"
  } else {
    return none
  }

  (subscript, :few, streams.as_call(tree, subscript, "_item", "_py.slice({bounds})"))
}

fn purpose_of_call(tree: Tree, call: Id, records: Id) -> Purpose? {
  if library.called(tree, call) is :method(behavior, _) {
    return match behavior {
      :reduces => :list
      :copies => :distinct
      else => :walk
    }
  }

  name = tree.called_name(call)
  if name is "heapq.nlargest" | "heapq.nsmallest" { return :top }
  if tree.child(call, :argument) != records { return none }
  match name {
    "sum" if tree.child(records, :value) is some(item) and tree.text(item) == "1" => :count
    "sum" | "math.fsum" | "math.prod" => :sum
    "statistics.mean" | "statistics.fmean" | "statistics.stdev" | "statistics.pstdev" => :average
    "statistics.variance" | "statistics.pvariance" => :average
    "min" | "max" => :extreme
    "any" | "all" | "next" => :search
    "dict" | "collections.Counter" | "collections.OrderedDict" => :grouped
    "set" | "frozenset" => :distinct
    "reversed" => none
    else => :list
  }
}
