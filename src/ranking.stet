// Recognizes a sort that's cut on the spot, such as `sorted(rows, key=temp)[:5]`. _py_sorted in
// helpers.py stands in for it, and keeps only the items that the cut wants.
import ./edits { Edit }
import ./effects { Effects, Script }
import ./lists
import ./tree { Id, Tree }
import ./uses { Purpose, Use }

// If some items are what such a sort is given, this returns it with its cut, and how to stream it.
pub fn consumer(script: Script, items: Id) -> (Id, Purpose, List<Edit>)? {
  tree = script.tree
  call = tree.parent(items)
  node = tree.parent(call)
  if not is_sort_of(tree, call, items)
      or tree.kind(node) != :subscript
      or tree.role(call) != :value {
    return none
  }

  cut = tree.part(node, :key)
  if not is_few(tree, cut) and tree.text(cut) is not "0" | "-1" { return none }

  // A key such as NaN makes the sort start again, which would repeat any effects.
  if script.has_effects(node) or has_own_order(tree, script.effects([tree.region(call)])) {
    return none
  }

  purpose: Purpose = if tree.kind(cut) == :slice { :ranking } else { :extreme }
  (node, purpose, [edits.replacing(tree, tree.part(call, :callee), "_py_sorted")])
}

fn is_sort_of(tree: Tree, call: Id, items: Id) -> Bool {
  tree.called_name(call) == "sorted"
    and tree.children_as(call, :argument) == [items]
    and tree.children_as(call, :other).all(keyword => tree.name(keyword) is "key" | "reverse")
}

// Recognizes `:N` and `-N:`.
fn is_few(tree: Tree, cut: Id) -> Bool {
  if tree.kind(cut) != :slice { return false }
  [bound] = tree.children(cut) else return false
  rest = tree.text(cut).strip_prefix(":") else {
    // [-0:] takes them all.
    return is_negation(tree, bound) and is_count(tree, tree.part(bound, :value), least: 1)
  }

  not rest.trim_start().starts_with(":") and is_count(tree, bound, least: 0)
}

fn is_negation(tree: Tree, id: Id) -> Bool {
  tree.kind(id) == :operation and tree.name(id) == "USub"
}

// Recognizes a whole number, or a variable that isn't plainly set to something else.
fn is_count(tree: Tree, id: Id, least: Int) -> Bool {
  var whole = id, value = id
  while tree.kind(whole) == :attribute { whole = tree.part(whole, :value) }
  while tree.definition(value) is some(earlier) and earlier < value { value = earlier }
  if tree.kind(value) == :constant { return tree.name(value).to_int() is some(n) and n >= least }
  tree.kind(whole) == :load
    and not (is_negation(tree, value) and tree.kind(tree.part(value, :value)) == :constant)
}

// Nothing says that the script's own comparisons agree with each other, so those may have to be
// made just as `sorted` makes them.
fn has_own_order(tree: Tree, done: Effects) -> Bool {
  comparisons = tree.methods_named("__lt__") + tree.methods_named("__gt__")
  comparisons.any(method => done.covers(method))
    or done.regions.flat_map(region => tree.all(region, :load)).any(name => {
      made = tree.definition(name) else name
      tree.path_up(made).any(id => tree.called_name(id) == "functools.cmp_to_key")
        or comparisons.any(method => tree.parent(method) == made)
    })
}

pub fn is_ranking(tree: Tree, use: Use) -> Bool {
  use.purpose is :ranking | :extreme and tree.kind(use.node) == :subscript
}

// Returns the edits that let a sort which isn't merged start again.
pub fn retrying(tree: Tree, use: Use) -> List<Edit> {
  if not is_ranking(tree, use) { return [] }
  [edits.before(tree, use.node, "_py_sorted.retrying(lambda: "), edits.after(tree, use.node, ")")]
}

// Returns the edits for a sort in a function whose call is left as it is, if it can be streamed.
// The function may have other callers, so only the log's stand-in gets the new sort, and a slice,
// which would mean something else for their values, rules it out.
pub fn in_function(tree: Tree, use: Use) -> List<Edit>? {
  if not is_ranking(tree, use) { return none }
  is_awkward = tree.path_up(use.name)
    .any(id => lists.is_echoed(tree, id) or (id > use.node and tree.kind(id) == :subscript))
  if is_awkward { return none }
  sorting = tree.part(use.node, :value)
  choice =
    edits.replacing(tree, tree.part(sorting, :callee), "_py_sorted.given({tree.name(use.name)})")
  retrying(tree, use) + [choice] + use.edits
}
