// Finds the parts of a load that still hold the log in memory.
import ./block { Block }
import ./effects { Script }
import ./library
import ./loading { Load }
import ./obstacles { obstacle }
import ./tree { Id, Region, Tree }

// Fails if the load, whose code is in `regions`, takes in the whole log before it yields a record.
pub fn check_streams(script: Script, load: Load, regions: [Region]) {
  tree = script.tree
  for region in regions {
    calls = tree.all(region, :call)
    is_for_one_record = tree.kind(region.first) is :function | :lambda
      and not calls.any(call => library.is_opening(tree, call))
    for call in calls {
      callee = tree.part(call, :callee)
      is_whole = match library.called(tree, call) {
        :method(:reads, _) =>
          tree.name(callee) != "readline" and tree.child(call, :argument) is none
        :function(:copies) => not is_for_one_record
          and block.repeater(tree, call, region.first) is none
          and tree.children_as(call, :argument).any(id => is_from_file(script, id))
        else => false
      }

      if is_whole and not rewrites_end_of(tree, load, callee) {
        fail obstacle(tree, call, "{tree.quote(call)} takes in the whole log at once")
      }
    }
  }
}

// A list's closing bracket, or the name of the function that builds it, is replaced to stream it.
fn rewrites_end_of(tree: Tree, load: Load, id: Id) -> Bool {
  changes = load.filling.edits + (load.loader.map(loader => copy loader.edits) else [])
  changes.any(change => change.start < tree.nodes[id].end <= change.end)
}

// Returns the parts of the load that still collect what a file has in it.
pub fn held_lists(script: Script, block: Block, load: Load) -> List<Id> {
  tree = script.tree
  var held = List<Id>()
  for region in script.effects(load.regions(block)).regions {
    for id in region.first..region.after {
      if sources_of(tree, id, region).any(source => is_from_file(script, source))
          and not rewrites_end_of(tree, load, tree.child(id, :callee) else id) {
        held.push(id)
      }
    }
  }

  held
}

// Returns what's looped over to fill a list, if a node builds or lengthens one.
fn sources_of(tree: Tree, id: Id, region: Region) -> List<Id> {
  if tree.kind(id) == :list_comprehension {
    return tree.all_clauses(id).map(clause => tree.part(clause, :iterable))
  }

  if tree.kind(id) != :call { return [] }
  if library.called(tree, id) is :function(:copies) { return tree.children_as(id, :argument) }
  if not library.is_appending(tree, id) { return [] }
  [list, ..] = tree.all(tree.region(id), :load) else return []
  tree.path_up(id)
    .filter(outer => region.has(outer) and tree.kind(outer) == :for_loop)
    .filter(for_loop => not tree.is_set_since(for_loop, list))
    .map(for_loop => tree.part(for_loop, :iterable))
}

// An iterator that's made on the spot, from text or lists, is only over one record.
fn is_from_file(script: Script, id: Id) -> Bool {
  tree = script.tree
  if not script.may_be_iterator(id) { return false }
  if tree.kind(id) == :generator {
    return tree.all_clauses(id).any(clause => is_from_file(script, tree.part(clause, :iterable)))
  }

  is_wrapper = tree.kind(id) == :call
    and library.called(tree, id) is :function(:streams | :zips | :maps | :parses)
  not is_wrapper or tree.children_as(id, :argument).any(inner => is_from_file(script, inner))
}
