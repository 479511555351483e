// Finds the code that keeps whole records as a dict's values or a set's members.
import ./effects { Script }
import ./library
import ./survey { Survey }
import ./totals
import ./tree { Id, Region, Tree }
import ./uses { Use }
import ./whole { Records, Way, parts }

// A comprehension, a call or an assignment, and whether its records are all in lists of their own.
pub data Keeper { at: Id, is_in_lists: Bool }

fn keeper(at: Id, members: [Way]) -> Keeper? {
  if members.is_empty() { return none }
  Keeper { at, is_in_lists: members.all(way => way.has(whole.item)) }
}

pub fn in_scan(script: Script, records: Records, use: Use) -> List<Keeper> {
  tree = script.tree
  if use.purpose == :passed { return [] }
  var keepers = tree.path_up(use.name).filter_map(id => collector(tree, records, id))
  keepers.truncate(1)

  var regions = functions_run(script, use.node)
  if use.purpose == :for_loop { regions.insert(0, tree.region(use.node)) }
  keepers + regions.flat_map(region => stores(tree, records, region))
}

pub fn in_load(script: Script, records: Records, survey: Survey) -> List<Keeper> {
  tree = script.tree
  script.effects(survey.load.regions(survey.block)).regions.flat_map(region => {
    var keepers = stores(tree, records, region)
    for id in region.first..region.after {
      if collector(tree, records, id) is some(found) { keepers.push_unique(found) }
    }

    keepers
  })
}

// Unlike Script.effects, this follows a method of the script's own classes.
fn functions_run(script: Script, scan: Id) -> List<Region> {
  tree = script.tree
  var regions: List<Region> = [tree.region(scan)]
  loop {
    regions = script.effects(regions).regions
    [method, ..] = regions
        .flat_map(region => tree.all(region, :call))
        .flat_map(call => whole.functions_called(tree, call))
        .filter(function => not regions.any(region => region.has(function)))
      else return copy regions[1..]
    regions.push(tree.region(method))
  }
}

// Recognizes what makes a dict or a set of all that it loops over, or adds that to one.
fn collector(tree: Tree, records: Records, id: Id) -> Keeper? {
  is_collector = match tree.kind(id) {
    :dict_comprehension | :set_comprehension => true
    :set => not tree.all(tree.region(id), :starred).is_empty()
    :call if tree.called_word(id) == "update" =>
      return store(tree, records, id).map(found => found.0)
    :call => tree.child(id, :argument) is not none
      and tree.called_word(id) is "dict" | "OrderedDict" | "set" | "frozenset" | "union"
      and parts(records.ways_of(id, :argument)).size > 0
    else => false
  }

  if is_collector { keeper(id, parts(records.ways(id))) } else { none }
}

// Returns the stores in a loop or a function, apart from those in what's made for just one record.
fn stores(tree: Tree, records: Records, region: Region) -> List<Keeper> {
  var keepers = List<Keeper>()
  for id in region.first..region.after {
    (found, container) = store(tree, records, id) else continue
    round: Id = tree.path_up(id)
        .last_where(outer => region.has(outer) and tree.kind(outer) == :for_loop)
      else region.first
    is_record = not whole.itself(records.ways(container)).is_empty()
    if not is_record and not is_made_since(tree, round, container) { keepers.push(found) }
  }

  keepers
}

// Recognizes what adds records to a dict or a set, and returns that collection too.
fn store(tree: Tree, records: Records, id: Id) -> (Keeper, Id)? {
  match tree.kind(id) {
    :call => {
      :method(_, receiver) = library.called(tree, id) else return none
      is_counter =
        is_made_by(tree, receiver, made => tree.called_name(made) == "collections.Counter")
      members = match tree.called_word(id) {
        "add" | "setdefault" => records.ways(try tree.children_as(id, :argument).last())
        "update" if not is_counter =>
          merged(tree, receiver, records.ways_of(id, :argument)) + records.ways_of_keywords(id)
        else => []
      }

      (try keeper(id, members), receiver)
    }
    :update if tree.name(id) == "BitOr" => {
      target = tree.part(id, :target)
      (try keeper(id, merged(tree, target, records.ways_of(id, :value))), target)
    }
    :assign => {
      given = tree.part(id, :value)
      for target in tree.children_as(id, :target) {
        if assignment(tree, records, id, target, records.ways(given)) is some(found) {
          return found
        }
      }

      none
    }
    else => none
  }
}

// Returns what a collection gains from another. A record's fields, merged by key, are a record.
fn merged(tree: Tree, target: Id, given: [Way]) -> List<Way> {
  parts(given) + if is_looked_up(tree, target) { whole.itself(given) } else { [] }
}

fn assignment(
  tree: Tree,
  records: Records,
  statement: Id,
  target: Id,
  given: [Way],
) -> (Keeper, Id)? {
  match tree.kind(target) {
    :tuple => {
      for position, part in tree.children(target) {
        if assignment(tree, records, statement, part, parts(given, "{position}")) is some(found) {
          return found
        }
      }

      none
    }
    :store_part => {
      owner = tree.part(target, :value)
      is_by_key = if tree.child(target, :key) is none {
        is_looked_up(tree, owner)
      } else {
        not is_made_by(tree, owner, made => is_list(tree, made))
      }

      if is_by_key { (try keeper(statement, given), owner) } else { none }
    }
    :store if is_extension(tree, tree.part(statement, :value), target) =>
      (try keeper(statement, parts(given)), target)
    else => none
  }
}

// Recognizes the values in `x = x | …`, `x = {**x, …}` and `x = x.union(…)`.
fn is_extension(tree: Tree, value: Id, target: Id) -> Bool {
  is_union = tree.called_word(value) == "union"
  (is_union or tree.kind(value) is :dict | :set or tree.name(value) == "BitOr")
    and tree.all(tree.region(value), :load)
      .any(name => tree.variable(name) == tree.variable(target))
}

fn is_list(tree: Tree, id: Id) -> Bool {
  tree.kind(id) is :list | :list_comprehension
    or (tree.kind(id) == :operation and is_list(tree, tree.part(id, :value)))
}

// Says whether an object is one of many that are kept by key, so that its attributes are too.
fn is_looked_up(tree: Tree, object: Id) -> Bool {
  match tree.kind(object) {
    :subscript | :store_part => tree.child(object, :key) is not none
    :call => tree.called_word(object) is "get" | "setdefault"
    :load => tree.variables[tree.variable(object)].bindings.any(binding => {
      around = tree.parent(binding)
      sources = if tree.kind(binding) == :parameter {
        tree.all(tree.region(0), :call)
          .filter(call => whole.functions_called(tree, call).has(around))
          .flat_map(
            call => tree.children(tree.part(call, :callee))
              + tree.children_as(call, :argument).first_items(1)
          )
      } else {
        tree.children(around)
      }

      sources.any(
        id => tree.kind(id) == :store_part or (tree.kind(id) != :load and is_looked_up(tree, id))
      )
    })
    else => false
  }
}

// Says whether a name is only ever set to values that pass a test, and by itself.
fn is_made_by(tree: Tree, name: Id, test: fn(Id) -> Bool) -> Bool {
  tree.kind(name) is :load | :store
    and tree.variables[tree.variable(name)].bindings.all(binding => {
      around = tree.parent(binding)
      if tree.kind(around) == :update { return true }
      statement = if tree.kind(around) == :tuple { tree.parent(around) } else { around }
      totals.first_value(tree, statement, tree.variable(name)) is some(made) and test(made)
    })
}

fn is_made_since(tree: Tree, start: Id, container: Id) -> Bool {
  is_made_by(
    tree,
    container,
    made => tree.kind(made) is :dict | :set
      or tree.is_comprehension(made)
      or tree.called_name(made) is "dict" | "set",
  ) and tree.is_set_since(start, container)
}
