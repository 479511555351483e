// Follows objects from one variable to another, so that a change made through any of an object's
// names counts as a change to it.
//
// A holder's depth is the number of collections between it and the object. If `r` is the object,
// `[r]` has depth 1. The order of the statements is ignored, which errs on the side of sharing.
part exposure

import ./effects { effect_of_call }
import ./library { Behavior }
import ./objects { Objects }
import ./python
import ./tree { Id, Tree, Var }

pub type Holder =
  | variable(Var)
  | loop_item(Id)    // A for loop's variable, inside that loop. Scripts reuse such names freely.
  | returned_by(Id)  // A function, a `yield` or a method's call.
  // These are categories of object, so that the same search finds which variables may hold one.
  | iterator
  | defaultdict
  | collection
  | parsed        // JSON or a command line, any part of which may be a collection.
  | instance      // Of one of the script's own classes.
  | fields        // A dataclass or the like, which has no methods.
  | unrecognized  // Whatever unrecognized code returns or can reach.

pub fn Holder.is_category(self) -> Bool {
  self is not :variable(_) | :loop_item(_) | :returned_by(_)
}

// A value that's made by taking items out of a holder `down` times, and wrapping them `up` times.
// If it `is_copy`, the first wrapping is of the category that the items were last taken from.
// A guess is one of several ways to read some code. It's cause to wait or to check, but not to
// refuse.
pub data Share {
  holder: Holder,
  down: Size = 0,
  up: Size = 0,
  is_copy: Bool = false,
  is_guess: Bool = false,
}

// A place in the script that may pass a value to a holder.
pub data Transfer { at: Id, to: Holder, from: Share }

pub fn items(shares: [Share]) -> List<Share> {
  shares.map(share => if share.up > 0 {
    Share { ..share, up: share.up - 1, is_copy: share.is_copy and share.up > 1 }
  } else {
    Share { ..share, down: share.down + 1 }
  })
}

fn wrapped(shares: [Share]) -> List<Share> {
  shares.map(share => Share { ..share, up: share.up + 1 })
}

fn copied(shares: [Share]) -> List<Share> {
  shares.map(share => if share.up > 0 {
    share
  } else {
    Share { ..share, down: share.down + 1, up: 1, is_copy: true }
  })
}

fn guessed(shares: [Share]) -> List<Share> {
  shares.map(share => Share { ..share, is_guess: true })
}

fn only(holder: Holder) -> List<Share> { [Share { holder }] }
fn collected(shares: [Share]) -> List<Share> { wrapped(shares) + only(:collection) }
fn streamed(shares: [Share]) -> List<Share> { wrapped(shares) + only(:iterator) }

pub fn holder_of(tree: Tree, name: Id) -> Holder {
  variable = tree.variable(name)
  for outer in tree.path_up(name) {
    around = tree.parent(outer)
    if tree.kind(around) != :for_loop or tree.role(outer) != :body { continue }
    if tree.variables[variable].bindings.filter(id => tree.contains(around, id)) is [binding]
        and tree.contains(tree.part(around, :target), binding) {
      return :loop_item(binding)
    }
  }

  :variable(variable)
}

// Returns what an expression's value may have in common with other values.
pub fn shares(tree: Tree, id: Id) -> List<Share> {
  if tree.library_name(id) is some(name) {
    if name == "sys.argv" { return shares_of_module(tree, id) + only(:collection) }
    if library.is_known(name) { return shares_of_module(tree, id) }

    return if name == "sys.stdin" { only(:iterator) } else { only(:unrecognized) }
  }

  match tree.kind(id) {
    :load | :store => only(holder_of(tree, id))
    :attribute | :store_part | :starred => items(shares_of(tree, id, :value))
    :subscript if tree.kind(tree.part(id, :key)) == :slice => copied(shares_of(tree, id, :value))
    :subscript => items(shares_of(tree, id, :value))
    :logic | :named_value => shares_of(tree, id, :value)
    :choice => shares_of(tree, id, :body) + shares_of(tree, id, :orelse)
    :operation if tree.name(id) is "Add" | "Mult" | "Sub" | "BitOr" | "BitAnd" | "BitXor" =>
      copied(shares_of(tree, id, :value))
    :tuple => wrapped(shares_of(tree, id, :value))
    :list | :set | :list_comprehension | :set_comprehension =>
      collected(shares_of(tree, id, :value))
    :dict | :dict_comprehension =>
      collected(shares_of(tree, id, :value) + items(shares_of(tree, id, :iterable)))
    :generator => streamed(shares_of(tree, id, :value))
    :call if library.called(tree, id) is :method(_, _) =>
      shares_of_call(tree, id) + only(:returned_by(id))
    :call => shares_of_call(tree, id)
    :yield_value => only(:returned_by(id))
    :other if tree.is_await(id) => shares_of(tree, id, :value)
    else => []
  }
}

fn shares_of(tree: Tree, id: Id, role: python.Role) -> List<Share> {
  tree.children_as(id, role).flat_map(child => shares(tree, child))
}

// A value such as sys.argv is a part of its module's variable.
fn shares_of_module(tree: Tree, attribute: Id) -> List<Share> {
  only(holder_of(tree, tree.all(tree.region(attribute), :load)[0]))
}

// Returns the shares of all that's passed to a call, by position or by name.
pub fn shares_of_arguments(tree: Tree, call: Id) -> List<Share> {
  shares_of(tree, call, :argument) + shares_of_keywords(tree, call)
}

fn shares_of_keywords(tree: Tree, call: Id) -> List<Share> {
  tree.children_as(call, :other).flat_map(keyword => {
    given = shares_of(tree, keyword, :value)
    if tree.name(keyword) == "" { items(given) } else { given }
  })
}

// Returns the values that a dict takes from an argument, which may be a mapping or hold pairs.
fn entries(tree: Tree, id: Id) -> List<Share> {
  given = items(shares(tree, id))
  if is_mapping(tree, id) { given } else { given + guessed(items(given)) }
}

fn is_mapping(tree: Tree, id: Id) -> Bool {
  if tree.kind(id) != :load {
    return tree.kind(id) is :dict | :dict_comprehension
      or library.makes_dict(tree.called_name(id))
      or tree.called_name(id) == "collections.Counter"
  }

  tree.variables[tree.variable(id)].bindings.all(binding => {
    if tree.assigned(tree.parent(binding)) is none { return false }
    value = tree.part(tree.parent(binding), :value)
    tree.kind(value) != :load and is_mapping(tree, value)
  })
}

// Recognizes the likes of `zip(a, b)`, `d.items()` and a list that's written out.
fn is_sequence(tree: Tree, id: Id) -> Bool {
  if is_mapping(tree, id) { return false }
  if tree.kind(id) != :call {
    return tree.is_comprehension(id) or tree.kind(id) is :list | :tuple
  }

  library.called(tree, id) is :function(:copies | :streams | :zips | :maps) | :method(:pairs, _)
}

fn shares_of_call(tree: Tree, call: Id) -> List<Share> {
  name = tree.called_word(call)
  match library.called(tree, call) {
    :function(:splits) | :method(:splits, _) => only(:collection)
    :function(_) | :method(_, _) if library.is_parsing(tree, call) => only(:parsed)
    :function(behavior) => shares_of_function(tree, call, behavior)
    :method(behavior, receiver) => match behavior {
      _ if library.is_class(tree, receiver) and behavior is :picks | :pairs =>
        at_any_depth(shares_of_arguments(tree, call))
      :rearranges if name == "popitem" => wrapped(items(shares(tree, receiver)))
      :picks | :stores | :rearranges =>
        items(shares(tree, receiver)) + shares_of_default(tree, call)
      :copies if name == "copy" => copied(shares(tree, receiver)) + only(:collection)
      :copies => collected(items(shares(tree, receiver) + shares_of(tree, call, :argument)))
      :pairs => collected(wrapped(items(shares(tree, receiver))))
      :reads if name == "readlines" => only(:collection)
      :opens => only(:iterator)
      else => []
    }
    :own(function) => only(:returned_by(function))
    :record_class => wrapped(shares_of_arguments(tree, call)) + only(:fields)
    :unknown if tree.called_name(call) == "vars" =>
      only(:unrecognized) + shares_of_arguments(tree, call)
    :unknown => only(:unrecognized) + if names_class(tree, call) { only(:instance) } else { [] }
  }
}

// Returns what a function may make of its arguments, where it isn't followed in detail.
fn at_any_depth(given: [Share]) -> List<Share> {
  inside = items(given)
  guessed(
    items(inside)
      + inside
      + wrapped(items(inside))
      + wrapped(inside)
      + wrapped(wrapped(inside))
      + wrapped(given)
  )
}

// Recognizes `Settings(…)` and `Settings.load(…)`.
fn names_class(tree: Tree, call: Id) -> Bool {
  name = tree.receiver(call) else tree.part(call, :callee)
  tree.definition(name) is some(found) and tree.kind(found) == :class
}

// The second argument of get, pop or setdefault.
fn shares_of_default(tree: Tree, call: Id) -> List<Share> {
  if tree.children_as(call, :argument) is [_, default] { shares(tree, default) } else { [] }
}

fn shares_of_function(tree: Tree, call: Id, behavior: Behavior) -> List<Share> {
  name = tree.called_name(call)
  var inside = shares_of_keywords(tree, call)
  for position, argument in tree.children_as(call, :argument) {
    if behavior == :fills and position == 0 { continue }
    given = shares(tree, argument)
    inside.append(
      if library.makes_dict(name) {
        if is_sequence(tree, argument) { items(items(given)) } else { entries(tree, argument) }
      } else if tree.kind(argument) == :starred and behavior == :picks {
        given + guessed(items(given))
      } else if library.is_iterated(tree, argument) {
        items(given)
      } else {
        given
      }
    )
  }

  match behavior {
    // An `itemgetter` may pick several items, and an `attrgetter` may go several levels down.
    :picks if name == "" => inside + at_any_depth(shares_of_arguments(tree, call))
    :picks => inside
    :copies => collected(inside)
    :streams => streamed(inside)
    :zips => streamed(wrapped(inside))
    :maps => streamed(shares_of_callback(tree, call, inside))
    :parses => streamed(only(:collection))
    :opens => only(:iterator)
    :fills => collected(shares_of_callback(tree, call, []) + inside) + only(:defaultdict)
    :reduces if name == "sum" and has_start(tree, call) => copied(inside)
    :reduces if name is "statistics.median_high" | "statistics.median_low" => inside
    else => []
  }
}

// Without a start such as `[]`, a sum is a number.
fn has_start(tree: Tree, sum: Id) -> Bool {
  tree.children(sum) is [_, _, start] and tree.kind(start) != :constant
}

fn shares_of_callback(tree: Tree, call: Id, given: [Share]) -> List<Share> {
  library.callbacks(tree, call).flat_map(callback => match library.callee(tree, callback) {
    :function(_) if tree.library_name(callback) == "json.loads" => only(:parsed)
    :own(function) => only(:returned_by(function))
    :function(:computes | :reduces) => []
    :function(:splits) | :method(:splits, _) => only(:collection)
    :function(:copies) if tree.library_name(callback) is some(name) and library.makes_dict(name) =>
      collected(items(given) + guessed(items(items(given))))
    :function(:copies) => collected(items(given))
    :method(_, receiver) if not library.is_class(tree, receiver) => items(shares(tree, receiver))
    else => items(given) + at_any_depth(given)
  })
}

// Returns every way in which the script passes an object from one holder to another.
pub fn all_transfers(tree: Tree) -> List<Transfer> {
  var finder = Finder { tree }
  for id in 0..tree.nodes.size { finder.visit(id) }
  finder.add_stores()
  finder.transfers
}

type Finder { tree: read Tree, transfers: List<Transfer> = [], stores: List<Store> = [] }

data Store { at: Id, places: List<Share>, value: List<Share> }

fn Finder.add(edit self, at: Id, to: Holder, value: [Share]) {
  for from in value { @transfers.push(Transfer { at, to, from }) }
}

fn Finder.visit(edit self, id: Id) {
  tree = @tree
  match tree.kind(id) {
    :assign | :named_value | :with_item => for target in tree.children_as(id, :target) {
      @assign(target, shares_of(tree, id, :value))
    }
    :update => {
      value = tree.part(id, :value)
      added = if tree.name(id) == "BitOr" {
        entries(tree, value)
      } else {
        items(shares(tree, value))
      }

      @assign(tree.part(id, :target), wrapped(added))
    }
    :for_loop | :clause => @assign(tree.part(id, :target), items(shares_of(tree, id, :iterable)))
    :parameter => @assign(id, shares_of(tree, id, :value) + shares_from_callers(tree, id))
    :lambda => @add(id, :returned_by(id), shares_of(tree, id, :body))
    :return_statement =>
      @add(id, :returned_by(tree.function_around(id)), shares_of(tree, id, :value))
    :yield_value => {
      value = shares_of(tree, id, :value)
      yielded = if tree.is_yield_from(id) { items(value) } else { value }
      @add(id, :returned_by(tree.function_around(id)), streamed(yielded))
    }
    :call => @visit_call(id)
    :match_statement => for case in tree.cases(id) {
      @capture(tree.part(case, :pattern), shares_of(tree, id, :value))
    }
    else => {}
  }
}

// The patterns inside a pattern match either its value or that value's items.
fn Finder.capture(edit self, pattern: Id, value: [Share]) {
  for part in @tree.children(pattern) {
    if @tree.kind(part) == :store {
      @assign(part, value)
    } else {
      @capture(part, Set.of(value + items(value)).keys())
    }
  }
}

// A method or a decorated function is called in ways that aren't followed, and a default such as
// `[]` is kept from one call to the next.
fn shares_from_callers(tree: Tree, parameter: Id) -> List<Share> {
  function = tree.parent(parameter)
  is_followed =
    tree.kind(tree.parent(function)) != :class and tree.child(function, :decorator) is none
  is_kept = shares_of(tree, parameter, :value).any(share => share.holder == :collection)
  if is_followed and not is_kept { [] } else { only(:unrecognized) }
}

fn Finder.assign(edit self, target: Id, value: [Share]) {
  tree = @tree
  match tree.kind(target) {
    :tuple | :list => for part in tree.children(target) { @assign(part, items(value)) }
    :starred => @assign(tree.part(target, :value), collected(value))
    :store_part if tree.child(target, :key) is some(key) and tree.kind(key) == :slice =>
      @store(tree.part(target, :value), items(value))
    :store_part => @store(tree.part(target, :value), value)
    else => {
      @add(target, :loop_item(target), if loop_of(tree, target) is none { [] } else { value })
      if outlives_its_loop(tree, target) { @add(target, :variable(tree.variable(target)), value) }
    }
  }
}

// Returns the for loop whose variable a name is.
fn loop_of(tree: Tree, target: Id) -> Id? {
  var outer = target
  while tree.role(outer) == :value { outer = tree.parent(outer) }
  if tree.role(outer) == :target and tree.kind(tree.parent(outer)) == :for_loop {
    tree.parent(outer)
  } else {
    none
  }
}

fn outlives_its_loop(tree: Tree, target: Id) -> Bool {
  around = loop_of(tree, target) else return true
  variable = tree.variable(target)
  tree.later_read(variable, around) is not none
    or tree.variables[variable].bindings.count(id => tree.contains(around, id)) > 1
    or tree.child(around, :orelse) is not none
}

fn Finder.store(edit self, container: Id, value: [Share]) {
  if not value.is_empty() {
    @stores.push(Store { at: container, places: shares(@tree, container), value })
  }
}

// What's stored in an object is in it under all its names, including those that it had earlier.
fn Finder.add_stores(edit self) {
  var sources = Map<Holder, List<Share>>()
  for transfer in @transfers { sources.get_or_insert(transfer.to, []).push(transfer.from) }
  for Store { at, places, value } in copy @stores {
    var pending = places.filter(share => share.up == 0)
    var seen = Set<(Holder, Bool)>()
    while pending.pop() is some(place) {
      if place.holder.is_category() or not seen.add((place.holder, place.is_guess)) { continue }
      @add(at, place.holder, value.map(from => Share {
        ..from,
        up: from.up + place.down + 1,
        is_guess: from.is_guess or place.is_guess,
      }))

      for source in sources.get(place.holder) else continue {
        if source.up <= place.down {
          pending.push(Share {
            holder: source.holder,
            down: source.down + place.down - source.up,
            is_guess: source.is_guess or place.is_guess,
          })
        }
      }
    }
  }
}

fn Finder.visit_call(edit self, call: Id) {
  tree = @tree
  arguments = tree.children_as(call, :argument)
  match library.called(tree, call) {
    :method(:stores, receiver) => if arguments.last() is some(last) {
      @store(receiver, shares(tree, last))
    }
    :method(:stores_items, receiver) => {
      is_update = tree.called_word(call) == "update"
      added = arguments.flat_map(id => if is_update {
        entries(tree, id)
      } else {
        items(shares(tree, id))
      })

      @store(receiver, added + shares_of_keywords(tree, call))
    }
    :own(function) => @pass_arguments(call, function)
    :function(_) => @pass_items(call, shares_of(tree, call, :argument))
    :method(:rearranges, receiver) => @pass_items(call, shares(tree, receiver))
    else => {}
  }
}

// A library's function calls its callbacks with the items that it's given.
fn Finder.pass_items(edit self, call: Id, given: [Share]) {
  tree = @tree
  for callback in library.callbacks(tree, call) {
    :own(function) = library.callee(tree, callback) else continue
    for parameter in tree.children_as(function, :argument) {
      @add(call, :variable(tree.variable(parameter)), items(given))
    }
  }
}

fn Finder.pass_arguments(edit self, call: Id, function: Id) {
  tree = @tree
  arguments = tree.children_as(call, :argument)
  is_spread = arguments.any(id => tree.kind(id) == :starred) or tree.keyword(call, "") is not none
  for position, parameter in tree.children(function).filter(id => tree.kind(id) == :parameter) {
    value = if tree.nodes[parameter].detail == "*" {
      wrapped(shares_of_arguments(tree, call))
    } else if is_spread {
      shares_of_arguments(tree, call)
    } else if tree.keyword(call, tree.name(parameter)) is some(named) {
      shares(tree, named)
    } else if tree.role(parameter) == :argument and arguments.get(position) is some(argument) {
      shares(tree, argument)
    } else {
      []
    }

    @add(call, :variable(tree.variable(parameter)), value)
  }
}

// Where objects of some category may be. A holder has a bit for each depth at which it may have
// one.
pub type Whereabouts { depths: Map<Holder, u64>, has_copies: Bool = true }

pub fn Whereabouts.of(transfers: [Transfer], holder: Holder) -> Whereabouts {
  own = if holder == :parsed { u64.max_value() } else { 1 }
  spread(Whereabouts { depths: Map.of_pairs([(holder, own)]) }, transfers)
}

// Finds the very objects that some holders have at a depth, and not their parts or their copies.
pub fn Whereabouts.exactly(transfers: [Transfer], holders: [Holder], depth: Size) -> Whereabouts {
  spread(
    Whereabouts { depths: Map.of(holders, holder => (holder, u64(1) << depth)), has_copies: false },
    transfers,
  )
}

fn spread(take start: Whereabouts, transfers: [Transfer]) -> Whereabouts {
  var found = start, has_grown = true
  while has_grown {
    has_grown = false
    for transfer in transfers {
      known = found.depths.get(transfer.to) else 0
      depths = known | found.depths_in(transfer.from)
      if depths == known { continue }
      found.depths[transfer.to] = depths
      has_grown = true
    }
  }

  found
}

fn Whereabouts.depths_in(self, share: Share) -> u64 {
  depths = @depths.get(share.holder) else return 0

  // A copy has the categories that the original has, at the same depths.
  skipped = if share.is_copy and @has_copies { 1 } else { 0 }
  (down, up) = (share.down - skipped, share.up - skipped)
  if down < 64 and up < 64 { (depths >> down) <<% up } else { 0 }
}

pub fn Whereabouts.may_be(self, value: [Share]) -> Bool {
  value.any(share => (@depths_in(share) & 1) == 1)
}

pub fn Whereabouts.may_hold(self, value: [Share]) -> Bool {
  value.any(share => @depths_in(share) != 0)
}

// Whether a part of an object counts as the object.
pub type Parts =
  | included
  | until_stored  // A record's fields are nearly always numbers or text, which can't be changed.

// The holders that may reach some objects, and how deep those lie in each.
pub type Reach { depths: Map<Holder, Int>, parts: Parts, follows_guesses: Bool }

pub fn Reach.of(
  transfers: [Transfer],
  holders: [Holder],
  parts: Parts,
  depth: Int = 0,
  follows_guesses: Bool = true,
) -> Reach {
  depths = Map.of(holders, holder => (holder, depth))
  var reach = Reach { depths, parts, follows_guesses }, has_grown = true
  while has_grown {
    has_grown = false
    for transfer in transfers {
      found = reach.depth(transfer.from) else continue
      if reach.depths.get(transfer.to) is some(known) and known <= found { continue }
      reach.depths[transfer.to] = found
      has_grown = true
    }
  }

  reach
}

fn Reach.depth(self, share: Share) -> Int? {
  if share.is_guess and not @follows_guesses { return none }
  left = (try @depths.get(share.holder)) - share.down
  if left >= 0 { return left + share.up }
  match @parts {
    :included => share.up
    :until_stored => if share.up == 0 { 0 } else { none }
  }
}

pub fn Reach.may_be(self, value: [Share]) -> Bool { value.any(share => @depth(share) == 0) }

pub fn Reach.may_hold(self, value: [Share]) -> Bool {
  value.any(share => @depth(share) is not none)
}

// Returns some holders and all those that they may have taken something from.
pub fn origins(transfers: [Transfer], holders: [Holder]) -> List<Holder> {
  var found = Set.of(holders), has_grown = true
  while has_grown {
    has_grown = false
    for transfer in transfers {
      if transfer.from.holder.is_category() and transfer.from.holder != :unrecognized { continue }
      if found.has(transfer.to) and found.add(transfer.from.holder) { has_grown = true }
    }
  }

  found.keys()
}
