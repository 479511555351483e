// Finds out what a piece of a script does besides working out a value.
import ./changes { Change, all_changes }
import ./library
import ./objects { Objects }
import ./settings { Settings }
import ./sharing { Exposure, Transfer, Holder, Reach, Share, Whereabouts }
import ./streams
import ./tree { Id, Region, Tree, Var }

pub type Script {
  pub readonly tree: Tree,
  pub readonly transfers: List<Transfer>,
  pub readonly objects: Objects,
  pub readonly exposure: Exposure,
  pub readonly changes: List<Change>,
  pub readonly settings: Settings,
  implicit_methods: List<Id>,
}

pub fn Script.new(take tree: Tree) -> Script {
  transfers = sharing.all_transfers(tree)
  objects = Objects.of(transfers)
  exposure = Exposure.of(tree, transfers, objects)
  Script {
    changes: all_changes(tree, objects, exposure),
    settings: Settings.of(tree),
    implicit_methods: tree.all(tree.region(0), :function).filter(id => is_implicit(tree, id)),
    tree,
    transfers,
    objects,
    exposure,
  }
}

// Says whether a call is handed a name's collection, or one that's inside it.
pub fn Script.is_given(self, call: Id, name: Id) -> Bool {
  given = sharing.given_to(@tree, call).filter(share => @objects.collections.may_be([share]))
  Reach.of(@transfers, [sharing.holder_of(@tree, name)], :included).may_be(given)
}

// Says whether some code gives a name's value to unrecognized code, in a form that can be changed.
pub fn Script.hands_over(self, code: Effects, name: Id) -> Bool {
  var given = List<Share>()
  for region in code.regions {
    for id in region.first..region.after {
      given.append(sharing.given_away_at(@tree, @objects, id))
    }
  }

  given.retain(share => @objects.may_hold_changeable([share]))
  Reach.of(@transfers, [sharing.holder_of(@tree, name)], :included).may_hold(given)
}

pub fn Script.may_be_iterator(self, id: Id) -> Bool {
  @objects.iterators.may_be(sharing.shares(@tree, id))
}

pub fn Script.may_be_unrecognized(self, id: Id) -> Bool {
  @objects.unrecognized.may_be(sharing.shares(@tree, id))
}

// Says whether an object may be given away as a dict's key, or to one of the script's operators.
pub fn Script.may_give_away_unseen(self) -> Bool {
  @exposure.has_dataclass_keys
    or @implicit_methods.any(method => @tree.children_as(method, :argument).size > 1)
}

// Says whether it would show if a scan ran some code for itself: the scan's result would hold its
// own copy of a collection that the code makes, and that's changed outside the scan. The scan gives
// the variables in `restarted` new values before it reads them.
pub fn Script.would_show_copy(
  self,
  code: Effects,
  scan: Id,
  result: [Share],
  restarted: [Holder],
) -> Bool {
  made = @transfers.filter(transfer => code.covers(transfer.at) and not restarted.has(transfer.to))
  if not made.any(transfer => @objects.makes_collection([transfer.from])) { return false }
  transfers = made + @transfers.filter(transfer => not transfer.from.holder.is_category())
  [Holder.collection, Holder.parsed].any(category => {
    copies = Whereabouts.of(transfers, category)
    copies.may_hold(result.filter(share => share.holder != category))
      and @changes.any(
        change => not @tree.contains(scan, change.at) and copies.may_be(change.object)
      )
  })
}

pub type Effect = reads_file | acts | unknown

fn Script.effect_at(self, id: Id) -> Effect? {
  tree = @tree
  match tree.kind(id) {
    :call => effect_of_call(tree, @objects, id)
    :match_statement | :case | :other => :unknown
    :import_name if not library.is_known_module(tree.nodes[id].detail) => :unknown
    :function if tree.children_as(id, :decorator).any(each => tree.text(each) != "property") =>
      :unknown
    :load | :attribute if tree.library_name(id) == "sys.stdin" => :acts
    else => none
  }
}

pub fn effect_of_call(tree: Tree, objects: Objects, call: Id) -> Effect? {
  callee = library.called(tree, call)
  if callee is :function(:opens) | :method(:opens, _) {
    return if library.opens_to_read(tree, call) { :reads_file } else { :acts }
  }

  if is_unknown(tree, objects, callee) { return :unknown }
  if callee is :function(:acts) | :method(:acts, _) { return :acts }
  if callee is :method(:reads, _) { return :reads_file }
  if callee is :own(_) { return none }
  for callback in library.callbacks(tree, call) {
    called_back = library.callee(tree, callback)
    if is_unknown(tree, objects, called_back) { return :unknown }
    match called_back {
      :function(:acts | :opens) | :method(:acts | :opens | :reads, _) => return :acts
      :method(:stores | :stores_items | :rearranges, _) => return :unknown
      else => {}
    }
  }

  none
}

// A method's name only says what it does if its receiver is an ordinary value.
fn is_unknown(tree: Tree, objects: Objects, callee: library.Callee) -> Bool {
  :method(_, receiver) = callee else return callee == :unknown
  objects.unrecognized.may_be(sharing.shares(tree, receiver))
}

// What some regions do, along with the script's functions that they call.
pub data Effects {
  regions: List<Region>,
  functions: List<Id>,
  others: List<(Id, Effect)> = [],
  changes: List<Change> = [],    // These are only the changes to objects that existed before.
  called_inputs: List<Id> = [],  // The names that the called functions read.
}

// The regions make the objects in `owned` themselves, so they're free to change them. The calls and
// the other effects in `skipped` are left out.
pub fn Script.effects(
  self,
  regions: [Region],
  owned: [Var] = [],
  skipped: [Region] = [],
) -> Effects {
  tree = @tree
  called = @called_functions(regions, skipped)
  var effects = Effects { regions: regions + called, functions: called.map(region => region.first) }
  for function in called { effects.called_inputs.append(tree.inputs(function)) }

  for region in effects.regions {
    for id in region.first..region.after {
      if skipped.any(part => part.has(id)) { continue }
      if @effect_at(id) is some(effect) { effects.others.push((id, effect)) }
      if @leaves(id, region) { effects.others.push((id, :acts)) }
    }
  }

  inputs = regions.flat_map(region => tree.inputs(region)) + effects.called_inputs
  var outer =
    inputs.filter(id => not owned.has(tree.variable(id))).map(id => sharing.holder_of(tree, id))
  outer.push(:unrecognized)
  existing = Reach.of(@transfers.filter(transfer => effects.covers(transfer.at)), outer, :included)
  effects.changes =
    @changes.filter(change => effects.covers(change.at) and existing.may_be(change.object))
  effects
}

// Returns what may be done to objects once a region has run, whether or not that's in its block.
// `whole` is the effects of the whole script.
pub fn Script.effects_after(self, whole: Effects, region: Region) -> Effects {
  function = @tree.function_around(region.first)
  next_call = if function == 0 {
    List<Change>()
  } else {
    @effects([@tree.region(function)]).changes
  }

  Effects {
    regions: [],
    functions: [],
    others: whole.others.filter(other => may_follow(@tree, other.0, region)),
    changes: @changes.filter(change => may_follow(@tree, change.at, region)) + next_call,
  }
}

fn may_follow(tree: Tree, id: Id, region: Region) -> Bool {
  id >= region.after or tree.path_up(id).any(outer => match tree.kind(outer) {
    :function | :lambda => not tree.contains(outer, region.first)
    :for_loop | :while_loop => outer < region.first and tree.contains(outer, region.first)
    else => false
  })
}

pub fn Effects.covers(self, id: Id) -> Bool { @regions.any(region => region.has(id)) }

pub fn Script.may_run(self, outer: Id, inner: Id) -> Bool {
  @effects([@tree.region(outer)]).covers(inner)
}

fn Script.called_functions(self, regions: [Region], skipped: [Region]) -> List<Region> {
  var found = List<Region>(), pending = copy regions
  while pending.pop() is some(region) {
    for id in region.first..region.after {
      if skipped.any(part => part.has(id)) { continue }
      for function in @functions_run_by(id) {
        if regions.any(given => given.has(function)) or found.has(@tree.region(function)) {
          continue
        }

        found.push(@tree.region(function))
        pending.push(@tree.region(function))
      }
    }
  }

  found
}

fn Script.functions_run_by(self, id: Id) -> List<Id> {
  tree = @tree
  if tree.kind(id) is not :load | :attribute | :store_part { return [] }
  if tree.kind(id) == :load and library.callee(tree, id) is :own(function) { return [function] }
  @implicit_methods.filter(method => match tree.name(method) {
    "__getattr__" | "__getattribute__" | "__setattr__" => tree.kind(id) != :load
      and @objects.instances.may_be(sharing.shares(tree, tree.part(id, :value)))
    name if name.starts_with("__") => tree.kind(tree.parent(id)) != :attribute
      and @objects.instances.may_hold(sharing.shares(tree, id))
    name => tree.kind(id) != :load and tree.name(id) == name
  })
}

// Says whether a method can run with no call in sight, as a property or an operator does.
fn is_implicit(tree: Tree, function: Id) -> Bool {
  name = tree.name(function)
  tree.kind(tree.parent(function)) == :class
    and (tree.child(function, :decorator) is not none
      or (name.starts_with("__") and name.ends_with("__") and name != "__init__"))
}

// Says whether a node hands control to code outside its region.
pub fn Script.leaves(self, id: Id, region: Region) -> Bool {
  match @tree.kind(id) {
    :return_statement | :yield_value => not region.has(@tree.function_around(id))
    :jump => not @tree.path_up(id).any(inner => {
      outer = @tree.parent(inner)
      region.has(outer)
        and @tree.kind(outer) is :for_loop | :while_loop
        and @tree.role(inner) == :body
    })
    else => false
  }
}

// Says whether it would show if an expression were run twice, or only in part.
pub fn Script.has_effects(self, id: Id) -> Bool {
  region = @tree.region(id)
  @first_effect(@effects([region])) is not none or not @tree.bound_in(region).is_empty()
}

// Describes the first thing that stops the code from being run at another time, or twice.
pub fn Script.first_effect(self, effects: Effects, may_read_files: Bool = false) -> Text? {
  for (id, effect) in effects.others {
    if effect != :reads_file or not may_read_files {
      return "{@tree.quote(id)} on line {@tree.line(id)} has effects that aren't recognized"
    }
  }

  change = try effects.changes.first()
  verb = match change.manner {
    :writes => "changes an object that other code can see"
    :extends => "may change an object that other code can see"
    :looks_up => "may add a key to a defaultdict"
    :consumes => "may use up an iterator"
  }

  "{@tree.quote(change.at)} on line {@tree.line(change.at)} {verb}"
}

// What it takes to tell whether other code may change the value that a name reads.
pub type Watch {
  variable: Var,
  aliases: Reach,
  is_changed_from_afar: Bool,  // Whether a function or a generator of the script's changes it.
  is_exposed: Bool,
  may_be_handed_back: Bool,  // Whether it, or a part of it, may come back from unrecognized code.
}

// An unknown module's values are among those that unrecognized code can reach.
fn is_unknown_import(tree: Tree, name: Id) -> Bool {
  var at = name
  while tree.library_name(at) is some(dotted) {
    if library.is_known(dotted) { return false }
    if tree.kind(tree.parent(at)) != :attribute { return true }
    at = tree.parent(at)
  }

  false
}

// Names with the same answer here have the same Watch.
pub fn Script.watch_key(self, name: Id) -> (Holder, Bool) {
  (sharing.holder_of(@tree, name), is_unknown_import(@tree, name))
}

// What the variable is given in `skipped` isn't the value that's watched.
pub fn Script.watch(self, name: Id, skipped: Region? = none) -> Watch {
  tree = @tree
  variable = tree.variable(name)
  holder = sharing.holder_of(tree, name)
  var origins = if skipped is some(region) {
    sharing.origins(@transfers.filter(transfer => not region.has(transfer.at)), [holder])
  } else {
    sharing.origins(@transfers, [holder])
  }

  if is_unknown_import(tree, name) { origins.push(:unrecognized) }
  aliases = Reach.of(@transfers, origins, :included)

  scope = tree.variables[variable].scope
  places = tree.variables[variable].bindings
    + @changes.filter(change => aliases.may_be(change.object)).map(change => change.at)
  is_changed_from_afar =
    places.any(id => tree.function_around(id) != scope or streams.is_kept_for_later(tree, id))

  may_be_handed_back = @exposure.may_hold_handed_back(@objects, holder)

  // Unrecognized code can change what it was given, and can call the script's functions.
  is_exposed = origins.has(:unrecognized)
    or is_changed_from_afar
    or aliases.may_hold(@exposure.given_away)
    or (may_be_handed_back and @may_change_handed_back(origins, scope))
  Watch { variable, aliases, is_changed_from_afar, is_exposed, may_be_handed_back }
}

// Says whether unrecognized code may change a value that it wasn't seen to be given: either it gave
// that value in answer to a lookup, or it may run a function that changes what it hands back.
fn Script.may_change_handed_back(self, origins: [Holder], scope: Id) -> Bool {
  lookups = origins.filter(holder => holder is :returned_by(_)).map(holder => Share { holder })
  @exposure.handed_back.may_be(lookups)
    or @changes.any(
      change => change.may_be_handed_back and @tree.function_around(change.at) != scope
    )
}

// Returns the places in some code that set the watched variable or change its object.
pub fn Watch.visible_changes(self, tree: Tree, effects: Effects) -> List<Id> {
  tree.variables[@variable].bindings.filter(
    id => effects.covers(id) and not effects.functions.has(id)
  ) + effects.changes.filter(change => @aliases.may_be(change.object)).map(change => change.at)
}

pub fn Watch.possible_changes(self, tree: Tree, effects: Effects) -> List<Id> {
  var places = @visible_changes(tree, effects)
  if @is_exposed { places.append(effects.unknown_code()) }

  for change in effects.changes {
    // An iterator runs its code when it's used.
    if @is_changed_from_afar and change.manner == :consumes { places.push(change.at) }
    if @may_be_handed_back and change.may_be_handed_back and change.manner == :writes {
      places.push(change.at)
    }
  }

  places
}

pub fn Effects.unknown_code(self) -> List<Id> {
  @others.filter(other => other.1 == :unknown).map(other => other.0)
}
