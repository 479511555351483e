// Finds out what a piece of a script does besides working out a value.
import ./library
import ./sharing { Flow, Holder, Reach, Share, Sort }
import ./tree { Id, Region, Tree, Var }

pub type Script {
  pub readonly tree: Tree,
  pub readonly flows: List<Flow>,
  pub readonly changes: List<Change> = [],
  // Any sum may depend on a setting such as Decimal's precision, without naming it.
  pub readonly has_hidden_settings: Bool,
  given_away: List<Share> = [],  // What's passed to unrecognized code.
  iterators: Sort,
  defaultdicts: Sort,
  collections: Sort,
  parsed: Sort,
  outside: Reach,
}

pub type Manner =
  | writes
  | extends  // An update such as `+=`, of a value that's more likely a number than a collection.
  | looks_up
  | consumes

// A place where an object may be changed.
pub data Change { at: Id, manner: Manner, subject: Id, object: List<Share> }

fn Change.of(tree: Tree, at: Id, manner: Manner, subject: Id) -> Change {
  Change { at, manner, subject, object: sharing.shares(tree, subject) }
}

pub fn Script.new(take tree: Tree) -> Script {
  flows = sharing.all_flows(tree)
  var script = Script {
    iterators: Sort.of(flows, :iterator),
    defaultdicts: Sort.of(flows, :defaultdict),
    collections: Sort.of(flows, :collection),
    parsed: Sort.of(flows, :parsed),
    outside: Reach.of(flows, [:outside], :included),
    has_hidden_settings: tree.nodes.any(
      node => node.name is "getcontext" | "localcontext" | "setcontext" | "setlocale" | "tzset"
    ),
    tree,
    flows,
  }

  for id in 1..script.tree.nodes.size {
    if script.change_at(id) is some(change) { script.changes.push(change) }
    if script.tree.kind(id) == :call and script.effect_of_call(id) == :unknown {
      script.given_away.append(sharing.shares_of_arguments(script.tree, id))
      callee = script.tree.part(id, :callee)
      if script.tree.kind(callee) == :attribute {
        script.given_away.append(sharing.shares(script.tree, callee + 1))
      }
    }

    // A method such as `xs.append` that's handed on can be called from anywhere.
    if script.tree.kind(id) == :attribute
        and script.tree.role(id) != :callee
        and library.callee(script.tree, id)
          is :method(:stores | :stores_items | :rearranges, receiver) {
      script.given_away.append(sharing.shares(script.tree, receiver))
    }

    if script.is_consumed(id) {
      script.changes.push(Change.of(script.tree, id, :consumes, id))
    }
  }

  script
}

pub fn Script.may_be_iterator(self, id: Id) -> Bool { @iterators.may_be(sharing.shares(@tree, id)) }

// Looping over an iterator uses it up, and unrecognized code may have returned one.
fn Script.is_consumed(self, id: Id) -> Bool {
  library.is_iterated(@tree, id)
    and (@may_be_iterator(id)
      or (@tree.kind(id) == :load and @outside.may_be(sharing.shares(@tree, id))))
}

fn Script.change_at(self, id: Id) -> Change? {
  tree = @tree
  match tree.kind(id) {
    :store_part => Change.of(tree, id, :writes, tree.part(id, :value))
    :update => Change.of(tree, id, try @manner_of_update(id), tree.part(id, :target))
    :subscript => {
      change = Change.of(tree, id, :looks_up, tree.part(id, :value))
      if @defaultdicts.may_be(change.object) { change } else { none }
    }
    :call => match library.called(tree, id) {
      :method(:stores | :stores_items | :rearranges, receiver) =>
        Change.of(tree, id, :writes, receiver)
      :method(:reads, receiver) if @may_be_iterator(receiver) =>
        Change.of(tree, id, :consumes, receiver)
      else => none
    }
    else => none
  }
}

// Returns none if an update such as `+=` can only make a new value.
fn Script.manner_of_update(self, update: Id) -> Manner? {
  tree = @tree
  (target, value) = (tree.part(update, :target), tree.part(update, :value))
  object = sharing.shares(tree, target)
  if @outside.may_be(object) { return :writes }
  may_repeat_items = tree.name(update) == "Mult" and tree.name(value).to_int() is not none
  if tree.kind(value) == :constant and not may_repeat_items { return none }

  // A field may only seem to be a collection because the one beside it is.
  whole = sharing.shares(tree, value).filter(share => share.down <= share.up)
  if @collections.may_be(if tree.kind(target) == :store { object + whole } else { whole }) {
    return :writes
  }

  if @may_be_collection(object) { :extends } else { none }
}

pub fn Script.may_be_collection(self, value: [Share]) -> Bool {
  @collections.may_be(value) or @parsed.may_be(value)
}

pub type Effect = reads_file | acts | unknown

fn Script.effect_at(self, id: Id) -> Effect? {
  tree = @tree
  match tree.kind(id) {
    :call => @effect_of_call(id)
    :other => :unknown
    :import_name if not library.is_known_module(tree.nodes[id].origin) => :unknown
    :function if tree.child(id, :decorator) is not none => :unknown
    :load | :attribute if tree.library_name(id) == "sys.stdin" => :acts
    else => none
  }
}

fn Script.effect_of_call(self, call: Id) -> Effect? {
  tree = @tree
  callee = library.called(tree, call)
  if callee is :function(:opens) | :method(:opens, _) {
    return if library.opens_to_read(tree, call) { :reads_file } else { :acts }
  }

  if @is_unknown(callee) { return :unknown }
  if callee is :function(:acts) | :method(:acts, _) { return :acts }
  if callee is :method(:reads, _) { return :reads_file }
  if callee is :own(_) { return none }
  for callback in library.callbacks(tree, call) {
    called_back = library.callee(tree, callback)
    if @is_unknown(called_back) { return :unknown }
    match called_back {
      :function(:acts | :opens) | :method(:acts | :opens | :reads, _) => return :acts
      :method(:stores | :stores_items | :rearranges, _) => return :unknown
      else => {}
    }
  }

  none
}

// A method's name only says what it does if its receiver is an ordinary value.
fn Script.is_unknown(self, callee: library.Callee) -> Bool {
  if callee is :method(_, receiver) {
    @outside.may_be(sharing.shares(@tree, receiver))
  } else {
    callee == :unknown
  }
}

// What some regions do, along with the script's functions that they call.
pub data Effects {
  regions: List<Region>,
  functions: List<Id>,
  others: List<(Id, Effect)> = [],
  changes: List<Change> = [],    // These are only the changes to objects that existed before.
  called_inputs: List<Id> = [],  // The names that the called functions read.
}

// The regions make the objects in `owned` themselves, so they're free to change them. The calls and
// the other effects in `skipped` are left out.
pub fn Script.effects(
  self,
  regions: [Region],
  owned: [Var] = [],
  skipped: [Region] = [],
) -> Effects {
  tree = @tree
  called = @called_functions(regions, skipped)
  var effects = Effects { regions: regions + called, functions: called.map(region => region.first) }
  for function in called { effects.called_inputs.append(tree.inputs(function)) }

  for region in effects.regions {
    for id in region.first..region.after {
      if skipped.any(part => part.has(id)) { continue }
      if @effect_at(id) is some(effect) { effects.others.push((id, effect)) }
      if @leaves(id, region) { effects.others.push((id, :acts)) }
    }
  }

  inputs = regions.flat_map(region => tree.inputs(region)) + effects.called_inputs
  var outer =
    inputs.filter(id => not owned.has(tree.variable(id))).map(id => sharing.holder_of(tree, id))
  outer.push(:outside)
  existing = Reach.of(@flows.filter(flow => effects.covers(flow.at)), outer, :included)
  effects.changes =
    @changes.filter(change => effects.covers(change.at) and existing.may_be(change.object))
  effects
}

pub fn Effects.covers(self, id: Id) -> Bool { @regions.any(region => region.has(id)) }

pub fn Script.may_run(self, outer: Id, inner: Id) -> Bool {
  @effects([@tree.region(outer)]).covers(inner)
}

fn Script.called_functions(self, regions: [Region], skipped: [Region]) -> List<Region> {
  var found = List<Region>(), pending = copy regions
  while pending.pop() is some(region) {
    for name in @tree.all(region, :load) {
      :own(function) = library.callee(@tree, name) else continue
      if regions.any(given => given.has(function)) or skipped.any(part => part.has(name)) {
        continue
      }

      if found.has(@tree.region(function)) { continue }
      found.push(@tree.region(function))
      pending.push(@tree.region(function))
    }
  }

  found
}

// Says whether a node hands control to code outside its region.
pub fn Script.leaves(self, id: Id, region: Region) -> Bool {
  match @tree.kind(id) {
    :return_statement | :yield_value => not region.has(sharing.function_around(@tree, id))
    :jump => not @tree.path_up(id).any(inner => {
      outer = @tree.parent(inner)
      region.has(outer)
        and @tree.kind(outer) is :for_loop | :while_loop
        and @tree.role(inner) == :body
    })
    else => false
  }
}

// Describes the first thing that stops the code from being run at another time, or twice.
pub fn Script.first_effect(self, effects: Effects, may_read_files: Bool = false) -> Text? {
  for (id, effect) in effects.others {
    if effect != :reads_file or not may_read_files {
      return "{@tree.quote(id)} on line {@tree.line(id)} has effects that aren't recognized"
    }
  }

  change = try effects.changes.first()
  verb = match change.manner {
    :writes => "changes an object that other code can see"
    :extends => "may change an object that other code can see"
    :looks_up => "may add a key to a defaultdict"
    :consumes => "may use up an iterator"
  }

  "{@tree.quote(change.at)} on line {@tree.line(change.at)} {verb}"
}

// What it takes to tell whether other code may change the value that a name reads.
pub type Watch { variable: Var, aliases: Reach, pub readonly is_exposed: Bool }

// An unknown module's values are among those that unrecognized code can reach.
fn is_unknown_import(tree: Tree, name: Id) -> Bool {
  var at = name
  while tree.library_name(at) is some(dotted) {
    if library.is_known(dotted) { return false }
    if tree.kind(tree.parent(at)) != :attribute { return true }
    at = tree.parent(at)
  }

  false
}

// Names with the same answer here have the same Watch.
pub fn Script.watch_key(self, name: Id) -> (Holder, Bool) {
  (sharing.holder_of(@tree, name), is_unknown_import(@tree, name))
}

pub fn Script.watch(self, name: Id) -> Watch {
  tree = @tree
  variable = tree.variable(name)
  var origins = sharing.origins(@flows, sharing.holder_of(tree, name))
  if is_unknown_import(tree, name) { origins.push(:outside) }
  aliases = Reach.of(@flows, origins, :included)

  // Unrecognized code can change what it was given, and can call the script's functions.
  scope = tree.variables[variable].scope
  is_exposed = origins.has(:outside)
    or tree.variables[variable].bindings.any(id => sharing.function_around(tree, id) != scope)
    or @changes.any(
      change => aliases.may_be(change.object) and sharing.function_around(tree, change.at) != scope
    )
    or aliases.may_hold(@given_away)
  Watch { variable, aliases, is_exposed }
}

// Returns the places in some code that set the watched variable or change its object.
pub fn Watch.visible_changes(self, tree: Tree, effects: Effects) -> List<Id> {
  tree.variables[@variable].bindings.filter(
    id => effects.covers(id) and not effects.functions.has(id)
  ) + effects.changes.filter(change => @aliases.may_be(change.object)).map(change => change.at)
}

pub fn Watch.possible_changes(self, tree: Tree, effects: Effects) -> List<Id> {
  @visible_changes(tree, effects) + if @is_exposed { effects.unknown_code() } else { [] }
}

pub fn Effects.unknown_code(self) -> List<Id> {
  @others.filter(other => other.1 == :unknown).map(other => other.0)
}
