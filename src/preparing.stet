// Finds the lines between a log's opening and its load that each reading has to repeat.
//
// Those lines still run in their own places, but each reading makes a file, a reader and a header
// of its own. So what a line does to the script's has to be done to those too.
part of loading

// What these say of a file or a reader doesn't move it on, or give a way to.
const descriptions = "closed dialect encoding errors line_num mode name tell"

// Returns the regions of the steps that come before the list is filled.
fn Load.preparation(self, block: Block) -> List<Region> {
  @regions(block).first_items(@steps.size - 1)
}

fn Load.prepared(self, tree: Tree, block: Block) -> List<Var> {
  @preparation(block).flat_map(region => tree.bound_in(region))
}

// Returns the other steps that come between the load's own.
fn Load.gaps(self) -> List<Size> {
  var gaps = List<Size>()
  for step in @steps[0]..@filling.step {
    if not @steps.has(step) { gaps.push(step) }
  }

  gaps
}

// Adds each step that may make a difference to the records, whether or not it can be repeated.
fn Load.complete(edit self, script: Script, block: Block) {
  loop {
    for region in @preparation(block) { @add_readers(script, region) }
    step = copy @gaps()
        .first_where(gap => @moves_reader(script, block, gap) or @changes_value(script, block, gap))
      else return
    @steps.insert(@steps.partition_point(each => each < step), step)
  }
}

// A second reader, a list of readers or an `f.readline` is as good a way to the file as the first,
// and a `header.pop` has to be followed in the same way.
fn Load.add_readers(edit self, script: Script, region: Region) {
  tree = script.tree
  takes_method = @attributes_taken(tree, region).any(id => tree.name(id) != "fieldnames")
    or tree.all(region, :attribute).any(id => library.is_handed_on(tree, id))
  for name in tree.all(region, :store) {
    if not tree.is_local_to(tree.variable(name), region)
        and (takes_method or script.objects.iterators.may_hold(sharing.shares(tree, name))) {
      @readers.push_unique(tree.variable(name))
    }
  }
}

// Returns the readers' attributes that a region uses without calling them.
fn Load.attributes_taken(self, tree: Tree, region: Region) -> List<Id> {
  tree.all(region, :load)
    .filter(name => @readers.has(tree.variable(name)) and not is_described(tree, name))
    .map(name => tree.parent(name))
    .filter(id => tree.kind(id) == :attribute and tree.role(id) != :callee)
}

// Recognizes the f of `f.name` or `os.fstat(f.fileno())`.
fn is_described(tree: Tree, name: Id) -> Bool {
  attribute = tree.parent(name)
  tree.kind(attribute) == :attribute
    and (descriptions.words().has(tree.name(attribute))
      or tree.called_name(tree.parent(tree.parent(attribute))) == "os.fstat")
}

// Says whether a step may use or replace a reader that the steps above it have made.
fn Load.moves_reader(self, script: Script, block: Block, gap: Size) -> Bool {
  tree = script.tree
  Step { region, effects, .. } = block.steps[gap]
  made = @preparation(block)
    .filter(earlier => earlier.first < region.first)
    .flat_map(earlier => tree.bound_in(earlier))
  @readers
    .filter(reader => made.has(reader))
    .any(
      reader => uses_of(tree, reader).any(id => effects.covers(id))
        or may_use_unseen(tree, effects, reader)
    )
}

fn uses_of(tree: Tree, variable: Var) -> List<Id> {
  known = tree.variables[variable]
  known.bindings + known.reads.filter(name => not is_described(tree, name))
}

// Says whether some unrecognized code may run a function or a method that uses a variable by name.
fn may_use_unseen(tree: Tree, code: Effects, variable: Var) -> Bool {
  not code.unknown_code().is_empty() and uses_of(tree, variable).any(id => {
    function = tree.function_around(id)
    function != tree.variables[variable].scope and inlining.may_run_unseen(tree, function)
  })
}

// Returns the names that some of the load's steps read, apart from the readers and the list.
fn Load.values_read(self, tree: Tree, regions: [Region]) -> List<Id> {
  regions
    .flat_map(region => tree.inputs(region))
    .filter(
      id => tree.variable(id) != @filling.list
        and not @readers.has(tree.variable(id))
        and tree.library_name(id) is none
    )
}

// Returns the names whose values a reader may have, as it does its field names.
fn Load.values_of_readers(self, tree: Tree, block: Block) -> List<Id> {
  regions = @preparation(block)
  taken = regions
    .filter(region => not @attributes_taken(tree, region).is_empty())
    .flat_map(region => tree.all(region, :store))
  taken + @values_read(tree, regions)
}

// Says whether a step may change a value that the load needs, and that its own steps work on too.
// Any other is just an input, whose value the load keeps.
fn Load.changes_value(self, script: Script, block: Block, gap: Size) -> Bool {
  tree = script.tree
  code = block.steps[gap].effects
  filling = block.steps[@filling.step]
  early = @values_of_readers(tree, block)
  (early + @values_read(tree, [filling.region])).any(name => {
    watch = script.watch(name, skipped: filling.region)
    is_worked_on = @steps.any(
      step => watch.visible_changes(tree, block.steps[step].effects)
        .any(at => step != @filling.step or tree.kind(at) != :store)
    )
    is_exposed = early.has(name)
      and script.objects.may_hold_changeable(sharing.shares(tree, name))
      and (script.hands_over(code, name) or may_use_unseen(tree, code, tree.variable(name)))
    is_worked_on and (is_exposed or not watch.visible_changes(tree, code).is_empty())
  })
}

// Unrecognized code can't be repeated. But if only the last step needs what it may have changed,
// that step can be given a copy of the script's own value. This returns those variables.
pub fn Load.copied(self, script: Script, block: Block) -> List<Var> {
  tree = script.tree
  prepared = @prepared(tree, block)
  names = @values_read(tree, [block.steps[@filling.step].region]).filter(
    name => prepared.has(tree.variable(name))
      and script.objects.may_hold_changeable(sharing.shares(tree, name))
      and @gaps().any(
        gap => not script.watch(name).possible_changes(tree, block.steps[gap].effects).is_empty()
          or may_use_unseen(tree, block.steps[gap].effects, tree.variable(name))
      )
  )
  Set.of(names.map(name => tree.variable(name))).keys()
}

// Returns what running the load again does that the script could see. A step may change what the
// steps above it made, unless that's done as the records are read: the script's own reader is left
// unread, so its own objects would miss the change.
fn Load.repeated_effects(self, script: Script, block: Block) -> Effects {
  tree = script.tree
  (regions, skipped) = (@regions(block), @final_handlers(script, block))
  owned = @readers + [@filling.list]
  inputs = @inputs(tree, block).map(id => tree.variable(id))
  made = @prepared(tree, block).filter(variable => not inputs.has(variable))
  to_others = script.effects(regions, owned + made, skipped).changes
  reading = @steps.filter(
    step => step == @filling.step
      or tree.bound_in(block.steps[step].region).any(variable => @readers.has(variable))
  )

  var done = script.effects(regions, owned, skipped)
  done.changes.retain(
    change => to_others.has(change)
      or reading.any(step => block.steps[step].effects.covers(change.at))
  )
  done
}

// A function reads the script's own variables, and wouldn't see a reading's.
fn Load.check_calls(self, tree: Tree, block: Block, called_inputs: [Id]) {
  prepared = @prepared(tree, block)
  for name in called_inputs.filter(id => prepared.has(tree.variable(id))) {
    step = block.steps[
      @steps.first_where(at => at != @filling.step and block.steps[at].effects.covers(name))
        else continue
    ]
    fail obstacle(
      tree,
      step.statement,
      "{tree.quote(step.statement)} uses {tree.quote_name(name)} by name, but each pass has its own, so pass it in as an argument",
    )
  }
}

// If the records hold the header itself, each reading's have their own, and would miss a change to
// the script's.
fn Load.check_shared_values(self, script: Script, block: Block) {
  tree = script.tree
  later = block.steps[@filling.step + 1..].flat_map(step => copy step.effects.changes)
  for variable in @prepared(tree, block).filter(each => not @readers.has(each)) {
    holders = [Holder.variable(variable)]
    records = [Share { holder: :variable(@filling.list) }]
    if not Whereabouts.exactly(script.transfers, holders, depth: 0).may_hold(records) { continue }
    aliases = Reach.of(
      script.transfers.filter(transfer => transfer.to != records[0].holder),
      holders,
      :included,
    )
    change = later.first_where(each => each.manner == :writes and aliases.may_be(each.object))
      else continue
    fail obstacle(
      tree,
      change.at,
      "{tree.quote(change.at)} may change {tree.quote_variable(variable)}, which is a part of the records",
    )
  }
}
