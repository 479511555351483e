// Finds the steps that each reading of the log has to repeat.
//
// The search starts at the step that fills the list. It goes up, through the steps that name its
// readers, to the one that opens the file. That shows whether the list is a load, and where that
// begins. Then it takes in the steps that it passed over, if they may make a difference to the
// records. Those still run in their own places, but each reading makes a file, a reader and a
// header of its own. So what a line does to the script's has to be done to those too.
part of loading

// What these say of a file or a reader doesn't move it on, or give a way to.
const descriptions = "closed dialect encoding errors line_num mode name tell"

// Whether the steps found so far give a reader its value. One that's only opened in a branch may
// have been opened above that too.
type Opening = not_yet | in_a_branch | surely

type Search {
  script: read Script,
  block: read Block,
  load: Load,
  openings: Map<Var, Opening> = Map(),
}

// Returns none unless the list comes from a file that's opened in the block.
fn with_its_steps(
  script: Script,
  block: Block,
  take loader: Loader?,
  take filling: Filling,
) -> Load? {
  start = filling.step
  var search = Search { script, block, load: Load { loader, filling, steps: [], readers: [] } }
  search.add_above(start)
  while search.next_above() is some(step) { search.add_above(step) }
  if not search.has_reached_file() { return none }
  search.add_other_readers()
  while search.next_between() is some(step) { search.add_between(step) }
  search.load
}

// Returns the next step up that names a reader with no value yet, or sets one that may have none.
fn Search.next_above(self) -> Size? {
  tree = @script.tree
  Size(try @block.steps[..@load.steps[0]].find_last_where(step => {
    names = tree.all(step.region, :load) + tree.all(step.region, :store)
    names.any(id => @opening(tree.variable(id)) == :not_yet)
      or (tree.assigned(step.region.first) is some(reader) and @opening(reader) != :surely)
  }))
}

// A variable that isn't a reader needs no opening.
fn Search.opening(self, variable: Var) -> Opening { @openings.get(variable) else :surely }

fn Search.add_above(edit self, step: Size) {
  tree = @script.tree
  region = @block.steps[step].region
  @load.steps.insert(0, step)
  for reader in tree.bound_in(region).filter(variable => @opening(variable) != :surely) {
    @openings[reader] = if opens(tree, region.first, reader) { :surely } else { :in_a_branch }
  }

  for id in tree.inputs(region) {
    if @script.may_be_iterator(id) and tree.library_name(id) is none {
      @openings[tree.variable(id)] = :not_yet
      @load.readers.push_unique(tree.variable(id))
    }
  }
}

// Says whether a statement gives a reader a new value, unless it ends the script.
fn opens(tree: Tree, statement: Id, reader: Var) -> Bool {
  match tree.kind(statement) {
    :if_statement if tree.child(statement, :orelse) is none => false
    :if_statement | :try_statement => block.blocks_of(tree, statement)
      .all(inner => inner.any(id => opens(tree, id, reader) or block.is_ending(tree, id)))
    :with_statement =>
      tree.children_as(statement, :other).any(item => tree.bound_in(tree.region(item)).has(reader))
    else => tree.always_sets(statement, reader)
  }
}

fn Search.has_reached_file(self) -> Bool {
  @openings.all((_, opening) => opening != :not_yet)
    and @load.steps.any(
      step => @block.steps[step].effects.others.any(
        ((id, effect)) => effect == :reads_file or @script.tree.library_name(id) == "sys.stdin"
      )
    )
}

// Returns the first step that was passed over and may matter, whether or not it can be repeated.
fn Search.next_between(self) -> Size? {
  gaps = @load.gaps()
  Size(try gaps.first_where(gap => @moves_reader(gap) or @changes_value(gap)))
}

fn Search.add_between(edit self, step: Size) {
  @load.steps.insert(@load.steps.partition_point(each => each < step), step)
  @add_other_readers()
}

// A second reader, a list of readers or an `f.readline` is as good a way to the file as the first,
// and a `header.pop` has to be followed in the same way.
fn Search.add_other_readers(edit self) {
  tree = @script.tree
  for region in @load.preparation(@block) {
    takes_method = @attributes_taken(region).any(id => tree.name(id) != "fieldnames")
      or tree.all(region, :attribute).any(id => library.is_handed_on(tree, id))
    for name in tree.all(region, :store) {
      if not tree.is_local_to(tree.variable(name), region)
          and (takes_method or @script.objects.iterators.may_hold(sharing.shares(tree, name))) {
        @load.readers.push_unique(tree.variable(name))
      }
    }
  }
}

// Returns the readers' attributes that a region uses without calling them.
fn Search.attributes_taken(self, region: Region) -> List<Id> {
  tree = @script.tree
  tree.all(region, :load)
    .filter(name => @load.readers.has(tree.variable(name)) and not is_described(tree, name))
    .map(name => tree.parent(name))
    .filter(id => tree.kind(id) == :attribute and tree.role(id) != :callee)
}

// Recognizes the f of `f.name` or `os.fstat(f.fileno())`.
fn is_described(tree: Tree, name: Id) -> Bool {
  attribute = tree.parent(name)
  tree.kind(attribute) == :attribute
    and (descriptions.words().has(tree.name(attribute))
      or tree.called_name(tree.parent(tree.parent(attribute))) == "os.fstat")
}

// Says whether a step may use or replace a reader that the steps above it have made.
fn Search.moves_reader(self, gap: Size) -> Bool {
  tree = @script.tree
  Step { region, effects, .. } = @block.steps[gap]
  made = @load.preparation(@block)
    .filter(earlier => earlier.first < region.first)
    .flat_map(earlier => tree.bound_in(earlier))
  @load.readers
    .filter(reader => made.has(reader))
    .any(
      reader => uses_of(tree, reader).any(id => effects.covers(id))
        or may_use_unseen(tree, effects, reader)
    )
}

fn uses_of(tree: Tree, variable: Var) -> List<Id> {
  known = tree.variables[variable]
  known.bindings + known.reads.filter(name => not is_described(tree, name))
}

// Says whether some unrecognized code may run a function or a method that uses a variable by name.
fn may_use_unseen(tree: Tree, code: Effects, variable: Var) -> Bool {
  not code.unknown_code().is_empty() and uses_of(tree, variable).any(id => {
    function = tree.function_around(id)
    function != tree.variables[variable].scope and inlining.may_run_unseen(tree, function)
  })
}

// Returns the names whose values a reader may have, as it does its field names.
fn Search.values_of_readers(self) -> List<Id> {
  tree = @script.tree
  regions = @load.preparation(@block)
  taken = regions
    .filter(region => not @attributes_taken(region).is_empty())
    .flat_map(region => tree.all(region, :store))
  taken + regions.flat_map(region => tree.inputs(region)).filter(id => @load.is_value(tree, id))
}

// Says whether a step may change a value that the load needs, and that its own steps work on too.
// Any other is just an input, whose value the load keeps.
fn Search.changes_value(self, gap: Size) -> Bool {
  script = @script
  block = @block
  load = @load
  tree = script.tree
  code = block.steps[gap].effects
  filling = block.steps[load.filling.step]
  early = @values_of_readers()
  (early + tree.inputs(filling.region).filter(id => load.is_value(tree, id))).any(name => {
    watch = script.watch(name, skipped: filling.region)
    is_worked_on = load.steps.any(
      step => watch.visible_changes(tree, block.steps[step].effects)
        .any(at => step != load.filling.step or tree.kind(at) != :store)
    )
    is_exposed = early.has(name)
      and script.objects.may_hold_changeable(sharing.shares(tree, name))
      and (script.hands_over(code, name) or may_use_unseen(tree, code, tree.variable(name)))
    is_worked_on and (is_exposed or not watch.visible_changes(tree, code).is_empty())
  })
}
