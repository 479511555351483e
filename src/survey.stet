// Finds a script's log and every use of its records, and checks that the script can do without the
// list.
import ./block { Block, Step }
import ./effects { Script }
import ./enclosing
import ./lists { Lists }
import ./loading { Load }
import ./obstacles { Obstacle, obstacle }
import ./settings
import ./sharing
import ./trail { Trail }
import ./tree { Id, Tree }
import ./uses { Use }

pub data Survey {
  block: Block,
  load: Load,
  lists: Lists,
  trail: Trail,
  // A use comes after those inside it, and otherwise they're in the script's order.
  uses: List<Use>,
}

pub data NoLog {}

// The names that the rewrite adds, apart from those that it picks to suit the script.
pub const reserved = "_Calculation _Filter _Frozen _Guard _Listlike _Log _Owned _Pass _Uncaught _Watch _atexit _collections _contextlib _contextvars _count _guard _item _itertools _log _math _os _pass _py _py_gc _py_key _py_local _py_part _py_sorted _py_stat _py_types _py_value _py_whole _queue _recall _split_lines _sys _threading _weakref"

// `held` has the steps whose filters are known to need their lists, and why.
pub fn Survey.of(script: Script, held: Map<Size, Obstacle> = Map()) -> Survey {
  tree = script.tree
  check_names(tree)
  (outermost, load, scans) = busiest_load(script) else {
    check_hidden_loads(script)
    fail NoLog {}
  }

  load.check(script, outermost)
  first = load.filling.step + 1
  var block = outermost.entering_calls(script, first, only_gates: true)
  while block.entering_branch(script, Lists.find(script, block, load).names(tree)) is some(inner) {
    block = inner.entering_calls(script, first, only_gates: true)
  }

  block = block.entering_calls(script, first)
  lists = Lists.streamable(script, block, load, held) catch problem {
    if scans == 0 { check_hidden_loads(script) }  // This list may only be a function's result.
    fail problem
  }

  trail = Trail.of(script, lists.variables())
  survey = Survey { uses: lists.scans(script, block), block, load, lists, trail }
  survey.check_records(script)
  survey.check_settings(script)
  survey
}

fn check_names(tree: Tree) {
  for id, node in tree.nodes {
    is_dynamic = tree.called_name(id) is "eval" | "exec" | "globals" | "locals"
      or (tree.called_name(id) == "vars" and tree.child(id, :argument) is none)
      or (node.kind == :import_name and node.name == "*")
    if is_dynamic {
      fail obstacle(
        tree,
        id,
        "{tree.quote(if node.kind == :call { id } else { node.parent })} can use or set any variable",
      )
    }
  }

  for variable in tree.variables {
    if reserved.words().has(variable.name) {
      fail obstacle(
        tree,
        (variable.bindings + variable.reads)[0],
        "the rewrite needs the name `{variable.name}` for itself",
      )
    }
  }
}

fn check_hidden_loads(script: Script) {
  for assignment in script.tree.all(script.tree.region(0), :assign) {
    if loading.hidden_load(script, assignment) is some(problem) { fail problem }
  }
}

// A script may load small tables too. The log is the list that's scanned most.
pub fn busiest_load(script: Script) -> (Block, Load, Int)? {
  all = loads(script)
  try all.min_by(load => -load.2)
}

// Returns each load with its block, and the number of scans of its list.
pub fn loads(script: Script) -> List<(Block, Load, Int)> {
  tree = script.tree
  var all = List<(Block, Load, Int)>(), blocks = Map<Id, Block>(), starts = Set<Id>()
  for statement in tree.all(tree.region(0), :assign) {
    start = block.start_of(tree, statement)
    if tree.kind(tree.parent(statement)) == :class or not starts.add(start) { continue }

    own = copy blocks.get_or_insert_by(start, () => Block.around(script, statement))
    wider = enclosing.outermost_try(tree, statement).map(
      outer => blocks
        .get_or_insert_by(block.start_of(tree, outer), () => Block.around(script, outer))
        .entering(script, statement)
    )

    for step in own.steps {
      (steps, found) = load_with_its_scans(script, own, wider, step.statement) else continue
      scans = Lists.find(script, steps, found)
        .reads(tree, steps)
        .count(name => uses.use_of(script, name) is not none)
      all.push((steps, found, scans))
    }
  }

  all
}

// `wider` is the block around any harmless `try` that the assignment is in.
fn load_with_its_scans(
  script: Script,
  own: Block,
  wider: Block?,
  assignment: Id,
) -> (Block, Load)? {
  found = loading.load_from(script, own, assignment)
  around = wider else return found
  if found is some((steps, load))
      and Lists.find(script, steps, load)
        .names(script.tree)
        .all(name => steps.step_at(name) is not none) {
    return found
  }

  loading.load_from(script, around, assignment) else found
}

// Returns the steps that are run again for each reading of the log.
pub fn Survey.loading_steps(self) -> List<Size> { @load.steps + @lists.conversions }

// Returns every name that those steps read, themselves or in the functions that they call. Besides
// the load's inputs, that's its readers, its own values and what its conversions need.
pub fn Survey.names_read_again(self, tree: Tree) -> List<Id> {
  @loading_steps()
    .flat_map(
      step => tree.inputs(@block.steps[step].region) + @block.steps[step].effects.called_inputs
    )
    .filter(name => tree.variable(name) != @load.filling.list)
}

// Returns the lines inside a step that a calculation leaves out if it repeats the step: those that
// fill a filter, and those that only print where no handler could tell.
pub fn Survey.idle_parts(self, script: Script, position: Size) -> List<Id> {
  tree = script.tree
  whole = @block.steps[position]
  var idle = List<Id>()
  for at in @block.start(position)..position {
    Step { statement, region, effects, branches } = @block.steps[at]
    only_prints = tree.kind(statement) == :expression_statement
      and effects.others.all(other => other.1 == :acts)
      and effects.changes.is_empty()
      and tree.bound_in(region).is_empty()
      and not branches[whole.branches.size..].any(branch => block.may_catch(tree, branch.owner))
    if only_prints or @lists.filters.any(filter => filter.filling.step == at) {
      idle.push(statement)
    }
  }

  idle
}

fn Survey.check_settings(self, script: Script) {
  steps = @block.steps
  last = @uses.filter_map(use => @block.step_at(use.name)).max() else return
  for at in @loading_steps().filter(step => step < last) {
    if settings.changed_setting(script, steps[at].effects, steps[at + 1..last + 1])
        is some(problem) {
      fail problem
    }
  }
}

// Each pass reads new copies of the records, so they can't be changed or told apart by identity.
fn Survey.check_records(self, script: Script) {
  tree = script.tree
  list = @load.filling.binding
  if script.objects.iterators.may_hold(sharing.shares(tree, list)) {
    fail obstacle(tree, list, "each record has an iterator in it, so make that a list")
  }

  for change in @trail.plain_changes(script) {
    if not @is_only_loading(tree, change.at) {
      reason = "{tree.quote(change.at)} may change a record, which is only possible while it's being loaded"
      fail obstacle(tree, change.at, reason)
    }
  }

  for id, node in tree.nodes {
    is_identity = node.kind == :compare and node.name.contains("Is")
    if not is_identity and tree.called_name(id) != "id" { continue }
    compared = tree.children(id).count(part => @trail.plain.may_be(sharing.shares(tree, part)))
    if compared >= if is_identity { 2 } else { 1 } {
      fail obstacle(
        tree,
        id,
        "{tree.quote(id)} tells records apart by identity, but each pass has its own copies",
      )
    }
  }
}

pub fn Survey.is_only_loading(self, tree: Tree, id: Id) -> Bool {
  steps = @loading_steps()
  var is_run = false
  for position, step in @block.steps {
    if not step.effects.covers(id) or tree.kind(step.statement) == :function { continue }
    if not steps.has(position) { return false }
    is_run = true
  }

  is_run
}
