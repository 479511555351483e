// The row of statements in which the log is loaded and scanned.
import ./effects { Effects, Script, Watch }
import ./enclosing
import ./library
import ./python { Role }
import ./tree { Id, Region, Tree }

// A statement, or just the first line of a `with open(…)`, an `if` or a `try`, whose statements are
// steps too.
pub data Step { statement: Id, region: Region, effects: Effects, branches: List<Branch> = [] }

// A block that a step is in, and that may not be run or not be finished. A step's outermost is
// first.
pub data Branch { owner: Id, region: Region, is_gate: Bool }

// Returns the branches of a step that some other code isn't in.
pub fn Step.branches_without(self, id: Id) -> List<Branch> {
  @branches.filter(branch => not branch.region.has(id))
}

pub fn Step.may_be_caught(self, tree: Tree) -> Bool {
  @branches.any(branch => may_catch(tree, branch.owner))
}

pub type Block { pub readonly steps: List<Step> }

pub fn is_with_open(tree: Tree, id: Id) -> Bool {
  tree.kind(id) == :with_statement
    and tree.children_as(id, :other).all(item => library.is_opening(tree, tree.part(item, :value)))
}

// Says whether an error inside a statement may go no further. Any `with` but a file's may swallow
// one.
pub fn may_catch(tree: Tree, id: Id) -> Bool {
  tree.kind(id) == :try_statement
    or (tree.kind(id) == :with_statement and not is_with_open(tree, id))
}

// Says whether a statement exits, raises or returns. `callers` are the functions that led to it.
pub fn is_ending(tree: Tree, statement: Id, callers: [Id] = []) -> Bool {
  match tree.kind(statement) {
    :return_statement => true
    :raise => not tree.is_assert(statement)
    :if_statement => ends_by_leaving(tree, statement, :body, callers)
      and ends_by_leaving(tree, statement, :orelse, callers)
    :expression_statement => never_returns(tree, tree.part(statement, :value), callers)
    else => false
  }
}

// Says whether the last statement of a block is such an ending.
pub fn ends_by_leaving(tree: Tree, outer: Id, branch: Role, callers: [Id] = []) -> Bool {
  tree.children_as(outer, branch).last() is some(last) and is_ending(tree, last, callers)
}

// This is for a function, whose last `return` is often inside the `with open(…)` that it reads
// from. It asks `ends_by_leaving` of that block.
pub fn never_runs_off_end(tree: Tree, outer: Id) -> Bool {
  last: Id = tree.children_as(outer, :body).last() else return false
  if is_with_open(tree, last) {
    never_runs_off_end(tree, last)
  } else {
    ends_by_leaving(tree, outer, :body)
  }
}

fn never_returns(tree: Tree, call: Id, callers: [Id]) -> Bool {
  if tree.kind(call) != :call { return false }
  if library.called(tree, call) is :own(function) {
    region = tree.region(function)
    return not callers.has(function)
      and not tree.is_async(function)
      and (tree.all(region, :return_statement) + tree.all(region, :yield_value)).is_empty()
      and ends_by_leaving(tree, function, :body, callers + [function])
  }

  is_exit(tree, call)
}

// Recognizes a call of one of Python's own ways to exit.
pub fn is_exit(tree: Tree, call: Id) -> Bool {
  if tree.kind(call) != :call { return false }
  if tree.receiver(call) is some(receiver) and tree.definition(receiver) is some(made) {
    return tree.called_name(made) == "argparse.ArgumentParser"
      and tree.called_word(call) is "error" | "exit"
  }

  tree.called_name(call) is "sys.exit" | "exit" | "quit" | "os._exit"
}

// Returns the first statement of the block that a statement is a step of.
pub fn start_of(tree: Tree, statement: Id) -> Id {
  var outer = statement
  while is_with_open(tree, tree.parent(outer)) { outer = tree.parent(outer) }
  tree.children_as(tree.parent(outer), tree.role(outer))[0]
}

pub fn Block.around(script: Script, statement: Id) -> Block {
  tree = script.tree
  first = start_of(tree, statement)
  Block { steps: steps_of(script, tree.children_as(tree.parent(first), tree.role(first))) }
}

fn steps_of(script: Script, statements: [Id]) -> List<Step> {
  tree = script.tree
  statements.flat_map(id => {
    if not is_with_open(tree, id) { return [Step.of(script, id, tree.region(id))] }
    [header(script, id)] + steps_of(script, tree.children_as(id, :body))
  })
}

fn Step.of(script: Script, statement: Id, region: Region) -> Step {
  Step { statement, region, effects: script.effects([region]) }
}

fn header(script: Script, statement: Id) -> Step {
  tree = script.tree
  body: Id = tree.child(statement, :body)
    else tree.cases(statement).first()
    else tree.inside(statement).first
  Step.of(script, statement, Region { first: statement, after: body })
}

// Makes a statement a step, if all that's around it is harmless `try` statements. Entering the
// other kinds too gives a block that's only good for recognizing a load.
pub fn Block.entering(self, script: Script, target: Id, enters_any: Bool = false) -> Block {
  tree = script.tree
  var steps = copy @steps
  for inner in reverse tree.path_up(target) {
    outer = tree.parent(inner)
    position = steps.find_where(step => step.region == tree.region(outer)) else continue
    inside = if enclosing.is_in_harmless_try(tree, inner) {
      steps_of_try(script, outer)
    } else if enters_any {
      steps_of(script, tree.children_as(outer, tree.role(inner)))
    } else {
      break
    }

    steps = steps[..position] + [header(script, outer)] + inside + steps[position + 1..]
  }

  Block { steps }
}

// Its handlers leave the block. Its `finally` runs even if the load failed, so that's a step that
// has effects but can hold no scans.
fn steps_of_try(script: Script, statement: Id) -> List<Step> {
  tree = script.tree
  steps =
    steps_of(script, tree.children_as(statement, :body) + tree.children_as(statement, :orelse))
  first = tree.child(statement, :finally) else return steps
  after = tree.after(statement)
  steps + [
    Step {
      statement,
      region: Region { first: after, after },
      effects: script.effects([Region { first, after }]),
    },
  ]
}

// A report is often inside an `if records:`. If the last of some names are all in one branch of an
// `if`, this returns a block that ends with that branch's statements.
pub fn Block.entering_branch(self, script: Script, names: [Id]) -> Block? {
  tree = script.tree
  position = try @step_at(try names.max())
  step = @steps[position]
  if tree.kind(step.statement) != :if_statement or step.region != tree.region(step.statement) {
    return none
  }

  inside = names.filter(name => name >= tree.part(step.statement, :body))
  if inside.is_empty() { return none }
  for role in [Role.body, Role.orelse] {
    branch = tree.children_as(step.statement, role)
    if inside.all(name => branch.any(id => tree.contains(id, name)))
        and not tree.is_elif(branch[0]) {
      return Block {
        steps: @steps[..position] + [header(script, step.statement)] + steps_of(script, branch),
      }
    }
  }

  none
}

// Returns the blocks of a statement such as an `if`, in the order that they're written.
pub fn blocks_of(tree: Tree, statement: Id) -> List<List<Id>> {
  all = [tree.children_as(statement, :body)]
    + tree.cases(statement).map(case => tree.children_as(case, :body))
    + [tree.children_as(statement, :orelse), tree.children_as(statement, :finally)]
  all.filter(statements => not statements.is_empty())
}

// A call's scans mustn't seem to change their own inputs, just because the call is in an `if` or a
// `try`. So from the step `from` on, this makes steps of the lines inside such a statement. They're
// followed by a step for the whole statement, which is all that later lines see of it.
// The lines under a gate become steps too, and a pass can come between those.
pub fn Block.entering_calls(self, script: Script, from: Size, only_gates: Bool = false) -> Block {
  Block {
    steps: @steps[..from]
      + @steps[from..].flat_map(step => with_inner_steps(script, step, only_gates)),
  }
}

fn with_inner_steps(script: Script, step: Step, only_gates: Bool) -> List<Step> {
  tree = script.tree
  owner = step.statement
  is_gate = tree.is_gate(owner)
  is_entered = step.region == tree.region(owner)
    and (is_gate or (tree.duty(owner) == :encloses and not only_gates))
    and tree.kind(owner) is not :for_loop | :while_loop
  if not is_entered { return [step] }

  var steps: List<Step> = [Step { ..header(script, owner), branches: step.branches }]
  for statements in if is_gate {
    [tree.children_as(owner, :body)]
  } else {
    blocks_of(tree, owner)
  } {
    case = tree.parent(statements[0])
    region = Region {
      first: if case == owner { statements[0] } else { case },
      after: tree.after(statements[statements.size - 1]),
    }

    branches = (copy step.branches) + [Branch { owner, region, is_gate }]
    if case != owner { steps.push(Step { ..header(script, case), branches }) }
    for inner in steps_of(script, statements) {
      steps.append(with_inner_steps(script, Step { ..inner, branches: copy branches }, only_gates))
    }
  }

  if is_gate { steps } else { steps + [step] }
}

// Returns the first step of a step's statement.
pub fn Block.start(self, step: Size) -> Size { @first_step_of(@steps[step].statement) }

// Returns the last step, up to this one, that a pass can be put above.
pub fn Block.anchor(self, step: Size) -> Size {
  @first_step_of(
    @steps[step].branches.first_where(branch => not branch.is_gate)?.owner else return step
  )
}

// Returns the first step after a node.
pub fn Block.step_after(self, tree: Tree, id: Id) -> Size {
  @steps.find_where(step => step.statement >= tree.after(id)) else @steps.size
}

fn Block.first_step_of(self, statement: Id) -> Size {
  @steps.find_where(step => step.statement == statement) else panic("the statement is a step")
}

pub fn Block.step_at(self, id: Id) -> Size? {
  Size(try @steps.find_where(step => step.region.has(id)))
}

// Returns the last step in `from..to` that may change a value, and the place where it does.
pub fn Block.last_change(self, tree: Tree, watch: Watch, from: Size, to: Size) -> (Size, Id)? {
  for step in reverse from..to {
    if watch.possible_changes(tree, @steps[step].effects).first() is some(at) {
      return (Size(step), at)
    }
  }

  none
}

// Returns the loop, comprehension or lambda that may run a node many times in one run of its
// statement.
pub fn repeater(tree: Tree, id: Id, statement: Id) -> Id? {
  for inner in tree.path_up(id) {
    if inner == statement { break }
    outer = tree.parent(inner)
    is_repeated = match tree.kind(outer) {
      :for_loop => tree.role(inner) == :body
      :while_loop | :lambda => true
      else => tree.is_comprehension(outer) and not tree.contains(tree.first_iterable(outer), id)
    }

    if is_repeated { return outer }
  }

  none
}
