// The row of statements in which the log is loaded and scanned.
import ./effects { Effects, Script, Watch }
import ./library
import ./python { Role }
import ./tree { Id, Region, Tree }

// A statement, or just the first line of a `with open(…)` or an `if`, whose statements are steps
// too.
pub data Step { statement: Id, region: Region, effects: Effects }

pub type Block { pub readonly steps: List<Step> }

pub fn is_with_open(tree: Tree, id: Id) -> Bool {
  tree.kind(id) == :with_statement and tree.children_as(id, :other).all(item => {
    opened = tree.part(item, :value)
    tree.kind(opened) == :call
      and library.called(tree, opened) is :function(:opens) | :method(:opens, _)
  })
}

// Says whether a statement exits, raises or returns.
pub fn is_ending(tree: Tree, statement: Id) -> Bool {
  match tree.kind(statement) {
    :return_statement => true
    :raise => tree.text(statement).starts_with("raise")
    :expression_statement =>
      tree.called_name(statement + 1) is "sys.exit" | "exit" | "quit" | "os._exit"
    else => false
  }
}

// Returns the first statement of the block that a statement is a step of.
pub fn start_of(tree: Tree, statement: Id) -> Id {
  var outer = statement
  while is_with_open(tree, tree.parent(outer)) { outer = tree.parent(outer) }
  tree.children_as(tree.parent(outer), tree.role(outer))[0]
}

pub fn Block.around(script: Script, statement: Id) -> Block {
  tree = script.tree
  first = start_of(tree, statement)
  Block { steps: steps_of(script, tree.children_as(tree.parent(first), tree.role(first))) }
}

fn steps_of(script: Script, statements: [Id]) -> List<Step> {
  tree = script.tree
  statements.flat_map(id => {
    if not is_with_open(tree, id) { return [Step.of(script, id, tree.region(id))] }
    [header(script, id)] + steps_of(script, tree.children_as(id, :body))
  })
}

fn Step.of(script: Script, statement: Id, region: Region) -> Step {
  Step { statement, region, effects: script.effects([region]) }
}

fn header(script: Script, statement: Id) -> Step {
  Step.of(script, statement, Region { first: statement, after: script.tree.part(statement, :body) })
}

// A report is often inside an `if records:`. If the last of some names are all in one branch of an
// `if`, this returns a block that ends with that branch's statements.
pub fn Block.entering_branch(self, script: Script, names: [Id]) -> Block? {
  tree = script.tree
  position = try @step_at(try names.max())
  step = @steps[position]
  if tree.kind(step.statement) != :if_statement or step.region != tree.region(step.statement) {
    return none
  }

  inside = names.filter(name => name >= tree.part(step.statement, :body))
  if inside.is_empty() { return none }
  for role in [Role.body, Role.orelse] {
    branch = tree.children_as(step.statement, role)
    if inside.all(name => branch.any(id => tree.contains(id, name)))
        and not tree.text(branch[0]).starts_with("elif") {
      return Block {
        steps: @steps[..position] + [header(script, step.statement)] + steps_of(script, branch),
      }
    }
  }

  none
}

pub fn Block.step_at(self, id: Id) -> Size? {
  Size(try @steps.find_where(step => step.region.has(id)))
}

// Returns the last step in `from..to` that may change a value, and the place where it does.
pub fn Block.last_change(self, tree: Tree, watch: Watch, from: Size, to: Size) -> (Size, Id)? {
  for step in reverse from..to {
    if watch.possible_changes(tree, @steps[step].effects).first() is some(at) {
      return (Size(step), at)
    }
  }

  none
}

// Returns the loop, comprehension or lambda that may run a node many times in one run of its
// statement.
pub fn repeater(tree: Tree, id: Id, statement: Id) -> Id? {
  for inner in tree.path_up(id) {
    if inner == statement { break }
    outer = tree.parent(inner)
    is_repeated = match tree.kind(outer) {
      :for_loop => tree.role(inner) == :body
      :while_loop | :lambda => true
      else => tree.is_comprehension(outer)
        and not tree.contains(tree.part(tree.all_clauses(outer)[0], :iterable), id)
    }

    if is_repeated { return outer }
  }

  none
}
