// Describes the new script's statements as a flow, from which flow.stet works out where the log may
// still be read.
//
// There's a place before each statement, after the scans in each expression or simple statement,
// and after the body of each `with`.
import ./block
import ./effects { Script }
import ./flow { Flow, Place, in_order }
import ./library
import ./python { Role }
import ./tree { Id, Tree }
import ./uses { Use }

// All that reads the log, in the load's block or through one parameter of a function.
pub data Readings {
  scans: List<Use>,        // These read it by themselves.
  loading: List<Id> = [],  // The statements that load it.
  passes: List<Id> = [],   // The statements that have a pass above them.
}

pub fn before(statement: Id) -> Place { Place { code: statement } }
pub fn after(id: Id) -> Place { Place { code: id, is_after: true } }

pub fn Readings.scans_in(self, tree: Tree, id: Id) -> List<Use> {
  @scans.filter(use => tree.contains(id, use.name))
}

pub fn Readings.flow_of(self, script: Script, statements: [Id]) -> Flow {
  tree = script.tree
  var flows = List<Flow>()
  for id in statements {
    if tree.duty(id) is some(:gate(is_last)) {
      // A gate has no place of its own, since its line is passed whether or not the call returned.
      rest = @part_flow(script, id, :body)
      returned = in_order([
        @part_flow(script, id, :orelse),
        :end(if is_last { :finishes } else { :returns }),
      ])
      above = flows.pop() else :end(:finishes)
      flows.push(:call(above, returned, rest))
    } else if tree.duty(id) != :leaves_loop {
      flows.push(in_order([
        reading_if(@passes.has(id)),
        :place(before(id)),
        @statement_flow(script, id),
      ]))
    }
  }

  in_order(flows)
}

fn reading_if(is_possible: Bool) -> Flow {
  if is_possible { :either(:end(:reads), :end(:finishes)) } else { :end(:finishes) }
}

fn may_raise() -> Flow { :either(:end(:raises), :end(:finishes)) }

fn one_of(take usual: Flow, take others: List<Flow>) -> Flow {
  for other in take others { usual = :either(usual, other) }
  usual
}

// Any code may raise an exception, even after its scans.
fn Readings.evaluation(self, tree: Tree, id: Id) -> Flow {
  reads = @loading.any(each => tree.contains(id, each)) or not @scans_in(tree, id).is_empty()
  in_order([reading_if(reads), :place(after(id)), may_raise()])
}

fn Readings.statement_flow(self, script: Script, statement: Id) -> Flow {
  tree = script.tree
  if @loading.has(statement) { return @evaluation(tree, statement) }
  if tree.duty(statement) is some(:leaves(_)) { return :end(:returns) }
  match tree.kind(statement) {
    :if_statement => in_order([
      @evaluation(tree, tree.part(statement, :condition)),
      :either(@part_flow(script, statement, :body), @part_flow(script, statement, :orelse)),
    ])
    :while_loop =>
      @loop_flow(script, statement, @evaluation(tree, tree.part(statement, :condition)))
    :for_loop => @for_flow(script, statement)
    :with_statement => @with_flow(script, statement)
    :try_statement => {
      caught = @cases_flow(script, statement, :end(:raises))
      body = @part_flow(script, statement, :body)
      :protect(
        :attempt(body, caught, @part_flow(script, statement, :orelse)),
        @part_flow(script, statement, :finally),
      )
    }
    :match_statement => in_order([
      @evaluation(tree, tree.part(statement, :value)),
      @cases_flow(script, statement, :end(:finishes)),
    ])
    else => @simple_flow(script, statement)
  }
}

fn Readings.part_flow(self, script: Script, outer: Id, part: Role) -> Flow {
  @flow_of(script, script.tree.children_as(outer, part))
}

// `next` runs before each round, and before the `else`.
fn Readings.loop_flow(self, script: Script, statement: Id, next: Flow) -> Flow {
  :repeat(
    in_order([next, @part_flow(script, statement, :body)]),
    in_order([next, @part_flow(script, statement, :orelse)]),
  )
}

fn Readings.for_flow(self, script: Script, statement: Id) -> Flow {
  tree = script.tree
  iterable = tree.part(statement, :iterable)
  keeps_reading = not @scans_in(tree, tree.part(statement, :target)).is_empty()
    or @scans_in(tree, iterable).any(use => finisher(tree, [use], iterable) is none)
  next = in_order([reading_if(keeps_reading), may_raise()])
  in_order([@evaluation(tree, iterable), @loop_flow(script, statement, next)])
}

// Anything but a file may swallow an exception from inside it, and leaving either may raise one.
fn Readings.with_flow(self, script: Script, statement: Id) -> Flow {
  tree = script.tree
  handler: Flow = if block.is_with_open(tree, statement) { :end(:raises) } else { may_raise() }
  var inside = in_order([@part_flow(script, statement, :body), :place(after(statement))])
  for item in reverse tree.children_as(statement, :other) {
    managed = Flow.protect(:attempt(inside, handler, :end(:finishes)), may_raise())
    inside = in_order([@evaluation(tree, item), managed])
  }

  inside
}

// One of the cases runs, or else `unmatched` does.
fn Readings.cases_flow(self, script: Script, statement: Id, take unmatched: Flow) -> Flow {
  tree = script.tree
  cases = tree.cases(statement)
  tests = cases.flat_map(case => tree.children(case)).filter(id => tree.role(id) != :body)
  bodies = cases.map(case => @part_flow(script, case, :body))
  in_order(tests.map(id => @evaluation(tree, id)) + [one_of(unmatched, bodies)])
}

// A rare compound statement, such as an `async with`, is taken as a whole too.
fn Readings.simple_flow(self, script: Script, statement: Id) -> Flow {
  tree = script.tree
  region = tree.region(statement)
  jumps = (tree.all(region, :jump) + tree.all(region, :return_statement))
    .filter(id => script.leaves(id, region))
    .map(id => Flow.end(match tree.text(id) {
      "break" => :breaks
      "continue" => :continues
      else => :returns
    }))

  ending: Flow = if tree.kind(statement) is :jump | :return_statement {
    jumps[0]
  } else {
    one_of(:end(if block.is_ending(tree, statement) { :raises } else { :finishes }), jumps)
  }

  is_one_word = tree.children(statement).is_empty()
  if is_one_word { ending } else { in_order([@evaluation(tree, statement), ending]) }
}

// Returns the smallest expression in `outer` that runs just once, and is done with some scans by
// the time that it has its value.
pub fn finisher(tree: Tree, scans: [Use], outer: Id) -> Id? {
  first = try scans.first()
  path = tree.path_up(first.node).filter(id => tree.contains(outer, id))

  // An f-string may print its own code, so it counts as a whole.
  from = path.find_last_where(id => tree.kind(id) == :format_string) else 0
  Id(
    try path[from..].first_where(
      id => (is_eager(tree, id) or (id == first.node and first.purpose != :walk))
        and scans.all(use => tree.contains(id, use.node))
        and block.repeater(tree, id, outer) is none
    )
  )
}

fn is_eager(tree: Tree, id: Id) -> Bool {
  match tree.kind(id) {
    :call => library.called(tree, id) is not :function(:streams | :zips | :maps | :parses)
    :operation | :format_string | :dict => true
    :list_comprehension | :set_comprehension | :dict_comprehension => true
    else => false
  }
}
