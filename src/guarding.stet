// Puts the log under a guard in the new script, from its load until no scan can come any more.
// _Guard in helpers.py stops the script if it's about to harm the log in between.
import ./block
import ./control { Readings, after, before }
import ./edits { Edit }
import ./effects { Script }
import ./flow { Guarded, Place }
import ./library
import ./lists
import ./schedule { Schedule }
import ./survey { Survey }
import ./tree { Id, Region, Tree }
import ./uses { Use }

// Returns the statement in which loading begins, and those after it.
fn guarded_statements(tree: Tree, survey: Survey) -> List<Id> {
  top = survey.block.steps[0].statement
  first = survey.block.steps[survey.load.steps[0]].statement
  tree.children_as(tree.parent(top), tree.role(top)).filter(id => tree.after(id) > first)
}

// Makes the guard, and tells it of the files that the script opens before it fills the list.
pub fn opening(
  script: Script,
  survey: Survey,
  schedule: Schedule,
  tracks_owners: Bool,
) -> List<Edit> {
  tree = script.tree
  first = guarded_statements(tree, survey)[0]
  var options = List<Str>()
  if survey.load.has_several_files(script, survey.block) { options.push("has_several_files=True") }
  if leaves_trace(script, survey, schedule) { options.push("leaves_trace=True") }
  if tracks_owners { options.push("tracks_owners=True") }
  guard = "_guard = _Guard({options.join(", ")})"
  var changes: List<Edit> = [edits.before(tree, first, "{guard}\n{edits.indentation(tree, first)}")]
  for step in survey.load.steps.filter(step => step != survey.load.filling.step) {
    for path in opened_paths(tree, survey.block.steps[step].region) {
      changes.append([edits.before(tree, path, "_guard.add("), edits.after(tree, path, ")")])
    }
  }

  changes
}

// A bad record's error comes later than it did. This says whether code that runs after the error
// could tell, because the lines in between do more than print and set variables of their own.
fn leaves_trace(script: Script, survey: Survey, schedule: Schedule) -> Bool {
  tree = script.tree
  steps = survey.block.steps
  first = survey.load.filling.step + 1
  end = if survey.lists.selections().is_empty()
      and schedule.plan.passes.first() is some(pass)
      and steps[pass.step].branches.is_empty() {
    pass.step
  } else {
    (schedule.calculations.last()?.step else 0) + 1
  }

  if end <= first { return false }
  between = Region { first: steps[first - 1].region.after, after: steps[end - 1].region.after }
  done = script.effects([between], [survey.load.filling.list])
  guarded = guarded_statements(tree, survey)
  is_seen_outside = done.regions
    .flat_map(region => tree.bound_in(region))
    .any(
      set => (tree.variables[set].bindings + tree.variables[set].reads).any(
        id => not guarded.any(statement => tree.contains(statement, id))
      )
    )

  is_seen_outside
    or not done.changes.is_empty()
    or may_change_files(script, between)
    or done.others.any(other => tree.keyword(other.0, "file") is not none)
}

fn opened_paths(tree: Tree, region: Region) -> List<Id> {
  tree.all(region, :call)
    .filter_map(call => match library.called(tree, call) {
      :function(:opens) => tree.keyword(call, "file") else tree.child(call, :argument)
      :method(:opens, receiver) => receiver
      else => none
    })
    .filter(path => tree.kind(path) != :starred)
}

// Turns the new script's `_guard = …` into a `with` around the rest of its block, so that the guard
// ends however the block is left. That's done last, as it indents the added lines too.
pub fn enclosed(tree: Tree) -> Text {
  guard = tree.variables.first_where(each => each.name == "_guard" and not each.bindings.is_empty())
    else panic("`opening` made it")
  statement = tree.parent(guard.bindings[0])
  header = "with {tree.text(tree.part(statement, :value))} as _guard:  # This keeps the log safe while it's needed."
  changes = [edits.replacing(tree, statement, header)] + edits.indenting_after(tree, statement)
  edits.apply(tree.source, 0, tree.source.size, changes)
}

// The edits that release the guard wherever the script gets past its last reading of the log. They
// go around any other edits in the same place.
pub data Releases { starts: List<Edit> = [], ends: List<Edit> = [] }

pub fn Releases.of(script: Script, survey: Survey, schedule: Schedule) -> Releases {
  steps = survey.block.steps.map(step => step.statement)
  loading = (survey.lists.conversions + [survey.load.filling.step]).map(step => steps[step])
  scans = schedule.calculations.filter(each => each.why_unmerged is not none).map(each => each.use)
  if scans.any(use => may_scan_after_returning(script, use)) { return Releases {} }
  passes = schedule.plan.passes.map(pass => steps[pass.step])
    + schedule.plan.passes
      .flat_map(pass => schedule.spares(script.tree, survey.block, pass))
      .map(spare => script.tree.part(spare.gate, :orelse))
  readings = Readings { scans, loading, passes }
  statements = guarded_statements(script.tree, survey)
  var releaser = Releaser { script, steps: Set.of(steps) }
  _ = releaser.visit_block(Scope.of(script, readings, statements), statements)
  releaser.releases
}

// An `async def` runs at some time after it's called.
fn may_scan_after_returning(script: Script, use: Use) -> Bool {
  tree = script.tree
  lists.with_inner_scans(script, use).any(
    inner => uses.parameter_for(tree, inner.name) is some(parameter)
      and tree.is_async(tree.parent(parameter))
  )
}

type Releaser {
  script: read Script,
  steps: Set<Id>,                  // The statements that the rewrite gives a line of their own.
  visited: Map<Id, Bool> = Map(),  // Whether each parameter's function was given a release.
  releases: Releases = Releases {},
}

// The load's block, or the body of a function that's handed the list through a parameter.
data Scope { readings: Readings, guarded: Guarded, parameter: Id? }

fn Scope.of(
  script: Script,
  take readings: Readings,
  statements: [Id],
  parameter: Id? = none,
) -> Scope {
  Scope { guarded: Guarded.of(readings.flow_of(script, statements)), readings, parameter }
}

// Returns the call that releases the guard at a place, without its closing bracket. A function's
// release only counts when the function was handed the list for the last scan.
fn Scope.release_call(self, tree: Tree, place: Place, has_value: Bool = false) -> Text {
  proved require not @guarded.has(place)

  parameter = @parameter else return "_guard.release("
  "_Listlike.release({tree.name(parameter)}, {parameter}{if has_value { ", " } else { "" }}"
}

// Returns the end of the call that lets a function release the guard. `place` follows the function.
fn Scope.handing_on(self, place: Place, parameter: Id) -> Text {
  proved require not @guarded.has(place)

  user = if @parameter is some(own) { "{own}" } else { "None" }
  ", {user}, {parameter})"
}

// Printing and leaving are all that most scripts go on to do, and they need no release.
fn may_change_files(script: Script, region: Region) -> Bool {
  script.effects([region]).others.any(
    ((id, effect)) => effect == :unknown
      or (script.tree.kind(id) == :call and script.tree.called_name(id) is not "print" | "sys.exit")
  )
}

// Leaving a `with` may be what writes or replaces the log.
fn acts_when_left(tree: Tree, statement: Id) -> Bool {
  not block.is_with_open(tree, statement)
    or tree.children_as(statement, :other)
      .any(item => not library.opens_to_read(tree, tree.part(item, :value)))
}

// Releases the guard at the first place that doesn't need it, and returns whether it did.
// `has_cleanup` says that a `with` or a `finally` may change files however the statements are left.
fn Releaser.visit_block(
  edit self,
  scope: Scope,
  statements: [Id],
  has_cleanup: Bool = false,
) -> Bool {
  tree = @script.tree
  for id in statements {
    if scope.guarded.has(before(id)) or tree.is_elif(id) {
      @visit(scope, id, has_cleanup)
      continue
    }

    rest = Region { first: id, after: tree.after(statements[statements.size - 1]) }
    if not has_cleanup and not may_change_files(@script, rest) { return false }
    call = scope.release_call(tree, before(id))
    @releases.starts.push(edits.before(tree, id, "{call}){@separator(id)}"))
    return true
  }

  false
}

fn Releaser.visit(edit self, scope: Scope, statement: Id, has_cleanup: Bool) {
  tree = @script.tree
  if scope.readings.loading.has(statement) { return }
  body = tree.children_as(statement, :body)
  orelse = tree.children_as(statement, :orelse)
  cases = tree.cases(statement).map(id => tree.children_as(id, :body))
  match tree.kind(statement) {
    :if_statement | :while_loop | :for_loop => {
      header = tree.child(statement, :condition) else tree.part(statement, :iterable)
      @visit_last_scans(scope, header)
      for branch in [body, orelse] { _ = @visit_block(scope, branch, has_cleanup) }
    }
    :with_statement => {
      acts = acts_when_left(tree, statement)
      if not @visit_block(scope, body, has_cleanup or acts) and acts {
        @release_after(scope, statement)
      }
    }
    :try_statement => {
      finally = tree.children_as(statement, :finally)
      for part in [body, orelse] + cases {
        _ = @visit_block(scope, part, has_cleanup or not finally.is_empty())
      }

      _ = @visit_block(scope, finally, has_cleanup)
    }
    :match_statement => for case in cases { _ = @visit_block(scope, case, has_cleanup) }
    :assign | :update | :expression_statement => @visit_last_scans(scope, statement)
    :return_statement | :raise => @visit_last_scans(scope, statement, has_cleanup)
    else => {}
  }
}

// The rest of a statement or a condition, or of a function that it calls, can come after the last
// scan too.
fn Releaser.visit_last_scans(edit self, scope: Scope, code: Id, has_cleanup: Bool = false) {
  script = @script
  tree = script.tree
  if scope.guarded.has(after(code)) { return }
  scans = scope.readings.scans_in(tree, code)
  whole = control.finisher(tree, scans, code) else return
  has_more_calls = tree.all(tree.region(code), :call).any(call => not tree.contains(whole, call))
  if has_cleanup or (has_more_calls and may_change_files(script, tree.region(code))) {
    @wrap(whole, scope.release_call(tree, after(code), has_value: true), ")")
  }

  if scans is [use]
      and whole == use.node
      and uses.parameter_for(tree, use.name) is some(parameter)
      and @visit_function(parameter) {
    @wrap(use.name, "_Listlike.hand_on(", scope.handing_on(after(code), parameter))
  }
}

fn Releaser.visit_function(edit self, parameter: Id) -> Bool {
  script = @script
  tree = script.tree
  function = tree.parent(parameter)
  if tree.kind(function) != :function { return false }
  if @visited.get(parameter) is some(has_release) { return has_release }

  names = tree.variables[tree.variable(parameter)].reads
  scans = names.map(name => uses.use_of(script, name) else panic("the survey checked it"))
  body = tree.children_as(function, :body)
  earlier = @releases.starts.size + @releases.ends.size
  _ = @visit_block(Scope.of(script, Readings { scans }, body, parameter), body)
  has_release = @releases.starts.size + @releases.ends.size > earlier
  @visited[parameter] = has_release
  has_release
}

fn Releaser.wrap(edit self, id: Id, start: Str, end: Str) {
  @releases.starts.push(edits.before(@script.tree, id, start))
  @releases.ends.insert(0, edits.after(@script.tree, id, end))
}

fn Releaser.separator(self, statement: Id) -> Text {
  tree = @script.tree
  has_line = @steps.has(statement) or edits.starts_line(tree, statement)
  if has_line { "\n{edits.indentation(tree, statement)}" } else { "; " }
}

// Releases the guard at the end of a `with`'s body, if it's not needed there.
fn Releaser.release_after(edit self, scope: Scope, statement: Id) {
  tree = @script.tree
  if scope.guarded.has(after(statement)) { return }
  body = tree.children_as(statement, :body)
  separator = @separator(body[0])
  var end = tree.nodes[body[body.size - 1]].end
  if separator.has('\n') { end += tree.source[end..].find_or_end('\n') }
  call = scope.release_call(tree, after(statement))
  @releases.ends.push(Edit { start: end, end, text: "{separator}{call})" })
}
