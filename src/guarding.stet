// Puts the log under a guard in the new script, from its load until no scan can come any more.
// _Guard in helpers.py stops the script if it's about to harm the log in between.
import ./block
import ./edits { Edit }
import ./effects { Script }
import ./library
import ./lists
import ./schedule { Schedule }
import ./survey { Survey }
import ./tree { Id, Region, Tree }
import ./uses { Use }

// Returns the statement in which loading begins, and those after it.
fn guarded_statements(tree: Tree, survey: Survey) -> List<Id> {
  top = survey.block.steps[0].statement
  first = survey.block.steps[survey.load.steps[0]].statement
  tree.children_as(tree.parent(top), tree.role(top)).filter(id => tree.after(id) > first)
}

// Makes the guard, and tells it of the files that the script opens before it fills the list.
pub fn opening(script: Script, survey: Survey) -> List<Edit> {
  tree = script.tree
  first = guarded_statements(tree, survey)[0]
  is_several = survey.load.has_several_files(script, survey.block)
  guard = "_guard = _Guard({if is_several { "has_several_files=True" } else { "" }})"
  var changes: List<Edit> = [edits.before(tree, first, "{guard}\n{edits.indentation(tree, first)}")]
  for step in survey.load.steps.filter(step => step != survey.load.filling.step) {
    for path in opened_paths(tree, survey.block.steps[step].region) {
      changes.append([edits.before(tree, path, "_guard.add("), edits.after(tree, path, ")")])
    }
  }

  changes
}

fn opened_paths(tree: Tree, region: Region) -> List<Id> {
  tree.all(region, :call)
    .filter_map(call => match library.called(tree, call) {
      :function(:opens) => tree.keyword(call, "file") else tree.child(call, :argument)
      :method(:opens, receiver) => receiver
      else => none
    })
    .filter(path => tree.kind(path) != :starred)
}

// Turns the new script's `_guard = …` into a `with` around the rest of its block, so that the guard
// ends however the block is left. That's done last, as it indents the added lines too.
pub fn enclosed(tree: Tree) -> Text {
  guard = tree.variables.first_where(each => each.name == "_guard" and not each.bindings.is_empty())
    else panic("`opening` made it")
  statement = tree.parent(guard.bindings[0])
  header = "with {tree.text(tree.part(statement, :value))} as _guard:  # This keeps the log safe while it's needed."
  changes = [edits.replacing(tree, statement, header)] + edits.indenting_after(tree, statement)
  edits.apply(tree.source, 0, tree.source.size, changes)
}

// The edits that release the guard wherever the script gets past its last reading of the log. They
// go around any other edits in the same place.
pub data Releases { starts: List<Edit> = [], ends: List<Edit> = [] }

pub fn Releases.of(script: Script, survey: Survey, schedule: Schedule) -> Releases {
  steps = survey.block.steps.map(step => step.statement)
  loading = (survey.lists.conversions + [survey.load.filling.step]).map(step => steps[step])
  scans = schedule.calculations.filter(each => each.why_unmerged is not none).map(each => each.use)
  if scans.any(use => may_scan_after_returning(script, use)) { return Releases {} }
  var releaser = Releaser {
    script,
    steps: Set.of(steps),
    loading,
    passes: schedule.plan.passes.map(pass => steps[pass.step]),
    scope: Scope { scans },
  }

  _ = releaser.visit_block(guarded_statements(script.tree, survey), Onward {})
  releaser.releases
}

// An `async def` runs at some time after it's called.
fn may_scan_after_returning(script: Script, use: Use) -> Bool {
  tree = script.tree
  lists.with_inner_scans(script, use).any(
    inner => uses.parameter_for(tree, inner.name) is some(parameter)
      and tree.text(tree.parent(parameter)).starts_with("async")
  )
}

type Releaser {
  script: read Script,
  steps: Set<Id>,     // The statements that the rewrite gives a line of their own.
  loading: List<Id>,  // The statements that load the log.
  passes: List<Id>,   // The statements that have a pass above them.
  scope: Scope,
  visited: Map<Id, Bool> = Map(),  // Whether each parameter's function was given a release.
  releases: Releases = Releases {},
}

// The scans that read the log by themselves, in the load's block or through a function's parameter.
data Scope { scans: List<Use>, parameter: Id? = none }

// Whether the log may be read after each way out of some statements. Code is only visited if no
// reading can follow an exception or a return from it.
data Onward { next: Bool = false, after_break: Bool = false, after_continue: Bool = false }

// Leaves out a pass above the statement itself.
fn Releaser.reads_in(self, statement: Id) -> Bool {
  region = @script.tree.region(statement)
  @scope.scans.any(use => region.has(use.name))
    or @loading.any(id => region.has(id))
    or @passes.any(id => id != statement and region.has(id))
}

fn Releaser.reads_in_any(self, statements: [Id]) -> Bool {
  statements.any(id => @passes.has(id) or @reads_in(id))
}

fn Releaser.jumps_to_reading(self, statement: Id, onward: Onward) -> Bool {
  tree = @script.tree
  region = tree.region(statement)
  tree.all(region, :jump).any(
    jump => @script.leaves(jump, region)
      and if tree.text(jump) == "break" { onward.after_break } else { onward.after_continue }
  )
}

// Printing and leaving are all that most scripts go on to do, and they need no release.
fn may_change_files(script: Script, region: Region) -> Bool {
  script.effects([region]).others.any(
    ((id, effect)) => effect == :unknown
      or (script.tree.kind(id) == :call and script.tree.called_name(id) is not "print" | "sys.exit")
  )
}

// Returns whether the guard is released by the end of the statements.
fn Releaser.visit_block(edit self, statements: [Id], onward: Onward) -> Bool {
  tree = @script.tree

  // Whether the log may be read from the start of each statement on, and after its end.
  var ahead = List<(Id, Bool, Bool)>(), is_read_later = onward.next
  for id in reverse statements {
    is_read_next = is_read_later and tree.kind(id) != :jump and not block.is_ending(tree, id)
    is_needed = is_read_next or @reads_in(id) or @jumps_to_reading(id, onward)
    ahead.push((id, is_needed, is_read_next))
    is_read_later = is_needed or @passes.has(id)
  }

  for (id, is_needed, is_read_next) in reverse ahead {
    if is_needed or block.is_elif(tree, id) {
      @visit(id, Onward { ..onward, next: is_read_next })
    } else {
      rest = Region { first: id, after: tree.after(statements[statements.size - 1]) }
      if not may_change_files(@script, rest) { return false }
      @release_before(id)
      return true
    }
  }

  false
}

fn Releaser.visit(edit self, statement: Id, onward: Onward) {
  tree = @script.tree
  body = tree.children_as(statement, :body)
  orelse = tree.children_as(statement, :orelse)

  // A `try` or a `with` may go on from here even if its body raises or exits.
  may_resume = onward.next or @jumps_to_reading(statement, onward)
  match tree.kind(statement) {
    :if_statement => for branch in [body, orelse] { _ = @visit_block(branch, onward) }
    :for_loop | :while_loop => {
      _ = @visit_block(body, Onward { next: true, after_break: onward.next, after_continue: true })
      _ = @visit_block(orelse, onward)
    }
    :with_statement if block.is_with_open(tree, statement) => _ = @visit_block(body, onward)
    :with_statement if not may_resume => {
      // Leaving it may be what replaces the log.
      if not @visit_block(body, onward) { @release_after(body) }
    }
    :try_statement => {
      finally = tree.children_as(statement, :finally)
      _ = @visit_block(finally, Onward { ..onward, next: may_resume })
      if not finally.is_empty() and (may_resume or @reads_in_any(finally)) { return }
      handlers = tree.children_as(statement, :other)
      for handler in handlers { _ = @visit_block(tree.children_as(handler, :body), onward) }
      _ = @visit_block(orelse, onward)
      if not may_resume and not @reads_in_any(handlers) {
        _ = @visit_block(body, Onward { ..onward, next: @reads_in_any(orelse) })
      }
    }
    :assign | :update | :expression_statement | :return_statement if not onward.next =>
      @visit_last_scan(statement)
    else => {}
  }
}

// The rest of a statement, or of a function that it calls, can come after the last scan too.
fn Releaser.visit_last_scan(edit self, statement: Id) {
  script = @script
  tree = script.tree
  [use] = @scope.scans.filter(each => tree.contains(statement, each.name)) else return
  if block.repeater(tree, use.node, statement) is not none { return }

  // An f-string may print its own code.
  whole: Id = tree.path_up(use.node).last_where(id => tree.kind(id) == :format_string) else use.node
  has_more_calls =
    tree.all(tree.region(statement), :call).any(call => not tree.contains(whole, call))
  if use.purpose != :walk and has_more_calls and may_change_files(script, tree.region(statement)) {
    @wrap(whole, @release_call(has_value: true), ")")
  }

  if whole == use.node
      and uses.parameter_for(tree, use.name) is some(parameter)
      and @visit_function(parameter) {
    user = if @scope.parameter is some(own) { "{own}" } else { "None" }
    @wrap(use.name, "_Listlike.hand_on(", ", {user}, {parameter})")
  }
}

fn Releaser.visit_function(edit self, parameter: Id) -> Bool {
  script = @script
  tree = script.tree
  function = tree.parent(parameter)
  if tree.kind(function) != :function { return false }
  if @visited.get(parameter) is some(has_release) { return has_release }

  names = tree.variables[tree.variable(parameter)].reads
  scans = names.map(name => uses.use_of(script, name) else panic("the survey checked it"))
  caller = replace(edit @scope, Scope { scans, parameter })
  earlier = @releases.starts.size + @releases.ends.size
  _ = @visit_block(tree.children_as(function, :body), Onward {})
  @scope = caller
  has_release = @releases.starts.size + @releases.ends.size > earlier
  @visited[parameter] = has_release
  has_release
}

fn Releaser.wrap(edit self, id: Id, start: Str, end: Str) {
  @releases.starts.push(edits.before(@script.tree, id, start))
  @releases.ends.insert(0, edits.after(@script.tree, id, end))
}

// Returns the call without its closing bracket. A function's release only counts when the function
// was handed the list for the last scan.
fn Releaser.release_call(self, has_value: Bool = false) -> Text {
  parameter = @scope.parameter else return "_guard.release("
  "_Listlike.release({@script.tree.name(parameter)}, {parameter}{if has_value { ", " } else { "" }}"
}

fn Releaser.separator(self, statement: Id) -> Text {
  tree = @script.tree
  has_line = @steps.has(statement) or edits.starts_line(tree, statement)
  if has_line { "\n{edits.indentation(tree, statement)}" } else { "; " }
}

fn Releaser.release_before(edit self, statement: Id) {
  @releases.starts.push(
    edits.before(@script.tree, statement, "{@release_call()}){@separator(statement)}")
  )
}

fn Releaser.release_after(edit self, statements: [Id]) {
  tree = @script.tree
  separator = @separator(statements[0])
  var end = tree.nodes[statements[statements.size - 1]].end
  if separator.has('\n') { end += tree.source[end..].find_or_end('\n') }
  @releases.ends.push(Edit { start: end, end, text: "{separator}{@release_call()})" })
}
