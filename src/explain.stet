// Says what each pass of the rewritten script does, and why it's needed.
import ./block { repeater }
import ./effects { Script }
import ./holding
import ./keeping
import ./library
import ./lists { Filter }
import ./plan { Reason }
import ./ranking
import ./schedule { Calculation, Schedule }
import ./sharing
import ./streams
import ./survey { Survey }
import ./tree { Id, Site, Tree }
import ./uses { Use }
import ./whole { Records }

type Report {
  script: read Script,
  survey: read Survey,
  schedule: read Schedule,
  // The calculations in each pass, shared or not, in the order that they run.
  passes: List<List<Size>>,
}

pub fn explanation(script: Script, survey: Survey, schedule: Schedule) -> Text {
  tree = script.tree
  var passes = schedule.plan.passes.map(pass => copy pass.members)
  for position, pass in schedule.plan.numbers {
    if pass == plan.unmerged { passes.push([Size(position)]) }
  }

  passes.sort_by(members => schedule.calculations[members[0]].anchor)
  report = Report { script, survey, schedule, passes }

  log = survey.load.filling.binding
  scans =
    schedule.calculations.size + survey.lists.selections().size + survey.lists.conversions.size
  var text = "The script loads {tree.quote_name(log)} on line {tree.line(log)}, and has "
  text.add("{scans.with_noun("scan", "scans")} of it. ")
  text.add("The rewrite streams it in {passes.size.with_noun("pass", "passes")}")
  repeats = schedule.calculations.any(calculation => report.may_repeat(calculation))
  text.add(if repeats { ", not counting repeats.\n" } else { ".\n" })
  for index, members in passes {
    text.add("\nPass {index + 1} is needed {report.reason(members)}.\n")
    for member in members { text.add(report.listing(schedule.calculations[member])) }
  }

  conversions = survey.lists.conversions.map(step => survey.block.steps[step].statement)
  filters =
    conversions.map(id => "line {tree.line(id)}: {quote_in_calls(tree, id)}") + report.filters()
  text
    + section("Done to each record on its way, with no pass of its own", filters)
    + section("Still held in memory", report.memory() + report.records_by_key())
    + section("Assumed", report.assumptions() + report.assumptions_of_load())
}

fn section(title: Str, lines: [Text]) -> Text {
  if lines.is_empty() { "" } else { "\n{title}:\n{lines.map(line => "  {line}\n").join("")}" }
}

fn Report.listing(self, calculation: Calculation) -> Text {
  tree = @script.tree
  line = "line {tree.line(calculation.use.node)}"
  "  {line.pad_end(9)} {label(tree, calculation).pad_end(15)} {quote_in_calls(tree, calculation.use.node)}\n"
}

fn quote_in_calls(tree: Tree, id: Id) -> Text { tree.quote(id) + in_calls(tree.sites(id)) }

fn in_calls(sites: [Site]) -> Text {
  sites.map(site => " in {site.quote} on line {site.line}").join("")
}

// A returned filter that the caller has no name for goes by the call.
fn Report.filters(self) -> List<Text> {
  tree = @script.tree
  named = @survey.lists.selections().map(filter => @as_returned(filter))
  named.sorted_by(filter => filter.filling.step).map(filter => {
    binding = filter.filling.binding
    sites = tree.sites(binding)
    if tree.duty(tree.parent(binding)) == :returns {
      "line {sites[0].line}: {sites[0].quote}{in_calls(sites[1..])}"
    } else {
      "line {tree.line(filter.source.node)}: {tree.quote_name(binding)}{in_calls(sites)}"
    }
  })
}

// Follows a filter out of the calls that it was made in, as far as they return it.
fn Report.as_returned(self, made: Filter) -> Filter {
  tree = @script.tree
  Survey { lists, block, .. } = @survey
  var last = copy made
  for alias in lists.filters.filter(
    each => each.is_alias() and each.filling.step > made.filling.step
  ) {
    statement = tree.parent(alias.filling.binding)
    leaves_call = match tree.duty(statement) {
      some(:returns) => tree.sites(last.filling.binding) == tree.sites(statement)
        or tree.duty(tree.parent(last.filling.binding)) == :returns
          and tree.sites(last.filling.binding)[1..] == tree.sites(statement)
      some(:receives) => tree.duty(tree.parent(last.filling.binding)) == :returns
      else => false
    }

    source = lists.chain(tree, block, alias.source.name).last()?.filling
    if leaves_call and source?.step == last.filling.step { last = alias }
  }

  last
}

fn label(tree: Tree, calculation: Calculation) -> Text {
  use = calculation.use
  if use.purpose != :for_loop or calculation.why_unmerged is not none { return use.purpose.label }
  body = tree.region(use.node)
  updates = tree.all(body, :update).filter(id => tree.name(id) == "Add")
  if not tree.all(body, :store_part).is_empty() { return "grouped total" }
  if not updates.is_empty() {
    return if updates.all(id => tree.text(tree.part(id, :value)) == "1") { "count" } else { "sum" }
  }

  if tree.all(body, :call).any(call => library.is_appending(tree, call)) { return "list" }

  // An extreme compares each record with the best that the loop has found so far.
  rankings = tree.all(body, :compare).filter(id => tree.name(id) is "Lt" | "LtE" | "Gt" | "GtE")
    + tree.all(body, :call).filter(id => tree.called_name(id) is "min" | "max")
  carried = tree.inputs(body).filter(name => tree.bound_in(body).has(tree.variable(name)))
  is_ranked = rankings.any(ranking => carried.any(name => tree.contains(ranking, name)))
  if is_ranked { "extreme" } else { "loop" }
}

fn Report.may_repeat(self, calculation: Calculation) -> Bool {
  statement = @survey.block.steps[calculation.step].statement
  calculation.why_unmerged is not none
    and (calculation.use.purpose == :passed
      or repeater(@script.tree, calculation.use.node, statement) is not none)
}

fn Report.reason(self, members: [Size]) -> Text {
  first = @schedule.calculations[members[0]]
  if first.why_unmerged is some(why) {
    return "by itself, {if @may_repeat(first) { "perhaps many times, " } else { "" }}because {why}"
  }

  reason = @schedule.plan.reason(@schedule.plan.numbers[members[0]] - 1)
    else return "for the calculations that don't have to wait for {@not_awaited(members)}"
  "because {@describe_wait(reason)}"
}

// A calculation that needs an unmerged scan's result has a barrier at that scan or below it.
fn Report.not_awaited(self, members: [Size]) -> Text {
  calculations = @schedule.calculations
  unmerged = calculations.first_where(each => each.why_unmerged is not none) else return "others"
  may_all_wait = members.all(
    member => calculations[member].barrier is some(barrier) and barrier.step >= unmerged.step
  )
  if may_all_wait { "other merged ones" } else { "others" }
}

fn Report.describe_wait(self, reason: Reason) -> Text {
  Reason { wait, later, earlier } = reason
  tree = @script.tree
  waiting = @schedule.calculations[later]
  awaited = @schedule.calculations[earlier]
  subject = "the {label(tree, waiting)} on line {tree.line(waiting.use.node)}"
  other = "the {label(tree, awaited)} on line {tree.line(awaited.use.node)}"
  pass = (@passes.find_where(members => members.has(earlier)) else panic("it's in a pass")) + 1
  if wait == :needs_result {
    cause = waiting.needs.get(earlier) else panic("the planner was given these needs")
    through = if cause == awaited.use.node { "" } else { " uses {tree.quote_name(cause)}, which" }
    return "{subject}{through} needs the final result of {other}, from pass {pass}"
  }

  barrier = waiting.barrier else panic("only a barrier keeps a scan from being ready")
  "{subject} {barrier.describe(tree)}. That line can't be run early, and pass {pass} can't wait, since {other} comes first"
}

fn Report.memory(self) -> List<Text> {
  tree = @script.tree
  var notes = holding.held_lists(@script, @survey.block, @survey.load).map(id => keeps(tree, id))
  for calculation in @schedule.calculations {
    use = calculation.use
    if use.purpose == :passed { notes.append(@memory_in_function(use.name)) }
    kept = kept_items(@script, use) else continue
    notes.push(keeps(tree, kept))
    if @survey.lists.held.get(calculation.step) is some(why) {
      notes.push("  It can't be streamed because of line {why.line}: {why.reason}.")
    }
  }

  notes
}

// Lists of records for each key have been named already, if they're lengthened.
fn Report.records_by_key(self) -> List<Text> {
  tree = @script.tree
  records = Records.of(@script, @survey)
  var keepers = keeping.in_load(@script, records, @survey)
  for use in @survey.uses.flat_map(use => lists.with_inner_scans(@script, use)) {
    found = keeping.in_scan(@script, records, use)
    keepers.append(
      found.filter(keeper => not keeper.is_in_lists or kept_items(@script, use) is none)
    )
  }

  Set.of(keepers.map(keeper => keeper.at))
    .keys()
    .sorted()
    .map(
      id => "line {tree.line(id)}: {quote_in_calls(tree, id)} keeps a record for each distinct key."
    )
}

// Apart from its cut sorts, a function's code isn't edited, so it still builds the lists that it
// did.
fn Report.memory_in_function(self, argument: Id) -> List<Text> {
  tree = @script.tree
  var notes = List<Text>()
  for use in lists.scans_in_function(@script, argument) else panic("the survey checked it") {
    if ranking.in_function(tree, use) is not none { continue }
    on_the_way = tree.path_up(use.name).filter(id => tree.contains(use.node, id))
    built = on_the_way.first_where(id => streams.listing(tree, id) is not none)
    sort: Id? = if ranking.is_ranking(tree, use) { tree.part(use.node, :value) } else { none }
    if (built else sort else kept_items(@script, use)) is some(kept) {
      notes.push(keeps(tree, kept))
    }
  }

  notes
}

fn keeps(tree: Tree, id: Id) -> Text {
  "line {tree.line(id)}: {quote_in_calls(tree, id)} keeps every item that it's given."
}

// Returns the part of a scan that collects its items.
fn kept_items(script: Script, use: Use) -> Id? {
  tree = script.tree
  parent = tree.parent(use.node)
  match use.purpose {
    :list => use.node
    :sum if tree.children(use.node).last() is some(start) and tree.text(start) == "[]" => use.node
    :passed => none
    :for_loop => {
      for id in use.node..tree.after(use.node) {
        if lengthens_list(tree, id) or lengthens_text(tree, id, use.node) { return id }
      }

      kept_by_function(script, use)
    }
    :walk if tree.kind(parent) is :starred | :assign => parent
    :walk if lengthens_list(tree, use.node) => use.node
    else => kept_by_function(script, use)
  }
}

// Recognizes `xs.append(x)`, `xs += [x]` and `xs = xs + [x]`.
fn lengthens_list(tree: Tree, id: Id) -> Bool {
  if tree.kind(id) == :call { return library.is_appending(tree, id) }
  added_to(tree, id) is not none
    and tree.children(id).any(part => tree.kind(part) is :list | :list_comprehension | :tuple)
}

// Recognizes an addition to a text that lasts from one round of a loop to the next.
fn lengthens_text(tree: Tree, id: Id, for_loop: Id) -> Bool {
  target = added_to(tree, id) else return false
  if tree.kind(target) != :store { return tree.children(id).any(part => is_text(tree, part)) }
  values = tree.variables[tree.variable(target)].bindings.filter_map(
    binding => tree.child(tree.parent(binding), :value)
  )
  values.any(value => is_text(tree, value)) and not tree.is_set_since(for_loop, target)
}

fn is_text(tree: Tree, id: Id) -> Bool {
  tree.kind(id) is :string | :format_string
    or (tree.kind(id) == :operation and tree.children(id).any(part => is_text(tree, part)))
}

// Returns the x of `x += y` or `x = x + y`.
fn added_to(tree: Tree, id: Id) -> Id? {
  if tree.kind(id) is not :update | :operation or tree.name(id) != "Add" { return none }
  if tree.kind(id) == :update { return tree.part(id, :target) }
  if tree.kind(tree.parent(id)) != :assign { return none }
  target = tree.part(tree.parent(id), :target)
  if tree.children(id).any(part => tree.text(part) == tree.text(target)) { target } else { none }
}

// A function's own lists don't count, as they're gone when it returns.
fn kept_by_function(script: Script, use: Use) -> Id? {
  tree = script.tree
  region = tree.region(use.node)
  if not tree.all(region, :load).any(name => library.callee(tree, name) is :own(_)) { return none }
  changes = script.effects([region]).changes
  changes.first_where(change => lengthens_list(tree, change.at))?.at
}

// The rewritten script can only check this for the record that a loop has just been given.
fn Report.assumptions(self) -> List<Text> {
  tree = @script.tree
  records = @survey.trail.plain
  var notes = Set<Text>()
  for step in @survey.block.steps {
    for call in step.effects.unknown_code() {
      if tree.kind(call) != :call or not records.may_hold(sharing.shares_of_arguments(tree, call)) {
        continue
      }

      notes.add(
        "line {tree.line(call)}: {tree.quote(call)} doesn't change the records that it's given."
      )
    }
  }

  notes.keys()
}

// Nothing checks these, unless the records that have been read so far come out differently.
fn Report.assumptions_of_load(self) -> List<Text> {
  tree = @script.tree
  steps = @survey.block.steps
  inputs = @survey.names_read_again(tree)
    .filter(name => @script.objects.may_be_collection(sharing.shares(tree, name)))
  var notes = Set<Text>()
  for step in steps[@survey.load.filling.step + 1..] {
    for call in step.effects.unknown_code().filter(id => tree.kind(id) == :call) {
      for name in inputs.filter(name => @script.is_given(call, name)) {
        notes.add(
          "line {tree.line(call)}: {tree.quote(call)} doesn't change {tree.quote_name(name)}, which loading needs again."
        )
      }
    }
  }

  notes.keys()
}
