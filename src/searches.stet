// Keeps a search from reading the log again for each record, by building the list that it looks in.
import ./block
import ./effects { Script }
import ./lists
import ./obstacles { Obstacle, obstacle }
import ./schedule { Schedule }
import ./survey { Survey }
import ./tree { Id, Tree }
import ./uses { Use }

// Only the schedule shows which searches run just once, so a script that has others is planned
// again.
pub fn planned(script: Script) -> (Survey, Schedule) {
  tree = script.tree
  var held = Map<Size, Obstacle>()
  loop {
    survey = Survey.of(script, held)
    schedule = Schedule.of(script, survey)
    var refusal: Obstacle? = none
    already = held.size
    for calculation in schedule.calculations {
      if calculation.why_unmerged is none { continue }
      use = calculation.use
      filter =
        survey.lists.chain(tree, survey.block, use.name).filter(each => not each.is_alias()).pop()
      can_hold = filter is some(last) and last.filling.list != survey.load.filling.list
      if not is_repeated_search(script, survey, use, can_hold) { continue }
      shown = tree.quote(uses.comparison_around(tree, use.node) else use.node)
      reason = "{shown} needs {tree.quote_name(use.name)} as a real list"
      if can_hold and filter is some(searched) {
        _ = held.get_or_insert(searched.filling.step, obstacle(tree, use.name, reason))
      } else if refusal is none {
        refusal = obstacle(
          tree,
          use.name,
          "{reason}, or it would read the log for each record. Collect what it looks for in a set first",
        )
      }
    }

    // Building a filter may let a search of the log be merged, so that's tried first.
    if held.size > already { continue }
    if refusal is some(found) { fail found }
    return (survey, schedule)
  }
}

// Says whether a use searches its list more often when the log is longer.
fn is_repeated_search(script: Script, survey: Survey, use: Use, can_hold: Bool) -> Bool {
  tree = script.tree
  inner = lists.with_inner_scans(script, use)
  around_calls = inner
    .filter(each => each.purpose == :passed)
    .flat_map(each => repeaters(tree, survey, each.node))
  for search in inner.filter(each => is_search(tree, each)) {
    comparison = uses.comparison_around(tree, search.node)
    for repeater in repeaters(tree, survey, comparison else search.node) + copy around_calls {
      // A loop over the sites, say, may call `any` for each, as it may make any other scan.
      if is_for_each_record(script, survey, repeater)
          or (comparison is not none and may_grow(script, survey, repeater, use, can_hold)) {
        return true
      }
    }
  }

  false
}

fn is_search(tree: Tree, use: Use) -> Bool {
  use.purpose == :search or uses.comparison_around(tree, use.node) is not none
}

// Returns all that may run a node many times in one run of its step or its function.
fn repeaters(tree: Tree, survey: Survey, id: Id) -> List<Id> {
  statement: Id = tree.path_up(id).first_where(
    outer => tree.kind(outer) == :function
      or survey.block.steps.any(step => step.statement == outer)
  ) else 0

  var found = List<Id>(), at = id
  while block.repeater(tree, at, statement) is some(outer) {
    found.push(outer)
    at = outer
  }

  found
}

// Returns the code that decides how often a loop, a comprehension or a lambda runs.
fn controls(tree: Tree, repeater: Id) -> List<Id> {
  match tree.kind(repeater) {
    :for_loop => [tree.part(repeater, :iterable)]
    :while_loop => [repeater]
    :lambda => [tree.path_up(repeater).first_where(id => tree.kind(id) == :call) else repeater]
    else => tree.all_clauses(repeater).map(clause => tree.part(clause, :iterable))
  }
}

fn all_scans(script: Script, survey: Survey) -> List<Use> {
  survey.uses.flat_map(use => lists.with_inner_scans(script, use))
}

// Says whether a loop is a scan, or goes over a list that a scan has built.
fn is_for_each_record(script: Script, survey: Survey, repeater: Id) -> Bool {
  tree = script.tree
  if tree.kind(repeater) == :while_loop { return false }
  all_scans(script, survey).any(scan => controls(tree, repeater).any(control => {
    is_its_list = scan.purpose == :list and scan.node == (tree.definition(control) else control)
    is_its_list
      or (tree.contains(scan.node, repeater)
        and tree.contains(control, scan.name)
        and (tree.kind(repeater) != :lambda or not is_search(tree, scan)))
  }))
}

// Says whether anything that controls a loop may have come from the records. Another file may be
// the log again, which is worth building a list for, but not a refusal.
fn may_grow(script: Script, survey: Survey, repeater: Id, use: Use, counts_files: Bool) -> Bool {
  tree = script.tree
  scans =
    all_scans(script, survey).filter(scan => scan.purpose != :passed and not is_search(tree, scan))
  first_step = survey.block.steps[0].statement
  var pending = controls(tree, repeater).map(id => tree.region(id))
  var seen = Set.of(survey.lists.variables())
  while pending.pop() is some(region) {
    if scans.any(scan => region.has(scan.name)) { return true }
    if counts_files and script.effects([region]).others.any(other => other.1 == :reads_file) {
      return true
    }

    for name in tree.inputs(region) {
      variable = tree.variables[tree.variable(name)]
      if tree.library_name(name) is not none or not seen.add(tree.variable(name)) { continue }
      if tree.is_comprehension(variable.scope) {
        pending.append(controls(tree, variable.scope).map(id => tree.region(id)))
      } else if not tree.contains(variable.scope, first_step) {
        pending.append([tree.region(variable.scope), tree.region(use.node)])
      } else {
        watch = script.watch(name)
        for step in survey.block.steps {
          if not watch.possible_changes(tree, step.effects).is_empty() {
            pending.append(copy step.effects.regions)
          }
        }
      }
    }
  }

  false
}
