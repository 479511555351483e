// Plans a script with its calls written out, as far as that lets it be streamed.
import ./calls { Calls }
import ./effects { Script }
import ./inlining
import ./obstacles { Obstacle }
import ./schedule { Schedule }
import ./searches
import ./survey { Survey }
import ./tree { Id, Tree }

// The script is the one that the survey and the schedule are of.
pub data Planned { script: Script, survey: Survey, schedule: Schedule }

// A function's code is hardly edited if its calls are left as they are, so it can do a few things
// that other code can't. If leaving it doesn't help, the first refusal has the real cause.
pub fn planned(original: Script) -> Planned {
  var left = Set<Id>(), refusal: Obstacle? = none
  while with_calls_written_out(original, left) is some((script, functions)) {
    return planned_as_it_is(script) catch Obstacle(found) {
      if refusal is none { refusal = found }
      blamed = functions.filter(function => has_line(original.tree, function, found.line))
      if blamed.is_empty() { break }
      left.extend(blamed)
      continue
    }
  }

  planned_as_it_is(original) catch Obstacle(found) { fail refusal else found }
}

fn planned_as_it_is(take script: Script) -> Planned {
  (found, schedule) = searches.planned(script)
  Planned { script, survey: found, schedule }
}

// Says whether a line is in a function, or has a call of it.
fn has_line(tree: Tree, function: Id, line: Size) -> Bool {
  tree.line(function) <= line <= tree.line(tree.after(function) - 1)
    or tree.all(tree.region(0), :load)
      .any(name => tree.line(name) == line and tree.definition(name) == function)
}

// The log is the list that's scanned most once its calls are written out. This returns that script
// and the functions that were called, or none if the log is given to no function.
fn with_calls_written_out(original: Script, left: Set<Id>) -> (Script, List<Id>)? {
  tree = original.tree
  if not tree.nodes.any(node => node.kind is :function | :lambda) { return none }
  loads = survey.loads(original)
  var best: (Script, List<Id>)? = none, most = -1
  for (steps, load, scans) in loads {
    found = Calls.of(original, steps, load, left)
    script = if found.matter() { written_out(original, found) } else { none }
    count = if loads.size > 1 and script is some(flat) {
      survey.busiest_load(flat)?.2 else 0
    } else {
      scans
    }

    if count <= most { continue }
    most = count
    best = script.map(flat => (flat, found.all[1..].map(call => call.function)))
  }

  best
}

fn written_out(original: Script, found: Calls) -> Script? {
  inlining.Inlined { text, origins } = inlining.inlined(original, found)
  tree = Tree.parse_inlined(text, origins) catch _ { return none }
  if is_too_deep(tree) { none } else { Script.new(tree) }
}

// Python allows 100 levels of indentation, and 20 loops, handlers and the like inside each other.
// The guard and the passes need some of those.
fn is_too_deep(tree: Tree) -> Bool {
  var levels: List<Int> = [0], blocks: List<Int> = [0]
  for id in 1..tree.nodes.size {
    outer = tree.parent(id)
    is_indented = tree.role(id) is :body | :orelse | :finally and not tree.is_elif(id)
    levels.push(levels[outer] + if is_indented { 1 } else { 0 })
    blocks.push(blocks[outer] + blocks_opened(tree, id))
  }

  levels.any(count => count > 80) or blocks.any(count => count > 17)
}

fn blocks_opened(tree: Tree, id: Id) -> Int {
  match tree.kind(id) {
    :for_loop | :while_loop | :handler => 1
    :try_statement => if tree.child(id, :finally) is none { 1 } else { 2 }
    :with_statement => tree.children_as(id, :other).size
    else => 0
  }
}
