// Reads the passes back out of the new script, to check that they're the ones that were planned.
//
// The script is made by edits to its text, and one edit can hide or displace another. That would
// often go unnoticed, since a result that's asked for before its pass has run is just None.
import ./plan { Plan }
import ./tree { Id, Tree }

pub data Outline { passes: List<WrittenPass> = [], requests: List<Request> = [] }

pub data WrittenPass {
  functions: List<Text>,
  is_above_request: Bool,  // Whether the script's next statement asks for a result.
}

// A call for the result of a pass's function, from the script or from another such function.
pub data Request { function: Text, passes_run: Size, caller: Text? = none }

// The function that a merged scan became, and that of the merged scan that it's a part of.
pub data Merged { function: Text, caller: Text? = none }

pub fn Outline.of(tree: Tree) -> Outline {
  functions = tree.all(tree.region(0), :function).filter(id => is_added_to_pass(tree, id))
  names = Set.of(functions.map(id => "{tree.name(id)}"))
  var outline = Outline {}, added = List<Id>(), skipped: Id = 0
  for id, node in tree.nodes {
    // A spare is a copy of a planned pass, in a block of its own.
    if node.kind == :assign and tree.text(id) == "_pass = _Pass(_log, is_spare=True)" {
      skipped = tree.after(node.parent)
    }

    if id < skipped { continue }
    if node.kind == :assign and tree.text(id) == "_pass = _Pass(_log)" {
      added.clear()
    } else if is_added_to_pass(tree, id) {
      added.push(id)
    } else if node.kind == :expression_statement and tree.text(id) == "_pass.run()" {
      outline.passes.push(WrittenPass {
        functions: added.map(function => "{tree.name(function)}"),
        is_above_request: is_above_request(tree, id, names),
      })
    } else if is_request(tree, id, names) {
      caller = added
        .last_where(function => tree.contains(function, id))
        .map(function => "{tree.name(function)}")
      outline.requests.push(Request {
        function: node.name,
        passes_run: outline.passes.size,
        caller,
      })
    }
  }

  outline
}

fn is_added_to_pass(tree: Tree, id: Id) -> Bool {
  tree.kind(id) == :function and tree.text(id).starts_with("@_pass.add\n")
}

fn is_request(tree: Tree, id: Id, functions: Set<Text>) -> Bool {
  tree.kind(id) == :load and tree.role(id) == :callee and functions.has(tree.name(id))
}

// Only other passes and a release of the guard can come between.
fn is_above_request(tree: Tree, run: Id, functions: Set<Text>) -> Bool {
  next = tree.children_as(tree.parent(run), tree.role(run)).first_where(
    id => id > run
      and not is_added_to_pass(tree, id)
      and tree.text(id) is not "_pass = _Pass(_log)" | "_pass.run()" | "_guard.release()"
  ) else return false
  tree.all(tree.region(next), :load).any(id => is_request(tree, id, functions))
}

// `merged` has an entry for each of the plan's scans.
pub fn Outline.follows(self, plan: Plan, merged: [Merged?]) -> Bool {
  require merged.size == plan.scans.size

  // The script has just the planned passes, and each scan is in the one that was planned for it.
  claim if result {
    @passes.size == plan.passes.size and every i in 0..merged.size {
      every p in 0..@passes.size { is_in(merged[i], @passes[p]) == (plan.numbers[i] == p + 1) }
    }
  }

  // What would spoil a report: a calculation shares a written pass with one whose result it needs,
  // or comes before it, or a scan that can't be merged is in one, or a result is asked for too
  // soon.
  claim if result {
    every i in 0..merged.size {
      every p in 0..@passes.size {
        if is_in(merged[i], @passes[p]) {
          plan.scans[i].is_mergeable and every needed in plan.scans[i].needs {
            needed < merged.size and every q in 0..@passes.size {
              if is_in(merged[needed], @passes[q]) { q < p }
            }
          }
        }
      }
    }
  }

  claim if result {
    every request in @requests {
      every p in 0..@passes.size {
        if @passes[p].functions.has(request.function) { p < request.passes_run }
      }
    }
  }

  if @passes.size != plan.passes.size or not @has_requests(plan, merged) { return false }
  for p, pass in @passes {
    for i, scan in merged {
      invariant every j in 0..i { is_in(merged[j], pass) == (plan.numbers[j] == p + 1) }

      if is_in(scan, pass) != (plan.numbers[i] == p + 1) { return false }
    }

    has_stray = pass.functions.any(name => not merged.any(scan => scan?.function == name))
    is_late =
      @requests.any(request => request.passes_run <= p and pass.functions.has(request.function))
    if has_stray or is_late or not pass.is_above_request { return false }
  }

  true
}

fn is_in(scan: Merged?, pass: WrittenPass) -> Bool {
  scan is some(written) and pass.functions.has(written.function)
}

// Each scan has become a request. The script's own are in their old order, and come after just the
// passes that were planned above them. A function may also repeat lines that have others.
fn Outline.has_requests(self, plan: Plan, merged: [Merged?]) -> Bool {
  var planned = List<Request>()
  for i, scan in merged {
    Merged { function, caller } = scan else continue
    if caller is none {
      passes_run = plan.passes.count(pass => pass.step <= plan.scans[i].step)
      planned.push(Request { function, passes_run })
    } else if not @requests.any(
      request => request.function == function and request.caller == caller
    ) {
      return false
    }
  }

  @requests.filter(request => request.caller is none) == planned
}
