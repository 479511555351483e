// Decides which scans of the log share a pass. It knows nothing about Python.
//
// A script is a row of steps. A pass runs just before the step of its first scan, so the other
// scans in it happen earlier than they used to.

pub data Scan {
  step: Size,         // The step that uses the result.
  ready: Size,        // The first step before which the scan's inputs can be worked out.
  needs: List<Size>,  // The scans whose final results it uses, by their positions.
  is_mergeable: Bool,
}

// Why a scan has to be in a later pass than another.
pub type Wait = needs_result | not_ready

fn wait(scans: [Scan], later: Size, earlier: Size) -> Wait? {
  require earlier < later < scans.size
  claim (result is not none) == must_follow(scans, later, earlier)
  claim if result is some(:needs_result) { scans[later].needs.has(earlier) }
  claim if result is some(:not_ready) { scans[later].ready > scans[earlier].step }

  if not scans[later].is_mergeable or not scans[earlier].is_mergeable { return none }
  if scans[later].needs.has(earlier) { return :needs_result }
  if scans[later].ready > scans[earlier].step { :not_ready } else { none }
}

spec fn must_follow(scans: [Scan], later: Int, earlier: Int) -> Bool {
  0 <= earlier < later < scans.size
    and scans[later].is_mergeable
    and scans[earlier].is_mergeable
    and (scans[later].needs.any(needed => needed == earlier)
      or scans[later].ready > scans[earlier].step)
}

// The scans that can't be merged are in no pass, and each of the others is after all that it waits
// for.
spec fn is_valid(scans: [Scan], passes: [Size]) -> Bool {
  passes.size == scans.size
    and every i in 0..scans.size { (passes[i] != unmerged) == scans[i].is_mergeable }
    and every i in 0..scans.size {
      every j in 0..i {
        if must_follow(scans, i, j) { passes[j] < passes[i] }
      }
    }
}

// No scan is in a later pass than something forces it to be.
spec fn is_tight(scans: [Scan], passes: [Size]) -> Bool {
  every i in 0..passes.size {
    passes[i] <= 1 or any j in 0..i { must_follow(scans, i, j) and passes[j] + 1 == passes[i] }
  }
}

// The pass number of a scan that's left to read the log by itself.
pub const unmerged = 0

// One reading of the log, which runs just before `step`, and the positions of the scans that share
// it.
pub data Pass { step: Size, members: List<Size> }

// The explanation, the new script and the log's guard are all made from one of these.
pub type Plan {
  pub readonly scans: List<Scan>,
  pub readonly numbers: List<Size>,  // The number of each scan's pass, counting from 1.
  pub readonly passes: List<Pass>,
}
  claim is_in_order(@scans) and is_valid(@scans, @numbers) and is_tight(@scans, @numbers)
  claim is_grouped(@scans, @numbers, @passes, @scans.size)

// The scans are in the script's order, and a merged one only depends on what's merged above it.
fn is_in_order(scans: [Scan]) -> Bool {
  for at, scan in scans {
    if scan.ready > scan.step or scans[..at].any(earlier => earlier.step > scan.step) {
      return false
    }

    if scan.is_mergeable
        and scan.needs.any(needed => needed >= at or not scans[needed].is_mergeable) {
      return false
    }
  }

  true
}

// Each of the first `count` scans is in the pass that has its number and in no other, and each pass
// runs at the step of its first scan.
spec fn is_grouped(scans: [Scan], numbers: [Size], passes: [Pass], count: Int) -> Bool {
  0 <= count <= scans.size
    and numbers.size == scans.size
    and every i in 0..count {
      numbers[i] == unmerged
        or (numbers[i] <= passes.size and passes[numbers[i] - 1].members.has(i))
    }
    and every p, pass in passes {
      pass.members.size > 0
        and every member in pass.members {
          pass.members[0] <= member < count and numbers[member] == p + 1
        }
        and pass.step == scans[pass.members[0]].step
    }
}

pub fn Plan.of(take scans: List<Scan>) -> Plan {
  require is_in_order(scans)
  claim result.scans == old scans

  numbers = assign_passes(scans)
  var passes = List<Pass>()
  for position, number in numbers {
    invariant is_grouped(scans, numbers, passes, position)

    if number > passes.size {
      passes.push(Pass { step: scans[position].step, members: [position] })
    } else if number != unmerged {
      passes[number - 1].members.push(position)
    }
  }

  Plan { scans, numbers, passes }
}

// What would spoil a report: a pass runs before a scan's inputs exist, or after its result is
// wanted, or before a pass that works out something that it needs.
pub proof fn every_pass_runs_in_time(plan: Plan, p: Size, member: Size) {
  require p < plan.passes.size, plan.passes[p].members.has(member)
  claim plan.scans[member].ready <= plan.passes[p].step <= plan.scans[member].step
  claim every needed in plan.scans[member].needs {
    any q in 0..p { plan.passes[q].members.has(needed) }
  }

  claim every q in 0..p { plan.passes[q].step <= plan.passes[p].step }

  // The first scan of a pass waits for one in the pass before, so that pass starts no later.
  if p > 0 {
    spec first = plan.passes[p].members[0]
    prove any j in 0..first { plan.numbers[j] == p }
    prove plan.passes[p - 1].members[0] < first
    every_pass_runs_in_time(plan, p - 1, plan.passes[p - 1].members[0])
  }
}

// A scan that has to wait for one in the pass before its own.
pub data Reason { wait: Wait, later: Size, earlier: Size }

// Says why a pass can't be joined to the one before it. A needed result is the better reason.
pub fn Plan.reason(self, p: Size) -> Reason? {
  require p < @passes.size
  claim (result is none) == (p == 0)
  claim if result is some(Reason { wait, later, earlier }) {
    @passes[p].members.has(later) and @passes[p - 1].members.has(earlier) and match wait {
      :needs_result => @scans[later].needs.has(earlier)
      :not_ready => @scans[later].ready > @scans[earlier].step
    }
  }

  // The plan is tight, so the pass's first scan waits for something.
  spec first = @passes[p].members[0]
  prove p == 0 or any j in 0..first { must_follow(@scans, first, j) and @numbers[j] == p }
  @first_wait(p, :needs_result) else @first_wait(p, :not_ready)
}

fn Plan.first_wait(self, p: Size, wanted: Wait) -> Reason? {
  require p < @passes.size
  claim match result {
    some(found) => found.wait == wanted
      and @passes[p].members.has(found.later)
      and found.earlier < found.later
      and @numbers[found.earlier] == p
      and wait(@scans, found.later, found.earlier) == wanted
    none => every later in @passes[p].members {
      every j in 0..later { @numbers[j] != p or wait(@scans, later, j) != wanted }
    }
  }

  for later in @passes[p].members {
    for earlier in 0..later {
      if @numbers[earlier] == p and wait(@scans, later, earlier) == wanted {
        return Reason { wait: wanted, later, earlier }
      }
    }
  }

  none
}

// Returns the number of each scan's pass.
fn assign_passes(scans: [Scan]) -> List<Size> {
  claim is_valid(scans, result)
  claim is_tight(scans, result)

  // What would spoil a report: a scan runs beside one whose result it uses, or before its inputs
  // exist, or beside one that can't be merged.
  claim every b in 0..scans.size {
    every a in 0..b {
      if result[a] == result[b] and result[a] != unmerged {
        not scans[b].needs.has(a)
          and scans[b].ready <= scans[a].step
          and scans[a].is_mergeable
          and scans[b].is_mergeable
      }
    }
  }

  var passes = List<Size>()
  for scan in scans {
    passes.push(if scan.is_mergeable { last_awaited_pass(scans, passes) + 1 } else { unmerged })
  }

  passes
}

// Returns the latest pass that the next scan has to wait for, or 0.
fn last_awaited_pass(scans: [Scan], passes: [Size]) -> Size {
  require passes.size < scans.size
  claim every j in 0..passes.size {
    if must_follow(scans, passes.size, j) { passes[j] <= result }
  }

  claim result == 0
    or any j in 0..passes.size { must_follow(scans, passes.size, j) and passes[j] == result }

  var latest: Size = 0
  for earlier, pass in passes {
    if pass > latest and wait(scans, passes.size, earlier) is not none { latest = pass }
  }

  latest
}

// A valid plan that's tight, as the one from `assign_passes` is, has the fewest passes: no valid
// plan puts any of the first `count` scans in an earlier one.
pub proof fn no_plan_is_shorter(scans: [Scan], passes: [Size], other: [Size], count: Int) {
  require is_valid(scans, passes), is_tight(scans, passes), is_valid(scans, other)
  require 0 <= count <= scans.size
  claim every i in 0..count { passes[i] <= other[i] }

  if count > 0 { no_plan_is_shorter(scans, passes, other, count - 1) }
}
