fn scan(step: Size, take needs: List<Size> = [], ready: Size = 0) -> Scan {
  Scan { step, ready, needs, is_mergeable: true }
}

expect assign_passes([]).is_empty()

test "two averages and the counts above them take two passes" {
  expect assign_passes([scan(1), scan(2, [0]), scan(3), scan(4, [2])]) == [1, 2, 1, 2]
}

test "a scan waits for an input that doesn't exist yet" {
  scans = [scan(1), scan(3, ready: 3), scan(4, ready: 1), scan(5, ready: 2)]
  expect assign_passes(scans) == [1, 2, 1, 2]
}

test "scans on both sides of an unmerged one still share a pass" {
  expect assign_passes([scan(1), Scan { ..scan(2), is_mergeable: false }, scan(3)]) == [1, 0, 1]
}

test "a pass runs at the step of its first scan" {
  scans = [Scan { ..scan(1), is_mergeable: false }, scan(2), scan(4, [1]), scan(5)]
  expect Plan.of(scans).passes
    == [Pass { step: 2, members: [1, 3] }, Pass { step: 4, members: [2] }]
}

test "scans aren't in order if one depends on what can't have happened" {
  expect is_in_order([scan(1), scan(1, [0], ready: 1)])
  expect not is_in_order([scan(2), scan(1)])
  expect not is_in_order([scan(1, ready: 2)])
  expect not is_in_order([scan(1, [1]), scan(2)])
  expect not is_in_order([Scan { ..scan(1), is_mergeable: false }, scan(2, [0])])
}

test "a needed result is given as the reason before an input that isn't ready" {
  plan = Plan.of([scan(1), scan(3, ready: 3), scan(4, [0]), scan(6, ready: 6)])
  expect plan.reason(0) is none
  expect plan.reason(1) == Reason { wait: :needs_result, later: 2, earlier: 0 }
  expect plan.reason(2) == Reason { wait: :not_ready, later: 3, earlier: 1 }
}
