fn scan(step: Size, take needs: List<Size> = [], ready: Size = 0) -> Scan {
  Scan { step, ready, needs, is_mergeable: true }
}

expect assign_passes([]).is_empty()

test "two averages and the counts above them take two passes" {
  expect assign_passes([scan(1), scan(2, [0]), scan(3), scan(4, [2])]) == [1, 2, 1, 2]
}

test "a scan waits for an input that doesn't exist yet" {
  scans = [scan(1), scan(3, ready: 3), scan(4, ready: 1), scan(5, ready: 2)]
  expect assign_passes(scans) == [1, 2, 1, 2]
}

test "scans on both sides of an unmerged one still share a pass" {
  expect assign_passes([scan(1), Scan { ..scan(2), is_mergeable: false }, scan(3)]) == [1, 0, 1]
}
