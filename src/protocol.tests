test "a quorum is a majority of the other hosts" {
  expect [2, 3, 4, 5, 6, 7].map(hosts => quorum(hosts)) == [1, 2, 2, 3, 3, 4]
}

test "merging news of one boot keeps the higher of each counter" {
  gap = Gap { booted: 0, next: 2 }
  first = Counters { saved: 3, reserved: 4, gap }
  second = Counters { saved: 2, reserved: 6, gap }
  expect first.merged(second) == Counters { saved: 3, reserved: 6, gap }
  expect not first.covers(second) and not second.covers(first)
}

test "a later boot abandons a higher saved counter, but no reservation" {
  before = Counters { saved: 1, reserved: 5, gap: Gap { booted: 0, next: 1 } }
  after = Counters { saved: 0, reserved: 3, gap: Gap { booted: 0, next: 3 } }
  expect before.merged(after) == Counters { ..after, reserved: 5 }
  expect [0, 1, 2, 3].map(disk => after.allows(disk)) == [true, false, false, true]
}

test "merging forgets nothing, in either order" (first: Counters, second: Counters) {
  merged = first.merged(second)
  expect merged.covers(first) and merged.covers(second)
  expect merged == second.merged(first)
}

test "a restart needs answers from half of all the hosts, rounded down" {
  expect [2, 3, 4, 5, 6, 7].map(hosts => answers_needed(hosts)) == [1, 1, 2, 2, 3, 3]
}
