test "a quorum is a majority of the other hosts" {
  expect [2, 3, 4, 5, 6, 7].map(hosts => quorum(hosts)) == [1, 2, 2, 3, 3, 4]
}

test "merging keeps the higher of each counter" {
  first = Counters { saved: 3, reserved: 4 }
  second = Counters { saved: 2, reserved: 6 }
  expect first.merged(second) == Counters { saved: 3, reserved: 6 }
  expect not first.covers(second) and not second.covers(first)
}

test "merging forgets nothing, in either order" (first: Counters, second: Counters) {
  merged = first.merged(second)
  expect merged.covers(first) and merged.covers(second)
  expect merged == second.merged(first)
}

test "a restart needs answers from half of all the hosts, rounded down" {
  expect [2, 3, 4, 5, 6, 7].map(hosts => answers_needed(hosts)) == [1, 1, 2, 2, 3, 3]
}
