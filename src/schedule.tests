test "a policy forks in the month in which its payments first differ from all that are followed" {
  arrivals: List<List<Size>> = [
    [0, 0, 0, 0],
    [0, 5, 0, 0],
    [0, 5, 7, 1],
    [0, 0, 7, 1],
    [0, 5, 0, 0],
  ]
  plan = Schedule(arrivals, 4, uneven: 0)
  expect plan.forks.run(0).is_empty() and plan.forks.run(3).is_empty()
  expect plan.forks.run(1) == [Fork { slot: 1, parent: 0 }]
  expect plan.forks.run(2) == [Fork { slot: 2, parent: 1 }, Fork { slot: 3, parent: 0 }]
  expect plan.twins == [Fork { slot: 4, parent: 1 }]
  expect plan.payments.run(1) == [Payment { slot: 1, amount: 5 }]
  expect plan.payments.run(2) == [Payment { slot: 2, amount: 7 }, Payment { slot: 3, amount: 7 }]
}

test "a policy that doesn't pay all households alike forks as soon as it pays any" {
  arrivals: List<List<Size>> = List.filled(4, [0, 5])
  plan = Schedule(arrivals, 2, uneven: 0b0110)
  expect plan.forks.run(0).is_empty()
  expect plan.forks.run(1) == [Fork { slot: 1, parent: 0 }, Fork { slot: 2, parent: 0 }]
  expect plan.twins == [Fork { slot: 3, parent: 0 }]
}
