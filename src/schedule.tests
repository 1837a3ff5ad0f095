test "a policy forks in the season in which its payments first differ from all that are followed" {
  arrivals: List<List<Size>> = [
    [0, 0, 0, 0],
    [0, 5, 0, 0],
    [0, 5, 7, 1],
    [0, 0, 7, 1],
    [0, 5, 0, 0],
  ]
  payments = Schedule(arrivals, [0, 2, 4])
  expect payments.forks.run(0) == [Fork { slot: 1, parent: 0 }]
  expect payments.forks.run(1) == [Fork { slot: 2, parent: 1 }, Fork { slot: 3, parent: 0 }]
  expect payments.forks.run(2) == [Fork { slot: 4, parent: 1 }]
  expect payments.by_month.run(1) == [Payment { slot: 1, amount: 5 }]
  expect payments.by_month.run(2)
    == [Payment { slot: 2, amount: 7 }, Payment { slot: 3, amount: 7 }]
}
