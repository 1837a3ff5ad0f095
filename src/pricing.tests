import ./samples { early_contract, season_of }

// For one animal, the early contract pays 0, 500, 0 and 1,000.
fn four_seasons() -> History {
  [season_of([90, 90]), season_of([60, 60]), season_of([80, 80]), season_of([30, 30])]
}

fn amounts(policy: Policy) -> List<Size> { policy.awards.map(award => award.amount) }

test "the budget is shared among the seasons that pay" {
  policy = price(early_contract(), four_seasons(), 3000)
  expect policy.premium == 375
  expect amounts(policy) == [0, 4000, 0, 8000]
}

test "a loading raises the premium, so the budget buys less" {
  policy = price(Contract { ..early_contract(), loading: 25 }, four_seasons(), 3000)
  expect policy.premium == 469
  expect amounts(policy) == [0, 3200, 0, 6400]
}

test "a larger sum insured changes the premium and not what a household gets" {
  policy = price(Contract { ..early_contract(), sum_insured: 2000 }, four_seasons(), 3000)
  expect policy.premium == 750
  expect amounts(policy) == [0, 4000, 0, 8000]
}

test "a contract that never triggers costs nothing and pays nothing" {
  policy = price(Contract { ..early_contract(), trigger: 20, exit: 10 }, four_seasons(), 3000)
  expect policy.premium == 0
  expect amounts(policy) == [0, 0, 0, 0]
}

test "equal indexes get equal awards, even if that leaves a shilling over" {
  history: History = [season_of([30]), season_of([30]), season_of([100])]
  expect amounts(price(early_contract(), history, 1)) == [1, 1, 0]
}
