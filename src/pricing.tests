import sim
import ./samples { any_between, any_cover, any_district, early_contract, season_of }

// For one animal, the early contract pays 0, 500, 0 and 1,000.
fn four_seasons() -> History {
  [season_of([90, 90]), season_of([60, 60]), season_of([80, 80]), season_of([30, 30])]
}

fn amounts(policy: Policy) -> List<Size> { policy.awards.map(award => award.amount) }

test "the budget is shared among the seasons that pay" {
  policy = price(early_contract(), four_seasons(), [50, 0], 3000)
  expect policy.premium == 375
  expect amounts(policy) == [0, 4000, 0, 8000]
}

test "a loading raises the premium, so the budget buys less" {
  policy = price(Contract { ..early_contract(), loading: 25 }, four_seasons(), [50, 0], 3000)
  expect policy.premium == 469
  expect amounts(policy) == [0, 3200, 0, 6400]
}

test "a larger sum insured changes the premium and not what a household gets" {
  policy = price(Contract { ..early_contract(), sum_insured: 2000 }, four_seasons(), [50, 0], 3000)
  expect policy.premium == 750
  expect amounts(policy) == [0, 4000, 0, 8000]
}

test "a contract that never triggers costs nothing and pays nothing" {
  policy =
    price(Contract { ..early_contract(), trigger: 20, exit: 10 }, four_seasons(), [50, 0], 3000)
  expect policy.premium == 0
  expect amounts(policy) == [0, 0, 0, 0]
}

test "equal indexes get equal awards, even if that leaves a shilling over" {
  history: History = [season_of([30]), season_of([30]), season_of([100])]
  expect amounts(price(early_contract(), history, [50, 0], 1)) == [1, 1, 0]
}

const herds: List<Animals> = [0, 20, 24, 80]

// What each of those households gets for the worst season.
fn largest_awards(policy: Policy) -> List<Size> {
  herds.map(herd => policy.awards[3].for_shares(policy.cover.shares(herd)))
}

test "covering fewer households pays each more, at the same premium" {
  policy = price(Contract { ..early_contract(), min_herd: 24 }, four_seasons(), herds, 3000)
  expect policy.premium == 375
  expect largest_awards(policy) == [0, 0, 16_000, 16_000]
  expect policy.coverage == Coverage { households: 2, cost: 12_000, largest_payout: 16_000 }
}

test "by the animal, the premium is what an animal really costs, whatever the sum insured" {
  contract = Contract { ..early_contract(), max_insured: 25, sum_insured: each(2, 1000) }
  policy = price(contract, four_seasons(), herds, 3000)
  expect policy.premium == 174
  expect largest_awards(policy) == [0, 9275, 11_130, 11_594]
  expect policy.coverage
    == Coverage { households: 3, animals: 69, cost: 12_000, largest_payout: 11_594 }
}

test "a contract with no shares pays nothing and costs nothing" {
  nobody = Contract { ..early_contract(), min_herd: 81 }
  policy = price(nobody, four_seasons(), herds, 3000)
  expect (policy.premium, policy.coverage) == (375, Coverage {})

  no_animals = Contract { ..early_contract(), max_herd: 0, max_insured: 5 }
  by_animal = price(no_animals, four_seasons(), herds, 3000)
  expect (by_animal.premium, by_animal.coverage) == (0, Coverage { animals: 0 })
}

// A household with 999,999 shares is due exactly 999,998, and one with a million just under
// 999,999.
test "a fraction tells apart the closest rates that can round differently" {
  award = Award.of(999_998, 999_999, [999_999, 1_000_000], 0)
  expect (award.for_shares(999_999), award.for_shares(1_000_000)) == (999_998, 999_998)
}

// A slow model, which follows the rules word for word.
test "any contract's awards, cost and premium are as the rules say" (_run: u32) {
  district = any_district(sim.one_of([5, 400, 1_000_000]), 1000)
  (past, all) = (district.history, district.herds)
  Cover { min_herd, max_herd, max_insured } = any_cover(all)
  contract = Contract {
    ..early_contract(),
    trigger: any_between(41, 1000),
    sum_insured: any_between(1, 10_000_000),
    loading: any_between(0, 1000),
    min_herd,
    max_herd,
    max_insured,
  }

  budget = any_between(1, 10_000_000)
  policy = price(contract, past, all, budget)
  shares = all.map(herd => {
    if herd < min_herd or herd > max_herd {
      0
    } else if max_insured is some(cap) {
      min(herd, cap)
    } else {
      1
    }
  })

  pool = budget * past.size * 100 / (100 + contract.loading)
  whole = i128(shares.sum()) * past.sum(season => contract.payout(season))
  var awards = List<Int>()
  for at, season in past {
    for own in shares {
      due = if whole == 0 {
        0
      } else {
        Int(i128(pool) * all.size * own * contract.payout(season) / whole)
      }

      expect policy.awards[at].for_shares(own) == due
      awards.push(due)
    }
  }

  cost = (awards.sum() * (100 + contract.loading)).ceil_div(100 * past.size)
  expect policy.coverage.households == shares.count(own => own > 0)
  expect (policy.coverage.cost, policy.coverage.largest_payout) == (cost, awards.max() else 0)
  expect cost <= budget * all.size
  if max_insured is not none {
    expect policy.coverage.animals == shares.sum()
    expect policy.premium == if shares.sum() == 0 { 0 } else { cost.ceil_div(shares.sum()) }
  }
}
