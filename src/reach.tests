import sim
import ./comparison { Study }
import ./contracts { Contract }
import ./futures { Sampling }
import ./history { History }
import ./samples {
  any_future, any_marginal_district, any_policy_with_cover, early_contract, goats, policy_paying,
  season_of,
}
import ./units { Animals }

fn with_limit(district: District, largest_herd: Animals) -> District {
  District { ..district, herding: Herding { ..district.herding, largest_herd } }
}

test "where a limit is called unreached, no limit at all gives the same books" (_run: u32) {
  var district = any_marginal_district()
  district.herds.truncate(sim.one_of([1, 5, 70]))
  price = district.herding.restock_price
  policies = [0, price / 10].map(money => any_policy_with_cover(district, money))
  future = any_future(district, 1 + Sim.below(4))
  if is_unreached(district, policies, future) {
    expect plain.run_future(district, policies, future)
      == plain.run_future(with_limit(district, 1_000_000), policies, future)
  }
}

// Whether a herd of 128 may reach the limit. It's the last of 70, and the others are smaller.
// Season 0 is good, and season 1 kills a quarter of the unfed animals. Each pays this amount.
fn may_reach(limit: Animals, seasons: [Size], amount: Size = 0, living_cost: Int = 0) -> Bool {
  herds = List.filled(69, Animals(10)) + [128]
  rules = Herding {
    ..goats(),
    viable_herd: 0,
    largest_herd: limit,
    living_cost,
    restock_price: 400,
  }

  district = District { history: [season_of([100]), season_of([32])], herds, herding: rules }
  policies = [
    pricing.no_insurance(district.history),
    policy_paying([amount, amount], arrival_month: 0),
  ]
  not is_unreached(district, policies, seasons.map(season => Draw { season, key: 7 }))
}

test "the ceiling follows births and restocking" {
  expect may_reach(200, [0, 0]) and not may_reach(201, [0, 0])
  expect may_reach(170, [0], 4000) and not may_reach(171, [0], 4000)
}

test "droughts and forced sales hold the ceiling down, however long the future" {
  expect not may_reach(161, List.filled_by(1000, at => Size(at % 2)))
  expect not may_reach(129, List.filled(1000, 0), living_cost: 100_000)
}

test "a limit is lowered only if it's too high for the lanes, and the viable herd isn't" {
  district = District { history: [season_of([100])], herds: [1], herding: goats() }
  expect lowered(with_limit(district, max_herd)) is none
  expect lowered(with_limit(district, max_herd + 1)) == with_limit(district, max_herd)

  rules = Herding { ..goats(), viable_herd: max_herd + 1, largest_herd: max_herd + 1 }
  expect lowered(District { ..district, herding: rules }) is none
}

// Two good seasons bring a herd of 20,971 to about 32,767.
test "herds that pass the lanes' limit in some futures are followed to their real size" {
  history: History = [season_of([100]), season_of([60, 32])]
  herds: List<Animals> = [100, each(20_969, 20_971, 20_973, max_herd, max_herd + 1)]
  rules = Herding { ..goats(), viable_herd: 20_000, largest_herd: each(max_herd + 1, 1_000_000) }
  study = Study {
    district: District { history, herds, herding: rules },
    contracts: [Contract { ..early_contract(), watch_months: 1 }],
    budget: 6000,
    premium_limit: 400,
  }

  sampling = Sampling { futures: 8, seasons: 3, block: 1, seed: 1 }
  var expected = comparison.compare(study, sampling, :plain)
  expect comparison.compare(study, sampling, :bookkeeping) == expected

  (expected.uninsured.outcome.books, expected.candidates[0].outcome.books) = (none, none)
  expect comparison.compare(study, sampling, :counting) == expected
}
