import sim
import ./cover { Cover }
import ./engines { expect_agreement }
import ./herding { Herding }
import ./rows { max_total }
import ./units { Animals }
import ./pricing { Award }
import ./samples {
  any_cover, any_district, any_future, any_marginal_district, any_narrow_district, any_policy,
  any_policy_with_cover, goats, policy_paying, season_of,
}

test "the counts match the plain version's after every season" (is_narrow: Bool) {
  (animals, money) = sim.one_of([(5, 5), (400, 5000), (rows.max_herd, 10_000_000)])
  district = if is_narrow { any_narrow_district() } else { any_district(animals, money) }
  policies = List.filled_by(Sim.below(4), _ => any_policy(district, money))
  future = any_future(district, 5)
  for seasons in 0..=future.size { expect_agreement(district, policies, future[..seasons]) }
}

test "and they do where families live near the edge" (_run: u32) {
  district = any_marginal_district()
  price = district.herding.restock_price
  policies = [0, price / 20, price].map(money => any_policy(district, money))
  expect_agreement(district, policies, any_future(district, 1 + Sim.below(8)))
}

test "and where each household has its own payouts" (_run: u32) {
  district = any_marginal_district()
  price = district.herding.restock_price
  policies = [price / 20, price].map(money => any_policy_with_cover(district, money))
  expect_agreement(district, policies, any_future(district, 1 + Sim.below(6)))
}

// Each is an earlier one with one season's award changed, if that.
fn related_policies(district: District, count: Size) -> List<Policy> {
  price = district.herding.restock_price
  var policies: List<Policy> = [any_policy(district, price / 4)]
  while policies.size < count {
    var policy = policies[Sim.below(policies.size)]
    amount = sim.one_of([0, 3 * price, 20 * price])
    policy.awards[Sim.below(district.history.size)] = Award { amount, arrival_month: Sim.below(3) }
    policies.push(policy)
  }

  policies
}

test "and where many policies pay alike for a while" (_run: u32) {
  var district = any_marginal_district()
  district.herds.truncate(6)
  policies = related_policies(district, sim.one_of([9, batch_size, batch_size + 1, 140]))
  expect_agreement(district, policies, any_future(district, 4))
}

test "and where policies have the same largest payouts, but cover different households" (
  _run: u32,
) {
  var district = any_marginal_district()
  district.herds.truncate(6)
  var policies = related_policies(district, sim.one_of([9, batch_size + 9]))
  for edit policy in policies {
    policy.cover = Cover { ..any_cover(district.herds), max_insured: sim.one_of([none, 1]) }
  }

  expect_agreement(district, policies, any_future(district, 3))
}

// Without births, nothing happens between the few droughts, so a household's luck decides its fate.
test "and over several blocks of households, with a long future making them small" {
  herding = each(
    Herding { ..goats(), local_spread: 30 },
    Herding { ..goats(), local_spread: 30, birth_percent: 0, living_cost: 0 },
  )

  herds = List.filled_by(140, at => Animals(60 + at))
  district = District { history: [season_of([100]), season_of([45])], herds, herding }
  policy = policy_paying([0, 30_000], arrival_month: 0)
  gap = if herding.birth_percent == 0 { 150 } else { 2 }
  future = List.filled_by(each(400, 520), at => Draw { season: Int(at % gap == 1), key: u32(at) })
  expect screening.block_size(future.size) < herds.size
  expect_agreement(district, [policy, pricing.no_insurance(district.history)], future)
}

test "the counts match on either side of each limit of the lanes" {
  herding = each(
    goats(),
    Herding { ..goats(), milk_value: each(163, 164, 2_500_000, 10_000_000) },
    Herding { ..goats(), milk_value: 1, largest_herd: each(32_767, 32_768, 1_000_000) },
    Herding { ..goats(), living_cost: each(63_534, 63_535) },
    Herding { ..goats(), restock_price: each(65_534, 65_535, 65_536) },
    Herding { ..goats(), birth_percent: 100 },
    Herding { ..goats(), bare_death_percent: 100 },
  )

  herds: List<Animals> = [0, 60, 150, 399, herding.largest_herd]
  district = District { history: [season_of([100, 100]), season_of([60, 0])], herds, herding }
  policies = [0, 70_000, each(max_total / 4, max_total)].map(
    amount => policy_paying([amount, amount], arrival_month: 1)
  )

  future = List.filled_by(4, at => Draw { season: Int(at == 2), key: 7 })
  expect_agreement(district, policies, future)
}

test "payouts whose sum overflows an Int are counted plainly" {
  district = District { history: [season_of([100])], herds: [], herding: goats() }
  policies = [policy_paying([1 << 56], arrival_month: 0)]
  expect_agreement(district, policies, List.filled(128, Draw { season: 0, key: 7 }))
}
