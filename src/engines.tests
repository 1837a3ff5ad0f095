// Counting and bookkeeping are tested here, against the plain version, on each route.
import sim
import ./cover { Cover }
import ./herding { Herding }
import ./history { History }
import ./pricing { Award }
import ./rows { max_herd }
import ./samples {
  any_cover, any_district, any_future, any_marginal_district, any_narrow_district, any_policy,
  any_policy_with_cover, goats, policy_paying, season_of,
}
import ./schedule { batch_size }
import ./units { Animals, Pasture }

// Checks that both engines with lanes give the plain version's outcomes.
fn expect_agreement(district: District, policies: [Policy], future: [Draw]) {
  expected = plain.run_future(district, policies, future)
  expect run_by_route(:bookkeeping, district, policies, future) == expected
  expect run_by_route(:counting, district, policies, future)
    == expected.map(outcome => Outcome { ..outcome, books: none })
}

fn route_of(engine: LaneEngine, district: District, policies: [Policy], future: [Draw]) -> Route {
  arrivals = policies.map(policy => dues.largest(district, policy, future))
  route(engine, district, policies, future, arrivals)
}

// Every study at these scales fits in the lanes, and the last fills them.
table Scale | animals: Int | money: Int {
  tiny      | 5            | 5
  goats     | 400          | 5000
  largest   | 32_767       | 10_000_000
}

test "studies of any scale fit the lanes, and the engines agree after every season" (scale: Scale) {
  district = any_district(scale.animals, scale.money)
  policies = List.filled_by(1 + Sim.below(3), _ => any_policy(district, scale.money))
  future = any_future(district, 5)
  expect route_of(:bookkeeping, district, policies, future) is :lanes
  for seasons in 0..=future.size { expect_agreement(district, policies, future[..seasons]) }
}

test "studies with cover fit the lanes at any scale, and the engines agree" (scale: Scale) {
  district = any_district(scale.animals, scale.money)
  policies = List.filled_by(1 + Sim.below(3), _ => any_policy_with_cover(district, scale.money))
  future = any_future(district, 5)
  expect route_of(:bookkeeping, district, policies, future) is :lanes
  expect_agreement(district, policies, future)
}

test "the engines agree after every season, whether counting has 16-bit lanes or 32" (
  is_narrow: Bool,
) {
  (animals, money) = sim.one_of([(5, 5), (400, 5000), (max_herd, 10_000_000)])
  district = if is_narrow { any_narrow_district() } else { any_district(animals, money) }
  policies = List.filled_by(Sim.below(4), _ => any_policy(district, money))
  future = any_future(district, 5)
  for seasons in 0..=future.size { expect_agreement(district, policies, future[..seasons]) }
}

test "the engines agree where families live near the edge" (_run: u32) {
  district = any_marginal_district()
  price = district.herding.restock_price
  policies = [0, price / 20, price].map(money => any_policy(district, money))
  expect_agreement(district, policies, any_future(district, 1 + Sim.below(8)))
}

test "the engines agree where families near the edge each have their own payouts" (_run: u32) {
  district = any_marginal_district()
  price = district.herding.restock_price
  policies = [price / 20, price].map(money => any_policy_with_cover(district, money))
  expect_agreement(district, policies, any_future(district, 1 + Sim.below(6)))
}

// Each is an earlier one with one season's award changed, if that.
fn related_policies(district: District, count: Size) -> List<Policy> {
  price = district.herding.restock_price
  var policies: List<Policy> = [any_policy(district, price / 4)]
  while policies.size < count {
    var policy = policies[Sim.below(policies.size)]
    amount = sim.one_of([0, 3 * price, 20 * price])
    policy.awards[Sim.below(district.history.size)] = Award { amount, arrival_month: Sim.below(3) }
    policies.push(policy)
  }

  policies
}

test "the engines agree where many policies pay alike for a while" (_run: u32) {
  var district = any_marginal_district()
  district.herds.truncate(6)
  policies = related_policies(district, sim.one_of([9, batch_size, batch_size + 1, 140]))
  expect_agreement(district, policies, any_future(district, 4))
}

test "the engines agree where policies have the same largest payouts, for different households" (
  _run: u32,
) {
  var district = any_marginal_district()
  district.herds.truncate(6)
  var policies = related_policies(district, sim.one_of([9, batch_size + 9]))
  for edit policy in policies {
    policy.cover = Cover { ..any_cover(district.herds), max_insured: sim.one_of([none, 1]) }
  }

  expect_agreement(district, policies, any_future(district, 3))
}

// Without births, nothing happens between the few droughts, so a household's luck decides its fate.
test "the engines agree over several blocks of households, which a long future makes small" {
  herding = each(
    Herding { ..goats(), local_spread: 30 },
    Herding { ..goats(), local_spread: 30, birth_percent: 0, living_cost: 0 },
  )

  herds = List.filled_by(140, at => Animals(60 + at))
  district = District { history: [season_of([100]), season_of([45])], herds, herding }
  policy = policy_paying([0, 30_000], arrival_month: 0)
  gap = if herding.birth_percent == 0 { 150 } else { 2 }
  future = List.filled_by(each(400, 520), at => Draw { season: Int(at % gap == 1), key: u32(at) })
  expect screening.block_size(future.size) < herds.size
  expect_agreement(district, [policy, pricing.no_insurance(district.history)], future)
}

test "the engines agree on either side of each limit of the lanes" {
  herding = each(
    goats(),
    Herding { ..goats(), milk_value: each(163, 164, 2_500_000, 10_000_000) },
    Herding { ..goats(), milk_value: 1, largest_herd: each(32_767, 32_768, 1_000_000) },
    Herding { ..goats(), living_cost: each(63_534, 63_535) },
    Herding { ..goats(), restock_price: each(65_534, 65_535, 65_536) },
    Herding { ..goats(), birth_percent: 100 },
    Herding { ..goats(), bare_death_percent: 100 },
  )

  herds: List<Animals> = [0, 60, 150, 399, herding.largest_herd]
  district = District { history: [season_of([100, 100]), season_of([60, 0])], herds, herding }
  policies = [0, 70_000, each(max_total / 4, max_total)].map(
    amount => policy_paying([amount, amount], arrival_month: 1)
  )

  future = List.filled_by(4, at => Draw { season: Int(at == 2), key: 7 })
  expect_agreement(district, policies, future)
}

// Checks three years of one pasture reading, and returns whether their books fitted in the lanes.
fn fits_and_agrees(rules: Herding, herd: Animals, pasture: Pasture, amount: Size) -> Bool {
  history: History = [season_of(List.filled(12, pasture))]
  district = District { history, herds: [herd, 1], herding: rules }
  policies = [policy_paying([amount], arrival_month: 1)]
  future = List.filled(3, Draw { season: 0, key: 7 })
  expect_agreement(district, policies, future)
  route_of(:bookkeeping, district, policies, future) is :lanes
}

test "the largest herd fits when all of it dies or gives birth, and a larger one falls back" {
  extreme = Herding {
    ..goats(),
    bare_death_percent: 100,
    birth_percent: 100,
    largest_herd: max_herd,
  }

  for pasture in [0, 100] {
    expect fits_and_agrees(extreme, max_herd, pasture, 0)
    expect not fits_and_agrees(extreme, max_herd + 1, pasture, 0)
    expect not fits_and_agrees(Herding { ..extreme, largest_herd: 1_000_000 }, max_herd, pasture, 0)
  }
}

test "money that would overflow a lane falls back" {
  expect fits_and_agrees(goats(), 400, 100, max_total / 3)
  expect not fits_and_agrees(goats(), 400, 100, max_total)
  expect not fits_and_agrees(Herding { ..goats(), milk_value: 10_000_000 }, 400, 100, 0)
}

// On pasture of 60, one animal in 32 dies, and fodder costs 100.
test "the engines agree when feed exactly breaks even, and on either side" {
  for restock_price in 3199..=3201 {
    expect fits_and_agrees(Herding { ..goats(), restock_price }, 400, 60, 50_000)
  }
}

test "payouts whose sum overflows an Int fall back" {
  district = District { history: [season_of([100])], herds: [], herding: goats() }
  policies = [policy_paying([1 << 56], arrival_month: 0)]
  future = List.filled(128, Draw { season: 0, key: 7 })
  expect_agreement(district, policies, future)
}

test "payouts that just fill a lane stay in it, and a shilling more is followed plainly" {
  district = District {
    history: [season_of([32, 32])],
    herds: [0, 110, 200, 250],
    herding: goats(),
  }

  future = List.filled(2, Draw { season: 0, key: 7 })
  (cover, amount) = each(
    (Cover { min_herd: 110, max_herd: 110 }, max_total / 2),
    (Cover { max_herd: 200, max_insured: 400 }, max_total / 400),
  )

  extra = each(0, 1)
  policies = [
    policy_paying([amount + extra], arrival_month: 0, cover: cover),
    pricing.no_insurance(district.history),
  ]
  expect route_of(each(:counting, :bookkeeping), district, policies, future)
    == if extra == 1 { :windfalls } else { :lanes }
  expect_agreement(district, policies, future)
}

test "the engines agree when some policies pay too much for a lane" (_run: u32) {
  var district = any_marginal_district()
  district.herds.truncate(12)
  policies = [max_total, 1000, max_total].map(money => any_policy_with_cover(district, money))
  expect_agreement(district, policies, any_future(district, 3))
}
