import sim
import ./engines { expect_agreement, route_of }
import ./history { History, Season }
import ./samples {
  any_district, any_future, any_policy, any_policy_with_cover, goats, policy_paying, season_of,
}
import ./herding

// Every study at these scales fits in the lanes, and the last fills them.
table Scale | animals: Int | money: Int {
  tiny      | 5            | 5
  goats     | 400          | 5000
  largest   | 32_767       | 10_000_000
}

test "the lanes match the plain version after every season" (scale: Scale) {
  district = any_district(scale.animals, scale.money)
  policies = List.filled_by(1 + Sim.below(3), _ => any_policy(district, scale.money))
  future = any_future(district, 5)
  expect route_of(:bookkeeping, district, policies, future) is :lanes
  for seasons in 0..=future.size { expect_agreement(district, policies, future[..seasons]) }
}

test "and they do where each household has its own payouts" (scale: Scale) {
  district = any_district(scale.animals, scale.money)
  policies = List.filled_by(1 + Sim.below(3), _ => any_policy_with_cover(district, scale.money))
  future = any_future(district, 5)
  expect route_of(:bookkeeping, district, policies, future) is :lanes
  expect_agreement(district, policies, future)
}

// Runs three years of one pasture reading, and returns whether they fitted in the lanes.
fn fits_and_agrees(
  rules: herding.Herding,
  herd: Animals,
  pasture: units.Pasture,
  amount: Size,
) -> Bool {
  history: History = [season_of(List.filled(12, pasture))]
  district = District { history, herds: [herd, 1], herding: rules }
  policies = [policy_paying([amount], arrival_month: 1)]
  future = List.filled(3, Draw { season: 0, key: 7 })
  expect_agreement(district, policies, future)
  route_of(:bookkeeping, district, policies, future) is :lanes
}

test "the largest herd fits when all of it dies or gives birth, and a larger one falls back" {
  extreme = herding.Herding {
    ..goats(),
    bare_death_percent: 100,
    birth_percent: 100,
    largest_herd: max_herd,
  }

  for pasture in [0, 100] {
    expect fits_and_agrees(extreme, max_herd, pasture, 0)
    expect not fits_and_agrees(extreme, max_herd + 1, pasture, 0)
    expect not fits_and_agrees(
      herding.Herding { ..extreme, largest_herd: 1_000_000 },
      max_herd,
      pasture,
      0,
    )
  }
}

test "money that would overflow a lane falls back" {
  expect fits_and_agrees(goats(), 400, 100, max_total / 3)
  expect not fits_and_agrees(goats(), 400, 100, max_total)
  expect not fits_and_agrees(herding.Herding { ..goats(), milk_value: 10_000_000 }, 400, 100, 0)
}

// On pasture of 60, one animal in 32 dies, and fodder costs 100.
test "the lanes agree when feed exactly breaks even, and on either side" {
  for restock_price in 3199..=3201 {
    expect fits_and_agrees(herding.Herding { ..goats(), restock_price }, 400, 60, 50_000)
  }
}

test "payouts whose sum overflows an Int fall back" {
  district = District { history: [season_of([100])], herds: [], herding: goats() }
  policies = [policy_paying([1 << 56], arrival_month: 0)]
  future = List.filled(128, Draw { season: 0, key: 7 })
  expect_agreement(district, policies, future)
}
