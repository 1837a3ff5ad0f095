import sim
import ./history { History, Season }
import ./pricing { Award }
import ./samples { goats, season_of }

// A number in the range, of any magnitude, and often at one of its ends.
fn any_between(low: Int, high: Int) -> Int {
  match Sim.below(8) {
    0 => low
    1 => high
    2 | 3 | 4 => low + Sim.below(high - low + 1)
    else => low + Sim.below(min(high - low + 1, 1 << Sim.below(24)))
  }
}

fn any_district(most_animals: Int, most_money: Int) -> District {
  history = List.filled_by(1 + Sim.below(3), _ => {
    months = List.filled_by(any_between(1, 12), _ => Month {
      pasture: any_between(0, sim.one_of([100, 1000])),
      fodder_cost: any_between(1, most_money),
      sale_price: any_between(1, most_money),
    })

    Season { name: "season", months }
  })

  largest_herd = any_between(0, most_animals)
  rules = Herding {
    viable_herd: any_between(0, largest_herd),
    largest_herd,
    living_cost: any_between(0, most_money),
    milk_value: any_between(0, min(most_money, max_total / most_animals)),
    restock_price: any_between(1, most_money),
    birth_percent: any_between(0, 100),
    hunger_line: any_between(1, 100),
    bare_death_percent: any_between(0, 100),
    bad_season_percent: any_between(1, 100),
    local_spread: any_between(0, sim.one_of([40, 1000])),
  }

  herds = List.filled_by(any_between(1, 2 * width + 1), _ => Animals(any_between(0, most_animals)))
  District { history, herds, herding: rules }
}

fn any_policy(district: District, most_money: Int) -> Policy {
  awards = district.history.map(_ => Award {
    amount: any_between(0, 20 * most_money),
    arrival_month: Sim.below(14),
  })

  Policy { name: "policy", premium: 1, awards }
}

fn fits(district: District, policies: [Policy], future: [Draw]) -> Bool {
  fits_in_lanes(
    district,
    future,
    policies.map(policy => futures.arrivals(policy, district.history, future)),
  )
}

// Every study at these scales fits in the lanes, and the last fills them.
table Scale | animals: Int | money: Int {
  tiny      | 5            | 5
  goats     | 400          | 5000
  largest   | 32_767       | 10_000_000
}

test "the lanes match the plain version after every season" (scale: Scale) {
  district = any_district(scale.animals, scale.money)
  policies = List.filled_by(1 + Sim.below(3), _ => any_policy(district, scale.money))
  future = List.filled_by(5, _ => Draw {
    season: Sim.below(district.history.size),
    key: u32(Sim.below(1 << 32)),
  })

  expect fits(district, policies, future)
  for seasons in 0..=future.size {
    expect run_future(district, policies, future[..seasons])
      == plain.run_future(district, policies, future[..seasons])
  }
}

test "dividing by a price is exact on both sides of every multiple" (price: Price) {
  count = any_between(1, min(max_herd + 1, max_total / price))
  most = any_between(0, max_herd)
  for money in [count * price - 1, count * price, count * price + price - 1, max_total] {
    expected = min(money / price, most)
    expect Divisor(price).afford(i32(money), i32(most)) == (i32(expected), i32(expected * price))
  }
}

// Runs three years of one pasture reading, and returns whether they fitted in the lanes.
fn check_agreement(rules: Herding, herd: Animals, pasture: units.Pasture, amount: Size) -> Bool {
  history: History = [season_of(List.filled(12, pasture))]
  district = District { history, herds: [herd, 1], herding: rules }
  policies = [Policy { name: "policy", premium: 1, awards: [Award { amount, arrival_month: 1 }] }]
  future = List.filled(3, Draw { season: 0, key: 7 })
  expect run_future(district, policies, future) == plain.run_future(district, policies, future)
  fits(district, policies, future)
}

test "the largest herd fits when all of it dies or gives birth, and a larger one falls back" {
  extreme = Herding {
    ..goats(),
    bare_death_percent: 100,
    birth_percent: 100,
    largest_herd: max_herd,
  }

  for pasture in [0, 100] {
    expect check_agreement(extreme, max_herd, pasture, 0)
    expect not check_agreement(extreme, max_herd + 1, pasture, 0)
    expect not check_agreement(Herding { ..extreme, largest_herd: 1_000_000 }, max_herd, pasture, 0)
  }
}

test "money that would overflow a lane falls back" {
  expect check_agreement(goats(), 400, 100, max_total / 3)
  expect not check_agreement(goats(), 400, 100, max_total)
  expect not check_agreement(Herding { ..goats(), milk_value: 10_000_000 }, 400, 100, 0)
}

// On pasture of 60, one animal in 32 dies, and fodder costs 100.
test "the lanes agree when feed exactly breaks even, and on either side" {
  for restock_price in 3199..=3201 {
    expect check_agreement(Herding { ..goats(), restock_price }, 400, 60, 50_000)
  }
}
