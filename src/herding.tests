import ./samples { goats, season_of }

// Fodder costs 100 in these seasons, and an animal sells for 2,000.
fn live(herding: Herding, herd: Size, readings: [Pasture], arrivals: [Size]) -> Ledger {
  herding.live_season(Holdings { herd }, season_of(readings), arrivals, Luck {})
}

fn with_no_needs() -> Herding { Herding { ..goats(), living_cost: 0 } }

test "a good season brings births, up to the largest herd" {
  expect live(goats(), 100, [100, 100], [0, 0]).total == Flows { born: 25 }
  expect live(goats(), 390, [100], [0]).closing.herd == 400
  expect live(goats(), 500, [100], [0]).closing.herd == 500
}

test "a drought kills unfed animals, and none are born" {
  ledger = live(with_no_needs(), 160, [32, 32], [0, 0])
  expect ledger.months.map(month => month.flows.died) == [40, 30]
  expect ledger.is_bad
  expect ledger.closing == Holdings { herd: 90 }
}

test "a season is bad from the point where its risks reach the limit" {
  expect live(goats(), 100, [48, 48], [0, 0]).is_bad
  expect not live(goats(), 100, [48, 49], [0, 0]).is_bad
}

test "a payout that arrives in time saves the herd, and a late one buys back a few" {
  in_time = live(with_no_needs(), 160, [32, 32, 100], [32_000, 0, 0])
  expect in_time.total == Flows { payouts: 32_000, feed: 32_000 }

  late = live(with_no_needs(), 160, [32, 32, 100], [0, 0, 32_000])
  expect late.total == Flows { died: 70, bought: 8, payouts: 32_000, restocking: 32_000 }
}

test "a small payout feeds some of the herd, and the change is kept" {
  ledger = live(with_no_needs(), 160, [32], [4050])
  expect ledger.total == Flows { died: 30, payouts: 4050, feed: 4000 }
  expect ledger.closing == Holdings { herd: 130, fund: 50 }
}

test "feed isn't bought when it costs more than the animals that it would save" {
  expect live(with_no_needs(), 10, [61], [1000]).total.feed == 0
  expect live(with_no_needs(), 10, [60], [1000]).total.feed == 1000

  break_even = Herding { ..with_no_needs(), restock_price: 3200 }
  expect live(break_even, 10, [60], [1000]).total.feed == 1000
}

test "a family that's short of milk sells an animal, and lives on the change" {
  ledger = live(Herding { ..goats(), birth_percent: 0 }, 20, [100, 100, 100], [0, 0, 0])
  expect ledger.months.map(month => month.flows.sold) == [1, 0, 1]
  expect ledger.months.map(month => month.flows.food) == [800, 810, 810]
  expect ledger.closing == Holdings { herd: 18, savings: 1580 }
}

test "a payout spares a family from selling" {
  ledger = live(Herding { ..goats(), birth_percent: 0 }, 20, [100], [900])
  expect ledger.closing == Holdings { herd: 20, fund: 100 }
}

test "savings don't buy feed" {
  opening = Holdings { herd: 8, savings: 1500 }
  ledger = with_no_needs().live_season(opening, season_of([32]), [0], Luck {})
  expect ledger.closing == Holdings { herd: 6, savings: 1500 }
}

test "a family that has sold everything goes without, and owes nothing" {
  ledger = live(Herding { ..goats(), living_cost: 9000 }, 2, [100, 100], [0, 0])
  expect ledger.total == Flows { sold: 2, sales: 4000, food: 4000 }
  expect ledger.closing == Holdings {}
}

test "a family's own grazing can fail while the satellite sees no drought" {
  unlucky = Luck { pasture_offset: -48 }
  ledger = with_no_needs().live_season(Holdings { herd: 100 }, season_of([80]), [0], unlucky)
  expect ledger.is_bad
  expect ledger.closing.herd == 75
}

// Unlike the goats' own, these rates don't divide evenly. On pasture of 45, the risk is just 5%.
fn with_uneven_rates() -> Herding {
  Herding { ..with_no_needs(), hunger_line: 60, bare_death_percent: 20, bad_season_percent: 15 }
}

test "three months of 5% make a bad season of 15%" {
  expect live(with_uneven_rates(), 100, [45, 45, 45], [0, 0, 0]).is_bad
  expect not live(with_uneven_rates(), 100, [45, 45, 46], [0, 0, 0]).is_bad
}

test "at a risk of 5%, feed is worth a twentieth of an animal" {
  expect live(Herding { ..with_uneven_rates(), restock_price: 2000 }, 10, [45], [1000]).total.feed
    == 1000
  expect live(Herding { ..with_uneven_rates(), restock_price: 1999 }, 10, [45], [1000]).total.feed
    == 0
}

test "on no pasture, the designer's share of a herd dies" {
  hardy = Herding { ..with_no_needs(), hunger_line: 94, bare_death_percent: 1 }
  expect 99 <= live(hardy, 10_000, [0], [0]).total.died <= 100

  frail = Herding { ..with_no_needs(), hunger_line: 65, bare_death_percent: 100 }
  expect live(frail, 10_000, [0], [0]).total.died == 10_000
}
