import sim
import ./books { Holdings }
import ./futures { Draw }
import ./herding { Herding }
import ./plain { District }
import ./samples {
  any_district, any_future, any_marginal_district, any_narrow_district, goats, season_of,
}

fn safe_herds<T: Lane>(district: District, future: [Draw]) -> List<Int> {
  var households = [u32(0); width]
  for k in 0..width { households[k] = u32(k) }
  own_terms = Terms<T>.new(district, future)
  var line = Line<T>.new(own_terms, proof_only(households))
  for season in reverse 0..future.size {
    _ = line.undo_season(own_terms, own_terms.rules, season, households)
  }

  start = line.safe_herds(proof_only(Place { world: own_terms.world, households, season: 0 }))
  start.map(herd => Int(herd.wide()))
}

test "a family that starts on or just above the line stays viable, whatever it's paid" (_run: u32) {
  district = match Sim.below(4) {
    0 => any_narrow_district()
    1 => any_district(rows.max_herd, 10_000_000)
    else => any_marginal_district()
  }

  future = any_future(district, 1 + Sim.below(6))
  line = safe_herds<i32>(district, future)
  if terms.fits_narrow(district, future) { expect safe_herds<u16>(district, future) == line }

  price = district.herding.restock_price
  for household, herd in line {
    if herd > terms.herd_limit(district) { continue }  // This line is out of reach.

    var holdings = Holdings { herd: herd + Sim.below(2) }
    most_paid = sim.one_of([0, price / 10, 3 * price])
    for draw in future {
      season = district.history[draw.season]
      arrivals = season.months.map(_ => Size(Sim.below(2) * Sim.below(most_paid + 1)))
      own = luck.draw(draw.key, household, district.herding.local_spread)
      ledger = district.herding.live_season(holdings, season, arrivals, own)
      holdings = ledger.closing
      expect holdings.herd - ledger.total.bought >= district.herding.viable_herd
    }
  }
}

test "a line that's out of reach stays so through a long and costly future" {
  herding = Herding { ..goats(), living_cost: 10_000_000 }
  district = District { history: [season_of(List.filled(12, 100))], herds: [], herding }
  line = safe_herds<i32>(district, List.filled(each(20, 30, 40), Draw { season: 0, key: 1 }))
  expect line.all(herd => herd > 400)
}

// A herd of 128 grows to 160, and two months of drought then leave 120 and 90.
test "the line is close to the smallest herd that gets through" {
  herding = Herding { ..goats(), living_cost: 0, viable_herd: 90 }
  district = District { history: [season_of([100]), season_of([32, 32])], herds: [], herding }
  line = safe_herds<u16>(district, [Draw { season: 0, key: 1 }, Draw { season: 1, key: 2 }])
  expect line.all(herd => 127 <= herd <= 130)
}
