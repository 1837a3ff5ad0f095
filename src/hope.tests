import sim
import ./books { Holdings }
import ./herding { Herding }
import ./luck { Luck }
import ./samples { any_future, any_marginal_district, any_policy, goats, season_of }

fn least_for(district: District, future: [Draw], arrivals: [List<Size>]) -> List<Int> {
  wide_terms = Terms<i32>.new(district, future)
  least_herds(district, future, wide_terms, Schedule(arrivals, wide_terms.months.size, uneven: 0))
    .map(herds => Int(herds[0]))
}

test "a herd without hope doesn't end viable, with the most cash and the best luck" (_run: u32) {
  district = any_marginal_district()
  rules = district.herding
  future = any_future(district, 1 + Sim.below(6))
  arrivals = List.filled_by(1 + Sim.below(3), _ => {
    policy = any_policy(district, rules.restock_price / sim.one_of([1, 10, 1000]))
    futures.arrivals(policy, district.history, future, shares: 1)
  })

  least = least_for(district, future, arrivals)[0]
  if least == 0 { return }

  savings = Terms<i32>.new(district, future).best_sale - 1
  best = Luck { pasture_offset: rules.local_spread, birth_roll: certain - 1 }
  for amounts in arrivals {
    var holdings = Holdings { herd: least - 1, fund: rules.restock_price - 1, savings }, start = 0
    for draw in future {
      season = district.history[draw.season]
      holdings =
        rules.live_season(holdings, season, amounts[start..][..season.months.size], best).closing
      start += season.months.size
    }

    expect holdings.herd < rules.viable_herd
  }
}

// Each season adds a quarter, and 40,000 is worth 20 animals at the sale price.
test "hope needs fewer animals when there's more time, or a payout to come" {
  herding = Herding { ..goats(), living_cost: 0 }
  district = District { history: [season_of([100])], herds: [], herding }
  future = List.filled(2, Draw { season: 0, key: 1 })
  expect least_for(district, future, [[0, 0]]) == [60, 77, 100]
  expect least_for(district, future, [[0, 0], [0, 40_000]]) == [44, 57, 100]
}
