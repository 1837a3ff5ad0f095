import sim
import ./books { Holdings }
import ./futures { Draw }
import ./herding { Herding }
import ./history { Month, Season }
import ./luck
import ./plain { District }
import ./samples {
  any_district, any_future, any_narrow_district, any_policy, any_policy_with_cover, goats,
  policy_paying, season_of,
}

fn Stock.holdings(self, k: Size, living_cost: Int) -> Holdings {
  (fund, cash) = (max(@fund[k].wide() - living_cost, 0), max(@cash[k].wide() - living_cost, 0))
  Holdings { herd: Int(@herd[k].wide()), fund, savings: cash - fund }
}

// The followed policy that stands for this one.
fn leader_of(slot: Size, followed: u64, plan: Schedule, months: Size) -> Size {
  var leader = slot
  forks = List.filled_by(months, month => plan.forks.run(month).list()).flat_map(run => run)
  for fork in reverse forks + plan.twins {
    if fork.slot == leader and followed & bit(leader) == 0 { leader = fork.parent }
  }

  leader
}

// Compares each household's holdings with the plain version's after every season. Returns how many
// times a policy was left in wide lanes.
fn check_seasons<T: Lane>(district: District, policies: [Policy], future: [Draw]) -> Int {
  (lane_terms, wide_terms) = (Terms<T>.new(district, future), Terms<i32>.new(district, future))
  arrivals = policies.map(policy => dues.largest(district, policy, future))
  all_dues = policies.map(policy => Dues(district, policy, future))
  var uneven: u64 = 0
  for slot, own in all_dues { uneven |= rows.bit_if(not own.is_even, slot) }
  plan = Schedule(arrivals, lane_terms.months.size, uneven)
  herds = district.herds.first_items(width)
  var households = [u32(0); width], row = rows.filled<T>(0), opening = [u16(0); width]
  for k, herd in herds {
    (households[k], row[k], opening[k]) = (u32(k), T.from_int(herd), u16(herd))
  }

  var cohort = Cohort<T>.new(), times_wide = 0
  spec place = Place { world: lane_terms.world, households, season: 0 }
  cohort.start(
    row,
    lane_terms.rules.living_cost,
    proof_only(Scene { place, tree: plan.tree, policies }),
  )
  var expected = policies.map(_ => herds.map(herd => Holdings { herd }))
  for at, draw in future {
    stayed = cohort.live_season(
      lane_terms,
      wide_terms,
      plan,
      all_dues,
      at,
      households,
      opening,
      proof_only(policies),
    )
    times_wide += cohort.wide_slots.count_ones()
    for slot, policy in policies {
      leader = leader_of(slot, cohort.slots, plan, lane_terms.months.size)
      is_wide = cohort.wide_slots & bit(leader) != 0
      var stock = copy cohort.wide.by_slot[leader]
      if not is_wide { convert(cohort.own.by_slot[leader], edit stock) }
      for k, edit holdings in expected[slot] {
        amounts = futures.arrivals(policy, district.history, future, policy.cover.shares(herds[k]))
        arriving = amounts[lane_terms.bounds[at]..lane_terms.bounds[at + 1]]
        own = luck.draw(draw.key, k, district.herding.local_spread)
        season = district.history[draw.season]
        ledger = district.herding.live_season(holdings, season, arriving, own)
        holdings = ledger.closing
        expect rows.has(stayed[leader], k)
          == (holdings.herd - ledger.total.bought >= district.herding.viable_herd)
        expect stock.holdings(k, district.herding.living_cost) == holdings
        expect cohort.herds(leader)[k].wide() == holdings.herd
      }
    }
  }

  times_wide
}

test "narrow lanes hold what the plain version does after every season" (_run: u32) {
  district = any_narrow_district()
  policies = [100, 3000, 100_000].map(money => any_policy(district, money))
  future = any_future(district, 6)
  expect terms.fits_narrow(district, future)
  _ = check_seasons<u16>(district, policies, future)
}

test "wide lanes hold what the plain version does after every season" (_run: u32) {
  (animals, money) = sim.one_of([(5, 5), (400, 5000), (rows.max_herd, 5_000_000)])
  district = any_district(animals, money)
  policies = List.filled_by(2, _ => any_policy(district, money))
  expect check_seasons<i32>(district, policies, any_future(district, 6)) == 0
}

test "both sizes of lane hold what the plain version does when households are paid unevenly" (
  _run: u32,
) {
  district = any_narrow_district()
  policies = [100, 100_000].map(money => any_policy_with_cover(district, money))
  future = any_future(district, 3)
  _ = check_seasons<u16>(district, policies, future)
  _ = check_seasons<i32>(district, policies, future)
}

// The herd is as large as it may be and lives on its milk, so the payouts pile up.
test "money that fills a narrow lane stays, and a shilling more moves to a wide one" {
  herding = Herding { ..goats(), living_cost: 1534 }
  district = District { history: [season_of([100])], herds: [400], herding }
  future = List.filled(2, Draw { season: 0, key: 7 })
  for (amount, times_wide) in [(32_000, 0), (32_001, 1), (64_000, 1), (64_001, 2)] {
    policy = policy_paying([amount], arrival_month: 0)
    expect check_seasons<u16>(district, [policy], future) == times_wide
  }
}

test "there's room for a payout on top of the change from a sale" {
  months: history.Months =
    List.filled(2, Month { pasture: 100, fodder_cost: 1, sale_price: 32_000 })
  district = District { history: [Season { name: "dear", months }], herds: [5], herding: goats() }
  policy = policy_paying([60_000], arrival_month: 1)
  _ = check_seasons<u16>(district, [policy], [Draw { season: 0, key: 7 }])
}

// On pasture of 60, one animal in 32 dies, and fodder costs 100.
test "narrow lanes buy feed as the plain version does, at and beside the break-even price" {
  herding = Herding { ..goats(), restock_price: each(3199, 3200, 3201) }
  district = District { history: [season_of([60, 60])], herds: [400, 1], herding }
  policy = policy_paying([50_000], arrival_month: 0)
  _ = check_seasons<u16>(district, [policy], [Draw { season: 0, key: 7 }])
}
