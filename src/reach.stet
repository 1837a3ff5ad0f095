// Finds the futures in which no herd can reach `largest_herd`. There a higher limit changes
// nothing, so one that's too high for the lanes can be lowered to fit them.
//
// It keeps for each household a ceiling, which its herd isn't above under any policy. The ceiling
// meets the household's own grazing and luck. In each season it has the most that any policy pays
// any household, and gets to spend all of that afresh on each month's feed, on each month's living
// and on restocking. Where that's too generous, it only costs time.
part proofs/reach

import ./dues
import ./futures { Draw }
import ./grazing { Grazing, Households, Place, birth_chances }
import ./herding { Herding }
import ./model { Conditions, Ending, Means }
import ./plain { District }
import ./pricing { Policy }
import ./rows { Lane, Row, max_herd, width }
import ./screening
import ./terms { MonthTerms, Rules, Terms }
import ./truth { World }
import ./units { Price }

// The district with the highest limit that fits a lane, if its own is higher and it can be lowered.
pub fn lowered(district: District) -> District? {
  claim if result is some(other) { truth.has_higher_limit(district, other) }

  rules = district.herding
  if not (rules.viable_herd <= max_herd < rules.largest_herd) { return none }

  District { ..district, herding: Herding { ..rules, largest_herd: max_herd } }
}

// Whether it's certain that every herd stays below `largest_herd`, under every policy.
pub simd fn is_unreached(district: District, policies: [Policy], future: [Draw]) -> Bool {
  require every draw in future { draw.season < district.history.size }

  spec world = World { district, future }
  claim if result {
    every policy in policies { world.is_limit_unreached(policy) }
  }

  herds = district.herds
  if not terms.fits_wide(district) or herds.size > screening.max_households { return false }

  own_terms = Terms<i32>.new(district, future)
  funds = most_funds(district, policies, future, own_terms.bounds)
  for group in 0..herds.size.ceil_div(width) {
    invariant every household in 0..min(group * width, herds.size) {
      is_below_limit(world, policies, household, future.size)
    }

    // The last household fills any lanes that are left over.
    var households = [u32(0); width]
    for k in 0..width { households[k] = u32(min(group * width + k, herds.size - 1)) }
    if not is_group_unreached(
      district,
      future,
      own_terms,
      funds,
      households,
      proof_only(policies),
    ) {
      return false
    }

    prove every household in group * width..min(group * width + width, herds.size) {
      is_below_limit(world, policies, household, future.size)
    } by {
      prove households[household - group * width] == household
    }
  }

  true
}

// For each season, the most that a family's fund can hold. Below the limit, it starts with too
// little to buy an animal.
fn most_funds(district: District, policies: [Policy], future: [Draw], bounds: [Size]) -> List<Int> {
  spec world = World { district, future }
  proved require bounds.size == future.size + 1
  proved require every season, bound in bounds { bound == world.start(season) }
  claim are_most_funds(result, world, policies)

  left_over = district.herding.restock_price - 1
  var funds = List.filled(future.size, left_over)
  for policy in policies {
    arrivals = dues.largest(district, policy, future)
    spec before = funds
    for season in 0..future.size {
      invariant funds.size == future.size and every at, fund in funds {
        fund >= before[at] and (at >= season or is_most_fund(fund, world, policy, at))
      }

      paid = arrivals[bounds[season]..bounds[season + 1]].sum()
      funds[season] = max(funds[season], left_over + paid)
      proof largest_fill_the_fund(funds[season], world, policy, arrivals, season)
    }
  }

  funds
}

inline fn is_group_unreached(
  district: District,
  future: [Draw],
  own_terms: Terms<i32>,
  funds: [Int],
  households: Households,
  policies: ProofOnly<List<Policy>>,
) -> Bool {
  spec world = World { district, future }
  proved require own_terms.world == world and are_most_funds(funds, world, policies)
  claim if result {
    every household in households { is_below_limit(world, policies, household, future.size) }
  }

  rules = copy own_terms.rules
  var ceilings = rows.filled_by(k => i32(district.herds[households[k]]))
  for season, draw in future {
    // No herd is above its ceiling, or has reached the limit so far.
    invariant Outlook { place: Place { world, households, season }, policies }.has(ceilings, 0)

    land = Grazing(own_terms, season, households)
    outlook: ProofOnly<Outlook> = proof_only(Outlook { place: land.place, policies })
    (months, fund) = (own_terms.months_of(season), funds[season])

    // Savings are the change from a sale, and no month needs more than the cost of living.
    cash = i32(min(fund + own_terms.best_sale - 1, district.herding.living_cost))
    for at, month in district.history[draw.season].months {
      spec before = ceilings
      fed = affordable(fund, month.fodder_cost)
      face_drought(edit ceilings, fed, rules, months[at], land, at)
      pay_for_living(edit ceilings, cash, rules, months[at], land, proof_only(at))
      proof outlook.month_keeps_below(before, ceilings, at, fund, own_terms.best_sale, fed, cash)
    }

    bought = affordable(fund, district.herding.restock_price)
    chances = birth_chances(rules, land.total_hunger(rules, months))
    grow(edit ceilings, bought, chances, land.birth_rolls(), proof_only(fund), outlook)
    if rows.at_least(ceilings, rules.largest_herd) != 0 { return false }
  }

  true
}

// How many animals the fund can feed or buy. No herd in the lanes has room for more than
// `max_herd`.
inline fn affordable(fund: Int, price: Price) -> i32 {
  claim result == model.affordable(fund, price, max_herd)

  i32(min(fund / price, max_herd))
}

inline fn face_drought(
  edit ceilings: Row<i32>,
  fed: i32,
  rules: Rules<i32>,
  month: MonthTerms<i32>,
  land: Grazing<i32>,
  at: Size,
) {
  spec place = land.place
  proved require place.has_month(at) and land.goes_with(rules, month)
  proved require month.source == place.world.month(place.season, at)
  proved require fed >= 0 and are_in_range(ceilings, place.world)
  claim are_in_range(ceilings, place.world) and every k, ceiling in ceilings {
    ceiling == after_deaths((old ceilings)[k], fed, place.conditions(k, at))
  }

  proof place.meets(at, month)
  if month.is_lean {
    (hunger, rolls) = (land.hunger(rules, month), land.death_rolls(at))
    for k in 0..width {
      invariant every j in 0..width {
        ceilings[j]
          == if j < k {
            after_deaths((old ceilings)[j], fed, place.conditions(j, at))
          } else {
            (old ceilings)[j]
          }
      }

      proof terms.risk_is_exact(place.world.rules(), hunger[k])
      risk = terms.death_risk(hunger[k], rules.risk_per_point, rules.risk_excess)
      prove risk == place.conditions(k, at).risk and rolls[k] == place.conditions(k, at).roll
      ceilings[k] = ceilings[k].minus(ceilings[k].excess_over(fed).struck(risk, rolls[k]))
    }
  }
}

inline fn pay_for_living(
  edit ceilings: Row<i32>,
  cash: i32,
  rules: Rules<i32>,
  month: MonthTerms<i32>,
  land: Grazing<i32>,
  at: ProofOnly<Int>,
) {
  spec place = land.place
  proved require place.has_month(at) and land.goes_with(rules, month)
  proved require month.source == place.world.month(place.season, at)
  proved require 0 <= cash <= rules.living_cost and are_in_range(ceilings, place.world)
  claim every k, ceiling in ceilings {
    ceiling == after_sales((old ceilings)[k], cash, place.conditions(k, at))
  }

  proof place.meets(at, month)
  if cash == rules.living_cost { return }  // No family has to sell.

  milk = land.milk(rules, month)
  for k in 0..width {
    invariant every j in 0..k {
      ceilings[j] == after_sales((old ceilings)[j], cash, place.conditions(j, at))
    }

    invariant every j in k..width { ceilings[j] == (old ceilings)[j] }

    herd = ceilings[k]
    proof terms.milk_fits<i32>(place.world.district, herd, milk[k])
    (sold, _) =
      cash.sell_to_meet(rules.living_cost.excess_over(herd.times(milk[k])), month.sale, herd)
    ceilings[k] = herd.minus(sold)
  }
}

inline fn grow(
  edit ceilings: Row<i32>,
  bought: i32,
  chances: Row<i32>,
  rolls: Row<i32>,
  fund: ProofOnly<Int>,
  outlook: ProofOnly<Outlook>,
) {
  spec place = outlook.place
  spec rules = place.world.rules()
  proved require place.season >= 0 and place.has_births(chances, rolls) and outlook.has_fund(fund)
  proved require bought == model.affordable(fund, rules.restock_price, max_herd)
  proved require place.world.herd_limit() <= max_herd
  proved require outlook.has(ceilings, place.world.months(place.season))
  claim if every herd in ceilings { herd < rules.largest_herd } {
    outlook.next_season().has(ceilings, 0)
  }

  for k in 0..width {
    ceilings[k] = ceilings[k].plus(ceilings[k].struck(chances[k], rolls[k])).plus(bought)
  }

  proof outlook.ending_keeps_below(old ceilings, ceilings, fund, bought)
}
