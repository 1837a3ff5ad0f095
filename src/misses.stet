// Counts the bad seasons that each policy leaves unpaid or pays late, without following any herd.
part proofs/misses

import ./futures { Draw }
import ./grazing { Grazing }
import ./plain { District }
import ./pricing { Award, Policy }
import ./rows { Lane, width }
import ./screening { bad_for }
import ./terms { Terms }
import ./truth { Figure, World }
import ./units { Animals, max_animals }

pub data Misses { bad: Size = 0, unpaid: Size = 0, late: Size = 0 }

// `bad_seasons` has the number of households for which each season is bad.
pub simd fn count<T: Lane>(
  district: District,
  future: [Draw],
  own_terms: Terms<T>,
  policies: [Policy],
  bad_seasons: [Size],
) -> List<Misses> {
  spec world = World { district, future }
  spec households = district.herds.size
  proved require own_terms.world == world and households <= screening.max_households
  proved require screening.are_bad_seasons(bad_seasons, world, households)
  claim result.size == policies.size
    and every at, own in result { own.are_for(world, policies[at]) }

  are_even = policies.all(policy => policy.cover.is_even())
  var found = List.filled(policies.size, Misses {})
  for season, draw in future {
    invariant found.size == policies.size
    invariant every at, own in found { own.are_before(world, policies[at], season) }

    (bad, months) = (bad_seasons[season], district.history[draw.season].months.size)
    if bad == 0 {
      prove every at, own in found { own.are_before(world, policies[at], season + 1) } by {
        season_splits(world, policies[at], households, season)
      }

      continue
    }

    affected: List<Animals> = if are_even {
      []
    } else {
      affected_herds(district.herds, own_terms, season)
    }

    for at, policy in policies {
      invariant found.size == policies.size and every p, own in found {
        own.are_before(world, policies[p], if p < at { season + 1 } else { season })
      }

      award = policy.awards[draw.season]
      paid = if award.amount == 0 and award.fraction == 0 {
        0
      } else if are_even or policy.cover.is_even() {
        if award.amount > 0 { bad } else { 0 }
      } else {
        least = award.least_shares()
        affected.count(herd => policy.cover.shares(herd) >= least)
      }

      proof season_splits(world, policy, households, season)
      prove paid == paid_for(world, policy, households, season)
      edit own = found[at]
      own.bad += bad
      own.unpaid += bad - paid
      if award.arrival_month >= months { own.late += paid }
    }
  }

  // These counts go by season, and the model's go by household.
  prove every at, own in found { own.are_for(world, policies[at]) } by {
    seasons_add_up(world, policies[at], households, :bad_seasons)
    seasons_add_up(world, policies[at], households, :bad_unpaid)
    seasons_add_up(world, policies[at], households, :bad_paid_late)
  }

  found
}

// The starting herds of the households for which the season is bad.
inline fn affected_herds<T: Lane>(
  herds: [Animals],
  own_terms: Terms<T>,
  season: Size,
) -> List<Animals> {
  spec world = own_terms.world
  proved require herds == world.district.herds and herds.size <= screening.max_households
  claim result == affected_among(world, herds.size, season)

  (rules, months) = (copy own_terms.rules, own_terms.months_of(season))
  var affected = List<Animals>(), households = [u32(0); width]
  for group in 0..herds.size.ceil_div(width) {
    invariant affected == affected_among(world, min(group * width, herds.size), season)

    first = group * width
    for k in 0..width { households[k] = u32.wrap(first) +% u32(k) }
    prove every k in 0..width { households[k] == first + k }
    hunger = Grazing(own_terms, season, households).total_hunger(rules, months)
    used = min(herds.size - first, width)
    is_bad = rows.at_least(hunger, rules.bad_points) & rows.first_bits(used)
    prove every k in 0..width {
      has_bit(is_bad, k) == (k < used and world.is_bad(first + k, season))
    }

    spec var done = 0
    for k in rows.bits(is_bad) {
      invariant _rest.all == is_bad and _rest.from == done and done <= used
      invariant affected == affected_among(world, first + done, season)

      proof none_are_affected(world, first + done, first + k, season)
      affected.push(herds[first + k])
      spec done = k + 1
    }

    proof none_are_affected(world, first + done, first + used, season)
  }

  affected
}
