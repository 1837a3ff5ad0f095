// Counts the herds that stay viable and the bad seasons, without keeping any books.
import masks
import ./cohort { Cohort }
import ./futures { Draw }
import ./grazing { Households }
import ./outcomes { Outcome }
import ./plain { District }
import ./pricing { Policy }
import ./rows { Lane, Row, each_bit, max_total, width }
import ./safety
import ./schedule { Schedule, batch_size }
import ./terms { Terms }
import ./units { Animals }

// Returns an outcome for each policy.
pub fn run_future(district: District, policies: [Policy], future: [Draw]) -> List<Outcome> {
  require every draw in future { draw.season < district.history.size }
  require every policy in policies { policy.awards.size == district.history.size }

  tested claim same as plain.count_future

  arrivals = policies.map(policy => futures.arrivals(policy, district.history, future))
  if not terms.fits_wide(district) or arrivals.any(amounts => amounts.sum() > max_total) {
    return plain.count_future(district, policies, future)
  }

  counts = if terms.fits_narrow(district, future) {
    count<u16>(district, future, arrivals)
  } else {
    count<i32>(district, future, arrivals)
  }

  List.filled_by(policies.size, at => {
    var outcome = Outcome {
      herds: district.herds.size,
      stayed_viable: counts.survivors[at].stayed,
      ended_viable: counts.survivors[at].ended,
    }

    for season, draw in future {
      award = policies[at].awards[draw.season]
      bad = counts.bad_seasons[season]
      outcome.bad_seasons += bad
      if award.amount == 0 {
        outcome.bad_unpaid += bad
      } else if award.arrival_month >= district.history[draw.season].months.size {
        outcome.bad_paid_late += bad
      }
    }

    outcome
  })
}

data Survivors { stayed: Size = 0, ended: Size = 0 }

data Counts {
  survivors: List<Survivors>,  // Each policy has its own.
  bad_seasons: List<Size>,     // These are the households for which each season is bad.
}

// Up to 32 households. Any other lanes are left empty, and aren't counted.
data Group<T: Lane> { households: Households, herds: Row<T>, used: u32 }

inline fn Group.new(herds: [Animals], size: Size, household_at: fn(Size) -> Size) -> Group<T> {
  var group = Group {
    households: [0; width],
    herds: rows.filled<T>(0),
    used: u32(rows.first_bits(size)),
  }

  for k in 0..size {
    household = household_at(k)
    group.households[k] = u32.wrap(household)
    group.herds[k] = T.from_int(herds[household])
  }

  group
}

simd fn count<T: Lane>(district: District, future: [Draw], arrivals: [List<Size>]) -> Counts {
  (own_terms, wide_terms) = (Terms<T>.new(district, future), Terms<i32>.new(district, future))
  schedules = arrivals.chunks(batch_size).map(batch => Schedule(batch, own_terms.bounds))
  var bad_seasons = List.filled(future.size, Size(0))
  at_risk = screen(district.herds, own_terms, edit bad_seasons)
  safe = district.herds.size - at_risk.size
  var survivors = List.filled(arrivals.size, Survivors { stayed: safe, ended: safe })
  var stocks = Cohort<T>.new()
  for households in at_risk.chunks(width) {
    group = Group<T>.new(district.herds, households.size, k => households[k])
    for batch, payments in schedules {
      follow(
        own_terms,
        wide_terms,
        payments,
        group,
        edit stocks,
        edit survivors[batch * batch_size..],
      )
    }
  }

  Counts { survivors, bad_seasons }
}

// Returns the households that may fall short under some policy, and counts everyone's bad seasons.
simd fn screen<T: Lane>(
  herds: [Animals],
  own_terms: Terms<T>,
  edit bad_seasons: [Size],
) -> List<Size> {
  var at_risk = List<Size>()
  for first in 0..herds.size by width {
    group = Group<T>.new(herds, min(herds.size - first, width), k => first + k)
    var safe_herds = [own_terms.rules.viable_herd; width]
    safety.trace_back(own_terms, group.households, (season, line, is_bad) => {
      bad_seasons[season] += (is_bad & group.used).count_ones()
      safe_herds = line
    })

    is_short = masks.bitmask_x32(k => group.herds[k] < safe_herds[k])
    each_bit(is_short & group.used, k => at_risk.push(first + k))
  }

  at_risk
}

// Takes the group through the future under a batch of policies.
simd fn follow<T: Lane>(
  own_terms: Terms<T>,
  wide_terms: Terms<i32>,
  payments: Schedule,
  group: Group<T>,
  edit stocks: Cohort<T>,
  edit survivors: [Survivors],
) {
  viable_herd = own_terms.rules.viable_herd
  seasons = own_terms.keys.size
  var stayed = [group.used; batch_size], ended = [u32(0); batch_size], slots = rows.bit(0)
  stocks.start(group.herds)
  for season in 0..seasons {
    for fork in payments.forks.run(season) {
      stocks.fork(fork)
      stayed[fork.slot] = stayed[fork.parent]
      slots |= rows.bit(fork.slot)
    }

    stocks.live_season(slots, own_terms, wide_terms, payments, season, group.households)
    each_bit(slots, slot => {
      stayed[slot] &= rows.at_least(stocks.herds(slot), viable_herd)
    })
  }

  each_bit(slots, slot => {
    ended[slot] = rows.at_least(stocks.herds(slot), viable_herd) & group.used
  })

  for fork in payments.forks.run(seasons) {
    (stayed[fork.slot], ended[fork.slot]) = (stayed[fork.parent], ended[fork.parent])
  }

  for slot in 0..payments.size {
    survivors[slot].stayed += stayed[slot].count_ones()
    survivors[slot].ended += ended[slot].count_ones()
  }
}
