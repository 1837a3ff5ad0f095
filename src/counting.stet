// Counts the herds that stay viable and the bad seasons, without keeping any books.
//
// Only a herd whose fate is in doubt needs to be followed. safety.stet says which herds will stay
// viable whatever they're paid, and hope.stet which can't recover. cohort.stet follows the rest.
import masks
import ./cohort { Cohort }
import ./futures { Draw }
import ./grazing
import ./hope
import ./outcomes { Outcome }
import ./plain { District }
import ./pricing { Policy }
import ./rows { Lane, each_bit, max_total }
import ./schedule { Schedule, batch_size }
import ./screening { Group }
import ./terms { Terms }
import ./truth { World }

// Returns an outcome for each policy.
pub fn run_future(district: District, policies: [Policy], future: [Draw]) -> List<Outcome> {
  require every draw in future { draw.season < district.history.size }
  require every policy in policies { policy.awards.size == district.history.size }

  tested claim same as plain.count_future

  arrivals = policies.map(policy => futures.arrivals(policy, district.history, future))
  fits = terms.fits_wide(district)
    and district.herds.size <= screening.max_households
    and arrivals.all(amounts => amounts.sum() <= max_total)
  if not fits or future.is_empty() { return plain.count_future(district, policies, future) }

  counts = if terms.fits_narrow(district, future) {
    count<u16>(district, future, arrivals)
  } else {
    count<i32>(district, future, arrivals)
  }

  List.filled_by(policies.size, at => {
    var outcome = Outcome {
      herds: district.herds.size,
      stayed_viable: counts.survivors[at].stayed,
      ended_viable: counts.survivors[at].ended,
    }

    for season, draw in future {
      award = policies[at].awards[draw.season]
      bad = counts.bad_seasons[season]
      outcome.bad_seasons += bad
      if award.amount == 0 {
        outcome.bad_unpaid += bad
      } else if award.arrival_month >= district.history[draw.season].months.size {
        outcome.bad_paid_late += bad
      }
    }

    outcome
  })
}

data Survivors { stayed: Size = 0, ended: Size = 0 }

inline fn Survivors.add(edit self, stayed: Size, ended: Size) {
  @stayed += stayed
  @ended += ended
}

data Counts {
  survivors: List<Survivors>,  // Each policy has its own.
  bad_seasons: List<Size>,     // These are the households for which each season is bad.
}

// Up to 64 policies.
data Batch<T: Lane> { plan: Schedule, least_herds: List<[T; batch_size]> }

simd fn count<T: Lane>(district: District, future: [Draw], arrivals: [List<Size>]) -> Counts {
  spec world = World { district, future }
  proved require terms.fits<T>(world) and terms.fits<i32>(world)
  proved require future.size > 0 and district.herds.size <= screening.max_households

  (own_terms, wide_terms) = (Terms<T>.new(district, future), Terms<i32>.new(district, future))
  batches = arrivals.chunks(batch_size).map(amounts => {
    plan = Schedule(amounts, own_terms.months.size)
    Batch { least_herds: hope.least_herds(district, future, own_terms, plan), plan }
  })

  var bad_seasons = List.filled(future.size, Size(0))
  var survivors = List.filled(arrivals.size, Survivors {})
  var stocks = Cohort<T>.new(), group = Group(own_terms)
  least_herd = batches.map(batch => batch.least_herds[0][0]).min() else T.from_int(0)
  block_size = screening.block_size(future.size)
  for number, herds in district.herds.chunks(block_size).list() {
    block = screening.screen(herds, number * block_size, own_terms, least_herd, edit bad_seasons)
    safe = herds.size - block.count_at_risk()
    for edit each_one in survivors { each_one.add(safe, safe) }
    for done in 0..block.count_at_risk() by rows.width {
      block.fill(edit group, done, herds)
      for at, batch in batches {
        follow(own_terms, wide_terms, batch, group, edit stocks, edit survivors[at * batch_size..])
      }
    }
  }

  Counts { survivors, bad_seasons }
}

// Takes the group through the future under a batch of policies. It drops a policy as soon as every
// household's fate under it is settled.
simd fn follow<T: Lane>(
  own_terms: Terms<T>,
  wide_terms: Terms<i32>,
  batch: Batch<T>,
  group: Group<T>,
  edit stocks: Cohort<T>,
  edit survivors: [Survivors],
) {
  viable_herd = own_terms.rules.viable_herd

  // These are the lanes that have been viable so far, and those that were safe when the policy was
  // dropped. Every policy is dropped by the last season's end, where both bounds are the viable
  // herd.
  spec scene = cohort.Scene {
    place: grazing.Place { world: own_terms.world, households: group.households, season: 0 },
    tree: batch.plan.tree,
  }

  var stayed = [group.used; batch_size], safe = [u64(0); batch_size]
  stocks.start(group.herds, own_terms.rules.living_cost, proof_only(scene))
  for season in 0..own_terms.keys.size {
    for month in own_terms.bounds[season]..own_terms.bounds[season + 1] {
      for fork in batch.plan.forks.run(month) {
        (stayed[fork.slot], safe[fork.slot]) = (stayed[fork.parent], safe[fork.parent])
      }
    }

    if stocks.slots == 0 { continue }

    stocks.live_season(own_terms, wide_terms, batch.plan, season, group.households)
    line = copy group.safe_herds[season]
    least_herds = batch.least_herds[season + 1]
    var settled: u64 = 0
    each_bit(stocks.slots, slot => {
      (herds, least) = (stocks.herds(slot), least_herds[slot])
      stayed[slot] &= rows.at_least(herds, viable_herd)
      is_open = masks.bitmask_x64(k => (least <= herds[k]) & (herds[k] < line[k]))
      settled |= u64(is_open & group.used == 0) << slot
    })

    each_bit(settled, slot => {
      herds = stocks.herds(slot)
      safe[slot] = masks.bitmask_x64(k => herds[k] >= line[k]) & group.used
    })

    stocks.drop(settled, proof_only(scene))
  }

  for twin in batch.plan.twins {
    (stayed[twin.slot], safe[twin.slot]) = (stayed[twin.parent], safe[twin.parent])
  }

  for slot in 0..batch.plan.size {
    survivors[slot].add((stayed[slot] & safe[slot]).count_ones(), safe[slot].count_ones())
  }
}
