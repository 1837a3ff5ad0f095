// Possible futures, made by replaying past seasons in new orders.
part proofs/futures

import random
import ./history { History }
import ./pricing { Award, Policy }
import ./units { Animals }

pub type Count = Int where 1 <= it <= 1_000_000

pub data Sampling {
  futures: Count,  // This is rounded up to whole rounds.
  seasons: Count,  // Each future is this long.
  block: Count,    // This many seasons in a row follow history, so droughts still come in runs.
  seed: Int,
}

// One season of a future.
pub data Draw {
  season: Size,  // This is its position in the history.
  key: u32,      // This decides each household's luck.
}

// A round has one future for each past season.
pub fn Sampling.future_count(self, past: History) -> Size {
  claim result % past.size == 0 and @futures <= result < @futures + past.size

  @futures.round_up(past.size)
}

// The seasons of a round's first future, before they wrap around the history.
fn Sampling.order(self, past: History, round: Size) -> List<Size> {
  claim result.size == @seasons
  claim every at in 1..result.size {
    if at % @block != 0 { result[at] == result[at - 1] + 1 }
  }

  var starts = random.stream(@seed, 2 * round)
  var order = List<Size>(), season = 0
  for at in 0..@seasons {
    season = if at % @block == 0 { starts.below(past.size) } else { season + 1 }
    order.push(season)
  }

  order
}

// The futures of a round are one sequence, shifted through the history. So a round has each past
// season once at each position, and every contract is charged for exactly its past payouts.
pub fn Sampling.future(self, past: History, number: Size) -> List<Draw> {
  claim result.size == @seasons and every draw in result { draw.season < past.size }
  claim every at, draw in result {
    draw.season == (@order(past, number / past.size)[at] + number) % past.size
  }

  // Within a block, the seasons follow each other as they did in history.
  claim every at in 1..result.size {
    if at % @block != 0 { result[at].season == (result[at - 1].season + 1) % past.size }
  }

  var keys = random.stream(@seed, 2 * number + 1)
  var draws = List<Draw>()
  for season in @order(past, number / past.size) {
    draws.push(Draw { season: (season + number) % past.size, key: u32.wrap(keys.next()) })
  }

  draws
}

// The future with this number. No policy has a say in it.
pub spec fn Sampling.draws(self, past: History, number: Int) -> [Draw] {
  opaque

  @future(past, Size.of(number) else 0)
}

// The past season that a future has at this position.
pub spec fn Sampling.drawn(self, past: History, number: Int, position: Int) -> Int {
  opaque

  draw = @draws(past, number).get(position) else return -1
  draw.season
}

pub spec fn months_in(past: History, draws: [Draw]) -> Int {
  draws.sum(draw => if past.get(draw.season) is some(season) { season.months.size } else { 0 })
}

// What the season at this position of the future pays at the start of this month.
spec fn paid_in(
  policy: Policy,
  shares: Animals,
  past: History,
  future: [Draw],
  position: Int,
  month: Int,
) -> Int {
  draw = future.get(position) else return 0
  award = policy.awards.get(draw.season) else return 0
  if months_in(past, future[..position]) + award.arrival_month == month {
    award.worth(shares)
  } else {
    0
  }
}

pub spec fn due_by_month(policy: Policy, shares: Animals, past: History, future: [Draw]) -> [Int] {
  range_list(0, months_in(past, future)).map(
    month => range_list(0, future.size).sum(at => paid_in(policy, shares, past, future, at, month))
  )
}

// The money that reaches a household with these shares at the start of each month of a future. An
// award that's still on its way when the future ends is left out.
pub fn arrivals(policy: Policy, past: History, future: [Draw], shares: Animals) -> List<Size> {
  claim result.size == months_in(past, future)
  claim every month, amount in result {
    amount == range_list(0, future.size).sum(at => paid_in(policy, shares, past, future, at, month))
  }

  claim result == due_by_month(policy, shares, past, future)

  var by_month = List.filled(future.sum(draw => past[draw.season].months.size), Size(0))
  var start = 0
  for position, draw in future {
    invariant start == months_in(past, future[..position])
    invariant every month, amount in by_month {
      amount == range_list(0, position).sum(at => paid_in(policy, shares, past, future, at, month))
    }

    award = policy.awards[draw.season]
    due = start + award.arrival_month
    if due < by_month.size { by_month[due] += award.for_shares(shares) }
    start += past[draw.season].months.size
  }

  by_month
}

// The awards that are due at the start of each month, for any number of shares.
pub fn awards_by_month(policy: Policy, past: History, future: [Draw]) -> List<List<Award>> {
  claim result.size == months_in(past, future)
    and are_due(result, policy, past, future, future.size)

  var by_month = List.filled(future.sum(draw => past[draw.season].months.size), List<Award>())
  var start = 0
  for position, draw in future {
    invariant start == months_in(past, future[..position])
    invariant are_due(by_month, policy, past, future, position)

    award = policy.awards[draw.season]
    due = start + award.arrival_month
    if due < by_month.size and (award.amount > 0 or award.fraction > 0) {
      by_month[due].push(award)
    }

    start += past[draw.season].months.size
  }

  by_month
}

pub spec fn are_due(
  by_month: [List<Award>],
  policy: Policy,
  past: History,
  future: [Draw],
  seasons: Int,
) -> Bool {
  every month, awards in by_month {
    every shares: Animals {
      awards.sum(award => award.worth(shares))
        == range_list(0, seasons).sum(at => paid_in(policy, shares, past, future, at, month))
    }
  }
}

// At each position, the futures have every past season equally often: once for each round.
pub proof fn every_season_is_used_equally(
  sampling: Sampling,
  past: History,
  position: Size,
  season: Size,
) {
  require position < sampling.seasons, season < past.size

  spec count = sampling.future_count(past)
  claim range_list(0, count).count(number => sampling.drawn(past, number, position) == season)
    == count / past.size

  once_in_each_round(sampling, past, position, season, count / past.size)
}

// So over all the futures, a policy awards just what it was priced on, however they were drawn.
pub proof fn awards_are_as_priced(
  sampling: Sampling,
  past: History,
  position: Size,
  policy: Policy,
  shares: Animals,
) {
  require position < sampling.seasons, policy.awards.size == past.size

  spec count = sampling.future_count(past)
  claim range_list(0, count)
      .sum(number => amount_for(policy, shares, sampling.drawn(past, number, position)))
    == count / past.size * policy.awards.sum(award => award.worth(shares))

  by_season(sampling, past, position, policy, shares, past.size)
}

pub spec fn amount_for(policy: Policy, shares: Animals, season: Int) -> Int {
  if policy.awards.get(season) is some(award) { award.worth(shares) } else { 0 }
}
