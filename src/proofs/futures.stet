// Why the futures use every past season equally often.
part of futures

proof fn once_in_each_round(
  sampling: Sampling,
  past: History,
  position: Size,
  season: Size,
  rounds: Int,
) {
  require position < sampling.seasons, season < past.size
  require 0 <= rounds, rounds * past.size < sampling.futures + past.size
  decreases rounds

  claim range_list(0, rounds * past.size)
      .count(number => sampling.drawn(past, number, position) == season)
    == rounds

  if rounds > 0 {
    once_in_each_round(sampling, past, position, season, rounds - 1)
    first = (rounds - 1) * past.size
    shift = sampling.order(past, rounds - 1)[position] % past.size
    only = first + if season >= shift { season - shift } else { season + past.size - shift }
    prove every number in first..first + past.size {
      (sampling.drawn(past, number, position) == season) == (number == only)
    } by {
      shifts_around(
        sampling.order(past, rounds - 1)[position],
        rounds - 1,
        number - first,
        past.size,
      )
    }

    prove every end in first..first + past.size + 1 {
      range_list(0, end).count(number => sampling.drawn(past, number, position) == season)
        == rounds - 1 + Int(only < end)
    }
  }
}

proof fn shifts_around(start: Int, round: Int, shift: Int, size: Int) {
  require start >= 0, round >= 0, 0 <= shift < size

  spec sum = start % size + shift
  claim (start + round * size + shift) % size == if sum < size { sum } else { sum - size }
}

// The same sum, for just the first seasons of the history.
proof fn by_season(
  sampling: Sampling,
  past: History,
  position: Size,
  policy: Policy,
  shares: Animals,
  seasons: Int,
) {
  require position < sampling.seasons, 0 <= seasons <= policy.awards.size == past.size
  decreases seasons

  spec count = sampling.future_count(past)
  claim range_list(0, count)
      .sum(number => amount_below(policy, shares, sampling.drawn(past, number, position), seasons))
    == count / past.size * policy.awards[..seasons].sum(award => award.worth(shares))

  if seasons > 0 {
    last = seasons - 1
    by_season(sampling, past, position, policy, shares, last)
    every_season_is_used_equally(sampling, past, position, last)
    prove every end in 0..count + 1 {
      range_list(0, end).sum(
        number => amount_below(policy, shares, sampling.drawn(past, number, position), seasons)
      )
        == range_list(0, end).sum(
          number => amount_below(policy, shares, sampling.drawn(past, number, position), last)
        )
          + policy.awards[last].worth(shares) * range_list(0, end)
            .count(number => sampling.drawn(past, number, position) == last)
    }
  }
}

spec fn amount_below(policy: Policy, shares: Animals, season: Int, end: Int) -> Int {
  if season < end { amount_for(policy, shares, season) } else { 0 }
}

pub proof fn more_shares_get_more(
  policy: Policy,
  fewer: Animals,
  more: Animals,
  past: History,
  future: [Draw],
  month: Int,
) {
  require fewer <= more

  claim (due_by_month(policy, fewer, past, future).get(month) else 0)
    <= (due_by_month(policy, more, past, future).get(month) else 0)

  sum_le(
    range_list(0, future.size),
    at => paid_in(policy, fewer, past, future, at, month),
    at => paid_in(policy, more, past, future, at, month),
  )
}

pub proof fn nothing_is_due(policy: Policy, shares: Animals, past: History, future: [Draw]) {
  require every award in policy.awards { award.worth(shares) == 0 }

  claim due_by_month(policy, shares, past, future)
    == range_list(0, months_in(past, future)).map(_ => 0)
}

pub proof fn luck_changes_no_payout(
  policy: Policy,
  shares: Animals,
  past: History,
  future: [Draw],
  other: [Draw],
) {
  require other.map(draw => draw.season) == future.map(draw => draw.season)

  claim due_by_month(policy, shares, past, other) == due_by_month(policy, shares, past, future)

  prove other.size == future.size and every at, draw in future { other[at].season == draw.season }
  prove every end in 0..future.size + 1 {
    months_in(past, other[..end]) == months_in(past, future[..end])
  }
}
