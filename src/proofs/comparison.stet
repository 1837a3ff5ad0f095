// How the futures' outcomes add up.
part of comparison

spec data Run { district: District, policies: List<Policy>, sampling: Sampling, engine: Engine }

// Whether these are each policy's figures for the futures from `first` up to `end`.
spec fn Run.adds_up(self, found: [Outcome], first: Int, end: Int) -> Bool {
  found.size == @policies.size and every at, outcome in found {
    every figure: Figure {
      if is_kept(figure, @engine) {
        figure_of(outcome, figure)
          == total(@district, @sampling, @policies[at], end, figure)
            - total(@district, @sampling, @policies[at], first, figure)
      }
    }
  }
}

spec fn is_sum(sum: Outcome, a: Outcome, b: Outcome) -> Bool {
  every figure: Figure {
    figure_of(sum, figure) == figure_of(a, figure) + figure_of(b, figure)
  }
}

proof fn Run.future_adds_up(self, found: [Outcome], number: Size, future: [Draw]) {
  require future == @sampling.draws(@district.history, number)
  require World { district: @district, future }.are_right(
    @policies,
    found,
    @engine is not :counting,
  )

  claim @adds_up(found, number, number + 1)
}

// The same rules, for any source of figures.
spec fn make_sense(of: fn(Figure) -> Int, herds: Int, bad_seasons: Int) -> Bool {
  0 <= of(:stayed_viable) <= of(:ended_viable) <= of(:herds)
    and of(:herds) == herds
    and of(:bad_unpaid) + of(:bad_paid_late) <= of(:bad_seasons)
    and of(:bad_seasons) == bad_seasons
    and of(:opening_herd) + of(:born) + of(:bought) == of(:closing_herd) + of(:died) + of(:sold)
    and of(:payouts) + of(:sales)
      == of(:closing_fund) + of(:closing_savings) + of(:feed) + of(:food) + of(:restocking)
    and of(:feed) <= of(:payouts)
}

proof fn household_makes_sense(world: World, policy: Policy, other: Policy, household: Int) {
  require world.future.size > 0

  claim make_sense(
    figure => world.contribution(policy, household, figure),
    1,
    world.contribution(other, household, :bad_seasons),
  )

  world.books_balance(world.paid(policy, household), household, world.future.size, 0)
}

proof fn households_make_sense(world: World, policy: Policy, other: Policy, households: Int) {
  require world.future.size > 0, households >= 0
  decreases households

  claim make_sense(
    figure => world.total(policy, households, figure),
    households,
    world.total(other, households, :bad_seasons),
  )

  if households > 0 {
    households_make_sense(world, policy, other, households - 1)
    household_makes_sense(world, policy, other, households - 1)
  }
}

proof fn futures_make_sense(sum: Totals, other: Policy) {
  require sum.futures_run >= 0
  decreases sum.futures_run

  claim make_sense(
    figure => sum.of(figure),
    sum.futures_run * sum.district.herds.size,
    Totals { ..sum, policy: other }.of(:bad_seasons),
  )

  if sum.futures_run > 0 {
    last = sum.futures_run - 1
    futures_make_sense(Totals { ..sum, futures_run: last }, other)
    world = World { district: sum.district, future: sum.sampling.draws(sum.district.history, last) }
    households_make_sense(world, sum.policy, other, sum.district.herds.size)
    prove every figure: Figure {
      in_future(sum.district, sum.sampling, sum.policy, last, figure)
        == world.total(sum.policy, sum.district.herds.size, figure)
    }

    prove in_future(sum.district, sum.sampling, other, last, :bad_seasons)
      == world.total(other, sum.district.herds.size, :bad_seasons)
  }
}

proof fn households_balance(world: World, policy: Policy, households: Int) {
  require every draw in world.future { draw.season < world.district.history.size }
  require households >= 0
  decreases households

  claim range_list(0, households).sum(own => world.awarded(policy, own))
    == world.total(policy, households, :payouts)
      + range_list(0, households).sum(own => world.on_the_way(policy, own))

  if households > 0 {
    households_balance(world, policy, households - 1)
    world.awards_balance(policy, households - 1)
  }
}

proof fn futures_balance(
  district: District,
  sampling: Sampling,
  policy: Policy,
  futures_run: Size,
) {
  decreases futures_run

  claim over_futures(district, sampling, futures_run, (world, own) => world.awarded(policy, own))
    == total(district, sampling, policy, futures_run, :payouts)
      + over_futures(district, sampling, futures_run, (world, own) => world.on_the_way(policy, own))

  if futures_run > 0 {
    last = futures_run - 1
    futures_balance(district, sampling, policy, last)
    drawn = World { district, future: sampling.draws(district.history, last) }
    households_balance(drawn, policy, district.herds.size)
    prove in_future(district, sampling, policy, last, :payouts)
      == drawn.total(policy, district.herds.size, :payouts)
  }
}

spec fn awarded_in(
  district: District,
  sampling: Sampling,
  policy: Policy,
  number: Int,
  household: Int,
) -> Int {
  World { district, future: sampling.draws(district.history, number) }.awarded(policy, household)
}

spec fn all_awarded_in(district: District, sampling: Sampling, policy: Policy, number: Int) -> Int {
  range_list(0, district.herds.size).sum(own => awarded_in(district, sampling, policy, number, own))
}

spec fn awarded_to(district: District, sampling: Sampling, policy: Policy, household: Int) -> Int {
  range_list(0, sampling.future_count(district.history))
    .sum(number => awarded_in(district, sampling, policy, number, household))
}

// The futures' awards can be added up household by household.
proof fn futures_award_as_priced(district: District, sampling: Sampling, policy: Policy) {
  require policy.awards.size == district.history.size

  spec count = sampling.future_count(district.history)
  spec times = count / district.history.size * sampling.seasons
  claim over_futures(district, sampling, count, (world, own) => world.awarded(policy, own))
    == times * policy.to_all(district.herds)

  prove over_futures(district, sampling, count, (world, own) => world.awarded(policy, own))
    == range_list(0, count).sum(number => all_awarded_in(district, sampling, policy, number))
  sum_by_rows_or_columns(
    range_list(0, count),
    range_list(0, district.herds.size),
    (number, own) => awarded_in(district, sampling, policy, number, own),
    number => all_awarded_in(district, sampling, policy, number),
    own => awarded_to(district, sampling, policy, own),
  )
  prove range_list(0, count).sum(number => all_awarded_in(district, sampling, policy, number))
    == range_list(0, district.herds.size).sum(own => awarded_to(district, sampling, policy, own))
  prove every own, herd in district.herds {
    awarded_to(district, sampling, policy, own) == times * policy.to_one(herd)
  } by {
    household_is_awarded_as_priced(district, sampling, policy, own)
  }

  prove every end in 0..district.herds.size + 1 {
    range_list(0, end).sum(own => awarded_to(district, sampling, policy, own))
      == times * policy.to_all(district.herds[..end])
  }
}

// A household's can be added up position by position, and each position has them as priced.
proof fn household_is_awarded_as_priced(
  district: District,
  sampling: Sampling,
  policy: Policy,
  household: Int,
) {
  require policy.awards.size == district.history.size

  spec past = district.history
  spec count = sampling.future_count(past)
  spec herd = district.herds.get(household) else 0
  claim range_list(0, count)
      .sum(number => awarded_in(district, sampling, policy, number, household))
    == count / past.size * sampling.seasons * policy.to_one(herd)

  (shares, at_each_position) = (policy.cover.shares(herd), count / past.size * policy.to_one(herd))
  prove every position in 0..sampling.seasons {
    range_list(0, count)
        .sum(number => futures.amount_for(policy, shares, sampling.drawn(past, number, position)))
      == at_each_position
  } by {
    futures.awards_are_as_priced(sampling, past, position, policy, shares)
  }

  prove every number in 0..count {
    awarded_in(district, sampling, policy, number, household)
      == range_list(0, sampling.seasons)
        .sum(position => futures.amount_for(policy, shares, sampling.drawn(past, number, position)))
  }

  sum_by_rows_or_columns(
    range_list(0, count),
    range_list(0, sampling.seasons),
    (number, position) => futures.amount_for(
      policy,
      shares,
      sampling.drawn(past, number, position),
    ),
    number => awarded_in(district, sampling, policy, number, household),
    _ => at_each_position,
  )
  prove range_list(0, sampling.seasons).sum(_ => at_each_position)
    == sampling.seasons * at_each_position
  prove range_list(0, count)
      .sum(number => awarded_in(district, sampling, policy, number, household))
    == sampling.seasons * at_each_position
}

proof fn premium_covers_payouts(study: Study, contract: Contract) {
  spec (past, herds) = (study.district.history, study.district.herds)
  claim if pricing.price(contract, past, herds, study.budget) returns policy {
    if policy.premium <= study.premium_limit { is_affordable(study, contract) }
  }

  if pricing.price(contract, past, herds, study.budget) returns policy {
    if policy.coverage.animals is some(animals) and policy.premium <= study.premium_limit {
      prove animals == herds.sum(herd => contract.cover().shares(herd))
      prove if animals == 0 { policy.coverage.households == 0 }
    }
  }
}
