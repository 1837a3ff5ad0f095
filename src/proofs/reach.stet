// Why no herd is above its ceiling.
part of reach

spec fn is_below_limit(world: World, policies: [Policy], household: Int, seasons: Int) -> Bool {
  every policy in policies {
    world.is_below_limit(world.paid(policy, household), household, seasons)
  }
}

// Whether no family that has been below the limit so far has more in its fund during this season.
spec fn is_most_fund(fund: Int, world: World, policy: Policy, season: Int) -> Bool {
  opaque

  every household: Int {
    paid = world.paid(policy, household)
    world.rules().restock_price
        - 1
        + truth.paid_before(paid, world.start(season + 1))
        - truth.paid_before(paid, world.start(season))
      <= fund
  }
}

spec fn are_most_funds(funds: [Int], world: World, policies: [Policy]) -> Bool {
  funds.size == world.future.size and every season, fund in funds {
    fund >= 0 and every policy in policies { is_most_fund(fund, world, policy, season) }
  }
}

proof fn largest_fill_the_fund(fund: Int, world: World, policy: Policy, most: [Int], season: Int) {
  spec (first, end) = (world.start(season), world.start(season + 1))

  require dues.are_largest(most, world, policy), season >= 0, end <= most.size
  require fund >= world.rules().restock_price - 1 + most[first..end].sum()

  claim is_most_fund(fund, world, policy, season)

  prove every household: Int {
    paid = world.paid(policy, household)
    truth.paid_before(paid, end) - truth.paid_before(paid, first) <= most[first..end].sum()
  } by {
    largest_add_up(world, policy, most, household, first, end)
  }
}

proof fn largest_add_up(
  world: World,
  policy: Policy,
  most: [Int],
  household: Int,
  first: Int,
  end: Int,
) {
  require dues.are_largest(most, world, policy), 0 <= first <= end <= most.size
  decreases end

  spec paid = world.paid(policy, household)
  claim truth.paid_before(paid, end) - truth.paid_before(paid, first) <= most[first..end].sum()

  if first < end {
    largest_add_up(world, policy, most, household, first, end - 1)
    dues.largest_bounds(most, world, policy, household, end - 1)
  }
}

// Within a season, the fund holds no more than it started with and has been paid since.
proof fn fund_is_bounded(world: World, paid: [Int], household: Int, season: Int, month: Int) {
  require season >= 0, month >= 0, world.is_below_limit(paid, household, season)
  decreases month

  spec start = world.start(season)
  claim world.life_at(paid, household, season, month).means.fund
    < world.rules().restock_price
      + truth.paid_before(paid, start + month)
      - truth.paid_before(paid, start)

  if month > 0 { fund_is_bounded(world, paid, household, season, month - 1) }
}

proof fn more_is_paid_later(paid: [Int], month: Int, later: Int) {
  require 0 <= month <= later
  decreases later

  claim truth.paid_before(paid, month) <= truth.paid_before(paid, later)

  if month < later { more_is_paid_later(paid, month, later - 1) }
}

// A group of households in one season, under all the policies.
spec data Outlook { place: Place, policies: List<Policy> }

spec fn Outlook.next_season(self) -> Outlook {
  Outlook { ..self, place: Place { ..@place, season: @place.season + 1 } }
}

spec fn Outlook.has_fund(self, fund: Int) -> Bool {
  fund >= 0
    and every policy in @policies { is_most_fund(fund, @place.world, policy, @place.season) }
}

spec fn are_in_range(ceilings: Row<i32>, world: World) -> Bool {
  every ceiling in ceilings { 0 <= ceiling <= world.herd_limit() }
}

// Whether these are ceilings at the start of a month, and no herd has reached the limit so far.
spec fn Outlook.has(self, ceilings: Row<i32>, month: Int) -> Bool {
  are_in_range(ceilings, @place.world) and every k, ceiling in ceilings {
    every policy in @policies {
      is_ceiling(ceiling, @place.world, policy, @place.households[k], @place.season, month)
    }
  }
}

spec fn is_ceiling(
  ceiling: Int,
  world: World,
  policy: Policy,
  household: Int,
  season: Int,
  month: Int,
) -> Bool {
  opaque

  paid = world.paid(policy, household)
  world.is_below_limit(paid, household, season)
    and world.life_at(paid, household, season, month).means.herd <= ceiling
}

spec fn after_deaths(ceiling: Int, fed: Int, month: Conditions) -> Int {
  ceiling - model.struck(max(ceiling - fed, 0), month.risk, month.roll)
}

proof fn drought_keeps_below(means: Means, month: Conditions, ceiling: Int, fund: Int) {
  spec fed = model.affordable(fund, month.fodder_cost, max_herd)

  require means.herd <= ceiling <= max_herd, means.fund <= fund

  claim means.after_drought(month).herd <= after_deaths(ceiling, fed, month)
}

spec fn after_sales(ceiling: Int, cash: Int, month: Conditions) -> Int {
  short = max(month.living_cost - ceiling * month.milk, 0) - cash
  ceiling - model.affordable(max(short + month.sale_price - 1, 0), month.sale_price, ceiling)
}

// A smaller herd has less milk, so with no more cash it has to sell at least as many.
proof fn living_keeps_below(means: Means, month: Conditions, ceiling: Int, cash: Int) {
  require means.herd <= ceiling, cash >= min(means.fund + means.savings, month.living_cost)

  claim means.after_living(month).herd <= after_sales(ceiling, cash, month)
}

proof fn Outlook.month_keeps_below(
  self,
  before: Row<i32>,
  after: Row<i32>,
  month: Int,
  fund: Int,
  best_sale: Price,
  fed: Int,
  cash: Int,
) {
  spec (world, season) = (@place.world, @place.season)

  require @place.has_month(month), @has(before, month), @has_fund(fund)
  require world.herd_limit() <= max_herd, terms.is_best_sale(best_sale, world, world.future.size)
  require fed == model.affordable(fund, world.month(season, month).fodder_cost, max_herd)
  require cash == min(fund + best_sale - 1, world.rules().living_cost)
  require every k in 0..width {
    own = @place.conditions(k, month)
    after[k] == after_sales(after_deaths(before[k], fed, own), cash, own)
  }

  claim @has(after, month + 1)

  prove every k in 0..width {
    every policy in @policies {
      is_ceiling(after[k], world, policy, @place.households[k], season, month + 1)
    }
  } by {
    household = @place.households[k]
    (paid, number) = (world.paid(policy, household), world.start(season) + month)
    prove is_ceiling(before[k], world, policy, household, season, month)
    fund_is_bounded(world, paid, household, season, month)
    more_is_paid_later(paid, number + 1, world.start(season + 1))
    means = world.life_at(paid, household, season, month).means.paid(truth.amount(paid, number))
    prove means.fund <= fund
    terms.savings_are_small(world, paid, household, season, month, best_sale)
    own = @place.conditions(k, month)
    drought_keeps_below(means, own, before[k], fund)
    living_keeps_below(means.after_drought(own), own, after_deaths(before[k], fed, own), cash)
    world.month_passes(paid, household, season, month)
  }
}

spec fn after_ending(ceiling: Int, bought: Int, end: Ending) -> Int {
  ceiling + model.struck(ceiling, end.birth_chance, end.roll) + bought
}

proof fn births_keep_below(means: Means, end: Ending, ceiling: Int, fund: Int) {
  require means.herd <= ceiling, means.fund <= fund, end.largest_herd <= max_herd

  claim means.after_ending(end).herd
    <= after_ending(ceiling, model.affordable(fund, end.price, max_herd), end)
}

proof fn Outlook.ending_keeps_below(
  self,
  before: Row<i32>,
  after: Row<i32>,
  fund: Int,
  bought: Int,
) {
  spec (world, season) = (@place.world, @place.season)
  spec (rules, months) = (world.rules(), world.months(season))

  require season >= 0, @has(before, months), @has_fund(fund), rules.largest_herd <= max_herd
  require bought == model.affordable(fund, rules.restock_price, max_herd)
  require every k in 0..width {
    after[k] == after_ending(before[k], bought, @place.ending(k))
  }

  claim if every herd in after { herd < rules.largest_herd } { @next_season().has(after, 0) }

  prove every k in 0..width {
    every policy in @policies {
      after[k] >= rules.largest_herd
        or is_ceiling(after[k], world, policy, @place.households[k], season + 1, 0)
    }
  } by {
    household = @place.households[k]
    paid = world.paid(policy, household)
    prove is_ceiling(before[k], world, policy, household, season, months)
    fund_is_bounded(world, paid, household, season, months)
    means = world.life_at(paid, household, season, months).means
    prove means.fund <= fund
    births_keep_below(means, @place.ending(k), before[k], fund)
    world.season_ends(paid, household, season)
  }
}
