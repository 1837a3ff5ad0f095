// What the lanes and the plan stand for.
part of bookkeeping

// Where a group is in a future, under one policy.
spec data Stage { world: World, policy: Policy, first: Int, season: Int, month: Int }

// How far it has got within the month. `grown` is after the births at a season's end.
spec type Phase = starting | paid | fed | grown

spec fn Stage.amount(self, k: Int) -> Int {
  truth.amount(@world.paid(@policy, @first + k), @world.start(@season) + @month)
}

spec fn Stage.has_largest(self, amount: Int) -> Bool {
  dues.is_largest(amount, @world, @policy, @world.start(@season) + @month)
}

spec fn Stage.conditions(self, k: Int) -> Conditions {
  @world.conditions(@first + k, @season, @month)
}

spec fn Stage.life(self, phase: Phase, k: Int) -> Life {
  life = @world.life_at(@world.paid(@policy, @first + k), @first + k, @season, @month)
  match phase {
    :starting => life
    :paid => life.paid(@amount(k))
    :fed => life.paid(@amount(k)).after_drought(@conditions(k))
    :grown => @world.life(@world.paid(@policy, @first + k), @first + k, @season + 1)
  }
}

spec fn Stage.kept_herd(self, k: Int) -> Int {
  @world.kept_herd(@world.paid(@policy, @first + k), @first + k, @season)
}

spec fn Stage.next_month(self) -> Stage { Stage { ..self, month: @month + 1 } }
spec fn Stage.next_season(self) -> Stage { Stage { ..self, season: @season + 1, month: 0 } }

spec fn is_small(world: World, policy: Policy) -> Bool {
  has_room(world) and dues.is_modest(world, policy)
}

spec fn Stage.is_month(self) -> Bool {
  is_small(@world, @policy)
    and 0 <= @season < @world.future.size
    and 0 <= @month < @world.months(@season)
}

spec fn Stage.is_end(self) -> Bool {
  is_small(@world, @policy)
    and 0 <= @season < @world.future.size
    and @month == @world.months(@season)
}

spec fn fits(life: Life, world: World) -> Bool {
  life.means.herd <= world.herd_limit()
    and life.means.savings < 10_000_000
    and life.means.fund + life.feed + life.restocking <= life.payouts <= max_total
    and life.born + life.bought <= max_total
    and life.died + life.sold <= max_total + max_herd
    and life.food <= max_total
    and life.sales <= max_total + 10_000_000
    and min(min(life.born, life.bought), min(life.died, life.sold)) >= 0
    and min(min(life.sales, life.feed), min(life.food, life.restocking)) >= 0
}

proof fn Stage.life_fits(self, k: Int) {
  require is_small(@world, @policy), 0 <= @season, 0 <= @month <= @world.months(@season)
  require @season < @world.future.size or (@season == @world.future.size and @month == 0)

  claim fits(@life(:starting, k), @world)

  paid = @world.paid(@policy, @first + k)
  (now, end) = (@world.start(@season) + @month, @world.start(@world.future.size))
  @world.books_balance(paid, @first + k, @season, @month)
  @world.life_is_bounded(paid, @first + k, @season, @month)
  dues.one_fits(@world, @policy, @first + k, now)
}

proof fn Stage.month_fits(self, k: Int) {
  require @is_month()

  claim fits(@life(:starting, k), @world) and fits(@next_month().life(:starting, k), @world)
  claim fits(@life(:paid, k), @world) and fits(@life(:fed, k), @world)
  claim @next_month().life(:starting, k) == @life(:fed, k).after_living(@conditions(k))

  @life_fits(k)
  @world.month_passes(@world.paid(@policy, @first + k), @first + k, @season, @month)
}

proof fn Stage.end_fits(self, k: Int) {
  require @is_end()

  claim fits(@life(:starting, k), @world) and fits(@life(:grown, k), @world)
  claim @life(:grown, k) == @life(:starting, k).after_ending(@world.ending(@first + k, @season))

  @next_season().life_fits(k)
  @world.season_ends(@world.paid(@policy, @first + k), @first + k, @season)
}

spec fn Group.shows(self, k: Int, life: Life) -> Bool {
  require 0 <= k < width

  @herd[k] == life.means.herd
    and @fund[k] == life.means.fund
    and @savings[k] == life.means.savings
    and @born[k] == life.born
    and @bought[k] == life.bought
    and @died[k] == life.died
    and @sold[k] == life.sold
    and @payouts[k] == life.payouts
    and @sales[k] == life.sales
    and @feed[k] == life.feed
    and @food[k] == life.food
    and @restocking[k] == life.restocking
}

// Whether a lane has its shares, and the counts of the seasons before the stage.
spec fn Group.has_counted(self, k: Int, stage: Stage) -> Bool {
  require 0 <= k < width

  Stage { world, policy, season, .. } = stage
  (household, done) = (stage.first + k, range_list(0, season))
  @shares[k] == world.shares_held(policy, household)
    and @fell_short[k]
      == Int(not world.has_stayed(world.paid(policy, household), household, season))
    and @bad_seasons[k] == done.count(at => world.is_bad(household, at))
    and @bad_unpaid[k]
      == done.count(at => world.is_bad(household, at) and world.is_unpaid(policy, household, at))
    and @bad_paid_late[k]
      == done.count(at => world.is_bad(household, at) and world.is_late(policy, household, at))
}

spec fn Group.is_at(self, stage: Stage, phase: Phase) -> Bool {
  opaque

  every k in 0..width { @shows(k, stage.life(phase, k)) and @has_counted(k, stage) }
}

spec fn Timing.is_for(self, world: World, policy: Policy, season: Int) -> Bool {
  award = world.award(policy, season)
  @least_shares == award.least_shares()
    and @is_late == Int(award.arrival_month >= world.months(season))
}

// Whether a list that has an item for each policy in turn is right for its first seasons or months.
spec fn has_timings(timings: [Timing], world: World, policies: [Policy], seasons: Int) -> Bool {
  every season in 0..seasons {
    every at, policy in policies {
      timings.get(season * policies.size + at) is some(timing)
        and timing.is_for(world, policy, season)
    }
  }
}

spec fn has_arrivals(arrivals: [i32], world: World, policies: [Policy], months: Int) -> Bool {
  every month in 0..months {
    every at, policy in policies {
      arrivals.get(month * policies.size + at) is some(amount)
        and dues.is_largest(amount, world, policy, month)
    }
  }
}

spec fn Plan.is_for(self, world: World, policies: [Policy]) -> Bool {
  opaque

  @terms.world == world
    and dues.are_all_for(@dues, world, policies)
    and has_timings(@timings, world, policies, world.future.size)
    and has_arrivals(@arrivals, world, policies, world.start(world.future.size))
}

// The stages of one group of households, under each policy.
spec data Stages {
  world: World,
  policies: List<Policy>,
  first: Int,
  season: Int = 0,
  month: Int = 0,
}

spec fn Stages.at(self, season: Int, month: Int) -> Stages { Stages { ..self, season, month } }

spec fn Stages.of(self, policy: Int) -> Stage {
  require 0 <= policy < @policies.size

  Stage { world: @world, policy: @policies[policy], first: @first, season: @season, month: @month }
}

spec fn Stages.fit(self) -> Bool {
  0 <= @first < 1 << 50 and every policy in @policies { is_small(@world, policy) }
}

spec fn Stages.start_with(self, herds: Herds) -> Bool {
  every k, herd in herds { herd == (@world.district.herds.get(@first + k) else 0) }
}

spec fn Stages.are_reached_by(self, groups: [Group], phase: Phase) -> Bool {
  groups.size == @policies.size and every at, group in groups { group.is_at(@of(at), phase) }
}

spec fn Stages.add_up_to(self, totals: [Outcome], households: Int) -> Bool {
  totals.size == @policies.size
    and every at, total in totals { @world.adds_up_to(total, @policies[at], households) }
}

spec fn Stages.is_in_season(self) -> Bool {
  0 <= @season < @world.future.size and 0 <= @month < @world.months(@season)
}

spec fn Stages.is_month(self, rules: Rules<i32>, month: MonthTerms<i32>, land: Grazing) -> Bool {
  @fit()
    and @is_in_season()
    and rules.are_for(@world.district)
    and month.source == @world.month(@season, @month)
    and month.are_for(@world.rules())
    and land.is_for(@world, @first, @season)
}

spec fn Stages.have_hungered(self, total_hunger: Row) -> Bool {
  0 <= @month <= @world.months(@season) and every k, points in total_hunger {
    points == terms.hunger_before(@world, @first + k, @season, @month)
  }
}

spec fn Stages.hunger(self, k: Int) -> Int {
  model.hunger(@world.rules(), @world.month(@season, @month), @world.offset(@first + k, @season))
}

spec fn Stages.risk(self, k: Int) -> Int {
  model.risk(@world.rules(), @world.month(@season, @month), @world.offset(@first + k, @season))
}

spec fn Stages.milk(self, k: Int) -> Int {
  model.milk(@world.rules(), @world.month(@season, @month), @world.offset(@first + k, @season))
}

spec fn Grazing.is_for(self, world: World, first: Int, season: Int) -> Bool {
  every k in 0..width {
    luck.is_from(world.luck(first + k, season), @keys[k])
      and @offsets[k] == world.offset(first + k, season)
  }
}

spec fn Weather.is_for(self, now: Stages) -> Bool {
  every k in 0..width {
    @hunger[k] == now.hunger(k)
      and @risk[k] == now.risk(k)
      and @milk[k] == now.milk(k)
      and (@has_risk or @risk[k] <= 0)
  }
}

// Each lane has its own household's conditions.
proof fn Stages.meet(
  self,
  rules: Rules<i32>,
  month: MonthTerms<i32>,
  land: Grazing,
  weather: Weather,
) {
  require @is_month(rules, month, land), weather.is_for(self)

  claim every k in 0..width {
    own = @world.conditions(@first + k, @season, @month)
    own.risk == weather.risk[k]
      and own.roll == luck.death_roll(land.keys[k], @month)
      and own.is_worth_feeding == (weather.hunger[k] >= month.feeding_points)
      and own.fodder_cost == i32.price_of(month.fodder)
      and own.living_cost == rules.living_cost
      and own.milk == weather.milk[k]
      and own.milk <= @world.rules().milk_value
      and own.sale_price == i32.price_of(month.sale)
      and (weather.has_risk or (own.risk == 0 and not own.is_worth_feeding))
  } by {
    month.find_worth_feeding(@world.rules(), @hunger(k))
  }
}

proof fn Group.needs_no_feed(self, stage: Stage) {
  require @is_at(stage, :paid)
  require every k in 0..width {
    stage.conditions(k).risk == 0 and not stage.conditions(k).is_worth_feeding
  }

  claim @is_at(stage, :fed)
}

spec fn row_sum(row: Row, used: Int) -> Int { row[..used.clamp(0, width)].sum(value => Int(value)) }

// A figure, summed over the first lanes.
spec fn Group.sum(self, figure: Figure, herds: [Animals], viable_herd: Int, used: Int) -> Int {
  match figure {
    :herds => used
    :stayed_viable => used - row_sum(@fell_short, used)
    :ended_viable => @herd[..used.clamp(0, width)].count(herd => herd >= viable_herd)
    :bad_seasons => row_sum(@bad_seasons, used)
    :bad_unpaid => row_sum(@bad_unpaid, used)
    :bad_paid_late => row_sum(@bad_paid_late, used)
    :opening_herd => herds[..used.clamp(0, herds.size)].sum()
    :opening_fund | :opening_savings => 0
    :closing_herd => row_sum(@herd, used)
    :closing_fund => row_sum(@fund, used)
    :closing_savings => row_sum(@savings, used)
    :born => row_sum(@born, used)
    :bought => row_sum(@bought, used)
    :died => row_sum(@died, used)
    :sold => row_sum(@sold, used)
    :payouts => row_sum(@payouts, used)
    :sales => row_sum(@sales, used)
    :feed => row_sum(@feed, used)
    :food => row_sum(@food, used)
    :restocking => row_sum(@restocking, used)
  }
}

proof fn Group.sums_are_right(self, end: Stage, herds: [Animals], viable_herd: Int, used: Int) {
  spec world = end.world

  require @is_at(end, :starting), end.season == world.future.size, end.month == 0, end.first >= 0
  require viable_herd == world.rules().viable_herd, 0 <= used <= herds.size <= width
  require every k, herd in herds { world.district.herds.get(end.first + k) == herd }
  decreases used

  claim every figure: Figure {
    world.total(end.policy, end.first + used, figure)
      == world.total(end.policy, end.first, figure) + @sum(figure, herds, viable_herd, used)
  }

  if used > 0 {
    k = used - 1
    @sums_are_right(end, herds, viable_herd, k)
    prove @shows(k, end.life(:starting, k)) and @has_counted(k, end)
    prove every figure: Figure {
      @sum(figure, herds, viable_herd, used)
        == @sum(figure, herds, viable_herd, k)
          + world.contribution(end.policy, end.first + k, figure)
    }
  }
}
