// The engine for `--books`. It follows every household to a future's end and keeps its books, 16 at
// once in 32-bit lanes. It gives the same outcomes as plain.stet, and herding.stet explains each
// step.
//
// The arithmetic uses wrapping operators because they need no overflow test. Nothing does wrap,
// since engines.stet sends any future whose numbers are too large to the plain version.
part proofs/bookkeeping

import ./books { Books }
import ./cover { Cover }
import ./dues { Dues }
import ./futures { Draw }
import ./luck
import ./model { Conditions, Life }
import ./outcomes { Outcome }
import ./plain { District }
import ./pricing { Policy }
import ./rows { Lane, WideDivisor, max_herd, max_total }
import ./terms { MonthTerms, Rules, Terms }
import ./truth { Figure, World, figure_of }
import ./units { Animals, Pasture }

const width = 16

// One number for each household of a group.
type Row = [i32; width]

const zeros: Row = [0; width]

// The herds that a group starts with, which decide its payouts.
type Herds = [u16; width]

// Whether the lanes have room for everything but the payouts.
pub spec fn has_room(world: World) -> Bool {
  limit = world.herd_limit()
  limit <= max_herd and limit * world.rules().milk_value <= max_total and totals_fit(world)
}

pub spec fn totals_fit(world: World) -> Bool {
  seasons = world.future.size
  seasons <= max_total
    and world.herd_limit() * seasons <= max_total
    and world.rules().living_cost * world.start(seasons) <= max_total
}

// Returns an outcome for each policy. `arrivals` has the most that each pays a household, by month.
pub fn run_future(
  district: District,
  policies: [Policy],
  future: [Draw],
  arrivals: [List<Size>],
) -> List<Outcome> {
  spec world = World { district, future }
  proved require every draw in future { draw.season < district.history.size }
  proved require has_room(world) and dues.are_paid(arrivals, world, policies)
  claim world.are_right(policies, result, true)

  proof dues.paid_are_modest(arrivals, world, policies)
  plan = Plan(district, policies, future, arrivals)
  var totals = List.filled(policies.size, Outcome {}), groups = List<Group>()
  for number in 0..district.herds.size.ceil_div(width) {
    spec stages = Stages { world, policies, first: number * width }

    invariant stages.add_up_to(totals, min(number * width, district.herds.size))

    herds = district.herds[number * width..].first_items(width)
    add_group(plan, u32.wrap(number * width), herds, edit groups, edit totals, proof_only(stages))
  }

  totals
}

// Follows up to 16 herds, and adds their outcomes to the totals. `groups` is only for its memory.
fn add_group(
  plan: Plan,
  first_household: u32,
  herds: [Animals],
  edit groups: List<Group>,
  edit totals: [Outcome],
  stages: ProofOnly<Stages>,
) {
  spec world = stages.world
  spec first = stages.first
  proved require plan.is_for(world, stages.policies)
  proved require stages.fit() and first_household == first % (1 << 32) and 0 < herds.size <= width
  proved require every k in 0..width { herds.get(k) == world.district.herds.get(first + k) }
  proved require stages.add_up_to(totals, first)
  claim stages.add_up_to(totals, first + herds.size)

  var opening: Herds = [0; width]
  for lane, herd in herds { opening[lane] = u16(herd) }
  groups.clear()
  for at, own in plan.dues {
    invariant groups.size == at

    groups.push(Group(opening, own.cover, proof_only(stages.at(0, 0).of(at))))
  }

  follow_groups(plan, first_household, opening, edit groups, stages)
  for at, group in groups {
    invariant every p, total in totals {
      world.adds_up_to(total, stages.policies[p], if p < at { first + herds.size } else { first })
    }

    spec end = stages.at(world.future.size, 0).of(at)
    proof group.sums_are_right(end, herds, plan.terms.rules.viable_herd, herds.size)
    totals[at] = totals[at].plus(group.outcome(herds, plan.terms.rules.viable_herd))
  }
}

data Timing {
  least_shares: i32,  // A household with fewer is unpaid,
  is_late: i32,       // and this is 1 if the others are paid late, or else 0.
}

// All that the households of a future have in common, in the order that it's read.
data Plan {
  terms: Terms<i32>,
  dues: List<Dues>,       // Each policy has its own.
  timings: List<Timing>,  // Each season has one for each policy,
  arrivals: List<i32>,    // and each month has the most that each pays a household.
}

fn Plan.new(
  district: District,
  policies: [Policy],
  future: [Draw],
  arrivals: [List<Size>],
) -> Plan {
  spec world = World { district, future }
  proved require has_room(world) and dues.are_all_largest(arrivals, world, policies)
  claim result.is_for(world, policies)

  own_terms = Terms<i32>.new(district, future)
  months = own_terms.months.size
  Plan {
    terms: own_terms,
    dues: policies.map(policy => Dues(district, policy, future)),
    timings: timings_by_season(district, policies, future),
    arrivals: arrivals_by_month(arrivals, months, proof_only(world), proof_only(policies)),
  }
}

fn timings_by_season(district: District, policies: [Policy], future: [Draw]) -> List<Timing> {
  spec world = World { district, future }
  claim has_timings(result, world, policies, future.size)

  var timings = List<Timing>()
  timings.reserve(future.size * policies.size)
  for season, draw in future {
    invariant timings.size == season * policies.size

    months = district.history[draw.season].months.size
    for policy in policies {
      award = policy.awards[draw.season]
      is_late = award.arrival_month >= months
      timings.push(Timing { least_shares: i32(award.least_shares()), is_late: i32(is_late) })
    }
  }

  timings
}

fn arrivals_by_month(
  arrivals: [List<Size>],
  months: Size,
  world: ProofOnly<World>,
  policies: ProofOnly<List<Policy>>,
) -> List<i32> {
  proved require dues.are_all_largest(arrivals, world, policies)
  claim has_arrivals(result, world, policies, months)

  var by_month = List<i32>()
  by_month.reserve(months * arrivals.size)
  for month in 0..months {
    invariant by_month.size == month * policies.size

    for amounts in arrivals { by_month.push(i32(amounts[month])) }
  }

  by_month
}

// The holdings and running totals of a group of households, under one policy.
data Group {
  shares: Row = zeros,
  herd: Row = zeros,
  fund: Row = zeros,
  savings: Row = zeros,
  born: Row = zeros,
  bought: Row = zeros,
  died: Row = zeros,
  sold: Row = zeros,
  sales: Row = zeros,
  feed: Row = zeros,
  food: Row = zeros,
  restocking: Row = zeros,
  payouts: Row = zeros,
  fell_short: Row = zeros,
  bad_seasons: Row = zeros,
  bad_unpaid: Row = zeros,
  bad_paid_late: Row = zeros,
}

inline fn Group.new(opening: Herds, cover: Cover, stage: ProofOnly<Stage>) -> Group {
  proved require stage.season == 0 and stage.month == 0 and cover == stage.policy.cover
  proved require every k, herd in opening {
    herd == (stage.world.district.herds.get(stage.first + k) else 0)
  }

  claim result.is_at(stage, :starting)

  var herd = zeros, shares = zeros
  for k in 0..width {
    (herd[k], shares[k]) = (i32(opening[k]), i32(cover.shares(opening[k])))
  }

  Group { shares, herd }
}

// Takes one group of households through the future under every policy. Their grazing and luck are
// worked out once, and the policies' steps are independent, so the processor overlaps them.
simd fn follow_groups(
  plan: Plan,
  first_household: u32,
  opening: Herds,
  edit groups: [Group],
  start: ProofOnly<Stages>,
) {
  spec world = start.world
  proved require plan.is_for(world, start.policies)
  proved require start.fit()
    and first_household == start.first % (1 << 32)
    and start.start_with(opening)
  proved require start.at(0, 0).are_reached_by(groups, :starting)
  claim start.at(world.future.size, 0).are_reached_by(groups, :starting)

  rules = copy plan.terms.rules
  for season, key in plan.terms.keys {
    land = Grazing(key, first_household, rules.local_spread, proof_only(start.at(season, 0)))
    months = plan.terms.months_of(season)
    var total_hunger = zeros
    for at in 0..months.size {
      invariant start.at(season, at).are_reached_by(groups, :starting)
      invariant start.at(season, at).have_hungered(total_hunger)

      spec now = start.at(season, at)
      (month, number) = (copy months[at], plan.terms.bounds[season] + at)
      arrivals = plan.arrivals[number * groups.size..][..groups.size]

      prove every policy, amount in arrivals { now.of(policy).has_largest(amount) }
      weather = land.weather(rules, month, edit total_hunger, proof_only(now))
      receive_all(edit groups, arrivals, plan.dues, number, opening, proof_only(now))
      live_month(edit groups, rules, month, land, weather, at, proof_only(now))
    }

    timings = plan.timings[season * groups.size..][..groups.size]
    end: ProofOnly<Stages> = proof_only(start.at(season, months.size))
    close_season(edit groups, rules, land, total_hunger, timings, end)
  }
}

// The households' luck in one season. grazing.stet has the same for 64 households, but this engine
// is slower at that width, by about three times for a very small district. Both work from the same
// `Terms`.
data Grazing { keys: [u32; width], offsets: Row }

inline fn Grazing.new(
  season_key: u32,
  first: u32,
  spread: Pasture,
  now: ProofOnly<Stages>,
) -> Grazing {
  proved require now.fit() and first == now.first % (1 << 32)
  proved require season_key == now.world.draw(now.season).key
    and spread == now.world.rules().local_spread
  claim result.is_for(now.world, now.first, now.season)

  var keys = [u32(0); width], offsets = zeros
  for k in 0..width {
    keys[k] = luck.household_key(season_key, first +% u32(k))
    offsets[k] = luck.pasture_offset(keys[k], spread)
    proof now.world.luck_comes_from(now.first + k, now.season, first +% u32(k))
  }

  Grazing { keys, offsets }
}

data Weather {
  hunger: Row,  // This is in points below the hunger line,
  risk: Row,    // and this is an unfed animal's chance of dying.
  milk: Row,
  has_risk: Bool,
}

// Also adds the month's hunger to the season's.
inline fn Grazing.weather(
  self,
  rules: Rules<i32>,
  month: MonthTerms<i32>,
  edit total_hunger: Row,
  now: ProofOnly<Stages>,
) -> Weather {
  proved require now.is_month(rules, month, self) and now.have_hungered(total_hunger)
  claim result.is_for(now) and now.at(now.season, now.month + 1).have_hungered(total_hunger)

  var hunger = zeros, risk = zeros, milk = zeros
  for k in 0..width {
    invariant every j in 0..k { hunger[j] == now.hunger(j) and risk[j] == now.risk(j) }

    pasture = max(month.pasture +% @offsets[k], 0)
    hunger[k] = rules.hunger_line.excess_over(pasture)
    risk[k] = terms.death_risk(hunger[k], rules.risk_per_point, rules.risk_excess)
    milk[k] = rules.milk(pasture, proof_only(now.world.district))
    prove hunger[k] == now.hunger(k)
    proof terms.risk_is_exact(now.world.rules(), hunger[k])
    prove risk[k] == now.risk(k)
    total_hunger[k] = total_hunger[k] +% hunger[k]
  }

  var most_risk: i32 = 0
  for k in 0..width {
    invariant every j in 0..k { risk[j] <= most_risk }

    most_risk = max(most_risk, risk[k])
  }

  Weather { hunger, risk, milk, has_risk: most_risk > 0 }
}

inline fn receive_all(
  edit groups: [Group],
  arrivals: [i32],
  all_dues: [Dues],
  month: Size,
  opening: Herds,
  now: ProofOnly<Stages>,
) {
  proved require now.fit() and now.is_in_season() and now.are_reached_by(groups, :starting)
  proved require arrivals.size == groups.size
  proved require every policy, amount in arrivals { now.of(policy).has_largest(amount) }
  proved require dues.are_all_for(all_dues, now.world, now.policies) and now.start_with(opening)
  proved require month == now.world.start(now.season) + now.month
  claim now.are_reached_by(groups, :paid)

  for policy, edit group in groups {
    invariant every p, other in groups {
      other.is_at(now.of(p), if p < policy { :paid } else { :starting })
    }

    stage: ProofOnly<Stage> = proof_only(now.of(policy))
    if arrivals[policy] != 0 {
      group.receive(own_amounts(arrivals[policy], all_dues[policy], month, opening, stage), stage)
    }

    prove group.is_at(now.of(policy), :paid)
  }
}

inline fn own_amounts(
  largest: i32,
  own: Dues,
  month: Size,
  opening: Herds,
  stage: ProofOnly<Stage>,
) -> Row {
  spec world = stage.world
  proved require stage.is_month()
    and stage.has_largest(largest)
    and own.are_for(world, stage.policy)
  proved require month == world.start(stage.season) + stage.month
  proved require every k, herd in opening {
    herd == (world.district.herds.get(stage.first + k) else 0)
  }

  claim every k, amount in result { amount == stage.amount(k) }

  if own.is_even { return [largest; width] }

  prove every k, herd in opening { own.to_one(month, herd) == stage.amount(k) <= max_total } by {
    own.pay_one(world, stage.policy, stage.first + k, month)
    dues.one_fits(world, stage.policy, stage.first + k, month)
  }

  own.to_each<width>(month, opening)
}

inline fn live_month(
  edit groups: [Group],
  rules: Rules<i32>,
  month: MonthTerms<i32>,
  land: Grazing,
  weather: Weather,
  at: Size,
  now: ProofOnly<Stages>,
) {
  proved require now.is_month(rules, month, land) and weather.is_for(now) and at == now.month
  proved require now.are_reached_by(groups, :paid)
  claim now.at(now.season, at + 1).are_reached_by(groups, :starting)

  proof now.meet(rules, month, land, weather)

  // In most months no household's animals are hungry.
  if weather.has_risk {
    var rolls = zeros
    for k in 0..width { rolls[k] = luck.death_roll(land.keys[k], at) }
    for policy, edit group in groups {
      invariant every p, other in groups {
        other.is_at(now.of(p), if p < policy { :fed } else { :paid })
      }

      group.face_drought(month, weather, rolls, proof_only(now.of(policy)))
    }
  } else {
    prove every p, group in groups { group.is_at(now.of(p), :fed) } by {
      group.needs_no_feed(now.of(p))
    }
  }

  for policy, edit group in groups {
    invariant every p in 0..policy { groups[p].is_at(now.of(p).next_month(), :starting) }

    group.pay_for_living(rules.living_cost, weather.milk, month.sale, proof_only(now.of(policy)))
  }
}

inline fn close_season(
  edit groups: [Group],
  rules: Rules<i32>,
  land: Grazing,
  total_hunger: Row,
  timings: [Timing],
  now: ProofOnly<Stages>,
) {
  spec world = now.world
  proved require now.fit()
    and 0 <= now.season < world.future.size
    and now.month == world.months(now.season)
  proved require rules.are_for(world.district) and land.is_for(world, now.first, now.season)
  proved require now.have_hungered(total_hunger) and now.are_reached_by(groups, :starting)
  proved require timings.size == groups.size
  proved require every p, timing in timings { timing.is_for(world, now.policies[p], now.season) }
  claim now.at(now.season + 1, 0).are_reached_by(groups, :starting)

  var is_bad = zeros, chances = zeros, rolls = zeros
  for k in 0..width {
    proof rules.find_bad_season(world, now.first + k, now.season)
    is_bad[k] = if total_hunger[k] >= rules.bad_points { 1 } else { 0 }
    chances[k] = if total_hunger[k] >= rules.bad_points { 0 } else { rules.birth_chance }
    rolls[k] = luck.birth_roll(land.keys[k])
  }

  for policy, edit group in groups {
    stage: ProofOnly<Stage> = proof_only(now.of(policy))
    kept = group.grow(chances, rolls, rules.largest_herd, rules.restock, stage)
    group.count_season(kept, is_bad, timings[policy], rules.viable_herd, stage)
  }
}

inline fn Group.receive(edit self, amounts: Row, stage: ProofOnly<Stage>) {
  proved require stage.is_month() and @is_at(stage, :starting)
  proved require every k, amount in amounts { amount == stage.amount(k) }
  claim @is_at(stage, :paid)

  for k in 0..width {
    proof stage.month_fits(k)
    @fund[k] = @fund[k] +% amounts[k]
    @payouts[k] = @payouts[k] +% amounts[k]
  }
}

inline fn Group.face_drought(
  edit self,
  month: MonthTerms<i32>,
  weather: Weather,
  rolls: Row,
  stage: ProofOnly<Stage>,
) {
  proved require stage.is_month() and @is_at(stage, :paid)
  proved require every k in 0..width {
    stage.conditions(k).risk == weather.risk[k]
      and stage.conditions(k).roll == rolls[k]
      and stage.conditions(k).is_worth_feeding == (weather.hunger[k] >= month.feeding_points)
      and stage.conditions(k).fodder_cost == i32.price_of(month.fodder)
  }

  claim @is_at(stage, :fed)

  for k in 0..width {
    invariant every j in 0..width {
      @shows(j, if j < k { stage.life(:fed, j) } else { stage.life(:paid, j) })
    }

    proof stage.month_fits(k)
    herd = @herd[k]
    to_feed = if weather.hunger[k] >= month.feeding_points { herd } else { 0 }
    (fed, cost) = @fund[k].afford(month.fodder, to_feed)
    died = (herd -% fed).struck(weather.risk[k], rolls[k])
    @herd[k] = herd -% died
    @fund[k] = @fund[k] -% cost
    @died[k] = @died[k] +% died
    @feed[k] = @feed[k] +% cost
    prove fed == stage.life(:paid, k).means.fed(stage.conditions(k))
    prove died == model.struck(herd - fed, weather.risk[k], rolls[k])
    prove @shows(k, stage.life(:fed, k))
  }
}

inline fn Group.pay_for_living(
  edit self,
  living_cost: i32,
  milk: Row,
  sale: WideDivisor,
  stage: ProofOnly<Stage>,
) {
  proved require stage.is_month() and @is_at(stage, :fed)
  proved require every k in 0..width {
    stage.conditions(k).living_cost == living_cost
      and stage.conditions(k).milk == milk[k]
      and milk[k] <= stage.world.rules().milk_value
      and stage.conditions(k).sale_price == i32.price_of(sale)
  }

  claim @is_at(stage.next_month(), :starting)

  for k in 0..width {
    invariant every j in 0..width {
      @shows(j, if j < k { stage.next_month().life(:starting, j) } else { stage.life(:fed, j) })
    }

    proof stage.month_fits(k)
    (herd, fund, savings) = (@herd[k], @fund[k], @savings[k])
    need = max(living_cost -% herd *% milk[k], 0)
    after_savings = max(need -% savings, 0)
    from_fund = min(after_savings, fund)
    (sold, sales) = from_fund.sell_to_meet(after_savings, sale, herd)
    from_savings = min(need -% from_fund, savings +% sales)
    @herd[k] = herd -% sold
    @fund[k] = fund -% from_fund
    @savings[k] = savings +% sales -% from_savings
    @sold[k] = @sold[k] +% sold
    @sales[k] = @sales[k] +% sales
    @food[k] = @food[k] +% from_fund +% from_savings
    spec means = stage.life(:fed, k).means.after_living(stage.conditions(k))
    prove 0 <= herd * milk[k] <= max_total by {
      scaling_keeps_order(herd, stage.world.herd_limit(), milk[k])
      scaling_keeps_order(milk[k], stage.world.rules().milk_value, stage.world.herd_limit())
    }

    prove need == max(living_cost - herd * milk[k], 0)
    prove sold == model.affordable(
      after_savings - from_fund + i32.price_of(sale) - 1,
      i32.price_of(sale),
      herd,
    )
    prove if after_savings == from_fund { sold == 0 and sales == 0 }
    prove sales == sold * stage.conditions(k).sale_price and 0 <= sales < 20_000_000
    proof unfold stage.life(:fed, k).means.after_living(stage.conditions(k))
    prove @herd[k] == means.herd and @fund[k] == means.fund and @savings[k] == means.savings
    prove @shows(k, stage.next_month().life(:starting, k))
  }
}

// Returns the herds before restocking.
inline fn Group.grow(
  edit self,
  chances: Row,
  rolls: Row,
  largest_herd: i32,
  restock: WideDivisor,
  stage: ProofOnly<Stage>,
) -> Row {
  proved require stage.is_end() and @is_at(stage, :starting)
  proved require every k in 0..width {
    stage.world.ending(stage.first + k, stage.season).birth_chance == chances[k]
      and stage.world.ending(stage.first + k, stage.season).roll == rolls[k]
  }

  proved require largest_herd == stage.world.rules().largest_herd
  proved require i32.price_of(restock) == stage.world.rules().restock_price
  claim @is_at(stage, :grown)
  claim every k, herd in result { herd == stage.kept_herd(k) }

  var kept = zeros
  for k in 0..width {
    invariant every j in 0..k { kept[j] == stage.kept_herd(j) }
    invariant every j in 0..width {
      @shows(j, if j < k { stage.life(:grown, j) } else { stage.life(:starting, j) })
    }

    proof stage.end_fits(k)
    herd = @herd[k]
    room = max(largest_herd -% herd, 0)
    born = min(herd.struck(chances[k], rolls[k]), room)
    (bought, cost) = @fund[k].afford(restock, room -% born)
    kept[k] = herd +% born
    @herd[k] = herd +% born +% bought
    @fund[k] = @fund[k] -% cost
    @born[k] = @born[k] +% born
    @bought[k] = @bought[k] +% bought
    @restocking[k] = @restocking[k] +% cost
    prove born
      == stage.life(:starting, k).means.born(stage.world.ending(stage.first + k, stage.season))
    spec (means, end) =
      (stage.life(:starting, k).means, stage.world.ending(stage.first + k, stage.season))
    prove @herd[k] == means.after_ending(end).herd and @fund[k] == means.after_ending(end).fund
  }

  kept
}

inline fn Group.count_season(
  edit self,
  kept: Row,
  is_bad: Row,
  timing: Timing,
  viable_herd: i32,
  stage: ProofOnly<Stage>,
) {
  proved require stage.is_end() and @is_at(stage, :grown)
  proved require every k, herd in kept { herd == stage.kept_herd(k) }
  proved require every k in 0..width {
    is_bad[k] == Int(stage.world.is_bad(stage.first + k, stage.season))
  }

  proved require timing.is_for(stage.world, stage.policy, stage.season)
  proved require viable_herd == stage.world.rules().viable_herd
  claim @is_at(stage.next_season(), :starting)

  for k in 0..width {
    invariant every j in 0..k { @has_counted(j, stage.next_season()) }
    invariant every j in k..width { @has_counted(j, stage) }

    @fell_short[k] |= if kept[k] < viable_herd { 1 } else { 0 }
    @bad_seasons[k] = @bad_seasons[k] +% is_bad[k]
    is_paid = @shares[k] >= timing.least_shares
    @bad_unpaid[k] = @bad_unpaid[k] +% (if is_paid { 0 } else { is_bad[k] })
    @bad_paid_late[k] = @bad_paid_late[k] +% (if is_paid { is_bad[k] & timing.is_late } else { 0 })
  }
}

// Adds up the lanes that hold a household. The last group may have fewer than it has lanes.
fn Group.outcome(self, herds: [Animals], viable_herd: i32) -> Outcome {
  claim result.books is not none
  claim every figure: Figure {
    figure_of(result, figure) == @sum(figure, herds, viable_herd, herds.size)
  }

  used = herds.size
  Outcome {
    herds: used,
    stayed_viable: used - total(@fell_short, used),
    ended_viable: @herd[..used].count(herd => herd >= viable_herd),
    bad_seasons: total(@bad_seasons, used),
    bad_unpaid: total(@bad_unpaid, used),
    bad_paid_late: total(@bad_paid_late, used),
    books: Frozen.of(Books {
      opening_herd: herds.sum(),
      born: total(@born, used),
      bought: total(@bought, used),
      died: total(@died, used),
      sold: total(@sold, used),
      payouts: total(@payouts, used),
      sales: total(@sales, used),
      feed: total(@feed, used),
      food: total(@food, used),
      restocking: total(@restocking, used),
      closing_herd: total(@herd, used),
      closing_fund: total(@fund, used),
      closing_savings: total(@savings, used),
    }),
  }
}

fn total(row: Row, used: Size) -> Size {
  claim used <= width and result == row_sum(row, used)

  row[..used].sum(value => Int(value))
}
