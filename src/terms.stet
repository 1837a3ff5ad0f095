// A district's rules and a future's months, as numbers of one size of lane. All code with lanes
// reads them from here.
part proofs/terms

import ./futures { Draw }
import ./herding { Herding, chance_of }
import ./history { Month, max_season_months }
import ./luck { Chance, certain }
import ./plain { District }
import ./rows { Lane, max_herd, max_narrow, max_total }
import ./truth { World }
import ./units { Pasture, Price }

pub data Rules<T: Lane> {
  local_spread: Pasture,
  hunger_line: T,
  risk_per_point: T,  // Each point of hunger adds this much to the risk,
  risk_excess: T,     // less this chance of one.
  bad_points: T,      // A season is bad if its months are this far below the hunger line in all.
  milk_per_point: T,  // Each point of pasture gives this many shillings of milk,
  milk_remainder: T,  // and this chance of another.
  living_cost: T,
  birth_chance: T,
  newborn_fraction: T,  // After births, at least this much of a herd is newborn,
  parent_fraction: T,   // and at least this much isn't.
  largest_herd: T,
  out_of_reach: T,  // No herd is ever this large.
  viable_herd: T,
  restock: T.Divisor,
}

// What a point of hunger adds to an unfed animal's monthly risk, rounded up.
pub fn risk_per_point(rules: Herding) -> Chance {
  chance_of(rules.bare_death_percent).ceil_div(rules.hunger_line)
}

// How much that was rounded up by, in parts of `certain`.
pub fn risk_excess(rules: Herding) -> Chance {
  excess = risk_per_point(rules) * rules.hunger_line - chance_of(rules.bare_death_percent)
  (excess * certain).ceil_div(rules.hunger_line)
}

// The fewest points whose worth reaches the goal, or more than `most` if that many fall short.
fn threshold(per_point: Size, goal: Size, most: Size) -> Int {
  require goal > 0

  claim is_threshold(result, per_point, goal, most) and 0 < result <= most + 1

  if per_point == 0 { return most + 1 }

  min(goal.ceil_div(per_point), most + 1)
}

pub fn Rules.new(district: District) -> Rules<T> {
  claim if rules_fit<T>(district) { result.are_for(district) }

  rules = district.herding
  births = chance_of(rules.birth_percent)
  most_points = max_season_months * rules.hunger_line
  bad_points =
    threshold(rules.bare_death_percent, rules.bad_season_percent * rules.hunger_line, most_points)
  Rules {
    local_spread: rules.local_spread,
    hunger_line: T.from_int(rules.hunger_line),
    risk_per_point: T.from_int(risk_per_point(rules)),
    risk_excess: T.from_int(risk_excess(rules)),
    bad_points: T.from_int(bad_points),
    milk_per_point: T.from_int(rules.milk_value / 100),
    milk_remainder: T.from_int((rules.milk_value % 100 * certain).ceil_div(100)),
    living_cost: T.from_int(rules.living_cost),
    birth_chance: T.from_int(births),
    newborn_fraction: T.from_int(certain * births / (certain + births)),
    parent_fraction: T.from_int((certain * certain - 1) / (certain + births)),
    largest_herd: T.from_int(rules.largest_herd),
    out_of_reach: T.from_int(herd_limit(district) + 1),
    viable_herd: T.from_int(rules.viable_herd),
    restock: T.divisor(rules.restock_price),
  }
}

// An unfed animal's monthly risk, this many points below the hunger line.
pub inline fn death_risk<T: Lane>(points: T, per_point: T, excess: T) -> T {
  points.times(per_point).minus(points.times_chance(excess))
}

// What an animal's milk is worth on this pasture.
pub inline fn Rules.milk(self, pasture: T, district: ProofOnly<District>) -> T {
  proved require @are_for(district) and pasture.wide() >= 0
  claim result.wide() == district.herding.milk_value * min(pasture.wide(), 100) / 100

  points = min(pasture, T.from_int(100))
  proof milk_is_exact(district.herding.milk_value, points.wide())
  points.times(@milk_per_point).plus(points.times_chance(@milk_remainder))
}

pub data MonthTerms<T: Lane> {
  source: ProofOnly<Month>,
  pasture: T,
  is_lean: Bool,       // Some family's pasture could be below the hunger line.
  feeding_points: T,   // Feed is worth buying from this far below the hunger line.
  bearable_points: T,  // Up to this much hunger, the risk is at most a third,
  odds_per_point: T,   // and each point adds at most this to the odds of dying.
  fodder: T.Divisor,
  sale: T.Divisor,
}

fn MonthTerms.new(month: Month, rules: Herding, per_point: Chance) -> MonthTerms<T> {
  proved require per_point == risk_per_point(rules)
  claim result.source == month
  claim if month_fits<T>(month, rules) { result.are_for(rules) }

  feeding_points = threshold(
    rules.bare_death_percent * rules.restock_price,
    month.fodder_cost * 100 * rules.hunger_line,
    rules.hunger_line,
  )

  most_points = max(rules.hunger_line - max(month.pasture - rules.local_spread, 0), 0)

  // Most months aren't lean. Sparing them these divisions shows in a study of few households.
  var bearable_points = 0, odds_per_point = per_point
  if most_points > 0 {
    bearable_points = min(certain / 3 / max(per_point, 1), most_points)
    odds_per_point = (per_point * certain).ceil_div(certain - per_point * bearable_points)
  }

  MonthTerms {
    source: proof_only(month),
    pasture: T.from_int(month.pasture),
    is_lean: most_points > 0,
    feeding_points: T.from_int(feeding_points),
    bearable_points: T.from_int(bearable_points),
    odds_per_point: T.from_int(odds_per_point),
    fodder: T.divisor(month.fodder_cost),
    sale: T.divisor(month.sale_price),
  }
}

pub type Terms<T: Lane> {
  pub readonly world: ProofOnly<World>,
  pub readonly rules: Rules<T>,
  pub readonly keys: List<u32>,  // Each season has one.
  pub readonly months: List<MonthTerms<T>>,
  // These are each season's first month, and then the number of months.
  pub readonly bounds: List<Size>,
  pub readonly best_sale: Price,  // No month's sale price is higher.
}
  claim @rules.are_for(@world.district) and is_best_sale(@best_sale, @world, @world.future.size)
  claim @keys.size == @world.future.size and @bounds.size == @keys.size + 1
  claim @months.size == @world.start(@keys.size)
  claim every season, key in @keys { key == @world.draw(season).key }
  claim every season, bound in @bounds { bound == @world.start(season) }
  claim has_months(@months, @world, @keys.size)

pub fn Terms.new(district: District, future: [Draw]) -> Terms<T> {
  spec world = World { district, future }
  proved require fits<T>(world)
  claim result.world == world

  var months = List<MonthTerms<T>>(), bounds: List<Size> = [0], best_sale: Price = 1
  months.reserve(future.sum(draw => district.history[draw.season].months.size))
  bounds.reserve(future.size)
  per_point = risk_per_point(district.herding)
  for season, draw in future {
    invariant months.size == world.start(season) and has_months(months, world, season)
    invariant bounds.size == season + 1 and every at, bound in bounds { bound == world.start(at) }

    for done, month in district.history[draw.season].months {
      invariant months.size == world.start(season) + done and has_months(months, world, season)
      invariant every at in 0..done {
        is_month(months[world.start(season) + at], world, season, at)
          and world.season(season).months[at].sale_price <= best_sale
      }

      months.push(MonthTerms(month, district.herding, per_point))
      best_sale = max(best_sale, month.sale_price)
    }

    bounds.push(months.size)
  }

  Terms {
    world: proof_only(world),
    rules: Rules(district),
    keys: future.map(draw => draw.key),
    months,
    bounds,
    best_sale,
  }
}

pub inline fn Terms.months_of(self, season: Size) -> [MonthTerms<T>] {
  claim are_months_of(result, @world, season)

  @months[@bounds[season]..@bounds[season + 1]]
}

// No herd of the district is ever larger than this.
pub fn herd_limit(district: District) -> Size {
  claim result == truth.herd_limit(district)

  max(district.herding.largest_herd, district.herds.max() else 0)
}

// Whether the herds and their milk fit in an i32. Prices always do, and payouts may not.
pub fn fits_wide(district: District) -> Bool {
  claim if result { rules_fit<i32>(district) }
  claim if result {
    truth.herd_limit(district) * district.herding.milk_value <= max_total
  }

  limit = herd_limit(district)
  limit <= max_herd and limit * district.herding.milk_value <= max_total
}

// Whether everything but the payouts fits in a u16.
pub fn fits_narrow(district: District, future: [Draw]) -> Bool {
  require every draw in future { draw.season < district.history.size }

  claim if result { fits<u16>(World { district, future }) }

  rules = district.herding
  limit = herd_limit(district)
  limit <= max_herd
    and (limit + 1) * rules.milk_value <= max_narrow
    and rules.hunger_line * risk_per_point(rules) < certain
    and chance_of(rules.birth_percent) < certain
    and max(rules.restock_price, rules.living_cost) <= max_narrow
    and future.all(draw => district.history[draw.season].months.all(month => {
      max(month.fodder_cost, rules.living_cost + month.sale_price) <= max_narrow
    }))
}
