// What the terms stand for.
part of terms

import ../model

// Whether everything but the payouts fits in a T.
pub spec fn fits<T: Lane>(world: World) -> Bool {
  rules = world.rules()
  rules_fit<T>(world.district) and every season in 0..world.future.size {
    every month in world.season(season).months { month_fits<T>(month, rules) }
  }
}

pub spec fn rules_fit<T: Lane>(district: District) -> Bool {
  (rules, limit) = (district.herding, truth.herd_limit(district))
  limit <= max_herd
    and (limit + 1) * rules.milk_value <= T.max_money
    and rules.hunger_line * risk_per_point(rules) <= T.max_money + 1
    and max(rules.restock_price, rules.living_cost) <= T.max_money
}

pub spec fn month_fits<T: Lane>(month: Month, rules: Herding) -> Bool {
  max(month.fodder_cost, rules.living_cost + month.sale_price) <= T.max_money
}

pub spec fn Rules.are_for(self, district: District) -> Bool {
  opaque

  rules = district.herding
  births = rules.birth_percent * certain / 100
  rules_fit<T>(district)
    and @local_spread == rules.local_spread
    and @hunger_line.wide() == rules.hunger_line
    and @risk_per_point.wide() == risk_per_point(rules)
    and @risk_excess.wide() == risk_excess(rules)
    and is_threshold(
      @bad_points.wide(),
      rules.bare_death_percent,
      rules.bad_season_percent * rules.hunger_line,
      max_season_months * rules.hunger_line,
    )
    and @milk_per_point.wide() == rules.milk_value / 100
    and @milk_remainder.wide() == (rules.milk_value % 100 * certain).ceil_div(100)
    and @living_cost.wide() == rules.living_cost
    and @birth_chance.wide() == births
    and @newborn_fraction.wide() == certain * births / (certain + births)
    and @parent_fraction.wide() == (certain * certain - 1) / (certain + births)
    and @largest_herd.wide() == rules.largest_herd
    and @out_of_reach.wide() == truth.herd_limit(district) + 1
    and @viable_herd.wide() == rules.viable_herd
    and T.price_of(@restock) == rules.restock_price
}

// What `death_risk` works out is the model's risk.
pub proof fn risk_is_exact(rules: Herding, points: Int) {
  require 0 <= points <= rules.hunger_line

  spec most = points * risk_per_point(rules)
  spec risk = (points * chance_of(rules.bare_death_percent)).ceil_div(rules.hunger_line)
  claim most - points * risk_excess(rules) / certain == risk
  claim 0 <= risk <= most <= rules.hunger_line * risk_per_point(rules) <= certain + 100
  claim risk_excess(rules) < certain

  (line, bare) = (rules.hunger_line, chance_of(rules.bare_death_percent))
  excess_is_exact(points, risk_per_point(rules) * line - bare, line)
  prove most - points * (risk_per_point(rules) * line - bare) / line == risk
}

// Rounding the excess up to a chance adds less than one part in `line`.
proof fn excess_is_exact(points: Int, excess: Int, line: Int) {
  require 0 <= excess < line <= 100, 0 <= points <= line

  claim points * (excess * certain).ceil_div(line) / certain == points * excess / line by {
    cases line
  }
}

// Whether, for up to `most` points, their worth reaches the goal just when they reach `least`.
pub spec fn is_threshold(least: Int, per_point: Int, goal: Int, most: Int) -> Bool {
  opaque

  least > 0 and every points in 0..most + 1 { (points * per_point >= goal) == (points >= least) }
}

proof fn use_threshold(least: Int, per_point: Int, goal: Int, most: Int, points: Int) {
  require is_threshold(least, per_point, goal, most), 0 <= points <= most

  claim (points * per_point >= goal) == (points >= least)
}

// Rounding the remainder up adds less than a hundredth of a shilling.
proof fn milk_is_exact(value: Int, points: Int) {
  require value >= 0, 0 <= points <= 100

  spec remainder = (value % 100 * certain).ceil_div(100)
  claim points * (value / 100) + points * remainder / certain == value * points / 100
  claim 0 <= points * (value / 100) <= value * points / 100 <= value
}

// A household's hunger over a season's first months.
pub spec fn hunger_before(world: World, household: Int, season: Int, month: Int) -> Int {
  require 0 <= month <= max_season_months

  claim 0
    <= result
    <= month * world.rules().hunger_line
    <= max_season_months * world.rules().hunger_line

  if month == 0 { return 0 }
  hunger_before(world, household, season, month - 1)
    + model.hunger(world.rules(), world.month(season, month - 1), world.offset(household, season))
}

proof fn risk_follows_hunger(world: World, household: Int, season: Int, month: Int) {
  require 0 <= month <= world.months(season)

  claim world.risk_before(household, season, month)
    == hunger_before(world, household, season, month) * world.rules().bare_death_percent

  if month > 0 { risk_follows_hunger(world, household, season, month - 1) }
}

// A season is bad just when its hunger reaches `bad_points`.
pub proof fn Rules.find_bad_season(self, world: World, household: Int, season: Int) {
  require @are_for(world.district)

  spec points = hunger_before(world, household, season, world.months(season))
  claim world.is_bad(household, season) == (points >= @bad_points.wide())

  // The risks are the hunger times a rate, so they reach their limit just when it reaches its own.
  rules = world.rules()
  risk_follows_hunger(world, household, season, world.months(season))
  world.risks_make_it_bad(household, season)
  use_threshold(
    @bad_points.wide(),
    rules.bare_death_percent,
    rules.bad_season_percent * rules.hunger_line,
    max_season_months * rules.hunger_line,
    points,
  )
}

pub spec fn MonthTerms.are_for(self, rules: Herding) -> Bool {
  opaque

  (per_point, bearable) = (risk_per_point(rules), Int(@bearable_points.wide()))
  month_fits<T>(@source, rules)
    and @pasture.wide() == @source.pasture
    and (@is_lean or @source.pasture - rules.local_spread >= rules.hunger_line)
    and is_threshold(
      @feeding_points.wide(),
      rules.bare_death_percent * rules.restock_price,
      @source.fodder_cost * 100 * rules.hunger_line,
      rules.hunger_line,
    )
    and 0 <= bearable <= 100
    and bearable * per_point <= certain / 3
    and @odds_per_point.wide() >= 0
    and @odds_per_point.wide() * (certain - bearable * per_point) >= per_point * certain
    and bearable * @odds_per_point.wide() <= 40_000
    and T.price_of(@fodder) == @source.fodder_cost
    and T.price_of(@sale) == @source.sale_price
}

// Feed is worth buying just when the hunger reaches `feeding_points`.
pub proof fn MonthTerms.find_worth_feeding(self, rules: Herding, points: Int) {
  require @are_for(rules), 0 <= points <= rules.hunger_line

  spec cost = @source.fodder_cost * 100 * rules.hunger_line
  claim (points * rules.bare_death_percent * rules.restock_price >= cost)
    == (points >= @feeding_points.wide())

  // Each point of hunger risks this much, and `feeding_points` is the first to reach the cost.
  per_point = rules.bare_death_percent * rules.restock_price
  use_threshold(@feeding_points.wide(), per_point, cost, rules.hunger_line, points)
}

pub spec fn are_months_of<T: Lane>(months: [MonthTerms<T>], world: World, season: Int) -> Bool {
  months.size == world.months(season) and every at, month in months {
    month.source == world.month(season, at) and month.are_for(world.rules())
  }
}

spec fn has_months<T: Lane>(months: [MonthTerms<T>], world: World, seasons: Int) -> Bool {
  opaque

  every season in 0..seasons {
    every at in 0..world.months(season) {
      months.get(world.start(season) + at) is some(month) and is_month(month, world, season, at)
    }
  }
}

spec fn is_month<T: Lane>(month: MonthTerms<T>, world: World, season: Int, at: Int) -> Bool {
  opaque

  month.source == world.month(season, at) and month.are_for(world.rules())
}

pub spec fn is_best_sale(price: Int, world: World, seasons: Int) -> Bool {
  opaque

  every season in 0..seasons {
    every month in world.season(season).months { month.sale_price <= price }
  }
}

pub proof fn savings_are_small(
  world: World,
  paid: [Int],
  household: Int,
  season: Int,
  month: Int,
  best_sale: Int,
) {
  require best_sale >= 1, is_best_sale(best_sale, world, world.future.size)
  require 0 <= season < world.future.size, 0 <= month <= world.months(season)
  decreases (season, month)

  claim world.life_at(paid, household, season, month).means.savings < best_sale

  if month > 0 {
    savings_are_small(world, paid, household, season, month - 1, best_sale)
  } else if season > 0 {
    savings_are_small(world, paid, household, season - 1, world.months(season - 1), best_sale)
    world.season_ends(paid, household, season - 1)
  }
}

pub proof fn milk_fits<T: Lane>(district: District, herd: Int, milk: Int) {
  require rules_fit<T>(district), 0 <= herd <= truth.herd_limit(district) + 1
  require 0 <= milk <= district.herding.milk_value

  claim 0 <= herd * milk <= T.max_money
}
