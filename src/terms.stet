// A district's rules and a future's months, as numbers of one size of lane.
import ./futures { Draw }
import ./herding { Herding, chance_of }
import ./history { Month, max_season_months }
import ./luck { certain }
import ./plain { District }
import ./rows { Lane, max_herd, max_narrow, max_total }
import ./units { Pasture, Price }

pub data Rules<T: Lane> {
  local_spread: Pasture,
  hunger_line: T,
  risk_per_point: T,
  bad_points: T,      // A season is bad if its months are this far below the hunger line in all.
  milk_per_point: T,  // Each point of pasture gives this many shillings of milk,
  milk_remainder: T,  // and this chance of another.
  living_cost: T,
  birth_chance: T,
  newborn_share: T,  // After births, at least this much of a herd is newborn,
  parent_share: T,   // and at least this much isn't.
  largest_herd: T,
  out_of_reach: T,  // No herd is ever this large.
  viable_herd: T,
  restock: T.Divisor,
}

pub fn Rules.new(district: District) -> Rules<T> {
  rules = district.herding
  births = chance_of(rules.birth_percent)
  unreachable = max_season_months * rules.hunger_line + 1
  per_point = rules.risk_per_point()
  bad_points = if per_point > 0 {
    chance_of(rules.bad_season_percent).ceil_div(per_point)
  } else {
    unreachable
  }

  Rules {
    local_spread: rules.local_spread,
    hunger_line: T.from_int(rules.hunger_line),
    risk_per_point: T.from_int(per_point),
    bad_points: T.from_int(min(bad_points, unreachable)),
    milk_per_point: T.from_int(rules.milk_value / 100),
    milk_remainder: T.from_int((rules.milk_value % 100 * certain).ceil_div(100)),
    living_cost: T.from_int(rules.living_cost),
    birth_chance: T.from_int(births),
    newborn_share: T.from_int(certain * births / (certain + births)),
    parent_share: T.from_int((certain * certain - 1) / (certain + births)),
    largest_herd: T.from_int(rules.largest_herd),
    out_of_reach: T.from_int(herd_limit(district) + 1),
    viable_herd: T.from_int(rules.viable_herd),
    restock: T.divisor(rules.restock_price),
  }
}

pub data MonthTerms<T: Lane> {
  pasture: T,
  is_lean: Bool,       // Some family's pasture could be below the hunger line.
  feeding_points: T,   // Feed is worth buying from this far below the hunger line.
  bearable_points: T,  // Up to this much hunger, the risk is at most a third,
  odds_per_point: T,   // and each point adds at most this to the odds of dying.
  fodder: T.Divisor,
  sale: T.Divisor,
}

pub fn MonthTerms.new(month: Month, rules: Herding) -> MonthTerms<T> {
  unreachable = rules.hunger_line + 1
  per_point = rules.risk_per_point()
  loss_per_point = per_point * rules.restock_price
  feeding_points = if loss_per_point > 0 {
    (month.fodder_cost * certain).ceil_div(loss_per_point)
  } else {
    unreachable
  }

  most_points = max(rules.hunger_line - max(month.pasture - rules.local_spread, 0), 0)
  bearable_points = min(certain / 3 / max(per_point, 1), most_points)
  odds_per_point = (per_point * certain).ceil_div(certain - per_point * bearable_points)
  MonthTerms {
    pasture: T.from_int(month.pasture),
    is_lean: most_points > 0,
    feeding_points: T.from_int(min(feeding_points, unreachable)),
    bearable_points: T.from_int(bearable_points),
    odds_per_point: T.from_int(odds_per_point),
    fodder: T.divisor(month.fodder_cost),
    sale: T.divisor(month.sale_price),
  }
}

pub data Terms<T: Lane> {
  rules: Rules<T>,
  keys: List<u32>,  // Each season has one.
  months: List<MonthTerms<T>>,
  bounds: List<Size>,  // These are each season's first month, and then the number of months.
  best_sale: Price,    // No month's sale price is higher.
}

pub fn Terms.new(district: District, future: [Draw]) -> Terms<T> {
  var months = List<MonthTerms<T>>(), bounds: List<Size> = [0], best_sale: Price = 1
  months.reserve(future.sum(draw => district.history[draw.season].months.size))
  for draw in future {
    for month in district.history[draw.season].months {
      months.push(MonthTerms(month, district.herding))
      best_sale = max(best_sale, month.sale_price)
    }

    bounds.push(months.size)
  }

  Terms { rules: Rules(district), keys: future.map(draw => draw.key), months, bounds, best_sale }
}

pub inline fn Terms.months_of(self, season: Size) -> [MonthTerms<T>] {
  @months[@bounds[season]..@bounds[season + 1]]
}

// No herd of the district is ever larger than this.
pub fn herd_limit(district: District) -> Size {
  max(district.herding.largest_herd, district.herds.max() else 0)
}

// Whether the herds and their milk fit in an i32. Prices always do, and payouts may not.
pub fn fits_wide(district: District) -> Bool {
  limit = herd_limit(district)
  limit <= max_herd and limit * district.herding.milk_value <= max_total
}

// Whether everything but the payouts fits in a u16.
pub fn fits_narrow(district: District, future: [Draw]) -> Bool {
  rules = district.herding
  limit = herd_limit(district)
  limit <= max_herd
    and (limit + 1) * rules.milk_value <= max_narrow
    and rules.hunger_line * rules.risk_per_point() < certain
    and chance_of(rules.birth_percent) < certain
    and max(rules.restock_price, rules.living_cost) <= max_narrow
    and future.all(draw => district.history[draw.season].months.all(month => {
      max(month.fodder_cost, rules.living_cost + month.sale_price) <= max_narrow
    }))
}
