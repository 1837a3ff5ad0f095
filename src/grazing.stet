// What a season brings to 64 households, one in each lane. It's the same under every policy.
import ./luck
import ./rows { Lane, Row, width }
import ./terms { MonthTerms, Rules }

// Each lane's position in the district's list of herds.
pub type Households = [u32; width]

pub type Grazing<T: Lane> {
  keys: [u32; width],
  lifts: Row<T>,  // These are the pasture offsets plus the spread, so that none is negative.
}

pub inline fn Grazing.new(rules: Rules<T>, season_key: u32, households: Households) -> Grazing<T> {
  var keys = [u32(0); width], lifts = rows.filled<T>(0)
  for k in 0..width { keys[k] = luck.household_key(season_key, households[k]) }
  for k in 0..width {
    offset = luck.pasture_offset(keys[k], rules.local_spread)
    lifts[k] = T.from_wide(offset +% i32(rules.local_spread))
  }

  Grazing { keys, lifts }
}

pub inline fn Grazing.widened(self) -> Grazing<i32> {
  Grazing { keys: @keys, lifts: rows.filled_by(k => @lifts[k].wide()) }
}

inline fn Grazing.pasture(self, rules: Rules<T>, month: MonthTerms<T>) -> Row<T> {
  spread = T.from_int(rules.local_spread)
  rows.filled_by(k => @lifts[k].plus(month.pasture).excess_over(spread))
}

// How many points each household's pasture is below the hunger line.
pub inline fn Grazing.hunger(self, rules: Rules<T>, month: MonthTerms<T>) -> Row<T> {
  pasture = @pasture(rules, month)
  rows.filled_by(k => rules.hunger_line.excess_over(pasture[k]))
}

// What an animal's milk is worth. Rounding the remainder up adds less than a hundredth of a
// shilling, so this is exact.
pub inline fn Grazing.milk(self, rules: Rules<T>, month: MonthTerms<T>) -> Row<T> {
  pasture = @pasture(rules, month)
  rows.filled_by(k => {
    points = min(pasture[k], T.from_int(100))
    points.times(rules.milk_per_point).plus(points.share(rules.milk_remainder))
  })
}

// The hunger of the whole season, which is bad if that reaches `rules.bad_points`.
pub inline fn Grazing.total_hunger(self, rules: Rules<T>, months: [MonthTerms<T>]) -> Row<T> {
  var total = rows.filled<T>(0)
  for month in months {
    if not month.is_lean { continue }
    hunger = @hunger(rules, month)
    for k in 0..width { total[k] = total[k].plus(hunger[k]) }
  }

  total
}

pub inline fn birth_chances<T: Lane>(rules: Rules<T>, total_hunger: Row<T>) -> Row<T> {
  rows.filled_by(k => {
    if total_hunger[k] >= rules.bad_points { T.from_int(0) } else { rules.birth_chance }
  })
}

pub inline fn Grazing.death_rolls(self, month: Size) -> Row<T> {
  rows.filled_by(k => T.from_wide(luck.death_roll(@keys[k], month)))
}

pub inline fn Grazing.birth_rolls(self) -> Row<T> {
  rows.filled_by(k => T.from_wide(luck.birth_roll(@keys[k])))
}
