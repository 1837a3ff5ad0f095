// What a season brings to 64 households, one in each lane. It's the same under every policy.
// bookkeeping.stet is faster with 16 lanes, so it has a smaller `Grazing` of its own.
part proofs/grazing

import ./history { Month, max_season_months }
import ./luck
import ./model
import ./rows { Lane, Row, width }
import ./terms { MonthTerms, Rules, Terms }
import ./truth { World }

// Each lane's position in the district's list of herds.
pub type Households = [u32; width]

// Which households these are, and in which season.
pub spec data Place { world: World, households: Households, season: Int }

pub type Grazing<T: Lane> {
  pub readonly place: ProofOnly<Place>,
  keys: [u32; width],
  lifts: Row<T>,  // These are the pasture offsets plus the spread, so that none is negative.
}
  claim every k in 0..width {
    luck.is_from(@place.world.luck(@place.households[k], @place.season), @keys[k])
      and @lifts[k].wide() == @place.offset(k) + @place.world.rules().local_spread
  }

pub inline fn Grazing.new(own_terms: Terms<T>, season: Size, households: Households) -> Grazing<T> {
  spec place = Place { world: own_terms.world, households, season }
  claim result.place == place

  (season_key, spread) = (own_terms.keys[season], own_terms.rules.local_spread)
  prove spread == place.world.rules().local_spread
  var keys = [u32(0); width], lifts = rows.filled<T>(0)
  for k in 0..width { keys[k] = luck.household_key(season_key, households[k]) }
  for k in 0..width {
    invariant every j in 0..k {
      luck.is_from(place.world.luck(households[j], place.season), keys[j])
        and lifts[j].wide() == place.offset(j) + spread
    }

    offset = luck.pasture_offset(keys[k], spread)
    lifts[k] = T.from_wide(offset +% i32(spread))
    proof place.world.luck_comes_from(households[k], place.season, households[k])
  }

  Grazing { place: proof_only(place), keys, lifts }
}

pub inline fn Grazing.widened(self) -> Grazing<i32> {
  claim result.place == @place

  Grazing { place: @place, keys: @keys, lifts: rows.filled_by(k => @lifts[k].wide()) }
}

inline fn Grazing.pasture(self, rules: Rules<T>, month: MonthTerms<T>) -> Row<T> {
  proved require @goes_with(rules, month)
  claim every k, own in result {
    own.wide() == max(month.source.pasture + @place.offset(k), 0)
  }

  spread = T.from_int(rules.local_spread)
  rows.filled_by(k => @lifts[k].plus(month.pasture).excess_over(spread))
}

// How many points each household's pasture is below the hunger line.
pub inline fn Grazing.hunger(self, rules: Rules<T>, month: MonthTerms<T>) -> Row<T> {
  proved require @goes_with(rules, month)
  claim every k, points in result { points.wide() == @place.hunger(k, month.source) }

  pasture = @pasture(rules, month)
  rows.filled_by(k => rules.hunger_line.excess_over(pasture[k]))
}

// What an animal's milk is worth.
pub inline fn Grazing.milk(self, rules: Rules<T>, month: MonthTerms<T>) -> Row<T> {
  proved require @goes_with(rules, month)
  claim every k, value in result {
    value.wide() == model.milk(@place.world.rules(), month.source, @place.offset(k))
  }

  pasture = @pasture(rules, month)
  var values = rows.filled<T>(0)
  for k in 0..width {
    values[k] = rules.milk(pasture[k], proof_only(@place.world.district))
  }

  values
}

// Returns the lanes' hunger over the whole season, which is bad if that reaches `rules.bad_points`.
pub inline fn Grazing.total_hunger(self, rules: Rules<T>, months: [MonthTerms<T>]) -> Row<T> {
  spec world = @place.world
  proved require rules.are_for(world.district) and terms.are_months_of(months, world, @place.season)
  claim every k, points in result {
    (points >= rules.bad_points) == world.is_bad(@place.households[k], @place.season)
  }

  var total = rows.filled<T>(0)
  for at, month in months {
    invariant every k, points in total { points.wide() == @place.hunger_before(k, at) }

    prove every k in 0..width {
      @place.hunger_before(k, at + 1)
        == @place.hunger_before(k, at) + @place.hunger(k, month.source)
    }

    if not month.is_lean { continue }
    hunger = @hunger(rules, month)
    for k in 0..width { total[k] = total[k].plus(hunger[k]) }
  }

  prove every k in 0..width {
    (total[k].wide() >= rules.bad_points.wide())
      == world.is_bad(@place.households[k], @place.season)
  } by {
    rules.find_bad_season(world, @place.households[k], @place.season)
  }

  total
}

pub inline fn birth_chances<T: Lane>(rules: Rules<T>, total_hunger: Row<T>) -> Row<T> {
  claim every k, chance in result {
    chance.wide() == if total_hunger[k] >= rules.bad_points { 0 } else { rules.birth_chance.wide() }
  }

  rows.filled_by(k => {
    if total_hunger[k] >= rules.bad_points { T.from_int(0) } else { rules.birth_chance }
  })
}

pub inline fn Grazing.death_rolls(self, month: Size) -> Row<T> {
  proved require month < max_season_months
  claim every k, roll in result {
    roll.wide() == @place.world.luck(@place.households[k], @place.season).death_rolls[month]
  }

  rows.filled_by(k => T.from_wide(luck.death_roll(@keys[k], month)))
}

pub inline fn Grazing.birth_rolls(self) -> Row<T> {
  claim every k, roll in result {
    roll.wide() == @place.world.luck(@place.households[k], @place.season).birth_roll
  }

  rows.filled_by(k => T.from_wide(luck.birth_roll(@keys[k])))
}
