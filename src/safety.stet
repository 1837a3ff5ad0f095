// Finds the herds that will stay viable whatever they're paid.
//
// It works backward from the end of a future, and keeps for each household a line: a herd and
// savings with which the family will be viable at every season's end from then on. A family is
// above the line if it has more animals, or as many and at least the savings. Each step below moves
// the line so that a family that's above it before the step is above it after. None looks at the
// fund, since a fund can only feed animals, spare a sale or restock. So the line holds under every
// policy, and where it's too cautious, it only costs time.
part proofs/safety

import ./grazing { Grazing, Households, Place, birth_chances }
import ./luck { certain }
import ./model { Conditions, Means }
import ./pricing { Policy }
import ./rows { Lane, Row, width }
import ./terms { MonthTerms, Rules, Terms }
import ./truth { World }

// Whether the herd stays viable in every season from this one on.
pub spec fn stays_after(world: World, paid: [Int], household: Int, season: Int) -> Bool {
  every later in season..world.future.size { world.stays_in(paid, household, later) }
}

// Whether a family that starts a season with this many animals or more is viable at the end of that
// season, of every later one and of the future, under any policy. At the future's end,
// this has to be the viable herd itself.
pub spec fn is_safe(world: World, household: Int, season: Int, herd: Int) -> Bool {
  opaque

  (season < world.future.size or herd == world.rules().viable_herd) and every policy: Policy {
    paid = world.paid(policy, household)
    if world.life(paid, household, season).means.herd >= herd {
      stays_after(world, paid, household, season)
        and world.is_viable(paid, household, world.future.size)
    }
  }
}

// Once the herd is `out_of_reach`, it stays there.
pub type Line<T: Lane> { herd: Row<T>, savings: Row<T> }

// The line at a future's end, when no seasons are left to get through.
pub inline fn Line.new(own_terms: Terms<T>, households: ProofOnly<Households>) -> Line<T> {
  claim result.is_for(own_terms.world, households, own_terms.keys.size)

  Line { herd: rows.filled<T>(0), savings: rows.filled<T>(0) }
}

// Animals that are bought don't count for their season, so the herd has to be viable without them.
inline fn Line.undo_restocking(edit self, viable_herd: T, place: ProofOnly<Place>) {
  spec next = Place { ..place, season: place.season + 1 }
  spec end = place.world.months(place.season)
  proved require place.season >= 0 and viable_herd.wide() == place.world.rules().viable_herd
  proved require every k in 0..width { @holds(k, next, 0, :starting) }
  claim every k in 0..width { @holds(k, place, end, :grown) }

  for k in 0..width {
    proof line_before_restocking(point(place, k, end, :grown), @herd[k].wide(), @savings[k].wide())
    @savings[k] = if @herd[k] < viable_herd { T.from_int(0) } else { @savings[k] }
    @herd[k] = max(@herd[k], viable_herd)
  }
}

// Of a herd after births, `chance / (1 + chance)` are newborn, which is rounded down here. Near the
// largest herd, births can't be counted on.
inline fn Line.undo_births(
  edit self,
  rules: Rules<T>,
  chances: Row<T>,
  rolls: Row<T>,
  place: ProofOnly<Place>,
) {
  spec end = place.world.months(place.season)
  proved require place.season >= 0 and rules.are_for(place.world.district)
  proved require place.has_births(chances, rolls)
  proved require every k in 0..width { @holds(k, place, end, :grown) }
  claim every k in 0..width { @holds(k, place, end, :starting) }

  zero = T.from_int(0)
  proof unfold rules.are_for(place.world.district)
  for k in 0..width {
    invariant every j in 0..k { @holds(j, place, end, :starting) }
    invariant every j in k..width { @holds(j, place, end, :grown) }

    herd = @herd[k]
    proof enough_are_born(
      herd.wide(),
      rules.birth_chance.wide(),
      rolls[k].wide(),
      rules.newborn_fraction.wide(),
      rules.parent_fraction.wide(),
    )
    born = herd.struck(rules.newborn_fraction, rolls[k].times_chance(rules.parent_fraction))
    prove born.wide() == model.struck(
      herd.wide(),
      rules.newborn_fraction.wide(),
      rolls[k].wide() * rules.parent_fraction.wide() / certain,
    )
    @herd[k] = if (chances[k] > zero) & (herd < rules.largest_herd) {
      herd.minus(born)
    } else {
      herd
    }

    proof line_before_births(
      point(place, k, end, :grown),
      herd.wide(),
      @savings[k].wide(),
      herd.wide() - @herd[k].wide(),
    )
  }
}

// The need is that of the smaller herd that's left, which has less milk. Savings stay below the
// price, so one more animal is worth more than they are.
inline fn Line.undo_living(
  edit self,
  rules: Rules<T>,
  milk: Row<T>,
  sale: T.Divisor,
  place: ProofOnly<Place>,
  at: ProofOnly<Int>,
) {
  proved require place.has_month(at) and rules.are_for(place.world.district)
  proved require place.has_living(at, milk, sale)
  proved require every k in 0..width { @holds(k, place, at + 1, :starting) }
  claim every k in 0..width { @holds(k, place, at, :fed) }

  for k in 0..width {
    invariant every j in k..width { @holds(j, place, at + 1, :starting) }

    herd = @herd[k]
    spec savings = @savings[k].wide()
    proof terms.milk_fits<T>(place.world.district, herd.wide(), milk[k].wide())
    money = @savings[k].plus(rules.living_cost.excess_over(herd.times(milk[k])))
    prove money.wide() == savings + max(rules.living_cost.wide() - herd.wide() * milk[k].wide(), 0)
    (sold, sales) = money.afford(sale, rules.out_of_reach.minus(herd))
    prove sold.wide()
      == model.affordable(money.wide(), T.price_of(sale), rules.out_of_reach.wide() - herd.wide())
    @herd[k] = herd.plus(sold)
    @savings[k] = if @herd[k] < rules.out_of_reach { money.minus(sales) } else { T.from_int(0) }
    proof line_before_living(
      point(place, k, at, :fed),
      herd.wide(),
      savings,
      sold.wide(),
      @savings[k].wide(),
    )
  }
}

// The largest unfed herd that leaves the line's herd has `(herd * risk + roll) / (1 - risk)` more
// animals. That's at most `(herd + 1) * odds + roll`, where the odds are `risk / (1 - risk)`.
// They're also `risk + risk * odds`, which turns a rough bound on them into a close one. The risk
// is itself rounded up here.
inline fn Line.undo_deaths(
  edit self,
  rules: Rules<T>,
  month: MonthTerms<T>,
  hunger: Row<T>,
  rolls: Row<T>,
  place: ProofOnly<Place>,
  at: ProofOnly<Int>,
) {
  proved require place.has_month(at) and rules.are_for(place.world.district)
  proved require month.are_for(place.world.rules()) and place.has_hunger(at, hunger, rolls)
  proved require every k in 0..width { @holds(k, place, at, :fed) }
  claim every k in 0..width { @holds(k, place, at, :starting) }

  one = T.from_int(1)
  proof {
    unfold rules.are_for(place.world.district)
    unfold month.are_for(place.world.rules())
  }

  for k in 0..width {
    invariant every j in 0..k { @holds(j, place, at, :starting) }
    invariant every j in k..width { @holds(j, place, at, :fed) }

    (herd, points) = (@herd[k], min(hunger[k], month.bearable_points))
    proof odds_are_enough(
      points.wide(),
      rules.risk_per_point.wide(),
      month.bearable_points.wide(),
      month.odds_per_point.wide(),
    )
    risk = points.times(rules.risk_per_point)
    rough_odds = points.times(month.odds_per_point)
    prove risk.wide() == points.wide() * rules.risk_per_point.wide()
    prove rough_odds.wide() == points.wide() * month.odds_per_point.wide()
    odds = risk.plus(risk.times_chance(rough_odds)).plus(min(points, one))
    prove odds.wide()
      == risk.wide() + risk.wide() * rough_odds.wide() / certain + min(points.wide(), 1)
    spare = herd.plus(one).struck(odds, rolls[k])
    prove spare.wide() == model.struck(herd.wide() + 1, odds.wide(), rolls[k].wide())
    prove 0 <= spare.wide() <= 30_000 by {
      scaling_keeps_order(odds.wide(), certain * 3 / 4, herd.wide() + 1)
    }

    proof odds_cover_less_risk(odds.wide(), risk.wide(), place.conditions(k, at).risk)
    before = min(herd.plus(spare), rules.out_of_reach)
    @herd[k] = if hunger[k] > points { rules.out_of_reach } else { before }
    proof line_before_deaths(
      point(place, k, at, :fed),
      herd.wide(),
      @savings[k].wide(),
      odds.wide(),
      @herd[k].wide(),
    )
  }
}

// Moves the line from a season's end back to its start. Returns the lanes for which it's bad.
pub inline fn Line.undo_season(
  edit self,
  own_terms: Terms<T>,
  rules: Rules<T>,
  season: Size,
  households: Households,
) -> u64 {
  proved require rules.are_for(own_terms.world.district)
    and @is_for(own_terms.world, households, season + 1)
  claim @is_for(own_terms.world, households, season)
  claim every k in 0..width {
    has_bit(result, k) == own_terms.world.is_bad(households[k], season)
  }

  land = Grazing(own_terms, season, households)
  months = own_terms.months_of(season)
  total_hunger = land.total_hunger(rules, months)
  @undo_restocking(rules.viable_herd, land.place)
  @undo_births(rules, birth_chances(rules, total_hunger), land.birth_rolls(), land.place)
  for at in reverse 0..months.size {
    // A family that's above the line as this month starts stays viable.
    invariant every k in 0..width { @holds(k, land.place, at, :starting) }

    month = copy months[at]
    milk = land.milk(rules, month)
    proof land.place.meets(at, month)
    @undo_living(rules, milk, month.sale, land.place, proof_only(at))
    if month.is_lean {
      @undo_deaths(
        rules,
        month,
        land.hunger(rules, month),
        land.death_rolls(at),
        land.place,
        proof_only(at),
      )
    } else {
      proof @needs_no_deaths(land.place, at)
    }
  }

  rows.at_least(total_hunger, rules.bad_points)
}

// The herds that are above the line even with no savings.
pub inline fn Line.safe_herds(self, start: ProofOnly<Place>) -> Row<T> {
  proved require @is_for(start.world, start.households, start.season)
  proved require 0 <= start.season < start.world.future.size
    and start.world.herd_limit() <= rows.max_herd
  claim every k, herd in result {
    is_safe(start.world, start.households[k], start.season, herd.wide())
  }

  herds = rows.filled_by(k => @herd[k].plus(min(@savings[k], T.from_int(1))))

  herds
}
