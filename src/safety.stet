// Finds the herds that will stay viable whatever they're paid.
//
// It works backward from the end of a future, and keeps for each household a line: a herd and
// savings with which the family will be viable at every season's end from then on. A family is
// above the line if it has more animals, or as many and at least the savings. Each step below moves
// the line so that a family that's above it before the step is above it after. None looks at the
// fund, since a fund can only feed animals, spare a sale or restock. So the line holds under every
// policy, and where it's too cautious, it only costs time.
import ./grazing { Grazing, Households, birth_chances }
import ./rows { Lane, Row, width }
import ./terms { MonthTerms, Rules, Terms }

// Once the herd is `out_of_reach`, it stays there.
data Line<T: Lane> { herd: Row<T>, savings: Row<T> }

inline fn Line.raise_to(edit self, viable_herd: T) {
  for k in 0..width {
    @savings[k] = if @herd[k] < viable_herd { T.from_int(0) } else { @savings[k] }
    @herd[k] = max(@herd[k], viable_herd)
  }
}

// Of a herd after births, `chance / (1 + chance)` are newborn, which is rounded down here. Near the
// largest herd, births can't be counted on.
inline fn Line.undo_births(edit self, rules: Rules<T>, chances: Row<T>, rolls: Row<T>) {
  zero = T.from_int(0)
  for k in 0..width {
    herd = @herd[k]
    born = herd.struck(rules.newborn_share, rolls[k].share(rules.parent_share))
    @herd[k] = if (chances[k] > zero) & (herd < rules.largest_herd) {
      herd.minus(born)
    } else {
      herd
    }
  }
}

// The need is that of the smaller herd that's left, which has less milk. Savings stay below the
// price, so one more animal is worth more than they are.
inline fn Line.undo_living(edit self, rules: Rules<T>, milk: Row<T>, sale: T.Divisor) {
  for k in 0..width {
    herd = @herd[k]
    money = @savings[k].plus(rules.living_cost.excess_over(herd.times(milk[k])))
    (sold, sales) = money.afford(sale, rules.out_of_reach.minus(herd))
    @herd[k] = herd.plus(sold)
    @savings[k] = if @herd[k] < rules.out_of_reach { money.minus(sales) } else { T.from_int(0) }
  }
}

// The largest unfed herd that leaves the line's herd has `(herd * risk + roll) / (1 - risk)` more
// animals. That's at most `(herd + 1) * odds + roll`, where the odds are `risk / (1 - risk)`.
// They're also `risk + risk * odds`, which turns a rough bound on them into a close one.
inline fn Line.undo_deaths(
  edit self,
  rules: Rules<T>,
  month: MonthTerms<T>,
  hunger: Row<T>,
  rolls: Row<T>,
) {
  one = T.from_int(1)
  for k in 0..width {
    (herd, points) = (@herd[k], min(hunger[k], month.bearable_points))
    risk = points.times(rules.risk_per_point)
    odds = risk.plus(risk.share(points.times(month.odds_per_point))).plus(min(points, one))
    before = min(herd.plus(herd.plus(one).struck(odds, rolls[k])), rules.out_of_reach)
    @herd[k] = if hunger[k] > points { rules.out_of_reach } else { before }
  }
}

// Calls `visit` for each season, from the last to the first. It passes the season's number, the
// herds that are safe at its start even with no savings, and the lanes for which it's bad.
pub inline fn trace_back<T: Lane>(
  terms: Terms<T>,
  households: Households,
  visit: fn(Size, Row<T>, u64),
) {
  rules = copy terms.rules
  var line = Line { herd: rows.filled<T>(0), savings: rows.filled<T>(0) }
  for season in reverse 0..terms.keys.size {
    land = Grazing(terms, season, households)
    months = terms.months_of(season)
    total_hunger = land.total_hunger(rules, months)
    line.raise_to(rules.viable_herd)
    line.undo_births(rules, birth_chances(rules, total_hunger), land.birth_rolls())
    for at in reverse 0..months.size {
      month = copy months[at]
      line.undo_living(rules, land.milk(rules, month), month.sale)
      if month.is_lean {
        line.undo_deaths(rules, month, land.hunger(rules, month), land.death_rolls(at))
      }
    }

    safe_herds = rows.filled_by(k => line.herd[k].plus(min(line.savings[k], T.from_int(1))))
    visit(season, safe_herds, rows.at_least(total_hunger, rules.bad_points))
  }
}
