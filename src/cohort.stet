// Follows a group of 64 households through a season under a batch of policies, without keeping
// their books. herding.stet explains each step.
import ./grazing { Grazing, Households, birth_chances }
import ./rows { Lane, Row, bit, each_bit, width }
import ./schedule { Fork, Payment, Schedule, batch_size }
import ./terms { MonthTerms, Rules, Terms }

// What the group owns under one policy. `cash` is the fund and the savings together.
pub data Stock<T: Lane> { herd: Row<T>, cash: Row<T>, fund: Row<T> }

inline fn converted<T: Lane, U: Lane>(stock: Stock<T>) -> Stock<U> {
  Stock {
    herd: rows.filled_by(k => U.from_wide(stock.herd[k].wide())),
    cash: rows.filled_by(k => U.from_wide(stock.cash[k].wide())),
    fund: rows.filled_by(k => U.from_wide(stock.fund[k].wide())),
  }
}

inline fn Stock.receive(edit self, amount: T) {
  for k in 0..width {
    @cash[k] = @cash[k].plus(amount)
    @fund[k] = @fund[k].plus(amount)
  }
}

// Spends the fund on up to `most` of something in one lane, and returns how many it bought.
inline fn Stock.buy(edit self, k: Size, price: T.Divisor, most: T) -> T {
  (count, cost) = @fund[k].afford(price, most)
  @cash[k] = @cash[k].minus(cost)
  @fund[k] = @fund[k].minus(cost)
  count
}

inline fn Stock.face_drought(
  edit self,
  month: MonthTerms<T>,
  hunger: Row<T>,
  risk: Row<T>,
  rolls: Row<T>,
) {
  for k in 0..width {
    herd = @herd[k]
    fed = @buy(
      k,
      month.fodder,
      if hunger[k] >= month.feeding_points { herd } else { T.from_int(0) },
    )
    @herd[k] = herd.minus(herd.minus(fed).struck(risk[k], rolls[k]))
  }
}

// The savings go first, so the fund shrinks only to what's left of the cash.
inline fn Stock.pay_for_living(edit self, living_cost: T, milk: Row<T>, sale: T.Divisor) {
  for k in 0..width {
    herd = @herd[k]
    means = @cash[k].plus(min(herd.times(milk[k]), living_cost))
    (sold, sales) = means.raise_to(living_cost, sale, herd)
    @herd[k] = herd.minus(sold)
    @cash[k] = means.plus(sales).excess_over(living_cost)
    @fund[k] = min(@fund[k], means.excess_over(living_cost))
  }
}

inline fn Stock.grow(edit self, rules: Rules<T>, chances: Row<T>, rolls: Row<T>) {
  for k in 0..width {
    herd = @herd[k]
    room = rules.largest_herd.excess_over(herd)
    born = min(herd.struck(chances[k], rolls[k]), room)
    @herd[k] = herd.plus(born).plus(@buy(k, rules.restock, room.minus(born)))
  }
}

// Each month goes through all the policies in turn. Their steps are independent, so the processor
// overlaps them.
simd fn live_season<T: Lane>(
  edit owned: [Stock<T>; batch_size],
  slots: u64,
  terms: Terms<T>,
  schedule: Schedule,
  season: Size,
  households: Households,
) {
  rules = copy terms.rules
  land = Grazing(rules, terms.keys[season], households)
  months = terms.months_of(season)
  for at in 0..months.size {
    month = copy months[at]
    for payment in schedule.by_month.run(terms.bounds[season] + at) {
      if slots & bit(payment.slot) != 0 { owned[payment.slot].receive(T.from_wide(payment.amount)) }
    }

    // In most months no household's animals are hungry.
    milk = land.milk(rules, month)
    if not month.is_lean {
      each_bit(slots, slot => owned[slot].pay_for_living(rules.living_cost, milk, month.sale))
      continue
    }

    hunger = land.hunger(rules, month)
    risk = rules.risk(hunger)
    rolls = land.death_rolls(at)
    each_bit(slots, slot => {
      var own = owned[slot]
      own.face_drought(month, hunger, risk, rolls)
      own.pay_for_living(rules.living_cost, milk, month.sale)
      owned[slot] = own
    })
  }

  chances = birth_chances(rules, land.total_hunger(rules, months))
  rolls = land.birth_rolls()
  each_bit(slots, slot => owned[slot].grow(rules, chances, rolls))
}

// A policy whose money is too much for a T moves to wide lanes, until enough of it is spent.
pub type Cohort<T: Lane> {
  owned: [Stock<T>; batch_size],
  wide: [Stock<i32>; batch_size],
  wide_slots: u64 = 0,
}

inline fn penniless<T: Lane>(herd: Row<T>) -> Stock<T> {
  Stock { herd, cash: rows.filled<T>(0), fund: rows.filled<T>(0) }
}

pub inline fn Cohort.new() -> Cohort<T> {
  Cohort {
    owned: [penniless(rows.filled<T>(0)); batch_size],
    wide: [penniless(rows.filled<i32>(0)); batch_size],
  }
}

// The first policy starts with these herds, and the others fork from it.
pub inline fn Cohort.start(edit self, herds: Row<T>) {
  @owned[0] = penniless(herds)
  @wide_slots = 0
}

pub inline fn Cohort.fork(edit self, fork: Fork) {
  @owned[fork.slot] = @owned[fork.parent]
  if @wide_slots & bit(fork.parent) != 0 {
    @wide[fork.slot] = @wide[fork.parent]
    @wide_slots |= bit(fork.slot)
  }
}

pub inline fn Cohort.herds(self, slot: Size) -> Row<T> { @owned[slot].herd }

pub inline fn Cohort.live_season(
  edit self,
  slots: u64,
  terms: Terms<T>,
  wide_terms: Terms<i32>,
  schedule: Schedule,
  season: Size,
  households: Households,
) {
  // The payouts come on top of the cash, or of the change from a sale, and the milk on top of them.
  max_cash = T.max_money - terms.rules.living_cost.wide()
  for Payment { slot, amount } in schedule.by_season.run(season) {
    if slots & ~@wide_slots & bit(slot) == 0 { continue }
    if amount + terms.best_sale > max_cash
        or rows.at_least(@owned[slot].cash, T.from_int(max_cash - amount + 1)) != 0 {
      @wide[slot] = converted(@owned[slot])
      @wide_slots |= bit(slot)
    }
  }

  live_season(edit @owned, slots & ~@wide_slots, terms, schedule, season, households)
  wide_slots = slots & @wide_slots
  if wide_slots == 0 { return }

  live_season(edit @wide, wide_slots, wide_terms, schedule, season, households)
  each_bit(wide_slots, slot => {
    if rows.at_least(@wide[slot].cash, i32(max_cash + 1)) == 0 {
      @owned[slot] = converted(@wide[slot])
      @wide_slots &= ~bit(slot)
    } else {
      @owned[slot].herd = rows.filled_by(k => T.from_wide(@wide[slot].herd[k]))
    }
  })
}
