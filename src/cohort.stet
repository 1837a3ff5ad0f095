// Follows a group of 64 households through a season under a batch of policies, without keeping
// their books. herding.stet explains each step.
import masks
import ./grazing { Grazing, Households, birth_chances }
import ./rows { Lane, Row, bit, each_bit, width }
import ./schedule { Fork, Payment, Schedule, batch_size }
import ./terms { MonthTerms, Rules, Terms }

// What one family owns. `cash` is its fund and its savings together. Both amounts are held with a
// month's living cost added, and anything below that counts as nothing. That saves stopping them at
// zero each month.
data Family<T: Lane> { herd: T, cash: T, fund: T }

inline fn Family.receive(edit self, amount: T, living_cost: T) {
  @cash = max(@cash, living_cost).plus(amount)
  @fund = max(@fund, living_cost).plus(amount)
}

// Spends the fund, down to `floor`, on up to `most` of something. Returns how many it bought.
inline fn Family.buy(edit self, floor: T, price: T.Divisor, most: T) -> T {
  (count, cost) = @fund.excess_over(floor).afford(price, most)
  @cash = @cash.minus(cost)
  @fund = @fund.minus(cost)
  count
}

inline fn Family.face_drought(edit self, fed: T, risk: T, roll: T) {
  @herd = @herd.minus(@herd.minus(fed).struck(risk, roll))
}

// The savings go first, so the fund shrinks only to what's left of the cash.
inline fn Family.pay_for_living(edit self, living_cost: T, milk: T, sale: T.Divisor) {
  left = @cash.excess_over(living_cost.excess_over(@herd.times(milk)))
  (sold, sales) = left.raise_to(living_cost, sale, @herd)
  @herd = @herd.minus(sold)
  @cash = left.plus(sales)
  @fund = min(@fund, left)
}

// Returns how many more animals there's room for.
inline fn Family.give_birth(edit self, largest_herd: T, chance: T, roll: T) -> T {
  ceiling = max(@herd, largest_herd)
  @herd = min(@herd.plus(@herd.struck(chance, roll)), ceiling)
  ceiling.minus(@herd)
}

// The group's families under one policy.
data Stock<T: Lane> { herd: Row<T>, cash: Row<T>, fund: Row<T> }

// Takes each lane through a step. Funds that are all empty needn't be written.
inline fn Stock.update(edit self, has_fund: Bool, step: fn(masks.Lane64, edit Family<T>)) {
  for k in 0..width {
    var family = Family { herd: @herd[k], cash: @cash[k], fund: @fund[k] }
    step(k, edit family)
    (@herd[k], @cash[k]) = (family.herd, family.cash)
    if has_fund { @fund[k] = family.fund }
  }
}

inline fn convert<T: Lane, U: Lane>(from: Stock<T>, edit to: Stock<U>) {
  for k in 0..width {
    to.herd[k] = U.from_wide(from.herd[k].wide())
    to.cash[k] = U.from_wide(from.cash[k].wide())
    to.fund[k] = U.from_wide(from.fund[k].wide())
  }
}

// The group under each policy of a batch. A step goes through all the policies in turn, and they're
// independent, so the processor overlaps them.
data Stocks<T: Lane> {
  by_slot: [Stock<T>; batch_size],
  funded: u64 = 0,  // Under the other policies, no family has any payout money.
}

inline fn Stocks.new() -> Stocks<T> {
  zeros = rows.filled<T>(0)
  Stocks { by_slot: [Stock { herd: zeros, cash: zeros, fund: zeros }; batch_size] }
}

inline fn Stocks.receive(edit self, payment: Payment, living_cost: T) {
  amount = T.from_wide(payment.amount)
  @by_slot[payment.slot].update(true, (_, edit family) => family.receive(amount, living_cost))
  @funded |= bit(payment.slot)
}

// Deaths and living are separate passes, since one long chain of steps overlaps less well.
inline fn Stocks.live_month(
  edit self,
  slots: u64,
  rules: Rules<T>,
  month: MonthTerms<T>,
  land: Grazing<T>,
  at: Size,
) {
  cost = rules.living_cost
  if month.is_lean {
    (hunger, rolls) = (land.hunger(rules, month), land.death_rolls(at))
    risk = rows.filled_by(k => hunger[k].times(rules.risk_per_point))
    each_bit(slots & ~@funded, slot => @by_slot[slot].update(false, (k, edit family) => {
      family.face_drought(T.from_int(0), risk[k], rolls[k])
    }))

    // Where feed isn't worth buying, no fund is above the floor.
    highest = T.from_int(T.max_money)
    floors = rows.filled_by(k => if hunger[k] >= month.feeding_points { cost } else { highest })
    each_bit(slots & @funded, slot => @by_slot[slot].update(true, (k, edit family) => {
      fed = family.buy(floors[k], month.fodder, family.herd)
      family.face_drought(fed, risk[k], rolls[k])
    }))
  }

  milk = land.milk(rules, month)
  each_bit(slots & ~@funded, slot => @by_slot[slot].update(false, (k, edit family) => {
    family.pay_for_living(cost, milk[k], month.sale)
  }))

  each_bit(slots & @funded, slot => @by_slot[slot].update(true, (k, edit family) => {
    family.pay_for_living(cost, milk[k], month.sale)
  }))
}

inline fn Stocks.close_season(
  edit self,
  slots: u64,
  rules: Rules<T>,
  months: [MonthTerms<T>],
  land: Grazing<T>,
) {
  chances = birth_chances(rules, land.total_hunger(rules, months))
  rolls = land.birth_rolls()
  each_bit(slots & ~@funded, slot => @by_slot[slot].update(false, (k, edit family) => {
    _ = family.give_birth(rules.largest_herd, chances[k], rolls[k])
  }))

  var spent: u64 = 0
  each_bit(slots & @funded, slot => {
    @by_slot[slot].update(true, (k, edit family) => {
      room = family.give_birth(rules.largest_herd, chances[k], rolls[k])
      bought = family.buy(rules.living_cost, rules.restock, room)
      family.herd = family.herd.plus(bought)
    })

    spent |= u64(not rows.any_above(@by_slot[slot].fund, rules.living_cost)) << slot
  })

  @funded &= ~spent
}

// A policy whose money is too much for a T moves to wide lanes, until enough of it is spent.
pub type Cohort<T: Lane> {
  own: Stocks<T>,
  wide: Stocks<i32>,
  pub readonly slots: u64 = 0,  // These policies are being followed,
  wide_slots: u64 = 0,          // and these of them are in wide lanes.
}

pub inline fn Cohort.new() -> Cohort<T> { Cohort { own: Stocks(), wide: Stocks() } }

// The first policy starts with these herds, and the others fork from it.
pub inline fn Cohort.start(edit self, herds: Row<T>, living_cost: T) {
  @own.by_slot[0] = Stock { herd: herds, cash: [living_cost; width], fund: [living_cost; width] }
  (@slots, @wide_slots, @own.funded) = (bit(0), 0, 0)
}

inline fn Cohort.fork(edit self, fork: Fork) {
  Fork { slot, parent } = fork
  @slots |= bit(slot)
  @own.by_slot[slot] = @own.by_slot[parent]
  @own.funded |= ((@own.funded >> parent) & 1) << slot
  if @wide_slots & bit(parent) != 0 {
    @wide.by_slot[slot] = @wide.by_slot[parent]
    @wide.funded |= bit(slot)
    @wide_slots |= bit(slot)
  }
}

pub inline fn Cohort.herds(self, slot: Size) -> Row<T> { @own.by_slot[slot].herd }

inline fn Cohort.receive(edit self, payment: Payment, living_cost: T) {
  slot = payment.slot
  if @wide_slots & bit(slot) == 0 {
    room = T.max_money - payment.amount
    if room >= living_cost.wide()
        and not rows.any_above(@own.by_slot[slot].cash, T.from_int(room)) {
      return @own.receive(payment, living_cost)
    }

    convert(@own.by_slot[slot], edit @wide.by_slot[slot])
    @wide_slots |= bit(slot)
  }

  @wide.receive(payment, living_cost.wide())
}

// Moves the policies whose money fits again back from the wide lanes, and updates the others'
// herds.
inline fn Cohort.narrow(edit self) {
  each_bit(@wide_slots, slot => {
    if rows.any_above(@wide.by_slot[slot].cash, i32(T.max_money)) {
      @own.by_slot[slot].herd = rows.filled_by(k => T.from_wide(@wide.by_slot[slot].herd[k]))
    } else {
      convert(@wide.by_slot[slot], edit @own.by_slot[slot])
      @own.funded |= bit(slot)
      @wide_slots &= ~bit(slot)
    }
  })
}

simd fn Cohort.live_wide_month(
  edit self,
  terms: Terms<i32>,
  season: Size,
  at: Size,
  land: Grazing<T>,
) {
  (rules, month) = (copy terms.rules, copy terms.months_of(season)[at])
  @wide.live_month(@wide_slots, rules, month, land.widened(), at)
  @narrow()
}

simd fn Cohort.close_wide_season(edit self, terms: Terms<i32>, season: Size, land: Grazing<T>) {
  rules = copy terms.rules
  @wide.close_season(@wide_slots, rules, terms.months_of(season), land.widened())
  @narrow()
}

pub simd fn Cohort.live_season(
  edit self,
  terms: Terms<T>,
  wide_terms: Terms<i32>,
  plan: Schedule,
  season: Size,
  households: Households,
) {
  rules = copy terms.rules
  land = Grazing(terms, season, households)
  months = terms.months_of(season)
  for at in 0..months.size {
    number = terms.bounds[season] + at
    for fork in plan.forks.run(number) {
      if @slots & bit(fork.parent) != 0 { @fork(fork) }
    }

    for payment in plan.payments.run(number) {
      if @slots & bit(payment.slot) != 0 { @receive(payment, rules.living_cost) }
    }

    month = copy months[at]
    @own.live_month(@slots & ~@wide_slots, rules, month, land, at)
    if @wide_slots != 0 { @live_wide_month(wide_terms, season, at, land) }
  }

  @own.close_season(@slots & ~@wide_slots, rules, months, land)
  if @wide_slots != 0 { @close_wide_season(wide_terms, season, land) }
}

// Stops following these policies, and any that would fork from them.
pub inline fn Cohort.drop(edit self, slots: u64) {
  @slots &= ~slots
  @wide_slots &= ~slots
}
