// Follows a group of 64 households through a season under a batch of policies, without keeping
// their books. herding.stet explains each step.
part proofs/cohort

import masks
import ./dues { Dues }
import ./grazing { Grazing, Households, Place, birth_chances }
import ./model { Conditions, Ending, Means }
import ./pricing { Policy }
import ./rows { Lane, Row, bit, bits, width }
import ./schedule { Fork, Payment, Schedule, Slot, Tree, batch_size }
import ./terms { MonthTerms, Rules, Terms }
import ./truth { World }

// The herds that a group starts with, which decide its payouts.
pub type Herds = [u16; width]

// For each policy, the lanes whose herds were viable before a season's restocking.
pub type Stayed = [u64; batch_size]

// What one family owns. `cash` is its fund and its savings together. Both amounts are held with a
// month's living cost added, and anything below that counts as nothing. That saves stopping them at
// zero each month.
data Family<T: Lane> { herd: T, cash: T, fund: T }

inline fn Family.receive(edit self, amount: T, living_cost: T) {
  @cash = max(@cash, living_cost).plus(amount)
  @fund = max(@fund, living_cost).plus(amount)
}

// Spends the fund, down to `floor`, on up to `most` of something. Returns how many it bought.
inline fn Family.buy(edit self, floor: T, price: T.Divisor, most: T) -> T {
  proved require 0 <= @fund.wide() <= T.max_money
    and max(@fund.wide() - floor.wide(), 0) <= @cash.wide()
  proved require floor.wide() >= 0 and 0 <= most.wide() <= rows.max_herd
  claim result.wide()
    == model.affordable(max(old @fund.wide() - floor.wide(), 0), T.price_of(price), most.wide())
  claim @cash.wide() == old @cash.wide() - result.wide() * T.price_of(price)
  claim @fund.wide() == old @fund.wide() - result.wide() * T.price_of(price) and @herd == old @herd

  (count, cost) = @fund.excess_over(floor).afford(price, most)
  @cash = @cash.minus(cost)
  @fund = @fund.minus(cost)
  count
}

inline fn Family.face_drought(edit self, fed: T, risk: T, roll: T) {
  @herd = @herd.minus(@herd.minus(fed).struck(risk, roll))
}

// The savings go first, so the fund shrinks only to what's left of the cash.
inline fn Family.pay_for_living(
  edit self,
  living_cost: T,
  milk: T,
  sale: T.Divisor,
  means: ProofOnly<Means>,
  month: ProofOnly<Conditions>,
  world: ProofOnly<World>,
) {
  proved require terms.rules_fit<T>(world.district) and @stands_for(means, world)
  proved require living_cost.wide() == month.living_cost == world.rules().living_cost
  proved require milk.wide() == month.milk <= world.rules().milk_value
  proved require T.price_of(sale) == month.sale_price <= T.max_money - month.living_cost
  claim @stands_for(means.after_living(month), world) and @fund <= old @fund

  proof terms.milk_fits<T>(world.district, means.herd, month.milk)
  left = @cash.excess_over(living_cost.excess_over(@herd.times(milk)))
  (sold, sales) = left.sell_to_meet(living_cost, sale, @herd)
  @herd = @herd.minus(sold)
  @cash = left.plus(sales)
  @fund = min(@fund, left)
}

// Returns how many more animals there's room for.
inline fn Family.give_birth(edit self, largest_herd: T, chance: T, roll: T) -> T {
  ceiling = max(@herd, largest_herd)
  @herd = min(@herd.plus(@herd.struck(chance, roll)), ceiling)
  ceiling.minus(@herd)
}

// What a lean month brings to each lane. Where feed isn't worth buying, no fund is above the floor.
data Drought<T: Lane> { risk: Row<T>, rolls: Row<T>, floors: Row<T>, fodder: T.Divisor }

inline fn Drought.new(
  rules: Rules<T>,
  month: MonthTerms<T>,
  land: Grazing<T>,
  at: Size,
  now: ProofOnly<Scene>,
) -> Drought<T> {
  proved require now.has(rules, month, land) and at == now.month
  claim result.is_for(now)

  (hunger, rolls) = (land.hunger(rules, month), land.death_rolls(at))
  (cost, highest) = (rules.living_cost, T.from_int(T.max_money))
  drought = Drought {
    risk: rows.filled_by(k => terms.death_risk(hunger[k], rules.risk_per_point, rules.risk_excess)),
    rolls,
    floors: rows.filled_by(k => if hunger[k] >= month.feeding_points { cost } else { highest }),
    fodder: month.fodder,
  }

  proof { now.place.meets(at, month) }

  prove every k in 0..width { drought.is_like(k, now.place.conditions(k, at), now.cost()) } by {
    terms.risk_is_exact(now.world().rules(), hunger[k].wide())
  }

  drought
}

// The group's families under one policy.
data Stock<T: Lane> { herd: Row<T>, cash: Row<T>, fund: Row<T> }

inline fn Stock.family(self, k: masks.Lane64) -> Family<T> {
  Family { herd: @herd[k], cash: @cash[k], fund: @fund[k] }
}

// Funds that are all empty needn't be written.
inline fn Stock.put(edit self, k: masks.Lane64, family: Family<T>, has_fund: Bool) {
  (@herd[k], @cash[k]) = (family.herd, family.cash)
  if has_fund { @fund[k] = family.fund }
}

inline fn Stock.receive(
  edit self,
  amounts: Row<i32>,
  living_cost: T,
  now: ProofOnly<Scene>,
  slot: ProofOnly<Int>,
) {
  proved require @is_at(now, slot, :starting) and living_cost.wide() == now.cost()
  proved require now.pays(slot, amounts)
  proved require every k, cash in @cash { max(cash.wide(), now.cost()) + amounts[k] <= T.max_money }
  claim @is_at(now, slot, :paid)

  for k in 0..width {
    var family = @family(k)
    family.receive(T.from_wide(amounts[k]), living_cost)
    @put(k, family, true)
  }
}

inline fn Stock.face_drought(
  edit self,
  has_fund: Bool,
  drought: Drought<T>,
  now: ProofOnly<Scene>,
  slot: ProofOnly<Int>,
) {
  proved require now.world().herd_limit() <= rows.max_herd and drought.is_for(now)
  proved require @is_at(now, slot, :paid) and (has_fund or @has_no_fund(now.cost()))
  claim @is_at(now, slot, :fed) and (has_fund or @fund == old @fund)

  for k in 0..width {
    var family = @family(k)
    spec means = now.means(slot, k, :paid)
    spec month = now.place.conditions(k, now.month)
    prove family.stands_for(means, now.world()) and drought.is_like(k, month, now.cost())
    fed = if has_fund {
      family.buy(drought.floors[k], drought.fodder, family.herd)
    } else {
      T.from_int(0)
    }

    prove fed.wide() == means.fed(month)
    family.face_drought(fed, drought.risk[k], drought.rolls[k])
    prove family.stands_for(means.after_drought(month), now.world())
    @put(k, family, has_fund)
  }
}

inline fn Stock.pay_for_living(
  edit self,
  has_fund: Bool,
  living_cost: T,
  milk: Row<T>,
  sale: T.Divisor,
  now: ProofOnly<Scene>,
  slot: ProofOnly<Int>,
) {
  proved require now.has_living(living_cost, milk, sale)
  proved require @is_at(now, slot, :fed) and (has_fund or @has_no_fund(now.cost()))
  claim @is_at(now.next_month(), slot, :starting) and (has_fund or @fund == old @fund)

  for k in 0..width {
    var family = @family(k)
    spec means = now.means(slot, k, :fed)
    spec month = now.place.conditions(k, now.month)
    family.pay_for_living(
      living_cost,
      milk[k],
      sale,
      proof_only(means),
      proof_only(month),
      proof_only(now.world()),
    )
    proof now.world()
      .month_passes(now.paid(slot, k), now.place.households[k], now.place.season, now.month)
    @put(k, family, has_fund)
  }
}

// Returns the herds before restocking.
inline fn Stock.grow(
  edit self,
  has_fund: Bool,
  rules: Rules<T>,
  chances: Row<T>,
  rolls: Row<T>,
  now: ProofOnly<Scene>,
  slot: ProofOnly<Int>,
) -> Row<T> {
  proved require now.has_births(rules, chances, rolls)
  proved require @is_at(now, slot, :starting) and (has_fund or @has_no_fund(now.cost()))
  claim @is_at(now.next_season(), slot, :starting) and (has_fund or @fund == old @fund)
  claim every k, herd in result { herd.wide() == now.kept_herd(slot, k) }

  var kept = rows.filled<T>(0)
  for k in 0..width {
    invariant every j in 0..k { kept[j].wide() == now.kept_herd(slot, j) }
    invariant every j in 0..k {
      @shows(j, now.next_season().means(slot, j, :starting), now.world())
    }

    var family = @family(k)
    spec means = now.means(slot, k, :starting)
    spec end = now.place.ending(k)
    prove family.stands_for(means, now.world())
    room = family.give_birth(rules.largest_herd, chances[k], rolls[k])
    kept[k] = family.herd
    prove family.herd.wide() == means.grown(end) == now.kept_herd(slot, k)
    prove room.wide() == max(end.largest_herd - family.herd.wide(), 0)
    if has_fund {
      bought = family.buy(rules.living_cost, rules.restock, room)
      family.herd = family.herd.plus(bought)
    }

    prove family.stands_for(means.after_ending(end), now.world())
    proof now.world().season_ends(now.paid(slot, k), now.place.households[k], now.place.season)
    @put(k, family, has_fund)
  }

  kept
}

inline fn convert<T: Lane, U: Lane>(from: Stock<T>, edit to: Stock<U>) {
  claim every k in 0..width {
    to.herd[k] == U.from_wide(from.herd[k].wide())
      and to.cash[k] == U.from_wide(from.cash[k].wide())
      and to.fund[k] == U.from_wide(from.fund[k].wide())
  }

  for k in 0..width {
    to.herd[k] = U.from_wide(from.herd[k].wide())
    to.cash[k] = U.from_wide(from.cash[k].wide())
    to.fund[k] = U.from_wide(from.fund[k].wide())
  }
}

// The group under each policy of a batch. A step goes through all the policies in turn, and they're
// independent, so the processor overlaps them.
data Stocks<T: Lane> {
  by_slot: [Stock<T>; batch_size],
  funded: u64 = 0,  // Under the other policies, no family has any payout money.
}

inline fn Stocks.new() -> Stocks<T> {
  zeros = rows.filled<T>(0)
  Stocks { by_slot: [Stock { herd: zeros, cash: zeros, fund: zeros }; batch_size] }
}

inline fn Stocks.receive(
  edit self,
  slot: Slot,
  amounts: Row<i32>,
  living_cost: T,
  now: ProofOnly<Scene>,
) {
  spec stock = (old self).by_slot[slot]
  proved require stock.is_at(now, slot, :starting) and living_cost.wide() == now.cost()
  proved require now.pays(slot, amounts)
  proved require every k in 0..width {
    max(stock.cash[k].wide(), now.cost()) + amounts[k] <= T.max_money
  }

  claim @holds(now, slot, :paid) and @keeps_all_but(old self, u64(1) << slot)

  @by_slot[slot].receive(amounts, living_cost, now, proof_only(slot))
  @funded |= bit(slot)
}

inline fn Stocks.face_drought(
  edit self,
  slots: u64,
  has_fund: Bool,
  drought: Drought<T>,
  now: ProofOnly<Scene>,
) {
  proved require now.world().herd_limit() <= rows.max_herd and drought.is_for(now)
  proved require @all_hold(now, slots, :paid) and @have_fund(slots, has_fund)
  claim @all_hold(now, slots, :fed) and @keeps_all_but(old self, slots) and @funded == old @funded

  for slot in bits(slots) {
    invariant @are_between(slots, _rest.from, (now, :paid), (now, :fed))

    @by_slot[slot].face_drought(has_fund, drought, now, proof_only(slot))
  }
}

inline fn Stocks.pay_for_living(
  edit self,
  slots: u64,
  has_fund: Bool,
  living_cost: T,
  milk: Row<T>,
  sale: T.Divisor,
  now: ProofOnly<Scene>,
) {
  proved require now.has_living(living_cost, milk, sale)
  proved require @all_hold(now, slots, :fed) and @have_fund(slots, has_fund)
  claim @all_hold(now.next_month(), slots, :starting)
  claim @keeps_all_but(old self, slots) and @funded == old @funded

  for slot in bits(slots) {
    invariant @are_between(slots, _rest.from, (now, :fed), (now.next_month(), :starting))

    @by_slot[slot].pay_for_living(has_fund, living_cost, milk, sale, now, proof_only(slot))
  }
}

// Deaths and living are separate passes, since one long chain of steps overlaps less well.
inline fn Stocks.live_month(
  edit self,
  slots: u64,
  rules: Rules<T>,
  month: MonthTerms<T>,
  land: Grazing<T>,
  at: Size,
  now: ProofOnly<Scene>,
) {
  proved require now.has(rules, month, land) and at == now.month and @all_hold(now, slots, :paid)
  claim @all_hold(now.next_month(), slots, :starting)

  (unfunded, funded) = (slots & ~@funded, slots & @funded)
  proof now.place.meets(at, month)
  if month.is_lean {
    drought = Drought(rules, month, land, at, now)
    @face_drought(unfunded, false, drought, now)
    @face_drought(funded, true, drought, now)
  } else {
    prove every slot in 0..batch_size {
      @by_slot[slot].is_at(now, slot, :fed) == @by_slot[slot].is_at(now, slot, :paid)
    } by {
      @by_slot[slot].needs_no_feed(now, slot)
    }
  }

  prove @all_hold(now, slots, :fed)
  milk = land.milk(rules, month)
  @pay_for_living(unfunded, false, rules.living_cost, milk, month.sale, now)
  @pay_for_living(funded, true, rules.living_cost, milk, month.sale, now)
}

// Also notes the policies whose funds are all spent.
inline fn Stocks.grow(
  edit self,
  slots: u64,
  has_fund: Bool,
  rules: Rules<T>,
  chances: Row<T>,
  rolls: Row<T>,
  edit stayed: Stayed,
  now: ProofOnly<Scene>,
) {
  proved require now.has_births(rules, chances, rolls)
  proved require @all_hold(now, slots, :starting) and @have_fund(slots, has_fund)
  claim @all_hold(now.next_season(), slots, :starting) and @keeps_all_but(old self, slots)
  claim now.has_noted(stayed, old stayed, slots, batch_size)

  var spent: u64 = 0
  for slot in bits(slots) {
    invariant now.has_noted(stayed, old stayed, slots, _rest.from)
    invariant @are_between(slots, _rest.from, (now, :starting), (now.next_season(), :starting))
    invariant every other in 0..batch_size {
      if has_bit(spent, other) {
        other < _rest.from and has_bit(slots, other) and @by_slot[other].has_no_fund(now.cost())
      }
    }

    kept = @by_slot[slot].grow(has_fund, rules, chances, rolls, now, proof_only(slot))
    stayed[slot] = rows.at_least(kept, rules.viable_herd)
    if has_fund {
      spent |= rows.bit_if(not rows.any_above(@by_slot[slot].fund, rules.living_cost), slot)
    }
  }

  @funded &= ~spent
}

inline fn Stocks.close_season(
  edit self,
  slots: u64,
  rules: Rules<T>,
  months: [MonthTerms<T>],
  land: Grazing<T>,
  edit stayed: Stayed,
  now: ProofOnly<Scene>,
) {
  proved require now.is_end() and land.place == now.place and rules.are_for(now.world().district)
  proved require terms.are_months_of(months, now.world(), now.place.season)
  proved require @all_hold(now, slots, :starting)
  claim @all_hold(now.next_season(), slots, :starting)
  claim now.has_noted(stayed, old stayed, slots, batch_size)

  chances = birth_chances(rules, land.total_hunger(rules, months))
  rolls = land.birth_rolls()
  (unfunded, funded) = (slots & ~@funded, slots & @funded)
  @grow(unfunded, false, rules, chances, rolls, edit stayed, now)
  @grow(funded, true, rules, chances, rolls, edit stayed, now)
}

// A policy whose money is too much for a T moves to wide lanes, until enough of it is spent.
pub type Cohort<T: Lane> {
  own: Stocks<T>,
  wide: Stocks<i32>,
  pub readonly slots: u64 = 0,  // These policies are being followed,
  wide_slots: u64 = 0,          // and these of them are in wide lanes.
}

pub inline fn Cohort.new() -> Cohort<T> { Cohort { own: Stocks(), wide: Stocks() } }

// The first policy starts with these herds, and the others fork from it.
pub inline fn Cohort.start(edit self, herds: Row<T>, living_cost: T, now: ProofOnly<Scene>) {
  spec world = now.place.world
  proved require now.place.season == 0
    and now.month == 0
    and living_cost.wide() == world.rules().living_cost <= T.max_money
  proved require every k, herd in herds {
    herd.wide() == (world.district.herds.get(now.place.households[k]) else 0)
  }

  claim @slots == 1 and @is_at(now, :starting)

  @own.by_slot[0] = Stock { herd: herds, cash: [living_cost; width], fund: [living_cost; width] }
  (@slots, @wide_slots, @own.funded) = (bit(0), 0, 0)
}

inline fn Cohort.fork(edit self, fork: Fork, now: ProofOnly<Scene>) {
  proved require @is_at(now, :starting)
    and has_bit(@slots, fork.parent)
    and not has_bit(@slots, fork.slot)
  proved require every k in 0..width {
    now.means(fork.slot, k, :starting) == now.means(fork.parent, k, :starting)
  }

  claim @is_at(now, :starting) and @slots == old @slots | (u64(1) << fork.slot)

  Fork { slot, parent } = fork
  prove @own.by_slot[parent].is_at(now, slot, :starting)
    == @own.by_slot[parent].is_at(now, parent, :starting)
  prove @wide.by_slot[parent].is_at(now, slot, :starting)
    == @wide.by_slot[parent].is_at(now, parent, :starting)
  @slots |= bit(slot)
  @own.by_slot[slot] = @own.by_slot[parent]
  @own.funded |= rows.bit_if(rows.has(@own.funded, parent), slot)
  if rows.has(@wide_slots, parent) {
    @wide.by_slot[slot] = @wide.by_slot[parent]
    @wide.funded |= bit(slot)
    @wide_slots |= bit(slot)
  }
}

inline fn Cohort.fork_all(edit self, plan: Schedule, month: Size, now: ProofOnly<Scene>) {
  proved require now.is_month() and now.tree == plan.tree and now.number() == month
  proved require now.is_sound() and @is_at(now, :starting) and are_forked(@slots, plan.tree, month)
  claim @is_at(now, :starting) and are_forked(@slots, plan.tree, month + 1)
  claim follows_the_same(@slots, month + 1, old @slots, month, plan.tree)

  forks = plan.forks.run(month)
  prove plan.tree.has_forks(forks, month)
  for done, fork in forks {
    invariant inherits(@slots, old @slots, plan.tree, month, schedule.after_forks(forks, done))

    prove plan.tree.forks_in(fork.slot, month) and fork.parent == plan.tree.parent(fork.slot)
    proof now.child_is_like_parent(fork.slot, plan.forks.ended.size)
    if rows.has(@slots, fork.parent) { @fork(fork, now) }
  }

  proof forks_follow_the_same(@slots, old @slots, plan.tree, month, plan.forks.ended.size)
}

pub inline fn Cohort.herds(self, slot: Size) -> Row<T> { @own.by_slot[slot].herd }

// None of the amounts is above `largest`.
inline fn Cohort.receive(
  edit self,
  slot: Slot,
  amounts: Row<i32>,
  largest: i32,
  living_cost: T,
  now: ProofOnly<Scene>,
) {
  proved require now.is_month() and now.is_sound() and living_cost.wide() == now.cost()
  proved require slot < now.tree.size() and now.pays(slot, amounts)
  proved require every amount in amounts { amount <= largest }
  proved require has_bit(@slots, slot) and @holds(now, slot, :starting)
  claim @slots == old @slots and @holds(now, slot, :paid) and @keeps_all_but(old self, slot)

  if not rows.has(@wide_slots, slot) {
    room = T.max_money - largest
    if room >= living_cost.wide()
        and not rows.any_above(@own.by_slot[slot].cash, T.from_int(room)) {
      return @own.receive(slot, amounts, living_cost, now)
    }

    convert(@own.by_slot[slot], edit @wide.by_slot[slot])
    @wide_slots |= bit(slot)
  }

  proof @wide.by_slot[slot].has_room(now, slot)
  @wide.receive(slot, amounts, living_cost.wide(), now)
}

// The same, where each household has its own amount.
simd fn Cohort.receive_own(
  edit self,
  slot: Slot,
  own_dues: Dues,
  opening: Herds,
  month: Size,
  living_cost: T,
  now: ProofOnly<Scene>,
) {
  proved require now.is_month() and now.is_sound() and living_cost.wide() == now.cost()
  proved require slot < now.tree.size() and has_bit(now.tree.uneven, slot) and now.number() == month
  proved require now.policies.get(slot) is some(policy) and own_dues.are_for(now.world(), policy)
  proved require now.starts_with(opening) and has_bit(@slots, slot) and @holds(now, slot, :starting)
  claim @slots == old @slots and @holds(now, slot, :paid) and @keeps_all_but(old self, slot)

  proof now.pays_dues(slot, own_dues, opening)
  amounts = own_dues.to_each<width>(month, opening)
  var largest: i32 = 0
  for amount in amounts { largest = max(largest, amount) }
  @receive(slot, amounts, largest, living_cost, now)
}

inline fn Cohort.receive_all(
  edit self,
  plan: Schedule,
  all_dues: [Dues],
  opening: Herds,
  month: Size,
  living_cost: T,
  now: ProofOnly<Scene>,
) {
  proved require now.is_month() and now.tree == plan.tree and now.number() == month
  proved require now.is_sound() and living_cost.wide() == now.cost()
  proved require dues.are_all_for(all_dues, now.world(), now.policies) and now.starts_with(opening)
  proved require @is_at(now, :starting) and are_forked(@slots, plan.tree, month + 1)
  claim @is_at(now, :paid) and @slots == old @slots

  payments = plan.payments.run(month)
  prove plan.tree.has_payments(payments, month)
  for done, payment in payments {
    spec end = schedule.after_payments(payments, done)

    invariant every slot in 0..batch_size {
      if slot < end and plan.tree.is_due(slot, month) {
        @holds(now, slot, :paid)
      } else {
        @holds(now, slot, :starting)
      }
    }

    Payment { slot, amount } = payment
    if not rows.has(@slots, slot) { continue }

    if rows.has(plan.uneven, slot) {
      @receive_own(slot, all_dues[slot], opening, month, living_cost, now)
    } else {
      proof now.pays_evenly(slot, amount)
      @receive(slot, [amount; width], amount, living_cost, now)
    }
  }
}

// Moves the policies whose money fits again back from the wide lanes, and updates the others'
// herds.
inline fn Cohort.narrow(edit self, now: ProofOnly<Scene>) {
  proved require @is_at(now, :starting) and terms.rules_fit<T>(now.world().district)
  claim @is_at(now, :starting) and @has_herds(now) and @slots == old @slots

  for slot in bits(@wide_slots) {
    invariant _rest.all == old @wide_slots and @is_at(now, :starting)
    invariant every other in 0..batch_size {
      if other < _rest.from {
        not has_bit(@wide_slots, other)
          or are_herds(@own.by_slot[other].herd, now, other, :starting)
      } else {
        has_bit(@wide_slots, other) == has_bit(old @wide_slots, other)
      }
    }

    prove @holds(now, slot, :starting) and @wide.by_slot[slot].is_at(now, slot, :starting)
    if rows.any_above(@wide.by_slot[slot].cash, i32(T.max_money)) {
      @own.by_slot[slot].herd = rows.filled_by(k => T.from_wide(@wide.by_slot[slot].herd[k]))
    } else {
      convert(@wide.by_slot[slot], edit @own.by_slot[slot])
      prove @own.by_slot[slot].is_at(now, slot, :starting)
      @own.funded |= bit(slot)
      @wide_slots &= ~bit(slot)
    }
  }

  proof @own_herds_are_right(now)
}

simd fn Cohort.live_wide_month(
  edit self,
  wide_terms: Terms<i32>,
  season: Size,
  at: Size,
  land: Grazing<T>,
  now: ProofOnly<Scene>,
) {
  proved require now.is_month() and now.place == land.place and now.world() == wide_terms.world
  proved require terms.rules_fit<T>(now.world().district)
  proved require season == now.place.season and at == now.month
  proved require @is_between((now, :paid), now.next_month())
  claim @is_at(now.next_month(), :starting) and @slots == old @slots

  (rules, month) = (copy wide_terms.rules, copy wide_terms.months_of(season)[at])
  @wide.live_month(@wide_slots, rules, month, land.widened(), at, now)
  @narrow(proof_only(now.next_month()))
}

simd fn Cohort.close_wide_season(
  edit self,
  wide_terms: Terms<i32>,
  season: Size,
  land: Grazing<T>,
  edit stayed: Stayed,
  now: ProofOnly<Scene>,
) {
  proved require now.is_end() and now.place == land.place and now.world() == wide_terms.world
  proved require terms.rules_fit<T>(now.world().district)
  proved require season == now.place.season and @is_between((now, :starting), now.next_season())
  claim @is_at(now.next_season(), :starting)
    and @has_herds(now.next_season())
    and @slots == old @slots
  claim now.has_noted(stayed, old stayed, old @wide_slots, batch_size)

  (rules, months) = (copy wide_terms.rules, wide_terms.months_of(season))
  @wide.close_season(@wide_slots, rules, months, land.widened(), edit stayed, now)
  @narrow(proof_only(now.next_season()))
}

pub simd fn Cohort.live_season(
  edit self,
  own_terms: Terms<T>,
  wide_terms: Terms<i32>,
  plan: Schedule,
  all_dues: [Dues],
  season: Size,
  households: Households,
  opening: Herds,
  policies: ProofOnly<List<Policy>>,
) -> Stayed {
  spec world = own_terms.world
  spec start = Scene { place: Place { world, households, season }, tree: plan.tree, policies }
  proved require wide_terms.world == world and start.is_sound()
  proved require dues.are_all_for(all_dues, world, policies) and start.starts_with(opening)
  proved require @is_at(start, :starting) and are_forked(@slots, plan.tree, world.start(season))
  claim @is_at(start.next_season(), :starting) and @has_herds(start.next_season())
  claim every slot in 0..batch_size {
    if has_bit(@slots, slot) { start.are_staying(result[slot], slot) }
  }

  claim are_forked(@slots, plan.tree, world.start(season + 1))
  claim follows_the_same(
    @slots,
    world.start(season + 1),
    old @slots,
    world.start(season),
    plan.tree,
  )

  rules = copy own_terms.rules
  land = Grazing(own_terms, season, households)
  months = own_terms.months_of(season)
  for at in 0..months.size {
    invariant @is_at(Scene { ..start, month: at }, :starting)
    invariant follows_the_same(
      @slots,
      world.start(season) + at,
      old @slots,
      world.start(season),
      plan.tree,
    )

    now: ProofOnly<Scene> = proof_only(Scene { ..start, month: at })
    number = own_terms.bounds[season] + at
    @fork_all(plan, number, now)
    @receive_all(plan, all_dues, opening, number, rules.living_cost, now)

    month = copy months[at]
    @own.live_month(@slots & ~@wide_slots, rules, month, land, at, now)
    prove @is_between((now, :paid), now.next_month())
    if @wide_slots != 0 { @live_wide_month(wide_terms, season, at, land, now) }
  }

  end: ProofOnly<Scene> = proof_only(Scene { ..start, month: months.size })
  var stayed: Stayed = [0; batch_size]
  @own.close_season(@slots & ~@wide_slots, rules, months, land, edit stayed, end)
  prove @is_between((end, :starting), end.next_season())
  if @wide_slots != 0 {
    @close_wide_season(wide_terms, season, land, edit stayed, end)
  }

  proof @own_herds_are_right(end.next_season())
  stayed
}

// Stops following these policies, and any that would fork from them.
pub inline fn Cohort.drop(edit self, slots: u64, now: ProofOnly<Scene>) {
  proved require @is_at(now, :starting)
  claim @is_at(now, :starting) and @slots == old @slots & ~slots

  @slots &= ~slots
  @wide_slots &= ~slots
}
