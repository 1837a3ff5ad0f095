// Finds the herds that are too small to be viable at a future's end, even with the best of luck.
//
// It counts a family's worth in animals: its herd, its savings at the best sale price, and its fund
// at that or the restocking price, whichever buys more. Then no trade adds to it, and deaths and
// feed only take from it. So the most that it can come to follows from the payouts, the births, and
// the cost of living on the best pasture that a family can have. Each family is taken to get
// the most that any is paid.
part proofs/hope

import ./dues
import ./futures { Draw }
import ./herding { Herding, chance_of }
import ./history { Month }
import ./luck { certain }
import ./model { Conditions, Ending, Means }
import ./plain { District }
import ./pricing { Policy }
import ./rows { Lane }
import ./schedule { Schedule, Tree, batch_size }
import ./terms { Terms }
import ./truth { World }
import ./units { Price }

// Worth is a whole number, and an animal is worth this much. All rounding is toward more hope.
const animal = 1 << 31

type Rate = Int where 0 <= it <= animal

// What a shilling of savings and a shilling of the fund are worth.
data Rates { best_sale: Price, per_saved: Rate, per_paid: Rate }

// What a family has to be worth under each policy.
type Needed = [Worth; batch_size]
type Worth = Int where 0 <= it <= most_worth

// This leaves room to add a month's living cost.
const most_worth = 1 << 61

// It multiplies the two halves separately, since vectors have no wider product.
inline fn scale_down(worth: Int, scale: Rate) -> Int {
  require 0 <= worth < 1 << 62

  claim result == scaled(worth, scale) and 0 <= result <= worth

  (whole, part) = (worth >> 31, worth & (animal - 1))
  whole * scale + ((part * scale) >> 31)
}

pub spec fn ends_viable(world: World, most: [Int], policy: Policy, household: Int) -> Bool {
  dues.are_largest(most, world, policy)
    and world.is_viable(world.paid(policy, household), household, world.future.size)
}

// Whether no household that starts a season with fewer animals than this is viable at the end,
// under any policy whose largest payments are these. At the future's end, this has to be the viable
// herd itself.
pub spec fn is_hopeless(world: World, most: [Int], season: Int, least: Int) -> Bool {
  opaque

  (season < world.future.size or least == world.rules().viable_herd) and every policy: Policy {
    every household: Int {
      if ends_viable(world, most, policy, household) {
        world.life(world.paid(policy, household), household, season).means.herd >= least
      }
    }
  }
}

// Whether that goes for every policy, with the least herd of the one that stands for it.
pub spec fn are_least<T: Lane>(
  least: [T; batch_size],
  world: World,
  tree: Tree,
  season: Int,
) -> Bool {
  opaque

  every slot in 0..tree.size() {
    least.get(tree.leader(slot, world.start(season))) is some(herd)
      and is_hopeless(world, tree.payments(slot), season, herd.wide())
  }
}

// For the start of each season and the end of the last, and for each policy, a herd below this has
// no hope. That goes for the policies that will fork from it too.
pub simd fn least_herds<T: Lane>(
  district: District,
  future: [Draw],
  own_terms: Terms<T>,
  plan: Schedule,
) -> List<[T; batch_size]> {
  spec world = World { district, future }
  proved require own_terms.world == world and plan.forks.ended.size == world.start(future.size)
  claim result.size == future.size + 1
  claim every season, least in result { are_least(least, world, plan.tree, season) }

  rules = district.herding
  per_saved = animal / own_terms.best_sale
  per_paid = max(animal.ceil_div(rules.restock_price), per_saved)
  rates = Rates { best_sale: own_terms.best_sale, per_saved, per_paid }

  var needed: Needed = [rules.viable_herd * animal; batch_size]
  var herds = List.filled(future.size + 1, [own_terms.rules.viable_herd; batch_size])
  proof rates.viable_is_needed(world, plan.tree, needed, herds[future.size])
  for season, draw in reverse future {
    rates.undo_births(edit needed, rules, plan, proof_only(world), proof_only(season))
    for at, month in reverse district.history[draw.season].months {
      invariant rates.are_needed(world, plan.tree, season, at, needed)

      spec after = needed
      number = own_terms.bounds[season] + at
      rates.undo_living(edit needed, rules, month, plan.size)
      spec unpaid = needed
      rates.undo_payments(edit needed, plan, number)
      spec unforked = needed
      undo_forks(edit needed, plan, number)
      proof rates.are_needed_before_month(
        world, plan.tree, season, at, after, unpaid, unforked, needed,
      )
    }

    herds[season] =
      rates.least_for<T>(edit needed, rules, plan, proof_only(world), proof_only(season))
  }

  herds
}

// A lucky roll adds up to one birth.
inline fn Rates.undo_births(
  self,
  edit needed: Needed,
  rules: Herding,
  plan: Schedule,
  world: ProofOnly<World>,
  season: ProofOnly<Int>,
) {
  proved require @are_for(world) and rules == world.rules() and season >= 0
  proved require world.start(season + 1) <= plan.forks.ended.size
  proved require @are_needed(world, plan.tree, season + 1, 0, needed)
  claim @are_needed(world, plan.tree, season, world.months(season), needed)

  chance = chance_of(rules.birth_percent)
  scale = certain * animal / (certain + chance)
  for slot in 0..plan.size {
    needed[slot] = scale_down(max(needed[slot] - animal, 0), scale)
  }

  proof @are_needed_before_births(
    world,
    plan.tree,
    season,
    old needed,
    needed,
    plan.forks.ended.size,
  )
}

inline fn Rates.undo_living(self, edit needed: Needed, rules: Herding, month: Month, size: Size) {
  spec most_milk = model.milk(rules, month, rules.local_spread)
  proved require size <= batch_size
  claim every slot in 0..size {
    needed[slot] == @before_living((old needed)[slot], rules.living_cost, most_milk)
  }

  milk = rules.milk_value * min(month.pasture + rules.local_spread, 100) / 100
  (cost, scale) = (rules.living_cost * @per_saved, animal * animal / (animal + milk * @per_saved))
  for slot in 0..size {
    // A family that needs to be worth nothing can lose everything first.
    worth = needed[slot]
    needed[slot] = if worth > 0 {
      scale_down(worth + cost, scale).clamp(worth, most_worth)
    } else {
      0
    }
  }
}

inline fn Rates.undo_payments(self, edit needed: Needed, plan: Schedule, month: Size) {
  claim @are_before_payments(plan.tree, month, old needed, needed, batch_size)

  payments = plan.payments.run(month)
  for done, payment in payments {
    invariant @are_before_payments(
      plan.tree,
      month,
      old needed,
      needed,
      schedule.after_payments(payments, done),
    )

    needed[payment.slot] = max(needed[payment.slot] - Int(payment.amount) * @per_paid, 0)
  }
}

inline fn undo_forks(edit needed: Needed, plan: Schedule, month: Size) {
  claim are_before_forks(plan.tree, month, old needed, needed, batch_size)

  forks = plan.forks.run(month)
  for done, fork in forks {
    invariant are_before_forks(
      plan.tree,
      month,
      old needed,
      needed,
      schedule.after_forks(forks, done),
    )

    needed[fork.parent] = min(needed[fork.parent], needed[fork.slot])
  }
}

// Below the largest herd, a season ends with less than a sale's price in savings, and with too
// little in the fund to buy an animal. So no need is taken to be above that herd.
inline fn Rates.least_for<T: Lane>(
  self,
  edit needed: Needed,
  rules: Herding,
  plan: Schedule,
  world: ProofOnly<World>,
  season: ProofOnly<Int>,
) -> [T; batch_size] {
  proved require @are_for(world) and rules == world.rules() and 0 <= season < world.future.size
  proved require world.start(season) <= plan.forks.ended.size
  proved require @are_needed(world, plan.tree, season, 0, needed)
  claim @are_needed(world, plan.tree, season, 0, needed)
    and are_least(result, world, plan.tree, season)

  most_in_fund = rules.restock_price * @per_paid
  var least = [T.from_int(0); batch_size]
  for slot in 0..plan.size {
    needed[slot] = min(needed[slot], rules.largest_herd * animal)
    least[slot] = T.from_int(max(needed[slot] - most_in_fund, 0) / animal)
  }

  proof @least_are_hopeless(
    world,
    plan.tree,
    season,
    old needed,
    needed,
    least,
    plan.forks.ended.size,
  )
  least
}
