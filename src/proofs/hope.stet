// Why a family that's worth too little can't be viable at the end.
part of hope

spec fn Rates.are_for(self, world: World) -> Bool {
  rules = world.rules()
  1 <= @best_sale
    and terms.is_best_sale(@best_sale, world, world.future.size)
    and @per_saved * @best_sale <= animal
    and @per_paid >= @per_saved
    and @per_paid * rules.restock_price >= animal
}

spec fn Rates.worth(self, means: Means) -> Int {
  claim result >= means.herd * animal >= 0

  means.herd * animal + means.savings * @per_saved + means.fund * @per_paid
}

// Whether every household that ends viable is worth this much at the start of a month.
spec fn Rates.is_needed(
  self,
  world: World,
  most: [Int],
  season: Int,
  month: Int,
  worth: Int,
) -> Bool {
  opaque

  every policy: Policy {
    every household: Int {
      if ends_viable(world, most, policy, household) {
        @worth(means_at(world, policy, household, season, month)) >= worth
      }
    }
  }
}

spec fn means_at(world: World, policy: Policy, household: Int, season: Int, month: Int) -> Means {
  world.life_at(world.paid(policy, household), household, season, month).means
}

// Whether that goes for every policy, with the worth of the one that stands for it.
spec fn Rates.are_needed(
  self,
  world: World,
  tree: Tree,
  season: Int,
  month: Int,
  needed: Needed,
) -> Bool {
  every slot in 0..tree.size() {
    needed.get(tree.leader(slot, world.start(season) + month)) is some(worth)
      and @is_needed(world, tree.payments(slot), season, month, worth)
  }
}

spec fn scaled(worth: Int, scale: Int) -> Int { worth * scale / animal }

// If `worth * whole` reaches `goal * part`, then the worth reaches the goal scaled by their ratio.
proof fn scaling_is_cautious(worth: Int, goal: Int, part: Int, whole: Int) {
  require goal >= 0, 0 < part <= whole, worth * whole >= goal * part

  claim worth >= scaled(goal, part * animal / whole)

  scale = part * animal / whole
  scaling_keeps_order(scale * whole, part * animal, goal)
}

spec fn before_births(worth: Int, chance: Int) -> Int {
  require chance >= 0

  scaled(max(worth - animal, 0), certain * animal / (certain + chance))
}

proof fn Rates.births_add_little(self, means: Means, end: Ending, chance: Int, needed: Int) {
  require @per_paid * end.price >= animal, end.birth_chance <= chance
  require @worth(means.after_ending(end)) >= needed

  claim @worth(means) >= before_births(needed, chance)

  born = means.born(end)
  bought = model.affordable(means.fund, end.price, max(end.largest_herd - means.herd - born, 0))
  scaling_keeps_order(animal, @per_paid * end.price, bought)
  scaling_is_cautious(@worth(means), max(needed - animal, 0), certain, certain + chance)
}

spec fn Rates.before_living(self, worth: Int, living_cost: Int, milk: Int) -> Int {
  require milk >= 0

  scale = animal * animal / (animal + milk * @per_saved)
  if worth > 0 {
    min(max(worth, scaled(worth + living_cost * @per_saved, scale)), most_worth)
  } else {
    0
  }
}

proof fn Rates.living_costs_enough(self, means: Means, month: Conditions, milk: Int, needed: Int) {
  require @per_saved * month.sale_price <= animal, @per_paid >= @per_saved, month.milk <= milk
  require @worth(means.after_living(month)) >= needed

  claim @worth(means) >= @before_living(needed, month.living_cost, milk)

  if needed > 0 {
    need = max(month.living_cost - means.herd * month.milk, 0)
    short = need - means.savings - means.fund
    scaling_keeps_order(@per_saved, @per_paid, means.fund)
    if short > 0 {
      prove @worth(means) >= needed + need * @per_saved
    } else if need > means.savings {
      scaling_keeps_order(@per_saved, @per_paid, need - means.savings)
    }

    scaling_keeps_order(month.living_cost - means.herd * milk, need, @per_saved)
    scaling_is_cautious(
      @worth(means),
      needed + month.living_cost * @per_saved,
      animal,
      animal + milk * @per_saved,
    )
  }
}

spec fn best_milk(world: World, season: Int, month: Int) -> Int {
  claim 0 <= result <= world.rules().milk_value

  model.milk(world.rules(), world.month(season, month), world.rules().local_spread)
}

proof fn Rates.is_needed_before_month(
  self,
  world: World,
  most: [Int],
  season: Int,
  month: Int,
  after: Int,
  before: Int,
) {
  spec largest = truth.amount(most, world.start(season) + month)
  spec milk = best_milk(world, season, month)

  require @are_for(world), 0 <= season < world.future.size, 0 <= month < world.months(season)
  require @is_needed(world, most, season, month + 1, after)
  require before
    <= max(@before_living(after, world.rules().living_cost, milk) - largest * @per_paid, 0)

  claim @is_needed(world, most, season, month, before)

  prove every policy: Policy {
    every household: Int {
      if ends_viable(world, most, policy, household) {
        @worth(means_at(world, policy, household, season, month)) >= before
      }
    }
  } by {
    if ends_viable(world, most, policy, household) {
      (paid, own) = (world.paid(policy, household), world.conditions(household, season, month))
      means = means_at(world, policy, household, season, month)
      fed = means.paid(truth.amount(paid, world.start(season) + month)).after_drought(own)
      dues.largest_bounds(most, world, policy, household, world.start(season) + month)
      world.month_passes(paid, household, season, month)
      prove @worth(means_at(world, policy, household, season, month + 1)) >= after
      prove @per_saved * own.sale_price <= animal
      @living_costs_enough(fed, own, milk, after)
      scaling_keeps_order(fed.fund, means.fund + largest, @per_paid)
    }
  }
}

proof fn Rates.is_needed_before_births(self, world: World, most: [Int], season: Int, after: Int) {
  spec chance = world.rules().birth_percent * certain / 100

  require @are_for(world), season >= 0, @is_needed(world, most, season + 1, 0, after)

  claim @is_needed(world, most, season, world.months(season), before_births(after, chance))

  prove every policy: Policy {
    every household: Int {
      if ends_viable(world, most, policy, household) {
        @worth(means_at(world, policy, household, season, world.months(season)))
          >= before_births(after, chance)
      }
    }
  } by {
    world.season_ends(world.paid(policy, household), household, season)
    means = means_at(world, policy, household, season, world.months(season))
    @births_add_little(means, world.ending(household, season), chance, after)
  }
}

proof fn Rates.too_few_have_no_hope(
  self,
  world: World,
  most: [Int],
  season: Int,
  needed: Int,
  least: Int,
) {
  spec rules = world.rules()

  require @are_for(world),
    0 <= season < world.future.size,
    @is_needed(world, most, season, 0, needed)
  require least <= rules.largest_herd
  require least == 0 or least * animal + rules.restock_price * @per_paid <= needed

  claim is_hopeless(world, most, season, least)

  prove every policy: Policy {
    every household: Int {
      if world.life(world.paid(policy, household), household, season).means.herd < least {
        @worth(means_at(world, policy, household, season, 0)) < needed
      }
    }
  } by {
    terms.savings_are_small(world, world.paid(policy, household), household, season, 0, @best_sale)
  }
}

proof fn Rates.viable_is_needed<T: Lane>(
  self,
  world: World,
  tree: Tree,
  needed: Needed,
  least: [T; batch_size],
) {
  spec end = world.future.size

  require tree.is_sound(world.start(end))
  require every worth in needed { worth == world.rules().viable_herd * animal }
  require every herd in least { herd.wide() == world.rules().viable_herd }

  claim @are_needed(world, tree, end, 0, needed) and are_least(least, world, tree, end)
}

proof fn Rates.are_needed_before_births(
  self,
  world: World,
  tree: Tree,
  season: Int,
  after: Needed,
  before: Needed,
  end: Int,
) {
  spec chance = world.rules().birth_percent * certain / 100

  require @are_for(world), season >= 0, tree.is_sound(end), world.start(season + 1) <= end
  require @are_needed(world, tree, season + 1, 0, after)
  require every slot in 0..tree.size() { before[slot] == before_births(after[slot], chance) }

  claim @are_needed(world, tree, season, world.months(season), before)

  prove every slot in 0..tree.size() {
    before.get(tree.leader(slot, world.start(season) + world.months(season))) is some(worth)
      and @is_needed(world, tree.payments(slot), season, world.months(season), worth)
  } by {
    tree.leader_stands_for(slot, world.start(season + 1), end)
    @is_needed_before_births(
      world,
      tree.payments(slot),
      season,
      after[tree.leader(slot, world.start(season + 1))],
    )
  }
}

// Whether the month's payments to the slots before `end` have been taken off.
spec fn Rates.are_before_payments(
  self,
  tree: Tree,
  month: Int,
  after: Needed,
  before: Needed,
  end: Int,
) -> Bool {
  every slot in 0..batch_size {
    before[slot]
      == if slot < end and tree.is_due(slot, month) {
        max(after[slot] - tree.amount(slot, month) * @per_paid, 0)
      } else {
        after[slot]
      }
  }
}

// Whether a parent needs no more than any of the slots before `end` that fork from it in the month.
spec fn are_before_forks(tree: Tree, month: Int, after: Needed, before: Needed, end: Int) -> Bool {
  every slot in 0..batch_size {
    before[slot] <= after[slot]
      and (slot >= end
        or not tree.forks_in(slot, month)
        or (before.get(tree.parent(slot)) else 0) <= after[slot])
  }
}

proof fn Rates.are_needed_before_month(
  self,
  world: World,
  tree: Tree,
  season: Int,
  month: Int,
  after: Needed,
  unpaid: Needed,
  unforked: Needed,
  before: Needed,
) {
  spec number = world.start(season) + month
  spec end = world.start(world.future.size)
  spec milk = best_milk(world, season, month)

  require @are_for(world), 0 <= season < world.future.size, 0 <= month < world.months(season)
  require tree.is_sound(end), @are_needed(world, tree, season, month + 1, after)
  require every slot in 0..tree.size() {
    unpaid[slot] == @before_living(after[slot], world.rules().living_cost, milk)
  }

  require @are_before_payments(tree, number, unpaid, unforked, batch_size)
  require are_before_forks(tree, number, unforked, before, batch_size)

  claim @are_needed(world, tree, season, month, before)

  prove every slot in 0..tree.size() {
    before.get(tree.leader(slot, number)) is some(worth)
      and @is_needed(world, tree.payments(slot), season, month, worth)
  } by {
    tree.leader_stands_for(slot, number, end)
    tree.leader_stands_for(slot, number + 1, end)
    (leader, next) = (tree.leader(slot, number), tree.leader(slot, number + 1))
    @is_needed_before_month(world, tree.payments(slot), season, month, after[next], before[leader])
  }
}

proof fn Rates.least_are_hopeless<T: Lane>(
  self,
  world: World,
  tree: Tree,
  season: Int,
  needed: Needed,
  capped: Needed,
  least: [T; batch_size],
  end: Int,
) {
  spec rules = world.rules()

  require @are_for(world),
    0 <= season < world.future.size,
    tree.is_sound(end),
    world.start(season) <= end
  require @are_needed(world, tree, season, 0, needed)
  require every slot in 0..tree.size() {
    capped[slot] == min(needed[slot], rules.largest_herd * animal)
      and least[slot].wide() == max(capped[slot] - rules.restock_price * @per_paid, 0) / animal
  }

  claim @are_needed(world, tree, season, 0, capped) and are_least(least, world, tree, season)

  prove every slot in 0..tree.size() {
    leader = tree.leader(slot, world.start(season))
    0 <= leader < batch_size
      and @is_needed(world, tree.payments(slot), season, 0, capped[leader])
      and is_hopeless(world, tree.payments(slot), season, least[leader].wide())
  } by {
    tree.leader_stands_for(slot, world.start(season), end)
    own = tree.leader(slot, world.start(season))
    @too_few_have_no_hope(world, tree.payments(slot), season, capped[own], least[own].wide())
  }
}
