// What the lanes stand for.
part of cohort

// Where a group is in a future, under a batch of policies.
pub spec data Scene { place: Place, tree: Tree, policies: List<Policy>, month: Int = 0 }

// How far it has got within the month.
pub spec type Phase = starting | paid | fed

spec fn Scene.world(self) -> World { @place.world }
spec fn Scene.number(self) -> Int { @world().start(@place.season) + @month }
spec fn Scene.cost(self) -> Int { @world().rules().living_cost }
spec fn Scene.next_month(self) -> Scene { Scene { ..self, month: @month + 1 } }

pub spec fn Scene.next_season(self) -> Scene {
  Scene { place: Place { ..@place, season: @place.season + 1 }, tree: @tree, policies: @policies }
}

spec fn Scene.paid(self, slot: Int, k: Int) -> [Int] {
  require 0 <= k < width

  schedule.paid_under(@world(), @policies, slot, @place.households[k])
}

spec fn Scene.amount(self, slot: Int, k: Int) -> Int {
  require 0 <= k < width

  truth.amount(@paid(slot, k), @number())
}

spec fn Scene.pays(self, slot: Int, amounts: Row<i32>) -> Bool {
  every k, amount in amounts { amount == @amount(slot, k) }
}

pub spec fn Scene.starts_with(self, herds: Herds) -> Bool {
  every k, herd in herds {
    herd == (@world().district.herds.get(@place.households[k]) else 0)
  }
}

spec fn Scene.means(self, slot: Int, k: Int, phase: Phase) -> Means {
  require 0 <= k < width

  means = @world().life_at(@paid(slot, k), @place.households[k], @place.season, @month).means
  match phase {
    :starting => means
    :paid => means.paid(@amount(slot, k))
    :fed => means.paid(@amount(slot, k)).after_drought(@place.conditions(k, @month))
  }
}

spec fn Scene.kept_herd(self, slot: Int, k: Int) -> Int {
  require 0 <= k < width

  @world().kept_herd(@paid(slot, k), @place.households[k], @place.season)
}

// Whether the mask has the lanes whose herds stay viable in this season.
pub spec fn Scene.are_staying(self, mask: u64, slot: Int) -> Bool {
  every k in 0..width {
    has_bit(mask, k) == (@kept_herd(slot, k) >= @world().rules().viable_herd)
  }
}

// Whether those of the slots that are before `end` have their masks, and no other has changed.
spec fn Scene.has_noted(self, stayed: Stayed, before: Stayed, slots: u64, end: Int) -> Bool {
  every slot in 0..batch_size {
    if slot < end and has_bit(slots, slot) {
      @are_staying(stayed[slot], slot)
    } else {
      stayed[slot] == before[slot]
    }
  }
}

spec fn Scene.is_month(self) -> Bool { @place.has_month(@month) }

spec fn Scene.is_end(self) -> Bool {
  0 <= @place.season < @world().future.size and @month == @world().months(@place.season)
}

pub spec fn Scene.is_sound(self) -> Bool { @tree.is_for(@world(), @policies) }

spec fn Family.stands_for(self, means: Means, world: World) -> Bool {
  (cost, cash, fund) = (world.rules().living_cost, Int(@cash.wide()), Int(@fund.wide()))
  @herd.wide() == means.herd
    and means.herd <= world.herd_limit()
    and 0 <= fund <= T.max_money
    and 0 <= cash <= T.max_money
    and max(fund - cost, 0) == means.fund
    and max(cash - cost, 0) == means.fund + means.savings
    and (cash >= cost or means.herd == 0)
}

spec fn Stock.shows(self, k: Int, means: Means, world: World) -> Bool {
  require 0 <= k < width

  Family { herd: @herd[k], cash: @cash[k], fund: @fund[k] }.stands_for(means, world)
}

spec fn Stock.is_at(self, scene: Scene, slot: Int, phase: Phase) -> Bool {
  opaque

  every k in 0..width { @shows(k, scene.means(slot, k, phase), scene.world()) }
}

spec fn Stock.has_no_fund(self, cost: Int) -> Bool {
  every fund in @fund { fund.wide() <= cost }
}

spec fn Stocks.holds(self, scene: Scene, slot: Int, phase: Phase) -> Bool {
  require 0 <= slot < batch_size

  @by_slot[slot].is_at(scene, slot, phase)
    and (has_bit(@funded, slot) or @by_slot[slot].has_no_fund(scene.cost()))
}

spec fn Stocks.all_hold(self, scene: Scene, slots: u64, phase: Phase) -> Bool {
  every slot in 0..batch_size {
    if has_bit(slots, slot) { @holds(scene, slot, phase) }
  }
}

// Whether the slots before `end` have taken a step, and the others haven't.
spec fn Stocks.are_between(
  self,
  slots: u64,
  end: Int,
  from: (Scene, Phase),
  to: (Scene, Phase),
) -> Bool {
  every slot in 0..batch_size {
    if has_bit(slots, slot) {
      if slot < end { @holds(to.0, slot, to.1) } else { @holds(from.0, slot, from.1) }
    }
  }
}

// Whether these are the slots that have a fund, or those that don't.
spec fn Stocks.have_fund(self, slots: u64, has_fund: Bool) -> Bool {
  every slot in 0..batch_size {
    if has_bit(slots, slot) { has_bit(@funded, slot) == has_fund }
  }
}

spec fn Stocks.keeps_all_but(self, before: Stocks<T>, slots: u64) -> Bool {
  every slot in 0..batch_size {
    has_bit(slots, slot)
      or (@by_slot[slot] == before.by_slot[slot]
        and has_bit(@funded, slot) == has_bit(before.funded, slot))
  }
}

spec fn Cohort.holds(self, scene: Scene, slot: Int, phase: Phase) -> Bool {
  require 0 <= slot < batch_size

  if has_bit(@wide_slots, slot) {
    has_bit(@slots, slot) and @wide.holds(scene, slot, phase)
  } else {
    not has_bit(@slots, slot) or @own.holds(scene, slot, phase)
  }
}

// Whether each policy that's followed has its families' holdings.
pub spec fn Cohort.is_at(self, scene: Scene, phase: Phase) -> Bool {
  every slot in 0..batch_size { @holds(scene, slot, phase) }
}

// Whether only policies that have forked before this month are followed.
pub spec fn are_forked(slots: u64, tree: Tree, month: Int) -> Bool {
  every slot in 0..batch_size {
    if has_bit(slots, slot) { tree.has(slot, month) }
  }
}

pub spec fn are_herds<T: Lane>(herds: Row<T>, scene: Scene, slot: Int, phase: Phase) -> Bool {
  every k, herd in herds { herd.wide() == scene.means(slot, k, phase).herd }
}

pub spec fn Cohort.has_herds(self, scene: Scene) -> Bool {
  every slot in 0..batch_size {
    if has_bit(@slots, slot) { are_herds(@own.by_slot[slot].herd, scene, slot, :starting) }
  }
}

// Whether the policies before `end` that fork in the month are followed just if their parents were.
spec fn inherits(slots: u64, before: u64, tree: Tree, month: Int, end: Int) -> Bool {
  every slot in 0..batch_size {
    has_bit(slots, slot) == has_bit(
      before,
      if slot < end and tree.forks_in(slot, month) { tree.parent(slot) } else { slot },
    )
  }
}

// Whether the policies that stand for each other at two times are both followed, or neither is.
pub spec fn follows_the_same(
  slots: u64,
  month: Int,
  before: u64,
  earlier: Int,
  tree: Tree,
) -> Bool {
  every slot in 0..tree.size() {
    has_bit(slots, tree.leader(slot, month)) == has_bit(before, tree.leader(slot, earlier))
  }
}

proof fn forks_follow_the_same(slots: u64, before: u64, tree: Tree, month: Int, end: Int) {
  require tree.is_sound(end), 0 <= month <= end, inherits(slots, before, tree, month, batch_size)

  claim follows_the_same(slots, month + 1, before, month, tree)

  prove every slot in 0..tree.size() {
    has_bit(slots, tree.leader(slot, month + 1)) == has_bit(before, tree.leader(slot, month))
  } by {
    tree.leader_stands_for(slot, month, end)
  }
}

proof fn Scene.child_is_like_parent(self, slot: Int, end: Int) {
  require @is_month(),
    @is_sound(),
    @tree.is_sound(end),
    @number() <= end,
    @tree.forks_in(slot, @number())

  claim @tree.has(@tree.parent(slot), @number())
  claim every k in 0..width {
    @means(slot, k, :starting) == @means(@tree.parent(slot), k, :starting)
  } by {
    @tree.pay_alike(@world(), @policies, slot, @tree.parent(slot), @place.households[k], @number())
    @world().only_past_payouts_count(
      @paid(slot, k),
      @paid(@tree.parent(slot), k),
      @place.households[k],
      @place.season,
      @month,
    )
  }
}

proof fn Stock.has_room(self, scene: Scene, slot: Int) {
  require scene.is_month(), scene.is_sound(), 0 <= slot < scene.tree.size()
  require @is_at(scene, slot, :starting)

  claim every k in 0..width {
    max(@cash[k].wide(), scene.cost()) + scene.amount(slot, k) <= i32.max_money
  } by {
    (paid, household) = (scene.paid(slot, k), scene.place.households[k])
    scene.world().books_balance(paid, household, scene.place.season, scene.month)
    scene.world().life_is_bounded(paid, household, scene.place.season, scene.month)
    dues.one_fits(scene.world(), scene.policies[slot], household, scene.number())
  }
}

proof fn Stock.needs_no_payment(self, scene: Scene, slot: Int) {
  about @is_at(scene, slot, :paid)

  claim if scene.is_sound() and scene.tree.amount(slot, scene.number()) == 0 {
    @is_at(scene, slot, :paid) == @is_at(scene, slot, :starting)
  }

  if scene.is_sound() and scene.tree.amount(slot, scene.number()) == 0 {
    prove every k in 0..width { scene.amount(slot, k) == 0 } by {
      if 0 <= slot < scene.tree.size() {
        scene.tree.bounds(
          scene.world(),
          scene.policies,
          slot,
          scene.place.households[k],
          scene.number(),
        )
      }
    }
  }
}

proof fn Scene.pays_evenly(self, slot: Int, amount: i32) {
  require @is_sound(), 0 <= slot < min(@tree.size(), batch_size), not has_bit(@tree.uneven, slot)
  require amount == @tree.amount(slot, @number())

  claim every k in 0..width { amount == @amount(slot, k) } by {
    @tree.bounds(@world(), @policies, slot, @place.households[k], @number())
  }
}

proof fn Scene.pays_dues(self, slot: Int, own: Dues, opening: Herds) {
  require @is_month(), @is_sound(), 0 <= slot < batch_size, has_bit(@tree.uneven, slot)
  require @policies.get(slot) is some(policy) and own.are_for(@world(), policy)
  require @starts_with(opening)

  claim every k, herd in opening {
    own.to_one(@number(), herd) == @amount(slot, k) <= rows.max_total
  } by {
    own.pay_one(@world(), @policies[slot], @place.households[k], @number())
  }
}

proof fn Stock.needs_no_feed(self, scene: Scene, slot: Int) {
  require every k in 0..width {
    scene.place.conditions(k, scene.month).risk == 0
      and not scene.place.conditions(k, scene.month).is_worth_feeding
  }

  claim @is_at(scene, slot, :fed) == @is_at(scene, slot, :paid)

  prove every k in 0..width { scene.means(slot, k, :fed) == scene.means(slot, k, :paid) }
}

spec fn Drought.is_for(self, scene: Scene) -> Bool {
  opaque

  every k in 0..width {
    @is_like(k, scene.place.conditions(k, scene.month), scene.cost())
  }
}

spec fn Drought.is_like(self, k: Int, month: Conditions, cost: Int) -> Bool {
  require 0 <= k < width

  @risk[k].wide() == month.risk
    and @rolls[k].wide() == month.roll
    and @floors[k].wide() == (if month.is_worth_feeding { cost } else { T.max_money })
    and T.price_of(@fodder) == month.fodder_cost
}

spec fn Scene.has<T: Lane>(self, rules: Rules<T>, month: MonthTerms<T>, land: Grazing<T>) -> Bool {
  @is_month()
    and land.place == @place
    and rules.are_for(@world().district)
    and month.source == @world().month(@place.season, @month)
    and month.are_for(@world().rules())
}

spec fn Scene.has_living<T: Lane>(self, living_cost: T, milk: Row<T>, sale: T.Divisor) -> Bool {
  opaque

  @is_month()
    and terms.rules_fit<T>(@world().district)
    and living_cost.wide() == @cost()
    and @place.has_living(@month, milk, sale)
}

spec fn Scene.has_births<T: Lane>(self, rules: Rules<T>, chances: Row<T>, rolls: Row<T>) -> Bool {
  @is_end() and rules.are_for(@world().district) and @place.has_births(chances, rolls)
}

spec fn Cohort.keeps_all_but(self, before: Cohort<T>, slot: schedule.Slot) -> Bool {
  @own.keeps_all_but(before.own, u64(1) << slot)
    and @wide.keeps_all_but(before.wide, u64(1) << slot)
    and every other in 0..batch_size {
      other == slot or has_bit(@wide_slots, other) == has_bit(before.wide_slots, other)
    }
}

// Whether the policies in a T's lanes have taken a step, and those in wide lanes haven't yet.
spec fn Cohort.is_between(self, from: (Scene, Phase), to: Scene) -> Bool {
  every slot in 0..batch_size {
    if has_bit(@wide_slots, slot) {
      @holds(from.0, slot, from.1)
    } else {
      @holds(to, slot, :starting)
    }
  }
}

proof fn Cohort.own_herds_are_right(self, scene: Scene) {
  require @is_at(scene, :starting)

  claim every slot in 0..batch_size {
    if has_bit(@slots, slot) and not has_bit(@wide_slots, slot) {
      are_herds(@own.by_slot[slot].herd, scene, slot, :starting)
    }
  }
}
