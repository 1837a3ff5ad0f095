// Why a policy's fate is settled when it's dropped, and how the counts add up.
part of counting

spec fn Batch.is_for(self, world: World) -> Bool {
  opaque

  @plan.forks.ended.size == world.start(world.future.size)
    and @plan.tree.is_for(world, @policies)
    and dues.are_all_for(@dues, world, @policies)
    and @least_herds.size == world.future.size + 1
    and every season, least in @least_herds { hope.are_least(least, world, @plan.tree, season) }
}

spec fn Batch.is_part(self, world: World, policies: [Policy], number: Int) -> Bool {
  @is_for(world)
    and @policies.size == min(policies.size - number * batch_size, batch_size)
    and every slot, policy in @policies { policies.get(number * batch_size + slot) == policy }
}

spec fn are_batches<T: Lane>(batches: [Batch<T>], world: World, policies: [Policy]) -> Bool {
  batches.size == policies.size.ceil_div(batch_size)
    and every number, batch in batches { batch.is_part(world, policies, number) }
}

// A group of households under a batch of policies.
spec data Trial {
  world: World,
  tree: Tree,
  policies: List<Policy>,
  households: Households,
  size: Int,
}

spec fn Trial.scene(self, season: Int) -> Scene {
  Scene {
    place: Place { world: @world, households: @households, season },
    tree: @tree,
    policies: @policies,
  }
}

spec fn Trial.paid(self, slot: Int, k: Int) -> [Int] {
  require 0 <= k < width

  schedule.paid_under(@world, @policies, slot, @households[k])
}

spec fn Trial.has_stayed(self, slot: Int, k: Int, seasons: Int) -> Bool {
  require 0 <= k < width

  k < @size and @world.has_stayed(@paid(slot, k), @households[k], seasons)
}

spec fn Trial.is_viable(self, slot: Int, k: Int, seasons: Int) -> Bool {
  require 0 <= k < width

  k < @size and @world.is_viable(@paid(slot, k), @households[k], seasons)
}

// Whether a policy's masks are right: so far if it's still followed, and otherwise for the end.
spec fn Trial.knows(self, slot: Int, seasons: Int, is_followed: Bool, fate: Fate) -> Bool {
  opaque

  end = @world.future.size
  every k in 0..width {
    if is_followed {
      has_bit(fate.stayed, k) == @has_stayed(slot, k, seasons)
    } else {
      has_bit(fate.safe, k) == @is_viable(slot, k, end)
        and (has_bit(fate.stayed, k) and has_bit(fate.safe, k)) == @has_stayed(slot, k, end)
    }
  }
}

spec fn fate_of(fates: Fates, slot: Int) -> Fate { fates.get(slot) else fates[0] }

// Whether that goes for every policy, with the masks of the one that stands for it in this month.
spec fn Trial.knows_all(self, seasons: Int, month: Int, followed: u64, fates: Fates) -> Bool {
  every slot in 0..@tree.size() {
    leader = @tree.leader(slot, month)
    @knows(slot, seasons, has_bit(followed, leader), fate_of(fates, leader))
  }
}

// Whether the policies that stand for each other at two times have the same masks.
spec fn have_the_same(fates: Fates, month: Int, before: Fates, earlier: Int, tree: Tree) -> Bool {
  every slot in 0..tree.size() {
    fate_of(fates, tree.leader(slot, month)) == fate_of(before, tree.leader(slot, earlier))
  }
}

spec fn inherits(fates: Fates, before: Fates, tree: Tree, month: Int, end: Int) -> Bool {
  every slot in 0..batch_size {
    fates[slot] == fate_of(
      before,
      if slot < end and tree.forks_in(slot, month) { tree.parent(slot) } else { slot },
    )
  }
}

proof fn forks_have_the_same(fates: Fates, before: Fates, tree: Tree, month: Int, end: Int) {
  require tree.is_sound(end), 0 <= month <= end, inherits(fates, before, tree, month, batch_size)

  claim have_the_same(fates, month + 1, before, month, tree)

  prove every slot in 0..tree.size() {
    fate_of(fates, tree.leader(slot, month + 1)) == fate_of(before, tree.leader(slot, month))
  } by {
    tree.leader_stands_for(slot, month, end)
  }
}

spec fn is_decided<T: Lane>(herds: Row<T>, least: T, line: Row<T>, used: u64) -> Bool {
  opaque

  every k in 0..width {
    not has_bit(used, k) or herds[k] < least or herds[k] >= line[k]
  }
}

spec fn are_safe<T: Lane>(safe: u64, herds: Row<T>, line: Row<T>, used: u64) -> Bool {
  opaque

  every k in 0..width {
    has_bit(safe, k) == (has_bit(used, k) and herds[k] >= line[k])
  }
}

proof fn Trial.judges_rightly<T: Lane>(
  self,
  slot: Int,
  policy: Policy,
  seasons: Int,
  fate: Fate,
  is_settled: Bool,
  before: Fate,
  herds: Row<T>,
  stayed: u64,
  least: T,
  line: Row<T>,
  used: u64,
) {
  spec most = @tree.payments(slot)
  spec end = @world.future.size

  require 1 <= seasons <= end,
    @policies.get(slot) == policy,
    dues.are_largest(most, @world, policy),
    @scene(seasons - 1).are_staying(stayed, slot)
  require every k in 0..width { has_bit(used, k) == (k < @size) }
  require every k, herd in herds {
    herd.wide() == @world.life(@paid(slot, k), @households[k], seasons).means.herd
  }

  require every k, herd in line {
    k >= @size or safety.is_safe(@world, @households[k], seasons, herd.wide())
  }

  require hope.is_hopeless(@world, most, seasons, least.wide())
  require @knows(slot, seasons - 1, true, before)
  require fate.stayed == before.stayed & stayed
  require is_settled == is_decided(herds, least, line, used)
  require not is_settled or are_safe(fate.safe, herds, line, used)

  claim @knows(slot, seasons, not is_settled, fate) and (is_settled or seasons < end)
}

proof fn Trial.leader_has_the_herds<T: Lane>(
  self,
  slot: Int,
  seasons: Int,
  herds: Row<T>,
  end: Int,
) {
  spec leader = @tree.leader(slot, @world.start(seasons))

  require @tree.is_sound(end), 0 <= slot < @tree.size(), seasons >= 0, @world.start(seasons) <= end
  require @tree.is_for(@world, @policies)
  require are_herds(herds, @scene(seasons), leader, :starting)

  claim every k, herd in herds {
    herd.wide() == @world.life(@paid(slot, k), @households[k], seasons).means.herd
  } by {
    @tree.leader_stands_for(slot, @world.start(seasons), end)
    @tree.pay_alike(@world, @policies, slot, leader, @households[k], @world.start(seasons))
    @world.only_past_payouts_count(@paid(slot, k), @paid(leader, k), @households[k], seasons, 0)
  }
}

proof fn Trial.leader_stays_alike(self, slot: Int, season: Int, stayed: u64, end: Int) {
  spec month = @world.start(season + 1)
  spec leader = @tree.leader(slot, month)

  require @tree.is_sound(end), 0 <= slot < @tree.size(), season >= 0, month <= end
  require @tree.is_for(@world, @policies), @scene(season).are_staying(stayed, leader)

  claim @scene(season).are_staying(stayed, slot)

  prove every k in 0..width {
    @world.kept_herd(@paid(slot, k), @households[k], season)
      == @world.kept_herd(@paid(leader, k), @households[k], season)
  } by {
    @tree.leader_stands_for(slot, month, end)
    @tree.pay_alike(@world, @policies, slot, leader, @households[k], month)
    @world.only_past_payouts_count(
      @paid(slot, k),
      @paid(leader, k),
      @households[k],
      season,
      @world.months(season),
    )
  }
}

proof fn Trial.masks_count<T: Lane>(self, slot: Int, policy: Policy, fate: Fate, group: Group<T>) {
  spec end = @world.future.size

  require @knows(slot, end, false, fate), @policies.get(slot) == policy
  require group.households == @households, group.size == @size, 0 <= @size <= width

  claim (fate.stayed & fate.safe).count_ones() == group.contribution(@world, policy, :stayed_viable)
  claim fate.safe.count_ones() == group.contribution(@world, policy, :ended_viable)

  prove every k in 0..width {
    has_bit(fate.stayed & fate.safe, k) == @has_stayed(slot, k, end)
      and has_bit(fate.safe, k) == @is_viable(slot, k, end)
  }

  rows.ones_are_counted(fate.stayed & fate.safe, @size)
  rows.ones_are_counted(fate.safe, @size)
  prove every count in 0..@size + 1 {
    range_list(0, count).count(k => has_bit(fate.stayed & fate.safe, k))
      == range_list(0, count)
        .sum(k => @world.contribution(policy, group.households.get(k) else 0, :stayed_viable))
  }

  prove every count in 0..@size + 1 {
    range_list(0, count).count(k => has_bit(fate.safe, k)) == range_list(0, count)
      .sum(k => @world.contribution(policy, group.households.get(k) else 0, :ended_viable))
  }
}

// Whether the group has been added to the survivors of the policies before `end`.
spec fn has_added<T: Lane>(
  survivors: [Survivors],
  before: [Survivors],
  group: Group<T>,
  world: World,
  policies: [Policy],
  end: Int,
) -> Bool {
  survivors.size == before.size and every at, own in survivors {
    if at < min(end, policies.size) {
      own.stayed == before[at].stayed + group.contribution(world, policies[at], :stayed_viable)
        and own.ended == before[at].ended + group.contribution(world, policies[at], :ended_viable)
    } else {
      own == before[at]
    }
  }
}

// Whether these are the survivors among the first households.
spec fn are_survivors(
  survivors: [Survivors],
  world: World,
  policies: [Policy],
  households: Int,
) -> Bool {
  survivors.size == policies.size and every at, own in survivors {
    own.stayed == world.total(policies[at], households, :stayed_viable)
      and own.ended == world.total(policies[at], households, :ended_viable)
  }
}

// Whether all that's missing is the households at risk after the first `done`.
spec fn Survivors.lacks<T: Lane>(self, block: Block<T>, done: Int, policy: Policy) -> Bool {
  end = block.first + block.size
  @stayed + block.contribution_left(done, policy, :stayed_viable)
      == block.world.total(policy, end, :stayed_viable)
    and @ended + block.contribution_left(done, policy, :ended_viable)
      == block.world.total(policy, end, :ended_viable)
}

proof fn Trial.starts(self, fates: Fates, used: u64, end: Int) {
  require @tree.is_sound(end), end >= 0, every fate in fates { fate.stayed == used }
  require every k in 0..width { has_bit(used, k) == (k < @size) }

  claim @knows_all(0, 0, 1, fates)

  prove every slot in 0..@tree.size() {
    @tree.leader(slot, 0) == 0 and @knows(slot, 0, true, fates[0])
  } by {
    @tree.leader_stands_for(slot, 0, end)
  }
}

proof fn Trial.stays_settled(self, seasons: Int, month: Int, fates: Fates) {
  require @knows_all(seasons, month, 0, fates)

  claim @knows_all(seasons + 1, month, 0, fates)
}
