// Why the households that aren't picked out needn't be followed.
part of screening

pub spec fn is_survival(figure: Figure) -> Bool { figure is :stayed_viable | :ended_viable }

spec fn position(entry: u32) -> Int { entry & 0xffff }

// What these households add to a figure.
spec fn contribution_of(
  world: World,
  first: Int,
  entries: [u32],
  policy: Policy,
  figure: Figure,
) -> Int {
  entries.sum(entry => world.contribution(policy, first + position(entry), figure))
}

// Whether all of the first `count` households survive under every policy, but for these.
spec fn are_all_at_risk(world: World, first: Int, count: Int, entries: [u32]) -> Bool {
  opaque

  (every entry in entries { position(entry) < count }) and every policy: Policy {
    every figure: Figure {
      if is_survival(figure) {
        world.total(policy, first + count, figure) - world.total(policy, first, figure)
          == count - entries.size + contribution_of(world, first, entries, policy, figure)
      }
    }
  }
}

spec fn starts_safe(world: World, household: Int) -> Bool {
  opaque

  every policy: Policy {
    every figure: Figure {
      if is_survival(figure) { world.contribution(policy, household, figure) == 1 }
    }
  }
}

proof fn is_safe_from_the_start(world: World, household: Int, herd: Int) {
  require safety.is_safe(world, household, 0, herd)
  require (world.district.herds.get(household) else 0) >= herd

  claim starts_safe(world, household)
}

proof fn skip_safe(world: World, first: Int, count: Int, end: Int, entries: [u32]) {
  require first >= 0, 0 <= count <= end, are_all_at_risk(world, first, count, entries)
  require every household in first + count..first + end { starts_safe(world, household) }
  decreases end - count

  claim are_all_at_risk(world, first, end, entries)

  if count < end {
    skip_safe(world, first, count, end - 1, entries)
    prove starts_safe(world, first + end - 1)
  }
}

proof fn add_at_risk(world: World, first: Int, entries: [u32], entry: u32) {
  require first >= 0, are_all_at_risk(world, first, position(entry), entries)

  claim are_all_at_risk(world, first, position(entry) + 1, entries + [entry])
}

proof fn order_is_ignored(world: World, first: Int, count: Int, entries: [u32], sorted: [u32]) {
  require are_all_at_risk(world, first, count, entries), is_permutation(sorted, entries)

  claim are_all_at_risk(world, first, count, sorted)
}

// Whether each lane has a herd that's safe at the end of the season.
spec fn is_safe_row<T: Lane>(row: Row<T>, world: World, first: Int, season: Int) -> Bool {
  opaque

  every k, herd in row { safety.is_safe(world, first + k, season + 1, herd.wide()) }
}

spec fn has_safe_rows<T: Lane>(safe: [Row<T>], world: World, first: Int, groups: Int) -> Bool {
  every group in 0..groups {
    every season in 0..world.future.size {
      safe.get(group * world.future.size + season) is some(row)
        and is_safe_row(row, world, first + group * width, season)
    }
  }
}

// For how many of the first households a season is bad.
pub spec fn bad_for(world: World, households: Int, season: Int) -> Int {
  range_list(0, households).count(household => world.is_bad(household, season))
}

pub spec fn are_bad_seasons(counts: [Size], world: World, households: Int) -> Bool {
  counts.size == world.future.size
    and every season, count in counts { count == bad_for(world, households, season) }
}

proof fn bad_lanes_add_up(mask: u64, world: World, first: Int, used: Int, season: Int) {
  require first >= 0, 0 <= used <= width
  require every k in 0..width {
    has_bit(mask, k) == (k < used and world.is_bad(first + k, season))
  }

  claim bad_for(world, first + used, season) == bad_for(world, first, season) + mask.count_ones()

  rows.ones_are_counted(mask, used)
  prove every end in 0..used + 1 {
    bad_for(world, first + end, season)
      == bad_for(world, first, season) + range_list(0, end).count(k => has_bit(mask, k))
  }
}

// Whether each lane has its household's herd, even a lane that isn't used.
pub spec fn Group.has_herds(self, world: World) -> Bool {
  every k in 0..width {
    @herds[k].wide() == (world.district.herds.get(@households[k]) else 0)
  }
}

pub spec fn Group.is_for(self, world: World) -> Bool {
  0 <= @size <= width
    and (every k in 0..width { has_bit(@used, k) == (k < @size) })
    and @has_herds(world)
    and @safe_herds.size == world.future.size
    and every k in 0..@size { @has_safe_lane(world, k) }
}

pub spec fn Group.has_safe_lane(self, world: World, k: Int) -> Bool {
  require 0 <= k < width

  every season, line in @safe_herds {
    safety.is_safe(world, @households[k], season + 1, line[k].wide())
  }
}

// What the group's households add to a figure.
pub spec fn Group.contribution(self, world: World, policy: Policy, figure: Figure) -> Int {
  range_list(0, @size.clamp(0, width))
    .sum(k => world.contribution(policy, @households.get(k) else 0, figure))
}

// What's still to be added to a figure, once this many households at risk have been followed.
pub spec fn Block.contribution_left(self, done: Int, policy: Policy, figure: Figure) -> Int {
  contribution_of(
    @world,
    @first,
    @at_risk[..(@at_risk.size - done).clamp(0, @at_risk.size)],
    policy,
    figure,
  )
}

pub proof fn Block.rest_are_safe(self, policy: Policy, figure: Figure) {
  require is_survival(figure)

  claim @world.total(policy, @first + @size, figure) - @world.total(policy, @first, figure)
    == @size - @count_at_risk() + @contribution_left(0, policy, figure)
  claim every done: Int {
    if done >= @count_at_risk() { @contribution_left(done, policy, figure) == 0 }
  }
}

proof fn Group.takes_contributions(
  self,
  world: World,
  first: Int,
  entries: [u32],
  start: Int,
  policy: Policy,
  figure: Figure,
) {
  require 0 <= @size <= width, 0 <= start, start + @size <= entries.size
  require every k in 0..@size { @households[k] == first + position(entries[start + k]) }

  claim contribution_of(world, first, entries[..start + @size], policy, figure)
    == contribution_of(world, first, entries[..start], policy, figure)
      + @contribution(world, policy, figure)
}
