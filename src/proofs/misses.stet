// Why counting a season at a time gives the model's counts.
part of misses

pub spec fn Misses.are_for(self, world: World, policy: Policy) -> Bool {
  households = world.district.herds.size
  @bad == world.total(policy, households, :bad_seasons)
    and @unpaid == world.total(policy, households, :bad_unpaid)
    and @late == world.total(policy, households, :bad_paid_late)
}

spec fn Misses.are_before(self, world: World, policy: Policy, seasons: Int) -> Bool {
  households = world.district.herds.size
  @bad == by_season(world, policy, seasons, households, :bad_seasons)
    and @unpaid == by_season(world, policy, seasons, households, :bad_unpaid)
    and @late == by_season(world, policy, seasons, households, :bad_paid_late)
}

// Whether a figure counts this season for this household.
spec fn counts(world: World, policy: Policy, household: Int, season: Int, figure: Figure) -> Bool {
  opaque

  world.is_bad(household, season) and match figure {
    :bad_unpaid => world.is_unpaid(policy, household, season)
    :bad_paid_late => world.is_late(policy, household, season)
    else => true
  }
}

spec fn in_season(
  world: World,
  policy: Policy,
  season: Int,
  households: Int,
  figure: Figure,
) -> Int {
  range_list(0, households).count(household => counts(world, policy, household, season, figure))
}

spec fn by_season(
  world: World,
  policy: Policy,
  seasons: Int,
  households: Int,
  figure: Figure,
) -> Int {
  range_list(0, seasons).sum(season => in_season(world, policy, season, households, figure))
}

// Adding up bad seasons a season at a time gives the same as a household at a time.
proof fn seasons_add_up(world: World, policy: Policy, households: Int, figure: Figure) {
  require households >= 0, figure is :bad_seasons | :bad_unpaid | :bad_paid_late
  decreases households

  claim world.total(policy, households, figure)
    == by_season(world, policy, world.future.size, households, figure)

  if households > 0 {
    last = households - 1
    seasons_add_up(world, policy, last, figure)
    prove every end in 0..world.future.size + 1 {
      by_season(world, policy, end, households, figure)
        == by_season(world, policy, end, last, figure)
          + range_list(0, end).count(at => counts(world, policy, last, at, figure))
    }

    prove world.contribution(policy, last, figure) == range_list(0, world.future.size)
        .count(at => counts(world, policy, last, at, figure)) by {
      cases figure
    }
  }
}

// The starting herds of those of the first households for which a season is bad.
spec fn affected_among(world: World, households: Int, season: Int) -> [Animals] {
  if households <= 0 { return [] }

  last = households - 1
  before = affected_among(world, last, season)
  if world.is_bad(last, season) { before + [world.district.herds.get(last) else 0] } else { before }
}

proof fn none_are_affected(world: World, first: Int, end: Int, season: Int) {
  require 0 <= first <= end, every household in first..end { not world.is_bad(household, season) }
  decreases end - first

  claim affected_among(world, end, season) == affected_among(world, first, season)

  if first < end { none_are_affected(world, first, end - 1, season) }
}

// How many of the first households have an award for a season that's bad for them.
spec fn paid_for(world: World, policy: Policy, households: Int, season: Int) -> Int {
  least = world.award(policy, season).least_shares()
  affected_among(world, households, season).count(herd => policy.cover.shares(herd) >= least)
}

proof fn season_splits(world: World, policy: Policy, households: Int, season: Int) {
  require households >= 0
  decreases households

  spec award = world.award(policy, season)
  spec (bad, paid) =
    (bad_for(world, households, season), paid_for(world, policy, households, season))
  claim 0 <= paid <= bad
  claim if award.amount == 0 and award.fraction == 0 { paid == 0 }
  claim if policy.cover.is_even() {
    paid == if award.amount > 0 { bad } else { 0 }
  }

  claim in_season(world, policy, season, households, :bad_seasons) == bad
  claim in_season(world, policy, season, households, :bad_unpaid) == bad - paid
  claim in_season(world, policy, season, households, :bad_paid_late)
    == if award.arrival_month >= world.months(season) { paid } else { 0 }

  if households > 0 { season_splits(world, policy, households - 1, season) }
}
