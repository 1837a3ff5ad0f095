// Why a herd that stays below `largest_herd` lives just as it would with a higher one.
part of truth

spec fn World.has_higher_limit(self, world: World) -> Bool {
  has_higher_limit(@district, world.district) and @future == world.future
}

proof fn World.seasons_are_alike(self, other: World, household: Int, season: Int) {
  require other.has_higher_limit(self)
  decreases max(season, 0)

  claim other.start(season) == @start(season) and other.season(season) == @season(season)
  claim other.luck(household, season) == @luck(household, season)
  claim other.is_bad(household, season) == @is_bad(household, season)

  if season > 0 { @seasons_are_alike(other, household, season - 1) }
}

proof fn World.lives_are_alike(
  self,
  other: World,
  paid: [Int],
  household: Int,
  season: Int,
  month: Int,
) {
  require other.has_higher_limit(self), season >= 0, 0 <= month <= @months(season)
  require @is_below_limit(paid, household, season)
  decreases (season, month)

  claim other.life_at(paid, household, season, month) == @life_at(paid, household, season, month)

  if month > 0 {
    @lives_are_alike(other, paid, household, season, month - 1)
    prove other.conditions(household, season, month - 1)
      == @conditions(household, season, month - 1)
  } else if season > 0 {
    last = season - 1
    @lives_are_alike(other, paid, household, last, @months(last))
    @seasons_are_alike(other, household, last)
    @season_ends(paid, household, last)
    other.season_ends(paid, household, last)
    endings_are_alike(
      @life_at(paid, household, last, @months(last)).means,
      @ending(household, last),
      other.rules().largest_herd,
    )
  }
}

proof fn endings_are_alike(means: Means, end: Ending, largest_herd: Animals) {
  require means.after_ending(end).herd < end.largest_herd <= largest_herd

  spec other = Ending { ..end, largest_herd }
  claim means.born(other) == means.born(end)
    and means.after_ending(other) == means.after_ending(end)
}

proof fn World.contributions_are_alike(self, other: World, policy: Policy, household: Int) {
  spec (paid, end) = (@paid(policy, household), @future.size)

  require other.has_higher_limit(self), @is_below_limit(paid, household, end)

  claim every figure: Figure {
    other.contribution(policy, household, figure) == @contribution(policy, household, figure)
  }

  prove other.paid(policy, household) == paid
  @lives_are_alike(other, paid, household, end, 0)
  prove every season in 0..end {
    other.is_bad(household, season) == @is_bad(household, season)
      and other.stays_in(paid, household, season) == @stays_in(paid, household, season)
  } by {
    @seasons_are_alike(other, household, season)
    @lives_are_alike(other, paid, household, season, 0)
    @lives_are_alike(other, paid, household, season + 1, 0)
    @buying_is_not_staying(paid, household, season)
    other.buying_is_not_staying(paid, household, season)
  }
}

proof fn World.totals_are_alike(self, other: World, policy: Policy, households: Int) {
  require other.has_higher_limit(self), @is_limit_unreached(policy)
  require 0 <= households <= @district.herds.size
  decreases households

  claim every figure: Figure {
    other.total(policy, households, figure) == @total(policy, households, figure)
  }

  if households > 0 {
    @totals_are_alike(other, policy, households - 1)
    @contributions_are_alike(other, policy, households - 1)
  }
}
