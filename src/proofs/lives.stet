// Facts about a household's life, which the lanes' proofs share.
part of truth

pub proof fn World.seasons_are_in_order(self, earlier: Int, later: Int) {
  require 0 <= earlier < later

  about @start(earlier), @start(later)

  claim @start(earlier) + @months(earlier) <= @start(later)
}

pub proof fn World.months_add_up(self, seasons: Int) {
  require 0 <= seasons <= @future.size
  require every draw in @future { draw.season < @district.history.size }

  claim @start(seasons)
    == @future[..seasons].sum(draw => @district.history[draw.season].months.size)
}

pub proof fn World.season_starts(self, paid: [Int], household: Int, season: Int) {
  about @life_at(paid, household, season, 0)

  claim @life_at(paid, household, season, 0) == @life(paid, household, season)
}

pub proof fn World.month_passes(self, paid: [Int], household: Int, season: Int, month: Int) {
  require month >= 0

  claim @life_at(paid, household, season, month + 1)
    == @life_at(paid, household, season, month)
      .after_month(amount(paid, @start(season) + month), @conditions(household, season, month))
}

pub proof fn World.season_ends(self, paid: [Int], household: Int, season: Int) {
  require season >= 0

  claim @life(paid, household, season + 1)
    == @life_at(paid, household, season, @months(season)).after_ending(@ending(household, season))

  @months_agree(paid, household, season, @months(season))
}

proof fn World.months_agree(self, paid: [Int], household: Int, season: Int, month: Int) {
  require season >= 0, 0 <= month <= @months(season)
  decreases month

  spec before = @life(paid, household, season)
  spec (due, own_luck) = (@arriving(paid, season), @luck(household, season))
  claim @life_at(paid, household, season, month) == before.then(
    model.first_months(@rules(), before.means, @season(season), due, own_luck, month)
  )

  if month > 0 {
    @months_agree(paid, household, season, month - 1)
    @month_passes(paid, household, season, month - 1)
  }
}

pub proof fn World.restocking_only_adds(self, paid: [Int], household: Int, season: Int) {
  require season >= 0

  about @kept_herd(paid, household, season)

  claim @kept_herd(paid, household, season) <= @life(paid, household, season + 1).means.herd

  @season_ends(paid, household, season)
}

proof fn World.months_buy_nothing(self, paid: [Int], household: Int, season: Int, month: Int) {
  require month >= 0
  decreases month

  claim @life_at(paid, household, season, month).bought == @life(paid, household, season).bought

  if month > 0 { @months_buy_nothing(paid, household, season, month - 1) }
}

// No herd of the district is ever larger than this.
pub spec fn herd_limit(district: District) -> Int {
  claim every herd in district.herds { herd <= result }

  max(district.herding.largest_herd, district.herds.max() else 0)
}

pub spec fn World.herd_limit(self) -> Int { herd_limit(@district) }

pub proof fn World.life_is_bounded(self, paid: [Int], household: Int, season: Int, month: Int) {
  require season >= 0, 0 <= month <= @months(season)
  decreases (season, month)

  spec life = @life_at(paid, household, season, month)
  claim life.means.herd <= @herd_limit() and life.means.savings < 10_000_000
  claim life.born + life.bought <= @herd_limit() * season
  claim life.food <= @rules().living_cost * (@start(season) + month)

  if month > 0 {
    @life_is_bounded(paid, household, season, month - 1)
  } else if season > 0 {
    @life_is_bounded(paid, household, season - 1, @months(season - 1))
    @season_ends(paid, household, season - 1)
  }
}

pub proof fn no_more_than_all(paid: [Int], month: Int) {
  require month >= 0, every each_one in paid { each_one >= 0 }

  claim paid_before(paid, month) <= paid.sum()

  prove every end in 0..month + 1 { paid_before(paid, end) == paid[..min(end, paid.size)].sum() }
}

pub proof fn World.luck_comes_from(self, household: Int, season: Int, number: u32) {
  require 0 <= household <= 1 << 56, number == household % (1 << 32)

  spec key = luck.household_key(@draw(season).key, number)
  claim luck.is_from(@luck(household, season), key)
  claim @offset(household, season) == luck.pasture_offset(key, @rules().local_spread)
}

pub spec fn World.risk_before(self, household: Int, season: Int, month: Int) -> Int {
  require 0 <= month <= @months(season)

  @season(season).months[..month]
    .sum(each_one => model.exact_risk(@rules(), each_one, @offset(household, season)))
}

pub proof fn World.risks_make_it_bad(self, household: Int, season: Int) {
  claim @is_bad(household, season)
    == (@risk_before(household, season, @months(season))
      >= @rules().bad_season_percent * @rules().hunger_line)
}

pub proof fn World.offset_is_within_spread(self, household: Int, season: Int) {
  about @offset(household, season)

  claim -@rules().local_spread <= @offset(household, season) <= @rules().local_spread
}
