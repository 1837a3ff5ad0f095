// What the report's numbers mean. Like model.stet, this is only for claims.
part proofs/awards, proofs/limits, proofs/lives

import ./futures { Draw }
import ./herding { Herding }
import ./history { Month, Season }
import ./luck { Luck, Offset }
import ./model { Conditions, Ending, Life, Means }
import ./outcomes { Outcome }
import ./plain { District }
import ./pricing { Award, Policy }
import ./units { Animals }

// A district's households in one future. It has no policy, so all policies meet the same seasons
// and the same luck.
pub spec data World { district: District, future: List<Draw> }

pub spec fn World.rules(self) -> Herding { @district.herding }

pub spec fn World.draw(self, season: Int) -> Draw {
  @future.get(season) else Draw { season: 0, key: 0 }
}

pub spec fn World.season(self, season: Int) -> Season {
  @district.history.get(@draw(season).season) else @district.history[0]
}

pub spec fn World.months(self, season: Int) -> Int { @season(season).months.size }

// The number of months before a season.
pub spec fn World.start(self, season: Int) -> Int {
  claim result >= 0

  if season <= 0 { 0 } else { @start(season - 1) + @months(season - 1) }
}

pub spec fn World.luck(self, household: Int, season: Int) -> Luck {
  opaque

  luck.draw(@draw(season).key, Size.of(household) else 0, @rules().local_spread)
}

pub spec fn World.is_bad(self, household: Int, season: Int) -> Bool {
  opaque

  model.is_bad(@rules(), @season(season), @luck(household, season).pasture_offset)
}

// The part of a future's payouts, month by month, that arrives in one season.
pub spec fn World.arriving(self, paid: [Int], season: Int) -> [Int] {
  paid[min(@start(season), paid.size)..min(@start(season) + @months(season), paid.size)]
}

// A household's life through the first seasons. `paid` has the payout money for each month.
pub spec fn World.life(self, paid: [Int], household: Int, seasons: Int) -> Life {
  opaque

  if seasons <= 0 {
    return Life { means: Means { herd: @district.herds.get(household) else 0 } }
  }

  last = seasons - 1
  before = @life(paid, household, last)
  before.then(
    model.whole_season(
      @rules(),
      before.means,
      @season(last),
      @arriving(paid, last),
      @luck(household, last),
    )
  )
}

pub spec fn World.month(self, season: Int, month: Int) -> Month {
  @season(season).months.get(month) else @season(season).months[0]
}

pub spec fn World.offset(self, household: Int, season: Int) -> Offset {
  @luck(household, season).pasture_offset
}

pub spec fn World.conditions(self, household: Int, season: Int, month: Int) -> Conditions {
  opaque

  roll = @luck(household, season).death_rolls.get(month) else 0
  model.conditions(@rules(), @month(season, month), @offset(household, season), roll)
}

pub spec fn World.ending(self, household: Int, season: Int) -> Ending {
  model.ending(@rules(), @is_bad(household, season), @luck(household, season).birth_roll)
}

pub spec fn amount(paid: [Int], month: Int) -> Int { max(paid.get(month) else 0, 0) }

pub spec fn paid_before(paid: [Int], month: Int) -> Int {
  range_list(0, month).sum(earlier => amount(paid, earlier))
}

// The same life, up to the start of a month. The month after a season's last is before its births.
pub spec fn World.life_at(self, paid: [Int], household: Int, season: Int, month: Int) -> Life {
  opaque

  if month <= 0 { return @life(paid, household, season) }

  last = month - 1
  @life_at(paid, household, season, last)
    .after_month(amount(paid, @start(season) + last), @conditions(household, season, last))
}

pub spec fn World.is_viable(self, paid: [Int], household: Int, seasons: Int) -> Bool {
  @life(paid, household, seasons).means.herd >= @rules().viable_herd
}

// The herd at a season's end, after the births and before restocking.
pub spec fn World.kept_herd(self, paid: [Int], household: Int, season: Int) -> Int {
  opaque

  @life_at(paid, household, season, @months(season)).means.grown(@ending(household, season))
}

pub spec fn World.stays_in(self, paid: [Int], household: Int, season: Int) -> Bool {
  @kept_herd(paid, household, season) >= @rules().viable_herd
}

// Whether the herd is large enough at the end of each of the first seasons, before restocking.
pub spec fn World.has_stayed(self, paid: [Int], household: Int, seasons: Int) -> Bool {
  every season in 0..seasons { @stays_in(paid, household, season) }
}

// Buying animals never makes a herd large enough for that season. It has stayed in a season just if
// it's viable without those that the books show as bought in it.
pub proof fn World.buying_is_not_staying(self, paid: [Int], household: Int, season: Int) {
  require season >= 0

  spec (before, after) = (@life(paid, household, season), @life(paid, household, season + 1))
  claim @stays_in(paid, household, season)
    == (after.means.herd - (after.bought - before.bought) >= @rules().viable_herd)

  @season_ends(paid, household, season)
  @months_buy_nothing(paid, household, season, @months(season))
}

pub spec fn World.award(self, policy: Policy, season: Int) -> Award {
  policy.awards.get(@draw(season).season) else Award { amount: 0, arrival_month: 0 }
}

// A household's shares come from the herd that it started with, and from nothing that happens
// later.
pub spec fn World.shares_held(self, policy: Policy, household: Int) -> Animals {
  policy.cover.shares(@district.herds.get(household) else 0)
}

pub spec fn World.own_award(self, policy: Policy, household: Int, season: Int) -> Int {
  @award(policy, season).worth(@shares_held(policy, household))
}

pub spec fn World.is_unpaid(self, policy: Policy, household: Int, season: Int) -> Bool {
  @own_award(policy, household, season) == 0
}

pub spec fn World.is_late(self, policy: Policy, household: Int, season: Int) -> Bool {
  @own_award(policy, household, season) > 0
    and @award(policy, season).arrival_month >= @months(season)
}

// The money that a policy brings to a household at the start of each month.
pub spec fn World.paid(self, policy: Policy, household: Int) -> [Int] {
  opaque

  futures.due_by_month(policy, @shares_held(policy, household), @district.history, @future)
}

// All that the future's seasons earn a household, whenever it's due.
pub spec fn World.awarded(self, policy: Policy, household: Int) -> Int {
  range_list(0, @future.size).sum(season => @own_award(policy, household, season))
}

// The month of the future at whose start a season's award is due.
pub spec fn World.due(self, policy: Policy, season: Int) -> Int {
  @start(season) + @award(policy, season).arrival_month
}

// The part of a household's awards that's due only after the future's last month.
pub spec fn World.on_the_way(self, policy: Policy, household: Int) -> Int {
  range_list(0, @future.size).sum(season => {
    if @due(policy, season) >= @start(@future.size) {
      @own_award(policy, household, season)
    } else {
      0
    }
  })
}

// Every shilling that a household is awarded is either received or still on its way.
pub proof fn World.awards_balance(self, policy: Policy, household: Int) {
  require every draw in @future { draw.season < @district.history.size }

  claim @awarded(policy, household)
    == @contribution(policy, household, :payouts) + @on_the_way(policy, household)

  @books_balance(@paid(policy, household), household, @future.size, 0)
  @paid_or_still_due(policy, household, @start(@future.size))
}

// A household with no shares lives exactly as it does with no insurance, month by month.
pub proof fn World.no_shares_is_no_insurance(self, policy: Policy, household: Int) {
  require @shares_held(policy, household) == 0

  spec uninsured = pricing.no_insurance(@district.history)
  claim @paid(policy, household) == @paid(uninsured, household)
  claim every figure: Figure {
    @contribution(policy, household, figure) == @contribution(uninsured, household, figure)
  }

  prove every season: Int {
    @own_award(policy, household, season) == 0 and @own_award(uninsured, household, season) == 0
  }

  futures.nothing_is_due(policy, 0, @district.history, @future)
  futures.nothing_is_due(uninsured, 1, @district.history, @future)
}

// A household's payouts depend on the seasons and on the shares that it started with. So no herd's
// fate can change them: not its luck, nor the rates by which herds behave, nor any other household.
pub proof fn World.herds_change_no_payout(
  self,
  other: World,
  policy: Policy,
  household: Int,
  twin: Int,
) {
  require other.district.history == @district.history
  require other.future.map(draw => draw.season) == @future.map(draw => draw.season)
  require other.shares_held(policy, twin) == @shares_held(policy, household)

  claim other.paid(policy, twin) == @paid(policy, household)

  futures.luck_changes_no_payout(
    policy,
    @shares_held(policy, household),
    @district.history,
    @future,
    other.future,
  )
}

// A payout changes nothing until it arrives. Two families that have been paid alike so far have
// lived alike, whatever is still to come.
pub proof fn World.only_past_payouts_count(
  self,
  paid: [Int],
  other: [Int],
  household: Int,
  season: Int,
  month: Int,
) {
  require season >= 0, 0 <= month <= @months(season)
  require are_alike(paid, other, @start(season) + month)
  decreases (season, month)

  claim @life_at(paid, household, season, month) == @life_at(other, household, season, month)

  if month > 0 {
    @only_past_payouts_count(paid, other, household, season, month - 1)
  } else if season > 0 {
    @only_past_payouts_count(paid, other, household, season - 1, @months(season - 1))
    @season_ends(paid, household, season - 1)
    @season_ends(other, household, season - 1)
  }
}

pub spec fn are_alike(paid: [Int], other: [Int], months: Int) -> Bool {
  every month in 0..months { amount(paid, month) == amount(other, month) }
}

// Whether the herd is below `largest_herd` at the end of each of the first seasons.
pub spec fn World.is_below_limit(self, paid: [Int], household: Int, seasons: Int) -> Bool {
  every done in 1..seasons + 1 {
    @life(paid, household, done).means.herd < @rules().largest_herd
  }
}

pub spec fn World.is_limit_unreached(self, policy: Policy) -> Bool {
  every household in 0..@district.herds.size {
    @is_below_limit(@paid(policy, household), household, @future.size)
  }
}

// Whether the other district is this one, but perhaps with a higher `largest_herd`.
pub spec fn has_higher_limit(other: District, district: District) -> Bool {
  other.history == district.history
    and other.herds == district.herds
    and other.herding.largest_herd >= district.herding.largest_herd
    and other.herding == Herding { ..district.herding, largest_herd: other.herding.largest_herd }
}

// A `largest_herd` that no herd reaches changes no number: any higher one gives the same.
pub proof fn World.unreached_limit_changes_nothing(self, other: World, policy: Policy) {
  require has_higher_limit(other.district, @district), other.future == @future
  require @is_limit_unreached(policy)

  claim every figure: Figure {
    other.total(policy, @district.herds.size, figure)
      == @total(policy, @district.herds.size, figure)
  }

  @totals_are_alike(other, policy, @district.herds.size)
}

// At the end of every month, a household's animals and shillings reconcile, it has had just the
// payouts that were due by then, and its feed has cost no more than those.
pub proof fn World.books_balance(self, paid: [Int], household: Int, season: Int, month: Int) {
  require season >= 0, 0 <= month <= @months(season)
  decreases (season, month)

  spec life = @life_at(paid, household, season, month)
  claim life.balances(@district.herds.get(household) else 0)
  claim life.payouts == paid_before(paid, @start(season) + month)

  if month > 0 {
    @books_balance(paid, household, season, month - 1)
  } else if season > 0 {
    @books_balance(paid, household, season - 1, @months(season - 1))
    @season_ends(paid, household, season - 1)
  }
}

// Each number of an outcome.
pub spec type Figure =
  | herds
  | stayed_viable
  | ended_viable
  | bad_seasons
  | bad_unpaid
  | bad_paid_late
  | opening_herd
  | opening_fund
  | opening_savings
  | closing_herd
  | closing_fund
  | closing_savings
  | born
  | bought
  | died
  | sold
  | payouts
  | sales
  | feed
  | food
  | restocking

pub spec fn is_count(figure: Figure) -> Bool {
  figure is :herds | :stayed_viable | :ended_viable | :bad_seasons | :bad_unpaid | :bad_paid_late
}

// What one household adds to a figure.
pub spec fn World.contribution(self, policy: Policy, household: Int, figure: Figure) -> Int {
  opaque

  (paid, end) = (@paid(policy, household), @future.size)
  (seasons, life) = (range_list(0, end), @life(paid, household, end))
  match figure {
    :herds => 1
    :stayed_viable => Int(@has_stayed(paid, household, end))
    :ended_viable => Int(@is_viable(paid, household, end))
    :bad_seasons => seasons.count(at => @is_bad(household, at))
    :bad_unpaid => seasons.count(at => @is_bad(household, at) and @is_unpaid(policy, household, at))
    :bad_paid_late =>
      seasons.count(at => @is_bad(household, at) and @is_late(policy, household, at))
    :opening_herd => @district.herds.get(household) else 0
    :opening_fund | :opening_savings => 0
    :closing_herd => life.means.herd
    :closing_fund => life.means.fund
    :closing_savings => life.means.savings
    :born => life.born
    :bought => life.bought
    :died => life.died
    :sold => life.sold
    :payouts => life.payouts
    :sales => life.sales
    :feed => life.feed
    :food => life.food
    :restocking => life.restocking
  }
}

// A figure, summed over the first households.
pub spec fn World.total(self, policy: Policy, households: Int, figure: Figure) -> Int {
  range_list(0, households).sum(household => @contribution(policy, household, figure))
}

// Whether an outcome has the counts and the books of the first households.
pub spec fn World.adds_up_to(self, outcome: Outcome, policy: Policy, households: Int) -> Bool {
  (outcome.books is not none) == (households > 0) and every figure: Figure {
    figure_of(outcome, figure) == @total(policy, households, figure)
  }
}

// An outcome that has no books has 0 for their figures.
pub spec fn figure_of(outcome: Outcome, figure: Figure) -> Int {
  opaque

  match figure {
    :herds => outcome.herds
    :stayed_viable => outcome.stayed_viable
    :ended_viable => outcome.ended_viable
    :bad_seasons => outcome.bad_seasons
    :bad_unpaid => outcome.bad_unpaid
    :bad_paid_late => outcome.bad_paid_late
    :opening_herd => outcome.books?.opening_herd else 0
    :opening_fund => outcome.books?.opening_fund else 0
    :opening_savings => outcome.books?.opening_savings else 0
    :closing_herd => outcome.books?.closing_herd else 0
    :closing_fund => outcome.books?.closing_fund else 0
    :closing_savings => outcome.books?.closing_savings else 0
    :born => outcome.books?.born else 0
    :bought => outcome.books?.bought else 0
    :died => outcome.books?.died else 0
    :sold => outcome.books?.sold else 0
    :payouts => outcome.books?.payouts else 0
    :sales => outcome.books?.sales else 0
    :feed => outcome.books?.feed else 0
    :food => outcome.books?.food else 0
    :restocking => outcome.books?.restocking else 0
  }
}

// Whether an outcome has the policy's counts, and if they're wanted, its books.
pub spec fn World.is_right(self, policy: Policy, outcome: Outcome, with_books: Bool) -> Bool {
  (outcome.books is not none) == (with_books and @district.herds.size > 0)
    and every figure: Figure {
      if with_books or is_count(figure) {
        figure_of(outcome, figure) == @total(policy, @district.herds.size, figure)
      }
    }
}

pub spec fn World.are_right(self, policies: [Policy], found: [Outcome], with_books: Bool) -> Bool {
  found.size == policies.size
    and every at, outcome in found { @is_right(policies[at], outcome, with_books) }
}

// So any two versions that are right give exactly the same outcomes.
pub proof fn World.only_one_is_right(
  self,
  policies: [Policy],
  a: [Outcome],
  b: [Outcome],
  with_books: Bool,
) {
  require @are_right(policies, a, with_books), @are_right(policies, b, with_books)

  claim a == b
}
