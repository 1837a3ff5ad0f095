// Prices each contract on the past seasons, and scales its cover so that all cost the same.
part proofs/pricing

import ./books { Total }
import ./contracts { Contract, DeadlineMonths, DelayMonths, Loading }
import ./cover { Cover }
import ./history { History, Season }
import ./units { Animals, Price, max_animals }

// A fraction of a shilling is a whole number, out of this many. It's more than the square of any
// household's shares, so it can tell apart any two rates that would round differently.
pub const shilling = 1 << 40

pub type Fraction = Int where 0 <= it < shilling

// What one share is paid for one past season.
pub data Award { amount: Size, fraction: Fraction = 0, arrival_month: Size }

// What a household with this many shares is awarded.
pub spec fn Award.worth(self, shares: Animals) -> Int {
  opaque

  claim result >= 0
  claim if shares == 0 { result == 0 }
  claim if shares == 1 { result == @amount }

  shares * @amount + shares * @fraction / shilling
}

pub inline fn Award.for_shares(self, shares: Animals) -> Size {
  claim result == @worth(shares)

  shares * @amount + shares * @fraction / shilling
}

// The fewest shares for which the award is something, or more than any household has.
pub inline fn Award.least_shares(self) -> Int {
  claim 1 <= result <= max_animals + 1
  claim every shares: Animals { (@worth(shares) > 0) == (shares >= result) }

  if @amount > 0 { return 1 }
  if @fraction == 0 { return max_animals + 1 }
  min(shilling.ceil_div(@fraction), max_animals + 1)
}

// Who is covered, and what that comes to over the past seasons.
pub data Coverage {
  households: Size = 0,      // These have at least one share.
  animals: Size? = none,     // Only a contract that pays by the animal has these.
  cost: Size = 0,            // This is for the whole district and one season, with the loading.
  largest_payout: Size = 0,  // This is for one household and one season.
}

// As much of a contract as the district's budget buys.
pub data Policy {
  name: Text,
  premium: Int,         // This is for one animal and one season.
  awards: List<Award>,  // There's one for each past season.
  cover: Cover = Cover {},
  coverage: Coverage = Coverage {},
}

// What a household that starts with this herd is awarded over the past seasons.
pub spec fn Policy.to_one(self, herd: Animals) -> Int {
  @awards.sum(award => award.worth(@cover.shares(herd)))
}

pub spec fn Policy.to_all(self, herds: [Animals]) -> Int { herds.sum(herd => @to_one(herd)) }

pub fn Policy.past_awards(self, herds: [Animals]) -> Total {
  claim result == @to_all(herds)

  if @cover.max_insured is none {
    covered = herds.count(herd => @cover.shares(herd) > 0)
    return @awards.sum(award => i128(award.amount)) * covered
  }

  herds.sum(herd => @awards.sum(award => i128(award.for_shares(@cover.shares(herd)))))
}

// The budget of one household over the past seasons, less the loading.
spec fn pool_for(contract: Contract, history: History, budget: Price) -> Int {
  budget * history.size * 100 / (100 + contract.loading)
}

// What the rules say that a household with this herd is awarded for a season.
pub spec fn due_award(
  contract: Contract,
  history: History,
  herds: [Animals],
  budget: Price,
  herd: Animals,
  season: Season,
) -> Int {
  cover = contract.cover()
  whole = herds.sum(other => cover.shares(other)) * history.sum(past => contract.payout(past))
  if whole <= 0 { return 0 }

  pool_for(contract, history, budget) * herds.size * contract.payout(season) * cover.shares(herd)
    / whole
}

// The same, for all households over the past seasons.
pub spec fn all_due(contract: Contract, history: History, herds: [Animals], budget: Price) -> Int {
  herds.sum(
    herd => history.sum(season => due_award(contract, history, herds, budget, herd, season))
  )
}

pub fn price(contract: Contract, history: History, herds: [Animals], budget: Price) -> Policy {
  spec cover = contract.cover()
  claim result.name == contract.name
    and result.cover == cover
    and result.awards.size == history.size
  claim every at, season in history {
    result.awards[at].arrival_month == contract.arrival_month(season)
  }

  // A household's award follows its shares and the contract's payouts, and nothing else in the
  // history.
  claim every at, season in history {
    every herd in herds {
      result.awards[at].worth(cover.shares(herd))
        == due_award(contract, history, herds, budget, herd, season)
    }
  }

  claim result.to_all(herds) == all_due(contract, history, herds, budget)
  claim result.has_coverage(result.coverage, herds, contract.loading)

  // The awards and their loading never cost more than the district's budget. If the contract pays
  // at all, they'd cost more with a shilling added to each award and to each household's pool.
  spec total_payouts = history.sum(season => contract.payout(season))
  spec covered = result.coverage.households
  claim result.coverage.cost <= budget * herds.size
  claim if total_payouts > 0 and covered > 0 {
    (result.to_all(herds) + covered * history.size + herds.size) * (100 + contract.loading)
      > budget * herds.size * 100 * history.size
  }

  // Where all have one share, it takes just a shilling in each season.
  claim if total_payouts > 0 and herds.size > 0 and cover.is_even() {
    (result.awards.sum(award => award.amount) + history.size) * (100 + contract.loading)
      > budget * 100 * history.size
  }

  claim if total_payouts == 0 or covered == 0 { result.coverage.cost == 0 }

  // The premium is the cost of an insured animal, or else the mean payout with its loading. Both
  // are rounded up.
  claim match result.coverage.animals {
    some(0) => result.premium == 0
    some(animals) =>
      (result.premium - 1) * animals < result.coverage.cost <= result.premium * animals
    none => (result.premium - 1) * 100 * history.size
      < total_payouts * (100 + contract.loading)
      <= result.premium * 100 * history.size
  }

  var policy = Policy {
    name: contract.name,
    premium: 0,
    awards: share_out(contract, history, herds, budget),
    cover: contract.cover(),
  }

  proof spends_the_budget(contract, history, herds, budget, policy)
  policy.coverage = policy.find_coverage(herds, contract.loading)
  policy.premium = match policy.coverage.animals {
    some(0) => 0
    some(animals) => policy.coverage.cost.ceil_div(animals)
    none => (history.sum(season => contract.payout(season)) * (100 + contract.loading)).ceil_div(
      100 * history.size
    )
  }

  policy
}

// A season that pays nothing for an animal awards nothing, and one that pays more never awards
// less.
pub proof fn awards_follow_payouts(
  contract: Contract,
  history: History,
  herds: [Animals],
  budget: Price,
  herd: Animals,
  a: Season,
  b: Season,
) {
  spec award = due_award(contract, history, herds, budget, herd, a)
  claim if contract.payout(a) == 0 { award == 0 }
  claim if contract.payout(a) <= contract.payout(b) {
    award <= due_award(contract, history, herds, budget, herd, b)
  }
}

// A contract's delay never changes what it awards a household for a season.
pub proof fn delay_changes_no_award(
  contract: Contract,
  delay_months: DelayMonths,
  history: History,
  herds: [Animals],
  budget: Price,
  at: Size,
  herd: Animals,
) {
  require at < history.size, herds.has(herd)

  spec delayed = Contract { ..contract, delay_months }
  claim if price(contract, history, herds, budget) returns policy {
    if price(delayed, history, herds, budget) returns other {
      other.awards[at].worth(other.cover.shares(herd))
        == policy.awards[at].worth(policy.cover.shares(herd))
    }
  }

  prove history.sum(season => delayed.payout(season))
    == history.sum(season => contract.payout(season))
}

// A deadline never changes what a contract awards, its cost or its premium, and never makes a
// payout arrive later than it would without one.
pub proof fn deadline_only_hurries(
  contract: Contract,
  deadline_months: DeadlineMonths,
  history: History,
  herds: [Animals],
  budget: Price,
) {
  require contract.deadline_months is none

  spec hurried = Contract { ..contract, deadline_months }
  claim if price(contract, history, herds, budget) returns policy {
    if price(hurried, history, herds, budget) returns other {
      other.coverage.cost == policy.coverage.cost
        and other.premium == policy.premium
        and every at, award in policy.awards {
          other.awards[at].arrival_month <= award.arrival_month and every herd in herds {
            other.awards[at].worth(other.cover.shares(herd))
              == award.worth(policy.cover.shares(herd))
          }
        }
    }
  }

  prove history.sum(season => hurried.payout(season))
    == history.sum(season => contract.payout(season))
  prove all_due(hurried, history, herds, budget) == all_due(contract, history, herds, budget)
  prove hurried.cover() == contract.cover()
  if price(contract, history, herds, budget) returns policy {
    if price(hurried, history, herds, budget) returns other {
      prove other.coverage.cost == policy.coverage.cost
      prove other.coverage.animals == policy.coverage.animals
      prove other.premium == policy.premium
    }
  }
}

// Divides the district's pool among the past seasons and the shares. The odd shillings are left
// over, since giving them out would pay different amounts for the same index and shares.
fn share_out(contract: Contract, history: History, herds: [Animals], budget: Price) -> List<Award> {
  claim result.size == history.size
    and every at, season in history { result[at].arrival_month == contract.arrival_month(season) }

  claim every at, season in history {
    every herd in herds {
      result[at].worth(contract.cover().shares(herd))
        == due_award(contract, history, herds, budget, herd, season)
    }
  }

  cover = contract.cover()
  pool = budget * history.size * 100 / (100 + contract.loading)
  payouts = history.map(season => contract.payout(season))
  whole = i128(herds.sum(herd => cover.shares(herd))) * payouts.sum()
  holdings = shares_above_one(cover, herds)
  List.filled_by(history.size, at => {
    money = i128(pool) * herds.size * payouts[at]
    Award.of(money, whole, holdings, contract.arrival_month(history[at]))
  })
}

// Each number of shares that some household has, if it's more than one.
fn shares_above_one(cover: Cover, herds: [Animals]) -> List<Animals> {
  claim every herd in herds { cover.shares(herd) <= 1 or result.has(cover.shares(herd)) }
  claim every shares in result { shares > 1 }

  Set.of(herds.filter(herd => cover.shares(herd) > 1).map(herd => cover.shares(herd))).keys()
}

// An award of `money / whole` for each share. Its fraction is the least that gives each of these
// holdings all that it's due, and that never gives any a shilling more. So the lanes can pay a
// household exactly, with no division.
fn Award.of(money: Total, whole: Total, holdings: [Animals], arrival_month: Size) -> Award {
  require every shares in holdings { shares > 1 }

  claim result.arrival_month == arrival_month
  claim every shares: Animals {
    if shares <= 1 or holdings.has(shares) {
      result.worth(shares) == if whole == 0 { 0 } else { money * shares / whole }
    }
  }

  if money == 0 or whole == 0 { return Award { amount: 0, arrival_month } }

  (amount, rest) = (Size(money / whole), money % whole)
  var fraction: Fraction = 0
  for done, shares in holdings {
    invariant is_close(fraction, rest, whole)
    invariant every at in 0..done {
      rest * holdings[at] / whole * shilling <= holdings[at] * fraction
    }

    proof least_fraction_is_close(rest, whole, shares)
    odd_shillings = Int(rest * shares / whole)
    fraction = max(fraction, (odd_shillings * shilling).ceil_div(shares))
  }

  prove every shares: Animals {
    if shares <= 1 or holdings.has(shares) {
      shares * amount + shares * fraction / shilling == money * shares / whole
    }
  }

  Award { amount, fraction, arrival_month }
}

// Whether these are the policy's figures in the report's table of cover.
pub spec fn Policy.has_coverage(self, found: Coverage, herds: [Animals], loading: Int) -> Bool {
  seasons = 100 * @awards.size
  found.households == herds.count(herd => @cover.shares(herd) > 0)
    and (found.animals is none) == (@cover.max_insured is none)
    and (found.animals is none or found.animals == herds.sum(herd => @cover.shares(herd)))
    and (found.cost - 1) * seasons < @to_all(herds) * (100 + loading) <= found.cost * seasons
    and @is_largest(found.largest_payout, herds)
}

spec fn Policy.is_largest(self, payout: Int, herds: [Animals]) -> Bool {
  (every award in @awards {
    every herd in herds { award.worth(@cover.shares(herd)) <= payout }
  })
    and (payout == 0 or any award in @awards {
      any herd in herds { award.worth(@cover.shares(herd)) == payout }
    })
}

fn Policy.find_coverage(self, herds: [Animals], loading: Loading) -> Coverage {
  require @awards.size > 0

  claim @has_coverage(result, herds, loading)

  (most_shares, seasons) = (@cover.most_shares(herds), 100 * @awards.size)
  Coverage {
    households: herds.count(herd => @cover.shares(herd) > 0),
    animals: if @cover.max_insured is none {
      none
    } else {
      Size(herds.sum(herd => @cover.shares(herd)))
    },
    cost: Size((@past_awards(herds) * (100 + loading) + seasons - 1) / seasons),
    largest_payout: @awards.map(award => award.for_shares(most_shares)).max() else 0,
  }
}

pub const uninsured_name = "no insurance"

// The policy that the others are measured against.
pub fn no_insurance(history: History) -> Policy {
  claim result.awards.size == history.size
    and every award in result.awards { award.amount == 0 and award.fraction == 0 }

  awards = List.filled(history.size, Award { amount: 0, arrival_month: 0 })
  Policy { name: uninsured_name, premium: 0, awards }
}
