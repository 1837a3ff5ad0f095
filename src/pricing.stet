// Prices each contract on the past seasons, and scales its cover so that all cost the same.
import ./books { Total }
import ./contracts { Contract, DelayMonths }
import ./cover { Cover }
import ./history { History }
import ./units { Animals, Price, Shillings }

// A fraction of a shilling is a whole number, out of this many. It's more than the square of any
// household's shares, so it can tell apart any two rates that would round differently.
pub const shilling = 1 << 40

pub type Fraction = Int where 0 <= it < shilling

// What one share is paid for one past season.
pub data Award { amount: Size, fraction: Fraction = 0, arrival_month: Size }

// What a household with this many shares is awarded.
pub spec fn Award.worth(self, shares: Animals) -> Int {
  opaque

  claim result >= 0
  claim if shares == 0 { result == 0 }
  claim if shares == 1 { result == @amount }

  shares * @amount + shares * @fraction / shilling
}

pub inline fn Award.for_shares(self, shares: Animals) -> Size {
  claim result == @worth(shares)

  shares * @amount + shares * @fraction / shilling
}

// As much of a contract as the district's budget buys.
pub data Policy {
  name: Text,
  premium: Int,         // This is for one animal and one season.
  awards: List<Award>,  // There's one for each past season.
  cover: Cover = Cover {},
}

// What a household that starts with this herd is awarded over the past seasons.
pub spec fn Policy.to_one(self, herd: Animals) -> Int {
  @awards.sum(award => award.worth(@cover.shares(herd)))
}

pub spec fn Policy.to_all(self, herds: [Animals]) -> Int { herds.sum(herd => @to_one(herd)) }

pub fn Policy.past_awards(self, herds: [Animals]) -> Total {
  claim result == @to_all(herds)

  if @cover.max_insured is none {
    covered = herds.count(herd => @cover.shares(herd) > 0)
    return @awards.sum(award => i128(award.amount)) * covered
  }

  herds.sum(herd => @awards.sum(award => i128(award.for_shares(@cover.shares(herd)))))
}

pub fn price(contract: Contract, history: History, budget: Price) -> Policy {
  claim result.awards.size == history.size
  claim every at, season in history {
    result.awards[at].arrival_month == contract.arrival_month(season)
  }

  // The premium is the mean payout with its loading, rounded up.
  spec loaded_payouts = history.sum(season => contract.payout(season)) * (100 + contract.loading)
  claim (result.premium - 1) * 100 * history.size < loaded_payouts
  claim loaded_payouts <= result.premium * 100 * history.size

  // The awards and their loading never cost more than the budget. If the contract pays at all, then
  // another shilling in each season would.
  claim result.awards.sum(award => award.amount) * (100 + contract.loading)
    <= budget * 100 * history.size
  claim if result.premium > 0 {
    (result.awards.sum(award => award.amount) + history.size) * (100 + contract.loading)
      > budget * 100 * history.size
  }

  // A household's award follows the contract's payouts, and nothing else in the history.
  spec total_payouts = history.sum(season => contract.payout(season))
  spec after_loading = budget * 100 * history.size / (100 + contract.loading)
  claim every at, season in history {
    if total_payouts > 0 {
      result.awards[at].amount == after_loading * contract.payout(season) / total_payouts
    }
  }

  claim every at, season in history {
    if contract.payout(season) == 0 { result.awards[at].amount == 0 }
  }

  claim every a in 0..history.size {
    every b in 0..history.size {
      if contract.payout(history[a]) <= contract.payout(history[b]) {
        result.awards[a].amount <= result.awards[b].amount
      }
    }
  }

  payouts = history.map(season => contract.payout(season))
  premium = (payouts.sum() * (100 + contract.loading)).ceil_div(100 * history.size)
  pool = budget * 100 * history.size / (100 + contract.loading)
  amounts = share_out(pool, payouts)
  awards = List.filled_by(history.size, at => Award {
    amount: amounts[at],
    arrival_month: contract.arrival_month(history[at]),
  })

  Policy { name: contract.name, premium, awards }
}

// A contract's delay never changes what it awards for a season.
pub proof fn delay_changes_no_award(
  contract: Contract,
  delay_months: DelayMonths,
  history: History,
  budget: Price,
  at: Size,
) {
  require at < history.size

  spec delayed = Contract { ..contract, delay_months }
  claim if price(contract, history, budget) returns policy {
    if price(delayed, history, budget) returns other {
      other.awards[at].amount == policy.awards[at].amount
    }
  }

  prove history.sum(season => delayed.payout(season))
    == history.sum(season => contract.payout(season))
}

// Divides the pool in proportion to the weights. The odd shillings are left over, since giving them
// out would pay different amounts for the same index.
fn share_out(pool: Size, weights: [Shillings]) -> List<Size> {
  claim result.size == weights.size
  claim result.sum() <= pool
  claim if weights.sum() > 0 { result.sum() + weights.size > pool }
  claim every at, weight in weights {
    result[at] == if weights.sum() == 0 { 0 } else { pool * weight / weights.sum() }
  }

  total = weights.sum()
  if total == 0 { return List.filled(weights.size, Size(0)) }

  var shares = List<Size>()
  for at, weight in weights {
    invariant shares.sum() * total <= pool * weights[..at].sum()
    invariant pool * weights[..at].sum() <= shares.sum() * total + at * (total - 1)

    shares.push(Size(i128(pool) * weight / total))
  }

  shares
}

pub const uninsured_name = "no insurance"

// The policy that the others are measured against.
pub fn no_insurance(history: History) -> Policy {
  claim result.awards.size == history.size and every award in result.awards { award.amount == 0 }

  awards = List.filled(history.size, Award { amount: 0, arrival_month: 0 })
  Policy { name: uninsured_name, premium: 0, awards }
}
