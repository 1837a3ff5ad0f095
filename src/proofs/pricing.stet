// Why a fraction pays each household exactly, and why the awards come to the budget.
part of pricing

// Whether the fraction gives no number of shares more than `rest / whole` for each would.
spec fn is_close(fraction: Int, rest: Int, whole: Int) -> Bool {
  opaque

  whole > 0 and every shares: Animals { shares * fraction < (rest * shares / whole + 1) * shilling }
}

// Two ratios of whole shillings to shares that differ at all differ by more than one in `shilling`.
proof fn least_fraction_is_close(rest: Int, whole: Int, shares: Animals) {
  require 0 <= rest < whole, shares > 0

  spec odd = rest * shares / whole
  spec fraction = (odd * shilling).ceil_div(shares)
  claim is_close(fraction, rest, whole) and odd * shilling <= shares * fraction

  prove every other: Animals { other * fraction < (rest * other / whole + 1) * shilling } by {
    next = rest * other / whole + 1
    scaling_keeps_order(odd * whole, rest * shares, other)

    // `odd / shares` is at most `rest / whole`, and `next / other` is above it.
    scaling_keeps_order(rest * other, next * whole, shares)

    // A shilling more for the other household is a higher rate, by at least `1 / (shares * other)`.
    prove odd * other + 1 <= next * shares
    scaling_keeps_order(fraction * shares, odd * shilling + shares, other)
  }
}

// Rounding each part of a sum down loses less than one from each.
proof fn parts_add_up<T: Exact>(
  items: [T],
  weight: fn(T) -> Int,
  part: fn(T) -> Int,
  money: Int,
  whole: Int,
) {
  require whole > 0
  require every item in items {
    part(item) * whole <= money * weight(item) <= part(item) * whole + whole - 1
  }

  decreases items.size

  claim items.sum(part) * whole
    <= money * items.sum(weight)
    <= items.sum(part) * whole + items.size * (whole - 1)

  if items.size > 0 {
    parts_add_up(items[..items.size - 1], weight, part, money, whole)
  }
}

spec fn all_shares(contract: Contract, herds: [Animals]) -> Int {
  herds.sum(herd => contract.cover().shares(herd))
}

spec fn all_payouts(contract: Contract, history: History) -> Int {
  history.sum(season => contract.payout(season))
}

// A household gets its shares' part of the district's pool, less under a shilling for each season.
proof fn household_gets_its_part(
  contract: Contract,
  history: History,
  herds: [Animals],
  budget: Price,
  herd: Animals,
) {
  spec (all, payouts) = (all_shares(contract, herds), all_payouts(contract, history))
  spec shares = contract.cover().shares(herd)
  spec money = pool_for(contract, history, budget) * herds.size
  spec own = history.sum(season => due_award(contract, history, herds, budget, herd, season))
  claim if all == 0 or payouts == 0 or shares == 0 { own == 0 }
  claim if all > 0 and payouts > 0 { own * all <= money * shares < (own + history.size) * all }

  if all > 0 and payouts > 0 {
    parts_add_up(
      history,
      season => contract.payout(season),
      season => due_award(contract, history, herds, budget, herd, season),
      money * shares,
      all * payouts,
    )
  }
}

proof fn households_get_their_parts(
  contract: Contract,
  history: History,
  herds: [Animals],
  budget: Price,
  some_herds: [Animals],
) {
  decreases some_herds.size

  spec (all, payouts) = (all_shares(contract, herds), all_payouts(contract, history))
  spec part = pool_for(contract, history, budget) * herds.size * all_shares(contract, some_herds)
  spec covered = some_herds.count(herd => contract.cover().shares(herd) > 0)
  spec due = some_herds.sum(
    herd => history.sum(season => due_award(contract, history, herds, budget, herd, season))
  )
  claim if all == 0 or payouts == 0 { due == 0 }
  claim if all > 0 and payouts > 0 { due * all <= part <= (due + covered * history.size) * all }

  if some_herds.size > 0 {
    last = some_herds.size - 1
    households_get_their_parts(contract, history, herds, budget, some_herds[..last])
    household_gets_its_part(contract, history, herds, budget, some_herds[last])
  }
}

proof fn spends_the_budget(
  contract: Contract,
  history: History,
  herds: [Animals],
  budget: Price,
  policy: Policy,
) {
  spec cover = contract.cover()

  require policy.cover == cover, policy.awards.size == history.size
  require every at, season in history {
    every herd in herds {
      policy.awards[at].worth(cover.shares(herd))
        == due_award(contract, history, herds, budget, herd, season)
    }
  }

  spec (due, payouts) = (all_due(contract, history, herds, budget), all_payouts(contract, history))
  spec covered = herds.count(herd => cover.shares(herd) > 0)
  spec loaded = 100 + contract.loading
  claim policy.to_all(herds) == due
  claim due * loaded <= budget * herds.size * 100 * history.size
  claim if payouts == 0 or covered == 0 { due == 0 }
  claim if payouts > 0 and covered > 0 {
    (due + covered * history.size + herds.size) * loaded > budget * herds.size * 100 * history.size
  }

  claim if payouts > 0 and herds.size > 0 and cover.is_even() {
    (policy.awards.sum(award => award.amount) + history.size) * loaded > budget * 100 * history.size
  }

  prove every herd in herds {
    policy.to_one(herd)
      == history.sum(season => due_award(contract, history, herds, budget, herd, season))
  }

  (pool, all) = (pool_for(contract, history, budget), all_shares(contract, herds))
  prove all >= 0 and payouts >= 0 and (all == 0) == (covered == 0)
  prove pool * loaded <= budget * history.size * 100 < (pool + 1) * loaded
  households_get_their_parts(contract, history, herds, budget, herds)
  if all > 0 and payouts > 0 {
    scaling_keeps_order(due, pool * herds.size, all)
    if cover.is_even() {
      household_gets_its_part(contract, history, herds, budget, herds[0])
      prove all == herds.size
        and policy.to_one(herds[0]) == policy.awards.sum(award => award.amount)
    }
  }
}
