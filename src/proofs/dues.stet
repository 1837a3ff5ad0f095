// What the dues stand for, and why no household gets more than the one with the most shares.
part of dues

spec fn worth(awards: [Award], shares: Animals) -> Int { awards.sum(award => award.worth(shares)) }

proof fn one_more_award(awards: [Award], done: Int, shares: Animals) {
  require 0 <= done < awards.size

  spec award = awards[done]
  claim worth(awards[..done + 1], shares)
    == worth(awards[..done], shares) + shares * award.amount + shares * award.fraction / shilling
  claim 0
    <= worth(awards[..done], shares)
    <= worth(awards[..done + 1], shares)
    <= worth(awards, shares)
}

pub spec fn Dues.to_one(self, month: Int, herd: Animals) -> Int {
  opaque

  worth(@awards.get(month) else [], @cover.shares(herd))
}

pub spec fn Dues.are_for(self, world: World, policy: Policy) -> Bool {
  @cover == policy.cover
    and @is_even == policy.cover.is_even()
    and (@is_even or @pay(world, policy))
}

pub spec fn are_all_for(all: [Dues], world: World, policies: [Policy]) -> Bool {
  all.size == policies.size and every at, own in all { own.are_for(world, policies[at]) }
}

// Any number that isn't a household's is paid as one with no animals is.
spec fn stand_in(world: World, household: Int) -> Int {
  claim -1 <= result < world.district.herds.size

  if 0 <= household < world.district.herds.size { household } else { -1 }
}

proof fn is_paid_alike(world: World, policy: Policy, household: Int) {
  claim world.paid(policy, household) == world.paid(policy, stand_in(world, household))
}

spec fn Dues.pay(self, world: World, policy: Policy) -> Bool {
  opaque

  every household: Int {
    paid = world.paid(policy, household)
    paid.size == @awards.size and every month in 0..paid.size {
      @to_one(month, world.district.herds.get(household) else 0) == truth.amount(paid, month)
    }
  }
}

pub proof fn Dues.pay_one(self, world: World, policy: Policy, household: Int, month: Int) {
  require @are_for(world, policy), not @is_even

  claim @to_one(month, world.district.herds.get(household) else 0)
    == truth.amount(world.paid(policy, household), month)

  is_paid_alike(world, policy, household)
}

// Whether no household gets more than this in the month, and all get just this if they're paid
// alike.
pub spec fn is_largest(amount: Int, world: World, policy: Policy, month: Int) -> Bool {
  opaque

  every household: Int { bounds(amount, world, policy, household, month) }
}

pub spec fn bounds(amount: Int, world: World, policy: Policy, household: Int, month: Int) -> Bool {
  own = truth.amount(world.paid(policy, household), month)
  own <= amount and (own == amount or not policy.cover.is_even())
}

pub spec fn are_largest(amounts: [Int], world: World, policy: Policy) -> Bool {
  opaque

  amounts.size == futures.months_in(world.district.history, world.future)
    and every month, amount in amounts { amount >= 0 and is_largest(amount, world, policy, month) }
}

pub proof fn largest_bounds(
  amounts: [Int],
  world: World,
  policy: Policy,
  household: Int,
  month: Int,
) {
  require are_largest(amounts, world, policy)

  claim bounds(truth.amount(amounts, month), world, policy, household, month)

  is_paid_alike(world, policy, household)
}

proof fn most_shares_get_most(world: World, policy: Policy, shares: Animals) {
  require every household: Int { world.shares_held(policy, household) <= shares }
  require shares == 1 or not policy.cover.is_even()

  spec most = futures.due_by_month(policy, shares, world.district.history, world.future)
  claim are_largest(most, world, policy)

  prove every month in 0..most.size {
    every household: Int { bounds(most[month], world, policy, household, month) }
  } by {
    own = world.shares_held(policy, household)
    futures.more_shares_get_more(policy, own, shares, world.district.history, world.future, month)
  }
}

// Whether no household is paid more in all than a lane has room for.
pub spec fn is_modest(world: World, policy: Policy) -> Bool {
  opaque

  every household: Int {
    paid = world.paid(policy, household)
    paid.sum() <= max_total and every amount in paid { amount >= 0 }
  }
}

proof fn all_fit(amounts: [Int], world: World, policy: Policy) {
  require are_largest(amounts, world, policy), amounts.sum() <= max_total

  claim is_modest(world, policy)

  prove every household: Int {
    paid = world.paid(policy, household)
    paid.sum() <= max_total and every amount in paid { amount >= 0 }
  } by {
    own = world.paid(policy, household)
    prove own.size == amounts.size and every amount in own { amount >= 0 }
    prove every month in 0..own.size { own[month] <= amounts[month] } by {
      largest_bounds(amounts, world, policy, household, month)
    }

    prove every end in 0..own.size + 1 { own[..end].sum() <= amounts[..end].sum() }
  }
}

pub proof fn one_fits(world: World, policy: Policy, household: Int, month: Int) {
  require is_modest(world, policy), month >= 0

  spec paid = world.paid(policy, household)
  claim truth.paid_before(paid, month) + truth.amount(paid, month) <= max_total
  claim truth.paid_before(paid, month) >= 0

  is_paid_alike(world, policy, household)
  truth.no_more_than_all(paid, month + 1)
}

pub spec fn are_all_largest(arrivals: [List<Int>], world: World, policies: [Policy]) -> Bool {
  arrivals.size == policies.size
    and every at, amounts in arrivals { are_largest(amounts, world, policies[at]) }
}

// Whether these are each policy's largest payments, and a lane has room for them.
pub spec fn are_paid(arrivals: [List<Int>], world: World, policies: [Policy]) -> Bool {
  arrivals.size == policies.size and every at, amounts in arrivals {
    are_largest(amounts, world, policies[at]) and amounts.sum() <= max_total
  }
}

pub proof fn paid_are_modest(arrivals: [List<Int>], world: World, policies: [Policy]) {
  require are_paid(arrivals, world, policies)

  claim every at, policy in policies { is_modest(world, policy) } by {
    all_fit(arrivals[at], world, policy)
  }
}

pub proof fn no_insurance_pays_nothing(zeros: [Int], world: World) {
  require zeros.size == futures.months_in(world.district.history, world.future)
  require every amount in zeros { amount == 0 }

  spec nothing = pricing.no_insurance(world.district.history)
  claim are_largest(zeros, world, nothing) and zeros.sum() == 0

  futures.nothing_is_due(nothing, 1, world.district.history, world.future)
}
