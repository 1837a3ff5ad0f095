// Follows the households through a future, one at a time.
import ./books { Books, Flows, Holdings, reconciles }
import ./futures { Draw }
import ./herding { Herding, Ledger }
import ./history { History }
import ./luck
import ./model { life_of, means_of }
import ./outcomes { Outcome }
import ./pricing { Policy }
import ./truth { Figure, World, figure_of }
import ./units { Animals }

// The households that share one satellite reading.
pub data District { history: History, herds: List<Animals>, herding: Herding }

// A household that's partway through a future.
data Family { household: Size, holdings: Holdings, months_lived: Size = 0 }

// `arrivals` covers the whole future.
fn Family.live(edit self, district: District, draw: Draw, arrivals: [Size]) -> Ledger {
  claim reconciles(old @holdings, result.total, @holdings)
  claim @months_lived == old @months_lived + result.months.size

  spec past_season = district.history[draw.season]
  spec drawn_luck = luck.draw(draw.key, old @household, district.herding.local_spread)
  spec due = arrivals[old @months_lived..old @months_lived + past_season.months.size]
  claim @household == old @household and result.closing == @holdings
  claim result.months.size == past_season.months.size
  claim result.is_bad == model.is_bad(district.herding, past_season, drawn_luck.pasture_offset)
  claim life_of(result.total, @holdings)
    == model.whole_season(district.herding, means_of(old @holdings), past_season, due, drawn_luck)

  // The family gets the money that's due in these months, and no other.
  claim every at, month in result.months { month.flows.payouts == arrivals[old @months_lived + at] }

  season = district.history[draw.season]
  own_luck = luck.draw(draw.key, @household, district.herding.local_spread)
  arriving = arrivals[@months_lived..][..season.months.size]
  ledger = district.herding.live_season(@holdings, season, arriving, own_luck)
  @holdings = ledger.closing
  @months_lived += season.months.size
  ledger
}

fn household_outcome(
  district: District,
  policy: Policy,
  future: [Draw],
  household: Size,
  arrivals: [Size],
) -> Outcome {
  spec world = World { district, future }
  proved require arrivals == world.paid(policy, household)

  claim every figure: Figure {
    figure_of(result, figure) == world.contribution(policy, household, figure)
  }

  claim result.books is some(kept)
    and (kept.opening_herd, kept.opening_fund, kept.opening_savings)
      == (district.herds[household], 0, 0)
  claim result.books is some(kept) and kept.reconcile()
  claim result.books is some(kept) and kept.feed <= kept.payouts

  viable_herd = district.herding.viable_herd
  opening = Holdings { herd: district.herds[household] }
  shares = policy.cover.shares(district.herds[household])
  var outcome = Outcome { herds: 1, stayed_viable: 1 }, flows = Flows {}
  var family = Family { household, holdings: opening }
  for at, draw in future {
    // The seasons so far reconcile, and each new one starts where they ended.
    invariant reconciles(opening, flows, family.holdings)
    invariant family.holdings.fund + flows.feed <= flows.payouts

    spec done = range_list(0, at)

    invariant family.household == household and family.months_lived == world.start(at)
    invariant life_of(flows, family.holdings) == world.life(arrivals, household, at)
    invariant outcome.stayed_viable == Int(world.has_stayed(arrivals, household, at))
    invariant outcome.bad_seasons == done.count(s => world.is_bad(household, s))
    invariant outcome.bad_unpaid
      == done.count(s => world.is_bad(household, s) and world.is_unpaid(policy, household, s))
    invariant outcome.bad_paid_late
      == done.count(s => world.is_bad(household, s) and world.is_late(policy, household, s))

    ledger = family.live(district, draw, arrivals)
    prove ledger.is_bad == world.is_bad(household, at)
    flows = flows.plus(ledger.total)

    proof world.buying_is_not_staying(arrivals, household, at)
    prove life_of(flows, family.holdings) == world.life(arrivals, household, at + 1)
    if ledger.closing.herd - ledger.total.bought < viable_herd { outcome.stayed_viable = 0 }
    if not ledger.is_bad { continue }

    award = policy.awards[draw.season]
    outcome.bad_seasons += 1
    if award.for_shares(shares) == 0 {
      outcome.bad_unpaid += 1
    } else if award.arrival_month >= ledger.months.size {
      outcome.bad_paid_late += 1
    }
  }

  outcome.ended_viable = if family.holdings.herd >= viable_herd { 1 } else { 0 }
  outcome.books = Frozen.of(Books(opening, flows, family.holdings))
  outcome
}

pub fn run_household(
  district: District,
  policy: Policy,
  future: [Draw],
  household: Size,
  with_books: Bool,
) -> Outcome {
  spec world = World { district, future }
  claim (result.books is not none) == with_books and every figure: Figure {
    if with_books or truth.is_count(figure) {
      figure_of(result, figure) == world.contribution(policy, household, figure)
    }
  }

  shares = policy.cover.shares(district.herds[household])
  arrivals = futures.arrivals(policy, district.history, future, shares)
  outcome = household_outcome(district, policy, future, household, arrivals)
  if with_books { outcome } else { Outcome { ..outcome, books: none } }
}

// Returns an outcome for each policy.
pub fn run_future(district: District, policies: [Policy], future: [Draw]) -> List<Outcome> {
  require every draw in future { draw.season < district.history.size }
  require every policy in policies { policy.awards.size == district.history.size }

  claim World { district, future }.are_right(policies, result, true)

  policies.map(policy => policy_outcome(district, policy, future))
}

fn policy_outcome(district: District, policy: Policy, future: [Draw]) -> Outcome {
  spec world = World { district, future }
  claim world.adds_up_to(result, policy, district.herds.size)

  var shares: Animals = 1
  var arrivals = futures.arrivals(policy, district.history, future, shares), total = Outcome {}
  for household, herd in district.herds {
    invariant world.adds_up_to(total, policy, household)

    // Households with the same shares are paid the same, so this is only worked out on a change.
    invariant arrivals == futures.due_by_month(policy, shares, district.history, future)

    if policy.cover.shares(herd) != shares {
      shares = policy.cover.shares(herd)
      arrivals = futures.arrivals(policy, district.history, future, shares)
    }

    total = total.plus(household_outcome(district, policy, future, household, arrivals))
  }

  total
}

// The same, without the books.
pub fn count_future(district: District, policies: [Policy], future: [Draw]) -> List<Outcome> {
  require every draw in future { draw.season < district.history.size }
  require every policy in policies { policy.awards.size == district.history.size }

  claim World { district, future }.are_right(policies, result, false)

  run_future(district, policies, future).map(outcome => Outcome { ..outcome, books: none })
}
