// Runs every contract through the same futures, and recommends one.
part proofs/comparison

import parallel
import ./books { Total }
import ./contracts { Contract }
import ./engines { Engine, Runner }
import ./futures { Draw, Sampling }
import ./outcomes { Outcome }
import ./plain { District }
import ./pricing { Coverage, Policy }
import ./truth { Figure, World, figure_of }
import ./units { Price, Shillings }

pub data Study {
  district: District,
  contracts: List<Contract>,
  budget: Price,  // The scheme has this for each household in each season, covered or not.
  premium_limit: Shillings,  // This is for one animal and one season.
}

// A row of the report: a policy, and what came of it.
pub data Candidate {
  name: Text,
  premium: Int,
  awarded: Total,  // This is all that the futures' seasons earned, whenever it's due.
  outcome: Outcome,
  coverage: Coverage,
  misses_deadline: Bool,  // It does in some past season, whether or not that one pays.
}

pub data Comparison {
  uninsured: Candidate,         // The others are measured against this one.
  candidates: List<Candidate>,  // These are in the order of the study's contracts.
  recommended: Int?,
}

// A figure, summed over every household of the first futures. Those futures and their luck come
// from the sampling alone, so they're the same for every policy.
pub spec fn total(
  district: District,
  sampling: Sampling,
  policy: Policy,
  futures_run: Int,
  figure: Figure,
) -> Int {
  range_list(0, futures_run).sum(number => in_future(district, sampling, policy, number, figure))
}

pub spec fn in_future(
  district: District,
  sampling: Sampling,
  policy: Policy,
  number: Int,
  figure: Figure,
) -> Int {
  opaque

  world = World { district, future: sampling.draws(district.history, number) }
  world.total(policy, district.herds.size, figure)
}

// An amount that each household has in a future, summed over every household of the first futures.
pub spec fn over_futures(
  district: District,
  sampling: Sampling,
  futures_run: Int,
  amount: fn(World, Int) -> Int,
) -> Int {
  range_list(0, futures_run).sum(number => {
    world = World { district, future: sampling.draws(district.history, number) }
    range_list(0, district.herds.size).sum(household => amount(world, household))
  })
}

// Whether these are the policy's counts over all the futures, and its books if the engine keeps
// them.
pub spec fn is_right(
  outcome: Outcome,
  district: District,
  sampling: Sampling,
  policy: Policy,
  engine: Engine,
) -> Bool {
  every figure: Figure {
    if is_kept(figure, engine) {
      figure_of(outcome, figure)
        == total(district, sampling, policy, sampling.future_count(district.history), figure)
    }
  }
}

pub spec fn is_kept(figure: Figure, engine: Engine) -> Bool {
  engine is not :counting or truth.is_count(figure)
}

// Whether a contract's past payouts for an animal, with their loading, are within the limit. If it
// insures by the animal, those are what households are really awarded.
pub spec fn is_affordable(study: Study, contract: Contract) -> Bool {
  opaque

  (past, herds) = (study.district.history, study.district.herds)
  allowed = study.premium_limit * 100 * past.size
  if contract.max_insured is none {
    return past.sum(season => contract.payout(season)) * (100 + contract.loading) <= allowed
  }

  pricing.all_due(contract, past, herds, study.budget) * (100 + contract.loading)
    <= allowed * herds.sum(herd => contract.cover().shares(herd))
}

pub fn compare(study: Study, sampling: Sampling, engine: Engine) -> Comparison {
  claim result.candidates.size == study.contracts.size
  claim every at, candidate in result.candidates { candidate.name == study.contracts[at].name }
  claim result.recommended
    == recommend(result.candidates, result.uninsured.outcome, study.premium_limit)

  // Each contract's outcome is that of the cover that the budget buys.
  claim every at, contract in study.contracts {
    policy = pricing.price(contract, study.district.history, study.district.herds, study.budget)
    result.candidates[at].premium == policy.premium
      and result.candidates[at].coverage == policy.coverage
      and is_right(result.candidates[at].outcome, study.district, sampling, policy, engine)
  }

  // It's marked just if some past season's payout is due with too few of its months ahead.
  claim every at, contract in study.contracts {
    policy = pricing.price(contract, study.district.history, study.district.herds, study.budget)
    result.candidates[at].misses_deadline == any past, season in study.district.history {
      contract.deadline_months is some(ahead)
        and season.months.size - policy.awards[past].arrival_month < ahead
    }
  }

  // Its awards are all that its futures earned, and what families didn't receive is on its way.
  spec count = sampling.future_count(study.district.history)
  claim every at, contract in study.contracts {
    policy = pricing.price(contract, study.district.history, study.district.herds, study.budget)
    result.candidates[at].awarded
      == over_futures(study.district, sampling, count, (world, own) => world.awarded(policy, own))
  }

  claim every at, contract in study.contracts {
    policy = pricing.price(contract, study.district.history, study.district.herds, study.budget)
    if engine is not :counting {
      result.candidates[at].awarded - figure_of(result.candidates[at].outcome, :payouts)
        == over_futures(
          study.district,
          sampling,
          count,
          (world, own) => world.on_the_way(policy, own),
        )
    }
  }

  // No insurance is a policy like the others, which pays nothing.
  spec nothing = pricing.no_insurance(study.district.history)
  claim is_right(result.uninsured.outcome, study.district, sampling, nothing, engine)
  claim result.uninsured.awarded
    == over_futures(study.district, sampling, count, (world, own) => world.awarded(nothing, own))

  claim if result.recommended is some(at) { is_affordable(study, study.contracts[at]) }

  (district, history) = (study.district, study.district.history)
  priced =
    study.contracts.map(contract => pricing.price(contract, history, district.herds, study.budget))
  policies = priced + [pricing.no_insurance(history)]
  totals = run_futures(district, policies, sampling, engine)
  var candidates = List.filled_by(policies.size, at => Candidate {
    name: policies[at].name,
    premium: policies[at].premium,
    awarded: awarded(district, sampling, policies[at]),
    outcome: totals[at],
    coverage: policies[at].coverage,
    misses_deadline: study.contracts.get(at) is some(contract)
      and history.any(season => contract.misses_deadline(season)),
  })

  prove every at, contract in study.contracts {
    if policies[at].premium <= study.premium_limit { is_affordable(study, contract) }
  } by {
    premium_covers_payouts(study, contract)
  }

  uninsured = candidates.remove(study.contracts.size)
  recommended = recommend(candidates, uninsured.outcome, study.premium_limit)
  Comparison { uninsured, candidates, recommended }
}

// What a policy awards over all households and futures. A round of futures has each past season
// once at each position, so this needn't go through them.
fn awarded(district: District, sampling: Sampling, policy: Policy) -> Total {
  require policy.awards.size == district.history.size

  spec count = sampling.future_count(district.history)
  claim result
    == over_futures(district, sampling, count, (world, own) => world.awarded(policy, own))
  claim result
    == total(district, sampling, policy, count, :payouts)
      + over_futures(district, sampling, count, (world, own) => world.on_the_way(policy, own))

  proof futures_award_as_priced(district, sampling, policy)
  proof futures_balance(district, sampling, policy, count)
  rounds = sampling.future_count(district.history) / district.history.size
  policy.past_awards(district.herds) * rounds * sampling.seasons
}

// What a reader of the report can count on, under any policy. No more herds stay viable than end
// so, no bad season is both unpaid and late, no policy changes which seasons are bad, and every
// animal and shilling is accounted for.
pub proof fn figures_make_sense(
  district: District,
  sampling: Sampling,
  policy: Policy,
  other: Policy,
  futures_run: Size,
) {
  spec sum = Totals { district, sampling, policy, futures_run }
  claim 0 <= sum.of(:stayed_viable) <= sum.of(:ended_viable) <= sum.of(:herds)
  claim sum.of(:herds) == futures_run * district.herds.size
  claim sum.of(:bad_unpaid) + sum.of(:bad_paid_late) <= sum.of(:bad_seasons)
  claim sum.of(:bad_seasons) == Totals { ..sum, policy: other }.of(:bad_seasons)
  claim sum.of(:opening_herd) + sum.of(:born) + sum.of(:bought)
    == sum.of(:closing_herd) + sum.of(:died) + sum.of(:sold)
  claim sum.of(:payouts) + sum.of(:sales)
    == sum.of(:closing_fund)
      + sum.of(:closing_savings)
      + sum.of(:feed)
      + sum.of(:food)
      + sum.of(:restocking)
  claim sum.of(:feed) <= sum.of(:payouts)

  futures_make_sense(sum, other)
}

pub spec data Totals { district: District, sampling: Sampling, policy: Policy, futures_run: Int }

pub spec fn Totals.of(self, figure: Figure) -> Int {
  total(@district, @sampling, @policy, @futures_run, figure)
}

// The futures are split into this many parts, which the cores share. Each has its own totals.
const parts = 32

fn run_futures(
  district: District,
  policies: [Policy],
  sampling: Sampling,
  engine: Engine,
) -> List<Outcome> {
  spec run = Run { district, policies, sampling, engine }
  claim result.size == policies.size
  claim every at, outcome in result { is_right(outcome, district, sampling, policies[at], engine) }

  count = sampling.future_count(district.history)
  by_part = parallel.filled_by(parts, part => {
    run_part(district, policies, sampling, engine, count * part / parts, count * (part + 1) / parts)
  })

  var totals = List.filled(policies.size, Outcome {})
  for part, own in by_part {
    invariant run.adds_up(totals, 0, count * part / parts)

    add_outcomes(edit totals, own)
  }

  totals
}

// Adds up the futures from `first` up to `end`.
fn run_part(
  district: District,
  policies: [Policy],
  sampling: Sampling,
  engine: Engine,
  first: Size,
  end: Size,
) -> List<Outcome> {
  require first <= end

  spec run = Run { district, policies, sampling, engine }
  claim run.adds_up(result, first, end)

  runner = Runner(engine, district)
  var totals = List.filled(policies.size, Outcome {})
  for number in first..end {
    future = sampling.future(district.history, number)
    found = runner.run_future(policies, future)
    proof run.future_adds_up(found, number, future)
    add_outcomes(edit totals, found)
  }

  totals
}

fn add_outcomes(edit totals: [Outcome], more: [Outcome]) {
  require totals.size == more.size

  claim every at, sum in totals { is_sum(sum, (old totals)[at], more[at]) }

  for at, outcome in more {
    if outcome.books is some(kept) and not kept.reconcile() { panic("the books don't balance") }

    totals[at] = totals[at].plus(outcome)
  }
}

// The awards that are due only after their future's last month.
pub fn Candidate.on_the_way(self) -> Total {
  claim result == @awarded - figure_of(@outcome, :payouts)

  kept = @outcome.books else panic("the books weren't kept")
  @awarded - kept.payouts
}

pub fn Candidate.is_within(self, premium_limit: Shillings) -> Bool { @premium <= premium_limit }

fn Candidate.is_eligible(self, uninsured: Outcome, premium_limit: Shillings) -> Bool {
  @is_within(premium_limit) and @outcome.stayed_viable > uninsured.stayed_viable
}

// Lower is better.
pub fn Candidate.rank(self) -> (Int, Int) { (-@outcome.stayed_viable, @outcome.bad_unpaid) }

// Picks the contract that keeps the most herds, of those that are within the limit and do better
// than no insurance. A tie goes to fewer unpaid bad seasons, and then to the first listed.
fn recommend(candidates: [Candidate], uninsured: Outcome, premium_limit: Shillings) -> Int? {
  claim if result is some(at) {
    0 <= at < candidates.size
      and candidates[at].premium <= premium_limit
      and candidates[at].outcome.stayed_viable > uninsured.stayed_viable
  }

  claim every other in candidates {
    if other.premium <= premium_limit {
      other.outcome.stayed_viable
        <= if result is some(at) {
          candidates[at].outcome.stayed_viable
        } else {
          uninsured.stayed_viable
        }
    }
  }

  claim if result is some(at) {
    every place, other in candidates {
      if other.premium <= premium_limit
          and other.outcome.stayed_viable == candidates[at].outcome.stayed_viable {
        (candidates[at].outcome.bad_unpaid, at) <= (other.outcome.bad_unpaid, place)
      }
    }
  }

  var best: Int? = none
  for at, candidate in candidates {
    if not candidate.is_eligible(uninsured, premium_limit) { continue }
    if best is some(leader) and candidates[leader].rank() <= candidate.rank() { continue }
    best = at
  }

  best
}
