// Runs every contract through the same futures, and recommends one.
import parallel
import ./books { reconciles }
import ./contracts { Contract }
import ./counting
import ./futures { Sampling }
import ./lanes
import ./outcomes { Outcome }
import ./plain { District }
import ./pricing { Policy }
import ./units { Price, Shillings }

pub data Study {
  district: District,
  contracts: List<Contract>,
  budget: Price,             // The scheme spends this on each household in each season.
  premium_limit: Shillings,  // This is for one animal and one season.
}

pub data Candidate { name: Text, premium: Int, outcome: Outcome }

pub data Comparison {
  uninsured: Outcome,
  candidates: List<Candidate>,  // These are in the order of the study's contracts.
  recommended: Int?,
}

// All give the same counts. Counting is the fastest by far, but it doesn't keep the books.
pub type Engine = counting | lanes | plain

pub fn compare(study: Study, sampling: Sampling, engine: Engine = :lanes) -> Comparison {
  claim result.candidates.size == study.contracts.size
  claim every at, candidate in result.candidates { candidate.name == study.contracts[at].name }
  claim result.recommended == recommend(result.candidates, result.uninsured, study.premium_limit)

  // The recommended contract's past payouts, with their loading, are within the limit.
  claim if result.recommended is some(at) {
    study.district.history.sum(season => study.contracts[at].payout(season))
        * (100 + study.contracts[at].loading)
      <= study.premium_limit * 100 * study.district.history.size
  }

  history = study.district.history
  policies = study.contracts.map(contract => pricing.price(contract, history, study.budget))
  totals = run_futures(study.district, policies + [pricing.no_insurance(history)], sampling, engine)
  candidates = List.filled_by(policies.size, at => {
    Candidate { name: policies[at].name, premium: policies[at].premium, outcome: totals[at] }
  })

  uninsured = totals[policies.size]
  Comparison {
    uninsured,
    candidates,
    recommended: recommend(candidates, uninsured, study.premium_limit),
  }
}

// The futures are split into this many parts, which the cores share. Each has its own totals.
const parts = 32

fn run_futures(
  district: District,
  policies: [Policy],
  sampling: Sampling,
  engine: Engine,
) -> List<Outcome> {
  parallel.fold(
    sampling.future_count(district.history),
    parts,
    List.filled(policies.size, Outcome {}),
    (edit totals, number) => {
      future = sampling.future(district.history, number)
      add_outcomes(edit totals, match engine {
        :counting => counting.run_future(district, policies, future)
        :lanes => lanes.run_future(district, policies, future)
        :plain => plain.run_future(district, policies, future)
      })
    },
    (edit totals, take part) => add_outcomes(edit totals, part),
  )
}

fn add_outcomes(edit totals: [Outcome], more: [Outcome]) {
  for at, outcome in more {
    if outcome.books is some(kept) and not reconciles(kept.opening, kept.flows, kept.closing) {
      panic("the books don't balance")
    }

    totals[at] = totals[at].plus(outcome)
  }
}

pub fn Candidate.is_within(self, premium_limit: Shillings) -> Bool { @premium <= premium_limit }

fn Candidate.is_eligible(self, uninsured: Outcome, premium_limit: Shillings) -> Bool {
  @is_within(premium_limit) and @outcome.stayed_viable > uninsured.stayed_viable
}

// Lower is better.
pub fn Candidate.rank(self) -> (Int, Int) { (-@outcome.stayed_viable, @outcome.bad_unpaid) }

// Picks the contract that keeps the most herds, of those that are within the limit and do better
// than no insurance. A tie goes to fewer unpaid bad seasons, and then to the first listed.
fn recommend(candidates: [Candidate], uninsured: Outcome, premium_limit: Shillings) -> Int? {
  claim if result is some(at) {
    0 <= at < candidates.size
      and candidates[at].premium <= premium_limit
      and candidates[at].outcome.stayed_viable > uninsured.stayed_viable
  }

  claim every other in candidates {
    if other.premium <= premium_limit {
      other.outcome.stayed_viable
        <= if result is some(at) {
          candidates[at].outcome.stayed_viable
        } else {
          uninsured.stayed_viable
        }
    }
  }

  var best: Int? = none
  for at, candidate in candidates {
    if not candidate.is_eligible(uninsured, premium_limit) { continue }
    if best is some(leader) and candidates[leader].rank() <= candidate.rank() { continue }
    best = at
  }

  best
}
