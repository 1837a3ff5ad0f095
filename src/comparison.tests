import ./herding { Herding }
import ./history { History }
import ./samples { candidate_of, early_contract, goats, season_of }
import ./units { Animals }

fn candidate(premium: Int, stayed_viable: Size, bad_unpaid: Size = 0) -> Candidate {
  candidate_of("candidate", premium, 0, Outcome { stayed_viable, bad_unpaid })
}

test "the best contract is passed over if it's a shilling above the limit" {
  candidates = [candidate(100, 5), candidate(101, 9), candidate(20, 4)]
  expect recommend(candidates, Outcome {}, 101) == 1
  expect recommend(candidates, Outcome {}, 100) == 0
  expect recommend(candidates, Outcome {}, 19) is none
  expect recommend([], Outcome {}, 100) is none
}

test "a tie goes to fewer unpaid bad seasons, and then to the first listed" {
  expect recommend([candidate(1, 5, 3), candidate(1, 5, 2), candidate(1, 5, 2)], Outcome {}, 1) == 1
}

test "a contract that does no better than no insurance isn't recommended" {
  expect recommend([candidate(1, 5)], Outcome { stayed_viable: 5 }, 1) is none
}

// Every contract's payout for the one drought is 72,000.
fn study_of(take candidates: List<Contract>) -> Study {
  history: History = [
    season_of([100, 100, 100]),
    season_of([60, 32, 32]),
    season_of([90, 100, 100]),
  ]
  herding = Herding { ..goats(), local_spread: 10 }
  district = District { history, herds: [60, 110, 130, 150, 300], herding }
  Study { district, contracts: candidates, budget: 24_000, premium_limit: 400 }
}

const short_run = Sampling { futures: 6, seasons: 4, block: 2, seed: 1 }

test "contracts pay the same in all, meet the same bad seasons, and the prompt one wins" {
  prompt = Contract { ..early_contract(), watch_months: 1 }
  slow = Contract { ..early_contract(), sum_insured: 700 }
  comparison = compare(study_of([slow, prompt]), short_run, :bookkeeping)
  for each_one in comparison.candidates {
    expect each_one.outcome.herds == 5 * 6
    expect each_one.outcome.books?.payouts == 24_000 * 5 * 6 * 4
    expect each_one.outcome.bad_seasons == comparison.uninsured.outcome.bad_seasons
  }

  expect comparison.uninsured.outcome.bad_unpaid == 5 * 6 * 4 / 3
  expect comparison.recommended == 1
}

test "a contract's outcome doesn't depend on the other candidates" {
  other = Contract { ..early_contract(), trigger: 99, delay_months: 4 }
  alone = compare(study_of([early_contract()]), short_run, :bookkeeping)
  expect compare(study_of([other, early_contract()]), short_run, :bookkeeping).candidates[1]
    == alone.candidates[0]
}

test "counting gives the same comparison, less the books" {
  study = study_of([Contract { ..early_contract(), watch_months: 1 }, early_contract()])
  var expected = compare(study, short_run, :plain)
  expected.uninsured.outcome.books = none
  for edit each_one in expected.candidates { each_one.outcome.books = none }
  expect compare(study, short_run, :counting) == expected
}

test "the awards of a very large study are exact" {
  past: History = [season_of([100])]
  district = District { history: past, herds: List.filled(100_000, Animals(1)), herding: goats() }
  policy =
    pricing.price(Contract { ..early_contract(), trigger: 1000 }, past, district.herds, 10_000_000)
  sampling = Sampling { futures: 1_000_000, seasons: 1_000_000, block: 1, seed: 1 }
  expect awarded(district, sampling, policy).text().with_commas()
    == "1,000,000,000,000,000,000,000,000"
}
