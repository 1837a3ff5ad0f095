import sim
import ./books { Books, Flows, Holdings }
import ./contracts { Contract }
import ./history { History }
import ./plain { District }
import ./samples {
  any_between, any_cover, any_district, candidate_of, early_contract, goats, season_of,
}
import ./pricing

// No two of its numbers are the same, so none can stand in for another.
fn outcome_of(stayed_viable: Size, bad_unpaid: Size) -> Outcome {
  flows = Flows {
    born: 41,
    bought: 12,
    died: 23,
    sold: 4,
    payouts: 9000,
    sales: 800,
    feed: 3000,
    food: 1500,
    restocking: 4800,
  }

  closing = Holdings { herd: 326, fund: 430, savings: 70 }
  Outcome {
    herds: 1000,
    stayed_viable,
    ended_viable: 905,
    bad_seasons: 2500,
    bad_unpaid,
    bad_paid_late: 17,
    books: Frozen.of(Books(Holdings { herd: 300 }, flows, closing)),
  }
}

// They're listed from worst to best, and the best is above the limit.
fn sample_comparison() -> Comparison {
  candidates: List<Candidate> = [
    candidate_of("weak", premium: 10, awarded: 9600, outcome: outcome_of(600, 1)),
    candidate_of("patchy", premium: 20, awarded: 9600, outcome: outcome_of(700, 3)),
    candidate_of("steady", premium: 50, awarded: 9600, outcome: outcome_of(700, 2)),
    candidate_of("dear", premium: 51, awarded: 9600, outcome: outcome_of(800, 5)),
  ]

  uninsured = candidate_of("no insurance", premium: 0, awarded: 0, outcome: outcome_of(650, 2500))
  Comparison { uninsured, candidates, recommended: 2 }
}

test "the summary has each number in its own place, and the best contract first" {
  past: History = List.filled(4, season_of([100]))
  district = District { history: past, herds: [1, 2, 3], herding: goats() }
  study = Study { district, contracts: [], budget: 6000, premium_limit: 50 }
  sampling = Sampling { futures: 5, seasons: 7, block: 2, seed: 1 }
  expect summary(study, sampling, sample_comparison()) == """
    households                                 3
    past seasons                               4
    past seasons of 1 month                    4
    futures                                    8
    seasons in each future                     7
    herds followed                         1,000
    bad seasons that they met              2,500
    animals needed to live on                100
    budget, KSh a household a season       6,000
    premium limit, KSh an animal a season     50

    contract      premium  herds stayed  share  at end  bad, unpaid  bad, late
    dear               51           800  80.0%   90.5%            5         17  above the limit
    steady             50           700  70.0%   90.5%            2         17
    patchy             20           700  70.0%   90.5%            3         17
    weak               10           600  60.0%   90.5%            1         17
    no insurance        0           650  65.0%   90.5%        2,500         17

    Recommended: steady

    """
}

test "the books have each number in its own place" {
  slow = candidate_of("slow", premium: 10, awarded: 9600, outcome: outcome_of(0, 0))
  outcome = Outcome { books: Frozen.of(Books { opening_herd: 300, died: 99, closing_herd: 201 }) }
  uninsured = candidate_of("no insurance", premium: 0, awarded: 0, outcome: outcome)
  compared = Comparison { uninsured, candidates: [slow], recommended: none }
  expect books(compared) == """
    animals       at start  + born  + bought  - died  - sold  = at end
    slow               300      41        12      23       4       326
    no insurance       300       0         0      99       0       201

    KSh           payouts  + sales  - feed  - food  - restocking  = left
    slow            9,000      800   3,000   1,500         4,800     500
    no insurance        0        0       0       0             0       0

    payouts       awarded  - on the way  = received
    slow            9,600           600       9,000
    no insurance        0             0           0

    """
}

// A slow model of when a payout arrives. It's hurried a month at a time, until enough of its season
// is ahead or the watched months wouldn't be over.
fn month_of_arrival(contract: Contract, season_months: Int) -> Int {
  watched = min(contract.watch_months, season_months)
  var month = watched + contract.delay_months
  if contract.deadline_months is some(months_ahead) {
    while season_months - month < months_ahead and month > watched { month -= 1 }
  }

  month
}

// A slow model of the payouts table. It goes through every season of every future, and returns
// what all the households are awarded, and how much of that is due after their future's last month.
fn awarded_and_on_the_way(study: Study, sampling: Sampling, contract: Contract) -> (Int, Int) {
  past = study.district.history
  awards = pricing.price(contract, past, study.district.herds, study.budget).awards
  shares = study.district.herds.map(herd => contract.cover().shares(herd))
  var awarded = 0, on_the_way = 0
  for number in 0..sampling.future_count(past) {
    future = sampling.future(past, number)
    for at, draw in future {
      amount = shares.sum(own => awards[draw.season].for_shares(own))
      arrival = month_of_arrival(contract, past[draw.season].months.size)
      months_left = future[at..].sum(later => past[later.season].months.size)
      awarded += amount
      if arrival >= months_left { on_the_way += amount }
    }
  }

  (awarded, on_the_way)
}

// The numbers in the row with this name, in each table that has one.
fn rows_named(name: Str, tables: Str) -> List<List<Int>> {
  tables.lines().filter_map(line => line.strip_prefix("{name}  ")).map(numbers => {
    numbers.words().map(word => word.replace(",", "").to_int() else panic("it's a number"))
  })
}

test "every shilling is received or on its way, and no delay or deadline changes an award" (
  seed: Int,
) {
  district = any_district(400, 10_000)
  cover = any_cover(district.herds)
  prompt = Contract {
    ..early_contract(),
    name: "prompt",
    trigger: any_between(41, 1000),
    watch_months: any_between(1, 12),
    loading: any_between(0, 1000),
    min_herd: cover.min_herd,
    max_herd: cover.max_herd,
    max_insured: cover.max_insured,
  }

  slow = Contract { ..prompt, name: "slow", delay_months: any_between(1, sim.one_of([20, 1000])) }
  hurried = Contract { ..slow, name: "hurried", deadline_months: any_between(1, 12) }
  study = Study {
    district,
    contracts: [prompt, slow, hurried],
    budget: any_between(1, 10_000_000),
    premium_limit: 200,
  }

  sampling = Sampling {
    futures: any_between(1, 5),
    seasons: any_between(1, 4),
    block: any_between(1, 4),
    seed,
  }

  printed = books(comparison.compare(study, sampling, sim.one_of([:bookkeeping, :plain])))
  awarded = awarded_and_on_the_way(study, sampling, prompt).0
  for contract in study.contracts {
    on_the_way = awarded_and_on_the_way(study, sampling, contract).1
    rows = rows_named(contract.name, printed)
    expect rows.size == 3
    expect rows[2] == [awarded, on_the_way, awarded - on_the_way]
    expect rows[2][2] == rows[1][0]
  }

  expect rows_named("no insurance", printed)[2] == [0, 0, 0]
}

test "a row is marked just if some past season's payout would be due after its deadline" (
  seed: Int,
) {
  var district = any_district(400, 10_000)
  district.herds.truncate(2)
  candidates = List.filled_by(4, at => Contract {
    ..early_contract(),
    name: "rule {at}",
    trigger: any_between(41, 1000),
    watch_months: any_between(1, 12),
    delay_months: any_between(0, 12),
    deadline_months: if Sim.below(4) == 0 { none } else { any_between(1, 12) },
  })

  study = Study { district, contracts: candidates, budget: 6000, premium_limit: 500 }
  sampling = Sampling { futures: 1, seasons: 1, block: 1, seed }
  compared = comparison.compare(study, sampling, :plain)
  lines = ranking(compared, study.premium_limit).lines().map(line => Text(line))
  for at, contract in candidates {
    is_missed = contract.deadline_months is some(months_ahead)
      and district.history.any(
        season => season.months.size - month_of_arrival(contract, season.months.size) < months_ahead
      )

    row = lines.first_where(line => line.starts_with(contract.name)) else panic("each has a row")
    marks = match (compared.candidates[at].premium > study.premium_limit, is_missed) {
      (true, true) => "  above the limit, misses its deadline"
      (true, false) => "  above the limit"
      (false, true) => "  misses its deadline"
      (false, false) => ""
    }

    expect row.ends_with(marks) and row[row.size - marks.size - 1].is_digit()
  }

  expect lines.last() is some(row) and row.starts_with("no insurance") and row.ends_with(" 0")
}
