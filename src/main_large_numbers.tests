// Studies whose payouts or limits are too large for the lanes. engines.tests has the exact edges.
import server/scenarios
import ./herding { Herding }
import ./main { expect_report }
import ./studies { StudyFiles, cattle, contracts_csv, herds_csv, pasture_csv, scheme_json, season }

with scenarios

fn rain_and_drought() -> Text {
  pasture_csv([season("wet", [100, 100, 100]), season("dry", [60, 0, 0])])
}

// Nineteen herds, of which only the first is as small as 60.
fn small_herds() -> List<Int> { [60] + List.filled_by(18, at => 61 + 3 * at) }

fn milked_cattle() -> Herding {
  Herding { ..cattle(), living_cost: 3000, birth_percent: 25, local_spread: 10 }
}

test "one family can be paid more than a lane holds" {
  contracts = ["everyone,70,40,1,0,300,0,", "one family,70,40,1,0,300,0,60"]
  study = StudyFiles {
    pasture: rain_and_drought(),
    herds: herds_csv(small_herds() + [115]),
    contracts: contracts_csv(contracts, "max_herd"),
    scheme: scheme_json(budget: 10_000_000, premium_limit: 200, herding: milked_cattle()),
  }

  expected = """
    households                                     20
    past seasons                                    2
    past seasons of 3 months                        2
    futures                                         2
    seasons in each future                          6
    herds followed                                 40
    bad seasons that they met                     120
    animals needed to live on                      50
    budget, KSh a household a season       10,000,000
    premium limit, KSh an animal a season         200

    contract      premium  herds stayed   share  at end  bad, unpaid  bad, late
    everyone           50            40  100.0%  100.0%            0          0
    one family         50             2    5.0%    5.0%          114          0
    no insurance        0             0    0.0%    0.0%          120          0

    cover         households  animals insured  cost a season  largest payout
    everyone              20                -    200,000,000      20,000,000
    one family             1                -    200,000,000     400,000,000
    no insurance           0                -              0               0

    Recommended: everyone

    animals       at start  + born  + bought  - died  - sold  = at end
    everyone         3,464     433    12,108       0       5    16,000
    one family       3,464   1,365       666   3,339     473     1,683
    no insurance     3,464   1,394         0   3,452     503       903

    KSh                 payouts    + sales     - feed   - food  - restocking         = left
    everyone      2,400,000,000     10,000  7,178,400  648,397    60,540,000  2,331,643,203
    one family    2,400,000,000    946,000    346,800  944,488     3,330,000  2,396,324,712
    no insurance              0  1,006,000          0  970,613             0         35,387

    payouts             awarded  - on the way     = received
    everyone      2,400,000,000             0  2,400,000,000
    one family    2,400,000,000             0  2,400,000,000
    no insurance              0             0              0

    """
  expect_report(study, "--futures 2 --seasons 6 --block 6", expected)
}

test "payouts that overfill a lane can meet a largest_herd that's too high for the lanes" {
  contracts = ["everyone,70,40,1,2,300,0,,", "one family,70,40,1,2,300,0,60,2"]
  herding = Herding { ..milked_cattle(), largest_herd: 100_000, restock_price: 10_000_000 }
  study = StudyFiles {
    pasture: rain_and_drought(),
    herds: herds_csv(small_herds() + [20_000]),
    contracts: contracts_csv(contracts, "max_herd,deadline_months"),
    scheme: scheme_json(budget: 10_000_000, premium_limit: 200, herding: herding),
  }

  expected = """
    households                                     20
    past seasons                                    2
    past seasons of 3 months                        2
    futures                                        12
    seasons in each future                          6
    herds followed                                240
    bad seasons that they met                     720
    animals needed to live on                      50
    budget, KSh a household a season       10,000,000
    premium limit, KSh an animal a season         200

    contract      premium  herds stayed  share  at end  bad, unpaid  bad, late
    everyone           50           147  61.3%   93.8%            0        720
    one family         50            91  37.9%   43.3%          684          0
    no insurance        0            81  33.8%   39.2%          720          0

    cover         households  animals insured  cost a season  largest payout
    everyone              20                -    200,000,000      20,000,000
    one family             1                -    200,000,000     400,000,000
    no insurance           0                -              0               0

    Recommended: everyone

    """
  expect_report(study, "--futures 12 --seasons 6 --block 1", expected)
}
