// Which herds count as having stayed, and which contract is recommended.
import server/scenarios
import ./herding { Herding }
import ./main { expect_report, output_of }
import ./studies {
  StudyFiles, cattle, contracts_csv, herds_csv, pasture_csv, scheme_json, season, small_study,
}

with scenarios

// The small study has two futures: the good season, and the drought.
const one_round = "--futures 2 --seasons 1"

test "the contracts are ranked, and the best is recommended" {
  expected = """
    households                                  2
    past seasons                                2
    past seasons of 2 months                    1  good
    past seasons of 3 months                    1  dry
    futures                                     2
    seasons in each future                      1
    herds followed                              4
    bad seasons that they met                   2
    animals needed to live on                 100
    budget, KSh a household a season       16,000
    premium limit, KSh an animal a season     250

    contract      premium  herds stayed  share  at end  bad, unpaid  bad, late
    prompt            250             2  50.0%   50.0%            0          0
    slow              244             1  25.0%   25.0%            0          2
    no insurance        0             1  25.0%   25.0%            2          0

    Recommended: prompt

    """
  expect_report(small_study(), one_round, expected)
}

test "a contract above the limit is marked, and isn't recommended" {
  lines = output_of(small_study().changed(:scheme, "250", "249"), one_round)
    .lines()
    .map(line => Text(line))
  expect lines[13].starts_with("prompt") and lines[13].ends_with("above the limit")
  expect lines.last()
    == "No recommendation: nothing within the limit keeps more herds than no insurance."

  expect output_of(small_study().changed(:scheme, "250", "243"), one_round)
    .ends_with("No recommendation: every contract is above the premium limit.\n")
}

test "the recommendation names the winner, wherever it's listed" {
  others = "dear,80,40,1,0,9000,0\nnever,10,0,1,0,1000,0\n"
  study = small_study().changed(:contracts, "prompt,", "{others}prompt,")
  expect output_of(study, one_round).ends_with("Recommended: prompt\n")
}

test "a herd that died out and was bought back hasn't stayed" {
  herding = Herding {
    ..cattle(),
    living_cost: 6000,
    birth_percent: 14,
    hunger_line: 65,
    bare_death_percent: 100,
  }

  study = StudyFiles {
    pasture: pasture_csv([season("dry", [0, 0])], fodder_cost: 9999, sale_price: 100),
    herds: herds_csv([60]),
    contracts: contracts_csv(["x,70,40,1,0,100,0"]),
    scheme: scheme_json(budget: 300_000, premium_limit: 200, herding: herding),
  }

  expected = """
    households                                   1
    past seasons                                 1
    past seasons of 2 months                     1  dry
    futures                                      1
    seasons in each future                       1
    herds followed                               1
    bad seasons that they met                    1
    animals needed to live on                   50
    budget, KSh a household a season       300,000
    premium limit, KSh an animal a season      200

    contract      premium  herds stayed  share  at end  bad, unpaid  bad, late
    x                 100             0   0.0%  100.0%            0          0
    no insurance        0             0   0.0%    0.0%            1          0

    No recommendation: nothing within the limit keeps more herds than no insurance.

    animals       at start  + born  + bought  - died  - sold  = at end
    x                   60       0        58      60       0        58
    no insurance        60       0         0      60       0         0

    KSh           payouts  + sales  - feed  - food  - restocking  = left
    x             300,000        0       0   6,000       290,000   4,000
    no insurance        0        0       0       0             0       0

    payouts       awarded  - on the way  = received
    x             300,000             0     300,000
    no insurance        0             0           0

    """
  expect_report(study, "--futures 1 --seasons 1", expected)
}

// In the first season, births bring one herd to just 50. The other gets there only by restocking.
test "a season's births count toward staying, and its restocking doesn't" {
  herding = Herding { ..cattle(), largest_herd: 60, birth_percent: 25 }
  study = StudyFiles {
    pasture: pasture_csv([season("fair", [60, 60])]),
    herds: herds_csv([36, 40]),
    contracts: contracts_csv(["x,70,40,1,0,100,0"]),
    scheme: scheme_json(budget: 30_000, premium_limit: 200, herding: herding),
  }

  expected = """
    households                                  2
    past seasons                                1
    past seasons of 2 months                    1  fair
    futures                                     1
    seasons in each future                      2
    herds followed                              2
    bad seasons that they met                   0
    animals needed to live on                  50
    budget, KSh a household a season       30,000
    premium limit, KSh an animal a season     200

    contract      premium  herds stayed  share  at end  bad, unpaid  bad, late
    x                  33             1  50.0%  100.0%            0          0
    no insurance        0             1  50.0%  100.0%            0          0

    No recommendation: nothing within the limit keeps more herds than no insurance.

    animals       at start  + born  + bought  - died  - sold  = at end
    x                   76      32        12       0       0       120
    no insurance        76      40         0       0       0       116

    KSh           payouts  + sales  - feed  - food  - restocking  = left
    x             120,000        0       0       0        60,000  60,000
    no insurance        0        0       0       0             0       0

    payouts       awarded  - on the way  = received
    x             120,000             0     120,000
    no insurance        0             0           0

    """
  expect_report(study, "--futures 1 --seasons 2", expected)
}

test "a tiny sum insured leaves more bad seasons unpaid" {
  study = StudyFiles {
    pasture: pasture_csv([
      season("wet", [100, 100, 100]),
      season("poor", [60, 25, 25]),
      season("dry", [45, 0, 0]),
    ]),
    herds: herds_csv([64, 96]),
    contracts: contracts_csv([
      "insures 1400,70,40,1,0,1400,0",
      "insures 2,70,40,1,0,2,0",
      "insures 1,70,40,1,0,1,0",
    ]),
    scheme: scheme_json(budget: 8000, premium_limit: 1000, herding: Herding {
      ..cattle(),
      birth_percent: 25,
    }),
  }

  expected = """
    households                                 2
    past seasons                               3
    past seasons of 3 months                   3
    futures                                    3
    seasons in each future                     1
    herds followed                             6
    bad seasons that they met                  4
    animals needed to live on                 50
    budget, KSh a household a season       8,000
    premium limit, KSh an animal a season  1,000

    contract      premium  herds stayed   share  at end  bad, unpaid  bad, late
    insures 1400      544             6  100.0%  100.0%            0          0
    insures 2           1             5   83.3%   83.3%            2          0
    insures 1           0             4   66.7%   66.7%            4          0
    no insurance        0             4   66.7%   66.7%            4          0

    Recommended: insures 1400

    """
  expect_report(study, "--futures 3 --seasons 1", expected)
}
