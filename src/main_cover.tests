// Contracts that choose which households they cover.
import server/scenarios
import ./herding { Herding }
import ./main { expect_refusal, expect_report, output_of }
import ./studies {
  StudyFiles, contracts_csv, herds_csv, pasture_csv, scheme_json, season, small_study,
}

with scenarios

// Families that need no money, and whose herds have no births. On no pasture, half of the unfed
// animals die each month.
fn few_animals() -> Herding {
  Herding {
    viable_herd: 10,
    largest_herd: 100,
    living_cost: 0,
    milk_value: 0,
    restock_price: 1000,
    birth_percent: 0,
    hunger_line: 50,
    bare_death_percent: 50,
    bad_season_percent: 20,
    local_spread: 0,
  }
}

fn drought() -> Text {
  pasture_csv([season("dry", [0, 0])], fodder_cost: 10, sale_price: 500)
}

fn drought_and_rain() -> Text {
  pasture_csv([season("dry", [0, 0]), season("wet", [100, 100])], fodder_cost: 10, sale_price: 500)
}

test "a contract covers only the herds in its range, and pays each more" {
  contracts = [
    "everyone,50,0,1,0,100,0,,",
    "up to 24,50,0,1,0,100,0,,24",
    "20 to 24,50,0,1,0,100,0,20,24",
    "from 24,50,0,1,0,100,0,24,",
  ]
  study = StudyFiles {
    pasture: drought(),
    herds: herds_csv([8, 20, 24, 80]),
    contracts: contracts_csv(contracts, "min_herd,max_herd"),
    scheme: scheme_json(budget: 50, premium_limit: 100, herding: few_animals()),
  }

  expected = """
    households                               4
    past seasons                             1
    past seasons of 2 months                 1  dry
    futures                                  1
    seasons in each future                   1
    herds followed                           4
    bad seasons that they met                4
    animals needed to live on               10
    budget, KSh a household a season        50
    premium limit, KSh an animal a season  100

    contract      premium  herds stayed  share  at end  bad, unpaid  bad, late
    20 to 24          100             3  75.0%   75.0%            2          0
    from 24           100             2  50.0%   50.0%            2          0
    everyone          100             1  25.0%   25.0%            0          0
    up to 24          100             1  25.0%   25.0%            1          0
    no insurance        0             1  25.0%   25.0%            4          0

    cover         households  animals insured  cost a season  largest payout
    20 to 24               2                -            200             100
    from 24                2                -            200             100
    everyone               4                -            200              50
    up to 24               3                -            198              66
    no insurance           0                -              0               0

    Recommended: 20 to 24

    animals       at start  + born  + bought  - died  - sold  = at end
    20 to 24           132       0         0      89       0        43
    from 24            132       0         0      89       0        43
    everyone           132       0         0      89       0        43
    up to 24           132       0         0      91       0        41
    no insurance       132       0         0      99       0        33

    KSh           payouts  + sales  - feed  - food  - restocking  = left
    20 to 24          200        0     200       0             0       0
    from 24           200        0     200       0             0       0
    everyone          200        0     190       0             0      10
    up to 24          198        0     160       0             0      38
    no insurance        0        0       0       0             0       0

    payouts       awarded  - on the way  = received
    20 to 24          200             0         200
    from 24           200             0         200
    everyone          200             0         200
    up to 24          198             0         198
    no insurance        0             0           0

    """
  expect_report(study, "--futures 1 --seasons 1", expected)
}

test "a contract that insures by the animal has the premium that's really paid" {
  contracts = [
    "five each,50,0,1,0,50,0,5",
    "up to 20,50,0,1,0,100,25,20",
    "every animal,50,0,1,0,100,0,1000000",
  ]
  study = StudyFiles {
    pasture: drought_and_rain(),
    herds: herds_csv([0, 20, 24, 80]),
    contracts: contracts_csv(contracts, "max_insured"),
    scheme: scheme_json(budget: 50, premium_limit: 4, herding: few_animals()),
  }

  expected = """
    households                              4
    past seasons                            2
    past seasons of 2 months                2
    futures                                 2
    seasons in each future                  1
    herds followed                          8
    bad seasons that they met               4
    animals needed to live on              10
    budget, KSh a household a season       50
    premium limit, KSh an animal a season   4

    contract      premium  herds stayed  share  at end  bad, unpaid  bad, late
    five each          14             6  75.0%   75.0%            1          0  above the limit
    up to 20            4             6  75.0%   75.0%            1          0
    every animal        2             5  62.5%   62.5%            1          0
    no insurance        0             4  50.0%   50.0%            4          0

    cover         households  animals insured  cost a season  largest payout
    five each              3               15            200             133
    up to 20               3               60            199             106
    every animal           3              124            200             258
    no insurance           0                -              0               0

    Recommended: up to 20

    """
  expect_report(study, "--futures 2 --seasons 1", expected)
}

test "cover stays as it started while herds change, and only a household's own award is late" {
  herding = Herding { ..few_animals(), viable_herd: 8, birth_percent: 100 }
  contracts = ["small herds,50,0,1,0,100,0,,32,24", "slow,50,0,1,2,100,0,32,,"]
  study = StudyFiles {
    pasture: drought_and_rain(),
    herds: herds_csv([16, 32, 64]),
    contracts: contracts_csv(contracts, "min_herd,max_herd,max_insured"),
    scheme: scheme_json(budget: 40, premium_limit: 100, herding: herding),
  }

  expected = """
    households                               3
    past seasons                             2
    past seasons of 2 months                 2
    futures                                  2
    seasons in each future                   2
    herds followed                           6
    bad seasons that they met                6
    animals needed to live on                8
    budget, KSh a household a season        40
    premium limit, KSh an animal a season  100

    contract      premium  herds stayed   share  at end  bad, unpaid  bad, late
    small herds         3             6  100.0%  100.0%            2          0
    slow               50             5   83.3%  100.0%            2          4
    no insurance        0             5   83.3%  100.0%            6          0

    cover         households  animals insured  cost a season  largest payout
    small herds            2               40            120             144
    slow                   2                -            120             120
    no insurance           0                -              0               0

    Recommended: small herds

    animals       at start  + born  + bought  - died  - sold  = at end
    small herds        224     123         0     208       0       139
    slow               224     112         0     231       0       105
    no insurance       224     112         0     231       0       105

    KSh           payouts  + sales  - feed  - food  - restocking  = left
    small herds       480        0     450       0             0      30
    slow              240        0       0       0             0     240
    no insurance        0        0       0       0             0       0

    payouts       awarded  - on the way  = received
    small herds       480             0         480
    slow              480           240         240
    no insurance        0             0           0

    """
  expect_report(study, "--futures 2 --seasons 2 --block 2", expected)
}

test "a contract with no shares pays nothing, and an award can round to nothing" {
  herding = Herding { ..few_animals(), viable_herd: 101, largest_herd: 400 }
  contracts = [
    "nobody,50,0,1,0,100,0,5,399,",
    "no animals,50,0,1,0,100,0,401,,5",
    "by the animal,50,0,1,0,100,0,,,400",
  ]
  study = StudyFiles {
    pasture: drought(),
    herds: herds_csv([4, 400]),
    contracts: contracts_csv(contracts, "min_herd,max_herd,max_insured"),
    scheme: scheme_json(budget: 20, premium_limit: 100, herding: herding),
  }

  expected = """
    households                               2
    past seasons                             1
    past seasons of 2 months                 1  dry
    futures                                  1
    seasons in each future                   1
    herds followed                           2
    bad seasons that they met                2
    animals needed to live on              101
    budget, KSh a household a season        20
    premium limit, KSh an animal a season  100

    contract       premium  herds stayed  share  at end  bad, unpaid  bad, late
    by the animal        1             1  50.0%   50.0%            1          0
    nobody             100             0   0.0%    0.0%            2          0
    no animals           0             0   0.0%    0.0%            2          0
    no insurance         0             0   0.0%    0.0%            2          0

    cover          households  animals insured  cost a season  largest payout
    by the animal           2              404             39              39
    nobody                  0                -              0               0
    no animals              0                0              0               0
    no insurance            0                -              0               0

    Recommended: by the animal

    animals        at start  + born  + bought  - died  - sold  = at end
    by the animal       404       0         0     301       0       103
    nobody              404       0         0     303       0       101
    no animals          404       0         0     303       0       101
    no insurance        404       0         0     303       0       101

    KSh            payouts  + sales  - feed  - food  - restocking  = left
    by the animal       39        0      30       0             0       9
    nobody               0        0       0       0             0       0
    no animals           0        0       0       0             0       0
    no insurance         0        0       0       0             0       0

    payouts        awarded  - on the way  = received
    by the animal       39             0          39
    nobody               0             0           0
    no animals           0             0           0
    no insurance         0             0           0

    """
  expect_report(study, "--futures 1 --seasons 1", expected)
}

test "columns of cover that are all blank add no table" {
  contracts = ["everyone,50,0,1,0,100,0,,,"]
  study = StudyFiles {
    pasture: drought(),
    herds: herds_csv([8, 20, 24, 80]),
    contracts: contracts_csv(contracts, "min_herd,max_herd,max_insured"),
    scheme: scheme_json(budget: 50, premium_limit: 100, herding: few_animals()),
  }

  expected = """
    households                               4
    past seasons                             1
    past seasons of 2 months                 1  dry
    futures                                  1
    seasons in each future                   1
    herds followed                           4
    bad seasons that they met                4
    animals needed to live on               10
    budget, KSh a household a season        50
    premium limit, KSh an animal a season  100

    contract      premium  herds stayed  share  at end  bad, unpaid  bad, late
    everyone          100             1  25.0%   25.0%            0          0
    no insurance        0             1  25.0%   25.0%            4          0

    No recommendation: nothing within the limit keeps more herds than no insurance.

    """
  expect_report(study, "--futures 1 --seasons 1", expected)
}

test "a column that leaves nobody out still adds the table" {
  contracts = ["al\u{1b}l,50,0,1,0,100,0,{each("0,", ",1000000")}"]
  study = StudyFiles {
    pasture: drought(),
    herds: herds_csv([8, 20]),
    contracts: contracts_csv(contracts, "min_herd,max_herd"),
    scheme: scheme_json(budget: 50, premium_limit: 100, herding: few_animals()),
  }

  expect output_of(study, "--futures 2 --seasons 1")
    .contains("\nal\u{fffd}l                   2                -            100              50\n")
}

test "a mistake in a contract's cover exits with 1" {
  backward = contracts_csv(["backwards,50,0,1,0,100,0,25,24"], "min_herd,max_herd")
  expect_refusal(
    StudyFiles { ..small_study(), contracts: backward },
    "contracts.csv: min_herd can't be above max_herd, on line 2",
  )

  no_cap = contracts_csv(["none insured,50,0,1,0,100,0,0"], "max_insured")
  expect_refusal(
    StudyFiles { ..small_study(), contracts: no_cap },
    "contracts.csv: max_insured: must be 1 to 1000000, on line 2",
  )
}
