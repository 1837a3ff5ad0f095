// Deadlines, which hurry a payout so that some of its season is still ahead.
import server/scenarios
import ./herding { Herding }
import ./main { expect_refusal, expect_report, output_of }
import ./studies {
  PastSeason, StudyFiles, cattle, contracts_csv, herds_csv, pasture_csv, scheme_json, season,
}

with scenarios

// One herd that only feed can keep viable through its one season. Each contract ends in a deadline.
fn one_season(past: PastSeason, contracts: [Str]) -> StudyFiles {
  herding = Herding { ..cattle(), viable_herd: 90, bare_death_percent: 20 }
  StudyFiles {
    pasture: pasture_csv([past]),
    herds: herds_csv([100]),
    contracts: contracts_csv(contracts, "deadline_months"),
    scheme: scheme_json(budget: 20_000, premium_limit: 200, herding: herding),
  }
}

fn late_drought() -> PastSeason { season("dry", [60, 60, 60, 0, 0]) }

// A good season and a drought for each of two lengths. Each contract ends in a deadline.
fn two_years(contracts: [Str]) -> StudyFiles {
  herding = Herding {
    ..cattle(),
    living_cost: 3000,
    birth_percent: 10,
    bare_death_percent: 20,
    local_spread: 15,
  }

  StudyFiles {
    pasture: pasture_csv([
      season("2021 long", [60, 55, 50, 40, 30, 10, 5]),
      season("2021 short", [100, 100, 95, 90, 90]),
      season("2022 long", [100, 110, 100, 90, 80, 75, 70]),
      season("2022 short", [55, 50, 40, 15, 5]),
    ]),
    herds: herds_csv([55, 62, 70, 85, 120]),
    contracts: contracts_csv(contracts, "deadline_months"),
    scheme: scheme_json(budget: 6000, premium_limit: 200, herding: herding),
  }
}

test "a deadline brings the money in time for the driest months" {
  study = one_season(late_drought(), [
    "no deadline,70,40,2,5,100,0,",
    "one month,70,40,2,5,100,0,1",
    "two months,70,40,2,5,100,0,2",
  ])

  expected = """
    households                                  1
    past seasons                                1
    past seasons of 5 months                    1  dry
    futures                                     1
    seasons in each future                      1
    herds followed                              1
    bad seasons that they met                   1
    animals needed to live on                  90
    budget, KSh a household a season       20,000
    premium limit, KSh an animal a season     200

    contract      premium  herds stayed   share  at end  bad, unpaid  bad, late
    two months         33             1  100.0%  100.0%            0          0
    no deadline        33             0    0.0%    0.0%            0          1
    one month          33             0    0.0%    0.0%            0          0
    no insurance        0             0    0.0%    0.0%            1          0

    Recommended: two months

    animals       at start  + born  + bought  - died  - sold  = at end
    two months         100       0         0       0       0       100
    no deadline        100       0         0      36       0        64
    one month          100       0         2      20       0        82
    no insurance       100       0         0      36       0        64

    KSh           payouts  + sales  - feed  - food  - restocking  = left
    two months     20,000        0  20,000       0             0       0
    no deadline         0        0       0       0             0       0
    one month      20,000        0   8,000       0        10,000   2,000
    no insurance        0        0       0       0             0       0

    payouts       awarded  - on the way  = received
    two months     20,000             0      20,000
    no deadline    20,000        20,000           0
    one month      20,000             0      20,000
    no insurance        0             0           0

    """
  expect_report(study, "--futures 1 --seasons 1", expected)
}

test "a deadline follows each season's own length" {
  study = two_years([
    "slow,70,40,3,3,100,0,",
    "slow by 1,70,40,3,3,100,0,1",
    "slow by 2,70,40,3,3,100,0,2",
  ])

  expected = """
    households                                 5
    past seasons                               4
    past seasons of 5 months                   2
    past seasons of 7 months                   2
    futures                                   40
    seasons in each future                     6
    herds followed                           200
    bad seasons that they met                600
    animals needed to live on                 50
    budget, KSh a household a season       6,000
    premium limit, KSh an animal a season    200

    contract      premium  herds stayed  share  at end  bad, unpaid  bad, late
    slow by 2          31            70  35.0%   49.5%            0          0
    slow by 1          31            49  24.5%   30.5%            0          0
    slow               31            32  16.0%   22.0%            0        300
    no insurance        0             6   3.0%    5.0%          600          0

    Recommended: slow by 2

    """
  expect_report(study, "--futures 40 --seasons 6", expected)
}

test "a deadline changes nothing for payouts that already meet it" {
  study = two_years([
    "prompt,70,40,2,0,100,0,",
    "prompt by 1,70,40,2,0,100,0,1",
    "prompt by 3,70,40,2,0,100,0,3",
    "a month,70,40,2,1,100,0,",
    "a month by 2,70,40,2,1,100,0,2",
  ])

  expected = """
    households                                 5
    past seasons                               4
    past seasons of 5 months                   2
    past seasons of 7 months                   2
    futures                                    8
    seasons in each future                     5
    herds followed                            40
    bad seasons that they met                100
    animals needed to live on                 50
    budget, KSh a household a season       6,000
    premium limit, KSh an animal a season    200

    contract      premium  herds stayed  share  at end  bad, unpaid  bad, late
    a month            26            10  25.0%   32.5%            0          0
    a month by 2       26            10  25.0%   32.5%            0          0
    prompt             26             7  17.5%   20.0%            0          0
    prompt by 1        26             7  17.5%   20.0%            0          0
    prompt by 3        26             7  17.5%   20.0%            0          0
    no insurance        0             1   2.5%    7.5%          100          0

    Recommended: a month

    animals       at start  + born  + bought  - died  - sold  = at end
    a month          3,136     545         2   1,528     501     1,654
    a month by 2     3,136     545         2   1,528     501     1,654
    prompt           3,136     503         1   1,742     571     1,327
    prompt by 1      3,136     503         1   1,742     571     1,327
    prompt by 3      3,136     503         1   1,742     571     1,327
    no insurance     3,136     436         0   2,069     772       731

    KSh             payouts    + sales     - feed     - food  - restocking  = left
    a month       1,199,950  1,002,000  1,007,400  1,137,390        10,000  47,160
    a month by 2  1,199,950  1,002,000  1,007,400  1,137,390        10,000  47,160
    prompt        1,199,950  1,142,000    995,800  1,289,390         5,000  51,760
    prompt by 1   1,199,950  1,142,000    995,800  1,289,390         5,000  51,760
    prompt by 3   1,199,950  1,142,000    995,800  1,289,390         5,000  51,760
    no insurance          0  1,544,000          0  1,510,007             0  33,993

    payouts         awarded  - on the way  = received
    a month       1,199,950             0   1,199,950
    a month by 2  1,199,950             0   1,199,950
    prompt        1,199,950             0   1,199,950
    prompt by 1   1,199,950             0   1,199,950
    prompt by 3   1,199,950             0   1,199,950
    no insurance          0             0           0

    """
  expect_report(study, "--futures 8 --seasons 5", expected)
}

test "a deadline hurries a payout that would never have come" {
  study = two_years([
    "never,70,40,2,1000,100,0,",
    "hurried,70,40,2,1000,100,0,2",
  ])

  expected = """
    households                                 5
    past seasons                               4
    past seasons of 5 months                   2
    past seasons of 7 months                   2
    futures                                    8
    seasons in each future                     4
    herds followed                            40
    bad seasons that they met                 80
    animals needed to live on                 50
    budget, KSh a household a season       6,000
    premium limit, KSh an animal a season    200

    contract      premium  herds stayed  share  at end  bad, unpaid  bad, late
    hurried            26            20  50.0%   65.0%            0          0
    never              26             3   7.5%   12.5%            0         80
    no insurance        0             3   7.5%   12.5%           80          0

    Recommended: hurried

    animals       at start  + born  + bought  - died  - sold  = at end
    hurried          3,136     510         0   1,060     321     2,265
    never            3,136     391         0   1,923     570     1,034
    no insurance     3,136     391         0   1,923     570     1,034

    KSh           payouts    + sales   - feed     - food  - restocking  = left
    hurried       959,960    642,000  820,700    738,901             0  42,359
    never               0  1,140,000        0  1,099,716             0  40,284
    no insurance        0  1,140,000        0  1,099,716             0  40,284

    payouts       awarded  - on the way  = received
    hurried       959,960             0     959,960
    never         959,960       959,960           0
    no insurance        0             0           0

    """
  expect_report(study, "--futures 8 --seasons 4", expected)
}

test "a deadline works with the columns of cover" {
  contracts = [
    "small herds,70,40,2,5,100,0,80,,",
    "small herds by 2,70,40,2,5,100,0,80,,2",
    "by the animal,70,40,2,5,100,20,,90,",
    "by the animal by 1,70,40,2,5,100,20,,90,1",
  ]
  study = StudyFiles {
    ..two_years([]),
    herds: herds_csv(List.filled_by(18, at => 40 + 5 * at)),
    contracts: contracts_csv(contracts, "max_herd,max_insured,deadline_months"),
  }

  expected = """
    households                                18
    past seasons                               4
    past seasons of 5 months                   2
    past seasons of 7 months                   2
    futures                                   12
    seasons in each future                     5
    herds followed                           216
    bad seasons that they met                540
    animals needed to live on                 50
    budget, KSh a household a season       6,000
    premium limit, KSh an animal a season    200

    contract            premium  herds stayed  share  at end  bad, unpaid  bad, late
    by the animal by 1       81            91  42.1%   47.2%            0          0
    small herds by 2         26            63  29.2%   41.7%          270          0
    by the animal            81            18   8.3%   19.9%            0        540
    small herds              26            15   6.9%   21.3%          270        270
    no insurance              0             9   4.2%   10.2%          540          0

    cover               households  animals insured  cost a season  largest payout
    by the animal by 1          18            1,345        107,994          14,032
    small herds by 2             9                -        107,998          27,961
    by the animal               18            1,345        107,994          14,032
    small herds                  9                -        107,998          27,961
    no insurance                 0                -              0               0

    Recommended: by the animal by 1

    animals             at start  + born  + bought  - died  - sold  = at end
    by the animal by 1    17,820   3,316        70   8,642   2,298    10,266
    small herds by 2      17,820   3,239       342   9,261   2,119    10,021
    by the animal         17,820   2,783       173  11,263   2,984     6,529
    small herds           17,820   2,935       347  10,874   2,579     7,649
    no insurance          17,820   2,540         0  11,834   3,846     4,680

    KSh                   payouts    + sales     - feed     - food  - restocking   = left
    by the animal by 1  5,399,700  4,596,000  3,315,300  5,910,092       350,000  420,308
    small herds by 2    6,479,865  4,238,000  3,108,800  5,573,624     1,710,000  325,441
    by the animal       4,319,760  5,968,000  2,088,300  7,097,071       865,000  237,389
    small herds         5,183,892  5,158,000  1,669,800  6,657,057     1,735,000  280,035
    no insurance                0  7,692,000          0  7,515,889             0  176,111

    payouts               awarded  - on the way  = received
    by the animal by 1  5,399,700             0   5,399,700
    small herds by 2    6,479,865             0   6,479,865
    by the animal       5,399,700     1,079,940   4,319,760
    small herds         6,479,865     1,295,973   5,183,892
    no insurance                0             0           0

    """
  expect_report(study, "--futures 12 --seasons 5 --seed 7", expected)
}

test "a deadline can be most of a long season" {
  study = one_season(season("a year", [60, 0, 0, 60, 60, 60, 60, 60, 60, 60, 60, 60]), [
    "by 9,70,40,1,12,100,0,9",
    "by 10,70,40,1,12,100,0,10",
    "by 11,70,40,1,12,100,0,11",
  ])

  expected = """
    households                                  1
    past seasons                                1
    past seasons of 12 months                   1  a year
    futures                                     3
    seasons in each future                      1
    herds followed                              3
    bad seasons that they met                   3
    animals needed to live on                  90
    budget, KSh a household a season       20,000
    premium limit, KSh an animal a season     200

    contract      premium  herds stayed   share  at end  bad, unpaid  bad, late
    by 11              33             3  100.0%  100.0%            0          0
    by 9               33             0    0.0%    0.0%            0          0
    by 10              33             0    0.0%    0.0%            0          0
    no insurance        0             0    0.0%    0.0%            3          0

    Recommended: by 11

    """
  expect_report(study, "--futures 3 --seasons 1", expected)
}

// The first contract's money comes for the last month, and the second's as the season ends.
test "a deadline that can't be met brings the money when the watched months end" {
  prompt = one_season(late_drought(), ["four,70,40,4,0,100,0,", "all,70,40,12,0,100,0,"])
  undelayed = output_of(prompt, "--futures 1 --seasons 1 --books")
  expect undelayed.contains("\nfour           20,000             0      20,000\n")
  expect undelayed.contains("\nall            20,000        20,000           0\n")

  deadline = each(2, 5, 12)
  hurried = one_season(late_drought(), [
    "four,70,40,4,3,100,0,{deadline}",
    "all,70,40,12,3,100,0,{deadline}",
  ])

  // Only the marks are new.
  var lines = undelayed.split('\n').map(line => Text(line))
  for edit row in lines[12..14] { row.add("  misses its deadline") }
  expect_report(hurried, "--futures 1 --seasons 1", lines.join("\n"))
}

test "a contract that can't meet its deadline is marked, whether or not it pays" {
  contracts = [
    "just meets it,70,40,3,3,100,0,2,ok",
    "one short,70,40,4,3,100,0,2,",
    "dear and late,70,40,12,0,1000,0,1,",
    "dear,70,40,2,0,1000,0,3,",
    "no deadline,70,40,12,0,100,0,,",
    "never pays,10,5,3,0,100,0,3,",
  ]
  herding = Herding { ..cattle(), birth_percent: 10 }
  study = StudyFiles {
    pasture: pasture_csv([
      season("2008 short", [60, 50, 40, 0, 0], months: "october,NOV,12,January,02"),
      season("2009 long", [100, 100, 100, 90, 90, 80, 80], months: "Apr,Mei,Jul,,Mar,4,May"),
    ]),
    herds: herds_csv([56, 64, 80]),
    contracts: contracts_csv(contracts, "deadline_months,deadline notes"),
    scheme: scheme_json(budget: 6000, premium_limit: 200, herding: herding),
  }

  expected = """
    households                                 3
    past seasons                               2
    past seasons of 5 months                   1  2008 short
    past seasons of 7 months                   1  2009 long
    futures                                    6
    seasons in each future                     3
    herds followed                            18
    bad seasons that they met                 27
    animals needed to live on                 50
    budget, KSh a household a season       6,000
    premium limit, KSh an animal a season    200

    contract       premium  herds stayed   share  at end  bad, unpaid  bad, late
    just meets it       33            18  100.0%  100.0%            0          0
    one short           50             5   27.8%   44.4%            0          0  misses its deadline
    dear               250             3   16.7%   50.0%            0          0  above the limit
    dear and late      500             0    0.0%   16.7%            0         27  above the limit, misses its deadline
    no deadline         50             0    0.0%   16.7%            0         27
    never pays           0             0    0.0%   16.7%           27          0  misses its deadline
    no insurance         0             0    0.0%   16.7%           27          0

    Recommended: just meets it

    """
  expect_report(study, "--futures 6 --seasons 3", expected)
}

test "a deadline outside 1 to 12 exits with 1" {
  expect_refusal(
    one_season(late_drought(), ["zero,70,40,2,5,100,0,0"]),
    "contracts.csv: deadline_months: must be 1 to 12, on line 2",
  )

  expect_refusal(
    one_season(late_drought(), ["fine,70,40,2,5,100,0,1", "thirteen,70,40,2,5,100,0,13"]),
    "contracts.csv: deadline_months: must be 1 to 12, on line 3",
  )
}
