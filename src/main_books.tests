// The three tables that `--books` adds.
import server/scenarios
import ./herding { Herding }
import ./main { expect_report, output_of }
import ./studies {
  StudyFiles, cattle, contracts_csv, frail_scheme, herds_csv, pasture_csv, scheme_json, season,
  small_study,
}

with scenarios

// In the drought, the prompt contract pays each family 32,000 after the first month has cost the
// larger herd a few animals. The slow one's 25,600 is still on its way when the future ends.
test "the books show where the animals and the money went" {
  output = output_of(small_study(), "--futures 2 --seasons 1 --books")
  expected = """
    animals       at start  + born  + bought  - died  - sold  = at end
    prompt             400      50         6       6       0       450
    slow               400      50         0      91       0       359
    no insurance       400      50         0      91       0       359

    KSh           payouts  + sales  - feed  - food  - restocking  = left
    prompt         64,000        0  38,800       0        24,000   1,200
    slow                0        0       0       0             0       0
    no insurance        0        0       0       0             0       0

    payouts       awarded  - on the way  = received
    prompt         64,000             0      64,000
    slow           51,200        51,200           0
    no insurance        0             0           0

    """
  expect output.cut_text("Recommended: prompt\n\n").1 == expected
}

// The drought has three months, so a payout that takes two after the first is just too late.
test "the books account for a payout that's due after its future's last month" {
  study = StudyFiles {
    pasture: pasture_csv([season("good", [100, 100, 100]), season("dry", [30, 30, 30])]),
    herds: herds_csv([128, 64]),
    contracts: contracts_csv([
      "prompt,70,40,1,0,600,0",
      "last month,70,40,1,1,600,0",
      "slow,70,40,1,2,600,0",
      "slow and dear,70,40,1,2,600,25",
    ]),
    scheme: frail_scheme(),
  }

  expected = """
    households                                  2
    past seasons                                2
    past seasons of 3 months                    2
    futures                                     2
    seasons in each future                      1
    herds followed                              4
    bad seasons that they met                   2
    animals needed to live on                  80
    budget, KSh a household a season       12,000
    premium limit, KSh an animal a season     400

    contract       premium  herds stayed  share  at end  bad, unpaid  bad, late
    prompt             300             2  50.0%   50.0%            0          0
    last month         300             1  25.0%   25.0%            0          0
    slow               300             1  25.0%   25.0%            0          2
    slow and dear      375             1  25.0%   25.0%            0          2
    no insurance         0             1  25.0%   25.0%            2          0

    Recommended: prompt

    animals        at start  + born  + bought  - died  - sold  = at end
    prompt              384       0         4      48       0       340
    last month          384       0         9      84       0       309
    slow                384       0         0     111       0       273
    slow and dear       384       0         0     111       0       273
    no insurance        384       0         0     111       0       273

    KSh            payouts  + sales  - feed  - food  - restocking  = left
    prompt          48,000        0  28,800       0        16,000   3,200
    last month      48,000        0  10,800       0        36,000   1,200
    slow                 0        0       0       0             0       0
    slow and dear        0        0       0       0             0       0
    no insurance         0        0       0       0             0       0

    payouts        awarded  - on the way  = received
    prompt          48,000             0      48,000
    last month      48,000             0      48,000
    slow            48,000        48,000           0
    slow and dear   38,400        38,400           0
    no insurance         0             0           0

    """
  expect_report(study, "--futures 2 --seasons 1", expected)
}

test "the books account for payouts that come seasons or years later" {
  study = StudyFiles {
    pasture: pasture_csv([season("good", [100, 100, 100]), season("dry", [30, 30])]),
    herds: herds_csv([128]),
    contracts: contracts_csv([
      "prompt,70,40,1,0,600,0",
      "slow,70,40,2,3,600,0",
      "years late,70,40,1,1000,600,0",
    ]),
    scheme: frail_scheme(),
  }

  expected = """
    households                                  1
    past seasons                                2
    past seasons of 2 months                    1  dry
    past seasons of 3 months                    1  good
    futures                                     2
    seasons in each future                      4
    herds followed                              2
    bad seasons that they met                   4
    animals needed to live on                  80
    budget, KSh a household a season       12,000
    premium limit, KSh an animal a season     400

    contract      premium  herds stayed   share  at end  bad, unpaid  bad, late
    prompt            300             2  100.0%  100.0%            0          0
    slow              300             0    0.0%    0.0%            0          4
    years late        300             0    0.0%    0.0%            0          4
    no insurance        0             0    0.0%    0.0%            4          0

    Recommended: prompt

    animals       at start  + born  + bought  - died  - sold  = at end
    prompt             256       0        14     102       0       168
    slow               256       0         4     112       0       148
    years late         256       0         0     175       0        81
    no insurance       256       0         0     175       0        81

    KSh           payouts  + sales  - feed  - food  - restocking  = left
    prompt         96,000        0  40,000       0        56,000       0
    slow           48,000        0  28,800       0        16,000   3,200
    years late          0        0       0       0             0       0
    no insurance        0        0       0       0             0       0

    payouts       awarded  - on the way  = received
    prompt         96,000             0      96,000
    slow           96,000        48,000      48,000
    years late     96,000        96,000           0
    no insurance        0             0           0

    """
  expect_report(study, "--futures 2 --seasons 4 --block 4", expected)
}

test "the books balance for herds that are empty, sold off or above the largest" {
  study = StudyFiles {
    pasture: pasture_csv([season("fair", [60, 100])]),
    herds: herds_csv([0, 2, 500]),
    contracts: contracts_csv(["prompt,70,40,1,0,300,0"]),
    scheme: scheme_json(budget: 1000, premium_limit: 200, herding: Herding {
      ..cattle(),
      living_cost: 3000,
      birth_percent: 25,
    }),
  }

  expected = """
    households                                 3
    past seasons                               1
    past seasons of 2 months                   1  fair
    futures                                    1
    seasons in each future                     2
    herds followed                             3
    bad seasons that they met                  0
    animals needed to live on                 50
    budget, KSh a household a season       1,000
    premium limit, KSh an animal a season    200

    contract      premium  herds stayed  share  at end  bad, unpaid  bad, late
    prompt            100             1  33.3%   33.3%            0          0
    no insurance        0             1  33.3%   33.3%            0          0

    No recommendation: nothing within the limit keeps more herds than no insurance.

    animals       at start  + born  + bought  - died  - sold  = at end
    prompt             502       0         0       0       2       500
    no insurance       502       0         0       0       2       500

    KSh           payouts  + sales  - feed  - food  - restocking  = left
    prompt          6,000    4,000       0   8,000             0   2,000
    no insurance        0    4,000       0   4,000             0       0

    payouts       awarded  - on the way  = received
    prompt          6,000             0       6,000
    no insurance        0             0           0

    """
  expect_report(study, "--futures 1 --seasons 2", expected)
}
