// What the command makes of names and of slips in a study's files. inputs.tests has many more.
import sim
import unicode
import server/scenarios
import ./futures { Sampling }
import ./herding { Herding }
import ./main { expect_refusal, expect_report, output_of, plain_report }
import ./samples
import ./studies {
  PastSeason, StudyFiles, cattle, contracts_csv, frail_scheme, herds_csv, pasture_csv, scheme_json,
  season, small_study,
}

with scenarios

test "a name can't send control codes to the terminal" {
  study = small_study().changed(:contracts, "prompt", "pro\u{1b}mpt")
  expect output_of(study, "--futures 2 --seasons 1").count("pro\u{fffd}mpt") == 2
}

test "a contract can't pass for no insurance, or for another contract" {
  expect_refusal(
    small_study().changed(:contracts, "prompt", each("no insurance", "No Insurance")),
    `contracts.csv: a contract can't be named "no insurance"`,
  )

  // A spreadsheet doesn't show a no-break space.
  expect_refusal(
    small_study().changed(:contracts, "slow", "prompt\u{a0}"),
    "contracts.csv: two contracts are named \"prompt\u{a0}\"",
  )
}

// One of a few names, perhaps with something that's hard to see or can't be printed.
fn any_name() -> Text {
  marks = ["", "", "\u{a0}", "\u{200e}", "\u{202e}", "\u{1b}", "\u{7}"]
  name = sim.one_of(["caf\u{e9}", "cafe\u{301}", "early", "Early", "no insurance", "No insurance"])
  "{sim.one_of(marks)}{name}{sim.one_of(marks)}"
}

test "a study is refused, or its rows read differently and the winner's is recommended" (
  seed: Int,
) {
  (winner, loser) = (any_name(), any_name())
  files = small_study().changed(:contracts, "prompt", winner).changed(:contracts, "slow", loser)
  study = files.parse() catch e {
    expect e.input is :contracts
    return
  }

  printed = plain_report(study, Sampling { futures: 2, seasons: 1, block: 1, seed })
  lines = printed.lines()
  names = lines[13..16].map(row => Text(row.cut_text("  ").0))
  expect Set.of(names.map(name => unicode.name_key(name))).size == 3
  expect lines[17] == "Recommended: {names[0]}"
}

// One herd and one contract, with these past seasons.
fn study_with(seasons: [PastSeason]) -> StudyFiles {
  StudyFiles {
    pasture: pasture_csv(seasons),
    herds: herds_csv([128]),
    contracts: contracts_csv(["prompt,70,40,1,0,600,0"]),
    scheme: frail_scheme(),
  }
}

test "a slip in the case of a season's name doesn't make another season" {
  expect_refusal(
    study_with([
      season("2008 long", [100, 100, 100]),
      season("2009 Long", [30]),
      season("2009 long", [30, 30]),
    ]),
    `pasture.csv: seasons "2009 Long" and "2009 long" have the same name`,
  )

  expect_refusal(
    study_with([season("wet", [100, 100]), season("dry", [30, 30]), season("WET", [100, 100])]),
    `pasture.csv: seasons "wet" and "WET" have the same name`,
  )
}

test "a misspelled season shows in the rows of lengths" {
  study = study_with([
    season("2008 long", [100, 100, 100]),
    season("2009 lnog", [30]),
    season("2009 long", [30, 30]),
    season("2010 long", [100, 100, 100]),
  ])

  expected = """
    households                                  1
    past seasons                                4
    past seasons of 1 month                     1  2009 lnog
    past seasons of 2 months                    1  2009 long
    past seasons of 3 months                    2
    futures                                     4
    seasons in each future                      1
    herds followed                              4
    bad seasons that they met                   2
    animals needed to live on                  80
    budget, KSh a household a season       12,000
    premium limit, KSh an animal a season     400

    contract      premium  herds stayed   share  at end  bad, unpaid  bad, late
    prompt            300             4  100.0%  100.0%            0          1
    no insurance        0             3   75.0%   75.0%            2          0

    Recommended: prompt

    """
  expect_report(study, "--futures 1 --seasons 1", expected)
}

test "a space after a season's name makes no new season" {
  study = study_with([
    season("2008 long", [100, 100, 100]),
    season("2009 long ", [30]),
    season("2009 long", [30, 30]),
    season("2010 long", [100, 100, 100]),
  ])

  expected = """
    households                                  1
    past seasons                                3
    past seasons of 3 months                    3
    futures                                     3
    seasons in each future                      1
    herds followed                              3
    bad seasons that they met                   1
    animals needed to live on                  80
    budget, KSh a household a season       12,000
    premium limit, KSh an animal a season     400

    contract      premium  herds stayed   share  at end  bad, unpaid  bad, late
    prompt            200             3  100.0%  100.0%            0          0
    no insurance        0             2   66.7%   66.7%            1          0

    Recommended: prompt

    """
  expect_report(study, "--futures 1 --seasons 1", expected)
}

// What may end a season's name, and how that's shown at the end of a row.
const endings: List<(Text, Text)> = [
  ("", ""),
  (" \u{96e8}", " \u{96e8}"),
  ("\u{1b}", "\u{fffd}"),
  ("\u{200e}", "\u{fffd}"),
  (" \u{a0}", ""),
]

test "the rows of lengths account for every season and month of any pasture.csv" (count: u8) {
  lengths = List.filled_by(1 + count % 30, _ => samples.any_between(1, 12))
  (ending, shown) = sim.one_of(endings)
  seasons =
    List.filled_by(lengths.size, at => season("Year {at}{ending}", List.filled(lengths[at], 100)))
  pasture = pasture_csv(seasons, fodder_cost: 1, sale_price: 1)

  var expected: List<Text> = ["past seasons".pad_end(39) + "{lengths.size}".pad_start(6)]
  for months in 1..=12 {
    first = lengths.find(months) else continue
    alike = lengths.count(length => length == months)
    label = if months == 1 { "past seasons of 1 month" } else { "past seasons of {months} months" }
    name = if alike == 1 { "  Year {first}{shown}" } else { "" }
    expected.push(label.pad_end(39) + "{alike}".pad_start(6) + name)
  }

  study = StudyFiles { ..small_study(), pasture }.parse()
  printed = plain_report(study, Sampling { futures: 1, seasons: 1, block: 1, seed: 1 })
  lines = printed.lines().map(line => Text(line))
  expect lines[1..][..expected.size] == expected
  expect lines[1 + expected.size].starts_with("futures ")
  expect not lines.any(line => line.ends_with(" "))
}

test "a pasture.csv that's sorted by month name, or newest first, exits with 1" {
  sorted = study_with([
    season("2008 long", [100, 90, 80, 70], months: "Mar,Apr,May,Jun"),
    season("2008 short", [40, 0, 20, 50, 60], months: "Dec,Feb,Jan,Nov,Oct"),
  ])
  expect_refusal(sorted, `pasture.csv: in season "2008 short", Feb isn't the month after Dec`)

  backward = study_with([season("2009 long", [0, 20, 50, 60], months: "06,05,04,03")])
  expect_refusal(backward, `pasture.csv: in season "2009 long", 05 isn't the month after 06`)
}

test "a heading that's nearly an optional column's exits with 1" {
  capital = contracts_csv(["slow,70,40,3,3,1400,20,2"], "Deadline_months")
  expect_refusal(
    StudyFiles { ..small_study(), contracts: capital },
    `contracts.csv: the heading "Deadline_months" has to be spelled "deadline_months"`,
  )

  plural = contracts_csv(["small,70,40,3,0,1400,20,1,120"], "min_herd,max herds")
  expect_refusal(
    StudyFiles { ..small_study(), contracts: plural },
    `contracts.csv: the heading "max herds" has to be spelled "max_herd"`,
  )
}

fn as_exported(csv: Str) -> Text { "\u{feff}" + csv.replace("\n", "\r\n") }

test "a spreadsheet's marks, line endings, quotes and blank rows change nothing" {
  pasture = pasture_csv([season("wet", [100, 100, 100]), season("dry", [60, 0, 0])])
  contracts = contracts_csv([`"prompt, dear",70,40,1,0,1206,0`, "slow,70,40,3,1,500,20"])
  study = StudyFiles {
    pasture: as_exported(pasture),
    herds: as_exported("household,animals\n1,64\n\n2,96\n"),
    contracts: as_exported(contracts),
    scheme: scheme_json(budget: 12_000, premium_limit: 200, herding: Herding {
      ..cattle(),
      birth_percent: 25,
    }),
  }

  expected = """
    households                                  2
    past seasons                                2
    past seasons of 3 months                    2
    futures                                     2
    seasons in each future                      1
    herds followed                              4
    bad seasons that they met                   2
    animals needed to live on                  50
    budget, KSh a household a season       12,000
    premium limit, KSh an animal a season     200

    contract      premium  herds stayed   share  at end  bad, unpaid  bad, late
    prompt, dear      201             4  100.0%  100.0%            0          0  above the limit
    slow              300             3   75.0%   75.0%            0          2  above the limit
    no insurance        0             3   75.0%   75.0%            2          0

    No recommendation: every contract is above the premium limit.

    """
  expect_report(study, "--futures 2 --seasons 1", expected)
}

test "a viable herd above the largest exits with 1" {
  expect_refusal(
    small_study().changed(:scheme, `"largest_herd": 400`, `"largest_herd": 99`),
    `scheme.json: "herding": viable_herd can't be above largest_herd`,
  )
}
