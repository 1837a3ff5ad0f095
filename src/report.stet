// The text that the command prints.
import unicode
import ./books { Total }
import ./comparison { Candidate, Comparison, Study }
import ./futures { Sampling }
import ./history { Length }
import ./names
import ./outcomes { Outcome }
import ./units { Shillings }

// Sets out the study, ranks the contracts, and ends with the recommendation.
pub fn summary(study: Study, sampling: Sampling, compared: Comparison) -> Text {
  var parts: List<Text> = [
    introduction(study, sampling, compared.uninsured.outcome),
    ranking(compared, study.premium_limit),
  ]

  if study.contracts.any(contract => contract.sets_cover()) { parts.push(coverage(compared)) }
  parts.push(verdict(compared, study.premium_limit))
  parts.join("\n")
}

fn introduction(study: Study, sampling: Sampling, uninsured: Outcome) -> Text {
  district = study.district
  sizes: List<List<Text>> = [
    ["households", district.herds.size.with_commas()],
    ["past seasons", district.history.size.with_commas()],
  ]
  lengths = history.lengths(district.history).map(length_row)
  figures: List<List<Text>> = [
    ["futures", sampling.future_count(district.history).with_commas()],
    ["seasons in each future", sampling.seasons.with_commas()],
    ["herds followed", uninsured.herds.with_commas()],
    ["bad seasons that they met", uninsured.bad_seasons.with_commas()],
    ["animals needed to live on", district.herding.viable_herd.with_commas()],
    ["budget, KSh a household a season", study.budget.with_commas()],
    ["premium limit, KSh an animal a season", study.premium_limit.with_commas()],
  ]

  unicode.format_table(sizes + lengths + figures, [:left, :right])
}

// A season with a length of its own may be a slip in pasture.csv, so it's named.
fn length_row(length: Length) -> List<Text> {
  var row: List<Text> = [
    "past seasons of {length.months.with_noun("month")}",
    length.names.size.with_commas(),
  ]

  if length.names is [name] {
    // A cell can still end in a no-break space, and a line mustn't.
    row.push(unicode.split_suffix_where(names.printed(name), c => c.is_space()).0)
  }

  row
}

// The candidates from best to worst, and then no insurance.
fn in_order(compared: Comparison) -> List<Candidate> {
  compared.candidates.sorted_by(candidate => candidate.rank()) + [compared.uninsured]
}

fn ranking(compared: Comparison, premium_limit: Shillings) -> Text {
  var rows: List<List<Text>> = [
    ["contract", "premium", "herds stayed", "share", "at end", "bad, unpaid", "bad, late"],
  ]

  for candidate in in_order(compared) {
    outcome = candidate.outcome
    var row: List<Text> = [
      names.printed(candidate.name),
      candidate.premium.with_commas(),
      outcome.stayed_viable.with_commas(),
      percentage(outcome.stayed_viable, outcome.herds),
      percentage(outcome.ended_viable, outcome.herds),
      outcome.bad_unpaid.with_commas(),
      outcome.bad_paid_late.with_commas(),
    ]

    var marks = List<Text>()
    if not candidate.is_within(premium_limit) { marks.push("above the limit") }
    if candidate.misses_deadline { marks.push("misses its deadline") }
    if not marks.is_empty() { row.push(marks.join(", ")) }
    rows.push(row)
  }

  name_and_numbers(rows)
}

// Who each contract covers, what it costs, and the most that it pays one household.
fn coverage(compared: Comparison) -> Text {
  var rows: List<List<Text>> = [
    ["cover", "households", "animals insured", "cost a season", "largest payout"],
  ]

  for candidate in in_order(compared) {
    covered = candidate.coverage
    rows.push([
      names.printed(candidate.name),
      covered.households.with_commas(),
      covered.animals?.with_commas() else "-",
      covered.cost.with_commas(),
      covered.largest_payout.with_commas(),
    ])
  }

  name_and_numbers(rows)
}

// Where every animal and every shilling came from and went, over all households and futures.
pub fn books(compared: Comparison) -> Text {
  var animals: List<List<Text>> = [
    ["animals", "at start", "+ born", "+ bought", "- died", "- sold", "= at end"],
  ]
  var money: List<List<Text>> = [
    ["KSh", "payouts", "+ sales", "- feed", "- food", "- restocking", "= left"],
  ]
  var payouts: List<List<Text>> = [["payouts", "awarded", "- on the way", "= received"]]
  for candidate in in_order(compared) {
    kept = candidate.outcome.books else panic("the books weren't kept")
    animals.push(books_row(candidate.name, [
      kept.opening_herd,
      kept.born,
      kept.bought,
      kept.died,
      kept.sold,
      kept.closing_herd,
    ]))
    left = kept.closing_fund + kept.closing_savings
    money.push(books_row(candidate.name, [
      kept.payouts,
      kept.sales,
      kept.feed,
      kept.food,
      kept.restocking,
      left,
    ]))
    payouts.push(books_row(candidate.name, [
      candidate.awarded,
      candidate.on_the_way(),
      kept.payouts,
    ]))
  }

  [animals, money, payouts].map(rows => name_and_numbers(rows)).join("\n")
}

fn books_row(name: Str, amounts: [Total]) -> List<Text> {
  [names.printed(name)] + amounts.map(amount => amount.text().with_commas())
}

// A row has a name and up to six numbers.
fn name_and_numbers(rows: [List<Text>]) -> Text {
  unicode.format_table(rows, [:left, :right, :right, :right, :right, :right, :right])
}

fn percentage(part: Size, whole: Size) -> Text {
  tenths = part.mul_div(1000, whole, :half_up) else panic("a study follows at least one herd")
  "{tenths / 10}.{tenths % 10}%"
}

fn verdict(compared: Comparison, premium_limit: Shillings) -> Text {
  if compared.recommended is some(at) {
    return "Recommended: {names.printed(compared.candidates[at].name)}\n"
  }

  if compared.candidates.any(candidate => candidate.is_within(premium_limit)) {
    "No recommendation: nothing within the limit keeps more herds than no insurance.\n"
  } else {
    "No recommendation: every contract is above the premium limit.\n"
  }
}

expect [percentage(0, 7), percentage(2, 3), percentage(7, 7)] == ["0.0%", "66.7%", "100.0%"]
