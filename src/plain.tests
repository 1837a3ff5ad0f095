import ./contracts { Contract }
import ./cover { Cover }
import ./pricing { Award }
import ./samples {
  any_future, any_marginal_district, any_policy_with_cover, early_contract, goats, policy_of,
  season_of,
}

// The first season is good. The second starts poorly and ends in drought, and the third looks good
// until its drought.
fn district_of(take herds: List<Animals>) -> District {
  history: History = [
    season_of([100, 100, 100, 100]),
    season_of([70, 70, 32, 32]),
    season_of([100, 100, 32, 32]),
  ]

  District { history, herds, herding: Herding { ..goats(), living_cost: 0 } }
}

fn future_of(seasons: [Size]) -> List<Draw> { seasons.map(season => Draw { season, key: 0 }) }

// The second season is the only one that pays, so it gets 96,000.
fn outcome_with(
  delay_months: contracts.DelayMonths,
  take herds: List<Animals>,
  seasons: [Size],
) -> Outcome {
  district = district_of(herds)
  policy = pricing.price(
    Contract { ..early_contract(), delay_months },
    district.history,
    district.herds,
    32_000,
  )
  run_future(district, [policy], future_of(seasons))[0]
}

fn Outcome.kept(self) -> Books { @books else panic("the plain version keeps the books") }

test "a prompt payout keeps a herd that the same payout loses by being late" {
  prompt = outcome_with(0, [160], [1, 0])
  expect (prompt.stayed_viable, prompt.kept().died, prompt.kept().feed) == (1, 0, 32_000)
  expect (prompt.bad_seasons, prompt.bad_unpaid, prompt.bad_paid_late) == (1, 0, 0)

  late = outcome_with(2, [160], [1, 0])
  expect (late.stayed_viable, late.kept().died, late.kept().feed) == (0, 70, 0)
  expect (late.bad_seasons, late.bad_unpaid, late.bad_paid_late) == (1, 0, 1)
  expect late.kept().payouts == prompt.kept().payouts
  expect late.ended_viable == 1
}

test "a payout in a season's last month isn't late" {
  outcome = outcome_with(1, [160], [1])
  expect (outcome.bad_paid_late, outcome.kept().died, outcome.kept().feed) == (0, 40, 12_000)
}

test "a drought that the index missed counts once for each household" {
  outcome = outcome_with(0, [160, 320], [2])
  expect (outcome.herds, outcome.bad_seasons, outcome.bad_unpaid) == (2, 2, 2)
  expect outcome.kept() == Books { opening_herd: 480, died: 210, closing_herd: 270 }
}

test "a herd of exactly the viable size has stayed" {
  expect outcome_with(0, [80], [0]).stayed_viable == 1
  expect outcome_with(0, [76], [0]).stayed_viable == 0
}

// Every season pays three eighths of a shilling for each share, after it's over.
fn outcome_under(cover: Cover, take herds: List<Animals>, seasons: [Size]) -> Outcome {
  award = Award { amount: 0, fraction: pricing.shilling * 3 / 8, arrival_month: 4 }
  policy = policy_of(List.filled(3, award), cover)
  run_future(district_of(herds), [policy], future_of(seasons))[0]
}

test "a bad season is unpaid or late by the household's own award" {
  outcome = outcome_under(Cover { max_herd: 100, max_insured: 16 }, [0, 2, 3, 100, 101], [1, 0])
  expect (outcome.bad_seasons, outcome.bad_unpaid, outcome.bad_paid_late) == (5, 3, 2)
  expect outcome.kept().payouts == 1 + 6
}

test "a household keeps its shares as its herd shrinks or grows" {
  cover = Cover { min_herd: 80, max_herd: 80, max_insured: 1000 }
  expect outcome_under(cover, [79, 80, 81], List.filled(5, each(0, 2))).kept().payouts == 4 * 30
}

test "a household with no shares lives as it does with no insurance" (_run: u32) {
  district = any_marginal_district()
  policy = any_policy_with_cover(district, district.herding.restock_price)
  (future, uninsured) = (any_future(district, 3), pricing.no_insurance(district.history))
  for household, herd in district.herds.first_items(10) {
    if policy.cover.shares(herd) > 0 { continue }

    arrivals = futures.arrivals(policy, district.history, future, shares: 0)
    nothing = futures.arrivals(uninsured, district.history, future, shares: 1)
    expect household_outcome(district, policy, future, household, arrivals)
      == household_outcome(district, uninsured, future, household, nothing)
  }
}

fn months_under(policy: Policy, district: District, future: [Draw]) -> List<herding.Entry> {
  arrivals = futures.arrivals(policy, district.history, future, shares: 1)
  var family = Family { household: 0, holdings: Holdings { herd: district.herds[0] } }
  var months = List<herding.Entry>()
  for draw in future { months.extend(family.live(district, draw, arrivals).months) }
  months
}

type PastSeason = Int where 0 <= it <= 2

test "until money arrives, an insured family lives as an uninsured one does" (
  seasons: List<PastSeason>,
  delay_months: u8,
  herd: u8,
) {
  district = district_of([herd])
  future = future_of(seasons.map(season => Size(season)))
  contract = Contract { ..early_contract(), delay_months: delay_months % 10 }
  insured =
    months_under(pricing.price(contract, district.history, district.herds, 5000), district, future)
  uninsured = months_under(pricing.no_insurance(district.history), district, future)

  first_arrival = (seasons.find(1) else seasons.size) * 4 + 2 + contract.delay_months
  expect insured.first_items(first_arrival) == uninsured.first_items(first_arrival)
  if first_arrival < insured.size { expect insured[first_arrival].flows.payouts == 15_000 }
}

// The second season's first two months are watched, and its last two are the drought.
test "under any deadline, a family lives as an uninsured one until the watched months are over" {
  (district, future) = (district_of([160]), future_of([1]))
  deadline_months = each(1..13)
  contract = Contract { ..early_contract(), delay_months: 9, deadline_months }
  insured =
    months_under(pricing.price(contract, district.history, district.herds, 5000), district, future)
  uninsured = months_under(pricing.no_insurance(district.history), district, future)

  expect insured[..2] == uninsured[..2]
  expect insured.map(month => month.flows.payouts)
    == if deadline_months == 1 { [0, 0, 0, 15_000] } else { [0, 0, 15_000, 0] }
}
