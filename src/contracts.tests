import ./samples { early_contract, season_of }

test "the payout rises in a straight line from the trigger to the exit" {
  payouts = [81, 80, 79, 60, 41, 40, 0].map(index => early_contract().payout_at(index))
  expect payouts == [0, 0, 25, 500, 975, 1000, 1000]
}

test "the index is the mean of the watched months, rounded down" {
  expect early_contract().index(season_of([70, 51, 0, 0])) == 60
  expect early_contract().payout(season_of([70, 51, 0, 0])) == 500
}

test "a drought that starts after the watched months pays nothing" {
  expect early_contract().payout(season_of([100, 100, 0, 0])) == 0
}

test "the delay starts when the watched months or the season end" {
  slow = Contract { ..early_contract(), delay_months: 3 }
  expect slow.arrival_month(season_of([50, 50, 50, 50])) == 5
  expect slow.arrival_month(season_of([50])) == 4
  expect slow.index(season_of([50])) == 50
}

// When the payout arrives, in a season of this many months.
fn arrival_in(
  months: Size,
  watch: WatchMonths,
  delay: DelayMonths,
  deadline: DeadlineMonths,
) -> Size {
  contract = Contract {
    ..early_contract(),
    watch_months: watch,
    delay_months: delay,
    deadline_months: deadline,
  }

  contract.arrival_month(season_of(List.filled(months, 50)))
}

test "a deadline is counted from the end of the payout's own season" {
  expect arrival_in(7, watch: 3, delay: 1000, deadline: 1) == 6
  expect arrival_in(7, watch: 3, delay: 3, deadline: 2) == 5
  expect arrival_in(5, watch: 3, delay: 3, deadline: 2) == 3
}

test "a payout that's in time for its deadline isn't moved" {
  expect [0, 1, 2, 3].map(delay => arrival_in(7, watch: 3, delay: delay, deadline: 2))
    == [3, 4, 5, 5]
}

test "no deadline brings a payout before the watched months are over" {
  delay = each(0, 1, 1000)
  expect arrival_in(5, watch: 3, delay: delay, deadline: each(3, 5, 6, 12)) == 3
  expect arrival_in(5, watch: each(5, 12), delay: delay, deadline: 1) == 5
  expect arrival_in(1, watch: 1, delay: delay, deadline: 1) == 1
}
