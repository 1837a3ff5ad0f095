import ./samples { early_contract, season_of }

test "the payout rises in a straight line from the trigger to the exit" {
  payouts = [81, 80, 79, 60, 41, 40, 0].map(index => early_contract().payout_at(index))
  expect payouts == [0, 0, 25, 500, 975, 1000, 1000]
}

test "the index is the mean of the watched months, rounded down" {
  expect early_contract().index(season_of([70, 51, 0, 0])) == 60
  expect early_contract().payout(season_of([70, 51, 0, 0])) == 500
}

test "a drought that starts after the watched months pays nothing" {
  expect early_contract().payout(season_of([100, 100, 0, 0])) == 0
}

test "the delay starts when the watched months or the season end" {
  slow = Contract { ..early_contract(), delay_months: 3 }
  expect slow.arrival_month(season_of([50, 50, 50, 50])) == 5
  expect slow.arrival_month(season_of([50])) == 4
  expect slow.index(season_of([50])) == 50
}
