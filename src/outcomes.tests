import ./plain
import ./samples { any_district, any_future, any_policy }

// This stands for a million futures, each with a million times the households.
const doublings = 40

test "the books add up exactly, however large the study" (seasons: u8) {
  district = any_district(1_000_000, 10_000_000)
  future = any_future(district, 1 + seasons % 4)
  one = plain.run_future(district, [any_policy(district, 10_000_000)], future)[0]
  var sum = one
  for _ in 0..doublings { sum = sum.plus(sum) }

  expect sum.herds == one.herds << doublings
  expect figures(sum) == figures(one).map(figure => figure << doublings)
}

fn figures(outcome: Outcome) -> List<i128> {
  kept = outcome.books else panic("the plain version keeps the books")
  [
    kept.opening_herd,
    kept.born,
    kept.bought,
    kept.died,
    kept.sold,
    kept.closing_herd,
    kept.payouts,
    kept.sales,
    kept.feed,
    kept.food,
    kept.restocking,
    kept.closing_fund,
    kept.closing_savings,
  ]
}
