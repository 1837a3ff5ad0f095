import ./cover { Cover }
import ./engines { expect_agreement, route_of }
import ./rows { max_total }
import ./samples {
  any_future, any_marginal_district, any_policy_with_cover, goats, policy_paying, season_of,
}

test "payouts that just fill a lane stay in it, and a shilling more is followed plainly" {
  district = District {
    history: [season_of([32, 32])],
    herds: [0, 110, 200, 250],
    herding: goats(),
  }

  future = List.filled(2, Draw { season: 0, key: 7 })
  (cover, amount) = each(
    (Cover { min_herd: 110, max_herd: 110 }, max_total / 2),
    (Cover { max_herd: 200, max_insured: 400 }, max_total / 400),
  )

  extra = each(0, 1)
  policies = [
    policy_paying([amount + extra], arrival_month: 0, cover: cover),
    pricing.no_insurance(district.history),
  ]
  expect route_of(each(:counting, :bookkeeping), district, policies, future)
    == if extra == 1 { :windfalls } else { :lanes }
  expect_agreement(district, policies, future)
}

test "the engines agree when some policies pay too much for a lane" (_run: u32) {
  var district = any_marginal_district()
  district.herds.truncate(12)
  policies = [max_total, 1000, max_total].map(money => any_policy_with_cover(district, money))
  expect_agreement(district, policies, any_future(district, 3))
}
