import ./history { History }
import ./samples { any_district, any_future, any_policy_with_cover, goats, policy_of, season_of }

test "each lane gets what the plain version pays, and none more than the largest" (_run: u32) {
  district = any_district(rows.max_herd, 1_000_000)
  (policy, future) = (any_policy_with_cover(district, 1_000_000), any_future(district, 5))
  (most, own_dues) = (largest(district, policy, future), Dues(district, policy, future))
  for herd in district.herds.first_items(4) {
    plainly = futures.arrivals(policy, district.history, future, policy.cover.shares(herd))
    for month, amount in plainly {
      expect amount <= most[month]
      if own_dues.is_even {
        expect amount == most[month]
      } else {
        expect own_dues.to_each<1>(month, [u16(herd)])[0] == amount
      }
    }
  }
}

test "two awards that arrive together are each rounded down" {
  history: History = [season_of([0]), season_of([0])]
  district = District { history, herds: [1, 2, 3], herding: goats() }
  awards = [1, 0].map(arrival_month => Award { amount: 10, fraction: shilling / 2, arrival_month })
  policy = policy_of(awards, Cover { max_insured: 9 })
  future = [0, 1].map(season => Draw { season, key: 0 })
  expect Dues(district, policy, future).to_each<3>(1, [1, 2, 3]) == [20, 42, 62]
}
