import sim
import ./samples { any_future, any_marginal_district, any_policy_with_cover }

test "bad seasons are unpaid or late just as in the plain version" (_run: u32) {
  district = any_marginal_district()
  policies = [1, 1000].map(money => any_policy_with_cover(district, money))
  future = any_future(district, 1 + Sim.below(3))
  bad_seasons = future.map(draw => plain.run_future(district, policies[..1], [draw])[0].bad_seasons)
  found = count(district, future, Terms<i32>.new(district, future), policies, bad_seasons)
  expect found == plain.run_future(district, policies, future).map(outcome => Misses {
    bad: outcome.bad_seasons,
    unpaid: outcome.bad_unpaid,
    late: outcome.bad_paid_late,
  })
}
