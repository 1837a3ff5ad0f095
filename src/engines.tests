// Checks that both engines with lanes give the plain version's outcomes.
pub fn expect_agreement(district: District, policies: [Policy], future: [Draw]) {
  expected = plain.run_future(district, policies, future)
  expect run_by_route(:bookkeeping, district, policies, future) == expected
  expect run_by_route(:counting, district, policies, future)
    == expected.map(outcome => Outcome { ..outcome, books: none })
}

pub fn route_of(
  engine: LaneEngine,
  district: District,
  policies: [Policy],
  future: [Draw],
) -> Route {
  arrivals = policies.map(policy => dues.largest(district, policy, future))
  route(engine, district, policies, future, arrivals)
}
