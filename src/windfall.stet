// A policy that gives a district's budget to a few households can pay them more than a lane holds.
// The lanes then follow no insurance in its place, which is right for every household with no
// shares, and only the others are followed plainly. engines.stet puts these steps together.
import ./dues
import ./futures { Draw }
import ./outcomes { Outcome }
import ./plain { District }
import ./pricing { Policy }
import ./rows
import ./truth { Figure, World, figure_of }

// Whether some policy pays too much for a lane, and only those that choose their cover do.
pub fn is_needed(policies: [Policy], arrivals: [List<Size>]) -> Bool {
  var has_windfall = false
  for at, amounts in arrivals {
    if dues.fit(amounts) { continue }
    if policies[at].cover.is_even() { return false }
    has_windfall = true
  }

  has_windfall
}

// The policies for the lanes to follow. `arrivals` has each one's largest payments.
pub fn stand_ins(district: District, policies: [Policy], arrivals: [List<Size>]) -> List<Policy> {
  claim stand_in_for(result, district, policies, arrivals)

  List.filled_by(policies.size, at => {
    if dues.fit(arrivals[at]) { policies[at] } else { pricing.no_insurance(district.history) }
  })
}

pub spec fn stand_in_for(
  followed: [Policy],
  district: District,
  policies: [Policy],
  arrivals: [List<Size>],
) -> Bool {
  followed.size == policies.size and every at, policy in followed {
    arrivals.get(at) is some(amounts)
      and policy
        == if amounts.sum() <= rows.max_total {
          policies[at]
        } else {
          pricing.no_insurance(district.history)
        }
  }
}

// Those stand-ins' own largest payments.
pub fn stand_in_arrivals(
  arrivals: [List<Size>],
  world: ProofOnly<World>,
  policies: ProofOnly<List<Policy>>,
  followed: ProofOnly<List<Policy>>,
) -> List<List<Size>> {
  proved require dues.are_all_largest(arrivals, world, policies)
  proved require stand_in_for(followed, world.district, policies, arrivals)
  claim dues.are_paid(result, world, followed) by {
    prove every at, amounts in result {
      dues.are_largest(amounts, world, followed[at]) and amounts.sum() <= rows.max_total
    } by {
      if arrivals[at].sum() > rows.max_total { dues.no_insurance_pays_nothing(amounts, world) }
    }
  }

  arrivals.map(amounts => if dues.fit(amounts) {
    amounts
  } else {
    List.filled(amounts.size, Size(0))
  })
}

// Turns the outcomes of those stand-ins into the policies' own.
pub fn put_right(
  district: District,
  policies: [Policy],
  future: [Draw],
  arrivals: [List<Size>],
  found: [Outcome],
  with_books: Bool,
  followed: ProofOnly<List<Policy>>,
) -> List<Outcome> {
  spec world = World { district, future }
  proved require stand_in_for(followed, district, policies, arrivals)
  proved require world.are_right(followed, found, with_books)
  claim world.are_right(policies, result, with_books)

  List.filled_by(policies.size, at => {
    if dues.fit(arrivals[at]) {
      found[at]
    } else {
      insure(district, policies[at], future, found[at], with_books)
    }
  })
}

// Swaps each covered household's life with no insurance for its life under the policy.
fn insure(
  district: District,
  policy: Policy,
  future: [Draw],
  uninsured: Outcome,
  with_books: Bool,
) -> Outcome {
  spec world = World { district, future }
  proved require world.is_right(pricing.no_insurance(district.history), uninsured, with_books)
  claim world.is_right(policy, result, with_books)

  nothing = pricing.no_insurance(district.history)
  var total = uninsured
  for household, herd in district.herds {
    invariant every figure: Figure {
      if with_books or truth.is_count(figure) {
        figure_of(total, figure) + world.total(nothing, household, figure)
          == figure_of(uninsured, figure) + world.total(policy, household, figure)
      }
    }

    if policy.cover.shares(herd) == 0 {
      proof world.no_shares_is_no_insurance(policy, household)
      continue
    }

    total = total.plus(plain.run_household(district, policy, future, household, with_books))
      .minus(plain.run_household(district, nothing, future, household, with_books))
  }

  total
}
