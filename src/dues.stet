// What a policy pays in each month of one future, in a form that the lanes can use. Working it out
// for one household at a time, as the plain version does, would take longer than following them.
part proofs/dues

import ./cover { Cover }
import ./futures { Draw }
import ./plain { District }
import ./pricing { Award, Policy, shilling }
import ./rows { max_total }
import ./truth { World }
import ./units { Animals }

// The money that reaches the household with the most shares. No other gets more in any month.
pub fn largest(district: District, policy: Policy, future: [Draw]) -> List<Size> {
  claim are_largest(result, World { district, future }, policy)

  cover = policy.cover
  shares = if cover.max_insured is none { 1 } else { cover.most_shares(district.herds) }
  proof most_shares_get_most(World { district, future }, policy, shares)
  futures.arrivals(policy, district.history, future, shares)
}

// Whether a lane has room for all this money.
pub fn fit(amounts: [Size]) -> Bool {
  claim result == (amounts.sum() <= max_total)

  amounts.sum(amount => i128(amount)) <= max_total
}

pub data Dues {
  cover: Cover,
  is_even: Bool,              // If so, every household gets the largest amounts.
  awards: List<List<Award>>,  // If not, each month has those that are due in it.
}

pub fn Dues.new(district: District, policy: Policy, future: [Draw]) -> Dues {
  claim result.are_for(World { district, future }, policy)

  is_even = policy.cover.is_even()
  awards = if is_even { [] } else { futures.awards_by_month(policy, district.history, future) }
  Dues { cover: policy.cover, is_even, awards }
}

// What each lane gets in a month in which some household is paid. `herds` are those at the start.
pub inline fn Dues.to_each<n>(self, month: Size, herds: [u16; n]) -> [i32; n] {
  proved require every herd in herds { @to_one(month, herd) <= max_total }
  claim every k, amount in result { amount == @to_one(month, herds[k]) }

  var amounts = [i32(0); n]
  for done, award in @awards[month] {
    invariant every k, amount in amounts {
      amount == worth(@awards[month][..done], @cover.shares(herds[k]))
    }

    (whole, fraction) = (Int(i32(award.amount)), award.fraction)
    for k in 0..n {
      invariant every j, amount in amounts {
        amount
          == worth(@awards[month][..if j < k { done + 1 } else { done }], @cover.shares(herds[j]))
      }

      shares = @cover.shares(herds[k])
      proof one_more_award(@awards[month], done, shares)
      amounts[k] = amounts[k] +% i32.wrap(shares * whole + shares * fraction / shilling)
    }
  }

  amounts
}
