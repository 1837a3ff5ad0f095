// Finds the herds that are too small to be viable at a future's end, even with the best of luck.
//
// It counts a family's worth in animals: its herd, its savings at the best sale price, and its fund
// at that or the restocking price, whichever buys more. Then no trade adds to it, and deaths and
// feed only take from it. So the most that it can come to follows from the payouts, the births, and
// the cost of living on the best pasture that a family can have.
import ./futures { Draw }
import ./herding { chance_of }
import ./luck { certain }
import ./plain { District }
import ./rows { Lane }
import ./schedule { Schedule, batch_size }
import ./terms { Terms }

// This is far more than the floats' rounding adds up to in the longest future.
const margin = 0.01

// For the start of each season and the end of the last, and for each policy, a herd below this has
// no hope. That goes for the policies that will fork from it too.
pub simd fn least_herds<T: Lane>(
  district: District,
  future: [Draw],
  own_terms: Terms<T>,
  plan: Schedule,
) -> List<[T; batch_size]> {
  rules = district.herding
  per_saved = 1.0 / F64(own_terms.best_sale)
  per_paid = 1.0 / F64(min(own_terms.best_sale, rules.restock_price))
  growth = 1.0 + F64(chance_of(rules.birth_percent)) / F64(certain)

  // Below the largest herd, a season ends with less than a sale's price in savings, and with too
  // little in the fund to buy an animal.
  most_in_cash = 1.0 + F64(rules.restock_price) * per_paid
  ceiling = F64(rules.largest_herd)

  var needed = [F64(rules.viable_herd); batch_size]
  var herds = List.filled(future.size + 1, [own_terms.rules.viable_herd; batch_size])
  for season, draw in reverse future {
    // A lucky roll adds up to one birth.
    for slot in 0..batch_size { needed[slot] = (needed[slot] - 1.0) * (1.0 / growth) }
    for at, month in reverse district.history[draw.season].months {
      milk = rules.milk_value * min(month.pasture + rules.local_spread, 100) / 100
      (cost, scale) = (F64(rules.living_cost) * per_saved, 1.0 / (1.0 + F64(milk) * per_saved))

      // A family that needs to be worth nothing can lose everything first.
      for slot in 0..batch_size {
        (worth, before) = (needed[slot], (needed[slot] + cost) * scale)
        needed[slot] = if (worth > 0.0) & (before > worth) { before } else { worth }
      }

      number = own_terms.bounds[season] + at
      for payment in plan.payments.run(number) {
        needed[payment.slot] -= F64(payment.amount) * per_paid
      }

      for fork in plan.forks.run(number) {
        needed[fork.parent] = min(needed[fork.parent], needed[fork.slot])
      }
    }

    edit least = herds[season]
    for slot in 0..batch_size {
      needed[slot] = needed[slot].clamp(0.0, ceiling)
      herd = (needed[slot] - most_in_cash - margin).ceil()
      least[slot] = T.from_wide(i32(herd.to_int_clamped(0, rows.max_herd)))
    }
  }

  herds
}
