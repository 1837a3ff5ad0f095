import sim
import ./luck { certain, count_struck }
import ./samples { any_between }

fn check_afford<T: Lane>(money: Int, price: Price, most: Int) {
  (count, cost) = T.from_int(money).afford(T.divisor(price), T.from_int(most))
  expected = min(money / price, most)
  expect (Int(count.wide()), Int(cost.wide())) == (expected, expected * price)
}

fn check_sale<T: Lane>(money: Int, need: Int, price: Price, most: Int) {
  (count, sales) =
    T.from_int(money).sell_to_meet(T.from_int(need), T.divisor(price), T.from_int(most))
  expected = min(max(need - money, 0).ceil_div(price), most)
  expect (Int(count.wide()), Int(sales.wide())) == (expected, expected * price)
}

test "dividing by a price is exact on both sides of every multiple" (price: Price) {
  count = any_between(1, min(max_herd + 1, max_total / price))
  most = any_between(0, max_herd)
  for money in [count * price - 1, count * price, count * price + price - 1, max_total] {
    check_afford<i32>(money, price, most)
  }
}

// A quotient never falls as the money grows, so it's right everywhere if it's right at these
// points.
test "dividing in a u16 is exact for every price, on both sides of every multiple" {
  for price in 1..=max_narrow {
    for multiple in price..=max_narrow by price {
      check_afford<u16>(multiple - 1, price, max_narrow)
      check_afford<u16>(multiple, price, max_narrow)
    }

    check_afford<u16>(max_narrow, price, max_narrow)
  }
}

test "a family sells just enough, or all that it has" (_run: u32) {
  price = any_between(1, max_narrow)
  need = any_between(0, max_narrow - price)
  most = any_between(0, max_herd)
  exact = max(need - price * Sim.below(need / price + 1), 0)
  for money in [any_between(0, max_narrow), exact, exact + 1, max(exact - 1, 0)] {
    check_sale<u16>(money, need, price, most)
    check_sale<i32>(money, need, price, most)
  }
}

test "a chance strikes as many in a lane as in the plain version" (chance: u16) {
  animals = any_between(0, max_herd)
  carrying_roll = (certain - animals * chance % certain) % certain
  for roll in [0, max(carrying_roll - 1, 0), carrying_roll, certain - 1] {
    expected = count_struck(animals, chance, roll)
    expect u16(animals).struck(chance, u16(roll)) == expected
    expect i32(animals).struck(i32(chance), i32(roll)) == expected
  }
}
