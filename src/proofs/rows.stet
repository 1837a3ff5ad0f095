// Why multiplying by a reciprocal divides exactly, and what a mask's count of bits is.
part of rows

proof fn reciprocal_is_exact(money: Int, price: Int, bias: Int, multiplier: Int, power: Int) {
  require 0 <= money, 0 <= bias <= 1, money + bias < certain
  require price >= 1, multiplier >= 0, power >= 1
  require if bias == 0 {
    0 <= multiplier * price - certain * power <= power
  } else {
    0 < certain * power - multiplier * price <= power
  }

  claim (money + bias) * multiplier / certain / power == money / price

  (count, scale, product) = (money / price, certain * power, (money + bias) * multiplier)
  prove count * scale * price <= product * price < (count + 1) * scale * price
}

pub proof fn ones_are_counted(mask: u64, used: Int) {
  require 0 <= used <= 64, every k in used..64 { not has_bit(mask, k) }
  decreases used

  claim mask.count_ones() == range_list(0, used).count(k => has_bit(mask, k))

  if used > 0 {
    rest = mask & ~(u64(1) << (used - 1))
    ones_are_counted(rest, used - 1)
    prove mask.count_ones() == rest.count_ones() + Int(has_bit(mask, used - 1))
  }
}
