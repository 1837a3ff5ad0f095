// The model's arithmetic in the two sizes of SIMD lane. A vector holds twice as many u16s as i32s.
//
// It uses wrapping operators because they need no overflow test. A caller first checks that its
// numbers fit the lane, so that no result wraps.
part proofs/rows

import masks
import ./luck { certain }
import ./model
import ./units { Price }

// A herd times a chance, plus a roll, has to fit in an i32.
pub const max_herd = (1 << 15) - 1

// This bounds a household's money in an i32. It leaves room to add two amounts, or a price.
pub const max_total = 1_000_000_000

// This bounds it in a u16, and leaves room for a divisor's `bias`.
pub const max_narrow = (1 << 16) - 2

// A whole number of animals or shillings, or a chance. It's never negative.
pub trait Lane: Plain + Ordered {
  // A price, prepared for dividing by, since vectors have no integer division.
  type Divisor: Plain

  const max_money: Int

  spec price_of(divisor: Self.Divisor) -> Price

  divisor(price: Price) -> Self.Divisor
    claim if price <= Self.max_money { Self.price_of(result) == price }

  from_int(n: Int) -> Self
  from_wide(n: i32) -> Self
  wide(self) -> i32
  plus(self, other: Self) -> Self
  minus(self, other: Self) -> Self
  times(self, other: Self) -> Self

  // The difference, or 0 if `other` is larger.
  excess_over(self, other: Self) -> Self

  // This is `luck.count_struck`.
  struck(self, chance: Self, roll: Self) -> Self
    claim if can_strike(@wide(), chance.wide(), roll.wide()) {
      result.wide() == model.struck(@wide(), chance.wide(), roll.wide())
    }

  // This number times `chance / certain`, rounded down. Both are below `certain`.
  times_chance(self, chance: Self) -> Self
    claim if 0 <= @wide() < certain and 0 <= chance.wide() < certain {
      result.wide() == @wide() * chance.wide() / certain
    }

  // How many this money pays for, up to `most`, and what they cost.
  afford(self, price: Self.Divisor, most: Self) -> (Self, Self)
    claim if 0 <= @wide() <= Self.max_money and 0 <= most.wide() <= max_herd + 1 {
      result.0.wide() == model.affordable(@wide(), Self.price_of(price), most.wide())
        and result.1.wide() == result.0.wide() * Self.price_of(price)
    }

  // How many have to be sold, up to `most`, to bring this money up to `need`, and what they fetch.
  sell_to_meet(self, need: Self, price: Self.Divisor, most: Self) -> (Self, Self)
    claim if 0 <= @wide() <= Self.max_money
        and need.wide() + Self.price_of(price) <= Self.max_money
        and need.wide() >= 0
        and 0 <= most.wide() <= max_herd {
          result.0.wide() == model.affordable(
            max(need.wide() - @wide() + Self.price_of(price) - 1, 0),
            Self.price_of(price),
            most.wide(),
          ) and result.1.wide() == result.0.wide() * Self.price_of(price)
        }
}

spec fn can_strike(animals: Int, chance: Int, roll: Int) -> Bool {
  0 <= roll < certain
    and 0 <= chance <= certain
    and 0 <= animals < certain
    and (animals <= max_herd or (animals <= max_herd + 2 and chance <= certain * 3 / 4))
}

// A row of u16s is two vectors with AVX-512. Their steps overlap, and share the work around them.
pub const width = 64

// One number for each household of a group.
pub type Row<T> = [T; width]

pub inline fn filled<T: Lane>(n: Int) -> Row<T> { [T.from_int(n); width] }

// `arrays.map` would do the first lane by itself.
pub inline fn filled_by<T: Lane>(lane: fn(masks.Lane64) -> T) -> Row<T> {
  var row = filled<T>(0)
  for k in 0..width { row[k] = lane(k) }
  row
}

// Returns a bit for each lane, which is set if the lane's number is at least `least`.
pub inline fn at_least<T: Lane>(row: Row<T>, least: T) -> u64 {
  claim every k in 0..width { has_bit(result, k) == (row[k] >= least) }

  masks.bitmask_x64(k => row[k] >= least)
}

pub inline fn any_above<T: Lane>(row: Row<T>, most: T) -> Bool {
  claim result or every value in row { value <= most }

  masks.bitmask_x32(k => max(row[k], row[k + width / 2]) > most) != 0
}

pub inline fn bit(position: Size) -> u64 {
  claim every k in 0..64 { has_bit(result, k) == (k == position) }

  u64(1) << position
}

pub inline fn bit_if(is_set: Bool, position: Size) -> u64 {
  claim every k in 0..64 { has_bit(result, k) == (is_set and k == position) }

  u64(is_set) << position
}

pub inline fn has(mask: u64, position: Size) -> Bool {
  claim result == has_bit(mask, position)

  (mask >> position) & 1 == 1
}

pub inline fn first_bits(count: Size) -> u64 {
  claim every k in 0..64 { has_bit(result, k) == (k < count) }

  if count == 0 { 0 } else { u64.max_value() >> (64 - count) }
}

// The positions of the bits that are set in a mask, from the lowest.
pub type Bits { left: u64, pub readonly all: ProofOnly<u64>, pub readonly from: ProofOnly<Int> }
  claim 0 <= @from <= 64
  claim every k in 0..64 { has_bit(@left, k) == (k >= @from and has_bit(@all, k)) }

pub inline fn bits(mask: u64) -> Bits {
  claim result.all == mask and result.from == 0

  Bits { left: mask, all: proof_only(mask), from: proof_only(0) }
}

pub Bits is Iterator {
  inline fn next(edit self) -> masks.Lane64? {
    claim @all == old @all
    claim if result is some(k) { k >= old @from and @from == k + 1 and has_bit(@all, k) }
    claim every k in old @from..(result else 64) { not has_bit(@all, k) }
    claim if result is none { @from == old @from }

    if @left == 0 { return none }
    position = masks.first_set_bit(@left)
    (@left, @from) = (masks.clear_first_set_bit(@left), proof_only(position + 1))
    position
  }
}

pub type WideDivisor { price: i32, inverse: F32 }
  claim 1 <= @price <= 10_000_000 and 0.0 <= @inverse <= 1.0
  claim 0.999_998 <= F64(@inverse) * F64(@price) <= 0.999_999_2

// The estimate is short by about one part in a million, so for counts up to `max_herd`, it's at
// most one too low.
inline fn WideDivisor.estimate(self, money: i32) -> i32 {
  claim result >= 0 and result * @price <= max(money, 0)
  claim result > max_herd or money < (result + 2) * @price

  quotient = F32(money) * @inverse
  count = quotient.to_int_clamped(0, 1 << 30)
  prove if money <= 0 { quotient <= 0.0 and count == 0 }
  prove if money > 0 { F64(quotient) * F64(@price) <= F64(money) }
  prove if money > 0 { F64(quotient) * F64(@price) >= 0.999_99 * F64(money) }
  prove if money > 0 { F64(count) <= F64(quotient) }
  prove if money > 0 and count <= max_herd { F64(quotient) < F64(count) + 1.0 }
  i32(count)
}

pub i32 is Lane {
  Divisor = WideDivisor
  max_money = 2 * max_total

  spec fn price_of(divisor: WideDivisor) -> Price { divisor.price }

  // The inverse is made too small by more than rounding can add, so an estimate is never too high.
  fn divisor(price: Price) -> WideDivisor {
    WideDivisor { price: i32(price), inverse: F32((1.0 - 1.0 / F64(1 << 20)) / F64(price)) }
  }

  inline fn from_int(n: Int) -> i32 { i32(n) }
  inline fn from_wide(n: i32) -> i32 { n }
  inline fn wide(self) -> i32 { self }
  inline fn plus(self, other: i32) -> i32 { self +% other }
  inline fn minus(self, other: i32) -> i32 { self -% other }
  inline fn times(self, other: i32) -> i32 { self *% other }
  inline fn excess_over(self, other: i32) -> i32 { max(self -% other, 0) }
  inline fn struck(self, chance: i32, roll: i32) -> i32 { (self *% chance +% roll) >> 16 }

  inline fn times_chance(self, chance: i32) -> i32 {
    i32((u32.wrap(self) *% u32.wrap(chance)) >> 16)
  }

  inline fn afford(self, price: WideDivisor, most: i32) -> (i32, i32) {
    estimate = min(price.estimate(self), most)
    cost = estimate *% price.price
    has_one_more = (self -% cost >= price.price) & (estimate < most)
    (
      if has_one_more { estimate +% 1 } else { estimate },
      if has_one_more { cost +% price.price } else { cost },
    )
  }

  inline fn sell_to_meet(self, need: i32, price: WideDivisor, most: i32) -> (i32, i32) {
    (need +% (price.price -% 1) -% self).afford(price, most)
  }
}

// Money over the price is `(money + bias) * multiplier >> 16 + shift`.
pub type NarrowDivisor { price: u16, bias: u16, multiplier: u16, shift: u16 }
  claim @price >= 1 and @bias <= 1 and @shift < 16
  claim if @bias == 0 {
    0 <= @multiplier * @price - (certain << @shift) <= 1 << @shift
  } else {
    0 < (certain << @shift) - @multiplier * @price <= 1 << @shift
  }

inline fn high_half(a: u16, b: u16) -> u16 { u16((u32(a) * u32(b)) >> 16) }

inline fn NarrowDivisor.count_and_cost(self, biased_money: u16, most: u16) -> (u16, u16) {
  claim result.0 == model.affordable(max(biased_money - @bias, 0), @price, most)
  claim result.1 == result.0 * @price

  proof if biased_money > 0 or @bias == 0 {
    reciprocal_is_exact(biased_money - @bias, @price, @bias, @multiplier, 1 << @shift)
  }

  prove high_half(biased_money, @multiplier) >> Int(@shift & 15)
    == biased_money * @multiplier / certain / (1 << @shift)

  count = min(high_half(biased_money, @multiplier) >> Int(@shift & 15), most)
  (count, count *% @price)
}

pub u16 is Lane {
  Divisor = NarrowDivisor
  max_money = max_narrow

  spec fn price_of(divisor: NarrowDivisor) -> Price { divisor.price }

  // Either the reciprocal is near enough when it's rounded up, or it is when it's rounded down and
  // the money is raised by one. See Robison, "N-Bit Unsigned Division via N-Bit Multiply-Add".
  fn divisor(price: Price) -> NarrowDivisor {
    shift = price.bit_width() - 1
    scale = 1 << (16 + shift)
    below = (scale - 1) / price
    rounds_up = below < u16.max_value() and (below + 1) * price - scale <= 1 << shift
    NarrowDivisor {
      price: u16(price),
      bias: u16(not rounds_up),
      multiplier: u16(below + Int(rounds_up)),
      shift: u16(shift),
    }
  }

  inline fn from_int(n: Int) -> u16 { u16(n) }
  inline fn from_wide(n: i32) -> u16 { u16.wrap(n) }
  inline fn wide(self) -> i32 { i32(self) }
  inline fn plus(self, other: u16) -> u16 { self +% other }
  inline fn minus(self, other: u16) -> u16 { self -% other }
  inline fn times(self, other: u16) -> u16 { self *% other }

  // The compiler widens the lanes where one `saturating_sub` feeds another, and not for this.
  inline fn excess_over(self, other: u16) -> u16 { self -% min(self, other) }

  inline fn times_chance(self, chance: u16) -> u16 { high_half(self, chance) }

  // The roll adds one if it carries out of the product's low half.
  inline fn struck(self, chance: u16, roll: u16) -> u16 {
    whole = high_half(self, chance)
    if self *% chance > ~roll { whole +% 1 } else { whole }
  }

  inline fn afford(self, price: NarrowDivisor, most: u16) -> (u16, u16) {
    price.count_and_cost(self +% price.bias, most)
  }

  inline fn sell_to_meet(self, need: u16, price: NarrowDivisor, most: u16) -> (u16, u16) {
    price.count_and_cost((need +% (price.price -% 1) +% price.bias).excess_over(self), most)
  }
}
