// Exact positive ratios for the builder's own arithmetic. Unlike a Fraction, a Ratio is only
// reduced when it would otherwise overflow, since finding a common divisor costs more than all the
// rest.

import ./collections { position_or_add }
import ./fraction { Fraction }
import ./scale { Scale }

type Positive = Int where it > 0
type PositiveFraction = Fraction where it.is_positive()

pub type Ratio = small(Positive, Positive) | large(PositiveFraction)

pub spec fn Ratio.value(self) -> Scale {
  match self {
    :small(top, bottom) => Scale.of(top, bottom)
    :large(fraction) => fraction.value()
  }
}

pub inline fn Ratio.of(fraction: Fraction) -> Ratio {
  require fraction.is_positive()

  claim result.value() == fraction.value()

  if fraction.small_terms() is some((top, bottom)) { :small(top, bottom) } else { :large(fraction) }
}

pub fn Ratio.fraction(self) -> Fraction {
  claim result.top() > 0, result.value() == @value()

  match self {
    :small(top, bottom) => Fraction(top, bottom)
    :large(fraction) => fraction
  }
}

// Returns none unless the ratio is a whole number that fits in an Int.
pub inline fn Ratio.to_int(self) -> Int? {
  claim if result is some(whole) { whole > 0 and Scale.of(whole, 1) == @value() }

  if self is :small(top, bottom) and top % bottom == 0 { top / bottom } else { none }
}

pub inline fn Ratio.times(self, other: Ratio) -> Ratio {
  claim result.value() == @value().times(other.value())

  if self is :small(a, b) and other is :small(c, d) {
    proof scale.multiply(a, b, c, d)
    if a.checked_mul(c) is some(top) and b.checked_mul(d) is some(bottom) {
      return :small(top, bottom)
    }
  }

  @times_reduced(other)
}

// Cancels all that it can first, which keeps products of pounds and kilograms within 64 bits.
fn Ratio.times_reduced(self, other: Ratio) -> Ratio {
  claim result.value() == @value().times(other.value())

  (left, right) = (@fraction(), other.fraction())
  if left.small_terms() is some((a, b)) and right.small_terms() is some((c, d)) {
    (first, second) = (a.gcd(d), c.gcd(b))
    proof cancel_across(a / first, b / second, c / second, d / first, first, second)
    if (a / first).checked_mul(c / second) is some(top)
        and (b / second).checked_mul(d / first) is some(bottom) {
      return :small(top, bottom)
    }
  }

  Ratio.of(scaled(left, right, Fraction(1)))
}

proof fn cancel_across(a: Int, b: Int, c: Int, d: Int, first: Int, second: Int) {
  require a > 0, b > 0, c > 0, d > 0, first > 0, second > 0
  claim Scale.of(a * first, b * second).times(Scale.of(c * second, d * first))
    == Scale.of(a * c, b * d)

  scale.multiply(a * first, b * second, c * second, d * first)
}

// Returns quantity × by ÷ over.
pub fn scaled(quantity: Fraction, by: Fraction, over: Fraction) -> Fraction {
  proved require quantity.top() > 0, by.top() > 0
  claim result.top() > 0, result.value() == quantity.value().times(by.value()).over(over.value())

  answer = quantity.scaled(by, over)
  proof {
    (top, bottom) = (quantity.top() * by.top(), quantity.bottom() * by.bottom())
    scale.multiply(quantity.top(), quantity.bottom(), by.top(), by.bottom())
    scale.divide(top, bottom, over.top(), over.bottom())
    fraction_has_value(answer, top * over.bottom(), bottom * over.top())
  }

  answer
}

proof fn fraction_has_value(fraction: Fraction, top: Int, bottom: Int) {
  require top > 0, bottom > 0, fraction.has_value(top, bottom)
  claim fraction.top() > 0, fraction.value() == Scale.of(top, bottom)
}

pub inline fn Ratio.over(self, other: Ratio) -> Ratio {
  claim result.value() == @value().over(other.value())

  proof scale.times_one(@value())
  match other {
    :small(top, bottom) => {
      proof scale.invert(@value(), top, bottom)
      @times(:small(bottom, top))
    }
    :large(fraction) => Ratio.of(scaled(@fraction(), Fraction(1), fraction))
  }
}

pub inline fn Ratio.has_value_of(self, other: Ratio) -> Bool {
  claim result == (@value() == other.value())

  if self is :small(a, b) and other is :small(c, d) { return i128(a) * d == i128(c) * b }
  @fraction().has_value_of(other.fraction())
}

// A ratio in eight bytes. If `bottom` is 0, then `top` is its position in a Store.
pub data Stored { top: u32, bottom: u32 }

pub const one = Stored { top: 1, bottom: 1 }

// Holds the few ratios that are too wide to be stored in place.
pub type Store { wide: Set<Fraction> = Set() }

pub fn Store.new() -> Store { Store {} }

pub spec fn Store.has(self, stored: Stored) -> Bool { stored.bottom > 0 or stored.top < @wide.size }

pub spec fn Store.value_of(self, stored: Stored) -> Scale {
  if stored.bottom > 0 { return Scale.of(max(1, stored.top), stored.bottom) }
  if @has(stored) { @wide.key_at(stored.top).value() } else { Scale.one() }
}

pub spec fn Store.keeps_all_of(self, earlier: Store) -> Bool {
  every stored: Stored {
    if earlier.has(stored) {
      @has(stored) and @value_of(stored) == earlier.value_of(stored)
    }
  }
}

pub inline fn Store.put(edit self, ratio: Ratio) -> Stored {
  claim @has(result), @value_of(result) == ratio.value(), @keeps_all_of(old self)

  in_place(ratio) else @put_reduced(ratio)
}

fn Store.put_reduced(edit self, ratio: Ratio) -> Stored {
  claim @has(result), @value_of(result) == ratio.value(), @keeps_all_of(old self)

  fraction = ratio.fraction()
  if in_place(Ratio.of(fraction)) is some(stored) { return stored }
  Stored { top: u32(position_or_add(edit @wide, fraction)), bottom: 0 }
}

inline fn in_place(ratio: Ratio) -> Stored? {
  :small(top, bottom) = ratio else return none
  if (top | bottom) >> 32 == 0 { Stored { top: u32(top), bottom: u32(bottom) } } else { none }
}

pub inline fn Store.get(self, stored: Stored) -> Ratio {
  claim result.value() == @value_of(stored)

  if stored.bottom == 0 {
    Ratio.of(@wide.key_at(stored.top))
  } else {
    :small(stored.top, stored.bottom)
  }
}
