// Exact positive ratios for the builder's own arithmetic. Unlike a Fraction, a Ratio is only
// reduced when it would otherwise overflow, since finding a common divisor costs more than all the
// rest.

import ./fraction { Fraction }

type Positive = Int where it > 0

pub type Ratio = small(Positive, Positive) | large(Fraction)

pub inline fn Ratio.of(fraction: Fraction) -> Ratio {
  require fraction.is_positive()

  if fraction.small_terms() is some((top, bottom)) { :small(top, bottom) } else { :large(fraction) }
}

pub fn Ratio.fraction(self) -> Fraction {
  match self {
    :small(top, bottom) => Fraction(top, bottom)
    :large(fraction) => fraction
  }
}

// Returns none unless the ratio is a whole number that fits in an Int.
pub inline fn Ratio.to_int(self) -> Int? {
  if self is :small(top, bottom) and top % bottom == 0 { top / bottom } else { none }
}

pub inline fn Ratio.times(self, other: Ratio) -> Ratio {
  if self is :small(a, b) and other is :small(c, d) {
    if a.checked_mul(c) is some(top) and b.checked_mul(d) is some(bottom) {
      return :small(top, bottom)
    }
  }

  @times_reduced(other)
}

// Cancels all that it can first, which keeps products of pounds and kilograms within 64 bits.
fn Ratio.times_reduced(self, other: Ratio) -> Ratio {
  (left, right) = (@fraction(), other.fraction())
  if left.small_terms() is some((a, b)) and right.small_terms() is some((c, d)) {
    (first, second) = (a.gcd(d), c.gcd(b))
    if (a / first).checked_mul(c / second) is some(top)
        and (b / second).checked_mul(d / first) is some(bottom) {
      return :small(top, bottom)
    }
  }

  Ratio.of(left.scaled(right, Fraction(1)))
}

pub inline fn Ratio.over(self, other: Ratio) -> Ratio {
  match other {
    :small(top, bottom) => @times(:small(bottom, top))
    :large(fraction) => Ratio.of(@fraction().scaled(Fraction(1), fraction))
  }
}

pub inline fn Ratio.has_value_of(self, other: Ratio) -> Bool {
  if self is :small(a, b) and other is :small(c, d) { return i128(a) * d == i128(c) * b }
  @fraction() == other.fraction()
}

// A ratio in eight bytes. If `bottom` is 0, then `top` is its position in a Store.
pub data Stored { top: u32, bottom: u32 }

pub const one = Stored { top: 1, bottom: 1 }

// Holds the few ratios that are too wide to be stored in place.
pub type Store { wide: Set<Fraction> = Set() }

pub fn Store.new() -> Store { Store {} }

pub inline fn Store.put(edit self, ratio: Ratio) -> Stored {
  in_place(ratio) else @put_reduced(ratio)
}

fn Store.put_reduced(edit self, ratio: Ratio) -> Stored {
  fraction = ratio.fraction()
  if in_place(Ratio.of(fraction)) is some(stored) { return stored }
  position = @wide.position(fraction) else @wide.size
  if position == @wide.size { @wide.add(fraction) }
  Stored { top: u32(position), bottom: 0 }
}

inline fn in_place(ratio: Ratio) -> Stored? {
  :small(top, bottom) = ratio else return none
  if (top | bottom) >> 32 == 0 { Stored { top: u32(top), bottom: u32(bottom) } } else { none }
}

pub inline fn Store.get(self, stored: Stored) -> Ratio {
  if stored.bottom == 0 {
    Ratio.of(@wide.key_at(stored.top))
  } else {
    :small(stored.top, stored.bottom)
  }
}
