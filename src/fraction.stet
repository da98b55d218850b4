// Exact fractions of any size.
//
// Nearly every quantity and pack size fits in two Ints, and is worked on without allocating. But a
// chain of ratios multiplies up, and three conversions between pounds and kilograms already pass 64
// bits, so the rest are kept as big integers.

import big { Integer }
import ./scale { Scale }

// An Int that can be negated.
type Small = Int where it > Int.min_value()
type Positive = Int where it > 0

data Large { numerator: Integer, denominator: Integer } where denominator.sign() > 0

type Form = small(Small, Positive) | large(Frozen<Large>)

// A fraction is in its lowest terms, and is small whenever it fits, so `==` compares values.
pub type Fraction { form: Form }

pub Fraction is Equal

pub Fraction is Shown {
  fn text(self) -> Text {
    if @is_whole() { "{@numerator()}" } else { "{@numerator()}/{@denominator()}" }
  }
}

pub fn Fraction.new(numerator: Int, denominator: Int = 1) -> Fraction {
  require denominator > 0

  claim result.has_value(numerator, denominator)

  if numerator == Int.min_value() {
    return Fraction.of_big(Integer.from_int(numerator), Integer.from_int(denominator))
  }

  if denominator == 1 { return Fraction { form: :small(numerator, 1) } }
  common = numerator.gcd(denominator)
  Fraction { form: :small(numerator / common, denominator / common) }
}

pub fn Fraction.of_big(numerator: Integer, denominator: Integer) -> Fraction {
  require denominator.sign() > 0

  claim result.has_value(numerator.value(), denominator.value())

  common = numerator.magnitude.gcd(denominator.magnitude).to_integer()
  top = exact_quotient(numerator, common)
  bottom = exact_quotient(denominator, common)
  if top.to_int() is some(n) and n > Int.min_value() and bottom.to_int() is some(d) {
    return Fraction { form: :small(n, d) }
  }

  Fraction { form: :large(Frozen.of(Large { numerator: top, denominator: bottom })) }
}

// The library doesn't prove its big gcd, so this checks that dividing by one loses nothing.
internal fn exact_quotient(number: Integer, divisor: Integer) -> Integer {
  claim result.value() * divisor.value() == number.value()

  division = number.div_rem_truncated(divisor) else panic("a common divisor isn't zero")
  if not division.remainder.is_zero() { panic("a common divisor leaves no remainder") }
  division.quotient
}

pub fn Fraction.numerator(self) -> Integer {
  claim result.value() == @top()

  match @form {
    :small(numerator, _) => Integer.from_int(numerator)
    :large(large) => large.numerator
  }
}

pub fn Fraction.denominator(self) -> Integer {
  claim result.value() == @bottom()

  match @form {
    :small(_, denominator) => Integer.from_int(denominator)
    :large(large) => large.denominator
  }
}

// Returns the numerator and denominator, if both fit in an Int.
internal inline fn Fraction.small_terms(self) -> (Int, Int)? {
  if @form is :small(numerator, denominator) { (numerator, denominator) } else { none }
}

pub fn Fraction.is_whole(self) -> Bool {
  claim result == (@bottom() == 1)

  match @form {
    :small(_, denominator) => denominator == 1
    :large(large) => large.denominator.to_int() == 1
  }
}

// Returns none unless the fraction is a whole number that fits in an Int.
pub fn Fraction.to_int(self) -> Int? {
  claim (result is not none) == (@bottom() == 1 and Int.min_value() <= @top() <= Int.max_value())
  claim if result is some(whole) { @has_value(whole, 1) }

  if @is_whole() { @numerator().to_int() } else { none }
}

pub fn Fraction.is_positive(self) -> Bool {
  claim result == (@top() > 0)

  match @form {
    :small(numerator, _) => numerator > 0
    :large(large) => large.numerator.sign() > 0
  }
}

// Unlike `==`, this doesn't rely on the fractions being in their lowest terms, which isn't proved.
internal fn Fraction.has_value_of(self, other: Fraction) -> Bool {
  claim result == @has_value(other.top(), other.bottom())

  @numerator().mul(other.denominator()).compare(other.numerator().mul(@denominator())) == 0
}

// Returns self × by ÷ over. Counting goods again in packs of another size is one such step.
pub fn Fraction.scaled(self, by: Fraction, over: Fraction) -> Fraction {
  require over.is_positive()

  claim result.has_value(@top() * by.top() * over.bottom(), @bottom() * by.bottom() * over.top())

  if @form is :small(a, b) and by.form is :small(c, d) and over.form is :small(e, f) {
    if product(a, c, f) is some(numerator) and product(b, d, e) is some(denominator) {
      return Fraction(numerator, denominator)
    }
  }

  Fraction.of_big(
    @numerator().mul(by.numerator()).mul(over.denominator()),
    @denominator().mul(by.denominator()).mul(over.numerator()),
  )
}

fn product(a: Int, b: Int, c: Int) -> Int? { (try a.checked_mul(b)).checked_mul(c) }

// The claims are written in terms of these definitions, which are never compiled.

pub spec fn Fraction.top(self) -> Int {
  match @form {
    :small(numerator, _) => numerator
    :large(large) => large.numerator.value()
  }
}

pub spec fn Fraction.bottom(self) -> Int {
  claim result > 0

  match @form {
    :small(_, denominator) => denominator
    :large(large) => large.denominator.value()
  }
}

pub spec fn Fraction.has_value(self, numerator: Int, denominator: Int) -> Bool {
  @top() * denominator == numerator * @bottom()
}

// The value of a fraction that's positive.
internal spec fn Fraction.value(self) -> Scale { Scale.of(max(1, @top()), @bottom()) }
