// Positive fractions for claims to use. They're never compiled, and share nothing with the code's
// own arithmetic. Each is in its lowest terms, so `==` compares values.

spec data Terms { top: Int, bottom: Int }

// This is Euclid's algorithm, run forward and then back again from 1/1.
spec fn lowest_terms(top: Int, bottom: Int) -> Terms {
  require top > 0, bottom > 0
  decreases top + bottom
  claim result.top > 0, result.bottom > 0, result.top * bottom == top * result.bottom

  if top == bottom { return Terms { top: 1, bottom: 1 } }
  if top > bottom {
    rest = lowest_terms(top - bottom, bottom)
    Terms { top: rest.top + rest.bottom, bottom: rest.bottom }
  } else {
    rest = lowest_terms(top, bottom - top)
    Terms { top: rest.top, bottom: rest.bottom + rest.top }
  }
}

proof fn same_lowest_terms(a: Int, b: Int, c: Int, d: Int) {
  require a > 0, b > 0, c > 0, d > 0, a * d == c * b
  decreases a + b
  claim lowest_terms(a, b) == lowest_terms(c, d)

  if a > b { same_lowest_terms(a - b, b, c - d, d) }
  if a < b { same_lowest_terms(a, b - a, c, d - c) }
}

pub spec type Scale { pub readonly top: Int, pub readonly bottom: Int }
  claim @top > 0
    and @bottom > 0
    and lowest_terms(@top, @bottom) == Terms { top: @top, bottom: @bottom }

pub spec fn Scale.of(top: Int, bottom: Int) -> Scale {
  opaque

  require top > 0, bottom > 0

  lowest = lowest_terms(top, bottom)
  same_lowest_terms(lowest.top, lowest.bottom, top, bottom)
  Scale { top: lowest.top, bottom: lowest.bottom }
}

pub spec fn Scale.one() -> Scale { Scale.of(1, 1) }

pub spec fn Scale.times(self, other: Scale) -> Scale {
  opaque
  Scale.of(@top * other.top, @bottom * other.bottom)
}

pub spec fn Scale.over(self, other: Scale) -> Scale {
  opaque
  Scale.of(@top * other.bottom, @bottom * other.top)
}

pub proof fn compare(a: Int, b: Int, c: Int, d: Int) {
  require a > 0, b > 0, c > 0, d > 0

  about Scale.of(a, b), Scale.of(c, d)
  claim (Scale.of(a, b) == Scale.of(c, d)) == (a * d == c * b)

  if a * d == c * b { same_lowest_terms(a, b, c, d) }
}

pub proof fn multiply(a: Int, b: Int, c: Int, d: Int) {
  require a > 0, b > 0, c > 0, d > 0

  about Scale.of(a, b).times(Scale.of(c, d))
  claim Scale.of(a, b).times(Scale.of(c, d)) == Scale.of(a * c, b * d)

  (x, y) = (Scale.of(a, b), Scale.of(c, d))
  compare(x.top * y.top, x.bottom * y.bottom, a * c, b * d)
}

pub proof fn divide(a: Int, b: Int, c: Int, d: Int) {
  require a > 0, b > 0, c > 0, d > 0

  about Scale.of(a, b).over(Scale.of(c, d))
  claim Scale.of(a, b).over(Scale.of(c, d)) == Scale.of(a * d, b * c)

  (x, y) = (Scale.of(a, b), Scale.of(c, d))
  prove (x.top * b) * (c * y.bottom) == (a * x.bottom) * (y.top * d)
  compare(x.top * y.bottom, x.bottom * y.top, a * d, b * c)
}

proof fn is_of_its_terms(x: Scale) { claim Scale.of(x.top, x.bottom) == x }

proof fn commute(x: Scale, y: Scale) { claim x.times(y) == y.times(x) }

pub proof fn times_one(x: Scale) {
  claim x.times(Scale.one()) == x, Scale.one().times(x) == x

  is_of_its_terms(x)
}

pub proof fn regroup(x: Scale, y: Scale, z: Scale) {
  claim x.times(y).times(z) == x.times(y.times(z))

  is_of_its_terms(z)
  multiply(x.top * y.top, x.bottom * y.bottom, z.top, z.bottom)
  multiply(x.top, x.bottom, y.top * z.top, y.bottom * z.bottom)
}

pub proof fn cancel(x: Scale, y: Scale) {
  claim x.over(y).times(y) == x

  is_of_its_terms(x)
  multiply(x.top * y.bottom, x.bottom * y.top, y.top, y.bottom)
  compare(x.top * y.bottom * y.top, x.bottom * y.top * y.bottom, x.top, x.bottom)
}

pub proof fn invert(x: Scale, top: Int, bottom: Int) {
  require top > 0, bottom > 0
  claim x.over(Scale.of(top, bottom)) == x.times(Scale.of(bottom, top))

  is_of_its_terms(x)
  multiply(x.top, x.bottom, bottom, top)
  divide(x.top, x.bottom, top, bottom)
}

pub proof fn cancel_factor(x: Scale, y: Scale, factor: Scale) {
  claim (x.times(factor) == y.times(factor)) == (x == y)

  inverse = Scale.one().over(factor)
  cancel(Scale.one(), factor)
  regroup(x, factor, inverse)
  regroup(y, factor, inverse)
}

// These are two ways to say that `m` packs of size `x` are as much as `n` of size `y`.
pub proof fn balance(m: Scale, n: Scale, x: Scale, y: Scale) {
  claim (x.times(m.over(n)) == y) == (m.times(x) == n.times(y))

  cancel_factor(x.times(m.over(n)), y, n)
  regroup(x, m.over(n), n)
  cancel(m, n)
}

// Rescaling either size makes `m` packs of size `x` as much as `n` of size `y`.
pub proof fn meet(m: Scale, n: Scale, x: Scale, y: Scale) {
  spec factor = x.times(m.over(n)).over(y)

  claim m.times(x) == n.times(y.times(factor))
  claim m.times(x.times(Scale.one().over(factor))) == n.times(y)

  cancel(x.times(m.over(n)), y)
  balance(m, n, x, y.times(factor))

  inverse = Scale.one().over(factor)
  commute(factor, inverse)
  regroup(n, y.times(factor), inverse)
  times_one(y)
}

// Amounts that are equal stay so when both of their packs are rescaled.
pub proof fn rescale(m: Scale, n: Scale, x: Scale, y: Scale, factor: Scale) {
  claim if m.times(x) == n.times(y) { m.times(x.times(factor)) == n.times(y.times(factor)) }

  regroup(m, x, factor)
}
