import big { Nat }

test "a fraction is in its lowest terms" {
  expect Fraction(6, 8) == Fraction(3, 4) and Fraction(0, 7) == Fraction(0)
  expect "{Fraction(-6, 8)} {Fraction(24, 2)} {Fraction(0, 5)}" == "-3/4 12 0"
}

test "only a whole number that fits is an Int" {
  expect Fraction(24, 2).to_int() == 12 and Fraction(1, 2).to_int() is none
  expect Fraction(Int.min_value()).to_int() == Int.min_value()
  expect Fraction(Int.max_value()).scaled(Fraction(2), Fraction(1)).to_int() is none
}

test "five dozens are three packs of twenty" {
  expect Fraction(5).scaled(Fraction(12), Fraction(20)) == Fraction(3)
}

test "a fraction grows past 64 bits, and shrinks again" {
  pound = Fraction(45_359_237, 100_000_000)
  var weight = Fraction(1)
  for _ in 0..3 { weight = weight.scaled(pound, Fraction(1)) }
  expect "{weight}" == "93324833049966713325053/1000000000000000000000000"
  for _ in 0..3 { weight = weight.scaled(Fraction(1), pound) }
  expect weight == Fraction(1)
}

test "small and big numbers make equal fractions" (numerator: Int, denominator: Positive) {
  factor = Integer.from_int(10).pow(30)
  expect Fraction.of_big(factor.mul_int(numerator), factor.mul_int(denominator))
    == Fraction(numerator, denominator)
}

// This is Euclid's algorithm. The library proves its division, but only tests its gcd.
fn are_coprime(first: Nat, second: Nat) -> Bool {
  var a = copy first, b = copy second
  while a.div_rem(b) is some(division) { a = replace(edit b, division.remainder) }
  a.to_u64() == 1
}

test "a fraction of any size is in its lowest terms" (limbs: [List<u64>; 3]) {
  numbers = limbs.map(digits => Nat.from_limbs(digits).to_integer().add_int(1))
  fraction = Fraction.of_big(numbers[0].mul(numbers[2]), numbers[1].mul(numbers[2]))
  expect are_coprime(fraction.numerator().magnitude, fraction.denominator().magnitude)
}

test "scaling there and back gives an equal fraction" (
  start: (Int, Positive),
  terms: [Positive; 4],
) {
  quantity = Fraction(start.0, start.1)
  here = Fraction(terms[0], terms[1])
  there = Fraction(terms[2], terms[3])
  expect quantity.scaled(here, there).scaled(there, here) == quantity
}
