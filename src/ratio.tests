type Terms = (Positive, Positive)

fn ratio_of(terms: Terms, is_large: Bool) -> Ratio {
  (top, bottom) = terms
  if not is_large { return :small(top, bottom) }
  Ratio.of(Fraction(top, bottom).scaled(Fraction(Int.max_value()), Fraction(2)))
}

test "ratios multiply, divide and compare as fractions do" (a: Terms, b: Terms, large: [Bool; 2]) {
  (left, right) = (ratio_of(a, large[0]), ratio_of(b, large[1]))
  expect left.times(right).fraction() == left.fraction().scaled(right.fraction(), Fraction(1))
  expect left.over(right).fraction() == left.fraction().scaled(Fraction(1), right.fraction())
  expect left.has_value_of(right) == (left.fraction() == right.fraction())
  expect left.times(right).over(right).has_value_of(left)
}

test "weights cancel, and stay small" {
  pound = Ratio.small(45_359_237, 100_000_000)
  expect pound.times(pound).over(pound.times(pound)) == :small(1, 1)
}

test "stored ratios read back" (drawn: List<(Terms, Bool)>) {
  var store = Store()
  ratios = drawn.map(((terms, is_large)) => ratio_of(terms, is_large))
  stored = ratios.map(ratio => store.put(ratio))
  for index, ratio in ratios {
    expect store.get(stored[index]).fraction() == ratio.fraction()
  }
}
