// A positive fraction of any size, as bytes: its numerator and then its denominator. Each is
// big-endian, and comes after a varint size.

import big { Integer, Nat }
import cursor { Cursor }
import ./fraction { Fraction }

pub fn write(edit bytes: List<u8>, fraction: Fraction) {
  cursor.put_length_prefixed(edit bytes, fraction.numerator().magnitude.bytes())
  cursor.put_length_prefixed(edit bytes, fraction.denominator().magnitude.bytes())
}

// Returns none as soon as it meets a term that's zero.
pub fn read_positive(edit input: Cursor) -> Fraction? {
  claim if succeeds and result is some(fraction) { fraction.top() > 0 }

  numerator = try read_term(edit input)
  Fraction.of_big(numerator, try read_term(edit input))
}

fn read_term(edit input: Cursor) -> Integer? {
  claim if succeeds and result is some(term) { term.value() > 0 }

  number = Nat.from_bytes(input.length_prefixed())
  if number.is_zero() { none } else { number.to_integer() }
}
