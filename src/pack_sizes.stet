// An image's table of distinct pack sizes: a varint count, and then each one's numerator and
// denominator. Those are big-endian, and each comes after a varint size.

import big { Integer, Nat }
import cursor { Cursor }
import leb128
import ./damage { Damaged }
import ./fraction { Fraction, exact_quotient }

pub fn write(edit image: List<u8>, pack_sizes: [Fraction]) {
  leb128.put(edit image, u64(pack_sizes.size))
  for pack_size in pack_sizes {
    cursor.put_length_prefixed(edit image, pack_size.numerator().magnitude.bytes())
    cursor.put_length_prefixed(edit image, pack_size.denominator().magnitude.bytes())
  }
}

pub fn read_all(edit input: Cursor) -> List<Fraction> {
  claim if succeeds {
    every size in result { size.top() > 0 }
  }

  claim never panics except [exact_quotient, "deep recursion"]
  claim terminates

  var pack_sizes = List<Fraction>()
  for _ in 0..input.varint_size() {
    numerator = read_positive(edit input)
    denominator = read_positive(edit input)
    pack_sizes.push(Fraction.of_big(numerator, denominator))
  }

  pack_sizes
}

fn read_positive(edit input: Cursor) -> Integer {
  claim if succeeds { result.value() > 0 }

  number = Nat.from_bytes(input.length_prefixed())
  if number.is_zero() { fail Damaged.malformed("a pack size has a zero in it") }
  number.to_integer()
}
