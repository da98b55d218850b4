// An image's table of distinct pack sizes: a varint count, and then each one as fraction_bytes.stet
// describes.

import cursor { Cursor }
import leb128
import ./damage { Damaged }
import ./fraction { Fraction, exact_quotient }
import ./fraction_bytes

pub fn write(edit image: List<u8>, pack_sizes: [Fraction]) {
  leb128.put(edit image, u64(pack_sizes.size))
  for pack_size in pack_sizes { fraction_bytes.write(edit image, pack_size) }
}

pub fn read_all(edit input: Cursor) -> List<Fraction> {
  claim if succeeds {
    every size in result { size.top() > 0 }
  }

  claim never panics except [exact_quotient, "deep recursion"]
  claim terminates

  var pack_sizes = List<Fraction>()
  for _ in 0..input.varint_size() {
    size = fraction_bytes.read_positive(edit input)
      else fail Damaged.malformed("a pack size has a zero in it")
    pack_sizes.push(size)
  }

  pack_sizes
}
