// A table of numbers that all take the same few bits, and are read where they lie in an image.
//
//   4 bytes   how many numbers there are
//   1 byte    the width of each in bits, from 1 to 63
//   the rest  the numbers, lowest bit first, in 64-bit words. Zeros fill the last word and one more,
//             so that any number can be read with two loads and no branch

import cursor { Cursor }
import ./damage { Damaged }

type Width = Int where 1 <= it <= 63

pub type Table { words: [u8], pub readonly count: u32, width: Width }
  claim @words.size == byte_size(@count, @width)

// Appends a table of numbers, none of which may be negative.
pub fn write(edit image: List<u8>, numbers: [Int]) {
  blank = append_zeros(edit image, numbers.size, (numbers.max() else 0).bit_width())
  for index, number in numbers { blank.put(edit image, index, number) }
}

// A table that's still being filled in.
pub type Blank { start: Size, width: Width }

pub fn append_zeros(edit image: List<u8>, count: Size, bits: Int) -> Blank {
  width = max(1, bits)
  image.put_le32(u32(count))
  image.push(u8(width))
  start = image.size
  image.grow_by(byte_size(u32(count), width), 0)
  Blank { start, width }
}

// Sets a number that's still zero. They may be set in any order.
pub inline fn Blank.put(self, edit image: [u8], index: Int, number: Int) {
  require number >= 0, number >> @width == 0

  bit = index * @width
  at = @start + bit / 64 * 8
  (low, high) = deposit(image.load_le64(at), bit % 64, u64(number))
  image.store_le64(at, low)
  image.store_le64(at + 8, image.load_le64(at + 8) | high)
}

pub fn Table.read(edit input: Cursor) -> Table {
  claim never panics
  claim terminates

  count = input.le32()
  width = Width.of(input.u8()) else fail Damaged.malformed("a table has an impossible width")
  Table { words: input.bytes(byte_size(count, width)), count, width }
}

pub inline fn Table.get(self, index: Int) -> Int {
  require 0 <= index < @count

  claim never panics
  claim result == @at(index)

  number_at(@words, index * @width, @width)
}

// This is `get`, for claims to use.
pub spec fn Table.at(self, index: Int) -> Int {
  opaque

  claim 0 <= result <= Int.max_value()

  bit = index * @width
  if 0 <= bit and bit / 64 * 8 + 16 <= @words.size { number_at(@words, bit, @width) } else { 0 }
}

inline fn number_at(words: [u8], bit: Int, width: Width) -> Int {
  require 0 <= bit, bit / 64 * 8 + 16 <= words.size

  claim never panics

  at = bit / 64 * 8
  Int(extract(words.load_le64(at), words.load_le64(at + 8), bit % 64, width))
}

pub inline fn Table.prefetch(self, index: u32) { @words.prefetch(Int(index) * @width / 8) }

fn byte_size(count: u32, width: Width) -> Size { ((Int(count) * width).ceil_div(64) + 1) * 8 }

// Puts a number above the first `shift` bits of a word. Returns that word and the next.
inline fn deposit(word: u64, shift: Int, number: u64) -> (u64, u64) {
  require 0 <= shift < 64

  // The number reads back at any width that holds it, and the bits below it are left alone.
  claim every width in 1..64 {
    if word >> shift == 0 and number >> width == 0 {
      extract(result.0, result.1, shift, width) == number
    }
  } by bits

  claim (result.0 ^ word) & ((u64(1) << shift) - 1) == 0 by bits

  (word | (number <<% shift), number >> 1 >> (63 - shift))
}

inline fn extract(low: u64, high: u64, shift: Int, width: Width) -> u64 {
  require 0 <= shift < 64

  ((low >> shift) | (high <<% 1 <<% (63 - shift))) & ((u64(1) << width) - 1)
}
