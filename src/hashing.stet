// A quick hash for short strings. Images depend on it, so a change needs a new format.
//
// It has no secret, so anyone can make codes that collide. Each table that uses it has to limit how
// far it searches.

const keys: [u64; 4] = [
  0xa076_1d64_78bd_642f, 0xe703_7ed1_a0b4_28db, 0x8ebc_6af0_9c88_c6e3, 0x5899_65cc_7537_4cc3,
]

pub inline fn hash(bytes: [u8], seed: u64 = 0) -> u64 {
  mixed = if bytes.size < 8 {
    fold(bytes.load_le64_padded() ^ keys[0], seed ^ keys[1])
  } else if bytes.size <= 32 {
    mix_piece(bytes, seed)
  } else {
    mix_long(bytes, seed)
  }

  fold(mixed ^ keys[2], u64(bytes.size) ^ keys[3])
}

inline fn fold(a: u64, b: u64) -> u64 { (a *% b) ^ a.mul_high(b) }

// Four loads that may overlap cover any size from 8 to 32, with no branch to mispredict.
inline fn mix_piece(piece: [u8], seed: u64) -> u64 {
  require 8 <= piece.size <= 32

  last = piece.size - 8
  fold(piece.load_le64(0) ^ keys[0], piece.load_le64(min(8, last)) ^ seed ^ keys[1])
    ^ fold(piece.load_le64(max(0, last - 8)) ^ keys[2], piece.load_le64(last) ^ keys[3])
}

fn mix_long(bytes: [u8], seed: u64) -> u64 {
  require bytes.size > 32

  var mixed = seed
  for at in 0..bytes.size - 32 by 32 { mixed = mix_piece(bytes[at..at + 32], mixed) }
  mix_piece(bytes[bytes.size - 32..], mixed)
}

// This is `==`, but its branches depend only on the size of `known`. So the processor can carry on
// while `other` is still on its way from memory.
pub inline fn is_same(known: [u8], other: [u8]) -> Bool {
  claim result == (known == other)

  size = known.size
  if size != other.size { return false }
  if not 8 <= size <= 32 { return known == other }
  last = size - 8
  first_half = differs(known, other, 0) | differs(known, other, min(8, last))
  second_half = differs(known, other, max(0, last - 8)) | differs(known, other, last)
  prove if first_half == 0 {
    every at in 0..min(16, size) { known[at] == other[at] }
  }

  prove if second_half == 0 {
    every at in max(0, size - 16)..size { known[at] == other[at] }
  }

  first_half | second_half == 0
}

inline fn differs(a: [u8], b: [u8], at: Size) -> u64 {
  require at + 8 <= a.size, at + 8 <= b.size

  claim if result == 0 {
    every n in at..at + 8 { a[n] == b[n] }
  }

  proof loads_same(a, at, b, at)
  a.load_le64(at) ^ b.load_le64(at)
}
