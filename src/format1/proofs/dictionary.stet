// What a sound dictionary's entries hold, and why a search of them misses nothing.

part of dictionary

// An entry, and its code without the prefix.
spec data Decoded {
  start: Size = 0,
  end: Size = 0,
  kept: Size = 0,
  added: List<u8> = [],
  tail: List<u8> = [],
}

spec fn before(decoded: [Decoded], number: Int) -> Decoded {
  if 0 < number <= decoded.size { decoded[number - 1] } else { Decoded {} }
}

spec fn Dictionary.tail(self, number: Int) -> [u8] { before(@decoded, number + 1).tail }

spec fn Dictionary.are_decoded(self, decoded: [Decoded], count: Int) -> Bool {
  decoded.size == count and every number in 0..count { @is_decoded(decoded, number) }
}

spec fn Dictionary.is_decoded(self, decoded: [Decoded], number: Int) -> Bool {
  @comes_next(before(decoded, number), before(decoded, number + 1), number)
}

spec fn Dictionary.comes_next(self, previous: Decoded, this: Decoded, number: Int) -> Bool {
  opaque

  entry_at(@entries, this.start) is some(entry)
    and entry.kept == this.kept
    and entry.added == this.added
    and entry.end == this.end
    and this.start == previous.end
    and @is_in_place(number, this.start, this.kept, entry.added, previous.tail)
    and this.tail == previous.tail[..this.kept] + this.added
    and is_utf8(@prefix + this.tail)
}

spec fn Dictionary.is_in_place(
  self,
  number: Int,
  start: Int,
  kept: Size,
  added: [u8],
  previous: [u8],
) -> Bool {
  if number % block_size != 0 { return raises(previous, kept, added) }
  block = number / block_size
  kept == 0
    and 0 <= block < @starts.count
    and @starts.at(block) == start
    and @keys.load_be64(block * key_size) == key_of(added)
    and (number == 0 or previous.less(added))
}

spec fn Dictionary.is_block_for(self, block: Int, tail: [u8]) -> Bool {
  0 <= block < @starts.count and every number in 0..@count {
    if @tail(number) == tail { number / block_size == block }
  }
}

spec fn raises(previous: [u8], kept: Int, added: [u8]) -> Bool {
  0 <= kept <= previous.size
    and added.size > 0
    and (kept == previous.size or added[0] > previous[kept])
}

// Whether `a` is less than `b`, and first differs from it at a position.
spec fn is_less_at(a: [u8], b: [u8], at: Int) -> Bool {
  opaque

  claim if result { a.less(b) and 0 <= at < b.size }

  0 <= at <= a.size and at < b.size and a[..at] == b[..at] and (at == a.size or a[at] < b[at])
}

proof fn compare_entry(previous: [u8], kept: Int, added: [u8], tail: [u8], matched: Int) {
  require (kept == 0 and matched == 0)
    or (raises(previous, kept, added) and is_less_at(previous, tail, matched))
  claim if kept > matched { is_less_at(previous[..kept] + added, tail, matched) }
  claim if kept < matched { is_less_at(tail, previous[..kept] + added, kept) }
  claim if kept == matched { previous[..kept] == tail[..kept] }
}

proof fn compare_rest(a: [u8], b: [u8], matched: Int, common: Int) {
  spec at = matched + common

  require 0 <= matched <= at <= min(a.size, b.size), a[..matched] == b[..matched]
  require every n in 0..common { a[matched..][n] == b[matched..][n] }

  claim if at == a.size and at == b.size { a == b }
  claim if at < b.size and (at == a.size or a[at] < b[at]) { is_less_at(a, b, at) }
  claim if at < a.size and (at == b.size or b[at] < a[at]) { is_less_at(b, a, at) }
}

proof fn keys_are_in_order(a: [u8], b: [u8]) {
  require a.size <= Size.max_items(), b.size <= Size.max_items()
  claim if key_of(a) != key_of(b) { a.less(b) == (key_of(a) < key_of(b)) }

  // Either may have the lower key.
  if key_of(a) < key_of(b) { has_lower_key(a, b) }
  if key_of(b) < key_of(a) { has_lower_key(b, a) }
}

proof fn has_lower_key(a: [u8], b: [u8]) {
  require a.size <= Size.max_items(), b.size <= Size.max_items(), key_of(a) < key_of(b)
  claim a.less(b)

  key_has_bytes(a)
  key_has_bytes(b)
  at = first_difference(key_of(a), key_of(b))
  prove every n in 0..at { (a.get(n) else 0) == (b.get(n) else 0) }
  prove is_less_at(a, b, min(at, a.size))
}

spec fn key_byte(key: u64, at: Int) -> u8 {
  if 0 <= at < key_size { u8.wrap(key >> (56 - 8 * at)) } else { 0 }
}

proof fn key_has_bytes(tail: [u8]) {
  require tail.size <= Size.max_items()
  claim every at in 0..key_size { key_byte(key_of(tail), at) == (tail.get(at) else 0) }
}

spec fn first_difference(a: u64, b: u64) -> Int {
  opaque

  require a < b
  claim 0 <= result < key_size and key_byte(a, result) < key_byte(b, result) by bits
  claim every at in 0..8 { at >= result or key_byte(a, at) == key_byte(b, at) } by bits

  (a ^ b).leading_zeros() / 8
}

pub proof fn is_in_order(codes: Dictionary) {
  require codes.is_sound()
  claim every b in 0..codes.count {
    every a in 0..b { codes.tail(a).less(codes.tail(b)) }
  }

  rises(codes, codes.count)
}

proof fn rises(codes: Dictionary, end: Int) {
  require codes.is_sound(), 0 <= end <= codes.count
  claim every b in 0..end {
    every a in 0..b { codes.tail(a).less(codes.tail(b)) }
  }

  if end > 1 {
    rises(codes, end - 1)
    prove (end - 1) % block_size == 0
      or is_less_at(codes.tail(end - 2), codes.tail(end - 1), codes.decoded[end - 1].kept)
    prove every a in 0..end - 1 { codes.tail(a).less(codes.tail(end - 1)) } by {
      less_order(codes.tail(a), codes.tail(end - 1), codes.tail(end - 2))
    }
  }
}
