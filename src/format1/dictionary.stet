// A sorted list of one company's codes, which finds a code's number and a number's code where they
// lie in an image.
//
//   4 bytes  how many codes there are
//   prefix   a varint size and the bytes that every code begins with, which the rest leaves out
//   keys     for each block of 16 codes, the first 8 bytes of its first code, padded with zeros
//   starts   a packed table of where each block starts among the entries
//   entries  a varint size, and then an entry for each code
//
// An entry says how many bytes its code keeps from the one before, and how many it adds, and then
// has the added bytes. It keeps all that it can, unless it's a block's first, which keeps none. The
// two counts are the high and low halves of one byte, or else the byte 0xff and two varints.

part proofs/dictionary

import cursor { Cursor }
import ../damage { Damaged }
import ../packed { Table }

pub const block_size = 16
const key_size = 8
pub const long_counts: u8 = 0xff

pub type Dictionary {
  pub readonly count: u32,
  prefix: [u8],
  keys: [u8],
  starts: Table,
  entries: [u8],
  decoded: ProofOnly<List<Decoded>> = proof_only([]),
}
  claim @starts.count == Int(@count).ceil_div(block_size), @keys.size == @starts.count * key_size

// `end` is where the next one starts.
type Entry { kept: Size, added: [u8], end: Size }

// Returns none if the entry runs past the end.
inline fn entry_at(entries: [u8], at: Size) -> Entry? {
  claim never panics
  claim terminates

  counts = try entries.get(at)
  var input = cursor.new(entries[at + 1..]), kept: Size = counts >> 4, size: Size = counts & 15
  if counts == long_counts {
    (kept, size) = (input.varint_size(), input.varint_size()) catch _ { return none }
  }

  added = input.bytes(size) catch _ { return none }
  Entry { kept, added, end: entries.size - input.remaining() }
}

// If two keys differ, they're in the same order as their codes.
pub fn key_of(tail: [u8]) -> u64 { tail.first_items(key_size).load_le64_padded().swap_bytes() }

// Reads the dictionary at a cursor, and checks all that a lookup relies on.
pub fn Dictionary.read(edit input: Cursor) -> Dictionary {
  claim if succeeds { result.is_sound() }
  claim never panics
  claim terminates

  count = input.le32()
  block_count = Int(count).ceil_div(block_size)
  prefix = input.length_prefixed()
  keys = input.bytes(block_count * key_size)
  starts = Table.read(edit input)
  entries = input.length_prefixed()
  if starts.count != block_count {
    fail Damaged.malformed("a dictionary's blocks are miscounted")
  }

  dictionary = Dictionary { count, prefix, keys, starts, entries }
  decoded = dictionary.check_entries()
  checked = Dictionary { ..dictionary, decoded }

  checked
}

fn Dictionary.check_entries(self) -> ProofOnly<List<Decoded>> fails Damaged {
  claim if succeeds { @are_decoded(result, @count) }

  var at: Size = 0, code = copy @prefix, decoded: ProofOnly<List<Decoded>> = proof_only([])
  for number in 0..Int(@count) {
    invariant @are_decoded(decoded, number)
    invariant at == before(decoded, number).end, code == @prefix + before(decoded, number).tail

    entry = entry_at(@entries, at) else fail :malformed("a part runs past the end")
    @check_order(number, at, entry, code[@prefix.size..])
    advance(edit code, @prefix.size + entry.kept, entry.added, number == 0)

    spec previous = before(decoded, number)
    spec this = Decoded {
      start: at,
      end: entry.end,
      kept: entry.kept,
      added: entry.added,
      tail: previous.tail[..entry.kept] + entry.added,
    }

    prove @comes_next(previous, this, number)
    decoded = proof_only(decoded + [this])
    at = entry.end
  }

  if at != @entries.size { fail :malformed("a dictionary's codes are miscounted") }
  decoded
}

inline fn Dictionary.check_order(self, number: Size, start: Size, entry: Entry, previous: [u8])
    fails Damaged {
  claim if succeeds {
    @is_in_place(number, start, entry.kept, entry.added, previous)
  }

  starts_block = number % block_size == 0
  if starts_block and not @is_indexed(number / block_size, start, entry) {
    fail :malformed("a dictionary's index doesn't match its codes")
  }

  is_later = if starts_block {
    number == 0 or previous.less(entry.added)
  } else {
    follows(previous, entry)
  }

  if not is_later { fail :malformed("a dictionary is out of order") }
}

// Turns one code into the next, and checks that it's text.
inline fn advance(edit code: List<u8>, kept: Size, added: [u8], is_first: Bool) fails Damaged {
  proved require kept <= code.size, is_first or is_utf8(code)
  claim code == (old code)[..kept] + added
  claim if succeeds { is_utf8(code) }

  // The whole characters that a code keeps were checked with the code before.
  var checked = if is_first { 0 } else { kept }
  while 0 < checked < code.size and 0x80 <= code[checked] < 0xc0 { checked -= 1 }

  code.truncate(kept)
  code.extend(added)
  if code[checked..].utf8() is none { fail :malformed("a code isn't UTF-8") }
  proof utf8_join((old code)[..checked], code[checked..])
}

fn Dictionary.is_indexed(self, block: Int, start: Int, first: Entry) -> Bool {
  first.kept == 0 and @starts.get(block) == start and @key(block) == key_of(first.added)
}

// Whether an entry makes a later code than the one before, and keeps all of it that it can.
fn follows(previous: [u8], entry: Entry) -> Bool {
  if entry.added.is_empty() or entry.kept > previous.size { return false }
  entry.kept == previous.size or entry.added[0] > previous[entry.kept]
}

// Returns a code's number, which is how many codes come before it.
pub fn Dictionary.find(self, code: Str) -> Int? {
  proved require @is_sound()
  claim never panics
  claim terminates
  claim result == @number_of(code)

  tail = try code.bytes.strip_prefix(@prefix)
  proof is_in_order(self)
  @find_in_block(try @block_for(tail), tail)
}

inline fn Dictionary.find_in_block(self, block: Int, tail: [u8]) -> Int? {
  proved require @is_sound(), @is_block_for(block, tail)
  claim never panics
  claim if result is some(number) { 0 <= number < @count and @tail(number) == tail }
  claim if result is none {
    every number in 0..@count { @tail(number) != tail }
  }

  // No code is rebuilt. `matched` is how much of the tail the last one had, and that one was less.
  proof is_in_order(self)
  first = block * block_size
  var at = @block_start(block), matched: Size = 0
  for number in first..min(first + block_size, @count) {
    invariant number == @count or at == @decoded[number].start
    invariant if number == first {
      matched == 0
    } else {
      is_less_at(@tail(number - 1), tail, matched)
    }

    entry = @entry(at, proof_only(number))
    proof compare_entry(before(@decoded, number).tail, entry.kept, entry.added, tail, matched)
    at = entry.end
    if entry.kept > matched { continue }     // It keeps the byte that was too low.
    if entry.kept < matched { return none }  // It raises a byte that was right.

    rest = tail[matched..]
    common = rest.common_prefix(entry.added).size
    proof compare_rest(@tail(number), tail, matched, common)
    if common == rest.size {
      return if common == entry.added.size { number } else { none }
    }

    if common < entry.added.size and entry.added[common] > rest[common] { return none }
    matched += common
  }

  none
}

// Returns the only block that could have a code, if there are any blocks.
fn Dictionary.block_for(self, tail: [u8]) -> Int? {
  proved require @is_sound()
  claim never panics
  claim terminates
  claim if result is some(block) { @is_block_for(block, tail) } else { @count == 0 }

  if @count == 0 { return none }
  proof is_in_order(self)
  wanted = key_of(tail)
  var block = 0, candidates = Int(@starts.count)
  while candidates > 1 {
    invariant 0 <= block < block + candidates <= @starts.count
    invariant every number in 0..@count {
      if @tail(number) == tail {
        block * block_size <= number < (block + candidates) * block_size
      }
    }

    half = candidates / 2
    is_reached = @is_reached(block + half, tail, wanted)
    block += half * Int(is_reached)  // A branch here would be mispredicted half the time.
    candidates -= half
  }

  block
}

// Whether a block starts no later than a tail, whose key is `wanted`.
inline fn Dictionary.is_reached(self, block: Int, tail: [u8], wanted: u64) -> Bool {
  proved require @is_sound(), 0 <= block < @starts.count, wanted == key_of(tail)
  claim never panics
  claim result == not tail.less(@tail(block * block_size))

  prove @is_decoded(@decoded, block * block_size)
  proof keys_are_in_order(tail, @tail(block * block_size))
  key = @key(block)
  if key != wanted { return key < wanted }
  not tail.less(@entry(@block_start(block), proof_only(block * block_size)).added)
}

pub fn Dictionary.code_at(self, number: Int) -> Text {
  require 0 <= number < @count

  proved require @is_sound()
  claim never panics
  claim result.bytes == @code(number)

  block = number / block_size
  var at = @block_start(block), code = copy @prefix
  for next in block * block_size..number + 1 {
    invariant next == @count or at == @decoded[next].start
    invariant code == if next == block * block_size { @prefix } else { @prefix + @tail(next - 1) }

    entry = @entry(at, proof_only(next))
    code.truncate(@prefix.size + entry.kept)
    code.extend(entry.added)
    at = entry.end
  }

  prove @is_decoded(@decoded, number)
  code.into_text() else panic("the codes were checked when the dictionary was read")
}

fn Dictionary.key(self, block: Int) -> u64 { @keys.load_be64(block * key_size) }

inline fn Dictionary.block_start(self, block: Int) -> Size {
  proved require @is_sound(), 0 <= block < @starts.count
  claim never panics
  claim result == @decoded[block * block_size].start

  prove @is_decoded(@decoded, block * block_size)
  @starts.get(block)
}

inline fn Dictionary.entry(self, at: Size, number: ProofOnly<Int>) -> Entry {
  proved require @is_sound(), 0 <= number < @count, at == @decoded[number].start
  claim never panics
  claim number + 1 == @count or result.end == @decoded[number + 1].start
  claim if number % block_size == 0 {
    result.kept == 0
  } else {
    raises(before(@decoded, number).tail, result.kept, result.added)
  }

  claim @tail(number) == before(@decoded, number).tail[..result.kept] + result.added

  prove @is_decoded(@decoded, number), number + 1 == @count or @is_decoded(@decoded, number + 1)
  entry_at(@entries, at) else panic("the entries were checked when the dictionary was read")
}

// The claims are written in terms of these definitions, which are never compiled.

pub spec fn Dictionary.code(self, number: Int) -> [u8] { @prefix + @tail(number) }

pub spec fn Dictionary.number_of(self, code: [u8]) -> Int? {
  opaque

  claim if result is some(number) { 0 <= number < @count and @code(number) == code }
  claim if result is none {
    every number in 0..@count { @code(number) != code }
  }

  for number in 0..Int(@count) {
    if @code(number) == code { return number }
  }

  none
}

pub spec fn Dictionary.is_sound(self) -> Bool { @are_decoded(@decoded, @count) }
