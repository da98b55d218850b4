// A sorted list of one company's codes, which finds a code's number and a number's code where they
// lie in an image.
//
//   4 bytes  how many codes there are
//   prefix   a varint size and the bytes that every code begins with, which the rest leaves out
//   keys     for each block of 16 codes, the first 8 bytes of its first code, padded with zeros
//   starts   a packed table of where each block starts among the entries
//   entries  a varint size, and then an entry for each code
//
// An entry says how many bytes its code keeps from the one before, and how many it adds, and then
// has the added bytes. It keeps all that it can, unless it's a block's first, which keeps none. The
// two counts are the high and low halves of one byte, or else the byte 0xff and two varints.

import cursor { Cursor }
import ../damage { Damaged }
import ../packed { Table }

pub const block_size = 16
const key_size = 8
pub const long_counts: u8 = 0xff

pub type Dictionary {
  pub readonly count: u32,
  prefix: [u8],
  keys: [u8],
  starts: Table,
  entries: [u8],
}

type Entry { kept: Size, added: [u8] }

inline fn read_entry(edit entries: Cursor) -> Entry {
  counts = entries.u8()
  if counts != long_counts {
    return Entry { kept: counts >> 4, added: entries.bytes(counts & 15) }
  }

  kept = entries.varint_size()
  Entry { kept, added: entries.length_prefixed() }
}

// If two keys differ, they're in the same order as their codes.
pub fn key_of(tail: [u8]) -> u64 { tail.first_items(key_size).load_le64_padded().swap_bytes() }

// Reads the dictionary at a cursor, and checks all that a lookup relies on.
pub fn Dictionary.read(edit input: Cursor) -> Dictionary {
  count = input.le32()
  block_count = Int(count).ceil_div(block_size)
  prefix = input.length_prefixed()
  keys = input.bytes(block_count * key_size)
  starts = Table.read(edit input)
  entries = input.length_prefixed()
  if starts.count != block_count {
    fail Damaged.malformed("a dictionary's blocks are miscounted")
  }

  dictionary = Dictionary { count, prefix, keys, starts, entries }
  dictionary.check_entries()
  dictionary
}

fn Dictionary.check_entries(self) {
  var entries = cursor.new(@entries), code = copy @prefix
  for number in 0..Int(@count) {
    start = entries.position()
    entry = read_entry(edit entries)
    starts_block = number % block_size == 0
    if starts_block and not @is_indexed(number / block_size, start, entry) {
      fail Damaged.malformed("a dictionary's index doesn't match its codes")
    }

    previous = code[@prefix.size..]
    is_in_order = if starts_block {
      number == 0 or previous.less(entry.added)
    } else {
      follows(previous, entry)
    }

    if not is_in_order { fail Damaged.malformed("a dictionary is out of order") }

    // The whole characters that a code keeps were checked with the code before.
    code.truncate(@prefix.size + entry.kept)
    checked = if number == 0 { 0 } else { code.trim_partial_char().size }
    code.extend(entry.added)
    if code[checked..].utf8() is none { fail Damaged.malformed("a code isn't UTF-8") }
  }

  if not entries.is_at_end() {
    fail Damaged.malformed("a dictionary's codes are miscounted")
  }
}

fn Dictionary.is_indexed(self, block: Int, start: Int, first: Entry) -> Bool {
  first.kept == 0 and @starts.get(block) == start and @key(block) == key_of(first.added)
}

// Whether an entry makes a later code than the one before, and keeps all of it that it can.
fn follows(previous: [u8], entry: Entry) -> Bool {
  if entry.added.is_empty() or entry.kept > previous.size { return false }
  entry.kept == previous.size or entry.added[0] > previous[entry.kept]
}

// Returns a code's number, which is how many codes come before it.
pub fn Dictionary.find(self, code: Str) -> Int? {
  claim if result is some(number) { 0 <= number < @count }

  tail = try code.bytes.strip_prefix(@prefix)
  block = try @block_for(tail)

  // No code is rebuilt. `matched` is how much of the tail the last one had, and that one was less.
  var entries = @open_block(block), matched = 0
  for number in block * block_size..min((block + 1) * block_size, @count) {
    entry = next_entry(edit entries)
    if entry.kept > matched { continue }     // It keeps the byte that was too low.
    if entry.kept < matched { return none }  // It raises a byte that was right.

    rest = tail[matched..]
    common = rest.common_prefix(entry.added).size
    if common == rest.size {
      return if common == entry.added.size { number } else { none }
    }

    if common < entry.added.size and entry.added[common] > rest[common] { return none }
    matched += common
  }

  none
}

// Returns the only block that could have a code, if there are any blocks.
fn Dictionary.block_for(self, tail: [u8]) -> Int? {
  if @count == 0 { return none }
  wanted = key_of(tail)
  var block = 0, candidates = Int(@starts.count)
  while candidates > 1 {
    half = candidates / 2
    key = @key(block + half)
    var is_reached = key < wanted
    if key == wanted {
      var entries = @open_block(block + half)
      is_reached = not tail.less(next_entry(edit entries).added)
    }

    block += half * Int(is_reached)  // A branch here would be mispredicted half the time.
    candidates -= half
  }

  block
}

pub fn Dictionary.code_at(self, number: Int) -> Text {
  require 0 <= number < @count

  var entries = @open_block(number / block_size), code = copy @prefix
  for _ in 0..=number % block_size {
    entry = next_entry(edit entries)
    code.truncate(@prefix.size + entry.kept)
    code.extend(entry.added)
  }

  code.into_text() else panic("the codes were checked when the dictionary was read")
}

fn Dictionary.key(self, block: Int) -> u64 { @keys.load_be64(block * key_size) }

fn Dictionary.open_block(self, block: Int) -> Cursor { cursor.new(@entries[@starts.get(block)..]) }

inline fn next_entry(edit entries: Cursor) -> Entry {
  read_entry(edit entries) catch _ {
    panic("the entries were checked when the dictionary was read")
  }
}
