// A hash table over one company's dictionary, which saves a query from searching it.
//
// It's a row of 8-byte slots, a third more than there are codes, and one. From its low bits up, a
// slot has its code's position plus 1, the shortcut for that code's ring, and 6 bits of the code's
// hash. A free slot is 0.
//
// The codes are placed in order, each in the first free slot from its home, going round at the end.
// One that finds none nearby is left out, and is found by searching the dictionary instead.

import ./dictionary { Dictionary }
import ./hashing
import ./rings { ShortcutWidth, Shortcuts, lookahead, no_shortcut }

const slot_size = 8
const check_bits = 6
const longest_search = 256

// How many bits of a slot hold the position. That's the same for all of an image's indexes.
pub type PositionWidth = Int where 0 <= it <= 32

pub fn shortcut_width(position_width: PositionWidth) -> ShortcutWidth {
  64 - check_bits - position_width
}

pub fn byte_size(code_count: u32) -> Size { (Int(code_count) + code_count / 3 + 1) * slot_size }

// Only the two ends of a very long code are hashed. Otherwise a small image with a long stem could
// take hours to open.
inline fn hash_of(code: [u8]) -> u64 {
  if code.size <= 256 { hashing.hash(code) } else { hash_of_ends(code) }
}

fn hash_of_ends(code: [u8]) -> u64 {
  hashing.hash(code.first_items(128), hashing.hash(code.last_items(128), u64(code.size)))
}

// The home comes from a hash's high bits, and the check from its low ones.
inline fn home_of(hash: u64, slots: [u8]) -> Int {
  Int(hash.mul_high(u64(slots.size / slot_size))) * slot_size
}

inline fn after(at: Int, slots: [u8]) -> Int {
  if at + slot_size < slots.size { at + slot_size } else { 0 }
}

inline fn check_of(hash: u64) -> u64 { hash <<% (64 - check_bits) }

// Fills in an index that's all zeros. `first` is the number of the dictionary's first code.
pub fn fill(
  edit slots: [u8],
  codes: Dictionary,
  first: Size,
  shortcuts: Shortcuts,
  width: PositionWidth,
) {
  hashes = codes.map(code => hash_of(code))
  for position, hash in hashes {
    shortcuts.prefetch(first + position + lookahead)
    if hashes.get(position + lookahead) is some(coming) { slots.prefetch(home_of(coming, slots)) }

    var at = home_of(hash, slots)
    for _ in 0..longest_search {
      if slots.load_le64(at) == 0 {
        slot = check_of(hash) | (shortcuts.get(first + position) << width) | u64(position + 1)
        slots.store_le64(at, slot)
        break
      }

      at = after(at, slots)
    }
  }
}

pub data Index { slots: [u8], width: PositionWidth }

// Whether this is the very index that `fill` would make.
pub fn Index.is_right(self, codes: Dictionary, first: Size, shortcuts: Shortcuts) -> Bool {
  var expected = List.filled(byte_size(codes.count), u8(0))
  fill(edit expected, codes, first, shortcuts, @width)
  @slots == expected
}

pub data Hit { position: Int, shortcut: u64 }

inline fn Index.hit(self, slot: u64) -> Hit {
  Hit {
    position: Int(slot & ((u64(1) << @width) - 1)) - 1,
    shortcut: slot <<% check_bits >> check_bits >> @width,
  }
}

// A search that has been started, so that its first slots are on their way from memory.
pub type Search { home: Int, check: u64 }

inline fn Search.matches(self, slot: u64) -> Bool { (slot ^ @check) >> (64 - check_bits) == 0 }

pub inline fn Index.start_search(self, code: Str) -> Search {
  hash = hash_of(code)
  home = home_of(hash, @slots)
  @slots.prefetch(home)
  @slots.prefetch(home + 64)
  Search { home, check: check_of(hash) }
}

// Returns the first hit whose check matches. That's nearly always the code, if it's there at all.
pub inline fn Index.guess(self, search: Search) -> Hit? {
  var at = search.home
  for _ in 0..longest_search {
    slot = @slots.load_le64(replace(edit at, after(at, @slots)))
    if slot == 0 { break }
    if search.matches(slot) { return @hit(slot) }
  }

  none
}

pub fn Index.find(self, search: Search, codes: Dictionary, code: Str) -> Hit? {
  var at = search.home
  for _ in 0..longest_search {
    slot = @slots.load_le64(replace(edit at, after(at, @slots)))
    if slot == 0 { return none }
    if search.matches(slot) and codes.has_at(@hit(slot).position, code) { return @hit(slot) }
  }

  Hit { position: try codes.find(code), shortcut: no_shortcut }
}
