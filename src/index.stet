// A hash table over one company's dictionary, which saves a query from searching it.
//
// It's a row of 8-byte slots, a third more than there are codes, and one. From its low bits up, a
// slot has its code's position plus 1, the shortcut for that code's ring, and 6 bits of the code's
// hash. A free slot is 0.
//
// The codes are placed in order, each in the first free slot from its home, going round at the end.
// One that finds none nearby is left out, and is found by searching the dictionary instead.

part proofs/index

import ./dictionary { Dictionary }
import ./hashing
import ./rings { ShortcutWidth, Shortcuts, fits, lookahead, no_shortcut }

const slot_size = 8
const check_bits = 6
const longest_search = 256

// How many bits of a slot hold the position. That's the same for all of an image's indexes.
pub type PositionWidth = Int where 0 <= it <= 32

pub fn shortcut_width(position_width: PositionWidth) -> ShortcutWidth {
  64 - check_bits - position_width
}

pub fn byte_size(code_count: u32) -> Size { (Int(code_count) + code_count / 3 + 1) * slot_size }

// Only the two ends of a very long code are hashed. Otherwise a small image with a long stem could
// take hours to open.
inline fn hash_of(code: [u8]) -> u64 {
  if code.size <= 256 { hashing.hash(code) } else { hash_of_ends(code) }
}

fn hash_of_ends(code: [u8]) -> u64 {
  hashing.hash(code.first_items(128), hashing.hash(code.last_items(128), u64(code.size)))
}

// The home comes from a hash's high bits, and the check from its low ones.
inline fn home_of(hash: u64, size: Size) -> Int {
  claim is_slot(result, size)

  Int(hash.mul_high(u64(size / slot_size))) * slot_size
}

inline fn after(at: Int, size: Size) -> Int {
  if at < size - slot_size { at + slot_size } else { 0 }
}

inline fn check_of(hash: u64) -> u64 { hash <<% (64 - check_bits) }

// Fills in an index that's all zeros. `first` is the number of the dictionary's first code.
pub fn fill(
  edit slots: [u8],
  codes: Dictionary,
  first: Size,
  shortcuts: Shortcuts,
  width: PositionWidth,
) {
  claim if can_index(codes, shortcuts, width) and is_blank(old slots) {
    leads_to(slots, width, codes, first, shortcuts)
  }

  spec is_ready = can_index(codes, shortcuts, width) and is_blank(slots)
  hashes = codes.map(code => hash_of(code))
  for position, hash in hashes {
    invariant if is_ready { has_only_codes(slots, width, codes.count, first, shortcuts) }
    invariant if is_ready {
      every done in 0..position { is_placed(slots, width, hashes[done], done) }
    }

    shortcuts.prefetch(first + position + lookahead)
    if hashes.get(position + lookahead) is some(coming) {
      slots.prefetch(home_of(coming, slots.size))
    }

    place(
      edit slots,
      hash,
      slot_for(hash, Hit { position, shortcut: shortcuts.get(first + position) }, width),
    )
  }

  prove if is_ready {
    every position in 0..codes.count { hashes[position] == hash_for(codes.code(position)) }
  }
}

inline fn place(edit slots: [u8], hash: u64, slot: u64) {
  spec was = old slots

  claim every at: Int {
    slot_at(slots, at) == slot_at(was, at) or (slot_at(was, at) == 0 and slot_at(slots, at) == slot)
  }

  claim every width: PositionWidth {
    if slot != 0 and matches(slot, hash) {
      is_placed(slots, width, hash, hit_in(slot, width).position)
    }
  }

  claim every width: PositionWidth {
    every other: u64 {
      every position: Int {
        if is_placed(was, width, other, position) { is_placed(slots, width, other, position) }
      }
    }
  }

  var at = home_of(hash, slots.size)
  for step in 0..longest_search {
    invariant slots == was, at == probe(hash, slots.size, step)
    invariant every passed in 0..step { slot_at(slots, probe(hash, slots.size, passed)) != 0 }

    if slots.load_le64(at) == 0 {
      slots.store_le64(at, slot)
      prove every other: Int {
        slot_at(slots, other) == if other == at { slot } else { slot_at(was, other) }
      }

      return
    }

    at = after(at, slots.size)
  }
}

inline fn slot_for(hash: u64, hit: Hit, width: PositionWidth) -> u64 {
  claim if 0 <= hit.position
      and (hit.position + 1) >> width == 0
      and fits(hit.shortcut, shortcut_width(width)) {
    result != 0 and matches(result, hash) and hit_in(result, width) == hit
  }

  pack(hash, hit.shortcut, u64(hit.position + 1), width)
}

inline fn pack(hash: u64, shortcut: u64, low: u64, width: PositionWidth) -> u64 {
  claim if low >> width == 0 and shortcut >> (64 - check_bits - width) == 0 {
    matches(result, hash)
      and result & ((u64(1) << width) - 1) == low
      and result <<% check_bits >> check_bits >> width == shortcut
  } by bits

  check_of(hash) | (shortcut <<% width) | low
}

pub data Index { slots: [u8], width: PositionWidth }

// Whether this is the very index that `fill` would make.
pub fn Index.is_right(self, codes: Dictionary, first: Size, shortcuts: Shortcuts) -> Bool {
  claim if result and can_index(codes, shortcuts, @width) { @is_sound(codes, first, shortcuts) }

  var expected = List.filled(byte_size(codes.count), u8(0))
  fill(edit expected, codes, first, shortcuts, @width)
  @slots == expected
}

pub data Hit { position: Int, shortcut: u64 }

inline fn hit_in(slot: u64, width: PositionWidth) -> Hit {
  Hit {
    position: Int(slot & ((u64(1) << width) - 1)) - 1,
    shortcut: slot <<% check_bits >> check_bits >> width,
  }
}

// A search that has been started, so that its first slots are on their way from memory.
pub type Search { home: Int, hash: u64 }

inline fn matches(slot: u64, hash: u64) -> Bool {
  (slot ^ check_of(hash)) >> (64 - check_bits) == 0
}

pub inline fn Index.start_search(self, code: Str) -> Search {
  claim @is_search_for(result, code)

  hash = hash_of(code)
  home = home_of(hash, @slots.size)
  @slots.prefetch(home)
  @slots.prefetch(home + 64)
  Search { home, hash }
}

// Returns the first hit whose check matches. That's nearly always the code, if it's there at all.
pub inline fn Index.guess(self, search: Search) -> Hit? {
  proved require has_whole_slots(@slots.size), is_slot(search.home, @slots.size)
  claim never panics
  claim if result is some(hit) { @has(hit) }

  var at = search.home
  for _ in 0..longest_search {
    invariant is_slot(at, @slots.size)

    slot = @slots.load_le64(at)
    if slot == 0 { break }
    if matches(slot, search.hash) { return hit_in(slot, @width) }
    at = after(at, @slots.size)
  }

  none
}

pub fn Index.find(self, search: Search, codes: Dictionary, code: Str) -> Hit? {
  proved require @is_search_for(search, code), codes.is_sound(), has_whole_slots(@slots.size)
  proved require has_all_codes(@slots, @width, codes)
  proved require every hit: Hit {
    if @has(hit) { 0 <= hit.position < codes.count }
  }

  claim never panics
  claim result?.position == codes.number_of(code)
  claim if result is some(hit) { @has(hit) or hit.shortcut == no_shortcut }

  proof dictionary.is_in_order(codes)
  var at = search.home
  for step in 0..longest_search {
    invariant at == probe(search.hash, @slots.size, step)
    invariant if codes.number_of(code) is some(position) {
      every passed in 0..step {
        not is_for(
          slot_at(@slots, probe(search.hash, @slots.size, passed)),
          @width,
          search.hash,
          position,
        )
      }
    }

    slot = @slots.load_le64(at)
    prove slot == slot_at(@slots, at)
    if slot == 0 { return none }
    hit = hit_in(slot, @width)
    if matches(slot, search.hash) and codes.has_at(hit.position, code) { return hit }
    at = after(at, @slots.size)
  }

  Hit { position: try codes.find(code), shortcut: no_shortcut }
}

// The claims are written in terms of these definitions, which are never compiled.

pub spec fn can_index(codes: Dictionary, shortcuts: Shortcuts, width: PositionWidth) -> Bool {
  codes.is_sound() and Int(codes.count) >> width == 0 and shortcuts.all_fit(shortcut_width(width))
}

// Whether a search misses no code, and each slot has a code's position and its shortcut.
pub spec fn Index.is_sound(self, codes: Dictionary, first: Size, shortcuts: Shortcuts) -> Bool {
  leads_to(@slots, @width, codes, first, shortcuts)
}

pub spec fn Index.has(self, hit: Hit) -> Bool {
  any at: Int {
    slot_at(@slots, at) != 0 and hit_in(slot_at(@slots, at), @width) == hit
  }
}

pub spec fn Index.is_search_for(self, search: Search, code: Str) -> Bool {
  search.hash == hash_for(code) and search.home == probe(search.hash, @slots.size, 0)
}
