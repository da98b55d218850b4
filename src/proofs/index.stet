// What a sound index's slots hold.

part of index

spec fn leads_to(
  slots: [u8],
  width: PositionWidth,
  codes: Dictionary,
  first: Size,
  shortcuts: Shortcuts,
) -> Bool {
  has_whole_slots(slots.size)
    and has_all_codes(slots, width, codes)
    and has_only_codes(slots, width, codes.count, first, shortcuts)
}

spec fn has_all_codes(slots: [u8], width: PositionWidth, codes: Dictionary) -> Bool {
  every position in 0..codes.count {
    is_placed(slots, width, hash_for(codes.code(position)), position)
  }
}

spec fn has_only_codes(
  slots: [u8],
  width: PositionWidth,
  count: Int,
  first: Size,
  shortcuts: Shortcuts,
) -> Bool {
  every at: Int {
    hit = hit_in(slot_at(slots, at), width)
    slot_at(slots, at) == 0
      or (0 <= hit.position < count and hit.shortcut == shortcuts.of(first + hit.position))
  }
}

// Whether a search for a code comes to its slot before any that's free.
spec fn is_placed(slots: [u8], width: PositionWidth, hash: u64, position: Int) -> Bool {
  opaque

  every step in 0..longest_search {
    slot_at(slots, probe(hash, slots.size, step)) != 0 or any sooner in 0..step {
      is_for(slot_at(slots, probe(hash, slots.size, sooner)), width, hash, position)
    }
  }
}

spec fn is_for(slot: u64, width: PositionWidth, hash: u64, position: Int) -> Bool {
  slot != 0 and matches(slot, hash) and hit_in(slot, width).position == position
}

// Where a search looks, after so many steps.
spec fn probe(hash: u64, size: Size, steps: Int) -> Int {
  claim is_slot(result, size)

  if steps <= 0 { home_of(hash, size) } else { after(probe(hash, size, steps - 1), size) }
}

spec fn hash_for(code: [u8]) -> u64 {
  opaque

  if code.size <= Size.max_items() { hash_of(code) } else { 0 }
}

spec fn is_slot(at: Int, size: Int) -> Bool { at % slot_size == 0 and 0 <= at < max(size, 1) }

spec fn slot_at(slots: [u8], at: Int) -> u64 {
  opaque

  if at % slot_size == 0 and 0 <= at <= slots.size - slot_size { slots.load_le64(at) } else { 0 }
}

spec fn has_whole_slots(size: Int) -> Bool { size > 0 and size % slot_size == 0 }

spec fn is_blank(slots: [u8]) -> Bool {
  has_whole_slots(slots.size) and every at: Int { slot_at(slots, at) == 0 }
}
