// The companies' names, numbered in the order that they came. Every call looks up two, so there's a
// quick table in front of the Set. A name that shares its slot is left to the Set.

import ./hashing { is_same }

const slots_per_name = 16

pub type Names { names: Set<Text> = Set(), slots: List<u32> = [] }
  claim @slots.size >= @names.size, every position in @slots { position < @names.size }

pub fn Names.new() -> Names { Names {} }

pub inline fn Names.size(self) -> Size { @names.size }

pub inline fn Names.at(self, position: Int) -> Str { @names.key_at(position) }

pub spec fn Names.position_of(self, name: Str) -> Int? {
  claim if result is some(position) { 0 <= position < @size() and @at(position) == name }

  @names.position(name)
}

pub inline fn hash_of(name: Str) -> u64 { hashing.hash(name) }

inline fn slot_for(hash: u64, slot_count: Size) -> Int {
  claim 0 <= result < max(slot_count, 1)

  Int(hash.mul_high(u64(slot_count)))
}

pub inline fn Names.position(self, name: Str) -> u32? {
  claim result == @position_of(name)

  @find(name, hash_of(name))
}

pub inline fn Names.find(self, name: Str, hash: u64) -> u32? {
  claim result == @position_of(name)

  guess = try @slots.get(slot_for(hash, @slots.size))
  if is_same(name, @at(guess)) { guess } else { u32(try @names.position(name)) }
}

// Adds a name that isn't there yet, and returns its position.
pub fn Names.add(edit self, name: Str) -> u32 {
  claim if (old self).position_of(name) is none {
    result == (old self).size() and @position_of(name) == result and @size() == result + 1
  }

  claim every other: Text {
    other == name or @position_of(other) == (old self).position_of(other)
  }

  var unplaced = @size()
  @names.add(name)
  if @slots.size < slots_per_name * @names.size {
    @slots = List.filled(2 * slots_per_name * @names.size, u32(0))
    unplaced = 0
  }

  for position in unplaced..@size() {
    @slots[slot_for(hash_of(@at(position)), @slots.size)] = u32(position)
  }

  u32(@size() - 1)
}
