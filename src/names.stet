// The companies' names, numbered in the order that they came. Every call looks up two, so there's a
// quick table in front of the Set. A name that shares its slot is left to the Set.

import ./hashing { is_same }

const slots_per_name = 16

pub type Names { names: Set<Text> = Set(), slots: List<u32> = [] }

pub fn Names.new() -> Names { Names {} }

pub inline fn Names.size(self) -> Size { @names.size }

pub inline fn Names.at(self, position: Int) -> Str { @names.key_at(position) }

pub inline fn hash_of(name: Str) -> u64 { hashing.hash(name) }

inline fn Names.slot_for(self, hash: u64) -> Int { Int(hash.mul_high(u64(@slots.size))) }

pub inline fn Names.position(self, name: Str) -> u32? { @find(name, hash_of(name)) }

pub inline fn Names.find(self, name: Str, hash: u64) -> u32? {
  guess = try @slots.get(@slot_for(hash))
  if is_same(name, @at(guess)) { guess } else { u32(try @names.position(name)) }
}

// Adds a name that isn't there yet, and returns its position.
pub fn Names.add(edit self, name: Str) -> u32 {
  var unplaced = @size()
  @names.add(name)
  if @slots.size < slots_per_name * @size() {
    @slots = List.filled(2 * slots_per_name * @size(), u32(0))
    unplaced = 0
  }

  for position in unplaced..@size() { @slots[@slot_for(hash_of(@at(position)))] = u32(position) }
  u32(@size() - 1)
}
