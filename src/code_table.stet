// The builder's codes, with a hash table to find them.
//
// A lookup waits for memory twice. The slot names the code's record and its group, which are then
// fetched together.

import ./code_id { CodeId, position_of, shelf_of }
import ./collections { are_distinct }
import ./forest { GroupId }
import ./hashing { is_same }
import ./long_codes { LongCodes }
import ./ratio { Stored }

pub data Entry { code: CodeId, group: GroupId }

// A hash is never 0, which marks a free slot.
type Slot { hash: u32, entry: Entry }

const free = Slot { hash: 0, entry: Entry { code: 0, group: 0 } }

// A record has its code's pack size in 8 bytes, its company in 4, its size in 1, and then its text.
// A code that's too long for either shelf has 4 bytes there instead, for its position in
// `long_codes`.
const company_at = 8
const size_at = 12
const text_at = 13
const record_sizes = [28, 44]
const too_long: u8 = 0xff
const vacant: u8 = 0xfe

// Only codes that were made to collide get this far from their first slot.
const longest_search = 1024

pub type CodeTable {
  slots: List<Slot> = [free],
  home_count: Size = 0,  // A search starts among these slots, and may run on past them.
  search_limit: Size = longest_search,
  crowded_out: Map<(u32, List<u8>), Entry> = Map(),
  shelves: [List<u8>; 2] = [[], []],
  shelf_counts: [Size; 2] = [0, 0],
  vacancies: [List<CodeId>; 2] = [[], []],  // Removed codes, whose records the next ones take.
  long_codes: LongCodes = LongCodes(),
  code_count: Size = 0,
  counts: List<Size> = [],  // How many codes each company has.
  added: ProofOnly<SpecMap<CodeId, Added>> = proof_only(SpecMap()),
}
  claim every shelf in 0..2 {
    @shelves[shelf].size == @shelf_counts[shelf] * record_sizes[shelf]
  }
  claim every code: CodeId {
    if @added.get(code) is some(added) {
      @has_record(code)
        and record_has(
          @record_of(code),
          @long_text(code),
          added.company,
          added.text,
          added.pack_size,
        )
    }
  }
  claim every shelf in 0..2 {
    every code in @vacancies[shelf] {
      code % 2 == shelf and @has_record(code) and not @added.has(code)
    }
  }
  claim every shelf in 0..2 { are_distinct(@vacancies[shelf]) }
  claim @code_count == @added.size()
  claim have_no_code_twice(@slots)
  claim every slot in @slots { slot.hash == 0 or @is_right(slot) }
  claim every at in 0..@slots.size { @slots[at].hash == 0 or @is_reached(at) }
  claim every key, entry in @crowded_out { @is_entry_for(entry, key.0, key.1) }

pub fn CodeTable.new() -> CodeTable {
  claim result.finds_all(), every code: CodeId { result.get(code) is none }

  CodeTable {}
}

pub inline fn CodeTable.size(self) -> Size { @code_count }

pub inline fn CodeTable.count_for(self, company: Int) -> Size {
  if company < @counts.size { @counts[company] } else { 0 }
}

pub inline fn CodeTable.each_code(self, f: fn(CodeId)) {
  for shelf, count in @shelf_counts {
    for position in 0..count {
      code = u32(2 * position + shelf)
      if @record(code)[size_at] != vacant { f(code) }
    }
  }
}

// This takes the hash of the company's name, so that a slot can be fetched before that's looked up.
pub inline fn hash_of(company: u64, code: Str) -> u32 { u32(hashing.hash(code, company) >> 32) | 1 }

inline fn CodeTable.home_of(self, hash: u32) -> Int { home_for(hash, @home_count) }

inline fn home_for(hash: u32, home_count: Size) -> Int {
  claim result == home_among(hash, home_count)

  Int((u64(hash) * u64(home_count)) >> 32)
}

pub inline fn CodeTable.prefetch_slots(self, hash: u32) {
  @slots.prefetch(@home_of(hash))
  @slots.prefetch(@home_of(hash) + 5)
}

inline fn CodeTable.record(self, code: CodeId) -> [u8] {
  size = record_sizes[shelf_of(code)]
  @shelves[shelf_of(code)][position_of(code) * size..][..size]
}

pub inline fn CodeTable.prefetch(self, code: CodeId) {
  record = @record(code)
  record.prefetch(0)
  record.prefetch(record.size - 1)
}

pub inline fn CodeTable.company_of(self, code: CodeId) -> u32 {
  claim if @get(code) is some(added) { result == added.company }

  @record(code).load_le32(company_at)
}

// Returns a code's pack size, in the unit of the group that it was first put in.
pub inline fn CodeTable.pack_size(self, code: CodeId) -> Stored {
  claim if @get(code) is some(added) { result == added.pack_size }

  Stored { top: @record(code).load_le32(0), bottom: @record(code).load_le32(4) }
}

inline fn CodeTable.text_of(self, code: CodeId) -> [u8] {
  claim if @get(code) is some(added) { result == added.text }

  record = @record(code)
  if record[size_at] == too_long { return @long_codes.at(record.load_le32(text_at)) }
  record[text_at..][..record[size_at]]
}

pub inline fn CodeTable.code_of(self, code: CodeId) -> Str {
  @text_of(code).utf8() else panic("each code came as text")
}

// Returns the first entry with a hash, which is nearly always the code that's wanted.
pub inline fn CodeTable.likely_entry(self, hash: u32) -> Entry? {
  for slot in @slots[@home_of(hash)..].first_items(@search_limit) {
    if slot.hash == hash { return slot.entry }
    if slot.hash == 0 { return none }
  }

  none
}

pub inline fn CodeTable.find(self, hash: u32, company: u32, code: [u8]) -> Entry? {
  claim if result is some(entry) { @is_entry_for(entry, company, code) }
  claim if result is none and @finds_all() {
    every id: CodeId {
      not (@get(id) is some(added)
        and added.hash == hash
        and added.company == company
        and added.text == code)
    }
  }

  for slot in @slots[@home_of(hash)..].first_items(@search_limit) {
    if slot.hash == 0 { break }
    if slot.hash == hash
        and @company_of(slot.entry.code) == company
        and is_same(code, @text_of(slot.entry.code)) {
      return slot.entry
    }
  }

  if @crowded_out.is_empty() { none } else { @crowded_out.get((company, code.list())) }
}

// Adds a code that isn't in the table.
pub inline fn CodeTable.add(
  edit self,
  hash: u32,
  company: u32,
  code: [u8],
  group: GroupId,
  pack_size: Stored,
) -> CodeId {
  require hash != 0

  claim (old self).get(result) is none, @size() == (old self).size() + 1
  claim @get(result) == Added { hash, company, text: code, group, pack_size }
  claim every other: CodeId { other == result or @get(other) == (old self).get(other) }
  claim if (old self).finds_all() { @finds_all() }

  if 3 * @size() >= 2 * @home_count { @grow() }
  shelf = Int(text_at + code.size > record_sizes[0])
  entry = Entry { code: @take_record(shelf), group }
  position = position_of(entry.code)
  size = record_sizes[shelf]
  long_at = if text_at + code.size > size { @long_codes.add(entry.code, code) } else { 0 }
  write_record(edit @shelves[shelf][position * size..][..size], company, code, pack_size, long_at)
  @added =
    proof_only(@added.with_entry(entry.code, Added { hash, company, text: code, group, pack_size }))

  if company >= @counts.size { @counts.grow_to(Int(company) + 1, 0) }
  @counts[company] += 1
  @code_count += 1
  @place(Slot { hash, entry })
  entry.code
}

// Returns the id of a record that no code has.
inline fn CodeTable.take_record(edit self, shelf: Int) -> CodeId {
  if @vacancies[shelf].pop() is some(code) { return code }

  // Growing by a fixed size is quicker, so this adds the larger and then cuts it down.
  edit records = @shelves[shelf]
  start = records.size
  records.extend([u8(0); record_sizes[1]])
  records.truncate(start + record_sizes[shelf])
  @shelf_counts[shelf] += 1
  u32(2 * (@shelf_counts[shelf] - 1) + shelf)
}

inline fn write_record(
  edit record: [u8],
  company: u32,
  code: [u8],
  pack_size: Stored,
  long_at: u32,
) {
  proved require record_sizes[0] <= record.size <= record_sizes[1]
  claim record_has(record, code, company, code, pack_size)
  claim text_at + code.size <= record.size or long_position(record) == long_at

  record.store_le32(0, pack_size.top)
  record.store_le32(4, pack_size.bottom)
  record.store_le32(company_at, company)
  if text_at + code.size <= record.size {
    record[size_at] = u8(code.size)
    record[text_at..][..code.size].copy_from(code)
  } else {
    record[size_at] = too_long
    record.store_le32(text_at, long_at)
  }
}

inline fn CodeTable.place(edit self, slot: Slot) {
  proved require slot.hash != 0, @is_right(slot), not @has_slot_for(slot.entry.code)
  claim every code: CodeId {
    code == slot.entry.code or (old self).has_slot_for(code) or not @has_slot_for(code)
  }

  claim identical(@added, old @added), @can_find(slot.entry.code)
  claim every code: CodeId {
    if (old self).can_find(code) { @can_find(code) }
  }

  for edit other in @slots[@home_of(slot.hash)..].first_items(@search_limit) {
    if other.hash == 0 {
      other = slot
      return
    }
  }

  code = slot.entry.code
  @crowded_out[(@company_of(code), @text_of(code).list())] = slot.entry
}

// A home is the hash's high bits, so this reads and writes in order.
fn CodeTable.grow(edit self) {
  claim identical(@added, old @added)
  claim every code: CodeId {
    if (old self).can_find(code) { @can_find(code) }
  }

  @home_count = max(16, 2 * @home_count)
  size = @home_count + min(@home_count, @search_limit)
  earlier = replace(edit @slots, List.filled(size, free))
  for at, slot in earlier {
    invariant every later in at..earlier.size {
      earlier[later].hash == 0 or not @has_slot_for(earlier[later].entry.code)
    }

    invariant every code: CodeId {
      if (old self).is_crowded_out(code) { @can_find(code) }
    }

    if slot.hash != 0 { @place(slot) }
  }
}

// Removes a code, given the hash that it was added with. The next code on its shelf gets its id,
// which teardown.stet relies on.
pub fn CodeTable.remove(edit self, hash: u32, code: CodeId) {
  proved require @get(code)?.hash == hash, hash != 0
  claim @get(code) is none, @size() == (old self).size() - 1
  claim every other: CodeId { other == code or @get(other) == (old self).get(other) }
  claim if (old self).finds_all() and not (old self).has_twin(code) { @finds_all() }

  company = @company_of(code)
  if not @crowded_out.is_empty() {
    _ = @crowded_out.swap_remove((company, @text_of(code).list()))
  }

  home = @home_of(hash)
  nearby = @slots[home..].first_items(@search_limit)
  if nearby.find_where(slot => slot.hash == hash and slot.entry.code == code) is some(offset) {
    @free_slot(home + offset)
  }

  (shelf, position) = (shelf_of(code), position_of(code))
  if @record(code)[size_at] == too_long { @long_codes.remove(@record(code).load_le32(text_at)) }
  @added = proof_only(@added.without(code))
  @shelves[shelf][position * record_sizes[shelf] + size_at] = vacant
  @vacancies[shelf].push(code)
  @counts[company] -= 1
  @code_count -= 1
}

// A search stops at a free slot, so each code whose search passes this one is moved back first.
fn CodeTable.free_slot(edit self, start: Int) {
  proved require 0 <= start < @slots.size, @slots[start].hash != 0
  spec was = old self
  spec removed = was.slots[start].entry.code
  claim identical(self, CodeTable { ..old self, slots: @slots }), not @has_slot_for(removed)
  claim every code: CodeId {
    code == removed or not was.has_slot_for(code) or @has_slot_for(code)
  }

  var gap = start
  for at in start + 1..@slots.size {
    invariant start <= gap < at, @slots.size == was.slots.size
    invariant every n in 0..@slots.size { (@slots[n].hash == 0) == (was.slots[n].hash == 0) }
    invariant @slots[gap].hash != 0
    invariant every slot in @slots { slot.hash == 0 or was.is_right(slot) }
    invariant every n in 0..@slots.size { @slots[n].hash == 0 or @is_reached(n) }
    invariant every n in gap + 1..at { home_among(@slots[n].hash, @home_count) > gap }
    invariant every n in 0..@slots.size {
      n == gap or @slots[n].hash == 0 or @slots[n].entry.code != removed
    }

    invariant every j in 0..@slots.size {
      every i in 0..j {
        i == gap
          or j == gap
          or @slots[i].hash == 0
          or @slots[j].hash == 0
          or @slots[i].entry.code != @slots[j].entry.code
      }
    }

    invariant every n in 0..@slots.size {
      n == start or any m in 0..@slots.size { m != gap and @slots[m] == was.slots[n] }
    }

    if @slots[at].hash == 0 or at >= gap + @search_limit { break }
    if home_for(@slots[at].hash, @home_count) <= gap {
      @slots[gap] = @slots[at]
      gap = at
    }
  }

  @slots[gap] = free
}

// The claims are written in terms of these definitions, which are never compiled.

// What `add` was given for a code.
pub data Added { hash: u32, company: u32, text: List<u8>, group: GroupId, pack_size: Stored }

pub spec fn CodeTable.get(self, code: CodeId) -> Added? { @added.get(code) }

pub spec fn CodeTable.is_entry_for(self, entry: Entry, company: u32, code: [u8]) -> Bool {
  @get(entry.code) is some(added)
    and added.group == entry.group
    and added.company == company
    and added.text == code
}

pub spec fn CodeTable.finds_all(self) -> Bool {
  opaque

  every code: CodeId {
    if @added.has(code) { @can_find(code) }
  }
}

spec fn CodeTable.can_find(self, code: CodeId) -> Bool {
  @is_crowded_out(code) or @has_slot_for(code)
}

spec fn CodeTable.has_slot_for(self, code: CodeId) -> Bool {
  any slot in @slots { slot.hash != 0 and slot.entry.code == code }
}

// Whether another id has the same company and text as a code.
pub spec fn CodeTable.has_twin(self, code: CodeId) -> Bool {
  any other: CodeId {
    other != code
      and @get(code) is some(a)
      and @get(other) is some(b)
      and a.company == b.company
      and a.text == b.text
  }
}

spec fn CodeTable.is_crowded_out(self, code: CodeId) -> Bool {
  @get(code) is some(added) and @crowded_out.has((added.company, added.text))
}

// Whether a search for a slot's hash gets as far as that slot.
spec fn CodeTable.is_reached(self, at: Int) -> Bool {
  require 0 <= at < @slots.size

  home = home_among(@slots[at].hash, @home_count)
  home <= at < home + @search_limit and every passed in home..=at { @slots[passed].hash != 0 }
}

spec fn home_among(hash: u32, home_count: Size) -> Int {
  opaque

  claim result >= 0

  (hash * home_count) >> 32
}

spec fn CodeTable.is_right(self, slot: Slot) -> Bool {
  @get(slot.entry.code) is some(added)
    and added.hash == slot.hash
    and added.group == slot.entry.group
}

spec fn have_no_code_twice(slots: [Slot]) -> Bool {
  every j in 0..slots.size {
    every i in 0..j {
      slots[i].hash == 0 or slots[j].hash == 0 or slots[i].entry.code != slots[j].entry.code
    }
  }
}

spec fn CodeTable.has_record(self, code: CodeId) -> Bool { code / 2 < @shelf_counts[code % 2] }

spec fn CodeTable.long_text(self, code: CodeId) -> [u8] {
  @long_codes.text_for(code, long_position(@record_of(code)))
}

spec fn long_position(record: [u8]) -> u32 {
  opaque

  if record_sizes[0] <= record.size <= record_sizes[1] { record.load_le32(text_at) } else { 0 }
}

spec fn CodeTable.record_of(self, code: CodeId) -> [u8] {
  if code % 2 == 0 {
    chunk_of(@shelves[0], code / 2, record_sizes[0])
  } else {
    chunk_of(@shelves[1], code / 2, record_sizes[1])
  }
}

spec fn chunk_of(bytes: [u8], position: Int, size: Int) -> [u8] {
  start = position * size
  if 0 <= start <= start + size <= bytes.size { bytes[start..start + size] } else { [] }
}

spec fn record_has(
  record: [u8],
  long_text: [u8],
  company: u32,
  code: [u8],
  pack_size: Stored,
) -> Bool {
  opaque

  record_sizes[0] <= record.size <= record_sizes[1]
    and record.load_le32(0) == pack_size.top
    and record.load_le32(4) == pack_size.bottom
    and record.load_le32(company_at) == company
    and if record[size_at] == too_long {
      text_at + code.size > record.size and long_text == code
    } else {
      record[size_at] == code.size
        and text_at + code.size <= record.size
        and record[text_at..text_at + code.size] == code
    }
}
