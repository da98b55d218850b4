// The builder's codes, with a hash table to find them.
//
// A lookup waits for memory twice. The slot names the code's record and its group, which are then
// fetched together.

import ./forest { CodeId, GroupId, position_of, shelf_of }
import ./hashing { is_same }
import ./ratio { Stored }

pub data Entry { code: CodeId, group: GroupId }

// A hash is never 0, which marks a free slot.
type Slot { hash: u32, entry: Entry }

const free = Slot { hash: 0, entry: Entry { code: 0, group: 0 } }

// A record has its code's pack size in 8 bytes, its company in 4, its size in 1, and then its text.
// For a code that's too long for either shelf, the text is its position in `long_codes`.
const company_at = 8
const size_at = 12
const text_at = 13
const record_sizes = [28, 44]
const too_long: u8 = 0xff

// Only codes that were made to collide get this far from their first slot.
const longest_search = 1024

pub type CodeTable {
  slots: List<Slot> = [free],
  home_count: Size = 0,  // A search starts among these slots, and may run on past them.
  search_limit: Size = longest_search,
  crowded_out: Map<(u32, List<u8>), Entry> = Map(),
  shelves: [List<u8>; 2] = [[], []],
  shelf_counts: [Size; 2] = [0, 0],
  long_codes: List<List<u8>> = [],
  pub readonly counts: List<Size> = [],  // How many codes each company has.
}

pub fn CodeTable.new() -> CodeTable { CodeTable {} }

pub inline fn CodeTable.size(self) -> Size { @shelf_counts[0] + @shelf_counts[1] }

pub inline fn CodeTable.each_code(self, f: fn(CodeId)) {
  for shelf, count in @shelf_counts {
    for position in 0..count { f(u32(2 * position + shelf)) }
  }
}

// This takes the hash of the company's name, so that a slot can be fetched before that's looked up.
pub inline fn hash_of(company: u64, code: Str) -> u32 { u32(hashing.hash(code, company) >> 32) | 1 }

inline fn CodeTable.home_of(self, hash: u32) -> Int { Int((u64(hash) * u64(@home_count)) >> 32) }

pub inline fn CodeTable.prefetch_slots(self, hash: u32) {
  @slots.prefetch(@home_of(hash))
  @slots.prefetch(@home_of(hash) + 5)
}

inline fn CodeTable.record(self, code: CodeId) -> [u8] {
  size = record_sizes[shelf_of(code)]
  @shelves[shelf_of(code)][position_of(code) * size..][..size]
}

pub inline fn CodeTable.prefetch(self, code: CodeId) {
  record = @record(code)
  record.prefetch(0)
  record.prefetch(record.size - 1)
}

pub inline fn CodeTable.company_of(self, code: CodeId) -> u32 {
  @record(code).load_le32(company_at)
}

// Returns a code's pack size, in the unit of the group that it was first put in.
pub inline fn CodeTable.pack_size(self, code: CodeId) -> Stored {
  Stored { top: @record(code).load_le32(0), bottom: @record(code).load_le32(4) }
}

inline fn CodeTable.text_of(self, code: CodeId) -> [u8] {
  record = @record(code)
  if record[size_at] == too_long { return @long_codes[record.load_le32(text_at)] }
  record[text_at..][..record[size_at]]
}

pub inline fn CodeTable.code_of(self, code: CodeId) -> Str {
  @text_of(code).utf8() else panic("each code came as text")
}

// Returns the first entry with a hash, which is nearly always the code that's wanted.
pub inline fn CodeTable.likely_entry(self, hash: u32) -> Entry? {
  for slot in @slots[@home_of(hash)..].first_items(@search_limit) {
    if slot.hash == hash { return slot.entry }
    if slot.hash == 0 { return none }
  }

  none
}

pub inline fn CodeTable.find(self, hash: u32, company: u32, code: [u8]) -> Entry? {
  for slot in @slots[@home_of(hash)..].first_items(@search_limit) {
    if slot.hash == 0 { break }
    if slot.hash == hash
        and @company_of(slot.entry.code) == company
        and is_same(code, @text_of(slot.entry.code)) {
      return slot.entry
    }
  }

  if @crowded_out.is_empty() { none } else { @crowded_out.get((company, code.list())) }
}

// Adds a code that isn't in the table.
pub inline fn CodeTable.add(
  edit self,
  hash: u32,
  company: u32,
  code: [u8],
  group: GroupId,
  pack_size: Stored,
) -> CodeId {
  if 3 * @size() >= 2 * @home_count { @grow() }
  shelf = Int(text_at + code.size > record_sizes[0])
  entry = Entry { code: u32(2 * @shelf_counts[shelf] + shelf), group }
  @shelf_counts[shelf] += 1

  // Growing by a fixed size is quicker, so this adds the larger and then cuts it down.
  edit records = @shelves[shelf]
  start = records.size
  records.extend([u8(0); record_sizes[1]])
  records.truncate(start + record_sizes[shelf])
  edit record = records[start..]
  record.store_le32(0, pack_size.top)
  record.store_le32(4, pack_size.bottom)
  record.store_le32(company_at, company)
  if text_at + code.size <= record.size {
    record[size_at] = u8(code.size)
    record[text_at..][..code.size].copy_from(code)
  } else {
    record[size_at] = too_long
    record.store_le32(text_at, u32(@long_codes.size))
    @long_codes.push(code.list())
  }

  if company >= @counts.size { @counts.grow_to(Int(company) + 1, 0) }
  @counts[company] += 1
  @place(Slot { hash, entry })
  entry.code
}

inline fn CodeTable.place(edit self, slot: Slot) {
  for edit other in @slots[@home_of(slot.hash)..].first_items(@search_limit) {
    if other.hash == 0 {
      other = slot
      return
    }
  }

  code = slot.entry.code
  @crowded_out[(@company_of(code), @text_of(code).list())] = slot.entry
}

// A home is the hash's high bits, so this reads and writes in order.
fn CodeTable.grow(edit self) {
  @home_count = max(16, 2 * @home_count)
  size = @home_count + min(@home_count, @search_limit)
  for slot in replace(edit @slots, List.filled(size, free)) {
    if slot.hash != 0 { @place(slot) }
  }
}
