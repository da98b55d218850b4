// The builder's codes, numbered in the order that they came, with a hash table to find them.
//
// A lookup waits for memory twice. The slot names the code's record and its group, which are then
// fetched together.

import ./forest { CodeId, GroupId }
import ./hashing { is_same }
import ./ratio { Stored }

pub data Entry { code: CodeId, group: GroupId }

// A hash is never 0, which marks a free slot.
type Slot { hash: u32, entry: Entry }

const free = Slot { hash: 0, entry: Entry { code: 0, group: 0 } }

const longest_in_place = 31
const long: u8 = 0xff

// If `size` is `long`, then `text` has the code's position in `long_codes`.
type Record { pack_size: Stored, company: u32, size: u8, text: [u8; longest_in_place] }

// Only codes that were made to collide get this far from their first slot.
const longest_search = 1024

pub type CodeTable {
  slots: List<Slot> = [free],
  home_count: Size = 0,  // A search starts among these slots, and may run on past them.
  search_limit: Size = longest_search,
  crowded_out: Map<(u32, List<u8>), Entry> = Map(),
  records: List<Record> = [],
  long_codes: List<List<u8>> = [],
  pub readonly counts: List<Size> = [],  // How many codes each company has.
}

pub fn CodeTable.new() -> CodeTable { CodeTable {} }

pub inline fn CodeTable.size(self) -> Size { @records.size }

// This takes the hash of the company's name, so that a slot can be fetched before that's looked up.
pub inline fn hash_of(company: u64, code: Str) -> u32 { u32(hashing.hash(code, company) >> 32) | 1 }

inline fn CodeTable.home_of(self, hash: u32) -> Int { Int((u64(hash) * u64(@home_count)) >> 32) }

pub inline fn CodeTable.prefetch_slots(self, hash: u32) {
  @slots.prefetch(@home_of(hash))
  @slots.prefetch(@home_of(hash) + 5)
}

pub inline fn CodeTable.prefetch(self, code: CodeId) { @records.prefetch(code) }

pub inline fn CodeTable.company_of(self, code: CodeId) -> u32 { @records[code].company }

// Returns a code's pack size, in the unit of the group that it was first put in.
pub inline fn CodeTable.pack_size(self, code: CodeId) -> Stored { @records[code].pack_size }

pub inline fn CodeTable.text_of(self, code: CodeId) -> [u8] {
  record = @records[code]
  if record.size == long {
    @long_codes[record.text.load_le32(0)]
  } else {
    record.text[..record.size]
  }
}

pub inline fn CodeTable.code_of(self, code: CodeId) -> Str {
  @text_of(code).utf8() else panic("each code came as text")
}

// Returns the first entry with a hash, which is nearly always the code that's wanted.
pub inline fn CodeTable.likely_entry(self, hash: u32) -> Entry? {
  for slot in @slots[@home_of(hash)..].first_items(@search_limit) {
    if slot.hash == hash { return slot.entry }
    if slot.hash == 0 { return none }
  }

  none
}

pub inline fn CodeTable.find(self, hash: u32, company: u32, code: [u8]) -> Entry? {
  for slot in @slots[@home_of(hash)..].first_items(@search_limit) {
    if slot.hash == 0 { break }
    if slot.hash == hash
        and @company_of(slot.entry.code) == company
        and is_same(code, @text_of(slot.entry.code)) {
      return slot.entry
    }
  }

  if @crowded_out.is_empty() { none } else { @crowded_out.get((company, code.list())) }
}

// Adds a code that isn't in the table, and gives it the next number.
pub inline fn CodeTable.add(
  edit self,
  hash: u32,
  company: u32,
  code: [u8],
  group: GroupId,
  pack_size: Stored,
) {
  if 3 * @size() >= 2 * @home_count { @grow() }
  entry = Entry { code: u32(@size()), group }
  @records.push(Record { pack_size, company, size: long, text: [0; longest_in_place] })
  edit record = @records[entry.code]
  if code.size <= longest_in_place {
    record.size = u8(code.size)
    record.text[..code.size].copy_from(code)
  } else {
    record.text.store_le32(0, u32(@long_codes.size))
    @long_codes.push(code.list())
  }

  if company >= @counts.size { @counts.grow_to(Int(company) + 1, 0) }
  @counts[company] += 1
  @place(Slot { hash, entry })
}

inline fn CodeTable.place(edit self, slot: Slot) {
  for edit other in @slots[@home_of(slot.hash)..].first_items(@search_limit) {
    if other.hash == 0 {
      other = slot
      return
    }
  }

  code = slot.entry.code
  @crowded_out[(@company_of(code), @text_of(code).list())] = slot.entry
}

// A home is the hash's high bits, so this reads and writes in order.
fn CodeTable.grow(edit self) {
  @home_count = max(16, 2 * @home_count)
  size = @home_count + min(@home_count, @search_limit)
  for slot in replace(edit @slots, List.filled(size, free)) {
    if slot.hash != 0 { @place(slot) }
  }
}
