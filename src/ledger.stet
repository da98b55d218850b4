// What a builder knows: each code's item and pack size, and the statements that stand. It's for the
// builder to judge a statement before it changes anything here.

part teardown, proofs/ledger

import ./code_id { CodeId }
import ./code_table { Added, CodeTable, hash_of }
import ./forest { Forest, GroupId, Place, company_bit, own_bits, shared_bit }
import ./fraction { Fraction }
import ./journal { EdgeId, Journal }
import ./names { Names }
import ./outline { Outline }
import ./ratio { Ratio, Stored }
import ./scale { Scale }
import ./statement { Amount, Code, Statement }

// An item of up to this many codes is quick enough to search for one that it's known to have.
const longest_search = 256

// A code is filed if its company has no bit of its own, or its item has too many codes to search.
inline fn is_filed(company: u32, count: Size) -> Bool {
  company >= own_bits or count > longest_search
}

// What's known of one side of a statement.
pub data Side { hash: u32, company: u32?, place: Place? }

pub type Ledger {
  pub readonly companies: Names = Names(),  // One that has lost its last code keeps its number.
  pub readonly codes: CodeTable = CodeTable(),
  pub readonly forest: Forest = Forest(),
  pub readonly journal: Journal = Journal(),

  // The codes that `is_filed` picks, by their root and company.
  filed: Map<(GroupId, u32), CodeId> = Map(),
  ids: ProofOnly<SpecMap<Code, CodeId>> = proof_only(SpecMap()),
  keys: ProofOnly<SpecMap<CodeId, Code>> = proof_only(SpecMap()),
}

// Starts with no codes, having met any companies that are given.
pub fn Ledger.new(take companies: Names = Names()) -> Ledger {
  claim result.is_valid(), every code: Code { result.get(code) is none }, result.code_count() == 0

  Ledger { companies }
}

pub fn Ledger.code_count(self) -> Size { @codes.size() }

pub fn Ledger.company_name(self, code: CodeId) -> Str {
  claim if @is_valid() and @key_of(code) is some(key) { result == key.company }

  @companies.at(@codes.company_of(code))
}

pub fn Ledger.code_of(self, code: CodeId) -> Str {
  claim if @is_valid() and @key_of(code) is some(key) { result == key.text }

  @codes.code_of(code)
}

// A search that has been started, so that its first slots are on their way from memory.
pub type Search { name_hash: u64, hash: u32 }

pub inline fn Ledger.start_search(self, company: Str, code: Str) -> Search {
  claim result.is_for(Code { company, text: code })

  name_hash = names.hash_of(company)
  hash = hash_of(name_hash, code)
  @codes.prefetch_slots(hash)
  Search { name_hash, hash }
}

// Most of a statement's time is spent waiting for memory. So each step starts to fetch what the
// next will need, for both sides at once.
pub inline fn Ledger.look_up(
  self,
  left: Amount,
  left_search: Search,
  right: Amount,
  right_search: Search,
) -> (Side, Side) {
  proved require @is_valid(), left_search.is_for(left.key()), right_search.is_for(right.key())
  claim @is_side_of(result.0, left.key()), @is_side_of(result.1, right.key())

  left_company = @companies.find(left.company, left_search.name_hash)
  right_company = @companies.find(right.company, right_search.name_hash)
  left_group = @prefetch_entry(left_search.hash)
  right_group = @prefetch_entry(right_search.hash)
  if left_group is some(a) and right_group is some(b) {
    @forest.prefetch(@forest.parent_of(a))
    @forest.prefetch(@forest.parent_of(b))
  }

  (
    @side(left_search.hash, left_company, left.code, proof_only(left.key())),
    @side(right_search.hash, right_company, right.code, proof_only(right.key())),
  )
}

// Returns where a company's code is, if the ledger has it.
pub fn Ledger.find(self, company: Str, code: Str) -> Place? {
  proved require @is_valid()
  spec key = Code { company, text: code }
  claim @is_place_of(result, key)
  claim if result is some(place) { @is_id_of(place.code, key) }

  @side(
    @start_search(company, code).hash,
    @companies.position(company),
    code,
    proof_only(key),
  ).place
}

// Whether a company has any code.
pub fn Ledger.has_company(self, name: Str) -> Bool {
  @companies.position(name) is some(company) and @codes.count_for(company) > 0
}

inline fn Ledger.prefetch_entry(self, hash: u32) -> GroupId? {
  entry = try @codes.likely_entry(hash)
  @forest.prefetch(entry.group)
  @codes.prefetch(entry.code)
  entry.group
}

inline fn Ledger.side(self, hash: u32, company: u32?, code: Str, key: ProofOnly<Code>) -> Side {
  proved require @is_valid(),
    hash == hash_for(key),
    company == @companies.position_of(key.company),
    code == key.text
  claim @is_side_of(result, key)
  claim if result.place is some(place) { @is_id_of(place.code, key) }

  if company is some(known) and @codes.find(hash, known, code) is some(entry) {
    // These steps keep the proof quick, in a program that installs the package too.
    proof {
      prove @has_right_ids(), @has_right_members()
      prove @ids.get(key) == entry.code
    }

    return Side { hash, company, place: @place_of(entry.code, entry.group) }
  }

  Side { hash, company, place: none }
}

inline fn Ledger.place_of(self, code: CodeId, group: GroupId) -> Place {
  @forest.place_of(code, group, @codes.pack_size(code))
}

// Returns the code that a company already has for an item.
pub inline fn Ledger.rival(self, company: u32?, root: GroupId) -> CodeId? {
  proved require @is_valid()
  claim every name: Text {
    if company == @companies.position_of(name) {
      if result is some(id) {
        @key_of(id) is some(code) and @is_in(code, root) and code.company == name
      } else {
        @lacks(root, name)
      }
    }
  }

  known = try company
  if @forest.companies(root) & company_bit(known) == 0 { none } else { @member(root, known) }
}

fn Ledger.member(self, root: GroupId, company: u32) -> CodeId? {
  proved require @is_valid()
  claim if result is some(id) { @forest.is_code_for(id, root, company) }
  claim if result is none {
    every id: CodeId { not @forest.is_code_for(id, root, company) }
  }

  if is_filed(company, @count_of(root)) { return @filed.get((root, company)) }
  @forest.find_member(root, code => @codes.company_of(code) == company)
}

// Returns a code from each of two items, for the first company that has one in both.
pub inline fn Ledger.rivals(self, left: GroupId, right: GroupId) -> (CodeId, CodeId)? {
  proved require @is_valid()
  claim if result is some((a, b)) { @are_rivals(a, b, left, right) }
  claim if result is none { @are_apart(left, right) }

  common = @forest.companies(left) & @forest.companies(right)
  if common == 0 { return none }
  company = if common == shared_bit {
    try @later_company_in_both(left, right)
  } else {
    u32(common.trailing_zeros())
  }

  first = @member(left, company) else panic("the left item has that company")
  second = @member(right, company) else panic("the right item has that company")
  (first, second)
}

fn Ledger.later_company_in_both(self, left: GroupId, right: GroupId) -> u32? {
  proved require @is_valid()
  claim if result is none { @forest.share_no_company_from(own_bits, left, right) }

  (smaller, larger) = if @is_smaller(left, right) { (left, right) } else { (right, left) }
  companies = @forest.members(smaller).map(code => @codes.company_of(code))
  prove every id: CodeId {
    if @forest.member(id) is some(member) and member.root == smaller {
      companies.has(member.company)
    }
  }

  in_both = companies.filter(company => @filed.has((larger, company)))
  prove every company in companies { in_both.size > 0 or not @filed.has((larger, company)) }
  in_both.min()
}

// This is `rivals`, but passes over one company.
pub fn Ledger.rivals_beside(
  self,
  company: Str,
  left: GroupId,
  right: GroupId,
) -> (CodeId, CodeId)? {
  proved require @is_valid()
  claim if result is some((a, b)) {
    @are_rivals(a, b, left, right) and @key_of(a)?.company != company
  }

  claim if result is none {
    every code: Code {
      if @is_in(code, left) and code.company != company { @lacks(right, code.company) }
    }
  }

  proof members_are_listed(self)
  members = @forest.members(left).sorted_by(code => @codes.company_of(code))
  for first in members {
    if @company_name(first) == company { continue }
    if @rival(@codes.company_of(first), right) is some(second) { return (first, second) }
  }

  prove every code: Code {
    if @is_in(code, left) {
      @ids.get(code) is some(id) and members.has(id) and @key_of(id) == code
    }
  }

  none
}

inline fn Ledger.is_smaller(self, root: GroupId, other: GroupId) -> Bool {
  @count_of(root) < @count_of(other)
}

inline fn Ledger.count_of(self, root: GroupId) -> Int { @forest.item(root).code_count }

// Adds a new code, as an item of its own.
pub inline fn Ledger.plant(edit self, amount: Amount, side: Side) -> (CodeId, GroupId) {
  proved require @is_valid(), @is_side_of(side, amount.key()), side.place is none
  claim @is_valid(), @has_gained(old self, amount.key(), result.1, Scale.one())
  claim @code_count() == (old self).code_count() + 1
  claim every code: Code { not (old self).is_in(code, result.1) }
  claim every other: Text {
    other == amount.company or @companies.position_of(other) == (old @companies).position_of(other)
  }

  (code, company) = @enter(amount, side, @forest.next_group(), ratio.one, count: 1)
  root = @forest.plant(code, company)
  proof gains_code(old self, self, amount.key(), code, company, root, ratio.one)
  (code, root)
}

pub inline fn Ledger.attach(
  edit self,
  amount: Amount,
  side: Side,
  root: GroupId,
  size: Ratio,
) -> CodeId {
  proved require @is_valid(), @is_side_of(side, amount.key()), side.place is none
  proved require @lacks(root, amount.company)
  claim @is_valid(), @has_gained(old self, amount.key(), root, size.value())
  claim @code_count() == (old self).code_count() + 1

  count = @count_of(root) + 1
  @prepare_to_grow(root, count)
  spec prepared = self
  stored = @forest.store(size)
  (code, company) = @enter(amount, side, root, stored, count)
  @forest.attach(code, company, root, @journal.next_edge())
  proof gains_code(prepared, self, amount.key(), code, company, root, stored)
  code
}

// Enters a new code that will be one of `count` under a root. Returns it and its company.
inline fn Ledger.enter(
  edit self,
  amount: Amount,
  side: Side,
  root: GroupId,
  size: Stored,
  count: Size,
) -> (CodeId, u32) {
  proved require side.hash == hash_for(amount.key()),
    side.company == @companies.position_of(amount.company)
  claim identical(@forest, old @forest), @code_count() == (old self).code_count() + 1
  claim @has_entered(old self, amount.key(), result.0, result.1, root, size, count)

  company = side.company else @companies.add(amount.company)
  code = @codes.add(side.hash, company, amount.code, root, size)
  if is_filed(company, count) { @filed[(root, company)] = code }
  @ids = proof_only(@ids.with_entry(amount.key(), code))
  @keys = proof_only(@keys.with_entry(code, amount.key()))
  (code, company)
}

// Links two items that have no company in common. `units` is the right's unit in the left's.
pub inline fn Ledger.link_items(edit self, left: GroupId, right: GroupId, units: Ratio) {
  proved require @is_valid(), @are_apart(left, right), left != right
  claim @is_valid(), @code_count() == (old self).code_count()
  claim @has_moved(old self, right, left, units.value())
    or @has_moved(old self, left, right, Scale.one().over(units.value()))

  (child, root, size) = if @is_smaller(left, right) {
    (left, right, Ratio.small(1, 1).over(units))
  } else {
    (right, left, copy units)
  }

  proof members_are_listed(self)
  count = @count_of(child) + @count_of(root)
  @prepare_to_grow(root, count)
  if @forest.companies(child) & shared_bit != 0 or count > longest_search {
    @refile(child, root, count)
  }

  prove @is_filed_for(child, root, count)
  @forest.link_items(child, root, size, @journal.next_edge())
  prove every code: Code {
    if (old self).get(code) is some(was) and was.item == child {
      @get(code) == Listing { item: root, size: was.size.times(size.value()) }
    }
  } by {
    if @ids.get(code) is some(id)
        and (old @forest).member(id) is some(member)
        and @codes.get(id) is some(added) {
      scale.regroup(@forest.ratios.value_of(added.pack_size), member.unit, size.value())
    }
  }

  prove @has_moved(old self, child, root, size.value())
}

// Files all of an item's codes, if having so many would make it too large to search.
inline fn Ledger.prepare_to_grow(edit self, root: GroupId, count: Size) {
  proved require @is_valid(), count >= @forest.count_of(root)
  claim identical(self, Ledger { ..old self, filed: @filed })
  claim @is_filed_for(root, root, count)

  if @count_of(root) <= longest_search < count { @refile(root, root, count) }
}

// Files an item's codes again, as members of one that has so many codes and is under `root`.
fn Ledger.refile(edit self, item: GroupId, root: GroupId, count: Size) {
  proved require @has_right_members(), @files_only_members()
  claim identical(self, Ledger { ..old self, filed: @filed })
  claim @has_refiled(old self, item, root, count, id => @forest.member(id)?.root == item)

  members = @forest.members(item)
  for done, code in members {
    invariant identical(self, Ledger { ..old self, filed: @filed })
    invariant @has_refiled(old self, item, root, count, id => members[..done].has(id))

    company = @codes.company_of(code)
    _ = @filed.swap_remove((item, company))
    if is_filed(company, count) { @filed[(root, company)] = code }
  }
}

// Keeps the statement behind the last `attach` or `link_items`, for chains and lists to quote.
pub inline fn Ledger.note(edit self, ends: (CodeId, CodeId), left: Amount, right: Amount) {
  proved require @is_valid()
  claim @is_valid(), every code: Code { @get(code) == (old self).get(code) }
  claim @code_count() == (old self).code_count()

  @journal.add(ends.0, left.quantity, ends.1, right.quantity)
}

// Keeps a statement that's already implied, unless one stands between the same two codes.
pub fn Ledger.note_repeat(edit self, ends: (CodeId, CodeId), left: Amount, right: Amount) {
  proved require @is_valid()
  claim @is_valid(), every code: Code { @get(code) == (old self).get(code) }
  claim @code_count() == (old self).code_count()

  connection = @forest.connection(ends.0, ends.1)
  @journal.add_repeat(ends.0, left.quantity, ends.1, right.quantity, connection)
}

// Returns the statements about some items, oldest first.
pub fn Ledger.statements(self, roots: [GroupId]) -> List<Statement> {
  claim every given: Statement {
    result.has(given) == any root in roots { @is_about(given, root) }
  }

  @statements_at(@edges_of(roots))
}

fn Ledger.edges_of(self, roots: [GroupId]) -> List<EdgeId> {
  roots.flat_map(root => @edges_of_item(root)).sorted()
}

fn Ledger.edges_of_item(self, root: GroupId) -> List<EdgeId> {
  members = @forest.members(root)
  @forest.edges(members) + @journal.repeats(members)
}

// Returns the statements that lead from one code to another of the same item.
pub fn Ledger.chain(self, start: CodeId, end: CodeId) -> List<Statement> {
  @statements_at(@forest.chain(start, end, @journal))
}

fn Ledger.statements_at(self, edges: [EdgeId]) -> List<Statement> {
  claim every given: Statement {
    result.has(given) == any edge in edges { @statement(edge) == given }
  }

  edges.map(edge => @statement(edge))
}

fn Ledger.statement(self, edge: EdgeId) -> Statement {
  quote = @journal.quote(edge)
  Statement {
    left: @amount_of(quote.left, quote.left_quantity),
    right: @amount_of(quote.right, quote.right_quantity),
  }
}

fn Ledger.amount_of(self, code: CodeId, quantity: Fraction) -> Amount {
  Amount { company: @company_name(code), code: @codes.code_of(code), quantity }
}

// The claims are written in terms of these definitions, which are never compiled.

// Codes with the same `item` are the same goods, in packs of their own sizes.
pub spec data Listing { item: Int, size: Scale }

pub spec fn Ledger.get(self, code: Code) -> Listing? {
  opaque

  id = try @ids.get(code)
  (member, added) = (try @forest.member(id), try @codes.get(id))
  Listing { item: member.root, size: @forest.ratios.value_of(added.pack_size).times(member.unit) }
}

pub spec fn Ledger.key_of(self, id: CodeId) -> Code? {
  if @codes.get(id) is none { none } else { @keys.get(id) }
}

pub spec fn Ledger.is_id_of(self, id: CodeId, code: Code) -> Bool {
  @ids.get(code) == id and @keys.get(id) == code
}

pub spec fn Ledger.is_in(self, code: Code, item: Int) -> Bool {
  @get(code) is some(listing) and listing.item == item
}

// Whether a statement is one of those that are kept for an item.
pub spec fn Ledger.is_about(self, given: Statement, item: GroupId) -> Bool {
  opaque

  any edge in @edges_of_item(item) { @statement(edge) == given }
}

pub spec fn Ledger.lacks(self, item: Int, company: Str) -> Bool {
  every code: Code { not (@is_in(code, item) and code.company == company) }
}

// Whether two ids are one company's codes for two items.
pub spec fn Ledger.are_rivals(self, a: CodeId, b: CodeId, left: Int, right: Int) -> Bool {
  @key_of(a) is some(first)
    and @key_of(b) is some(second)
    and @is_in(first, left)
    and @is_in(second, right)
    and first.company == second.company
}

// Whether no company has a code for both items.
pub spec fn Ledger.are_apart(self, left: Int, right: Int) -> Bool {
  every a: Code {
    every b: Code {
      not (@is_in(a, left) and @is_in(b, right) and a.company == b.company)
    }
  }
}

pub spec fn Ledger.has_gained(self, earlier: Ledger, code: Code, item: Int, size: Scale) -> Bool {
  @get(code) == Listing { item, size }
    and every other: Code { other == code or @get(other) == earlier.get(other) }
}

pub spec fn Ledger.has_lost(self, earlier: Ledger, items: [GroupId]) -> Bool {
  every code: Code {
    @get(code)
      == if items.any(item => earlier.is_in(code, item)) { none } else { earlier.get(code) }
  }
}

pub spec fn Ledger.has_moved(self, earlier: Ledger, from: Int, to: Int, factor: Scale) -> Bool {
  every code: Code {
    if earlier.get(code) is some(was) and was.item == from {
      @get(code) == Listing { item: to, size: was.size.times(factor) }
    } else {
      @get(code) == earlier.get(code)
    }
  }
}

pub spec fn Ledger.is_side_of(self, side: Side, code: Code) -> Bool {
  side.hash == hash_for(code)
    and side.company == @companies.position_of(code.company)
    and @is_place_of(side.place, code)
}

pub spec fn Ledger.is_place_of(self, found: Place?, code: Code) -> Bool {
  if found is some(place) {
    @get(code) == Listing { item: place.root, size: place.size.value() }
  } else {
    @get(code) is none
  }
}

pub spec fn Search.is_for(self, code: Code) -> Bool { @hash == hash_for(code) }
