// What a builder knows: each code's item and pack size, and the statements that linked them. It's
// for the builder to judge a statement before it changes anything here.

import ./code_table { CodeTable, hash_of }
import ./forest { CodeId, Forest, GroupId, Place, company_bit, shared_bit }
import ./fraction { Fraction }
import ./names { Names }
import ./ratio { Ratio, Stored }
import ./statement { Amount, Statement }

// What's known of one side of a statement.
pub data Side { hash: u32, company: u32?, place: Place? }

pub type Ledger {
  pub readonly companies: Names = Names(),
  pub readonly codes: CodeTable = CodeTable(),
  pub readonly forest: Forest = Forest(),

  // Each item's code from each of the companies that have no bit of their own.
  later_codes: Map<(GroupId, u32), CodeId> = Map(),
}

pub fn Ledger.new() -> Ledger { Ledger {} }

pub fn Ledger.code_count(self) -> Size { @codes.size() }

pub fn Ledger.company_name(self, code: CodeId) -> Str { @companies.at(@codes.company_of(code)) }

pub fn Ledger.code_of(self, code: CodeId) -> Str { @codes.code_of(code) }

// Most of a statement's time is spent waiting for memory. So each step starts to fetch what the
// next will need, for both sides at once, and `meanwhile` is called during the first wait.
pub inline fn Ledger.look_up<E>(
  self,
  left: Amount,
  right: Amount,
  meanwhile: fn() fails E,
) -> (Side, Side) fails E {
  (left_name, right_name) = (names.hash_of(left.company), names.hash_of(right.company))
  left_hash = hash_of(left_name, left.code)
  @codes.prefetch_slots(left_hash)
  right_hash = hash_of(right_name, right.code)
  @codes.prefetch_slots(right_hash)

  meanwhile()
  left_company = @companies.find(left.company, left_name)
  right_company = @companies.find(right.company, right_name)
  left_group = @prefetch_entry(left_hash)
  right_group = @prefetch_entry(right_hash)
  if left_group is some(a) and right_group is some(b) {
    @forest.prefetch(@forest.parent_of(a))
    @forest.prefetch(@forest.parent_of(b))
  }

  (@side(left_hash, left_company, left.code), @side(right_hash, right_company, right.code))
}

inline fn Ledger.prefetch_entry(self, hash: u32) -> GroupId? {
  entry = try @codes.likely_entry(hash)
  @forest.prefetch(entry.group)
  @codes.prefetch(entry.code)
  entry.group
}

inline fn Ledger.side(self, hash: u32, company: u32?, code: Str) -> Side {
  if company is some(known) and @codes.find(hash, known, code) is some(entry) {
    return Side { hash, company, place: @place_of(entry.code, entry.group) }
  }

  Side { hash, company, place: none }
}

inline fn Ledger.place_of(self, code: CodeId, group: GroupId) -> Place {
  @forest.place_of(code, group, @codes.pack_size(code))
}

// Returns the code that a company already has for an item.
pub inline fn Ledger.rival(self, company: u32?, root: GroupId) -> CodeId? {
  known = try company
  if @forest.item(root).companies() & company_bit(known) == 0 { none } else { @member(root, known) }
}

fn Ledger.member(self, root: GroupId, company: u32) -> CodeId? {
  if company_bit(company) == shared_bit { return @later_codes.get((root, company)) }
  @forest.find_member(root, code => @codes.company_of(code) == company)
}

// Returns a code from each of two items, for the first company that has one in both.
pub inline fn Ledger.rivals(self, left: GroupId, right: GroupId) -> (CodeId, CodeId)? {
  common = @forest.item(left).companies() & @forest.item(right).companies()
  if common == 0 { return none }
  company = if common == shared_bit {
    try @later_company_in_both(left, right)
  } else {
    u32(common.trailing_zeros())
  }

  first = @member(left, company) else panic("the left item has that company")
  second = @member(right, company) else panic("the right item has that company")
  (first, second)
}

fn Ledger.later_company_in_both(self, left: GroupId, right: GroupId) -> u32? {
  (smaller, larger) = if @is_smaller(left, right) { (left, right) } else { (right, left) }
  companies = @forest.members(smaller).map(code => @codes.company_of(code))
  companies.filter(company => @later_codes.has((larger, company))).min()
}

inline fn Ledger.is_smaller(self, root: GroupId, other: GroupId) -> Bool {
  @forest.item(root).code_count < @forest.item(other).code_count
}

// Adds a new code, as an item of its own.
pub inline fn Ledger.plant(edit self, amount: Amount, side: Side) -> (CodeId, GroupId) {
  (code, company) = @enter(amount, side, u32(@forest.group_count()), ratio.one)
  (code, @forest.plant(code, company))
}

pub inline fn Ledger.attach(
  edit self,
  amount: Amount,
  side: Side,
  root: GroupId,
  size: Ratio,
) -> CodeId {
  (code, company) = @enter(amount, side, root, @forest.store(size))
  @forest.attach(code, company, root)
  code
}

// Enters a new code that will go under a root. Returns it and its company.
inline fn Ledger.enter(
  edit self,
  amount: Amount,
  side: Side,
  root: GroupId,
  size: Stored,
) -> (CodeId, u32) {
  company = side.company else @companies.add(amount.company)
  code = @codes.add(side.hash, company, amount.code, root, size)
  if company_bit(company) == shared_bit { @later_codes[(root, company)] = code }
  (code, company)
}

// Joins two items that have no company in common. `units` is the right's unit in the left's.
pub inline fn Ledger.join(edit self, left: GroupId, right: GroupId, units: Ratio) {
  (child, root, size) = if @is_smaller(left, right) {
    (left, right, Ratio.small(1, 1).over(units))
  } else {
    (right, left, copy units)
  }

  if @forest.item(child).companies() & shared_bit != 0 { @move_later_codes(child, root) }
  @forest.join(child, root, size)
}

fn Ledger.move_later_codes(edit self, child: GroupId, root: GroupId) {
  for code in @forest.members(child) {
    company = @codes.company_of(code)
    if @later_codes.swap_remove((child, company)) is not none {
      @later_codes[(root, company)] = code
    }
  }
}

// Keeps the statement behind the last `attach` or `join`, for chains to quote.
pub inline fn Ledger.note(edit self, ends: (CodeId, CodeId), left: Amount, right: Amount) {
  @forest.add_edge(ends.0, left.quantity, ends.1, right.quantity)
}

// Returns the statements that lead from one code to another of the same item.
pub fn Ledger.chain(self, start: CodeId, end: CodeId) -> List<Statement> {
  @forest.chain(start, end).map(quote => Statement {
    left: @amount_of(quote.left, quote.left_quantity),
    right: @amount_of(quote.right, quote.right_quantity),
  })
}

fn Ledger.amount_of(self, code: CodeId, quantity: Fraction) -> Amount {
  Amount { company: @company_name(code), code: @codes.code_of(code), quantity }
}
