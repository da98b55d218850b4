// Collects statements into items, and rejects those that conflict.
//
// A statement is judged from the roots of its two codes' trees, without following a chain. Only
// then is anything changed.

import ./code_table { CodeTable, hash_of }
import ./forest { CodeId, Forest, GroupId, Place, company_bit, shared_bit }
import ./fraction { Fraction }
import ./image
import ./names { Names }
import ./numbering
import ./ratio { Ratio, Stored }
import ./statement { Amount, Rejection, Statement, TwoCodes, WrongRatio }

// With no more codes than this, a code's link and pack size fit in one packed number.
pub const max_codes = 1 << 31

// What's known of one side of a statement.
data Side { hash: u32, company: u32?, place: Place? }

pub type Builder {
  companies: Names = Names(),
  codes: CodeTable = CodeTable(),
  forest: Forest = Forest(),

  // Each item's code from each of the companies that have no bit of their own.
  later_codes: Map<(GroupId, u32), CodeId> = Map(),
  capacity: Size = max_codes,
}

pub fn Builder.new() -> Builder { Builder {} }

pub fn Builder.code_count(self) -> Size { @codes.size() }

// States that two amounts are the same goods. Companies and codes that are new are added.
pub fn Builder.add(edit self, left: Amount, right: Amount) fails Rejection {
  claim if fails { identical(self, old self) }
  claim if succeeds { left.quantity.top() > 0 and right.quantity.top() > 0 }

  (left_side, right_side) = @look_up(left, right)

  // This is how many of the left's packs make one of the right's.
  packs = Ratio.of(left.quantity).over(Ratio.of(right.quantity))
  var ends = (CodeId(0), CodeId(0))
  match (left_side.place, right_side.place) {
    (some(a), some(b)) => {
      size = a.size.times(packs)
      if a.root == b.root {
        if not size.has_value_of(b.size) { fail @wrong_ratio(left, a, right, b) }
        return
      }

      if @rivals(a.root, b.root) is some((first, second)) {
        fail two_codes(
          @company_name(first),
          @codes.code_of(first),
          @codes.code_of(second),
          @chain(first, a.code),
          @chain(b.code, second),
        )
      }

      @join(a.root, b.root, size.over(b.size))
      ends = (a.code, b.code)
    }
    (some(a), none) => {
      if @rival(right_side.company, a.root) is some(first) {
        fail two_codes(
          right.company,
          @codes.code_of(first),
          right.code,
          before: @chain(first, a.code),
        )
      }

      @check_room(1)
      ends = (a.code, @attach(right, right_side, a.root, a.size.times(packs)))
    }
    (none, some(b)) => {
      if @rival(left_side.company, b.root) is some(second) {
        fail two_codes(
          left.company,
          left.code,
          @codes.code_of(second),
          after: @chain(b.code, second),
        )
      }

      @check_room(1)
      ends = (@attach(left, left_side, b.root, b.size.over(packs)), b.code)
    }
    (none, none) => {
      // A new code that's stated equal to itself is an item with no other codes yet.
      is_alone = left.company == right.company
      @check_room(if is_alone { 1 } else { 2 })
      (a, root) = @plant(left, left_side)
      if is_alone { return }
      ends = (a, @attach(right, right_side, root, packs))
    }
  }

  @forest.add_edge(ends.0, left.quantity, ends.1, right.quantity)
}

// Most of a statement's time is spent waiting for memory. So each step starts to fetch what the
// next will need, for both sides at once, and the statement is checked alone during the first wait.
inline fn Builder.look_up(self, left: Amount, right: Amount) -> (Side, Side) fails Rejection {
  (left_name, right_name) = (names.hash_of(left.company), names.hash_of(right.company))
  left_hash = hash_of(left_name, left.code)
  @codes.prefetch_slots(left_hash)
  right_hash = hash_of(right_name, right.code)
  @codes.prefetch_slots(right_hash)

  check_alone(left, right)
  left_company = @companies.find(left.company, left_name)
  right_company = @companies.find(right.company, right_name)
  left_group = @prefetch_entry(left_hash)
  right_group = @prefetch_entry(right_hash)
  if left_group is some(a) and right_group is some(b) {
    @forest.prefetch(@forest.parent_of(a))
    @forest.prefetch(@forest.parent_of(b))
  }

  (@side(left_hash, left_company, left.code), @side(right_hash, right_company, right.code))
}

inline fn Builder.prefetch_entry(self, hash: u32) -> GroupId? {
  entry = try @codes.likely_entry(hash)
  @forest.prefetch(entry.group)
  @codes.prefetch(entry.code)
  entry.group
}

inline fn Builder.side(self, hash: u32, company: u32?, code: Str) -> Side {
  if company is some(known) and @codes.find(hash, known, code) is some(entry) {
    return Side { hash, company, place: @place_of(entry.code, entry.group) }
  }

  Side { hash, company, place: none }
}

inline fn Builder.place_of(self, code: CodeId, group: GroupId) -> Place {
  @forest.place_of(code, group, @codes.pack_size(code))
}

fn Builder.company_name(self, code: CodeId) -> Str { @companies.at(@codes.company_of(code)) }

// Rejects a statement that's wrong whatever came before it.
fn check_alone(left: Amount, right: Amount) fails Rejection {
  if not left.quantity.is_positive() or not right.quantity.is_positive() { fail :not_positive }
  if left.company != right.company { return }
  if left.code != right.code { fail two_codes(left.company, left.code, right.code) }
  if left.quantity != right.quantity {
    fail :wrong_ratio(WrongRatio { implied: Statement { left, right: left }, chain: [] })
  }
}

fn Builder.wrong_ratio(self, left: Amount, a: Place, right: Amount, b: Place) -> Rejection {
  quantity = left.quantity.scaled(a.size.fraction(), b.size.fraction())
  implied = Statement { left, right: Amount { ..right, quantity } }
  :wrong_ratio(WrongRatio { implied, chain: @chain(a.code, b.code) })
}

// Returns the code that a company already has for an item.
inline fn Builder.rival(self, company: u32?, root: GroupId) -> CodeId? {
  known = try company
  if @forest.item(root).companies() & company_bit(known) == 0 { none } else { @member(root, known) }
}

fn Builder.member(self, root: GroupId, company: u32) -> CodeId? {
  if company_bit(company) == shared_bit { return @later_codes.get((root, company)) }
  @forest.find_member(root, code => @codes.company_of(code) == company)
}

// Returns a code from each of two items, for the first company that has one in both.
inline fn Builder.rivals(self, left: GroupId, right: GroupId) -> (CodeId, CodeId)? {
  common = @forest.item(left).companies() & @forest.item(right).companies()
  if common == 0 { return none }
  company = if common == shared_bit {
    try @later_company_in_both(left, right)
  } else {
    u32(common.trailing_zeros())
  }

  first = @member(left, company) else panic("the left item has that company")
  second = @member(right, company) else panic("the right item has that company")
  (first, second)
}

fn Builder.later_company_in_both(self, left: GroupId, right: GroupId) -> u32? {
  (smaller, larger) = if @is_smaller(left, right) { (left, right) } else { (right, left) }
  companies = @forest.members(smaller).map(code => @codes.company_of(code))
  companies.filter(company => @later_codes.has((larger, company))).min()
}

inline fn Builder.is_smaller(self, root: GroupId, other: GroupId) -> Bool {
  @forest.item(root).code_count < @forest.item(other).code_count
}

fn two_codes(
  company: Str,
  first_code: Str,
  second_code: Str,
  take before: List<Statement> = [],
  take after: List<Statement> = [],
) -> Rejection {
  :two_codes(TwoCodes { company, first_code, second_code, before, after })
}

inline fn Builder.check_room(self, new_codes: Int) fails Rejection {
  if new_codes > @capacity - @code_count() { fail :full }
}

// Adds a new code, as an item of its own.
inline fn Builder.plant(edit self, amount: Amount, side: Side) -> (CodeId, GroupId) {
  (code, company) = @enter(amount, side, u32(@forest.group_count()), ratio.one)
  (code, @forest.plant(code, company))
}

inline fn Builder.attach(
  edit self,
  amount: Amount,
  side: Side,
  root: GroupId,
  size: Ratio,
) -> CodeId {
  (code, company) = @enter(amount, side, root, @forest.store(size))
  @forest.attach(code, company, root)
  code
}

// Enters a new code that will go under a root. Returns it and its company.
inline fn Builder.enter(
  edit self,
  amount: Amount,
  side: Side,
  root: GroupId,
  size: Stored,
) -> (CodeId, u32) {
  company = side.company else @companies.add(amount.company)
  code = @codes.add(side.hash, company, amount.code, root, size)
  if company_bit(company) == shared_bit { @later_codes[(root, company)] = code }
  (code, company)
}

// Joins two items that have no company in common. `units` is the right's unit in the left's.
inline fn Builder.join(edit self, left: GroupId, right: GroupId, units: Ratio) {
  (child, root, size) = if @is_smaller(left, right) {
    (left, right, Ratio.small(1, 1).over(units))
  } else {
    (right, left, copy units)
  }

  if @forest.item(child).companies() & shared_bit != 0 { @move_later_codes(child, root) }
  @forest.join(child, root, size)
}

fn Builder.move_later_codes(edit self, child: GroupId, root: GroupId) {
  for code in @forest.members(child) {
    company = @codes.company_of(code)
    if @later_codes.swap_remove((child, company)) is not none {
      @later_codes[(root, company)] = code
    }
  }
}

// Returns the statements that lead from one code to another of the same item.
fn Builder.chain(self, start: CodeId, end: CodeId) -> List<Statement> {
  @forest.chain(start, end).map(quote => Statement {
    left: @amount_of(quote.left, quote.left_quantity),
    right: @amount_of(quote.right, quote.right_quantity),
  })
}

fn Builder.amount_of(self, code: CodeId, quantity: Fraction) -> Amount {
  Amount { company: @company_name(code), code: @codes.code_of(code), quantity }
}

// Returns the bytes of an image. They depend on what the statements imply, and not on their order.
pub fn Builder.build(self) -> List<u8> {
  (catalogs, order) = numbering.sort_codes(@companies, @codes)
  image.encode(catalogs, numbering.find_items(@codes, @forest, order))
}
