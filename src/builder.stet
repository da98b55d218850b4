// Collects statements into items, and rejects those that conflict.
//
// A statement is judged from the roots of its two codes' trees, without following a chain. Only
// then is anything changed.

import ./forest { CodeId, Forest, GroupId, Place, company_bit, shared_bit }
import ./fraction { Fraction }
import ./image { Catalog }
import ./ratio { Ratio }
import ./rings { Labeled }
import ./statement { Amount, Rejection, Statement, TwoCodes, WrongRatio }

// With no more codes than this, a code's link and pack size fit in one packed number.
pub const max_codes = 1 << 31

// A company's position in `companies`, and a code's among that company's.
type Name { company: u32, position: u32 }

// What's already known of one side of a statement.
data Side { company: u32?, place: Place? }

pub type Builder {
  companies: Map<Text, Map<Text, CodeId>> = Map(),
  names: List<Name> = [],
  forest: Forest = Forest(),

  // Each item's code from each of the companies that have no bit of their own.
  later_codes: Map<(GroupId, u32), CodeId> = Map(),
  capacity: Size = max_codes,
}

pub fn Builder.new() -> Builder { Builder {} }

pub fn Builder.code_count(self) -> Size { @names.size }

// States that two amounts are the same goods. Companies and codes that are new are added.
pub fn Builder.add(edit self, left: Amount, right: Amount) fails Rejection {
  tested claim if fails { identical(self, old self) }
  tested claim if succeeds { left.quantity.top() > 0 and right.quantity.top() > 0 }

  check_alone(left, right)
  left_side = @look_up(left)
  right_side = @look_up(right)

  // This is how many of the left's packs make one of the right's.
  packs = Ratio.of(left.quantity).over(Ratio.of(right.quantity))
  var ends = (CodeId(0), CodeId(0))
  match (left_side.place, right_side.place) {
    (some(a), some(b)) => {
      size = a.size.times(packs)
      if a.root == b.root {
        if not size.has_value_of(b.size) { fail @wrong_ratio(left, a, right, b) }
        return
      }

      if @rivals(a.root, b.root) is some((first, second)) {
        fail two_codes(
          @company_name(first),
          @code_of(first),
          @code_of(second),
          @chain(first, a.code),
          @chain(b.code, second),
        )
      }

      @join(a.root, b.root, size.over(b.size))
      ends = (a.code, b.code)
    }
    (some(a), none) => {
      if @rival(right_side.company, a.root) is some(first) {
        fail two_codes(right.company, @code_of(first), right.code, before: @chain(first, a.code))
      }

      @check_room(1)
      ends = (a.code, @attach(right, a.root, a.size.times(packs)))
    }
    (none, some(b)) => {
      if @rival(left_side.company, b.root) is some(second) {
        fail two_codes(left.company, left.code, @code_of(second), after: @chain(b.code, second))
      }

      @check_room(1)
      ends = (@attach(left, b.root, b.size.over(packs)), b.code)
    }
    (none, none) => {
      // A new code that's stated equal to itself is an item with no other codes yet.
      is_alone = left.company == right.company
      @check_room(if is_alone { 1 } else { 2 })
      a = @plant(left)
      if is_alone { return }
      ends = (a.code, @attach(right, a.root, packs))
    }
  }

  @forest.add_edge(ends.0, left.quantity, ends.1, right.quantity)
}

fn Builder.look_up(self, amount: Amount) -> Side {
  company = @companies.position(amount.company) else return Side { company: none, place: none }
  code = @companies.value_at(company).get(amount.code)
  Side { company: u32(company), place: code.map(id => @forest.place_of(id, @forest.group_of(id))) }
}

fn Builder.company_of(self, code: CodeId) -> u32 { @names[code].company }
fn Builder.company_name(self, code: CodeId) -> Str { @companies.key_at(@company_of(code)) }

fn Builder.code_of(self, code: CodeId) -> Str {
  @companies.value_at(@company_of(code)).key_at(@names[code].position)
}

// Rejects a statement that's wrong whatever came before it.
fn check_alone(left: Amount, right: Amount) fails Rejection {
  if not left.quantity.is_positive() or not right.quantity.is_positive() { fail :not_positive }
  if left.company != right.company { return }
  if left.code != right.code { fail two_codes(left.company, left.code, right.code) }
  if left.quantity != right.quantity {
    fail :wrong_ratio(WrongRatio { implied: Statement { left, right: left }, chain: [] })
  }
}

fn Builder.wrong_ratio(self, left: Amount, a: Place, right: Amount, b: Place) -> Rejection {
  quantity = left.quantity.scaled(a.size.fraction(), b.size.fraction())
  implied = Statement { left, right: Amount { ..right, quantity } }
  :wrong_ratio(WrongRatio { implied, chain: @chain(a.code, b.code) })
}

// Returns the code that a company already has for an item.
inline fn Builder.rival(self, company: u32?, root: GroupId) -> CodeId? {
  known = try company
  if @forest.item(root).companies & company_bit(known) == 0 { none } else { @member(root, known) }
}

fn Builder.member(self, root: GroupId, company: u32) -> CodeId? {
  if company_bit(company) == shared_bit { return @later_codes.get((root, company)) }
  @forest.members(root).first_where(code => @company_of(code) == company)
}

// Returns a code from each of two items, for the first company that has one in both.
inline fn Builder.rivals(self, left: GroupId, right: GroupId) -> (CodeId, CodeId)? {
  common = @forest.item(left).companies & @forest.item(right).companies
  if common == 0 { return none }
  company = if common == shared_bit {
    try @later_company_in_both(left, right)
  } else {
    u32(common.trailing_zeros())
  }

  (try @member(left, company), try @member(right, company))
}

fn Builder.later_company_in_both(self, left: GroupId, right: GroupId) -> u32? {
  (smaller, larger) = if @is_smaller(left, right) { (left, right) } else { (right, left) }
  companies = @forest.members(smaller).map(code => @company_of(code))
  companies.filter(company => @later_codes.has((larger, company))).min()
}

inline fn Builder.is_smaller(self, root: GroupId, other: GroupId) -> Bool {
  @forest.item(root).code_count < @forest.item(other).code_count
}

fn two_codes(
  company: Str,
  first_code: Str,
  second_code: Str,
  take before: List<Statement> = [],
  take after: List<Statement> = [],
) -> Rejection {
  :two_codes(TwoCodes { company, first_code, second_code, before, after })
}

inline fn Builder.check_room(self, new_codes: Int) fails Rejection {
  if new_codes > @capacity - @code_count() { fail :full }
}

// Adds a new code, as an item of its own.
inline fn Builder.plant(edit self, amount: Amount) -> Place {
  company = @enter(amount, u32(@forest.group_count()))
  @forest.plant(company)
}

inline fn Builder.attach(edit self, amount: Amount, root: GroupId, size: Ratio) -> CodeId {
  company = @enter(amount, root)
  @forest.attach(company, root, size)
}

// Enters the name of the next code, which will go under a root. Returns its company.
fn Builder.enter(edit self, amount: Amount, root: GroupId) -> u32 {
  code = u32(@code_count())
  company = u32(@companies.position_or_insert(amount.company, Map()))
  position = u32(@companies.value_at(company).position_or_insert(amount.code, code))
  @names.push(Name { company, position })
  if company_bit(company) == shared_bit { @later_codes[(root, company)] = code }
  company
}

// Joins two items that have no company in common. `units` is the right's unit in the left's.
inline fn Builder.join(edit self, left: GroupId, right: GroupId, units: Ratio) {
  (child, root, size) = if @is_smaller(left, right) {
    (left, right, Ratio.small(1, 1).over(units))
  } else {
    (right, left, copy units)
  }

  if @forest.item(child).companies & shared_bit != 0 { @move_later_codes(child, root) }
  @forest.join(child, root, size)
}

fn Builder.move_later_codes(edit self, child: GroupId, root: GroupId) {
  for code in @forest.members(child) {
    company = @company_of(code)
    if @later_codes.swap_remove((child, company)) is not none {
      @later_codes[(root, company)] = code
    }
  }
}

// Returns the statements that lead from one code to another of the same item.
fn Builder.chain(self, start: CodeId, end: CodeId) -> List<Statement> {
  @forest.chain(start, end).map(quote => Statement {
    left: @amount_of(quote.left, quote.left_quantity),
    right: @amount_of(quote.right, quote.right_quantity),
  })
}

fn Builder.amount_of(self, code: CodeId, quantity: Fraction) -> Amount {
  Amount { company: @company_name(code), code: @code_of(code), quantity }
}

// Returns the bytes of an image. They depend on what the statements imply, and not on their order.
pub fn Builder.build(self) -> List<u8> {
  (catalogs, numbers) = @number_codes()
  var groups = List<List<CodeId>>()
  for group in 0..@forest.group_count() {
    if @forest.parent_of(u32(group)) == group { groups.push(@forest.members(u32(group))) }
  }

  for edit members in groups { members.sort_by(member => numbers[member]) }
  groups.sort_by_int(members => numbers[members[0]])

  var pack_sizes = Set<Fraction>(), items = List<List<Labeled>>()
  for members in groups { items.push(@ring_of(members, numbers, edit pack_sizes)) }
  image.encode(catalogs, pack_sizes.keys(), items)
}

// Sorts the codes by company and then by code. Returns them, and each code's place in that order.
fn Builder.number_codes(self) -> (List<Catalog>, List<u32>) {
  var catalogs = List<Catalog>(), numbers = List.filled(@code_count(), u32(0)), next = u32(0)
  for company in sorted_positions(@companies) {
    codes = @companies.value_at(company)
    var catalog = Catalog { company: @companies.key_at(company), codes: [] }
    for position in sorted_positions(codes) {
      catalog.codes.push(codes.key_at(position))
      numbers[codes.value_at(position)] = next
      next += 1
    }

    catalogs.push(catalog)
  }

  (catalogs, numbers)
}

fn sorted_positions<V>(map: Map<Text, V>) -> List<Int> {
  List.filled_by(map.size, position => position).sorted_by(position => map.key_at(position)[..])
}

// Pack sizes are measured by the ring's first code, so that most items share the same few.
fn Builder.ring_of(
  self,
  members: [CodeId],
  numbers: [u32],
  edit pack_sizes: Set<Fraction>,
) -> List<Labeled> {
  unit = @pack_size(members[0])
  members.map(member => {
    pack_size = @pack_size(member).scaled(Fraction(1), unit)
    label = pack_sizes.position(pack_size) else pack_sizes.size
    if label == pack_sizes.size { pack_sizes.add(pack_size) }
    Labeled { number: numbers[member], label: u32(label) }
  })
}

fn Builder.pack_size(self, code: CodeId) -> Fraction {
  @forest.place_of(code, @forest.group_of(code)).size.fraction()
}
