// Collects statements into items, and rejects those that conflict.
//
// A statement is judged from the roots of its two codes' trees, without following a chain. Only
// then is anything changed. A correction takes its items apart, as teardown.stet describes, and
// adds statements again.

part proofs/builder

import cursor
import ./code_id { CodeId }
import ./damage { Unrestorable }
import ./forest { GroupId, Place }
import ./image
import ./ledger { Ledger, Teardown }
import ./names { Names }
import ./numbering
import ./ratio { Ratio }
import ./saved
import ./scale { Scale }
import ./statement {
  Amount, Code, CodeInUse, NotStanding, Rejection, Statement, TwoCodes, Unknown, Withdrawal,
  WrongRatio,
}

// With no more codes than this, a code's link and pack size fit in one packed number.
pub const max_codes = 1 << 31

pub type Builder { ledger: Ledger = Ledger(), capacity: Size = max_codes }
  // No company ever has two codes for one item.
  claim every a: Code {
    every b: Code {
      if @links(a, b) and a.company == b.company { a == b }
    }
  }

  // Whatever the statements imply, they go on implying until one is withdrawn or gets another code.
  // So no two of them disagree on a ratio.
  claim every pub method except [withdraw, withdraw_code, rename, join] {
    @implies_all_of(old self)
  }

  claim every pub method { @capacity == old @capacity }
  claim @code_count() <= @capacity
  claim @ledger.is_valid()

pub fn Builder.new() -> Builder {
  claim result.capacity == 2_147_483_648  // README.md promises room for 2^31 codes.
  claim result.code_count() == 0, every code: Code { not result.has(code) }
  claim every a: Code {
    every b: Code { result.links(a, b) == (a == b) }
  }

  Builder {}
}

pub fn Builder.code_count(self) -> Size { @ledger.code_count() }

// States that two amounts are the same goods. Companies and codes that are new are added.
pub fn Builder.add(edit self, left: Amount, right: Amount) fails Rejection {
  spec was = old self
  spec needed = was.code_count() + was.count_new(left.key(), right.key())

  // A statement is accepted just when it's sound and there's room for its new codes.
  claim succeeds == (was.is_sound(left, right) and needed <= @capacity)
  claim if succeeds { left.quantity.top() > 0 and right.quantity.top() > 0 }

  // One that's accepted now holds, and links its two items and nothing else.
  claim if succeeds { @implies(left, right) }
  claim if succeeds {
    every a: Code {
      every b: Code {
        @links(a, b)
          == (was.links(a, b)
            or was.are_across(a, b, left.key(), right.key())
            or was.are_across(b, a, left.key(), right.key()))
      }
    }
  }

  // It adds its own codes and no others, and each is counted once.
  claim if succeeds {
    @code_count() == needed and every code: Code {
      @has(code) == (was.has(code) or code == left.key() or code == right.key())
    }
  }

  // A rejection changes nothing, and gives a true reason. Its chains are only tested.
  claim if fails { identical(self, old self) }
  claim if fails :not_positive { left.quantity.top() <= 0 or right.quantity.top() <= 0 }
  claim if fails :two_codes(conflict) { was.would_link(conflict, left.key(), right.key()) }
  claim if fails :wrong_ratio(conflict) { was.corrects(conflict.implied, left, right) }
  claim if fails :full { was.is_sound(left, right) }  // So this never hides a conflict.

  spec (of_left, of_right) = (left.quantity.value(), right.quantity.value())

  // The statement is checked alone while the searches wait for memory.
  left_search = @ledger.start_search(left.company, left.code)
  right_search = @ledger.start_search(right.company, right.code)
  proof is_sound_alone(self, left, right)
  check_alone(left, right)
  (left_side, right_side) = @ledger.look_up(left, left_search, right, right_search)

  packs = packs_in(left, right)
  var ends = (CodeId(0), CodeId(0))
  match (left_side.place, right_side.place) {
    (some(a), some(b)) => {
      size = a.size.times(packs)
      proof scale.balance(of_left, of_right, a.size.value(), b.size.value())
      if a.root == b.root {
        if not size.has_value_of(b.size) { fail @wrong_ratio(left, a, right, b) }
        @ledger.note_repeat((a.code, b.code), left, right)
        return
      }

      if @ledger.rivals(a.root, b.root) is some((first, second)) {
        fail @rivalry(first, a, b, second)
      }

      proof scale.meet(of_left, of_right, a.size.value(), b.size.value())
      @ledger.link_items(a.root, b.root, size.over(b.size))
      proof {
        units = size.value().over(b.size.value())
        keeps_ratios(was, self, b.root, a.root, units)
        keeps_ratios(was, self, a.root, b.root, Scale.one().over(units))
      }

      ends = (a.code, b.code)
    }
    (some(a), none) => {
      if @ledger.rival(right_side.company, a.root) is some(first) {
        fail two_codes(
          right.company,
          @ledger.code_of(first),
          right.code,
          before: @ledger.chain(first, a.code),
        )
      }

      @check_room(1)
      proof scale.balance(of_left, of_right, a.size.value(), a.size.value().times(packs.value()))
      ends = (a.code, @ledger.attach(right, right_side, a.root, a.size.times(packs)))
      proof keeps_sizes(was, self)
    }
    (none, some(b)) => {
      if @ledger.rival(left_side.company, b.root) is some(second) {
        fail two_codes(
          left.company,
          left.code,
          @ledger.code_of(second),
          after: @ledger.chain(b.code, second),
        )
      }

      @check_room(1)
      proof scale.cancel(b.size.value(), packs.value())
      proof scale.balance(of_left, of_right, b.size.value().over(packs.value()), b.size.value())
      ends = (@ledger.attach(left, left_side, b.root, b.size.over(packs)), b.code)
      proof keeps_sizes(was, self)
    }
    (none, none) => {
      // A new code that's stated equal to itself is an item with no other codes yet.
      is_alone = left.company == right.company
      @check_room(if is_alone { 1 } else { 2 })
      proof scale.times_one(packs.value())
      proof scale.balance(of_left, of_right, Scale.one(), packs.value())
      (a, root) = @ledger.plant(left, left_side)
      if is_alone {
        @ledger.note_repeat((a, a), left, right)
        return
      }

      ends = (a, @ledger.attach(right, right_side, root, packs))
      proof keeps_sizes(was, self)
    }
  }

  @ledger.note(ends, left, right)
}

// Rejects a statement that's wrong whatever came before it.
fn check_alone(left: Amount, right: Amount) fails Rejection {
  spec is_itself = left.code == right.code and left.quantity.value() == right.quantity.value()

  claim succeeds
    == (left.quantity.top() > 0
      and right.quantity.top() > 0
      and (left.company != right.company or is_itself))
  claim if fails :not_positive { left.quantity.top() <= 0 or right.quantity.top() <= 0 }
  claim if fails :two_codes(conflict) {
    conflict.first() == left.key() and conflict.second() == right.key() and left.code != right.code
  }

  claim if fails :wrong_ratio(conflict) {
    left.key() == right.key()
      and left.quantity.top() > 0
      and left.quantity.value() != right.quantity.value()
      and conflict.implied == Statement { left, right: left }
  }

  if not left.quantity.is_positive() or not right.quantity.is_positive() { fail :not_positive }
  if left.company != right.company { return }
  if left.code != right.code { fail two_codes(left.company, left.code, right.code) }
  if not Ratio.of(left.quantity).has_value_of(Ratio.of(right.quantity)) {
    fail :wrong_ratio(WrongRatio { implied: Statement { left, right: left }, chain: [] })
  }
}

fn Builder.wrong_ratio(self, left: Amount, a: Place, right: Amount, b: Place) -> Rejection {
  proved require left.quantity.top() > 0
  claim result is :wrong_ratio(conflict)
    and conflict.implied.left == left
    and conflict.implied.right.key() == right.key()
    and conflict.implied.right.quantity.top() > 0
    and conflict.implied.right.quantity.value().times(b.size.value())
      == left.quantity.value().times(a.size.value())

  quantity = ratio.scaled(left.quantity, a.size.fraction(), b.size.fraction())
  proof scale.cancel(left.quantity.value().times(a.size.value()), b.size.value())
  implied = Statement { left, right: Amount { ..right, quantity } }
  :wrong_ratio(WrongRatio { implied, chain: @ledger.chain(a.code, b.code) })
}

// Explains why two codes can't be linked, when a company has `first` and `second` for their items.
fn Builder.rivalry(self, first: CodeId, a: Place, b: Place, second: CodeId) -> Rejection {
  two_codes(
    @ledger.company_name(first),
    @ledger.code_of(first),
    @ledger.code_of(second),
    @ledger.chain(first, a.code),
    @ledger.chain(b.code, second),
  )
}

fn two_codes(
  company: Str,
  first_code: Str,
  second_code: Str,
  take before: List<Statement> = [],
  take after: List<Statement> = [],
) -> Rejection {
  :two_codes(TwoCodes { company, first_code, second_code, before, after })
}

inline fn Builder.check_room(self, new_codes: Int) fails Rejection {
  if new_codes > @capacity - @code_count() { fail :full }
}

// Withdraws the statement that stands between two codes in this ratio, either way round and however
// scaled. Returns it as it was first given, with any chain that still implies it.
pub fn Builder.withdraw(edit self, left: Amount, right: Amount) -> Withdrawal fails NotStanding {
  spec was = old self
  spec stood = was.list(left.company, left.code) catch Unknown(_) { [] }

  // It succeeds just when the item's list has such a statement, and otherwise changes nothing.
  claim succeeds == any given in stood { is_restated(given, left, right) }
  claim if succeeds {
    stood.has(result.statement) and is_restated(result.statement, left, right)
  }

  claim if fails { identical(self, old self) }

  // The rest of that list still holds, and so does all that was implied about any other item.
  claim if succeeds {
    every given in stood {
      given == result.statement or @implies(given.left, given.right)
    }
  }

  claim @implies_all_beside(was, left.key())

  // There's a chain just when two codes are still linked. What it quotes is only tested.
  claim if succeeds {
    result.chain.is_empty() == (left.key() == right.key() or not @links(left.key(), right.key()))
  }

  if not left.quantity.is_positive() or not right.quantity.is_positive() { fail NotStanding {} }
  root = @ledger.find(left.company, left.code)?.root else fail NotStanding {}
  var teardown = @ledger.plan_teardown([root])
  at = teardown.returning.find_where(
    given => is_scaled(given, left, right) or is_scaled(given, right, left)
  ) else fail NotStanding {}

  teardown.withdraw(at)
  @rebuild(teardown)
  withdrawn = teardown.withdrawn[0]
  chain = @chain_between(withdrawn.left, withdrawn.right)
  Withdrawal { statement: withdrawn, chain }
}

// Returns the statements that lead from one amount's code to another's, if those are linked.
fn Builder.chain_between(self, left: Amount, right: Amount) -> List<Statement> {
  claim result.is_empty() == (left.key() == right.key() or not @links(left.key(), right.key()))

  from = @ledger.find(left.company, left.code) else return []
  to = @ledger.find(right.company, right.code) else return []
  if from.root == to.root { @ledger.chain(from.code, to.code) } else { [] }
}

// Whether two amounts are a statement's own, in that order, but for a common factor.
fn is_scaled(given: Statement, left: Amount, right: Amount) -> Bool {
  claim result == says(given, left, right)

  has_same_code(given.left, left)
    and has_same_code(given.right, right)
    and packs_in(given.left, given.right).has_value_of(packs_in(left, right))
}

fn has_same_code(a: Amount, b: Amount) -> Bool { a.company == b.company and a.code == b.code }

// Returns how many of the left's packs make one of the right's.
inline fn packs_in(left: Amount, right: Amount) -> Ratio {
  Ratio.of(left.quantity).over(Ratio.of(right.quantity))
}

// Withdraws every standing statement that names a company's code. Returns them, oldest first.
pub fn Builder.withdraw_code(edit self, company: Str, code: Str) -> List<Statement> fails Unknown {
  spec was = old self
  spec key = Code { company, text: code }

  // It succeeds just when the code is known, and otherwise changes nothing.
  claim succeeds == was.has(key)
  claim if fails { identical(self, old self) }

  // It returns just those of the item's list that name the code, which is then unknown.
  claim if succeeds {
    if was.list(company, code) returns stood {
      every given: Statement {
        result.has(given) == (stood.has(given) and given.names_code(key))
      }
    }
  }

  claim not @has(key)

  // All that was implied about any other item still holds.
  claim @implies_all_beside(was, key)

  teardown = @ledger.plan_teardown_without(@locate(company, code).root, company, code)
  @rebuild(teardown)
  teardown.withdrawn
}

// Gives a company's new code to every standing statement that names its old one. The new code can't
// be one that's in use, since that would make other goods the same item.
pub fn Builder.rename(edit self, company: Str, old_code: Str, new_code: Str)
    fails Unknown | CodeInUse {
  spec was = old self
  spec old_key = Code { company, text: old_code }
  spec new_key = Code { company, text: new_code }

  // It succeeds just when the old code is known, and the new one is the same or free.
  claim succeeds == (was.has(old_key) and (old_code == new_code or not was.has(new_key)))

  // One that fails changes nothing, and gives a true reason.
  claim if fails or old_code == new_code { identical(self, old self) }
  claim if fails Unknown(_) { not was.has(old_key) }
  claim if fails CodeInUse(in_use) { was.has(old_key) and in_use.code == new_code }

  // Every statement in the old code's list holds as it now reads.
  claim if succeeds and old_code != new_code { not @has(old_key) }
  claim if succeeds and old_code != new_code {
    if was.list(company, old_code) returns stood {
      every given in stood { @implies_renamed(given, old_key, new_code) }
    }
  }

  // So does all that was implied about any other item.
  claim @implies_all_beside(was, old_key)

  // No two codes are linked that weren't. That a list keeps to its own item is only tested.
  claim if succeeds {
    if was.list(company, old_code) returns stood {
      if was.are_about(stood, old_key) { @links_no_more_than(was, old_key, new_key) }
    }
  }

  from = @locate(company, old_code)
  if new_code == old_code { return }
  if @ledger.find(company, new_code) is not none { fail CodeInUse { code: new_code } }
  @recode([from.root], company, old_code, new_code)
}

// Makes two of a company's codes one, and so their items too, unless that would give another
// company two codes for the item. Each statement that names `dropped` gets `kept` instead.
pub fn Builder.join(edit self, company: Str, dropped: Str, kept: Str) fails Unknown | Rejection {
  spec was = old self
  spec dropped_key = Code { company, text: dropped }
  spec kept_key = Code { company, text: kept }
  spec are_known = was.has(dropped_key) and was.has(kept_key)

  // It succeeds just when both codes are known, and no other company would get two codes.
  claim succeeds
    == (are_known and (dropped == kept or was.share_no_other_company(dropped_key, kept_key)))

  // One that fails changes nothing, and gives a true reason. Its chains are only tested.
  claim if fails or dropped == kept { identical(self, old self) }
  claim if fails Unknown(_) { not are_known }
  claim if fails Rejection(rejection) {
    rejection is :two_codes(conflict)
      and conflict.company != company
      and was.would_link(conflict, dropped_key, kept_key)
  }

  // Every statement in either code's list holds as it now reads.
  claim if succeeds and dropped != kept { not @has(dropped_key) }
  claim if succeeds and dropped != kept {
    every code: Text {
      if code == dropped or code == kept {
        if was.list(company, code) returns stood {
          every given in stood { @implies_renamed(given, dropped_key, kept) }
        }
      }
    }
  }

  // So does all that was implied about any other item.
  claim @implies_all_beside_both(was, dropped_key, kept_key)

  from = @locate(company, dropped)
  to = @locate(company, kept)
  if dropped == kept { return }
  if @ledger.rivals_beside(company, from.root, to.root) is some((first, second)) {
    fail @rivalry(first, from, to, second)
  }

  @recode([from.root, to.root], company, dropped, kept)
}

// Adds some items' statements again, with a company's new code in place of its old one.
fn Builder.recode(edit self, roots: [GroupId], company: Str, old_code: Str, new_code: Str) {
  spec was = old self
  spec old_key = Code { company, text: old_code }
  spec new_key = Code { company, text: new_code }
  spec is_one_item = not was.has(new_key) and was.are_about(was.ledger.statements(roots), old_key)

  claim @capacity == was.capacity, @implies_all_outside(was, roots)
  claim if was.is_among(old_key, roots) and old_code != new_code { not @has(old_key) }
  claim if is_one_item { @links_no_more_than(was, old_key, new_key) }
  claim every given: Statement {
    if any root in roots { was.ledger.is_about(given, root) } {
      @implies_renamed(given, old_key, new_code)
    }
  }

  var teardown = @ledger.plan_teardown(roots)
  teardown.recode(company, old_code, new_code)
  @rebuild(teardown)
}

// Takes some items apart, and adds their returning statements again.
fn Builder.rebuild(edit self, teardown: Teardown) {
  spec was = old self
  spec roots = teardown.roots
  spec returning = teardown.returning

  claim @capacity == was.capacity, @implies_all_outside(was, roots)
  claim every given in returning { @implies(given.left, given.right) }
  claim @has_only_from(was, teardown)
  claim if was.keeps_inside(teardown) { @links_only_from(was, teardown) }

  @ledger.take_apart(teardown)
  for done, given in teardown.returning {
    invariant @capacity == was.capacity, @implies_all_outside(was, roots)
    invariant every added in returning[..done] { @implies(added.left, added.right) }
    invariant @has_only_from(was, teardown)
    invariant if was.keeps_inside(teardown) { @links_only_from(was, teardown) }

    @add(given.left, given.right) catch _ { panic("a correction's statements can't conflict") }
  }
}

// Returns every standing statement about any code of an item, as first given and oldest first.
pub fn Builder.list(self, company: Str, code: Str) -> List<Statement> fails Unknown {
  claim succeeds == @has(Code { company, text: code })
  claim if fails :company(name) { name == company }
  claim if fails :code(text) { text == code }
  claim if succeeds {
    every given in result { @lists(Code { company, text: code }, given) }
  }

  @ledger.statements([@locate(company, code).root])
}

fn Builder.locate(self, company: Str, code: Str) -> Place fails Unknown {
  if @ledger.find(company, code) is some(place) { return place }
  if @ledger.has_company(company) { fail :code(code) }
  fail :company(company)
}

// Returns the bytes of an image. They depend on what the statements imply, and not on their order.
pub fn Builder.build(self) -> List<u8> {
  (catalogs, order) = numbering.sort_codes(@ledger.companies, @ledger.codes)
  image.encode(catalogs, numbering.find_items(@ledger.codes, @ledger.forest, order))
}

// Returns bytes from which `restore` makes a builder that answers just as this one would.
pub fn Builder.save(self) -> List<u8> { saved.encode(@ledger) }

// Adds the saved statements to a new builder, so it takes about as long as adding them first did.
// Ratios multiply along a chain, so that can be minutes for a few hundred KB.
pub fn Builder.restore(bytes: [u8]) -> Builder fails Unrestorable {
  replay(bytes) catch cursor.Error(_) { fail :malformed("a part runs past the end") }
}

fn replay(bytes: [u8]) -> Builder {
  var reader = saved.Reader.open(bytes), companies = Names()
  for name in reader.companies {
    if companies.position(name) is not none {
      fail Unrestorable.malformed("two companies have one name")
    }

    _ = companies.add(name)
  }

  var builder = Builder { ledger: Ledger(companies) }
  for _ in 0..reader.statement_count {
    given = reader.statement()
    builder.add(given.left, given.right) catch rejection { fail Unrestorable.conflict(rejection) }
  }

  if not reader.is_at_end() {
    fail Unrestorable.malformed("there's more after the last statement")
  }

  // The later of these would be lost without a word.
  if builder.ledger.journal.count() != reader.statement_count {
    fail Unrestorable.malformed("two statements are between the same two codes")
  }

  builder
}

// The claims are written in terms of these definitions, which are never compiled.

spec fn Builder.has(self, code: Code) -> Bool { @ledger.get(code) is not none }

spec fn Builder.count_new(self, a: Code, b: Code) -> Int {
  Int(not @has(a)) + Int(not @has(b) and b != a)
}

spec fn Builder.lists(self, code: Code, given: Statement) -> Bool {
  any item: GroupId { @ledger.is_in(code, item) and @ledger.is_about(given, item) }
}

// Whether two codes are for the same item.
spec fn Builder.links(self, a: Code, b: Code) -> Bool {
  a == b or (@ledger.get(a) is some(listing) and @ledger.is_in(b, listing.item))
}

// How much of its item an amount is. Each code has just one pack size, so ratios can't disagree.
spec fn Builder.goods(self, amount: Amount) -> Scale {
  amount.quantity.value().times(@size_of(amount.key()))
}

spec fn Builder.size_of(self, code: Code) -> Scale { @ledger.get(code)?.size else Scale.one() }

spec fn Builder.implies(self, left: Amount, right: Amount) -> Bool {
  @links(left.key(), right.key()) and @goods(left) == @goods(right)
}

spec fn Builder.implies_all_of(self, was: Builder) -> Bool {
  every pair: Statement {
    if was.implies(pair.left, pair.right) { @implies(pair.left, pair.right) }
  }
}

spec fn Builder.implies_all_beside(self, was: Builder, code: Code) -> Bool {
  every pair: Statement {
    if was.implies(pair.left, pair.right) and not was.links(code, pair.left.key()) {
      @implies(pair.left, pair.right)
    }
  }
}

spec fn Builder.implies_all_beside_both(self, was: Builder, a: Code, b: Code) -> Bool {
  every pair: Statement {
    if was.implies(pair.left, pair.right)
        and not was.links(a, pair.left.key())
        and not was.links(b, pair.left.key()) {
      @implies(pair.left, pair.right)
    }
  }
}

spec fn Builder.is_among(self, code: Code, items: [GroupId]) -> Bool {
  any item in items { @ledger.is_in(code, item) }
}

spec fn Builder.implies_all_outside(self, was: Builder, items: [GroupId]) -> Bool {
  every pair: Statement {
    if was.implies(pair.left, pair.right) and not was.is_among(pair.left.key(), items) {
      @implies(pair.left, pair.right)
    }
  }
}

// Whether the builder has a code, for an item that a teardown leaves alone.
spec fn Builder.spares(self, code: Code, teardown: Teardown) -> Bool {
  @has(code) and not @is_among(code, teardown.roots)
}

spec fn comes_back(code: Code, teardown: Teardown) -> Bool {
  any given in teardown.returning { given.names_code(code) }
}

// Whether a teardown's returning statements name no code of an item that it leaves alone.
spec fn Builder.keeps_inside(self, teardown: Teardown) -> Bool {
  every given in teardown.returning {
    not @spares(given.left.key(), teardown) and not @spares(given.right.key(), teardown)
  }
}

// Whether each code was either spared by a teardown, or brought back by it.
spec fn Builder.has_only_from(self, was: Builder, teardown: Teardown) -> Bool {
  every code: Code {
    if @has(code) { was.spares(code, teardown) or comes_back(code, teardown) }
  }
}

// Whether any two codes that are linked were either spared with that link, or both brought back.
spec fn Builder.links_only_from(self, was: Builder, teardown: Teardown) -> Bool {
  every a: Code {
    every b: Code {
      if @links(a, b) and a != b {
        (was.spares(a, teardown) and was.links(a, b))
          or (comes_back(a, teardown) and comes_back(b, teardown))
      }
    }
  }
}

// Whether some statements name only codes of one code's item.
spec fn Builder.are_about(self, statements: [Statement], code: Code) -> Bool {
  every given in statements {
    @links(code, given.left.key()) and @links(code, given.right.key())
  }
}

// Whether any two codes that are linked were linked before, when `to` was `from`.
spec fn Builder.links_no_more_than(self, was: Builder, from: Code, to: Code) -> Bool {
  every a: Code {
    every b: Code {
      if @links(a, b) { was.links(replaced(a, to, from), replaced(b, to, from)) }
    }
  }
}

spec fn replaced(code: Code, from: Code, to: Code) -> Code {
  if code == from { to } else { code }
}

spec fn Builder.implies_renamed(self, given: Statement, from: Code, to: Str) -> Bool {
  @implies(given.left.with_code(from, to), given.right.with_code(from, to))
}

// Whether no company but the one that has these two codes has a code for both of their items.
spec fn Builder.share_no_other_company(self, left: Code, right: Code) -> Bool {
  every a: Code {
    every b: Code {
      if @links(a, left) and @links(b, right) and a.company == b.company {
        a.company == left.company
      }
    }
  }
}

// Whether two amounts above zero have a statement's codes and ratio, either way round.
spec fn is_restated(given: Statement, left: Amount, right: Amount) -> Bool {
  left.quantity.top() > 0
    and right.quantity.top() > 0
    and (says(given, left, right) or says(given, right, left))
}

spec fn says(given: Statement, left: Amount, right: Amount) -> Bool {
  given.left.key() == left.key()
    and given.right.key() == right.key()
    and given.left.quantity.value().over(given.right.quantity.value())
      == left.quantity.value().over(right.quantity.value())
}

// Whether `a` is for the same item as `left`, and `b` for the same as `right`.
spec fn Builder.are_across(self, a: Code, b: Code, left: Code, right: Code) -> Bool {
  @links(a, left) and @links(b, right)
}

spec fn Builder.is_sound(self, left: Amount, right: Amount) -> Bool {
  if left.quantity.top() <= 0 or right.quantity.top() <= 0 { return false }
  if @links(left.key(), right.key()) { return @implies(left, right) }
  every a: Code {
    every b: Code {
      if @are_across(a, b, left.key(), right.key()) { a.company != b.company }
    }
  }
}

// Whether linking `left` to `right` would make a conflict's two codes, which differ, the same item.
spec fn Builder.would_link(self, conflict: TwoCodes, left: Code, right: Code) -> Bool {
  conflict.first() != conflict.second()
    and @are_across(conflict.first(), conflict.second(), left, right)
}

// Whether `implied` follows from the earlier statements, and only differs from one that doesn't in
// the quantity on its right.
spec fn Builder.corrects(self, implied: Statement, left: Amount, right: Amount) -> Bool {
  implied.left == left
    and implied.right.key() == right.key()
    and implied.right.quantity.top() > 0
    and @implies(left, implied.right)
    and not @implies(left, right)
}
