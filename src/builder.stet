// Collects statements into items, and rejects those that conflict.
//
// A statement is judged from the roots of its two codes' trees, without following a chain. Only
// then is anything changed.

import ./forest { CodeId, Place }
import ./image
import ./ledger { Ledger }
import ./numbering
import ./ratio { Ratio }
import ./statement { Amount, Rejection, Statement, TwoCodes, WrongRatio }

// With no more codes than this, a code's link and pack size fit in one packed number.
pub const max_codes = 1 << 31

pub type Builder { ledger: Ledger = Ledger(), capacity: Size = max_codes }

pub fn Builder.new() -> Builder { Builder {} }

pub fn Builder.code_count(self) -> Size { @ledger.code_count() }

// States that two amounts are the same goods. Companies and codes that are new are added.
pub fn Builder.add(edit self, left: Amount, right: Amount) fails Rejection {
  claim if fails { identical(self, old self) }
  claim if succeeds { left.quantity.top() > 0 and right.quantity.top() > 0 }

  (left_side, right_side) = @ledger.look_up(left, right, () => check_alone(left, right))

  // This is how many of the left's packs make one of the right's.
  packs = Ratio.of(left.quantity).over(Ratio.of(right.quantity))
  var ends = (CodeId(0), CodeId(0))
  match (left_side.place, right_side.place) {
    (some(a), some(b)) => {
      size = a.size.times(packs)
      if a.root == b.root {
        if not size.has_value_of(b.size) { fail @wrong_ratio(left, a, right, b) }
        return
      }

      if @ledger.rivals(a.root, b.root) is some((first, second)) {
        fail two_codes(
          @ledger.company_name(first),
          @ledger.code_of(first),
          @ledger.code_of(second),
          @ledger.chain(first, a.code),
          @ledger.chain(b.code, second),
        )
      }

      @ledger.join(a.root, b.root, size.over(b.size))
      ends = (a.code, b.code)
    }
    (some(a), none) => {
      if @ledger.rival(right_side.company, a.root) is some(first) {
        fail two_codes(
          right.company,
          @ledger.code_of(first),
          right.code,
          before: @ledger.chain(first, a.code),
        )
      }

      @check_room(1)
      ends = (a.code, @ledger.attach(right, right_side, a.root, a.size.times(packs)))
    }
    (none, some(b)) => {
      if @ledger.rival(left_side.company, b.root) is some(second) {
        fail two_codes(
          left.company,
          left.code,
          @ledger.code_of(second),
          after: @ledger.chain(b.code, second),
        )
      }

      @check_room(1)
      ends = (@ledger.attach(left, left_side, b.root, b.size.over(packs)), b.code)
    }
    (none, none) => {
      // A new code that's stated equal to itself is an item with no other codes yet.
      is_alone = left.company == right.company
      @check_room(if is_alone { 1 } else { 2 })
      (a, root) = @ledger.plant(left, left_side)
      if is_alone { return }
      ends = (a, @ledger.attach(right, right_side, root, packs))
    }
  }

  @ledger.note(ends, left, right)
}

// Rejects a statement that's wrong whatever came before it.
fn check_alone(left: Amount, right: Amount) fails Rejection {
  if not left.quantity.is_positive() or not right.quantity.is_positive() { fail :not_positive }
  if left.company != right.company { return }
  if left.code != right.code { fail two_codes(left.company, left.code, right.code) }
  if left.quantity != right.quantity {
    fail :wrong_ratio(WrongRatio { implied: Statement { left, right: left }, chain: [] })
  }
}

fn Builder.wrong_ratio(self, left: Amount, a: Place, right: Amount, b: Place) -> Rejection {
  quantity = left.quantity.scaled(a.size.fraction(), b.size.fraction())
  implied = Statement { left, right: Amount { ..right, quantity } }
  :wrong_ratio(WrongRatio { implied, chain: @ledger.chain(a.code, b.code) })
}

fn two_codes(
  company: Str,
  first_code: Str,
  second_code: Str,
  take before: List<Statement> = [],
  take after: List<Statement> = [],
) -> Rejection {
  :two_codes(TwoCodes { company, first_code, second_code, before, after })
}

inline fn Builder.check_room(self, new_codes: Int) fails Rejection {
  if new_codes > @capacity - @code_count() { fail :full }
}

// Returns the bytes of an image. They depend on what the statements imply, and not on their order.
pub fn Builder.build(self) -> List<u8> {
  (catalogs, order) = numbering.sort_codes(@ledger.companies, @ledger.codes)
  image.encode(catalogs, numbering.find_items(@ledger.codes, @ledger.forest, order))
}
