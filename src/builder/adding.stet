// Judges a statement, and keeps it if it's sound.
//
// It's judged from the roots of its two codes' trees, without following a chain. Only then is
// anything changed.

part of builder

// States that two amounts are the same goods. Companies and codes that are new are added.
pub fn Builder.add(edit self, left: Amount, right: Amount) fails Rejection {
  spec was = old self

  // A statement is accepted just when it's sound and there's room for its new codes.
  claim succeeds == was.can_accept(left, right)
  claim if succeeds { left.quantity.top() > 0 and right.quantity.top() > 0 }

  // One that's accepted now holds, and adds nothing else.
  claim if succeeds { @has_added(was, left, right) }

  // A rejection changes nothing, and gives a true reason. Its chains are only tested.
  claim if fails { identical(self, old self) }
  claim if fails :not_positive { left.quantity.top() <= 0 or right.quantity.top() <= 0 }
  claim if fails :two_codes(conflict) { was.would_link(conflict, left.key(), right.key()) }
  claim if fails :wrong_ratio(conflict) { was.corrects(conflict.implied, left, right) }
  claim if fails :full { was.is_sound(left, right) }  // So this never hides a conflict.

  // The statement is checked alone while the searches wait for memory.
  left_search = @ledger.start_search(left.company, left.code)
  right_search = @ledger.start_search(right.company, right.code)
  proof is_sound_alone(self, left, right)
  check_alone(left, right)
  (left_side, right_side) = @ledger.look_up(left, left_search, right, right_search)

  match (left_side.place, right_side.place) {
    (some(a), some(b)) if a.root == b.root => @add_repeat(left, a, right, b)
    (some(a), some(b)) => @add_link(left, a, right, b)
    (some(a), none) => @add_right_code(left, a, right, right_side)
    (none, some(b)) => @add_left_code(left, left_side, right, b)
    (none, none) => @add_item(left, left_side, right, right_side)
  }
}

// Both codes are for one item already, so the statement only has to have their ratio.
inline fn Builder.add_repeat(edit self, left: Amount, a: Place, right: Amount, b: Place)
    fails Rejection {
  proved require @ledger.is_place_of(a, left.key()), @ledger.is_place_of(b, right.key())
  proved require a.root == b.root
  claim succeeds == (old self).can_accept(left, right)
  claim if succeeds { @has_added(old self, left, right) }
  claim if fails :wrong_ratio(conflict) { (old self).corrects(conflict.implied, left, right) }

  proof scale.balance(left.quantity.value(), right.quantity.value(), a.size.value(), b.size.value())
  if not a.size.times(packs_in(left, right)).has_value_of(b.size) {
    fail @wrong_ratio(left, a, right, b)
  }

  @ledger.note_repeat((a.code, b.code), left, right)
}

// The codes are for two items, which the statement links.
inline fn Builder.add_link(edit self, left: Amount, a: Place, right: Amount, b: Place)
    fails Rejection {
  proved require @ledger.is_place_of(a, left.key()), @ledger.is_place_of(b, right.key())
  proved require a.root != b.root
  claim succeeds == (old self).can_accept(left, right)
  claim if succeeds { @has_added(old self, left, right) }

  if @ledger.rivals(a.root, b.root) is some((first, second)) { fail @rivalry(first, a, b, second) }

  units = a.size.times(packs_in(left, right)).over(b.size)
  @ledger.link_items(a.root, b.root, units)
  @ledger.note((a.code, b.code), left, right)
  proof {
    scale.meet(left.quantity.value(), right.quantity.value(), a.size.value(), b.size.value())
    keeps_ratios(old self, self, b.root, a.root, units.value())
    keeps_ratios(old self, self, a.root, b.root, Scale.one().over(units.value()))
  }
}

// Only the right code is new, and it goes to the left one's item.
inline fn Builder.add_right_code(edit self, left: Amount, a: Place, right: Amount, side: Side)
    fails Rejection {
  proved require @ledger.is_place_of(a, left.key()), @is_new(right, side)
  claim succeeds == (old self).can_accept(left, right)
  claim if succeeds { @has_added(old self, left, right) }

  if @ledger.rival(side.company, a.root) is some(first) {
    before = @ledger.chain(first, a.code)
    fail two_codes(right.company, @ledger.code_of(first), right.code, before)
  }

  @check_room(1)
  size = a.size.times(packs_in(left, right))
  new_code = @ledger.attach(right, side, a.root, size)
  @ledger.note((a.code, new_code), left, right)
  proof {
    scale.balance(left.quantity.value(), right.quantity.value(), a.size.value(), size.value())
    keeps_sizes(old self, self)
  }
}

// Only the left code is new, and it goes to the right one's item.
inline fn Builder.add_left_code(edit self, left: Amount, side: Side, right: Amount, b: Place)
    fails Rejection {
  proved require @is_new(left, side), @ledger.is_place_of(b, right.key())
  claim succeeds == (old self).can_accept(left, right)
  claim if succeeds { @has_added(old self, left, right) }

  if @ledger.rival(side.company, b.root) is some(second) {
    after = @ledger.chain(b.code, second)
    fail two_codes(left.company, left.code, @ledger.code_of(second), after: after)
  }

  @check_room(1)
  packs = packs_in(left, right)
  size = b.size.over(packs)
  new_code = @ledger.attach(left, side, b.root, size)
  @ledger.note((new_code, b.code), left, right)
  proof {
    scale.cancel(b.size.value(), packs.value())
    scale.balance(left.quantity.value(), right.quantity.value(), size.value(), b.size.value())
    keeps_sizes(old self, self)
  }
}

// Both codes are new, and make a new item. It has just one if a code is stated equal to itself.
inline fn Builder.add_item(
  edit self,
  left: Amount,
  left_side: Side,
  right: Amount,
  right_side: Side,
) fails Rejection {
  proved require @is_new(left, left_side), @is_new(right, right_side)
  proved require left.company != right.company or is_itself(left, right)
  claim succeeds == (old self).can_accept(left, right)
  claim if succeeds { @has_added(old self, left, right) }

  is_alone = left.company == right.company
  @check_room(if is_alone { 1 } else { 2 })
  packs = packs_in(left, right)
  (a, root) = @ledger.plant(left, left_side)
  if is_alone {
    @ledger.note_repeat((a, a), left, right)
  } else {
    b = @ledger.attach(right, right_side, root, packs)
    @ledger.note((a, b), left, right)
  }

  proof {
    scale.times_one(packs.value())
    scale.balance(left.quantity.value(), right.quantity.value(), Scale.one(), packs.value())
    keeps_sizes(old self, self)
  }
}

// Rejects a statement that's wrong whatever came before it.
fn check_alone(left: Amount, right: Amount) fails Rejection {
  claim succeeds
    == (left.quantity.top() > 0
      and right.quantity.top() > 0
      and (left.company != right.company or is_itself(left, right)))
  claim if fails :not_positive { left.quantity.top() <= 0 or right.quantity.top() <= 0 }
  claim if fails :two_codes(conflict) {
    conflict.first() == left.key() and conflict.second() == right.key() and left.code != right.code
  }

  claim if fails :wrong_ratio(conflict) {
    left.key() == right.key()
      and left.quantity.top() > 0
      and left.quantity.value() != right.quantity.value()
      and conflict.implied == Statement { left, right: left }
  }

  if not left.quantity.is_positive() or not right.quantity.is_positive() { fail :not_positive }
  if left.company != right.company { return }
  if left.code != right.code { fail two_codes(left.company, left.code, right.code) }
  if not Ratio.of(left.quantity).has_value_of(Ratio.of(right.quantity)) {
    fail :wrong_ratio(WrongRatio { implied: Statement { left, right: left }, chain: [] })
  }
}

// Returns how many of the left's packs make one of the right's.
inline fn packs_in(left: Amount, right: Amount) -> Ratio {
  Ratio.of(left.quantity).over(Ratio.of(right.quantity))
}

fn Builder.wrong_ratio(self, left: Amount, a: Place, right: Amount, b: Place) -> Rejection {
  proved require left.quantity.top() > 0
  claim result is :wrong_ratio(conflict)
    and conflict.implied.left == left
    and conflict.implied.right.key() == right.key()
    and conflict.implied.right.quantity.top() > 0
    and conflict.implied.right.quantity.value().times(b.size.value())
      == left.quantity.value().times(a.size.value())

  quantity = ratio.scaled(left.quantity, a.size.fraction(), b.size.fraction())
  proof scale.cancel(left.quantity.value().times(a.size.value()), b.size.value())
  implied = Statement { left, right: Amount { ..right, quantity } }
  :wrong_ratio(WrongRatio { implied, chain: @ledger.chain(a.code, b.code) })
}

// Explains why two codes can't be linked, when a company has `first` and `second` for their items.
fn Builder.rivalry(self, first: CodeId, a: Place, b: Place, second: CodeId) -> Rejection {
  two_codes(
    @ledger.company_name(first),
    @ledger.code_of(first),
    @ledger.code_of(second),
    @ledger.chain(first, a.code),
    @ledger.chain(b.code, second),
  )
}

fn two_codes(
  company: Str,
  first_code: Str,
  second_code: Str,
  take before: List<Statement> = [],
  take after: List<Statement> = [],
) -> Rejection {
  :two_codes(TwoCodes { company, first_code, second_code, before, after })
}

inline fn Builder.check_room(self, new_codes: Int) fails Rejection {
  if new_codes > @capacity - @code_count() { fail :full }
}
