// The builder's claims are written in terms of these definitions, which are never compiled.

part of builder

spec fn Builder.has(self, code: Code) -> Bool { @ledger.get(code) is not none }

// Whether a side was looked up for an amount, and shows that the builder lacks its code.
spec fn Builder.is_new(self, amount: Amount, side: Side) -> Bool {
  @ledger.is_side_of(side, amount.key()) and side.place is none
}

spec fn Builder.count_new(self, a: Code, b: Code) -> Int {
  Int(not @has(a)) + Int(not @has(b) and b != a)
}

spec fn Builder.lists(self, code: Code, given: Statement) -> Bool {
  any item: GroupId { @ledger.is_in(code, item) and @ledger.is_about(given, item) }
}

// Whether two codes are for the same item.
spec fn Builder.links(self, a: Code, b: Code) -> Bool {
  a == b or (@ledger.get(a) is some(listing) and @ledger.is_in(b, listing.item))
}

// How much of its item an amount is. Each code has just one pack size, so ratios can't disagree.
spec fn Builder.goods(self, amount: Amount) -> Scale {
  amount.quantity.value().times(@size_of(amount.key()))
}

spec fn Builder.size_of(self, code: Code) -> Scale { @ledger.get(code)?.size else Scale.one() }

spec fn Builder.implies(self, left: Amount, right: Amount) -> Bool {
  @links(left.key(), right.key()) and @goods(left) == @goods(right)
}

// Whether all that an earlier builder implied still holds, unless it's about a code that's picked.
spec fn Builder.implies_all_of(self, was: Builder, unless: fn(Code) -> Bool) -> Bool {
  every pair: Statement {
    if was.implies(pair.left, pair.right) and not unless(pair.left.key()) {
      @implies(pair.left, pair.right)
    }
  }
}

spec fn Builder.is_among(self, code: Code, items: [GroupId]) -> Bool {
  any item in items { @ledger.is_in(code, item) }
}

// Whether the builder has a code, for an item that a teardown leaves alone.
spec fn Builder.spares(self, code: Code, teardown: Teardown) -> Bool {
  @has(code) and not @is_among(code, teardown.roots)
}

spec fn comes_back(code: Code, teardown: Teardown) -> Bool {
  any given in teardown.returning { given.names_code(code) }
}

// Whether a teardown's returning statements name no code of an item that it leaves alone.
spec fn Builder.keeps_inside(self, teardown: Teardown) -> Bool {
  every given in teardown.returning {
    not @spares(given.left.key(), teardown) and not @spares(given.right.key(), teardown)
  }
}

// Whether each code was either spared by a teardown, or brought back by it.
spec fn Builder.has_only_from(self, was: Builder, teardown: Teardown) -> Bool {
  every code: Code {
    if @has(code) { was.spares(code, teardown) or comes_back(code, teardown) }
  }
}

// Whether any two codes that are linked were either spared with that link, or both brought back.
spec fn Builder.links_only_from(self, was: Builder, teardown: Teardown) -> Bool {
  every a: Code {
    every b: Code {
      if @links(a, b) and a != b {
        (was.spares(a, teardown) and was.links(a, b))
          or (comes_back(a, teardown) and comes_back(b, teardown))
      }
    }
  }
}

// Whether a statement names only codes of one code's item.
spec fn Builder.keeps_to_item(self, given: Statement, code: Code) -> Bool {
  @links(code, given.left.key()) and @links(code, given.right.key())
}

// Whether any two codes that are linked were linked before, when `to` was `from`.
spec fn Builder.links_no_more_than(self, was: Builder, from: Code, to: Code) -> Bool {
  every a: Code {
    every b: Code {
      if @links(a, b) { was.links(replaced(a, to, from), replaced(b, to, from)) }
    }
  }
}

spec fn replaced(code: Code, from: Code, to: Code) -> Code {
  if code == from { to } else { code }
}

spec fn Builder.implies_renamed(self, given: Statement, from: Code, to: Str) -> Bool {
  @implies(given.left.with_code(from, to), given.right.with_code(from, to))
}

// Whether no company but the one that has these two codes has a code for both of their items.
spec fn Builder.share_no_other_company(self, left: Code, right: Code) -> Bool {
  every a: Code {
    every b: Code {
      if @links(a, left) and @links(b, right) and a.company == b.company {
        a.company == left.company
      }
    }
  }
}

// Whether two amounts above zero have a statement's codes and ratio, either way round.
spec fn is_restated(given: Statement, left: Amount, right: Amount) -> Bool {
  left.quantity.top() > 0
    and right.quantity.top() > 0
    and (says(given, left, right) or says(given, right, left))
}

spec fn says(given: Statement, left: Amount, right: Amount) -> Bool {
  given.left.key() == left.key()
    and given.right.key() == right.key()
    and given.left.quantity.value().over(given.right.quantity.value())
      == left.quantity.value().over(right.quantity.value())
}

// Whether `a` is for the same item as `left`, and `b` for the same as `right`.
spec fn Builder.are_across(self, a: Code, b: Code, left: Code, right: Code) -> Bool {
  @links(a, left) and @links(b, right)
}

// Whether a statement within one company only says that an amount equals itself.
spec fn is_itself(left: Amount, right: Amount) -> Bool {
  left.code == right.code and left.quantity.value() == right.quantity.value()
}

spec fn Builder.is_sound(self, left: Amount, right: Amount) -> Bool {
  if left.quantity.top() <= 0 or right.quantity.top() <= 0 { return false }
  if @links(left.key(), right.key()) { return @implies(left, right) }
  every a: Code {
    every b: Code {
      if @are_across(a, b, left.key(), right.key()) { a.company != b.company }
    }
  }
}

spec fn Builder.can_accept(self, left: Amount, right: Amount) -> Bool {
  @is_sound(left, right) and @code_count() + @count_new(left.key(), right.key()) <= @capacity
}

// Whether a builder is an earlier one with one more statement.
spec fn Builder.has_added(self, was: Builder, left: Amount, right: Amount) -> Bool {
  (from, to) = (left.key(), right.key())

  // It links its two items and nothing else.
  has_right_links = every a: Code {
    every b: Code {
      @links(a, b)
        == (was.links(a, b) or was.are_across(a, b, from, to) or was.are_across(b, a, from, to))
    }
  }

  // It adds its own codes and no others, and each is counted once.
  has_right_codes = @code_count() == was.code_count() + was.count_new(from, to)
    and every code: Code { @has(code) == (was.has(code) or code == from or code == to) }

  @implies(left, right)
    and @implies_all_of(was, unless: _ => false)
    and has_right_links
    and has_right_codes
}

// Whether linking `left` to `right` would make a conflict's two codes, which differ, the same item.
spec fn Builder.would_link(self, conflict: TwoCodes, left: Code, right: Code) -> Bool {
  conflict.first() != conflict.second()
    and @are_across(conflict.first(), conflict.second(), left, right)
}

// Whether `implied` follows from the earlier statements, and only differs from one that doesn't in
// the quantity on its right.
spec fn Builder.corrects(self, implied: Statement, left: Amount, right: Amount) -> Bool {
  implied.left == left
    and implied.right.key() == right.key()
    and implied.right.quantity.top() > 0
    and @implies(left, implied.right)
    and not @implies(left, right)
}
