// Withdraws statements and codes, and renames and joins codes. Each of these makes sure that it can
// succeed, and then rebuilds its items, as teardown.stet describes.

part of builder

// Withdraws the statement that stands between two codes in this ratio, either way round and however
// scaled. Returns it as it was first given, with any chain that still implies it.
pub fn Builder.withdraw(edit self, left: Amount, right: Amount) -> Withdrawal fails NotStanding {
  spec was = old self
  spec stood = was.list(left.company, left.code) catch Unknown(_) { [] }

  // It succeeds just when the item's list has such a statement, and otherwise changes nothing.
  claim succeeds == any given in stood { is_restated(given, left, right) }
  claim if succeeds {
    stood.has(result.statement) and is_restated(result.statement, left, right)
  }

  claim if fails { identical(self, old self) }

  // The rest of that list still holds, and so does all that was implied about any other item.
  claim if succeeds {
    every given in stood {
      given == result.statement or @implies(given.left, given.right)
    }
  }

  claim @implies_all_of(was, unless: other => was.links(left.key(), other))

  // There's a chain just when two codes are still linked. What it quotes is only tested.
  claim if succeeds {
    result.chain.is_empty() == (left.key() == right.key() or not @links(left.key(), right.key()))
  }

  if not left.quantity.is_positive() or not right.quantity.is_positive() { fail NotStanding {} }
  root = @ledger.find(left.company, left.code)?.root else fail NotStanding {}
  var teardown = @ledger.plan_teardown([root])
  prove every given: Statement { stood.has(given) == was.lists(left.key(), given) }
  prove every given: Statement { stood.has(given) == teardown.returning.has(given) }
  at = teardown.returning.find_where(
    given => is_scaled(given, left, right) or is_scaled(given, right, left)
  ) else fail NotStanding {}

  prove stood.has(teardown.returning[at]), is_restated(teardown.returning[at], left, right)
  teardown.withdraw(at)
  @rebuild(teardown)
  withdrawn = teardown.withdrawn[0]
  prove every given in stood { given == withdrawn or teardown.returning.has(given) }
  chain = @chain_between(withdrawn.left, withdrawn.right)
  Withdrawal { statement: withdrawn, chain }
}

// Returns the statements that lead from one amount's code to another's, if those are linked.
fn Builder.chain_between(self, left: Amount, right: Amount) -> List<Statement> {
  claim result.is_empty() == (left.key() == right.key() or not @links(left.key(), right.key()))

  from = @ledger.find(left.company, left.code) else return []
  to = @ledger.find(right.company, right.code) else return []
  if from.root == to.root { @ledger.chain(from.code, to.code) } else { [] }
}

// Whether two amounts are a statement's own, in that order, but for a common factor.
fn is_scaled(given: Statement, left: Amount, right: Amount) -> Bool {
  claim result == says(given, left, right)

  has_same_code(given.left, left)
    and has_same_code(given.right, right)
    and packs_in(given.left, given.right).has_value_of(packs_in(left, right))
}

fn has_same_code(a: Amount, b: Amount) -> Bool { a.company == b.company and a.code == b.code }

// Withdraws every standing statement that names a company's code. Returns them, oldest first.
pub fn Builder.withdraw_code(edit self, company: Str, code: Str) -> List<Statement> fails Unknown {
  spec was = old self
  spec key = Code { company, text: code }

  // It succeeds just when the code is known, and otherwise changes nothing.
  claim succeeds == was.has(key)
  claim if fails { identical(self, old self) }

  // It returns just those of the item's list that name the code, which is then unknown.
  claim if succeeds {
    if was.list(company, code) returns stood {
      every given: Statement {
        result.has(given) == (stood.has(given) and given.names_code(key))
      }
    }
  }

  claim not @has(key)

  // All that was implied about any other item still holds.
  claim @implies_all_of(was, unless: other => was.links(key, other))

  teardown = @ledger.plan_teardown_without(@locate(company, code).root, company, code)
  @rebuild(teardown)
  teardown.withdrawn
}

// Gives a company's new code to every standing statement that names its old one. The new code can't
// be one that's in use, since that would make other goods the same item.
pub fn Builder.rename(edit self, company: Str, old_code: Str, new_code: Str)
    fails Unknown | CodeInUse {
  spec was = old self
  spec old_key = Code { company, text: old_code }
  spec new_key = Code { company, text: new_code }

  // It succeeds just when the old code is known, and the new one is the same or free.
  claim succeeds == (was.has(old_key) and (old_code == new_code or not was.has(new_key)))

  // One that fails changes nothing, and gives a true reason.
  claim if fails or old_code == new_code { identical(self, old self) }
  claim if fails Unknown(_) { not was.has(old_key) }
  claim if fails CodeInUse(in_use) { was.has(old_key) and in_use.code == new_code }

  // Every statement in the old code's list holds as it now reads.
  claim if succeeds and old_code != new_code { not @has(old_key) }
  claim if succeeds and old_code != new_code {
    if was.list(company, old_code) returns stood {
      every given in stood { @implies_renamed(given, old_key, new_code) }
    }
  }

  // So does all that was implied about any other item.
  claim @implies_all_of(was, unless: other => was.links(old_key, other))

  // No two codes are linked that weren't. That a list keeps to its own item is only tested.
  claim if succeeds {
    if was.list(company, old_code) returns stood {
      if every given in stood { was.keeps_to_item(given, old_key) } {
        @links_no_more_than(was, old_key, new_key)
      }
    }
  }

  from = @locate(company, old_code)
  if new_code == old_code { return }
  if @ledger.find(company, new_code) is not none { fail CodeInUse { code: new_code } }
  @recode([from.root], company, old_code, new_code)
}

// Makes two of a company's codes one, and so their items too, unless that would give another
// company two codes for the item. Each statement that names `dropped` gets `kept` instead.
pub fn Builder.join(edit self, company: Str, dropped: Str, kept: Str) fails Unknown | Rejection {
  spec was = old self
  spec dropped_key = Code { company, text: dropped }
  spec kept_key = Code { company, text: kept }
  spec are_known = was.has(dropped_key) and was.has(kept_key)

  // It succeeds just when both codes are known, and no other company would get two codes.
  claim succeeds
    == (are_known and (dropped == kept or was.share_no_other_company(dropped_key, kept_key)))

  // One that fails changes nothing, and gives a true reason. Its chains are only tested.
  claim if fails or dropped == kept { identical(self, old self) }
  claim if fails Unknown(_) { not are_known }
  claim if fails Rejection(rejection) {
    rejection is :two_codes(conflict)
      and conflict.company != company
      and was.would_link(conflict, dropped_key, kept_key)
  }

  // Every statement in either code's list holds as it now reads.
  claim if succeeds and dropped != kept { not @has(dropped_key) }
  claim if succeeds and dropped != kept {
    every code: Text {
      if code == dropped or code == kept {
        if was.list(company, code) returns stood {
          every given in stood { @implies_renamed(given, dropped_key, kept) }
        }
      }
    }
  }

  // So does all that was implied about any other item.
  claim @implies_all_of(
    was,
    unless: other => was.links(dropped_key, other) or was.links(kept_key, other),
  )

  from = @locate(company, dropped)
  to = @locate(company, kept)
  if dropped == kept { return }
  if @ledger.rivals_beside(company, from.root, to.root) is some((first, second)) {
    fail @rivalry(first, from, to, second)
  }

  roots = [from.root, to.root]
  prove was.is_among(dropped_key, roots), was.is_among(kept_key, roots)
  @recode(roots, company, dropped, kept)
}

// Adds some items' statements again, with a company's new code in place of its old one.
fn Builder.recode(edit self, roots: [GroupId], company: Str, old_code: Str, new_code: Str) {
  spec was = old self
  spec old_key = Code { company, text: old_code }
  spec new_key = Code { company, text: new_code }
  spec is_one_item = was.is_among(old_key, roots)
    and not was.has(new_key)
    and every given: Statement {
      if any root in roots { was.ledger.is_about(given, root) } {
        was.keeps_to_item(given, old_key)
      }
    }

  claim @capacity == was.capacity
  claim @implies_all_of(was, unless: other => was.is_among(other, roots))
  claim if was.is_among(old_key, roots) and old_code != new_code { not @has(old_key) }
  claim if is_one_item { @links_no_more_than(was, old_key, new_key) }
  claim every code: Code {
    every given: Statement {
      if was.is_among(code, roots) and was.lists(code, given) {
        @implies_renamed(given, old_key, new_code)
      }
    }
  }

  var teardown = @ledger.plan_teardown(roots)
  spec stood = teardown.returning
  teardown.recode(company, old_code, new_code)
  @rebuild(teardown)
  prove every given in stood { @implies_renamed(given, old_key, new_code) } by {
    prove teardown.returning.has(given.with_code(old_key, new_code))
  }

  proof if is_one_item {
    links_nothing_new(was, self, teardown, stood, old_key, new_key)
  }
}

// Takes some items apart, and adds their returning statements again.
fn Builder.rebuild(edit self, teardown: Teardown) {
  spec was = old self
  spec roots = teardown.roots
  spec returning = teardown.returning

  claim @capacity == was.capacity
  claim @implies_all_of(was, unless: other => was.is_among(other, roots))
  claim every given in returning { @implies(given.left, given.right) }
  claim @has_only_from(was, teardown)
  claim if was.keeps_inside(teardown) { @links_only_from(was, teardown) }

  @ledger.take_apart(teardown)
  for done, given in teardown.returning {
    invariant @capacity == was.capacity
    invariant @implies_all_of(was, unless: other => was.is_among(other, roots))
    invariant every added in returning[..done] { @implies(added.left, added.right) }
    invariant @has_only_from(was, teardown)
    invariant if was.keeps_inside(teardown) { @links_only_from(was, teardown) }

    @add(given.left, given.right) catch _ { panic("a correction's statements can't conflict") }
  }
}
