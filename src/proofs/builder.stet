// Lemmas for the builder's claims.

part of builder

proof fn keeps_ratios(was: Builder, now: Builder, from: Int, to: Int, factor: Scale) {
  claim if now.ledger.has_moved(was.ledger, from, to, factor) {
    now.implies_all_of(was, unless: _ => false)
  }

  if not now.ledger.has_moved(was.ledger, from, to, factor) { return }
  prove every pair: Statement {
    if was.implies(pair.left, pair.right) { now.implies(pair.left, pair.right) }
  } by {
    (a, b) = (pair.left, pair.right)
    scale.rescale(
      a.quantity.value(),
      b.quantity.value(),
      was.size_of(a.key()),
      was.size_of(b.key()),
      factor,
    )
  }
}

proof fn keeps_sizes(was: Builder, now: Builder) {
  require every code: Code {
    was.ledger.get(code) is none or now.ledger.get(code) == was.ledger.get(code)
  }

  claim now.implies_all_of(was, unless: _ => false)

  prove every pair: Statement {
    if was.implies(pair.left, pair.right) { now.implies(pair.left, pair.right) }
  } by {
    scale.times_one(pair.left.quantity.value())
    scale.times_one(pair.right.quantity.value())
  }
}

proof fn is_sound_alone(builder: Builder, left: Amount, right: Amount) {
  claim if builder.is_sound(left, right) and left.company == right.company {
    left.code == right.code and left.quantity.value() == right.quantity.value()
  }

  claim if left.key() == right.key() {
    builder.implies(left, right) == (left.quantity.value() == right.quantity.value())
  }

  scale.cancel_factor(left.quantity.value(), right.quantity.value(), builder.size_of(left.key()))
}

// Rebuilding one item, with a code that's free in place of one of its own, links nothing new.
proof fn links_nothing_new(
  was: Builder,
  now: Builder,
  teardown: Teardown,
  stood: [Statement],
  from: Code,
  to: Code,
) {
  require was.is_among(from, teardown.roots), not was.has(to), from.company == to.company
  require every given in stood { was.keeps_to_item(given, from) }
  require teardown.returning == stood.map(given => given.with_code(from, to.text))
  require if was.keeps_inside(teardown) { now.links_only_from(was, teardown) }
  claim now.links_no_more_than(was, from, to)

  prove every given in teardown.returning {
    was.links(from, replaced(given.left.key(), to, from))
      and was.links(from, replaced(given.right.key(), to, from))
  }

  // So no other item is touched, and each new link is between two codes that came back.
  prove was.keeps_inside(teardown)
  prove every code: Code {
    if comes_back(code, teardown) { was.links(from, replaced(code, to, from)) }
  }
}
