// What a query has to answer, in either format. Only claims use this, and it's never compiled.

import ./fraction { Fraction }
import ./statement { Amount, Code }

// What an image holds for a code.
pub spec data Entry { ring: Int, pack_size: Fraction }

// Whether an answer is right, given each code's entry.
pub spec fn is_translation(
  answer: Amount?,
  amount: Amount,
  to: Str,
  entry_for: fn(Code) -> Entry?,
) -> Bool {
  start = entry_for(amount.key()) else return false

  // The company has no code on the ring but the one that's found.
  misses_none = every code: Code {
    if code.company == to and entry_for(code)?.ring == start.ring {
      answer is some(found) and found.key() == code
    }
  }

  misses_none
    and if answer is some(found) {
      found.company == to
        and entry_for(found.key()) is some(end)
        and end.ring == start.ring
        and are_same_goods(amount.quantity, start.pack_size, found.quantity, end.pack_size)
    }
}

// Whether `m` packs of size `x` are exactly as much as `n` of size `y`.
pub spec fn are_same_goods(m: Fraction, x: Fraction, n: Fraction, y: Fraction) -> Bool {
  opaque

  x.top() > 0
    and y.top() > 0
    and m.top() * x.top() * n.bottom() * y.bottom() == n.top() * y.top() * m.bottom() * x.bottom()
}

// Counting goods in other packs, and then in the first ones again, neither gains nor loses any.
proof fn ratios_cancel(
  start: Fraction,
  middle: Fraction,
  back: Fraction,
  here: Fraction,
  there: Fraction,
) {
  require are_same_goods(start, here, middle, there), are_same_goods(middle, there, back, here)

  about are_same_goods(start, here, middle, there), are_same_goods(middle, there, back, here)

  claim back.has_value(start.top(), start.bottom())

  factor = middle.bottom() * here.top() * there.bottom()
  prove back.top() * start.bottom() * factor == start.top() * back.bottom() * factor
}
