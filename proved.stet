// Laws about several calls. This file is only here for its proofs, and users can't import it.

import ./src/fraction { Fraction }

// Counting goods in other packs, and then in the first ones again, neither gains nor loses any.
pub fn there_and_back(quantity: Fraction, here: Fraction, there: Fraction) -> Fraction {
  require here.is_positive(), there.is_positive()

  claim result.has_value(quantity.top(), quantity.bottom())

  middle = quantity.scaled(here, there)
  back = middle.scaled(there, here)
  proof ratios_cancel(
    quantity,
    middle,
    back,
    here.top() * there.bottom(),
    here.bottom() * there.top(),
  )
  back
}

proof fn ratios_cancel(start: Fraction, middle: Fraction, back: Fraction, up: Int, down: Int) {
  require up > 0, down > 0
  require middle.has_value(start.top() * up, start.bottom() * down)
  require back.has_value(middle.top() * down, middle.bottom() * up)

  claim back.has_value(start.top(), start.bottom())

  factor = middle.bottom() * up
  prove back.top() * start.bottom() * factor == start.top() * back.bottom() * factor
}
