// Laws about several calls. This file is only here for its proofs, and users can't import it.

import ./src/image { Image }
import ./src/statement { Amount, Unknown }

// On any image that opens, whatever can be translated can be translated back, to the same code and
// the same quantity.
pub fn there_and_back(image: Image, amount: Amount, to: Str) -> ProofOnly<Bool> {
  claim result

  there = (image.translate(amount, to) catch Unknown(_) { none }) else return proof_only(true)
  back = (image.translate(there, to: amount.company) catch Unknown(_) { none })
    else return proof_only(false)
  proof_only(
    back.company == amount.company
      and back.code == amount.code
      and back.quantity.has_value(amount.quantity.top(), amount.quantity.bottom())
  )
}
