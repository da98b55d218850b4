// Saves a builder as bytes, and makes one from them again. Their layout is in saved.stet.

part of builder

// Returns bytes from which `restore` makes a builder that answers just as this one would.
pub fn Builder.save(self) -> List<u8> { saved.encode(@ledger) }

// Adds the saved statements to a new builder, so it takes about as long as adding them first did.
// Ratios multiply along a chain, so that can be minutes for a few hundred KB.
pub fn Builder.restore(bytes: [u8]) -> Builder fails Unrestorable {
  replay(bytes) catch cursor.Error(_) { fail :malformed("a part runs past the end") }
}

fn replay(bytes: [u8]) -> Builder {
  var reader = saved.Reader.open(bytes), companies = Names()
  for name in reader.companies {
    if companies.position(name) is not none {
      fail Unrestorable.malformed("two companies have one name")
    }

    _ = companies.add(name)
  }

  var builder = Builder { ledger: Ledger(companies) }
  for _ in 0..reader.statement_count {
    given = reader.statement()
    builder.add(given.left, given.right) catch rejection { fail Unrestorable.conflict(rejection) }
  }

  if not reader.is_at_end() {
    fail Unrestorable.malformed("there's more after the last statement")
  }

  // The later of these would be lost without a word.
  if builder.ledger.journal.count() != reader.statement_count {
    fail Unrestorable.malformed("two statements are between the same two codes")
  }

  builder
}
