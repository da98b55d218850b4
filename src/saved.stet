// A builder as bytes. They hold its statements and none of its tables, so a restore judges each
// statement afresh, and later versions are free to keep them another way.
//
// The header and the checksum are as envelope.stet describes. Between them are:
//
//   companies   a varint count, and then each one's name, in the order that the builder met them
//   statements  a varint count, and then each one's left and right amounts, oldest first
//
// An amount is its company's position as a varint, its code and its quantity. A quantity is two
// varints below 2^63, its numerator and denominator. A larger one is a zero, and then the fraction
// as fraction_bytes.stet describes. A name and a code each come after a varint size.
//
// The companies' order decides which one a rejection names, and the statements alone don't give it
// once some have been withdrawn.

import cursor { Cursor }
import leb128
import ./code_id { CodeId }
import ./damage { Unrestorable }
import ./envelope
import ./fraction { Fraction, exact_quotient }
import ./fraction_bytes
import ./ledger { Ledger }
import ./statement { Amount, Statement }

const magic = "XWLB"
const version: u8 = 1

pub fn encode(ledger: Ledger) -> List<u8> {
  var bytes = envelope.header(magic, version)
  leb128.put(edit bytes, u64(ledger.companies.size()))
  for company in 0..ledger.companies.size() {
    cursor.put_length_prefixed(edit bytes, ledger.companies.at(company))
  }

  leb128.put(edit bytes, u64(ledger.journal.count()))
  ledger.journal.each_quote(quote => {
    put_amount(edit bytes, ledger, quote.left, quote.left_quantity)
    put_amount(edit bytes, ledger, quote.right, quote.right_quantity)
  })

  envelope.seal(edit bytes)
  bytes
}

fn put_amount(edit bytes: List<u8>, ledger: Ledger, code: CodeId, quantity: Fraction) {
  leb128.put(edit bytes, ledger.codes.company_of(code))
  cursor.put_length_prefixed(edit bytes, ledger.code_of(code))
  if quantity.small_terms() is some((numerator, denominator)) {
    leb128.put(edit bytes, u64(numerator))
    leb128.put(edit bytes, u64(denominator))
  } else {
    bytes.push(0)
    fraction_bytes.write(edit bytes, quantity)
  }
}

// Gives out the statements one at a time, since they take far more room once they're decoded.
pub type Reader {
  pub readonly companies: List<Str>,
  pub readonly statement_count: Size,
  input: Cursor,
}

pub fn Reader.open(bytes: [u8]) -> Reader fails Unrestorable | cursor.Error {
  claim never panics
  claim terminates

  (_, parts) = envelope.unseal(bytes, magic, version) catch flaw { fail Unrestorable.of(flaw) }
  var input = cursor.new(parts), companies = List<Str>()
  for _ in 0..input.varint_size() { companies.push(read_text(edit input)) }
  statement_count = input.varint_size()
  Reader { companies, statement_count, input }
}

pub fn Reader.is_at_end(self) -> Bool { @input.is_at_end() }

pub fn Reader.statement(edit self) -> Statement fails Unrestorable | cursor.Error {
  claim never panics except [exact_quotient, "deep recursion"]
  claim terminates

  left = @amount()
  Statement { left, right: @amount() }
}

fn Reader.amount(edit self) -> Amount {
  company = @companies.get(@input.varint_size())
    else fail Unrestorable.malformed("a statement's company isn't listed")
  code = read_text(edit @input)
  Amount { company, code, quantity: read_quantity(edit @input) }
}

fn read_text(edit input: Cursor) -> Str {
  input.length_prefixed().utf8() else fail Unrestorable.malformed("a name or a code isn't UTF-8")
}

fn read_quantity(edit input: Cursor) -> Fraction {
  first = input.varint()
  if first != 0 {
    return Fraction(small_term(first), small_term(input.varint()))
  }

  fraction_bytes.read_positive(edit input)
    else fail Unrestorable.malformed("a quantity is out of range")
}

fn small_term(number: u64) -> Int {
  claim if succeeds { result > 0 }

  if not 0 < number < 1 << 63 { fail Unrestorable.malformed("a quantity is out of range") }
  Int(number)
}
