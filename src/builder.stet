// Collects statements into items, and rejects those that conflict.
//
// This file has the Builder, the rules that hold after all of its calls, and its list and its
// image. The other calls are in builder/, with the terms that the claims use.

part builder/adding, builder/correcting, builder/saving, builder/terms, proofs/builder

import cursor
import ./code_id { CodeId }
import ./damage { Unrestorable }
import ./forest { GroupId, Place }
import ./image
import ./ledger { Ledger, Side, Teardown }
import ./names { Names }
import ./numbering
import ./ratio { Ratio }
import ./saved
import ./scale { Scale }
import ./statement {
  Amount, Code, CodeInUse, NotStanding, Rejection, Statement, TwoCodes, Unknown, Withdrawal,
  WrongRatio,
}

// With no more codes than this, a code's link and pack size fit in one packed number.
pub const max_codes = 1 << 31

pub type Builder { ledger: Ledger = Ledger(), capacity: Size = max_codes }
  // No company ever has two codes for one item.
  claim every a: Code {
    every b: Code {
      if @links(a, b) and a.company == b.company { a == b }
    }
  }

  // Whatever the statements imply, they go on implying until one is withdrawn or gets another code.
  // So no two of them disagree on a ratio.
  claim every pub method except [withdraw, withdraw_code, rename, join] {
    @implies_all_of(old self, unless: _ => false)
  }

  claim every pub method { @capacity == old @capacity }
  claim @code_count() <= @capacity
  claim @ledger.is_valid()

pub fn Builder.new() -> Builder {
  claim result.capacity == 2_147_483_648  // README.md promises room for 2^31 codes.
  claim result.code_count() == 0, every code: Code { not result.has(code) }
  claim every a: Code {
    every b: Code { result.links(a, b) == (a == b) }
  }

  Builder {}
}

pub fn Builder.code_count(self) -> Size { @ledger.code_count() }

// Returns every standing statement about any code of an item, as first given and oldest first.
pub fn Builder.list(self, company: Str, code: Str) -> List<Statement> fails Unknown {
  claim succeeds == @has(Code { company, text: code })
  claim if fails :company(name) { name == company }
  claim if fails :code(text) { text == code }
  claim if succeeds {
    every given: Statement {
      result.has(given) == @lists(Code { company, text: code }, given)
    }
  }

  @ledger.statements([@locate(company, code).root])
}

fn Builder.locate(self, company: Str, code: Str) -> Place fails Unknown {
  if @ledger.find(company, code) is some(place) { return place }
  if @ledger.has_company(company) { fail :code(code) }
  fail :company(company)
}

// Returns the bytes of an image. They depend on what the statements imply, and not on their order.
pub fn Builder.build(self) -> List<u8> {
  (catalogs, order) = numbering.sort_codes(@ledger.companies, @ledger.codes)
  image.encode(catalogs, numbering.find_items(@ledger.codes, @ledger.forest, order))
}
