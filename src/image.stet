// A finished crosswalk, as bytes that are saved whole and queried where they lie.
//
// Its header and checksum are as envelope.stet describes. The contents between them are as
// contents.stet describes, or format1/contents.stet for version 1.

import cursor
import ./contents { Catalog, Contents, Items }
import ./damage { Damaged }
import ./envelope
import ./format1/contents as format1
import ./fraction { exact_quotient }
import ./statement { Amount, Code, Unknown }
import ./translation { Entry, is_translation }

const magic = "XWLK"
const version: u8 = 2

pub fn encode(take catalogs: List<Catalog>, take items: Items) -> List<u8> {
  var bytes = envelope.header(magic, version)
  contents.write(edit bytes, catalogs, items)
  envelope.seal(edit bytes)
  bytes
}

type Format = current(Contents) | first(format1.Contents)

// An open image, which borrows its bytes. Only the companies' names, the codes' stems and the
// distinct pack sizes are decoded, so it keeps nothing for each code.
pub type Image { format: Format }

// Checks every part of an image, so open it once. That takes time in proportion to its size, and to
// the square of each pack size's length.
pub fn Image.open(bytes: [u8]) -> Image fails Damaged {
  (written_in, parts) = envelope.unseal(bytes, magic, version) catch flaw { fail Damaged.of(flaw) }
  read_parts(parts, written_in) catch cursor.Error(_) {
    fail :malformed("a part runs past the end")
  }
}

fn read_parts(parts: [u8], written_in: u8) -> Image {
  var input = cursor.new(parts)
  format: Format = if written_in == version {
    :current(Contents.read(edit input))
  } else {
    :first(format1.Contents.read(edit input))
  }

  if not input.is_at_end() { fail Damaged.malformed("there's more after the last part") }
  Image { format }
}

pub fn Image.code_count(self) -> Size {
  match @format {
    :current(current) => current.code_count()
    :first(first) => first.code_count()
  }
}

// Returns the same goods in another company's terms, or none if it has no code for the item.
pub fn Image.translate(self, amount: Amount, to: Str) -> Amount? fails Unknown {
  // It answers for each code that the image has, with the other company's one code on that ring,
  // and exactly the same goods.
  claim succeeds == (@entry_for(amount.key()) is not none and @has_company(to))
  claim if succeeds { is_translation(result, amount, to, code => @entry_for(code)) }
  claim if fails :company(name) {
    not @has_company(name) and (name == amount.company or name == to)
  }

  claim if fails :code(code) { code == amount.code and @entry_for(amount.key()) is none }

  // No image that opens can crash or hang a query. The exceptions are in the big integers.
  claim never panics except [exact_quotient, "deep recursion"]
  claim terminates

  match @format {
    :current(current) => current.translate(amount, to)
    :first(first) => first.translate(amount, to)
  }
}

// The claims are written in terms of these definitions, which are never compiled.

spec fn Image.has_company(self, name: Str) -> Bool {
  match @format {
    :current(current) => current.has_company(name)
    :first(first) => first.has_company(name)
  }
}

spec fn Image.entry_for(self, code: Code) -> Entry? {
  claim result is none or @has_company(code.company)

  match @format {
    :current(current) => current.entry_for(code)
    :first(first) => first.entry_for(code)
  }
}
