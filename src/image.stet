// A finished crosswalk, as bytes that are saved whole and queried where they lie.
//
//   5 bytes     "XWLK" and the format's version
//   companies   a varint count, and then each one's name and dictionary, in order of name
//   pack sizes  a varint count, and then each one's numerator and denominator, big-endian
//   rings       in which a code's label is the position of its pack size
//   4 bytes     the CRC-32C of all the rest
//
// A name, a numerator and a denominator each come after a varint size. Numbers of a fixed size are
// little-endian. The codes are numbered from 0, through one dictionary after another.

import big { Integer, Nat }
import crc
import cursor { Cursor }
import leb128
import ./damage { Damaged }
import ./dictionary { Dictionary }
import ./fraction { Fraction }
import ./rings { Labeled, Rings, Span }
import ./statement { Amount }

const magic = "XWLK"
const version: u8 = 1
const header_size = 5
const checksum_size = 4

// A company's codes, in order.
pub data Catalog { company: Str, codes: List<Str> }

pub fn encode(catalogs: [Catalog], pack_sizes: [Fraction], items: [List<Labeled>]) -> List<u8> {
  var bytes = concat([magic, [version]])
  leb128.put(edit bytes, u64(catalogs.size))
  for catalog in catalogs {
    cursor.put_length_prefixed(edit bytes, catalog.company)
    dictionary.write(edit bytes, catalog.codes)
  }

  leb128.put(edit bytes, u64(pack_sizes.size))
  for pack_size in pack_sizes {
    cursor.put_length_prefixed(edit bytes, pack_size.numerator().magnitude.bytes())
    cursor.put_length_prefixed(edit bytes, pack_size.denominator().magnitude.bytes())
  }

  rings.write(edit bytes, items)
  bytes.put_le32(crc.crc32c(0, bytes))
  bytes
}

type Company { numbers: Span, codes: Dictionary }

// An open image, which borrows its bytes. Only the companies' names and the distinct pack sizes are
// decoded, so it keeps nothing for each code.
pub type Image { companies: Map<Text, Company>, pack_sizes: List<Fraction>, rings: Rings }

// A query named something that no accepted statement did.
pub type Unknown = company(Text) | code(Text)

pub Unknown is Shown {
  fn text(self) -> Text {
    match self {
      :company(name) => "the crosswalk has no company called {name}"
      :code(code) => "the crosswalk has no code {code} for that company"
    }
  }
}

// Checks every part of an image, which takes time in proportion to its size. So open it once.
pub fn Image.open(bytes: [u8]) -> Image fails Damaged {
  read_parts(unsealed(bytes)) catch cursor.Error(_) { fail :malformed("a part runs past the end") }
}

// Checks the header and the checksum, and returns all that comes before the checksum.
fn unsealed(bytes: [u8]) -> [u8] fails Damaged {
  if bytes.size < header_size + checksum_size or not bytes.starts_with(magic) { fail :not_an_image }
  if bytes[magic.size] != version { fail :unknown_version(bytes[magic.size]) }
  body = bytes[..bytes.size - checksum_size]
  if crc.crc32c(0, body) != bytes.load_le32(body.size) { fail :wrong_checksum }
  body
}

fn read_parts(body: [u8]) -> Image {
  var input = cursor.new(body)
  _ = input.bytes(header_size)
  companies = read_companies(edit input)
  pack_sizes = read_pack_sizes(edit input)
  links = Rings.read(edit input, companies.map((_, company) => company.numbers), pack_sizes.size)
  if not input.is_at_end() { fail Damaged.malformed("there's more after the last part") }
  Image { companies, pack_sizes, rings: links }
}

fn read_companies(edit input: Cursor) -> Map<Text, Company> {
  var companies = Map<Text, Company>(), start: Size = 0
  for _ in 0..input.varint_size() {
    name = input.length_prefixed().utf8() else fail Damaged.malformed("a name isn't UTF-8")
    if companies.has(name) { fail Damaged.malformed("two companies have one name") }
    codes = Dictionary.read(edit input)
    companies[name] = Company { numbers: Span { start, end: start + codes.count }, codes }
    start += codes.count
  }

  companies
}

fn read_pack_sizes(edit input: Cursor) -> List<Fraction> {
  var pack_sizes = List<Fraction>()
  for _ in 0..input.varint_size() {
    numerator = read_positive(edit input)
    denominator = read_positive(edit input)
    pack_sizes.push(Fraction.of_big(numerator, denominator))
  }

  pack_sizes
}

fn read_positive(edit input: Cursor) -> Integer {
  number = Nat.from_bytes(input.length_prefixed())
  if number.is_zero() { fail Damaged.malformed("a pack size has a zero in it") }
  number.to_integer()
}

pub fn Image.code_count(self) -> Size {
  @companies.map((_, company) => company.numbers.end).last() else 0
}

// Returns the same goods in another company's terms, or none if it has no code for the item.
pub fn Image.translate(self, amount: Amount, to: Str) -> Amount? fails Unknown {
  source = @companies.get(amount.company) else fail :company(amount.company)
  target = @companies.get(to) else fail :company(to)
  position = source.codes.find(amount.code) else fail :code(amount.code)

  start = source.numbers.start + position
  found = try @rings.find(start, target.numbers)
  Amount {
    company: to,
    code: target.codes.code_at(found - target.numbers.start),
    quantity: amount.quantity.scaled(@pack_size(start), @pack_size(found)),
  }
}

fn Image.pack_size(self, number: Int) -> read Fraction { @pack_sizes[@rings.label(number)] }
