import big { Integer }
import ../tests/checksums { body_of, sealed }
import ../tests/plain_builder
import ./builder { Builder }
import ./fraction { Fraction }

fn sample() -> List<u8> {
  var builder = Builder()
  builder.add(Amount("Oslo", "BOLT-BOX", 1), Amount("Lima", "P-17", 12))
  builder.add(Amount("Pune", "8841", 1), Amount("Lima", "P-17", 100))
  builder.add(Amount("Oslo", "NUT", 1), Amount("Lima", "P-02", 1))
  builder.build()
}

test "a code is translated between companies that no one statement links" {
  image = Image.open(sample())
  cartons = Amount { company: "Pune", code: "8841", quantity: Fraction(3, 5) }
  expect image.code_count() == 5
  expect image.translate(Amount("Oslo", "BOLT-BOX", 5), to: "Pune") == cartons
  expect image.translate(cartons, to: "Oslo") == Amount("Oslo", "BOLT-BOX", 5)
  expect image.translate(cartons, to: "Pune") == cartons
}

test "a quantity may be zero or negative" {
  boxes = each(0, -2)
  expect Image.open(sample()).translate(Amount("Oslo", "BOLT-BOX", boxes), to: "Lima")
    == Amount("Lima", "P-17", 12 * boxes)
}

test "an item that a company lacks is told apart from an unknown name" {
  image = Image.open(sample())
  expect image.translate(Amount("Oslo", "NUT", 1), to: "Pune") is none
  expect image.translate(Amount("Oslo", "nut", 1), to: "Lima") fails :code("nut")
  expect image.translate(Amount("Lima", "NUT", 1), to: "Oslo") fails :code("NUT")
  expect image.translate(Amount("Oslo", "NUT", 1), to: "Kobe") fails :company("Kobe")
  expect image.translate(Amount("Kobe", "NUT", 1), to: "Oslo") fails :company("Kobe")
}

test "an unknown name is explained" {
  expect "{Unknown.company("Kobe")}" == "the crosswalk has no company called Kobe"
  expect "{Unknown.code("nut")}" == "the crosswalk has no code nut for that company"
}

test "an image may be empty" {
  image = Image.open(Builder().build())
  expect image.code_count() == 0
  expect image.translate(Amount("", "", 1), to: "") fails :company("")
}

test "a chain of forty ratios stays exact, far beyond 64 bits" {
  var builder = Builder()
  for n in 0..39 {
    builder.add(Amount("{n}", "x", 1000), Amount("{n + 1}", "x", 1009))
  }

  image = Image.open(builder.build())
  there = try image.translate(Amount("0", "x", 1), to: "39")
  expect there.quantity.numerator() == Integer.from_int(1009).pow(39)
  expect there.quantity.denominator() == Integer.from_int(1000).pow(39)
  expect image.translate(there, to: "0") == Amount("0", "x", 1)
}

test "an image that's cut short or has any bit flipped is refused" {
  original = each(sample(), saved_in_format_1.list())
  for size in 0..original.size { expect Image.open(original[..size]) fails _ }
  for bit in 0..original.size * 8 {
    var bytes = copy original
    bytes[bit / 8] ^= u8(1) << (bit % 8)
    match bit / 8 {
      0..=3 => expect Image.open(bytes) fails :not_an_image
      4 => expect Image.open(bytes) fails :unknown_version(_)
      else => expect Image.open(bytes) fails :wrong_checksum
    }
  }
}

// Saved images have this layout, so a change to it needs a new version.
test "the layout, worked by hand" {
  var builder = Builder()
  builder.add(Amount("B", "y", 3), Amount("A", "x", 2))

  // A lone code is all stem, and its entry is a zero. Both codes' hashes choose the second of two
  // slots, which has position 1 in one bit, a filter of both companies, and the hash's low bits.
  expect builder.build() == sealed(concat([
    ['X', 'W', 'L', 'K', 2, 2],
    [1, 'A', 1, 0, 0, 0, 0, 1, 1, 'x', 0],
    [u8(0); 8],
    [1, 'B', 1, 0, 0, 0, 0, 1, 1, 'y', 0],
    [u8(0); 8],
    [2, 1, 3, 1, 1, 1, 2, 1, 1],  // The pack sizes are 3/1 and 2/1.
    [2, 0, 0, 0, 3, 0b100_001],   // Code 0 links to 1, and code 1 has label 1 and links to 0.
    [u8(0); 15],
    [0, 0, 0, 0, 1],  // There are no skip links.
    [u8(0); 8],
    [u8(0); 8],
    [0b110_1, 0, 0, 0, 0, 0, 0, 0x84],
    [u8(0); 8],
    [0b110_1, 0, 0, 0, 0, 0, 0, 0x28],
  ]))
}

test "the layout of format 1, worked by hand" {
  var builder = plain_builder.Builder()
  builder.add(Amount("B", "y", 3), Amount("A", "x", 2))

  // A lone code is all prefix. Then come its key, a table of one zero, and its empty entry.
  after_prefix = concat([[u8(0); 8], [1, 0, 0, 0, 1], [u8(0); 16], [1, 0]])
  expect builder.build() == sealed(concat([
    ['X', 'W', 'L', 'K', 1, 2],
    [1, 'A', 1, 0, 0, 0, 1, 'x'],
    after_prefix,
    [1, 'B', 1, 0, 0, 0, 1, 'y'],
    after_prefix,
    [2, 1, 1, 1, 1, 1, 2, 1, 3],  // The pack sizes are 1/1 and 2/3.
    [0, 0, 0, 0, 1],              // There are no skip links.
    [u8(0); 8],
    [2, 0, 0, 0, 3, 0b100_001],  // Code 0 links to 1, and code 1 has label 1 and links to 0.
    [u8(0); 15],
  ]))
}

const companies: List<Text> = ["a", "b", "c", "d", "e", "f", "g", "h", "i", "j", "k", "l", "m", "n"]

// This has two long rings and a short one.
fn sample_with_skip_links() -> List<u8> {
  var builder = Builder()
  for n in 1..13 {
    builder.add(Amount("a", "x", 1), Amount(companies[n], "x", n))
    builder.add(Amount("n", "y", n), Amount(companies[n], "y", 2))
  }

  builder.add(Amount("b", "é", 1), Amount("h", "é", 1))
  builder.build()
}

// The package wrote this from the same statements, when format 1 was its only one.
const saved_in_format_1: [u8] = embed "format1/sample.xwlk"

fn samples_with_skip_links() -> List<List<u8>> {
  [sample_with_skip_links(), saved_in_format_1.list()]
}

test "an image of format 1 gives the same answers" {
  (first, current) = (Image.open(saved_in_format_1), Image.open(sample_with_skip_links()))
  expect first.code_count() == current.code_count()
  for to in companies {
    for start in [Amount("a", "x", 7), Amount("c", "y", 7), Amount("h", "é", 7)] {
      expect first.translate(start, to) == current.translate(start, to)
    }
  }
}

// Returns how many translations it tried.
fn expect_round_trips(image: Image) -> Int {
  var count = 0
  for company in companies {
    for code in ["x", "y", "é"] {
      start = Amount(company, code, 7)
      for to in companies {
        there = (image.translate(start, to) catch Unknown(_) { continue }) else continue
        expect image.translate(there, to: company) == start
        count += 1
      }
    }
  }

  count
}

test "an image that's changed and given a right checksum is refused, or still goes there and back" {
  original = samples_with_skip_links()[each(0, 1)]
  expect expect_round_trips(Image.open(original)) == 13 * 13 + 13 * 13 + 2 * 2

  var opened = 0
  for bit in 0..body_of(original).size * 8 {
    var body = copy body_of(original)
    body[bit / 8] ^= u8(1) << (bit % 8)
    forged = sealed(body)
    image = Image.open(forged) catch _ { continue }
    _ = expect_round_trips(image)
    opened += 1
  }

  expect opened > 0
}

test "a right checksum doesn't excuse missing or extra bytes" {
  original = samples_with_skip_links()[each(0, 1)]
  for size in "XWLK".size + 1..=original.size {
    if size != body_of(original).size {
      expect Image.open(sealed(original[..size])) fails :malformed(_)
    }
  }
}
