import ./builder { Builder }

fn sample() -> List<u8> {
  var builder = Builder()
  builder.add(Amount("Oslo", "BOLT-BOX", 1), Amount("Lima", "P-17", 12))
  builder.add(Amount("Pune", "8841", 1), Amount("Lima", "P-17", 100))
  builder.add(Amount("Oslo", "NUT", 1), Amount("Lima", "P-02", 1))
  builder.build()
}

test "a code is translated between companies that no one statement links" {
  image = Image.open(sample())
  cartons = Amount { company: "Pune", code: "8841", quantity: Fraction(3, 5) }
  expect image.code_count() == 5
  expect image.translate(Amount("Oslo", "BOLT-BOX", 5), to: "Pune") == cartons
  expect image.translate(cartons, to: "Oslo") == Amount("Oslo", "BOLT-BOX", 5)
  expect image.translate(cartons, to: "Pune") == cartons
}

test "a quantity may be zero or negative" {
  boxes = each(0, -2)
  expect Image.open(sample()).translate(Amount("Oslo", "BOLT-BOX", boxes), to: "Lima")
    == Amount("Lima", "P-17", 12 * boxes)
}

test "an item that a company lacks is told apart from an unknown name" {
  image = Image.open(sample())
  expect image.translate(Amount("Oslo", "NUT", 1), to: "Pune") is none
  expect image.translate(Amount("Oslo", "nut", 1), to: "Lima") fails :code("nut")
  expect image.translate(Amount("Lima", "NUT", 1), to: "Oslo") fails :code("NUT")
  expect image.translate(Amount("Oslo", "NUT", 1), to: "Kobe") fails :company("Kobe")
  expect image.translate(Amount("Kobe", "NUT", 1), to: "Oslo") fails :company("Kobe")
}

test "an image may be empty" {
  image = Image.open(Builder().build())
  expect image.code_count() == 0
  expect image.translate(Amount("", "", 1), to: "") fails :company("")
}

test "a chain of forty ratios stays exact, far beyond 64 bits" {
  var builder = Builder()
  for n in 0..39 {
    builder.add(Amount("{n}", "x", 1000), Amount("{n + 1}", "x", 1009))
  }

  image = Image.open(builder.build())
  there = try image.translate(Amount("0", "x", 1), to: "39")
  expect there.quantity.numerator() == Integer.from_int(1009).pow(39)
  expect there.quantity.denominator() == Integer.from_int(1000).pow(39)
  expect image.translate(there, to: "0") == Amount("0", "x", 1)
}

test "an image that's cut short or has any bit flipped is refused" {
  original = sample()
  for size in 0..original.size { expect Image.open(original[..size]) fails _ }
  for bit in 0..original.size * 8 {
    var bytes = copy original
    bytes[bit / 8] ^= u8(1) << (bit % 8)
    match bit / 8 {
      0..=3 => expect Image.open(bytes) fails :not_an_image
      4 => expect Image.open(bytes) fails :unknown_version(_)
      else => expect Image.open(bytes) fails :wrong_checksum
    }
  }
}
