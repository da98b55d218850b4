// What the saved images hold. Each item is a list of amounts that are all the same goods.
//
// The images stand for those that users have kept, so never change a sample or save one again. To
// cover something new, add a sample. When there's a new format, run save.stet to add its images.

import crosswalk { Amount, Builder, Fraction }

pub type Sample = codes | rings | ratios

pub fn Sample.items(self) -> List<List<Amount>> {
  match self {
    :codes => List.filled_by(301, n => item_with_odd_codes(n))
    :rings => (List.filled_by(40, n => n + 1) + [65, 66, 130]).map(size => ring_of(size))
    :ratios => List.filled_by(6, n => item_with_huge_ratios(n))
  }
}

pub fn Sample.build(self) -> List<u8> {
  var builder = Builder()
  for item in @items() {
    for amount in item { builder.add(item[0], amount) }
  }

  builder.build()
}

// Between them, these have a code of every size up to 300 bytes, more codes with one hash than an
// index has room for, several stems, and more pack sizes than a byte can number.
fn item_with_odd_codes(n: Int) -> List<Amount> {
  letters = "abcdefghijklmnopqrstuvw".repeat(14)
  shelf = ["BOLTS AND NUTS, ZINC PLATED/", "CÂBLE AU MÈTRE, GAINÉ/", "ロープとワイヤー/"][n % 3]
  [
    Amount("Every size", letters[..n], 1),
    Amount("One hash", letters[..128] + n.zero_pad(3) + letters[5..133], n + 1),
    Amount("", "{shelf}{n}", 12),
  ]
}

// Among 130 companies, short rings have to share the bits of their filters, and long ones have skip
// links at four different spacings.
fn ring_of(size: Int) -> List<Amount> {
  stride = [1, 3, 7][size % 3]
  List.filled_by(size, n => Amount("{(11 * size + stride * n) % 130}", "{size}", 1 + n % 4))
}

// The pack sizes of the first few fit in 64 bits, and the rest don't.
fn item_with_huge_ratios(n: Int) -> List<Amount> {
  pound = Fraction(45_359_237, 100_000_000)
  var quantity = Fraction(1)
  List.filled_by(n + 1, company => {
    quantity = quantity.scaled(pound, Fraction(1))
    Amount { company: "Company {company}", code: "ore {n}", quantity }
  })
}
