// Compares the package with its plain first version, which has to give the very same rejections,
// chains and translations.

import crosswalk { Amount, Builder, Fraction, Image, Rejection, Statement, Unknown }
import random { Rng }
import ./plain_builder

type Answer = found(Amount) | unsold | unknown(Unknown)

fn ask(image: Image, amount: Amount, to: Str) -> Answer {
  found = image.translate(amount, to) catch unknown { return :unknown(unknown) }
  :found(found else return :unsold)
}

fn verdict(add: fn() fails Rejection) -> Rejection? {
  add() catch rejection { return rejection }
  none
}

fn expect_same(statements: [Statement]) {
  var builder = Builder(), plain = plain_builder.Builder(), accepted = List<Statement>()
  for Statement { left, right } in statements {
    rejection = verdict(() => builder.add(left, right))
    expect rejection == verdict(() => plain.add(left, right))
    expect builder.code_count() == plain.code_count()
    if rejection is none { accepted.push(Statement { left, right }) }
  }

  // The pack sizes in an image mustn't depend on which code the builder happened to measure by.
  var backward = Builder()
  for statement in reverse accepted { backward.add(statement.right, statement.left) }
  expect backward.build() == builder.build()

  image = Image.open(builder.build())
  plain_image = Image.open(plain.build())
  expect image.code_count() == plain_image.code_count()

  // Rejected statements are included, since they may name what's unknown.
  amounts = statements.flat_map(statement => [statement.left, statement.right])
  for index, amount in amounts {
    for turn in 0..6 {
      to = amounts[(index + turn * turn * turn) % amounts.size].company
      expect ask(image, amount, to) == ask(plain_image, amount, to)
    }
  }
}

type Few = Int where 0 <= it <= 4

fn few(company: Int, code: Int, quantity: Int) -> Amount { Amount("{company}", "{code}", quantity) }

test "any statements about a few codes" (drawn: List<[Few; 6]>) {
  expect_same(drawn.map(n => Statement {
    left: few(n[0], n[1], n[2]),
    right: few(n[3], n[4], n[5]),
  }))
}

test "any names and quantities" (drawn: List<(Text, Text, Int)>) {
  amounts = drawn.map(((company, code, quantity)) => Amount(company, code, quantity))
  var statements = List<Statement>()
  for n in 1..amounts.size {
    statements.push(Statement { left: amounts[n / 2], right: amounts[n] })
  }

  expect_same(statements)
}

// Pack sizes that are ordinary, that are weights, that are near 32 and 64 bits, and that are
// beyond.
fn draw_pack_size(edit rng: Rng, style: Int) -> Fraction {
  match style % 5 {
    0 => Fraction(1 + rng.below(144))
    1 => Fraction([1_600_000_000, 725_747_792, 45_359_237][rng.below(3)], 1 + rng.below(3))
    2 => Fraction((1 << 32) - 2 + rng.below(4), (1 << 15) - 2 + rng.below(4))
    3 => Fraction(Int.max_value() - rng.below(3), 1 + rng.below(2))
    else => Fraction(1 + rng.below(1 << 62)).scaled(Fraction(1 << 40), Fraction(1 + rng.below(999)))
  }
}

fn code_of(item: Int, company: Int) -> Text {
  match company % 4 {
    0 => "{item}"
    1 => "{["BOLTS AND NUTS/", "BOLTS AND NAILS/", "é"][item % 3]}{item * 7919}"
    2 => "è".repeat(item % 30) + "\0".repeat(item / 30)
    else => "{item * 104_729 % 1000}-a long name that is the same for every item-{item}"
  }
}

// Most of these statements are true, so that groups grow large.
fn draw_statements(edit rng: Rng, company_count: Int, item_count: Int) -> List<Statement> {
  first_style = rng.below(5)
  sizes = List.filled_by(item_count, item => {
    List.filled_by(company_count, _ => draw_pack_size(edit rng, first_style + item))
  })

  List.filled_by(rng.below(company_count * item_count * 3 / 2), _ => {
    (item, a, b) = (rng.below(item_count), rng.below(company_count), rng.below(company_count))
    other_item = if rng.chance(0.04) { rng.below(item_count) } else { item }
    error = Fraction(1 + Int(rng.chance(0.04)))
    unit = if rng.chance(0.5) { sizes[item][b] } else { Fraction(1) }
    Statement {
      left: Amount {
        company: "Company {a}",
        code: code_of(item, a),
        quantity: sizes[item][b].scaled(error, unit),
      },
      right: Amount {
        company: "Company {b}",
        code: code_of(other_item, b),
        quantity: sizes[item][a].scaled(Fraction(1), unit),
      },
    }
  })
}

test "mostly true statements, among few or many companies" (seed: Int) {
  var rng = random.new(seed)
  (company_count, item_count) = [(3, 100), (40, 8), (70, 5), (200, 2)][rng.below(4)]
  expect_same(draw_statements(edit rng, company_count, item_count))
}

// The builder stops searching an item once it has over 256 codes, and files them instead.
test "items that grow large, by one code or by a link to another item" {
  (first, second) = (each(2, 128, 255, 256, 257), each(1, 129, 257))
  total = first + second

  // This puts the companies that the builder met first in one item, or else in both.
  stride = each(1, 97)
  members = List.filled_by(total, n => few(n * stride % total, 0, 1))
  var statements = List.filled_by(total, n => Statement { left: few(n, 1, 1), right: few(n, 1, 1) })
  for n, right in members {
    statements.push(Statement { left: members[if n < first { 0 } else { first }], right })
  }

  statements.push(Statement { left: members[0], right: members[first] })

  // Each company then tries a second code that the builder knows, and one that it doesn't.
  for n in 0..2 * total {
    statements.push(Statement { left: few(n / 2, 1 + n % 2, 1), right: members[n / 2] })
  }

  expect_same(statements)
}

test "more items than are built in one batch" {
  statements = List.filled_by(9000, n => {
    (item, company) = (n % 4500, n / 4500)
    Statement { left: few(company, item, 1 + n % 300), right: few(company + 1, item, 1 + n % 7) }
  })

  expect_same(statements)
}
