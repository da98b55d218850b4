// Compares the package with a plain version of the spec, which keeps a list of the accepted
// statements and searches it afresh for every question. It does its own arithmetic.

import big { Integer }
import crosswalk { Amount, Builder, Fraction, Image, Rejection, Statement }
import random

// An amount whose quantity is never reduced.
data Goods { company: Text, code: Text, top: Integer, bottom: Integer }

fn goods(amount: Amount) -> Goods {
  Amount { company, code, quantity } = amount
  Goods { company, code, top: quantity.numerator(), bottom: quantity.denominator() }
}

fn Goods.has_code_of(self, amount: Amount) -> Bool {
  @company == amount.company and @code == amount.code
}

fn Goods.equals(self, amount: Amount) -> Bool {
  other = goods(amount)
  @has_code_of(amount) and @top.mul(other.bottom) == other.top.mul(@bottom)
}

// Restates goods by one statement, if it names their code.
fn Goods.across(self, statement: Statement) -> Goods? {
  is_left = @has_code_of(statement.left)
  if not is_left and not @has_code_of(statement.right) { return none }
  near = goods(if is_left { statement.left } else { statement.right })
  far = goods(if is_left { statement.right } else { statement.left })
  Goods {
    ..far,
    top: @top.mul(far.top).mul(near.bottom),
    bottom: @bottom.mul(far.bottom).mul(near.top),
  }
}

// Returns an amount in the terms of each code that the statements link it to.
fn equivalents(statements: [Statement], amount: Amount) -> List<Goods> {
  var found: List<Goods> = [goods(amount)], done = 0
  while done < found.size {
    for statement in statements {
      other = found[done].across(statement) else continue
      if not found.any(seen => seen.company == other.company and seen.code == other.code) {
        found.push(other)
      }
    }

    done += 1
  }

  found
}

fn is_sound(accepted: [Statement], statement: Statement) -> Bool {
  Statement { left, right } = statement
  if goods(left).top.sign() <= 0 or goods(right).top.sign() <= 0 { return false }
  item = equivalents(accepted + [statement], left)
  Set.of(item.map(each => each.company)).size == item.size
    and equivalents(accepted, left).all(each => not each.has_code_of(right) or each.equals(right))
}

// Carries an amount along a chain, which has to be unbroken and to quote accepted statements.
fn follow(accepted: [Statement], chain: [Statement], start: Amount) -> Goods {
  var here = goods(start)
  for index, statement in chain {
    expect accepted.has(statement) and not chain[..index].has(statement)
    here = here.across(statement) else panic("the chain is broken")
  }

  here
}

fn expect_justified(accepted: [Statement], statement: Statement, rejection: Rejection) {
  Statement { left, right } = statement
  match rejection {
    :not_positive => expect goods(left).top.sign() <= 0 or goods(right).top.sign() <= 0
    :two_codes(conflict) => {
      expect conflict.first_code != conflict.second_code
      first = Amount(conflict.company, conflict.first_code, 1)
      second = Amount(conflict.company, conflict.second_code, 1)
      expect follow(accepted, conflict.before, first).has_code_of(left)
      expect follow(accepted, conflict.after, right).has_code_of(second)
    }
    :wrong_ratio(conflict) => {
      end = follow(accepted, conflict.chain, left)
      expect end.has_code_of(right) and not end.equals(right)
      expect conflict.implied.left == left and end.equals(conflict.implied.right)
    }
    :full => panic("no test has that many codes")
  }
}

fn expect_translations(image: Image, accepted: [Statement], companies: Set<Text>, start: Amount) {
  item = equivalents(accepted, start)
  for company in companies {
    expected = item.first_where(each => each.company == company)
    there = image.translate(start, to: company)
    expect (there is none) == (expected is none)
    if there is some(amount) and expected is some(same_goods) {
      expect same_goods.equals(amount)
      expect image.translate(amount, to: start.company) == start
    }
  }
}

fn expect_like_model(statements: [Statement], quantity: Fraction) {
  var builder = Builder(), accepted = List<Statement>()
  for statement in statements {
    builder.add(statement.left, statement.right) catch rejection {
      expect not is_sound(accepted, statement)
      expect_justified(accepted, statement, rejection)
      continue
    }

    expect is_sound(accepted, statement)
    accepted.push(statement)
  }

  image = Image.open(builder.build())
  amounts = accepted.flat_map(statement => [statement.left, statement.right])
  codes = Set.of(amounts.map(amount => (amount.company, amount.code)))
  companies = Set.of(amounts.map(amount => amount.company))
  expect image.code_count() == codes.size
  for (company, code) in codes {
    expect_translations(image, accepted, companies, Amount { company, code, quantity })
  }

  // The image has no trace of the rejected statements, or of how the others were put.
  var backward = Builder()
  for statement in reverse accepted { backward.add(statement.right, statement.left) }
  expect backward.build() == builder.build()
}

type Few = Int where 0 <= it <= 3

fn few(company: Int, code: Int, quantity: Int) -> Amount { Amount("{company}", "{code}", quantity) }

test "any statements about a few codes" (drawn: List<[Few; 6]>, quantity: Int) {
  statements =
    drawn.map(n => Statement { left: few(n[0], n[1], n[2]), right: few(n[3], n[4], n[5]) })
  expect_like_model(statements, Fraction(quantity, 6))
}

test "any names and quantities" (drawn: List<(Text, Text, Int)>) {
  amounts = drawn.map(((company, code, quantity)) => Amount(company, code, quantity))
  var statements = List<Statement>()
  for n in 1..amounts.size {
    statements.push(Statement { left: amounts[n / 2], right: amounts[n] })
  }

  expect_like_model(statements, Fraction(1))
}

// Generated statements conflict too often for groups to grow, so most of these are true.
test "large groups among forty companies, with some mistakes" {
  var rng = random.new(each(0..6))
  pack_sizes = List.filled_by(3, _ => List.filled_by(40, _ => rng.between(1, 1000)))
  statements = List.filled_by(170, _ => {
    (item, a, b) = (rng.below(3), rng.below(40), rng.below(40))
    code = if rng.chance(0.04) { rng.below(3) } else { item }
    error = Int(rng.chance(0.05))
    Statement {
      left: few(a, item, pack_sizes[item][b]),
      right: few(b, code, pack_sizes[item][a] + error),
    }
  })

  expect_like_model(statements, Fraction(7, 3))
}
