// Examples of saving, renaming and joining, as the owner gave them.

import crosswalk {
  Amount, Builder, CodeInUse, Fraction, Image, NotStanding, Rejection, Statement, TwoCodes, Unknown,
  Withdrawal,
}

fn box(quantity: Int) -> Amount { Amount("Oslo", "BOX", quantity) }
fn piece(quantity: Int) -> Amount { Amount("Lima", "P-17", quantity) }
fn carton(quantity: Int) -> Amount { Amount("Pune", "8841", quantity) }
fn bag(quantity: Int) -> Amount { Amount("Kobe", "K-9", quantity) }

fn part_of(amount: Amount, parts: Int) -> Amount {
  Amount { ..amount, quantity: amount.quantity.scaled(Fraction(1), Fraction(parts)) }
}

fn equal(left: Amount, right: Amount) -> Statement { Statement { left, right } }

fn a() -> Statement { equal(box(1), piece(12)) }
fn b() -> Statement { equal(carton(1), piece(100)) }
fn c() -> Statement { equal(box(25), carton(3)) }

fn accepting(statements: [Statement]) -> Builder {
  var builder = Builder()
  for statement in statements { expect offer(edit builder, statement) is none }
  builder
}

fn offer(edit builder: Builder, statement: Statement) -> Rejection? {
  builder.add(statement.left, statement.right) catch rejection { return rejection }
  none
}

fn take_out(edit builder: Builder, statement: Statement) -> Statement {
  builder.withdraw(statement.left, statement.right).statement
}

fn translate(builder: Builder, amount: Amount, to: Str) -> Amount? {
  Image.open(builder.build()).translate(amount, to)
}

test "a restored builder goes on from where the saved one was, and leaves that alone" {
  first = accepting([a(), b(), c()])
  var restored = Builder.restore(first.save())
  expect take_out(edit restored, b()) == b()
  expect translate(restored, carton(1), to: "Lima") == piece(100)
  expect offer(edit restored, b()) is none
  expect restored.list("Lima", "P-17") == [a(), c(), b()]
  expect Builder.restore(restored.save()).list("Lima", "P-17") == [a(), c(), b()]
  expect first.list("Lima", "P-17") == [a(), b(), c()]
}

test "saved bytes that are cut or altered are refused, and aren't an image" {
  builder = accepting([a(), b()])
  saved = builder.save()
  for size in 0..saved.size { expect Builder.restore(saved[..size]) fails _ }
  for bit in 0..saved.size * 8 {
    var bytes = copy saved
    bytes[bit / 8] ^= u8(1) << (bit % 8)
    match bit / 8 {
      0..=3 => expect Builder.restore(bytes) fails :not_a_saved_builder
      4 => expect Builder.restore(bytes) fails :unknown_version(_)
      else => expect Builder.restore(bytes) fails :wrong_checksum
    }
  }

  for extra in 0..256 {
    expect Builder.restore(saved + [u8(extra)]) fails :wrong_checksum
  }

  expect Builder.restore(builder.build()) fails :not_a_saved_builder
  expect Image.open(saved) fails :not_an_image
}

test "an empty builder is saved and restored" {
  var restored = Builder.restore(Builder().save())
  expect restored.code_count() == 0
  expect offer(edit restored, a()) is none
}

test "a restored builder names the same company, even one that had no codes when it was saved" {
  kobe_first = equal(bag(1), box(1))
  var first = accepting([kobe_first, a()])
  _ = take_out(edit first, kobe_first)
  var builder = each(copy first, Builder.restore(first.save()))
  expect builder.list("Kobe", "K-9") fails :company("Kobe")
  expect builder.build() == accepting([a()]).build()

  other_bag = Amount("Kobe", "K-10", 1)
  for statement in [
    kobe_first,
    equal(other_bag, Amount("Lima", "P-18", 1)),
    equal(other_bag, carton(1)),
  ] {
    expect offer(edit builder, statement) is none
  }

  expect offer(edit builder, c()) is some(:two_codes(conflict)) and conflict.company == "Kobe"
}

fn new_piece(quantity: Int) -> Amount { Amount("Lima", "Q-17", quantity) }

fn a2() -> Statement { equal(box(1), new_piece(12)) }
fn b2() -> Statement { equal(carton(1), new_piece(100)) }

fn rename(edit builder: Builder) { builder.rename("Lima", "P-17", "Q-17") }
fn join(edit builder: Builder) { builder.join("Lima", "P-17", "Q-17") }

test "renamed statements keep their ages, the old code is unknown, and an earlier image has it" {
  var builder = accepting([a(), b(), c()])
  earlier = builder.build()
  rename(edit builder)
  expect builder.list("Oslo", "BOX") == [a2(), b2(), c()] and builder.code_count() == 3
  expect translate(builder, box(5), to: "Lima") == new_piece(60)
  expect builder.list("Lima", "P-17") fails :code("P-17")
  expect translate(builder, piece(1), to: "Oslo") fails :code("P-17")
  expect Image.open(earlier).translate(box(5), to: "Lima") == piece(60)
}

test "chains and withdrawals go by the statements as they now read" {
  var builder = accepting([a(), b()])
  rename(edit builder)
  expect offer(edit builder, equal(box(1), carton(1))) is some(:wrong_ratio(conflict))
    and conflict.chain == [a2(), b2()]
  expect take_out(edit builder, a()) fails NotStanding {}
  expect take_out(edit builder, a2()) == a2()
}

test "a rename frees the old code, and leaves another company's with the same text alone" {
  (kobe, pune) = (Amount("Kobe", "P-17", 1), Amount("Pune", "77", 2))
  var builder = accepting([a(), equal(kobe, pune)])
  rename(edit builder)
  expect translate(builder, pune, to: "Kobe") == kobe
  expect offer(edit builder, equal(piece(1), Amount("Pune", "77", 3))) is none
  expect translate(builder, piece(1), to: "Kobe") == part_of(Amount("Kobe", "P-17", 3), 2)
  expect translate(builder, new_piece(1), to: "Kobe") is none
}

test "a code with the same text is left alone even in the same item" {
  kobe = Amount("Kobe", "P-17", 1)
  var builder = accepting([equal(kobe, piece(2))])
  rename(edit builder)
  expect builder.list("Kobe", "P-17") == [equal(kobe, new_piece(2))]
}

test "a join makes two items one" {
  d = equal(bag(1), new_piece(6))
  var builder = accepting([a(), d, b()])
  join(edit builder)
  expect translate(builder, box(1), to: "Kobe") == bag(2)
  expect builder.list("Kobe", "K-9") == [a2(), d, b2()] and builder.code_count() == 4
}

test "if two statements come to be between the same codes, only the older stays" {
  var builder = accepting([equal(piece(2), piece(2)), a(), equal(new_piece(1), new_piece(1))])
  join(edit builder)
  kept = [equal(new_piece(2), new_piece(2)), a2()]
  expect builder.list("Oslo", "BOX") == kept
  expect builder.save() == accepting(kept).save()
}

test "the place of a statement that a join drops goes to no other" {
  (older, newer) = (equal(new_piece(1), new_piece(1)), equal(piece(2), piece(2)))
  other = equal(bag(1), Amount("Pune", "77", 2))
  var builder = accepting([older, newer, other, a()])
  join(edit builder)
  expect offer(edit builder, b2()) is none
  expect builder.save() == accepting([older, other, a2(), b2()]).save()
}

test "a rename to the same code, or of an unknown one, changes nothing" {
  var builder = accepting([a()])
  saved = builder.save()
  builder.rename("Lima", "P-17", "P-17")
  expect builder.save() == saved
  expect builder.rename("Kobe", "K-9", "K-10") fails Unknown.company("Kobe")
  expect builder.save() == saved
  expect builder.rename("Lima", "P-18", each("P-17", "P-18")) fails Unknown.code("P-18")
  expect builder.save() == saved
}

test "a join that would give another company two codes is rejected, and changes nothing" {
  (d, e) = (equal(bag(1), new_piece(6)), equal(Amount("Oslo", "CRATE", 1), bag(4)))
  var builder = accepting([a(), d, e])
  saved = builder.save()
  expect join(edit builder) fails Rejection.two_codes(conflict)
    and conflict == TwoCodes {
      company: "Oslo",
      first_code: "BOX",
      second_code: "CRATE",
      before: [a()],
      after: [d, e],
    }

  expect builder.save() == saved
  _ = take_out(edit builder, e)
  join(edit builder)
  expect builder.list("Oslo", "BOX") == [a2(), d]
}

test "a rename is saved and restored, and renaming back gives the first image" {
  var builder = accepting([a(), b(), c()])
  first = builder.build()
  rename(edit builder)
  var restored = Builder.restore(builder.save())
  expect restored.list("Lima", "Q-17") == [a2(), b2(), c()]
  restored.rename("Lima", "Q-17", "P-17")
  expect restored.list("Lima", "P-17") == [a(), b(), c()] and restored.build() == first
}

fn paint(quantity: Int) -> Amount { Amount("Kobe", "PAINT", quantity) }

// These are about other goods than P-17.
fn paint_as_q() -> Statement { equal(paint(1), new_piece(3)) }
fn crate_as_q() -> Statement { equal(Amount("Oslo", "CRATE", 1), new_piece(6)) }

test "a join needs its company, its dropped code and its kept code, in that order" {
  var builder = accepting([a(), paint_as_q(), b()])
  saved = builder.save()
  for (company, dropped, kept, expected) in [
    ("Graz", "P-18", "Q-18", Unknown.company("Graz")),
    ("Lima", "P-18", "Q-18", Unknown.code("P-18")),
    ("Lima", "P-18", "P-18", Unknown.code("P-18")),
    ("Lima", "P-17", "Q-18", Unknown.code("Q-18")),
  ] {
    expect builder.join(company, dropped, kept) fails Unknown(unknown) and unknown == expected
    expect builder.save() == saved
  }

  builder.join("Lima", "P-17", "P-17")
  expect builder.save() == saved

  join(edit builder)
  expect translate(builder, box(1), to: "Kobe") == paint(4)
  expect builder.list("Oslo", "BOX") == [a2(), paint_as_q(), b2()] and builder.code_count() == 4
}

test "goods that another company also has twice aren't joined" {
  var builder = accepting([a(), crate_as_q()])
  saved = builder.save()
  expect rename(edit builder) fails CodeInUse { code: "Q-17" }
  expect builder.save() == saved
  expect join(edit builder) fails Rejection.two_codes(conflict)
    and conflict == TwoCodes {
      company: "Oslo",
      first_code: "BOX",
      second_code: "CRATE",
      before: [a()],
      after: [crate_as_q()],
    }

  expect builder.save() == saved
}

test "a rename to a code that's in use fails, until that code is free" {
  var builder = accepting([a(), paint_as_q()])
  saved = builder.save()
  expect rename(edit builder) fails CodeInUse { code: "Q-17" }
  expect builder.save() == saved and translate(builder, box(1), to: "Kobe") is none
  expect builder.rename("Lima", "P-18", "Q-17") fails Unknown.code("P-18")
  expect builder.save() == saved and translate(builder, box(1), to: "Kobe") is none
  builder.rename("Lima", "P-17", "P-17")
  expect builder.save() == saved and translate(builder, box(1), to: "Kobe") is none

  _ = take_out(edit builder, paint_as_q())
  rename(edit builder)
  expect builder.list("Oslo", "BOX") == [a2()]
  expect "{CodeInUse { code: "Q-17" }}" == "that company already uses the code Q-17"
}

test "two codes trade places by way of a third" {
  var builder = accepting([a(), paint_as_q()])
  builder.rename("Lima", "P-17", "T")
  builder.rename("Lima", "Q-17", "P-17")
  builder.rename("Lima", "T", "Q-17")
  expect translate(builder, box(1), to: "Lima") == new_piece(12)
  expect translate(builder, box(1), to: "Kobe") is none
  expect translate(builder, paint(1), to: "Lima") == piece(3)
}
