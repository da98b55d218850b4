// Restores bytes that this version of the package didn't write: those of an earlier one, and forged
// ones whose checksums are right.

import big { Integer }
import crosswalk { Amount, Builder, Fraction, Image, Statement }
import ./checksums { body_of, sealed }

// This stands for the builders that users have kept, so never save it again to make a test pass.
const saved_in_format_1: [u8] = embed "saved/builders/sample.1.xwlb"

// These have a repeat, an amount that equals itself, empty and long texts, and quantities on either
// side of 2^63.
fn sample_statements() -> List<Statement> {
  huge = Fraction.of_big(Integer.from_int(2).pow(63), Integer.from_int(3).pow(50))
  [
    (Amount("Oslo", "BOX", 2), Amount("Lima", "P-17", 24)),
    (Amount("", "", 7), Amount("", "", 7)),
    (Amount("Pune", "8841", 1), Amount("Lima", "P-17", 100)),
    (Amount { company: "Pune", code: "8841", quantity: Fraction(3, 25) }, Amount("Oslo", "BOX", 1)),
    (
      Amount("Oslo", "ロープ".repeat(20), Int.max_value()),
      Amount { company: "Lima", code: "ore", quantity: huge },
    ),
  ].map(((left, right)) => Statement { left, right })
}

// Kobe is the first company that this builder meets, and then loses its only code.
fn sample() -> Builder {
  var builder = Builder()
  builder.add(Amount("Kobe", "K-9", 1), Amount("Oslo", "BOX", 1))
  for given in sample_statements() { builder.add(given.left, given.right) }
  _ = builder.withdraw(Amount("Kobe", "K-9", 1), Amount("Oslo", "BOX", 1))
  builder
}

test "a builder that was saved in format 1 is restored" {
  restored = Builder.restore(saved_in_format_1)
  given = sample_statements()
  expect restored.list("Oslo", "BOX") == [given[0], given[2], given[3]]
  expect restored.list("", "") == [given[1]] and restored.list("Lima", "ore") == [given[4]]
  expect restored.build() == sample().build() and restored.save() == sample().save()
}

test "the format that's written today has a saved sample" {
  expect sample().save() == saved_in_format_1
}

fn refusal_of(bytes: [u8]) -> Text? {
  _ = Builder.restore(bytes) catch refusal { return "{refusal}" }
  none
}

// As it is, this says that 1 of A's x = 2 of B's y, and 1 of B's y = 1 of C's z.
data Forged {
  companies: List<u8> = [3, 1, 'A', 1, 'B', 1, 'C'],
  count: List<u8> = [2],
  first: List<u8> = [0, 1, 'x', 1, 1, 1, 1, 'y', 2, 1],
  left: List<u8> = [1, 1, 'y', 1, 1],
  right: List<u8> = [2, 1, 'z'],
  quantity: List<u8> = [1, 1],
}

fn Forged.refusal(self) -> Text? {
  refusal_of(sealed(concat(["XWLB", [1], @companies, @count, @first, @left, @right, @quantity])))
}

test "malformed bytes are refused for their own fault" {
  expect Forged {}.refusal() is none
  two_to_the_63 = List.filled(9, u8(0x80)) + [1]
  (forged, fault) = each(
    (Forged { companies: [3, 1, 'A', 1, 'B', 1, 'A'] }, "two companies have one name"),
    (Forged { companies: [3, 1, 'A', 1, 'B', 1, 0xff] }, "a name or a code isn't UTF-8"),
    (Forged { right: [2, 1, 0xff] }, "a name or a code isn't UTF-8"),
    (Forged { right: [3, 1, 'z'] }, "a statement's company isn't listed"),
    (Forged { quantity: [1, 0] }, "a quantity is out of range"),
    (Forged { quantity: two_to_the_63 + [1] }, "a quantity is out of range"),
    (Forged { quantity: [u8(1)] + two_to_the_63 }, "a quantity is out of range"),
    (Forged { quantity: [0, 0, 1, 1] }, "a quantity is out of range"),
    (Forged { quantity: [0, 1, 1, 1, 0] }, "a quantity is out of range"),
    (Forged { count: [1] }, "there's more after the last statement"),
    (Forged { count: [3] }, "a part runs past the end"),
    (Forged { count: [0xff, 0xff, 0xff, 0xff, 0xff, 0x7f] }, "a part runs past the end"),
    (
      Forged { right: [0, 1, 'x'], quantity: [1, 2] },
      "two statements are between the same two codes",
    ),
  )

  expect forged.refusal() == "the saved builder is malformed: {fault}"
}

test "bytes whose statements conflict are refused, with the rejection" {
  (forged, reason) = each(
    (Forged { right: [0, 1, 'w'] }, "A would have both x and w for one item"),
    (Forged { right: [0, 1, 'x'] }, "the ratio has to be 1 of B's y = 1/2 of A's x"),
  )

  expect forged.refusal()
    == "a statement in the saved builder is rejected: {reason}, since 1 of A's x = 2 of B's y"
}

test "the other refusals are explained too" {
  expect refusal_of("") == "this isn't a saved crosswalk builder"
  expect refusal_of(sealed(concat(["XWLB", [2, 0, 0]])))
    == "the saved builder has format 2, which this package can't read"
  expect refusal_of(saved_in_format_1[..20]) == "the saved builder has been changed or cut short"
}

test "a cut is refused even if its checksum happens to be right" {
  for size in 0..body_of(saved_in_format_1).size {
    expect Builder.restore(sealed(saved_in_format_1[..size])) fails _
  }
}

// Restores any bytes, with their checksum put right. A builder that comes of them has to work.
fn expect_no_crash(body: [u8]) {
  var builder = Builder.restore(sealed(body)) catch _ { return }
  expect Image.open(builder.build()).code_count() == builder.code_count()
  expect Builder.restore(builder.save()).save() == builder.save()
  for given in builder.list("Oslo", "BOX") catch _ { return } {
    expect builder.withdraw(given.left, given.right).statement == given
  }
}

test "no change to one byte crashes a restore" {
  var body = copy body_of(saved_in_format_1)
  at = each(0..body.size)
  for byte in [0, 1, 2, 3, 4, 0x7f, 0x80, 0xff, body[at] ^ 1] {
    body[at] = byte
    expect_no_crash(body)
  }
}

test "no changes crash a restore" (changes: List<(u16, u8, List<u8>)>) {
  var body = copy body_of(saved_in_format_1)
  for (place, removed, inserted) in changes {
    at = place % (body.size + 1)
    body = body[..at] + inserted + body[min(at + removed % 4, body.size)..]
    expect_no_crash(body)
  }
}
