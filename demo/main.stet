// A program that uses the package. Four subsidiaries sell the same bolts, in different packs.

import crosswalk { Amount, Builder, Image }

fn state(edit builder: Builder, left: Amount, right: Amount) {
  builder.add(left, right) catch rejection {
    Console.print("Rejected {left} = {right}:\n  {rejection}")
  }
}

fn show(image: Image, amount: Amount, to: Str) {
  match image.translate(amount, to) {
    some(theirs) => Console.print("{amount} is {theirs}")
    none => Console.print("{to} has no code for {amount.company}'s {amount.code}")
  }
}

fn main() {
  var builder = Builder()
  state(edit builder, Amount("Oslo", "BOLT-BOX", 1), Amount("Lima", "P-17", 12))
  state(edit builder, Amount("Pune", "8841", 1), Amount("Lima", "P-17", 100))
  state(edit builder, Amount("Kobe", "B/6", 4), Amount("Pune", "8841", 1))
  state(edit builder, Amount("Oslo", "NUT", 1), Amount("Lima", "P-02", 1))

  // The first of these contradicts a ratio, and the second would give Lima two codes for bolts.
  state(edit builder, Amount("Pune", "8841", 1), Amount("Oslo", "BOLT-BOX", 8))
  state(edit builder, Amount("Kobe", "B/6", 1), Amount("Lima", "P-99", 25))

  // These bytes can be saved, and opened by any other program.
  bytes = builder.build()
  image = Image.open(bytes)

  order = Amount("Oslo", "BOLT-BOX", 5)
  for to in ["Lima", "Pune", "Kobe"] { show(image, order, to) }
  if image.translate(order, to: "Kobe") is some(in_kobe) { show(image, in_kobe, "Oslo") }
  show(image, Amount("Oslo", "NUT", 40), "Kobe")

  // So can these, from which another program can go on.
  correct(builder.save())
}

// It turns out that a carton holds 96 pieces, so the ratio that was rejected is the right one.
fn correct(saved: [u8]) {
  var builder = Builder.restore(saved)
  withdrawal = builder.withdraw(Amount("Lima", "P-17", 100), Amount("Pune", "8841", 1))
  Console.print("Withdrew {withdrawal.statement}")
  for statement in withdrawal.chain { Console.print("  but it's still implied by {statement}") }
  state(edit builder, Amount("Pune", "8841", 1), Amount("Oslo", "BOLT-BOX", 8))

  // Meanwhile, Kobe has renumbered its goods.
  builder.rename("Kobe", "B/6", "K-206")
  for statement in builder.list("Lima", "P-17") { Console.print("  {statement}") }
  show(Image.open(builder.build()), Amount("Pune", "8841", 1), "Lima")
}
