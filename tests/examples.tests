// Helps to write worked examples, in which a statement is a line such as
// "1 Oslo:BOX = 12 Lima:P-17", and an amount is one side of that.

import crosswalk { Amount, Builder, Fraction, Image, Rejection, Statement, Withdrawal }

// Most examples are about bolts, which Lima sells singly, Oslo by the box and Pune by the carton.
// Any two of these statements imply the third.
pub const box_of_12 = "1 Oslo:BOX = 12 Lima:P-17"
pub const carton_of_100 = "1 Pune:8841 = 100 Lima:P-17"
pub const boxes_to_cartons = "25 Oslo:BOX = 3 Pune:8841"

// The first two read like this once Lima's bolts are Q-17.
pub const box_of_12_as_q17 = "1 Oslo:BOX = 12 Lima:Q-17"
pub const carton_of_100_as_q17 = "1 Pune:8841 = 100 Lima:Q-17"

// This uses Q-17 for other goods.
pub const paint_as_q17 = "1 Kobe:PAINT = 3 Lima:Q-17"

pub fn parse(line: Str) -> Statement {
  (left, right) = line.cut_text(" = ")
  Statement { left: parse_amount(left), right: parse_amount(right else panic("no right side")) }
}

pub fn parse_all(lines: [Str]) -> List<Statement> { lines.map(line => parse(line)) }

fn parse_amount(text: Str) -> Amount {
  [quantity, name] = text.words().list() else panic("bad amount")
  (top, bottom) = quantity.cut('/')
  (company, code) = name.cut(':')
  Amount {
    company,
    code: code else panic("no code"),
    quantity: Fraction(parse_number(top), parse_number(bottom else "1")),
  }
}

fn parse_number(text: Str) -> Int { text.to_int() else panic("bad number") }

// Returns a new builder, which has to accept each of these in turn.
pub fn accepting(lines: [Str]) -> Builder {
  var builder = Builder()
  for line in lines { expect offer(edit builder, line) is none }
  builder
}

pub fn offer(edit builder: Builder, line: Str) -> Rejection? {
  given = parse(line)
  builder.add(given.left, given.right) catch rejection { return rejection }
  none
}

pub fn withdraw(edit builder: Builder, line: Str) -> Withdrawal {
  given = parse(line)
  builder.withdraw(given.left, given.right)
}

pub fn translate(image: [u8], amount: Str, to: Str) -> Text? {
  theirs = try Image.open(image).translate(parse_amount(amount), to)
  "{theirs.quantity} {theirs.company}:{theirs.code}"
}
