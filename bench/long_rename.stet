// Times a builder's first rename to a code of 32 bytes, among 48,000 codes and among 4.8 million.
// It fails if an answer is wrong, or if the size makes much difference.

import crosswalk { Amount, Builder, Image }

const company_count = 12
const new_code = "A-CODE-THAT-HAS-THIRTY-TWO-BYTES"

// One short call can be held up by anything, so a slow one is tried again in a new builder.
const tries = 3

fn amount_of(item: Int, company: Int, quantity: Int) -> Amount {
  Amount("C{company}", item.zero_pad(20), quantity)
}

fn time_first_rename(item_count: Int) -> Duration {
  var builder = Builder()
  for item in 0..item_count {
    for company in 1..company_count {
      builder.add(amount_of(item, 0, company), amount_of(item, company, 1))
    }
  }

  last = item_count - 1
  Amount { company, code, .. } = amount_of(last, 5, 1)
  started = Clock.monotonic()
  builder.rename(company, code, new_code)
  spent = Clock.monotonic() - started
  Console.print("{spent.micros()} µs among {builder.code_count()} codes")

  theirs = Image.open(builder.build()).translate(Amount(company, new_code, 1), to: "C0")
  if theirs != amount_of(last, 0, 5) { panic("the new code should translate as the old one did") }
  spent
}

fn main() -> u8 {
  limit = 5 * time_first_rename(4000) + 200us
  for _ in 0..tries {
    if time_first_rename(400_000) <= limit { return 0 }
  }

  1
}
