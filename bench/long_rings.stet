// Times building and querying an image whose rings are long, with 24 of forty companies on each on
// average, so that most queries take skip links. It makes no corrections, and checks every answer
// against how the data was made. The one argument is the number of items.

import crosswalk { Amount, Builder, Fraction, Image }
import random
import ./common { Query, lap, requested_items, scramble }

const company_count = 40
const query_count = 1_000_000
const pack_sizes = [1, 1, 1, 2, 6, 10, 12, 24, 50, 100, 144]

// Some items are sold by every company, and others by as few as a fifth of them.
fn sells(item: Int, company: Int) -> Bool {
  scramble(item * company_count + company) % 5 <= item % 5
}

fn pack_size(item: Int, company: Int) -> Int {
  pack_sizes[scramble(item * company_count + company) % pack_sizes.size]
}

fn name_of(company: Int) -> Text { "Subsidiary {company}" }

// The modulus is prime, so each company gives its items different numbers, in an order of its own.
fn amount_of(item: Int, company: Int, quantity: Fraction) -> Amount {
  number = (item + 1) * (1 + scramble(company + 1) % 99_999_988) % 99_999_989
  Amount { company: name_of(company), code: "S{company}-{number.zero_pad(8)}", quantity }
}

// Links each code to a random one of its item's earlier codes.
fn collect(item_count: Int) -> Builder {
  var builder = Builder(), rng = random.new(1), sellers = List<Int>()
  for item in 0..item_count {
    sellers.clear()
    for company in 0..company_count {
      if not sells(item, company) { continue }
      other = rng.choice(sellers) else company
      builder.add(
        amount_of(item, other, Fraction(pack_size(item, company))),
        amount_of(item, company, Fraction(pack_size(item, other))),
      )

      sellers.push(company)
    }
  }

  builder
}

fn make_queries(item_count: Int) -> List<Query> {
  var queries = List<Query>(), rng = random.new(2)
  while queries.size < query_count {
    (item, source, target) =
      (rng.below(item_count), rng.below(company_count), rng.below(company_count))
    if not sells(item, source) { continue }
    count = rng.below(1000)
    quantity = Fraction(count * pack_size(item, source), pack_size(item, target))
    queries.push(Query {
      amount: amount_of(item, source, Fraction(count)),
      to: name_of(target),
      expected: if sells(item, target) { amount_of(item, target, quantity) } else { none },
    })
  }

  queries
}

fn main() -> u8 {
  item_count = requested_items() else {
    Log.line("usage: long_rings ITEMS")
    return 2
  }

  queries = make_queries(item_count)
  var stopwatch = Clock.monotonic()
  builder = collect(item_count)
  Console.print("add        {builder.code_count()} codes in {lap(edit stopwatch).ms()} ms")
  bytes = builder.build()
  Console.print("build      {bytes.size} bytes in {lap(edit stopwatch).ms()} ms")
  image = Image.open(bytes)
  Console.print("open       {lap(edit stopwatch).ms()} ms")
  wrong = queries.count(query => image.translate(query.amount, to: query.to) != query.expected)
  Console.print("translate  {query_count} queries in {lap(edit stopwatch).ms()} ms, {wrong} wrong")
  if wrong == 0 { 0 } else { 1 }
}
