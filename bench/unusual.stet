// Times inputs that are unlike a trading house's, to see that tuning for one hasn't slowed them.

import crosswalk { Amount, Builder, Fraction, Image, Unknown }
import random
import ./common { lap }

const query_count = 200_000

// Every company sells every item, and each code is linked to the previous company's. A statement
// says that 1 of one code is `ratio` of the next.
type Shape {
  title: Str,
  companies: Int,
  items: Int,
  padding: Int = 0,
  ratio: Fraction = Fraction(1),
  asks_unknown: Bool = false,
  queries: Int = query_count,
  rounds: Int = 1,
}

fn Shape.amount(self, company: Int, item: Int) -> Amount {
  number = "{item * 7919 % 1_000_003}"
  Amount("Company {company}", number + "-".repeat(@padding) + number, 1)
}

fn Shape.time(self) {
  var rng = random.new(1), spent = [0s; 4], found = 0
  var statements = List<(Amount, Amount)>()
  for item in 0..@items {
    for company in 1..@companies {
      next = Amount { ..@amount(company, item), quantity: @ratio }
      statements.push((@amount(company - 1, item), next))
    }
  }

  rng.shuffle(edit statements)
  queries = List.filled_by(@queries, _ => {
    item = rng.below(@items) + @items * Int(@asks_unknown)
    (@amount(rng.below(@companies), item), "Company {rng.below(@companies)}")
  })

  for _ in 0..@rounds {
    var stopwatch = Clock.monotonic(), builder = Builder()
    for (left, right) in statements { builder.add(left, right) }
    spent[0] += lap(edit stopwatch)
    bytes = builder.build()
    spent[1] += lap(edit stopwatch)
    image = Image.open(bytes)
    spent[2] += lap(edit stopwatch)
    for (amount, to) in queries {
      found += Int((image.translate(amount, to) catch Unknown(_) { continue }) is not none)
    }

    spent[3] += lap(edit stopwatch)
  }

  columns = spent.map(time => "{time.ms()}".pad_start(10)).join("")
  Console.print("{@title.pad_end(30)}{columns}{"{found}".pad_start(10)}")
}

fn main() {
  Console.print("milliseconds                         add     build      open translate     found")
  Shape {
    title: "6 codes, 20,000 times",
    companies: 3,
    items: 2,
    queries: 5,
    rounds: 20_000,
  }.time()

  Shape {
    title: "1,000 codes, 500 times",
    companies: 10,
    items: 100,
    queries: 99,
    rounds: 500,
  }.time()

  Shape { title: "2 companies", companies: 2, items: 500_000 }.time()
  Shape { title: "2,000 companies", companies: 2000, items: 200 }.time()
  Shape { title: "50,000 companies", companies: 50_000, items: 2 }.time()
  Shape { title: "codes of 200 bytes", companies: 10, items: 20_000, padding: 190 }.time()
  Shape { title: "unknown codes", companies: 10, items: 100_000, asks_unknown: true }.time()
  Shape {
    title: "huge ratios",
    companies: 40,
    items: 500,
    ratio: Fraction(1009, 1000),
    queries: 20_000,
  }.time()
}
