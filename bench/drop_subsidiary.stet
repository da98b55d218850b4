// Times withdrawing all of one company's codes, when each item has a statement for every pair of
// companies. It fails if an answer is wrong, or if that takes longer than adding everything did.

import crosswalk { Amount, Builder, Statement }

const company_count = 40
const item_count = 2000

// A company's pack holds one more than its number.
fn statement_of(item: Int, a: Int, b: Int) -> Statement {
  Statement { left: Amount("C{a}", "{item}", b + 1), right: Amount("C{b}", "{item}", a + 1) }
}

// Returns a builder with the statements among some companies, and the time that its calls took.
fn add_pairs(companies: [Int]) -> (Builder, Duration) {
  var builder = Builder(), spent = 0s
  for item in 0..item_count {
    var statements = List<Statement>()
    for at, a in companies {
      for b in companies[at + 1..] { statements.push(statement_of(item, a, b)) }
    }

    started = Clock.monotonic()
    for statement in statements { builder.add(statement.left, statement.right) }
    spent += Clock.monotonic() - started
  }

  (builder, spent)
}

fn main() -> u8 {
  companies = List.filled_by(company_count, company => company)
  var all_adding = 0s, all_withdrawing = 0s, wrong = 0

  // The first company's statements are those that linked each item, and most others are repeats.
  for dropped in [0, company_count / 2, company_count - 1] {
    var (builder, adding) = add_pairs(companies)
    started = Clock.monotonic()
    for item in 0..item_count {
      wrong += Int(builder.withdraw_code("C{dropped}", "{item}").size != company_count - 1)
    }

    withdrawing = Clock.monotonic() - started
    Console.print("add {adding.ms()} ms, withdraw C{dropped}'s codes {withdrawing.ms()} ms")
    all_adding += adding
    all_withdrawing += withdrawing

    (fresh, _) = add_pairs(companies.filter(company => company != dropped))
    wrong += Int(builder.build() != fresh.build())
  }

  Console.print("{wrong} wrong")
  if wrong == 0 and all_withdrawing <= all_adding { 0 } else { 1 }
}
