// Times a large trading house's full rebuild, renames, corrections and day of orders, and checks
// every answer against how the data was made. The one argument is the number of items. With 400,000
// there are about five million statements and ten million translations.
//
// The calls' arguments are made a batch at a time with the clock stopped, as if read from a file.

import crosswalk { Amount, Builder, Fraction, Image, Statement }
import random { Rng }
import ./common { Query, requested_items, scramble }

const company_count = 40
const max_items = 899_980  // With more, a company would run out of short codes.
const queries_per_item = 25
const items_per_correction = 4
const batch_size = 1000

const usual_packs = [1, 1, 1, 1, 2, 4, 6, 10, 12, 12, 20, 24, 48, 50, 100, 144]

// A kilogram, a pound and an ounce, in the largest unit that measures all three.
const weights = [1_600_000_000, 725_747_792, 45_359_237]

const departments = ["HARDWARE", "GROCERY", "TEXTILES", "ELECTRICAL", "GARDEN"]
const shelves = ["BULK", "IMPORTED", "STANDARD", "PREMIUM", "SEASONAL", "OWN-BRAND"]

fn is_weighed(item: Int) -> Bool { item % 10 == 3 }

fn pack_size(item: Int, company: Int) -> Int {
  drawn = scramble(item * company_count + company + 1)
  if is_weighed(item) { return weights[drawn % weights.size] }
  if drawn % 8 == 0 { 1 + drawn / 8 % 144 } else { usual_packs[drawn / 8 % usual_packs.size] }
}

// Each modulus is prime, so a company gives its items different numbers, in an order of its own.
fn code_of(item: Int, company: Int) -> Text {
  step = 1 + scramble(company + 1) % 899_980
  short = 100_000 + (item + 1) * step % 899_981
  long = (item + 1) * step * 1009 % 999_999_937
  department = departments[item % departments.size]
  match company % 5 {
    0 => "{short}"
    1 => "{4000 + company}{long.zero_pad(9)}"
    2 => "S{company}-{long.to_radix(36).upper_ascii()}"
    3 => "CATALOGUE/{department}/{long.zero_pad(9)}"
    else => "{department}-{shelves[item / 7 % shelves.size]}-{short}"
  }
}

fn amount_of(item: Int, company: Int, quantity: Fraction) -> Amount {
  Amount { company: "Subsidiary {company}", code: code_of(item, company), quantity }
}

type Kind = sound | wrong_ratio | second_code

// A statement about one item, between two companies.
type Plan { item: u32, left: u8, right: u8, kind: Kind }

fn Plan.statement(self) -> Statement {
  (here, there) = (pack_size(@item, @left), pack_size(@item, @right))
  stated = here + Int(@kind is :wrong_ratio)
  var statement = if is_weighed(@item) {
    Statement {
      left: amount_of(@item, @left, Fraction(1)),
      right: amount_of(@item, @right, Fraction(stated, there)),
    }
  } else {
    Statement {
      left: amount_of(@item, @left, Fraction(there)),
      right: amount_of(@item, @right, Fraction(stated)),
    }
  }

  if @kind is :second_code { statement.right.code.add("B") }
  statement
}

fn draw_sellers(edit rng: Rng) -> List<u8> {
  count = if rng.below(4) == 0 { 20 + rng.below(21) } else { 2 + rng.below(9) }
  rng.sample(List.filled_by(company_count, company => u8(company)), count)
}

// Plans statements between random sellers of an item until they're all linked. Repeats and mistakes
// come only between sellers that are linked already.
fn plan_item(item: u32, sellers: [u8], edit rng: Rng, edit plans: List<Plan>) {
  var sides = List.filled_by(sellers.size, seller => seller), links = 0
  while links < sellers.size - 1 {
    (a, b) = (rng.below(sellers.size), rng.below(sellers.size))
    (kept, lost) = (sides[a], sides[b])
    if kept == lost { continue }
    plans.push(Plan { item, left: sellers[a], right: sellers[b], kind: :sound })
    for edit side in sides {
      if side == lost { side = kept }
    }

    links += 1
    chance = rng.below(1000)
    if chance >= 214 { continue }
    var c = a
    while c == a or sides[c] != kept { c = rng.below(sellers.size) }
    kind: Kind = if chance >= 12 {
      :sound
    } else if chance >= 6 {
      :wrong_ratio
    } else {
      :second_code
    }

    plans.push(Plan { item, left: sellers[c], right: sellers[a], kind })
  }
}

// `sellers` has a bit for each company that sells an item.
type House { sellers: List<u64>, plans: List<Plan> }

fn House.new(item_count: Int) -> House {
  var rng = random.new(1), sellers = List<u64>(), plans = List<Plan>(), next_plans = List<Int>()
  for item in 0..item_count {
    companies = draw_sellers(edit rng)
    sellers.push(companies.sum(company => u64(1) << company))
    next_plans.push(plans.size)
    plan_item(u32(item), companies, edit rng, edit plans)
  }

  // This shuffles the items together, and keeps the order within each.
  var mixed = copy plans
  rng.shuffle(edit mixed)
  for edit plan in mixed {
    item = plan.item
    plan = plans[next_plans[item]]
    next_plans[item] += 1
  }

  House { sellers, plans: mixed }
}

fn House.sells(self, item: Int, company: Int) -> Bool { (@sellers[item] >> company) & 1 == 1 }

fn House.draw_query(self, edit rng: Rng) -> Query {
  loop {
    (item, source) = (rng.below(@sellers.size), rng.below(company_count))
    if not @sells(item, source) { continue }
    (target, count) = (rng.below(company_count), 1 + rng.below(1000))
    quantity = Fraction(count * pack_size(item, source), pack_size(item, target))
    return Query {
      amount: amount_of(item, source, Fraction(count)),
      to: "Subsidiary {target}",
      expected: if @sells(item, target) { amount_of(item, target, quantity) } else { none },
    }
  }
}

// Returns the builder, its image, and how many statements got the wrong verdict.
fn rebuild(house: House) -> (Builder, List<u8>, Int) {
  var builder = Builder(), spent = 0s, rejected = 0, quoted = 0, wrong = 0
  for plans in house.plans.chunks(batch_size) {
    statements = plans.map(plan => plan.statement())
    started = Clock.monotonic()
    for index, statement in statements {
      builder.add(statement.left, statement.right) catch rejection {
        rejected += 1
        quoted += rejection.chain().size
        wrong += Int(plans[index].kind is :sound)
        continue
      }

      wrong += Int(plans[index].kind is not :sound)
    }

    spent += Clock.monotonic() - started
  }

  Console.print("add        {spent.ms()} ms for {house.plans.size} statements")
  Console.print("           {rejected} rejected, with {quoted} statements in their chains")
  started = Clock.monotonic()
  bytes = builder.build()
  spent = Clock.monotonic() - started
  Console.print("build      {spent.ms()} ms for {builder.code_count()} codes in {bytes.size} bytes")
  (builder, bytes, wrong)
}

// Renames a code of some items, and then renames it back. Returns how many answers were wrong.
fn renumber(house: House, edit builder: Builder) -> Int {
  count = house.sellers.size / items_per_correction
  var rng = random.new(4), spent = 0s, wrong = 0
  for _ in 0..count {
    Amount { company, code, .. } = house.draw_query(edit rng).amount
    new_code = "NEW-{code}"
    started = Clock.monotonic()
    builder.rename(company, code, new_code)
    spent += Clock.monotonic() - started

    renamed = builder.list(company, new_code)
    builder.rename(company, new_code, code)
    wrong += Int(builder.list(company, code).size != renamed.size)
  }

  Console.print("rename     {spent.ms()} ms for {count} codes")
  wrong
}

// Lists some items, withdraws one statement from each and adds it again. Returns the saved builder,
// and how many answers were wrong.
fn correct(house: House, take builder: Builder) -> (List<u8>, Int) {
  count = house.sellers.size / items_per_correction
  var rng = random.new(3), listing = 0s, withdrawing = 0s, listed = 0, wrong = 0
  for _ in 0..count {
    amount = house.draw_query(edit rng).amount
    var started = Clock.monotonic()
    var statements = builder.list(amount.company, amount.code)
    listing += Clock.monotonic() - started
    listed += statements.size

    chosen = statements.remove(rng.below(statements.size))
    started = Clock.monotonic()
    withdrawn = builder.withdraw(chosen.right, chosen.left).statement
    withdrawing += Clock.monotonic() - started

    builder.add(chosen.left, chosen.right)
    statements.push(withdrawn)
    wrong += Int(withdrawn != chosen or builder.list(amount.company, amount.code) != statements)
  }

  Console.print("list       {listing.ms()} ms for {count} items, with {listed} statements")
  Console.print("withdraw   {withdrawing.ms()} ms for one statement from each")
  saving = Clock.monotonic()
  saved = builder.save()
  Console.print("save       {(Clock.monotonic() - saving).ms()} ms for {saved.size} bytes")
  (saved, wrong)
}

fn restores_to(saved: [u8], image: [u8]) -> Bool {
  started = Clock.monotonic()
  builder = Builder.restore(saved)
  Console.print("restore    {(Clock.monotonic() - started).ms()} ms")
  builder.build() == image
}

// Returns how many answers were wrong.
fn take_orders(house: House, bytes: [u8]) -> Int {
  opening = Clock.monotonic()
  image = Image.open(bytes)
  Console.print("open       {(Clock.monotonic() - opening).ms()} ms")

  query_count = house.sellers.size * queries_per_item
  var rng = random.new(2), spent = 0s, unsold = 0, wrong = 0
  for done in 0..query_count by batch_size {
    queries = List.filled_by(min(batch_size, query_count - done), _ => house.draw_query(edit rng))
    started = Clock.monotonic()
    wrong += queries.count(query => image.translate(query.amount, to: query.to) != query.expected)
    spent += Clock.monotonic() - started
    unsold += queries.count(query => query.expected is none)
  }

  Console.print("translate  {spent.ms()} ms for {query_count} orders, {unsold} with no code")
  wrong
}

fn main() -> u8 {
  item_count = requested_items(limit: max_items) else {
    Log.line("usage: trading_house ITEMS, up to {max_items}")
    return 2
  }

  house = House(item_count)
  var (builder, bytes, wrong) = rebuild(house)
  wrong += renumber(house, edit builder)
  (saved, wrong_corrections) = correct(house, builder)
  wrong += wrong_corrections + Int(not restores_to(saved, bytes))
  wrong += take_orders(house, bytes)
  Console.print("{wrong} wrong")
  if wrong == 0 { 0 } else { 1 }
}
