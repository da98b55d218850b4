// Compares the package with a plain version of the spec, which keeps a list of the standing
// statements and searches it afresh for every question. It does its own arithmetic.

import big { Integer }
import crosswalk {
  Amount, Builder, CodeInUse, Fraction, Image, NotStanding, Rejection, Statement, TwoCodes, Unknown,
  Withdrawal,
}
import random { Rng }
import /src/saved
import ./plain_builder

// An amount whose quantity is never reduced.
data Goods { company: Text, code: Text, top: Integer, bottom: Integer }

fn goods(amount: Amount) -> Goods {
  Amount { company, code, quantity } = amount
  Goods { company, code, top: quantity.numerator(), bottom: quantity.denominator() }
}

fn Goods.has_code_of(self, amount: Amount) -> Bool {
  @company == amount.company and @code == amount.code
}

fn Goods.equals(self, amount: Amount) -> Bool {
  other = goods(amount)
  @has_code_of(amount) and @top.mul(other.bottom) == other.top.mul(@bottom)
}

// Restates goods by one statement, if it names their code.
fn Goods.across(self, statement: Statement) -> Goods? {
  is_left = @has_code_of(statement.left)
  if not is_left and not @has_code_of(statement.right) { return none }
  near = goods(if is_left { statement.left } else { statement.right })
  far = goods(if is_left { statement.right } else { statement.left })
  Goods {
    ..far,
    top: @top.mul(far.top).mul(near.bottom),
    bottom: @bottom.mul(far.bottom).mul(near.top),
  }
}

// Returns an amount in the terms of each code that the statements link it to.
fn equivalents(statements: [Statement], amount: Amount) -> List<Goods> {
  var found: List<Goods> = [goods(amount)], done = 0
  while done < found.size {
    for statement in statements {
      other = found[done].across(statement) else continue
      if not found.any(seen => seen.company == other.company and seen.code == other.code) {
        found.push(other)
      }
    }

    done += 1
  }

  found
}

fn is_sound(accepted: [Statement], statement: Statement) -> Bool {
  Statement { left, right } = statement
  if goods(left).top.sign() <= 0 or goods(right).top.sign() <= 0 { return false }
  item = equivalents(accepted + [statement], left)
  Set.of(item.map(each => each.company)).size == item.size
    and equivalents(accepted, left).all(each => not each.has_code_of(right) or each.equals(right))
}

// Carries an amount along a chain, which has to be unbroken and to quote accepted statements.
fn follow(accepted: [Statement], chain: [Statement], start: Amount) -> Goods {
  var here = goods(start)
  for index, statement in chain {
    expect accepted.has(statement) and not chain[..index].has(statement)
    here = here.across(statement) else panic("the chain is broken")
  }

  here
}

fn expect_justified(accepted: [Statement], statement: Statement, rejection: Rejection) {
  Statement { left, right } = statement
  match rejection {
    :not_positive => expect goods(left).top.sign() <= 0 or goods(right).top.sign() <= 0
    :two_codes(conflict) => {
      expect conflict.first_code != conflict.second_code
      first = Amount(conflict.company, conflict.first_code, 1)
      second = Amount(conflict.company, conflict.second_code, 1)
      expect follow(accepted, conflict.before, first).has_code_of(left)
      expect follow(accepted, conflict.after, right).has_code_of(second)
    }
    :wrong_ratio(conflict) => {
      end = follow(accepted, conflict.chain, left)
      expect end.has_code_of(right) and not end.equals(right)
      expect conflict.implied.left == left and end.equals(conflict.implied.right)
    }
    :full => panic("no test has that many codes")
  }
}

fn Goods.is_named_by(self, statement: Statement) -> Bool {
  @has_code_of(statement.left) or @has_code_of(statement.right)
}

fn have_same_codes(a: Statement, b: Statement) -> Bool {
  (left, right) = (goods(a.left), goods(a.right))
  (left.has_code_of(b.left) and right.has_code_of(b.right))
    or (left.has_code_of(b.right) and right.has_code_of(b.left))
}

// A builder, and the statements that should stand in it, oldest first. Its twin gets the same
// calls, but is saved and restored now and then.
type Trial {
  builder: Builder = Builder(),
  twin: Builder = Builder(),
  standing: List<Statement> = [],
  met: Set<Text> = Set(),  // The companies, in the order that they were first named.
  has_withdrawn: Bool = false,
}

// Returns whether the statement was accepted.
fn Trial.add(edit self, statement: Statement) -> ignorable Bool {
  @builder.add(statement.left, statement.right) catch rejection {
    expect not is_sound(@standing, statement)
    expect_justified(@standing, statement, rejection)
    @expect_as_if_new(statement, rejection)
    expect @twin.add(statement.left, statement.right) fails same and same == rejection
    return false
  }

  @twin.add(statement.left, statement.right)
  expect is_sound(@standing, statement)
  @met.extend([statement.left.company, statement.right.company])
  stand(edit @standing, statement)
  true
}

// Adds some statements to a new builder, and checks all of its image with the given quantity.
fn Trial.run_adds(statements: [Statement], quantity: Fraction) {
  var trial = Trial {}, accepted = List<Statement>()
  for statement in statements {
    if trial.add(statement) { accepted.push(statement) }
  }

  trial.expect_translations(quantity)

  // The image has no trace of the rejected statements, or of how the others were put.
  var backward = Builder()
  for statement in reverse accepted { backward.add(statement.right, statement.left) }
  expect backward.build() == trial.builder.build()
}

fn stand(edit standing: List<Statement>, statement: Statement) {
  if not standing.any(other => have_same_codes(other, statement)) { standing.push(statement) }
}

// Returns the first, plain builder, fed the standing statements.
fn Trial.plain(self) -> plain_builder.Builder {
  var plain = plain_builder.Builder()
  for given in @standing { plain.add(given.left, given.right) }
  plain
}

// Expects the very rejection that the plain builder gives. If it names another company, the chains
// still have to be that builder's.
fn Trial.expect_as_if_new(self, statement: Statement, rejection: Rejection) {
  var plain = @plain()
  plain.add(statement.left, statement.right) catch expected {
    if @has_withdrawn
        and rejection is :two_codes(ours)
        and expected is :two_codes(theirs)
        and ours.company != theirs.company {
      expect ours.before
        == chain_in(plain, Amount(ours.company, ours.first_code, 1), statement.left)
      expect ours.after
        == chain_in(plain, statement.right, Amount(ours.company, ours.second_code, 1))
    } else {
      expect rejection == expected
    }

    return
  }

  panic("a new builder accepts the statement")
}

// At least one of two ratios is wrong, and so comes back with the chain between its codes.
fn chain_in(take plain: plain_builder.Builder, from: Amount, to: Amount) -> List<Statement> {
  for quantity in 1..=2 {
    plain.add(from, Amount(to.company, to.code, quantity)) catch wrong { return wrong.chain() }
  }

  panic("two ratios were accepted")
}

fn Trial.withdraw(edit self, statement: Statement) {
  Statement { left, right } = statement
  position = @standing.find_where(given => {
    have_same_codes(given, statement)
      and goods(left).top.sign() > 0
      and goods(left).across(given) is some(other)
      and other.equals(right)
  })

  if position is some(at) {
    withdrawn = @standing.remove(at)
    is_linked = equivalents(@standing, left).any(each => each.has_code_of(right))
    expected = Withdrawal {
      statement: withdrawn,
      chain: if is_linked { chain_in(@plain(), withdrawn.left, withdrawn.right) } else { [] },
    }

    expect @builder.withdraw(left, right) == expected and @twin.withdraw(left, right) == expected
    if is_linked {
      expect follow(@standing, expected.chain, withdrawn.left).equals(withdrawn.right)
    }

    @has_withdrawn = true
  } else {
    expect @builder.withdraw(left, right) fails NotStanding {}
    expect @twin.withdraw(left, right) fails NotStanding {}
  }
}

fn Trial.withdraw_code(edit self, amount: Amount) {
  Amount { company, code, .. } = amount
  var one_by_one = copy @builder
  if unknown_in(@standing, amount) is some(unknown) {
    expect @builder.withdraw_code(company, code) fails reason and reason == unknown
    expect @twin.withdraw_code(company, code) fails same and same == unknown
  } else {
    withdrawn = @standing.filter(given => goods(amount).is_named_by(given))
    @standing.retain(given => not goods(amount).is_named_by(given))
    expect @builder.withdraw_code(company, code) == withdrawn
    expect @twin.withdraw_code(company, code) == withdrawn
    for given in withdrawn { _ = one_by_one.withdraw(given.left, given.right) }
    @has_withdrawn = true
  }

  expect @builder.save() == one_by_one.save()
}

fn recoded(amount: Amount, from: Amount, new_code: Str) -> Amount {
  if goods(from).has_code_of(amount) { Amount { ..amount, code: new_code } } else { amount }
}

type Recoding = rename | join

fn Recoding.apply(self, edit builder: Builder, from: Amount, new_code: Str) {
  match self {
    :rename => builder.rename(from.company, from.code, new_code)
    :join => builder.join(from.company, from.code, new_code)
  }
}

// Rewrites every statement, and expects the call to succeed just if they can then stand together.
// A join also needs its new code to be in use, and a rename needs it to be free.
fn Trial.recode(edit self, call: Recoding, from: Amount, new_code: Str) {
  var renamed = List<Statement>(), can_stand = true
  for Statement { left, right } in @standing {
    now = Statement { left: recoded(left, from, new_code), right: recoded(right, from, new_code) }
    can_stand = can_stand and is_sound(renamed, now)
    stand(edit renamed, now)
  }

  to = Amount { ..from, code: new_code }
  unknown = unknown_in(@standing, from)
    else if call is :join { unknown_in(@standing, to) } else { none }
  is_taken = call is :rename and new_code != from.code and unknown_in(@standing, to) is none
  before = copy @builder
  call.apply(edit @builder, from, new_code) catch failure {
    expect call.apply(edit @twin, from, new_code) fails same and "{same}" == "{failure}"
    expect @builder.save() == before.save()
    match failure {
      Unknown(reason) => expect reason == unknown
      CodeInUse(in_use) => expect unknown is none and is_taken and in_use.code == new_code
      Rejection(rejection) => {
        expect unknown is none and not is_taken and not can_stand
        expect rejection == :two_codes(@conflict_of(from, to))
      }
    }

    return
  }

  call.apply(edit @twin, from, new_code)
  expect unknown is none and not is_taken and can_stand
  @expect_same_translations(before.build(), call, from, new_code)
  @standing = renamed
}

// Names the first other company that was met and is in both items, with a new builder's chains.
fn Trial.conflict_of(self, from: Amount, to: Amount) -> TwoCodes {
  plain = @plain()
  (old_item, new_item) = (equivalents(@standing, from), equivalents(@standing, to))
  for company in @met {
    if company == from.company { continue }
    first = old_item.first_where(each => each.company == company) else continue
    second = new_item.first_where(each => each.company == company) else continue
    return TwoCodes {
      company,
      first_code: first.code,
      second_code: second.code,
      before: chain_in(plain, Amount(company, first.code, 1), from),
      after: chain_in(plain, to, Amount(company, second.code, 1)),
    }
  }

  panic("no other company has a code for both items")
}

// Whatever an image from before a rename or a join translates, one from after it does too. After a
// rename, it translates nothing more.
fn Trial.expect_same_translations(
  self,
  earlier: [u8],
  call: Recoding,
  from: Amount,
  new_code: Str,
) {
  (before, after) = (Image.open(earlier), Image.open(@builder.build()))
  amounts = @standing.flat_map(given => [given.left, given.right])
  for company in Set.of(amounts.map(amount => amount.company)) {
    for amount in amounts {
      theirs = before.translate(amount, to: company)
      if theirs is none and call is :join { continue }
      expect after.translate(recoded(amount, from, new_code), to: company)
        == theirs.map(each => recoded(each, from, new_code))
    }
  }
}

fn Trial.restore(edit self) { @twin = Builder.restore(@twin.save()) }

fn Trial.expect_list(self, amount: Amount) {
  expect_list_in(@builder, @standing, amount)
  expect_list_in(@twin, @standing, amount)
}

fn expect_list_in(builder: Builder, standing: [Statement], amount: Amount) {
  Amount { company, code, .. } = amount
  if unknown_in(standing, amount) is some(unknown) {
    expect builder.list(company, code) fails reason and reason == unknown
    return
  }

  item = equivalents(standing, amount)
  expected = standing.filter(given => item.any(member => member.is_named_by(given)))
  expect builder.list(company, code) == expected
}

// Returns an amount's company, or else its code, if no statement names it.
fn unknown_in(standing: [Statement], amount: Amount) -> Unknown? {
  Amount { company, code, .. } = amount
  if standing.any(given => goods(amount).is_named_by(given)) { return none }
  if standing.any(given => company == given.left.company or company == given.right.company) {
    :code(code)
  } else {
    :company(company)
  }
}

// Translates a quantity of each code to each company, and back.
fn Trial.expect_translations(self, quantity: Fraction) {
  image = Image.open(@builder.build())
  amounts = @standing.flat_map(given => [given.left, given.right])
  codes = Set.of(amounts.map(amount => (amount.company, amount.code)))
  companies = Set.of(amounts.map(amount => amount.company))
  expect image.code_count() == codes.size
  for (company, code) in codes {
    start = Amount { company, code, quantity }
    item = equivalents(@standing, start)
    for to in companies {
      expected = item.first_where(each => each.company == to)
      there = image.translate(start, to)
      expect (there is none) == (expected is none)
      if there is some(amount) and expected is some(same_goods) {
        expect same_goods.equals(amount)
        expect image.translate(amount, to: company) == start
      }
    }
  }
}

fn Trial.expect_no_trace(self) {
  var fresh = Builder()
  for given in @standing { fresh.add(given.left, given.right) }
  expect @builder.code_count() == fresh.code_count() and @builder.build() == fresh.build()
  expect @twin.code_count() == fresh.code_count() and @twin.build() == fresh.build()
  expect @twin.save() == @builder.save()

  // This compares the ages of all the statements, and not just of those about one item.
  bytes = @builder.save()
  var reader = saved.Reader.open(bytes)
  expect List.filled_by(reader.statement_count, _ => reader.statement()) == @standing
}

type Few = Int where 0 <= it <= 3

fn few(company: Int, code: Int, quantity: Int) -> Amount { Amount("{company}", "{code}", quantity) }

test "any statements about a few codes" (drawn: List<[Few; 6]>, quantity: Int) {
  statements =
    drawn.map(n => Statement { left: few(n[0], n[1], n[2]), right: few(n[3], n[4], n[5]) })
  Trial.run_adds(statements, Fraction(quantity, 6))
}

test "any names and quantities" (drawn: List<(Text, Text, Int)>) {
  amounts = drawn.map(((company, code, quantity)) => Amount(company, code, quantity))
  var statements = List<Statement>()
  for n in 1..amounts.size {
    statements.push(Statement { left: amounts[n / 2], right: amounts[n] })
  }

  Trial.run_adds(statements, Fraction(1))
}

// Generated statements conflict too often for groups to grow, so most of these are true.
test "large groups among forty companies, with some mistakes" {
  var rng = random.new(each(0..6))
  pack_sizes = List.filled_by(3, _ => List.filled_by(40, _ => rng.between(1, 1000)))
  statements = List.filled_by(170, _ => {
    (item, a, b) = (rng.below(3), rng.below(40), rng.below(40))
    code = if rng.chance(0.04) { rng.below(3) } else { item }
    error = Int(rng.chance(0.05))
    Statement {
      left: few(a, item, pack_sizes[item][b]),
      right: few(b, code, pack_sizes[item][a] + error),
    }
  })

  Trial.run_adds(statements, Fraction(7, 3))
}

// Most drawn withdrawals match nothing, so `withdraw_standing` picks one that does.
type Step =
  | add([Few; 6])
  | withdraw([Few; 6])
  | withdraw_standing(u8)
  | withdraw_code([Few; 2])
  | recode(Recoding, [Few; 3])
  | restore

fn few_statement(n: [Few; 6]) -> Statement {
  Statement { left: few(n[0], n[1] / 2, 1 + n[2] / 3), right: few(n[3], n[4] / 2, n[5]) }
}

test "any adds, withdrawals, renames, joins and restores among a few codes" (steps: List<Step>) {
  var trial = Trial {}
  for step in steps {
    match step {
      :add(drawn) => trial.add(few_statement(drawn))
      :withdraw(drawn) => trial.withdraw(few_statement(drawn))
      :withdraw_code(n) => trial.withdraw_code(few(n[0], n[1] % 3, 1))
      :recode(call, n) => trial.recode(call, few(n[0], n[1] % 3, 1), "{n[2] % 3}")
      :restore => trial.restore()
      :withdraw_standing(n) => if not trial.standing.is_empty() {
        trial.withdraw(trial.standing[n % trial.standing.size])
      }
    }

    for n in 0..12 { trial.expect_list(few(n / 3, n % 3, 1)) }
    trial.expect_no_trace()
  }
}

// The codes are short, long and very long, and so are the items' pack sizes.
fn draw_statement(edit rng: Rng, company_count: Int, item_count: Int) -> Statement {
  (item, a, b) = (rng.below(item_count), rng.below(company_count), rng.below(company_count))
  other = if rng.chance(0.05) { rng.below(item_count) } else { item }
  unit = Fraction([1, 1 << 20, Int.max_value()][item % 3])
  left = Fraction(1 + (item + b) % 7).scaled(unit, Fraction(1 + Int(rng.chance(0.05))))
  right = Fraction(1 + (item + a) % 7).scaled(unit, Fraction(1))
  Statement {
    left: Amount { company: "{a}", code: "{item}".pad_end(a % 5 * 10), quantity: left },
    right: Amount { company: "{b}", code: "{other}".pad_end(b % 5 * 10), quantity: right },
  }
}

fn turned_and_scaled(statement: Statement, by: Fraction) -> Statement {
  Statement { left, right } = statement
  Statement {
    left: Amount { ..right, quantity: right.quantity.scaled(by, Fraction(1)) },
    right: Amount { ..left, quantity: left.quantity.scaled(by, Fraction(1)) },
  }
}

test "items that grow and are then taken apart, among few or many companies" {
  (company_count, item_count) = each((3, 12), (8, 3), (30, 2), (90, 1))
  var rng = random.new(each(0..4)), trial = Trial {}
  for turn in 0..400 {
    if turn % 23 == 0 { trial.restore() }
    statement = draw_statement(edit rng, company_count, item_count)
    if rng.chance([0.1, 0.7][turn / 130 % 2]) {
      chosen = rng.choice(trial.standing) else statement
      trial.withdraw(turned_and_scaled(chosen, Fraction(rng.between(-1, 9), 7)))
      trial.expect_no_trace()
      trial.expect_list(chosen.left)
      trial.expect_list(chosen.right)
    } else {
      trial.add(statement)
    }
  }
}

// Each call takes one of the company's codes or a new one, of any length. The items are kept
// sparse, so that many can become one.
test "codes that are renamed and joined, among few or many companies" {
  (company_count, item_count) = each((3, 12), (8, 6), (30, 4), (90, 3))
  var rng = random.new(each(0..8)), trial = Trial {}
  for turn in 0..150 {
    if turn % 23 == 0 { trial.restore() }
    statement = draw_statement(edit rng, company_count, item_count)
    trial.add(statement)
    if rng.chance(0.3) { trial.add(Statement { ..statement, right: statement.left }) }
    if rng.chance(0.4) { trial.withdraw(rng.choice(trial.standing) else statement) }
    if rng.chance(0.6) { continue }

    amounts = trial.standing.flat_map(given => [given.left, given.right])
    from = rng.choice(amounts) else continue
    used = amounts.filter(amount => amount.company == from.company).map(amount => amount.code)
    new_code = rng.choice(used + ["new {turn}".pad_end(rng.below(40))]) else continue
    trial.recode(if rng.chance(0.5) { :rename } else { :join }, from, new_code)
    trial.expect_no_trace()
    trial.expect_list(from)
    trial.expect_list(Amount { ..from, code: new_code })
  }
}

// The items are kept dense, so that many repeats outlast a withdrawal and some come to link codes.
test "whole codes that are withdrawn, among few or many companies" {
  (company_count, item_count) = each((4, 3), (8, 2), (16, 1), (70, 1))
  var rng = random.new(each(0..4)), trial = Trial {}
  for turn in 0..300 {
    if turn % 23 == 0 { trial.restore() }
    statement = draw_statement(edit rng, company_count, item_count)
    trial.add(statement)
    if rng.chance(0.05) { trial.withdraw(rng.choice(trial.standing) else statement) }
    if rng.chance(0.9) { continue }

    trial.withdraw_code((rng.choice(trial.standing) else statement).left)
    trial.expect_no_trace()
    for _ in 0..3 {
      trial.expect_list((rng.choice(trial.standing) else statement).right)
    }
  }
}
