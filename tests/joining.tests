// Worked examples of making two of a company's codes one.

import crosswalk { Builder, CodeInUse, Rejection, TwoCodes, Unknown }
import ./examples {
  accepting, box_of_12, box_of_12_as_q17, carton_of_100, carton_of_100_as_q17, offer, paint_as_q17,
  parse, parse_all, translate, withdraw,
}

const bag_of_6_as_q17 = "1 Kobe:K-9 = 6 Lima:Q-17"
const crate_of_6_as_q17 = "1 Oslo:CRATE = 6 Lima:Q-17"

test "a join makes two items one" {
  var builder = accepting([box_of_12, bag_of_6_as_q17, carton_of_100])
  builder.join("Lima", "P-17", "Q-17")
  expect translate(builder.build(), "1 Oslo:BOX", to: "Kobe") == "2 Kobe:K-9"
  expect builder.list("Kobe", "K-9")
    == parse_all([box_of_12_as_q17, bag_of_6_as_q17, carton_of_100_as_q17])
  expect builder.code_count() == 4
}

test "if two statements come to be between the same codes, only the older stays" {
  var builder = accepting(["2 Lima:P-17 = 2 Lima:P-17", box_of_12, "1 Lima:Q-17 = 1 Lima:Q-17"])
  builder.join("Lima", "P-17", "Q-17")
  kept = ["2 Lima:Q-17 = 2 Lima:Q-17", box_of_12_as_q17]
  expect builder.list("Oslo", "BOX") == parse_all(kept)
  expect builder.save() == accepting(kept).save()
}

test "the place of a statement that a join drops goes to no other" {
  (older, newer) = ("1 Lima:Q-17 = 1 Lima:Q-17", "2 Lima:P-17 = 2 Lima:P-17")
  other = "1 Kobe:K-9 = 2 Pune:77"
  var builder = accepting([older, newer, other, box_of_12])
  builder.join("Lima", "P-17", "Q-17")
  expect offer(edit builder, carton_of_100_as_q17) is none
  expect builder.save() == accepting([older, other, box_of_12_as_q17, carton_of_100_as_q17]).save()
}

test "a join needs its company, its dropped code and its kept code, in that order" {
  var builder = accepting([box_of_12, paint_as_q17, carton_of_100])
  saved = builder.save()
  for (company, dropped, kept, expected) in [
    ("Graz", "P-18", "Q-18", Unknown.company("Graz")),
    ("Lima", "P-18", "Q-18", Unknown.code("P-18")),
    ("Lima", "P-18", "P-18", Unknown.code("P-18")),
    ("Lima", "P-17", "Q-18", Unknown.code("Q-18")),
  ] {
    expect builder.join(company, dropped, kept) fails Unknown(unknown) and unknown == expected
    expect builder.save() == saved
  }

  builder.join("Lima", "P-17", "P-17")
  expect builder.save() == saved

  builder.join("Lima", "P-17", "Q-17")
  expect translate(builder.build(), "1 Oslo:BOX", to: "Kobe") == "4 Kobe:PAINT"
  expect builder.list("Oslo", "BOX")
    == parse_all([box_of_12_as_q17, paint_as_q17, carton_of_100_as_q17])
  expect builder.code_count() == 4
}

test "goods that another company also has twice aren't joined" {
  var builder = accepting([box_of_12, crate_of_6_as_q17])
  saved = builder.save()
  expect builder.rename("Lima", "P-17", "Q-17") fails CodeInUse { code: "Q-17" }
  expect builder.save() == saved
  expect builder.join("Lima", "P-17", "Q-17") fails Rejection.two_codes(conflict)
    and conflict == box_and_crate(after: [crate_of_6_as_q17])
  expect builder.save() == saved
}

test "a join that would give another company two codes is rejected, and changes nothing" {
  crate_of_bags = "1 Oslo:CRATE = 4 Kobe:K-9"
  var builder = accepting([box_of_12, bag_of_6_as_q17, crate_of_bags])
  saved = builder.save()
  expect builder.join("Lima", "P-17", "Q-17") fails Rejection.two_codes(conflict)
    and conflict == box_and_crate(after: [bag_of_6_as_q17, crate_of_bags])
  expect builder.save() == saved

  _ = withdraw(edit builder, crate_of_bags)
  builder.join("Lima", "P-17", "Q-17")
  expect builder.list("Oslo", "BOX") == parse_all([box_of_12_as_q17, bag_of_6_as_q17])
}

test "a rejected join names the company that the builder met first" {
  bundle_of_4_as_q17 = "1 Pune:77 = 4 Lima:Q-17"
  var oslo_first = accepting([box_of_12, carton_of_100, crate_of_6_as_q17, bundle_of_4_as_q17])
  expect oslo_first.join("Lima", "P-17", "Q-17") fails Rejection.two_codes(conflict)
    and conflict == box_and_crate(after: [crate_of_6_as_q17])

  var pune_first = accepting([carton_of_100, box_of_12, crate_of_6_as_q17, bundle_of_4_as_q17])
  if each(false, true) {
    // Oslo's statement is now the oldest, but Pune was still met first.
    _ = withdraw(edit pune_first, carton_of_100)
    expect offer(edit pune_first, carton_of_100) is none
    pune_first = Builder.restore(pune_first.save())
  }

  expect pune_first.join("Lima", "P-17", "Q-17") fails Rejection.two_codes(other)
    and other == TwoCodes {
      company: "Pune",
      first_code: "8841",
      second_code: "77",
      before: [parse(carton_of_100)],
      after: [parse(bundle_of_4_as_q17)],
    }
}

// Returns the conflict between Oslo's two codes, given the chain from Lima's Q-17 to its crate.
fn box_and_crate(after: [Str]) -> TwoCodes {
  TwoCodes {
    company: "Oslo",
    first_code: "BOX",
    second_code: "CRATE",
    before: [parse(box_of_12)],
    after: parse_all(after),
  }
}
