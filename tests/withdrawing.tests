// Worked examples of withdrawing a statement, or a whole code.

import crosswalk { Builder, NotStanding, Withdrawal }
import ./examples {
  accepting, box_of_12, boxes_to_cartons, carton_of_100, offer, paint_as_q17, parse, parse_all,
  translate, withdraw,
}

const wrong_box = "1 Oslo:BOX = 10 Lima:P-17"
const cartons_to_k9 = "3 Pune:8841 = 50 Kobe:K-9"
const piece_is_itself = "1 Lima:P-17 = 1 Lima:P-17"

test "withdrawing a wrong statement lets the right one in, and leaves an earlier image alone" {
  var builder = accepting([wrong_box, carton_of_100])
  earlier = builder.build()
  expect offer(edit builder, box_of_12) is some(:wrong_ratio(conflict))
    and conflict.chain == [parse(wrong_box)]
  expect withdraw(edit builder, wrong_box).statement == parse(wrong_box)
  expect offer(edit builder, box_of_12) is none
  expect translate(builder.build(), "5 Oslo:BOX", to: "Pune") == "3/5 Pune:8841"
  expect translate(earlier, "5 Oslo:BOX", to: "Pune") == "1/2 Pune:8841"
}

test "a statement that was only a repeat holds its item together" {
  var builder = accepting([box_of_12, carton_of_100, boxes_to_cartons])
  expect withdraw(edit builder, box_of_12).statement == parse(box_of_12)
  expect translate(builder.build(), "1 Oslo:BOX", to: "Lima") == "12 Lima:P-17"
  expect offer(edit builder, wrong_box) is some(:wrong_ratio(conflict))
    and conflict.chain == parse_all([boxes_to_cartons, carton_of_100])
}

test "a withdrawal gives the chain that still implies its statement, from the left as first given" {
  var builder = accepting([box_of_12, carton_of_100, boxes_to_cartons, piece_is_itself])
  expect withdraw(edit builder, piece_is_itself)
    == Withdrawal { statement: parse(piece_is_itself), chain: [] }
  expect withdraw(edit builder, "24 Lima:P-17 = 2 Oslo:BOX") == Withdrawal {
    statement: parse(box_of_12),
    chain: parse_all([boxes_to_cartons, carton_of_100]),
  }

  expect translate(builder.build(), "1 Oslo:BOX", to: "Lima") == "12 Lima:P-17"
  expect withdraw(edit builder, boxes_to_cartons)
    == Withdrawal { statement: parse(boxes_to_cartons), chain: [] }
}

test "a withdrawal's chain has the oldest links and not the fewest, even after a restore" {
  (bag_of_6, box_of_bags) = ("1 Kobe:K-9 = 6 Lima:P-17", "1 Oslo:BOX = 2 Kobe:K-9")
  var builder = accepting([box_of_12, carton_of_100, cartons_to_k9, bag_of_6, box_of_bags])
  expect withdraw(edit builder, box_of_bags).chain
    == parse_all([box_of_12, carton_of_100, cartons_to_k9])

  var restored = Builder.restore(builder.save())
  expect withdraw(edit restored, bag_of_6).chain == parse_all([cartons_to_k9, carton_of_100])
}

test "a statement stands once, and is withdrawn either way round and however scaled" {
  var builder = accepting([box_of_12, "24 Lima:P-17 = 2 Oslo:BOX"])
  expect builder.list("Lima", "P-17") == [parse(box_of_12)]
  expect withdraw(edit builder, "6 Lima:P-17 = 1/2 Oslo:BOX").statement == parse(box_of_12)
  expect withdraw(edit builder, box_of_12) fails NotStanding {}
  expect builder.code_count() == 0 and builder.build() == Builder().build()
}

test "only a standing statement can be withdrawn" {
  var builder = accepting([box_of_12, carton_of_100])
  for other in [
    boxes_to_cartons,
    wrong_box,
    "-1 Oslo:BOX = -12 Lima:P-17",
    "0 Oslo:BOX = 0 Lima:P-17",
    "1 Oslo:BOX = 1 Kobe:K-9",
    "1 Kobe:K-9 = 1 Oslo:BOX",
    "12 Oslo:BOX = 1 Lima:P-17",
    "1 Oslo:BOX = 1 Oslo:BOX",
  ] {
    expect withdraw(edit builder, other) fails NotStanding {}
  }

  expect builder.list("Oslo", "BOX") == parse_all([box_of_12, carton_of_100])
  expect builder.list("Kobe", "K-9") fails :company("Kobe")
  expect builder.list("Lima", "P-18") fails :code("P-18")
  expect "{NotStanding {}}" == "no statement stands between those two codes in that ratio"
}

test "an item splits, and a part takes a code that it had to refuse" {
  (carton_of_bags, second_code) = ("1 Pune:8841 = 4 Kobe:K-9", "1 Pune:8841 = 50 Lima:P-18")
  var builder = accepting([box_of_12, carton_of_100, carton_of_bags])
  expect offer(edit builder, second_code) is some(:two_codes(_))
  expect withdraw(edit builder, carton_of_100).statement == parse(carton_of_100)
  expect translate(builder.build(), "1 Oslo:BOX", to: "Kobe") is none
  expect translate(builder.build(), "1 Pune:8841", to: "Kobe") == "4 Kobe:K-9"
  expect builder.list("Kobe", "K-9") == [parse(carton_of_bags)]
  expect offer(edit builder, second_code) is none

  rejection = try offer(edit builder, carton_of_100)
  expect rejection.chain() == [parse(second_code)]
  expect "{rejection}".starts_with("Lima would have both P-18 and P-17 for one item")
}

test "an amount that's stated equal to itself keeps its code, and the other company is unknown" {
  box_is_itself = "1 Oslo:BOX = 1 Oslo:BOX"
  var builder = accepting([box_of_12, box_is_itself])
  expect withdraw(edit builder, box_of_12).statement == parse(box_of_12)
  expect builder.code_count() == 1
  expect translate(builder.build(), "2 Oslo:BOX", to: "Oslo") == "2 Oslo:BOX"
  expect translate(builder.build(), "2 Oslo:BOX", to: "Lima") fails :company("Lima")
  expect builder.list("Lima", "P-17") fails :company("Lima")

  expect withdraw(edit builder, "1 Oslo:BOX = 2 Oslo:BOX") fails NotStanding {}
  expect withdraw(edit builder, "3 Oslo:BOX = 3 Oslo:BOX").statement == parse(box_is_itself)
}

test "withdrawing a code returns its statements, oldest first, and then fails as a list does" {
  var builder = accepting([carton_of_100, boxes_to_cartons, piece_is_itself, box_of_12])
  expect builder.withdraw_code("Lima", "P-17")
    == parse_all([carton_of_100, piece_is_itself, box_of_12])
  expect builder.list("Oslo", "BOX") == [parse(boxes_to_cartons)]
  expect builder.withdraw_code("Lima", "P-17") fails :company("Lima")

  for line in [box_of_12, carton_of_100, paint_as_q17] { expect offer(edit builder, line) is none }

  _ = withdraw(edit builder, boxes_to_cartons)
  expect builder.withdraw_code("Lima", "P-17") == parse_all([box_of_12, carton_of_100])
  expect builder.code_count() == 2
  saved = builder.save()
  expect builder.withdraw_code("Lima", "P-17") fails :code("P-17")
  expect builder.save() == saved
}

// The three sizes are kept on the short shelf, on the long one, and apart from both.
test "when a code is withdrawn, the repeats that it leaves go on naming their own codes" {
  bag = "Kobe:" + each("K-9", "K".repeat(16), "K".repeat(32))
  bag_of_6 = "1 {bag} = 6 Lima:P-17"
  (box_of_bags, cartons_to_bags) = ("1 Oslo:BOX = 2 {bag}", "3 Pune:8841 = 50 {bag}")
  var builder =
    accepting([box_of_12, carton_of_100, bag_of_6, boxes_to_cartons, box_of_bags, cartons_to_bags])
  expect builder.withdraw_code("Lima", "P-17") == parse_all([box_of_12, carton_of_100, bag_of_6])
  expect builder.list("Oslo", "BOX") == parse_all([boxes_to_cartons, box_of_bags, cartons_to_bags])
  expect withdraw(edit builder, cartons_to_bags).chain == parse_all([boxes_to_cartons, box_of_bags])
  expect translate(builder.build(), "3 Pune:8841", to: "Kobe") == "50 {bag}"
}

test "withdrawing a code forgets another that only its statements named" {
  var builder = accepting([box_of_12, carton_of_100, cartons_to_k9])
  expect builder.withdraw_code("Pune", "8841") == parse_all([carton_of_100, cartons_to_k9])
  expect builder.code_count() == 2
  expect builder.list("Kobe", "K-9") fails :company("Kobe")
  expect translate(builder.build(), "1 Oslo:BOX", to: "Lima") == "12 Lima:P-17"
}

test "withdrawing a code splits its item, and the parts can be linked in another ratio" {
  bag_to_graz = "1 Kobe:K-9 = 3 Graz:7"
  var builder = accepting([box_of_12, carton_of_100, cartons_to_k9, bag_to_graz])
  expect builder.withdraw_code("Pune", "8841") == parse_all([carton_of_100, cartons_to_k9])
  expect builder.code_count() == 4 and builder.list("Kobe", "K-9") == [parse(bag_to_graz)]
  expect translate(builder.build(), "1 Oslo:BOX", to: "Kobe") is none
  expect offer(edit builder, "1 Oslo:BOX = 5 Kobe:K-9") is none
  expect translate(builder.build(), "1 Lima:P-17", to: "Graz") == "5/4 Graz:7"
}
