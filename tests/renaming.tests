// Worked examples of giving a code a new text.

import crosswalk { Builder, CodeInUse, NotStanding, Unknown }
import ./examples {
  accepting, box_of_12, box_of_12_as_q17, boxes_to_cartons, carton_of_100, carton_of_100_as_q17,
  offer, paint_as_q17, parse, parse_all, translate, withdraw,
}

test "renamed statements keep their ages, the old code is unknown, and an earlier image has it" {
  var builder = accepting([box_of_12, carton_of_100, boxes_to_cartons])
  earlier = builder.build()
  builder.rename("Lima", "P-17", "Q-17")
  expect builder.list("Oslo", "BOX")
    == parse_all([box_of_12_as_q17, carton_of_100_as_q17, boxes_to_cartons])
  expect builder.code_count() == 3
  expect translate(builder.build(), "5 Oslo:BOX", to: "Lima") == "60 Lima:Q-17"
  expect builder.list("Lima", "P-17") fails :code("P-17")
  expect translate(builder.build(), "1 Lima:P-17", to: "Oslo") fails :code("P-17")
  expect translate(earlier, "5 Oslo:BOX", to: "Lima") == "60 Lima:P-17"
}

test "chains and withdrawals go by the statements as they now read" {
  var builder = accepting([box_of_12, carton_of_100])
  builder.rename("Lima", "P-17", "Q-17")
  expect offer(edit builder, "1 Oslo:BOX = 1 Pune:8841") is some(:wrong_ratio(conflict))
    and conflict.chain == parse_all([box_of_12_as_q17, carton_of_100_as_q17])
  expect withdraw(edit builder, box_of_12) fails NotStanding {}
  expect withdraw(edit builder, box_of_12_as_q17).statement == parse(box_of_12_as_q17)
}

test "a rename frees the old code, and leaves another company's with the same text alone" {
  var builder = accepting([box_of_12, "1 Kobe:P-17 = 2 Pune:77"])
  builder.rename("Lima", "P-17", "Q-17")
  expect translate(builder.build(), "2 Pune:77", to: "Kobe") == "1 Kobe:P-17"
  expect offer(edit builder, "1 Lima:P-17 = 3 Pune:77") is none
  expect translate(builder.build(), "1 Lima:P-17", to: "Kobe") == "3/2 Kobe:P-17"
  expect translate(builder.build(), "1 Lima:Q-17", to: "Kobe") is none
}

test "a code with the same text is left alone even in the same item" {
  var builder = accepting(["1 Kobe:P-17 = 2 Lima:P-17"])
  builder.rename("Lima", "P-17", "Q-17")
  expect builder.list("Kobe", "P-17") == [parse("1 Kobe:P-17 = 2 Lima:Q-17")]
}

test "a rename is saved and restored, and renaming back gives the first image" {
  lines = [box_of_12, carton_of_100, boxes_to_cartons]
  var builder = accepting(lines)
  first = builder.build()
  builder.rename("Lima", "P-17", "Q-17")
  var restored = Builder.restore(builder.save())
  expect restored.list("Lima", "Q-17")
    == parse_all([box_of_12_as_q17, carton_of_100_as_q17, boxes_to_cartons])
  restored.rename("Lima", "Q-17", "P-17")
  expect restored.list("Lima", "P-17") == parse_all(lines) and restored.build() == first
}

test "a code may be renamed to any text, and leaves no trace in the image" {
  var builder = accepting([box_of_12, carton_of_100]), code = "P-17"
  first = builder.build()
  new_codes: List<Text> = ["p-17", "", "é".repeat(20), "P-17"]
  for new_code in new_codes {
    builder.rename("Lima", code, new_code)
    expect translate(builder.build(), "1 Oslo:BOX", to: "Lima") == "12 Lima:{new_code}"
    expect builder.list("Lima", code) fails reason and reason == :code(code)
    code = new_code
  }

  expect builder.build() == first
}

test "two codes trade places by way of a third" {
  var builder = accepting([box_of_12, paint_as_q17])
  builder.rename("Lima", "P-17", "T")
  builder.rename("Lima", "Q-17", "P-17")
  builder.rename("Lima", "T", "Q-17")
  image = builder.build()
  expect translate(image, "1 Oslo:BOX", to: "Lima") == "12 Lima:Q-17"
  expect translate(image, "1 Oslo:BOX", to: "Kobe") is none
  expect translate(image, "1 Kobe:PAINT", to: "Lima") == "3 Lima:P-17"
}

test "a rename to the same code, or of an unknown one, changes nothing" {
  var builder = accepting([box_of_12])
  saved = builder.save()
  builder.rename("Lima", "P-17", "P-17")
  expect builder.save() == saved
  expect builder.rename("Kobe", "K-9", "K-10") fails Unknown.company("Kobe")
  expect builder.save() == saved
  expect builder.rename("Lima", "P-18", each("P-17", "P-18")) fails Unknown.code("P-18")
  expect builder.save() == saved
}

test "a rename to a code that's in use fails, until that code is free" {
  var builder = accepting([box_of_12, paint_as_q17])
  saved = builder.save()
  expect builder.rename("Lima", "P-17", "Q-17") fails CodeInUse { code: "Q-17" }
  expect builder.save() == saved and translate(builder.build(), "1 Oslo:BOX", to: "Kobe") is none
  expect builder.rename("Lima", "P-18", "Q-17") fails Unknown.code("P-18")
  expect builder.save() == saved and translate(builder.build(), "1 Oslo:BOX", to: "Kobe") is none
  builder.rename("Lima", "P-17", "P-17")
  expect builder.save() == saved and translate(builder.build(), "1 Oslo:BOX", to: "Kobe") is none

  _ = withdraw(edit builder, paint_as_q17)
  builder.rename("Lima", "P-17", "Q-17")
  expect builder.list("Oslo", "BOX") == [parse(box_of_12_as_q17)]
  expect "{CodeInUse { code: "Q-17" }}" == "that company already uses the code Q-17"
}
