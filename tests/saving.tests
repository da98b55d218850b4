// Worked examples of saving a builder and restoring it.

import crosswalk { Builder, Image }
import ./examples {
  accepting, box_of_12, boxes_to_cartons, carton_of_100, offer, parse, parse_all, translate,
  withdraw,
}

test "a restored builder goes on from where the saved one was, and leaves that alone" {
  lines = [box_of_12, carton_of_100, boxes_to_cartons]
  first = accepting(lines)
  var restored = Builder.restore(first.save())
  expect withdraw(edit restored, carton_of_100).statement == parse(carton_of_100)
  expect translate(restored.build(), "1 Pune:8841", to: "Lima") == "100 Lima:P-17"
  expect offer(edit restored, carton_of_100) is none

  reordered = parse_all([box_of_12, boxes_to_cartons, carton_of_100])
  expect restored.list("Lima", "P-17") == reordered
  expect Builder.restore(restored.save()).list("Lima", "P-17") == reordered
  expect first.list("Lima", "P-17") == parse_all(lines)
}

test "a restored statement keeps its fraction, and its image translates any quantity" {
  half_box = "1/2 Oslo:BOX = 6 Lima:P-17"
  restored = Builder.restore(accepting([half_box, carton_of_100, box_of_12]).save())
  expect restored.list("Oslo", "BOX") == parse_all([half_box, carton_of_100])

  image = restored.build()
  expect translate(image, "-5/2 Oslo:BOX", to: "Pune") == "-3/10 Pune:8841"
  expect translate(image, "-3/10 Pune:8841", to: "Oslo") == "-5/2 Oslo:BOX"
  expect translate(image, "0 Oslo:BOX", to: "Pune") == "0 Pune:8841"
}

test "an empty builder is saved and restored" {
  var restored = Builder.restore(Builder().save())
  expect restored.code_count() == 0
  expect offer(edit restored, box_of_12) is none
}

test "a restored builder names the same company, even one that had no codes when it was saved" {
  kobe_first = "1 Kobe:K-9 = 1 Oslo:BOX"
  var first = accepting([kobe_first, box_of_12])
  _ = withdraw(edit first, kobe_first)
  var builder = each(copy first, Builder.restore(first.save()))
  expect builder.list("Kobe", "K-9") fails :company("Kobe")
  expect builder.build() == accepting([box_of_12]).build()

  for line in [kobe_first, "1 Kobe:K-10 = 1 Lima:P-18", "1 Kobe:K-10 = 1 Pune:8841"] {
    expect offer(edit builder, line) is none
  }

  expect offer(edit builder, boxes_to_cartons) is some(:two_codes(conflict))
    and conflict.company == "Kobe"
}

test "saved bytes that are cut or altered are refused, and aren't an image" {
  builder = accepting([box_of_12, carton_of_100])
  saved = builder.save()
  for size in 0..saved.size { expect Builder.restore(saved[..size]) fails _ }
  for bit in 0..saved.size * 8 {
    var bytes = copy saved
    bytes[bit / 8] ^= u8(1) << (bit % 8)
    match bit / 8 {
      0..=3 => expect Builder.restore(bytes) fails :not_a_saved_builder
      4 => expect Builder.restore(bytes) fails :unknown_version(_)
      else => expect Builder.restore(bytes) fails :wrong_checksum
    }
  }

  for extra in 0..256 {
    expect Builder.restore(saved + [u8(extra)]) fails :wrong_checksum
  }

  expect Builder.restore(builder.build()) fails :not_a_saved_builder
  expect Image.open(saved) fails :not_an_image
}
