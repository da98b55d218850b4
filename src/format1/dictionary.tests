import /tests/words { awkward_words }
import ./writer { write_dictionary }

fn written(codes: [Str]) -> List<u8> {
  var image = List<u8>()
  write_dictionary(edit image, codes)
  image
}

fn opened(image: [u8]) -> Dictionary {
  var input = cursor.new(image)
  Dictionary.read(edit input)
}

// Expects a dictionary to answer as a search of a plain list does.
fn expect_like_list(codes: [Text], others: [Text]) {
  sorted = Set.of(codes).keys().sorted()
  image = written(sorted.map(code => code[..]))
  dictionary = opened(image)
  expect dictionary.count == sorted.size
  for number, code in sorted {
    expect dictionary.find(code) == number and dictionary.code_at(number) == code
  }

  for other in others { expect dictionary.find(other) == sorted.find(other) }
}

test "the layout, worked by hand" {
  expect written(["P-10", "P-12", "P-2"]) == concat([
    [3, 0, 0, 0],
    [2, 'P', '-'],
    ['1', '0', 0, 0, 0, 0, 0, 0],
    [1, 0, 0, 0, 1],
    [u8(0); 16],
    [7, 0x02, '1', '0', 0x11, '2', 0x01, '2'],
  ])
}

test "any codes are found, and no others" (codes: List<Text>, others: List<Text>) {
  expect_like_list(codes, others)
}

test "codes that differ late, by their length, or inside a character" {
  stem = each("", "12345678", "a stem that's too long for half a byte")
  words = awkward_words().map(word => stem + word)
  spacing = each(1, 2, 7)
  var codes = List.filled_by(words.size / spacing, i => words[i * spacing])

  // With a code that lacks the stem, there's no common prefix, and all the keys are equal.
  if each(false, true) { codes.push("z") }
  expect_like_list(codes, words)
}

test "a prefix may end inside a character, and a dictionary may be empty" {
  expect_like_list(["è", "é"], ["", "e", "ê"])
  expect_like_list([], ["", "a"])
}

test "with any bit flipped, a dictionary is refused or is still sound" {
  codes = awkward_words().sorted()[150..185] + ["one code that needs the long counts"]
  original = written(codes.sorted().map(code => code[..]))
  for bit in 0..original.size * 8 {
    var image = copy original
    image[bit / 8] ^= u8(1) << (bit % 8)
    dictionary = opened(image) catch _ { continue }
    found = List.filled_by(dictionary.count, number => dictionary.code_at(number))
    expect found.is_sorted()
    for number, code in found { expect dictionary.find(code) == number }
  }
}
