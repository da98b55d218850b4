import ../tests/words { awkward_words }

fn opened(image: [u8]) -> Dictionary {
  var input = cursor.new(image)
  dictionary = Dictionary.read(edit input)
  dictionary.check()
  dictionary
}

// Expects a dictionary to answer as a search of a plain list does.
fn expect_like_list(codes: [Text], others: [Text]) {
  sorted = Set.of(codes).keys().sorted()
  image = encode(sorted.map(code => code[..]))
  dictionary = opened(image)
  expect dictionary.map(code => code.utf8_lossy()) == sorted
  expect dictionary.count == sorted.size
  for number, code in sorted {
    expect dictionary.find(code) == number and dictionary.code_at(number) == code
  }

  for other in others { expect dictionary.find(other) == sorted.find(other) }
}

test "the layout, worked by hand" {
  expect encode(["P-10", "P-12", "P-2"]) == concat([
    [3, 0, 0, 0, 2],
    [1, 2, 'P', '-'],
    [2, '1', '0', 2, '1', '2', 1, '2', 0],
    [u8(0); 8],
  ])
}

test "each shared beginning becomes a stem" {
  beginnings: List<Text> = ["BOLTS AND NUTS/", "BOLTS AND WASHERS/", "ROPE BY THE METRE/"]
  codes = beginnings.flat_map(stem => List.filled_by(1000, n => stem + n.zero_pad(3)))
  expect_like_list(codes, beginnings)
  image = encode(codes.map(code => code[..]))
  expect opened(image).stems == beginnings.map(stem => stem[..]) and image.size < 4 * 3000 + 100
}

test "a few long codes don't make the others any wider" {
  spacing = each(5, 500)
  codes =
    List.filled_by(1000, n => n.zero_pad(3) + "x".repeat(if n % spacing == 0 { 900 } else { 0 }))
  expect_like_list(codes, [])
  expect encode(codes.map(code => code[..])).size < 3 * codes.sum(code => code.size) + 16 * 1000
}

test "any codes are found, and no others" (codes: List<Text>, others: List<Text>) {
  expect_like_list(codes, others)
}

test "codes that differ late, by their length, or inside a character" {
  stem = each("", "12345678", "a stem that's longer than most codes")
  words = awkward_words().map(word => stem + word)
  spacing = each(1, 2, 7)
  var codes = List.filled_by(words.size / spacing, i => words[i * spacing])

  // With a code that lacks the stem, there's no common prefix.
  if each(false, true) { codes.push("z") }
  expect_like_list(codes, words)
}

test "a stem never ends inside a character, and a dictionary may be empty" {
  expect_like_list(["è", "é"], ["", "e", "ê"])
  expect_like_list([], ["", "a"])
}

test "with any bit flipped, a dictionary is refused or is still sound" {
  codes =
    awkward_words().sorted()[150..185] + ["one code that's long enough to need a stem of its own"]
  original = encode(codes.sorted().map(code => code[..]))
  for bit in 0..original.size * 8 {
    var image = copy original
    image[bit / 8] ^= u8(1) << (bit % 8)
    dictionary = opened(image) catch _ { continue }
    found = List.filled_by(dictionary.count, number => dictionary.code_at(number))
    expect found.is_sorted()
    for number, code in found { expect dictionary.find(code) == number }
  }
}
