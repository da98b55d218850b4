test "every byte counts, at every size" {
  size = each(0..100)
  original = List.filled_by(size, at => u8(at))
  expect is_same(original, original)
  expect not is_same(original, original + [0]) and hash(original) != hash(original + [0])
  expect hash(original, 1) != hash(original, 2)
  for at in 0..size {
    var changed = copy original
    changed[at] ^= 0x80
    expect not is_same(original, changed) and hash(original) != hash(changed)
  }
}

// Saved images depend on these, which were worked out by a separate program.
test "the hash never changes" {
  expect hash("x") == 0xffb9_1132_7fc7_5461
  expect hash("y") == 0x8555_a5fc_a626_e04a
  expect hash("4006381333931") == 0x3ec5_3e1a_97a3_8afa
  expect hash("CATALOGUE/HARDWARE/000123456") == 0xbd5e_0e93_303b_23f1
  expect hash("a code that is longer than thirty-two bytes") == 0xe9ba_d9af_ed04_9a20
}
