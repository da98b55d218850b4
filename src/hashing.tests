test "every byte counts, at every size" {
  size = each(0..100)
  original = List.filled_by(size, at => u8(at))
  expect is_same(original, original)
  expect not is_same(original, original + [0]) and hash(original) != hash(original + [0])
  expect hash(original, 1) != hash(original, 2)
  for at in 0..size {
    var changed = copy original
    changed[at] ^= 0x80
    expect not is_same(original, changed) and hash(original) != hash(changed)
  }
}
