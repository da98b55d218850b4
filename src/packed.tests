fn read_all(image: [u8]) -> List<Int> {
  var input = cursor.new(image)
  numbers = Table.read(edit input)
  List.filled_by(numbers.count, index => numbers.get(index))
}

fn written(numbers: [Int]) -> List<u8> {
  var image = List<u8>()
  write(edit image, numbers)
  image
}

test "the layout, worked by hand" {
  expect written([6, 1, 4]) == concat([[3, 0, 0, 0, 3, 0b00_001_110, 0b1], [u8(0); 14]])
}

test "numbers of every width read back, wherever the last word ends" {
  width = each(1..64)
  for count in [0, 1, 63, 64, 65] {
    numbers = List.filled_by(count, i => Int(~(u64(i) *% 0x9e37_79b9_7f4a_7c15) >> (64 - width)))
    expect read_all(written(numbers)) == numbers

    var image = List<u8>()
    blank = append_zeros(edit image, count, width)
    for index, number in reverse numbers { blank.put(edit image, index, number) }
    expect read_all(image) == numbers
  }
}

test "a table that's cut short or has an impossible width is refused" {
  var image = written([6, 1, 4])
  for size in 0..image.size { expect read_all(image[..size]) fails cursor.Error { .. } }
  image[4] = each(0, 64)
  expect read_all(image) fails Damaged.malformed(_)
}
