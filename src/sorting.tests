import random

fn expect_like_plain_sort(strings: [List<u8>]) {
  var bounds: List<Int> = [0]
  for index, string in strings { bounds.push(bounds[index] + string.size) }
  expect order_of(strings.flatten(), bounds).map(position => strings[position]) == strings.sorted()
}

test "any strings" (strings: List<List<u8>>) { expect_like_plain_sort(strings) }

test "strings that tie for long, or end in zeros" {
  var rng = random.new(1)
  count = each(0, 1, 50, 10_000)
  expect_like_plain_sort(List.filled_by(count, _ => {
    List.filled_by(rng.below(24), _ => if rng.chance(0.9) { u8(0) } else { 255 })
  }))
}
