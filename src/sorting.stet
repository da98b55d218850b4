// Sorts strings a few bytes at a time, as plain numbers, which vector instructions do quickly.

import sorted/numbers

// Some keys whose strings agree on their first `depth` bytes.
type Tie { start: Int, end: Int, depth: Int }

// Returns the positions of the strings `text[bounds[n]..bounds[n + 1]]`, in the strings' order.
pub fn order_of(text: [u8], bounds: [Int]) -> List<u32> {
  require 1 <= bounds.size <= 1 << 32, bounds.last() == text.size

  // From its high bits down, a key has `step` bytes of its string, 3 bits for how many are left
  // (counting no further than one past those), and the string's position.
  count = bounds.size - 1
  position_bits = count.bit_width()
  position_mask = (u64(1) << position_bits) - 1
  step = min(6, (61 - position_bits) / 8)
  byte_mask = ~(u64.max_value() >> (8 * step))

  var keys = List.filled_by(count, position => u64(position))
  var ties: List<Tie> = [Tie { start: 0, end: count, depth: 0 }]
  while ties.pop() is some(Tie { start, end, depth }) {
    for edit key in keys[start..end] {
      position = Int(key & position_mask)
      rest = text[bounds[position] + depth..bounds[position + 1]]
      bytes = rest.load_le64_padded().swap_bytes() & byte_mask
      key = bytes | u64((min(rest.size, step + 1) << position_bits) | position)
    }

    if not keys[start..end].is_sorted() { numbers.sort_u64s(edit keys[start..end]) }

    var first = start
    for next in start + 1..=end {
      if next < end and (keys[next] ^ keys[first]) <= position_mask { continue }
      goes_on = (keys[first] >> position_bits) & 7 > step
      if next - first > 1 and goes_on {
        ties.push(Tie { start: first, end: next, depth: depth + step })
      }

      first = next
    }
  }

  keys.map(key => u32(key & position_mask))
}
