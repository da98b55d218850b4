import ./writer { Labeled, write_rings }

// In these tests each company has two codes, and a code's label is its number.
fn spans_for(company_count: Size) -> List<Span> {
  List.filled_by(company_count, company => Span { start: 2 * company, end: 2 * company + 2 })
}

// Writes one ring, and leaves each other code in a ring of its own.
fn written(ring: [Int], company_count: Size) -> List<u8> {
  var groups: List<List<Int>> = [ring.list()], image = List<u8>()
  for number in 0..2 * company_count {
    if not ring.has(number) { groups.push([number]) }
  }

  write_rings(edit image, groups.map(group => group.map(n => Labeled {
    number: u32(n),
    label: u32(n),
  })))

  image
}

fn opened(image: [u8], company_count: Size) -> Rings {
  var input = cursor.new(image)
  Rings.read(edit input, spans_for(company_count), 2 * company_count)
}

fn expect_like_list(ring: [Int], company_count: Size) {
  image = written(ring, company_count)
  rings = opened(image, company_count)
  for start in ring {
    expect rings.label(start) == start
    for company, span in spans_for(company_count) {
      expect rings.find(start, span) == ring.first_where(number => number / 2 == company)
    }
  }
}

// Makes a ring with a code in each company whose bit is set.
fn ring_of(companies: u64) -> List<Int> {
  var ring = List<Int>()
  for company in 0..64 {
    if (companies >> company) & 1 == 1 { ring.push(2 * company + company % 3 % 2) }
  }

  ring
}

test "every ring of up to eleven companies leads from each code to each other" {
  for companies in 1..1 << 11 { expect_like_list(ring_of(u64(companies)), 11) }
}

test "so does any ring of up to 64" (companies: u64) {
  expect_like_list(ring_of(companies), 64)
  expect_like_list(ring_of(~companies), 64)
}

fn fault_in(cells: [Int], skips: [Int] = []) -> Text? {
  var image = List<u8>()
  packed.write(edit image, skips)
  packed.write(edit image, cells)
  _ = opened(image, 3) catch Damaged(damage) {
    return "{damage}".trim_prefix("the image is malformed: ")
  }

  none
}

test "cells that aren't rising rings are refused" {
  out_of_order = "a ring doesn't go through the companies in order"
  expect fault_in([2, 1, 4, 3, 0, 5]) is none
  expect fault_in([2, 1, 4, 3, 0]) == "the cells are miscounted"
  expect fault_in([6, 1, 2, 3, 4, 5]) == "a link leads nowhere"
  expect fault_in([6 << 3, 1, 2, 3, 4, 5]) == "a code has no pack size"
  expect fault_in([2, 2, 0, 3, 4, 5]) == "two links lead to one code"
  expect fault_in([1, 0, 2, 3, 4, 5]) == out_of_order  // One company has both codes.
  expect fault_in([4, 1, 0, 3, 2, 5]) == out_of_order  // The ring falls twice.
  expect fault_in([2, 3, 1, 0, 4, 5]) == out_of_order  // It goes through the companies twice.
  expect fault_in([2, 1, 2, 3, 4, 5]) == out_of_order  // It doesn't close.
}

test "skip links that would mislead a walk are refused" {
  // The ring is 0, 2, 4, and the links 6 and 7 go by the first two skip links.
  cells = [2, 1, 7, 3, 6, 5]
  strays = "a skip link strays from its ring"
  expect fault_in(cells, [1, 8]) is none
  expect fault_in(cells, [1]) == "a link leads nowhere"
  expect fault_in(cells, [1, 12]) == "a link leads nowhere"
  expect fault_in(cells, [0, 8]) == strays      // The run has no start.
  expect fault_in(cells, [1, 9]) == strays      // A run starts partway round.
  expect fault_in(cells, [1, 8, 4]) == strays   // It falls.
  expect fault_in(cells, [1, 8, 10]) == strays  // It goes on to another ring.
  expect fault_in(cells, [1, 8, 12]) == strays  // It goes past the last code.
}

// Returns the most cells that any walk reads, on a ring through every other company.
fn longest_walk(ring_size: Size) -> Int {
  ring = List.filled_by(ring_size, place => 4 * place + 2)
  company_count = 2 * ring_size + 1
  image = written(ring, company_count)
  rings = opened(image, company_count)
  var longest = 0
  for span in spans_for(company_count) {
    for start in ring {
      var here = start, steps = 0
      while not span.has(here) {
        steps += 1
        here = rings.step(here, span) else break
      }

      longest = max(longest, steps)
    }
  }

  longest
}

test "skip links keep every walk short" {
  for ring_size in 1..=40 { expect longest_walk(ring_size) <= 12 }
  expect longest_walk(225) == 30
}

test "only a long ring has skip links, and it has few" {
  (ring_size, expected) = each((8, 0), (9, 3), (40, 7))
  image = written(List.filled_by(ring_size, company => 2 * company), 40)
  expect opened(image, 40).skips.count == expected
}
