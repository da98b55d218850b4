const wide = 41

// In these tests each company has two codes, and a code's label is its number.
fn pairs(company_count: Size, width: ShortcutWidth = wide) -> List<Span> {
  spans_for(List.filled(company_count, 2), width)
}

// Writes some rings, and leaves each other code in a ring of its own.
fn written(chosen: [List<Int>], company_count: Size, width: ShortcutWidth = wide) -> List<u8> {
  var groups = chosen.filter(ring => not ring.is_empty()), image = List<u8>()
  for number in 0..2 * company_count {
    if not chosen.any(ring => ring.has(number)) { groups.push([number]) }
  }

  groups.sort()
  var ring_of = List.filled(2 * company_count, u32(0))
  for ring, group in groups {
    for number in group { ring_of[number] = u32(ring) }
  }

  rings = groups.map(group => Ring { lowest: u32(group[0]), size: u32(group.size) })
  labels = groups.flatten().map(number => u32(number))
  _ = write(edit image, Cycles { rings, ring_of }, labels, pairs(company_count, width), width)
  image
}

fn opened(image: [u8], company_count: Size, width: ShortcutWidth = wide) -> (Rings, Shortcuts) {
  var input = cursor.new(image)
  rings = Rings.read(edit input)
  (rings, rings.check(pairs(company_count, width), 2 * company_count, width))
}

fn expect_like_lists(chosen: [List<Int>], company_count: Size, width: ShortcutWidth) {
  image = written(chosen, company_count, width)
  (rings, shortcuts) = opened(image, company_count, width)
  for ring in chosen {
    for start in ring {
      expect rings.label(start) == start and shortcuts.get(start) >> width == 0
      for span in pairs(company_count, width) {
        expected = ring.first_where(number => number / 2 == span.company)
        expect rings.find(start, shortcuts.get(start), span) == expected
        expect rings.find(start, no_shortcut, span) == expected
      }
    }
  }
}

// Makes a ring with a code in each company whose bit is set. The two sides share no code.
fn ring_through(companies: u64, side: Int) -> List<Int> {
  var ring = List<Int>()
  for company in 0..64 {
    if (companies >> company) & 1 == 1 { ring.push(2 * company + (company % 3 + side) % 2) }
  }

  ring
}

test "every ring of up to eleven companies leads from each code to each other" {
  for companies in 1..1 << 11 {
    expect_like_lists([ring_through(u64(companies), 0)], 11, wide)
  }
}

test "so do any two of up to 64, however narrow the shortcuts" (
  first: u64,
  second: u64,
  width: ShortcutWidth,
) {
  expect_like_lists([ring_through(first, 0), ring_through(second, 1)], 64, width)
  expect_like_lists([ring_through(~first, 0), ring_through(~second, 1)], 64, width)
}

fn fault_in(image: [u8], company_count: Size) -> Text? {
  _ = opened(image, company_count) catch Damaged(damage) {
    return "{damage}".trim_prefix("the image is malformed: ")
  }

  none
}

fn fault_in_tables(cells: [Int], skips: [Int] = []) -> Text? {
  var image = List<u8>()
  packed.write(edit image, cells)
  packed.write(edit image, skips)
  fault_in(image, cells.size.ceil_div(2))
}

test "cells that aren't rising rings are refused" {
  out_of_order = "a ring doesn't go through the companies in order"
  expect fault_in_tables([2, 1, 4, 3, 0, 5]) is none
  expect fault_in_tables([2, 1, 4, 3, 0]) == "the cells are miscounted"
  expect fault_in_tables([6, 1, 2, 3, 4, 5]) == "a link leads nowhere"
  expect fault_in_tables([6 << 3, 1, 2, 3, 4, 5]) == "a code has no pack size"
  expect fault_in_tables([2, 2, 0, 3, 4, 5]) == "two links lead to one code"
  expect fault_in_tables([1, 0, 2, 3, 4, 5]) == out_of_order  // One company has both codes.
  expect fault_in_tables([4, 1, 0, 3, 2, 5]) == out_of_order  // The ring falls twice.
  expect fault_in_tables([2, 3, 1, 0, 4, 5]) == out_of_order  // It goes round twice.
  expect fault_in_tables([2, 1, 2, 3, 4, 5]) == out_of_order  // It doesn't close.
}

test "only the right skip links are accepted" {
  // One ring has the even codes of thirteen companies.
  cells = List.filled_by(26, number => if number % 2 == 0 { (number + 2) % 26 } else { number })
  skips: List<Int> = [0b1111, (8 << 4) | 0b1111, (16 << 4) | 0b1111, (24 << 4) | 0b0001]
  expect fault_in_tables(cells, skips) is none

  mismatch = "the skip links don't match their rings"
  expect fault_in_tables(cells, skips[..3]) == mismatch
  expect fault_in_tables(cells, skips + [0]) == mismatch
  var changed = copy skips
  changed[each(0..4)] ^= 1 << each(0..9)
  expect fault_in_tables(cells, changed) == mismatch
}

// Returns the most links that any walk follows, on a ring through evenly spaced companies.
fn longest_walk(ring_size: Size, spacing: Size, company_count: Size) -> Int {
  ring = List.filled_by(ring_size, place => 2 * spacing * place)
  image = written([ring], company_count)
  (rings, shortcuts) = opened(image, company_count)
  var longest = 0
  for span in pairs(company_count) {
    for start in ring {
      var here = rings.set_out(start, shortcuts.get(start), span) else continue
      var steps = 0
      while not span.has(here) {
        steps += 1
        here = rings.step(here, span) else break
      }

      longest = max(longest, steps)
    }
  }

  longest
}

test "skip links keep every walk short" {
  for ring_size in 1..=40 {
    most = if ring_size <= 12 { 11 } else if ring_size < 20 { 7 } else { 3 }
    expect longest_walk(ring_size, 1, 40) <= most
      and longest_walk(ring_size, 40 / ring_size, 40) <= most
  }

  expect longest_walk(225, 2, 451) == 4
  expect longest_walk(30, 1, 451) == 30
}

test "only a long ring has skip links" {
  (ring_size, expected) = each((12, 0), (13, 5), (20, 10), (40, 10))
  image = written([List.filled_by(ring_size, company => 2 * company)], 40)
  expect opened(image, 40).0.skips.count == expected
}

// Saved images depend on where this limit is, but one that reaches it is too large to keep here.
test "a ring has no skip links if a shortcut couldn't say where they start" {
  (width, expected) = each((8, 4), (9, 8))
  image = written([ring_through(0x1fff, 0), ring_through(0x1fff, 1)], 13, width)
  expect opened(image, 13, width).0.skips.count == expected
}
