// Each case changes one part of a sound image, puts the checksum right, and expects the very reason
// why it's refused. So a check can't be lost behind another that happens to refuse the same image.

import crosswalk { Image }
import ./checksums { sealed }

fn fault_in(format: u8, parts: [List<u8>]) -> Text? {
  bytes = sealed(concat(["XWLK", [format], parts.flatten()]))
  _ = Image.open(bytes) catch damage { return "{damage}".trim_prefix("the image is malformed: ") }
  none
}

// A packed table of up to eight numbers, a byte for each.
fn table_of(numbers: [u8]) -> List<u8> {
  padding = if numbers.is_empty() { 8 } else { 16 - numbers.size }
  concat([[u8(numbers.size), 0, 0, 0, 8], numbers, List.filled(padding, u8(0))])
}

// In these images A has the codes x and y, and B has none. A cell's link is its low two bits.
data Format2 {
  name: List<u8> = ['A'],
  count: u8 = 2,
  tail_width: List<u8> = [1],
  stems: List<u8> = [1, 0],
  entries: List<u8> = [1, 'x', 1, 'y'],
  pack_sizes: List<u8> = [1, 1, 3, 1, 2],
  cells: List<u8> = table_of([0, 1]),
  skips: List<u8> = table_of([]),
  slots: List<u64> = [0, slot_of_y, slot_of_x, 0],
}

const slot_of_x: u64 = 0x8400_0000_0000_0009
const slot_of_y: u64 = 0x2800_0000_0000_000a

fn Format2.fault(self) -> Text? {
  first =
    concat([[u8(@name.size)], @name, [@count, 0, 0, 0], @tail_width, @stems, @entries, [u8(0); 8]])
  second = concat([[1, 'B'], [u8(0); 14]])
  indexes = @slots.flat_map(slot => slot.le_bytes().list())
  fault_in(2, [[2], first, second, @pack_sizes, @cells, @skips, indexes])
}

data Format1 {
  name: List<u8> = ['A'],
  count: u8 = 2,
  prefix: List<u8> = [0],
  key: u8 = 'x',
  starts: List<u8> = table_of([0]),
  entries: List<u8> = [1, 'x', 1, 'y'],
  pack_sizes: List<u8> = [1, 1, 3, 1, 2],
  cells: List<u8> = table_of([0, 1]),
  skips: List<u8> = table_of([]),
}

fn Format1.fault(self) -> Text? {
  codes =
    concat([[@count, 0, 0, 0], @prefix, [@key], [u8(0); 7], @starts, [u8(@entries.size)], @entries])
  first = concat([[u8(@name.size)], @name, codes])
  second = concat([[1, 'B'], [u8(0); 5], table_of([]), [0]])
  fault_in(1, [[2], first, second, @pack_sizes, @skips, @cells])
}

test "the images that the others start from are sound" {
  expect Format2 {}.fault() is none and Format1 {}.fault() is none
}

test "what isn't an image of a known format is refused, in words" {
  format = each(u8(0), 3)
  expect fault_in(format, []) == "the image has format {format}, which this package can't read"

  (bytes, reason) = each(
    ("XWLK\u{2}sum", "this isn't a crosswalk image"),
    ("XWLK\u{2}sums", "the image has been changed or cut short"),
  )

  expect Image.open(bytes) fails damage and "{damage}" == reason
}

test "a bad name is refused" {
  (name, fault) = each((u8('B'), "two companies have one name"), (0xff, "a name isn't UTF-8"))
  expect Format2 { name: [name] }.fault() == fault and Format1 { name: [name] }.fault() == fault
}

test "a pack size with a zero in it is refused" {
  pack_sizes: List<u8> = each([1, 0, 1, 2], [1, 1, 0, 1, 2], [1, 1, 3, 0], [1, 1, 3, 2, 0, 0])
  fault = "a pack size has a zero in it"
  expect Format2 { pack_sizes }.fault() == fault and Format1 { pack_sizes }.fault() == fault
}

test "bad cells are refused" {
  (cells, fault) = each(
    (table_of([0]), "the cells are miscounted"),
    (table_of([0, 1, 2]), "the cells are miscounted"),
    (table_of([0, 2]), "a link leads nowhere"),
    (table_of([0, 0b1_01]), "a code has no pack size"),
    (table_of([1, 0]), "a ring doesn't go through the companies in order"),
    ([2, 0, 0, 0, 64], "a table has an impossible width"),
    ([0xff, 0xff, 0xff, 0xff, 63], "a part runs past the end"),
  )

  expect Format2 { cells }.fault() == fault and Format1 { cells }.fault() == fault
}

test "a skip link that no ring calls for is refused" {
  expect Format2 { skips: table_of([1]) }.fault() == "the skip links don't match their rings"
  expect Format1 { skips: table_of([0]) }.fault() == "a skip link strays from its ring"
}

test "a bad dictionary is refused" {
  expect Format2 { count: 200 }.fault() == "a dictionary's codes are miscounted"
  expect Format2 { tail_width: concat([[u8(0x80); 8], [1]]) }.fault() == "a tail is impossibly wide"

  not_text = "a code isn't UTF-8"
  expect Format2 { stems: [1, 1, 0xc3] }.fault() == not_text
  expect Format2 { entries: [1, 'x', 1, 0xff] }.fault() == not_text

  // The first has no stem, and the second has a tail that's wider than its entry.
  nowhere = "a dictionary's entry leads nowhere"
  expect Format2 { stems: [0] }.fault() == nowhere
  expect Format2 { tail_width: [2], entries: [1, 'x', 0, 3, 'y', 0] }.fault() == nowhere
}

test "codes that are repeated or out of order are refused" {
  fault = "a dictionary is out of order"
  second = each(u8('w'), 'x')
  expect Format2 { entries: [1, 'x', 1, second] }.fault() == fault
  expect Format1 { entries: [1, 'x', 1, second] }.fault() == fault

  // These have several stems, and an entry's first byte is twice its stem's position, plus one.
  expect Format2 { stems: [2, 0, 0], entries: [1, 'x', 3, second] }.fault() == fault
  expect Format2 { stems: [2, 0, 0], entries: [1, 'x', 3, 'y'] }.fault() is none

  // If stems could be used again, a small image with two long ones could take hours to open.
  expect Format2 { stems: [2, 0, 0], entries: [3, 'x', 1, 'y'] }.fault() == fault
}

test "an index is refused unless it's the very one for its codes" {
  slots: List<u64> = each(
    [0, slot_of_y, 0, 0],                   // A code is missing.
    [0, slot_of_x, slot_of_y, 0],           // They're in another order.
    [slot_of_x, slot_of_y, slot_of_x, 0],   // No slot is free.
    [0, slot_of_y, slot_of_x + 2, 0],       // A position is past the last code.
    [0, slot_of_y, slot_of_x | 0b1_00, 0],  // A shortcut leads to skip links.
    [0, slot_of_y, slot_of_x, slot_of_y],   // B has a slot but no codes.
  )

  expect Format2 { slots }.fault() == "an index doesn't match its codes"
}

test "an image has to end with its last part" {
  expect Format2 { slots: [0, slot_of_y, slot_of_x] }.fault() == "a part runs past the end"
  expect Format2 { slots: [0, slot_of_y, slot_of_x, 0, 0] }.fault()
    == "there's more after the last part"
}

test "a bad dictionary of format 1 is refused" {
  expect Format1 { count: 1 }.fault() == "a dictionary's codes are miscounted"
  expect Format1 { count: 3 }.fault() == "a part runs past the end"
  expect Format1 { starts: each(table_of([]), table_of([0, 2])) }.fault()
    == "a dictionary's blocks are miscounted"

  not_text = "a code isn't UTF-8"
  expect Format1 { prefix: [2, 0xff, 'a'] }.fault() == not_text
  expect Format1 { entries: [1, 'x', 1, 0xff] }.fault() == not_text

  not_indexed = "a dictionary's index doesn't match its codes"
  expect Format1 { key: 'w' }.fault() == not_indexed
  expect Format1 { starts: table_of([2]) }.fault() == not_indexed
  expect Format1 { entries: [0x11, 'x', 1, 'y'] }.fault() == not_indexed

  // One keeps more bytes than there are, and the other adds none.
  entries: List<u8> = each([1, 'x', 0x21, 'y'], [1, 'x', 0x10])
  expect Format1 { entries }.fault() == "a dictionary is out of order"
}
