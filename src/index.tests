import cursor
import ./rings { Cycles, Ring }

const position_width = 10

// Puts each code on a ring of its own, in the one company.
fn lone_shortcuts(count: Size) -> Shortcuts {
  cycles = Cycles {
    rings: List.filled_by(count, number => Ring { lowest: u32(number), size: 1 }),
    ring_of: List.filled_by(count, number => u32(number)),
  }

  width = shortcut_width(position_width)
  var image = List<u8>()
  rings.write(
    edit image,
    cycles,
    List.filled(count, u32(0)),
    rings.spans_for([count], width),
    width,
  )
}

// Expects an index to answer as a search of a plain list does. Returns how many codes it left out.
fn expect_like_list(codes: [Text], others: [Text]) -> Int {
  sorted = Set.of(codes).keys().sorted()
  bytes = dictionary.encode(sorted.map(code => code[..]))
  var input = cursor.new(bytes)
  known = Dictionary.read(edit input)
  shortcuts = lone_shortcuts(sorted.size)
  var slots = List.filled(byte_size(known.count), u8(0))
  fill(edit slots, known, 0, shortcuts, position_width)

  index = Index { slots, width: position_width }
  expect index.is_right(known, 0, shortcuts)
  for other in others {
    expect index.find(index.start_search(other), known, other)?.position == sorted.find(other)
  }

  var left_out = 0
  for position, code in sorted {
    hit = index.find(index.start_search(code), known, code) else panic("a code is lost")
    expect hit.position == position
    expect hit.shortcut == shortcuts.get(position) or hit.shortcut == no_shortcut
    left_out += Int(hit.shortcut == no_shortcut)
  }

  left_out
}

test "any codes are found, and no others" (codes: List<Text>, others: List<Text>) {
  _ = expect_like_list(codes, others)
}

test "ordinary codes all have slots" {
  count = each(5, 20, 100, 1000)
  codes = List.filled_by(2 * count, n => "P-{n}")
  expect expect_like_list(codes[..count], codes[count..]) == 0
}

test "codes that collide are left to the dictionary" {
  ends = "x".repeat(128)
  codes = List.filled_by(320, n => ends + n.zero_pad(3) + ends)
  expect expect_like_list(codes[..300], codes[300..]) == 300 - longest_search
}
