// Plays a hostile writer, who knows both formats and makes images that no builder would. Their
// companies are in any order and may have no codes, their stems are split anywhere, their padding
// is junk, and their pack sizes aren't reduced. In format 1 a ring may have several runs of skip
// links. After damaging one, the forger puts its indexes and checksum right again.

import crosswalk { Amount, Fraction, Image, Unknown }
import cursor
import leb128
import random { Rng }
import ../src/dictionary { Dictionary }
import ../src/format1/writer
import ../src/index
import ../src/packed { Table }
import ../src/pack_sizes
import ../src/rings { Cycles, Ring, Rings }
import ./checksums { sealed }

const words: List<Text> = [
  "", "\0", "a", "a\0", "aa", "ab", "abcdefghi", "abcdefghj", "b", "è", "èa", "é",
]

// A pack size is one more than its label, over `pack_bottom`.
const label_count = 5
const pack_bottom = 4

data Code { company: Text, text: Text, item: Int, label: Int }

// The codes are in the order of their numbers.
data Draft { companies: List<Text>, codes: List<Code> }

fn draw_draft(edit rng: Rng) -> Draft {
  var companies = List.filled_by([1, 3, 20][rng.below(3)], n => "{n}"), codes = List<Code>()
  rng.shuffle(edit companies)
  for company in companies {
    var texts = copy words, items = List.filled_by(3, item => item)
    rng.shuffle(edit texts)
    rng.shuffle(edit items)
    for place, text in texts[..min(rng.below(6), 3)].sorted() {
      codes.push(Code { company, text, item: items[place], label: rng.below(label_count) })
    }
  }

  Draft { companies, codes }
}

// Returns each item's numbers, in order of their lowest.
fn Draft.rings(self) -> List<List<Int>> {
  List.filled_by(@codes.size, number => number).group_by(number => @codes[number].item).values()
}

fn Draft.texts_of(self, company: Str) -> List<Text> {
  @codes.filter(code => code.company == company).map(code => code.text)
}

// Returns all the contents but for any indexes.
fn Draft.write(self, format: u8, edit rng: Rng) -> List<u8> {
  var bytes: List<u8> = [u8(@companies.size)]
  for company in @companies {
    cursor.put_length_prefixed(edit bytes, company)
    texts = @texts_of(company)
    if format == 1 {
      writer.write_dictionary(edit bytes, texts.map(text => text[..]))
    } else {
      write_dictionary(edit bytes, texts, edit rng)
    }
  }

  bytes.push(label_count)
  for label in 0..label_count { bytes.extend([2, 0, u8(label + 1), 1, pack_bottom]) }
  if format == 1 { @write_old_rings(edit bytes, edit rng) } else { @write_rings(edit bytes) }
  bytes
}

// Gives each code a stem of its own.
fn write_dictionary(edit bytes: List<u8>, texts: [Text], edit rng: Rng) {
  stem_sizes = texts.map(text => text.first_bytes(rng.below(10)).size)
  tail_width = [9, 16, 200][rng.below(3)]
  bytes.put_le32(u32(texts.size))
  leb128.put(edit bytes, u64(tail_width))
  bytes.push(u8(texts.size))
  for stem, text in texts {
    cursor.put_length_prefixed(edit bytes, text[..stem_sizes[stem]])
  }

  head_size = (tail_width.bit_width() + max(texts.size - 1, 0).bit_width()).ceil_div(8)
  for stem, text in texts {
    tail = text.bytes[stem_sizes[stem]..]
    bytes.extend(u64((stem << tail_width.bit_width()) | tail.size).le_bytes()[..head_size])
    bytes.extend(tail)
    bytes.grow_by(tail_width - tail.size, u8(rng.below(256)))
  }

  bytes.grow_by(8, u8(rng.below(256)))
}

fn Draft.write_rings(self, edit bytes: List<u8>) {
  var cycles = Cycles { rings: [], ring_of: List.filled(@codes.size, u32(0)) }
  for position, ring in @rings() {
    cycles.rings.push(Ring { lowest: u32(ring[0]), size: u32(ring.size) })
    for number in ring { cycles.ring_of[number] = u32(position) }
  }

  counts: List<Int> = @companies.map(company => @texts_of(company).size)
  width = index.shortcut_width((counts.max() else 0).bit_width())
  labels = @rings().flatten().map(number => u32(@codes[number].label))
  _ = rings.write(edit bytes, cycles, labels, rings.spans_for(counts, width), width)
}

fn Draft.write_old_rings(self, edit bytes: List<u8>, edit rng: Rng) {
  var skips = List<Int>(), link_to = List.filled_by(@codes.size, number => number)
  for ring in @rings() {
    for _ in 0..rng.below(4) {
      for place, number in ring {
        if place > 0 and rng.chance(0.6) { continue }
        if rng.chance(0.6) { link_to[number] = @codes.size + skips.size }
        skips.push(2 * number + Int(place == 0))
      }
    }
  }

  link_width = (@codes.size + skips.size).bit_width()
  var cells = @codes.map(code => code.label << link_width)
  for ring in @rings() {
    for place, number in ring { cells[number] |= link_to[ring[(place + 1) % ring.size]] }
  }

  packed.write(edit bytes, skips)
  packed.write(edit bytes, cells)
}

// Returns the indexes that go with some contents of format 2, and fails if none could.
fn indexes_for(contents: [u8]) -> List<u8> {
  var input = cursor.new(contents), dictionaries = List<Dictionary>(), indexes = List<u8>()
  for _ in 0..input.varint_size() {
    _ = input.length_prefixed()
    dictionaries.push(Dictionary.read(edit input))
  }

  counts: List<Int> = dictionaries.map(codes => Int(codes.count))
  width = (counts.max() else 0).bit_width()
  spans = rings.spans_for(counts, index.shortcut_width(width))
  sizes = pack_sizes.read_all(edit input)
  shortcuts = Rings.read(edit input).check(spans, sizes.size, index.shortcut_width(width))
  for company, codes in dictionaries {
    codes.check()
    var slots = List.filled(index.byte_size(codes.count), u8(0))
    index.fill(edit slots, codes, spans[company].start, shortcuts, width)
    indexes.extend(slots)
  }

  indexes
}

fn finished(format: u8, contents: [u8]) -> List<u8> {
  indexes: List<u8> = if format == 1 {
    []
  } else {
    indexes_for(contents) catch _ { [] }
  }

  sealed(concat(["XWLK", [format], contents, indexes]))
}

test "an odd but sound image opens, and gives the answers that it holds" (seed: Int, is_old: Bool) {
  var rng = random.new(seed)
  (draft, format) = (draw_draft(edit rng), u8(2 - Int(is_old)))
  image = Image.open(finished(format, draft.write(format, edit rng)))
  for code in draft.codes {
    for to in draft.companies {
      other = draft.codes.first_where(other => other.company == to and other.item == code.item)
      quantity = 1 + (other?.label else 0)
      expect image.translate(Amount(code.company, code.text, quantity), to)
        == other.map(found => Amount(to, found.text, 1 + code.label))
    }
  }
}

fn damage(edit bytes: List<u8>, edit rng: Rng) {
  (at, other) = (rng.below(bytes.size), rng.below(bytes.size))
  match rng.below(6) {
    0 => bytes[at] = u8(rng.below(256))
    1 => bytes[at] = [u8(0), 1, 0x7f, 0x80, 0xff][rng.below(5)]
    2 => bytes[at] = bytes[at] +% [u8(1), 0xff][rng.below(2)]
    3 => bytes.swap(at, other)
    4 => bytes.insert(at, bytes[other])
    else => _ = bytes.remove(at)
  }
}

test "with several bytes changed, it's refused or still goes there and back" (
  seed: Int,
  is_old: Bool,
) {
  var rng = random.new(seed)
  (draft, format) = (draw_draft(edit rng), u8(2 - Int(is_old)))

  // Damage that gets through is kept, so that it builds up.
  var contents = draft.write(format, edit rng)
  for _ in 0..40 {
    var damaged = copy contents
    for _ in 0..=rng.below(2) { damage(edit damaged, edit rng) }
    _ = Image.open(finished(format, damaged)) catch _ { continue }
    contents = damaged
  }

  image = Image.open(finished(format, contents))
  for company in draft.companies {
    for start in words.map(word => Amount(company, word, 7)) {
      for to in draft.companies {
        there = (image.translate(start, to) catch Unknown(_) { continue }) else continue
        expect image.translate(there, to: company) == start
      }
    }
  }
}
