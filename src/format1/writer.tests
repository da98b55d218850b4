// Writes format 1 as the package used to, so that tests can go on reading it.

import crc
import cursor
import leb128
import ../fraction { Fraction }
import ../pack_sizes
import ../packed
import ./dictionary { block_size, key_of, long_counts }
import ./rings { link_width_for }

// A company's codes, in order.
pub data Catalog { company: Str, codes: List<Str> }

pub fn encode(catalogs: [Catalog], sizes: [Fraction], items: [List<Labeled>]) -> List<u8> {
  var image = concat(["XWLK", [u8(1)]])
  leb128.put(edit image, u64(catalogs.size))
  for catalog in catalogs {
    cursor.put_length_prefixed(edit image, catalog.company)
    write_dictionary(edit image, catalog.codes)
  }

  pack_sizes.write(edit image, sizes)
  write_rings(edit image, items)
  image.put_le32(crc.crc32c(0, image))
  image
}

// Appends a dictionary of codes, which have to be in order, with none repeated.
pub fn write_dictionary(edit image: List<u8>, codes: [Str]) {
  prefix = (codes.first() else "").bytes.common_prefix(codes.last() else "")
  var keys = List<u8>(), starts = List<Int>(), entries = List<u8>()
  for block in codes.chunks(block_size) {
    keys.put_be64(key_of(block[0].bytes[prefix.size..]))
    starts.push(entries.size)

    var previous: [u8] = []
    for code in block {
      tail = code.bytes[prefix.size..]
      kept = tail.common_prefix(previous).size
      write_entry(edit entries, kept, tail[kept..])
      previous = tail
    }
  }

  image.put_le32(u32(codes.size))
  cursor.put_length_prefixed(edit image, prefix)
  image.extend(keys)
  packed.write(edit image, starts)
  cursor.put_length_prefixed(edit image, entries)
}

fn write_entry(edit entries: List<u8>, kept: Size, added: [u8]) {
  if kept < 15 and added.size < 16 {
    entries.push(u8(kept * 16 + added.size))
  } else {
    entries.push(long_counts)
    leb128.put(edit entries, u64(kept))
    leb128.put(edit entries, u64(added.size))
  }

  entries.extend(added)
}

// A ring of up to this many codes is quick enough to walk.
const longest_plain_ring = 8
const min_stride = 4

pub data Labeled { number: u32, label: u32 }

// Returns how far apart a ring's skip links are, if it has any. The square root balances the codes
// that a walk visits against the skip links that it looks through.
fn stride_for(ring_size: Size) -> Int? {
  if ring_size <= longest_plain_ring { none } else { max(min_stride, ring_size.isqrt()) }
}

fn skip_count(ring_size: Size) -> Int { ring_size.ceil_div(stride_for(ring_size) else return 0) }

// Appends rings that each rise, and that between them have every number from 0 once.
pub fn write_rings(edit image: List<u8>, rings: [List<Labeled>]) {
  code_count = rings.sum(ring => ring.size)
  link_width = link_width_for(code_count + rings.sum(ring => skip_count(ring.size)))
  var skips = List<Int>(), cells = List.filled(code_count, 0)
  for ring in rings {
    ring_stride = stride_for(ring.size)
    for place, code in ring {
      var link = Int(code.number)
      if ring_stride is some(stride) and place % stride == 0 {
        link = code_count + skips.size
        skips.push(2 * Int(code.number) + Int(place == 0))
      }

      previous = ring[if place == 0 { ring.size - 1 } else { place - 1 }]
      cells[previous.number] = (Int(previous.label) << link_width) | link
    }
  }

  packed.write(edit image, skips)
  packed.write(edit image, cells)
}
