// What sound rings look like, and why those that pass the check do.

part of rings

spec fn Rings.next(self, number: Int) -> Int {
  opaque

  claim result >= 0

  @cells.at(number) & ((1 << @link_width) - 1)
}

// Whether a code links to the next higher one on its ring, or if there's none, to the lowest.
spec fn Rings.links_right(self, ring_of: [u32], number: Int) -> Bool {
  opaque

  next = @next(number)
  0 <= number < ring_of.size
    and next < ring_of.size
    and ring_of[next] == ring_of[number]
    and every other, ring in ring_of {
      if ring == ring_of[number] {
        if number < next { not number < other < next } else { next <= other <= number }
      }
    }
}

spec fn Rings.leaves(self, span: Span, number: Int) -> Bool {
  not number < @next(number) < span.end
}

spec fn Rings.all_leave(self, span: Span, end: Int) -> Bool {
  every number in span.start..end { @leaves(span, number) }
}

// Whether the codes below `end` have handed their rings on. A ring has reached at most one more.
spec fn Rings.is_traced(self, cycles: Cycles, end: Int, label_count: Int) -> Bool {
  opaque

  Cycles { rings, ring_of } = cycles
  ring_of.size == @cells.count
    and rings.size <= end <= ring_of.size
    and (every number in 0..end {
      ring_of[number] != unreached and @label_of(number) < label_count
    })
    and (every number in 0..end { @links_right(ring_of, number) })
    and (every position, ring in rings {
      ring.size <= end and ring.lowest < end and ring_of[ring.lowest] == position
    })
    and (every number, ring in ring_of {
      ring == unreached or (ring < rings.size and rings[ring].lowest <= number)
    })
    and every b in end..ring_of.size {
      every a in end..b { ring_of[a] == unreached or ring_of[a] != ring_of[b] }
    }
}

spec fn stretch_of(company: u32, quarter_bits: Int) -> Int {
  opaque

  require 0 <= quarter_bits < 32
  claim result >= 0

  company >> quarter_bits >> 2
}

spec fn skip_of(shortcut: u64, span: Span) -> Int {
  opaque

  (shortcut >> 6) + stretch_of(span.company, (shortcut >> 1) & 31)
}

spec fn bit_of(shortcut: u64, span: Span) -> Int {
  opaque

  claim 0 < result < 16

  1 << (quarter_of(shortcut, span) & 3)
}

spec fn has_own_run(shortcut: u64, ring: Int, owners: [Int], company_count: Int) -> Bool {
  not is_long(shortcut) or every span: Span {
    if span.company < company_count { owners.get(skip_of(shortcut, span)) == ring }
  }
}

// Whether the shortcuts are the planned ones, apart from their filters.
spec fn are_like(of_ring: [u64], planned: [u64], width: ShortcutWidth) -> Bool {
  of_ring.size == planned.size and every ring, shortcut in of_ring {
    fits(shortcut, width) and (shortcut == planned[ring] or not is_long(shortcut))
  }
}

spec fn stay_on_rings(skips: [Int], owners: [Int], ring_of: [u32], end: Int) -> Bool {
  skips.size == owners.size and every at, skip in skips {
    skip == 0 or (skip > 0 and skip / 16 < end and ring_of.get(skip / 16) == owners[at])
  }
}

spec fn are_covered(of_ring: [u64], skips: [Int], ring_of: [u32], span: Span, end: Int) -> Bool {
  every number in span.start..end {
    number < ring_of.size
      and ring_of[number] < of_ring.size
      and covers(of_ring[ring_of[number]], skips, span, number)
  }
}

// Whether a shortcut lets a walk reach a code, which is in a span.
spec fn covers(shortcut: u64, skips: [Int], span: Span, number: Int) -> Bool {
  opaque

  if not is_long(shortcut) { return shortcut & span.filter_bit != 0 }
  skips.get(skip_of(shortcut, span)) is some(skip)
    and 0 <= skip <= Int.max_value()
    and skip & bit_of(shortcut, span) != 0
    and skip / 16 <= number
}
