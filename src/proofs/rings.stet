// What sound rings look like, and why those that pass the check do.

part of rings

spec fn Rings.next(self, number: Int) -> Int {
  opaque

  claim result >= 0

  @cells.at(number) & ((1 << @link_width) - 1)
}

// Whether a code links to the next higher one on its ring, or if there's none, to the lowest.
spec fn Rings.links_right(self, ring_of: [u32], number: Int) -> Bool {
  opaque

  next = @next(number)
  0 <= number < ring_of.size
    and next < ring_of.size
    and ring_of[next] == ring_of[number]
    and every other, ring in ring_of {
      if ring == ring_of[number] {
        if number < next { not number < other < next } else { next <= other <= number }
      }
    }
}

spec fn Rings.leaves(self, span: Span, number: Int) -> Bool {
  not number < @next(number) < span.end
}

spec fn Rings.all_leave(self, span: Span, end: Int) -> Bool {
  every number in span.start..end { @leaves(span, number) }
}

// Whether the codes below `end` have handed their rings on. A ring has reached at most one more.
spec fn Rings.is_traced(self, cycles: Cycles, end: Int, label_count: Int) -> Bool {
  opaque

  Cycles { rings, ring_of } = cycles
  ring_of.size == @cells.count
    and rings.size <= end <= ring_of.size
    and (every number in 0..end {
      ring_of[number] != unreached and @label_of(number) < label_count
    })
    and (every number in 0..end { @links_right(ring_of, number) })
    and (every position, ring in rings { ring.lowest < end and ring_of[ring.lowest] == position })
    and (every number, ring in ring_of {
      ring == unreached or (ring < rings.size and rings[ring].lowest <= number)
    })
    and every b in end..ring_of.size {
      every a in end..b { ring_of[a] == unreached or ring_of[a] != ring_of[b] }
    }
}

proof fn traced_rings_are_sound(rings: Rings, cycles: Cycles, spans: [Span], label_count: Int) {
  require rings.is_traced(cycles, rings.cells.count, label_count)
  require every span in spans {
    span.end <= rings.cells.count and rings.all_leave(span, span.end)
  }

  claim rings.are_sound(cycles.ring_of, spans, label_count)

  prove every span in spans { span.has_no_ring_twice(cycles.ring_of) } by {
    prove every a in span.start..span.end {
      every b in a + 1..span.end { cycles.ring_of[a] != cycles.ring_of[b] }
    } by {
      prove rings.links_right(cycles.ring_of, a), rings.leaves(span, a)
    }
  }
}
