// What sound rings look like, and why those that pass the check do.

part of rings

spec fn Rings.link_of(self, number: Int) -> Int {
  opaque

  claim result >= 0

  @cells.at(number) & ((1 << @link_width) - 1)
}

spec fn Rings.target_of(self, skip: Int) -> Int { @skips.at(skip) / 2 }

spec fn Rings.next(self, number: Int) -> Int {
  link = @link_of(number)
  if link < @cells.count { link } else { @target_of(link - @cells.count) }
}

// Whether a code links to the next higher one on its ring, or if there's none, to the lowest.
spec fn Rings.links_right(self, lowest: [u32], number: Int) -> Bool {
  opaque

  next = @next(number)
  @link_of(number) < @cells.count + @skips.count
    and 0 <= number < lowest.size
    and next < lowest.size
    and lowest[next] == lowest[number]
    and every other, ring in lowest {
      if ring == lowest[number] {
        if number < next { not number < other < next } else { next <= other <= number }
      }
    }
}

spec fn Rings.is_sound_skip(self, lowest: [u32], skip: Int) -> Bool {
  opaque

  (code, previous) = (@target_of(skip), @target_of(skip - 1))
  code < lowest.size
    and if @skips.at(skip) % 2 == 1 {
      lowest[code] == code
    } else {
      skip > 0 and previous < code and lowest[previous] == lowest[code]
    }
}

spec fn Rings.leaves(self, span: Span, number: Int) -> Bool {
  not number < @next(number) < span.end
}

spec fn Rings.all_leave(self, span: Span, end: Int) -> Bool {
  every number in span.start..end { @leaves(span, number) }
}

// Whether the codes below `end` have handed their rings on. A ring has reached at most one more.
spec fn Rings.is_traced(self, lowest: [u32], end: Int) -> Bool {
  opaque

  lowest.size == @cells.count
    and 0 <= end <= lowest.size
    and (every number in 0..end { @links_right(lowest, number) })
    and (every number, low in lowest {
      low == number or (low < min(number, end) and lowest[low] == low)
    })
    and every b in end..lowest.size {
      every a in end..b { lowest[a] != lowest[b] }
    }
}

proof fn no_ring_stays(rings: Rings, lowest: [u32], spans: [Span]) {
  require rings.is_traced(lowest, rings.cells.count)
  require every span in spans {
    span.end <= rings.cells.count and rings.all_leave(span, span.end)
  }

  claim every span in spans { span.has_no_ring_twice(lowest) }
}
