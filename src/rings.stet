// A permutation of the codes' numbers, with one cycle, or ring, for each item.
//
// Each company's codes have one span of numbers. A ring rises through its codes, and so through the
// companies in order, and its highest code links back to its lowest.
//
// It's stored as a packed table with a cell for each code. A cell's low bits are its link, which is
// the next code's number, and its high bits are a label that the caller chooses.

import cursor { Cursor }
import ./damage { Damaged }
import ./packed { Table }

pub data Labeled { number: u32, label: u32 }

// The numbers of one company's codes.
pub data Span { start: Size, end: Size }

fn Span.has(self, number: Int) -> Bool { @start <= number < @end }

pub type Rings { cells: Table, link_width: Int }

fn link_width_for(link_count: Int) -> Int { u64(link_count).bit_width() }

// Appends rings that each rise, and that between them have every number from 0 once.
pub fn write(edit image: List<u8>, rings: [List<Labeled>]) {
  code_count = rings.sum(ring => ring.size)
  link_width = link_width_for(code_count)
  var cells = List.filled(code_count, 0)
  for ring in rings {
    for place, code in ring {
      previous = ring[if place == 0 { ring.size - 1 } else { place - 1 }]
      cells[previous.number] = (Int(previous.label) << link_width) | Int(code.number)
    }
  }

  packed.write(edit image, cells)
}

// Reads the rings at a cursor, and checks all that a walk relies on. The spans have
// to run on from 0 with no gaps.
pub fn Rings.read(edit input: Cursor, spans: [Span], label_count: Size) -> Rings {
  cells = Table.read(edit input)
  if cells.count != (spans.last()?.end else 0) {
    fail Damaged.malformed("the cells are miscounted")
  }

  rings = Rings { cells, link_width: link_width_for(cells.count) }
  rings.check(spans, label_count)
  rings
}

// This sweeps the cells once in order, which is much quicker than walking each ring. Each code
// hands on the number of its ring's lowest code, and one that was handed none is the lowest.
fn Rings.check(self, spans: [Span], label_count: Size) {
  var lowest = List.filled_by(@cells.count, number => u32(number))
  for span in spans {
    for number in span.start..span.end {
      if @label(number) >= label_count { fail Damaged.malformed("a code has no pack size") }
      next = @link(number)
      if next >= @cells.count { fail Damaged.malformed("a link leads nowhere") }

      if next >= span.end {
        if lowest[next] != next { fail Damaged.malformed("two links lead to one code") }
        lowest[next] = lowest[number]
      } else if next != lowest[number] {
        fail Damaged.malformed("a ring doesn't go through the companies in order")
      }
    }
  }
}

pub fn Rings.label(self, number: Int) -> Int { @cells.get(number) >> @link_width }

fn Rings.link(self, number: Int) -> Int { @cells.get(number) & ((1 << @link_width) - 1) }

// Returns the code in a span that's on the same ring as `start`, if there is one.
pub fn Rings.find(self, start: Int, goal: Span) -> Int? {
  claim if result is some(number) { goal.start <= number < goal.end }

  var here = start
  while not goal.has(here) { here = try @step(here, goal) }
  here
}

// Moves on toward a span. Returns none on learning that the ring has no code there.
inline fn Rings.step(self, here: Int, goal: Span) -> Int? {
  next = @link(here)
  if passes_over(here, next, goal) { none } else { next }
}

// Whether all of a span lies between a code and the next on its ring.
fn passes_over(here: Int, next: Int, goal: Span) -> Bool {
  starts_later = here < goal.start
  ends_sooner = goal.end <= next
  if here < next { starts_later and ends_sooner } else { starts_later or ends_sooner }
}
