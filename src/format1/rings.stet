// A permutation of the codes' numbers, with one cycle, or ring, for each item.
//
// Each company's codes have one span of numbers. A ring rises through its codes, and so through the
// companies in order, and its highest code links back to its lowest.
//
// A long ring also has skip links, to its lowest code and to every so many after that. They're
// stored side by side, as the ring's run, so a walk that comes to one can take any of the others
// instead.
//
//   skips  a packed table of all the runs. Each skip link is twice its code's number, plus 1 if
//          it's the first of a run
//   cells  a packed table with one number for each code. Its low bits are its link, and its high
//          bits are a label that the caller chooses
//
// A link is the next code's number. But if a skip link leads to that code, it's the count of codes
// plus that skip link's position. So skip links need no marks or index to find them.

import cursor { Cursor }
import ../damage { Damaged }
import ../packed { Table }

// The numbers of one company's codes.
pub data Span { start: Size, end: Size }

fn Span.has(self, number: Int) -> Bool { @start <= number < @end }

pub type Rings { skips: Table, cells: Table, link_width: Int }

pub fn link_width_for(link_count: Int) -> Int { u64(link_count).bit_width() }

// Reads the rings at a cursor, and checks all that a walk relies on. The spans have to run on from
// 0 with no gaps.
pub fn Rings.read(edit input: Cursor, spans: [Span], label_count: Size) -> Rings {
  skips = Table.read(edit input)
  cells = Table.read(edit input)
  if cells.count != (spans.last()?.end else 0) {
    fail Damaged.malformed("the cells are miscounted")
  }

  rings = Rings { skips, cells, link_width: link_width_for(Int(cells.count) + skips.count) }
  lowest = rings.check_cells(spans, label_count)
  rings.check_skips(lowest)
  rings
}

// Checks the rings, and returns for each code the lowest on its ring. It sweeps the cells once in
// order, which is much quicker than walking each ring, and each code hands its lowest on to the
// next.
fn Rings.check_cells(self, spans: [Span], label_count: Size) -> List<u32> {
  var lowest = List.filled_by(@cells.count, number => u32(number))
  for span in spans {
    for number in span.start..span.end {
      if @label(number) >= label_count { fail Damaged.malformed("a code has no pack size") }
      link = @link(number)
      if link >= Int(@cells.count) + @skips.count or @follow(link) >= @cells.count {
        fail Damaged.malformed("a link leads nowhere")
      }

      next = @follow(link)
      if next >= span.end {
        if lowest[next] != next { fail Damaged.malformed("two links lead to one code") }
        lowest[next] = lowest[number]
      } else if next != lowest[number] {
        fail Damaged.malformed("a ring doesn't go through the companies in order")
      }
    }
  }

  lowest
}

// Checks that each run starts at a ring's lowest code, and rises along that ring.
fn Rings.check_skips(self, lowest: [u32]) {
  for skip in 0..Int(@skips.count) {
    code = @skip_target(skip)
    is_sound = code < lowest.size
      and if @starts_run(skip) {
        lowest[code] == code
      } else {
        skip > 0
          and @skip_target(skip - 1) < code
          and lowest[@skip_target(skip - 1)] == lowest[code]
      }

    if not is_sound { fail Damaged.malformed("a skip link strays from its ring") }
  }
}

pub fn Rings.label(self, number: Int) -> Int { @cells.get(number) >> @link_width }

fn Rings.link(self, number: Int) -> Int { @cells.get(number) & ((1 << @link_width) - 1) }

fn Rings.skip_target(self, skip: Int) -> Int { @skips.get(skip) >> 1 }
fn Rings.starts_run(self, skip: Int) -> Bool { @skips.get(skip) & 1 == 1 }

// Returns the code that a link leads to.
inline fn Rings.follow(self, link: Int) -> Int {
  if link < @cells.count { link } else { @skip_target(link - @cells.count) }
}

// Returns the code in a span that's on the same ring as `start`, if there is one.
pub fn Rings.find(self, start: Int, goal: Span) -> Int? {
  claim if result is some(number) { goal.start <= number < goal.end }

  var here = start
  while not goal.has(here) { here = try @step(here, goal) }
  here
}

// Moves on toward a span. Returns none on learning that the ring has no code there.
inline fn Rings.step(self, here: Int, goal: Span) -> Int? {
  link = @link(here)
  next = @follow(link)
  if passes_over(here, next, goal) { return none }
  if link < @cells.count { next } else { @skip_toward(link - @cells.count, goal) }
}

// Looks through a skip link's run for the highest code that isn't past a span. If they all are,
// then so is the whole ring. From that code, a walk is over before it could skip again.
fn Rings.skip_toward(self, start: Int, goal: Span) -> Int? {
  var skip = start
  while @skip_target(skip) >= goal.end {
    if @starts_run(skip) { return none }
    skip -= 1
  }

  while skip + 1 < @skips.count
      and not @starts_run(skip + 1)
      and @skip_target(skip + 1) < goal.end {
    skip += 1
  }

  @skip_target(skip)
}

// Whether all of a span lies between a code and the next on its ring.
fn passes_over(here: Int, next: Int, goal: Span) -> Bool {
  starts_later = here < goal.start
  ends_sooner = goal.end <= next
  if here < next { starts_later and ends_sooner } else { starts_later or ends_sooner }
}
