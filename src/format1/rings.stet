// A permutation of the codes' numbers, with one cycle, or ring, for each item.
//
// Each company's codes have one span of numbers. A ring rises through its codes, and so through the
// companies in order, and its highest code links back to its lowest.
//
// A long ring also has skip links, to its lowest code and to every so many after that. They're
// stored side by side, as the ring's run, so a walk that comes to one can take any of the others
// instead.
//
//   skips  a packed table of all the runs. Each skip link is twice its code's number, plus 1 if
//          it's the first of a run
//   cells  a packed table with one number for each code. Its low bits are its link, and its high
//          bits are a label that the caller chooses
//
// A link is the next code's number. But if a skip link leads to that code, it's the count of codes
// plus that skip link's position. So skip links need no marks or index to find them.

part proofs/rings

import cursor { Cursor }
import ../damage { Damaged }
import ../packed { Table }

// The numbers of one company's codes.
pub data Span { start: Size, end: Size }

fn Span.has(self, number: Int) -> Bool { @start <= number < @end }

type LinkWidth = Int where 0 <= it <= 33

// `lowest` has the lowest code on each code's ring.
pub type Rings {
  skips: Table,
  cells: Table,
  link_width: LinkWidth,
  pub readonly lowest: ProofOnly<List<u32>> = proof_only([]),
}

pub fn link_width_for(link_count: Int) -> Int { u64(link_count).bit_width() }

// Reads the rings at a cursor, and checks all that a walk relies on. The spans have to run on from
// 0 with no gaps.
pub fn Rings.read(edit input: Cursor, spans: [Span], label_count: Size) -> Rings {
  proved require are_consecutive(spans)
  claim if succeeds { result.is_sound() and result.has_labels_below(label_count) }
  claim if succeeds {
    every span in spans { span.has_no_ring_twice(result.lowest) }
  }

  claim never panics
  claim terminates

  skips = Table.read(edit input)
  cells = Table.read(edit input)
  if cells.count != (spans.last()?.end else 0) {
    fail Damaged.malformed("the cells are miscounted")
  }

  rings = Rings { skips, cells, link_width: link_width_for(Int(cells.count) + skips.count) }
  lowest = rings.check_cells(spans, label_count)
  rings.check_skips(lowest)
  checked = Rings { ..rings, lowest: proof_only(lowest) }
  prove every number: Int {
    checked.next(number) == rings.next(number)
      and checked.label_of(number) == rings.label_of(number)
  }

  checked
}

// Checks the rings, and returns for each code the lowest on its ring. It sweeps the cells once in
// order, which is much quicker than walking each ring, and each code hands its lowest on to the
// next.
fn Rings.check_cells(self, spans: [Span], label_count: Size) -> List<u32> {
  proved require are_consecutive(spans), @cells.count == (spans.last()?.end else 0)
  claim if succeeds {
    @is_traced(result, @cells.count) and @has_labels_below(label_count)
  }

  claim if succeeds {
    every span in spans { span.has_no_ring_twice(result) }
  }

  var lowest = List.filled_by(@cells.count, number => u32(number))
  for company, span in spans {
    spec end = if company == 0 { 0 } else { spans[company - 1].end }

    invariant @is_traced(lowest, end), every number in 0..end { @label_of(number) < label_count }
    invariant every done in 0..company { @all_leave(spans[done], spans[done].end) }

    for number in span.start..span.end {
      invariant @is_traced(lowest, number), @all_leave(span, number)
      invariant every done in 0..number { @label_of(done) < label_count }

      if @label(number) >= label_count { fail Damaged.malformed("a code has no pack size") }
      @hand_on(edit lowest, number, span)
    }
  }

  proof no_ring_stays(self, lowest, spans)
  lowest
}

inline fn Rings.hand_on(self, edit lowest: [u32], number: Int, span: Span) fails Damaged {
  proved require @is_traced(lowest, number), 0 <= number < span.end
  claim if succeeds { @is_traced(lowest, number + 1) and @leaves(span, number) }

  link = @link(number)
  if link >= Int(@cells.count) + @skips.count or @follow(link) >= @cells.count {
    fail :malformed("a link leads nowhere")
  }

  next = @follow(link)
  if next >= span.end {
    if lowest[next] != next { fail :malformed("two links lead to one code") }
    lowest[next] = lowest[number]
  } else if next != lowest[number] {
    fail :malformed("a ring doesn't go through the companies in order")
  }
}

// Checks that each run starts at a ring's lowest code, and rises along that ring.
fn Rings.check_skips(self, lowest: [u32]) {
  claim if succeeds {
    every skip in 0..@skips.count { @is_sound_skip(lowest, skip) }
  }

  for skip in 0..Int(@skips.count) {
    code = @skip_target(skip)
    is_sound = code < lowest.size
      and if @starts_run(skip) {
        lowest[code] == code
      } else {
        skip > 0
          and @skip_target(skip - 1) < code
          and lowest[@skip_target(skip - 1)] == lowest[code]
      }

    if not is_sound { fail Damaged.malformed("a skip link strays from its ring") }
  }
}

pub fn Rings.label(self, number: Int) -> Int {
  claim result == @label_of(number)

  @cells.get(number) >> @link_width
}

fn Rings.link(self, number: Int) -> Int {
  claim result == @link_of(number)

  @cells.get(number) & ((1 << @link_width) - 1)
}

fn Rings.skip_target(self, skip: Int) -> Int {
  claim result == @target_of(skip)

  @skips.get(skip) >> 1
}

fn Rings.starts_run(self, skip: Int) -> Bool { @skips.get(skip) & 1 == 1 }

// Returns the code that a link leads to.
inline fn Rings.follow(self, link: Int) -> Int {
  if link < @cells.count { link } else { @skip_target(link - @cells.count) }
}

// Returns the code in a span that's on the same ring as `start`, if there is one.
pub fn Rings.find(self, start: Int, goal: Span) -> Int? {
  proved require @is_sound(), 0 <= start < @lowest.size
  claim never panics
  claim terminates
  claim if result is some(number) { goal.start <= number < goal.end }
  claim @is_found(result, start, goal)

  var here = start
  while not goal.has(here) {
    invariant @is_found(here, start, goal)  // The walk stays on its ring.
    decreases (Int(here >= goal.end), @cells.count - here)

    here = try @step(here, goal)
  }

  here
}

// Moves on toward a span. Returns none on learning that the ring has no code there.
inline fn Rings.step(self, here: Int, goal: Span) -> Int? {
  proved require @is_sound(), 0 <= here < @lowest.size, not goal.has(here)
  claim never panics
  claim @is_found(result, here, goal)
  claim if result is some(next) {
    if here < goal.end { here < next < goal.end } else { here < next or next < goal.end }
  }

  prove @links_right(@lowest, here)

  link = @link(here)
  next = @follow(link)
  if passes_over(here, next, goal) { return none }
  if link < @cells.count { next } else { @skip_toward(link - @cells.count, goal) }
}

// Looks through a skip link's run for the highest code that isn't past a span. If they all are,
// then so is the whole ring. From that code, a walk is over before it could skip again.
fn Rings.skip_toward(self, start: Int, goal: Span) -> Int? {
  proved require @is_sound(), 0 <= start < @skips.count
  claim never panics
  claim @is_found(result, @target_of(start), goal)
  claim if result is some(code) {
    code < goal.end and (@target_of(start) <= code or @target_of(start) >= goal.end)
  }

  var skip = start
  while @skip_target(skip) >= goal.end {
    invariant 0 <= skip <= start, @is_found(@target_of(skip), @target_of(start), goal)
    invariant skip == start or @target_of(start) >= goal.end

    prove @is_sound_skip(@lowest, skip)
    if @starts_run(skip) { return none }
    skip -= 1
  }

  while skip + 1 < @skips.count
      and not @starts_run(skip + 1)
      and @skip_target(skip + 1) < goal.end {
    invariant 0 <= skip < @skips.count, @is_found(@target_of(skip), @target_of(start), goal)
    invariant @target_of(skip) < goal.end,
      @target_of(start) <= @target_of(skip) or @target_of(start) >= goal.end

    prove @is_sound_skip(@lowest, skip + 1)
    skip += 1
  }

  @skip_target(skip)
}

// Whether all of a span lies between a code and the next on its ring.
fn passes_over(here: Int, next: Int, goal: Span) -> Bool {
  starts_later = here < goal.start
  ends_sooner = goal.end <= next
  if here < next { starts_later and ends_sooner } else { starts_later or ends_sooner }
}

// The claims are written in terms of these definitions, which are never compiled.

pub spec fn are_consecutive(spans: [Span]) -> Bool {
  every company, span in spans {
    span.start == (if company == 0 { 0 } else { spans[company - 1].end })
      and span.start <= span.end <= spans[spans.size - 1].end
  }
}

pub spec fn Rings.is_sound(self) -> Bool {
  @is_traced(@lowest, @cells.count)
    and every skip in 0..@skips.count { @is_sound_skip(@lowest, skip) }
}

pub spec fn Rings.label_of(self, number: Int) -> Int {
  opaque

  claim result >= 0

  @cells.at(number) >> @link_width
}

pub spec fn Rings.has_labels_below(self, count: Int) -> Bool {
  every number in 0..@cells.count { @label_of(number) < count }
}

pub spec fn Span.has_no_ring_twice(self, lowest: [u32]) -> Bool {
  opaque

  @end <= lowest.size and every b in @start..@end {
    every a in @start..b { lowest[a] != lowest[b] }
  }
}

// Whether a code is on the same ring as `start`, or if there's none, the ring misses a span.
pub spec fn Rings.is_found(self, found: Int?, start: Int, goal: Span) -> Bool {
  ring = @lowest.get(start) else return false
  if found is some(number) {
    @lowest.get(number) == ring
  } else {
    every number in goal.start..goal.end { @lowest.get(number) != ring }
  }
}
