// A permutation of the codes' numbers, with one cycle, or ring, for each item.
//
// Each company's codes have one span of numbers. A ring rises through its codes, and so through the
// companies in order, and its highest code links back to its lowest.
//
// A long ring also has a run of skip links, one for each stretch of companies. A stretch is as
// narrow as it can be with two of the ring's codes for each link, and is at least four companies.
//
//   cells  a packed table with one number for each code. Its low bits are the next code's number,
//          and its high bits are a label that the caller chooses
//   skips  a packed table of all the runs. A skip link's low 4 bits say which quarters of its
//          stretch have a code on the ring, and the rest are the lowest such code's number
//
// A walk begins with the ring's shortcut, which the caller keeps. For a long ring that's a 1 bit, 5
// bits for the log of a quarter's width, and where its run starts. For a short ring it's a 0 bit,
// and a filter with a bit set for each of its companies. If there are many, they share those bits.

part proofs/rings

import cursor { Cursor }
import ./damage { Damaged }
import ./packed { Table }

// A ring of up to this many codes is quick enough to walk, once its filter says that it's worth it.
const longest_plain_ring = 12

// How far ahead a sweep asks for what it will need from memory.
pub const lookahead = 16

// How many bits the caller has for a shortcut.
pub type ShortcutWidth = Int where 8 <= it <= 63

// This works for any ring, but always walks the long way round.
pub const no_shortcut: u64 = ~1

// A company's position, the numbers of its codes, and its bit in a filter.
pub data Span { company: u32, start: Size, end: Size, filter_bit: u64 }

inline fn Span.has(self, number: Int) -> Bool { (@start <= number) & (number < @end) }

// Numbers the codes of companies that have so many each.
pub fn spans_for(counts: [Int], width: ShortcutWidth) -> List<Span> {
  require every count in counts { count >= 0 }

  claim result.size == counts.size, are_laid_out(result, width)
  claim every company, span in result { span.end - span.start == counts[company] }

  var spans = List<Span>(), start = 0
  for company, count in counts {
    invariant spans.size == company, are_laid_out(spans, width), start == (spans.last()?.end else 0)

    filter_bit = u64(2) << (company % (width - 1))
    spans.push(Span { company: u32(company), start, end: start + count, filter_bit })
    start += count
  }

  spans
}

pub data Ring { lowest: u32, size: u32 }

// The rings in order of their lowest codes, and the position of each code's ring.
pub data Cycles { rings: List<Ring>, ring_of: List<u32> }

pub type Shortcuts { of_ring: List<u64>, pub readonly ring_of: List<u32> }

pub inline fn Shortcuts.get(self, number: Int) -> u64 {
  claim result == @of(number)

  @of_ring[@ring_of[number]]
}

pub inline fn Shortcuts.prefetch(self, number: Int) {
  if @ring_of.get(number) is some(ring) { @of_ring.prefetch(ring) }
}

type LinkWidth = Int where 0 <= it <= 32

pub type Rings { cells: Table, skips: Table, link_width: LinkWidth }

// Appends the rings. `labels` has the first ring's labels in order, then the second's, and so on.
pub fn write(
  edit image: List<u8>,
  take cycles: Cycles,
  take labels: List<u32>,
  spans: [Span],
  width: ShortcutWidth,
) -> Shortcuts {
  proved require are_laid_out(spans, width)

  write_cells(edit image, cycles, labels)
  (shortcuts, skips) = plan_shortcuts(cycles, spans, width)
  packed.write(edit image, skips)
  shortcuts
}

// For one ring in a downward sweep, the code that was last seen and where its label is.
type Trail { next: u32, place: u32 }

fn write_cells(edit image: List<u8>, cycles: Cycles, take labels: List<u32>) {
  count = cycles.ring_of.size
  link_width = count.bit_width()
  cell_width = link_width + Int(labels.max() else 0).bit_width()
  cells = packed.append_zeros(edit image, count, cell_width)

  var place = u32(0)
  var trails = cycles.rings.map(ring => {
    place += ring.size
    Trail { next: ring.lowest, place }
  })

  for number in reverse 0..count {
    if number >= 2 * lookahead {
      trails.prefetch(cycles.ring_of[number - 2 * lookahead])
      labels.prefetch(Int(trails[cycles.ring_of[number - lookahead]].place) - 1)
    }

    edit trail = trails[cycles.ring_of[number]]
    trail.place -= 1
    cells.put(edit image, number, (Int(labels[trail.place]) << link_width) | trail.next)
    trail.next = u32(number)
  }
}

// Returns the shortcuts, and the skip links that they lead to.
fn plan_shortcuts(
  take cycles: Cycles,
  spans: [Span],
  width: ShortcutWidth,
) -> (Shortcuts, List<Int>) {
  proved require are_laid_out(spans, width)
  claim result.0.ring_of == old cycles.ring_of, result.0.all_fit(width)
  claim every span in spans { result.0.all_lead_to(span, result.1) }

  var runs = plan_runs(cycles.rings, spans.size, width)
  spec planned = runs.of_ring
  spec owners = runs.owners
  ring_of = take cycles.ring_of
  var of_ring = take runs.of_ring, skips = List.filled(runs.skip_count, 0)
  for company, span in spans {
    invariant are_like(of_ring, planned, width)
    invariant stay_on_rings(
      skips,
      owners,
      ring_of,
      if company == 0 { 0 } else { spans[company - 1].end },
    )

    for number in span.start..span.end {
      // Each skip link that has been set leads to an earlier code of its own ring.
      invariant stay_on_rings(skips, owners, ring_of, number)
      invariant every done in 0..company {
        are_covered(of_ring, skips, ring_of, spans[done], spans[done].end)
      }

      invariant are_covered(of_ring, skips, ring_of, span, number)

      if number + 2 * lookahead < ring_of.size {
        of_ring.prefetch(ring_of[number + 2 * lookahead])
        coming = of_ring[ring_of[number + lookahead]]
        skips.prefetch(skip_position(coming, span) * Int(coming & 1))
      }

      edit shortcut = of_ring[ring_of[number]]
      prove has_own_run(shortcut, ring_of[number], owners, spans.size)  // Runs don't overlap.
      cover(edit shortcut, edit skips, span, number)
    }
  }

  shortcuts = Shortcuts { of_ring, ring_of }
  prove every span in spans { shortcuts.all_lead_to(span, skips) } by {
    prove are_covered(shortcuts.of_ring, skips, shortcuts.ring_of, span, span.end)
  }

  (shortcuts, skips)
}

// Each ring's shortcut, with its filter still empty. `owners` has each skip link's ring.
type Runs { of_ring: List<u64>, skip_count: Size, owners: ProofOnly<List<Int>> }

fn plan_runs(rings: [Ring], company_count: Size, width: ShortcutWidth) -> Runs {
  claim result.owners.size == result.skip_count, result.of_ring.size == rings.size
  claim every ring, shortcut in result.of_ring {
    fits(shortcut, width) and has_own_run(shortcut, ring, result.owners, company_count)
  }

  var runs = Runs {
    of_ring: List.filled(rings.size, u64(0)),
    skip_count: 0,
    owners: proof_only([]),
  }

  for position, ring in rings {
    // Only with hundreds of millions of codes could a run start too late for a shortcut to say.
    if ring.size <= longest_plain_ring or runs.skip_count >> (width - 6) != 0 { continue }
    var quarter_bits = 0
    while company_count.ceil_div(4 << quarter_bits) > ring.size / 2 { quarter_bits += 1 }
    size = company_count.ceil_div(4 << quarter_bits)
    runs.of_ring[position] = long_shortcut(runs.skip_count, quarter_bits, width)
    prove every span: Span {
      if span.company < company_count { stretch_of(span.company, quarter_bits) < size }
    }

    runs.skip_count += size
    runs.owners = proof_only(runs.owners + range_list(0, size).map(_ => position))
  }

  runs
}

inline fn long_shortcut(run_start: Size, quarter_bits: Int, width: ShortcutWidth) -> u64 {
  require 0 <= quarter_bits < 32, run_start >> (width - 6) == 0

  claim is_long(result), fits(result, width)
  claim every span: Span {
    skip_of(result, span) == run_start + stretch_of(span.company, quarter_bits)
  }

  shortcut = (u64(run_start) << 6) | (u64(quarter_bits) << 1) | 1
  shortcut
}

// Has a ring's shortcut lead to one more code, which is later than those that it leads to already.
inline fn cover(edit shortcut: u64, edit skips: [Int], span: Span, number: Size) {
  proved require span.filter_bit != 0, span.filter_bit & 1 == 0
  proved require every skip in skips { skip >= 0 and skip / 16 <= number }
  claim covers(shortcut, skips, span, number)
  claim every other: Span {
    every code: Int {
      if covers(old shortcut, old skips, other, code) { covers(shortcut, skips, other, code) }
    }
  }

  claim every known: u64 {
    every other: Span {
      every code: Int {
        if covers(known, old skips, other, code) { covers(known, skips, other, code) }
      }
    }
  }

  claim if is_long(old shortcut) { shortcut == old shortcut } else { not is_long(shortcut) }
  claim every width: ShortcutWidth {
    if fits(old shortcut, width) and span.fits(width) { fits(shortcut, width) }
  }

  claim every at, skip in skips {
    skip == (old skips)[at]
      or (is_long(shortcut)
        and at == skip_of(shortcut, span)
        and skip >= 0
        and skip / 16 == if (old skips)[at] == 0 { number } else { (old skips)[at] / 16 })
  }

  if is_long(shortcut) {
    edit skip = skips[skip_position(shortcut, span)]
    skip = with_quarter(if skip == 0 { number << 4 } else { skip }, quarter_bit(shortcut, span))
  } else {
    shortcut |= span.filter_bit
  }
}

inline fn with_quarter(skip: Int, bit: Int) -> Int {
  proved require skip >= 0, 0 < bit < 16
  claim result >= 0, result / 16 == skip / 16, result & bit != 0
  claim every other in 0..16 {
    if skip & other != 0 { result & other != 0 }
  }

  skip | bit
}

inline fn is_long(shortcut: u64) -> Bool { shortcut & 1 == 1 }
inline fn quarter_of(shortcut: u64, span: Span) -> Int { span.company >> Int((shortcut >> 1) & 31) }

inline fn quarter_bit(shortcut: u64, span: Span) -> Int {
  claim result == bit_of(shortcut, span)

  1 << (quarter_of(shortcut, span) & 3)
}

inline fn skip_position(shortcut: u64, span: Span) -> Int {
  claim result == skip_of(shortcut, span)

  Int(shortcut >> 6) + (quarter_of(shortcut, span) >> 2)
}

// Reads the rings at a cursor. If they come from outside, call `check` before anything else.
pub fn Rings.read(edit input: Cursor) -> Rings {
  claim never panics
  claim terminates

  cells = Table.read(edit input)
  Rings { cells, skips: Table.read(edit input), link_width: Int(cells.count).bit_width() }
}

// Checks all that a walk relies on, and returns the only shortcuts that it may be given.
pub fn Rings.check(self, spans: [Span], label_count: Size, width: ShortcutWidth) -> Shortcuts
    fails Damaged {
  proved require are_laid_out(spans, width)
  claim if succeeds {
    @are_sound(result.ring_of, spans, label_count) and result.all_fit(width)
  }

  claim if succeeds {
    every span in spans { result.all_lead_to(span, @skip_links()) }
  }

  if @cells.count != (spans.last()?.end else 0) { fail :malformed("the cells are miscounted") }
  (shortcuts, skips) = plan_shortcuts(@trace(spans, label_count), spans, width)
  if @skips.count != skips.size or skips.size.any_below(n => @skips.get(n) != skips[n]) {
    fail :malformed("the skip links don't match their rings")
  }

  shortcuts
}

const unreached = u32.max_value()

// Finds the rings by sweeping the cells once in order, which is much quicker than walking each.
// Every code hands its ring on to the next.
fn Rings.trace(self, spans: [Span], label_count: Size) -> Cycles fails Damaged {
  proved require are_consecutive(spans), @cells.count == (spans.last()?.end else 0)
  claim if succeeds { @are_sound(result.ring_of, spans, label_count) }
  claim never panics
  claim terminates

  var cycles = Cycles { rings: [], ring_of: List.filled(@cells.count, unreached) }
  for company, span in spans {
    invariant @is_traced(cycles, if company == 0 { 0 } else { spans[company - 1].end }, label_count)
    invariant every done in 0..company { @all_leave(spans[done], spans[done].end) }

    for number in span.start..span.end {
      invariant @is_traced(cycles, number, label_count), @all_leave(span, number)

      @hand_on(edit cycles, number, span, label_count)
    }
  }

  cycles
}

inline fn Rings.hand_on(self, edit cycles: Cycles, number: Int, span: Span, label_count: Size)
    fails Damaged {
  proved require @is_traced(cycles, number, label_count), 0 <= number < span.end <= @cells.count
  claim if succeeds {
    @is_traced(cycles, number + 1, label_count) and @leaves(span, number)
  }

  edit rings = cycles.rings
  edit ring_of = cycles.ring_of
  if number + lookahead < ring_of.size {
    ring_of.prefetch(@link(number + lookahead))
    rings.prefetch(ring_of[number + lookahead])
  }

  if @label(number) >= label_count { fail :malformed("a code has no pack size") }
  if ring_of[number] == unreached {
    ring_of[number] = u32(rings.size)
    rings.push(Ring { lowest: u32(number), size: 0 })
  }

  (ring, next) = (ring_of[number], @link(number))
  rings[ring].size += 1
  if next >= ring_of.size { fail :malformed("a link leads nowhere") }
  if next >= span.end {
    if ring_of[next] != unreached { fail :malformed("two links lead to one code") }
    ring_of[next] = ring
  } else if next != rings[ring].lowest {
    fail :malformed("a ring doesn't go through the companies in order")
  }
}

pub inline fn Rings.prefetch(self, number: Int) { @cells.prefetch(u32(number)) }

pub inline fn Rings.label(self, number: Int) -> Int {
  claim result == @label_of(number)

  @cells.get(number) >> @link_width
}

inline fn Rings.link(self, number: Int) -> Int {
  claim result == @next(number)

  @cells.get(number) & ((1 << @link_width) - 1)
}

// Returns the code in a span that's on the same ring as `start`, if there is one.
pub inline fn Rings.find(self, start: Int, shortcut: u64, goal: Span) -> Int? {
  proved require any known: Shortcuts { @can_walk(known, start, shortcut, goal) }
  claim never panics
  claim terminates
  claim if result is some(number) { goal.start <= number < goal.end }
  claim every known: Shortcuts {
    if @can_walk(known, start, shortcut, goal) { is_found(result, known.ring_of, start, goal) }
  }

  var here = try @set_out(start, shortcut, goal)
  while not goal.has(here) {
    invariant every known: Shortcuts {
      if @can_walk(known, start, shortcut, goal) { is_found(here, known.ring_of, start, goal) }
    }

    decreases (Int(here >= goal.end), @cells.count - here)

    here = try @step(here, goal)
  }

  here
}

// Returns the code to walk from, or none if the shortcut shows that the ring misses a span.
inline fn Rings.set_out(self, start: Int, shortcut: u64, goal: Span) -> Int? {
  claim every known: Shortcuts {
    if @can_walk(known, start, shortcut, goal) { is_found(result, known.ring_of, start, goal) }
  }

  if not is_long(shortcut) and shortcut & goal.filter_bit == 0 { return none }
  @prefetch(start)
  if not is_long(shortcut) { return start }

  skip = @skips.get(skip_position(shortcut, goal))
  lowest = skip >> 4
  if skip & quarter_bit(shortcut, goal) == 0 or lowest >= goal.end { return none }
  if (lowest < start) & (start < goal.end) { start } else { lowest }
}

// Moves on toward a span. Returns none if all of it lies between this code and the next.
inline fn Rings.step(self, here: Int, goal: Span) -> Int? {
  proved require not goal.start <= here < goal.end
  claim if result is some(next) {
    if here < goal.end { here < next < goal.end } else { here < next or next < goal.end }
  }

  claim every known: Shortcuts {
    if @go_round(known.ring_of) { is_found(result, known.ring_of, here, goal) }
  }

  next = @link(here)
  starts_later = here < goal.start
  ends_sooner = goal.end <= next
  passes_over = if here < next { starts_later & ends_sooner } else { starts_later | ends_sooner }
  if passes_over { none } else { next }
}

// The claims are written in terms of these definitions, which are never compiled.

pub spec fn are_consecutive(spans: [Span]) -> Bool {
  every company, span in spans {
    span.start == (if company == 0 { 0 } else { spans[company - 1].end })
      and span.start <= span.end <= spans[spans.size - 1].end
  }
}

// Whether a span has a bit in a filter, which doesn't make a shortcut long or too wide.
pub spec fn Span.fits(self, width: ShortcutWidth) -> Bool {
  @filter_bit != 0 and @filter_bit & 1 == 0 and fits(@filter_bit, width)
}

pub spec fn Rings.label_of(self, number: Int) -> Int {
  opaque

  claim result >= 0

  @cells.at(number) >> @link_width
}

// Whether the links make the rings that `ring_of` gives, with no two codes from one company.
pub spec fn Rings.are_sound(self, ring_of: [u32], spans: [Span], label_count: Int) -> Bool {
  @go_round(ring_of)
    and (every number in 0..ring_of.size { @label_of(number) < label_count })
    and every span in spans { span.has_no_ring_twice(ring_of) }
}

pub spec fn Span.has_no_ring_twice(self, ring_of: [u32]) -> Bool {
  opaque

  @end <= ring_of.size and every b in @start..@end {
    every a in @start..b { ring_of[a] != ring_of[b] }
  }
}

pub spec fn Rings.go_round(self, ring_of: [u32]) -> Bool {
  ring_of.size == @cells.count and every number in 0..ring_of.size { @links_right(ring_of, number) }
}

pub spec fn are_laid_out(spans: [Span], width: ShortcutWidth) -> Bool {
  are_consecutive(spans)
    and every company, span in spans { span.company == company and span.fits(width) }
}

pub spec fn fits(shortcut: u64, width: ShortcutWidth) -> Bool {
  opaque

  shortcut >> width == 0
}

pub spec fn Shortcuts.of(self, number: Int) -> u64 {
  ring = @ring_of.get(number) else return 0
  @of_ring.get(ring) else 0
}

pub spec fn Shortcuts.all_fit(self, width: ShortcutWidth) -> Bool {
  every number: Int { fits(@of(number), width) }
}

// Whether each code's shortcut stays on its ring, and misses no code that the ring has in a span.
pub spec fn Shortcuts.all_lead_to(self, span: Span, skips: [Int]) -> Bool {
  opaque

  are_covered(@of_ring, skips, @ring_of, span, span.end) and every ring, shortcut in @of_ring {
    if is_long(shortcut) {
      skips.get(skip_of(shortcut, span)) is some(skip)
        and (skip == 0 or @ring_of.get(skip / 16) == ring)
    }
  }
}

pub spec fn Rings.skip_links(self) -> [Int] { range_list(0, @skips.count).map(at => @skips.at(at)) }

pub spec fn Rings.lead_to(self, known: Shortcuts, goal: Span) -> Bool {
  goal.filter_bit & no_shortcut != 0 and known.all_lead_to(goal, @skip_links())
}

pub spec fn Rings.can_walk(self, known: Shortcuts, start: Int, shortcut: u64, goal: Span) -> Bool {
  @go_round(known.ring_of)
    and @lead_to(known, goal)
    and 0 <= start < known.ring_of.size
    and (shortcut == known.of(start) or shortcut == no_shortcut)
}

// Whether a code is on the same ring as `start`, or if there's none, the ring misses a span.
pub spec fn is_found(found: Int?, ring_of: [u32], start: Int, goal: Span) -> Bool {
  ring = ring_of.get(start) else return false
  if found is some(number) {
    ring_of.get(number) == ring
  } else {
    every number in goal.start..goal.end { ring_of.get(number) != ring }
  }
}
