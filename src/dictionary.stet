// A sorted list of one company's codes, which gives a number's code with one read of an image.
//
//   4 bytes  how many codes there are
//   varint   the size of the longest tail
//   stems    a varint count, and then each one after its varint size
//   entries  one for each code, all of one size, and then 8 zeros
//
// A code is a stem, which it shares with its neighbors, and a tail. An entry begins with a number
// in as few bytes as any could need. Its low bits are the tail's size, and its high bits are the
// stem's position. Then comes the tail, padded with zeros.

part proofs/dictionary

import cursor { Cursor }
import leb128
import ./damage { Damaged }

const padding = 8

// A stem counts as this many bytes more than it takes. That keeps the stems few enough to stay in
// the processor's cache.
const stem_penalty = 2048

type BitCount = Int where 0 <= it < 64

// The sizes of an entry's parts.
type Shape { size_bits: BitCount, head_bits: BitCount, head_size: Size, entry_size: Size }
  claim 1 <= @head_size <= @entry_size

fn Shape.new(stem_count: Size, tail_width: Size) -> Shape? {
  size_bits = tail_width.bit_width()
  head_bits = try BitCount.of(size_bits + max(stem_count - 1, 0).bit_width())
  head_size = max(1, head_bits.ceil_div(8))
  Shape { size_bits, head_bits, head_size, entry_size: try Size.of(head_size + tail_width) }
}

pub type Dictionary { pub readonly count: u32, shape: Shape, stems: List<Str>, entries: [u8] }
  claim @entries.size == @count * @shape.entry_size + padding

pub data Parts { stem: Str, tail: [u8] }

// Some neighboring codes, up to `end`, with the sizes of the stem that they share and their longest
// tail.
type Run { end: Size, stem_size: Size, tail_width: Size }

fn tail_width_of(runs: [Run]) -> Size { runs.map(run => run.tail_width).max() else 0 }

// Returns a dictionary of codes, which have to be in order, with none repeated.
pub fn encode(codes: [Str]) -> List<u8> {
  runs = choose_stems(codes)
  tail_width = tail_width_of(runs)
  shape = Shape(runs.size, tail_width) else panic("the codes fit in memory")
  var bytes = List<u8>()
  bytes.put_le32(u32(codes.size))
  leb128.put(edit bytes, u64(tail_width))
  leb128.put(edit bytes, u64(runs.size))
  for run in runs {
    cursor.put_length_prefixed(edit bytes, codes[run.end - 1][..run.stem_size])
  }

  var at = bytes.size, start = 0
  bytes.reserve_exact(codes.size * shape.entry_size + padding)
  bytes.grow_by(codes.size * shape.entry_size + padding, 0)
  for stem, run in runs {
    for code in codes[start..run.end] {
      tail = code.bytes[run.stem_size..]
      bytes.store_le64(at, u64((stem << shape.size_bits) | tail.size))
      bytes[at + shape.head_size..][..tail.size].copy_from(tail)
      at += shape.entry_size
    }

    start = run.end
  }

  bytes
}

// Tries narrower and narrower tails, and returns the runs that cost least.
fn choose_stems(codes: [Str]) -> List<Run> {
  sizes = codes.map(code => code.size)
  shared = List.filled_by(codes.size, n => codes[n].common_prefix(codes[max(n - 1, 0)]).size)

  // However many stems it would save, the padding is never allowed to dwarf the codes.
  widest = min(sizes.max() else 0, 2 * sizes.sum() / max(1, codes.size) + 16)
  var best = List<Run>(), least = Int.max_value(), width = widest
  while width >= 0 {
    // If the stems alone cost too much, so would those of any narrower tail.
    (runs, stem_cost) = split_into_runs(sizes, shared, width, least) else break
    width = tail_width_of(runs)
    cost = stem_cost + codes.size * width
    if cost <= least { (best, least) = (runs, cost) }
    width -= 1 + width / 16
  }

  best
}

// Makes each run as long as it can be. Returns none if the stems would cost more than the budget.
fn split_into_runs(sizes: [Int], shared: [Int], tail_width: Int, budget: Int) -> (List<Run>, Int)? {
  var runs = List<Run>(), cost = 0, end = 0
  while end < sizes.size {
    var stem_size = sizes[end], longest = sizes[end]
    end += 1
    while end < sizes.size
        and max(longest, sizes[end]) - min(stem_size, shared[end]) <= tail_width {
      (stem_size, longest) = (min(stem_size, shared[end]), max(longest, sizes[end]))
      end += 1
    }

    runs.push(Run { end, stem_size, tail_width: longest - stem_size })
    cost += stem_size + stem_penalty
    if cost > budget { return none }
  }

  (runs, cost)
}

// Reads the dictionary at a cursor. If it comes from outside, call `check` before anything else.
pub fn Dictionary.read(edit input: Cursor) -> Dictionary {
  claim never panics
  claim terminates

  count = input.le32()
  tail_width = input.varint_size()
  var stems = List<Str>()
  for _ in 0..input.varint_size() {
    stems.push(input.length_prefixed().utf8() else fail Damaged.malformed("a code isn't UTF-8"))
  }

  shape = Shape(stems.size, tail_width) else fail Damaged.malformed("a tail is impossibly wide")
  if count > input.remaining() / shape.entry_size {
    fail Damaged.malformed("a dictionary's codes are miscounted")
  }

  Dictionary { count, shape, stems, entries: input.bytes(count * shape.entry_size + padding) }
}

// Checks all that a lookup relies on.
pub fn Dictionary.check(self) fails Damaged {
  claim if succeeds { @is_sound() }
  claim never panics
  claim terminates

  var previous_stem = 0, previous_tail: [u8] = []
  for number in 0..Int(@count) {
    invariant @is_sound_below(number)
    invariant number == 0
      or (previous_stem == @head_of(number - 1).0 and previous_tail == @tail_of(number - 1))

    (stem, tail_size) = @head(number)
    if stem >= @stems.size or tail_size > @shape.entry_size - @shape.head_size {
      fail :malformed("a dictionary's entry leads nowhere")
    }

    tail = @parts(number).tail
    if tail.utf8() is none { fail :malformed("a code isn't UTF-8") }
    is_in_order = number == 0
      or if stem == previous_stem {
        previous_tail.less(tail)
      } else {
        stem == previous_stem + 1 and @code_at(number - 1) < @code_at(number)
      }

    if not is_in_order { fail :malformed("a dictionary is out of order") }
    (previous_stem, previous_tail) = (stem, tail)
  }
}

// Returns the position of a code's stem, and the size of its tail.
inline fn Dictionary.head(self, number: Int) -> (Int, Int) {
  require 0 <= number < @count

  claim never panics
  claim result == @head_of(number)

  proof entry_is_inside(self, number)
  @shape.split(@entries.load_le64(number * @shape.entry_size))
}

inline fn Shape.split(self, word: u64) -> (Int, Int) {
  claim never panics
  claim result.0 >= 0, result.1 >= 0

  head = word & ((u64(1) << @head_bits) - 1)
  (Int(head >> @size_bits), Int(head & ((u64(1) << @size_bits) - 1)))
}

pub inline fn Dictionary.parts(self, number: Int) -> Parts {
  claim result.stem.bytes + result.tail == @code(number), result.tail == @tail_of(number)
  claim result.stem == @stems[@head_of(number).0]

  (stem, tail_size) = @head(number)
  proof entry_is_inside(self, number)
  start = number * @shape.entry_size + @shape.head_size
  Parts { stem: @stems[stem], tail: @entries[start..start + tail_size] }
}

pub inline fn Dictionary.prefetch(self, number: Int) {
  proved require 0 <= number < @count
  claim never panics

  proof entry_is_inside(self, number)

  @entries.prefetch(number * @shape.entry_size)
  @entries.prefetch((number + 1) * @shape.entry_size - 1)
}

pub inline fn Dictionary.code_at(self, number: Int) -> Text {
  proved require @has_code(number)
  claim never panics
  claim result.bytes == @code(number)

  Parts { stem, tail } = @parts(number)
  stem + (tail.utf8() else panic("the codes were checked when the image was opened"))
}

// Returns a result for each code in order. It copies each stem only once.
pub fn Dictionary.map<R: Owned>(self, f: pure fn([u8]) -> R) -> List<R> {
  claim result.size == @count
  claim if @is_sound() {
    every number, each in result {
      @code(number).size <= Size.max_items() and identical(each, f(@code(number)))
    }
  }

  var code = List<u8>(), last_stem = -1, results = List<R>()
  results.reserve(@count)
  for number in 0..Int(@count) {
    invariant last_stem == -1
      or (0 <= last_stem < @stems.size and @stems[last_stem].bytes.is_prefix_of(code))

    Parts { stem, tail } = @parts(number)
    position = @head(number).0
    if replace(edit last_stem, position) != position { code = copy stem.bytes }
    code.truncate(stem.size)
    code.extend(tail)
    results.push(f(code))
  }

  results
}

pub inline fn Dictionary.has_at(self, number: Int, code: [u8]) -> Bool {
  proved require @has_code(number)
  claim never panics
  claim result == (code == @code(number))

  Parts { stem, tail } = @parts(number)
  code.size == stem.size + tail.size
    and code[..stem.size] == stem.bytes
    and code[stem.size..] == tail
}

// Returns a code's number, which is how many codes come before it.
pub fn Dictionary.find(self, code: Str) -> Int? {
  proved require @is_sound()
  claim never panics
  claim result == @number_of(code)

  number = Int(@count).partition_point(other => @code_at(other) < code)
  proof if @number_of(code) is some(wanted) {
    is_in_order(self)
    prove number == 0 or @code(number - 1).less(code)
    prove number == @count or not @code(number).less(code)
    prove wanted == number
  }

  if number < @count and @has_at(number, code) { number } else { none }
}

// The claims are written in terms of these definitions, which are never compiled.

pub spec fn Dictionary.code(self, number: Int) -> [u8] {
  opaque

  if @stems.get(@head_of(number).0) is some(stem) { stem.bytes + @tail_of(number) } else { [] }
}

pub spec fn Dictionary.number_of(self, code: [u8]) -> Int? {
  opaque

  claim if result is some(number) { 0 <= number < @count and @code(number) == code }
  claim if result is none {
    every number in 0..@count { @code(number) != code }
  }

  for number in 0..Int(@count) {
    if @code(number) == code { return number }
  }

  none
}

pub spec fn Dictionary.is_sound(self) -> Bool { @is_sound_below(@count) }
