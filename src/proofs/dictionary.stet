// What a sound dictionary's entries hold, and why its codes all differ.

part of dictionary

spec fn Dictionary.is_sound_below(self, end: Int) -> Bool {
  (every number in 0..end { @has_code(number) }) and every number in 1..end { @follows(number) }
}

spec fn Dictionary.follows(self, number: Int) -> Bool {
  opaque

  @code(number - 1).less(@code(number))
}

pub spec fn Dictionary.has_code(self, number: Int) -> Bool {
  opaque

  @has_parts(number) and is_utf8(@tail_of(number))
}

spec fn Dictionary.has_parts(self, number: Int) -> Bool {
  0 <= number < @count
    and 0 <= @head_of(number).0 < @stems.size
    and 0 <= @head_of(number).1 <= @shape.entry_size - @shape.head_size
}

spec fn Dictionary.head_of(self, number: Int) -> (Int, Int) {
  opaque

  at = number * @shape.entry_size
  if 0 <= at <= @entries.size - 8 { @shape.split(@entries.load_le64(at)) } else { (0, 0) }
}

spec fn Dictionary.tail_of(self, number: Int) -> [u8] {
  opaque

  start = number * @shape.entry_size + @shape.head_size
  end = start + @head_of(number).1
  if 0 <= start <= end <= @entries.size { @entries[start..end] } else { [] }
}

proof fn entry_is_inside(codes: Dictionary, number: Int) {
  require 0 <= number < codes.count
  claim 0
    <= number * codes.shape.entry_size
    <= codes.entries.size - padding - codes.shape.entry_size
}

pub proof fn is_in_order(codes: Dictionary) {
  require codes.is_sound()
  claim every b in 0..codes.count {
    every a in 0..b { codes.code(a).less(codes.code(b)) }
  }

  rises(codes, codes.count)
}

proof fn rises(codes: Dictionary, end: Int) {
  require codes.is_sound(), 0 <= end <= codes.count
  claim every b in 0..end {
    every a in 0..b { codes.code(a).less(codes.code(b)) }
  }

  if end > 1 {
    rises(codes, end - 1)
    prove codes.follows(end - 1)
  }
}
