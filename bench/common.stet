// What several benchmarks need. The others in this folder are each a program.

import crosswalk { Amount }

// A translation to ask for, with its right answer.
pub data Query { amount: Amount, to: Text, expected: Amount? }

// Returns a number below 2^31 that looks random, and is always the same for the same seed.
pub fn scramble(seed: Int) -> Int {
  mixed = u64(seed) *% 0x9e37_79b9_7f4a_7c15
  Int(((mixed ^ (mixed >> 32)) *% 0xbf58_476d_1ce4_e5b9) >> 33)
}

// Returns the program's one argument, if that's a number of items from 1 up to a limit.
pub fn requested_items(limit: Int = Int.max_value()) -> Int? {
  [argument] = Env.args() else return none
  count = try argument.to_int()
  if 0 < count <= limit { count } else { none }
}

// Returns the time since a stopwatch was last read.
pub fn lap(edit stopwatch: MonotonicTime) -> Duration {
  started = replace(edit stopwatch, Clock.monotonic())
  stopwatch - started
}
