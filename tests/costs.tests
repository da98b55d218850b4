// A correction's cost depends on its items, and not on the size of the crosswalk. A test has no
// real clock, so this counts the memory that a call asks for. That shows work that's done only
// once, which the builder's tests of many calls in a row would miss.

import crosswalk { Amount, Builder }
import sim

type Call = rename | join | withdraw | withdraw_code

fn amount_of(company: Str, code: Str, size: Int) -> Amount {
  Amount(company, code.pad_end(size), 1)
}

// Counts for a builder's first correction, which is to its newest items.
fn bytes_for(call: Call, other_items: Int, size: Int, new_size: Int) -> Int {
  var builder = Builder()
  for item in 0..other_items {
    builder.add(amount_of("A", "{item}", size), amount_of("B", "{item}", 20))
  }

  (a, b, twin) =
    (amount_of("A", "a", size), amount_of("B", "b", size), amount_of("A", "twin", size))
  builder.add(a, b)
  builder.add(b, amount_of("C", "c", size))
  builder.add(twin, amount_of("D", "d", size))
  new_code = "new".pad_end(new_size)
  sim.bytes_allocated(() => {
    match call {
      :rename => builder.rename("A", a.code, new_code)
      :join => builder.join("A", a.code, twin.code)
      :withdraw => _ = builder.withdraw(a, b)
      :withdraw_code => _ = builder.withdraw_code("A", a.code)
    }
  })
}

// The sizes are on either side of what fits in a short record and in a long one. Neither count of
// items leaves a list just full, when any call that adds to it would have to double it.
test "a first correction takes no more memory among many items, whatever the codes' sizes" {
  (call, size) = (each(Call.all), each(15, 16, 31, 32, 300))
  new_size = if call is :rename { each(15, 16, 31, 32, 300) } else { size }
  expect bytes_for(call, 3000, size, new_size) <= bytes_for(call, 100, size, new_size)
}
