// Times the small inputs that README.md warns of. Each is one item, in a chain from each company to
// the next, whose ratios multiply up. It takes over ten minutes.

import big { Integer, Nat }
import crosswalk { Amount, Builder, Fraction }
import random { Rng }

// Each pair of quantities makes one statement.
fn time_chain(quantities: [(Fraction, Fraction)]) {
  var builder = Builder()
  started = Clock.monotonic()
  for n, (left, right) in quantities {
    builder.add(
      Amount { company: "C{n}", code: "x", quantity: left },
      Amount { company: "C{n + 1}", code: "x", quantity: right },
    )
  }

  adding = Clock.monotonic() - started
  saved = builder.save()
  restarted = Clock.monotonic()
  _ = Builder.restore(saved)
  restoring = Clock.monotonic() - restarted
  times = "add {adding.ms()} ms, restore {restoring.ms()} ms"
  Console.print("{quantities.size} statements in {saved.size} bytes: {times}")
}

fn draw_quantity(edit rng: Rng, size: Int) -> Fraction {
  bytes = List.filled_by(size, _ => u8(rng.between(1, 255)))
  Fraction.of_big(Nat.from_bytes(bytes).to_integer(), Integer.from_int(1))
}

fn main() {
  for count in [1000, 2000, 4000, 8000] {
    time_chain(List.filled(count, (Fraction(100_000_000), Fraction(45_359_237))))
  }

  var rng = random.new(1)
  for size in [3125, 12_500] {
    time_chain(
      List.filled_by(39, _ => (draw_quantity(edit rng, size), draw_quantity(edit rng, size)))
    )
  }
}
