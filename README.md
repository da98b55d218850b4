# crosswalk
A Stet package that translates product codes and quantities among many companies. Tell it which codes mean the same item, and in what ratio. It builds one compact image, of about ten bytes a code, that answers for every pair of companies.

Add it to a project with `stet add PATH/TO/crosswalk house/crosswalk`.

```stet
import house/crosswalk { Amount, Builder, Image }

fn main() {
  var builder = Builder()
  builder.add(Amount("Oslo", "BOLT-BOX", 1), Amount("Lima", "P-17", 12))
  builder.add(Amount("Pune", "8841", 1), Amount("Lima", "P-17", 100))

  bytes = builder.build()  // Save these, and other programs need only open them.
  image = Image.open(bytes)
  if image.translate(Amount("Oslo", "BOLT-BOX", 5), to: "Pune") is some(theirs) {
    Console.print("{theirs}")  // 3/5 of Pune's 8841
  }
}
```

demo/main.stet also handles rejections. Build it with `stet build demo/main.stet -o tmp/demo`.

## Calls
| Call | What it does |
|-|-|
| `Amount(company, code, 5)` | Makes a whole quantity of a code. For any other, write `Amount { company, code, quantity: Fraction(3, 5) }`. |
| `builder.add(left, right)` | States that two amounts are the same goods, or fails with a `Rejection`. |
| `builder.build()` | Returns an image's bytes. The builder can take more statements afterward. |
| `Image.open(bytes)` | Checks all of an image, or fails with `Damaged`. The result borrows the bytes. Open it once, and keep it. |
| `image.translate(amount, to)` | Returns the amount in that company's terms, or none if it has no code for the item. Fails with `Unknown` if no accepted statement named the code or one of the companies. |

A `Fraction` may be of any size, so nothing rounds or overflows. Print it, or read it with `to_int()`, `is_whole()`, `numerator()` and `denominator()`.

| Rejection | Why |
|-|-|
| `:two_codes(conflict)` | A company would have two codes for one item. It has both, and the chains that tie them to the statement's two sides. |
| `:wrong_ratio(conflict)` | Earlier statements give another ratio. It has that ratio, and the chain that gives it. |
| `:not_positive` | A quantity is zero or negative. |
| `:full` | There would be over 2^31 codes, which is all that the format can number. |

`rejection.chain()` returns the earlier statements as they were given, and `"{rejection}"` explains it in words.

## The image
- Each company's codes are in a sorted, front-coded dictionary, which numbers them (src/dictionary.stet).
- Each code has one packed number. That holds its link to the next code on its item's ring, and its place in a table of distinct pack sizes (src/rings.stet). A translation needs only the pack sizes at its two ends.
- A ring of over eight codes has skip links, about as many as the square root of its length. With forty companies a walk takes at most 12 steps, where it could take 39 without them.

The layout is at the top of src/image.stet. Its checksum catches accidents, and isn't a signature. The time for arithmetic grows with the square of a fraction's length, so limit the size of images and ratios that come from strangers.

## Speed
bench/main.stet makes up forty subsidiaries, with codes of 11 or 12 bytes, and asks random questions. Build it with `stet build bench/main.stet -o tmp/bench`, and run `tmp/bench 42000`. On one core:

| Items | Codes | Image | Adding | Building | Opening | A query |
|-:|-:|-:|-:|-:|-:|-:|
| 4,000 | 96,000 | 1 MB | 0.05 s | 0.02 s | 1 ms | 0.3 µs |
| 42,000 | 1 million | 10 MB | 0.6 s | 0.3 s | 22 ms | 0.8 µs |
| 420,000 | 10 million | 97 MB | 6 s | 4 s | 430 ms | 2.6 µs |

Building takes about 250 bytes of memory for each code. Opening takes 4, until it returns.

## What's proved
These hold for every call that returns.
- Converting a quantity from one pack size to another is exact, and converting it back gives the same value (proved.stet). Finding the right code and pack sizes is only tested.
- A rejected statement leaves the builder exactly as it was.
- No statement is accepted with a quantity of zero or less.
- If a walk round a ring finds a code, its number is in the range that was asked for. That it's on the same ring is only tested.
- A number that's packed into a pair of words reads back the same, and leaves the bits below it alone. Placing it in a whole table is only tested.

## What's only tested or checked
- tests/model.tests compares the package with a plain version of the spec. That covers which statements are accepted, that each rejection's chain shows a real conflict, each translation and its way back, and that the order of statements leaves no trace in an image.
- On sample images, every cut and every flipped bit is refused. If the checksum is put right after a flip, the image is still refused, or else its translations all go there and back.
- Tests also cover the length of a walk, that fractions are in their lowest terms, and a million queries among a million codes.
- `Image.open` checks at run time that the dictionaries are in order, that each ring closes with at most one code from each company, and that skip links stay on their rings. That this rules out a panic or an endless walk isn't proved.
- Each time that a fraction beyond 64 bits is reduced, the division is checked to be exact.
