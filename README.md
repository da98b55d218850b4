# crosswalk
A Stet package that translates product codes and quantities among many companies. Tell it which codes mean the same item, and in what ratio. It builds one image, of about 23 bytes a code, that answers for every pair of companies.

Add it to a project with `stet add PATH/TO/crosswalk house/crosswalk`.

```stet
import house/crosswalk { Amount, Builder, Image }

fn main() {
  var builder = Builder()
  builder.add(Amount("Oslo", "BOLT-BOX", 1), Amount("Lima", "P-17", 12))
  builder.add(Amount("Pune", "8841", 1), Amount("Lima", "P-17", 100))

  bytes = builder.build()  // Save these, and other programs need only open them.
  image = Image.open(bytes)
  if image.translate(Amount("Oslo", "BOLT-BOX", 5), to: "Pune") is some(theirs) {
    Console.print("{theirs}")  // 3/5 of Pune's 8841
  }
}
```

demo/main.stet also handles rejections. Build it with `stet build demo/main.stet -o tmp/demo`.

## Calls
| Call | What it does |
|-|-|
| `Amount(company, code, 5)` | Makes a whole quantity of a code. For any other, write `Amount { company, code, quantity: Fraction(3, 5) }`. |
| `builder.add(left, right)` | States that two amounts are the same goods, or fails with a `Rejection`. |
| `builder.build()` | Returns an image's bytes. The builder can take more statements afterward. |
| `Image.open(bytes)` | Checks all of an image, or fails with `Damaged`. The result borrows the bytes. Open it once, and keep it. |
| `image.translate(amount, to)` | Returns the amount in that company's terms, or none if it has no code for the item. Fails with `Unknown` if no accepted statement named the code or one of the companies. |

A `Fraction` may be of any size, so nothing rounds or overflows. Print it, or read it with `to_int()`, `is_whole()`, `numerator()` and `denominator()`.

| Rejection | Why |
|-|-|
| `:two_codes(conflict)` | A company would have two codes for one item. It has both, and the chains that tie them to the statement's two sides. |
| `:wrong_ratio(conflict)` | Earlier statements give another ratio. It has that ratio, and the chain that gives it. |
| `:not_positive` | A quantity is zero or negative. |
| `:full` | There would be over 2^31 codes, which is all that the format can number. |

`rejection.chain()` returns the earlier statements as they were given, and `"{rejection}"` explains it in words.

## The image
- Each company's codes are in a sorted dictionary, which numbers them. A code is a shared stem and a short tail, so one read finds a number's code (src/dictionary.stet).
- Each code has one packed number. That holds its link to the next code on its item's ring, and its place in a table of distinct pack sizes (src/rings.stet). A translation needs only the pack sizes at its two ends.
- A ring of over twelve codes has skip links, one for every four or more companies. With forty companies a walk takes at most 11 steps, or 3 on a ring of twenty or more, where it could take 39 without them.
- A hash index over each dictionary saves searching it. With a code's number, it gives where its ring's skip links are, or else a filter of the ring's companies (src/index.stet). It's nearly half of the image.

`build` writes format 2, whose layout is at the top of src/image.stet and src/contents.stet. Images of format 1 still open, and are queried at their old speed. Versions of the package that wrote format 1 refuse format 2.

An image's checksum catches accidents, and isn't a signature. The time for arithmetic grows with the square of a fraction's length, so limit the size of images and ratios that come from strangers.

## Speed
bench/trading_house.stet makes up forty subsidiaries and 400,000 items, with 4.8 million codes of 6 to 30 bytes. Build it with `stet build bench/trading_house.stet -o tmp/trading_house`, and run `tmp/trading_house 400000`. These are the medians of three runs on a shared machine with four cores, whose times drift by a third:

| | Now | With format 1 |
|-|-:|-:|
| Adding 5.3 million statements | 3.7 s | 8.3 s |
| Building | 0.66 s | 2.2 s |
| Opening | 0.16 s | 0.18 s |
| 10 million translations | 7.5 s | 28.7 s |
| Peak memory | 630 MB | 1,200 MB |
| The image | 110 MB | 55 MB |

Adding and translating run on the caller's core, and mostly wait for memory. Building and opening use all cores, and take 1.2 s and 0.24 s on one. A builder and its image take about 130 bytes for each code.

bench/main.stet has longer rings and any number of items. A query there takes 0.2 µs among 96,000 codes, 0.6 µs among a million and 1 µs among ten million. bench/unusual.stet times other shapes, such as thousands of companies. Building and opening cost a few microseconds even for a handful of codes.

## What's proved
These hold for every call that returns.
- Converting a quantity from one pack size to another is exact, and converting it back gives the same value (proved.stet). Finding the right code and pack sizes is only tested, and so is the builder's arithmetic on ratios.
- A rejected statement leaves the builder exactly as it was.
- No statement is accepted with a quantity of zero or less.
- If a walk round a ring finds a code, its number is in the range that was asked for. That it's on the same ring is only tested.
- A number that's packed into a pair of words reads back the same, and leaves the bits below it alone. Placing it in a whole table is only tested.

## What's only tested or checked
- tests/model.tests compares the package with a plain version of the spec. That covers which statements are accepted, that each rejection's chain shows a real conflict, each translation and its way back, and that the order of statements leaves no trace in an image.
- tests/same_as_plain.tests expects the very same rejections, chains and translations as from the first, plain builder and its images of format 1. It has up to 200 companies, and ratios beyond 64 bits.
- On sample images of both formats, every cut and every flipped bit is refused. If the checksum is put right after a flip, the image is still refused, or else its translations all go there and back.
- Tests also cover the length of a walk, codes whose hashes collide, that fractions are in their lowest terms, the trading house at its full size, and installing the package in another program.
- `Image.open` checks at run time that the dictionaries are in order, that each ring closes with at most one code from each company, and that skip links stay on their rings. It also makes each hash index afresh, and compares it with the one in the image. That this rules out a panic or an endless walk isn't proved.
- Each time that a fraction beyond 64 bits is reduced, the division is checked to be exact.
