# crosswalk
This Stet package translates product codes and quantities among companies that each have their own codes for the same goods. You give a *builder* statements such as "1 of Oslo's BOX = 12 of Lima's P-17", and it rejects any that conflicts with the earlier ones. It then builds one compact *image*, which translates between every pair of companies in exact fractions.

## Try it
In an empty folder, make a program and add the package to it. Put this folder's path in place of `PATH/TO/crosswalk`.

```sh
stet new . tool empty
stet add PATH/TO/crosswalk house/crosswalk
```

Replace src/main.stet with this:

```stet
import house/crosswalk { Amount, Builder, Image }

fn main() {
  var builder = Builder()
  builder.add(Amount("Oslo", "BOX", 1), Amount("Lima", "P-17", 12))
  builder.add(Amount("Pune", "8841", 1), Amount("Lima", "P-17", 100))

  // This one contradicts those two.
  builder.add(Amount("Pune", "8841", 1), Amount("Oslo", "BOX", 8)) catch rejection {
    Console.print("Rejected, because of:")
    for statement in rejection.chain() { Console.print("  {statement}") }
  }

  bytes = builder.build()  // Save these, and other programs need only open them.
  image = Image.open(bytes)
  order = Amount("Oslo", "BOX", 5)
  if image.translate(order, to: "Pune") is some(theirs) { Console.print("{order} is {theirs}") }
}
```

Then run it:

```sh
stet run
```

It prints:

```text
Rejected, because of:
  1 of Pune's 8841 = 100 of Lima's P-17
  1 of Oslo's BOX = 12 of Lima's P-17
5 of Oslo's BOX is 3/5 of Pune's 8841
```

Your program's first `stet prove` or release checks some of the package's proofs again, which can take over three minutes on four cores.

## What's proved, and what's only tested
The codes that statements link together make an *item*. A *correction* withdraws a statement or a code, or renames or joins codes. These things are proved for every input:
- The builder never gives a company two codes for one item.
- It accepts just the statements that have positive quantities and agree with what it knows, as long as it has room for their codes.
- A statement that's rejected, or a correction that fails, changes nothing.
- On any image that opens, translating there and back gives the same code and an equal quantity. No query hangs or crashes while memory lasts, with two exceptions for huge numbers that are given below.

These are only tested:
- An image holds what the builder knew. So it isn't proved that a translation is what your statements imply.
- A list or a save has the right statements, and a rejection or a withdrawal quotes the right chain of them.
- After a correction or a restore, the builder knows just what its remaining statements imply.
- Damaged bytes are refused, the builder's calls don't crash, and the calls are quick.

[The proofs in detail](#the-proofs-in-detail) has the exact rules and their limits.

## Input from strangers
**Limiting the size of a stranger's statements or saved builder isn't enough,** since a few hundred KB can take minutes to add or restore. A ratio may be of any length, and ratios multiply along a chain, so short statements can imply enormous ones. If you don't trust the source, do the work under a time limit, in a process that you can stop.

bench/long_ratios.stet timed these. Each is one item, in a chain from each company to the next.

| Each statement | Statements | Saved size | Adding | Restoring |
|-|-:|-:|-:|-:|
| Like "100000000 of C0's x = 45359237 of C1's x" | 2,000 | 47 KB | 2.8 s | 2.5 s |
| | 4,000 | 95 KB | 19 s | 14 s |
| | 8,000 | 191 KB | 142 s | 143 s |
| With random quantities of 12,500 bytes | 39 | 976 KB | 244 s | 216 s |

The first kind grows nearly with the cube of the size, and there may be worse. A correction in such an item can take as long again. Long names are slow too: a restore of 1 MB that was half one company's name took 5 s.

**Limit the size of a stranger's images, and of their quantities to translate.** The time for arithmetic grows with the square of a fraction's length. With an image of 1 MB that was nearly all ratios, one query took 18 s. A checksum catches accidents, and isn't a signature.

**Check a denominator that comes from outside.** Making a `Fraction` panics unless it's above zero.

## The calls
| Call | What it does |
|-|-|
| `Amount(company, code, 5)` | Makes a whole quantity of a code. For any other, write `Amount { company, code, quantity: Fraction(3, 5) }`. |
| `builder.add(left, right)` | States that two amounts are the same goods, or fails with a `Rejection`. If a statement already stands between the two codes, one that agrees changes nothing. |
| `builder.build()` | Returns an image's bytes. The builder can take more calls afterward, which don't change that image. |
| `Image.open(bytes)` | Checks all of an image, or fails with `Damaged`. The result borrows the bytes. Open it once, and keep it. |
| `image.translate(amount, to)` | Returns the amount in that company's terms, or none if it has no code for the item. Fails with `Unknown` if the image lacks the code or one of the companies. |
| `builder.list(company, code)` | Returns every standing statement about that code's item, as first given and oldest first. Fails with `Unknown`, as a translation does. |
| `builder.save()` | Returns the builder as bytes, which aren't an image. |
| `Builder.restore(bytes)` | Returns a builder that answers just as the saved one would have. Fails with `Unrestorable` if the bytes are cut, altered or an image, or if their statements conflict. |

A `Fraction` may be of any size, so nothing rounds or overflows. Print it, or read it with `to_int()`, `is_whole()`, `numerator()` and `denominator()`.

| Rejection | Why |
|-|-|
| `:two_codes(conflict)` | A company would have two codes for one item. It has both, and the chains that tie them to the statement's two sides. |
| `:wrong_ratio(conflict)` | Earlier statements give another ratio. It has that ratio, and the chain that gives it. |
| `:not_positive` | A quantity is zero or negative. |
| `:full` | There would be over 2^31 codes, which is all that an image can number. |

`rejection.chain()` returns the statements that it conflicts with, as they were given, and `"{rejection}"` explains it in words.

## Corrections
An accepted statement *stands* until it's withdrawn, even if it only repeats what others imply. A code or a company that no standing statement names is unknown. After a correction, build a new image. demo/main.stet restores a builder, withdraws a mistake and renames a code, and `stet run demo/main.stet` runs it.

**`builder.withdraw(left, right)`** withdraws the statement that stands between two codes in that ratio, either way round and however scaled, or else fails with `NotStanding`. It splits the item if nothing else links the parts. It returns a `Withdrawal`, with the `statement` as first given and the `chain` of statements that still implies it, from its left code to its right. That's empty if the codes are no longer linked, or are the same code. Look at the chain, since a mistake lasts for as long as other statements imply it. A statement that was rejected because of the mistake has to be added again.

**`builder.withdraw_code(company, code)`** withdraws every statement that names a code, far sooner than withdrawing them one by one. It returns them oldest first, or fails with `Unknown`. To drop a subsidiary, call it for each of its codes.

**`builder.rename(company, old_code, new_code)`** puts the new code in every statement that names the old one, which is then free for other goods. Each statement keeps its quantities, its sides and its age, and counts as if it had been given with the new code. The call fails with `Unknown` for the company or the old code, or else with `CodeInUse` if the company already has the new one. So when the old and new numbers overlap, renumber in two passes, by way of codes that the company doesn't use:

```stet
changes = [("100", "200"), ("200", "300")]
for (from, _) in changes { builder.rename("Lima", from, "moving {from}") }
for (from, to) in changes { builder.rename("Lima", "moving {from}", to) }
```

If one of those fails, the earlier ones stay done, so work on a copy of the builder if you want all or none.

**`builder.join(company, dropped, kept)`** is for goods that a company has entered twice. The two items become one, and one of the dropped code is one of the kept. No rename parts them again. The statements change as in a rename, and of two that come to be between the same codes, only the older stays. The call fails with `Unknown` for the company, the dropped code or the kept code, in that order. If another company has a code for each item, the join is rejected with `:two_codes`, so withdraw a statement from its chains and try again.

Renaming or joining a code to itself changes nothing.

## Speed and size
bench/trading_house.stet makes up forty subsidiaries and 400,000 items, with 4.8 million codes of 6 to 30 bytes. Build it with `stet build bench/trading_house.stet -o tmp/trading_house`, and run `tmp/trading_house 400000`. These are the medians of three runs on a shared machine with four cores, whose times drift by a third.

| Job | Measured |
|-|-:|
| Adding 5.3 million statements | 3.6 s |
| Building an image of 110 MB | 0.8 s |
| Opening it | 0.2 s |
| 10 million translations | 7.5 s |
| Listing an item, with 23 statements on average | 15 µs |
| Withdrawing a statement from an item that was just listed | 22 µs |
| Renaming a code | 30 µs |
| Saving the builder, in 193 MB | 1.1 s |
| Restoring it | 4.3 s |
| Peak memory for all of that | 1,000 MB |

An image takes about 23 bytes for each code, and a builder and its image about 140. Building and opening use all cores, and the other calls run on the caller's. The other programs in bench/ time other shapes of crosswalk.

A list or a correction reads just its own items. With a million codes and two million statements in one item, each took under 3 s. The builder's tables double when they fill, so now and then an add or a correction pays for that, which took up to 17 ms among 4.8 million codes. A statement that links two items may read all of the smaller one, even if it's rejected, when both have companies beyond the first 63.

A withdrawn statement's 12 bytes, and any large ratios that came of it, stay in memory until the builder is saved and restored. A builder can number 2^32 statements, counting those withdrawn since then, and `add` panics beyond that.

## The formats
In an image, each company's codes are in a sorted dictionary, which numbers them (src/dictionary.stet). Each code has one packed number, with its link to the next code on its item's ring and its place in a table of pack sizes. A ring of over twelve codes also has skip links, so with forty companies a walk takes at most 11 steps (src/rings.stet). A hash index finds a code and its skip links (src/index.stet). The rare code that the index has no room for walks the long way.

`build` writes format 2, whose layout is at the top of src/envelope.stet and src/contents.stet. Images of format 1 still open.

A saved builder has the standing statements, oldest first, and the name of every company that the builder has met. Its layout is at the top of src/saved.stet, and later versions will restore it.

## The proofs in detail
**The builder** (src/builder.stet and src/builder/). These hold for every call that returns or fails.
- No company ever has two codes for one item, even after a correction or a restore.
- A statement is accepted exactly when its quantities are positive, it gives no company a second code, it agrees with any ratio that the builder already knows, and it leaves no more than 2^31 codes.
- An accepted statement holds, with no rounding, and no later `add` undoes that. It adds its own codes and links their two items, and nothing else.
- A rejected statement, or a correction that fails, leaves the builder exactly as it was. So does renaming or joining a code to itself.
- The two codes or the ratio that a rejection gives are right, and a conflict is never reported as `:full`.
- A list fails exactly when the builder lacks the code. Which unknown code or company a call blames is only tested.
- After any correction, all that the builder knew about other items still holds.
- A withdrawal succeeds exactly when its quantities are positive and the item's list has a statement with those two codes in that ratio, which it returns. The rest of that list still holds. For two different codes, it gives a chain exactly when the builder still links them.
- Withdrawing a code succeeds exactly when the builder has it. It returns just the statements in the item's list that name the code, which is then unknown. Their order, and that the rest of the item holds, are only tested.
- A rename to another code succeeds exactly when the builder has the old code and lacks the new one. It links no two codes that weren't linked, given that the old code's list names only its own item's codes, which is only tested.
- A join of two different codes succeeds exactly when the builder has both, and no other company has a code for both of their items. Which of two statements between the same codes stays is only tested.
- After such a rename or join, the old or dropped code is unknown. Every statement in its list, or the kept code's, holds with the new code in place of the old.

A correction adds statements of its items again (src/teardown.stet). That they're accepted is checked on every call, which would panic if one weren't.

**Any image that opens,** in either format and whoever wrote it (src/image.stet and proved.stet).
- Whatever can be translated can be translated back, to the same code and a quantity of the same value.
- A query fails just when the image lacks the code or a company, and names one that it lacks. Otherwise it returns the other company's one code for that item, or none if there's none, and converts the quantity exactly by the two codes' pack sizes. That the bytes are decoded as the layout says is only tested.
- No query hangs or crashes, as long as memory lasts.

These rest on what `Image.open` checks at run time: the dictionaries' order, the rings, the skip links and the indexes.

**Opening or restoring any bytes** is only partly proved not to crash or hang. The proof covers the header and the checksum, an image's dictionaries, pack sizes and rings, and reading a saved builder's names and statements. Numbering the companies and codes, checking format 2's skip links and indexes, and adding the saved statements are only tested.

**Huge numbers.** Wherever a crash is ruled out, the proof leaves out two things in arithmetic beyond 64 bits. One is running out of stack. The other is a check, on each reduction, that dividing by the library's gcd is exact, which would panic if it weren't.

**Quantities.** `numerator()`, `denominator()` and any answer from `to_int()` are exact. Printing is only tested, and so is that fractions are in their lowest terms, which `==` and `is_whole()` rely on.

**Two steps of `build`.** Putting an item's pack sizes in a common unit keeps their proportions (src/numbering.stet), and a packed number reads back the same (src/packed.stet).

## The tests
Run `stet prove --thorough`, and then `stet test --thorough --scripts`.
- tests/model.tests makes generated calls of every kind, and compares the answers with a plain version of the spec, a new builder and a restored twin. tests/same_as_plain.tests compares them with a plain builder that writes format 1.
- tests/withdrawing.tests, tests/renaming.tests, tests/joining.tests and tests/saving.tests have worked examples.
- tests/refusals.tests, tests/forged.tests and tests/saved_builders.tests try damaged and forged bytes. Every cut and every flipped bit of some samples is tried too.
- tests/saved/ has images and a builder that earlier versions saved. Never save them again to make a test pass.
- The scripts in test/ run four of the benchmarks, and the example above in a new program. slow/installed_proof.sh proves a program that installs the package. The commands above don't run it, so run it after changing a claim or a proof.
