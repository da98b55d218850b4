# crosswalk
A Stet package that translates product codes and quantities among many companies. Tell it which codes mean the same item, and in what ratio. It builds one image, of about 23 bytes a code, that answers for every pair of companies.

Add it to a project with `stet add PATH/TO/crosswalk house/crosswalk`. Your first `stet prove` or release then checks some of its proofs again, which can take over three minutes on four cores.

```stet
import house/crosswalk { Amount, Builder, Image }

fn main() {
  var builder = Builder()
  builder.add(Amount("Oslo", "BOLT-BOX", 1), Amount("Lima", "P-17", 12))
  builder.add(Amount("Pune", "8841", 1), Amount("Lima", "P-17", 100))

  bytes = builder.build()  // Save these, and other programs need only open them.
  image = Image.open(bytes)
  if image.translate(Amount("Oslo", "BOLT-BOX", 5), to: "Pune") is some(theirs) {
    Console.print("{theirs}")  // 3/5 of Pune's 8841
  }
}
```

## Correcting a mistake
When a statement is rejected, the mistake is often in the chain that it quotes. Withdraw the wrong statement, add the right one, and build a new image:

```stet
import house/crosswalk { Amount, Builder, Image }

fn main() {
  var yesterday = Builder()
  yesterday.add(Amount("Oslo", "BOX", 1), Amount("Lima", "P-17", 10))  // This should have been 12.
  yesterday.add(Amount("Pune", "8841", 1), Amount("Lima", "P-17", 100))
  saved = yesterday.save()  // Keep these bytes, and any program can go on from here.

  var builder = Builder.restore(saved)
  (left, right) = (Amount("Oslo", "BOX", 25), Amount("Pune", "8841", 3))
  builder.add(left, right) catch rejection {
    for quoted in rejection.chain() { Console.print("{quoted}") }  // Both of yesterday's

    // Someone has to decide which is wrong. `builder.list("Oslo", "BOX")` shows the whole item.
    withdrawal = builder.withdraw(Amount("Oslo", "BOX", 1), Amount("Lima", "P-17", 10))
    for quoted in withdrawal.chain { Console.print("Still implied by {quoted}") }  // None here
    builder.add(left, right)  // A rejected statement is forgotten, so it has to be added again.
  }

  bytes = builder.build()
  if Image.open(bytes).translate(Amount("Oslo", "BOX", 1), to: "Lima") is some(theirs) {
    Console.print("{theirs}")  // 12 of Lima's P-17
  }
}
```

An accepted statement stands until it's withdrawn, even if it only repeats what others imply. So a mistake lasts for as long as any standing statements imply it, and a withdrawal gives you the chain of those that still do. A statement between the same two codes as a standing statement is accepted, and changes nothing. A withdrawal splits an item if nothing else links its parts, and a code or company that no standing statement names is unknown again. Images that were built earlier don't change.

To drop a code altogether, `builder.withdraw_code("Lima", "P-17")` withdraws every statement that names it, far sooner than withdrawing them one by one. To drop a subsidiary, call it for each of its codes.

## Renaming a code
When a company renumbers its goods, one call gives the new code to every standing statement that names the old one:

```stet
import house/crosswalk { Amount, Builder }

fn main() {
  var builder = Builder()
  builder.add(Amount("Oslo", "BOX", 1), Amount("Lima", "P-17", 12))
  builder.add(Amount("Pune", "8841", 1), Amount("Lima", "P-17", 100))

  builder.rename("Lima", "P-17", "Q-17")
  for statement in builder.list("Oslo", "BOX") { Console.print("{statement}") }
  // 1 of Oslo's BOX = 12 of Lima's Q-17
  // 1 of Pune's 8841 = 100 of Lima's Q-17
}
```

Each statement keeps its quantities, its sides and its age, and from then on counts as if it had been given with the new code. The old code is free for other goods. Images that were built earlier don't change.

A rename never links two items. If the company already uses the new code, it fails with `CodeInUse`. So when the old and new numbers overlap, renumber in two passes, by way of codes that the company doesn't use:

```stet
import house/crosswalk { Amount, Builder }

fn main() {
  var builder = Builder()
  builder.add(Amount("Oslo", "BOX", 1), Amount("Lima", "100", 12))
  builder.add(Amount("Kobe", "PAINT", 1), Amount("Lima", "200", 3))

  changes = [("100", "200"), ("200", "300")]
  for (from, _) in changes { builder.rename("Lima", from, "moving {from}") }
  for (from, to) in changes { builder.rename("Lima", "moving {from}", to) }
  Console.print("{builder.list("Lima", "200")[0]}")  // 1 of Oslo's BOX = 12 of Lima's 200
}
```

If the second pass fails, two codes were given one number, or the number belongs to goods that you aren't renumbering. The earlier renames stay done, so work on a copy of the builder if you want all or none.

## Joining two codes
When a company has entered the same goods twice, name the code to drop and then the code to keep:

```stet
import house/crosswalk { Amount, Builder }

fn main() {
  var builder = Builder()
  builder.add(Amount("Oslo", "BOX", 1), Amount("Lima", "P-17", 12))
  builder.add(Amount("Kobe", "BAG", 1), Amount("Lima", "Q-17", 3))

  builder.join("Lima", dropped: "P-17", kept: "Q-17")
  for statement in builder.list("Oslo", "BOX") { Console.print("{statement}") }
  // 1 of Oslo's BOX = 12 of Lima's Q-17
  // 1 of Kobe's BAG = 3 of Lima's Q-17
}
```

The two items become one, and one of the dropped code is one of the kept. The statements change as in a rename, and of two that come to be between the same two codes, only the older stays. No rename parts the items again. If another company has a code for each of them, it would have two for one, so the join is rejected with `:two_codes`. Withdraw a statement from its chains, and try again.

demo/main.stet also handles rejections, makes a correction and renames a code. Build it with `stet build demo/main.stet -o tmp/demo`.

## Calls
| Call | What it does |
|-|-|
| `Amount(company, code, 5)` | Makes a whole quantity of a code. For any other, write `Amount { company, code, quantity: Fraction(3, 5) }`. |
| `builder.add(left, right)` | States that two amounts are the same goods, or fails with a `Rejection`. |
| `builder.withdraw(left, right)` | Withdraws the statement that stands between those two codes in that ratio, either way round and however scaled, or else fails with `NotStanding` and changes nothing. Returns a `Withdrawal`, with the `statement` as first given, and the `chain` of standing statements that still implies it, from its left code to its right. That's empty if the codes are no longer linked, or are the same code. |
| `builder.withdraw_code(company, code)` | Withdraws every standing statement that names that code, and returns them as they read, oldest first. Fails with `Unknown` as a list does, and then changes nothing. |
| `builder.rename(company, old_code, new_code)` | Puts the new code in place of the old in every standing statement. Fails with `Unknown` for the company or the old code, as a list does, or else with `CodeInUse` if the company already has the new code. A failure changes nothing, and nor does renaming a code to itself. |
| `builder.join(company, dropped, kept)` | Puts the kept code in place of the dropped one, which makes their items one. Fails with `Unknown` for the company, the dropped code or the kept code, in that order, or with a `Rejection` if another company would have two codes for one item. A failure changes nothing, and nor does joining a code to itself. |
| `builder.list(company, code)` | Returns every standing statement about any code of that item, as first given and oldest first. Fails with `Unknown`, as a translation does. |
| `builder.save()` | Returns the builder as bytes, which aren't an image. |
| `Builder.restore(bytes)` | Returns a builder that answers just as the saved one would have. Fails with `Unrestorable` if the bytes are cut, altered or an image, or if their statements conflict. |
| `builder.build()` | Returns an image's bytes. The builder can take more statements afterward. |
| `Image.open(bytes)` | Checks all of an image, or fails with `Damaged`. The result borrows the bytes. Open it once, and keep it. |
| `image.translate(amount, to)` | Returns the amount in that company's terms, or none if it has no code for the item. Fails with `Unknown` if, when the image was built, no standing statement named the code or one of the companies. |

A `Fraction` may be of any size, so nothing rounds or overflows. Making one panics unless its denominator is above zero, so check any that comes from outside. Print it, or read it with `to_int()`, `is_whole()`, `numerator()` and `denominator()`.

| Rejection | Why |
|-|-|
| `:two_codes(conflict)` | A company would have two codes for one item. It has both, and the chains that tie them to the statement's two sides, or to a join's dropped and kept codes. |
| `:wrong_ratio(conflict)` | Earlier statements give another ratio. It has that ratio, and the chain that gives it. |
| `:not_positive` | A quantity is zero or negative. |
| `:full` | There would be over 2^31 codes, which is all that the format can number. |

`rejection.chain()` returns the standing statements that it conflicts with, as they were given, and `"{rejection}"` explains it in words.

## The image
- Each company's codes are in a sorted dictionary, which numbers them. A code is a shared stem and a short tail, so one read finds a number's code (src/dictionary.stet).
- Each code has one packed number. That holds its link to the next code on its item's ring, and its place in a table of distinct pack sizes (src/rings.stet). A translation needs only the pack sizes at its two ends.
- A ring of over twelve codes has skip links, one for every four or more companies. With forty companies a walk takes at most 11 steps, or 3 on a ring of twenty or more, where it could take 39 without them. A code that the index has no room for does walk the long way. That's rare, unless hundreds of a company's codes have the same size and the same 128 bytes at each end.
- A hash index over each dictionary saves searching it. With a code's number, it gives where its ring's skip links are, or else a filter of the ring's companies (src/index.stet). It's nearly half of the image.

`build` writes format 2, whose layout is at the top of src/image.stet and src/contents.stet. Images of format 1 still open, and are queried at their old speed. Versions of the package that wrote format 1 refuse format 2.

An image's checksum catches accidents, and isn't a signature. The time for arithmetic grows with the square of a fraction's length, so limit the size of images, and of quantities to translate, that come from strangers. With an image of 1 MB that's nearly all ratios, one query took 18 s.

## A saved builder
It has the standing statements, oldest first, and a checksum. It also has the name of every company that the builder has met, even one with no statements left, since their order decides which a rejection names. The layout is at the top of src/saved.stet, and later versions will restore it.

## Statements and saved builders from strangers
**Limiting their size isn't enough, for a restore or for statements that you add.** A few hundred KB can take minutes. Ratios are unlimited, and they multiply along an item's chains, so short statements can imply enormous ones. A restore adds each statement again, and takes about as long as adding did.

Each of these is one item, in a chain from each company to the next, as timed by bench/long_ratios.stet:

| Each statement | Statements | Saved size | Adding | Restoring |
|-|-:|-:|-:|-:|
| Like "100000000 of C0's x = 45359237 of C1's x" | 1,000 | 23 KB | 0.4 s | 0.4 s |
| | 2,000 | 47 KB | 2.8 s | 2.5 s |
| | 4,000 | 95 KB | 19 s | 14 s |
| | 8,000 | 191 KB | 142 s | 143 s |
| With random quantities of 3,125 bytes | 39 | 245 KB | 18 s | 18 s |
| With random quantities of 12,500 bytes | 39 | 976 KB | 244 s | 216 s |

The first kind grows nearly with the cube of the size, and there may be worse. A withdrawal, a rename or a join in such an item can take as long again. Long names are slow too: a restore of 1 MB that was half one company's name took 5 s. So if you don't trust the source, do the work under a time limit, in a process that you can stop.

## Speed
bench/trading_house.stet makes up forty subsidiaries and 400,000 items, with 4.8 million codes of 6 to 30 bytes. Build it with `stet build bench/trading_house.stet -o tmp/trading_house`, and run `tmp/trading_house 400000`. These are the medians of three runs on a shared machine with four cores, whose times drift by a third:

| | Now | Before it could join |
|-|-:|-:|
| Adding 5.3 million statements | 4.9 s | 5.5 s |
| Building | 1.2 s | 1.2 s |
| Opening | 0.33 s | 0.33 s |
| 10 million translations | 9.8 s | 9.2 s |
| Listing an item, with 23 statements on average | 19 µs | 20 µs |
| Withdrawing a statement from an item that was just listed | 23 µs | 26 µs |
| Renaming a code | 39 µs | 50 µs |
| Saving | 1.4 s | 1.4 s |
| Restoring | 5.3 s | 5.5 s |
| Peak memory for all of that | 1,000 MB | 1,000 MB |
| The image | 110 MB | 110 MB |
| The saved builder | 193 MB | 193 MB |

Building and opening use all cores, and take about twice as long on one. The other calls run on the caller's core, and mostly wait for memory. A builder and its image take about 140 bytes for each code.

A list reads just its own item, and a withdrawal adds that item's other statements again. With a million codes and two million statements in one item, they took 0.5 s and 2.4 s. A rename or a join adds all the statements of its items again, and took under 3 s there. Withdrawing a code adds only those that link what's left, and took 2 s. A withdrawn statement's 12 bytes, and any large ratios that were worked out from it, stay in memory until the builder is saved and restored. A builder can number 2^32 statements, counting those withdrawn since then, and `add` panics beyond that.

In bench/drop_subsidiary.stet, 2,000 items each have a statement for every pair of forty companies. Adding them took 0.54 s, and withdrawing one company's codes 0.27 s. In bench/long_rename.stet, a builder's first rename to a code of 32 bytes took about 40 µs, among 48,000 codes or 4.8 million. The builder's tables double when they fill, so now and then an add or a correction pays for that. In millions of renames among 4.8 million codes, the slowest took 17 ms.

bench/long_rings.stet has longer rings and any number of items. A query there takes 0.2 µs among 96,000 codes, 0.6 µs among a million and 1 µs among ten million. bench/unusual.stet times other shapes, such as thousands of companies. Building and opening cost a few microseconds even for a handful of codes. A statement that links two items may read all of the smaller one, if both have companies beyond the first 63, and does so each time that it's rejected.

## What's proved
The builder's verdicts and an image's queries are proved, by the rules below. Three things that those rules rest on are only tested:
- **Building.** That `build` writes what the builder knows, as an image that opens. So it isn't proved that a translation is what your statements imply.
- **Keeping statements.** That a list or a save has just the standing statements, as given and oldest first, and that a rejection or a withdrawal quotes the right chain.
- **Correcting and restoring.** That after a withdrawal, a rename, a join or a restore, the builder knows just what the standing statements imply, no more and no less. So it's only tested that a withdrawn statement leaves no trace, that withdrawing a code is the same as withdrawing its statements one by one, that a rename or a join keeps every translation and makes no wrong one, and that a restored builder answers as the saved one would.

**The builder** (src/builder.stet). These hold for every call that returns or fails. That no call crashes is only tested.
- No company ever has two codes for one item, even after a withdrawal, a rename, a join or a restore.
- A statement is accepted exactly when its quantities are positive, it gives no company a second code, it agrees with any ratio that the builder already knows, and it leaves no more than 2^31 codes.
- An accepted statement holds, with no rounding, and no later `add` undoes that. It adds its own codes and links their two items, and nothing else.
- A rejected statement, or a withdrawal, a rename or a join that fails, leaves the builder exactly as it was. So does renaming or joining a code to itself.
- The two codes or the ratio that a rejection gives are right, and a conflict is never reported as `:full`.
- A list fails exactly when the builder lacks the code. Which unknown code or company a call blames is only tested.
- A withdrawal succeeds exactly when its quantities are positive and the item's list has a statement with those two codes in that ratio, which it returns. The rest of that list still holds, and so does all that the builder knew about other items.
- A withdrawal of a statement between two different codes gives a chain exactly when the builder still links them.
- Withdrawing a code succeeds exactly when the builder has it. It returns all the statements in the item's list that name the code, and no others, and the code is then unknown. All that the builder knew about other items still holds. The statements' order, and that the rest of the item holds, are only tested.
- A rename to another code succeeds exactly when the builder has the old code and lacks the new one. It links no two codes that weren't linked, given that the old code's list names only its own item's codes, which is only tested.
- A join of two different codes succeeds exactly when the builder has both, and no other company has a code for both of their items. Which of two statements between the same codes stays is only tested.
- After such a rename or join, the old or dropped code is unknown. Every statement in its list, or the kept code's, holds with the new code in place of the old, and so does all that the builder knew about other items.

A withdrawal, a rename or a join adds remaining statements of its items again. That they're all accepted is checked on every call, which would panic if one weren't.

**Any image that opens,** in either format and whoever wrote it (src/image.stet and proved.stet):
- Whatever can be translated can be translated back, to the same code and a quantity of the same value.
- A query fails just when the image lacks the code or a company, and names one that it lacks. Otherwise it returns the other company's one code for that item, or none if there's none, and converts the quantity exactly by the two codes' pack sizes. No index or skip link can hide a code, or lead to a wrong one. That the bytes are decoded as the layout says is only tested.
- No query hangs or crashes, as long as memory lasts.

**Opening or restoring any bytes** is only partly proved not to crash or hang:
- For `Image.open`, the proof covers the header, the checksum, the dictionaries, the pack sizes and tracing the rings, in either format. Numbering the companies and codes, and checking format 2's skip links and indexes, are only tested.
- For `Builder.restore`, it covers the header, the checksum, and reading the names and statements. Numbering the companies and adding the statements are only tested.

Wherever a crash is ruled out, the proof leaves out two things in arithmetic beyond 64 bits: running out of stack, and the check on division that's described below.

**Quantities.** `numerator()`, `denominator()` and any answer from `to_int()` are exact. Printing is only tested, and so is that fractions are in their lowest terms. It takes lowest terms for two quantities of the same value to be `==`, and for a whole one to have a denominator of 1.

**Two steps of `build`.** Putting an item's pack sizes in a common unit keeps their proportions (src/numbering.stet), and a number that's packed into a pair of words reads back the same (src/packed.stet).

**No call is proved to be quick.** One search, for a given company's code in an item, is never used on an item of over a thousand codes (`Forest.find_member`). But a statement or a rename may still read all of a larger item, even if it's then rejected.

## What's only tested or checked
- tests/model.tests compares the package with a plain version of the spec. That covers each translation from a built image, that each rejection's chain shows a real conflict, and that the order of statements leaves no trace in an image.
- It also mixes adds, withdrawals of statements and codes, renames, joins, lists and restores. It expects the lists of the plain version, the rejections, chains and images of a new builder that's given only the standing statements, and the same answers from a twin that's saved and restored along the way. After each rename or join, it repeats every translation that worked before, and after a rename it expects no others. tests/ has worked examples of each correction, and tests/saving.tests tries every cut and every flipped bit of a saved builder.
- tests/saved_builders.tests restores a builder that was saved in format 1, which must never be saved again to make a test pass. It has a case for each reason that a restore gives, and restores altered bytes whose checksums are right.
- tests/same_as_plain.tests expects the very same rejections, chains and translations as from the first, plain builder and its images of format 1. It has up to 514 companies, and ratios beyond 64 bits.
- tests/saved_images.tests opens images that earlier versions saved, in both formats, and checks every answer. They have codes of every size up to 300 bytes, codes whose hashes collide, rings of up to 130 codes and huge ratios. Never save them again to make a test pass.
- That `Image.open` refuses damage is only tested. tests/refusals.tests and the rings' own tests have a case for each reason that it gives. On sample images, every cut and every flipped bit is refused. tests/forged.tests makes odd and damaged images whose indexes and checksums are right.
- Tests also cover the length of a walk, that the builder's calls don't crash, that withdrawing, renaming, joining and listing stay quick among many items, that a first correction takes no more memory among many, the times to drop a subsidiary and to rename to a long code, the trading house at its full size, and installing the package in another program. slow/installed_proof.sh proves that program too. The gate doesn't run it, so run it after changing a claim or a proof.
- `Image.open` checks at run time that the dictionaries are in order, and that each ring closes with at most one code from each company. It makes the skip links and indexes of format 2 afresh, and compares them with the image's. It's proved that these checks are enough for all that's said of queries above.
- Each time that a fraction beyond 64 bits is reduced, the division is checked to be exact, since the library's big gcd is only tested. If it weren't exact, the call would panic.
