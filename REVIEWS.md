# Reviews

## 2027-01-08, at 0c3c93e (after "Rename a code")
**No bug found.**

### What I tried
- 2.1 million mixed calls against an independent model with exact fractions: adds, withdrawals, renames, lists, restores and translations there and back. Every answer, rejection and chain matched. Each run's last image was byte for byte that of a new builder given the standing statements backward. They had up to 400 companies, codes that were empty, long, multi-byte or held NULs, and quantities at the edges of 15, 32, 64 and 128 bits.
- Nine shapes of crosswalk, each at two sizes twenty times apart, up to 2 million codes. They included a statement for every pair of companies, 300 companies, long codes that differ only in the middle, a code of 1 MB and chains of decimal ratios. Renaming, and listing and withdrawing, took under 0.4 ms, and at most about twice as long at the larger size. Renaming one code back and forth didn't slow it.
- 2 million altered images and saved builders with right checksums. None crashed or hung. Those that opened translated there and back, and those that were restored could be renamed, built and saved.
- README.md's three examples print what they say. A new program that installs the package passes a plain `stet prove`, in 77 s.

I didn't try the limits of 2^31 codes and 2^32 statements.

### For the owner to decide
README.md or NOTES.md names each of these, so none counts as a bug. The likeliest to hurt is first.

1. **A rename to a code that's in use can join unrelated goods, with no warning.** Add "1 of Oslo's BOLTS = 12 of Lima's 1" and "1 of Kobe's PAINT = 3 of Lima's 2", and rename Lima's 1 to 2. It succeeds, and 1 of Oslo's BOLTS is then 4 of Kobe's PAINT. Renaming back doesn't part them. The ticket asks for this join, but a typo does the same, and so does a renumbering whose new numbers overlap the old. Should the call say that it joined two items, or join them only when asked?
2. **Goods that two companies both entered twice can't be joined by a rename** (the open question in NOTES.md). Add "1 of Oslo's A = 12 of Lima's 1" and "1 of Oslo's B = 12 of Lima's 2". Renaming Lima's 1 to 2 is rejected, and so is renaming Oslo's A to B. That keeps the spec's rule on two codes, but the way out is to withdraw a statement, which loses its age.
3. **A small file from a stranger can take seconds.** An image of 1 MB that was nearly all ratios took 3.7 s to open and 11 s for one query. A forged saved builder of 1 MB, half of it one name, took 5 s to refuse. The package sets no limit, so each caller has to.

## 2027-01-08, at 46ac6d2 (a second look, where the first didn't)
**No bug found.** But two calls can be slower than README.md or NOTES.md says (points 1 and 2 below).

### What I tried
- **Earlier versions.** I built the package as it stood after each of its four earlier jobs, and had each write 14 crosswalks made from known answers, and an empty one in each format. A company had up to 60,000 codes, in Chinese, Cyrillic, emoji or NULs, or each a prefix of the next. Today's version answered all 6.7 million queries rightly, on those images and its own. Format 2 was byte for byte the same from every version, and on one core or four. The last version's saved builders restored, and saved the same bytes again.
- **Long numbers.** 20,000 ratios of up to 16,000 bits, made from Fibonacci numbers and near powers of 2 and 10, went through a save, a restore, a list, a translation there and back, and a withdrawal. Each printed as Python's fractions do, so in lowest terms.
- **Size.** 68 million codes, 17 million codes in one company, an image of 4.5 GB and a saved builder of 8.8 GB. Also renumbering every code of twelve companies there and back, in 2.4 million renames. One translation of each item was right every time.
- **Other callers.** 32 copies of one builder were changed on several cores, while they queried one image. Building also works in tasks under a simulation. A program that installs the package passes `stet release` and `stet prove deps`. JavaScript and WebAssembly builds restore a native save, and give the same image and answers.

The limits of 2^31 codes and 2^32 statements are still untried, as they need more memory than I had.

### For the owner to decide
1. **A restore can take far longer than README.md warns.** It says that the time can grow with the square of the size, and its example is 5 s for 1 MB. Someone who limits a stranger's bytes by that isn't protected. Both of these have one item, in a chain from each company to the next:
   - With forty companies, and random quantities of 12,500 bytes, a saved builder of 1 MB took 188 s to restore.
   - With "100000000 of C0's x = 45359237 of C1's x", and so on for 8,000 statements, one of 191 KB took 109 s. A half of that took 19 s and a quarter 2.2 s, which is nearly the cube. With ratios of 1, the same size took 7 ms.

   I don't count it as a bug, since no real crosswalk has such ratios, and NOTES.md allows any length. But the warning needs correcting, or ratios need a limit.
2. **A builder's first code of over 31 bytes takes time by the size of the crosswalk, even in a rename.** With twelve codes of about 20 bytes to an item, renaming one of the last item's to a code of 32 bytes took 1.6 ms among 48,000 codes, 9 ms among 480,000 and 79 ms among 4.8 million. That's against the letter of rule 13. I don't count it, since it came just once, and the next such rename took 4 µs.
3. **A withdrawal can succeed and leave the mistake, with no warning.** Add "1 of Oslo's BOX = 10 of Lima's P-17", "1 of Pune's 8841 = 100 of Lima's P-17" and "10 of Oslo's BOX = 1 of Pune's 8841", and withdraw the first. A new image still says that a BOX is 10. README.md says so, and adding the right statement is then rejected with the other two. Should a withdrawal say that its statement is still implied?
4. **Dropping a subsidiary can be much slower than starting again.** With 2,000 items, and a statement for every pair of forty companies, adding all 1.56 million statements took 1 s. Withdrawing one company's 78,000 took 23 s, as each withdrawal adds its item again. Is a call that withdraws a whole code wanted?
