# Reviews

## 2027-01-08, at 0c3c93e (after "Rename a code")
**No bug found.**

### What I tried
- 2.1 million mixed calls against an independent model with exact fractions: adds, withdrawals, renames, lists, restores and translations there and back. Every answer, rejection and chain matched. Each run's last image was byte for byte that of a new builder given the standing statements backward. They had up to 400 companies, codes that were empty, long, multi-byte or held NULs, and quantities at the edges of 15, 32, 64 and 128 bits.
- Nine shapes of crosswalk, each at two sizes twenty times apart, up to 2 million codes. They included a statement for every pair of companies, 300 companies, long codes that differ only in the middle, a code of 1 MB and chains of decimal ratios. Renaming, and listing and withdrawing, took under 0.4 ms, and at most about twice as long at the larger size. Renaming one code back and forth didn't slow it.
- 2 million altered images and saved builders with right checksums. None crashed or hung. Those that opened translated there and back, and those that were restored could be renamed, built and saved.
- README.md's three examples print what they say. A new program that installs the package passes a plain `stet prove`, in 77 s.

I didn't try the limits of 2^31 codes and 2^32 statements.

### For the owner to decide
README.md or NOTES.md names each of these, so none counts as a bug. The likeliest to hurt is first.

1. **A rename to a code that's in use can join unrelated goods, with no warning.** Add "1 of Oslo's BOLTS = 12 of Lima's 1" and "1 of Kobe's PAINT = 3 of Lima's 2", and rename Lima's 1 to 2. It succeeds, and 1 of Oslo's BOLTS is then 4 of Kobe's PAINT. Renaming back doesn't part them. The ticket asks for this join, but a typo does the same, and so does a renumbering whose new numbers overlap the old. Should the call say that it joined two items, or join them only when asked?
2. **Goods that two companies both entered twice can't be joined by a rename** (the open question in NOTES.md). Add "1 of Oslo's A = 12 of Lima's 1" and "1 of Oslo's B = 12 of Lima's 2". Renaming Lima's 1 to 2 is rejected, and so is renaming Oslo's A to B. That keeps the spec's rule on two codes, but the way out is to withdraw a statement, which loses its age.
3. **A small file from a stranger can take seconds.** An image of 1 MB that was nearly all ratios took 3.7 s to open and 11 s for one query. A forged saved builder of 1 MB, half of it one name, took 5 s to refuse. The package sets no limit, so each caller has to.
