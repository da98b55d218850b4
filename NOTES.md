# Notes

## Rules that must always hold
1. If I translate a code and quantity there and back, I get the same code and exactly the same quantity.
2. A translation is what the standing statements implied when its image was built, with no rounding. If they don't link my code to that subsidiary, I get no answer.
3. No subsidiary ever has two codes for one item, even for a box and a piece of it, and no two standing statements disagree on a ratio.
4. A sound statement is accepted. One that conflicts comes back with the chain of standing statements that it conflicts with, and no withdrawal revives it.
5. A call that fails changes nothing, whether it adds, withdraws, renames or joins.
6. A withdrawal takes out that one statement, or those that name that code, and no other. Withdrawing a code leaves my builder answering just as withdrawing its statements one by one would.
7. A withdrawn statement leaves no trace. After any adds, withdrawals, renames and joins, my builder accepts and rejects just what a new one given only the standing statements, as they now read, would, and builds the same image, byte for byte.
8. Withdrawing a statement between two codes gives me a chain exactly when they're still linked.
9. Whatever I could translate before a rename or a join, I can translate after it, to the same quantity, with the new code in place of the old. A rename never links two codes that weren't linked.
10. A restored builder answers every later call just as the one that I saved would have.
11. An image or a builder that an earlier version of the package saved still opens or is restored, and gives the same answers.
12. An image or a saved builder that's damaged is refused, with a reason, and neither passes for the other. A restore also refuses statements that conflict.
13. No bytes crash a restore, and no image that opens can crash or hang a query. A query that's slow only for the length of its ratios isn't a hang.
14. The time to withdraw a statement or a code, list, rename or join depends on the items concerned, and not on the size of the crosswalk, but for a rare pause when one of the builder's tables fills and doubles.
15. A program that installs the package passes its own proof.

## Other rules
- Any text is a name or a code, even an empty one, and they're compared byte for byte.
- Stating that an amount equals itself adds its code, and stands like any other statement.
- A withdrawn statement that's added again is judged afresh, and is the newest.
- A chain, in a rejection or a withdrawal, is the one that a new builder would give, fed the standing statements oldest first. It quotes those that first linked its codes, which may not be the shortest way.
- A statement that's wrong by itself, such as one between two codes of one company, has an empty chain.
- If a join, or a statement between two companies, would give several companies two codes, the rejection names the one that the builder met first. That may have been in a statement that has since been withdrawn.
- A rejected join's chains quote the statements as they still read, from the named company's first code to the dropped code, and from the kept code to its second.
- A rename or a join fails for an unknown company or code even if its two codes are the same.
- Only codes that standing statements name count toward the limit, so a builder that's full can still rename or join.
- A restore refuses bytes with two statements between the same two codes, which no save writes.
- A query's quantity may be zero or negative, as for a return.
- Translating an amount to its own company returns it unchanged.
