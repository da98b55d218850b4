# Notes

## Open questions about the spec
- Does rule 13 allow a rare pause when one of the builder's tables fills and doubles? An add has always paid for that, and a correction that needs more room can too. In millions of renames to longer codes among 4.8 million, a few took up to 17 ms. It's left so, since tables that never move would add a step to every add.

## Rules that must always hold
1. If I translate a code and quantity there and back, I get the same code and exactly the same quantity.
2. A translation is what the standing statements implied when its image was built, with no rounding. If they don't link my code to that subsidiary, I get no answer.
3. No subsidiary ever has two codes for one item, and no two standing statements disagree on a ratio.
4. A statement that conflicts comes back with the chain of standing statements that it conflicts with. A sound one is accepted.
5. A rejected statement changes nothing, and no withdrawal revives it.
6. A damaged image is refused when I open it, and no image that opens can crash or hang a query. A query that's slow only for the length of its ratios isn't a hang.
7. An image that an earlier version of the package saved still opens, and gives the same answers.
8. A withdrawn statement leaves no trace. After any adds, withdrawals, renames and joins, my builder accepts and rejects just what a new one given only the standing statements, as they now read, would, and builds the same image, byte for byte.
9. A withdrawal takes out that one statement, or those that name that code, and no other. One that fails changes nothing.
10. A restored builder answers every later call just as the one that I saved would have.
11. Bytes that are cut, altered or an image are refused by a restore, with a reason, and so are any whose statements conflict. No bytes crash a restore. A saved builder doesn't open as an image.
12. A builder that an earlier version of the package saved can still be restored.
13. The time to withdraw a statement or a code, list, rename or join depends on the items concerned, and not on the size of the crosswalk.
14. A program that installs the package passes its own proof.
15. Whatever I could translate before a rename or a join, I can translate after it, to the same quantity, with the new code in place of the old.
16. A rename or a join that fails changes nothing.
17. A rename never links two codes that weren't linked.
18. Withdrawing a statement between two codes gives me a chain exactly when they're still linked.
19. Withdrawing a code leaves my builder answering just as withdrawing its statements one by one would.

## Other rules
- Stating that an amount equals itself adds its code, and stands like any other statement.
- A withdrawal with a quantity that isn't above zero fails, even in the right ratio.
- A withdrawal's chain is the one that a rejection for the ratio would then quote.
- A code that no standing statement names doesn't count toward the limit.
- A withdrawn statement that's added again is judged afresh, and is the newest.
- A chain is the one that a new builder would give, fed the standing statements oldest first. It quotes those that first linked its codes, which may not be the shortest way.
- If a statement between two companies would give several companies two codes, the rejection names the one that the builder met first. That may have been in a statement that has since been withdrawn.
- A rename fails for an unknown company or old code even if the new code is the same, and so does a join of an unknown code to itself.
- If a join would give several companies two codes, it too names the one that the builder met first. Its chains quote the statements as they still read, from that company's first code to the dropped code, and from the kept code to its second.
- A rename or a join needs no room, so a builder that's full can make one.
- A restore refuses bytes with two statements between the same two codes, which no save writes.
- A statement that's wrong by itself, such as one between two codes of one company, has an empty chain.
- A company can't have one code for a box and another for a piece of the same item.
- Any text is a name or a code, even an empty one, and they're compared byte for byte.
- An image takes no statements.
- A ratio may be of any length.
- A query's quantity may be zero or negative, as for a return.
- Translating an amount to its own company returns it unchanged.
