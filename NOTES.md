# Notes

## Open questions about the spec
- May a subsidiary have one code for a box and another for a single piece of the same item? The spec refuses "two codes for an item", so that's rejected, whatever the pack sizes.
- Should `ab-1` and `AB-1 ` be one code? Names and codes are compared byte for byte, since only each subsidiary knows its own rules. Callers tidy them first.
- Should an image take more statements? It doesn't, because it leaves out the statements that a rejection has to quote. Callers keep their statements, and build a new image.
- Is an image that's twice as large a fair price for queries that are nearly four times as fast? The ticket put time before memory, so an image has a hash index of about 11 bytes a code, beside the dictionaries, rings and skip links that the spec calls for.
- Should there be a limit on a ratio's length? There's none, since the spec asks for exact fractions. So a hostile image of 1 MB can open at once, and then take 18 s for a query, which may look like a hang (rule 6). A limit would stop that, but could refuse an image that was saved earlier (rule 7).

## Rules that must always hold
1. If I translate a code and quantity there and back, I get the same code and exactly the same quantity.
2. A translation is what the accepted statements imply, with no rounding. If they don't link my code to that subsidiary, I get no answer.
3. No subsidiary ever has two codes for one item, and no two accepted statements disagree on a ratio.
4. A statement that conflicts comes back with the chain of earlier statements that it conflicts with. A sound one is accepted.
5. A rejected statement changes nothing.
6. A damaged image is refused when I open it, and no image that opens can crash or hang a query.
7. An image that an earlier version of the package saved still opens, and gives the same answers.

## Other rules
- A statement that only repeats what's implied is accepted but not kept. So a chain quotes the statements that first linked its codes, which may not be the shortest way.
- If a statement between two companies would give several companies two codes, the rejection names the one that the builder met first.
- A statement that's wrong by itself, such as one between two codes of one company, has an empty chain.
- Stating that an amount equals itself adds its code with no equivalents.
- Any text is a name or a code, even an empty one.
- A query's quantity may be zero or negative, as for a return.
- Translating an amount to its own company returns it unchanged.
