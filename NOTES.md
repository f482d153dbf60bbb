# Notes

## Open questions
- **Which local code applies?** SPEC.md gives no dimensions. These are common US ones, with the number of accessible stalls from the 2010 ADA Standards, table 208.2. They're in src/standards.stet.
- **Should a stall that no car can reach be counted?** SPEC.md says that stalls appear wherever they fit, so it is counted, and flagged wherever the count is shown.
- **May the path to the door use an aisle?** Here it may cross one or follow one, even behind parked cars, which some states forbid.

## Rules that must always hold
1. Every counted stall lies wholly inside the lot.
2. No stall overlaps another stall, an aisle, a tree, an island or an entrance.
3. Every stall holds a car, and has enough clear aisle behind it to back out.
4. Angled stalls face the way that the aisle's traffic goes.
5. Every accessible stall has its striped side space, and a path from there to the door that nobody parks on.
6. A crew that follows the tape measurements paints the stalls that were counted.
7. A saved layout comes back as it was saved, and no work is lost without a word.
