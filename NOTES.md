# Notes

## Open questions
- **How many conditions may a table have?** SPEC.md says "a grid" and "such as speed and load". A table has two, and a curve is a table with one row.
- **Should a point beyond the grid's edge learn?** No cells surround it, so it doesn't. Otherwise it would spoil the edge's cells for the points that really lie on them.
- **Should learning stop when a fault is flagged?** It goes on, up to the limits. What to do about a fault is left to the caller.

## Rules that must always hold
1. My base table never changes.
2. No trim ever exceeds its limit.
3. Nothing is learned until the operating point has been steady, and then only by the cells that surround it.
4. Whatever moves into the table comes off my fast correction, so the combined output doesn't jump.
5. A trim never moves against my correction, and nearer cells learn more.
6. A bad reading, such as a NaN, is refused and spoils nothing that was learned.
7. A trim that has grown to its limit is always flagged.

## Other rules
- After a refused reading, and in a restored table, the point has to settle again.
- Time spent just beyond the grid's edge counts toward settling, so a point that jitters across the edge learns from its reports that are inside.
- A point on a grid line is surrounded by two cells, and a point on a cell by that cell alone.
- What a cell at its limit can't take stays in the correction, and later reports offer it to all the surrounding cells again.
- Learning is as fast between cells as on one. A lone point between cells can leave the nearest with a trim of up to about one and a half times the error there, until points around it even that out.
- A fault flag isn't latched: it clears when the trim falls back. A trim of zero is never flagged, even if its limit is zero.
- A report only suggests a fault if it's steady and on the grid.
