# Notes

## Open questions
- **How many conditions may a table have?** SPEC.md says "a grid" and "such as speed and load". A table has two, and a curve is a table with one row.
- **Should a point beyond the grid's edge learn?** No cells surround it, so it doesn't. Otherwise it would spoil the edge's cells for the points that really lie on them.
- **Should learning stop when a fault is flagged?** It goes on, up to the limits. What to do about a fault is left to the caller.

## Rules that must always hold
1. My base table never changes.
2. No trim ever exceeds its limit.
3. Nothing is learned until the operating point has been steady, and then only by the cells that surround it.
4. Whatever moves into the table comes off my fast correction, so the combined output doesn't jump.
5. A trim never moves against my correction, and nearer cells learn more.
6. A bad reading, such as a NaN, is refused and spoils nothing that was learned.
7. A trim that has run into its limit is always flagged.
