# Notes

## Open questions
None.

## Rules that must always hold
1. My base table never changes.
2. No trim ever exceeds its limit.
3. Nothing is learned until the operating point has been steady, and then only by the cells that surround it.
4. Whatever moves into the table comes off my fast correction, so the combined output doesn't jump.
5. A trim never moves against my correction.
6. A bad reading, such as a NaN, is refused and spoils nothing that was learned.
7. A trim that has grown to its limit is always flagged.
8. A report that offers anything offers a nearer cell more than a farther one. If the report suggests a fault, the nearer cell also learns more, unless neither learns anything. In any other report it learns more unless its own limit leaves it no more room than the farther cell takes, or its share would leave it at or beyond its fault level.
9. However long a fault lasts at one point, once the nearest cell is at its limit, reports that suggest the fault push no farther cell in that direction.
10. No cell holds back a nearer cell, or an equally near one.
11. A report that doesn't suggest a fault never adds a cell to the list of faults.
12. Learning never leaves a cell well learned that it has moved more than the accuracy from its vouched trim.
13. A point off the grid changes no cell, and leaves my correction alone.

## Other rules
- A table has two axes.
- After a refused reading, and in a restored table, the point has to settle again.
- Time spent just beyond the grid's edge counts toward settling, so a point that jitters across the edge learns from its reports that are inside.
- A point on a grid line is surrounded by two cells, and a point on a cell by that cell alone.
- A flagged fault doesn't itself stop learning.
- Outside a fault, a listed cell also declines a share so large that it would be listed on the other side of zero.
- A cell that's held back, or declines its share, gains and loses confidence like any other.
- After restoring under a finer accuracy, a cell that's now too far from its vouched trim loses its confidence in the next report that teaches it without vouching for it, even if its trim doesn't move.
- A saved vouched trim may be beyond the cell's limit, so that a narrower limit only refuses a snapshot for its trims.
- Learning is as fast between cells as on one, unless a limit or a fault level is in the way. A lone point between cells can leave the nearest with a trim of up to about one and a half times the error there, until points around it even that out.
- A fault flag isn't latched: it clears when the trim falls back. A trim of zero is never flagged, even if its limit is zero.
