# Notes

## Rules that must always hold
1. My base table never changes.
2. No trim ever exceeds its limit, even when it's taken back.
3. Nothing is learned until the operating point has been steady, and then only by the cells that surround it. A point off the grid changes no trim, confidence or vouched trim, and leaves my correction alone, unless its report confirms a fault and so takes back.
4. Whatever moves into the table comes off my fast correction, so the combined output doesn't jump. That goes for taking back too, on the grid or just off it. Forgetting takes no correction, and changes the settings at once.
5. A trim never moves against my correction, except by being taken back or forgotten.
6. A bad reading, such as a NaN, is refused and spoils nothing that was learned.
7. A trim that has grown to its limit is always flagged.
8. Learning favors nearer cells. A report that's learned from, and offers anything, offers a nearer cell more than a farther one. The nearer cell also learns more, unless neither learns anything, or its limit is zero, the report suggests no fault and the correction is over the accuracy. No farther cell's trim moves when a cell declines its share, or when the nearest is at its limit in the direction of a fault that the report suggests, however long that lasts. No cell holds back a nearer cell, or an equally near one.
9. A need that's within the accuracy never suggests a fault, and a report that doesn't suggest one never adds a cell to the list of faults.
10. Learning never leaves a cell well learned that it has moved more than the accuracy from its vouched trim.
11. Once a cell's fault is confirmed, nothing changes that cell, its suspect time or its record until I clear it. Restoring never confirms or clears a fault.
12. With a confirmation time, a report that suggests a fault never moves a trim away from its vouched trim.
13. A block is either forgotten whole, or refused with nothing changed, not even the wait for steadiness. Forgetting changes no cell outside the block, and gives exactly the number of cells that changed.

## Other rules
- A new table has no trims, vouched trims, confidence, suspect times or confirmed faults.
- `setting` refuses a point that has a bad number, and no other.
- Time spent just beyond the grid's edge counts toward settling, so a point that jitters across the edge learns from its reports that are inside.
- A point on a grid line is surrounded by two cells, and a point on a cell by that cell alone.
- The margin for equal nearnesses is 1e-12, and only grows where breakpoints are large beside their spacing.
- Outside a fault, a listed cell also declines a share so large that it would be listed on the other side of zero.
- After restoring under a finer accuracy, a cell that's now too far from its vouched trim loses its confidence in the next report that teaches it without vouching for it, even if its trim doesn't move.
- A saved value is out of range if it's a confidence outside 0 to 1, a negative suspect time or a bad number, though a need may be up to ±2.1e40. A saved vouched trim may be beyond the cell's limit, so that a narrower limit only refuses a snapshot for its trims.
- A lone point between cells can leave the nearest with a trim of up to about one and a half times the error there, until points around it even that out.
- The list of cells at the fault level isn't latched: a cell leaves it when the trim falls back. A trim of zero is never flagged, even if its limit is zero.
- Taking back doesn't follow rule 8. So it can move a farther cell in the fault's direction, toward its vouched trim, while the nearest is at its limit.
- A cell that's taken back keeps its confidence, unless its limit would leave it well learned more than the accuracy from its vouched trim. Its confidence then becomes 0.
- A report whose nearest cell already has a confirmed fault doesn't count for the next nearest.
- Restoring gives the new tuning's limit even to a cell with a confirmed fault.
- A block that both reaches outside the grid and is reversed is refused as `:outside_grid`.
