# Notes

## Open questions
None.

## Rules that must always hold
1. My base table never changes.
2. No trim ever exceeds its limit, even when it's taken back.
3. Nothing is learned until the operating point has been steady, and then only by the cells that surround it.
4. Whatever moves into the table comes off my fast correction, so the combined output doesn't jump. That goes for taking back too, on the grid or just off it. Forgetting takes no correction, and changes the settings at once.
5. A trim never moves against my correction, except by being taken back or forgotten.
6. A bad reading, such as a NaN, is refused and spoils nothing that was learned.
7. A trim that has grown to its limit is always flagged.
8. A report that's learned from, and offers anything, offers a nearer cell more than a farther one. The nearer cell also learns more, unless neither learns anything, or its limit is zero, the report suggests no fault and the correction is over the accuracy.
9. However long a fault lasts at one point, once the nearest cell is at its limit, learning from reports that suggest the fault pushes no farther cell in that direction.
10. No cell holds back a nearer cell, or an equally near one.
11. A report that doesn't suggest a fault never adds a cell to the list of faults.
12. Learning never leaves a cell well learned that it has moved more than the accuracy from its vouched trim.
13. A point off the grid changes no trim, confidence or vouched trim, and leaves my correction alone, unless its report confirms a fault and so takes back.
14. Once a cell's fault is confirmed, nothing changes that cell, its suspect time or its record until I clear it.
15. With a confirmation time, a report that suggests a fault never moves a trim away from its vouched trim.
16. Restoring never confirms or clears a fault.
17. Forgetting changes no cell outside the block.
18. A block is either forgotten whole, or refused with nothing changed, not even the wait for steadiness.
19. The count that forgetting gives is exactly the number of cells that changed.
20. In a report in which a cell declines its share, no farther cell's trim moves.
21. A need that's within the accuracy never suggests a fault.

## Other rules
- A table has two axes.
- After a refused reading, and in a restored table, the point has to settle again.
- Time spent just beyond the grid's edge counts toward settling, so a point that jitters across the edge learns from its reports that are inside.
- A point on a grid line is surrounded by two cells, and a point on a cell by that cell alone.
- A cell at the fault level doesn't itself stop learning, as one with a confirmed fault does.
- Outside a fault, a listed cell also declines a share so large that it would be listed on the other side of zero.
- A cell that's held back, or declines its share, gains and loses confidence like any other.
- After restoring under a finer accuracy, a cell that's now too far from its vouched trim loses its confidence in the next report that teaches it without vouching for it, even if its trim doesn't move.
- A saved vouched trim may be beyond the cell's limit, so that a narrower limit only refuses a snapshot for its trims.
- Learning is as fast between cells as on one, unless a limit or a fault level is in the way. A lone point between cells can leave the nearest with a trim of up to about one and a half times the error there, until points around it even that out.
- The list of cells at the fault level isn't latched: a cell leaves it when the trim falls back. A trim of zero is never flagged, even if its limit is zero.
- Rules 8 to 10 and 20 are the rules about shares, which taking back doesn't follow. So it can move a farther cell in the fault's direction, toward its vouched trim, while the nearest is at its limit.
- A report whose nearest cell already has a confirmed fault doesn't count for the next nearest.
- Clearing all faults leaves alone the suspect time of a cell that has none, and says whether it cleared any.
- A cell with a confirmed fault gets the new tuning's limit when it's restored, like any other.
- A need is a trim plus a correction, so a saved one may be up to ±2.1e40, where other numbers stop at ±1e40.
- A block that both reaches outside the grid and is reversed is refused as `:outside_grid`.
