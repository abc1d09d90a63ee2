# Notes

## Open questions

- **Is a typed total a "manual edit"?** Here only an edit of one cell is. If two people type over totals that overlap, the later one spreads over the numbers that the earlier one left, whether or not its sender saw them. Lock the cells to keep a total.
- **Should a manager be limited to their own department?** The spec names no owners, so every manager may edit and lock every cell.
- **Do departments, locations or quarters nest,** as in divisions, regions or years? Here each is a flat list.

## What must always hold

1. Every total is the sum of the cells beneath it.
2. Every cell is a whole number of people, and never negative.
3. A locked cell keeps its number until it's unlocked.
4. A total never overwrites a cell edit that its sender hadn't seen.
5. Entering the value that a total already has changes nothing.
6. A total that's accepted is met exactly, and in proportion. One that's refused changes nothing, and names the locks and edits in its way.
7. A change that was acknowledged is never lost, and only planners can see or change the grid.
