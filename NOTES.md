# Notes

## Open questions

- **Is a total's "existing value" its value now, or the one that its sender sees?** Here it's the value now. If finance sees 100, a manager adds 9 unseen, and finance enters 100 again, the other cells lose 9. That entry could instead change nothing, and leave 109.
- **Should an admin be removable?** Here admins come only from `ADMIN_NAME`, and nobody can remove one or lower their role, so one who leaves keeps full access. If admins could remove each other, a stolen account could shut the rest out.
- **How long should the record of changes be kept?** Here it's kept for good, in memory, at up to about 400 bytes a change. So one planner's runaway script can fill the memory, and then everyone's edits get 507. The alternatives are a limit on each planner's edits, or dropping the changes that no cell refers to.
- **Should rounding carry over from one spread to the next?** Here it doesn't, so small steps favor the largest cell. Raising 60 and 40 to a total of 200 gives 120 and 80 in one step, but 160 and 40 if it's done one person at a time. Carrying it over would mean storing fractions that nobody sees.
- **Is a typed total a "manual edit"?** Here only an edit of one cell is. If two people type over totals that overlap, the later one spreads over the numbers that the earlier one left, whether or not its sender saw them. Lock the cells to keep a total.
- **Should an unseen edit stop a name's removal?** Here it doesn't. If a manager types 0 and finance then removes that name, the edit goes with its cell. Should the name be added again, a total may spread into the new blank cell.
- **Should a manager be limited to their own department?** The spec names no owners, so every manager may edit and lock every cell.
- **Do departments, locations or quarters nest,** as in divisions, regions or years? Here each is a flat list.

## What must always hold

1. Every total is the sum of the cells beneath it.
2. Every cell is a whole number of people, and never negative.
3. A locked cell keeps its number until it's unlocked, which only the lock's holder or finance can do.
4. A total never overwrites a cell edit that its sender hadn't seen.
5. Entering the value that a total already has changes nothing.
6. A total that's accepted is met exactly, and in proportion. One that's refused changes nothing, and names the locks and edits in its way.
7. A change that was acknowledged is never lost, and only planners can see or change the grid.
8. There's a cell for each combination of names, and no other.
9. A view has every cell of its part and every total above them, and each number names the change that it came from.

## Other rules

- Only `seen` says whether an edit was seen, even for the sender's own edits.
- An edit stays unseen even if someone else, who saw it, has since spread over it. The cell is held at its present number.
- A cell that's zero gets nobody from a spread, unless all of the free cells are zero.
- A cell whose number a spread leaves the same keeps its origin.
- When the held cells have too many people, the refusal leaves out those that are zero. A cell that's both locked and edited unseen is in both lists.
- Typing the number that a cell already has counts as an edit. Of two edits of one cell, the later wins.
- Nobody can type in a locked cell (409 `locked`). A lock has one holder, so locking a cell that someone else has locked also gets 409.
- A total's `seen` is required. A version that the grid hasn't reached, or that was lost when a backup was restored, gets 409 `unknown_version`. A lost one is known by its `at`, so a `seen` that's sent without that is judged by its number alone.
- A total that's sent with a query gets 400 `unexpected_query`, so that names put there by mistake can't lead to a wider spread.
- Names are compared exactly, even in their case and in how an accent is encoded. They're ordered by their bytes, so write quarters as in 2027-Q1. A name has 1 to 100 bytes, with no control characters and no space at either end. Adding one again does nothing.
- A name can be removed only while all of its cells are zero and unlocked. It can't be renamed.
- A total's origin comes from the cells that it has now. So it's `typed` again if the only cells that were set or added since have been removed, and it still has the number that was typed.
- The grid has at most 50,000 cells, and 2,000 names on an axis. A cell has at most a billion people, and one spread shares out at most a billion.
- A write that repeats an `idempotency-key` within a day gets its first reply, or 409 `already_done` if that had a secret or was over 1 MiB (2,000 bytes once memory is half full).
- An invitation works once, within a week, and inviting the same name again replaces it but keeps the role. Whoever has the code can use it, so give a role once its owner has joined. For a forgotten password, remove the planner and invite them again.
- A removed planner's name stays in the record of changes, and their locks stay too. Only finance can lift those, even if the same name is invited again.
