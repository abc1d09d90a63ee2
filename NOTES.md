# Notes

## Open questions

None.

## What must always hold

1. Every total is the sum of the cells beneath it.
2. Every cell is a whole number of people, and never negative.
3. A locked cell keeps its number until it's unlocked, which only the lock's holder or finance can do.
4. Neither of a total's spreads overwrites a cell edit that its sender hadn't seen, whether that came from `PUT /cell` or `PUT /cells`.
5. Entering the value that a total already has changes nothing.
6. A total that's accepted is met exactly, and in proportion. One that's refused changes nothing, and names the locks and edits in its way.
7. A change that was acknowledged is never lost, and only planners can see or change the grid.
8. There's a cell for each combination of names, and no other.
9. A view has every cell of its part and every total above them, and each number names the change that it came from.
10. A removed admin can't see or change anything, by an old token or an old password, however a later start spells their name.
11. No start and no request takes away the last admin.
12. A locked total keeps its number until finance or an admin unlocks it, whatever anyone sends. It always has a cell.
13. A total changes no cell outside itself, except in the rest beneath the locked totals above it.
14. A request is carried out whole and exactly, or changes nothing. One that's refused adds no name.
15. A quarter that's added as a copy starts with exactly its source's numbers, and no cell that was already there changes.
16. An edit with `was` never replaces any other number.

## Other rules

- A total's existing value is its value now, whatever its sender saw. If finance sees 100, a manager adds 9 unseen, and finance enters 100 again, the other cells lose 9.
- Only `PUT /cell` and `PUT /cells` make manual edits. A typed total isn't one, so a later total spreads over the numbers that it left, seen or not. Lock a total to keep it.
- Rounding doesn't carry over from one spread to the next.
- Only `seen` says whether an edit was seen, even for the sender's own edits.
- An edit stays unseen even if someone else, who saw it, has since spread over it. The cell is held at its present number.
- A cell that's zero gets nobody from a spread, unless all of the free cells are zero.
- A cell whose number a spread leaves the same keeps its origin.
- When the held cells have too many people, the refusal leaves out those that are zero, and the locked totals that hold only those. A cell that's both locked and edited unseen is in both lists.
- Typing the number that a cell already has counts as an edit. Of two edits of one cell, the later wins, unless its `was` stops it.
- Only a cell's present number is compared with `was`. So a cell that has changed and changed back passes, and one that someone else has already set to the sender's new number doesn't.
- Nobody can type in a locked cell (409 `locked`). A lock has one holder, so locking a cell that someone else has locked also gets 409.
- Locking a total without `people` gets 400, and unlocking ignores that number. `total_changed` comes before `locked`, even for the lock's holder. Unlocking a total that isn't locked changes nothing.
- A total's lock stays if its holder is removed or made a manager, and a manager can't lift it even if they made it.
- `locked_totals` shows each total at the number that it's locked at. `PUT /cells` lists its `locks` in a view's order, and refuses a locked cell even at its present number.
- A total that has locked totals above it replies with a view of the part that's beneath all of those, even if it changes nothing.
- A locked total that only crosses the typed one holds all of its cells. So once every quarter's total is locked, a department's total over all quarters gets `no_room`, and so does a department's quarter once every location's total is locked. `PUT /cells` can still move people.
- A rest that would share out more than a billion people gets 400 `too_many_people`, as the first spread would.
- A total's `seen` is required. A version that the grid hasn't reached, or that was lost when a backup was restored, gets 409 `unknown_version`. A lost one is known by its `at`. A `seen` without that gets 400 `incomplete_seen` first, unless its version is 0.
- A bare `?` counts as a query, except on `GET /grid`. `unexpected_query` comes before a bad body or a bad name, except on `/total` and `/total/lock`, which read their body first.
- An axis's names are compared exactly, even in their case and in how an accent is encoded. They're ordered by their bytes, so write quarters as in 2027-Q1. A name has 1 to 100 bytes, with no control characters and no space at either end. Adding one again does nothing.
- A copy takes the numbers that its source has when it arrives, whatever its sender last saw. Its `copy_from` has to be in the grid even if no quarter is new, so sending it again after the source was removed gets 404.
- A copy never raises a locked total. It's refused for one only if it would add people to it, and only once it has passed every other check. A lock on the source's own cells or totals doesn't stop it.
- A name can be removed only while all of its cells are zero and unlocked. An unseen edit doesn't stop that, and goes with its cell. A name can't be renamed.
- Managers aren't limited to a department, and the axes don't nest.
- The record of changes is kept for good, with no limit on a planner's edits.
- A total's origin comes from the cells that it has now. So it's `typed` again if the only cells that were set or added since have been removed, and it still has the number that was typed.
- The grid has at most 50,000 cells, and 2,000 names on an axis. A cell has at most a billion people, and one spread shares out at most a billion.
- A write that repeats an `idempotency-key` within a day gets its first reply, or 409 `already_done` if that had a secret or was over 1 MiB (2,000 bytes once memory is half full).
- An invitation works once, within a week, and inviting the same name again replaces it but keeps the role. Whoever has the code can use it, so give a role once its owner has joined. For a forgotten password, remove the planner and invite them again.
- A removed planner's name stays in the record of changes, and their locks stay too. Only finance can lift those, even if the same name is invited again.
- No request removes or demotes an admin. Only `REMOVE_ADMIN` removes one, at the start, after `ADMIN_NAME` and before any request is served.
- That admin goes as any removed planner does, and for good, even if `ADMIN_NAME` still names them. The grid, its version and the other accounts don't change, so the invitations that they made still work. Restoring an older backup undoes a removal, as it does any other change.
- `REMOVE_ADMIN` matches a name as a login does, which ignores its case, how its letters are encoded, joiners, and spaces at its ends. If `ADMIN_NAME` names a removed admin in any such spelling, nobody is added and a warning is logged. That also goes for a few near spellings that a login tells apart, such as ſ for s, or άι for αί.
- If `REMOVE_ADMIN` names the only admin, the service exits with a failure, and says to add another first. If no admin has that name, it logs a warning and starts. Nobody is removed in either case.
