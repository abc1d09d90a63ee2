# Notes

## Open questions

None.

## What must always hold

1. Every total is the sum of the cells beneath it.
2. Every cell is a whole number of people, and never negative.
3. A locked cell keeps its number until it's unlocked, which only the lock's holder or finance can do.
4. Neither of a total's spreads overwrites a cell edit that its sender hadn't seen.
5. Entering the value that a total already has changes nothing.
6. A total that's accepted is met exactly, and in proportion. One that's refused names the locks and edits in its way.
7. A change that was acknowledged is never lost, and only planners can see or change the grid.
8. There's a cell for each combination of names, and no other.
9. A view has every cell of its part and every total above them, and each number names the change that it came from.
10. A removed admin can't see or change anything, by an old token or an old password, however a later start spells their name.
11. No start and no request takes away the last admin.
12. A locked total keeps its number until finance or an admin unlocks it, whatever anyone sends. It always has a cell.
13. A total changes no cell outside itself, except in the rest beneath the locked totals above it.
14. A request is carried out whole and exactly, or changes nothing.
15. A quarter that's added as a copy starts with exactly its source's numbers, and no cell that was already there changes.
16. An edit with `was` never replaces any other number.

## Other rules

These are the ones that SPEC.md and README.md don't give.

### Totals

- A total's existing value is its value now, whatever its sender saw. If finance sees 100, a manager adds 9 unseen, and finance enters 100 again, the other cells lose 9.
- Only `seen` says whether an edit was seen, even for the sender's own edits. An edit stays unseen even if someone else, who saw it, has since spread over it, and its cell is held at its present number.
- A cell whose number a spread leaves the same keeps its origin. A total's origin comes from the cells that it has now, so it's `typed` again if the only cells that were set or added since have been removed, and it still has the number that was typed.
- When the held cells have too many people, `no_room` leaves out those that are zero, and the locked totals that hold only those. A cell that's both locked and edited unseen is in both lists.
- A total that has locked totals above it replies with a view that has the rest, even if it changes nothing.

### Edits and locks

- Typing the number that a cell already has counts as an edit, so it's refused if the cell is locked.
- A `was` has the range of `people`, and can't be null. Only a cell's present number is compared with it. So a cell that has changed and changed back passes, and one that someone else has already set to the sender's new number doesn't.
- A lock has one holder, so locking a cell that someone else has locked gets 409 `locked`.
- Locking a total without `people` gets 400, and unlocking ignores that number. Unlocking a total that isn't locked changes nothing.
- A removed planner's name stays in origins and their locks stay, even an admin's. Only finance can lift those locks, even if the same name is invited again. A total's lock also stays if its holder is made a manager, who then can't lift it.

### Names

- A name has 1 to 100 bytes, with no control characters and no space at either end. Two encodings of an accent make two names. Adding a name again does nothing.
- A copy takes the numbers that its source has when it arrives, whatever its sender last saw, and a lock on the source's own cells or totals doesn't stop it. Its `copy_from` has to be in the grid even if no quarter is new.
- An unseen edit doesn't stop a name's removal, and goes with its cell.
- Managers aren't limited to a department, and the axes don't nest.

### Refusals

- 401 and 403 for a role come first. `unexpected_query` is next, except on `/total` and `/total/lock`, which read their body first. A bare `?` counts as a query, except on `GET /grid`, where an empty name gets 400 as a bad one does. The routes for accounts and health ignore a query.
- An edit gets 400 for a bad body or a `repeated_cell`, then 404 `unknown_name`, and then 409 `cell_changed`, `locked` and `total_locked`, in that order. Only `PUT /cells` lists the locked cells, in `locks`.
- A typed total gets 400 `not_a_total` if it names one cell, then `incomplete_seen`, `unknown_version` and `unknown_name`. A total's lock gets `total_changed` before `locked`, even for the lock's holder.
- A copy gets 400 for a `copy_from` that's null, a bad name or has no `quarters` with it, then 404 `unknown_name`, and then 409 `grid_too_large` and `total_locked`.
- A refusal lists its cells and totals as a view shows and orders them, so a locked total has the number that it's locked at.
- A repeated `idempotency-key` gets 409 `already_done` if the first reply had a secret, or was over 1 MiB (2,000 bytes once memory is half full).

### Accounts

- An invitation works once, within a week, and inviting the same name again keeps the role. Whoever has the code can use it, so give a role once its owner has joined. For a forgotten password, remove the planner and invite them again.
- `REMOVE_ADMIN` is applied after `ADMIN_NAME`. It matches a name as a login does, which ignores its case, how its letters are encoded, joiners, and spaces at its ends. If `ADMIN_NAME` names a removed admin in any such spelling, nobody is added and a warning is logged. That also goes for a few near spellings that a login tells apart, such as ſ for s, or άι for αί.
