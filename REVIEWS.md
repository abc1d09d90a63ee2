# Reviews

## 2027-01-08, at c16e2aa: no bug found

### What was tried, on the built server

- **30,000 random requests** from four planners, with kills and restarts, against a new model of README.md and NOTES.md. They had copies, removals, lists, both kinds of lock, stale and partial views, and odd names. Every status, number, origin and lock agreed, and so did README.md's curl examples.
- **Odd input:** misspelled, repeated and null fields, fractions, 64-bit targets, invisible characters, and names in the query.
- **Callers:** strangers, demoted and removed planners, replaced invitations, repeated idempotency keys, and replacing the admin.
- **Races and crashes:** eight callers copied a quarter and moved people within its locked total, through eight kills. All 1,087 acknowledged copies were there, and whole.
- **Stored data:** the last release's data, going back to that release, a restored backup, a linked folder, a second server, and each file cut short, altered or missing. The server either kept its latest version or refused to start.
- **Size:** 50,000 cells in three shapes with the longest names, where no request took over 3 s alone or 6 s among twelve. Also 2,000 locked totals, and README.md's recovery from 507.

### Known gaps that could hurt a user, for the owner to decide

README.md or NOTES.md allows each of these, and each was seen. The grid is the ticket's, 30 10 / 6 0.

1. **A bare `seen` can overwrite an unseen edit.** Ann types 40 in Eng Lima. Fay views only Ops, and sends 28 for the grand total with just that view's `version`. She gets 200 and 20 5 / 3 0, with no `unseen_edits`. The same happens with a version that was lost in a restore. Should a `seen` with no `at` be refused?
2. **A stale list of cells undoes another planner's move.** With the quarter locked at 46, Ann moves five people, to 25 15. Fay still sees 30 10, and moves one, to 29 11. She gets 200, and nobody is told that Ann's move is gone. Should `PUT /cell` and `PUT /cells` take a `seen`?
3. **A copy makes finance unlock every agreed total that it would raise,** which is NOTES.md's open question. Eng is locked at 40, so the copy gets 409. While it's unlocked, Ann types 35 in Eng Lima, and that's copied too. Locking it at the expected 80 then gets `total_changed`, so Fay does find out, but the agreed number has moved.
4. **A removed admin can come back as a planner.** Root invites someone, puts them in finance and keeps the code. After `REMOVE_ADMIN=root`, that code still joins, and the account can type 0 over the grand total. Should a removal cancel the invitations that are still open?
5. **One manager can stop everyone's edits.** With `STET_MEMORY=128M`, 1,310 lists of 500 cells filled the record in 18 s, and the next got 507. Should there be a limit for each planner?
6. **Removing a name drops an unseen edit.** Ann types 0 in Eng Lima for a blank quarter. Fay removes that quarter and adds it again as a copy, which is the only way to fill one that's already there. The cell now has 30, and neither of them is told.

### Smaller things

- `POST /axes?copy_from=2027-Q4` ignores its query, and adds a blank quarter with 200. Sending it again correctly also gets 200, and leaves it blank. `PUT /total` refuses a query.
- A misspelled field gets 400 with the code `unknown_name`, which is also the code of the 404 for a name that isn't in the grid.
- A refused write runs again when its `idempotency-key` is repeated. NOTES.md's "gets its first reply" is true only of one that was accepted.
