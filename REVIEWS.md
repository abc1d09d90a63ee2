# Reviews

## 2027-01-08, at c16e2aa: no bug found

### What was tried, on the built server

- **30,000 random requests** from four planners, with kills and restarts, against a new model of README.md and NOTES.md. They had copies, removals, lists, both kinds of lock, stale and partial views, and odd names. Every status, number, origin and lock agreed, and so did README.md's curl examples.
- **Odd input:** misspelled, repeated and null fields, fractions, 64-bit targets, invisible characters, and names in the query.
- **Callers:** strangers, demoted and removed planners, replaced invitations, repeated idempotency keys, and replacing the admin.
- **Races and crashes:** eight callers copied a quarter and moved people within its locked total, through eight kills. All 1,087 acknowledged copies were there, and whole.
- **Stored data:** the last release's data, going back to that release, a restored backup, a linked folder, a second server, and each file cut short, altered or missing. The server either kept its latest version or refused to start.
- **Size:** 50,000 cells in three shapes with the longest names, where no request took over 3 s alone or 6 s among twelve. Also 2,000 locked totals, and README.md's recovery from 507.

### Known gaps that could hurt a user, for the owner to decide

README.md or NOTES.md allows each of these, and each was seen. The grid is the ticket's, 30 10 / 6 0.

1. **A bare `seen` can overwrite an unseen edit.** Ann types 40 in Eng Lima. Fay views only Ops, and sends 28 for the grand total with just that view's `version`. She gets 200 and 20 5 / 3 0, with no `unseen_edits`. The same happens with a version that was lost in a restore. Should a `seen` with no `at` be refused?
2. **A stale list of cells undoes another planner's move.** With the quarter locked at 46, Ann moves five people, to 25 15. Fay still sees 30 10, and moves one, to 29 11. She gets 200, and nobody is told that Ann's move is gone. Should `PUT /cell` and `PUT /cells` take a `seen`?
3. **A copy makes finance unlock every agreed total that it would raise,** which is NOTES.md's open question. Eng is locked at 40, so the copy gets 409. While it's unlocked, Ann types 35 in Eng Lima, and that's copied too. Locking it at the expected 80 then gets `total_changed`, so Fay does find out, but the agreed number has moved.
4. **A removed admin can come back as a planner.** Root invites someone, puts them in finance and keeps the code. After `REMOVE_ADMIN=root`, that code still joins, and the account can type 0 over the grand total. Should a removal cancel the invitations that are still open?
5. **One manager can stop everyone's edits.** With `STET_MEMORY=128M`, 1,310 lists of 500 cells filled the record in 18 s, and the next got 507. Should there be a limit for each planner?
6. **Removing a name drops an unseen edit.** Ann types 0 in Eng Lima for a blank quarter. Fay removes that quarter and adds it again as a copy, which is the only way to fill one that's already there. The cell now has 30, and neither of them is told.

### Smaller things

- `POST /axes?copy_from=2027-Q4` ignores its query, and adds a blank quarter with 200. Sending it again correctly also gets 200, and leaves it blank. `PUT /total` refuses a query.
- A misspelled field gets 400 with the code `unknown_name`, which is also the code of the 404 for a name that isn't in the grid.
- A refused write runs again when its `idempotency-key` is repeated. NOTES.md's "gets its first reply" is true only of one that was accepted.

## 2027-01-08, at abdc2ee: one bug

This review looked where the one above didn't.

### Bug: a removed admin comes back if `ADMIN_NAME` encodes their accent the other way

**Input.** Start three times on the same data, in bash:

    ADMIN_NAME=$'Jos\xc3\xa9'  ADMIN_PASSWORD='a long password' tmp/main
    ADMIN_NAME=eve ADMIN_PASSWORD='another long password' REMOVE_ADMIN=$'Jos\xc3\xa9' tmp/main
    ADMIN_NAME=$'Jose\xcc\x81' ADMIN_PASSWORD='a long password' tmp/main

Both spellings print as José. The first has é as one character, and the last has e and a combining accent. Then send `POST /login` with José's original name and password.

**The right answer** is 401, and a warning at the third start that José was removed. README.md says that the removal lasts even if `ADMIN_NAME` names the leaver again, and NOTES.md's rule 10 shuts out their old password. The service takes the two spellings for one name at a login, in an invitation and in `REMOVE_ADMIN`.

**What it did.** The third start gave no warning, and the login got 200, as an admin. That account then typed 0 over the grand total, and listed the planners. The same happens with the encodings the other way round, and with Zoë and 민수. The old token stays dead. It doesn't happen if the encoding stays the same, or if `REMOVE_ADMIN` still names the leaver.

### What else was tried, on the built server

- **Accounts:** admins' names with accents, spaces and line endings, a successor who is or was a planner, look-alike planners, and a list of 1,209.
- **Requests:** 28 odd names through the body, the query and `seen`, other content types and forms of `at`, and one idempotency key shared by two planners or repeated after a kill.
- **Rounding:** 400 spreads over 500 cells of up to a billion, many nearly tied, and seven over 50,000 cells. All matched exact arithmetic.
- **The largest replies:** 50,000 unseen edits with the longest names, which gave 142 MB in 1.2 s. Also twelve readers who stopped reading.
- **Storage:** over 500 spreads of the largest grid through twelve kills, a journal that couldn't grow, and memory limits of 128M to 512M. No acknowledged change was lost.

### More gaps that could hurt a user, for the owner to decide

Each was seen, and the numbers go on from those above. The small grid is again 30 10 / 6 0.

7. **Idempotency keys fill memory far sooner than README.md's 100 bytes an edit suggests.** On 2,400 cells with `STET_MEMORY=128M`, 100 grand totals and about 17,200 cell edits, each with its own key, got everyone's edits 507. Without keys, those totals and 20,000 edits took 23 MB at most. Doubling the limit cures it. Should README.md count the replies that are kept for a day?
8. **A mistyped total can't be undone.** Fay types 0 for the grand total, and then 46 again. The grid is now 12 12 / 11 11, and no route shows the earlier numbers. Should the record of changes be readable?
9. **One total silently undoes another that its sender hadn't seen.** Gus types 60 for Eng. Fay, with an earlier view, sends the 46 that she sees for the grand total. She gets 200 and 31 11 / 4 0, with no `unseen_edits`, so Eng is at 42. Should the reply name the totals that it spread over?
10. **A cell can be locked at a number that its locker never saw.** Fay sees 30 in Eng Lima, Ann types 3, and Fay's lock gets 200 and holds 3. The reply shows that. Should `PUT /lock` take `people`, as a total's lock does?
11. **A name with an invisible character is another department.** Eng with a zero-width space after it is added beside Eng, and 40 typed for it takes the grand total from 46 to 86. Should names that look the same be refused?

### Smaller things

- A start whose `ADMIN_NAME` is a planner's uses that name up. After `ADMIN_NAME=fay REMOVE_ADMIN=root` fails and the planner fay is removed, it still fails, though no planner has that name and no admin has had it. Without the first try it works. The log says to give a new name.
- A full memory stops large views too, where README.md names only edits and logins. At 128M, `GET /grid` of 20,000 cells got 503, even after a restart.
- README.md doesn't say what the largest grid needs. With the longest names at 256M, typing its grand total gets 500 `unsure`, and saves nothing.
- `GET /grid?department=` shows the whole grid, though an empty name in a body gets 400.
