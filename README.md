# Headcount grid

An HTTP service for one staffing grid, by department, location and quarter. Managers edit and lock cells. Finance types over a total, and the difference is spread in whole people over the cells beneath it, around those that are locked or were edited without the sender seeing it. Finance can also lock an agreed total, and planners then move people within it.

## Running it

Build it with `stet release`, and start it with a first account:

    ADMIN_NAME=root ADMIN_PASSWORD='a long password' out/main

It listens on `HOST` and `PORT` (127.0.0.1:8080), and keeps its data in the folder `DATA` (data/). From another shell, with curl and jq:

    TOKEN=$(curl -s 127.0.0.1:8080/login --json '{"name":"root","password":"a long password"}' | jq -r .token)
    api() { curl -s -X "$1" "127.0.0.1:8080$2" -H "Authorization: Bearer $TOKEN" ${3:+--json "$3"}; echo; }
    eng_total() { api PUT /total '{"department":"Eng","people":'"$1"',"seen":'"$SEEN"'}'; }

    api POST /axes '{"departments":["Eng"],"locations":["Lima","Oslo","Pune","Rome"],"quarters":["2027-Q1"]}'
    SEEN=$(api GET /grid | jq -c .seen)   # {"version":1,"at":"…"}
    eng_total 40                          # 10 10 10 10
    SEEN=$(api GET /grid | jq -c .seen)   # {"version":2,"at":"…"}
    api PUT /lock '{"department":"Eng","location":"Lima","quarter":"2027-Q1","locked":true}'
    api PUT /cell '{"department":"Eng","location":"Oslo","quarter":"2027-Q1","people":14}'
    eng_total 51                          # 10 14 14 13
    eng_total 20                          # 409, naming Lima and Oslo
    api GET '/grid?location=Rome'

### Agreeing a total, and moving people within it

This goes on from the example above.

    cell() { echo '{"department":"Eng","location":"'$1'","quarter":"2027-Q1","people":'$2',"was":'$3'}'; }
    q1_total() { api PUT /total '{"department":"'$1'","quarter":"2027-Q1","people":'$2',"seen":'"$(api GET /grid | jq -c .seen)"'}'; }

    api PUT /total/lock '{"department":"Eng","quarter":"2027-Q1","locked":true,"people":51}'
    api PUT /cell "$(cell Oslo 11 14)"                                      # 409 total_locked
    api PUT /cells "{\"cells\":[$(cell Oslo 11 14),$(cell Rome 16 13)]}"    # 10 11 14 16
    api PUT /cells "{\"cells\":[$(cell Oslo 13 14),$(cell Rome 14 13)]}"    # 409 cell_changed

Each cell's `was` is the number that its sender saw there. The last move comes from a screen that still shows 14 and 13, so it's refused, and doesn't undo the one before it.

To raise one department while the company's number stands, lock the total above it:

    api POST /axes '{"departments":["Ops"]}'
    q1_total Ops 40                       # 10 10 10 10
    api PUT /total/lock '{"quarter":"2027-Q1","locked":true,"people":91}'
    q1_total Ops 44                       # 409 no_room, naming both locked totals
    api PUT /total/lock '{"department":"Eng","quarter":"2027-Q1","locked":false}'
    q1_total Ops 44                       # Eng 10 10 13 14, Ops 11 11 11 11

### Starting a quarter from an existing one

A new quarter is blank, unless `copy_from` names one that the grid already has. This goes on from the examples above.

    api POST /axes '{"quarters":["2027-Q2"],"copy_from":"2027-Q1"}'
    api GET '/grid?quarter=2027-Q2'       # Eng 10 10 13 14, Ops 11 11 11 11

- **Only the numbers are copied, and only once.** A copy has no lock and isn't a manual edit, so a later total spreads over it. Changing or removing the source doesn't change it.
- **Only new quarters are filled.** A listed quarter that the grid already has is left alone. A department or a location that the same request adds is blank in every quarter.
- **If a locked total spans the quarters,** as the grand total does, a copy that would add people to it is refused. Unlock it, copy, and lock it at its new number.

The refusals, in order, are 400 for a `copy_from` that's null, a bad name or has no `quarters` with it, 404 `unknown_name`, 409 `grid_too_large`, and 409 `total_locked` with the `locked_totals` that would change.

### Replacing an admin

No request can remove or demote an admin, and a new `ADMIN_PASSWORD` doesn't change an existing admin's password. If one leaves, or their password is stolen, restart with a successor and the leaver's name:

    ADMIN_NAME=eve ADMIN_PASSWORD='another long password' REMOVE_ADMIN=root out/main

Root's tokens and password stop working before any request is served. Their name stays in origins, and their locks stay until finance or an admin lifts them. The removal lasts without the setting, even if `ADMIN_NAME` names root again, in any spelling that a login takes for the same name.

- **The successor needs a new name,** which no planner has and no admin has had, even if they're the same person. If the leaver is still the only admin, nobody is removed, and the service exits with a failure and says to add another admin first.
- **Afterward, look through `GET /planners`.** Other accounts don't change, so any that the leaver or a thief made still work, and so do the invitation codes that they saw. Remove the planners that you can't vouch for, and invite again those who haven't joined, which replaces their codes.
- **It's safe to leave the settings in place.** If no admin has that name, the service logs a warning and starts. A backup from before the removal still has the leaver, so start with these settings when you restore one.

### Memory, and edits that get 507

Every edit, lock, total and change of the axes is recorded for good, and the whole record is held in memory. An edit costs about 100 bytes with short names, and about 400 with the longest, so a million take 100 to 400 MB. Each cell of a `PUT /cells` counts as an edit. Nothing limits how many a planner makes.

The service's memory limit is `STET_MEMORY`, or else the container's or the machine's. The log warns when half of it is in use. At three quarters, everyone's edits get 507 with `"error":"memory"`, and soon logins may too. Nothing that was saved is lost. To get edits working again:

1. Stop the service.
2. Start it on the same `DATA` with at least twice the limit, as in `STET_MEMORY=256M out/main` if it was 128M. The machine or container has to have that much. A restart with the same limit frees very little.
3. If a runaway script filled the record, stop it, or remove its planner.

## Routes

Finance may also do all that a manager may, and an admin may do everything.

| Who | Route | JSON body, or for a GET its query |
|-|-|-|
| Anyone | `POST /join` | `code` from an invitation, and a new `password` |
| | `POST /login` | `name`, `password`. The reply has a bearer `token` |
| | `GET /healthz` | |
| Manager | `GET /grid` | any of `department`, `location` and `quarter`, to see a part |
| | `GET /axes` | |
| | `PUT /cell` | `department`, `location`, `quarter`, `people`, and optionally `was` |
| | `PUT /cells` | `cells`, a list of 1 to 500 bodies of `PUT /cell` |
| | `PUT /lock` | `department`, `location`, `quarter`, `locked` |
| | `PUT /password` | `old_password`, `new_password` |
| | `POST /logout` | |
| Finance | `PUT /total` | up to two of `department`, `location` and `quarter`, with `people` and `seen` |
| | `PUT /total/lock` | up to two of those names, with `locked` and, when locking, the agreed `people` |
| | `POST /axes` | lists of `departments`, `locations` and `quarters` to add, and optionally `copy_from`, a quarter for the new ones to start from |
| | `POST /axes/remove` | `axis`, such as `"quarter"`, and `name` |
| Admin | `POST /planners` | `name`. It invites a manager, and the reply has their `code` |
| | `PUT /planners/:id/role` | `role`, which is `"manager"` or `"finance"` |
| | `GET /planners`, `DELETE /planners/:id` | |

`GET /grid` takes only its three names in the query, and an empty one gets 400 as a bad name does. Any other name gets 400 `unexpected_query`, and so does any query on the grid's other routes, which then change nothing. 401 and 403 come first. The routes for accounts and health ignore a query.

`/grid`, `/cell`, `/lock`, `/total` and `/total/lock` reply with a view of the part that they name, and `/cells` with the part whose names all of its cells share:

- `cells` has each cell's names, `people` and `origin`, and its `lock` and `last_edit` if it has them.
- `totals` has every total that one of those cells counts toward, from the grand total down. A total adds up the axes that it doesn't name, and has a `lock` if it's locked.
- An `origin` has the `version`, `by` and `at` of a change, and a `kind`. A cell's is `blank`, `manual`, `copied`, with the quarter that it came `from`, or `spread`, with the typed `total` that it came from. A total's is `typed` until a cell beneath it is set or added, and is otherwise `sum`, with the latest change beneath it.
- `seen` has the grid's `version`, the time `at` which that was made, and the part that the view shows.

**With an edit of a cell, send the number that the planner saw there as `was`.** It has the same range as `people`, and can't be null. If any cell's present number differs from its `was`, whatever changed it, nothing is saved. The reply is 409 `cell_changed`, and its `cells` has just those cells, as a view shows and orders them. An edit with no `was` replaces whatever is there.

**With a total, send back the whole `seen` of the view that the planner was looking at.** One whose `at` is missing or null gets 400 `incomplete_seen`, except at version 0, which has no `at` and has seen no edit. One limit remains: a `seen` that has its `at`, but has lost its names, passes for a view of the whole grid, so that total can overwrite edits that its sender wasn't shown.

A cell that was edited after that view, or outside it, is held as a locked one is, and the reply lists it in `unseen_edits`. The free cells share what's left in proportion to their numbers, or equally if those are all zero. Shares are rounded down, and whoever is left over goes to the largest fractions, or to the earlier cell in a tie.

Rounding doesn't carry over from one spread to the next, so many small raises favor the largest cell. **It's best to type the final total at once.** Raising 60 and 40 to 200 gives 120 and 80 in one step, but 160 and 40 if it's done one person at a time.

If the held cells have more people than the target, or no cell is free, the reply is 409 with `"error":"no_room"`, the number of people `held`, and the cells' `locks`, the `unseen_edits` and the `locked_totals` in the way. Its `message` names those of the three lists that aren't empty, and says whether they hold too many people or leave no cell free. Other errors have an `error` code and a `message`.

### Locked totals

A locked total keeps its number until finance or an admin unlocks it. Locked totals may overlap, and cover cells that are added later.

- **Locking** gets 409 `total_changed`, with the present `people`, if the total isn't at the agreed number, and 409 `locked` if someone else has locked it.
- **Editing cells** gets 409 `total_locked`, with the `locked_totals` that would change. `PUT /cells` saves all of its edits as one version or none of them, and only their combined effect counts. Its refusals, in order, are 400 for a bad list or a `repeated_cell`, 404 `unknown_name`, 409 `cell_changed`, `locked` with the cells in `locks`, and `total_locked`.
- **Typing a total** is balanced within the locked totals *above* it, which have fewer names, all of them the typed total's. What it gains, the *rest* loses by a second spread, or the reverse. The rest is the other cells that are beneath all of those totals, and the reply's view and `unseen_edits` cover it too. So send the `seen` of a view that has the rest, or each of its edited cells is held. If only the rest lacks room, or it's empty, `no_room` describes the rest, its `message` just says that the rest can't make up the difference, and `locked_totals` also has those above.
- **Any other locked total,** even the typed one, holds all of its cells in both spreads.
- **Copying a quarter** gets 409 `total_locked` if it would add people to a locked total.
- **Removing a name** gets 409 `name_in_use` if it would leave a locked total with no cells.

With 1,000 totals locked on the largest grid, a spread was measured at up to 1.3 times as long as with none. The rest is spread and shown too, so a total beneath a locked one takes about as long as typing that one would.

Data from earlier releases opens as it is. They can't open it again once a total has been locked, or `PUT /cells` or `copy_from` has been used.

## What's proved, and what's only tested

The proofs take the store and the server library on trust. They don't rule out a panic, which fails one request and saves nothing. Those about copying, adding and removing names assume that the saved grid has a cell for each combination of names, which isn't checked when it's loaded.

**Proved of every route,** including any that's added later. "Recorded" means saved in the grid's record of changes, as a new version.

- A locked cell keeps its number, and isn't removed. A lock belongs to the planner who made it, and ends only by an unlock from them, finance or an admin.
- A locked total keeps its number and at least one cell. Its lock begins only by a recorded lock at the number that it has, and ends only by a recorded unlock.
- A cell's number changes only by a recorded edit of that cell, alone or in a list, or by a recorded total that has the cell beneath it or in its [rest](#locked-totals). A cell is removed only if it's zero.
- A recorded copy changes no cell that was already there. Each cell that it adds has the source quarter's number for that department and location, or zero if there was no such cell, and has no lock or edit.
- A cell keeps the version of its last edit until it's edited again or removed. Each edit gets a new version, and the grid's version never goes back.
- Typing a total never changes a cell that was edited after the view in its `seen`, or an edited cell outside that view. That view can't be from the future.
- When a total is recorded, the cells beneath it add up to it exactly. Typing its existing value is never recorded, so it can't move anyone.
- A new grid has a cell for each combination of names, and no other, and every change keeps it so.
- Each recorded change carries its maker's account, and is never altered.
- Only `/join`, `/login` and `/healthz` can be called without signing in.
- No route applies `REMOVE_ADMIN`, or takes a name off the list of removed admins.

**Proved of the functions that today's routes call:**

- A view has each stored cell of its part once, with its number and who set, edited and locked it. It has every total above those cells. Each total is the sum of the stored cells beneath it, and shows a lock just when it has one.
- A view's `seen` gives its part and the grid's version, and is accepted for as long as the grid has that version. It's refused if the version is gone or was made at another time, as after a restore from a backup, or if it lacks that time.
- An edit with `was`, alone or in a list, never replaces any other number. If it gets `cell_changed`, that has just the cells whose number differs from their `was`, as they're stored. A refused edit changes nothing.
- An unlocked cell can be locked, and can be edited unless it differs from its `was` or that would change a locked total. A cell's lock can be lifted by its holder or finance.
- An unlocked total can be locked at its present number and at no other, and then the sender holds the lock. An unlock lifts it.
- A list of edits is accepted just when its cells exist, are unlocked, aren't repeated and don't differ from their `was`, and together they'd change no locked total. It's saved whole as one version, or changes nothing. If it gets `total_locked`, that names just the locked totals that would change.
- When a request to add names is accepted, each quarter that it lists is in the grid with all of its cells. A new cell is a copy if `copy_from` had a cell for its department and location, and is otherwise blank.
- When such a request is refused, it adds no name and changes nothing. It gets `total_locked` only if a locked total would have gained someone.
- A total's existing value is accepted and changes nothing. A new target is refused just when one of its spreads has no room, or would give its free cells over a billion people, and then nothing changes.
- A spread leaves each free cell less than one person from its exact share. Raising a total never lowers a cell beneath it, and cutting one never raises such a cell.
- A `no_room` refusal has the number of people who are held in the spread that lacked room. It names just the locks, unseen edits and locked totals in that spread's way, and always at least one.

Both lists start after a request has been read, and stop before the reply is written. So it's only tested that a route passes on the names, the numbers, the `was`, the `copy_from` and the `seen` that were sent, that it checks for a `seen` that's incomplete or was lost in a restore, that its earlier checks let a good request through, and that it sends what was worked out. Nothing can check that a client's `seen` is truthful, or that it still has its names.

**Proved of `REMOVE_ADMIN`:** it chooses to remove the named account just when that's an admin's and there's another admin. Looking up the accounts and carrying out the removal are only tested.

**Checked by the compiler:** only the code for `REMOVE_ADMIN` may use the library's permission to remove or demote an admin.

**Checked at run time:** a cell's type allows only whole numbers from 0 to a billion. A change is rolled back if it lets a manager type over a total, lock or unlock one, or change the axes.

**Only tested:**

- **Spreads:** which cells get the people who are left over, and the `unseen_edits` of an accepted total.
- **Views:** the order of a reply's lists, that a view has no extra totals, and the part that `PUT /cells` shows.
- **Origins:** a cell's `kind`, `total` and `from`, a total's origin, and the name and time that are recorded.
- **Refusals:** which one comes first, that of a stray query, the `message` of `no_room`, the `locks` of a refused list, the numbers in `locked_totals`, and which totals a refused copy names.
- **Names:** that just the right ones are added or removed, that a good request isn't refused, that a removal is recorded, and the limits on the grid's size.
- **Accounts:** invitations, passwords and roles, that a removed admin's tokens and password stop working for good, however their name is spelled, and that a stranger learns nothing about a cell.
- **Crashes:** that an acknowledged change outlasts one.

The tests compare replies with a plain model of the service, as four planners edit, from fresh and stale screens, move people, lock cells and totals, spread, change the axes and copy quarters. They also try racing callers, crashes and disk faults, and the largest grid on the built server.
