# Headcount grid

An HTTP service for one staffing grid, by department, location and quarter. Managers edit and lock cells. Finance types over a total, and the difference is spread in whole people over the cells beneath it, around those that are locked or were edited without the sender seeing it.

## Running it

Build it with `stet release`, and start it with a first account:

    ADMIN_NAME=root ADMIN_PASSWORD='a long password' out/main

It listens on `HOST` and `PORT` (127.0.0.1:8080), and keeps its data in the folder `DATA` (data/). From another shell, with curl and jq:

    TOKEN=$(curl -s 127.0.0.1:8080/login --json '{"name":"root","password":"a long password"}' | jq -r .token)
    api() { curl -s -X "$1" "127.0.0.1:8080$2" -H "Authorization: Bearer $TOKEN" ${3:+--json "$3"}; echo; }
    eng_total() { api PUT /total '{"department":"Eng","people":'"$1"',"seen":'"$SEEN"'}'; }

    api POST /axes '{"departments":["Eng"],"locations":["Lima","Oslo","Pune","Rome"],"quarters":["2027-Q1"]}'
    SEEN=$(api GET /grid | jq -c .seen)   # {"version":1,"at":"…"}
    eng_total 40                          # 10 10 10 10
    SEEN=$(api GET /grid | jq -c .seen)   # {"version":2,"at":"…"}
    api PUT /lock '{"department":"Eng","location":"Lima","quarter":"2027-Q1","locked":true}'
    api PUT /cell '{"department":"Eng","location":"Oslo","quarter":"2027-Q1","people":14}'
    eng_total 51                          # 10 14 14 13
    eng_total 20                          # 409, naming Lima and Oslo
    api GET '/grid?location=Rome'

### Replacing an admin

No request can remove or demote an admin, and a new `ADMIN_PASSWORD` doesn't change an existing admin's password. If one leaves, or their password is stolen, restart with a successor and the leaver's name:

    ADMIN_NAME=eve ADMIN_PASSWORD='another long password' REMOVE_ADMIN=root out/main

Root's tokens and password stop working before any request is served. Their name stays in origins, and their locks stay until finance or an admin lifts them. The removal lasts without the setting, even if `ADMIN_NAME` names root again.

- **The successor needs a new name,** which no planner has and no admin has had, even if they're the same person. If the leaver is still the only admin, nobody is removed, and the service exits with a failure and says to add another admin first.
- **Afterward, look through `GET /planners`.** Other accounts don't change, so any that the leaver or a thief made still work, and so do the invitation codes that they saw. Remove the planners that you can't vouch for, and invite again those who haven't joined, which replaces their codes.
- **It's safe to leave the settings in place.** If no admin has that name, the service logs a warning and starts. A backup from before the removal still has the leaver, so start with these settings when you restore one.

### Memory, and edits that get 507

Every edit, lock, total and change of the axes is recorded for good, and the whole record is held in memory. An edit costs about 100 bytes with short names, and about 400 with the longest, so a million take 100 to 400 MB. Nothing limits how many a planner makes.

The service's memory limit is `STET_MEMORY`, or else the container's or the machine's. The log warns when half of it is in use. At three quarters, everyone's edits get 507 with `"error":"memory"`, and soon logins may too. Nothing that was saved is lost. To get edits working again:

1. Stop the service.
2. Start it on the same `DATA` with at least twice the limit, as in `STET_MEMORY=256M out/main` if it was 128M. The machine or container has to have that much. A restart with the same limit frees very little.
3. If a runaway script filled the record, stop it, or remove its planner.

## Routes

Finance may also do all that a manager may, and an admin may do everything.

| Who | Route | JSON body, or for a GET its query |
|-|-|-|
| Anyone | `POST /join` | `code` from an invitation, and a new `password` |
| | `POST /login` | `name`, `password`. The reply has a bearer `token` |
| | `GET /healthz` | |
| Manager | `GET /grid` | any of `department`, `location` and `quarter`, to see a part |
| | `GET /axes` | |
| | `PUT /cell` | `department`, `location`, `quarter`, `people` |
| | `PUT /lock` | `department`, `location`, `quarter`, `locked` |
| | `PUT /password` | `old_password`, `new_password` |
| | `POST /logout` | |
| Finance | `PUT /total` | up to two of `department`, `location` and `quarter`, with `people` and `seen` |
| | `POST /axes` | lists of `departments`, `locations` and `quarters` to add |
| | `POST /axes/remove` | `axis`, such as `"quarter"`, and `name` |
| Admin | `POST /planners` | `name`. It invites a manager, and the reply has their `code` |
| | `PUT /planners/:id/role` | `role`, which is `"manager"` or `"finance"` |
| | `GET /planners`, `DELETE /planners/:id` | |

`/grid`, `/cell`, `/lock` and `/total` reply with a view of the part that they name:

- `cells` has each cell's names, `people` and `origin`, and its `lock` and `last_edit` if it has them.
- `totals` has every total that one of those cells counts toward, from the grand total down. A total adds up the axes that it doesn't name.
- An `origin` has the `version`, `by` and `at` of a change, and a `kind`. A cell's is `blank`, `manual` or `spread`, with the `total` that it came down from. A total's is `typed` until a cell beneath it is set or added, and is otherwise `sum`, with the latest change beneath it.
- `seen` has the grid's `version`, the time `at` which that was made, and the part that the view shows.

**With a total, send back the whole `seen` of the view that the planner was looking at.** A bare version, as in `{"version":2}`, is still accepted. But it stands for a view of the whole grid, and isn't protected after a backup is restored, when version numbers are used again.

A cell that was edited after that view, or outside it, is held as a locked one is, and the reply lists it in `unseen_edits`. The free cells share the rest in proportion to their numbers, or equally if those are all zero. Shares are rounded down, and whoever is left over goes to the largest fractions, or to the earlier cell in a tie.

Rounding doesn't carry over from one spread to the next, so many small raises favor the largest cell. **It's best to type the final total at once.** Raising 60 and 40 to 200 gives 120 and 80 in one step, but 160 and 40 if it's done one person at a time.

If the held cells have more people than the target, or no cell is free, the reply is 409 with `"error":"no_room"`, the number of people `held`, and the `locks` and `unseen_edits` in the way. Other errors have an `error` code and a `message`.

## What's proved, and what's only tested

The proofs take the store and the server library on trust. They don't rule out a panic, which fails one request and saves nothing.

**Proved of every route,** including any that's added later:

- A locked cell keeps its number, and isn't removed. A lock belongs to the planner who made it, and ends only by an unlock from them, finance or an admin.
- A cell's number changes only by a recorded edit of that cell, or a recorded total above it. A cell is removed only if it's zero.
- An edit marks its cell with a new version, and the mark stays until the cell is edited again or removed. The version never goes back.
- A total never changes a cell that's marked later than, or outside of, its `seen`, which can't be from the future.
- When a total is recorded, all of the stored cells beneath it add up to it exactly. Its existing value is never recorded, so that can't move people between them.
- There's a cell for each combination of names, and no other. That's true of a new store and each change keeps it true, but it isn't checked when saved data is loaded.
- A change is recorded under its maker's account, and the record is never altered.
- Only `/join`, `/login` and `/healthz` can be called without signing in.
- None calls the code that applies `REMOVE_ADMIN`, or takes a name off the list of removed admins.

**Proved of the functions that today's routes call:**

- A view has each stored cell of its part once, with its number and who set, edited and locked it. Its `seen` is that part and the grid's version. It has every total above those cells, and each total is the sum of the stored cells beneath it.
- A view's `seen` is accepted for as long as the grid has the last change that it showed. It's refused if that version is gone or was made at another time, as after a restore from a backup.
- An unlocked cell can be edited or locked, and a lock's holder or finance can lift it.
- A total's existing value is accepted and changes nothing. A spread refuses a new target just when there's no room for it, or it would give the free cells over a billion people, and then it changes nothing.
- A spread leaves each free cell less than one person from its exact share. Raising a total never lowers a cell, and cutting one never raises a cell.
- A `no_room` refusal has the number of people who are held. It names just the locks and unseen edits in its way, and always at least one.

Those proofs start after a request has been read, and stop before the reply is written. So it's only tested that a route passes on the names, the number and the `seen` that were sent, that it checks for a view that was lost in a restore, that its earlier checks let a good request through, and that it sends what was worked out. Nothing can check that a client's `seen` is truthful, and one that's sent without its `at` isn't known to be from before a restore.

**Proved of the choice that `REMOVE_ADMIN` makes:** given the named account and the list of planners, it picks that account just when it's an admin's and the list has another admin. Looking those up and carrying out the choice are only tested.

**Checked by the compiler:** no other module may use the library's permissions that can remove or demote an admin.

**Checked at run time:** a cell's type allows only whole numbers from 0 to a billion. A change is rolled back if it lets a manager type over a total or change the axes.

**Only tested:** which cells get the people who are left over; the order of a reply's lists, and that a view has no extra totals; an origin's `kind` and `total`, a total's origin, and the name and time that are recorded; the `unseen_edits` of an accepted total; which names are added or removed; accounts, including that a removed admin's tokens and password stop working for good; that an acknowledged change outlasts a crash; and that a stranger learns nothing about a cell.

The tests compare replies with a plain model of the service, as four planners edit, lock, spread and change the axes. They also try racing callers, crashes and disk faults, and the largest grid on the built server.
