# Headcount grid

This is an HTTP service in which a company plans its headcount in one grid, by department, location and quarter. Managers edit and lock single cells. Finance types over a total, and the service spreads the difference in whole people over the cells beneath it, around those that are locked or were edited without the sender seeing it. Finance can also lock an agreed total, and planners then move people within it.

## Trying it

Build it, and start it with a first account, which is an admin's:

    stet build
    ADMIN_NAME=root ADMIN_PASSWORD='a long password' tmp/main

It listens on `HOST` and `PORT` (127.0.0.1:8080), and keeps its data in the folder `DATA` (data/). For real use, run `stet release`, which proves and tests the program and then writes out/main.

Run this in another shell, with bash, curl and jq. Each reply is JSON, and the comments give the numbers in its cells.

    TOKEN=$(curl -s 127.0.0.1:8080/login --json '{"name":"root","password":"a long password"}' | jq -r .token)
    api() { curl -s -X "$1" "127.0.0.1:8080$2" -H "Authorization: Bearer $TOKEN" ${3:+--json "$3"}; echo; }
    look() { SEEN=$(api GET /grid | jq -c .seen); }
    total() { api PUT /total '{"department":"'$1'","quarter":"2027-Q1","people":'$2',"seen":'"$SEEN"'}'; }

    api POST /axes '{"departments":["Eng"],"locations":["Lima","Oslo","Pune","Rome"],"quarters":["2027-Q1"]}'
    look
    total Eng 40                          # 10 10 10 10
    look
    api PUT /lock '{"department":"Eng","location":"Lima","quarter":"2027-Q1","locked":true}'
    api PUT /cell '{"department":"Eng","location":"Oslo","quarter":"2027-Q1","people":14}'
    total Eng 51                          # 10 14 14 13
    total Eng 20                          # 409 no_room

Lima is locked, and Oslo was edited after the last `look`, so only Pune and Rome share the raise to 51. Lima and Oslo hold 24 people, so 20 is refused, and the reply names them both. The later examples go on from this one.

## Typing a total

A total is named by up to two of `department`, `location` and `quarter`, and adds up the axes that it leaves out. It's spread like this:

1. A cell is *held* at its number if it's locked, or has an edit that the sender hadn't seen. That's one made after the sender's view or outside it, and the reply lists it in `unseen_edits`.
2. The free cells share what's left in proportion to their numbers. So a cell that's zero gets nobody, unless they all are, and then they share equally.
3. Shares are rounded down, and whoever is left over goes to the largest fractions, or to the earlier cell in a tie.

If the held cells have more people than the target, or no cell is free, the reply is 409 `no_room`. It has the number of people `held`, and the `locks`, `unseen_edits` and `locked_totals` in the way. Its `message` names those of the three lists that aren't empty, and says whether they hold too many people or leave no cell free.

- **Send back the whole `seen` of the view that the planner was looking at.** One whose `at` is missing or null gets 400 `incomplete_seen`, except at version 0, which has no `at` and has seen no edit. A version that the grid hasn't reached, or lost when a backup was restored, gets 409 `unknown_version`. A `seen` that has its `at` but has lost its names passes for a view of the whole grid, so that total can overwrite edits that its sender wasn't shown.
- **Type the final total at once.** Rounding doesn't carry over from one spread to the next, so many small raises favor the largest cell. Raising 60 and 40 to 200 gives 120 and 80 in one step, but 160 and 40 if it's done one person at a time.
- **Lock a total to keep it.** A typed total doesn't count as an edit, so a later one spreads over its numbers, seen or not, and nobody is told.
- **There's no undo,** and no route shows earlier numbers. After a mistyped 0, typing the old total again shares it out equally.

## Editing and locking cells

`PUT /cell` edits one cell. `PUT /cells` edits up to 500, and saves all of them as one version or none of them.

**With each edit, send the number that the planner saw there as `was`.** If a cell now has another number, whatever changed it, nothing is saved. The reply is 409 `cell_changed`, and its `cells` has just those cells. An edit with no `was` replaces whatever is there.

Nobody can type in a locked cell (409 `locked`), and only the lock's holder, finance or an admin can unlock it. A lock holds the number that the cell has when the request arrives, which may not be the one that its sender saw, so check the reply.

## Locking a total

Finance locks a total at its agreed number, which it keeps until finance or an admin unlocks it. Locked totals may overlap, and they cover cells that are added later. Locking gets 409 `total_changed`, with the present `people`, if the total isn't at that number, and 409 `locked` if someone else has locked it.

An edit that would change locked totals gets 409 `total_locked`, and they're listed in `locked_totals`. Only the combined effect of a list counts, so `PUT /cells` can move people within a total. The last move here comes from a screen that still shows 14 and 13, so it's refused, and doesn't undo the one before it.

    cell() { echo '{"department":"Eng","location":"'$1'","quarter":"2027-Q1","people":'$2',"was":'$3'}'; }

    api PUT /total/lock '{"department":"Eng","quarter":"2027-Q1","locked":true,"people":51}'
    api PUT /cell "$(cell Oslo 11 14)"                                      # 409 total_locked
    api PUT /cells "{\"cells\":[$(cell Oslo 11 14),$(cell Rome 16 13)]}"    # 10 11 14 16
    api PUT /cells "{\"cells\":[$(cell Oslo 13 14),$(cell Rome 14 13)]}"    # 409 cell_changed

A typed total is balanced within the locked totals *above* it, which have fewer names, all of them the typed total's. The other cells that are beneath all of those totals are the *rest*. What the typed total gains, the rest loses by a second spread, or the reverse. So to raise one department while the company's number stands, lock the total above it:

    api POST /axes '{"departments":["Ops"]}'
    look
    total Ops 40                          # 10 10 10 10
    api PUT /total/lock '{"quarter":"2027-Q1","locked":true,"people":91}'
    total Ops 44                          # 409 no_room
    api PUT /total/lock '{"department":"Eng","quarter":"2027-Q1","locked":false}'
    total Ops 44                          # 10 10 13 14 11 11 11 11

- **Any other locked total holds all of its cells,** in both spreads, even if it's the typed one or only crosses it. That's why Eng had to be unlocked. Once every quarter's total is locked, a department's total over all quarters has no room.
- **Send the `seen` of a view that has the rest,** or each of its edited cells is held. The reply's view and `unseen_edits` cover the rest too.
- **If only the rest lacks room, or it's empty,** `no_room` describes the rest. Its `locked_totals` also has those above, and its `message` just says that the rest can't make up the difference.

## Adding, copying and removing names

A new department, location or quarter has blank cells. Names are compared exactly, so Eng, eng, and Eng with an invisible character after it are three departments. They're ordered by their bytes, so write quarters as in 2027-Q1. A name can't be renamed. It can be removed only while its cells are zero and unlocked, and if every locked total would still have a cell (409 `name_in_use`).

New quarters can start from one that the grid already has:

    api POST /axes '{"quarters":["2027-Q2"],"copy_from":"2027-Q1"}'
    api GET '/grid?quarter=2027-Q2'       # 10 10 13 14 11 11 11 11

- **Only the numbers are copied, and only once.** A copy has no lock and isn't an edit, so a later total spreads over it. Changing or removing the source doesn't change it.
- **Only new quarters are filled.** A listed quarter that the grid already has is left alone. A department or a location that the same request adds is blank in every quarter.
- **A copy that would add people to a locked total,** such as the grand total, gets 409 `total_locked`, with the `locked_totals` that would change. Unlock them, copy, and lock them at their new numbers. Planners can change them in the meantime.

## Routes

Finance may also do all that a manager may, and an admin may do everything.

| Who | Route | JSON body, or for a GET its query |
|-|-|-|
| Anyone | `POST /join` | `code` from an invitation, and a new `password` |
| | `POST /login` | `name`, `password`. The reply has a bearer `token` |
| | `GET /healthz` | |
| Manager | `GET /grid` | any of `department`, `location` and `quarter`, to see a part |
| | `GET /axes` | |
| | `PUT /cell` | `department`, `location`, `quarter`, `people`, and optionally `was` |
| | `PUT /cells` | `cells`, a list of 1 to 500 bodies of `PUT /cell` |
| | `PUT /lock` | `department`, `location`, `quarter`, `locked` |
| | `PUT /password` | `old_password`, `new_password` |
| | `POST /logout` | |
| Finance | `PUT /total` | up to two of `department`, `location` and `quarter`, with `people` and `seen` |
| | `PUT /total/lock` | up to two of those names, with `locked` and, when locking, the agreed `people` |
| | `POST /axes` | lists of `departments`, `locations` and `quarters` to add, and optionally `copy_from` |
| | `POST /axes/remove` | `axis`, such as `"quarter"`, and `name` |
| Admin | `POST /planners` | `name`. It invites a manager, and the reply has their `code` |
| | `PUT /planners/:id/role` | `role`, which is `"manager"` or `"finance"` |
| | `GET /planners`, `DELETE /planners/:id` | |

`/grid`, `/cell`, `/lock`, `/total` and `/total/lock` reply with a *view* of the part that they name, and `/cells` with the part whose names all of its cells share:

- `cells` has each cell's names, `people` and `origin`, and its `lock` and `last_edit` if it has them.
- `totals` has every total that one of those cells counts toward, from the grand total down, each with a `lock` if it's locked.
- An `origin` has the `version`, `by` and `at` of a change, and a `kind`. A cell's is `blank`, `manual`, `copied`, with the quarter that it came `from`, or `spread`, with the typed `total` that it came from. A total's is `typed` until a cell beneath it is set or added, and is otherwise `sum`, with the latest change beneath it.
- `seen` has the grid's `version`, the time `at` which that was made, and the part that the view shows.

A refusal has an `error` code and a `message`. Look at its status too, since `unknown_name` is both the 404 for a name that isn't in the grid and the 400 for a misspelled field. A query that one of the grid's routes has no use for gets 400 `unexpected_query`.

To retry a write safely, give it an `idempotency-key` header. If it was accepted, a repeat within a day gets the first reply again. A write that was refused runs again.

## Looking after it

### Limits and memory

The grid has at most 50,000 cells, and 2,000 names on an axis (409 `grid_too_large`). A cell has at most a billion people, and each spread shares out at most a billion (400 `too_many_people`). With 1,000 totals locked on the largest grid, a spread was measured at up to 1.3 times as long as with none. A total beneath a locked one takes about as long as typing that one would.

The service's memory limit is `STET_MEMORY`, or else the container's or the machine's. Three things fill it:

- **The grid.** The largest one with the longest names worked at 512M. At 256M, typing its grand total got 500 `unsure`, and saved nothing.
- **The record of changes,** which is kept for good, with no limit on how many a planner makes. An edit of a cell, alone or in a list, costs from about 100 bytes with short names to 400 with the longest.
- **Replies that are kept for an `idempotency-key`.** At 128M, on 2,400 cells, 100 grand totals and about 17,000 cell edits with keys were enough for 507.

The log warns when half of the memory is in use. At three quarters, everyone's edits get 507 with `"error":"memory"`. Logins may soon fail too, and a large view may get 503 or 507. Nothing that was saved is lost. Start the service again on the same `DATA` with at least twice the limit, as in `STET_MEMORY=256M` if it was 128M, on a machine that has that much. A restart with the same limit frees very little. If a runaway script filled the memory, stop it, or remove its planner.

Data from earlier releases opens as it is. A release from before locked totals, `PUT /cells` or `copy_from` can't open it again once that has been used.

### Replacing an admin

No request can remove or demote an admin, and a new `ADMIN_PASSWORD` doesn't change an existing admin's password. If one leaves, or their password is stolen, restart with a successor and the leaver's name:

    ADMIN_NAME=eve ADMIN_PASSWORD='another long password' REMOVE_ADMIN=root tmp/main

Root's tokens and password stop working before any request is served, and the grid doesn't change. The removal lasts without the setting, even if `ADMIN_NAME` names root again.

- **The successor needs a new name,** which no planner has and no admin has had, even if they're the same person. A start whose `ADMIN_NAME` is a planner's adds nobody and uses that name up, even if the planner is removed later. If the leaver is still the only admin, nobody is removed, and the service exits with code 2 and says to add another admin first.
- **Afterward, look through `GET /planners`.** Other accounts don't change, so any that the leaver or a thief made still work, and so do the invitation codes that they saw. Remove the planners that you can't vouch for, and invite again those who haven't joined, which replaces their codes.
- **It's safe to leave the settings in place.** If no admin has that name, the service logs a warning and starts. A backup from before the removal still has the leaver, so start with these settings when you restore one.

## What's proved, and what's only tested

**These are proved of every route,** including any that's added later:

- A locked cell or total keeps its number until it's unlocked. Only its holder, finance or an admin can lift a cell's lock.
- A cell's number changes only by an edit of it, or by a typed total that has it beneath or in its rest. Each such change is recorded with its maker's account, and the record is never altered.
- A typed total that's saved is met exactly, and changes no cell with an edit that's after or outside its `seen`. A total's existing value moves nobody.
- There's a cell for each combination of names. A copy has its source's numbers, and changes no cell that was already there.
- Only `/join`, `/login` and `/healthz` can be called without signing in.

**These are proved of the functions that today's routes call:**

- A view has each cell of its part and every total above them, and each total is the sum of its cells.
- A spread leaves each free cell less than one person from its exact share. It's refused only for lack of room, or for sharing out over a billion people, and then nothing changes. A `no_room` lists just what's in the way.
- Edits of cells are accepted just when the cells exist, are unlocked, aren't repeated and match any `was`, and no locked total would change. They're saved whole or not at all.

The proofs trust the store and the server library, and assume that the grid on disk has all of its cells. They don't rule out a panic, which fails one request and saves nothing. `stet prove --list-claims` lists these claims and the finer ones.

**These are checked as it runs:** a cell is a whole number from 0 to a billion, and a change is rolled back if it lets a manager type, lock or unlock a total, or change the axes.

**These are only tested:**

- Requests are read and replies are written correctly, a bad `seen` is caught, and refusals have the right order and words. Nothing can check that a client's `seen` is truthful.
- The right cells get the people who are left over, each origin has the right kind, and an accepted total lists its `unseen_edits`.
- Just the right names are added and removed, within the grid's limits.
- Invitations, passwords and roles work, and a removed admin stays out.
- A change that was acknowledged outlasts a crash.

The tests compare the service's replies with those of a plain model, and try racing callers, crashes, disk faults and the largest grid. [NOTES.md](NOTES.md) has the rules that must always hold, and the finer points that this page leaves out.
