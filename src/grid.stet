// The routes that read the grid, and edit and lock its cells.
import error
import format { Flat }
import json { Json }
import server/http { Request, Response, SignedIn }
import server/saved_state { Tx }
import server/verbs { Verbs }
import ./access
import ./cell { CellEdit, Change, Entry, Headcount, Seen }
import ./place { Place, Scope }
import ./rules
import ./state { database, State }
import ./total_locks { TotalLocked }
import ./view { View }

pub fn add_routes(edit router: http.Router<Text>) {
  router.read("GET /grid", show)

  // allow(mass-assignment): a Place is only a key to look up.
  router.write("PUT /cell", edit_cell)

  // allow(mass-assignment): the same.
  router.write("PUT /lock", set_lock)
}

fn show(_: SignedIn<Text>, request: Request, scope: Scope) -> View {
  database.read(request, state => {
    state.check_names(scope)
    view.of_scope(state, scope)
  })
}

pub data SentCell is Json { place: Flat<Place>, people: Headcount }

fn edit_cell(caller: SignedIn<Text>, request: Request, typed: SentCell) -> Response {
  place = typed.place.value
  database.write(request, caller, (state, tx) => {
    type_in(edit state, tx, place, typed.people) catch TotalLocked(refusal) {
      return http.json(409, json.encode(refusal))
    }

    http.json_of(200, view.of_scope(state, place.scope()))
  })
}

// Typing the number that a cell already has is an edit too, since it's how a manager confirms one.
fn type_in(edit state: State, tx: Tx, place: Place, people: Headcount) {
  claim succeeds
    == (is_unlocked(old state, place) and not moves_locked_total(old state, place, people))
  claim rules.keeps_locked_totals(old state, state)

  // No view from before the edit passes for having shown it.
  claim if succeeds {
    state.cells.row(place) is some(saved) and saved.people == people and every seen: Seen {
      if seen.version <= (old state).version { Entry { place, cell: saved }.is_edited_beyond(seen) }
    }
  }

  var cell = state.cell(place)
  if cell.locked_in is not none { fail locked() }
  total_locks.check_edits(state, [CellEdit { place, people }])
  version = state.record(tx, :edit_cell(place, people))
  cell.people = people
  cell.set_in = version
  cell.edited_in = version
  state.cells.put(place, cell)
}

fn locked() -> error.Error { error.conflict("the cell is locked", code: "locked") }

data LockEdit is Json { place: Flat<Place>, locked: Bool }

fn set_lock(caller: SignedIn<Text>, request: Request, wanted: LockEdit) -> Response {
  place = wanted.place.value
  database.write(request, caller, (state, tx) => {
    if wanted.locked { lock(edit state, tx, place) } else { unlock(edit state, tx, place) }
    http.json_of(200, view.of_scope(state, place.scope()))
  })
}

fn lock(edit state: State, tx: Tx, place: Place) {
  claim if is_unlocked(old state, place) { succeeds }
  claim if succeeds { lock_on(state, place)?.planner_id == tx.user_id }

  var cell = state.cell(place)
  if cell.locked_in is some(version) {
    // A success would let the caller rely on a lock that someone else can lift.
    if not access.holds_lock(tx, state.change(version)) { fail locked() }
    return
  }

  cell.locked_in = state.record(tx, :lock(place))
  state.cells.put(place, cell)
}

fn unlock(edit state: State, tx: Tx, place: Place) {
  claim if lock_on(old state, place) is some(held) { succeeds == access.may_unlock(tx, held) }
  claim if succeeds { is_unlocked(state, place) }

  var cell = state.cell(place)
  version = cell.locked_in else return
  if not access.may_unlock(tx, state.change(version)) {
    fail error.forbidden("only finance can lift another planner's lock", code: "not_your_lock")
  }

  _ = state.record(tx, :unlock(place))
  cell.locked_in = none
  state.cells.put(place, cell)
}

pub spec fn is_unlocked(state: State, place: Place) -> Bool {
  state.cells.row(place) is some(cell) and cell.locked_in is none
}

spec fn moves_locked_total(state: State, place: Place, people: Headcount) -> Bool {
  people != state.people_at(place)
    and any total: Scope { state.has_locked(total) and total.has(place) }
}

// The change that locked a cell.
spec fn lock_on(state: State, place: Place) -> Change? {
  state.changes.row(try state.cells.row(place)?.locked_in)
}
