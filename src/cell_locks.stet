// The route by which a planner locks or unlocks a cell.
import error
import format { Flat }
import json { Json }
import server/http { Request, Response, SignedIn }
import server/saved_state { Tx }
import server/verbs { Verbs }
import ./access
import ./cell { Change }
import ./conflicts
import ./place { Place }
import ./queries { NoQuery }
import ./state { database, State }
import ./view

pub fn add_routes(edit router: http.Router<Text>) {
  // allow(mass-assignment): a Place is only a key to look up.
  router.write("PUT /lock", set_lock)
}

data LockEdit is Json { place: Flat<Place>, locked: Bool }

fn set_lock(caller: SignedIn<Text>, request: Request, _: NoQuery, wanted: LockEdit) -> Response {
  place = wanted.place.value
  database.write(request, caller, (state, tx) => {
    if wanted.locked { lock(edit state, tx, place) } else { unlock(edit state, tx, place) }
    http.json_of(200, view.of_scope(state, place.scope()))
  })
}

fn lock(edit state: State, tx: Tx, place: Place) {
  claim if (old state).is_unlocked(place) { succeeds }
  claim if succeeds { lock_on(state, place)?.planner_id == tx.user_id }

  var cell = state.cell(place)
  if cell.locked_in is some(version) {
    // A success would let the caller rely on a lock that someone else can lift.
    if not access.holds_lock(tx, state.change(version)) { fail conflicts.cell_is_locked() }
    return
  }

  cell.locked_in = state.record(tx, :lock(place))
  state.cells.put(place, cell)
}

fn unlock(edit state: State, tx: Tx, place: Place) {
  claim if lock_on(old state, place) is some(held) { succeeds == access.may_unlock(tx, held) }
  claim if succeeds { state.is_unlocked(place) }

  var cell = state.cell(place)
  version = cell.locked_in else return
  if not access.may_unlock(tx, state.change(version)) {
    fail error.forbidden("only finance can lift another planner's lock", code: "not_your_lock")
  }

  _ = state.record(tx, :unlock(place))
  cell.locked_in = none
  state.cells.put(place, cell)
}

// The change that locked a cell.
spec fn lock_on(state: State, place: Place) -> Change? {
  state.changes.row(try state.cells.row(place)?.locked_in)
}
