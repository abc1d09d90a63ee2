// The routes that read the grid, and edit and lock its cells.
import error
import format { Flat }
import json { Json }
import server/http { Request, Response, SignedIn }
import server/saved_state { Tx }
import server/verbs { Verbs }
import ./access
import ./cell { CellEdit, Change, Entry, Headcount, Seen }
import ./place { Place, Scope }
import ./queries { NoQuery }
import ./rules
import ./state { database, State }
import ./total_locks { TotalLocked }
import ./view { CellView, View }

pub fn add_routes(edit router: http.Router<Text>) {
  router.read("GET /grid", show)

  // allow(mass-assignment): a Place is only a key to look up.
  router.write("PUT /cell", edit_cell)

  // allow(mass-assignment): the same.
  router.write("PUT /lock", set_lock)
}

fn show(_: SignedIn<Text>, request: Request, named: http.Later<Scope>) -> View {
  scope = queries.read_scope(request, named)
  database.read(request, state => {
    state.check_names(scope)
    view.of_scope(state, scope)
  })
}

// `was` is the number that the sender saw in the cell.
pub data SentCell { place: Flat<Place>, people: Headcount, was: Headcount? = none }

// A client that sends a null by mistake mustn't overwrite a number that it hasn't seen.
pub SentCell is Json { null_is_none = false }

pub fn SentCell.as_edit(self) -> CellEdit { CellEdit { place: @place.value, people: @people } }

pub data CellChanged is Json {
  error: Text = "cell_changed",
  message: Text = "some cells no longer have the number that was seen",
  cells: List<CellView>,
}

// Fails unless each cell is in the grid, and has the number that its sender saw.
pub fn check_unchanged(state: State, sent: [SentCell]) {
  claim succeeds == every typed in sent {
    state.cells.row(typed.place.value) is not none and not typed.is_stale(state)
  }

  claim if fails CellChanged(refusal) {
    (every cell in refusal.cells { cell.is_stored_in(state) }) and every place: Place {
      view.lists(refusal.cells, place)
        == any typed in sent { typed.place.value == place and typed.is_stale(state) }
    }
  }

  var changed = List<CellView>()
  for typed in sent {
    entry = Entry { place: typed.place.value, cell: state.cell(typed.place.value) }
    if typed.was is some(was) and was != entry.cell.people {
      changed.push(view.of_cell(state, entry))
    }
  }

  if not changed.is_empty() {
    fail CellChanged { cells: changed.sorted_by(cell => cell.place.value) }
  }
}

fn edit_cell(caller: SignedIn<Text>, request: Request, _: NoQuery, typed: SentCell) -> Response {
  database.write(request, caller, (state, tx) => {
    type_in(edit state, tx, typed) catch failure {
      match failure {
        CellChanged(refusal) => return http.json(409, json.encode(refusal))
        TotalLocked(refusal) => return http.json(409, json.encode(refusal))
        error.Error(other) => fail other
      }
    }

    http.json_of(200, view.of_scope(state, typed.place.value.scope()))
  })
}

// Typing the number that a cell already has is an edit too, since it's how a manager confirms one.
fn type_in(edit state: State, tx: Tx, typed: SentCell) {
  spec at = typed.place.value
  claim succeeds
    == (is_unlocked(old state, at)
      and not typed.is_stale(old state)
      and not moves_locked_total(old state, at, typed.people))
  claim if fails { identical(state, old state) }
  claim rules.keeps_locked_totals(old state, state)

  // No view from before the edit passes for having shown it.
  claim if succeeds {
    state.cells.row(at) is some(saved) and saved.people == typed.people and every seen: Seen {
      if seen.version <= (old state).version {
        Entry { place: at, cell: saved }.is_edited_beyond(seen)
      }
    }
  }

  check_unchanged(state, [typed])
  CellEdit { place, people } = typed.as_edit()
  var cell = state.cell(place)
  if cell.locked_in is not none { fail locked() }
  total_locks.check_edits(state, [CellEdit { place, people }])
  version = state.record(tx, :edit_cell(place, people))
  cell.people = people
  cell.set_in = version
  cell.edited_in = version
  state.cells.put(place, cell)
}

fn locked() -> error.Error { error.conflict("the cell is locked", code: "locked") }

data LockEdit is Json { place: Flat<Place>, locked: Bool }

fn set_lock(caller: SignedIn<Text>, request: Request, _: NoQuery, wanted: LockEdit) -> Response {
  place = wanted.place.value
  database.write(request, caller, (state, tx) => {
    if wanted.locked { lock(edit state, tx, place) } else { unlock(edit state, tx, place) }
    http.json_of(200, view.of_scope(state, place.scope()))
  })
}

fn lock(edit state: State, tx: Tx, place: Place) {
  claim if is_unlocked(old state, place) { succeeds }
  claim if succeeds { lock_on(state, place)?.planner_id == tx.user_id }

  var cell = state.cell(place)
  if cell.locked_in is some(version) {
    // A success would let the caller rely on a lock that someone else can lift.
    if not access.holds_lock(tx, state.change(version)) { fail locked() }
    return
  }

  cell.locked_in = state.record(tx, :lock(place))
  state.cells.put(place, cell)
}

fn unlock(edit state: State, tx: Tx, place: Place) {
  claim if lock_on(old state, place) is some(held) { succeeds == access.may_unlock(tx, held) }
  claim if succeeds { is_unlocked(state, place) }

  var cell = state.cell(place)
  version = cell.locked_in else return
  if not access.may_unlock(tx, state.change(version)) {
    fail error.forbidden("only finance can lift another planner's lock", code: "not_your_lock")
  }

  _ = state.record(tx, :unlock(place))
  cell.locked_in = none
  state.cells.put(place, cell)
}

// Whether it would replace a number other than the one that its sender saw.
pub spec fn SentCell.is_stale(self, state: State) -> Bool {
  @was is some(was) and state.people_at(@place.value) != was
}

pub spec fn is_unlocked(state: State, place: Place) -> Bool {
  state.cells.row(place) is some(cell) and cell.locked_in is none
}

spec fn moves_locked_total(state: State, place: Place, people: Headcount) -> Bool {
  people != state.people_at(place)
    and any total: Scope { state.has_locked(total) and total.has(place) }
}

// The change that locked a cell.
spec fn lock_on(state: State, place: Place) -> Change? {
  state.changes.row(try state.cells.row(place)?.locked_in)
}
