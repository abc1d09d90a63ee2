// The routes that edit cells. `PUT /cells` edits several in one change, so that people can move
// within a locked total. `PUT /cell` is a list of one, apart from what `Route` says.
import error
import format { Flat }
import json { Json }
import server/http { Request, Response, SignedIn }
import server/saved_state { Tx }
import server/verbs { Verbs }
import ./cell { Cell, CellEdit, Entry, Headcount, Seen }
import ./conflicts { CellChanged, CellsLocked, Conflict, TotalLocked }
import ./place { Place, Scope }
import ./queries { NoQuery }
import ./rules
import ./state { State }
import ./view { CellView }

const max_edits = 500

pub fn add_routes(edit router: http.Router<Text>) {
  // allow(mass-assignment): a Place is only a key to look up.
  router.write("PUT /cell", edit_cell)

  // A full list of the longest names takes about half of this, if every character is escaped.
  router.with(http.Options { max_body: 2 << 20 }, group => {
    // allow(mass-assignment): the same.
    group.write("PUT /cells", edit_cells)
  })
}

// The routes differ in just two ways: how they word the refusal of a locked cell, in
// `check_unlocked`, and how they record a change, in `record`.
type Route = cell | cells

// `was` is the number that the sender saw in the cell.
data SentCell { place: Flat<Place>, people: Headcount, was: Headcount? = none }

// A client that sends a null by mistake mustn't overwrite a number that it hasn't seen.
SentCell is Json { null_is_none = false }

fn SentCell.as_edit(self) -> CellEdit { CellEdit { place: @place.value, people: @people } }

type SentCells = List<SentCell> where 1 <= it.size <= max_edits
data SentList is Json { cells: SentCells }

fn edit_cell(caller: SignedIn<Text>, request: Request, _: NoQuery, typed: SentCell) -> Response {
  answer(caller, request, :cell, [typed])
}

fn edit_cells(caller: SignedIn<Text>, request: Request, _: NoQuery, sent: SentList) -> Response {
  answer(caller, request, :cells, sent.cells)
}

fn answer(caller: SignedIn<Text>, request: Request, route: Route, sent: [SentCell]) -> Response {
  proved require route is :cells or sent.size == 1

  shown = Scope.around(sent.map(typed => typed.place.value))
  conflicts.write(request, caller, (state, tx) => {
    type_in(edit state, tx, route, sent)
    http.json_of(200, view.of_scope(state, shown))
  })
}

// Typing the number that a cell already has is an edit too, since it's how a manager confirms one.
fn type_in(edit state: State, tx: Tx, route: Route, sent: [SentCell]) {
  proved require route is :cells or sent.size == 1

  spec wanted = sent.map(typed => typed.as_edit())
  claim succeeds
    == (wanted.all_distinct(typed => typed.place)
      and (every typed in sent { not typed.is_stale(old state) })
      and (every typed in wanted { (old state).is_unlocked(typed.place) })
      and keep_totals(old state, wanted))
  claim if fails { identical(state, old state) }
  claim if succeeds {
    state.version == (old state).version + 1 and every typed in wanted { is_saved(state, typed) }
  }

  claim rules.keeps_locked_totals(old state, state)

  // No view from before the edits passes for having shown one of them.
  claim if succeeds {
    every typed in wanted {
      state.cells.row(typed.place) is some(saved) and every seen: Seen {
        if seen.version <= (old state).version {
          Entry { place: typed.place, cell: saved }.is_edited_beyond(seen)
        }
      }
    }
  }

  edits = sent.map(typed => typed.as_edit())
  places = edits.map(typed => typed.place)
  error.check(Set.of(places).size == places.size, "a cell is listed twice", code: "repeated_cell")
  check_unchanged(state, sent)
  check_unlocked(state, route, places)
  check_locked_totals(state, edits)

  record(edit state, tx, route, edits)
  save(edit state, edits)
}

// Fails unless each cell is in the grid, and has the number that its sender saw.
fn check_unchanged(state: State, sent: [SentCell]) {
  claim succeeds == every typed in sent {
    state.cells.row(typed.place.value) is not none and not typed.is_stale(state)
  }

  claim if fails Conflict.cell_changed(refusal) {
    (every cell in refusal.cells { cell.is_stored_in(state) }) and every place: Place {
      view.lists(refusal.cells, place)
        == any typed in sent { typed.place.value == place and typed.is_stale(state) }
    }
  }

  var changed = List<CellView>()
  for typed in sent {
    entry = Entry { place: typed.place.value, cell: state.cell(typed.place.value) }
    if typed.was is some(was) and was != entry.cell.people {
      changed.push(view.of_cell(state, entry))
    }
  }

  if not changed.is_empty() {
    fail Conflict.cell_changed(CellChanged { cells: changed.sorted_by(cell => cell.place.value) })
  }
}

fn check_unlocked(state: State, route: Route, places: [Place]) {
  claim succeeds == every place in places { state.is_unlocked(place) }

  entries = places.map(place => Entry { place, cell: state.cell(place) })
  locks = view.of_locked(state, entries).sorted_by(cell => cell.place.value)
  if locks.is_empty() { return }
  match route {
    :cell => fail conflicts.cell_is_locked()
    :cells => fail Conflict.locked(CellsLocked { locks })
  }
}

// Fails if these edits, taken together, would change a locked total.
fn check_locked_totals(state: State, edits: [CellEdit]) {
  proved require every typed in edits { state.cells.row(typed.place) is not none }
  claim succeeds == keep_totals(state, edits)
  claim if fails Conflict.total_locked(refusal) {
    every total: Scope {
      if total.is_total() {
        view.has_total(refusal.locked_totals, total)
          == (state.has_locked(total) and effect_on(total, state, edits) != 0)
      }
    }
  }

  gains = edits.map(typed => (typed.place, Int(typed.people) - state.cell(typed.place).people))
  prove every total: Scope { exact_gain(total, gains) == effect_on(total, state, edits) }
  moved = state.locked_scopes().filter(total => gain_beneath(total, gains) != 0)
  if moved.is_empty() { return }

  edited = Scope.around(edits.map(typed => typed.place))
  prove every total in moved {
    any typed in edits { total.has(typed.place) and edited.has(typed.place) }
  }

  locked_totals = view.of_totals(state, edited, Set.of(moved))
  fail Conflict.total_locked(TotalLocked { locked_totals })
}

fn gain_beneath(total: Scope, gains: [(Place, Int)]) -> Int {
  claim result == exact_gain(total, gains)

  gains.sum(((place, gain)) => if total.covers(place) { gain } else { 0 })
}

// One edit fits in its change, which saves the memory of a list.
fn record(edit state: State, tx: Tx, route: Route, edits: [CellEdit]) {
  match route {
    :cell => _ = state.record(tx, :edit_cell(edits[0].place, edits[0].people))
    :cells => {
      version = state.record(tx, :edit_cells)
      state.cell_lists.insert(version, edits)
    }
  }
}

fn save(edit state: State, edits: [CellEdit]) {
  proved require edits.all_distinct(typed => typed.place)
  claim every typed in edits { is_saved(state, typed) }
  claim every place: Place {
    state.cells.row(place) == (old state).cells.row(place)
      or any typed in edits { typed.place == place }
  }

  claim every total: Scope {
    state.people_in(total) == (old state).people_in(total) + effect_on(total, old state, edits)
  }

  version = state.version
  for done, typed in edits {
    invariant every i, other in edits {
      if i < done {
        is_saved(state, other)
      } else {
        state.cells.row(other.place) == (old state).cells.row(other.place)
      }
    }

    invariant every total: Scope {
      state.people_in(total)
        == (old state).people_in(total) + effect_on(total, old state, edits[..done])
    }

    state.cells.put(typed.place, Cell { people: typed.people, set_in: version, edited_in: version })
  }
}

// Whether it would replace a number other than the one that its sender saw.
spec fn SentCell.is_stale(self, state: State) -> Bool {
  @was is some(was) and state.people_at(@place.value) != was
}

// Whether it's saved as a manual edit of the latest version.
spec fn is_saved(state: State, typed: CellEdit) -> Bool {
  state.cells.row(typed.place)
    == Cell { people: typed.people, set_in: state.version, edited_in: state.version }
}

spec fn exact_gain(total: Scope, gains: [(Place, Int)]) -> Int {
  gains.sum(((place, gain)) => if total.has(place) { gain } else { 0 })
}

spec fn keep_totals(state: State, edits: [CellEdit]) -> Bool {
  every total: Scope {
    if state.has_locked(total) { effect_on(total, state, edits) == 0 }
  }
}

// How many people these edits would add to a total.
spec fn effect_on(total: Scope, state: State, edits: [CellEdit]) -> Int {
  edits.sum(typed => if total.has(typed.place) {
    typed.people - state.people_at(typed.place)
  } else {
    0
  })
}
