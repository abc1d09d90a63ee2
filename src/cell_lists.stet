// The route that edits several cells in one change, so that people can move within a locked total.
import error
import json { Json }
import server/http { Request, Response, SignedIn }
import server/saved_state { Tx }
import server/verbs { Verbs }
import ./cell { Cell, CellEdit, Entry }
import ./grid { CellChanged, SentCell }
import ./obstacles
import ./place { Place, Scope }
import ./queries { NoQuery }
import ./rules
import ./state { database, State }
import ./total_locks { TotalLocked }
import ./view { CellView }

const max_edits = 500

pub fn add_routes(edit router: http.Router<Text>) {
  // A full list of the longest names takes about half of this, if every character is escaped.
  router.with(http.Options { max_body: 2 << 20 }, group => {
    // allow(mass-assignment): a Place is only a key to look up.
    group.write("PUT /cells", edit_cells)
  })
}

type SentCells = List<SentCell> where 1 <= it.size <= max_edits
data Sent is Json { cells: SentCells }

data CellsLocked is Json {
  error: Text = "locked",
  message: Text = "some of the cells are locked",
  locks: List<CellView>,
}

fn edit_cells(caller: SignedIn<Text>, request: Request, _: NoQuery, sent: Sent) -> Response {
  shown = Scope.around(sent.cells.map(typed => typed.place.value))
  database.write(request, caller, (state, tx) => {
    type_in(edit state, tx, sent.cells) catch failure {
      match failure {
        CellChanged(refusal) => return http.json(409, json.encode(refusal))
        CellsLocked(refusal) => return http.json(409, json.encode(refusal))
        TotalLocked(refusal) => return http.json(409, json.encode(refusal))
        error.Error(other) => fail other
      }
    }

    http.json_of(200, view.of_scope(state, shown))
  })
}

fn type_in(edit state: State, tx: Tx, sent: [SentCell]) {
  spec wanted = sent.map(typed => typed.as_edit())
  claim succeeds
    == (wanted.all_distinct(typed => typed.place)
      and (every typed in sent { not typed.is_stale(old state) })
      and (every typed in wanted { grid.is_unlocked(old state, typed.place) })
      and total_locks.keep_totals(old state, wanted))
  claim if fails { identical(state, old state) }
  claim if succeeds {
    state.version == (old state).version + 1 and every typed in wanted { is_saved(state, typed) }
  }

  claim rules.keeps_locked_totals(old state, state)

  edits = sent.map(typed => typed.as_edit())
  places = edits.map(typed => typed.place)
  error.check(Set.of(places).size == places.size, "a cell is listed twice", code: "repeated_cell")
  grid.check_unchanged(state, sent)

  entries = places.map(place => Entry { place, cell: state.cell(place) })
  locks = obstacles.locks(state, entries).sorted_by(cell => cell.place.value)
  if not locks.is_empty() { fail CellsLocked { locks } }
  total_locks.check_edits(state, edits)

  version = state.record(tx, :edit_cells)
  state.cell_lists.insert(version, edits)
  save(edit state, edits)
}

fn save(edit state: State, edits: [CellEdit]) {
  proved require edits.all_distinct(typed => typed.place)
  claim every typed in edits { is_saved(state, typed) }
  claim every place: Place {
    state.cells.row(place) == (old state).cells.row(place)
      or any typed in edits { typed.place == place }
  }

  claim every total: Scope {
    state.people_in(total)
      == (old state).people_in(total) + total_locks.effect_on(total, old state, edits)
  }

  version = state.version
  for done, typed in edits {
    invariant every i, other in edits {
      if i < done {
        is_saved(state, other)
      } else {
        state.cells.row(other.place) == (old state).cells.row(other.place)
      }
    }

    invariant every total: Scope {
      state.people_in(total)
        == (old state).people_in(total) + total_locks.effect_on(total, old state, edits[..done])
    }

    state.cells.put(typed.place, Cell { people: typed.people, set_in: version, edited_in: version })
  }
}

// Whether it's saved as a manual edit of the latest version.
spec fn is_saved(state: State, typed: CellEdit) -> Bool {
  state.cells.row(typed.place)
    == Cell { people: typed.people, set_in: state.version, edited_in: state.version }
}
