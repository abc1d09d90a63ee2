// The routes that read and change the grid's numbers.
import format { Flat }
import json { Json }
import server/http { Request, Response, SignedIn }
import server/verbs { Verbs }
import ./cell { Headcount }
import ./place { Place, Scope }
import ./state { database }
import ./view { View }

pub fn add_routes(edit router: http.Router<Text>) {
  router.read("GET /grid", show)

  // allow(mass-assignment): a Place is only a key to look up.
  router.write("PUT /cell", edit_cell)
}

fn show(_: SignedIn<Text>, request: Request, scope: Scope) -> View {
  database.read(request, state => {
    state.check_names(scope)
    view.of_scope(state, scope)
  })
}

data CellEdit is Json { place: Flat<Place>, people: Headcount }

// Typing the number that a cell already has is an edit too, since it's how a manager confirms one.
fn edit_cell(caller: SignedIn<Text>, request: Request, typed: CellEdit) -> Response {
  place = typed.place.value
  database.write(request, caller, (state, tx) => {
    var cell = state.cell(place)
    version = state.record(tx, :edit_cell(place, typed.people))
    cell.people = typed.people
    cell.set_in = version
    cell.edited_in = version
    state.cells.put(place, cell)
    http.json_of(200, view.of_scope(state, place.scope()))
  })
}
