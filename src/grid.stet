// The route that shows the grid, or a part of it.
import server/http { Request, SignedIn }
import server/verbs { Verbs }
import ./place { Scope }
import ./queries
import ./state { database }
import ./view { View }

pub fn add_routes(edit router: http.Router<Text>) { router.read("GET /grid", show) }

fn show(_: SignedIn<Text>, request: Request, named: http.Later<Scope>) -> View {
  scope = queries.read_scope(request, named)
  database.read(request, state => {
    state.check_names(scope)
    view.of_scope(state, scope)
  })
}
