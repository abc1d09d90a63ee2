// The routes that read and change the grid's numbers.
import server/http { Request, SignedIn }
import server/verbs { Verbs }
import ./place { Scope }
import ./state { database }
import ./view { View }

pub fn add_routes(edit router: http.Router<Text>) { router.read("GET /grid", show) }

fn show(_: SignedIn<Text>, request: Request, scope: Scope) -> View {
  database.read(request, state => {
    state.check_names(scope)
    view.of_scope(state, scope)
  })
}
