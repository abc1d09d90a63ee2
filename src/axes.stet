// The routes that shape the grid, by naming its departments, locations and quarters.
import error
import server/http { Request, Response }
import server/verbs { Verbs }
import ./access { Finance }
import ./place { Axes, Axis }
import ./state { database }

const max_names_per_axis = 2_000

pub fn add_routes(edit router: http.Router<Text>) {
  // This leaves room for a full axis of the longest names.
  router.with(http.Options { max_body: 1 << 20 }, group => group.write("POST /axes", add_names))
}

fn add_names(finance: Finance, request: Request, added: Axes) -> Response {
  database.write(request, finance.caller, (state, _) => {
    for axis in Axis.all {
      for name in added.along(axis) { state.names.put((axis.name, name), name) }

      if state.names.count_under(axis.name) > max_names_per_axis {
        fail error.conflict(
          "an axis has at most {max_names_per_axis} names",
          code: "grid_too_large",
        )
      }
    }

    http.json_of(200, state.axes())
  })
}
