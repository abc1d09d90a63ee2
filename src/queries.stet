// Refusing a query that a route would ignore, since the request wouldn't do what its sender meant.
import error
import url
import server/http { Request }
import ./place { Axis, Scope }

// An input for a route that takes no query. Put it before the body, so that it's judged first.
pub type NoQuery {}

pub NoQuery is http.Input {
  source = :request

  fn read(request: Request, _name: Str) -> NoQuery {
    error.check(
      not request.target().has('?'),
      "this route takes no query",
      code: "unexpected_query",
    )
    NoQuery {}
  }
}

// The part of the grid that a query names. Fails if the query has anything else.
pub fn read_scope(request: Request, named: http.Later<Scope>) -> Scope {
  (_, query) = request.target().cut('?')
  error.check(
    url.parse_query(query else "").all(param => Axis.from_name(param.name) is not none),
    "the query takes only department, location and quarter",
    code: "unexpected_query",
  )
  named.read()
}
