// Refusing a query that a route would ignore, since the request wouldn't do what its sender meant.
import error
import url
import server/http { Request }
import ./place { Axis, Scope }

// An input for a route that takes no query. Put it before the body, so that it's judged first.
pub type NoQuery {}

pub NoQuery is http.Input {
  source = :request

  fn read(request: Request, _name: Str) -> NoQuery {
    refuse_if(has_query(request), "this route takes no query")
    NoQuery {}
  }
}

// The two routes for totals call this in place of taking a NoQuery, so unlike the others they
// refuse a bad body first. Their message says where the names go, since GET /grid takes its own in
// the query, and ignoring them here would act on a wider total.
pub fn refuse_after_body(request: Request) {
  refuse_if(has_query(request), "name the total in the body")
}

// The part of the grid that a query names. Fails if the query has anything else.
pub fn read_scope(request: Request, named: http.Later<Scope>) -> Scope {
  (_, query) = request.target().cut('?')
  refuse_if(
    url.parse_query(query else "").any(param => Axis.from_name(param.name) is none),
    "the query takes only department, location and quarter",
  )
  named.read()
}

// A bare "?" counts too.
fn has_query(request: Request) -> Bool { request.target().has('?') }

fn refuse_if(is_unexpected: Bool, take message: error.Sentence) {
  error.check(not is_unexpected, message, code: "unexpected_query")
}
