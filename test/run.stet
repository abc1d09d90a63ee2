// Tries the built server, for what a simulation can't show: real sockets, files and signals, and
// the time and memory that the largest grid takes.
import exec
import json { Json }
import settings
import web

data Login is Json { name: Text, password: Text }
data Session is Json { token: Text }
data Number is Json { people: Int }
data Cell is Json { department: Text, location: Text, quarter: Text, people: Int, was: Int? = none }
data View is Json { seen: json.RawJson, cells: List<Cell>, totals: List<Number> }

const root = Login { name: "root", password: "a long password" }
const eve = Login { name: "eve", password: "another long password" }

// Starts the server, and waits until it says that it's ready.
fn start(admin: Login, leaver: Str = "") -> exec.Child {
  program = settings.program("PROGRAM") else panic("PROGRAM isn't set")
  options = exec.Start {
    output: :pipe,
    error: :inherit,
    env: [
      exec.Variable { name: "ADMIN_NAME", value: admin.name },
      exec.Variable { name: "ADMIN_PASSWORD", value: admin.password },
      exec.Variable { name: "REMOVE_ADMIN", value: leaver },
    ],
    overrides: exec.any_environment(),
  }

  :started(server) = exec.start(program, options) else panic("the server didn't start")
  if Exec.stream(server, :output)?.next() is none { panic("the server didn't start") }
  server
}

fn logged_in(admin: Login) -> web.Client {
  url = settings.url("URL") else panic("URL isn't set")
  var api = web.Client { site: web.site(url) }
  token = api.post_json<Session>("/login", json.encode(admin)).token
  api.auth = web.bearer_from_secret(copy token, url)
  api
}

fn is_shut_out(api: web.Client) -> Bool {
  api.send("/axes", web.Request {}) is :response(reply) and reply.status == 401
}

// Names of the greatest length, and mostly of quotes, which take twice the room in JSON.
fn names(count: Size) -> List<Text> { List.filled_by(count, i => "{i}".pad_start(100, '"')) }

fn send(api: web.Client, method: Str, path: Url, body: Str) -> List<u8> {
  request = web.Request {
    method,
    body: if body.is_empty() { :empty } else { :bytes("application/json", body.bytes) },
    max_body: 200 << 20,
  }

  api.request(path, request).body
}

fn show_grid(api: web.Client) -> View { json.decode<View>(send(api, "GET", "/grid", "")) }

fn type_grand_total(api: web.Client, people: Int, seen: json.RawJson) -> View {
  body = json.object().put("people", people).put("seen", seen).finish()
  view = json.decode<View>(send(api, "PUT", "/total", body))
  check_grand_total(view, people)
  view
}

fn check_grand_total(view: View, people: Int) {
  if view.cells.size != 50_000 { panic("some cells are missing") }
  if view.cells.sum(cell => cell.people) != people { panic("the cells miss the target") }
  if view.totals[0].people != people { panic("the grand total misses the target") }
}

// Locks the grand total, moves people in the longest list of cells, and raises one department at
// the cost of all of the others.
fn work_within_grand_total(api: web.Client, people: Int) {
  lock = json.object().put("locked", true).put("people", people).finish()
  locked = json.decode<View>(send(api, "PUT", "/total/lock", lock))

  cells = locked.cells[1..501]
  swapped = List.filled_by(500, i => Cell { ..cells[i], people: cells[499 - i].people })
  edits = List.filled_by(500, i => Cell { ..swapped[i], was: cells[i].people })
  moved = json.decode<View>(send(api, "PUT", "/cells", json.object().put("cells", edits).finish()))
  if moved.cells[1..501] != swapped { panic("the people didn't move") }

  raise = json.object().put("department", cells[0].department).put("people", people / 2)
  raised = json.decode<View>(send(api, "PUT", "/total", raise.put("seen", moved.seen).finish()))
  if raised.totals[1].people != people / 2 { panic("the department misses the target") }
  check_grand_total(raised, people)
}

// Fills the grid with copies of one quarter, and then removes every quarter.
fn fill_with_copies(api: web.Client) {
  quarters = names(20)
  axes = json.object()
    .put("departments", names(100))
    .put("locations", names(25))
    .put("quarters", quarters[..1])
  _ = send(api, "POST", "/axes", axes.finish())
  total = json.object().put("people", 10_000).put("seen", show_grid(api).seen)
  _ = send(api, "PUT", "/total", total.finish())

  copies = json.object().put("quarters", quarters).put("copy_from", quarters[0])
  _ = send(api, "POST", "/axes", copies.finish())
  view = show_grid(api)
  check_grand_total(view, 200_000)
  if view.cells.any(cell => cell.people != 4) { panic("a copy differs from its source") }

  _ = type_grand_total(api, 0, view.seen)
  for name in quarters {
    removal = json.object().put("axis", "quarter").put("name", name)
    _ = send(api, "POST", "/axes/remove", removal.finish())
  }
}

fn main() {
  var server = start(root)
  api = logged_in(root)
  fill_with_copies(api)

  // This shape has the most cells, and the most totals too.
  axes = json.object()
    .put("departments", names(2_000))
    .put("locations", names(25))
    .put("quarters", names(1))
  _ = send(api, "POST", "/axes", axes.finish())
  removal = json.object().put("axis", "quarter").put("name", names(1)[0])
  _ = send(api, "POST", "/axes/remove", removal.finish())
  _ = send(api, "POST", "/axes", json.object().put("quarters", names(1)).finish())
  seen = type_grand_total(api, 1_234_567, show_grid(api).seen).seen

  name = names(1)[0]
  place = json.object().put("department", name).put("location", name).put("quarter", name)
  _ = send(api, "PUT", "/cell", (copy place).put("people", 3).finish())
  if type_grand_total(api, 1_000_000_000, seen).cells[0].people != 3 { panic("the edit is lost") }

  _ = send(api, "PUT", "/lock", place.put("locked", true).finish())
  work_within_grand_total(api, 1_000_000_000)

  _ = exec.stop(server, :kill, 0s)
  server = start(eve, leaver: root.name)
  if not is_shut_out(api) { panic("the removed admin's token still works") }
  check_grand_total(show_grid(logged_in(eve)), 1_000_000_000)
  if exec.stop(server, :term, 10s) is not :exited(0) { panic("the server didn't stop cleanly") }
}
