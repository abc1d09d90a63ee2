// Steps for the tests that run the real server on a simulated network, disk and clock.
import json { Json }
import server/scenarios { Reply, TestClient, anonymous, as_user }
import ./main

pub fn with_server(scene: fn()) {
  scenarios.run(main.main, settings: ["ADMIN_NAME=root", "ADMIN_PASSWORD=root password"], scene)
}

pub fn logged_in(name: Str) -> TestClient {
  as_user(name)
    .with_login(anonymous().post("/login", "name={name}&password={name}+password", :form))
}

pub fn join_with(code: Str, password: Str = "a long password") -> Int {
  form = json.object().put("code", code).put("password", password)
  anonymous().post("/join", form.finish()).status()
}

// Invites a manager and has them join. Returns their id.
pub fn add_planner(admin: TestClient, name: Str) -> Text {
  invited = admin.post("/planners", json.object().put("name", name).finish())
  expect join_with(invited.text_at("code"), "{name} password") == 204
  invited.text_at("id")
}

pub fn new_manager(admin: TestClient, name: Str) -> TestClient {
  _ = add_planner(admin, name)
  logged_in(name)
}

pub fn new_finance(admin: TestClient, name: Str) -> TestClient {
  id = add_planner(admin, name)
  expect admin.put("/planners/{id}/role", `{"role":"finance"}`).status() == 200
  logged_in(name)
}

const small_axes =
  `{"departments":["Eng","Sales"],"locations":["Oslo","Rome"],"quarters":["Q1","Q2"]}`

// Adds eight blank cells, as version 1.
pub fn add_small_grid(finance: TestClient) {
  expect finance.post("/axes", small_axes).status() == 200
}

pub fn remove_name(finance: TestClient, axis: Str, name: Str) -> Reply {
  finance.post("/axes/remove", json.object().put("axis", axis).put("name", name).finish())
}

pub fn copy_quarter(planner: TestClient, source: Str, quarters: [Text]) -> Reply {
  planner.post("/axes", json.object().put("quarters", quarters).put("copy_from", source).finish())
}

// Begins a body from a path such as "Eng/Oslo/Q1", or "Eng/*/*" for a total.
pub fn body_for(path: Str) -> json.Writer {
  var body = json.object()
  for index, name in path.split('/').list() {
    if name != "*" {
      body = body.put(["department", "location", "quarter"][index], name)
    }
  }

  body
}

pub fn cell_body(path: Str, people: Int, was: Int? = none) -> Text {
  body = body_for(path).put("people", people)
  if was is some(seen) { body.put("was", seen).finish() } else { body.finish() }
}

pub fn type_cell(planner: TestClient, path: Str, people: Int, was: Int? = none) -> Reply {
  planner.put("/cell", cell_body(path, people, was))
}

pub fn type_cells(planner: TestClient, edits: [(Str, Int)]) -> Reply {
  put_cells(planner, edits.map(((path, people)) => cell_body(path, people)))
}

pub fn put_cells(planner: TestClient, bodies: [Text]) -> Reply {
  planner.put("/cells", `{"cells":[` + bodies.join(",") + "]}")
}

// The numbers in a reply's cells, in their order.
pub fn numbers(reply: Reply) -> List<Int> {
  List.filled_by(reply.int_at("cells.size"), i => reply.int_at("cells.{i}.people"))
}

// The numbers in a reply's totals, from the grand total down.
pub fn total_numbers(reply: Reply) -> List<Int> {
  List.filled_by(reply.int_at("totals.size"), i => reply.int_at("totals.{i}.people"))
}

pub fn put_lock(planner: TestClient, path: Str, is_locked: Bool) -> Reply {
  planner.put("/lock", body_for(path).put("locked", is_locked).finish())
}

// Types over a total, as someone who is looking at the reply `view`.
pub fn type_total(planner: TestClient, path: Str, people: Int, view: Reply) -> Reply {
  seen = json.try_decode<json.RawJson>(view.json_at("seen")) else panic("a view has `seen`")
  planner.put("/total", body_for(path).put("people", people).put("seen", seen).finish())
}

pub fn lock_total(planner: TestClient, path: Str, people: Int) -> Reply {
  planner.put("/total/lock", body_for(path).put("locked", true).put("people", people).finish())
}

pub fn unlock_total(planner: TestClient, path: Str) -> Reply {
  planner.put("/total/lock", body_for(path).put("locked", false).finish())
}

pub fn refusal(reply: Reply) -> Text { "{reply.status()} {reply.text_at("error")}" }

data Listed is Json {
  department: Text = "*",
  location: Text = "*",
  quarter: Text = "*",
  lock: Holder? = none,
}

data Holder { by: Text }

fn Listed.path(self) -> Text { "{@department}/{@location}/{@quarter}" }

fn listed(reply: Reply, list: Str) -> List<Listed> {
  json.try_decode<List<Listed>>(reply.json_at(list)) else panic("it isn't a list")
}

// The paths of the cells or the totals in one of a reply's lists.
pub fn paths(reply: Reply, list: Str) -> List<Text> { listed(reply, list).map(item => item.path()) }

// Those that are locked, each as in "Eng/*/Q1 by fay".
pub fn locks_in(reply: Reply, list: Str) -> List<Text> {
  listed(reply, list).filter_map(item => item.lock.map(lock => "{item.path()} by {lock.by}"))
}

// Fay, who is in finance, adds the names in the body `axes`. Then Ann, a manager, types each of
// `cells`, as a version of its own. The scene gets Ann and Fay.
pub fn with_grid(axes: Str, cells: [(Str, Int)], scene: fn(TestClient, TestClient)) {
  with_server(() => {
    root = logged_in("root")
    (ann, fay) = (new_manager(root, "ann"), new_finance(root, "fay"))
    expect fay.post("/axes", axes).status() == 200
    for (path, people) in cells { expect type_cell(ann, path, people).status() == 200 }
    scene(ann, fay)
  })
}

// The small grid has 10, 20, 30 and 40 in Eng's four cells, and Sales is blank. That's version 5.
pub fn with_plan(scene: fn(TestClient, TestClient)) {
  cells = [("Eng/Oslo/Q1", 10), ("Eng/Oslo/Q2", 20), ("Eng/Rome/Q1", 30), ("Eng/Rome/Q2", 40)]
  with_grid(small_axes, cells, scene)
}

// Eng, Ops and Sales have 30 10 / 24 16 / 15 5 in Q1, each in Lima and then Oslo, and Q2 is blank.
// That's version 7.
pub fn with_company(scene: fn(TestClient, TestClient)) {
  axes = `{"departments":["Eng","Ops","Sales"],"locations":["Lima","Oslo"],"quarters":["Q1","Q2"]}`
  cells = [
    ("Eng/Lima/Q1", 30),
    ("Eng/Oslo/Q1", 10),
    ("Ops/Lima/Q1", 24),
    ("Ops/Oslo/Q1", 16),
    ("Sales/Lima/Q1", 15),
    ("Sales/Oslo/Q1", 5),
  ]
  with_grid(axes, cells, scene)
}

// Eng and Ops have 30 10 / 6 0 in 2027-Q4, each in Lima and then Oslo. The last is blank, so that's
// version 4.
pub fn with_eng_and_ops(scene: fn(TestClient, TestClient)) {
  axes = `{"departments":["Eng","Ops"],"locations":["Lima","Oslo"],"quarters":["2027-Q4"]}`
  cells = [("Eng/Lima/2027-Q4", 30), ("Eng/Oslo/2027-Q4", 10), ("Ops/Lima/2027-Q4", 6)]
  with_grid(axes, cells, scene)
}
