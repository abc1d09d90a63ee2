import json
import tasks
import server/scenarios {
  TestClient, anonymous, checkpoint, power_loss, program_is_running, send_sigterm, served_routes,
  set_disk_fault, start, wait,
}
import ./helpers {
  add_planner, add_small_grid, join_with, logged_in, new_finance, new_manager, put_lock, type_cell,
  with_server,
}
import ./main

with scenarios

// A setting lasts for a scene's later starts, until it's given another value.
fn add_eve() { start(["ADMIN_NAME=eve", "ADMIN_PASSWORD=eve password"]) }

fn replace_root() {
  start(["ADMIN_NAME=eve", "ADMIN_PASSWORD=eve password", "REMOVE_ADMIN=root"])
}

fn login_status(name: Str) -> Int { status_with_password(name, "{name} password") }

fn status_with_password(name: Str, password: Str) -> Int {
  login = json.object().put("name", name).put("password", password)
  anonymous().post("/login", login.finish()).status()
}

fn planner_names(admin: TestClient) -> List<Text> {
  reply = admin.get("/planners")
  List.filled_by(reply.int_at("planners.size"), i => reply.text_at("planners.{i}.name"))
}

fn expect_refused_start(variables: [Text]) {
  send_sigterm()
  since = checkpoint()
  start(variables)
  expect since.exit_codes() == [2] and not program_is_running()
  expect since.was_logged("add another admin first")
}

test "an admin is replaced for good, and their work stays" {
  with_server(() => {
    root = logged_in("root")
    _ = root.post("/axes", `{"departments":["Eng"],"locations":["Lima"],"quarters":["2027-Q1"]}`)
    _ = type_cell(root, "Eng/Lima/2027-Q1", 7)
    _ = put_lock(root, "Eng/Lima/2027-Q1", true)
    ann = new_manager(root, "ann")
    before = ann.get("/grid")

    // Without a successor, root stays.
    expect_refused_start(["REMOVE_ADMIN=root"])
    start(["REMOVE_ADMIN="])
    expect root.get("/planners").status() == 200

    // One start adds eve and removes root.
    replace_root()
    expect root.get("/grid").status() == 401 and login_status("root") == 401
    eve = logged_in("eve")
    expect planner_names(eve) == ["ann", "eve"]
    view = ann.get("/grid")
    expect view.body == before.body
    expect view.int_at("seen.version") == 3 and view.int_at("cells.0.people") == 7
    expect view.text_at("cells.0.origin.by") == "root" and view.text_at("cells.0.lock.by") == "root"
    expect put_lock(ann, "Eng/Lima/2027-Q1", false).status() == 403
    expect put_lock(eve, "Eng/Lima/2027-Q1", false).status() == 200

    // The old settings don't bring root back.
    start(["ADMIN_NAME=root", "ADMIN_PASSWORD=root password", "REMOVE_ADMIN="])
    expect root.get("/grid").status() == 401 and login_status("root") == 401

    // A manager who gets the name is someone else.
    _ = new_manager(eve, "root")
    since = checkpoint()
    start(["REMOVE_ADMIN=root"])
    expect since.was_logged("no admin is named root")
    expect login_status("root") == 200 and root.get("/grid").status() == 401
  })
}

test "one admin can't remove or demote another, but the setting wins over ADMIN_NAME" {
  with_server(() => {
    root = logged_in("root")
    id = root.get("/planners").text_at("planners.0.id")
    add_eve()
    eve = logged_in("eve")
    expect eve.delete("/planners/{id}").status() == 403
    expect eve.put("/planners/{id}/role", `{"role":"manager"}`).status() == 403

    start(["ADMIN_NAME=root", "ADMIN_PASSWORD=root password", "REMOVE_ADMIN=root"])
    expect root.get("/grid").status() == 401 and planner_names(eve) == ["eve"]
    expect_refused_start(["REMOVE_ADMIN=eve"])
  })
}

test "the only admin stays if their successor couldn't be added" {
  with_server(() => {
    root = logged_in("root")
    _ = new_finance(root, "fay")
    (name, password) = each(("fay", "fay password"), ("eve", "short"), ("ROOT", "another one"))
    expect_refused_start(["ADMIN_NAME={name}", "ADMIN_PASSWORD={password}", "REMOVE_ADMIN=root"])
    start(["REMOVE_ADMIN="])
    expect planner_names(root) == ["root", "fay"]
  })
}

test "a start whose ADMIN_NAME is a planner's uses that name up" {
  with_server(() => {
    root = logged_in("root")
    id = add_planner(root, "fay")
    expect_refused_start(["ADMIN_NAME=fay", "REMOVE_ADMIN=root"])
    start(["ADMIN_NAME=root", "REMOVE_ADMIN="])
    expect root.delete("/planners/{id}").status() == 204
    expect_refused_start(["ADMIN_NAME=fay", "REMOVE_ADMIN=root"])

    replace_root()
    expect login_status("eve") == 200 and login_status("root") == 401
  })
}

test "a name that isn't an admin's removes nobody, and warns unless it's empty" {
  with_server(() => {
    root = logged_in("root")
    (ann, fay) = (new_manager(root, "ann"), new_finance(root, "fay"))
    _ = root.post("/planners", `{"name":"invited"}`)
    if each(false, true) { add_eve() }
    before = root.get("/planners")

    for name in ["ann", "fay", "invited", "nobody", "root,eve", ""] {
      since = checkpoint()
      start(["REMOVE_ADMIN={name}"])
      expect since.was_logged("REMOVE_ADMIN: no admin is named") == not name.is_empty()
      expect root.get("/planners").body == before.body
    }

    expect ann.get("/grid").status() == 200 and fay.get("/grid").status() == 200
  })
}

// Adds an admin, and removes them as `removed_as`. Later starts give their old password with each
// spelling of their name.
fn expect_to_stay_out(name: Str, respelled: Str, removed_as: Str) {
  scenarios.run(main.main, settings: ["ADMIN_NAME={name}", "ADMIN_PASSWORD=old password"], () => {
    spellings = [name, respelled]
    expect spellings.all(spelling => status_with_password(spelling, "old password") == 200)
    start(["ADMIN_NAME=sue", "ADMIN_PASSWORD=sue password", "REMOVE_ADMIN={removed_as}"])
    sue = logged_in("sue")

    for later in [respelled, name, " {respelled} "] {
      since = checkpoint()
      start(["ADMIN_NAME={later}", "ADMIN_PASSWORD=old password", "REMOVE_ADMIN="])
      expect spellings.all(spelling => status_with_password(spelling, "old password") == 401)
      expect planner_names(sue) == ["sue"]
      expect since.was_logged("was removed, so a new admin needs another name")
    }
  })
}

// A name, and the same one in another case or another encoding.
const whole_names: List<(Text, Text)> = [
  ("Eve", "eVE"),
  ("zoë", "ZOË"),
  ("Νίκος", "ΝΊΚΟΣ"),
  ("eve@example.com", "Eve@Example.com"),
  ("Jos\u{e9}", "Jose\u{301}"),
  ("Jose\u{301}", "Jos\u{e9}"),
  ("Jos\u{e9}", "JOS\u{c9}"),
  ("Jos\u{e9}", "JOSE\u{301}"),
  ("Jose\u{301}", "JOS\u{c9}"),
  ("\u{bbfc}\u{c218}", "\u{1106}\u{1175}\u{11ab}\u{1109}\u{116e}"),
  ("\u{1106}\u{1175}\u{11ab}\u{1109}\u{116e}", "\u{bbfc}\u{c218}"),
]

// Each row has ways to write one piece of a name, all of which a login takes for the same.
table Piece   | spellings: [Str; 3] {
  ascii       | ["ab", "AB", "aB"]
  accent      | ["\u{e9}", "e\u{301}", "E\u{301}"]
  two_accents | ["\u{1ec7}", "E\u{302}\u{323}", "\u{ea}\u{323}"]
  ring        | ["\u{e5}", "\u{212b}", "A\u{30a}"]
  sharp_s     | ["\u{df}s", "\u{1e9e}S", "\u{df}S"]
  dotted_i    | ["\u{130}p", "I\u{307}p", "I\u{307}P"]
  sigma       | ["\u{3c3}", "\u{3c2}", "\u{3a3}"]
  iota_below  | ["\u{1fb4}", "\u{3b1}\u{345}\u{301}", "\u{3b1}\u{301}\u{345}"]
  syllable    | ["\u{bbfc}", "\u{bbf8}\u{11ab}", "\u{1106}\u{1175}\u{11ab}"]
  joiner      | ["\u{6cc}\u{62e}", "\u{6cc}\u{200c}\u{62e}", "\u{6cc}\u{200d}\u{62e}"]
}

test "an admin is removed under either spelling of their name, and neither brings them back" {
  set_time_limit(120s)
  var pairs = copy whole_names
  for piece in Piece.all {
    for first in 0..3 {
      pairs.push((piece.spellings[first], piece.spellings[(first + 1) % 3]))
    }
  }

  (name, respelled) = each(pairs)
  expect_to_stay_out(name, respelled, removed_as: each(name, respelled))
}

type Spelling = Int where 0 <= it < 3
data Respelled { piece: Piece, first: Spelling, later: Spelling }
type RespelledName = List<Respelled> where 1 <= it.size <= 6

test "no spelling that a login takes for a removed admin's name brings them back" (
  pieces: RespelledName,
  is_padded: Bool,
) {
  set_time_limit(120s)
  name = pieces.map(drawn => drawn.piece.spellings[drawn.first]).join("")
  respelled = pieces.map(drawn => drawn.piece.spellings[drawn.later]).join("")
  expect_to_stay_out(name, if is_padded { " {respelled}\t" } else { respelled }, removed_as: name)
}

test "a successor's name may differ from the leaver's in just an accent or a letter" {
  (leaver, successor) =
    each(("Jos\u{e9}", "Jose"), ("Jos\u{e9}", "Jos\u{e8}"), ("Wei\u{df}", "Weiss"))
  with_server(() => {
    start(["ADMIN_NAME={leaver}", "REMOVE_ADMIN={leaver}"])
    start(["ADMIN_NAME={successor}", "ADMIN_PASSWORD={successor} password"])
    expect planner_names(logged_in("root")) == ["root", successor]
    expect login_status(successor) == 200
  })
}

test "two admins whose names only differ until their case is folded can both be removed" {
  names = each(["sam", "\u{17f}am"], ["\u{212a}im", "Kim"], ["\u{3b1}\u{3b9}", "\u{3b1}\u{345}"])
  with_server(() => {
    for name in names { start(["ADMIN_NAME={name}"]) }
    expect planner_names(logged_in("root")).size == 3

    for name in names { start(["ADMIN_NAME=root", "REMOVE_ADMIN={name}"]) }
    expect planner_names(logged_in("root")) == ["root"]
  })
}

test "a removed admin gets nothing from any route, not even a reply that was kept for a retry" {
  with_server(() => {
    root = logged_in("root")
    add_small_grid(root)
    keyed = logged_in("root").with_header("idempotency-key", "edit")
    expect type_cell(keyed, "Eng/Oslo/Q1", 7).status() == 200
    visitor = anonymous().with_header("idempotency-key", "login")
    login = `{"name":"root","password":"root password"}`
    expect visitor.post("/login", login).contains(`"token"`)

    replace_root()
    expect type_cell(keyed, "Eng/Oslo/Q1", 7).status() == 401
    expect not visitor.post("/login", login).contains(`"token"`)

    eve_id = logged_in("eve").get("/planners").text_at("planners.0.id")
    for (method, pattern) in served_routes() {
      if pattern is "/join" | "/login" | "/healthz" { continue }
      expect root.call(method, pattern.replace(":id", eve_id), "").status() == 401
    }
  })
}

test "a removed admin's invitations work until they're replaced or removed" {
  with_server(() => {
    root = logged_in("root")
    invited = ["ann", "bo", "cy"].map(
      name => root.post("/planners", json.object().put("name", name).finish())
    )

    replace_root()
    eve = logged_in("eve")
    _ = eve.post("/planners", `{"name":"bo"}`)
    _ = eve.delete("/planners/{invited[2].text_at("id")}")
    expect invited.map(reply => join_with(reply.text_at("code"))) == [204, 403, 403]
  })
}

test "two admins who race to remove each other both stay" {
  with_server(() => {
    add_eve()
    admins = [logged_in("root"), logged_in("eve")]
    before = admins[0].get("/planners")

    statuses = simulate(only: [], () => tasks.map_index(2, i => {
      admins[i].delete("/planners/{before.text_at("planners.{1 - i}.id")}").status()
    }))

    expect statuses == [403, 403] and admins[0].get("/planners").body == before.body
  })
}

test "whatever fails, a start serves the leaver nothing, and their removal outlasts a power cut" {
  with_server(() => {
    root = logged_in("root")
    send_sigterm()

    (_, replies) = simulate(
      () => tasks.all(
        () => replace_root(),
        () => tasks.map_index(4, i => {
          wait(20ms * i)
          root.get("/grid")
        }),
      )
    )

    expect replies.all(reply => reply.end is not :status(200))
    power_loss()
    start(["ADMIN_NAME=", "REMOVE_ADMIN="])
    expect root.get("/grid").status() == 401 and planner_names(logged_in("eve")) == ["eve"]
  })
}

test "a start that can't save the removal doesn't serve" {
  with_server(() => {
    add_eve()
    send_sigterm()
    set_disk_fault(:error)
    since = checkpoint()
    start(["REMOVE_ADMIN=root"])
    expect since.exit_codes() == [1] and not program_is_running()

    set_disk_fault(:ok)
    start([])
    expect planner_names(logged_in("eve")) == ["eve"]
  })
}
