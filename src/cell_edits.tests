import server/scenarios { Reply, TestClient, anonymous, power_loss, start }
import ./helpers {
  add_small_grid, cell_body, lock_total, logged_in, new_manager, numbers, paths, put_cells,
  put_lock, refusal, total_numbers, type_cell, type_cells, type_total, with_company,
  with_eng_and_ops, with_grid, with_server,
}

with scenarios

test "a manager's edit changes one cell, says who made it, and survives a power loss" {
  with_server(() => {
    root = logged_in("root")
    add_small_grid(root)
    edited = type_cell(new_manager(root, "ann"), "Eng/Rome/Q1", 7)
    expect numbers(edited) == [7]
    expect edited.text_at("cells.0.origin.kind") == "manual"
    expect edited.text_at("cells.0.origin.by") == "ann"
    expect edited.int_at("cells.0.origin.version") == 2

    power_loss()
    start([])
    expect numbers(root.get("/grid")) == [0, 0, 7, 0, 0, 0, 0, 0]
  })
}

test "a cell takes only a whole number that isn't negative" {
  with_server(() => {
    root = logged_in("root")
    add_small_grid(root)
    for people in ["-1", "1.5", "null", `"3"`, "1000000001", "99999999999999999999"] {
      body = `{"department":"Eng","location":"Oslo","quarter":"Q1","people":` + "{people}\}"
      expect root.put("/cell", body).status() == 400
    }

    expect type_cell(root, "Eng/Oslo/*", 1).status() == 400
    expect type_cell(root, "Eng/Oslo/Q9", 1).status() == 404
    expect type_cell(anonymous(), "Eng/Oslo/Q1", 1).status() == 401
    expect numbers(root.get("/grid")).sum() == 0
    expect numbers(type_cell(root, "Eng/Oslo/Q1", 1_000_000_000)) == [1_000_000_000]
  })
}

test "an edit's reply has the seven totals above its cell" {
  with_server(() => {
    root = logged_in("root")
    add_small_grid(root)
    _ = type_cell(root, "Sales/Oslo/Q1", 1)
    _ = type_cell(root, "Eng/Rome/Q1", 2)
    _ = type_cell(root, "Eng/Oslo/Q2", 4)
    edited = type_cell(new_manager(root, "ann"), "Eng/Oslo/Q1", 8)
    expect total_numbers(edited) == [15, 14, 13, 11, 12, 10, 9]
    expect edited.text_at("totals.1.department") == "Eng"
    expect edited.text_at("totals.1.origin.kind") == "sum"
    expect edited.text_at("totals.1.origin.by") == "ann"
    expect root.get("/grid").int_at("totals.size") == 1 + 3 * 2 + 3 * 4
  })
}

test "a manager moves people within locked totals, and only the combined effect counts" {
  with_company((ann, fay) => {
    _ = lock_total(fay, "Eng/*/Q1", 40)
    expect refusal(type_cell(ann, "Eng/Lima/Q1", 27)) == "409 total_locked"
    moved = type_cells(ann, [("Eng/Lima/Q1", 27), ("Eng/Oslo/Q1", 13)])
    expect moved.int_at("seen.version") == 9 and numbers(moved) == [27, 13]
    expect moved.body == ann.get("/grid?department=Eng&quarter=Q1").body
    for i in 0..2 { expect moved.text_at("cells.{i}.origin.kind") == "manual" }

    expect lock_total(fay, "*/Lima/Q1", 66).status() == 200
    refused = type_cells(ann, [("Eng/Lima/Q1", 25), ("Eng/Oslo/Q1", 15)])
    expect refusal(refused) == "409 total_locked"
    expect paths(refused, "locked_totals") == ["*/Lima/Q1"]

    swapped = [("Eng/Lima/Q1", 25), ("Eng/Oslo/Q1", 15), ("Ops/Lima/Q1", 26), ("Ops/Oslo/Q1", 14)]
    expect numbers(type_cells(ann, swapped)) == [25, 15, 26, 14, 15, 5]
  })
}

test "a list is refused whole: if it's bad, then for a name, a locked cell and a locked total" {
  with_company((ann, fay) => {
    _ = put_lock(ann, "Sales/Oslo/Q1", true)
    if each(false, true) { _ = lock_total(fay, "*/*/Q1", 100) }
    before = ann.get("/grid")
    eng = ("Eng/Lima/Q1", 31)
    sales = ("Sales/Oslo/Q1", 5)
    pune = ("Eng/Pune/Q1", 1)

    locked = type_cells(ann, [eng, sales])
    expect refusal(locked) == "409 locked" and paths(locked, "locks") == ["Sales/Oslo/Q1"]
    expect refusal(type_cells(ann, [eng, sales, pune])) == "404 unknown_name"
    expect refusal(type_cells(ann, [pune, sales, eng, eng])) == "400 repeated_cell"
    expect type_cells(ann, []).status() == 400
    for bad in [("Eng/Oslo/Q1", -1), ("Eng/Oslo/Q1", 1_000_000_001), ("Eng/*/Q1", 1)] {
      expect type_cells(ann, [pune, bad]).status() == 400
    }

    many = List.filled_by(501, i => "Eng/Lima/Q{i}")
    expect type_cells(ann, many.map(path => (path[..], 1))).status() == 400
    expect ann.get("/grid").body == before.body
  })
}

test "the reply shows the part that the cells share" {
  with_company((ann, _) => {
    expect numbers(type_cells(ann, [("Ops/Oslo/Q2", 1)])) == [1]
    expect numbers(type_cells(ann, [("Ops/Oslo/Q2", 2), ("Ops/Lima/Q1", 3)])) == [3, 0, 16, 2]
    expect numbers(type_cells(ann, [("Ops/Oslo/Q2", 2), ("Eng/Lima/Q1", 3)])).size == 12
  })
}

test "a total holds each cell of a list that it hadn't seen, even one whose number was the same" {
  with_company((ann, fay) => {
    stale = fay.get("/grid")
    _ = type_cells(ann, [("Eng/Lima/Q1", 31), ("Ops/Lima/Q1", 24)])
    reply = type_total(fay, "*/Lima/Q1", 100, stale)
    expect numbers(reply) == [31, 24, 45]
    expect paths(reply, "unseen_edits") == ["Eng/Lima/Q1", "Ops/Lima/Q1"]
  })
}

// Sends edits in 2027-Q4, each with its path, its `people` and its `was`.
fn move(planner: TestClient, edits: [(Str, Int, Int?)]) -> Reply {
  put_cells(planner, edits.map(((path, people, was)) => cell_body("{path}/2027-Q4", people, was)))
}

test "a move from a stale screen is refused, and shows the cells that have changed" {
  with_eng_and_ops((ann, fay) => {
    _ = lock_total(fay, "*/*/2027-Q4", 46)
    moved = move(ann, [("Eng/Lima", 25, 30), ("Eng/Oslo", 15, 10)])
    expect moved.status() == 200
    before = fay.get("/grid")

    stale = move(fay, [("Eng/Oslo", 11, 10), ("Eng/Lima", 29, 30)])
    expect refusal(stale) == "409 cell_changed" and fay.get("/grid").body == before.body
    expect numbers(stale) == [25, 15] and stale.json_at("cells") == moved.json_at("cells")
    for i in 0..2 { expect stale.text_at("cells.{i}.origin.by") == "ann" }

    expect numbers(move(fay, [("Eng/Lima", 24, 25), ("Eng/Oslo", 16, 15)])) == [24, 16]
    expect numbers(move(fay, [("Eng/Lima", 29, none), ("Eng/Oslo", 11, none)])) == [29, 11]
  })
}

test "a spread makes a `was` stale too, and each cell of a list may have one or not" {
  with_eng_and_ops((ann, fay) => {
    expect numbers(type_total(fay, "*/*/*", 69, fay.get("/grid"))) == [45, 15, 9, 0]
    locked = put_lock(fay, "Eng/Lima/2027-Q4", true)

    stale = type_cell(ann, "Eng/Lima/2027-Q4", 31, was: 30)
    expect refusal(stale) == "409 cell_changed"
      and stale.json_at("cells") == locked.json_at("cells")
    expect refusal(type_cell(ann, "Eng/Lima/2027-Q4", 31, was: 45)) == "409 locked"

    listed = move(ann, [("Ops/Oslo", 2, 0), ("Eng/Oslo", 11, 10)])
    expect refusal(listed) == "409 cell_changed" and paths(listed, "cells") == ["Eng/Oslo/2027-Q4"]
    expect numbers(ann.get("/grid")) == [45, 15, 9, 0]
    expect move(ann, [("Ops/Oslo", 2, 0), ("Eng/Oslo", 11, none)]).status() == 200
    expect numbers(ann.get("/grid")) == [45, 11, 9, 2]
  })
}

test "a `was` takes just what `people` takes" {
  with_eng_and_ops((ann, _) => {
    before = ann.get("/grid")
    for was in ["null", "-1", "1.5", `"30"`, "1000000001"] {
      body = cell_body("Eng/Lima/2027-Q4", 31, was: 30).replace(`"was":30`, `"was":` + was)
      expect ann.put("/cell", body).status() == 400 and put_cells(ann, [body]).status() == 400
    }

    expect ann.get("/grid").body == before.body
  })
}

test "a changed cell is refused after a bad list and an unknown name, and before any lock" {
  with_eng_and_ops((ann, fay) => {
    _ = put_lock(fay, "Ops/Lima/2027-Q4", true)
    _ = lock_total(fay, "*/*/*", 46)
    stale: (Str, Int, Int?) = ("Eng/Lima", 31, 29)

    expect refusal(move(ann, [stale, stale])) == "400 repeated_cell"
    expect refusal(move(ann, [stale, ("Ops/Pune", 1, 0)])) == "404 unknown_name"
    expect refusal(move(ann, [("Ops/Lima", 5, 6), stale])) == "409 cell_changed"
    expect refusal(move(ann, [stale])) == "409 cell_changed"
    expect refusal(type_cell(ann, "Ops/Pune/2027-Q4", 1, was: 1)) == "404 unknown_name"
    expect refusal(type_cell(ann, "Eng/Lima/2027-Q4", 31, was: 29)) == "409 cell_changed"
  })
}

test "a repeat of an edit with `was` is refused, unless it has the same idempotency key" {
  with_eng_and_ops((ann, _) => {
    keyed = ann.with_header("idempotency-key", "k")
    for _ in 0..2 {
      expect type_cell(keyed, "Eng/Lima/2027-Q4", 25, was: 30).status() == 200
    }

    expect refusal(type_cell(ann, "Eng/Lima/2027-Q4", 25, was: 30)) == "409 cell_changed"
  })
}

test "a locked cell is refused in other words alone than in a list, which names it" {
  with_eng_and_ops((ann, _) => {
    locked = put_lock(ann, "Eng/Lima/2027-Q4", true)
    alone = type_cell(ann, "Eng/Lima/2027-Q4", 31)
    expect alone.status() == 409
      and alone.body == `{"error":"locked","message":"the cell is locked"}`

    listed = type_cells(ann, [("Eng/Lima/2027-Q4", 31)])
    expect refusal(listed) == "409 locked" and listed.json_at("locks") == locked.json_at("cells")
    expect listed.text_at("message") == "some of the cells are locked"
  })
}

test "an idempotency key repeats the reply to an accepted edit, but a refused one runs again" {
  with_eng_and_ops((ann, fay) => {
    keyed = ann.with_header("idempotency-key", "k")
    _ = put_lock(ann, "Eng/Lima/2027-Q4", true)
    expect refusal(type_cell(keyed, "Eng/Lima/2027-Q4", 31)) == "409 locked"

    _ = put_lock(ann, "Eng/Lima/2027-Q4", false)
    accepted = type_cell(keyed, "Eng/Lima/2027-Q4", 31)
    expect accepted.status() == 200 and numbers(accepted) == [31]

    _ = type_cell(fay, "Eng/Lima/2027-Q4", 35)
    repeated = type_cell(keyed, "Eng/Lima/2027-Q4", 31)
    expect repeated.status() == 200 and repeated.body == accepted.body
    expect numbers(ann.get("/grid")) == [35, 10, 6, 0]
  })
}

// The grid has the 500 cells of a full list. Each name is one digit, repeated 100 times.
fn with_longest_names(scene: fn(TestClient)) {
  names = List.filled_by(10, i => "{i}".repeat(100))
  axes = json.object().put("departments", names).put("locations", names)
  with_grid(axes.put("quarters", copy names[..5]).finish(), [], (ann, _) => scene(ann))
}

test "a full list is accepted with the longest names, even if every character is escaped" {
  with_longest_names(ann => {
    escaped = List.filled_by(10, i => `"` + (`\u003` + "{i}").repeat(100) + `"`)
    cells = List.filled_by(500, i => {
      `{"people":1,"department":`
        + escaped[i % 10]
        + `,"location":`
        + escaped[i / 10 % 10]
        + `,"quarter":`
        + escaped[i / 100]
        + "}"
    })

    expect put_cells(ann, cells).int_at("totals.0.people") == 500
  })
}

test "a full list of the longest names and the largest numbers can have a `was` in every cell" {
  with_longest_names(ann => {
    places = paths(ann.get("/grid"), "cells")
    _ = put_cells(ann, places.map(path => cell_body(path, 1_000_000_000)))

    cut = places.reversed().map(path => cell_body(path, 999_999_999, was: 1_000_000_000))
    expect numbers(put_cells(ann, cut)) == List.filled(500, 999_999_999)
    again = put_cells(ann, cut)
    expect refusal(again) == "409 cell_changed" and paths(again, "cells") == places
  })
}
