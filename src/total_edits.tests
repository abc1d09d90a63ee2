import json
import server/scenarios { Reply, TestClient }
import ./cell { max_people }
import ./helpers {
  body_for, lock_total, logged_in, numbers, paths, put_lock, refusal, remove_name, total_numbers,
  type_cell, type_total, with_eng_and_ops, with_grid, with_plan, with_server,
}

with scenarios

test "a total spreads around a lock and an unseen edit, and each number has its origin" {
  with_plan((ann, fay) => {
    _ = put_lock(ann, "Eng/Oslo/Q1", true)
    view = fay.get("/grid")
    _ = type_cell(ann, "Eng/Oslo/Q2", 25)

    reply = type_total(fay, "Eng/*/*", 112, view)
    expect numbers(reply) == [10, 25, 33, 44]
    expect total_numbers(reply)[..2] == [112, 112]
    expect reply.int_at("unseen_edits.size") == 1 and reply.int_at("unseen_edits.0.people") == 25
    expect [0, 1, 2].map(i => reply.text_at("cells.{i}.origin.kind"))
      == ["manual", "manual", "spread"]
    expect reply.text_at("cells.2.origin.by") == "fay"
    expect reply.json_at("cells.2.origin.total") == `{"department":"Eng","people":112}`
    expect [0, 1].map(i => reply.text_at("totals.{i}.origin.kind")) == ["sum", "typed"]

    // That reply showed Fay the edit, so her next total may change it.
    expect numbers(type_total(fay, "Eng/*/*", 214, reply)) == [10, 50, 66, 88]
    expect type_cell(ann, "Eng/Rome/Q1", 1).text_at("totals.1.origin.kind") == "sum"
  })
}

test "a total with no room names what's in its way, and changes nothing" {
  with_plan((ann, fay) => {
    _ = put_lock(fay, "Eng/Oslo/Q1", true)
    _ = put_lock(fay, "Sales/Oslo/Q1", true)
    view = fay.get("/grid")
    _ = type_cell(ann, "Eng/Rome/Q1", 35)
    before = fay.get("/grid")

    low = type_total(fay, "*/*/Q1", 44, view)
    expect low.status() == 409 and low.text_at("error") == "no_room" and low.int_at("held") == 45
    expect low.int_at("locks.size") == 1 and low.text_at("locks.0.lock.by") == "fay"
    expect low.int_at("unseen_edits.size") == 1
      and low.text_at("unseen_edits.0.last_edit.by") == "ann"

    high = type_total(fay, "*/Oslo/Q1", 11, view)
    expect high.status() == 409 and high.int_at("locks.size") == 2
    expect fay.get("/grid").body == before.body
  })
}

test "a total with no room gives just the reasons that it has" {
  with_eng_and_ops((ann, fay) => {
    _ = lock_total(fay, "Eng/*/*", 40)
    high = type_total(fay, "Eng/*/*", 50, fay.get("/grid"))
    expect refusal(high) == "409 no_room"
    expect high.text_at("message") == "locked totals leave no cell free"

    _ = put_lock(ann, "Ops/Lima/2027-Q4", true)
    view = fay.get("/grid")
    low = type_total(fay, "*/*/*", 30, view)
    expect refusal(low) == "409 no_room" and low.int_at("held") == 46
    expect low.text_at("message") == "locked cells and locked totals hold too many people"

    // An edit that's zero is in the way only of a raise.
    _ = type_cell(ann, "Ops/Oslo/2027-Q4", 0)
    expect type_total(fay, "*/*/*", 30, view).text_at("message") == low.text_at("message")
    expect type_total(fay, "*/*/*", 50, view).text_at("message")
      == "locked cells, unseen edits and locked totals leave no cell free"
  })
}

test "a cell that's both locked and edited unseen is in both lists, and is counted once" {
  with_plan((ann, fay) => {
    view = fay.get("/grid")
    _ = type_cell(ann, "Eng/Oslo/Q1", 15)
    _ = put_lock(ann, "Eng/Oslo/Q1", true)
    _ = put_lock(ann, "Eng/Oslo/Q2", true)
    _ = type_cell(ann, "Eng/Rome/Q1", 0)
    _ = type_cell(ann, "Sales/Rome/Q1", 7)

    refused = type_total(fay, "Eng/*/*", 34, view)
    expect refused.status() == 409 and refused.int_at("held") == 35
    expect paths(refused, "locks") == ["Eng/Oslo/Q1", "Eng/Oslo/Q2"]
    expect paths(refused, "unseen_edits") == ["Eng/Oslo/Q1"]

    // Unlocking it isn't enough, since Fay still hasn't seen the edit.
    _ = put_lock(fay, "Eng/Oslo/Q1", false)
    expect type_total(fay, "Eng/*/*", 34, view).int_at("held") == 35
    expect numbers(type_total(fay, "Eng/*/*", 34, fay.get("/grid"))) == [4, 20, 0, 10]
  })
}

test "when unseen edits leave no cell free, they're all named, even one that's zero" {
  with_plan((ann, fay) => {
    view = fay.get("/grid")
    _ = type_cell(ann, "Eng/Oslo/Q1", 0)
    _ = type_cell(ann, "Eng/Oslo/Q2", 20)

    refused = type_total(fay, "Eng/Oslo/*", 30, view)
    expect refused.status() == 409 and refused.int_at("held") == 20
    expect paths(refused, "locks").is_empty()
    expect paths(refused, "unseen_edits") == ["Eng/Oslo/Q1", "Eng/Oslo/Q2"]
    expect numbers(type_total(fay, "Eng/Oslo/*", 20, view)) == [0, 20]
  })
}

test "entering a total's existing value changes nothing, not even an origin or the version" {
  with_plan((_, fay) => {
    before = fay.get("/grid")
    expect type_total(fay, "Eng/*/*", 100, before).status() == 200
    expect type_total(fay, "Sales/*/*", 0, before).status() == 200
    expect fay.get("/grid").body == before.body
  })
}

test "the value that a stale view shows is a new target, and is spread around the unseen edit" {
  with_plan((ann, fay) => {
    stale = fay.get("/grid")
    _ = type_cell(ann, "Eng/Oslo/Q1", 19)
    expect numbers(type_total(fay, "Eng/*/*", 100, stale)) == [19, 18, 27, 36]
  })
}

test "a total's existing value is its value now, whatever its sender saw" {
  axes = `{"departments":["Eng"],"locations":["Lima","Oslo","Pune"],"quarters":["Q1"]}`
  with_grid(axes, [("Eng/Lima/Q1", 50), ("Eng/Oslo/Q1", 30), ("Eng/Pune/Q1", 20)], (ann, fay) => {
    view = fay.get("/grid")
    _ = type_cell(ann, "Eng/Pune/Q1", 29)
    before = fay.get("/grid")
    expect type_total(fay, "Eng/*/*", 109, view).status() == 200
    expect fay.get("/grid").body == before.body

    reply = type_total(fay, "Eng/*/*", 100, view)
    expect numbers(reply) == [44, 27, 29] and paths(reply, "unseen_edits") == ["Eng/Pune/Q1"]
  })
}

test "a typed total isn't a manual edit, so one that hadn't seen it spreads over it" {
  with_plan((_, fay) => {
    stale = fay.get("/grid")
    _ = type_total(fay, "Sales/Oslo/*", 10, stale)
    reply = type_total(fay, "Sales/*/*", 20, stale)
    expect numbers(reply) == [10, 10, 0, 0] and reply.int_at("unseen_edits.size") == 0
  })
}

test "an edit stays unseen after someone else has spread over it" {
  with_plan((ann, fay) => {
    stale = fay.get("/grid")
    _ = type_cell(ann, "Eng/Oslo/Q1", 20)
    expect numbers(type_total(fay, "Eng/Oslo/*", 44, fay.get("/grid"))) == [22, 22]
    expect numbers(type_total(fay, "Eng/Oslo/*", 30, stale)) == [22, 8]
  })
}

test "an edit stays unseen through a lock, an unlock and a change of the axes" {
  with_plan((ann, fay) => {
    stale = fay.get("/grid")
    _ = type_cell(ann, "Eng/Oslo/Q1", 15)
    for is_locked in [true, false] { _ = put_lock(ann, "Eng/Oslo/Q1", is_locked) }
    _ = fay.post("/axes", `{"quarters":["Q1","Q3"]}`)
    expect numbers(type_total(fay, "Eng/Oslo/*", 70, stale)) == [15, 55, 0]
  })
}

test "a later reply about other cells doesn't count as having seen an edit" {
  with_plan((_, fay) => {
    sales = type_cell(fay, "Sales/Oslo/Q1", 5)
    expect numbers(type_total(fay, "*/Oslo/Q1", 30, sales)) == [10, 20]
  })
}

// Types over a total, with a `seen` that no view gave.
fn type_total_with(planner: TestClient, path: Str, people: Int, seen: json.Writer) -> Reply {
  planner.put("/total", body_for(path).put("people", people).object("seen", seen).finish())
}

test "a `seen` needs its `at`, unless it's of version 0" {
  with_eng_and_ops((ann, fay) => {
    _ = type_cell(ann, "Eng/Lima/2027-Q4", 40)
    ops = fay.get("/grid?department=Ops")
    expect ops.int_at("seen.version") == 5
    for seen in [`{"version":5}`, `{"version":5,"at":null,"department":"Ops"}`] {
      reply = fay.put("/total", `{"people":28,"seen":` + seen + "}")
      expect numbers(fay.get("/grid")) == [40, 10, 6, 0]
      expect refusal(reply) == "400 incomplete_seen"
      expect reply.text_at("message").contains("whole `seen`")
    }

    refused = type_total(fay, "*/*/*", 28, ops)
    expect refusal(refused) == "409 no_room" and refused.int_at("held") == 50
    expect paths(refused, "unseen_edits") == ["Eng/Lima/2027-Q4", "Eng/Oslo/2027-Q4"]
    expect refused.text_at("message") == "unseen edits hold too many people"
    expect numbers(fay.get("/grid")) == [40, 10, 6, 0]

    blind = type_total_with(fay, "*/*/*", 60, json.object().put("version", 0))
    expect numbers(blind) == [40, 10, 6, 4] and blind.int_at("unseen_edits.size") == 3
  })
}

test "a total is refused for naming a cell, then for its `seen`, and then for an unknown name" {
  with_eng_and_ops((_, fay) => {
    view = fay.get("/grid")
    bare = json.object().put("version", 99)
    expect refusal(type_total_with(fay, "Legal/Lima/2027-Q4", 5, bare)) == "400 not_a_total"
    expect refusal(type_total_with(fay, "Legal/*/*", 5, bare)) == "400 incomplete_seen"
    for version in [99, 0] {
      seen = json.object().put("version", version).put("at", view.text_at("seen.at"))
      expect refusal(type_total_with(fay, "Legal/*/*", 5, seen)) == "409 unknown_version"
    }

    expect refusal(type_total(fay, "Legal/*/*", 5, view)) == "404 unknown_name"
  })
}

// What a client may do with each field of a view's `seen`.
type Fate = kept | dropped | nulled

test "a `seen` that has lost some of its fields overwrites no edit that its view didn't show" {
  (axis, name, shown) = each(("department", "Ops", [2, 3]), ("location", "Oslo", [1, 3]))
  (version, at, names) = (each(Fate.all), each(Fate.all), each(Fate.all))

  // This is the limit that README.md gives. It's just what a view of the whole grid has.
  if (version, at, names) is (:kept, :kept, :dropped) { return }

  with_eng_and_ops((_, fay) => {
    view = fay.get("/grid?{axis}={name}")
    sent = [("version", version), ("at", at), (axis, names)]
    fields = sent.filter_map(((field, fate)) => match fate {
      :kept => some("\"{field}\":{view.json_at("seen.{field}")}")
      :nulled => some("\"{field}\":null")
      :dropped => none
    })

    reply = fay.put("/total", `{"people":92,"seen":{` + fields.join(",") + "}}")
    after = numbers(fay.get("/grid"))
    for cell, people in [30, 10, 6, 0] { expect shown.has(cell) or after[cell] == people }
    expect reply.status() == if sent.all(((_, fate)) => fate is :kept) { 200 } else { 400 }
  })
}

test "a total's origin comes from the cells that it has now" {
  with_plan((ann, fay) => {
    typed = type_total(fay, "*/*/*", 200, fay.get("/grid")).json_at("totals.0.origin")
    _ = fay.post("/axes", `{"quarters":["Q3"]}`)
    expect fay.get("/grid").text_at("totals.0.origin.kind") == "sum"
    _ = remove_name(fay, "quarter", "Q3")
    expect fay.get("/grid").json_at("totals.0.origin") == typed

    // What's left all came from that total, but no longer adds up to what was typed.
    for path in ["Eng/Rome/Q1", "Eng/Rome/Q2"] { _ = type_cell(ann, path, 0) }
    _ = remove_name(fay, "location", "Rome")
    left = fay.get("/grid")
    expect left.int_at("totals.0.people") == 60 and left.int_at("totals.0.origin.version") == 6
    expect left.text_at("totals.0.origin.kind") == "sum"
  })
}

test "a name that's removed and added again has blank cells, with no edits to hold" {
  with_plan((ann, fay) => {
    stale = fay.get("/grid")
    _ = type_cell(ann, "Sales/Oslo/Q1", 0)
    _ = remove_name(fay, "department", "Sales")
    _ = fay.post("/axes", `{"departments":["Sales"]}`)
    expect numbers(type_total(fay, "Sales/*/*", 8, stale)) == [2, 2, 2, 2]
  })
}

test "a total that's unclear, out of range or not from finance is refused" {
  with_plan((ann, fay) => {
    view = fay.get("/grid")
    expect type_total(ann, "Eng/*/*", 5, view).status() == 403
    expect type_total(fay, "Legal/*/*", 5, view).status() == 404
    expect type_total(fay, "Eng/Oslo/Q1", 5, view).text_at("error") == "not_a_total"
    expect type_total(fay, "Eng/*/*", -1, view).status() == 400
    expect type_total(fay, "Eng/*/*", max_people + 1, view).text_at("error") == "too_many_people"
    future = json.object().put("version", 6)
    expect refusal(type_total_with(fay, "*/*/*", 5, copy future)) == "400 incomplete_seen"
    expect refusal(type_total_with(fay, "*/*/*", 5, future.put("at", view.text_at("seen.at"))))
      == "409 unknown_version"
    for body in [
      `{"people":5}`,
      `{"people":5,"seen":{"version":0},"departmnet":"Eng"}`,
      `{"people":5,"seen":{"version":0},"department":null}`,
      `{"people":5,"seen":{"version":0,"department":null}}`,
      `{"people":5,"seen":{"version":0,"departmnet":"Eng"}}`,
    ] {
      expect fay.put("/total", body).status() == 400
    }

    expect fay.get("/grid").body == view.body
  })
}

test "a grid with no cells has no totals" {
  with_server(() => {
    root = logged_in("root")
    expect type_total(root, "*/*/*", 5, root.get("/grid")).text_at("error") == "empty_grid"
  })
}
