import ./helpers {
  lock_total, logged_in, numbers, paths, put_lock, refusal, type_cell, type_cells, type_total,
  with_company, with_server,
}
import server/scenarios

with scenarios

test "a manager moves people within locked totals, and only the combined effect counts" {
  with_company((ann, fay) => {
    _ = lock_total(fay, "Eng/*/Q1", 40)
    expect refusal(type_cell(ann, "Eng/Lima/Q1", 27)) == "409 total_locked"
    moved = type_cells(ann, [("Eng/Lima/Q1", 27), ("Eng/Oslo/Q1", 13)])
    expect moved.int_at("seen.version") == 9 and numbers(moved) == [27, 13]
    expect moved.body == ann.get("/grid?department=Eng&quarter=Q1").body
    for i in 0..2 { expect moved.text_at("cells.{i}.origin.kind") == "manual" }

    expect lock_total(fay, "*/Lima/Q1", 66).status() == 200
    refused = type_cells(ann, [("Eng/Lima/Q1", 25), ("Eng/Oslo/Q1", 15)])
    expect refusal(refused) == "409 total_locked"
    expect paths(refused, "locked_totals") == ["*/Lima/Q1"]

    swapped = [("Eng/Lima/Q1", 25), ("Eng/Oslo/Q1", 15), ("Ops/Lima/Q1", 26), ("Ops/Oslo/Q1", 14)]
    expect numbers(type_cells(ann, swapped)) == [25, 15, 26, 14, 15, 5]
  })
}

test "a list is refused whole: if it's bad, then for a name, a locked cell and a locked total" {
  with_company((ann, fay) => {
    _ = put_lock(ann, "Sales/Oslo/Q1", true)
    if each(false, true) { _ = lock_total(fay, "*/*/Q1", 100) }
    before = ann.get("/grid")
    eng = ("Eng/Lima/Q1", 31)
    sales = ("Sales/Oslo/Q1", 5)
    pune = ("Eng/Pune/Q1", 1)

    locked = type_cells(ann, [eng, sales])
    expect refusal(locked) == "409 locked" and paths(locked, "locks") == ["Sales/Oslo/Q1"]
    expect refusal(type_cells(ann, [eng, sales, pune])) == "404 unknown_name"
    expect refusal(type_cells(ann, [pune, sales, eng, eng])) == "400 repeated_cell"
    expect type_cells(ann, []).status() == 400
    for bad in [("Eng/Oslo/Q1", -1), ("Eng/Oslo/Q1", 1_000_000_001), ("Eng/*/Q1", 1)] {
      expect type_cells(ann, [pune, bad]).status() == 400
    }

    many = List.filled_by(501, i => "Eng/Lima/Q{i}")
    expect type_cells(ann, many.map(path => (path[..], 1))).status() == 400
    expect ann.get("/grid").body == before.body
  })
}

test "the reply shows the part that the cells share" {
  with_company((ann, _) => {
    expect numbers(type_cells(ann, [("Ops/Oslo/Q2", 1)])) == [1]
    expect numbers(type_cells(ann, [("Ops/Oslo/Q2", 2), ("Ops/Lima/Q1", 3)])) == [3, 0, 16, 2]
    expect numbers(type_cells(ann, [("Ops/Oslo/Q2", 2), ("Eng/Lima/Q1", 3)])).size == 12
  })
}

test "a total holds each cell of a list that it hadn't seen, even one whose number was the same" {
  with_company((ann, fay) => {
    stale = fay.get("/grid")
    _ = type_cells(ann, [("Eng/Lima/Q1", 31), ("Ops/Lima/Q1", 24)])
    reply = type_total(fay, "*/Lima/Q1", 100, stale)
    expect numbers(reply) == [31, 24, 45]
    expect paths(reply, "unseen_edits") == ["Eng/Lima/Q1", "Ops/Lima/Q1"]
  })
}

test "a full list is accepted with the longest names, even if every character is escaped" {
  with_server(() => {
    root = logged_in("root")
    names = List.filled_by(10, i => "{i}".repeat(100))
    axes = json.object().put("departments", names).put("locations", names)
    _ = root.post("/axes", axes.put("quarters", copy names[..5]).finish())

    escaped = List.filled_by(10, i => `"` + (`\u003` + "{i}").repeat(100) + `"`)
    cells = List.filled_by(500, i => {
      `{"people":1,"department":`
        + escaped[i % 10]
        + `,"location":`
        + escaped[i / 10 % 10]
        + `,"quarter":`
        + escaped[i / 100]
        + "}"
    })

    expect root.put("/cells", `{"cells":[` + cells.join(",") + "]}").int_at("totals.0.people")
      == 500
  })
}
