import json
import server/scenarios { anonymous, kill, start }
import ./helpers {
  add_small_grid, logged_in, new_manager, numbers, put_lock, refusal, type_cell, with_eng_and_ops,
  with_server,
}

with scenarios

test "names are added once, kept in order and survive a crash" {
  with_server(() => {
    root = logged_in("root")
    expect root.post("/axes", `{"departments":["Sales","Eng","Eng"]}`).status() == 200
    kill()
    start([])
    expect root.post("/axes", `{"departments":["Eng"],"quarters":["Q1"]}`).body
      == `{"departments":["Eng","Sales"],"locations":[],"quarters":["Q1"]}`
  })
}

test "names are compared exactly, and ordered by their bytes" {
  with_eng_and_ops((_, fay) => {
    (composed, decomposed) = ("\u{c9}co", "E\u{301}co")
    added: List<Text> = ["eng", composed, decomposed]
    reply = fay.post("/axes", json.object().put("departments", added).finish())
    expect List.filled_by(reply.int_at("departments.size"), i => reply.text_at("departments.{i}"))
      == ["Eng", decomposed, "Ops", "eng", composed]
    expect numbers(fay.get("/grid")) == [30, 10, 0, 0, 6, 0, 0, 0, 0, 0]
    expect refusal(fay.get("/grid?department=ENG")) == "404 unknown_name"
  })
}

test "a stranger, a blank name and an axis that's too long are refused" {
  with_server(() => {
    root = logged_in("root")
    expect anonymous().post("/axes", `{"departments":["Eng"]}`).status() == 401
    expect root.post("/axes", `{"departments":[" "]}`).status() == 400

    most = json.object().put("locations", List.filled_by(2_000, i => "site {i}")).finish()
    expect root.post("/axes", most).status() == 200
    expect root.post("/axes", `{"locations":["one more"]}`).text_at("error") == "grid_too_large"
  })
}

test "a new name adds cells, and leaves the others as they were" {
  with_server(() => {
    root = logged_in("root")
    add_small_grid(root)
    add_small_grid(root)  // This adds no name, so it makes no version.
    _ = root.post("/axes", `{"quarters":["Q3"]}`)
    expect root.get("/grid").int_at("cells.size") == 12
    expect root.get("/grid?quarter=Q2").int_at("cells.0.origin.version") == 1
    expect root.get("/grid?quarter=Q3").int_at("cells.0.origin.version") == 2
  })
}

test "names that would make too many cells are all refused" {
  with_server(() => {
    root = logged_in("root")
    names = List.filled_by(37, i => "{i}")
    cube = json.object().put("departments", names).put("locations", names).put("quarters", names)
    expect root.post("/axes", cube.finish()).text_at("error") == "grid_too_large"
    expect root.get("/axes").int_at("departments.size") == 0
  })
}

test "finance can remove a name once its cells are zero and unlocked" {
  with_server(() => {
    root = logged_in("root")
    add_small_grid(root)
    _ = type_cell(root, "Eng/Oslo/Q1", 3)
    _ = type_cell(root, "Sales/Rome/Q2", 1)
    expect helpers.remove_name(root, "location", "Rome").text_at("error") == "name_in_use"

    _ = type_cell(root, "Sales/Rome/Q2", 0)
    _ = put_lock(root, "Sales/Rome/Q2", true)
    expect helpers.remove_name(root, "location", "Rome").text_at("error") == "name_in_use"
    expect root.get("/grid").int_at("cells.size") == 8

    _ = put_lock(root, "Sales/Rome/Q2", false)
    expect helpers.remove_name(new_manager(root, "ann"), "location", "Rome").status() == 403
    expect helpers.remove_name(root, "location", "Rome").json_at("locations") == `["Oslo"]`
    expect numbers(root.get("/grid")) == [3, 0, 0, 0]
    expect helpers.remove_name(root, "location", "Rome").status() == 404
  })
}
