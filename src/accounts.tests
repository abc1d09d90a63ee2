import server/scenarios { day, wait }
import ./helpers {
  add_planner, join_with, logged_in, new_finance, new_manager, numbers, type_total,
  with_eng_and_ops, with_server,
}

with scenarios

test "an invitation works once, and for a week" {
  with_server(() => {
    root = logged_in("root")
    ann_code = root.post("/planners", `{"name":"ann"}`).text_at("code")
    bo_code = root.post("/planners", `{"name":"bo"}`).text_at("code")
    expect join_with("a guess") == 403
    expect join_with(ann_code) == 204
    expect join_with(ann_code) == 403

    wait(day * 8)
    expect join_with(bo_code) == 403
  })
}

test "inviting someone again replaces their code, until they've joined" {
  with_server(() => {
    root = logged_in("root")
    first = root.post("/planners", `{"name":"ann"}`).text_at("code")
    second = root.post("/planners", `{"name":"ann"}`).text_at("code")
    expect join_with(first) == 403
    expect join_with(second) == 204
    expect root.post("/planners", `{"name":"ann"}`).status() == 409
  })
}

test "inviting someone again keeps the role that they were given" {
  with_eng_and_ops((_, _) => {
    root = logged_in("root")
    first = root.post("/planners", `{"name":"gil"}`)
    _ = root.put("/planners/{first.text_at("id")}/role", `{"role":"finance"}`)
    second = root.post("/planners", `{"name":"gil"}`)
    expect second.status() == 201 and second.text_at("role") == "finance"
    expect [first, second].map(reply => join_with(reply.text_at("code"), "gil password"))
      == [403, 204]

    gil = logged_in("gil")
    expect numbers(type_total(gil, "*/*/*", 92, gil.get("/grid"))) == [60, 20, 12, 0]
  })
}

test "only an admin manages accounts" {
  with_server(() => {
    root = logged_in("root")
    id = add_planner(root, "bo")
    for planner in [new_manager(root, "ann"), new_finance(root, "fay")] {
      expect planner.get("/planners").status() == 403
      expect planner.post("/planners", `{"name":"cy"}`).status() == 403
      expect planner.put("/planners/{id}/role", `{"role":"finance"}`).status() == 403
      expect planner.delete("/planners/{id}").status() == 403
    }

    expect root.put("/planners/{id}/role", `{"role":"admin"}`).status() == 400
    expect root.get("/planners").int_at("planners.size") == 4
  })
}

test "a new role and a removal apply from the next request" {
  with_server(() => {
    root = logged_in("root")
    id = add_planner(root, "ann")
    ann = logged_in("ann")
    expect ann.post("/axes", `{"quarters":["Q1"]}`).status() == 403

    expect root.put("/planners/{id}/role", `{"role":"finance"}`).text_at("role") == "finance"
    expect ann.post("/axes", `{"quarters":["Q1"]}`).status() == 200

    expect root.delete("/planners/{id}").status() == 204
    expect ann.post("/axes", `{"quarters":["Q2"]}`).status() == 401
  })
}

test "an admin can't be removed or given a lower role" {
  with_server(() => {
    root = logged_in("root")
    id = root.get("/planners").text_at("planners.0.id")
    expect root.put("/planners/{id}/role", `{"role":"finance"}`).status() == 403
    expect root.delete("/planners/{id}").status() == 403
  })
}

test "logging out ends just that session" {
  with_server(() => {
    (first, second) = (logged_in("root"), logged_in("root"))
    expect first.post("/logout", "").status() == 204
    expect first.get("/grid").status() == 401
    expect second.get("/grid").status() == 200
  })
}

test "a new password needs the old one, and ends the old sessions" {
  with_server(() => {
    root = logged_in("root")
    expect root.put("/password", `{"old_password":"a guess","new_password":"another one"}`).status()
      == 403

    changed = root.put("/password", `{"old_password":"root password","new_password":"another one"}`)
    expect root.get("/grid").status() == 401
    expect root.with_login(changed).get("/grid").status() == 200
  })
}
