import json
import server/scenarios { Reply, TestClient, power_loss, start }
import ./helpers {
  copy_quarter, lock_total, locks_in, logged_in, new_finance, numbers, paths, put_lock, refusal,
  remove_name, total_numbers, type_cell, type_total, unlock_total, with_eng_and_ops, with_server,
}

with scenarios

fn send_copy(planner: TestClient) -> Reply { copy_quarter(planner, "2027-Q4", ["2028-Q1"]) }
fn quarter(planner: TestClient, name: Str) -> Reply { planner.get("/grid?quarter={name}") }

fn origins(view: Reply, field: Str) -> List<Text> {
  List.filled_by(view.int_at("cells.size"), i => view.text_at("cells.{i}.origin.{field}"))
}

fn expect_copied_by_fay(view: Reply) {
  expect numbers(view) == [30, 10, 6, 0]
  for (field, value) in [("kind", "copied"), ("from", "2027-Q4"), ("by", "fay")] {
    expect origins(view, field).all(found => found == value)
  }
}

test "a new quarter starts with its source's numbers, and the source stays as it was" {
  with_eng_and_ops((_, fay) => {
    source = quarter(fay, "2027-Q4").json_at("cells")
    reply = send_copy(fay)
    expect reply.status() == 200 and reply.json_at("quarters") == `["2027-Q4","2028-Q1"]`
    expect reply.body == fay.get("/axes").body

    for _ in 0..2 {
      view = quarter(fay, "2028-Q1")
      expect_copied_by_fay(view)
      expect view.int_at("seen.version") == 5 and view.int_at("cells.0.origin.version") == 5
      expect view.text_at("cells.0.origin.at") == view.text_at("seen.at")
      expect paths(view, "totals")[5] == "*/*/2028-Q1"
      expect total_numbers(view)[5] == 46 and view.text_at("totals.5.origin.kind") == "sum"
      expect total_numbers(view)[0] == 92
      expect quarter(fay, "2027-Q4").json_at("cells") == source
      power_loss()
      start([])
    }
  })
}

test "only the numbers are copied, so a total spreads over a copy that its sender hadn't seen" {
  with_eng_and_ops((ann, fay) => {
    _ = put_lock(ann, "Eng/Lima/2027-Q4", true)
    earlier = fay.get("/grid")
    _ = send_copy(fay)
    view = quarter(fay, "2028-Q1")
    expect locks_in(view, "cells").is_empty() and not view.contains("last_edit")

    spread = type_total(fay, "*/*/2028-Q1", 69, earlier)
    expect numbers(spread) == [45, 15, 9, 0] and paths(spread, "unseen_edits").is_empty()
    expect origins(spread, "kind") == ["spread", "spread", "spread", "copied"]
  })
}

test "a location that's added with the copies is blank in every quarter" {
  with_eng_and_ops((_, fay) => {
    _ = fay.post(
      "/axes",
      `{"quarters":["2028-Q1","2028-Q2"],"locations":["Pune"],"copy_from":"2027-Q4"}`,
    )
    for name in ["2027-Q4", "2028-Q1", "2028-Q2"] {
      expect numbers(quarter(fay, name)) == [30, 10, 0, 6, 0, 0]
    }

    pune = fay.get("/grid?location=Pune")
    expect origins(pune, "kind") == List.filled(6, "blank") and not pune.contains(`"from"`)
    expect pune.int_at("seen.version") == 5 and total_numbers(pune)[0] == 138
  })
}

test "a quarter that the grid already has is left alone" {
  with_eng_and_ops((ann, fay) => {
    _ = send_copy(fay)
    _ = type_cell(ann, "Eng/Lima/2027-Q4", 35)
    before = fay.get("/grid").body
    expect send_copy(fay).status() == 200 and fay.get("/grid").body == before

    expect copy_quarter(fay, "2027-Q4", ["2028-Q1", "2028-Q2"]).status() == 200
    expect numbers(quarter(fay, "2028-Q2")) == [35, 10, 6, 0]
    expect_copied_by_fay(quarter(fay, "2028-Q1"))
  })
}

test "a quarter that's listed twice is copied once, and the source may be listed too" {
  with_eng_and_ops((_, fay) => {
    expect copy_quarter(fay, "2027-Q4", ["2028-Q1", "2027-Q4", "2028-Q1"]).status() == 200
    expect numbers(fay.get("/grid")) == [30, 30, 10, 10, 6, 6, 0, 0]
  })
}

test "a copy that's refused changes nothing" {
  with_eng_and_ops((ann, fay) => {
    before = (fay.get("/axes").body, fay.get("/grid").body)
    expect send_copy(ann).status() == 403
    expect refusal(copy_quarter(fay, "2028-Q1", ["2028-Q1"])) == "404 unknown_name"
    expect refusal(copy_quarter(fay, "Eng", ["2027-Q4"])) == "404 unknown_name"
    for body in [
      `{"quarters":["2028-Q1"],"copy_from":null}`,
      `{"quarters":["2028-Q1"],"copy_from":""}`,
      `{"quarters":["2028-Q1"],"copy_form":"2027-Q4"}`,
      `{"departments":["Sales"],"copy_from":"2027-Q4"}`,
      `{"quarters":[],"copy_from":"1999-Q1"}`,
    ] {
      expect fay.post("/axes", body).status() == 400
    }

    too_many = List.filled_by(2_000, i => "{i}")
    expect refusal(copy_quarter(fay, "1999-Q1", too_many)) == "404 unknown_name"
    expect refusal(copy_quarter(fay, "2027-Q4", too_many)) == "409 grid_too_large"
    expect (fay.get("/axes").body, fay.get("/grid").body) == before
  })
}

test "a copy that would raise a locked total is refused, until that's unlocked" {
  with_eng_and_ops((_, fay) => {
    raised = [("*/*/*", 46), ("Eng/*/*", 40), ("*/Oslo/*", 10), ("Ops/Lima/*", 6)]
    for (path, people) in raised[..] + [("Ops/Oslo/*", 0), ("*/*/2027-Q4", 46)] {
      expect lock_total(fay, path, people).status() == 200
    }

    for done, (path, people) in raised {
      before = (fay.get("/axes").body, fay.get("/grid").body)
      refused =
        fay.post("/axes", `{"quarters":["2028-Q1"],"locations":["Pune"],"copy_from":"2027-Q4"}`)
      expect refusal(refused) == "409 total_locked"
      expect paths(refused, "locked_totals") == raised[done..].map(total => "{total.0}")
      expect refused.int_at("locked_totals.0.people") == people
      expect (fay.get("/axes").body, fay.get("/grid").body) == before
      _ = unlock_total(fay, path)
    }

    // The two that are still locked gain nobody, and the source's isn't copied.
    expect send_copy(fay).status() == 200
    expect_copied_by_fay(quarter(fay, "2028-Q1"))
    expect locks_in(fay.get("/grid"), "totals") == ["*/*/2027-Q4 by fay", "Ops/Oslo/* by fay"]
  })
}

test "a locked grand total stops only a request that would otherwise add people" {
  with_eng_and_ops((_, fay) => {
    _ = send_copy(fay)
    expect lock_total(fay, "*/*/*", 92).status() == 200
    expect send_copy(fay).status() == 200
    blanks = `{"quarters":["2028-Q1"],"departments":["Sales"],"copy_from":"2027-Q4"}`
    expect fay.post("/axes", blanks).status() == 200
    expect origins(fay.get("/grid?department=Sales"), "kind") == List.filled(4, "blank")

    expect fay.post("/axes", `{"quarters":["2028-Q2"]}`).status() == 200
    expect copy_quarter(fay, "2028-Q2", ["2028-Q3"]).status() == 200
    expect refusal(copy_quarter(fay, "2027-Q4", List.filled_by(2_000, i => "{i}")))
      == "409 grid_too_large"
    expect total_numbers(fay.get("/grid"))[0] == 92
  })
}

test "a copy outlasts its source" {
  with_eng_and_ops((_, fay) => {
    _ = send_copy(fay)
    expect type_total(fay, "*/*/2027-Q4", 0, fay.get("/grid")).status() == 200
    expect remove_name(fay, "quarter", "2027-Q4").status() == 200
    expect_copied_by_fay(fay.get("/grid"))
    expect refusal(send_copy(fay)) == "404 unknown_name"
  })
}

test "copies can fill the grid to its limit, and no further" {
  set_time_limit(120s)
  with_server(() => {
    fay = new_finance(logged_in("root"), "fay")
    axes = json.object()
      .put("departments", List.filled_by(100, i => "d{i}"))
      .put("locations", List.filled_by(25, i => "l{i}"))
      .put("quarters", ["first"])
    _ = fay.post("/axes", axes.finish())
    _ = type_total(fay, "*/*/*", 10_000, fay.get("/grid?department=d0"))

    quarters = List.filled_by(20, i => "q{i}")
    expect refusal(copy_quarter(fay, "first", quarters)) == "409 grid_too_large"
    expect fay.get("/axes").json_at("quarters") == `["first"]`
    expect copy_quarter(fay, "first", quarters[..19]).status() == 200

    view = json.decode<Numbers>(fay.get("/grid").body)
    expect view.cells == List.filled(50_000, Number { people: 4 })
    expect view.totals[0].people == 200_000
  })
}

data Number { people: Int }
data Numbers is json.Json { cells: List<Number>, totals: List<Number> }
