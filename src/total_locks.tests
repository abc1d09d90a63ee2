import server/scenarios { power_loss, start }
import ./helpers {
  add_planner, lock_total, locks_in, logged_in, new_finance, numbers, paths, put_lock, refusal,
  remove_name, type_cell, unlock_total, with_company, with_server,
}

with scenarios

test "finance locks a total at its present number, and any of them may unlock it" {
  with_company((ann, fay) => {
    gus = new_finance(logged_in("root"), "gus")
    expect lock_total(ann, "Eng/*/Q1", 40).status() == 403
    changed = lock_total(fay, "Eng/*/Q1", 41)
    expect refusal(changed) == "409 total_changed" and changed.int_at("people") == 40
    for _ in 0..2 {
      locked = lock_total(fay, "Eng/*/Q1", 40)
      expect numbers(locked) == [30, 10] and locked.int_at("seen.version") == 8
    }

    expect refusal(lock_total(gus, "Eng/*/Q1", 40)) == "409 locked"
    for planner in [fay, gus] {
      expect refusal(lock_total(planner, "Eng/*/Q1", 41)) == "409 total_changed"
    }

    power_loss()
    start([])
    lima = ann.get("/grid?location=Lima")
    expect locks_in(lima, "totals") == ["Eng/*/Q1 by fay"] and locks_in(lima, "cells").is_empty()

    expect unlock_total(ann, "Eng/*/Q1").status() == 403
    for _ in 0..2 {
      unlocked = unlock_total(gus, "Eng/*/Q1")
      expect locks_in(unlocked, "totals").is_empty() and unlocked.int_at("seen.version") == 9
    }
  })
}

test "locking a total changes no number or origin" {
  with_company((_, fay) => {
    before = fay.get("/grid")
    locked = lock_total(fay, "*/*/*", 100)
    expect locked.json_at("cells") == before.json_at("cells")
    expect locked.json_at("totals.0.origin") == before.json_at("totals.0.origin")

    unlocked = fay.put("/total/lock", `{"locked":false,"people":7}`)
    expect unlocked.json_at("totals") == before.json_at("totals")
  })
}

test "a lock that's unclear is refused, and isn't taken for the grand total's" {
  with_company((_, fay) => {
    before = fay.get("/grid")
    expect refusal(lock_total(fay, "Legal/*/*", 0)) == "404 unknown_name"
    expect refusal(unlock_total(fay, "Legal/*/*")) == "404 unknown_name"
    expect refusal(lock_total(fay, "Eng/Lima/Q1", 30)) == "400 not_a_total"
    for body in [
      `{"locked":true}`,
      `{"people":100}`,
      `{"locked":true,"people":null}`,
      `{"locked":true,"people":-1}`,
      `{"locked":true,"people":100,"quarter":null}`,
      `{"locked":true,"people":100,"quarter":""}`,
      `{"locked":true,"people":100,"quarters":"Q1"}`,
    ] {
      expect fay.put("/total/lock", body).status() == 400
    }

    expect fay.get("/grid").body == before.body
  })
}

test "a grid with no cells has no total to lock" {
  with_server(() => {
    root = logged_in("root")
    expect refusal(lock_total(root, "*/*/*", 0)) == "409 empty_grid"
    expect refusal(unlock_total(root, "*/*/*")) == "409 empty_grid"
  })
}

test "a total's lock outlasts its holder's role and account" {
  with_company((ann, _) => {
    root = logged_in("root")
    id = add_planner(root, "gus")
    _ = root.put("/planners/{id}/role", `{"role":"finance"}`)
    _ = lock_total(logged_in("gus"), "Eng/*/Q1", 40)

    _ = root.put("/planners/{id}/role", `{"role":"manager"}`)
    expect unlock_total(logged_in("gus"), "Eng/*/Q1").status() == 403
    expect root.delete("/planners/{id}").status() == 204
    expect locks_in(ann.get("/grid"), "totals") == ["Eng/*/Q1 by gus"]
    expect locks_in(unlock_total(root, "Eng/*/Q1"), "totals").is_empty()
  })
}

test "a locked total covers cells that are added later, and can't be left with none" {
  with_company((_, fay) => {
    _ = lock_total(fay, "*/*/Q2", 0)
    expect refusal(remove_name(fay, "quarter", "Q2")) == "409 name_in_use"
    _ = fay.post("/axes", `{"locations":["Pune"]}`)
    expect refusal(type_cell(fay, "Eng/Pune/Q2", 1)) == "409 total_locked"
    expect remove_name(fay, "location", "Pune").status() == 200
    _ = unlock_total(fay, "*/*/Q2")
    expect remove_name(fay, "quarter", "Q2").status() == 200
  })
}

test "an axis's last name stays while any total is locked" {
  with_server(() => {
    root = logged_in("root")
    _ = root.post("/axes", `{"departments":["Eng"],"locations":["Eng","Oslo"],"quarters":["Q1"]}`)
    _ = lock_total(root, "Eng/*/*", 0)
    expect remove_name(root, "location", "Eng").status() == 200

    before = root.get("/grid")
    expect refusal(remove_name(root, "location", "Oslo")) == "409 name_in_use"
    expect root.get("/grid").body == before.body
  })
}

test "an edit that would change locked totals names just those, as a view shows them" {
  with_company((ann, fay) => {
    for (path, people) in [("Eng/*/Q1", 40), ("Ops/*/*", 40), ("*/*/Q1", 100), ("Eng/*/*", 40)] {
      _ = lock_total(fay, path, people)
    }

    before = fay.get("/grid")
    for planner in [ann, fay] {
      refused = type_cell(planner, "Eng/Lima/Q1", 27)
      expect refusal(refused) == "409 total_locked"
      expect paths(refused, "locked_totals") == ["Eng/*/*", "*/*/Q1", "Eng/*/Q1"]
      expect refused.json_at("locked_totals.0") == before.json_at("totals.1")
    }

    expect fay.get("/grid").body == before.body
  })
}

test "beneath a locked total, a cell's number can still be confirmed, and the cell locked" {
  with_company((ann, fay) => {
    _ = lock_total(fay, "Eng/*/Q1", 40)
    expect type_cell(ann, "Eng/Lima/Q1", 30).int_at("cells.0.last_edit.version") == 9
    expect put_lock(ann, "Eng/Lima/Q1", true).status() == 200
    expect refusal(type_cell(ann, "Eng/Lima/Q1", 27)) == "409 locked"
  })
}
