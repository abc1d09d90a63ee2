// Tests of the whole server: callers who act at the same time, failures, and who may use a route.
import json
import tasks
import server/access_test { Customer }
import server/request_search
import server/scenarios { Reply, anonymous, kill, main_host, power_loss, start }
import server/two_worlds
import ./helpers {
  add_planner, add_small_grid, cell_body, copy_quarter, lock_total, logged_in, new_finance,
  new_manager, numbers, put_cells, put_lock, remove_name, type_cell, type_cells, type_total,
  unlock_total, with_company, with_server,
}

with scenarios

test "an edit that races with two totals is kept, in whatever order they arrive" {
  with_server(() => {
    root = logged_in("root")
    add_small_grid(root)
    (ann, fay) = (new_manager(root, "ann"), new_finance(root, "fay"))
    view = type_total(fay, "*/*/*", 80, fay.get("/grid"))

    replies = simulate(only: [], () => tasks.map_index(3, i => match i {
      0 => type_cell(ann, "Eng/Oslo/Q1", 7)
      1 => type_total(fay, "Eng/*/*", 100, view)
      else => type_total(root, "*/*/Q1", 60, view)
    }))

    expect replies.map(reply => numbers(reply).sum()) == [7, 100, 60]
    expect numbers(root.get("/grid"))[0] == 7
  })
}

test "a lock that races with a total keeps the number that its reply showed" {
  with_server(() => {
    root = logged_in("root")
    add_small_grid(root)
    ann = new_manager(root, "ann")
    view = root.get("/grid")

    (locked, _) = simulate(
      only: [],
      () => tasks.all(
        () => put_lock(ann, "Eng/Oslo/Q1", true),
        () => type_total(root, "*/*/*", 80, view),
      ),
    )

    after = numbers(root.get("/grid"))
    expect after[0] == numbers(locked)[0] and after.sum() == 80
  })
}

test "of planners who race for a lock, just one is told that they have it" {
  with_server(() => {
    root = logged_in("root")
    add_small_grid(root)
    names = ["ann", "bo", "cy"]
    managers = names.map(name => new_manager(root, name))

    statuses = simulate(
      only: [],
      () => tasks.map_index(3, i => put_lock(managers[i], "Eng/Oslo/Q1", true).status()),
    )

    holder = root.get("/grid").text_at("cells.0.lock.by")
    expect statuses == names.map(name => if name == holder { 200 } else { 409 })
  })
}

test "when an edit races with the removal of its name, just one of them is accepted" {
  with_server(() => {
    root = logged_in("root")
    add_small_grid(root)
    ann = new_manager(root, "ann")

    (edited, removed) = simulate(
      only: [],
      () => tasks.all(
        () => type_cell(ann, "Eng/Rome/Q1", 7).status(),
        () => remove_name(root, "location", "Rome").status(),
      ),
    )

    after = numbers(root.get("/grid"))
    expect (edited, removed, after.size, after.sum()) is (200, 409, 8, 7) | (404, 200, 4, 0)
  })
}

test "a total that races with its sender's demotion is saved only if it's accepted" {
  with_server(() => {
    root = logged_in("root")
    add_small_grid(root)
    id = add_planner(root, "fay")
    _ = root.put("/planners/{id}/role", `{"role":"finance"}`)
    (fay, view) = (logged_in("fay"), root.get("/grid"))

    (_, status) = simulate(
      only: [],
      () => tasks.all(
        () => root.put("/planners/{id}/role", `{"role":"manager"}`),
        () => type_total(fay, "*/*/*", 80, view).status(),
      ),
    )

    expect (status, numbers(root.get("/grid")).sum()) is (200, 80) | (403, 0)
  })
}

test "when a total's lock races with an edit beneath it, just one of them is accepted" {
  with_company((ann, fay) => {
    (locked, edited) = simulate(
      only: [],
      () => tasks.all(
        () => lock_total(fay, "Eng/*/Q1", 40).status(),
        () => type_cell(ann, "Eng/Lima/Q1", 27).status(),
      ),
    )

    expect (locked, edited, numbers(fay.get("/grid"))[0]) is (200, 409, 30) | (409, 200, 27)
  })
}

test "a locked total keeps its number as a move races with two totals" {
  with_company((ann, fay) => {
    root = logged_in("root")
    view = lock_total(fay, "*/*/Q1", 100)

    statuses = simulate(only: [], () => tasks.map_index(3, i => match i {
      0 => type_cells(ann, [("Sales/Lima/Q1", 11), ("Sales/Oslo/Q1", 9)]).status()
      1 => type_total(fay, "Eng/*/Q1", 52, view).status()
      else => type_total(root, "Ops/*/Q1", 50, view).status()
    }))

    after = numbers(root.get("/grid?quarter=Q1"))
    expect after.sum() == 100 and (after[..2].sum() == 52 or after[2..4].sum() == 50)
    expect statuses == [if after[4..] == [11, 9] { 200 } else { 409 }, 200, 200]
  })
}

test "of planners who race to move people from the same screen, just one is accepted" {
  with_company((ann, fay) => {
    root = logged_in("root")
    statuses = simulate(only: [], () => tasks.map_index(3, i => {
      planner = [ann, fay, root][i]
      if i == 0 {
        return type_cell(planner, "Eng/Lima/Q1", 20, was: 30).status()
      }

      moved = [cell_body("Eng/Lima/Q1", 20 + i, was: 30), cell_body("Eng/Oslo/Q1", 20 - i, was: 10)]
      put_cells(planner, moved).status()
    }))

    winner = numbers(root.get("/grid"))[0] - 20
    expect 0 <= winner < 3
    expect statuses == List.filled_by(3, i => if i == winner { 200 } else { 409 })
  })
}

test "copies that race with each other and with a move each take their source at one moment" {
  with_company((ann, fay) => {
    root = logged_in("root")
    statuses = simulate(only: [], () => tasks.map_index(3, i => match i {
      0 => type_cells(ann, [("Eng/Lima/Q1", 25), ("Sales/Oslo/Q1", 10)]).status()
      1 => copy_quarter(fay, "Q1", ["Q3", "Q4"]).status()
      else => copy_quarter(root, "Q1", ["Q4", "Q3"]).status()
    }))

    expect statuses == [200, 200, 200] and fay.get("/grid").int_at("seen.version") == 9
    copied = numbers(fay.get("/grid?quarter=Q3"))
    expect copied == [30, 10, 24, 16, 15, 5] or copied == [25, 10, 24, 16, 15, 10]
    expect numbers(fay.get("/grid?quarter=Q4")) == copied
  })
}

test "when a copy races with the grand total's lock, just one of them is accepted" {
  with_company((_, fay) => {
    root = logged_in("root")
    (locked, copied) = simulate(
      only: [],
      () => tasks.all(
        () => lock_total(root, "*/*/*", 100).status(),
        () => copy_quarter(fay, "Q1", ["Q3"]).status(),
      ),
    )

    expect (locked, copied, numbers(fay.get("/grid")).sum()) is (200, 409, 100) | (409, 200, 200)
  })
}

test "whatever fails, a copy is saved whole or not at all" {
  set_time_limit(120s)
  with_server(() => {
    root = logged_in("root")
    add_small_grid(root)
    _ = type_total(root, "*/*/Q1", 12, root.get("/grid"))

    reply = simulate(() => copy_quarter(root, "Q1", ["Q3"]))
    power_loss()
    start([])

    is_added = root.get("/axes").int_at("quarters.size") == 3
    expect is_added or reply.end is not :status(200)
    quarters: List<Int> = if is_added { [3, 0, 3] } else { [3, 0] }
    expect numbers(root.get("/grid")) == quarters + quarters + quarters + quarters
  })
}

test "whatever fails, a list of cells or a pair of spreads is saved whole or not at all" {
  set_time_limit(120s)
  with_server(() => {
    root = logged_in("root")
    add_small_grid(root)
    _ = type_total(root, "*/*/*", 80, root.get("/grid"))
    view = lock_total(root, "*/*/*", 80)

    is_list = each(true, false)
    reply = simulate(() => if is_list {
      type_cells(root, [("Eng/Oslo/Q1", 13), ("Sales/Rome/Q2", 7)])
    } else {
      type_total(root, "Eng/*/*", 52, view)
    })

    power_loss()
    start([])

    after = numbers(root.get("/grid"))
    whole = if is_list { [13, 10, 10, 10, 10, 10, 10, 7] } else { [13, 13, 13, 13, 7, 7, 7, 7] }
    expect after == whole or (after == List.filled(8, 10) and reply.end is not :status(200))
    expect type_cell(root, "Eng/Oslo/Q1", 0).text_at("error") == "total_locked"
  })
}

test "whatever fails, an edit and a lock that were acknowledged still hold their cells" {
  with_server(() => {
    root = logged_in("root")
    add_small_grid(root)
    view = root.get("/grid")

    (edited, locked) =
      simulate(() => (type_cell(root, "Eng/Oslo/Q1", 3), put_lock(root, "Eng/Oslo/Q2", true)))
    power_loss()
    start([])

    _ = type_total(root, "*/*/*", 80, view)
    after = numbers(root.get("/grid"))
    expect after.sum() == 80
    expect after[0] == 3 or edited.end is not :status(200)
    expect after[1] == 0 or locked.end is not :status(200)
  })
}

test "whatever fails, a spread is saved whole or not at all, and a retry doesn't repeat it" {
  with_server(() => {
    root = logged_in("root")
    add_small_grid(root)
    view = root.get("/grid")
    keyed = root.with_header("idempotency-key", "k")

    reply = simulate(() => type_total(keyed, "*/*/*", 16, view))
    after = numbers(root.get("/grid"))
    expect after == List.filled(8, 2)
      or (after == List.filled(8, 0) and reply.end is not :status(200))

    expect type_total(keyed, "*/*/*", 16, view).status() == 200
    _ = type_cell(root, "Eng/Oslo/Q1", 9)
    expect type_total(keyed, "*/*/*", 16, view).status() == 200
    expect numbers(root.get("/grid")) == [9, 2, 2, 2, 2, 2, 2, 2]
  })
}

// Takes a backup, runs `lost`, and then starts the server again from that backup.
fn undone_by_restore(lost: fn() -> Reply) -> Reply {
  kill()
  backup = main_host().edit_disk(disk => copy disk.files)
  start([])
  reply = lost()
  kill()
  main_host().edit_disk(disk => disk.files = backup)
  start([])
  reply
}

test "a view from before a restore doesn't pass for one that showed a later edit" {
  with_server(() => {
    root = logged_in("root")
    add_small_grid(root)
    view = undone_by_restore(() => type_total(root, "*/*/*", 16, root.get("/grid")))
    edited = type_cell(root, "Eng/Oslo/Q1", 7)
    expect edited.int_at("seen.version") == view.int_at("seen.version")

    reply = type_total(root, "*/*/*", 30, view)
    expect numbers(root.get("/grid"))[0] == 7
    expect reply.status() == 409 and reply.text_at("error") == "unknown_version"
  })
}

test "a view that's no newer than the backup still works after a restore" {
  with_server(() => {
    root = logged_in("root")
    add_small_grid(root)
    view = root.get("/grid")
    _ = undone_by_restore(() => type_total(root, "*/*/*", 16, view))
    _ = type_cell(root, "Eng/Oslo/Q1", 7)
    expect numbers(type_total(root, "Eng/Oslo/*", 30, view)) == [7, 23]
  })
}

test "neither a stranger nor a removed planner can tell what's in a cell" {
  set_time_limit(5m)
  two_worlds.run(with_server, worlds => {
    root = logged_in("root")
    add_small_grid(root)
    id = add_planner(root, "ann")
    ann = logged_in("ann")
    expect root.delete("/planners/{id}").status() == 204

    _ = worlds.secretly_either(
      owner: root,
      outsiders: [ann, anonymous()],
      () => type_cell(root, "Eng/Oslo/Q1", 3),
      () => type_cell(root, "Eng/Oslo/Q1", 4),
    )
  })
}

// Sends each route a request that works, for the next two tests to copy and vary.
fn set_up_team(name: Str) -> Customer {
  root = logged_in("root")
  (finance, manager) = (new_finance(root, "{name}-finance"), new_manager(root, "{name}-manager"))
  _ = add_planner(root, "{name}-spare")
  axes = json.object()
    .put("departments", ["{name}", "{name} old"])
    .put("locations", ["Oslo"])
    .put("quarters", ["Q1", "Q2"])
  _ = finance.post("/axes", axes.finish())
  _ = remove_name(finance, "department", "{name} old")
  _ = copy_quarter(finance, "Q1", ["Q3"])
  _ = type_cell(manager, "{name}/Oslo/Q1", 2)
  _ = put_lock(manager, "{name}/Oslo/Q1", true)
  _ = type_total(finance, "{name}/*/*", 5, finance.get("/grid"))
  _ = put_lock(manager, "{name}/Oslo/Q1", false)
  _ = lock_total(finance, "{name}/Oslo/*", 5)
  _ = type_cells(manager, [("{name}/Oslo/Q1", 1), ("{name}/Oslo/Q2", 4), ("{name}/Oslo/Q3", 0)])
  _ = unlock_total(finance, "{name}/Oslo/*")
  _ = lock_total(finance, "{name}/*/Q2", 4)
  Customer {
    people: [finance, manager],
    staff: [root],
    staff_only: ["/planners/*"],
    refused: [(manager, "POST PUT /axes/* /total /total/lock")],
  }
}

test "a stranger gets nothing, and each role is kept to its routes" {
  set_time_limit(5m)
  access_test.run(with_server, set_up_team, [:shared("/*")])
}

test "no sequence of requests breaks a rule" (seed: request_search.Seed) {
  set_time_limit(5m)
  request_search.run(with_server, seed, set_up_team)
}
