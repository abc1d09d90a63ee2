import time
import server/scenarios { anonymous, wait }
import ./helpers {
  add_planner, add_small_grid, logged_in, new_finance, new_manager, numbers, put_lock, type_cell,
  with_server,
}

with scenarios

test "a new grid has a blank cell for each combination of names" {
  with_server(() => {
    root = logged_in("root")
    expect root.get("/grid").int_at("cells.size") == 0
    add_small_grid(root)

    grid = new_manager(root, "ann").get("/grid")
    expect grid.int_at("cells.size") == 8
    expect grid.int_at("cells.7.people") == 0
    expect grid.text_at("cells.7.origin.kind") == "blank"
    expect grid.text_at("cells.7.origin.by") == "root"
    expect anonymous().get("/grid").status() == 401
  })
}

test "a query narrows the grid, and has to use its names" {
  with_server(() => {
    root = logged_in("root")
    add_small_grid(root)
    part = root.get("/grid?department=Sales&quarter=Q1")
    expect part.int_at("cells.size") == 2
    expect part.text_at("cells.1.department") == "Sales"
      and part.text_at("cells.1.location") == "Rome"
    expect root.get("/grid?department=Oslo").status() == 404
  })
}

test "nobody can type in a locked cell" {
  with_server(() => {
    root = logged_in("root")
    add_small_grid(root)
    ann = new_manager(root, "ann")
    _ = type_cell(ann, "Eng/Oslo/Q1", 3)
    locked = put_lock(ann, "Eng/Oslo/Q1", true)
    expect locked.text_at("cells.0.lock.by") == "ann"
    expect locked.int_at("cells.0.origin.version") == 2
    for planner in [ann, root] {
      expect type_cell(planner, "Eng/Oslo/Q1", 4).text_at("error") == "locked"
    }

    expect numbers(put_lock(ann, "Eng/Oslo/Q1", false)) == [3]
    expect numbers(type_cell(ann, "Eng/Oslo/Q1", 4)) == [4]
  })
}

test "a lock has one holder, and only they or finance can lift it" {
  with_server(() => {
    root = logged_in("root")
    add_small_grid(root)
    (ann, bo, fay) = (new_manager(root, "ann"), new_manager(root, "bo"), new_finance(root, "fay"))
    for _ in 0..2 {
      expect put_lock(ann, "Eng/Oslo/Q1", true).int_at("cells.0.lock.version") == 2
    }

    expect put_lock(bo, "Eng/Oslo/Q1", true).status() == 409
    expect put_lock(bo, "Eng/Oslo/Q1", false).status() == 403
    for _ in 0..2 { expect put_lock(fay, "Eng/Oslo/Q1", false).status() == 200 }
    expect put_lock(bo, "Eng/Oslo/Q1", true).int_at("cells.0.lock.version") == 4
  })
}

test "a removed planner's lock stays, and doesn't pass to the next one of that name" {
  with_server(() => {
    root = logged_in("root")
    add_small_grid(root)
    id = add_planner(root, "ann")
    _ = put_lock(logged_in("ann"), "Eng/Oslo/Q1", true)
    expect root.delete("/planners/{id}").status() == 204

    expect put_lock(new_manager(root, "ann"), "Eng/Oslo/Q1", false).status() == 403
    expect root.get("/grid").text_at("cells.0.lock.by") == "ann"
    expect put_lock(root, "Eng/Oslo/Q1", false).status() == 200
  })
}

test "an origin has the time of its change" {
  with_server(() => {
    root = logged_in("root")
    add_small_grid(root)
    wait(1h)
    sent = Clock.now()
    _ = type_cell(root, "Eng/Oslo/Q1", 3)
    answered = Clock.now()
    wait(1h)

    at = time.parse(root.get("/grid").text_at("cells.0.origin.at")) else panic("it isn't a time")
    expect sent.ms() <= at.ms() <= answered.ms()
  })
}
