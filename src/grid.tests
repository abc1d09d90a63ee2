import time
import server/scenarios { anonymous, wait }
import ./helpers { add_small_grid, logged_in, new_manager, type_cell, with_server }

with scenarios

test "a new grid has a blank cell for each combination of names" {
  with_server(() => {
    root = logged_in("root")
    expect root.get("/grid").int_at("cells.size") == 0
    add_small_grid(root)

    grid = new_manager(root, "ann").get("/grid")
    expect grid.int_at("cells.size") == 8
    expect grid.int_at("cells.7.people") == 0
    expect grid.text_at("cells.7.origin.kind") == "blank"
    expect grid.text_at("cells.7.origin.by") == "root"
    expect anonymous().get("/grid").status() == 401
  })
}

test "a query narrows the grid, and has to use its names" {
  with_server(() => {
    root = logged_in("root")
    add_small_grid(root)
    part = root.get("/grid?department=Sales&quarter=Q1")
    expect part.int_at("cells.size") == 2
    expect part.text_at("cells.1.department") == "Sales"
      and part.text_at("cells.1.location") == "Rome"
    expect root.get("/grid?department=Oslo").status() == 404
  })
}

test "an origin has the time of its change" {
  with_server(() => {
    root = logged_in("root")
    add_small_grid(root)
    wait(1h)
    sent = Clock.now()
    _ = type_cell(root, "Eng/Oslo/Q1", 3)
    answered = Clock.now()
    wait(1h)

    at = time.parse(root.get("/grid").text_at("cells.0.origin.at")) else panic("it isn't a time")
    expect sent.ms() <= at.ms() <= answered.ms()
  })
}
