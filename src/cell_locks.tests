import server/scenarios
import ./helpers {
  add_planner, add_small_grid, logged_in, new_finance, new_manager, numbers, put_lock, type_cell,
  with_server,
}

with scenarios

test "nobody can type in a locked cell" {
  with_server(() => {
    root = logged_in("root")
    add_small_grid(root)
    ann = new_manager(root, "ann")
    _ = type_cell(ann, "Eng/Oslo/Q1", 3)
    locked = put_lock(ann, "Eng/Oslo/Q1", true)
    expect locked.text_at("cells.0.lock.by") == "ann"
    expect locked.int_at("cells.0.origin.version") == 2
    for planner in [ann, root] {
      expect type_cell(planner, "Eng/Oslo/Q1", 4).text_at("error") == "locked"
    }

    expect numbers(put_lock(ann, "Eng/Oslo/Q1", false)) == [3]
    expect numbers(type_cell(ann, "Eng/Oslo/Q1", 4)) == [4]
  })
}

test "a lock has one holder, and only they or finance can lift it" {
  with_server(() => {
    root = logged_in("root")
    add_small_grid(root)
    (ann, bo, fay) = (new_manager(root, "ann"), new_manager(root, "bo"), new_finance(root, "fay"))
    for _ in 0..2 {
      expect put_lock(ann, "Eng/Oslo/Q1", true).int_at("cells.0.lock.version") == 2
    }

    expect put_lock(bo, "Eng/Oslo/Q1", true).status() == 409
    expect put_lock(bo, "Eng/Oslo/Q1", false).status() == 403
    for _ in 0..2 { expect put_lock(fay, "Eng/Oslo/Q1", false).status() == 200 }
    expect put_lock(bo, "Eng/Oslo/Q1", true).int_at("cells.0.lock.version") == 4
  })
}

test "a removed planner's lock stays, and doesn't pass to the next one of that name" {
  with_server(() => {
    root = logged_in("root")
    add_small_grid(root)
    id = add_planner(root, "ann")
    _ = put_lock(logged_in("ann"), "Eng/Oslo/Q1", true)
    expect root.delete("/planners/{id}").status() == 204

    expect put_lock(new_manager(root, "ann"), "Eng/Oslo/Q1", false).status() == 403
    expect root.get("/grid").text_at("cells.0.lock.by") == "ann"
    expect put_lock(root, "Eng/Oslo/Q1", false).status() == 200
  })
}
