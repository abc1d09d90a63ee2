// These tests break each rule in `State.rules` on purpose. The routes never do, so nothing else
// would notice if a rule were weakened or removed.
import ./cell { Seen, TotalEdit }

const here = Place { department: "Eng", location: "Oslo", quarter: "Q1" }
const elsewhere = Place { ..here, quarter: "Q2" }

// Bo made version 1, and Ann typed 5 here as version 2. Each test's change is Ann's.
const edited = Cell { people: 5, set_in: 2, edited_in: 2 }
const locked = Cell { ..edited, locked_in: 2 }
const locked_by_bo = Cell { ..edited, locked_in: 1 }

// Of these totals, only the first is locked.
const agreed = Scope { department: "Ops" }
const open = Scope { department: "Sales" }

fn State.add_change(edit self, take action: Action, planner: Str = "ann") {
  @version += 1
  @changes.put(@version, Change {
    planner_id: planner,
    planner_name: planner,
    at: Moment.epoch(),
    action,
  })
}

// Returns the rule that stops this edit of a grid at version 2, which has just this cell.
fn broken_rule(cell: Cell, role: access.Role, make_edit: fn(edit State)) -> Text? {
  var before = State {}
  before.add_change(:add_names, "bo")
  before.add_change(:edit_cell(here, cell.people))
  before.cells.put(here, cell)
  before.cell_lists.put(1, [])
  before.locked_totals.put(agreed.key(), 1)
  before.removed_admins.put("root", Moment.epoch())
  var after = copy before, tx = saved_state.fake_tx("ann", Moment.epoch(), role.rank)
  make_edit(edit after)
  saved_state.run_rules(before, after, edit tx)
  tx.broken_rule.map(broken => "{broken.text()}")
}

test "only finance changes the axes" {
  expect broken_rule(edited, :finance, state => state.names.put(("quarter", "Q2"), "Q2")) is none
  expect broken_rule(edited, :manager, state => state.names.put(("quarter", "Q2"), "Q2"))
    == "only finance changes the axes"
}

test "a recorded change is never altered" {
  expect broken_rule(edited, :finance, state => state.cell_lists.remove(1))
    == "a recorded change is never altered"
  expect broken_rule(edited, :finance, state => state.changes.remove(1))
    == "a recorded change is never altered"
}

test "a change is recorded as its maker's" {
  expect broken_rule(edited, :finance, state => state.add_change(:add_names, "bo"))
    == "a change is recorded as its maker's"
}

test "the version goes up by one recorded change at a time" {
  rule = "the version goes up by one recorded change at a time"
  expect broken_rule(edited, :finance, state => state.add_change(:add_names)) is none
  expect broken_rule(edited, :finance, state => state.version = 1) == rule
  expect broken_rule(edited, :finance, state => state.version = 3) == rule
  expect broken_rule(edited, :finance, state => {
    for _ in 0..2 { state.add_change(:add_names) }
  }) == rule
}

fn type_six(edit state: State, set_in: Version) {
  state.add_change(:edit_cell(here, 6))
  _ = state.cells.update(here, cell => {
    cell.people = 6
    cell.set_in = set_in
    cell.edited_in = 3
  })
}

test "a new number names the change that it came from" {
  expect broken_rule(edited, :manager, state => type_six(edit state, 3)) is none
  expect broken_rule(edited, :manager, state => type_six(edit state, 2))
    == "a new number names the change that it came from"
}

// Returns the rule that stops a change from recording `action` and turning `was` into `cell`.
fn rule_against(was: Cell, role: access.Role, action: Action, cell: Cell) -> Text? {
  broken_rule(was, role, state => {
    state.add_change(action)
    state.cells.put(here, cell)
  })
}

test "a number can't come from a change that's about something else" {
  seen = Seen { version: 2, scope: Scope {} }
  sales = TotalEdit { scope: Scope { department: "Sales" }, target: 6, seen }
  action = each(Action.add_names, :edit_cell(elsewhere, 6), :edit_total(sales), :unlock(here))
  expect rule_against(edited, :finance, action, Cell { ..edited, people: each(5, 6), set_in: 3 })
    == "a new number names the change that it came from"
}

// Returns the rule that stops a change from copying the quarter `source` and adding this cell.
fn rule_against_copy(source: Name, cell: Cell) -> Text? {
  broken_rule(edited, :finance, state => {
    state.add_change(:copy_quarter(source))
    state.cells.put(elsewhere, cell)
  })
}

test "a copy adds only its source's numbers and blank cells, and overwrites nothing" {
  rule = "a new number names the change that it came from"
  copied = Cell { people: 5, set_in: 3, is_copied: true }
  expect rule_against_copy("Q1", copied) is none
  expect rule_against_copy("Q1", Cell { set_in: 3 }) is none
  expect rule_against_copy("Q1", Cell { ..copied, people: 6 }) == rule
  expect rule_against_copy("Q1", Cell { ..copied, is_copied: false }) == rule
  expect rule_against_copy("Q3", copied) == rule
  expect rule_against(edited, :finance, :copy_quarter("Q1"), Cell { ..copied, edited_in: 2 })
    == rule
}

test "a total changes a cell outside itself only if that's beneath every locked total above it" {
  seen = Seen { version: 2, scope: Scope {} }
  typed = TotalEdit { scope: Scope { ..agreed, quarter: "Q1" }, target: 6, seen }
  expect rule_against(edited, :finance, :edit_total(typed), Cell { ..edited, people: 6, set_in: 3 })
    == "a new number names the change that it came from"
}

test "an edit is saved and marked in its cell" {
  marked = Cell { people: 6, set_in: 3, edited_in: 3 }
  expect rule_against(edited, :manager, :edit_cell(here, 6), marked) is none
  for cell in [Cell { ..marked, edited_in: 2 }, Cell { ..marked, people: 7 }, edited] {
    expect rule_against(edited, :manager, :edit_cell(here, 6), cell)
      == "an edit is saved and marked in its cell"
  }
}

// Returns the rule that stops a change from recording this list and saving `cell` here.
fn rule_against_list(places: [Place], cell: Cell) -> Text? {
  broken_rule(edited, :manager, state => {
    state.add_change(:edit_cells)
    state.cell_lists.put(3, places.map(place => CellEdit { place, people: 6 }))
    state.cells.put(here, cell)
  })
}

test "a list of edits is saved and marked in each of its cells, and in no other" {
  marked = Cell { people: 6, set_in: 3, edited_in: 3 }
  rule = "an edit is saved and marked in its cell"
  expect rule_against_list([here], marked) is none
  expect rule_against_list([here], Cell { ..marked, edited_in: 2 }) == rule
  expect rule_against_list([here, elsewhere], marked) == rule
  expect rule_against_list([elsewhere], marked) == "a new number names the change that it came from"
  expect rule_against_list([elsewhere], Cell { ..edited, edited_in: 3 })
    == "only an edit of a cell changes its mark"
}

test "only an edit of a cell changes its mark" {
  for cell in [Cell { ..edited, edited_in: none }, Cell { ..edited, edited_in: 1 }] {
    expect rule_against(edited, :finance, :add_names, cell)
      == "only an edit of a cell changes its mark"
  }
}

test "a locked cell keeps its number" {
  expect rule_against(locked, :finance, :unlock(here), edited) is none
  expect broken_rule(locked, :finance, state => type_six(edit state, 3))
    == "a locked cell keeps its number"
  expect broken_rule(locked, :finance, state => state.cells.remove(here))
    == "a locked cell keeps its number"
}

test "only a cell with no people is removed" {
  expect broken_rule(Cell { ..edited, people: 0 }, :finance, state => state.cells.remove(here))
    is none
  expect broken_rule(edited, :finance, state => state.cells.remove(here))
    == "only a cell with no people is removed"
}

test "a new lock is its maker's" {
  rule = "a new lock is its maker's"
  newly_locked = Cell { ..edited, locked_in: 3 }
  expect rule_against(edited, :manager, :lock(here), newly_locked) is none
  expect rule_against(edited, :manager, :lock(here), locked_by_bo) == rule
  expect rule_against(edited, :manager, :lock(elsewhere), newly_locked) == rule
}

test "a lock ends only by an unlock from its holder or finance" {
  rule = "a lock ends only by an unlock from its holder or finance"
  expect rule_against(locked, :manager, :unlock(here), edited) is none
  expect rule_against(locked_by_bo, :finance, :unlock(here), edited) is none
  expect rule_against(locked_by_bo, :manager, :unlock(here), edited) == rule
  expect rule_against(locked, :finance, :unlock(elsewhere), edited) == rule
  expect rule_against(locked_by_bo, :finance, :lock(here), Cell { ..edited, locked_in: 3 }) == rule
  expect broken_rule(locked, :finance, state => state.cells.put(here, edited)) == rule
}

fn spread_six(edit state: State, seen_version: Version) {
  seen = Seen { version: seen_version, scope: Scope {} }
  state.add_change(:edit_total(TotalEdit { scope: Scope {}, target: 6, seen }))
  state.cells.put(here, Cell { ..edited, people: 6, set_in: 3 })
}

test "only finance types over a total" {
  expect broken_rule(edited, :finance, state => spread_six(edit state, 2)) is none
  expect broken_rule(edited, :manager, state => spread_six(edit state, 2))
    == "only finance types over a total"
}

test "a total never overwrites an edit that its sender hadn't seen" {
  expect broken_rule(edited, :finance, state => spread_six(edit state, 1))
    == "a total never overwrites an edit that its sender hadn't seen"
}

test "a total's sender saw a version that exists" {
  expect broken_rule(edited, :finance, state => spread_six(edit state, 3))
    == "a total's sender saw a version that exists"
}

test "an admin's removal is never forgotten" {
  expect broken_rule(edited, :admin, state => state.removed_admins.remove("root"))
    == "an admin's removal is never forgotten"
}

// Returns the rule that stops a change from recording `action` and giving a total this lock.
fn rule_against_lock(role: access.Role, action: Action, total: Scope, lock: Version?) -> Text? {
  broken_rule(edited, role, state => {
    state.add_change(action)
    state.locked_totals.remove(total.key())
    if lock is some(version) { state.locked_totals.put(total.key(), version) }
  })
}

test "only finance locks or unlocks a total" {
  rule = "only finance locks or unlocks a total"
  expect rule_against_lock(:finance, :lock_total(open, 0), open, 3) is none
  expect rule_against_lock(:manager, :lock_total(open, 0), open, 3) == rule
  expect rule_against_lock(:finance, :unlock_total(agreed), agreed, none) is none
  expect rule_against_lock(:manager, :unlock_total(agreed), agreed, none) == rule
}

test "a total's lock begins and ends by a recorded change" {
  rule = "a total's lock begins and ends by a recorded change"
  expect rule_against_lock(:finance, :add_names, open, 3) == rule
  expect rule_against_lock(:finance, :lock_total(agreed, 0), open, 3) == rule
  expect rule_against_lock(:finance, :lock_total(open, 0), open, 1) == rule
  expect rule_against_lock(:finance, :lock_total(agreed, 0), agreed, 3) == rule
  expect rule_against_lock(:finance, :add_names, agreed, none) == rule
  expect rule_against_lock(:finance, :unlock_total(open), agreed, none) == rule
}
