// The stored data, and the rules that it follows. Rows are kept in memory, and each change is
// synced to a log on disk before its response is sent.
part proofs/state

import error
import server/saved_state { Tx }
import server/store
import ./access
import ./cell { Action, Cell, CellEdit, Change, Entry, Version }
import ./place { Axes, Axis, Name, Place, Scope, ScopeKey }
import ./rules { CellChange }

pub type State {
  pub names: store.Table<(Text, Text), Name> = store.Table(),  // by axis and name
  pub cells: store.Table<Place, Cell> = store.Table(),         // one for each combination of names
  pub changes: store.Table<Int, Change> = store.Table(),       // by version
  pub version: Version = 0,
  pub removed_admins: store.Table<Text, Moment> = store.Table(),  // when, by case-folded name

  // The version in which each was locked.
  pub locked_totals: store.Table<ScopeKey, Version> = store.Table(),

  // By version. These are kept out of `changes`, since a view reads a change for each number.
  pub cell_lists: store.Table<Int, List<CellEdit>> = store.Table(),
}

pub State is store.Tables

pub const database = saved_state.Database<State>.new()

pub fn State.axes(self) -> Axes {
  claim if @names_match_keys() {
    every place: Place { result.has(place) == @has_names_of(place) }
  }

  Axes {
    departments: @names_along(:department),
    locations: @names_along(:location),
    quarters: @names_along(:quarter),
  }
}

fn State.names_along(self, axis: Axis) -> List<Name> {
  claim if @names_match_keys() { @are_names_along(axis, result) }

  @names.all().under(axis.name).values()
}

// There's a cell for each combination of names, and no other.
pub spec fn State.is_complete(self) -> Bool {
  @names_match_keys()
    and every place: Place { (@cells.row(place) is not none) == @has_names_of(place) }
}

pub proof fn new_state_is_complete() { claim State {}.is_complete() }

pub spec fn State.has_cell_in(self, scope: Scope) -> Bool {
  any place: Place { scope.has(place) and @cells.row(place) is not none }
}

pub spec fn State.names_match_keys(self) -> Bool {
  every key: (Text, Text) {
    if @names.row(key) is some(name) { name == key.1 }
  }
}

pub spec fn State.has_name(self, axis: Axis, name: Name) -> Bool {
  @names.row((axis.name, name)) is not none
}

pub spec fn State.has_names_of(self, place: Place) -> Bool {
  @has_name(:department, place.department)
    and @has_name(:location, place.location)
    and @has_name(:quarter, place.quarter)
}

spec fn State.are_names_along(self, axis: Axis, listed: [Name]) -> Bool {
  every name: Name { listed.has(name) == @has_name(axis, name) }
}

// Fails with 404 unless the grid has each name that the scope gives.
pub fn State.check_names(self, scope: Scope) {
  for axis in Axis.all {
    if scope.along(axis) is some(name) and not @names.has((axis.name, name)) {
      fail error.new(404, "the grid has no such {axis}", code: "unknown_name")
    }
  }
}

// The change that locked a total.
pub fn State.total_locked_in(self, total: Scope) -> Version? { @locked_totals.get(total.key()) }

pub spec fn State.has_locked(self, total: Scope) -> Bool {
  @locked_totals.row(total.key()) is not none
}

pub fn State.locked_scopes(self) -> List<Scope> {
  claim every total: Scope { result.has(total) == @has_locked(total) }

  @locked_totals.all().keys().map(key => Scope.of_key(key))
}

pub fn State.cell(self, place: Place) -> Cell {
  @cells.get(place) else fail error.new(404, "the grid has no such cell", code: "unknown_name")
}

pub spec fn State.is_unlocked(self, place: Place) -> Bool {
  @cells.row(place) is some(cell) and cell.locked_in is none
}

// The cells in a scope, in the order of their places.
pub fn State.entries(self, scope: Scope) -> List<Entry> {
  claim @is_listed_by(result, scope)
  claim result.sum(entry => Int(entry.cell.people)) == @people_in(scope)

  var found = List<Entry>()
  for row in @cells.all() {
    place = row.key()
    if scope.covers(place) { found.push(Entry { place, cell: row.value() }) }
  }

  proof listing_adds_up(self, found, scope)
  found
}

// Whether a list has each stored cell of a scope once, and nothing else.
pub spec fn State.is_listed_by(self, entries: [Entry], scope: Scope) -> Bool {
  (every entry in entries {
    scope.has(entry.place) and @cells.row(entry.place) == entry.cell
  })
    and (every place: Place {
      if scope.has(place) and @cells.row(place) is not none {
        any entry in entries { entry.place == place }
      }
    })
    and every i in 0..entries.size {
      every j in 0..i { entries[j].place != entries[i].place }
    }
}

// A total, as the sum of every stored cell that's beneath it.
pub spec fn State.people_in(self, scope: Scope) -> Int {
  @cells.entries().sum(row => if scope.has(row.0) { Int(row.1.people) } else { 0 })
}

pub spec fn State.people_at(self, place: Place) -> Int { @cells.row(place)?.people else 0 }

pub fn State.change(self, version: Version) -> Change {
  @changes.get(version) else panic("the grid only refers to a change that was recorded")
}

// No change made version 0, so it has no time.
pub fn State.made_at(self, version: Version) -> Moment? { @changes.get(version)?.at }

// Begins the grid's next version, and records who made it and how.
pub fn State.record(edit self, tx: Tx, take action: Action) -> Version {
  planner = tx.members.get(tx.user_id) else panic("only a planner changes the grid")
  @version += 1
  @changes.insert(@version, Change {
    planner_id: tx.user_id,
    planner_name: planner.name,
    at: tx.now,
    action,
  })

  @version
}

pub State is saved_state.Stored {
  keeps_members = true

  // This runs after every change, whichever route made it. If a rule is broken, nothing is saved.
  fn rules(before: State, after: State, edit tx: Tx) {
    // A new table won't compile until it's listed here.
    State { names, cells, changes, version, removed_admins, locked_totals, cell_lists } = after
    action = rules.new_action(before, after)

    by_finance = access.is_finance(tx.role) or names.all_changes(before.names, (_, _, _) => false)
    tx.guard_rule("only finance changes the axes", by_finance)

    if action is some(:edit_total(_)) {
      tx.guard_rule("only finance types over a total", access.is_finance(tx.role))
    }

    if action is some(:lock_total(_, _) | :unlock_total(_)) {
      tx.guard_rule("only finance locks or unlocks a total", access.is_finance(tx.role))
    }

    is_fixed = changes.all_old_rows(before.changes, _ => false)
      and cell_lists.all_old_rows(before.cell_lists, _ => false)
    kept_record = tx.keeps_rule("a recorded change is never altered", is_fixed)
    proved require kept_record

    is_signed = changes.all_new_values(
      before.changes,
      change => change.planner_id,
      id => access.is_caller(tx, id),
    )
    kept_maker = tx.keeps_rule("a change is recorded as its maker's", is_signed)
    proved require kept_maker

    is_one_step = rules.is_one_step(before, after)
    kept_step = tx.keeps_rule("the version goes up by one recorded change at a time", is_one_step)
    proved require kept_step

    reach = rules.reach_of(before, action)
    edits = rules.new_edits(before, after)
    var cell_rule: Literal = "each cell keeps its rules"
    cells_hold = cells.all_changes(before.cells, (place, was, now) => {
      cell_rule = CellChange { place, was, now }.broken_rule(
        before, tx, version, action, reach, edits,
      ) else return true
      false
    })

    kept_cells = tx.keeps_rule(cell_rule, cells_hold)
    proved require kept_cells

    is_marked = rules.marks_its_edit(before, after)
    kept_edit = tx.keeps_rule("an edit is saved and marked in its cell", is_marked)
    proved require kept_edit

    has_real_view = rules.has_real_view(before, after)
    kept_view = tx.keeps_rule("a total's sender saw a version that exists", has_real_view)
    proved require kept_view

    locks_hold = locked_totals.all_changes(
      before.locked_totals,
      (key, was, now) => rules.is_recorded_lock(key, was, now, version, action),
    )
    kept_locks = tx.keeps_rule("a total's lock begins and ends by a recorded change", locks_hold)
    proved require kept_locks

    is_final = removed_admins.all_old_rows(before.removed_admins, _ => false)
    kept_removals = tx.keeps_rule("an admin's removal is never forgotten", is_final)
    proved require kept_removals

    // These are only proved, since a guard would have to read the whole grid.
    if not tx.skips_proof {
      proved require rules.meets_its_total(before, after)
      proved require rules.has_new_target(before, after)
      proved require rules.keeps_locked_totals(before, after)
      proved require rules.locks_agreed_number(before, after)
      proved require if before.is_complete() { after.is_complete() }
      proved require if before.is_complete() { rules.leaves_locks_a_cell(before, after) }
      proved require if before.is_complete() { rules.copies_exactly(before, after) }
    }
  }
}
