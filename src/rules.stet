// The conditions that `State.rules` puts on every change.
import server/saved_state { Tx }
import ./access
import ./cell { Action, Cell, CellEdit, Entry, Version }
import ./place { Name, Place, Scope, ScopeKey }
import ./reach
import ./state { State }

// What a change says that it did, if it made a version.
pub fn new_action(before: State, after: State) -> Action? {
  if after.version == before.version { none } else { after.changes.get(after.version)?.action }
}

// An edit is known to be unseen by its later version, and the other rules read only one action.
pub fn is_one_step(before: State, after: State) -> Bool {
  after.version == before.version
    or (after.version - 1 == before.version and after.changes.has(after.version))
}

// The manual edits that a change says that it made.
pub fn new_edits(before: State, after: State) -> List<CellEdit> {
  match new_action(before, after) {
    some(:edit_cell(place, people)) => [CellEdit { place, people }]
    some(:edit_cells) => after.cell_lists.get(after.version) else []
    else => []
  }
}

pub fn marks_its_edit(before: State, after: State) -> Bool {
  new_edits(before, after).all(typed => is_marked(after, typed))
}

fn is_marked(after: State, typed: CellEdit) -> Bool {
  cell = after.cells.get(typed.place) else return false
  cell.people == typed.people and cell.edited_in == after.version
}

// A version from the future would pass for having seen every edit.
pub fn has_real_view(before: State, after: State) -> Bool {
  some(:edit_total(typed)) = new_action(before, after) else return true
  typed.seen.version <= before.version
}

pub spec fn meets_its_total(before: State, after: State) -> Bool {
  some(:edit_total(typed)) = new_action(before, after) else return true
  after.people_in(typed.scope) == typed.target
}

// A number changes only by a recorded action, so this stops a total's existing value from moving
// people between its cells.
pub spec fn has_new_target(before: State, after: State) -> Bool {
  some(:edit_total(typed)) = new_action(before, after) else return true
  before.people_in(typed.scope) != typed.target
}

pub spec fn keeps_locked_totals(before: State, after: State) -> Bool {
  every total: Scope {
    if total.is_total() and before.has_locked(total) {
      after.people_in(total) == before.people_in(total)
    }
  }
}

pub spec fn locks_agreed_number(before: State, after: State) -> Bool {
  some(:lock_total(total, people)) = new_action(before, after) else return true
  after.people_in(total) == people
}

pub spec fn copies_exactly(before: State, after: State) -> Bool {
  some(:copy_quarter(source)) = new_action(before, after) else return true
  only_adds_cells(before, after, source)
}

// Whether the cells that were there are as they were. Each new one has the number of its original
// in the quarter `source`, or is blank if it has no original, and has no lock or edit.
pub spec fn only_adds_cells(before: State, after: State, source: Name?) -> Bool {
  every place: Place {
    after.cells.row(place) == before.cells.row(place)
      or (before.cells.row(place) is none
        and after.cells.row(place) == new_cell(before, place, source, after.version))
  }
}

spec fn new_cell(before: State, place: Place, source: Name?, version: Version) -> Cell {
  if source is some(quarter) and before.cells.row(Place { ..place, quarter }) is some(original) {
    Cell { people: original.people, set_in: version, is_copied: true }
  } else {
    Cell { set_in: version }
  }
}

// A total has a cell when it's locked, and never loses its last one.
pub spec fn leaves_locks_a_cell(before: State, after: State) -> Bool {
  every total: Scope {
    if after.has_locked(total) and (before.has_cell_in(total) or not before.has_locked(total)) {
      after.has_cell_in(total)
    }
  }
}

// Whether a total's lock was made or lifted just as the change's action says. It can't be handed
// on.
pub fn is_recorded_lock(
  key: ScopeKey,
  was: Version?,
  now: Version?,
  version: Version,
  action: Action?,
) -> Bool {
  if now is none {
    return action is some(:unlock_total(total)) and total.key() == key
  }

  was is none and now == version and action is some(:lock_total(total, _)) and total.key() == key
}

// The part of the grid in which a typed total may change numbers.
pub fn reach_of(before: State, action: Action?) -> Scope? {
  some(:edit_total(typed)) = action else return none
  reach.part_for(typed.scope, before.locked_scopes())
}

// What a change did to one cell. `was` is none if it added the cell, and `now` if it removed it.
pub data CellChange { place: read Place, was: Cell?, now: Cell? }

// These rules are tested together, since a pass over a large spread for each of them is slow.
pub fn CellChange.broken_rule(
  self,
  before: State,
  tx: Tx,
  version: Version,
  action: Action?,
  reached: Scope?,
  edits: [CellEdit],
) -> Literal? {
  if not @has_origin(before, version, action, reached, edits) {
    return "a new number names the change that it came from"
  }

  if not @keeps_locked_number() { return "a locked cell keeps its number" }
  if not @keeps_people() { return "only a cell with no people is removed" }
  if not @signs_new_lock(version, action) { return "a new lock is its maker's" }
  if not @keeps_lock(before, tx, action) {
    return "a lock ends only by an unlock from its holder or finance"
  }

  if not @keeps_mark(edits) { return "only an edit of a cell changes its mark" }
  if not @keeps_unseen_edit(action) {
    return "a total never overwrites an edit that its sender hadn't seen"
  }

  none
}

// Without this, a route could get round the rules for totals by recording some other action.
fn CellChange.has_origin(
  self,
  before: State,
  version: Version,
  action: Action?,
  reached: Scope?,
  edits: [CellEdit],
) -> Bool {
  cell = @now else return true
  if @was?.people == cell.people and @was?.set_in == cell.set_in { return true }

  cell.set_in == version and match action {
    some(:add_names) => @was is none and cell.people == 0
    some(:copy_quarter(quarter)) => @was is none
      and if cell.is_copied {
        before.cells.get(Place { ..@place, quarter })?.people == cell.people
      } else {
        cell.people == 0
      }
    some(:edit_cell(_, _) | :edit_cells) => @is_among(edits)
    some(:edit_total(_)) => reached is some(scope) and scope.covers(@place)
    some(:remove_name(_, _) | :lock(_) | :unlock(_) | :lock_total(_, _) | :unlock_total(_))
      | none => false
  }
}

fn CellChange.keeps_locked_number(self) -> Bool {
  @was?.locked_in is none or @now?.people == @was?.people
}

fn CellChange.keeps_people(self) -> Bool { @now is not none or @was?.people == 0 }

// A lock's holder is whoever made the change that `locked_in` names.
fn CellChange.signs_new_lock(self, version: Version, action: Action?) -> Bool {
  locked_in = @now?.locked_in else return true
  @was?.locked_in == locked_in or (locked_in == version and action == :lock(@place))
}

fn CellChange.keeps_lock(self, before: State, tx: Tx, action: Action?) -> Bool {
  locked_in = @was?.locked_in else return true
  if @now?.locked_in == locked_in { return true }
  action == :unlock(@place)
    and before.changes.get(locked_in) is some(lock)
    and access.may_unlock(tx, lock)
}

fn CellChange.keeps_mark(self, edits: [CellEdit]) -> Bool {
  cell = @now else return true
  cell.edited_in == @was?.edited_in or @is_among(edits)
}

fn CellChange.is_among(self, edits: [CellEdit]) -> Bool {
  edits.any(typed => typed.place == @place)
}

fn CellChange.keeps_unseen_edit(self, action: Action?) -> Bool {
  some(:edit_total(typed)) = action else return true
  cell = @was else return true
  not Entry { place: @place, cell }.has_unseen_edit(typed.seen) or @now == cell
}
