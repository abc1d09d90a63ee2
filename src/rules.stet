// The conditions that `State.rules` puts on every change. Each compares the state before the change
// with the state after it.
import server/saved_state { Tx }
import ./access
import ./cell { Action, Entry }
import ./state { State }

// What a change says that it did, if it made a version.
pub fn new_action(before: State, after: State) -> Action? {
  if after.version == before.version { none } else { after.changes.get(after.version)?.action }
}

// An edit is known to be unseen by its later version, and the other rules read only one action.
pub fn is_one_step(before: State, after: State) -> Bool {
  after.version == before.version
    or (after.version - 1 == before.version and after.changes.has(after.version))
}

// Without this, a route could get round the rules for totals by recording some other action.
pub fn gives_origins(before: State, after: State) -> Bool {
  action = new_action(before, after)
  after.cells.all_changes(before.cells, (place, old_cell, new_cell) => {
    cell = new_cell else return true
    if old_cell?.people == cell.people and old_cell?.set_in == cell.set_in { return true }

    cell.set_in == after.version and match action {
      some(:add_names) => old_cell is none and cell.people == 0
      some(:edit_cell(edited, _)) => edited == place
      some(:edit_total(typed)) => typed.scope.covers(place)
      some(:remove_name(_, _) | :lock(_) | :unlock(_)) | none => false
    }
  })
}

pub fn keeps_locked_numbers(before: State, after: State) -> Bool {
  after.cells.all_changes(before.cells, (_, old_cell, new_cell) => {
    was = old_cell else return true
    was.locked_in is none or new_cell?.people == was.people
  })
}

// A lock's holder is whoever made the change that `locked_in` names.
pub fn signs_new_locks(before: State, after: State) -> Bool {
  action = new_action(before, after)
  after.cells.all_changes(before.cells, (place, old_cell, new_cell) => {
    version = new_cell?.locked_in else return true
    old_cell?.locked_in == version or (version == after.version and action == :lock(place))
  })
}

pub fn keeps_locks(before: State, after: State, tx: Tx) -> Bool {
  action = new_action(before, after)
  after.cells.all_changes(before.cells, (place, old_cell, new_cell) => {
    version = old_cell?.locked_in else return true
    if new_cell?.locked_in == version { return true }
    action == :unlock(place)
      and before.changes.get(version) is some(lock)
      and access.may_unlock(tx, lock)
  })
}

pub fn marks_its_edit(before: State, after: State) -> Bool {
  some(:edit_cell(place, people)) = new_action(before, after) else return true
  after.cells.get(place) is some(cell) and cell.people == people and cell.edited_in == after.version
}

pub fn keeps_other_marks(before: State, after: State) -> Bool {
  action = new_action(before, after)
  after.cells.all_changes(before.cells, (place, old_cell, new_cell) => {
    cell = new_cell else return true
    cell.edited_in == old_cell?.edited_in
      or (action is some(:edit_cell(edited, _)) and edited == place)
  })
}

pub fn keeps_unseen_edits(before: State, after: State) -> Bool {
  some(:edit_total(typed)) = new_action(before, after) else return true
  after.cells.all_changes(before.cells, (place, old_cell, new_cell) => {
    was = old_cell else return true
    not Entry { place, cell: was }.has_unseen_edit(typed.seen) or new_cell == was
  })
}

pub spec fn meets_its_total(before: State, after: State) -> Bool {
  some(:edit_total(typed)) = new_action(before, after) else return true
  after.people_in(typed.scope) == typed.target
}
