// The cells of a quarter that starts as a copy of another.
import ./cell { Cell, Entry, Version }
import ./holds
import ./place { Axis, Name, Place, Scope }
import ./state { State }
import ./total_locks { TotalLocked }
import ./view

// The source's cells as they're stored, placed in each of `quarters` that the grid doesn't have.
pub fn of_quarter(state: State, source: Name, quarters: [Name]) -> List<Entry> {
  originals = state.entries(Scope { quarter: source })
  added = Set.of(quarters).keys().filter(name => not state.names.has((Axis.quarter.name, name)))
  added.flat_map(quarter => {
    originals.map(entry => Entry { ..entry, place: Place { ..entry.place, quarter } })
  })
}

// Fails if the copies would raise a locked total, since one that names no quarter covers them too.
pub fn check_locked_totals(state: State, copied: [Entry]) {
  staffed = copied.filter(entry => entry.cell.people > 0)
  raised = holds.totals_holding(Set.of(state.locked_scopes()), staffed)
  if raised.is_empty() { return }
  fail TotalLocked { locked_totals: view.of_totals(state, Scope {}, raised) }
}

// Only the numbers are saved, without their sources' locks and edits.
pub fn save(edit state: State, copied: [Entry], version: Version) {
  for Entry { place, cell } in copied {
    state.cells.insert(place, Cell { people: cell.people, set_in: version, is_copied: true })
  }
}
