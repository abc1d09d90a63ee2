// The cells of a quarter that starts as a copy of another.
import ./cell { Cell, Entry, Version }
import ./conflicts { Conflict, TotalLocked }
import ./holds
import ./place { Axis, Name, Place, Scope }
import ./state { State }
import ./view

// The source's cells as they're stored, placed in each of `quarters` that the grid doesn't have.
pub fn of_quarter(state: State, source: Name, quarters: [Name]) -> List<Entry> {
  claim every entry in result {
    is_new(state, quarters, entry.place.quarter)
      and state.cells.row(Place { ..entry.place, quarter: source }) == entry.cell
  }

  claim every place: Place {
    if is_new(state, quarters, place.quarter)
        and state.cells.row(Place { ..place, quarter: source }) is not none {
      any entry in result { entry.place == place }
    }
  }

  originals = state.entries(Scope { quarter: source })
  added = Set.of(quarters).keys().filter(name => not state.names.has((Axis.quarter.name, name)))
  prove every place: Place {
    if state.cells.row(Place { ..place, quarter: source }) is not none {
      any entry in originals { Place { ..entry.place, quarter: place.quarter } == place }
    }
  }

  prove every name: Name { added.has(name) == is_new(state, quarters, name) }
  var copied = List<Entry>()
  for done, quarter in added {
    invariant every place: Place {
      if added[..done].has(place.quarter)
          and state.cells.row(Place { ..place, quarter: source }) is not none {
        any entry in copied { entry.place == place }
      }
    }

    copied += originals.map(entry => Entry { ..entry, place: Place { ..entry.place, quarter } })
  }

  copied
}

pub spec fn is_new(state: State, quarters: [Name], name: Name) -> Bool {
  quarters.has(name) and not state.has_name(:quarter, name)
}

// Fails if the copies would raise a locked total, since one that names no quarter covers them too.
pub fn check_locked_totals(state: State, copied: [Entry]) {
  claim succeeds == every total: Scope {
    if total.is_total() and state.has_locked(total) { not raise(copied, total) }
  }

  staffed = copied.filter(entry => entry.cell.people > 0)
  raised = holds.totals_holding(Set.of(state.locked_scopes()), staffed)
  if raised.is_empty() { return }
  fail Conflict.total_locked(TotalLocked { locked_totals: view.of_totals(state, Scope {}, raised) })
}

spec fn raise(copied: [Entry], total: Scope) -> Bool {
  any entry in copied { total.has(entry.place) and entry.cell.people > 0 }
}

// Only the numbers are saved, without their sources' locks and edits.
pub fn save(edit state: State, copied: [Entry], version: Version) {
  claim every entry in copied {
    (old state).cells.row(entry.place) is none
      and state.cells.row(entry.place)
        == Cell { people: entry.cell.people, set_in: version, is_copied: true }
  }

  claim every place: Place {
    state.cells.row(place) == (old state).cells.row(place)
      or any entry in copied { entry.place == place }
  }

  claim every total: Scope {
    if not raise(copied, total) { state.people_in(total) == (old state).people_in(total) }
  }

  for Entry { place, cell } in copied {
    state.cells.insert(place, Cell { people: cell.people, set_in: version, is_copied: true })
  }
}
