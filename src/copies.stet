// The cells of a quarter that starts as a copy of another.
import ./cell { Cell, CellEdit, Version }
import ./place { Axis, Name, Place, Scope }
import ./state { State }

// The source's cells, in each of `quarters` that the grid doesn't have yet.
pub fn of_quarter(state: State, source: Name, quarters: [Name]) -> List<CellEdit> {
  originals = state.entries(Scope { quarter: source })
  added =
    Set.of(quarters).keys().filter(quarter => not state.names.has((Axis.quarter.name, quarter)))
  added.flat_map(quarter => originals.map(entry => CellEdit {
    place: Place { ..entry.place, quarter },
    people: entry.cell.people,
  }))
}

pub fn save(edit state: State, copied: [CellEdit], version: Version) {
  for CellEdit { place, people } in copied {
    state.cells.insert(place, Cell { people, set_in: version, is_copied: true })
  }
}
