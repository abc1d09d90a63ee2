// What a planner is shown of the grid.
import format { Flat }
import json { Json }
import ./cell { Change, Entry, Version }
import ./place { Place, Scope }
import ./state { State }
import ./totals { Level, Sum }

// The cells in a scope, and every total that one of them counts toward.
pub data View is Json { cells: List<CellView>, totals: List<TotalView> }

pub data CellView is Json { place: Flat<Place>, people: Int, origin: Origin }
pub data TotalView is Json { scope: Flat<Scope>, people: Int, origin: Origin }

pub type OriginKind = blank | manual | sum

// Where a number came from. For a sum, the change is the latest one beneath it.
pub data Origin is Json { kind: OriginKind, version: Version, by: Text, at: Moment }

pub fn of_scope(state: State, shown: Scope) -> View {
  grid = state.entries(Scope {})
  var view = View { cells: [], totals: [] }
  for entry in grid {
    if shown.covers(entry.place) { view.cells.push(of_cell(state, entry)) }
  }

  for level in Level.all {
    for scope, sum in totals.at_level(grid, level, shown) {
      view.totals.push(of_total(state, scope, sum))
    }
  }

  view
}

fn of_cell(state: State, entry: Entry) -> CellView {
  Entry { place, cell } = entry
  CellView { place: Flat(place), people: cell.people, origin: cell_origin(state, cell.set_in) }
}

fn of_total(state: State, scope: Scope, sum: Sum) -> TotalView {
  change = state.change(sum.set_in)
  TotalView { scope: Flat(scope), people: sum.people, origin: origin(:sum, sum.set_in, change) }
}

fn cell_origin(state: State, version: Version) -> Origin {
  change = state.change(version)
  kind: OriginKind = match change.action {
    :add_names => :blank
    :edit_cell(_, _) => :manual
  }

  origin(kind, version, change)
}

fn origin(kind: OriginKind, version: Version, change: Change) -> Origin {
  Origin { kind, version, by: change.planner_name, at: change.at }
}
