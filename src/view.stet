// What a planner is shown of the grid.
import json { Json }
import ./cell { Entry, Version }
import ./place { Name, Scope }
import ./state { State }

pub data View is Json { cells: List<CellView> }

pub data CellView is Json {
  department: Name,
  location: Name,
  quarter: Name,
  people: Int,
  origin: Origin,
}

pub type OriginKind = blank | manual

// Where a number came from.
pub data Origin is Json { kind: OriginKind, version: Version, by: Text, at: Moment }

pub fn of_scope(state: State, scope: Scope) -> View {
  View { cells: state.entries(scope).map(entry => of_cell(state, entry)) }
}

fn of_cell(state: State, entry: Entry) -> CellView {
  Entry { place, cell } = entry
  CellView {
    department: place.department,
    location: place.location,
    quarter: place.quarter,
    people: cell.people,
    origin: cell_origin(state, cell.set_in),
  }
}

fn cell_origin(state: State, version: Version) -> Origin {
  change = state.change(version)
  kind: OriginKind = match change.action {
    :add_names => :blank
    :edit_cell(_, _) => :manual
  }

  Origin { kind, version, by: change.planner_name, at: change.at }
}
