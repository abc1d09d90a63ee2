// What a planner is shown of the grid.
import format { Flat }
import json { Json }
import ./cell { Entry, Version }
import ./place { Place, Scope }
import ./state { State }
import ./totals { Level, Sum }

// The cells in a scope, and every total that one of them counts toward.
pub data View is Json { cells: List<CellView>, totals: List<TotalView> }

pub data CellView is Json { place: Flat<Place>, people: Int, origin: Origin, lock: Stamp? }
pub data TotalView is Json { scope: Flat<Scope>, people: Int, origin: Origin }

pub type OriginKind = blank | manual | sum

// Where a number came from. For a sum, the change is the latest one beneath it.
pub data Origin is Json { kind: OriginKind, stamp: Flat<Stamp> }

// Who made a change, and when.
pub data Stamp is Json { version: Version, by: Text, at: Moment }

pub fn of_scope(state: State, shown: Scope) -> View {
  grid = state.entries(Scope {})
  var view = View { cells: [], totals: [] }
  for entry in grid {
    if shown.covers(entry.place) { view.cells.push(of_cell(state, entry)) }
  }

  for level in Level.all {
    for scope, sum in totals.at_level(grid, level, shown) {
      view.totals.push(of_total(state, scope, sum))
    }
  }

  view
}

fn of_cell(state: State, entry: Entry) -> CellView {
  Entry { place, cell } = entry
  CellView {
    place: Flat(place),
    people: cell.people,
    origin: cell_origin(state, cell.set_in),
    lock: cell.locked_in.map(version => stamp(state, version)),
  }
}

fn of_total(state: State, scope: Scope, sum: Sum) -> TotalView {
  origin = Origin { kind: :sum, stamp: Flat(stamp(state, sum.set_in)) }
  TotalView { scope: Flat(scope), people: sum.people, origin }
}

fn cell_origin(state: State, version: Version) -> Origin {
  kind: OriginKind = match state.change(version).action {
    :add_names => :blank
    :edit_cell(_, _) => :manual
    :lock(_) | :unlock(_) => panic("this change sets no number")
  }

  Origin { kind, stamp: Flat(stamp(state, version)) }
}

fn stamp(state: State, version: Version) -> Stamp {
  change = state.change(version)
  Stamp { version, by: change.planner_name, at: change.at }
}
