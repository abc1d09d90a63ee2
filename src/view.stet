// What a planner is shown of the grid.
import format { Flat }
import json { Json }
import ./cell { Entry, Version }
import ./place { Place, Scope }
import ./state { State }
import ./totals { Level, Sum }

// The cells in a scope, and every total that one of them counts toward.
pub data View is Json { seen: SeenView, cells: List<CellView>, totals: List<TotalView> }

// What a view shows. A client sends this back with a total.
pub data SeenView is Json { version: Version, scope: Flat<Scope> }

pub data CellView is Json {
  place: Flat<Place>,
  people: Int,
  origin: Origin,
  last_edit: Stamp?,
  lock: Stamp?,
}

pub data TotalView is Json { scope: Flat<Scope>, people: Int, origin: Origin }

pub type OriginKind = blank | manual | spread | typed | sum

// Where a number came from. For a sum, the change is the latest one beneath it.
pub data Origin is Json {
  kind: OriginKind,
  stamp: Flat<Stamp>,
  total: TypedTotal? = none,  // For a spread, the total that it came down from.
}

pub data TypedTotal is Json { scope: Flat<Scope>, people: Int }

// Who made a change, and when.
pub data Stamp is Json { version: Version, by: Text, at: Moment }

pub fn of_scope(state: State, shown: Scope) -> View {
  claim every total in result.totals {
    total.people == totals.people_beneath(state.entries(Scope {}), total.scope.value)
  }

  claim every cell in result.cells { state.cells.row(cell.place.value)?.people == cell.people }

  grid = state.entries(Scope {})
  var view = View {
    seen: SeenView { version: state.version, scope: Flat(shown) },
    cells: [],
    totals: [],
  }

  for entry in grid {
    if shown.covers(entry.place) { view.cells.push(of_cell(state, entry)) }
  }

  for level in Level.all {
    for scope, sum in totals.at_level(grid, level, shown) {
      view.totals.push(of_total(state, scope, sum))
    }
  }

  view
}

pub fn of_cell(state: State, entry: Entry) -> CellView {
  Entry { place, cell } = entry
  CellView {
    place: Flat(place),
    people: cell.people,
    origin: cell_origin(state, cell.set_in),
    last_edit: cell.edited_in.map(version => stamp(state, version)),
    lock: cell.locked_in.map(version => stamp(state, version)),
  }
}

fn of_total(state: State, scope: Scope, sum: Sum) -> TotalView {
  is_typed = state.change(sum.set_in).action is :edit_total(typed)
    and typed.scope == scope
    and typed.target == sum.people
  origin = Origin {
    kind: if is_typed { :typed } else { :sum },
    stamp: Flat(stamp(state, sum.set_in)),
  }

  TotalView { scope: Flat(scope), people: sum.people, origin }
}

fn cell_origin(state: State, version: Version) -> Origin {
  made = Flat(stamp(state, version))
  match state.change(version).action {
    :add_names => Origin { kind: :blank, stamp: made }
    :edit_cell(_, _) => Origin { kind: :manual, stamp: made }
    :edit_total(typed) => Origin {
      kind: :spread,
      stamp: made,
      total: TypedTotal { scope: Flat(typed.scope), people: typed.target },
    }
    :remove_name(_, _) | :lock(_) | :unlock(_) => panic("this change sets no number")
  }
}

fn stamp(state: State, version: Version) -> Stamp {
  change = state.change(version)
  Stamp { version, by: change.planner_name, at: change.at }
}
