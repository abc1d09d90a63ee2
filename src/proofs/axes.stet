part of axes

// If any cell is `left` after a name's removal, so is one of each total that hadn't that name.
proof fn other_totals_keep_a_cell(
  before: State,
  after: State,
  axis: Axis,
  name: Name,
  left: Place,
) {
  require before.is_complete() and after.cells.row(left) is not none
  require every place: Place {
    after.cells.row(place)
      == if axis.scope(name).has(place) { none } else { before.cells.row(place) }
  }

  claim every total: Scope {
    if before.has_cell_in(total) and total.along(axis) != name { after.has_cell_in(total) }
  }

  prove every total: Scope {
    every place: Place {
      if total.has(place) and before.cells.row(place) is not none and total.along(axis) != name {
        kept = if axis.scope(name).has(place) { moved(place, axis, left) } else { place }
        total.has(kept) and after.cells.row(kept) is not none
      }
    }
  }
}

spec fn moved(place: Place, axis: Axis, to: Place) -> Place {
  match axis {
    :department => Place { ..place, department: to.department }
    :location => Place { ..place, location: to.location }
    :quarter => Place { ..place, quarter: to.quarter }
  }
}
