// What a planner is shown of the grid.
import format { Flat }
import json { Json }
import ./cell { Cell, Entry, Seen, Version }
import ./place { Name, Place, Scope }
import ./state { State, listing_adds_up }
import ./totals { Level, Sum }

// The cells in a scope, and every total that one of them counts toward.
pub data View is Json { seen: SeenView, cells: List<CellView>, totals: List<TotalView> }

// What a view shows. A client sends this back with a total. A grid that's restored from a backup
// uses its lost version numbers again, so `at` says when this version was made. Only version 0 has
// none.
pub data SeenView is Json { version: Version, at: Moment?, scope: Flat<Scope> }

pub data CellView is Json {
  place: Flat<Place>,
  people: Int,
  origin: Origin,
  last_edit: Stamp?,
  lock: Stamp?,
}

pub data TotalView is Json { scope: Flat<Scope>, people: Int, origin: Origin, lock: Stamp? }

pub type OriginKind = blank | copied | manual | spread | typed | sum

// Where a number came from. For a sum, the change is the latest one beneath it.
pub data Origin is Json {
  kind: OriginKind,
  stamp: Flat<Stamp>,
  total: TypedTotal? = none,  // For a spread, the total that was typed.
  from: Name? = none,         // For a copy, the quarter that it was made from.
}

pub data TypedTotal is Json { scope: Flat<Scope>, people: Int }

// Who made a change, and when.
pub data Stamp is Json { version: Version, by: Text, at: Moment }

pub fn of_scope(state: State, shown: Scope) -> View {
  // It has each cell of the scope once, as it's stored, and `seen` stands for no more than that.
  claim result.seen.version == state.version and result.seen.scope.value == shown
  claim result.seen.at == state.changes.row(state.version)?.at
  claim every cell in result.cells { shown.has(cell.place.value) and cell.is_stored_in(state) }
  claim every place: Place {
    if shown.has(place) and state.cells.row(place) is not none { lists(result.cells, place) }
  }

  claim result.cells.all_distinct(cell => cell.place.value)

  // It has every total above those cells, and each counts the cells that aren't shown too.
  claim every total in result.totals { total.people == state.people_in(total.scope.value) }
  claim every total in result.totals { total.has_lock_of(state) }
  claim every cell in result.cells {
    every scope: Scope {
      if scope.is_total_above(cell.place.value) { has_total(result.totals, scope) }
    }
  }

  grid = state.entries(Scope {})
  prove every scope: Scope { totals.people_beneath(grid, scope) == state.people_in(scope) } by {
    listing_adds_up(state, grid.filter(entry => scope.has(entry.place)), scope)
  }

  // The levels leave out no kind of total.
  prove every entry in grid {
    every scope: Scope {
      if scope.is_total_above(entry.place) {
        any level in Level.all { level.widen(entry.place.scope()) == scope }
      }
    }
  }

  View {
    seen: SeenView { version: state.version, at: state.made_at(state.version), scope: Flat(shown) },
    cells: cells_within(state, grid, shown),
    totals: totals_above(state, grid, shown),
  }
}

// Those of a view's totals that are `wanted`, in the view's order.
pub fn of_totals(state: State, shown: Scope, wanted: Set<Scope>) -> List<TotalView> {
  claim every total in result { wanted.has(total.scope.value) }
  claim every total: Scope {
    if wanted.has(total) and shows_total(state, shown, total) { has_total(result, total) }
  }

  if wanted.is_empty() { return [] }
  grid = state.entries(Scope {})
  all = totals_above(state, grid, shown)

  prove every total: Scope {
    if shows_total(state, shown, total) { has_total(all, total) }
  }

  all.filter(total => wanted.has(total.scope.value))
}

// Whether a total has a cell in the part that's shown.
pub spec fn shows_total(state: State, shown: Scope, total: Scope) -> Bool {
  any place: Place {
    state.cells.row(place) is not none and shown.has(place) and total.is_total_above(place)
  }
}

// Whether the grid has ever been at the version that a view shows.
pub fn SeenView.is_from(self, state: State) -> Bool {
  // Only a view gives out a version's time, so a number alone never passes for having seen it.
  claim if result and state.changes.row(@version) is some(change) { @at == change.at }

  @version <= state.version and @at == state.made_at(@version)
}

// A view is accepted for as long as the grid has the last change that it showed.
pub proof fn earlier_view_is_accepted(earlier: State, state: State, shown: Scope) {
  require earlier.version <= state.version
  require state.changes.row(earlier.version) == earlier.changes.row(earlier.version)
  claim if of_scope(earlier, shown) returns view { view.seen.is_from(state) }
}

// No view is accepted once its version stands for a change that was made at another time.
pub proof fn lost_view_is_refused(lost: State, state: State, shown: Scope) {
  require lost.changes.row(lost.version) is some(last)
    and state.changes.row(lost.version)?.at != last.at
  claim if of_scope(lost, shown) returns view { not view.seen.is_from(state) }
}

fn cells_within(state: State, grid: [Entry], shown: Scope) -> List<CellView> {
  proved require state.is_listed_by(grid, Scope {})
  claim every cell in result { shown.has(cell.place.value) and cell.is_stored_in(state) }
  claim every entry in grid {
    if shown.has(entry.place) { lists(result, entry.place) }
  }

  claim result.all_distinct(cell => cell.place.value)

  grid.filter_map(entry => if shown.covers(entry.place) { of_cell(state, entry) } else { none })
}

fn totals_above(state: State, grid: [Entry], shown: Scope) -> List<TotalView> {
  claim every total in result {
    total.people == totals.people_beneath(grid, total.scope.value)
  }

  claim every total in result { total.has_lock_of(state) }
  claim every level in Level.all { has_level(result, grid, level, shown) }

  var found = List<TotalView>()
  for done, level in Level.all {
    sums = totals.at_level(grid, level, shown)
    for scope, sum in sums {
      // What was found earlier stays found.
      invariant every i in 0..done { has_level(found, grid, Level.all[i], shown) }

      // So does each total of this level that's done.
      invariant every other, _ in sums { _rest.has(other) or has_total(found, other) }

      found.push(of_total(state, scope, sum))
    }
  }

  found
}

pub fn of_cell(state: State, entry: Entry) -> CellView {
  claim result.place.value == entry.place
  claim if state.cells.row(entry.place) == entry.cell { result.is_stored_in(state) }

  Entry { place, cell } = entry
  CellView {
    place: Flat(place),
    people: cell.people,
    origin: cell_origin(state, cell),
    last_edit: cell.edited_in.map(version => stamp(state, version)),
    lock: cell.locked_in.map(version => stamp(state, version)),
  }
}

// Those of these cells that are locked.
pub fn of_locked(state: State, cells: [Entry]) -> List<CellView> {
  claim every entry in cells {
    if entry.cell.locked_in is not none { lists(result, entry.place) }
  }

  claim every cell in result {
    any entry in cells {
      entry.cell.locked_in is not none and shows(state, cell, entry)
    }
  }

  cells.filter(entry => entry.cell.locked_in is not none).map(entry => of_cell(state, entry))
}

// Those of these cells whose last edit wasn't seen.
pub fn of_unseen(state: State, cells: [Entry], seen: Seen) -> List<CellView> {
  claim every entry in cells {
    if entry.is_edited_beyond(seen) { lists(result, entry.place) }
  }

  claim every cell in result {
    any entry in cells { entry.is_edited_beyond(seen) and shows(state, cell, entry) }
  }

  cells.filter(entry => entry.has_unseen_edit(seen)).map(entry => of_cell(state, entry))
}

fn of_total(state: State, scope: Scope, sum: Sum) -> TotalView {
  claim result.scope.value == scope and result.people == sum.people and result.has_lock_of(state)

  is_typed = state.change(sum.set_in).action is :edit_total(typed)
    and typed.scope == scope
    and typed.target == sum.people
  origin = Origin {
    kind: if is_typed { :typed } else { :sum },
    stamp: Flat(stamp(state, sum.set_in)),
  }

  lock = state.total_locked_in(scope).map(version => stamp(state, version))
  TotalView { scope: Flat(scope), people: sum.people, origin, lock }
}

fn cell_origin(state: State, cell: Cell) -> Origin {
  made = Flat(stamp(state, cell.set_in))
  match state.change(cell.set_in).action {
    :copy_quarter(source) if cell.is_copied => Origin { kind: :copied, stamp: made, from: source }
    :add_names | :copy_quarter(_) => Origin { kind: :blank, stamp: made }
    :edit_cell(_, _) | :edit_cells => Origin { kind: :manual, stamp: made }
    :edit_total(typed) => Origin {
      kind: :spread,
      stamp: made,
      total: TypedTotal { scope: Flat(typed.scope), people: typed.target },
    }
    :remove_name(_, _) | :lock(_) | :unlock(_) | :lock_total(_, _) | :unlock_total(_) =>
      panic("this change sets no number")
  }
}

fn stamp(state: State, version: Version) -> Stamp {
  change = state.change(version)
  Stamp { version, by: change.planner_name, at: change.at }
}

pub spec fn lists(cells: [CellView], place: Place) -> Bool {
  any cell in cells { cell.place.value == place }
}

spec fn shows(state: State, cell: CellView, entry: Entry) -> Bool {
  cell.place.value == entry.place
    and (state.cells.row(entry.place) != entry.cell or cell.is_stored_in(state))
}

pub spec fn has_total(listed: [TotalView], scope: Scope) -> Bool {
  any total in listed { total.scope.value == scope }
}

// Whether it has that level's total above each cell that's shown.
spec fn has_level(listed: [TotalView], grid: [Entry], level: Level, shown: Scope) -> Bool {
  every entry in grid {
    if shown.has(entry.place) { has_total(listed, level.widen(entry.place.scope())) }
  }
}

// Whether it shows a stored cell's number, and who set, edited and locked it.
pub spec fn CellView.is_stored_in(self, state: State) -> Bool {
  state.cells.row(@place.value) is some(cell)
    and @people == cell.people
    and is_stamp_of(state, @origin.stamp.value, cell.set_in)
    and is_stamp_of(state, @last_edit, cell.edited_in)
    and is_stamp_of(state, @lock, cell.locked_in)
}

spec fn TotalView.has_lock_of(self, state: State) -> Bool {
  is_stamp_of(state, @lock, state.locked_totals.row(@scope.value.key()))
}

spec fn is_stamp_of(state: State, shown: Stamp?, stored: Version?) -> Bool {
  version = stored else return shown is none
  state.changes.row(version) is some(change)
    and shown == Stamp { version, by: change.planner_name, at: change.at }
}
