// The routes that shape the grid, by naming its departments, locations and quarters.
part proofs/axes

import error
import format { Flat }
import json { Json }
import server/http { Request, Response, SignedIn }
import server/saved_state { Tx }
import server/verbs { Verbs }
import ./access { Finance }
import ./cell { Cell, Version }
import ./conflicts { Conflict }
import ./copies
import ./place { Axes, Axis, Name, Place, Scope }
import ./queries { NoQuery }
import ./rules
import ./state { database, State }

const max_names_per_axis = 2_000

// The grand total is spread over every cell in one change, and other writers wait for that.
const max_cells = 50_000

pub fn add_routes(edit router: http.Router<Text>) {
  router.read("GET /axes", show)
  router.write("POST /axes/remove", remove_name)

  // This leaves room for a full axis of the longest names.
  router.with(http.Options { max_body: 1 << 20 }, group => group.write("POST /axes", add_names))
}

fn show(_: SignedIn<Text>, request: Request, _: NoQuery) -> Axes {
  database.read(request, state => state.axes())
}

data Addition { names: Flat<Axes>, copy_from: Name? = none }

// A client that sends a null by mistake mustn't get blank quarters in place of copies.
Addition is Json { null_is_none = false }

fn add_names(finance: Finance, request: Request, _: NoQuery, sent: Addition) -> Response {
  (added, source) = (sent.names.value, sent.copy_from)
  error.check(source is none or not added.quarters.is_empty(), "copy_from needs a quarter to add")

  conflicts.write(request, finance.caller, (state, tx) => {
    add(edit state, tx, added, source)
    http.json_of(200, state.axes())
  })
}

fn add(edit state: State, tx: Tx, added: Axes, source: Name?) {
  claim if fails { identical(state, old state) }
  claim if (old state).is_complete() {
    state.is_complete() and rules.only_adds_cells(old state, state, source)
  }

  claim if succeeds {
    every name in added.quarters { state.has_name(:quarter, name) }
  }

  claim rules.keeps_locked_totals(old state, state)

  // A locked total stops a request only if it would have gained someone.
  claim if fails Conflict.total_locked(_) {
    source is some(quarter) and any place: Place {
      copies.is_new(old state, added.quarters, place.quarter)
        and (old state).people_at(Place { ..place, quarter }) > 0
        and any total: Scope { (old state).has_locked(total) and total.has(place) }
    }
  }

  state.check_names(Scope { quarter: source })
  check_size(state.axes(), added)
  copied = if source is some(name) { copies.of_quarter(state, name, added.quarters) } else { [] }
  copies.check_locked_totals(state, copied)
  if not put_names(edit state, added) { return }

  version = state.record(tx, if source is some(name) { :copy_quarter(name) } else { :add_names })
  copies.save(edit state, copied, version)
  add_missing_cells(edit state, state.axes(), version)
}

// Returns whether any of them is new.
fn put_names(edit state: State, added: Axes) -> Bool {
  claim if (old state).names_match_keys() { state.names_match_keys() }
  claim every key: (Text, Text) {
    state.names.row(key) == (old state).names.row(key)
      or (result and (old state).names.row(key) is none)
  }

  claim every key: (Text, Text) {
    (state.names.row(key) is not none)
      == ((old state).names.row(key) is not none or is_listed(added, key))
  }

  var has_new_name = false
  for axis in Axis.all {
    for name in added.along(axis) {
      if state.names.has((axis.name, name)) { continue }
      state.names.insert((axis.name, name), name)
      has_new_name = true
    }
  }

  has_new_name
}

spec fn is_listed(added: Axes, key: (Text, Text)) -> Bool {
  any axis in Axis.all {
    axis.name == key.0 and any name in added.along(axis) { name == key.1 }
  }
}

fn check_size(axes: Axes, added: Axes) {
  sizes = Axis.all.map(axis => Set.of(axes.along(axis) + added.along(axis)).size)
  if sizes.any(size => size > max_names_per_axis) {
    fail error.conflict("an axis has at most {max_names_per_axis} names", code: "grid_too_large")
  }

  if sizes[0] * sizes[1] * sizes[2] > max_cells {
    fail error.conflict("the grid has at most {max_cells} cells", code: "grid_too_large")
  }
}

fn add_missing_cells(edit state: State, axes: Axes, version: Version) {
  // It only adds blank cells.
  claim every place: Place {
    state.cells.row(place) == (old state).cells.row(place)
      or ((old state).cells.row(place) is none
        and state.cells.row(place) == Cell { set_in: version })
  }

  claim every place: Place {
    (state.cells.row(place) is not none)
      == ((old state).cells.row(place) is not none or axes.has(place))
  }

  claim every total: Scope { state.people_in(total) == (old state).people_in(total) }

  for d, department in axes.departments {
    for l, location in axes.locations {
      for q, quarter in axes.quarters {
        invariant has_added(old state, state, axes, d, l, q)
        invariant every total: Scope { state.people_in(total) == (old state).people_in(total) }

        place = Place { department, location, quarter }
        if not state.cells.has(place) { state.cells.insert(place, Cell { set_in: version }) }
      }
    }
  }
}

// Whether the cells that were added are those before department `d`, location `l` and quarter `q`.
spec fn has_added(before: State, after: State, axes: Axes, d: Int, l: Int, q: Int) -> Bool {
  every place: Place {
    (after.cells.row(place) is not none)
      == (before.cells.row(place) is not none or comes_before(place, axes, d, l, q))
  }
}

spec fn comes_before(place: Place, axes: Axes, d: Int, l: Int, q: Int) -> Bool {
  in_department = axes.departments.get(d) == place.department
  in_location = in_department and axes.locations.get(l) == place.location
  axes.has(place)
    and (is_among(axes.departments, d, place.department)
      or (in_department and is_among(axes.locations, l, place.location))
      or (in_location and is_among(axes.quarters, q, place.quarter)))
}

spec fn is_among(names: [Name], count: Int, name: Name) -> Bool {
  any i in 0..names.size { i < count and names[i] == name }
}

data Removal is Json { axis: Axis, name: Name }

// Only a name with no people can go, so a removal never moves a total that remains.
fn remove_name(finance: Finance, request: Request, _: NoQuery, removal: Removal) -> Response {
  Removal { axis, name } = removal
  database.write(request, finance.caller, (state, tx) => {
    remove(edit state, tx, axis, name)
    http.json_of(200, state.axes())
  })
}

fn remove(edit state: State, tx: Tx, axis: Axis, name: Name) {
  claim if succeeds and (old state).is_complete() { rules.leaves_locks_a_cell(old state, state) }

  scope = axis.scope(name)
  state.check_names(scope)
  _ = state.record(tx, :remove_name(axis, name))
  state.names.remove((axis.name, name))
  remove_cells(edit state, scope)

  // Removing an axis's last name leaves every total with no cells.
  if state.locked_scopes().any(total => total.along(axis) == name or state.cells.size() == 0) {
    fail error.conflict("a locked total would have no cells", code: "name_in_use")
  }

  proof {
    if (old state).is_complete() and state.cells.entries().first() is some(row) {
      other_totals_keep_a_cell(old state, state, axis, name, row.0)
    }
  }
}

fn remove_cells(edit state: State, scope: Scope) {
  // It only removes cells that are zero and unlocked.
  claim every place: Place {
    state.cells.row(place) == (old state).cells.row(place)
      or (state.cells.row(place) is none
        and (old state).cells.row(place) is some(Cell { people: 0, locked_in: none, .. }))
  }

  claim if succeeds {
    every place: Place {
      state.cells.row(place) == if scope.has(place) { none } else { (old state).cells.row(place) }
    }
  }

  claim every total: Scope { state.people_in(total) == (old state).people_in(total) }

  entries = state.entries(scope)
  if entries.any(entry => entry.cell.people > 0 or entry.cell.locked_in is not none) {
    fail error.conflict("some of its cells have people, or are locked", code: "name_in_use")
  }

  for entry in entries {
    invariant every place: Place {
      scope.has(place) or state.cells.row(place) == (old state).cells.row(place)
    }

    state.cells.remove(entry.place)
  }
}
