// A slow, plain model of the service, for model.tests. It's written from the words of the spec,
// README.md and NOTES.md, and shares no code with the server.
import format { Flat }
import json { Json }

pub table Planner | is_finance: Bool {
  fay             | true
  root            | true
  ann             | false
  bo              | false
}

pub type Axis = department | location | quarter

// Which axes a total names.
pub table Level           | axes: [Axis] {
  grand                   | []
  quarter                 | [:quarter]
  location                | [:location]
  location_and_quarter    | [:location, :quarter]
  department              | [:department]
  department_and_quarter  | [:department, :quarter]
  department_and_location | [:department, :location]
}

const view_order: List<Level> = [
  :grand,
  :department,
  :location,
  :quarter,
  :department_and_location,
  :department_and_quarter,
  :location_and_quarter,
]

// Some names for each axis.
pub data Names {
  departments: List<Text> = [],
  locations: List<Text> = [],
  quarters: List<Text> = [],
}

pub fn Names.along(self, axis: Axis) -> edit List<Text> {
  match axis {
    :department => @departments
    :location => @locations
    :quarter => @quarters
  }
}

// A cell, a total or a view. "*" stands for all of an axis.
pub data Part { department: Text = "*", location: Text = "*", quarter: Text = "*" }

pub fn Part.along(self, axis: Axis) -> Text {
  match axis {
    :department => @department
    :location => @location
    :quarter => @quarter
  }
}

fn Part.names(self) -> List<Text> { [@department, @location, @quarter] }
pub fn Part.path(self) -> Text { @names().join("/") }

pub fn Part.has(self, cell: Part) -> Bool {
  (@department == "*" or @department == cell.department)
    and (@location == "*" or @location == cell.location)
    and (@quarter == "*" or @quarter == cell.quarter)
}

fn Part.is_above(self, typed: Part) -> Bool {
  @names().count(name => name != "*") < typed.names().count(name => name != "*") and @has(typed)
}

// Keeps its names on just these axes.
pub fn Part.widened(self, named: [Axis]) -> Part {
  Part {
    department: if named.has(:department) { @department } else { "*" },
    location: if named.has(:location) { @location } else { "*" },
    quarter: if named.has(:quarter) { @quarter } else { "*" },
  }
}

pub data Stamp { version: Int, by: Text }
pub data Typed { part: Flat<Part>, people: Int }
pub data Origin { kind: Text, stamp: Flat<Stamp>, total: Typed? = none, from: Text? = none }

pub data Cell {
  part: Flat<Part>,
  people: Int,
  origin: Origin,
  last_edit: Stamp? = none,
  lock: Stamp? = none,
}

pub data Total { part: Flat<Part>, people: Int, origin: Origin, lock: Stamp? = none }
pub data Seen { part: Flat<Part>, version: Int }

// The phrases by which `no_room` gives its reason.
pub const reasons: List<Text> = [
  "locked cells",
  "unseen edits",
  "locked totals",
  "hold too many people",
  "leave no cell free",
  "the rest can't make up the difference",
]

// All of a reply but its times, and the words of its message other than those. Its totals are in
// the order of their paths.
pub data Answer is Json {
  status: Int = 200,
  error: Text? = none,
  reasons: List<Text> = [],
  seen: Seen? = none,
  cells: List<Cell> = [],
  totals: List<Total> = [],
  people: Int? = none,
  held: Int? = none,
  locks: List<Cell> = [],
  unseen_edits: List<Cell> = [],
  locked_totals: List<Total> = [],
  departments: List<Text> = [],
  locations: List<Text> = [],
  quarters: List<Text> = [],
}

fn refusal(status: Int, error: Str) -> Answer { Answer { status, error } }
fn people_in(cells: [Cell]) -> Int { cells.sum(cell => cell.people) }

pub data Grid {
  axes: Names = Names {},
  cells: List<Cell> = [],
  version: Int = 0,
  total_locks: Map<Part, Stamp> = Map(),

  // The edits that are in the view that each planner is looking at.
  shown_edits: List<List<(Part, Stamp)>> = List.filled(Planner.all.size, []),
}

pub fn Grid.beneath(self, part: Part) -> List<Cell> {
  @cells.filter(cell => part.has(cell.part.value))
}

fn Grid.find(self, part: Part) -> Size? { @cells.find_where(cell => cell.part.value == part) }

fn Grid.has_names(self, part: Part) -> Bool {
  Axis.all.all(axis => part.along(axis) == "*" or @axes.along(axis).has(part.along(axis)))
}

fn Grid.next_version(edit self, planner: Planner) -> Stamp {
  @version += 1
  Stamp { version: @version, by: planner.name }
}

fn Grid.total(self, part: Part) -> Total {
  cells = @beneath(part)
  people = people_in(cells)
  latest = cells.max_by(cell => cell.origin.stamp.value.version) else panic("a total has a cell")
  kind = if latest.origin.total == Typed { part: Flat(part), people } { "typed" } else { "sum" }
  origin = Origin { kind, stamp: latest.origin.stamp }
  Total { part: Flat(part), people, origin, lock: @total_locks.get(part) }
}

// These totals, in the order of a view.
fn Grid.in_order(self, parts: [Part]) -> List<Total> {
  var all = Set<Part>()
  for level in view_order {
    for cell in @cells { all.add(cell.part.value.widened(level.axes)) }
  }

  all.keys().filter(part => parts.has(part)).map(part => @total(part))
}

pub fn Grid.view(self, part: Part) -> Answer {
  if not @has_names(part) { return refusal(404, "unknown_name") }
  cells = @beneath(part)
  var above = Set<Part>()
  for cell in cells {
    for level in Level.all { above.add(cell.part.value.widened(level.axes)) }
  }

  totals = above.keys().sorted_by(total => total.path()).map(total => @total(total))
  Answer { seen: Seen { part: Flat(part), version: @version }, cells, totals }
}

pub fn Grid.look_at(edit self, planner: Planner, view: Answer) {
  @shown_edits[Int(planner)] =
    view.cells.filter_map(cell => cell.last_edit.map(stamp => (cell.part.value, stamp)))
}

fn Grid.is_unseen(self, planner: Planner, cell: Cell) -> Bool {
  cell.last_edit is some(stamp) and not @shown_edits[Int(planner)].has((cell.part.value, stamp))
}

pub data CellEdit { part: Part, people: Int, was: Int? = none }

// It's a list of one, except that its refusal for a lock doesn't list the cell.
pub fn Grid.edit_cell(edit self, planner: Planner, typed: CellEdit) -> Answer {
  Answer { ..@edit_cells(planner, [typed]), locks: [] }
}

pub fn Grid.edit_cells(edit self, planner: Planner, edits: [CellEdit]) -> Answer {
  parts = edits.map(typed => typed.part)
  if Set.of(parts).size < parts.size { return refusal(400, "repeated_cell") }
  if parts.any(part => @find(part) is none) { return refusal(404, "unknown_name") }
  changed = @cells.filter(cell => {
    edits.any(typed => typed.part == cell.part.value and typed.was is some(n) and n != cell.people)
  })

  if not changed.is_empty() {
    return Answer { ..refusal(409, "cell_changed"), cells: changed }
  }

  locks = @cells.filter(cell => parts.has(cell.part.value) and cell.lock is not none)
  if not locks.is_empty() { return Answer { ..refusal(409, "locked"), locks } }

  var after = copy self
  stamp = after.next_version(planner)
  origin = Origin { kind: "manual", stamp: Flat(stamp) }
  for typed in edits {
    after.put(Cell { part: Flat(typed.part), people: typed.people, origin, last_edit: stamp })
  }

  if @lock_refusal(after) is some(answer) { return answer }
  self = after
  shared = Axis.all.filter(axis => parts.all(part => part.along(axis) == parts[0].along(axis)))
  @view(parts[0].widened(shared))
}

fn Grid.lock_refusal(self, after: Grid) -> Answer? {
  moved = @total_locks.keys().filter(part => after.total(part).people != @total(part).people)
  if moved.is_empty() { return none }
  Answer { ..refusal(409, "total_locked"), locked_totals: @in_order(moved) }
}

fn Grid.put(edit self, cell: Cell) {
  at = @find(cell.part.value) else panic("it's one of the grid's")
  @cells[at] = cell
}

// Locks a total at the `agreed` number, or else unlocks it.
pub fn Grid.set_total_lock(edit self, planner: Planner, part: Part, agreed: Int?) -> Answer {
  if @total_refusal(planner, part) is some(answer) { return answer }
  if agreed is none {
    if @total_locks.swap_remove(part) is not none { _ = @next_version(planner) }
    return @view(part)
  }

  people = @total(part).people
  if agreed != people { return Answer { ..refusal(409, "total_changed"), people } }
  if not @total_locks.has(part) {
    stamp = @next_version(planner)
    @total_locks[part] = stamp
  }

  if @total_locks[part].by == planner.name { @view(part) } else { refusal(409, "locked") }
}

fn Grid.total_refusal(self, planner: Planner, part: Part) -> Answer? {
  if not planner.is_finance { return refusal(403, "forbidden") }
  if not @has_names(part) { return refusal(404, "unknown_name") }
  if @cells.is_empty() { refusal(409, "empty_grid") } else { none }
}

pub fn Grid.set_lock(edit self, planner: Planner, part: Part, is_wanted: Bool) -> Answer {
  at = @find(part) else return refusal(404, "unknown_name")
  if @cells[at].lock is some(lock) and lock.by != planner.name {
    if is_wanted { return refusal(409, "locked") }
    if not planner.is_finance { return refusal(403, "not_your_lock") }
  }

  if is_wanted == (@cells[at].lock is none) {
    stamp = @next_version(planner)
    @cells[at].lock = if is_wanted { stamp } else { none }
  }

  @view(part)
}

pub fn Grid.edit_total(edit self, planner: Planner, part: Part, target: Int) -> Answer {
  if @total_refusal(planner, part) is some(answer) { return answer }
  above = @total_locks.keys().filter(total => total.is_above(part))
  holders = @total_locks.keys().filter(total => not above.has(total))
  cells = @beneath(part)
  rest = @cells.filter(cell => {
    not above.is_empty() and above.all(total => total.has(cell.part.value)) and not cells.has(cell)
  })

  gain = target - people_in(cells)
  if gain != 0 {
    var after = copy self
    total = Typed { part: Flat(part), people: target }
    origin = Origin { kind: "spread", stamp: Flat(after.next_version(planner)), total }
    if after.spread(planner, cells, gain, holders, origin) is some(in_way) {
      answer = @no_room(planner, in_way, holders, [])
      return Answer { ..answer, reasons: reasons_for(answer, target) }
    }

    if not above.is_empty() {
      if after.spread(planner, rest, -gain, holders, origin) is some(in_way) {
        answer = @no_room(planner, in_way, holders, above)
        return Answer { ..answer, reasons: ["the rest can't make up the difference"] }
      }
    }

    self = after
  }

  named = Axis.all.filter(axis => above.any(total => total.along(axis) != "*"))
  view = @view(if above.is_empty() { part } else { part.widened(named) })
  Answer { ..view, unseen_edits: view.cells.filter(cell => @is_unseen(planner, cell)) }
}

// Adds `gain` people to these cells, or else returns those of them that are in the way.
fn Grid.spread(
  edit self,
  planner: Planner,
  cells: [Cell],
  gain: Int,
  holders: [Part],
  origin: Origin,
) -> List<Cell>? {
  held = cells.filter(cell => {
    cell.lock is not none
      or @is_unseen(planner, cell)
      or holders.any(total => total.has(cell.part.value))
  })

  free = cells.filter(cell => not held.has(cell))
  room = people_in(free) + gain
  if room < 0 { return held.filter(cell => cell.people != 0) }
  if free.is_empty() { return held }

  for i, people in hand_out(room, free) {
    if people != free[i].people { @put(Cell { ..free[i], people, origin }) }
  }

  none
}

fn Grid.no_room(self, planner: Planner, cells: [Cell], holders: [Part], above: [Part]) -> Answer {
  holding = holders.filter(total => cells.any(cell => total.has(cell.part.value)))
  Answer {
    ..refusal(409, "no_room"),
    held: people_in(cells),
    locks: cells.filter(cell => cell.lock is not none),
    unseen_edits: cells.filter(cell => @is_unseen(planner, cell)),
    locked_totals: @in_order(holding + above),
  }
}

fn reasons_for(answer: Answer, target: Int) -> List<Text> {
  var given = List<Text>()
  if answer.locks.size > 0 { given.push("locked cells") }
  if answer.unseen_edits.size > 0 { given.push("unseen edits") }
  if answer.locked_totals.size > 0 { given.push("locked totals") }
  is_over = answer.held is some(held) and held > target
  given + [if is_over { "hold too many people" } else { "leave no cell free" }]
}

// Hands out one person at a time, to the free cell that's furthest below its exact share.
fn hand_out(room: Int, free: [Cell]) -> List<Int> {
  weights = free.map(cell => if people_in(free) == 0 { 1 } else { cell.people })
  var given = List.filled(free.size, 0)
  for _ in 0..room {
    shortfalls = List.filled_by(free.size, i => room * weights[i] - given[i] * weights.sum())
    most = shortfalls.max() else panic("some cell is free")
    given[shortfalls.find(most) else panic("it's in the list")] += 1
  }

  given
}

pub fn Grid.add_names(edit self, planner: Planner, added: Names, from: Text? = none) -> Answer {
  if not planner.is_finance { return refusal(403, "forbidden") }
  if from is some(source) {
    if added.quarters.is_empty() { return refusal(400, "bad_request") }
    if not @axes.quarters.has(source) { return refusal(404, "unknown_name") }
  }

  var axes = Names {}
  for axis in Axis.all {
    axes.along(axis).append(Set.of(@axes.along(axis) + added.along(axis)).keys().sorted())
  }

  if axes == @axes { return @names() }

  var after = Grid { ..self, axes, cells: [] }
  stamp = Flat(after.next_version(planner))
  for department in axes.departments {
    for location in axes.locations {
      for quarter in axes.quarters {
        part = Part { department, location, quarter }
        after.cells.push(
          if @find(part) is some(at) {
            @cells[at]
          } else if from is some(source) and @find(Part { ..part, quarter: source }) is some(at) {
            Cell {
              part: Flat(part),
              people: @cells[at].people,
              origin: Origin { kind: "copied", stamp, from },
            }
          } else {
            Cell { part: Flat(part), people: 0, origin: Origin { kind: "blank", stamp } }
          }
        )
      }
    }
  }

  if @lock_refusal(after) is some(answer) { return answer }
  self = after
  @names()
}

pub fn Grid.remove_name(edit self, planner: Planner, axis: Axis, name: Str) -> Answer {
  if not planner.is_finance { return refusal(403, "forbidden") }
  if not @axes.along(axis).has(name) { return refusal(404, "unknown_name") }
  gone = @cells.filter(cell => cell.part.value.along(axis) == name)
  if people_in(gone) > 0 or gone.any(cell => cell.lock is not none) {
    return refusal(409, "name_in_use")
  }

  if @total_locks.keys().any(total => @beneath(total).all(cell => gone.has(cell))) {
    return refusal(409, "name_in_use")
  }

  _ = @next_version(planner)
  @axes.along(axis).retain(other => other != name)
  @cells.retain(cell => not gone.has(cell))
  @names()
}

pub fn Grid.names(self) -> Answer {
  Answer { departments: @axes.departments, locations: @axes.locations, quarters: @axes.quarters }
}
