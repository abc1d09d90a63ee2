// A slow, plain model of the service, for model.tests. It's written from the words of the spec,
// README.md and NOTES.md, and shares no code with the server.
import format { Flat }
import json { Json }

pub table Planner | is_finance: Bool {
  fay             | true
  root            | true
  ann             | false
  bo              | false
}

// A cell, a total or a view. "*" stands for all of an axis.
pub data Part { department: Text = "*", location: Text = "*", quarter: Text = "*" }

pub fn Part.names(self) -> List<Text> { [@department, @location, @quarter] }
pub fn Part.path(self) -> Text { @names().join("/") }

fn Part.has(self, cell: Part) -> Bool {
  (@department == "*" or @department == cell.department)
    and (@location == "*" or @location == cell.location)
    and (@quarter == "*" or @quarter == cell.quarter)
}

// Keeps the axes whose bits are in `named`.
pub fn Part.widened(self, named: Int) -> Part {
  Part {
    department: if (named & 4) == 0 { "*" } else { @department },
    location: if (named & 2) == 0 { "*" } else { @location },
    quarter: if (named & 1) == 0 { "*" } else { @quarter },
  }
}

pub data Stamp { version: Int, by: Text }
pub data Typed { part: Flat<Part>, people: Int }
pub data Origin { kind: Text, stamp: Flat<Stamp>, total: Typed? = none }

pub data Cell {
  part: Flat<Part>,
  people: Int,
  origin: Origin,
  last_edit: Stamp? = none,
  lock: Stamp? = none,
}

pub data Total { part: Flat<Part>, people: Int, origin: Origin }
pub data Seen { part: Flat<Part>, version: Int }

// All of a reply but its times and its message. Its totals are in the order of their paths.
pub data Answer is Json {
  status: Int = 200,
  error: Text? = none,
  seen: Seen? = none,
  cells: List<Cell> = [],
  totals: List<Total> = [],
  held: Int? = none,
  locks: List<Cell> = [],
  unseen_edits: List<Cell> = [],
  departments: List<Text> = [],
  locations: List<Text> = [],
  quarters: List<Text> = [],
}

fn refusal(status: Int, error: Str) -> Answer { Answer { status, error } }
fn people_in(cells: [Cell]) -> Int { cells.sum(cell => cell.people) }

pub data Grid {
  axes: List<List<Text>> = [[], [], []],
  cells: List<Cell> = [],
  version: Int = 0,

  // The edits that are in the view that each planner is looking at.
  shown_edits: List<List<Stamp>> = List.filled(Planner.all.size, []),
}

pub fn Grid.beneath(self, part: Part) -> List<Cell> {
  @cells.filter(cell => part.has(cell.part.value))
}

fn Grid.find(self, part: Part) -> Size? { @cells.find_where(cell => cell.part.value == part) }

fn Grid.has_names(self, part: Part) -> Bool {
  every axis, name in part.names() { name == "*" or @axes[axis].has(name) }
}

fn Grid.next_version(edit self, planner: Planner) -> Stamp {
  @version += 1
  Stamp { version: @version, by: planner.name }
}

fn Grid.total(self, part: Part) -> Total {
  cells = @beneath(part)
  people = people_in(cells)
  latest = cells.max_by(cell => cell.origin.stamp.value.version) else panic("a total has a cell")
  kind = if latest.origin.total == Typed { part: Flat(part), people } { "typed" } else { "sum" }
  Total { part: Flat(part), people, origin: Origin { kind, stamp: latest.origin.stamp } }
}

pub fn Grid.view(self, part: Part) -> Answer {
  if not @has_names(part) { return refusal(404, "unknown_name") }
  cells = @beneath(part)
  var above = Set<Part>()
  for cell in cells {
    for named in 0..7 { above.add(cell.part.value.widened(named)) }
  }

  totals = above.keys().sorted_by(total => total.path()).map(total => @total(total))
  Answer { seen: Seen { part: Flat(part), version: @version }, cells, totals }
}

pub fn Grid.look_at(edit self, planner: Planner, view: Answer) {
  @shown_edits[Int(planner)] = view.cells.filter_map(cell => cell.last_edit)
}

fn Grid.is_unseen(self, planner: Planner, cell: Cell) -> Bool {
  cell.last_edit is some(stamp) and not @shown_edits[Int(planner)].has(stamp)
}

pub fn Grid.edit_cell(edit self, planner: Planner, part: Part, people: Int) -> Answer {
  at = @find(part) else return refusal(404, "unknown_name")
  if @cells[at].lock is not none { return refusal(409, "locked") }
  stamp = @next_version(planner)
  origin = Origin { kind: "manual", stamp: Flat(stamp) }
  @cells[at] = Cell { part: Flat(part), people, origin, last_edit: stamp }
  @view(part)
}

pub fn Grid.set_lock(edit self, planner: Planner, part: Part, is_wanted: Bool) -> Answer {
  at = @find(part) else return refusal(404, "unknown_name")
  if @cells[at].lock is some(lock) and lock.by != planner.name {
    if is_wanted { return refusal(409, "locked") }
    if not planner.is_finance { return refusal(403, "not_your_lock") }
  }

  if is_wanted == (@cells[at].lock is none) {
    stamp = @next_version(planner)
    @cells[at].lock = if is_wanted { stamp } else { none }
  }

  @view(part)
}

pub fn Grid.edit_total(edit self, planner: Planner, part: Part, target: Int) -> Answer {
  if not planner.is_finance { return refusal(403, "forbidden") }
  if not @has_names(part) { return refusal(404, "unknown_name") }
  cells = @beneath(part)
  if cells.is_empty() { return refusal(409, "empty_grid") }

  if target != people_in(cells) {
    free = cells.filter(cell => cell.lock is none and not @is_unseen(planner, cell))
    held = people_in(cells) - people_in(free)
    if held > target {
      return @no_room(planner, held, cells.filter(cell => cell.people != 0))
    }

    if free.is_empty() { return @no_room(planner, held, cells) }

    total = Typed { part: Flat(part), people: target }
    origin = Origin { kind: "spread", stamp: Flat(@next_version(planner)), total }
    for i, people in hand_out(target - held, free) {
      at = @find(free[i].part.value) else panic("it came from the grid")
      if people != free[i].people { @cells[at] = Cell { ..free[i], people, origin } }
    }
  }

  Answer { ..@view(part), unseen_edits: cells.filter(cell => @is_unseen(planner, cell)) }
}

fn Grid.no_room(self, planner: Planner, held: Int, cells: [Cell]) -> Answer {
  Answer {
    ..refusal(409, "no_room"),
    held,
    locks: cells.filter(cell => cell.lock is not none),
    unseen_edits: cells.filter(cell => @is_unseen(planner, cell)),
  }
}

// Hands out one person at a time, to the free cell that's furthest below its exact share.
fn hand_out(room: Int, free: [Cell]) -> List<Int> {
  weights = free.map(cell => if people_in(free) == 0 { 1 } else { cell.people })
  var given = List.filled(free.size, 0)
  for _ in 0..room {
    shortfalls = List.filled_by(free.size, i => room * weights[i] - given[i] * weights.sum())
    most = shortfalls.max() else panic("some cell is free")
    given[shortfalls.find(most) else panic("it's in the list")] += 1
  }

  given
}

pub fn Grid.add_names(edit self, planner: Planner, added: [List<Text>]) -> Answer {
  if not planner.is_finance { return refusal(403, "forbidden") }
  axes = List.filled_by(3, axis => Set.of(@axes[axis] + added[axis]).keys().sorted())
  if axes == @axes { return @names() }

  origin = Origin { kind: "blank", stamp: Flat(@next_version(planner)) }
  var cells = List<Cell>()
  for department in axes[0] {
    for location in axes[1] {
      for quarter in axes[2] {
        part = Part { department, location, quarter }
        blank = Cell { part: Flat(part), people: 0, origin }
        cells.push(if @find(part) is some(at) { @cells[at] } else { blank })
      }
    }
  }

  @axes = axes
  @cells = cells
  @names()
}

pub fn Grid.remove_name(edit self, planner: Planner, axis: Int, name: Str) -> Answer {
  if not planner.is_finance { return refusal(403, "forbidden") }
  if not @axes[axis].has(name) { return refusal(404, "unknown_name") }
  gone = @cells.filter(cell => cell.part.value.names()[axis] == name)
  if people_in(gone) > 0 or gone.any(cell => cell.lock is not none) {
    return refusal(409, "name_in_use")
  }

  _ = @next_version(planner)
  @axes[axis].retain(other => other != name)
  @cells.retain(cell => not gone.has(cell))
  @names()
}

pub fn Grid.names(self) -> Answer {
  Answer { departments: @axes[0], locations: @axes[1], quarters: @axes[2] }
}
