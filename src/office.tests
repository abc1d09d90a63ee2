// Takes each of a session's steps on the real server and on the plain model, and compares their
// replies.
import json
import server/scenarios { Reply, TestClient, kill, start }
import ./helpers {
  add_small_grid, cell_body, lock_total, logged_in, new_finance, new_manager, put_cells, put_lock,
  remove_name, type_cell, type_total, unlock_total,
}
import ./plain_grid { Answer, Axis, CellEdit, Grid, Level, Names, Part, Planner }

// One of the cells that the grid has at the time, counting round and round.
pub type Index = Int where 0 <= it < 27
pub type People = Int where 0 <= it <= 40
pub type Gain = Int where -5 <= it <= 5

// A total or a view, by the axes that it names and one cell that it has.
pub data Area { level: Level, cell: Index }

// Each axis starts with a first and a second name. The spare one sorts before those, and is the
// same on every axis.
pub type Name = first | second | spare

table name_on(axis: Axis, name: Name) -> Str {
  :department | :first  => "Eng"
  :department | :second => "Sales"
  :location   | :first  => "Oslo"
  :location   | :second => "Rome"
  :quarter    | :first  => "Q1"
  :quarter    | :second => "Q2"
  _           | :spare  => "Any"
}

// Its `was` is the number on its sender's screen, if that shows the cell.
pub data Edit { cell: Index, people: People, sends_was: Bool = false }

pub type Step =
  | edit_cell(Index, People)
  | edit_seen_cell(Index, People)
  | edit_cells(first: Edit, more: List<Edit>)
  | move_half(from: Index, to: Index)
  | lock(Index)
  | unlock(Index)
  | look(Area)
  | edit_total(Area, People)
  | edit_total_and_look(Area, People)
  | retype_total(Area)
  | nudge_total(Area, Gain)
  | lock_total(Area, People)
  | agree_total(Area)
  | unlock_total(Area)
  | add_name(Axis, Name)
  | empty_quarter(Name)
  | copy_quarter(from: Name, names: List<(Axis, Name)>)
  | remove_name(Axis, Name)
  | crash

// Each planner has a client, and a reply that they're looking at.
data Office { model: Grid, clients: List<TestClient>, views: List<Reply> }

fn Office.new() -> Office {
  root = logged_in("root")
  add_small_grid(root)
  var model = Grid {}
  _ = model.add_names(:root, Names {
    departments: ["Eng", "Sales"],
    locations: ["Oslo", "Rome"],
    quarters: ["Q1", "Q2"],
  })

  clients = Planner.all.map(planner => match planner {
    :root => root
    :fay => new_finance(root, planner.name)
    :ann | :bo => new_manager(root, planner.name)
  })

  Office { model, views: clients.map(client => client.get("/grid")), clients }
}

fn Office.cell(self, index: Index) -> Part {
  if @model.cells.is_empty() {
    return Part { department: "Eng", location: "Oslo", quarter: "Q1" }
  }

  @model.cells[index % @model.cells.size].part.value
}

fn Office.part(self, area: Area) -> Part { @cell(area.cell).widened(area.level.axes) }

fn Office.people(self, part: Part) -> Int { @model.beneath(part).sum(cell => cell.people) }

fn url_of(part: Part) -> Text {
  var url = "/grid?"
  for axis in Axis.all {
    if part.along(axis) != "*" { url.add("{axis}={part.along(axis)}&") }
  }

  url
}

fn expect_answer(reply: Reply, expected: Answer) {
  var answer = json.try_decode<Answer>(reply.body) else panic("a reply has the wrong shape")
  answer.status = reply.status()
  if answer.error == "no_room" {
    answer.reasons = plain_grid.reasons.filter(phrase => reply.text_at("message").contains(phrase))
  }

  answer.totals.sort_by(total => total.part.value.path())
  expect answer == expected
}

fn Office.edit_total(edit self, planner: Planner, area: Area, people: Int) -> (Reply, Answer) {
  part = @part(area)
  reply = type_total(@clients[Int(planner)], part.path(), people, @views[Int(planner)])
  (reply, @model.edit_total(planner, part, people))
}

fn Office.set_lock(edit self, planner: Planner, index: Index, is_locked: Bool) -> (Reply, Answer) {
  cell = @cell(index)
  (
    put_lock(@clients[Int(planner)], cell.path(), is_locked),
    @model.set_lock(planner, cell, is_locked),
  )
}

fn Office.as_sent(self, planner: Planner, typed: Edit) -> CellEdit {
  part = @cell(typed.cell)
  screen = json.try_decode<Answer>(@views[Int(planner)].body) else panic("it's a view")
  shown = screen.cells.first_where(cell => cell.part.value == part)?.people
  CellEdit { part, people: typed.people, was: if typed.sends_was { shown } else { none } }
}

fn Office.edit_cell(edit self, planner: Planner, typed: Edit) -> (Reply, Answer) {
  sent = @as_sent(planner, typed)
  reply = type_cell(@clients[Int(planner)], sent.part.path(), sent.people, sent.was)
  (reply, @model.edit_cell(planner, sent))
}

fn Office.edit_cells(edit self, planner: Planner, edits: [CellEdit]) -> (Reply, Answer) {
  bodies = edits.map(sent => cell_body(sent.part.path(), sent.people, sent.was))
  (put_cells(@clients[Int(planner)], bodies), @model.edit_cells(planner, edits))
}

fn Office.set_total_lock(edit self, planner: Planner, area: Area, agreed: Int?) -> (Reply, Answer) {
  (client, part) = (@clients[Int(planner)], @part(area))
  reply = match agreed {
    some(people) => lock_total(client, part.path(), people)
    none => unlock_total(client, part.path())
  }

  (reply, @model.set_total_lock(planner, part, agreed))
}

// Returns the server's reply, and the model's.
fn Office.take_step(edit self, planner: Planner, step: Step) -> (Reply, Answer) {
  client = @clients[Int(planner)]
  match step {
    :edit_cell(cell, people) => @edit_cell(planner, Edit { cell, people })
    :edit_seen_cell(cell, people) => @edit_cell(planner, Edit { cell, people, sends_was: true })
    :edit_cells(first, more) =>
      @edit_cells(planner, ([first] + more).map(typed => @as_sent(planner, typed)))
    :move_half(from, to) => {
      (giver, taker) = (@cell(from), @cell(to))
      half = @people(giver) / 2
      @edit_cells(planner, [
        CellEdit { part: giver, people: @people(giver) - half },
        CellEdit { part: taker, people: @people(taker) + half },
      ])
    }
    :lock(index) => @set_lock(planner, index, true)
    :unlock(index) => @set_lock(planner, index, false)
    :look(area) => (client.get(url_of(@part(area))), @model.view(@part(area)))
    :edit_total(area, people) | :edit_total_and_look(area, people) =>
      @edit_total(planner, area, people)
    :retype_total(area) => @edit_total(planner, area, @people(@part(area)))
    :nudge_total(area, gain) => @edit_total(planner, area, (@people(@part(area)) + gain).abs())
    :lock_total(area, people) => @set_total_lock(planner, area, people)
    :agree_total(area) => @set_total_lock(planner, area, @people(@part(area)))
    :unlock_total(area) => @set_total_lock(planner, area, none)
    :add_name(axis, name) => {
      var added = Names {}
      added.along(axis).push(name_on(axis, name))
      body = json.object().put("{axis}s", added.along(axis))
      (client.post("/axes", body.finish()), @model.add_names(planner, added))
    }
    :empty_quarter(name) => {
      cells = @model.beneath(Part { quarter: name_on(:quarter, name) })
      parts = if cells.is_empty() { [@cell(0)] } else { cells.map(cell => cell.part.value) }
      @edit_cells(planner, parts.map(part => CellEdit { part, people: 0 }))
    }
    :copy_quarter(from, names) => {
      source = name_on(:quarter, from)
      var body = json.object().put("copy_from", source), added = Names {}
      for (axis, name) in names { added.along(axis).push(name_on(axis, name)) }
      for axis in Axis.all { body = body.put("{axis}s", added.along(axis)) }
      (client.post("/axes", body.finish()), @model.add_names(planner, added, source))
    }
    :remove_name(axis, which) => {
      name = name_on(axis, which)
      (remove_name(client, axis.name, name), @model.remove_name(planner, axis, name))
    }
    :crash => {
      kill()
      start([])
      (client.get("/axes"), @model.names())
    }
  }
}

// Returns the replies, once the server and the model have agreed on them.
pub fn play(steps: [(Planner, Step)]) -> List<Answer> {
  var office = Office(), answers = List<Answer>()
  for (planner, step) in steps {
    (reply, expected) = office.take_step(planner, step)
    expect_answer(reply, expected)
    if step is :look(_) | :edit_total_and_look(_, _) and expected.status == 200 {
      office.views[Int(planner)] = reply
      office.model.look_at(planner, expected)
    }

    expect_answer(office.clients[Int(planner)].get("/grid"), office.model.view(Part {}))
    answers.push(expected)
  }

  answers
}
