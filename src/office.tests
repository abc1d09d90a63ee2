// Takes each of a session's steps on the real server and on the plain model, and compares their
// replies.
import json
import server/scenarios { Reply, TestClient, kill, start }
import ./helpers {
  add_small_grid, cell_body, lock_total, logged_in, new_finance, new_manager, put_cells, put_lock,
  type_cell, type_total, unlock_total,
}
import ./plain_grid { Answer, CellEdit, Grid, Part, Planner }

// One of the cells that the grid has at the time, counting round and round.
pub type Index = Int where 0 <= it < 27
pub type People = Int where 0 <= it <= 40
pub type Gain = Int where -5 <= it <= 5

// A total or a view, by the axes whose bits are in `named`, and one cell that it has.
pub data Area { named: Int where 0 <= it < 7, cell: Index }

// The third name sorts first, and is the same on every axis.
pub table Axis | names: [Str; 3] {
  department   | ["Eng", "Sales", "Any"]
  location     | ["Oslo", "Rome", "Any"]
  quarter      | ["Q1", "Q2", "Any"]
}

pub type NameIndex = Int where 0 <= it < 3

// Its `was` is the number on its sender's screen, if that shows the cell.
pub data Edit { cell: Index, people: People, sends_was: Bool = false }

pub type Step =
  | edit_cell(Index, People)
  | edit_seen_cell(Index, People)
  | edit_cells(first: Edit, more: List<Edit>)
  | move_half(from: Index, to: Index)
  | lock(Index)
  | unlock(Index)
  | look(Area)
  | edit_total(Area, People)
  | edit_total_and_look(Area, People)
  | retype_total(Area)
  | nudge_total(Area, Gain)
  | lock_total(Area, People)
  | agree_total(Area)
  | unlock_total(Area)
  | add_name(Axis, NameIndex)
  | empty_quarter(NameIndex)
  | copy_quarter(from: NameIndex, names: List<(Axis, NameIndex)>)
  | remove_name(Axis, NameIndex)
  | crash

// Each planner has a client, and a reply that they're looking at.
data Office { model: Grid, clients: List<TestClient>, views: List<Reply> }

fn Office.new() -> Office {
  root = logged_in("root")
  add_small_grid(root)
  var model = Grid {}
  _ = model.add_names(:root, [["Eng", "Sales"], ["Oslo", "Rome"], ["Q1", "Q2"]])
  clients = Planner.all.map(planner => match planner {
    :root => root
    :fay => new_finance(root, planner.name)
    :ann | :bo => new_manager(root, planner.name)
  })

  Office { model, views: clients.map(client => client.get("/grid")), clients }
}

fn Office.cell(self, index: Index) -> Part {
  if @model.cells.is_empty() {
    return Part { department: "Eng", location: "Oslo", quarter: "Q1" }
  }

  @model.cells[index % @model.cells.size].part.value
}

fn Office.part(self, area: Area) -> Part { @cell(area.cell).widened(area.named) }

fn Office.people(self, part: Part) -> Int { @model.beneath(part).sum(cell => cell.people) }

fn url_of(part: Part) -> Text {
  var url = "/grid?"
  for i, name in part.names() {
    if name != "*" { url.add("{Axis.all[i]}={name}&") }
  }

  url
}

fn expect_answer(reply: Reply, expected: Answer) {
  var answer = json.try_decode<Answer>(reply.body) else panic("a reply has the wrong shape")
  answer.status = reply.status()
  if answer.error == "no_room" {
    answer.reasons = plain_grid.reasons.filter(phrase => reply.text_at("message").contains(phrase))
  }

  answer.totals.sort_by(total => total.part.value.path())
  expect answer == expected
}

fn Office.edit_total(edit self, planner: Planner, area: Area, people: Int) -> (Reply, Answer) {
  part = @part(area)
  reply = type_total(@clients[Int(planner)], part.path(), people, @views[Int(planner)])
  (reply, @model.edit_total(planner, part, people))
}

fn Office.set_lock(edit self, planner: Planner, index: Index, is_locked: Bool) -> (Reply, Answer) {
  cell = @cell(index)
  (
    put_lock(@clients[Int(planner)], cell.path(), is_locked),
    @model.set_lock(planner, cell, is_locked),
  )
}

fn Office.as_sent(self, planner: Planner, typed: Edit) -> CellEdit {
  part = @cell(typed.cell)
  screen = json.try_decode<Answer>(@views[Int(planner)].body) else panic("it's a view")
  shown = screen.cells.first_where(cell => cell.part.value == part)?.people
  CellEdit { part, people: typed.people, was: if typed.sends_was { shown } else { none } }
}

fn Office.edit_cell(edit self, planner: Planner, typed: Edit) -> (Reply, Answer) {
  sent = @as_sent(planner, typed)
  reply = type_cell(@clients[Int(planner)], sent.part.path(), sent.people, sent.was)
  (reply, @model.edit_cell(planner, sent))
}

fn Office.edit_cells(edit self, planner: Planner, edits: [CellEdit]) -> (Reply, Answer) {
  bodies = edits.map(sent => cell_body(sent.part.path(), sent.people, sent.was))
  (put_cells(@clients[Int(planner)], bodies), @model.edit_cells(planner, edits))
}

fn Office.set_total_lock(edit self, planner: Planner, area: Area, agreed: Int?) -> (Reply, Answer) {
  (client, part) = (@clients[Int(planner)], @part(area))
  reply = match agreed {
    some(people) => lock_total(client, part.path(), people)
    none => unlock_total(client, part.path())
  }

  (reply, @model.set_total_lock(planner, part, agreed))
}

// Returns the server's reply, and the model's.
fn Office.take_step(edit self, planner: Planner, step: Step) -> (Reply, Answer) {
  client = @clients[Int(planner)]
  match step {
    :edit_cell(cell, people) => @edit_cell(planner, Edit { cell, people })
    :edit_seen_cell(cell, people) => @edit_cell(planner, Edit { cell, people, sends_was: true })
    :edit_cells(first, more) =>
      @edit_cells(planner, ([first] + more).map(typed => @as_sent(planner, typed)))
    :move_half(from, to) => {
      (giver, taker) = (@cell(from), @cell(to))
      half = @people(giver) / 2
      @edit_cells(planner, [
        CellEdit { part: giver, people: @people(giver) - half },
        CellEdit { part: taker, people: @people(taker) + half },
      ])
    }
    :lock(index) => @set_lock(planner, index, true)
    :unlock(index) => @set_lock(planner, index, false)
    :look(area) => (client.get(url_of(@part(area))), @model.view(@part(area)))
    :edit_total(area, people) | :edit_total_and_look(area, people) =>
      @edit_total(planner, area, people)
    :retype_total(area) => @edit_total(planner, area, @people(@part(area)))
    :nudge_total(area, gain) => @edit_total(planner, area, (@people(@part(area)) + gain).abs())
    :lock_total(area, people) => @set_total_lock(planner, area, people)
    :agree_total(area) => @set_total_lock(planner, area, @people(@part(area)))
    :unlock_total(area) => @set_total_lock(planner, area, none)
    :add_name(axis, index) => {
      names: List<Text> = [axis.names[index]]
      reply = client.post("/axes", json.object().put("{axis}s", names).finish())
      (
        reply,
        @model.add_names(planner, Axis.all.map(other => if other == axis { names } else { [] })),
      )
    }
    :empty_quarter(index) => {
      cells = @model.beneath(Part { quarter: Axis.quarter.names[index] })
      parts = if cells.is_empty() { [@cell(0)] } else { cells.map(cell => cell.part.value) }
      @edit_cells(planner, parts.map(part => CellEdit { part, people: 0 }))
    }
    :copy_quarter(from, names) => {
      source = Axis.quarter.names[from]
      var body = json.object().put("copy_from", source), added = List.filled(3, List<Text>())
      for (axis, index) in names { added[Int(axis)].push(axis.names[index]) }
      for axis in Axis.all { body = body.put("{axis}s", added[Int(axis)]) }
      (client.post("/axes", body.finish()), @model.add_names(planner, added, source))
    }
    :remove_name(axis, index) => {
      name = axis.names[index]
      body = json.object().put("axis", axis.name).put("name", name).finish()
      (client.post("/axes/remove", body), @model.remove_name(planner, Int(axis), name))
    }
    :crash => {
      kill()
      start([])
      (client.get("/axes"), @model.names())
    }
  }
}

// Returns the replies, once the server and the model have agreed on them.
pub fn play(steps: [(Planner, Step)]) -> List<Answer> {
  var office = Office(), answers = List<Answer>()
  for (planner, step) in steps {
    (reply, expected) = office.take_step(planner, step)
    expect_answer(reply, expected)
    if step is :look(_) | :edit_total_and_look(_, _) and expected.status == 200 {
      office.views[Int(planner)] = reply
      office.model.look_at(planner, expected)
    }

    expect_answer(office.clients[Int(planner)].get("/grid"), office.model.view(Part {}))
    answers.push(expected)
  }

  answers
}
