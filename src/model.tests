// Runs generated steps on the real server and on a plain model, and compares their replies.
import json
import random
import server/scenarios { Reply, TestClient, kill, start }
import ./helpers {
  add_small_grid, cell_body, lock_total, logged_in, new_finance, new_manager, put_cells, put_lock,
  type_cell, type_total, unlock_total, with_server,
}
import ./plain_grid { Answer, CellEdit, Grid, Part, Planner }

// One of the cells that the grid has at the time, counting round and round.
type Index = Int where 0 <= it < 27
type People = Int where 0 <= it <= 40
type Gain = Int where -5 <= it <= 5

// A total or a view, by the axes whose bits are in `named`, and one cell that it has.
data Area { named: Int where 0 <= it < 7, cell: Index }

// The third name sorts first, and is the same on every axis.
table Axis   | names: [Str; 3] {
  department | ["Eng", "Sales", "Any"]
  location   | ["Oslo", "Rome", "Any"]
  quarter    | ["Q1", "Q2", "Any"]
}

type NameIndex = Int where 0 <= it < 3

// Its `was` is the number on its sender's screen, if that shows the cell.
data Edit { cell: Index, people: People, sends_was: Bool = false }

type Step =
  | edit_cell(Index, People)
  | edit_seen_cell(Index, People)
  | edit_cells(first: Edit, more: List<Edit>)
  | move_half(from: Index, to: Index)
  | lock(Index)
  | unlock(Index)
  | look(Area)
  | edit_total(Area, People)
  | edit_total_and_look(Area, People)
  | retype_total(Area)
  | nudge_total(Area, Gain)
  | lock_total(Area, People)
  | agree_total(Area)
  | unlock_total(Area)
  | add_name(Axis, NameIndex)
  | empty_quarter(NameIndex)
  | copy_quarter(from: NameIndex, names: List<(Axis, NameIndex)>)
  | remove_name(Axis, NameIndex)
  | crash

type Steps = List<(Planner, Step)> where it.size <= 24

// Each planner has a client, and a reply that they're looking at.
data Office { model: Grid, clients: List<TestClient>, views: List<Reply> }

fn Office.new() -> Office {
  root = logged_in("root")
  add_small_grid(root)
  var model = Grid {}
  _ = model.add_names(:root, [["Eng", "Sales"], ["Oslo", "Rome"], ["Q1", "Q2"]])
  clients = Planner.all.map(planner => match planner {
    :root => root
    :fay => new_finance(root, planner.name)
    :ann | :bo => new_manager(root, planner.name)
  })

  Office { model, views: clients.map(client => client.get("/grid")), clients }
}

fn Office.cell(self, index: Index) -> Part {
  if @model.cells.is_empty() {
    return Part { department: "Eng", location: "Oslo", quarter: "Q1" }
  }

  @model.cells[index % @model.cells.size].part.value
}

fn Office.part(self, area: Area) -> Part { @cell(area.cell).widened(area.named) }

fn Office.people(self, part: Part) -> Int { @model.beneath(part).sum(cell => cell.people) }

fn url_of(part: Part) -> Text {
  var url = "/grid?"
  for i, name in part.names() {
    if name != "*" { url.add("{Axis.all[i]}={name}&") }
  }

  url
}

fn expect_answer(reply: Reply, expected: Answer) {
  var answer = json.try_decode<Answer>(reply.body) else panic("a reply has the wrong shape")
  answer.status = reply.status()
  if answer.error == "no_room" {
    answer.reasons = plain_grid.reasons.filter(phrase => reply.text_at("message").contains(phrase))
  }

  answer.totals.sort_by(total => total.part.value.path())
  expect answer == expected
}

fn Office.edit_total(edit self, planner: Planner, area: Area, people: Int) -> (Reply, Answer) {
  part = @part(area)
  reply = type_total(@clients[Int(planner)], part.path(), people, @views[Int(planner)])
  (reply, @model.edit_total(planner, part, people))
}

fn Office.set_lock(edit self, planner: Planner, index: Index, is_locked: Bool) -> (Reply, Answer) {
  cell = @cell(index)
  (
    put_lock(@clients[Int(planner)], cell.path(), is_locked),
    @model.set_lock(planner, cell, is_locked),
  )
}

fn Office.as_sent(self, planner: Planner, typed: Edit) -> CellEdit {
  part = @cell(typed.cell)
  screen = json.try_decode<Answer>(@views[Int(planner)].body) else panic("it's a view")
  shown = screen.cells.first_where(cell => cell.part.value == part)?.people
  CellEdit { part, people: typed.people, was: if typed.sends_was { shown } else { none } }
}

fn Office.edit_cell(edit self, planner: Planner, typed: Edit) -> (Reply, Answer) {
  sent = @as_sent(planner, typed)
  reply = type_cell(@clients[Int(planner)], sent.part.path(), sent.people, sent.was)
  (reply, @model.edit_cell(planner, sent))
}

fn Office.edit_cells(edit self, planner: Planner, edits: [CellEdit]) -> (Reply, Answer) {
  bodies = edits.map(sent => cell_body(sent.part.path(), sent.people, sent.was))
  (put_cells(@clients[Int(planner)], bodies), @model.edit_cells(planner, edits))
}

fn Office.set_total_lock(edit self, planner: Planner, area: Area, agreed: Int?) -> (Reply, Answer) {
  (client, part) = (@clients[Int(planner)], @part(area))
  reply = match agreed {
    some(people) => lock_total(client, part.path(), people)
    none => unlock_total(client, part.path())
  }

  (reply, @model.set_total_lock(planner, part, agreed))
}

// Returns the server's reply, and the model's.
fn Office.take_step(edit self, planner: Planner, step: Step) -> (Reply, Answer) {
  client = @clients[Int(planner)]
  match step {
    :edit_cell(cell, people) => @edit_cell(planner, Edit { cell, people })
    :edit_seen_cell(cell, people) => @edit_cell(planner, Edit { cell, people, sends_was: true })
    :edit_cells(first, more) =>
      @edit_cells(planner, ([first] + more).map(typed => @as_sent(planner, typed)))
    :move_half(from, to) => {
      (giver, taker) = (@cell(from), @cell(to))
      half = @people(giver) / 2
      @edit_cells(planner, [
        CellEdit { part: giver, people: @people(giver) - half },
        CellEdit { part: taker, people: @people(taker) + half },
      ])
    }
    :lock(index) => @set_lock(planner, index, true)
    :unlock(index) => @set_lock(planner, index, false)
    :look(area) => (client.get(url_of(@part(area))), @model.view(@part(area)))
    :edit_total(area, people) | :edit_total_and_look(area, people) =>
      @edit_total(planner, area, people)
    :retype_total(area) => @edit_total(planner, area, @people(@part(area)))
    :nudge_total(area, gain) => @edit_total(planner, area, (@people(@part(area)) + gain).abs())
    :lock_total(area, people) => @set_total_lock(planner, area, people)
    :agree_total(area) => @set_total_lock(planner, area, @people(@part(area)))
    :unlock_total(area) => @set_total_lock(planner, area, none)
    :add_name(axis, index) => {
      names: List<Text> = [axis.names[index]]
      reply = client.post("/axes", json.object().put("{axis}s", names).finish())
      (
        reply,
        @model.add_names(planner, Axis.all.map(other => if other == axis { names } else { [] })),
      )
    }
    :empty_quarter(index) => {
      cells = @model.beneath(Part { quarter: Axis.quarter.names[index] })
      parts = if cells.is_empty() { [@cell(0)] } else { cells.map(cell => cell.part.value) }
      @edit_cells(planner, parts.map(part => CellEdit { part, people: 0 }))
    }
    :copy_quarter(from, names) => {
      source = Axis.quarter.names[from]
      var body = json.object().put("copy_from", source), added = List.filled(3, List<Text>())
      for (axis, index) in names { added[Int(axis)].push(axis.names[index]) }
      for axis in Axis.all { body = body.put("{axis}s", added[Int(axis)]) }
      (client.post("/axes", body.finish()), @model.add_names(planner, added, source))
    }
    :remove_name(axis, index) => {
      name = axis.names[index]
      body = json.object().put("axis", axis.name).put("name", name).finish()
      (client.post("/axes/remove", body), @model.remove_name(planner, Int(axis), name))
    }
    :crash => {
      kill()
      start([])
      (client.get("/axes"), @model.names())
    }
  }
}

// Returns the replies, once the server and the model have agreed on them.
fn play(steps: [(Planner, Step)]) -> List<Answer> {
  var office = Office(), answers = List<Answer>()
  for (planner, step) in steps {
    (reply, expected) = office.take_step(planner, step)
    expect_answer(reply, expected)
    if step is :look(_) | :edit_total_and_look(_, _) and expected.status == 200 {
      office.views[Int(planner)] = reply
      office.model.look_at(planner, expected)
    }

    expect_answer(office.clients[Int(planner)].get("/grid"), office.model.view(Part {}))
    answers.push(expected)
  }

  answers
}

test "the server agrees with a plain model" (steps: Steps) with scenarios {
  set_time_limit(120s)
  with_server(() => _ = play(steps))
}

// Generated steps seldom fill the grid, and uneven cells are what make rounding matter.
test "the server agrees with the model on a full grid" (start_with: [People; 8], steps: Steps)
    with scenarios {
  set_time_limit(120s)
  filling = List.filled_by(8, index => (Planner.ann, Step.edit_cell(index, start_with[index])))
  looking = Planner.all.map(planner => (planner, Step.look(Area { named: 0, cell: 0 })))
  with_server(() => _ = play(filling + looking + steps))
}

// Generated lists are short, and it takes many steps for locks and unseen edits to pile up.
fn long_session(seed: u64, size: Size) -> List<(Planner, Step)> {
  var rng = random.new(seed)
  List.filled_by(size, _ => {
    cell = rng.below(27)
    area = Area { named: rng.below(7), cell }
    people = if rng.chance(0.3) { 0 } else { rng.below(41) }
    (axis, name) = (Axis.all[rng.below(3)], rng.below(3))
    steps = [
      Step.edit_cell(cell, people / 2),
      :lock(cell),
      :unlock(cell),
      :look(area),
      :edit_total(area, people),
      :edit_total_and_look(area, people),
      :retype_total(area),
      :add_name(axis, name),
      :remove_name(axis, name),
      :crash,
    ]

    weights = [6.0, 3.0, 6.0, 3.0, 6.0, 3.0, 1.0, 0.5, 3.0, 0.5]
    (Planner.all[rng.below(4)], steps[rng.weighted(weights) else panic("the weights are positive")])
  })
}

test "the server agrees with the model through a long session" (seed: u64) with scenarios {
  set_time_limit(120s)
  with_server(() => _ = play(long_session(seed, 60)))
}

test "a long session reaches each of the model's refusals and origins" with scenarios {
  set_time_limit(120s)
  with_server(() => {
    answers = play(long_session(1, 500))
    errors = answers.filter_map(answer => answer.error)
    expect errors.count(error => error == "no_room") >= 10
    for error in ["locked", "not_your_lock", "forbidden", "unknown_name", "name_in_use"] {
      expect errors.has(error)
    }

    expect answers.any(answer => answer.locks.any(cell => answer.unseen_edits.has(cell)))
    expect answers.any(
      answer => answer.status == 409 and answer.unseen_edits.any(cell => cell.people == 0)
    )
    expect answers.any(
      answer => answer.totals.any(total => total.origin.kind == "typed")
        and not answer.unseen_edits.is_empty()
    )
  })
}

// A session on a full grid, mostly by finance, in which totals are locked and unlocked.
fn agreeing_session(seed: u64, size: Size) -> List<(Planner, Step)> {
  var rng = random.new(seed)
  filling = List.filled_by(8, index => (Planner.ann, Step.edit_cell(index, rng.below(20))))
  filling + List.filled_by(size, _ => {
    (cell, other) = (rng.below(27), rng.below(27))
    area = Area { named: rng.below(7), cell }
    people = rng.below(41)
    choices = [
      (1.0, Step.edit_cell(cell, people)),
      (1.0, :edit_cells(Edit { cell, people }, [Edit { cell: other, people: 0 }])),
      (3.0, :move_half(cell, other)),
      (1.0, :lock(cell)),
      (4.0, :unlock(cell)),
      (5.0, :look(Area { named: 0, cell })),
      (2.0, :edit_total_and_look(area, people)),
      (12.0, :nudge_total(area, rng.below(11) - 5)),
      (0.5, :lock_total(area, people)),
      (2.0, :agree_total(area)),
      (0.5, :agree_total(Area { named: 0, cell })),
      (8.0, :unlock_total(area)),
      (0.2, :add_name(:location, 2)),
      (1.0, :remove_name(:location, 2)),
      (0.3, :crash),
    ]

    chosen = rng.weighted(choices.map(choice => choice.0)) else panic("the weights are positive")
    ([Planner.fay, :fay, :fay, :root, :ann][rng.below(5)], choices[chosen].1)
  })
}

test "the server agrees with the model as totals are locked and unlocked" (seed: u64)
    with scenarios {
  set_time_limit(120s)
  with_server(() => _ = play(agreeing_session(seed, 60)))
}

test "a long session with locked totals reaches each of their refusals, and both spreads"
    with scenarios {
  set_time_limit(120s)
  with_server(() => {
    answers = play(agreeing_session(1, 500))
    errors = answers.filter_map(answer => answer.error)
    for error in ["total_changed", "total_locked", "locked", "repeated_cell"] {
      expect errors.has(error)
    }

    expect answers.count(answer => answer.held is not none and answer.locked_totals.size > 1) >= 10
    expect answers.count(has_spread_to_rest) >= 10
    for phrase in plain_grid.reasons { expect answers.any(answer => answer.reasons.has(phrase)) }
  })
}

// Whether the latest change spread a total to a cell that's outside it.
fn has_spread_to_rest(answer: Answer) -> Bool {
  answer.cells.any(cell => {
    cell.origin.stamp.value.version == answer.seen?.version
      and cell.origin.total is some(typed)
      and not typed.part.value.has(cell.part.value)
  })
}

// A session on a full grid, in which quarters are copied, and emptied and removed to make room.
fn copying_session(seed: u64, size: Size) -> List<(Planner, Step)> {
  var rng = random.new(seed)
  filling = List.filled_by(8, index => (Planner.ann, Step.edit_cell(index, rng.below(20))))
  filling + List.filled_by(size, i => {
    // Staying on one quarter for a while lets it be emptied, removed and copied again.
    (cell, from, quarter) = (rng.below(27), rng.below(3), i / 12 % 3)
    area = Area { named: rng.below(7), cell }
    all_quarters = Area { named: 2 * rng.below(4), cell }
    (axis, name) = (Axis.all[rng.below(3)], rng.below(3))
    choices = [
      (3.0, Step.copy_quarter(from, [(:quarter, quarter)])),
      (3.0, :copy_quarter(from, [(:quarter, quarter), (axis, name)])),
      (0.5, :copy_quarter(from, [(axis, name)])),
      (3.0, :edit_cell(cell, rng.below(20))),
      (0.2, :lock(cell)),
      (2.0, :unlock(cell)),
      (4.0, :look(Area { named: 0, cell })),
      (1.0, :nudge_total(area, rng.below(11) - 5)),
      (3.0, :empty_quarter(quarter)),
      (4.0, :remove_name(:quarter, quarter)),
      (1.0, :remove_name(axis, 2)),
      (0.3, :add_name(:quarter, quarter)),
      (0.2, :agree_total(area)),
      (0.8, :agree_total(all_quarters)),
      (2.0, :unlock_total(area)),
      (5.0, :unlock_total(all_quarters)),
      (0.3, :crash),
    ]

    chosen = rng.weighted(choices.map(choice => choice.0)) else panic("the weights are positive")
    (if rng.chance(0.1) { Planner.ann } else { Planner.fay }, choices[chosen].1)
  })
}

test "the server agrees with the model as quarters are copied and removed" (seed: u64)
    with scenarios {
  set_time_limit(120s)
  with_server(() => _ = play(copying_session(seed, 60)))
}

test "a long session with copies reaches each of their refusals, and shows copied people"
    with scenarios {
  set_time_limit(120s)
  with_server(() => {
    steps = copying_session(1, 500)
    answers = play(steps)
    for error in ["forbidden", "bad_request", "unknown_name", "total_locked"] {
      expect any i, answer in answers {
        answer.error == error and steps[i].1 is :copy_quarter(_, _)
      }
    }

    expect answers.count(answer => {
      answer.cells.any(cell => cell.origin.kind == "copied" and cell.people > 0)
    }) >= 10
  })
}

// A session in which planners edit from screens that go stale in every way that a number can
// change. The numbers are small, so that a cell often comes back to the one that was seen.
fn stale_session(seed: u64, size: Size) -> List<(Planner, Step)> {
  var rng = random.new(seed)
  List.filled_by(size, _ => {
    edits = List.filled_by(2 + rng.below(2), _ => Edit {
      cell: rng.below(27),
      people: rng.below(3),
      sends_was: rng.chance(0.8),
    })

    Edit { cell, people, .. } = edits[0]
    area = Area { named: rng.below(7), cell }
    choices = [
      (5.0, Step.edit_seen_cell(cell, people)),
      (5.0, :edit_cells(edits[0], edits[1..])),
      (2.0, :look(Area { named: 0, cell })),
      (2.0, :nudge_total(area, rng.below(11) - 5)),
      (1.0, :lock(cell)),
      (3.0, :unlock(cell)),
      (1.0, :agree_total(area)),
      (4.0, :unlock_total(area)),
      (1.0, :copy_quarter(0, [(:quarter, 2)])),
      (1.0, :empty_quarter(2)),
      (1.0, :remove_name(:quarter, 2)),
    ]

    chosen = rng.weighted(choices.map(choice => choice.0)) else panic("the weights are positive")
    (Planner.all[rng.below(4)], choices[chosen].1)
  })
}

test "the server agrees with the model as planners edit from stale screens" (seed: u64)
    with scenarios {
  set_time_limit(120s)
  with_server(() => _ = play(stale_session(seed, 60)))
}

test "a long session with stale screens reaches each answer to an edit with `was`" with scenarios {
  set_time_limit(120s)
  with_server(() => {
    steps = stale_session(1, 500)
    answers = play(steps)
    errors: List<Text?> = [none, "cell_changed", "locked", "total_locked"]
    for error in errors {
      expect any i, answer in answers {
        answer.error == error and steps[i].1 is :edit_seen_cell(_, _)
      }

      expect any i, answer in answers { answer.error == error and steps[i].1 is :edit_cells(_, _) }
    }

    expect answers.any(answer => answer.error == "cell_changed" and answer.cells.size > 1)
  })
}
