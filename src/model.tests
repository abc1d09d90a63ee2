// Runs generated steps on the real server and on a slow, plain model, which is written from the
// spec's words and shares no code with the server.
import json
import server/scenarios { Reply, kill, start }
import ./helpers {
  add_small_grid, logged_in, numbers, put_lock, type_cell, type_total, with_server,
}

// A cell of the small grid. Its three bits choose its names.
type Index = Int where 0 <= it < 8
type People = Int where 0 <= it <= 40

// A total or a view, by the axes whose bits are in `named`, and one cell that it has.
data Part { named: Int where 0 <= it < 7, cell: Index }

type Step =
  | edit_cell(Index, People)
  | toggle_lock(Index)
  | look(Part)
  | edit_total(Part, People)
  | retype_total(Part)
  | crash

type Steps = List<Step> where it.size <= 24

const axes = [
  ("department", "Eng", "Sales", 4),
  ("location", "Oslo", "Rome", 2),
  ("quarter", "Q1", "Q2", 1),
]

const all_cells = [0, 1, 2, 3, 4, 5, 6, 7]

fn names(named: Int, cell: Int) -> List<Text> {
  axes.map(((_, first, second, bit)) => {
    if (named & bit) == 0 { "*" } else if (cell & bit) == 0 { "{first}" } else { "{second}" }
  })
}

fn cell_path(cell: Int) -> Text { names(7, cell).join("/") }
fn Part.path(self) -> Text { names(@named, @cell).join("/") }

fn Part.cells(self) -> List<Int> {
  all_cells.filter(cell => (cell & @named) == (@cell & @named))
}

fn Part.url(self) -> Text {
  var url = "/grid?"
  for i, name in names(@named, @cell) {
    if name != "*" { url.add("{axes[i].0}={name}&") }
  }

  url
}

// `is_unseen` is true of an edited cell until a view has shown finance that edit.
data ModelCell {
  people: Int = 0,
  is_locked: Bool = false,
  is_edited: Bool = false,
  is_unseen: Bool = false,
  origin: Text = "blank",
}

data Model { cells: List<ModelCell> = List.filled(8, ModelCell {}) }

fn Model.sum(self, cells: [Int]) -> Int { cells.sum(cell => @cells[cell].people) }

fn Model.look(edit self, part: Part) {
  for index, edit cell in @cells {
    cell.is_unseen = cell.is_edited and not part.cells().has(index)
  }
}

// Hands out one person at a time, to the free cell that's furthest below its exact share. Returns
// false if there's no room.
fn Model.edit_total(edit self, part: Part, target: Int) -> Bool {
  if target == @sum(part.cells()) { return true }
  free = part.cells().filter(cell => not @cells[cell].is_locked and not @cells[cell].is_unseen)
  room = target - (@sum(part.cells()) - @sum(free))
  if room < 0 or free.is_empty() { return false }

  weights = free.map(cell => if @sum(free) == 0 { 1 } else { @cells[cell].people })
  var given = List.filled(free.size, 0)
  for _ in 0..room {
    shortfalls = List.filled_by(free.size, i => room * weights[i] - given[i] * weights.sum())
    most = shortfalls.max() else panic("some cell is free")
    given[shortfalls.find(most) else panic("it's in the list")] += 1
  }

  for i, index in free {
    edit cell = @cells[index]
    if cell.people != given[i] { cell.origin = "spread" }
    cell.people = given[i]
  }

  true
}

fn Model.expect_shown(self, reply: Reply, cells: [Int]) {
  expect numbers(reply) == cells.map(cell => @cells[cell].people)
  for i, cell in cells {
    expect reply.text_at("cells.{i}.origin.kind") == @cells[cell].origin
  }

  var expected = Map<Text, Int>(), shown = Map<Text, Int>()
  for named in 0..7 {
    for cell in cells {
      total = Part { named, cell }
      expected[total.path()] = @sum(total.cells())
    }
  }

  body = json.parse(reply.body)
  for total in body.at("totals").items() {
    path = axes.map(axis => "{total.at(axis.0).opt_text() else "*"}").join("/")
    shown[path] = total.at("people").int()
  }

  expect shown == expected
}

fn play(steps: [Step]) {
  with_server(() => {
    root = logged_in("root")
    add_small_grid(root)
    var model = Model {}, view = root.get("/grid")
    for step in steps {
      match step {
        :edit_cell(index, people) => {
          reply = type_cell(root, cell_path(index), people)
          if model.cells[index].is_locked {
            expect reply.status() == 409
          } else {
            model.cells[index] = ModelCell {
              people,
              is_edited: true,
              is_unseen: true,
              origin: "manual",
            }

            model.expect_shown(reply, [index])
          }
        }
        :toggle_lock(index) => {
          model.cells[index].is_locked = not model.cells[index].is_locked
          model.expect_shown(put_lock(root, cell_path(index), model.cells[index].is_locked), [
            index,
          ])
        }
        :look(part) => {
          view = root.get(part.url())
          model.look(part)
          model.expect_shown(view, part.cells())
        }
        :edit_total(part, people) => {
          reply = type_total(root, part.path(), people, view)
          if model.edit_total(part, people) {
            model.expect_shown(reply, part.cells())
          } else {
            expect reply.status() == 409 and reply.text_at("error") == "no_room"
          }
        }
        :retype_total(part) => {
          before = root.get("/grid")
          expect type_total(root, part.path(), model.sum(part.cells()), view).status() == 200
          expect root.get("/grid").body == before.body
        }
        :crash => {
          kill()
          start([])
        }
      }
    }

    model.expect_shown(root.get("/grid"), all_cells)
  })
}

test "the server agrees with a plain model" (steps: Steps) with scenarios {
  set_time_limit(120s)
  play(steps)
}

// Generated steps seldom fill the grid, and uneven cells are what make rounding matter.
test "the server agrees with the model on a full grid" (start_with: [People; 8], steps: Steps)
    with scenarios {
  set_time_limit(120s)
  filling = all_cells.map(index => Step.edit_cell(index, start_with[index]))
  play(filling + [Step.look(Part { named: 0, cell: 0 })] + steps)
}
