import ./cell { Cell, Seen }
import ./place { Place, Scope }

// The sender saw the whole grid at version 5, and no total is locked.
const seen = Holds { seen: Seen { version: 5, scope: Scope {} } }

fn free(people: Headcount) -> Cell { Cell { people, set_in: 1 } }
fn locked(people: Headcount) -> Cell { Cell { people, set_in: 1, locked_in: 2 } }

fn edited(people: Headcount, version: Size) -> Cell {
  Cell { people, set_in: version, edited_in: version }
}

fn row(cells: [Cell]) -> List<Entry> {
  List.filled_by(cells.size, i => Entry {
    place: Place { department: "Eng", location: "Oslo", quarter: "Q{i + 1}" },
    cell: cells[i],
  })
}

test "a change is shared in proportion" {
  expect spread(row([free(10), free(30), free(0)]), 48, seen) == [12, 36, 0]
  expect spread(row([free(10), free(30), free(0)]), 20, seen) == [5, 15, 0]
  expect spread(row([free(10), free(30), free(0)]), 0, seen) == [0, 0, 0]
}

test "whoever is left over goes to the largest fraction, and then to the earlier cell" {
  expect spread(row([free(1), free(5), free(3)]), 10, seen) == [1, 6, 3]
  expect spread(row([free(0), free(1), free(1), free(1)]), 5, seen) == [0, 2, 2, 1]
  expect spread(row([free(1), free(1), free(1)]), 2, seen) == [1, 1, 0]
}

test "rounding doesn't carry over, so many small raises favor the largest cell" {
  var cells = row([free(60), free(40)])
  expect spread(cells, 200, seen) == [120, 80]

  for target in 101..=200 { cells = row(spread(cells, target, seen).map(free)) }
  expect cells == row([free(160), free(40)])
}

test "free cells that are all zero share equally" {
  expect spread(row([locked(4), free(0), locked(0), free(0)]), 9, seen) == [4, 3, 0, 2]
}

test "a lock and an edit that's newer than what was seen are held" {
  cells = row([locked(10), edited(10, 6), edited(10, 5), free(10)])
  expect spread(cells, 60, seen) == [10, 10, 20, 20]
  expect spread(cells, 20, seen) == [10, 10, 0, 0]
  expect spread(cells, 19, seen) fails Refusal.below_held(20)
}

test "an edit outside the part that was seen is held, however old" {
  saw_q1 = Holds { seen: Seen { version: 5, scope: Scope { quarter: "Q1" } } }
  expect spread(row([edited(10, 2), edited(10, 2), free(10)]), 50, saw_q1) == [20, 10, 20]
}

test "with every cell held, only the present value is accepted" {
  cells = row([locked(3), edited(4, 6)])
  expect spread(cells, 7, seen) == [3, 4]
  expect spread(cells, 8, seen) fails Refusal.all_held(7)
}

test "the largest numbers are shared exactly" {
  cells = row([free(max_people), free(max_people), locked(max_people)])
  expect spread(cells, 3 * max_people, seen) == [max_people, max_people, max_people]
  expect spread(cells, 2 * max_people, seen) == [max_people / 2, max_people / 2, max_people]
  expect spread(cells, 2 * max_people + 1, seen) fails Refusal.too_many
  expect spread(cells, Int.max_value(), seen) fails Refusal.too_many
}
