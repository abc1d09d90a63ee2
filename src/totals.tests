import ./cell { Cell }
import ./place { Place }

const grid: List<Entry> = [
  Entry {
    place: Place { department: "Eng", location: "Oslo", quarter: "Q1" },
    cell: Cell { people: 1, set_in: 4 },
  },
  Entry {
    place: Place { department: "Eng", location: "Rome", quarter: "Q1" },
    cell: Cell { people: 2, set_in: 2 },
  },
  Entry {
    place: Place { department: "Ops", location: "Oslo", quarter: "Q1" },
    cell: Cell { people: 4, set_in: 3 },
  },
  Entry {
    place: Place { department: "Ops", location: "Rome", quarter: "Q1" },
    cell: Cell { people: 8, set_in: 1 },
  },
]

test "a level has a total for each of its names" {
  expect at_level(grid, :department, Scope {}) == Map.of_pairs([
    (Scope { department: "Eng" }, Sum { people: 3, set_in: 4 }),
    (Scope { department: "Ops" }, Sum { people: 12, set_in: 3 }),
  ])
}

test "a total counts its cells that aren't shown, and one with none shown is left out" {
  shown = Scope { department: "Eng", location: "Rome" }
  expect at_level(grid, :location, shown)
    == Map.of_pairs([(Scope { location: "Rome" }, Sum { people: 10, set_in: 2 })])
}

expect at_level([], each(Level.all), Scope {}).is_empty()
