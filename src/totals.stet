// Totals are never stored. They're added up from the cells each time that they're shown.
import ./cell { Entry, Version }
import ./place { Place, Scope }

// Which axes a total names. It adds up all of the others.
pub table Level           | has_department: Bool | has_location: Bool | has_quarter: Bool {
  grand                   | false                | false              | false
  department              | true                 | false              | false
  location                | false                | true               | false
  quarter                 | false                | false              | true
  department_and_location | true                 | true               | false
  department_and_quarter  | true                 | false              | true
  location_and_quarter    | false                | true               | true
}

// Forgets the names that this level adds up.
fn Level.widen(self, scope: Scope) -> Scope {
  Scope {
    department: if @has_department { scope.department } else { none },
    location: if @has_location { scope.location } else { none },
    quarter: if @has_quarter { scope.quarter } else { none },
  }
}

pub data Sum {
  people: Int = 0,
  set_in: Version = 0,  // The latest change that one of its cells' numbers came from.
}

// Returns each total of one level that has a cell in `shown`. It takes all of the grid's cells,
// since a total can reach outside of what's shown.
pub fn at_level(grid: [Entry], level: Level, shown: Scope) -> Map<Scope, Sum> {
  reach = level.widen(shown)
  var sums = Map<Scope, Sum>()
  for entry in grid {
    if not reach.covers(entry.place) { continue }
    edit sum = sums.get_or_insert(level.widen(entry.place.scope()), Sum {})
    sum.people += entry.cell.people
    sum.set_in = max(sum.set_in, entry.cell.set_in)
  }

  sums
}
