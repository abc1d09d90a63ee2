// Totals are never stored. They're added up from the cells each time that they're shown.
import ./cell { Entry, Version }
import ./place { Name, Scope }

// Which axes a total names. It adds up all of the others.
pub table Level           | has_department: Bool | has_location: Bool | has_quarter: Bool {
  grand                   | false                | false              | false
  department              | true                 | false              | false
  location                | false                | true               | false
  quarter                 | false                | false              | true
  department_and_location | true                 | true               | false
  department_and_quarter  | true                 | false              | true
  location_and_quarter    | false                | true               | true
}

// Forgets the names that this level adds up.
pub fn Level.widen(self, scope: Scope) -> Scope {
  Scope {
    department: if @has_department { scope.department } else { none },
    location: if @has_location { scope.location } else { none },
    quarter: if @has_quarter { scope.quarter } else { none },
  }
}

pub data Sum {
  people: Int = 0,
  set_in: Version = 0,  // The latest change that one of its cells' numbers came from.
}

// Returns each total of one level that has a cell in `shown`. It takes all of the grid's cells,
// since a total can reach outside of what's shown.
pub fn at_level(grid: [Entry], level: Level, shown: Scope) -> Map<Scope, Sum> {
  claim every scope, sum in result { sum.people == people_beneath(grid, scope) }
  claim every entry in grid {
    if shown.has(entry.place) { result.has(level.widen(entry.place.scope())) }
  }

  reach = level.widen(shown)
  var sums = Map<Scope, Sum>()
  for done, entry in grid {
    invariant every scope, sum in sums {
      level.fits(scope, reach) and sum.people == people_beneath(grid[..done], scope)
    }

    invariant every scope: Scope {
      if level.fits(scope, reach) and not sums.has(scope) {
        people_beneath(grid[..done], scope) == 0
      }
    }

    if not reach.covers(entry.place) { continue }
    edit sum = sums.get_or_insert(level.widen(entry.place.scope()), Sum {})
    sum.people += entry.cell.people
    sum.set_in = max(sum.set_in, entry.cell.set_in)
  }

  sums
}

pub spec fn people_beneath(grid: [Entry], scope: Scope) -> Int {
  grid.sum(entry => if scope.has(entry.place) { Int(entry.cell.people) } else { 0 })
}

// Whether a scope is a total of this level, and lies within `reach`.
spec fn Level.fits(self, scope: Scope, reach: Scope) -> Bool {
  fits_axis(@has_department, scope.department, reach.department)
    and fits_axis(@has_location, scope.location, reach.location)
    and fits_axis(@has_quarter, scope.quarter, reach.quarter)
}

spec fn fits_axis(is_named: Bool, name: Name?, reach: Name?) -> Bool {
  (name is not none) == is_named and (reach is none or reach == name)
}
