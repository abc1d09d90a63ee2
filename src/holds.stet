// Which cells a spread has to leave alone.
import ./cell { Entry, Seen }
import ./place { Place, Scope }
import ./totals { Level }

// What holds cells, besides their own locks: the edits beyond `seen`, and some locked totals.
pub data Holds { seen: Seen, totals: Set<Scope> = Set() }

// A held cell keeps its number, and the others are free.
pub fn Holds.has(self, entry: Entry) -> Bool {
  claim result == @must_keep(entry)

  entry.cell.locked_in is not none
    or entry.has_unseen_edit(@seen)
    or not totals_over(@totals, entry.place).is_empty()
}

// This looks up a cell's seven totals, so it takes no longer when more are locked.
fn totals_over(locked: Set<Scope>, place: Place) -> List<Scope> {
  claim every total: Scope {
    result.has(total) == (locked.has(total) and total.is_total_above(place))
  }

  if locked.is_empty() { return [] }
  cell = place.scope()
  Level.all.map(level => level.widen(cell)).filter(total => locked.has(total))
}

pub fn totals_holding(locked: Set<Scope>, cells: [Entry]) -> Set<Scope> {
  claim every total: Scope {
    result.has(total)
      == (locked.has(total) and any entry in cells { total.is_total_above(entry.place) })
  }

  var found = Set<Scope>()
  for entry in cells { found.extend(totals_over(locked, entry.place)) }
  found
}

// The claims' own words for `has`, so that a slip in one isn't also in the other.
pub spec fn Holds.must_keep(self, entry: Entry) -> Bool {
  entry.cell.locked_in is not none
    or entry.is_edited_beyond(@seen)
    or any total: Scope { @totals.has(total) and total.is_total_above(entry.place) }
}
