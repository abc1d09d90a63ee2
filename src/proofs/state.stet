part of state

// A proof doesn't know the order of a walk, so this shows that the order makes no difference.
pub proof fn listing_adds_up(state: State, entries: [Entry], scope: Scope) {
  require state.is_listed_by(entries, scope)
  claim entries.sum(entry => Int(entry.cell.people)) == state.people_in(scope)

  sums_agree(state.cells.entries(), entries, scope)
}

proof fn sums_agree(rows: [(Place, Cell)], entries: [Entry], scope: Scope) {
  require rows.all_distinct(row => row.0), entries.all_distinct(entry => entry.place)
  require every entry in entries {
    scope.has(entry.place) and any row in rows { row.0 == entry.place and row.1 == entry.cell }
  }

  require every row in rows {
    if scope.has(row.0) {
      any entry in entries { row.0 == entry.place }
    }
  }

  claim entries.sum(entry => Int(entry.cell.people))
    == rows.sum(row => if scope.has(row.0) { Int(row.1.people) } else { 0 })

  if rows.last() is some(last) {
    earlier = rows[..rows.size - 1]
    if entries.find_where(entry => entry.place == last.0) is some(at) {
      sums_agree(earlier, entries.without(at), scope)
    } else {
      sums_agree(earlier, entries, scope)
    }
  }
}
