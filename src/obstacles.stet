// Tells the sender of a total which locks and edits were in its way.
import error
import ./cell { Entry, Seen, TotalEdit, max_people }
import ./holds { Holds, totals_holding }
import ./place { Scope }
import ./reach { Blocked, Reach }
import ./spread { Refusal }
import ./state { State }
import ./view { CellView, TotalView }

pub data NoRoom {
  message: Text,
  held: Int,
  locks: List<CellView>,
  unseen_edits: List<CellView>,
  locked_totals: List<TotalView>,
}

pub fn explain(state: State, blocked: Blocked, typed: TotalEdit, reach: Reach) -> NoRoom {
  proved require reach.is_of(state, typed) and not reach.beneath.is_empty()
  proved require typed.target >= 0 and blocked.is_true_of(reach, typed.target)

  claim fails == (blocked is :beneath(:too_many) | :rest(:too_many))
  claim if succeeds and blocked is :beneath(_) {
    result.describes(state, reach.beneath, typed.target, reach.holds, [])
  }

  claim if succeeds and blocked is :rest(_) {
    result.describes(state, reach.rest, reach.left_for_rest(typed.target), reach.holds, reach.above)
  }

  // The sender is never refused with nothing to unlock or to look at.
  claim if succeeds {
    result.locks.size + result.unseen_edits.size + result.locked_totals.size > 0
  }

  spec own = reach.beneath[0].place
  prove state.cells.row(own) is not none and reach.part.has(own)
  prove if blocked is :beneath(refusal) and refusal is not :too_many {
    any entry in reach.beneath {
      reach.holds.must_keep(entry) and (entry.cell.people > 0 or refusal is :all_held(_))
    }
  }

  prove if blocked is :rest(_) { reach.above.has(reach.above[0]) }
  match blocked {
    :beneath(refusal) => describe(state, refusal, reach.beneath, reach, [])
    :rest(refusal) => NoRoom {
      ..describe(state, refusal, reach.rest, reach, reach.above),
      message: "a total above it is locked, and the rest can't make up the difference",
    }
  }
}

// Whether it has the people who are held among `cells`, and names just what's in the target's way.
spec fn NoRoom.describes(
  self,
  state: State,
  cells: [Entry],
  target: Int,
  holds: Holds,
  above: [Scope],
) -> Bool {
  @held == spread.kept_people(cells, holds)
    and @lists_cells(state, cells, target > @held, holds)
    and @lists_totals(cells, target > @held, holds, above)
}

// Whether each list of cells has just those that are in the way for its reason, as they're stored.
spec fn NoRoom.lists_cells(
  self,
  state: State,
  cells: [Entry],
  with_zeros: Bool,
  holds: Holds,
) -> Bool {
  (every entry in cells {
    is_in_way = entry.cell.people > 0 or with_zeros
    view.lists(@locks, entry.place) == (is_in_way and entry.cell.locked_in is not none)
      and view.lists(@unseen_edits, entry.place)
        == (is_in_way and entry.is_edited_beyond(holds.seen))
  })
    and every cell in @locks + @unseen_edits {
      cell.is_stored_in(state) and any entry in cells { entry.place == cell.place.value }
    }
}

// Whether it lists just `above`, and the totals that hold a cell that's in the way.
spec fn NoRoom.lists_totals(
  self,
  cells: [Entry],
  with_zeros: Bool,
  holds: Holds,
  above: [Scope],
) -> Bool {
  every total: Scope {
    has_blocker = any entry in cells {
      (entry.cell.people > 0 or with_zeros) and total.is_total_above(entry.place)
    }

    view.has_total(@locked_totals, total)
      == (above.has(total) or (holds.totals.has(total) and has_blocker))
  }
}

fn describe(
  state: State,
  refusal: Refusal,
  cells: [Entry],
  reach: Reach,
  above: [Scope],
) -> NoRoom {
  proved require every total in above { view.shows_total(state, reach.part, total) }
  proved require every entry in cells {
    reach.part.has(entry.place) and state.cells.row(entry.place) == entry.cell
  }

  claim fails == (refusal is :too_many)
  claim if succeeds {
    refusal is :below_held(held) | :all_held(held) and result.held == held
  }

  claim if succeeds {
    result.lists_cells(state, cells, refusal is :all_held(_), reach.holds)
  }

  claim if succeeds {
    result.lists_totals(cells, refusal is :all_held(_), reach.holds, above)
  }

  (held, effect) = match refusal {
    :below_held(people) => (people, "hold too many people")
    :all_held(people) => (people, "leave no cell free")
    :too_many => fail error.bad_request(
      "a total can spread at most {max_people} people",
      code: "too_many_people",
    )
  }

  // If too many are held, freeing a cell that's already zero wouldn't make any room.
  blockers = cells.filter(entry => entry.cell.people > 0 or refusal is :all_held(_))
  var in_way = totals_holding(reach.holds.totals, blockers)
  in_way.extend(above)

  locked = locks(state, blockers)
  unseen = unseen_edits(state, blockers, reach.holds.seen)
  locked_totals = view.of_totals(state, reach.part, in_way)
  message = "{name_causes(locked, unseen, locked_totals)} {effect}"
  NoRoom { message, held, locks: locked, unseen_edits: unseen, locked_totals }
}

// Names the lists that aren't empty, as in "locked cells and locked totals".
fn name_causes(locked: [CellView], unseen: [CellView], locked_totals: [TotalView]) -> Text {
  var names = List<Str>()
  if not locked.is_empty() { names.push("locked cells") }
  if not unseen.is_empty() { names.push("unseen edits") }
  if not locked_totals.is_empty() { names.push("locked totals") }
  if names is [first, second, third] {
    "{first}, {second} and {third}"
  } else {
    names.join(" and ")
  }
}

pub fn locks(state: State, cells: [Entry]) -> List<CellView> {
  claim every entry in cells {
    if entry.cell.locked_in is not none { view.lists(result, entry.place) }
  }

  claim every cell in result {
    any entry in cells {
      entry.cell.locked_in is not none and shows(state, cell, entry)
    }
  }

  cells.filter(entry => entry.cell.locked_in is not none).map(entry => view.of_cell(state, entry))
}

pub fn unseen_edits(state: State, cells: [Entry], seen: Seen) -> List<CellView> {
  claim every entry in cells {
    if entry.is_edited_beyond(seen) { view.lists(result, entry.place) }
  }

  claim every cell in result {
    any entry in cells { entry.is_edited_beyond(seen) and shows(state, cell, entry) }
  }

  cells.filter(entry => entry.has_unseen_edit(seen)).map(entry => view.of_cell(state, entry))
}

spec fn shows(state: State, cell: CellView, entry: Entry) -> Bool {
  cell.place.value == entry.place
    and (state.cells.row(entry.place) != entry.cell or cell.is_stored_in(state))
}
