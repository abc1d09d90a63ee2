// Tells the sender of a total which locks and edits were in its way.
import error
import format { Flat }
import ./cell { Entry, TotalEdit, max_people }
import ./holds { Holds, totals_holding }
import ./place { Scope }
import ./reach { Blocked, Reach }
import ./spread { Refusal }
import ./state { State }
import ./view { CellView, TotalView }

pub data NoRoom { message: Text, obstacles: Flat<Obstacles> }

// What left one of a total's two spreads with no room.
pub data Obstacles {
  held: Int,
  locks: List<CellView>,
  unseen_edits: List<CellView>,
  locked_totals: List<TotalView>,
}

pub fn explain(state: State, blocked: Blocked, typed: TotalEdit, reach: Reach) -> NoRoom {
  proved require reach.is_of(state, typed) and not reach.beneath.is_empty()
  proved require typed.target >= 0 and blocked.is_true_of(reach, typed.target)

  claim fails == (blocked is :beneath(:too_many) | :rest(:too_many))
  claim if succeeds and blocked is :beneath(_) {
    result.obstacles.value.describe(state, reach.beneath, typed.target, reach.holds, [])
  }

  claim if succeeds and blocked is :rest(_) {
    result.obstacles.value.describe(
      state,
      reach.rest,
      reach.left_for_rest(typed.target),
      reach.holds,
      reach.above,
    )
  }

  // The sender is never refused with nothing to unlock or to look at.
  claim if succeeds {
    found = result.obstacles.value
    found.locks.size + found.unseen_edits.size + found.locked_totals.size > 0
  }

  // Each total above has this cell, so a view of the part shows them all.
  spec own = reach.beneath[0].place
  prove state.cells.row(own) is not none and reach.part.has(own)
  prove if blocked is :beneath(refusal) and refusal is not :too_many {
    any entry in reach.beneath {
      reach.holds.must_keep(entry) and (entry.cell.people > 0 or refusal is :all_held(_))
    }
  }

  match blocked {
    :beneath(refusal) => {
      found = find(state, refusal, reach.beneath, reach, [])
      effect = if refusal is :all_held(_) { "leave no cell free" } else { "hold too many people" }
      NoRoom { message: "{found.causes()} {effect}", obstacles: Flat(found) }
    }
    :rest(refusal) => {
      // Even if no cell is held, the totals above are listed. The prover needs to be shown one.
      prove reach.above.has(reach.above[0])
      NoRoom {
        message: "a total above it is locked, and the rest can't make up the difference",
        obstacles: Flat(find(state, refusal, reach.rest, reach, reach.above)),
      }
    }
  }
}

fn find(state: State, refusal: Refusal, cells: [Entry], reach: Reach, above: [Scope]) -> Obstacles {
  proved require every total in above { view.shows_total(state, reach.part, total) }
  proved require every entry in cells {
    reach.part.has(entry.place) and state.cells.row(entry.place) == entry.cell
  }

  claim fails == (refusal is :too_many)
  claim if succeeds {
    refusal is :below_held(held) | :all_held(held) and result.held == held
  }

  claim if succeeds {
    result.lists_cells(state, cells, refusal is :all_held(_), reach.holds)
  }

  claim if succeeds {
    result.lists_totals(cells, refusal is :all_held(_), reach.holds, above)
  }

  held = match refusal {
    :below_held(people) | :all_held(people) => people
    :too_many => fail error.bad_request(
      "a total can spread at most {max_people} people",
      code: "too_many_people",
    )
  }

  // If too many are held, freeing a cell that's already zero wouldn't make any room.
  blockers = cells.filter(entry => entry.cell.people > 0 or refusal is :all_held(_))
  var in_way = totals_holding(reach.holds.totals, blockers)
  in_way.extend(above)

  Obstacles {
    held,
    locks: view.of_locked(state, blockers),
    unseen_edits: view.of_unseen(state, blockers, reach.holds.seen),
    locked_totals: view.of_totals(state, reach.part, in_way),
  }
}

// Names the lists that aren't empty, as in "locked cells and locked totals".
fn Obstacles.causes(self) -> Text {
  var names = List<Str>()
  if not @locks.is_empty() { names.push("locked cells") }
  if not @unseen_edits.is_empty() { names.push("unseen edits") }
  if not @locked_totals.is_empty() { names.push("locked totals") }
  if names is [first, second, third] {
    "{first}, {second} and {third}"
  } else {
    names.join(" and ")
  }
}

// Whether it has the people who are held among `cells`, and names just what's in the target's way.
spec fn Obstacles.describe(
  self,
  state: State,
  cells: [Entry],
  target: Int,
  holds: Holds,
  above: [Scope],
) -> Bool {
  @held == spread.kept_people(cells, holds)
    and @lists_cells(state, cells, target > @held, holds)
    and @lists_totals(cells, target > @held, holds, above)
}

// Whether each list of cells has just those that are in the way for its reason, as they're stored.
spec fn Obstacles.lists_cells(
  self,
  state: State,
  cells: [Entry],
  with_zeros: Bool,
  holds: Holds,
) -> Bool {
  (every entry in cells {
    is_in_way = entry.cell.people > 0 or with_zeros
    view.lists(@locks, entry.place) == (is_in_way and entry.cell.locked_in is not none)
      and view.lists(@unseen_edits, entry.place)
        == (is_in_way and entry.is_edited_beyond(holds.seen))
  })
    and every cell in @locks + @unseen_edits {
      cell.is_stored_in(state) and any entry in cells { entry.place == cell.place.value }
    }
}

// Whether it lists just `above`, and the totals that hold a cell that's in the way.
spec fn Obstacles.lists_totals(
  self,
  cells: [Entry],
  with_zeros: Bool,
  holds: Holds,
  above: [Scope],
) -> Bool {
  every total: Scope {
    has_blocker = any entry in cells {
      (entry.cell.people > 0 or with_zeros) and total.is_total_above(entry.place)
    }

    view.has_total(@locked_totals, total)
      == (above.has(total) or (holds.totals.has(total) and has_blocker))
  }
}
