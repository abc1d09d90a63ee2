// Tells the sender of a total which locks and edits were in its way.
import error
import json { Json }
import ./cell { Entry, Seen, TotalEdit, max_people }
import ./holds { Holds }
import ./place { Scope }
import ./spread { Refusal }
import ./state { State }
import ./view { CellView, TotalView }

pub data NoRoom is Json {
  error: Text = "no_room",
  message: Text,
  held: Int,
  locks: List<CellView>,
  unseen_edits: List<CellView>,
  locked_totals: List<TotalView>,
}

pub fn explain(
  state: State,
  refusal: Refusal,
  typed: TotalEdit,
  beneath: [Entry],
  holds: Holds,
) -> NoRoom {
  proved require state.is_listed_by(beneath, typed.scope) and not beneath.is_empty()
  proved require typed.target >= 0 and refusal.is_true_of(beneath, typed.target, holds)

  claim fails == (refusal is :too_many)
  claim if succeeds { result.held == spread.kept_people(beneath, holds) }

  // Each list has just the cells that are in the way for its reason, as they're stored.
  claim if succeeds {
    every entry in beneath {
      is_in_way = entry.cell.people > 0 or typed.target > result.held
      view.lists(result.locks, entry.place) == (is_in_way and entry.cell.locked_in is not none)
        and view.lists(result.unseen_edits, entry.place)
          == (is_in_way and entry.is_edited_beyond(holds.seen))
    }
  }

  claim if succeeds {
    every cell in result.locks + result.unseen_edits {
      typed.scope.has(cell.place.value) and cell.is_stored_in(state)
    }
  }

  // The sender is never refused with nothing to unlock or to look at.
  claim if succeeds {
    result.locks.size + result.unseen_edits.size + result.locked_totals.size > 0
  }

  match refusal {
    :below_held(held) => {
      // Freeing a cell that's already zero wouldn't make any room.
      blockers = beneath.filter(entry => entry.cell.people > 0)
      message = "locks and unseen edits already hold more people than that"
      no_room(state, message, held, blockers, holds)
    }
    :all_held(held) =>
      no_room(state, "every cell is locked or has an unseen edit", held, beneath, holds)
    :too_many => fail error.bad_request(
      "a total can spread at most {max_people} people",
      code: "too_many_people",
    )
  }
}

fn no_room(state: State, message: Str, held: Int, cells: [Entry], holds: Holds) -> NoRoom {
  holders = Set.of(cells.flat_map(entry => holds.totals_over(entry.place)))
  NoRoom {
    message,
    held,
    locks: locks(state, cells),
    unseen_edits: unseen_edits(state, cells, holds.seen),
    locked_totals: view.of_totals(state, Scope {}, holders),
  }
}

pub fn locks(state: State, cells: [Entry]) -> List<CellView> {
  claim every entry in cells {
    if entry.cell.locked_in is not none { view.lists(result, entry.place) }
  }

  claim every cell in result {
    any entry in cells {
      entry.cell.locked_in is not none and shows(state, cell, entry)
    }
  }

  cells.filter(entry => entry.cell.locked_in is not none).map(entry => view.of_cell(state, entry))
}

pub fn unseen_edits(state: State, cells: [Entry], seen: Seen) -> List<CellView> {
  claim every entry in cells {
    if entry.is_edited_beyond(seen) { view.lists(result, entry.place) }
  }

  claim every cell in result {
    any entry in cells { entry.is_edited_beyond(seen) and shows(state, cell, entry) }
  }

  cells.filter(entry => entry.has_unseen_edit(seen)).map(entry => view.of_cell(state, entry))
}

spec fn shows(state: State, cell: CellView, entry: Entry) -> Bool {
  cell.place.value == entry.place
    and (state.cells.row(entry.place) != entry.cell or cell.is_stored_in(state))
}
