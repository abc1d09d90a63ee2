// The refusals with status 409 that routes share, or that say more than a code and a message.
import error
import json { Json }
import server/http { Request, Response, SignedIn }
import server/saved_state { Tx }
import ./obstacles { NoRoom }
import ./state { database, State }
import ./view { CellView, TotalView }

// A case's name is the reply's `error`.
pub type Conflict =
  | cell_changed(CellChanged)
  | locked(CellsLocked)
  | total_changed(TotalChanged)
  | total_locked(TotalLocked)
  | no_room(NoRoom)

pub Conflict is Json { tag = :member("error") }

pub data CellChanged {
  message: Text = "some cells no longer have the number that was seen",
  cells: List<CellView>,
}

pub data CellsLocked { message: Text = "some of the cells are locked", locks: List<CellView> }

pub data TotalChanged { message: Text = "the total isn't at that number now", people: Int }

pub data TotalLocked {
  message: Text = "that would change a locked total",
  locked_totals: List<TotalView>,
}

// A route about one cell has no need to list it.
pub fn cell_is_locked() -> error.Error { error.conflict("the cell is locked", code: "locked") }

// It's `database.write` for a change that may fail with a Conflict.
pub inline fn write(
  request: Request,
  caller: SignedIn<Text>,
  change: fn(edit State, Tx) -> Response fails Conflict | error.Error,
) -> Response {
  database.write(request, caller, (state, tx) => {
    change(edit state, tx) catch Conflict(conflict) { http.json(409, json.encode(conflict)) }
  })
}
