// The route by which finance types over a total.
import error
import format { Flat }
import json { Json }
import server/http { Request, Response }
import server/saved_state { Tx }
import server/verbs { Verbs }
import ./access { Finance }
import ./cell { Cell, Entry, Headcount, Seen, TotalEdit }
import ./conflicts { Conflict }
import ./holds { Holds }
import ./obstacles
import ./place { Place, Scope }
import ./reach { Blocked, Reach }
import ./rules
import ./spread
import ./state { State }
import ./total_requests { Target }
import ./view { CellView, SeenView, View }

pub fn add_routes(edit router: http.Router<Text>) {
  // allow(mass-assignment): the sender is meant to choose every part of both scopes.
  router.write("PUT /total", edit_total)
}

// `seen` has no default, since any default would guess at what the sender had seen.
data Sent is Json { scope: Flat<Scope>, people: Target, seen: SeenView }

data Spread is Json { view: Flat<View>, unseen_edits: List<CellView> }

fn edit_total(finance: Finance, request: Request, sent: Sent) -> Response {
  seen = Seen { version: sent.seen.version, scope: sent.seen.scope.value }
  typed = TotalEdit { scope: sent.scope.value, target: sent.people, seen }
  total_requests.check_naming(request, typed.scope)

  conflicts.write(request, finance.caller, (state, tx) => {
    check_seen(state, sent.seen)
    state.check_names(typed.scope)
    reach = Reach.of(state, typed)
    total_requests.check_has_cells(reach.beneath)

    apply(edit state, tx, typed, reach) catch Blocked(blocked) {
      fail Conflict.no_room(obstacles.explain(state, blocked, typed, reach))
    }

    own_edits = view.of_unseen(state, reach.beneath, seen)
    other_edits = view.of_unseen(state, reach.rest, seen)
    unseen_edits = (own_edits + other_edits).sorted_by(cell => cell.place.value)
    http.json_of(200, Spread { view: Flat(view.of_scope(state, reach.part)), unseen_edits })
  })
}

// Fails unless `seen` is whole, and is of a version that the grid has had.
fn check_seen(state: State, seen: SeenView) {
  // A `seen` that has lost its time may have lost its names too, and pass for a wider view.
  is_whole = seen.at is not none or seen.version == 0
  error.check(is_whole, "send the view's whole `seen`, with its `at`", code: "incomplete_seen")

  // A version from the future, or one lost in a restore, would pass for having seen later edits.
  if not seen.is_from(state) {
    fail error.conflict("the grid has no such version", code: "unknown_version")
  }
}

fn apply(edit state: State, tx: Tx, typed: TotalEdit, reach: Reach) {
  proved require reach.is_of(state, typed)

  // The stored cells beneath the total add up to the target, and no cell changes but those and the
  // rest.
  claim if succeeds { state.people_in(typed.scope) == typed.target }
  claim every place: Place {
    state.cells.row(place) == (old state).cells.row(place)
      or (reach.part.has(place)
        and state.version > (old state).version
        and is_renumbered(old state, state, place))
  }

  // It saves just what `spread` works out, so all of that function's claims are true of the store.
  claim if spread.spread(reach.beneath, typed.target, reach.holds) returns shares {
    if spread.spread(reach.rest, reach.rest_target(typed.target), reach.holds) returns others {
      succeeds and are_saved(state, reach.beneath, shares) and are_saved(state, reach.rest, others)
    }
  }

  claim keeps_held_cells(old state, state, reach.holds)
  claim rules.keeps_locked_totals(old state, state)
  claim state.version == (old state).version
    or state.changes.row(state.version)?.action == :edit_total(typed)

  // A total's existing value, and one that's refused, save nothing at all.
  claim if typed.target == (old state).people_in(typed.scope) {
    succeeds and identical(state, old state)
  }

  claim if fails { identical(state, old state) }
  claim if fails blocked { blocked.is_true_of(reach, typed.target) }

  Reach { beneath, rest, holds, .. } = reach

  // There's a rest only if a total above is locked, as any one of its cells shows. So a second
  // spread that's refused always has such a total to name.
  prove if not rest.is_empty() { reach.part.has(rest[0].place) and not reach.above.is_empty() }

  numbers = spread.spread(beneath, typed.target, holds) catch why { fail Blocked.beneath(why) }
  if numbers == beneath.map(entry => entry.cell.people) { return }

  rest_target = reach.rest_target(typed.target)
  rest_numbers = spread.spread(rest, rest_target, holds) catch why { fail Blocked.rest(why) }

  // A locked total either holds all of its cells, or has every cell of both spreads.
  prove every total: Scope {
    if total.is_total() and holds.totals.has(total) {
      leaves_alone(total, beneath, numbers) and leaves_alone(total, rest, rest_numbers)
    }
  }

  prove every total in reach.above {
    every entry in beneath { total.has(entry.place) }
  }

  prove every total in reach.above {
    every entry in rest { total.has(entry.place) }
  }

  _ = state.record(tx, :edit_total(typed))
  save(edit state, beneath, numbers)
  save(edit state, rest, rest_numbers)
  prove every total in reach.above { state.people_in(total) == (old state).people_in(total) }
}

// Saves one spread, of the total's own cells or of the rest. A cell whose number stays the same
// keeps its origin too.
fn save(edit state: State, entries: [Entry], numbers: [Headcount]) {
  proved require numbers.size == entries.size and are_stored_once(state, entries)
  claim every i, entry in entries { state.people_at(entry.place) == numbers[i] }
  claim every place: Place {
    state.cells.row(place) == (old state).cells.row(place)
      or (is_renumbered(old state, state, place) and any entry in entries { entry.place == place })
  }

  claim every scope: Scope {
    if every entry in entries { scope.has(entry.place) } {
      state.people_in(scope) - (old state).people_in(scope)
        == numbers.sum() - spread.people_in(entries)
    }
  }

  claim every scope: Scope {
    if leaves_alone(scope, entries, numbers) {
      state.people_in(scope) == (old state).people_in(scope)
    }
  }

  for index, entry in entries {
    invariant every scope: Scope {
      if leaves_alone(scope, entries, numbers) {
        state.people_in(scope) == (old state).people_in(scope)
      }
    }

    invariant every i, other in entries {
      state.people_at(other.place) == if i < index { numbers[i] } else { other.cell.people }
    }

    invariant every scope: Scope {
      if every other in entries { scope.has(other.place) } {
        state.people_in(scope) - (old state).people_in(scope)
          == numbers[..index].sum() - spread.people_in(entries[..index])
      }
    }

    if numbers[index] == entry.cell.people { continue }
    state.cells.put(entry.place, Cell {
      ..entry.cell,
      people: numbers[index],
      set_in: state.version,
    })
  }
}

spec fn leaves_alone(scope: Scope, entries: [Entry], numbers: [Headcount]) -> Bool {
  numbers.size == entries.size and every i, entry in entries {
    if scope.has(entry.place) { numbers[i] == entry.cell.people }
  }
}

spec fn are_stored_once(state: State, entries: [Entry]) -> Bool {
  (every entry in entries { state.cells.row(entry.place) == entry.cell })
    and every i in 0..entries.size {
      every j in 0..i { entries[j].place != entries[i].place }
    }
}

// Whether a cell has a new number from the latest change, and is otherwise as it was.
spec fn is_renumbered(before: State, after: State, place: Place) -> Bool {
  before.cells.row(place) is some(was)
    and after.cells.row(place) is some(now)
    and now.people != was.people
    and now == Cell { ..was, people: now.people, set_in: after.version }
}

spec fn are_saved(state: State, entries: [Entry], numbers: [Headcount]) -> Bool {
  numbers.size == entries.size
    and every i, entry in entries { state.people_at(entry.place) == numbers[i] }
}

spec fn keeps_held_cells(before: State, after: State, holds: Holds) -> Bool {
  every place: Place {
    if before.cells.row(place) is some(cell) and holds.must_keep(Entry { place, cell }) {
      after.cells.row(place) == cell
    }
  }
}
