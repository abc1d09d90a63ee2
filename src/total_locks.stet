// The route by which finance locks an agreed total.
import error
import format { Flat }
import json { Json }
import server/http { Request, Response }
import server/saved_state { Tx }
import server/verbs { Verbs }
import ./access { Finance }
import ./cell { Entry }
import ./conflicts { Conflict, TotalChanged }
import ./place { Scope }
import ./rules
import ./spread
import ./state { State }
import ./total_requests { Target }
import ./view

pub fn add_routes(edit router: http.Router<Text>) {
  // allow(mass-assignment): the sender is meant to choose every part of the scope.
  router.write("PUT /total/lock", set_lock)
}

data LockEdit is Json { scope: Flat<Scope>, locked: Bool, people: Target? }

fn set_lock(finance: Finance, request: Request, wanted: LockEdit) -> Response {
  total = wanted.scope.value
  total_requests.check_naming(request, total)
  agreed: Target? = if wanted.locked {
    error.check_field("people", wanted.people, "is needed")
  } else {
    none
  }

  conflicts.write(request, finance.caller, (state, tx) => {
    state.check_names(total)
    beneath = state.entries(total)
    total_requests.check_has_cells(beneath)

    if agreed is some(people) {
      lock(edit state, tx, total, beneath, people)
    } else {
      unlock(edit state, tx, total)
    }

    http.json_of(200, view.of_scope(state, total))
  })
}

fn lock(edit state: State, tx: Tx, total: Scope, beneath: [Entry], agreed: Int) {
  proved require spread.people_in(beneath) == state.people_in(total)
  claim if not (old state).has_locked(total) {
    succeeds == ((old state).people_in(total) == agreed)
  }

  claim if succeeds {
    state.people_in(total) == agreed
      and state.locked_totals.row(total.key()) is some(version)
      and state.changes.row(version)?.planner_id == tx.user_id
  }

  // The rule that a locked total has a cell is proved from this.
  claim if (old state).has_cell_in(total) { rules.leaves_locks_a_cell(old state, state) }

  people = spread.add_up(beneath)
  if people != agreed { fail Conflict.total_changed(TotalChanged { people }) }

  if state.total_locked_in(total) is some(version) {
    if access.holds_lock(tx, state.change(version)) { return }
    fail error.conflict("the total is locked", code: "locked")
  }

  version = state.record(tx, :lock_total(total, people))
  state.locked_totals.insert(total.key(), version)
}

fn unlock(edit state: State, tx: Tx, total: Scope) {
  claim not state.has_locked(total)

  if state.total_locked_in(total) is none { return }
  _ = state.record(tx, :unlock_total(total))
  state.locked_totals.remove(total.key())
}
