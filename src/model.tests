// The server has to agree with the plain model in plain_grid.tests. office.tests plays a session on
// both, and sessions.tests draws the long ones.
import server/scenarios
import ./helpers { with_server }
import ./office { Area, People, Step, play }
import ./plain_grid { Answer, Planner }
import ./sessions { agreeing_session, copying_session, long_session, stale_session }

with scenarios

type Steps = List<(Planner, Step)> where it.size <= 24

test "the server agrees with a plain model" (steps: Steps) {
  set_time_limit(120s)
  with_server(() => _ = play(steps))
}

// Generated steps seldom fill the grid, and uneven cells are what make rounding matter.
test "the server agrees with the model on a full grid" (start_with: [People; 8], steps: Steps) {
  set_time_limit(120s)
  filling = List.filled_by(8, index => (Planner.ann, Step.edit_cell(index, start_with[index])))
  looking = Planner.all.map(planner => (planner, Step.look(Area { level: :grand, cell: 0 })))
  with_server(() => _ = play(filling + looking + steps))
}

test "the server agrees with the model through a long session" (seed: u64) {
  set_time_limit(120s)
  with_server(() => _ = play(long_session(seed, 60)))
}

test "a long session reaches each of the model's refusals and origins" {
  set_time_limit(120s)
  with_server(() => {
    answers = play(long_session(1, 500))
    errors = answers.filter_map(answer => answer.error)
    expect errors.count(error => error == "no_room") >= 10
    for error in ["locked", "not_your_lock", "forbidden", "unknown_name", "name_in_use"] {
      expect errors.has(error)
    }

    expect answers.any(answer => answer.locks.any(cell => answer.unseen_edits.has(cell)))
    expect answers.any(
      answer => answer.status == 409 and answer.unseen_edits.any(cell => cell.people == 0)
    )
    expect answers.any(
      answer => answer.totals.any(total => total.origin.kind == "typed")
        and not answer.unseen_edits.is_empty()
    )
  })
}

test "the server agrees with the model as totals are locked and unlocked" (seed: u64) {
  set_time_limit(120s)
  with_server(() => _ = play(agreeing_session(seed, 60)))
}

test "a long session with locked totals reaches each of their refusals, and both spreads" {
  set_time_limit(120s)
  with_server(() => {
    answers = play(agreeing_session(1, 500))
    errors = answers.filter_map(answer => answer.error)
    for error in ["total_changed", "total_locked", "locked", "repeated_cell"] {
      expect errors.has(error)
    }

    expect answers.count(answer => answer.held is not none and answer.locked_totals.size > 1) >= 10
    expect answers.count(has_spread_to_rest) >= 10
    for phrase in plain_grid.reasons { expect answers.any(answer => answer.reasons.has(phrase)) }
  })
}

// Whether the latest change spread a total to a cell that's outside it.
fn has_spread_to_rest(answer: Answer) -> Bool {
  answer.cells.any(cell => {
    cell.origin.stamp.value.version == answer.seen?.version
      and cell.origin.total is some(typed)
      and not typed.part.value.has(cell.part.value)
  })
}

test "the server agrees with the model as quarters are copied and removed" (seed: u64) {
  set_time_limit(120s)
  with_server(() => _ = play(copying_session(seed, 60)))
}

test "a long session with copies reaches each of their refusals, and shows copied people" {
  set_time_limit(120s)
  with_server(() => {
    steps = copying_session(1, 500)
    answers = play(steps)
    for error in ["forbidden", "bad_request", "unknown_name", "total_locked"] {
      expect any i, answer in answers {
        answer.error == error and steps[i].1 is :copy_quarter(_, _)
      }
    }

    expect answers.count(answer => {
      answer.cells.any(cell => cell.origin.kind == "copied" and cell.people > 0)
    }) >= 10
  })
}

test "the server agrees with the model as planners edit from stale screens" (seed: u64) {
  set_time_limit(120s)
  with_server(() => _ = play(stale_session(seed, 60)))
}

test "a long session with stale screens reaches each answer to an edit with `was`" {
  set_time_limit(120s)
  with_server(() => {
    steps = stale_session(1, 500)
    answers = play(steps)
    errors: List<Text?> = [none, "cell_changed", "locked", "total_locked"]
    for error in errors {
      expect any i, answer in answers {
        answer.error == error and steps[i].1 is :edit_seen_cell(_, _)
      }

      expect any i, answer in answers { answer.error == error and steps[i].1 is :edit_cells(_, _) }
    }

    expect answers.any(answer => answer.error == "cell_changed" and answer.cells.size > 1)
  })
}
