// Which cells a typed total may change: its own, and the rest, which make up the difference so that
// the locked totals above it keep their numbers.
import ./cell { Entry, TotalEdit }
import ./holds { Holds }
import ./place { Place, Scope }
import ./spread { Refusal }
import ./state { State, listing_adds_up }

pub data Reach {
  above: List<Scope>,  // The locked totals above the typed one. All of the others are in `holds`.
  holds: Holds,
  part: Scope,  // Its cells are those of `beneath` and `rest`.
  beneath: List<Entry>,
  rest: List<Entry>,
}

// Which of the two spreads was refused, and why.
pub type Blocked = beneath(Refusal) | rest(Refusal)

pub fn Reach.of(state: State, typed: TotalEdit) -> Reach {
  claim result.is_of(state, typed)

  locked = state.locked_scopes()
  others = locked.filter(total => not total.is_above(typed.scope))
  part = part_for(typed.scope, locked)
  cells = state.entries(part)
  beneath = cells.filter(entry => typed.scope.covers(entry.place))
  proof listing_adds_up(state, beneath, typed.scope)
  Reach {
    above: locked.filter(total => total.is_above(typed.scope)),
    holds: Holds { seen: typed.seen, totals: Set.of(others) },
    part,
    beneath,
    rest: cells.filter(entry => not typed.scope.covers(entry.place)),
  }
}

// The part that's beneath every locked total above `typed`, or just `typed` if there are none.
pub fn part_for(typed: Scope, locked: [Scope]) -> Scope {
  claim every place: Place {
    result.has(place)
      == (typed.has(place)
        or ((any total in locked { total.is_above(typed) }) and every total in locked {
          if total.is_above(typed) { total.has(place) }
        }))
  }

  above = locked.filter(total => total.is_above(typed))
  if above.is_empty() { return typed }

  var shared = typed
  if above.all(total => total.department is none) { shared.department = none }
  if above.all(total => total.location is none) { shared.location = none }
  if above.all(total => total.quarter is none) { shared.quarter = none }
  shared
}

// What the typed total gains, the rest loses. This is negative if the rest hasn't that many.
pub fn Reach.rest_target(self, target: Int) -> Int {
  // With no locked total above, there's nothing to make up. The rest is then empty, and 0 is the
  // number that it already has, so its spread is accepted and changes nothing.
  if @above.is_empty() { return 0 }

  gain = target - spread.add_up(@beneath)
  spread.add_up(@rest) - gain
}

pub spec fn Blocked.is_true_of(self, reach: Reach, target: Int) -> Bool {
  match self {
    :beneath(refusal) => refusal.is_true_of(reach.beneath, target, reach.holds)
    :rest(refusal) => not reach.above.is_empty()
      and refusal.is_true_of(reach.rest, reach.left_for_rest(target), reach.holds)
  }
}

pub spec fn Reach.left_for_rest(self, target: Int) -> Int {
  spread.people_in(@beneath) + spread.people_in(@rest) - target
}

// Whether it has just the stored locks and cells that the typed total has to reckon with.
pub spec fn Reach.is_of(self, state: State, typed: TotalEdit) -> Bool {
  @holds.seen == typed.seen
    and @has_locks_of(state, typed.scope)
    and @has_cells_of(state, typed.scope)
}

spec fn Reach.has_locks_of(self, state: State, typed: Scope) -> Bool {
  every total: Scope {
    @above.has(total) == (state.has_locked(total) and total.is_above(typed))
      and @holds.totals.has(total) == (state.has_locked(total) and not total.is_above(typed))
  }
}

spec fn Reach.has_cells_of(self, state: State, typed: Scope) -> Bool {
  (every place: Place { @part.has(place) == is_within(typed, @above, place) })
    and state.is_listed_by(@beneath, typed)
    and spread.people_in(@beneath) == state.people_in(typed)
    and @rest.all_distinct(entry => entry.place)
    and (every entry in @rest {
      @part.has(entry.place)
        and not typed.has(entry.place)
        and state.cells.row(entry.place) == entry.cell
    })
    and every place: Place {
      if @part.has(place) and not typed.has(place) and state.cells.row(place) is not none {
        any entry in @rest { entry.place == place }
      }
    }
}

// Whether a cell is the typed total's own, or is in the rest.
spec fn is_within(typed: Scope, above: [Scope], place: Place) -> Bool {
  typed.has(place) or (not above.is_empty() and every total in above { total.has(place) })
}
