// Works out what the cells beneath a total become when someone types over it.
import ./cell { Entry, Headcount, max_people }
import ./holds { Holds }

pub type Refusal =
  | below_held(held: Int)  // The held cells alone have more people than the target.
  | all_held(held: Int)    // No cell is free to take the difference.
  | too_many               // The free cells would share more people than one of them can have.

// Returns a new number for each cell, so that they add up to `target`. The free cells share what
// the held ones leave, in proportion to their present numbers, or equally if those are all zero.
pub fn spread(entries: [Entry], target: Int, holds: Holds) -> List<Headcount> {
  claim if succeeds { result.size == entries.size and result.sum() == target }

  // A cell is left alone if it's locked, is held by a locked total, or has an edit that wasn't
  // seen.
  claim if succeeds {
    every i, entry in entries {
      if holds.must_keep(entry) { result[i] == entry.cell.people }
    }
  }

  // The total's present value is always accepted, and changes nothing.
  claim if target == people_in(entries) {
    succeeds and every i, entry in entries { result[i] == entry.cell.people }
  }

  // Any other target is refused just when there's no room for it.
  claim if target != people_in(entries) {
    fails
      == (not (0 <= target - kept_people(entries, holds) <= max_people)
        or every entry in entries { holds.must_keep(entry) })
  }

  claim if fails refusal { refusal.is_true_of(entries, target, holds) }

  // Each free cell is less than one person away from its exact share.
  claim if succeeds {
    every i, entry in entries {
      if not holds.must_keep(entry) and free_people(entries, holds) > 0 {
        is_share(
          result[i],
          target - kept_people(entries, holds),
          entry.cell.people,
          free_people(entries, holds),
        )
      }
    }
  }

  // If the free cells are all zero, they end up within one person of each other.
  claim if succeeds and free_people(entries, holds) == 0 {
    every i, a in entries {
      every j, b in entries {
        if not holds.must_keep(a) and not holds.must_keep(b) { result[i] <= result[j] + 1 }
      }
    }
  }

  // Raising a total takes nobody out of a cell, and cutting one adds nobody.
  claim if succeeds {
    every i, entry in entries {
      if target >= people_in(entries) {
        result[i] >= entry.cell.people
      } else {
        result[i] <= entry.cell.people
      }
    }
  }

  current = add_up(entries)
  if target == current { return entries.map(entry => entry.cell.people) }

  is_held = entries.map(entry => holds.has(entry))
  var held = 0
  for index, entry in entries {
    invariant held == kept_people(entries[..index], holds)

    if is_held[index] { held += entry.cell.people }
  }

  if target < held { fail Refusal.below_held(held) }
  if not is_held.has(false) { fail Refusal.all_held(held) }
  room = Headcount.of(target - held) else fail Refusal.too_many

  is_even = current == held
  weights = List.filled_by(entries.size, i => weight(entries[i], is_held[i], is_even))
  prove current == people_in(entries) and held == kept_people(entries, holds)
  prove if current != held { weights.sum() == current - held }
  shares = share_out(room, weights)
  prove every i, entry in entries {
    if holds.must_keep(entry) { shares[i] == 0 }
  }

  var numbers = List<Headcount>()
  for index, entry in entries {
    invariant numbers.size == index and every i in 0..index {
      numbers[i] == if holds.must_keep(entries[i]) { entries[i].cell.people } else { shares[i] }
    }

    invariant numbers.sum() == kept_people(entries[..index], holds) + shares[..index].sum()

    numbers.push(if is_held[index] { entry.cell.people } else { shares[index] })
  }

  prove every i, entry in entries {
    if not holds.must_keep(entry) and current > held {
      is_share(numbers[i], room, entry.cell.people, current - held)
    }
  }

  numbers
}

pub fn add_up(entries: [Entry]) -> Int {
  claim result == people_in(entries)

  entries.sum(entry => Int(entry.cell.people))
}

fn weight(entry: Entry, is_held: Bool, is_even: Bool) -> Int {
  if is_held { 0 } else if is_even { 1 } else { entry.cell.people }
}

type Whole = Decimal(0)

// Each share is rounded down, and the people who are left over go to the largest fractions, or to
// the earlier of two equal ones.
fn share_out(people: Headcount, weights: [Int]) -> List<Headcount> {
  proved require weights.sum() > 0 and every weight in weights { weight >= 0 }
  claim result.size == weights.size and result.sum() == people
  claim every i, share in result { is_share(share, people, weights[i], weights.sum()) }

  shares = Whole.units(people).split_by_weights(weights) else panic("a free cell has some weight")
  shares.map(share => share.units)
}

pub spec fn Refusal.is_true_of(self, entries: [Entry], target: Int, holds: Holds) -> Bool {
  kept = kept_people(entries, holds)
  match self {
    :below_held(held) => held == kept and target < kept
    :all_held(held) => held == kept
      and target > kept
      and every entry in entries { holds.must_keep(entry) }
    :too_many => target - kept > max_people
  }
}

// The claims' own words for `add_up`.
pub spec fn people_in(entries: [Entry]) -> Int { entries.sum(entry => Int(entry.cell.people)) }

pub spec fn kept_people(entries: [Entry], holds: Holds) -> Int {
  entries.sum(entry => if holds.must_keep(entry) { Int(entry.cell.people) } else { 0 })
}

spec fn free_people(entries: [Entry], holds: Holds) -> Int {
  people_in(entries) - kept_people(entries, holds)
}

// Whether `share` is `people * part / whole`, rounded up or down.
spec fn is_share(share: Int, people: Int, part: Int, whole: Int) -> Bool {
  (share - 1) * whole < people * part < (share + 1) * whole
}
