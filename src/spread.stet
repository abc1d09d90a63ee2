// Works out what the cells beneath a total become when someone types over it.
import ./cell { Entry, Headcount, Seen }

pub type Refusal =
  | below_held(held: Int)  // The held cells alone have more people than the target.
  | all_held(held: Int)    // No cell is free to take the difference.
  | too_many               // The free cells would share more people than one of them can have.

// A held cell keeps its number, and the others are free.
pub fn is_held(entry: Entry, seen: Seen) -> Bool {
  entry.cell.locked_in is not none or entry.has_unseen_edit(seen)
}

// Returns a new number for each cell, so that they add up to `target`. The free cells share what
// the held ones leave, in proportion to their present numbers, or equally if those are all zero.
pub fn spread(entries: [Entry], target: Int, seen: Seen) -> List<Headcount> {
  current = entries.sum(entry => Int(entry.cell.people))
  if target == current { return entries.map(entry => entry.cell.people) }

  held = entries.sum(entry => if is_held(entry, seen) { Int(entry.cell.people) } else { 0 })
  if target < held { fail Refusal.below_held(held) }
  if entries.all(entry => is_held(entry, seen)) { fail Refusal.all_held(held) }
  room = Headcount.of(target - held) else fail Refusal.too_many

  shares = share_out(room, entries.map(entry => weight(entry, seen, is_even: current == held)))
  var numbers = List<Headcount>()
  for index, entry in entries {
    numbers.push(if is_held(entry, seen) { entry.cell.people } else { shares[index] })
  }

  numbers
}

fn weight(entry: Entry, seen: Seen, is_even: Bool) -> Int {
  if is_held(entry, seen) { 0 } else if is_even { 1 } else { entry.cell.people }
}

type Whole = Decimal(0)

// Each share is rounded down, and the people who are left over go to the largest fractions, or to
// the earlier of two equal ones.
fn share_out(people: Headcount, weights: [Int]) -> List<Headcount> {
  shares = Whole.units(people).split_by_weights(weights) else panic("a free cell has some weight")
  shares.map(share => share.units)
}
