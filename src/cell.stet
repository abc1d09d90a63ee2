// A cell, and the record of where its number came from.
import ./place { Axis, Name, Place, Scope }

pub const max_people = 1_000_000_000
pub type Headcount = Int where 0 <= it <= max_people

// Each change to the grid makes a new version of it, and is known by that number.
pub type Version = Int where it >= 0

pub data Cell {
  people: Headcount = 0,
  set_in: Version,             // The change that `people` came from.
  edited_in: Version? = none,  // The last time that a planner typed in this cell itself.
  locked_in: Version? = none,

  // A change that copies a quarter can add blank cells too. While `set_in` is such a change, this
  // tells them apart.
  is_copied: Bool = false,
}

pub data Entry { place: Place, cell: Cell }

// What the sender of a total had in front of them: one part of the grid, at one version.
pub data Seen { version: Version, scope: Scope }

// A spread doesn't clear `edited_in`. So an edit still counts after someone who saw it has spread
// over it, since the cell's number is then in proportion to what was typed.
pub fn Entry.has_unseen_edit(self, seen: Seen) -> Bool {
  claim result == @is_edited_beyond(seen)

  version = @cell.edited_in else return false
  version > seen.version or not seen.scope.covers(@place)
}

// The claims' own words for `has_unseen_edit`.
pub spec fn Entry.is_edited_beyond(self, seen: Seen) -> Bool {
  @cell.edited_in is some(version) and not (version <= seen.version and seen.scope.has(@place))
}

pub data CellEdit { place: Place, people: Headcount }
pub data TotalEdit { scope: Scope, target: Int, seen: Seen }

pub type Action =
  | add_names
  | remove_name(Axis, Name)
  | edit_cell(Place, Headcount)
  | edit_total(TotalEdit)
  | lock(Place)
  | unlock(Place)
  | lock_total(Scope, people: Int)
  | unlock_total(Scope)
  | edit_cells                  // Its edits are in `State.cell_lists`.
  | copy_quarter(source: Name)  // It adds names too.

// The planner's name is kept here so that it outlasts their account.
pub data Change { planner_id: Text, planner_name: Text, at: Moment, action: Action }
