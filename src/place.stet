// How the parts of the grid are named.
import json { Json }
import unicode

pub type Name = Text
  where is_name(it), "must have 1 to 100 bytes, on one line, with no space at either end"

fn is_name(text: Str) -> Bool {
  1 <= text.size <= 100
    and unicode.trim(text) == text
    and not text.chars.any(c => c.is_unsafe_to_print())
}

pub type Axis = department | location | quarter

// The names along each axis of the grid.
pub data Axes is Json {
  departments: List<Name> = [],
  locations: List<Name> = [],
  quarters: List<Name> = [],
}

pub fn Axes.along(self, axis: Axis) -> [Name] {
  match axis {
    :department => @departments
    :location => @locations
    :quarter => @quarters
  }
}

expect Name.of("R&D / Zürich") is not none
expect Name.of(each("", " Sales", "Sales ", "two\nlines")) is none
expect Name.of("a".repeat(100)) is not none and Name.of("a".repeat(101)) is none
