// How the parts of the grid are named.
import json { Json }
import unicode
import server/http

pub type Name = Text
  where is_name(it), "must have 1 to 100 bytes, on one line, with no space at either end"

fn is_name(text: Str) -> Bool {
  1 <= text.size <= 100
    and unicode.trim(text) == text
    and not text.chars.any(c => c.is_unsafe_to_print())
}

pub type Axis = department | location | quarter
pub Axis is Json

// The names along each axis of the grid.
pub data Axes is Json {
  departments: List<Name> = [],
  locations: List<Name> = [],
  quarters: List<Name> = [],
}

pub fn Axes.along(self, axis: Axis) -> [Name] {
  match axis {
    :department => @departments
    :location => @locations
    :quarter => @quarters
  }
}

pub spec fn Axes.has(self, place: Place) -> Bool {
  @departments.has(place.department)
    and @locations.has(place.location)
    and @quarters.has(place.quarter)
}

// Where one cell is.
pub data Place is Json { department: Name, location: Name, quarter: Name }
pub Place is Ordered

// A part of the grid. An axis that's left out stands for all of its names.
pub data Scope { department: Name? = none, location: Name? = none, quarter: Name? = none }

// A client that sends a null or an empty name by mistake mustn't get a wider part than it meant to.
pub Scope is http.Query { null_is_none = false }
pub Scope is Json { null_is_none = false }

pub fn Place.scope(self) -> Scope {
  Scope { department: @department, location: @location, quarter: @quarter }
}

// The part that's given by the names that all of these places share.
pub fn Scope.around(places: [Place]) -> Scope {
  claim every place in places { result.has(place) }

  first = places.first() else return Scope {}
  var scope = first.scope()
  for place in places {
    if place.department != first.department { scope.department = none }
    if place.location != first.location { scope.location = none }
    if place.quarter != first.quarter { scope.quarter = none }
  }

  scope
}

// All of the cells that have this name.
pub fn Axis.scope(self, name: Name) -> Scope {
  match self {
    :department => Scope { department: name }
    :location => Scope { location: name }
    :quarter => Scope { quarter: name }
  }
}

pub fn Scope.along(self, axis: Axis) -> Name? {
  match axis {
    :department => @department
    :location => @location
    :quarter => @quarter
  }
}

pub fn Scope.is_one_cell(self) -> Bool { Axis.all.all(axis => @along(axis) is not none) }

// Whether it has fewer names than `other`, all of which that has.
pub fn Scope.is_above(self, other: Scope) -> Bool {
  claim result
    == (@name_count() < other.name_count()
      and every axis: Axis { @along(axis) is none or @along(axis) == other.along(axis) })

  self != other
    and (@department is none or @department == other.department)
    and (@location is none or @location == other.location)
    and (@quarter is none or @quarter == other.quarter)
}

spec fn Scope.name_count(self) -> Int {
  [@department, @location, @quarter].count(name => name is not none)
}

// A scope as a table's key, with "" for an axis that's left out. No name is empty.
pub type ScopeKey = (Text, Text, Text)

pub fn Scope.key(self) -> ScopeKey { (@department else "", @location else "", @quarter else "") }

pub fn Scope.of_key(key: ScopeKey) -> Scope {
  claim every scope: Scope { (scope.key() == key) == (scope == result) }

  Scope { department: name_in(key.0), location: name_in(key.1), quarter: name_in(key.2) }
}

fn name_in(key_part: Text) -> Name? {
  if key_part.is_empty() { return none }
  name = Name.of(key_part) else panic("a key is made from names")
  name
}

pub fn Scope.covers(self, place: Place) -> Bool {
  claim result == @has(place)

  admits(@department, place.department)
    and admits(@location, place.location)
    and admits(@quarter, place.quarter)
}

// The claims' own words for `covers`.
pub spec fn Scope.has(self, place: Place) -> Bool {
  (@department is none or @department == place.department)
    and (@location is none or @location == place.location)
    and (@quarter is none or @quarter == place.quarter)
}

pub spec fn Scope.is_total(self) -> Bool {
  @department is none or @location is none or @quarter is none
}

pub spec fn Scope.is_total_above(self, place: Place) -> Bool { @has(place) and @is_total() }

fn admits(wanted: Name?, name: Name) -> Bool {
  if wanted is some(only) { only == name } else { true }
}

expect Name.of("R&D / Zürich") is not none
expect Name.of(each("", " Sales", "Sales ", "two\nlines")) is none
expect Name.of("a".repeat(100)) is not none and Name.of("a".repeat(101)) is none
