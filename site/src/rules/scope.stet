// The plan is a cube of cells, and every figure on the page is the total of a box in that cube.
import json { Json }

// The most travelers that one cell, or one month of one destination, can have.
pub const max_count = 9_999_999

pub type Count = Int where 0 <= it <= max_count, "must be from 0 to 9,999,999"

pub table Dimension | label: Str {
  destination       | "Destination"
  branch            | "Branch"
  month             | "Month"
}

// Positions along one dimension, from `from` up to but not including `to`.
pub data Span is Json { from: u16, to: u16 }

pub fn Span.only(at: u16) -> Span { Span { from: at, to: at + 1 } }

pub fn Span.size(self) -> Int { Int(@to) - @from }

pub fn Span.has(self, at: u16) -> Bool { @from <= at < @to }

pub fn Span.contains(self, other: Span) -> Bool { @from <= other.from and other.to <= @to }

pub fn Span.overlaps(self, other: Span) -> Bool { @from < other.to and other.from < @to }

// One destination, as sold by one branch in one month.
pub data Cell { destination: u16, branch: u16, month: u16 }

// The cells beneath one figure, such as East Asia, for all branches, in the second quarter.
pub data Scope is Json { destinations: Span, branches: Span, months: Span }

pub fn Scope.only(cell: Cell) -> Scope {
  Scope {
    destinations: Span.only(cell.destination),
    branches: Span.only(cell.branch),
    months: Span.only(cell.month),
  }
}

pub fn Scope.has(self, cell: Cell) -> Bool {
  @destinations.has(cell.destination) and @branches.has(cell.branch) and @months.has(cell.month)
}

pub spec fn Scope.is_just(self, cell: Cell) -> Bool {
  @has(cell) and @destinations.size() == 1 and @branches.size() == 1 and @months.size() == 1
}

pub fn Scope.contains(self, other: Scope) -> Bool {
  @destinations.contains(other.destinations)
    and @branches.contains(other.branches)
    and @months.contains(other.months)
}

pub spec fn Scope.is_empty(self) -> Bool {
  @destinations.size() <= 0 or @branches.size() <= 0 or @months.size() <= 0
}

pub fn Scope.overlaps(self, other: Scope) -> Bool {
  claim every cell: Cell {
    if @has(cell) and other.has(cell) { result }
  }

  // Figures that only touch don't overlap.
  claim if result and not @is_empty() and not other.is_empty() {
    any cell: Cell { @has(cell) and other.has(cell) }
  } by {
    spec corner = Cell {
      destination: max(@destinations.from, other.destinations.from),
      branch: max(@branches.from, other.branches.from),
      month: max(@months.from, other.months.from),
    }

    prove @has(corner) and other.has(corner)
  }

  @destinations.overlaps(other.destinations)
    and @branches.overlaps(other.branches)
    and @months.overlaps(other.months)
}

pub fn Scope.along(self, dimension: Dimension) -> Span {
  match dimension {
    :destination => @destinations
    :branch => @branches
    :month => @months
  }
}

pub fn Scope.with_span(self, dimension: Dimension, span: Span) -> Scope {
  match dimension {
    :destination => Scope { ..self, destinations: span }
    :branch => Scope { ..self, branches: span }
    :month => Scope { ..self, months: span }
  }
}

// What a total means. `counts` has a number for each of the `cells`.
pub spec fn sum_beneath(cells: [Cell], counts: [Count], scope: Scope) -> Int {
  range_list(0, cells.size).sum(at => share_of(cells, counts, scope, at))
}

pub spec fn share_of(cells: [Cell], counts: [Count], scope: Scope, at: Int) -> Int {
  if 0 <= at < min(cells.size, counts.size) and scope.has(cells[at]) { counts[at] } else { 0 }
}

// No total is ever stored. Each is added up here when it's wanted.
pub fn total(cells: [Cell], counts: [Count], scope: Scope) -> Int {
  claim result == sum_beneath(cells, counts, scope)

  var sum = 0
  for at, cell in cells {
    if scope.has(cell) and at < counts.size { sum += counts[at] }
  }

  sum
}

// However a figure is cut in two, along any dimension, the two parts add up to it.
pub proof fn parts_add_up(
  cells: [Cell],
  counts: [Count],
  scope: Scope,
  dimension: Dimension,
  cut: u16,
) {
  spec span = scope.along(dimension)
  spec first = scope.with_span(dimension, Span { from: span.from, to: cut })
  spec second = scope.with_span(dimension, Span { from: cut, to: span.to })

  require span.from <= cut <= span.to

  claim sum_beneath(cells, counts, scope)
    == sum_beneath(cells, counts, first) + sum_beneath(cells, counts, second)
}
