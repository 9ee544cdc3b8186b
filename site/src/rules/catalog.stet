// The names along the cube's three sides, and the groups that they fall into.
import json { Json }
import ./scope { Cell, Dimension, Scope, Span }

pub const month_count: u16 = 12

pub const month_names: List<Text> = [
  "Jan", "Feb", "Mar", "Apr", "May", "Jun", "Jul", "Aug", "Sep", "Oct", "Nov", "Dec",
]

// A spread is worked out while the planner waits, which limits how large a plan can be.
pub const max_destinations = 40
pub const max_branches = 10

pub data Region is Json { name: Text, destinations: List<Text> }
  where 1 <= destinations.size <= max_destinations

// Destinations are numbered region by region, so a region is a span of them.
pub data Catalog is Json { regions: List<Region>, branches: List<Text> }
  where 1 <= regions.sum(region => region.destinations.size) <= max_destinations
    and 1 <= branches.size <= max_branches

// The name of a row or a column. The whole dimension has depth 0, and its parts have depth 1.
pub data Heading { label: Text, span: Span, depth: Int }

pub fn Catalog.destinations(self) -> List<Text> { @regions.flat_map(region => region.destinations) }

pub fn Catalog.everything(self) -> Scope {
  Scope {
    destinations: Span { from: 0, to: u16(@regions.sum(region => region.destinations.size)) },
    branches: Span { from: 0, to: u16(@branches.size) },
    months: Span { from: 0, to: month_count },
  }
}

pub fn Catalog.region_of(self, destination: u16) -> Span {
  var span = Span { from: 0, to: 0 }
  for region in @regions {
    span = Span { from: span.to, to: span.to + u16(region.destinations.size) }
    if span.has(destination) { break }
  }

  span
}

pub spec fn Catalog.has_cell(self, cell: Cell) -> Bool {
  cell.destination < @regions.sum(region => region.destinations.size)
    and cell.branch < @branches.size
    and cell.month < 12
}

// Every cell, by destination, then by branch, then by month.
pub fn Catalog.cells(self) -> List<Cell> {
  claim never panics
  claim every cell: Cell { result.has(cell) == @has_cell(cell) }
  claim result.all_distinct(cell => cell)
  claim every at, cell in result { @position_of(cell) == at }

  all = @everything()
  var cells = List<Cell>()
  for destination in 0..all.destinations.to {
    for branch in 0..all.branches.to {
      for month in 0..month_count {
        invariant are_cells_before(cells, all, destination, branch, month)
        invariant cells.size == @position_of(Cell { destination, branch, month })
        invariant every at, cell in cells { @position_of(cell) == at }

        cells.push(Cell { destination, branch, month })
      }
    }
  }

  cells
}

// Where a cell is in `cells`, and so in each of a plan's lists of counts.
pub fn Catalog.position_of(self, cell: Cell) -> Int {
  (cell.destination * @branches.size + cell.branch) * month_count + cell.month
}

// Whether the list has just those cells of `all` that come before this one, once each.
spec fn are_cells_before(
  cells: [Cell],
  all: Scope,
  destination: Int,
  branch: Int,
  month: Int,
) -> Bool {
  cells.all_distinct(cell => cell) and every cell: Cell {
    cells.has(cell)
      == (all.has(cell)
        and (Int(cell.destination), Int(cell.branch), Int(cell.month))
          < (destination, branch, month))
  }
}

// The cells that draw on the same places as this one: its destination and month, for all branches.
pub fn Catalog.pool_of(self, cell: Cell) -> Scope {
  Scope { ..Scope.only(cell), branches: @everything().branches }
}

// Every pool of places, by destination and then by month.
pub fn Catalog.pools(self) -> List<Scope> {
  claim never panics
  claim result.all_distinct(pool => pool)
  claim every cell in @cells() { result.has(@pool_of(cell)) } by {
    prove @cells().has(Cell { ..cell, branch: 0 })
  }

  claim every pool in result {
    any cell in @cells() { pool == @pool_of(cell) }
  }

  @cells().filter(cell => cell.branch == 0).map(cell => @pool_of(cell))
}

// Whether the grid has this figure.
pub fn Catalog.has(self, scope: Scope) -> Bool {
  Dimension.all.all(dimension => @headings(dimension).any(it => it.span == scope.along(dimension)))
}

// A dimension's headings from the top down, with each total just before its parts.
pub fn Catalog.headings(self, dimension: Dimension) -> List<Heading> {
  all = @everything().along(dimension)
  var headings = List<Heading>()
  match dimension {
    :destination => {
      add_heading(edit headings, "All destinations", all)
      for region in @regions { add_group(edit headings, region.name, region.destinations) }
    }
    :branch => add_group(edit headings, "All branches", @branches)
    :month => {
      add_heading(edit headings, "Year", all)
      for quarter in 0..4 {
        add_group(edit headings, "Q{quarter + 1}", month_names[quarter * 3..quarter * 3 + 3])
      }
    }
  }

  headings
}

// Adds a group and its members, which take the positions after the last member so far.
fn add_group(edit headings: List<Heading>, name: Str, members: [Text]) {
  from: u16 = if headings.size > 1 { headings[headings.size - 1].span.to } else { 0 }
  add_heading(edit headings, name, Span { from, to: from + u16(members.size) })
  for at, member in members {
    add_heading(edit headings, member, Span.only(from + u16(at)))
  }
}

// A group of one is the same figure as its member, so it gets one heading, with the member's name.
fn add_heading(edit headings: List<Heading>, label: Str, span: Span) {
  headings.retain(heading => heading.span != span)
  depth = headings.count(heading => heading.span.contains(span))
  headings.push(Heading { label, span, depth })
}

pub fn Catalog.label(self, dimension: Dimension, span: Span) -> Text {
  @headings(dimension).first_where(heading => heading.span == span)?.label else "?"
}

// A figure's name, such as "Japan · Shanghai · Q2". It leaves out a dimension that's taken whole.
pub fn Catalog.name(self, scope: Scope) -> Text {
  all = @everything()
  if scope == all { return "Grand total" }
  Dimension.all
    .filter(dimension => scope.along(dimension) != all.along(dimension))
    .map(dimension => @label(dimension, scope.along(dimension)))
    .join(" · ")
}

// Names for the lists of changes. Unlike `name`, they always give the destination, and a cell's
// branch, even if the plan has only one. They also build no headings, which would be slow for
// thousands of rows.
pub type FullNames { destinations: List<Text>, branches: List<Text> }

pub fn Catalog.full_names(self) -> FullNames {
  FullNames { destinations: @destinations(), branches: @branches }
}

pub fn FullNames.of_cell(self, cell: Cell) -> Text {
  "{@destinations[cell.destination]} · {@branches[cell.branch]} · {month_names[cell.month]}"
}

pub fn FullNames.of_pool(self, pool: Scope) -> Text {
  "{@destinations[pool.destinations.from]} · {month_names[pool.months.from]}"
}

// Returns the figure that has these headings, and takes the other dimensions whole.
pub fn Catalog.find(self, destination: Str = "", branch: Str = "", month: Str = "") -> Scope? {
  Scope {
    destinations: try @span_named(:destination, destination),
    branches: try @span_named(:branch, branch),
    months: try @span_named(:month, month),
  }
}

fn Catalog.span_named(self, dimension: Dimension, label: Str) -> Span? {
  if label.is_empty() { return @everything().along(dimension) }
  @headings(dimension).last_where(heading => heading.label == label)?.span
}
